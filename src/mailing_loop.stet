// Goes through a day's accounts, mails each one that's owed its notice, and reports on them all.
import smtp
import ./batch { Batch }
import ./logs { Logs }
import ./mailing
import ./outcome { Outcome }
import ./relay { Relay }
import ./report { Report }
import ./stock { Code }

// The logs have the account as up to date, either from before or from this run's mail.
spec fn is_not_pending(batch: Batch, account: Code) -> Bool {
  (any Logs.status(asked) returned status {
    asked == account and batch.is_up_to_date(account, status)
  })
    or any Logs.record(mailed, event, id) returned :saved {
      mailed == account and event is :accepted and batch.is_up_to_date(account, :sent(id))
    }
}

// This run found that the account has had its notice, by mail or from the clerk.
spec fn has_fared_well(account: Code) -> Bool {
  (any mailing.deliver(given, _, _) returned outcome {
    given.account == account and outcome is :sent | :sent_earlier | :told
  }) or Batch.explain_missing_notice(account: account) returned :told
}

fn send_one(batch: Batch, account: Code, sender: smtp.Address, has_stopped: Bool) -> Outcome {
  claim if result is :sent | :sent_earlier | :told { is_not_pending(batch, account) }
  claim if result is :sent | :sent_earlier | :told { has_fared_well(account) }
  claim result.stops_the_mailing() == mailing.has_relay_or_log_failed()

  mailing.deliver(batch.notice_for(account), sender, has_stopped) catch problem {
    batch.explain_missing_notice(account, problem)
  }
}

pub fn send_all(batch: Batch, sender: smtp.Address) -> Report {
  // The report only has nobody pending if the logs have each account's notice as sent, or its text
  // as told.
  claim result.accounts == batch.day.by_account.size
  claim result.pending() >= 0
  claim if result.pending() == 0 {
    every account, _ in batch.day.by_account { has_fared_well(account) }
  }

  claim if result.pending() == 0 {
    every account, _ in batch.day.by_account { is_not_pending(batch, account) }
  }

  // Whatever fails, each account is reported on, from its own notice and what the logs say of it.
  claim every account, _ in batch.day.by_account { Report.add(account: account) called }
  claim before Report.add(_, account, outcome) {
    (any mailing.deliver(given, _, _) returned fared {
      given.account == account and fared == outcome
    })
      or (Batch.notice_for(account: account) failed _
        and Batch.explain_missing_notice(account: account) returned outcome)
  }

  // The mailing stops when the relay or a log fails, so it leaves at most one notice to settle. No
  // other trouble holds up the next account.
  claim before Relay.offer(_, _, _) { not mailing.has_relay_or_log_failed() }
  claim before mailing.deliver(_, _, stopped) { stopped == mailing.has_relay_or_log_failed() }

  var progress = Report.new(batch.day.by_account.size), has_stopped = false
  for account, _ in batch.day.by_account {
    invariant has_stopped == mailing.has_relay_or_log_failed()
    invariant progress.pending() >= _rest.size()
    invariant if progress.pending() == _rest.size() {
      every earlier, _ in batch.day.by_account {
        _rest.has(earlier) or is_not_pending(batch, earlier)
      }
    }

    invariant if progress.pending() == _rest.size() {
      every earlier, _ in batch.day.by_account { _rest.has(earlier) or has_fared_well(earlier) }
    }

    outcome = send_one(batch, account, sender, has_stopped)
    progress.add(account, outcome)
    if outcome.stops_the_mailing() { has_stopped = true }
  }

  progress
}

// A corrected file may leave out an account that an earlier run mailed, or may have, or that the
// clerk has told.
pub fn report_unassigned(batch: Batch, edit progress: Report) {
  claim progress.sent == old progress.sent and progress.sent_earlier == old progress.sent_earlier
  claim progress.pending() >= (old progress).pending()

  // Each one that's pending is counted as that.
  claim if progress.pending() == (old progress).pending() {
    any Logs.accounts returned logged {
      every account in logged { batch.is_assigned(account) or is_not_pending(batch, account) }
    }
  }

  logged = Logs.accounts()
  for at, account in logged {
    invariant progress.pending() >= (old progress).pending()
    invariant if progress.pending() == (old progress).pending() {
      every earlier in logged[..at] { batch.is_assigned(earlier) or is_not_pending(batch, earlier) }
    }

    if batch.is_assigned(account) { continue }
    progress.add_unassigned(account, Logs.status(account), batch.text_id(account))
  }
}
