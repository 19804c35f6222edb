// The clerk's follow-up: who still has to be reached, and recording what the clerk did or learned.
import time
import ./batch { Batch }
import ./history { Event, Status }
import ./ids
import ./logs { Logs }
import ./notice { Problem }
import ./stock { Code }
import ./wording

// Why an account is pending.
pub table Reason       | heading: Str {
  not_mailed           | "not mailed"
  may_have_been_mailed | "may have been mailed"
  heard_something_else | "heard something else"
}

// An account is `uninvolved` if it isn't assigned, and has heard nothing.
type Standing = mailed | told | pending(Reason) | uninvolved

// What's printed of a pending account. In place of a text, it may have the reason that there's
// none.
pub data Item { account: Code, heading: Text, text: Text }

pub data Overview { mailed: Int = 0, told: Int = 0, pending: List<Item> = [] }

fn standing(batch: Batch, account: Code, status: Status) -> Standing {
  claim (result is :pending(_)) == not batch.is_up_to_date(account, status)

  match status {
    :owed => if batch.is_assigned(account) { :pending(:not_mailed) } else { :uninvolved }
    :unconfirmed(_) => :pending(:may_have_been_mailed)
    :sent(id) => if batch.notice_id(account) == id {
      :mailed
    } else {
      :pending(:heard_something_else)
    }
    :told(id) => if batch.text_id(account) == id { :told } else { :pending(:heard_something_else) }
  }
}

fn item(batch: Batch, account: Code, reason: Reason) -> Item {
  claim result.account == account
  claim if batch.text_for(account) returns text { result.text == text }

  var heading: Text = reason.heading
  if reason is :not_mailed and batch.address_fault(account) is some(fault) {
    heading.add(": {fault.message()}")
  }

  text = batch.text_for(account) catch problem { "No figures: {problem.message()}\n" }
  Item { account, heading, text }
}

// The logs were asked about this account, and it's listed unless it has heard what the files say.
spec fn has_placed(batch: Batch, account: Code, pending: [Item]) -> Bool {
  any Logs.status(asked) returned status {
    asked == account
      and (batch.is_up_to_date(account, status) or any one in pending { one.account == account })
  }
}

pub fn overview(batch: Batch) -> Overview {
  // No account that's assigned or in the logs is left off the list, unless it's up to date.
  claim every account, _ in batch.day.by_account { has_placed(batch, account, result.pending) }
  claim any Logs.accounts returned logged {
    every account in logged { has_placed(batch, account, result.pending) }
  }

  // Nobody is listed without cause.
  claim every one in result.pending {
    any Logs.status(asked) returned status {
      asked == one.account and not batch.is_up_to_date(asked, status)
    }
  }

  logged = Logs.accounts()
  unassigned = logged.filter(account => not batch.is_assigned(account))
  accounts = batch.day.by_account.keys() + unassigned.sorted()
  prove every account in logged { accounts.has(account) }

  var found = Overview {}
  for at, account in accounts {
    invariant every earlier in accounts[..at] { has_placed(batch, earlier, found.pending) }

    match standing(batch, account, Logs.status(account)) {
      :mailed => found.mailed += 1
      :told => found.told += 1
      :pending(reason) => found.pending.push(item(batch, account, reason))
      :uninvolved => {}
    }
  }

  // The sort is stable, so each group keeps its order.
  found.pending.sort_by(one => not wording.is_flagged(one.text))
  prove every account in accounts { has_placed(batch, account, found.pending) }
  found
}

pub fn Overview.summary(self) -> Text { "{@mailed} mailed, {@told} told, {@pending.size} pending" }

// Why `tell`, `untell` or `settle` didn't try to add an entry.
pub type Refusal = not_pending | no_figures(Problem) | no_telling | nothing_to_settle

pub fn Refusal.message(self, account: Code, date: time.Date) -> Text {
  match self {
    :not_pending => "{account} isn't pending for {date}"
    :no_figures(problem) => "{account} has no figures: {problem.message()}"
    :no_telling => "{account} has no telling to take back for {date}"
    :nothing_to_settle => "{account} has no unconfirmed notice for {date}"
  }
}

pub table Channel | event: Event {
  phone           | :phoned
  post            | :posted
}

// Records that the clerk gave a pending account the text that these files have for it.
pub fn tell(batch: Batch, account: Code, channel: Channel) {
  // It's only reported as done once it's saved, and it's tried for any pending account with a text.
  claim succeeds == (Logs.record returned :saved)
  claim any Logs.status(asked) returned status {
    asked == account
      and (Logs.record called)
        == (not batch.is_up_to_date(account, status) and batch.text_for(account) succeeds)
  }

  // The entry is for this account and its text. It's never an acceptance, so never in the sent log.
  claim before Logs.record(told, event, id) {
    told == account
      and batch.is_up_to_date(account, :told(id))
      and event == if channel is :phone { Event.phoned } else { :posted }
  }

  if standing(batch, account, Logs.status(account)) is not :pending(_) { fail Refusal.not_pending }
  text = batch.text_for(account) catch problem { fail Refusal.no_figures(problem) }
  logs.add_entry(account, channel.event, ids.of_text(batch.day.date, text))
}

// Records that the account's latest telling was a mistake.
pub fn untell(account: Code) {
  // It's only reported as done once it's saved, and it's tried whenever there's such a telling.
  claim succeeds == (Logs.record returned :saved)
  claim Logs.revocable_telling(account) returned none or Logs.record called

  // There's one entry at most, which names that telling. It's never an acceptance, so never in the
  // sent log.
  claim Logs.record.calls.size <= 1
  claim before Logs.record(untold, event, id) {
    untold == account and event is :untold and Logs.revocable_telling(account) returned some(id)
  }

  id = Logs.revocable_telling(account) else fail Refusal.no_telling
  logs.add_entry(account, :untold, id)
}

pub type Finding = found | lost

// Records what the clerk learned at the relay, which may replace the clerk's own earlier finding.
// Even a found notice stays out of the sent log, which holds only what this program saw the relay
// accept.
pub fn settle(account: Code, finding: Finding) {
  claim succeeds == (Logs.record returned :saved)

  // It's tried unless a telling stands, the relay has had the last word, or nothing would change.
  claim Logs.status(account) returned :told(_)
    or Logs.mail(account) returned :untried | :accepted(_) | :refused
    or (finding is :found and Logs.mail(account) returned :found(_))
    or (finding is :lost and Logs.mail(account) returned :lost(_))
    or Logs.record called

  claim before Logs.record(settled, event, settled_id) {
    settled == account
      and Logs.status(account) returned :owed | :unconfirmed(_) | :sent(_)
      and (Logs.mail(account) returned :unconfirmed(settled_id)
        or (finding is :found and Logs.mail(account) returned :lost(settled_id))
        or (finding is :lost and Logs.mail(account) returned :found(settled_id)))
      and event == if finding is :found { Event.found } else { :lost }
  }

  if Logs.status(account) is :told(_) { fail Refusal.nothing_to_settle }
  id = match Logs.mail(account) {
    :unconfirmed(id) => id
    :found(id) if finding is :lost => id
    :lost(id) if finding is :found => id
    else => fail Refusal.nothing_to_settle
  }

  event: Event = match finding {
    :found => :found
    :lost => :lost
  }

  logs.add_entry(account, event, id)
}
