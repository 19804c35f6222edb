// Sends one account's notice, at most once.
import smtp
import ./ids
import ./logs { Logs }
import ./notice { Notice }
import ./outcome { Outcome }
import ./relay { Relay }
import ./wording

fn message(notice: Notice, id: Str, sender: smtp.Address) -> Text {
  // The message is one mail, with this notice's words, for its address and no other.
  claim smtp.Mail.write.calls.size == 1
  claim any smtp.Mail.write(mail, now, _, _) returned _ {
    result == mail.full_text(now, id)
      and mail.to.map(one => one.address) == [notice.address]
      and mail.cc == []
      and mail.bcc == []
      and mail.attachments == []
      and mail.html is none
      and mail.subject == wording.subject(notice)
      and mail.text == wording.body(notice)
  }

  mail = smtp.Mail {
    sender: smtp.Mailbox { name: "", address: sender },
    to: [smtp.Mailbox { name: "", address: notice.address }],
    subject: wording.subject(notice),
    text: wording.body(notice),
    headers: [smtp.Header { name: "Auto-Submitted", value: "auto-generated" }],
  }

  var text = ""
  mail.write(Clock.now(), id, edit text) catch _ { panic("a notice's headers are plain ASCII") }
  text
}

pub spec fn has_relay_or_log_failed() -> Bool {
  (any Relay.offer returned answer { answer is not :ready | :refused(_) })
    or (any Relay.commit returned answer { answer is not :accepted | :refused(_) })
    or any Logs.record returned answer { answer is not :saved }
}

// If the mailing has stopped, this only says what became of the notice in earlier runs.
pub fn deliver(notice: Notice, sender: smtp.Address, has_stopped: Bool) -> Outcome {
  // A notice only goes to its own account's address.
  claim before Relay.offer(account, to, _) { account == notice.account and to == notice.address }

  // What goes is this notice, under the id that the logs get.
  claim before Relay.offer(_, _, text) {
    last message(notice, ids.of_notice(notice), sender) returned text
  }

  claim before Logs.record(account, _, id) {
    account == notice.account and id == ids.of_notice(notice)
  }

  // It only goes if it's owed, and only once the logs would stop a rerun from sending it again.
  claim before Relay.commit(account) {
    not Relay.commit called
      and last Relay.offer(account) returned :ready
      and Logs.status(account) returned :owed
      and Logs.record(account, :started) returned :saved
  }

  // The logs never say more than the relay did.
  claim before Logs.record(account, event, _) {
    match event {
      :started => not Relay.commit called
      :accepted => Relay.commit(account) returned :accepted
      :refused => Relay.commit(account) returned :refused(_)
      :found | :lost | :phoned | :posted | :untold => false
    }
  }

  // An owed notice is tried, and the clerk is told that it was sent only if it's in the sent log.
  claim Logs.status(notice.account) called
  claim (Relay.offer called) == (not has_stopped and Logs.status(notice.account) returned :owed)
  claim (result is :not_reached) == (has_stopped and Logs.status(notice.account) returned :owed)
  claim (result is :sent) == (Logs.record(notice.account, :accepted) returned :saved)

  // It goes on to the end unless something fails, and the logs are told the relay's answer.
  claim after Relay.offer returned :ready { Logs.record(event: :started) called }
  claim after Logs.record(_, event, _) returned :saved {
    event is not :started or Relay.commit called
  }

  claim after Relay.commit returned :accepted { Logs.record(event: :accepted) called }
  claim after Relay.commit returned :refused(_) { Logs.record(event: :refused) called }

  // The clerk is never told "not sent" of a notice that went, or may have.
  claim (result is :sent | :sent_but_not_logged(_)) == (Relay.commit returned :accepted)
  claim (result is :unconfirmed(_, _))
    == any Relay.commit returned answer { answer is not :accepted | :refused(_) }

  // A rerun only passes over an account in silence if this very notice went, or the clerk gave it.
  claim (result is :told)
    == (Logs.status(notice.account) returned :told(ids.of_text(notice.date, wording.body(notice))))
  claim (result is :sent_earlier)
    == (Logs.status(notice.account) returned :sent(ids.of_notice(notice)))

  // The mailing stops when the relay or a log fails, and for nothing else.
  claim result.stops_the_mailing() == has_relay_or_log_failed()

  // A notice that an earlier run left unconfirmed is always brought up again.
  claim every Logs.status returned logged {
    if logged is :unconfirmed(held) { result == :unconfirmed_earlier(held) }
  }

  id = ids.of_notice(notice)
  status = Logs.status(notice.account)
  earlier = Outcome.from_logs(status, id, () => ids.of_text(notice.date, wording.body(notice)))
  if earlier is some(known) { return known }
  if has_stopped { return :not_reached }

  match Relay.offer(notice.account, notice.address, message(notice, id, sender)) {
    :ready => {}
    :refused(reason) => return :refused(reason)
    :unavailable(reason) => return :relay_unavailable(reason)
    :timed_out | :canceled | :malformed => return :relay_unavailable("the call was interrupted")
  }

  logs.add_entry(notice.account, :started, id) catch e { return :log_failed(e.reason) }
  match Relay.commit(notice.account) {
    :accepted => {
      logs.add_entry(notice.account, :accepted, id) catch e {
        return :sent_but_not_logged(e.reason)
      }

      :sent
    }
    :refused(reason) => {
      logs.add_entry(notice.account, :refused, id) catch e { return :log_failed(e.reason) }
      :refused(reason)
    }
    :unknown(reason) => :unconfirmed(id, reason)
    :timed_out | :canceled | :malformed => :unconfirmed(id, "the call was interrupted")
  }
}
