// The accounts that mail didn't reach, or reached with something that's no longer right.
import ./batch { Batch }
import ./history { Event, Status }
import ./logs { Logs }
import ./mailing
import ./notice { Problem }
import ./stock { Code }
import ./wording

// Why an account is pending.
pub table Reason       | heading: Str {
  not_mailed           | "not mailed"
  may_have_been_mailed | "may have been mailed"
  heard_something_else | "heard something else"
}

// An account is `uninvolved` if it isn't assigned, and has heard nothing.
type Standing = mailed | told | pending(Reason) | uninvolved

// What's printed of a pending account. In place of a text, it may have the reason that there's
// none.
pub data Item { account: Code, heading: Text, text: Text }

pub data Overview { mailed: Int = 0, told: Int = 0, pending: List<Item> = [] }

fn standing(batch: Batch, account: Code, status: Status) -> Standing {
  match status {
    :owed => if batch.is_assigned(account) { :pending(:not_mailed) } else { :uninvolved }
    :unconfirmed(_) => :pending(:may_have_been_mailed)
    :sent(id) => if batch.notice_id(account) == id {
      :mailed
    } else {
      :pending(:heard_something_else)
    }
    :told(id) => if batch.text_id(account) == id { :told } else { :pending(:heard_something_else) }
  }
}

fn item(batch: Batch, account: Code, reason: Reason) -> Item {
  var heading: Text = reason.heading
  if reason is :not_mailed and batch.address_fault(account) is some(fault) {
    heading.add(": {fault.message()}")
  }

  text = batch.text_for(account) catch problem { "No figures: {problem.message()}\n" }
  Item { account, heading, text }
}

pub fn overview(batch: Batch) -> Overview {
  unassigned = Logs.accounts().filter(account => not batch.is_assigned(account))
  var found = Overview {}
  for account in batch.day.by_account.keys() + unassigned.sorted() {
    match standing(batch, account, Logs.status(account)) {
      :mailed => found.mailed += 1
      :told => found.told += 1
      :pending(reason) => found.pending.push(item(batch, account, reason))
      :uninvolved => {}
    }
  }

  // The sort is stable, so each group keeps its order.
  found.pending.sort_by(one => not wording.is_flagged(one.text))
  found
}

pub fn Overview.summary(self) -> Text { "{@mailed} mailed, {@told} told, {@pending.size} pending" }

pub table Channel | event: Event {
  phone           | :phoned
  post            | :posted
}

pub type NotTold = not_pending | no_figures(Problem) | log_failed(reason: Text)

// Records that the clerk gave a pending account the text that these files have for it.
pub fn tell(batch: Batch, account: Code, channel: Channel) {
  if standing(batch, account, Logs.status(account)) is not :pending(_) { fail NotTold.not_pending }
  text = batch.text_for(account) catch problem { fail NotTold.no_figures(problem) }
  id = mailing.text_id(batch.day.date, text)
  if mailing.record(account, channel.event, id) is some(failure) {
    fail NotTold.log_failed(failure)
  }
}
