// Tells the clerk how each account fared, as the run goes.
import system
import ./history { Status }
import ./outcome { Outcome }
import ./stock { Code }

pub type Report {
  pub readonly accounts: Size,
  pub readonly sent: Int = 0,
  pub readonly sent_earlier: Int = 0,
  pub readonly told: Int = 0,
  pub readonly troubled: Int = 0,
}

pub fn Report.new(accounts: Size) -> Report { Report { accounts } }

pub fn warn(message: Str) {
  claim Log.line called

  Log.line("notices: {system.unquoted_line(message)}")
}

pub fn Report.add(edit self, account: Code, outcome: Outcome) {
  // An account counts once, and the clerk is warned unless it has had its notice or wasn't reached.
  claim @accounts == old @accounts
  claim @sent == old @sent + Int(outcome is :sent)
  claim @sent_earlier == old @sent_earlier + Int(outcome is :sent_earlier)
  claim @told == old @told + Int(outcome is :told)
  claim @troubled
    == old @troubled + Int(outcome is not :sent | :sent_earlier | :told | :not_reached)
  claim (warn called) == (outcome is not :sent | :sent_earlier | :told | :not_reached)
  claim before warn(message) { message.starts_with("{account}: ") }

  trouble = match outcome {
    :sent => {
      Console.print("{account}: sent")
      @sent += 1
      return
    }
    :sent_earlier => {
      @sent_earlier += 1
      return
    }
    :told => {
      @told += 1
      return
    }
    :not_reached => return  // The summary counts these, which would bury the reason if listed.
    :changed_since_sent => "sent earlier, from files that said something else. It won't be resent"
    :changed_since_told => "told earlier, from files that said something else. It won't be mailed"
    :unconfirmed_earlier(id) => "may have been sent by an earlier run. {how_to_settle(id)}"
    :unconfirmed(id, reason) => "may have been sent ({reason}). {how_to_settle(id)}"
    :unwritable(problem) => "can't be sent: {problem.message()}"
    :refused(reason) => "not sent: {reason}"
    :relay_unavailable(reason) => "not sent, because the relay can't be used: {reason}"
    :log_failed(reason) => "not sent, and the log can't be written: {reason}"
    :sent_but_not_logged(reason) => "sent, but the log can't be written: {reason}"
  }

  warn("{account}: {trouble}")
  @troubled += 1
}

// Adds an account that's in the logs, but isn't one of those that were assigned. `current` is the
// id of the text that says so.
pub fn Report.add_unassigned(edit self, account: Code, status: Status, current: Text?) {
  spec has_been_told = status is :told(given) and current == given

  claim @told == old @told + Int(has_been_told)
  claim @sent == old @sent and @sent_earlier == old @sent_earlier
  claim @accounts == old @accounts + Int(status is not :owed)
  claim (warn called) == (status is not :owed and not has_been_told)

  outcome = Outcome.from_logs(status, none, () => current) else return
  @accounts += 1
  @add(account, outcome)
}

fn how_to_settle(id: Str) -> Text { "Look for message {id} at the relay, then use settle" }

// How many of the accounts aren't known to have heard what the files say.
pub spec fn Report.pending(self) -> Int { @accounts - @sent - @sent_earlier - @told }

fn Report.up_to_date(self) -> Int { @sent + @sent_earlier + @told }

pub fn Report.is_complete(self) -> Bool {
  claim result == (@pending() == 0)

  @up_to_date() == @accounts
}

pub fn Report.summary(self) -> Text {
  var text = "{@sent} sent, {@sent_earlier} sent earlier"
  if @told > 0 { text.add(", {@told} told") }
  if @troubled > 0 { text.add(", {@troubled} to look into") }
  not_reached = @accounts - @up_to_date() - @troubled
  if not_reached > 0 { text.add(", {not_reached} not reached") }
  text
}
