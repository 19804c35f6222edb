// What a day's two files say to each account.
import ./history { Status }
import ./ids
import ./inputs { Day, Position }
import ./logs { Logs }
import ./notice { Notice, Problem }
import ./outcome { Outcome }
import ./stock { Code }
import ./wording

pub data Batch { day: Day, positions: Map<Code, List<Position>> }

pub fn Batch.is_assigned(self, account: Code) -> Bool { @day.by_account.has(account) }

pub fn Batch.notice_for(self, account: Code) -> Notice {
  assignments = @day.by_account.get(account) else panic("the account was assigned")
  positions = @positions.get(account) else List<Position>()
  notice.prepare(@day.date, account, assignments, positions)
}

// Returns none if the account has no notice.
pub fn Batch.notice_id(self, account: Code) -> Text? {
  if not @is_assigned(account) { return none }
  ids.of_notice(@notice_for(account) catch _ { return none })
}

// Returns none for an account that isn't in the positions file, which is a fault of its figures.
pub fn Batch.address_fault(self, account: Code) -> Problem? {
  positions = try @positions.get(account)
  _ = notice.address_in(positions) catch fault { return fault }
  none
}

// What the clerk gives an account in place of mail. It doesn't depend on the address.
pub fn Batch.text_for(self, account: Code) -> Text {
  // It's made from the account's own rows, and is word for word what would be mailed.
  claim if @day.by_account.get(account) is some(own) {
    if succeeds {
      any notice.figures returned stocks {
        notice.lists_exactly(stocks, own)
          and notice.start_from(stocks, @positions.get(account) else [])
          and result == wording.assigned_text(@day.date, account, stocks)
      }
    }
  } else {
    succeeds and result == wording.unassigned_text(@day.date, account)
  }

  claim if @is_assigned(account) and @notice_for(account) returns ready {
    succeeds and result == wording.body(ready)
  }

  // Only a fault of its figures prevents one.
  claim if fails problem { notice.figures failed problem }

  assignments = @day.by_account.get(account) else return wording.unassigned_text(@day.date, account)
  positions = @positions.get(account) else List<Position>()
  wording.assigned_text(@day.date, account, notice.figures(assignments, positions))
}

// Returns none if the account has no text.
pub fn Batch.text_id(self, account: Code) -> Text? {
  claim every id: Text { (result == id) == @is_up_to_date(account, :told(id)) }

  ids.of_text(@day.date, @text_for(account) catch _ { return none })
}

// An earlier run, with other files, may have sent the notice that can't be written now. Or the
// clerk may have given the account its text.
pub fn Batch.explain_missing_notice(self, account: Code, problem: Problem) -> Outcome {
  // Unless it was told that text, it needs the clerk, who hears what the logs say of this account.
  claim match result {
    :unwritable(named) => named == problem and Logs.status(account) returned :owed
    :unconfirmed_earlier(id) => Logs.status(account) returned :unconfirmed(id)
    :changed_since_sent => Logs.status(account) returned :sent(_)
    :told | :changed_since_told => any Logs.status(asked) returned :told(id) {
      asked == account and (result is :told) == @is_up_to_date(account, :told(id))
    }
    else => false
  }

  Outcome.from_logs(Logs.status(account), none, () => @text_id(account)) else :unwritable(problem)
}

// The last thing that the account heard is what these files say, or they've nothing to say to it.
pub spec fn Batch.is_up_to_date(self, account: Code, status: Status) -> Bool {
  match status {
    :owed => not @day.by_account.has(account)
    :unconfirmed(_) => false
    :sent(id) => @day.by_account.has(account)
      and @notice_for(account) returns ready
      and ids.of_notice(ready) == id
    :told(id) => @text_for(account) returns text and ids.of_text(@day.date, text) == id
  }
}
