// What a day's two files say to each account.
import ./inputs { Day, Position }
import ./mailing
import ./notice { Notice, Problem }
import ./stock { Code }
import ./wording

pub data Batch { day: Day, positions: Map<Code, List<Position>> }

pub fn Batch.is_assigned(self, account: Code) -> Bool { @day.by_account.has(account) }

pub fn Batch.notice_for(self, account: Code) -> Notice {
  assignments = @day.by_account.get(account) else panic("the account was assigned")
  positions = @positions.get(account) else List<Position>()
  notice.prepare(@day.date, account, assignments, positions)
}

// Returns none if the account has no notice.
pub fn Batch.notice_id(self, account: Code) -> Text? {
  if not @is_assigned(account) { return none }
  mailing.notice_id(@notice_for(account) catch _ { return none })
}

// Returns none for an account that isn't in the positions file, which is a fault of its figures.
pub fn Batch.address_fault(self, account: Code) -> Problem? {
  positions = try @positions.get(account)
  _ = notice.address_in(positions) catch fault { return fault }
  none
}

// What the clerk gives an account in place of mail. It doesn't depend on the address.
pub fn Batch.text_for(self, account: Code) -> Text {
  assignments = @day.by_account.get(account) else return wording.unassigned_text(@day.date, account)
  positions = @positions.get(account) else List<Position>()
  wording.assigned_text(@day.date, account, notice.figures(assignments, positions))
}

// Returns none if the account has no text.
pub fn Batch.text_id(self, account: Code) -> Text? {
  mailing.text_id(@day.date, @text_for(account) catch _ { return none })
}
