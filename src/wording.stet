// The words of a notice. Nothing is lined up in columns, since mail is seldom read in a fixed font.
import time
import ./notice { Notice, Stock }
import ./stock { Assignment, Code, Shares }

spec fn has_gone_short(stocks: [Stock]) -> Bool {
  any listed in stocks {
    listed.movement.prior.units >= 0 and listed.movement.resulting.units < 0
  }
}

fn newly_uncovered(stocks: [Stock]) -> List<Stock> {
  claim result.is_empty() == not has_gone_short(stocks)
  claim result
    == stocks.filter(one => one.movement.prior.units >= 0 and one.movement.resulting.units < 0)

  stocks.filter(listed => listed.movement.is_newly_uncovered())
}

pub fn subject(notice: Notice) -> Text {
  claim result.starts_with("Uncovered short stock") == has_gone_short(notice.stocks)

  warning = if newly_uncovered(notice.stocks).is_empty() { "" } else { "Uncovered short stock: " }
  "{warning}Assignment notice for account {notice.account}, {notice.date}"
}

pub fn body(notice: Notice) -> Text { assigned_text(notice.date, notice.account, notice.stocks) }

// What an account hears, whether by mail or from the clerk.
pub fn assigned_text(date: time.Date, account: Code, stocks: [Stock]) -> Text {
  // The flags come first, and are there exactly when a stock has gone short.
  claim result.starts_with("NEWLY UNCOVERED SHORT STOCK\n") == has_gone_short(stocks)
  claim result.starts_with(flags(newly_uncovered(stocks)))

  // No stock is left out.
  claim every listed in stocks { result.contains(section(listed)) }

  var text = flags(newly_uncovered(stocks))
  text.add("Account {account} was assigned these options on trading day {date}.\n")
  spec opening = text
  prove opening[0] == if has_gone_short(stocks) { 'N' } else { 'A' }
  for at, listed in stocks {
    invariant every earlier in stocks[..at] { text.contains(section(earlier)) }

    text.add("\n{section(listed)}")
  }

  text
}

pub fn is_flagged(text: Str) -> Bool { text.starts_with("NEWLY UNCOVERED SHORT STOCK\n") }

// What an account hears once it has left the assignments file.
pub fn unassigned_text(date: time.Date, account: Code) -> Text {
  "Account {account} has no assignments on trading day {date}.\n"
}

fn flags(uncovered: [Stock]) -> Text {
  claim every listed in uncovered {
    result.contains("  {listed.symbol}: now {position(listed.movement.resulting)}\n")
  }

  if uncovered.is_empty() { return "" }
  lines = uncovered.map(listed => "  {listed.symbol}: now {position(listed.movement.resulting)}\n")
  "NEWLY UNCOVERED SHORT STOCK\n{lines.join("")}\n"
}

fn section(listed: Stock) -> Text {
  claim every one in listed.assignments { result.contains("  Assigned: {describe(one)}\n") }
  claim result.contains("  Prior position: {position(listed.movement.prior)}\n")
  claim if listed.movement.delivered.units > 0 {
    result.contains("  Shares delivered: {number(listed.movement.delivered)}\n")
  }

  claim if listed.movement.received.units > 0 {
    result.contains("  Shares received: {number(listed.movement.received)}\n")
  }

  claim result.ends_with("  Resulting position: {position(listed.movement.resulting)}\n")

  var text = "{listed.symbol}\n"
  for at, assignment in listed.assignments {
    invariant every one in listed.assignments[..at] {
      text.contains("  Assigned: {describe(one)}\n")
    }

    text.add("  Assigned: {describe(assignment)}\n")
  }

  movement = listed.movement
  text.add("  Prior position: {position(movement.prior)}\n")
  if movement.delivered > 0 {
    text.add("  Shares delivered: {number(movement.delivered)}\n")
  }

  if movement.received > 0 { text.add("  Shares received: {number(movement.received)}\n") }
  text.add("  Resulting position: {position(movement.resulting)}\n")
  text
}

fn describe(assignment: Assignment) -> Text {
  series = assignment.series
  strike = series.strike.text().without_trailing_zeros()
  contracts = assignment.contracts.with_noun("contract", "contracts")
  size = assignment.contract_size.with_noun("share", "shares")
  "{series.symbol} {series.expiry} {strike} {series.right.name}, {contracts} of {size}"
}

fn number(shares: Shares) -> Text { shares.text().without_trailing_zeros().with_commas() }

fn position(shares: Shares) -> Text {
  // Even a millionth of a share below zero is called short.
  claim result == number(shares) + if shares.units < 0 { " (short)" } else { "" }

  if shares < 0 { "{number(shares)} (short)" } else { number(shares) }
}
