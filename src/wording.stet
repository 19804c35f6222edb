// The words of a notice. Nothing is lined up in columns, since mail is seldom read in a fixed font.
import ./notice { Notice, Stock }
import ./stock { Assignment, Shares }

fn newly_uncovered(notice: Notice) -> List<Stock> {
  claim result == notice.stocks.filter(
    one => one.movement.prior.units >= 0 and one.movement.resulting.units < 0
  )

  notice.stocks.filter(listed => listed.movement.is_newly_uncovered())
}

pub fn subject(notice: Notice) -> Text {
  warning = if newly_uncovered(notice).is_empty() { "" } else { "Uncovered short stock: " }
  "{warning}Assignment notice for account {notice.account}, {notice.date}"
}

pub fn body(notice: Notice) -> Text {
  var text = flags(newly_uncovered(notice))
  text.add("Account {notice.account} was assigned these options on trading day {notice.date}.\n")
  for listed in notice.stocks { text.add("\n{section(listed)}") }
  text
}

fn flags(uncovered: [Stock]) -> Text {
  if uncovered.is_empty() { return "" }
  lines = uncovered.map(listed => "  {listed.symbol}: now {position(listed.movement.resulting)}\n")
  "NEWLY UNCOVERED SHORT STOCK\n{lines.join("")}\n"
}

fn section(listed: Stock) -> Text {
  var text = "{listed.symbol}\n"
  for assignment in listed.assignments { text.add("  Assigned: {describe(assignment)}\n") }
  movement = listed.movement
  text.add("  Prior position: {position(movement.prior)}\n")
  if movement.delivered > 0 {
    text.add("  Shares delivered: {number(movement.delivered)}\n")
  }

  if movement.received > 0 { text.add("  Shares received: {number(movement.received)}\n") }
  text.add("  Resulting position: {position(movement.resulting)}\n")
  text
}

fn describe(assignment: Assignment) -> Text {
  series = assignment.series
  strike = series.strike.text().without_trailing_zeros()
  contracts = assignment.contracts.with_noun("contract", "contracts")
  size = assignment.contract_size.with_noun("share", "shares")
  "{series.symbol} {series.expiry} {strike} {series.right.name}, {contracts} of {size}"
}

fn number(shares: Shares) -> Text { shares.text().without_trailing_zeros().with_commas() }

fn position(shares: Shares) -> Text {
  if shares < 0 { "{number(shares)} (short)" } else { number(shares) }
}
