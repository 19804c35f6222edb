// Puts together what one account has to be told.
import smtp
import time
import ./inputs { Position }
import ./stock { Assignment, Code, Movement, Shares, TooManyShares }

pub data Notice { date: time.Date, account: Code, address: smtp.Address, stocks: List<Stock> }

// A stock in which the account was assigned.
pub data Stock { symbol: Code, assignments: List<Assignment>, movement: Movement }

// Why an account's notice can't be written. It doesn't hold up any other account.
pub type Problem =
  | no_positions
  | no_email
  | several_emails
  | invalid_email
  | look_alike(assigned: Code, held: Code)
  | repeated_position
  | too_many_shares

pub fn Problem.message(self) -> Text {
  match self {
    :no_positions => "it isn't in the positions file"
    :no_email => "it has no email address"
    :several_emails => "it has more than one email address"
    :invalid_email => "its email address isn't valid"
    :look_alike(assigned, held) => "it was assigned {assigned}, but holds {held}"
    :repeated_position => "it has more than one position in an assigned stock"
    :too_many_shares => "a number of shares is too large"
  }
}

// A row has this address, and no row has another.
spec fn is_address(address: smtp.Address, positions: [Position]) -> Bool {
  (any row in positions { row.email == address.as_str() }) and every row in positions {
    row.email.is_empty() or row.email.equals_no_case_ascii(address.as_str())
  }
}

pub fn address_in(positions: [Position]) -> smtp.Address {
  claim if succeeds { is_address(result, positions) }
  claim if fails problem { problem.is_true_of([], positions) }
  claim if fails problem { problem is :no_email | :several_emails | :invalid_email }

  emails = positions.map(position => position.email).filter(email => not email.is_empty())
  first = emails.first() else fail Problem.no_email
  if not emails.all(email => email.equals_no_case_ascii(first)) { fail Problem.several_emails }
  smtp.Address.parse(first) else fail Problem.invalid_email
}

// The position is zero if no row has this stock, and otherwise that of every row that does.
spec fn is_position(shares: Shares, symbol: Code, positions: [Position]) -> Bool {
  (every row in positions {
    if row.holding is some(held) and held.symbol == symbol { held.shares == shares }
  })
    and (shares == 0
      or any row in positions { row.holding is some(held) and held.symbol == symbol })
}

spec fn rows_holding(symbol: Code, positions: [Position]) -> Int {
  positions.count(row => row.holding is some(held) and held.symbol == symbol)
}

// No row has this stock, but one may have it under another spelling.
spec fn is_in_doubt(symbol: Code, positions: [Position]) -> Bool {
  (not any row in positions { row.holding is some(held) and held.symbol == symbol })
    and any row in positions {
      row.holding is some(held) and stock.looks_alike(held.symbol, symbol)
    }
}

// A look-alike may be the assigned stock or another one, and only the clerk can tell which.
fn check_spellings(assignments: [Assignment], positions: [Position]) {
  claim fails == any one in assignments { is_in_doubt(one.series.symbol, positions) }
  claim if fails problem { problem.is_true_of(assignments, positions) }

  symbols = positions.filter_map(row => row.holding?.symbol)
  prove every symbol in symbols {
    any row in positions { row.holding?.symbol == symbol }
  }

  spellings = symbols.group_by(stock.letters_and_digits)
  for one in assignments {
    symbol = one.series.symbol
    if spellings.get(stock.letters_and_digits(symbol)) is some(alike) {
      prove every other in alike { symbols.has(other) and stock.looks_alike(other, symbol) }
      prove alike.has(symbol) == symbols.has(symbol)
      if not alike.has(symbol) { fail Problem.look_alike(symbol, alike[0]) }
    }
  }
}

fn prior_position(symbol: Code, positions: [Position]) -> Shares {
  claim if succeeds { is_position(result, symbol, positions) }
  claim fails == (rows_holding(symbol, positions) > 1)
  claim if fails problem { problem is :repeated_position }

  var found: Shares? = none
  for position in positions {
    if position.holding is some(held) and held.symbol == symbol {
      if found is not none { fail Problem.repeated_position }
      found = held.shares
    }
  }

  found else 0
}

spec fn in_stock(symbol: Code, assignments: [Assignment]) -> [Assignment] {
  assignments.filter(one => one.series.symbol == symbol)
}

// Each assigned stock is listed once, with just its own assignments, and no other stock is.
pub spec fn lists_exactly(stocks: [Stock], assignments: [Assignment]) -> Bool {
  (every one in assignments {
    any listed in stocks { listed.symbol == one.series.symbol }
  })
    and (every later in 0..stocks.size {
      every earlier in 0..later { stocks[earlier].symbol != stocks[later].symbol }
    })
    and every listed in stocks {
      listed.assignments.size > 0 and listed.assignments == in_stock(listed.symbol, assignments)
    }
}

// Each stock's figures start from its position in these rows, which is never a zero that was
// assumed in spite of a look-alike row.
pub spec fn start_from(stocks: [Stock], positions: [Position]) -> Bool {
  every listed in stocks {
    is_position(listed.movement.prior, listed.symbol, positions)
      and not is_in_doubt(listed.symbol, positions)
      and listed.movement.follows_from(listed.assignments)
  }
}

pub spec fn Notice.lists_exactly(self, assignments: [Assignment]) -> Bool {
  lists_exactly(@stocks, assignments)
}

// Its address and its figures come from these rows.
pub spec fn Notice.starts_from(self, positions: [Position]) -> Bool {
  is_address(@address, positions) and start_from(@stocks, positions)
}

spec fn Problem.is_true_of(self, assignments: [Assignment], positions: [Position]) -> Bool {
  match self {
    :no_positions => positions.size == 0
    :no_email => every row in positions { row.email.is_empty() }
    :several_emails => any row in positions {
      any other in positions {
        row.email != "" and other.email != "" and not row.email.equals_no_case_ascii(other.email)
      }
    }
    :invalid_email => any row in positions {
      row.email != "" and smtp.Address.parse(row.email) is none
    }
    :look_alike(assigned, held) => is_in_doubt(assigned, positions)
      and stock.looks_alike(held, assigned)
      and (any one in assignments { one.series.symbol == assigned })
      and any row in positions { row.holding?.symbol == held }
    :repeated_position => any one in assignments { rows_holding(one.series.symbol, positions) > 1 }
    :too_many_shares => any one in assignments {
      any prior: Shares {
        is_position(prior, one.series.symbol, positions)
          and stock.is_too_large(prior.units, in_stock(one.series.symbol, assignments))
      }
    }
  }
}

// Takes one account's rows from each file.
pub fn prepare(
  date: time.Date,
  account: Code,
  assignments: [Assignment],
  positions: [Position],
) -> Notice {
  claim if succeeds { result.date == date and result.account == account }
  claim if succeeds { result.lists_exactly(assignments) }
  claim if succeeds { result.starts_from(positions) }

  // An account is only held for the reason that's given, so good rows always get a notice.
  claim if fails problem { problem.is_true_of(assignments, positions) }

  if positions.is_empty() { fail Problem.no_positions }
  address = address_in(positions)
  Notice { date, account, address, stocks: figures(assignments, positions) }
}

// The part of a notice that doesn't depend on its address.
pub fn figures(assignments: [Assignment], positions: [Position]) -> List<Stock> {
  claim if succeeds {
    lists_exactly(result, assignments) and start_from(result, positions)
  }

  // Figures are only withheld for the reason that's given, which is never the address.
  claim if fails problem { problem.is_true_of(assignments, positions) }
  claim if fails problem { problem is not :no_email | :several_emails | :invalid_email }

  // An account that the file leaves out can't be taken to hold nothing.
  claim if positions.size == 0 { fails }

  if positions.is_empty() { fail Problem.no_positions }
  check_spellings(assignments, positions)
  var stocks = List<Stock>()
  by_symbol = assignments.group_by(one => one.series.symbol)
  for symbol, assigned in by_symbol {
    prove assigned == in_stock(symbol, assignments) and assigned.size > 0
    prove any one in assignments { one.series.symbol == symbol }
    prior = prior_position(symbol, positions)
    movement = stock.move(prior, assigned) catch TooManyShares(_) { fail Problem.too_many_shares }

    stocks.push(Stock { symbol, assignments: assigned, movement })
  }

  // There's one stock for each group, so none is left out or listed twice.
  prove stocks.map(listed => listed.symbol) == by_symbol.keys()
  stocks
}
