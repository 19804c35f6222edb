// Puts together what one account has to be told.
import smtp
import time
import ./inputs { Position }
import ./stock { Assignment, Code, Movement, Shares, TooManyShares }

pub data Notice { date: time.Date, account: Code, address: smtp.Address, stocks: List<Stock> }

// A stock in which the account was assigned.
pub data Stock { symbol: Code, assignments: List<Assignment>, movement: Movement }

// Why an account's notice can't be written. It doesn't hold up any other account.
pub table Problem   | message: Str {
  no_positions      | "it isn't in the positions file"
  no_email          | "it has no email address"
  several_emails    | "it has more than one email address"
  invalid_email     | "its email address isn't valid"
  repeated_position | "it has more than one position in an assigned stock"
  too_many_shares   | "a number of shares is too large"
}

fn address_in(positions: [Position]) -> smtp.Address {
  emails = positions.map(position => position.email).filter(email => not email.is_empty())
  first = emails.first() else fail Problem.no_email
  if not emails.all(email => email.equals_no_case_ascii(first)) { fail Problem.several_emails }
  smtp.Address.parse(first) else fail Problem.invalid_email
}

// The position is zero if no row has this stock, and otherwise that of every row that does.
spec fn is_position(shares: Shares, symbol: Code, positions: [Position]) -> Bool {
  (every row in positions {
    if row.holding is some(held) and held.symbol == symbol { held.shares == shares }
  })
    and (shares == 0
      or any row in positions { row.holding is some(held) and held.symbol == symbol })
}

fn prior_position(symbol: Code, positions: [Position]) -> Shares {
  claim if succeeds { is_position(result, symbol, positions) }

  var found: Shares? = none
  for at, position in positions {
    invariant every row in positions[..at] {
      if row.holding is some(held) and held.symbol == symbol { found == held.shares }
    }

    if position.holding is some(held) and held.symbol == symbol {
      if found is not none { fail Problem.repeated_position }
      found = held.shares
    }
  }

  found else 0
}

// Takes one account's rows from each file.
pub fn prepare(
  date: time.Date,
  account: Code,
  assignments: [Assignment],
  positions: [Position],
) -> Notice {
  claim if succeeds { result.date == date and result.account == account }

  // No assignment is left out.
  claim if succeeds {
    every one in assignments {
      any listed in result.stocks { listed.symbol == one.series.symbol }
    }
  }

  // Each stock lists just its own assignments, and its figures start from the account's position.
  claim if succeeds {
    every listed in result.stocks {
      listed.assignments == assignments.filter(one => one.series.symbol == listed.symbol)
        and is_position(listed.movement.prior, listed.symbol, positions)
        and listed.movement.follows_from(listed.assignments)
    }
  }

  if positions.is_empty() { fail Problem.no_positions }
  address = address_in(positions)
  var stocks = List<Stock>()
  for symbol, assigned in assignments.group_by(one => one.series.symbol) {
    movement = stock.move(prior_position(symbol, positions), assigned) catch TooManyShares(_) {
      fail Problem.too_many_shares
    }

    stocks.push(Stock { symbol, assignments: assigned, movement })
  }

  Notice { date, account, address, stocks }
}
