// Reads the two CSV files. One bad row refuses its whole file: the row may be anyone's, and a
// notice that left it out could never be sent again.
import csv
import time
import ./stock { Assignment, Code, Count, Right, Series, Shares, Strike }

// The clearing house's file for one trading day.
pub data Day { date: time.Date, by_account: Map<Code, List<Assignment>> }

// One row of the positions file. An account that holds no stock has a row with just its email.
pub data Position { email: Text, holding: Holding? }
pub data Holding { symbol: Code, shares: Shares }

pub data BadRow { line: Int, problem: Text }

BadRow is Shown {
  fn text(self) -> Text { "line {@line}: {@problem}" }
}

data AssignmentRow {
  trade_date: time.Date,
  account: Text,
  symbol: Text,
  expiry: time.Date,
  right: Right,
  strike: Strike,
  contracts: Count,
  contract_size: Count,
}

AssignmentRow is csv.Csv { right as "type" }

data PositionRow { account: Text, email: Text?, symbol: Text?, shares: Shares? }
PositionRow is csv.Csv

const trimmed = csv.RecordOptions { trim_cells: true }

// Checks the header here, since a file with no rows would otherwise pass with any first line.
fn open_rows<T: csv.Csv>(text: Str) -> csv.Reader {
  var rows = csv.named_reader(text, ',')
  rows.rename_columns(name => name.trim().lower_ascii())
  for column in csv.column_names<T>() {
    if not rows.names.has(column) {
      fail BadRow { line: 1, problem: "there's no {column} column" }
    }
  }

  rows
}

fn code_in(cell: Str, column: Str, line: Int) -> Code {
  stock.read_code(cell)
    else fail BadRow { line, problem: "{column} must be printable ASCII, and not blank" }
}

fn listing_order(assignment: Assignment) -> (Code, time.Date, Int, Strike, Count, Count) {
  Series { symbol, expiry, right, strike } = assignment.series
  (symbol, expiry, Int(right), strike, assignment.contract_size, assignment.contracts)
}

// Returns none if the file has a header and no rows. Each account's assignments are sorted, so that
// its notice doesn't depend on the order of the rows.
pub fn read_assignments(text: Str) -> Day? {
  var rows = open_rows<AssignmentRow>(text)
  var date: time.Date? = none, by_account = Map<Code, List<Assignment>>()
  while rows.next() {
    row = rows.decode<AssignmentRow>(trimmed)
    if date is some(first) and row.trade_date != first {
      fail BadRow { line: rows.line, problem: "trade_date isn't {first}, as on the earlier lines" }
    }

    date = row.trade_date
    account = code_in(row.account, "account", rows.line)
    symbol = code_in(row.symbol, "symbol", rows.line)
    series = Series { symbol, expiry: row.expiry, right: row.right, strike: row.strike }
    assignment = Assignment { series, contracts: row.contracts, contract_size: row.contract_size }
    by_account.get_or_insert(account, []).push(assignment)
  }

  for _, edit assignments in by_account { assignments.sort_by(listing_order) }

  Day { date: try date, by_account }
}

// Returns each account's rows.
pub fn read_positions(text: Str) -> Map<Code, List<Position>> {
  var rows = open_rows<PositionRow>(text), by_account = Map<Code, List<Position>>()
  while rows.next() {
    row = rows.decode<PositionRow>(trimmed)
    account = code_in(row.account, "account", rows.line)
    holding: Holding? = match (row.symbol, row.shares) {
      (some(symbol), some(shares)) => Holding {
        symbol: code_in(symbol, "symbol", rows.line),
        shares,
      }
      (none, none) => none
      else => fail BadRow { line: rows.line, problem: "give both symbol and shares, or neither" }
    }

    by_account.get_or_insert(account, []).push(Position { email: row.email else "", holding })
  }

  by_account
}
