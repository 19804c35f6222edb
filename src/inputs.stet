// Reads the two CSV files. One bad row refuses its whole file: the row may be anyone's, and a
// notice that left it out could never be sent again.
import csv
import decimal
import time
import ./stock { Assignment, Code, Count, Price, Right, Series, Shares, Strike }

// The clearing house's file for one trading day.
pub data Day { date: time.Date, by_account: Map<Code, List<Assignment>> }

// One row of the positions file. An account that holds no stock has a row with just its email.
pub data Position { email: Text, holding: Holding? }
pub data Holding { symbol: Code, shares: Shares }

pub data BadRow { line: Int, problem: Text }

BadRow is Shown {
  fn text(self) -> Text { "line {@line}: {@problem}" }
}

// How many rows a file has, leaving out its header and any empty lines.
pub type RowCount = Int where it >= 0, "can't be below zero"

pub data WrongCount { found: Int, expected: RowCount }

WrongCount is Shown {
  fn text(self) -> Text { "row count is {@found}, not {@expected}" }
}

data AssignmentRow {
  trade_date: time.Date,
  account: Text,
  symbol: Text,
  expiry: time.Date,
  right: Right,
  strike: Strike,
  contracts: Count,
  contract_size: Count,
}

AssignmentRow is csv.Csv { right as "type" }

data PositionRow { account: Text, email: Text?, symbol: Text?, shares: Shares? }
PositionRow is csv.Csv

const trimmed = csv.RecordOptions { trim_cells: true }
const blank = ascii_set(" \t")  // That's what is trimmed.

// Checks the header here, since a file with no rows would otherwise pass with any first line.
fn open_rows<T: csv.Csv>(text: Str) -> csv.Reader {
  var rows = csv.named_reader(text, ',')
  rows.rename_columns(name => name.trim().lower_ascii())
  for column in csv.column_names<T>() {
    if not rows.names.has(column) {
      fail BadRow { line: 1, problem: "there's no {column} column" }
    }
  }

  rows
}

// The CSV reader gives a number that doesn't fit the same reason as one that's malformed.
fn with_right_reason(take problem: csv.RecordError, rows: csv.Reader) -> csv.RecordError {
  places = match problem.column {
    "shares" => Shares.places
    "strike" => Price.places
    "contracts" | "contract_size" => 0
    else => return problem
  }

  cell = (rows.get(problem.column) else return problem).trim_chars(blank)
  if has_readable_ending(cell, places) and is_out_of_range(cell, places) {
    csv.RecordError { column: problem.column, line: problem.line, message: "too large" }
  } else {
    problem
  }
}

// `decimal.read` refuses a longer exponent, whatever its value, and so does the CSV reader.
const max_exponent_digits = 3
const exponent_letters = ascii_set("eE")

// The CSV reader takes fewer spellings than `decimal.read`. It takes a decimal such as 1., 1e-2 or
// 1E-2, and a whole number such as 1.0 or 1e+2.
fn has_readable_ending(cell: Str, places: Int) -> Bool {
  at = cell.find_in(exponent_letters) else return places > 0 or not cell.ends_with(".")
  marks: List<Str> = if places == 0 { ["e+"] } else { ["e-", "E-"] }
  marks.any(
    mark => cell[at..].strip_prefix(mark) is some(digits) and digits.size <= max_exponent_digits
  )
}

// Whether this is a number that needs no more than that many decimal places, and still doesn't fit.
fn is_out_of_range(cell: Str, places: Int) -> Bool {
  // A sign after the point, as in .-9e+30, has always passed here. NOTES.md asks whether it should.
  text = cell.replace(".-", "-.0").replace(".+", "+.0")
  (_, places_needed) = (decimal.Unbounded.read(text) else return false).size()
  places_needed <= places and decimal.read(text, places) is none
}

fn code_in(cell: Str, column: Str, line: Int) -> Code {
  stock.read_code(cell)
    else fail BadRow { line, problem: "{column} must be printable ASCII, and not blank" }
}

fn check_count(found: Int, expected_rows: RowCount?) {
  if expected_rows is some(expected) and found != expected { fail WrongCount { found, expected } }
}

fn listing_order(assignment: Assignment) -> (Code, time.Date, Int, Strike, Count, Count) {
  Series { symbol, expiry, right, strike } = assignment.series
  (symbol, expiry, Int(right), strike, assignment.contract_size, assignment.contracts)
}

spec fn AssignmentRow.assignment(self) -> Assignment? {
  symbol = try stock.read_code(@symbol)
  series = Series { symbol, expiry: @expiry, right: @right, strike: @strike }
  Assignment { series, contracts: @contracts, contract_size: @contract_size }
}

// What the rows that have been decoded so far assign to this account.
spec fn assigned_to(account: Code) -> [Assignment] {
  csv.Reader.decode<AssignmentRow>.calls.filter_map(
    call => if call.result is some(row) and stock.read_code(row.account) == account {
      row.assignment()
    } else {
      none
    }
  )
}

// Returns none if the file has a header and no rows. Each account's assignments are sorted, so that
// its notice doesn't depend on the order of the rows.
pub fn read_assignments(text: Str, expected_rows: RowCount? = none) -> Day? {
  // No row is skipped. The two other calls of `next` find the header and the end of the file.
  claim if succeeds {
    last csv.Reader.next returned false
      and csv.Reader.next.calls.size == csv.Reader.decode<AssignmentRow>.calls.size + 2
  }

  // The file has as many rows as it should, and is only refused for its count if it hasn't.
  claim if succeeds and expected_rows is some(expected) {
    csv.Reader.decode<AssignmentRow>.calls.size == expected
  }

  claim if fails WrongCount(wrong) {
    last csv.Reader.next returned false
      and wrong.found == csv.Reader.decode<AssignmentRow>.calls.size
      and wrong.expected == expected_rows
      and wrong.found != wrong.expected
  }

  // Every row belongs to an account and to this day.
  claim if succeeds {
    every csv.Reader.decode<AssignmentRow> returned row {
      stock.read_code(row.account) is not none
        and row.assignment() is not none
        and result?.date == row.trade_date
    }
  }

  // An account has all of its own rows, and no others.
  claim if succeeds and result is some(day) {
    every account: Code {
      is_permutation(day.by_account.get(account) else [], assigned_to(account))
    }
  }

  claim if succeeds and result is some(day) {
    every _, own in day.by_account { own.size > 0 }
  }

  var rows = open_rows<AssignmentRow>(text), count = 0
  var date: time.Date? = none, by_account = Map<Code, List<Assignment>>()
  while rows.next() {
    invariant every account: Code { (by_account.get(account) else []) == assigned_to(account) }
    invariant every csv.Reader.decode<AssignmentRow> returned earlier {
      stock.read_code(earlier.account) is not none
        and earlier.assignment() is not none
        and date == earlier.trade_date
    }

    row = rows.decode<AssignmentRow>(trimmed) catch e { fail with_right_reason(e, rows) }
    count += 1
    if date is some(first) and row.trade_date != first {
      fail BadRow { line: rows.line, problem: "trade_date isn't {first}, as on the earlier lines" }
    }

    date = row.trade_date
    account = code_in(row.account, "account", rows.line)
    symbol = code_in(row.symbol, "symbol", rows.line)
    series = Series { symbol, expiry: row.expiry, right: row.right, strike: row.strike }
    assignment = Assignment { series, contracts: row.contracts, contract_size: row.contract_size }
    by_account.get_or_insert(account, []).push(assignment)
  }

  check_count(count, expected_rows)
  for _, edit assignments in by_account { assignments.sort_by(listing_order) }

  Day { date: try date, by_account }
}

spec fn PositionRow.position(self) -> Position? {
  email = @email else ""
  if @symbol is none and @shares is none { return Position { email, holding: none } }
  Position {
    email,
    holding: Holding { symbol: try stock.read_code(try @symbol), shares: try @shares },
  }
}

// This account's positions, in the rows that have been decoded so far.
spec fn held_by(account: Code) -> [Position] {
  csv.Reader.decode<PositionRow>.calls.filter_map(
    call => if call.result is some(row) and stock.read_code(row.account) == account {
      row.position()
    } else {
      none
    }
  )
}

// Returns each account's rows.
pub fn read_positions(text: Str, expected_rows: RowCount? = none) -> Map<Code, List<Position>> {
  // No row is skipped. The two other calls of `next` find the header and the end of the file.
  claim if succeeds {
    last csv.Reader.next returned false
      and csv.Reader.next.calls.size == csv.Reader.decode<PositionRow>.calls.size + 2
  }

  // The file has as many rows as it should, and is only refused for its count if it hasn't.
  claim if succeeds and expected_rows is some(expected) {
    csv.Reader.decode<PositionRow>.calls.size == expected
  }

  claim if fails WrongCount(wrong) {
    last csv.Reader.next returned false
      and wrong.found == csv.Reader.decode<PositionRow>.calls.size
      and wrong.expected == expected_rows
      and wrong.found != wrong.expected
  }

  // Every row belongs to an account, which has all of its own rows and no others.
  claim if succeeds {
    every csv.Reader.decode<PositionRow> returned row {
      stock.read_code(row.account) is not none and row.position() is not none
    }
  }

  claim if succeeds {
    every account: Code { (result.get(account) else []) == held_by(account) }
  }

  var rows = open_rows<PositionRow>(text), count = 0
  var by_account = Map<Code, List<Position>>()
  while rows.next() {
    invariant every account: Code { (by_account.get(account) else []) == held_by(account) }

    row = rows.decode<PositionRow>(trimmed) catch e { fail with_right_reason(e, rows) }
    count += 1
    account = code_in(row.account, "account", rows.line)
    holding: Holding? = match (row.symbol, row.shares) {
      (some(symbol), some(shares)) => Holding {
        symbol: code_in(symbol, "symbol", rows.line),
        shares,
      }
      (none, none) => none
      else => fail BadRow { line: rows.line, problem: "give both symbol and shares, or neither" }
    }

    by_account.get_or_insert(account, []).push(Position { email: row.email else "", holding })
  }

  check_count(count, expected_rows)
  by_account
}
