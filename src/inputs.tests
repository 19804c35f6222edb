const header = "trade_date,account,symbol,expiry,type,strike,contracts,contract_size\n"
const good_row = "2027-01-06,A1,XYZ,2027-01-15,call,50,2,100\n"

fn assignments_problem(text: Str) -> Text {
  _ = read_assignments(text) catch e { return "{e}" }
  "accepted"
}

fn positions_problem(rows: Str) -> Text {
  _ = read_positions("account,email,symbol,shares\n{rows}") catch e { return "{e}" }
  "accepted"
}

test "assignments are gathered by account, whatever their case, spacing and order" {
  text = header
    + good_row
    + "2027-01-06,B2,XYZ,2027-01-15,put,45,1,100\n"
    + "2027-01-06, a1 ,abc,2027-02-19,put,12.5,3,150\r\n"
  day = read_assignments(text) else panic("it has rows")
  expect "{day.date}" == "2027-01-06"
  expect day.by_account.keys() == ["A1", "B2"]
  some([first, second]) = day.by_account.get("A1") else panic("A1 has two rows")
  expiry = time.Date { year: 2027, month: 2, day: 19 }
  expect first.series == Series { symbol: "ABC", expiry, right: :put, strike: 12.5 }
  expect (first.contracts, first.contract_size, second.series.symbol) == (3, 150, "XYZ")
}

test "two rows are listed in the same order, whichever comes first in the file" {
  (was, now) = each(
    ("XYZ", "ABC"),
    ("01-15", "02-19"),
    ("call", "put"),
    (",50,", ",45,"),
    (",2,", ",3,"),
    (",100", ",150"),
  )
  other_row = good_row.replace(was, now)
  expect read_assignments(header + good_row + other_row)
    == read_assignments(header + other_row + good_row)
}

test "a row that repeats another counts twice" {
  day = read_assignments(header + good_row + good_row) else panic("it has rows")
  expect day.by_account.get("A1")?.size == 2
}

test "a day with no assignments still needs its header" {
  expect read_assignments(header) is none
  expect assignments_problem(each("", "transfer failed\n"))
    == "line 1: there's no trade_date column"
}

test "a file can't mix trading days" {
  expect assignments_problem(header + good_row + good_row.replace("01-06", each("01-05", "01-07")))
    == "line 3: trade_date isn't 2027-01-06, as on the earlier lines"
}

test "a bad assignment refuses the file, and names its line" {
  (good, bad) = each(
    ("01-06", "02-30"),
    ("A1", ""),
    ("A1", "\"A\n1\""),
    ("XYZ", " "),
    ("call", "future"),
    (",50,", ",0,"),
    (",50,", ",50.0001,"),
    (",2,", ",0,"),
    (",2,", ",-2,"),
    (",2,", ",1.5,"),
    (",2,", ",99999999999999999999,"),
    (",100", ","),
    (",100", ""),
  )
  expect assignments_problem(header + good_row + good_row.replace(good, bad)).contains("line 3")
}

test "positions may be short, fractional or absent, and other columns are ignored" {
  accounts = read_positions(
    "Name,Account,Email,Symbol,Shares\nAnn,a1,a@x.test,xyz,-10.5\nAnn,A1,,ABC,7\nBo,B2,b@x.test,,\n"
  )
  expect accounts.get("A1") == [
    Position { email: "a@x.test", holding: Holding { symbol: "XYZ", shares: -10.5 } },
    Position { email: "", holding: Holding { symbol: "ABC", shares: 7 } },
  ]
  expect accounts.get("B2") == [Position { email: "b@x.test", holding: none }]
}

test "spaces around a column's name or a cell don't matter" {
  accounts =
    read_positions("account , email , symbol , shares\nA1 , a@x.test , XYZ , 5\nB2, , , \n")
  expect accounts.get("A1")
    == [Position { email: "a@x.test", holding: Holding { symbol: "XYZ", shares: 5 } }]
  expect accounts.get("B2") == [Position { email: "", holding: none }]
}

test "a blank or unreadable number of shares isn't taken for zero" {
  expect positions_problem(each("A1,a@x.test,XYZ,", "A1,a@x.test,,5"))
    == "line 2: give both symbol and shares, or neither"
  expect positions_problem("A1,a@x.test,XYZ,{each("ten", "1,000", "0.0000001")}").contains("line 2")
}

test "a position that's cut short, or that names no account or symbol, is refused" {
  row = each("A1,a@x.test", "A1,a@x.test,XYZ", ",a@x.test,XYZ,5", "A1,a@x.test,É,5")
  expect positions_problem(row).contains("line 2")
}

test "damaged input is read or refused, and never panics" (position: u16, new_byte: u8?) {
  var input = copy (header + good_row + good_row).bytes
  index = Int(position) % input.size
  if new_byte is some(byte) { input[index] = byte } else { input.truncate(index) }
  _ = assignments_problem(input.utf8_lossy())
}

table Column    | largest: Str           | just_too_large: Str    | just_too_low: Str {
  shares        | "9223372036854.775807" | "9223372036854.775808" | "-9223372036854.775809"
  strike        | "9223372036854775.807" | "9223372036854775.808" | "-9223372036854775.809"
  contracts     | "9223372036854775807"  | "9223372036854775808"  | "-9223372036854775809"
  contract_size | "9223372036854775807"  | "9223372036854775808"  | "-9223372036854775809"
}

fn Column.problem_with(self, cell: Str) -> Text {
  match self {
    :shares => positions_problem("A1,a@x.test,XYZ,{cell}\n")
    :strike => assignments_problem(header + good_row.replace(",50,", ",{cell},"))
    :contracts => assignments_problem(header + good_row.replace(",2,", ",{cell},"))
    :contract_size => assignments_problem(header + good_row.replace(",100", ",{cell}"))
  }
}

test "a number is too large from just beyond either end of its column's range" {
  column = each(Column.all)
  expect column.problem_with(column.largest) == "accepted"
  expect column.problem_with("-{column.just_too_large}")
    == if column is :shares { "accepted" } else { "{column.name}: must be above zero, on line 2" }
  expect column.problem_with(each(column.just_too_large, column.just_too_low))
    == "{column.name}: too large, on line 2"
}

// The reader itself says what's well-formed, by what it makes of the same spelling of a small
// number.
test "however a huge number is spelled, it's too large exactly if that spelling is well-formed" {
  column = each(Column.all)
  for start in ["", "+", "-", " ", "\t-00", "--", "+-", "-+", "$", "1 "] {
    for fraction in ["", ".", ".0", ".5", ".125", ".1234", ".1234560", ".1234567", ".5.5", ".x"] {
      for end in ["", " ", "x", "e3", "e+3", "e-", "e-0", "E-2", "e-002", "e-0002", "e--2"] {
        small = column.problem_with("{start}10{fraction}{end}")
        is_well_formed = small == "accepted" or small.contains("must be above zero")
        expect column.problem_with("{start}{"9".repeat(40)}10{fraction}{end}")
          == if is_well_formed { "{column.name}: too large, on line 2" } else { small }
      }
    }
  }
}

test "a count with a large exponent is too large" {
  expect Column.contracts.problem_with(each("1e+30", "1.e+030", "77.5807e+18", ".-9e+30"))
    == "contracts: too large, on line 2"
}

test "a huge number isn't blamed for a fault of another kind" {
  huge = "9".repeat(40)
  expect not assignments_problem(header + good_row.replace(each("2027-01-15", "call"), huge))
    .contains("too large")
}
