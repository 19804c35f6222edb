// The two files: one that is cut short, miscounted or unreadable stops every command that reads it.
import server/scenarios { CommandResult, read_file_bytes, run_command, write_file }
import ../main {
  ann, assignments_header, expect_not_told, files_on_disk, one_call, positions_header, recipients,
  run_pending, run_preview, run_send, run_told, send_command, with_tool, write_inputs,
}

with scenarios

test "a day may have no assignments" {
  with_tool(() => {
    write_file("assignments.csv", assignments_header)
    expect run_preview() == CommandResult { stdout: "There are no assignments.\n" }
    expect run_send() == CommandResult { stdout: "There are no assignments.\n" }
    expect run_pending() == CommandResult { stdout: "There are no assignments.\n" }
    expect_not_told("A100", "there are no assignments")
  })
}

test "a missing or bad file is refused" {
  with_tool(() => {
    expect run_command("preview x positions.csv")
      == CommandResult { exit_code: 2, stderr: "notices: x: no such file or folder\n" }
    expect run_command("preview positions.csv assignments.csv") == CommandResult {
      exit_code: 2,
      stderr: "notices: positions.csv: line 1: there's no trade_date column\n",
    }
  })
}

const no_line_break = "the last line has no line break, so the file may be cut short"

fn run_preview_with(options: Str) -> CommandResult {
  run_command("preview assignments.csv positions.csv {options}")
}

fn run_send_with(options: Str) -> CommandResult { run_command("{send_command()} {options}") }

// Each command gives this reason, and none prints, mails or saves anything.
fn expect_refusal(reason: Str, options: Str = "") {
  refusal = CommandResult { exit_code: 2, stderr: "notices: {reason}\n" }
  files = files_on_disk()
  expect run_preview_with(options) == refusal
  expect run_send_with(options) == refusal
  expect run_pending(options) == refusal
  expect run_told("A1", "--by phone {options}") == refusal
  expect recipients().is_empty() and files_on_disk() == files
}

test "an assignments file with two trading days is refused" {
  with_tool(() => {
    write_inputs(
      one_call + "2027-01-05,B2,XYZ,2027-01-15,call,50,1,100\n",
      "A1,ann@example.com,XYZ,150\nB2,bo@example.com,XYZ,150\n",
    )
    expect_refusal("assignments.csv: line 3: trade_date isn't 2027-01-06, as on the earlier lines")
  })
}

test "a huge number is refused as too large, with its file, column and line" {
  with_tool(() => {
    write_inputs(one_call, "A1,ann@example.com,XYZ,150\nB2,bob@example.com,XYZ,99999999999999\n")
    expect_refusal("positions.csv: shares: too large, on line 3")
    write_inputs(one_call.replace(",1,", ",-99999999999999999999,"), "")
    expect_refusal("assignments.csv: contracts: too large, on line 2")
  })
}

test "a file that's empty, or whole but not UTF-8, keeps its own reason" {
  with_tool(() => {
    write_file("positions.csv", "")
    expect_refusal("positions.csv: line 1: there's no account column")
    write_file("positions.csv", concat([positions_header, [0xeb, '\n']]))
    expect_refusal("positions.csv: it isn't UTF-8 text")
  })
}

test "150 shares that are cut to 15 don't make a covered account short" {
  with_tool(() => {
    write_inputs(one_call, "A1,ann@example.com,XYZ,15")
    expect_refusal("positions.csv: {no_line_break}")
  })
}

// Each row matters to a notice, and ends in a number that still reads if it's cut. There's also a
// byte-order mark, both kinds of line break, empty lines, a quoted line break and a long character.
const awkward_assignments = assignments_header
  + "2027-01-06,A1,XYZ,2027-01-15,call,50,2,100\n\n"
  + "2027-01-06,A1,ABC,2027-01-15,put,45,1,100\n"

const awkward_positions = "\u{feff}account,email,note,symbol,shares\r\n"
  + "A1,ann@example.com,Zoë,ABC,20\r\n\r\n"
  + "A1,,\"two\r\nlines\",XYZ,150\r\n\r\n"

// Writes both files whole, and returns the name and the bytes of each in turn.
fn each_awkward_file() -> (Text, List<u8>) {
  write_file("assignments.csv", awkward_assignments)
  write_file("positions.csv", awkward_positions)
  name: Text = each("assignments.csv", "positions.csv")
  (name, read_file_bytes(name) else panic("it was just written"))
}

test "a file that's cut at any byte inside a line is refused for that" {
  with_tool(() => {
    (name, whole) = each_awkward_file()
    expect run_preview().exit_code == 0
    for size in 1..whole.size {
      if whole[size - 1] == '\n' { continue }
      write_file(name, whole[..size])
      expect_refusal("{name}: {no_line_break}")
    }
  })
}

test "a position whose whole row is lost isn't taken for zero" {
  with_tool(() => {
    write_inputs(one_call, "A1,ann@example.com,ABC,20\n")
    expect_refusal("positions.csv: row count is 1, not 2", "--assignment-rows 1 --position-rows 2")
  })
}

test "a file that's cut down to its header isn't a day with no assignments" {
  with_tool(() => {
    write_inputs("", "A1,ann@example.com,XYZ,150\n")
    expect_refusal("assignments.csv: row count is 0, not 3", "--assignment-rows 3")
  })
}

test "given the true counts, no cut at any byte gets a wrong notice printed or mailed" {
  with_tool(() => {
    (name, whole) = each_awkward_file()
    counts = "--assignment-rows 2 --position-rows 2"
    right = run_preview()
    for size in 0..=whole.size {
      write_file(name, whole[..size])
      printed = run_preview_with(counts)

      // Only empty lines may be lost.
      if whole[..size].ends_with("\n") and whole[size..].trim().is_empty() {
        expect printed == right
      } else {
        expect printed.exit_code == 2 and printed.stderr.starts_with("notices: {name}: ")
        expect_refusal(printed.stderr.trim_prefix("notices: ").trim(), counts)
      }
    }

    expect run_send_with(counts).exit_code == 0 and recipients() == [ann]
  })
}

test "a file with too many rows is refused too, and a repeated row counts" {
  with_tool(() => {
    write_inputs(one_call + one_call, "A1,ann@example.com,XYZ,150\n")
    expect_refusal("assignments.csv: row count is 2, not 1", "--assignment-rows 1")
    expect_refusal("positions.csv: row count is 1, not 0", "--position-rows 0")
  })
}

test "a row with no stock or a quoted line break is one row, and an empty line is none" {
  with_tool(() => {
    assignments = "{assignments_header}{one_call}\n{one_call}\n"
    write_file("assignments.csv", assignments.replace("\n", "\r\n"))
    write_file(
      "positions.csv",
      "account,email,symbol,shares,note\n"
        + "A1,ann@example.com,XYZ,250,\"two\nlines\"\n\nB2,bo@example.com,,,\n",
    )
    expect run_preview_with("--assignment-rows 2 --position-rows 2") == CommandResult {
      stdout: """
        To: ann@example.com
        Subject: Assignment notice for account A1, 2027-01-06

        Account A1 was assigned these options on trading day 2027-01-06.

        XYZ
          Assigned: XYZ 2027-01-15 50 call, 1 contract of 100 shares
          Assigned: XYZ 2027-01-15 50 call, 1 contract of 100 shares
          Prior position: 250
          Shares delivered: 200
          Resulting position: 50


        """,
    }
  })
}

test "both files are checked on a day with no assignments" {
  with_tool(() => {
    write_inputs("", "A1,ann@example.com,XYZ,150\n")
    expect run_preview_with("--assignment-rows 0 --position-rows 1")
      == CommandResult { stdout: "There are no assignments.\n" }
    expect_refusal("positions.csv: row count is 1, not 2", "--position-rows 2")
    write_inputs("", "A1,ann@example.com,XYZ,15")
    expect_refusal("positions.csv: {no_line_break}")
  })
}

test "an unreadable row is reported ahead of its file's count" {
  with_tool(() => {
    write_inputs(one_call, "A1,ann@example.com,ABC,20\nA1,ann@example.com,XYZ,\n")
    expect_refusal(
      "positions.csv: line 3: give both symbol and shares, or neither",
      "--position-rows {each(0, 3)}",
    )
  })
}

test "a count has to be a whole number, zero or more" {
  with_tool(() => {
    option = each("--assignment-rows", "--position-rows")
    expect_refusal("{option}: can't be below zero (see --help)", "{option} -1")
    for count in ["four", "4.0", "4e0", "0x4", "1,000", ""] {
      expect_refusal("{option} has to be an integer (see --help)", "{option}={count}")
    }
  })
}
