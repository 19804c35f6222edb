// An account whose positions may have an assigned stock under another spelling.
import server/scenarios { CommandResult, Checkpoint }
import ../main {
  ann, bo, one_call, recipients, run_preview, run_send, sent_log, with_tool, write_inputs,
}

with scenarios

const brkb_calls = "2027-01-06,A1,BRKB,2027-01-15,call,450,1,100\n"
  + "2027-01-06,B2,BRKB,2027-01-15,call,450,1,100\n"

const respelled_positions = "A1,ann@example.com,brk.b,100\nB2,bo@example.com,BRK.A,1\n"
const respelled_warning = "notices: A1: can't be sent: it was assigned BRKB, but holds BRK.B\n"

// The preview of one of `brkb_calls`, for an account that starts from zero.
fn uncovered_brkb(account: Str, address: Str) -> Text {
  """
    To: {address}
    Subject: Uncovered short stock: Assignment notice for account {account}, 2027-01-06

    NEWLY UNCOVERED SHORT STOCK
      BRKB: now -100 (short)

    Account {account} was assigned these options on trading day 2027-01-06.

    BRKB
      Assigned: BRKB 2027-01-15 450 call, 1 contract of 100 shares
      Prior position: 0
      Shares delivered: 100
      Resulting position: -100 (short)


    """
}

test "an account that holds BRK.B isn't told that it's short of BRKB" {
  with_tool(() => {
    write_inputs(brkb_calls, respelled_positions)
    expect run_preview() == CommandResult {
      exit_code: 1,
      stdout: uncovered_brkb("B2", "bo@example.com"),
      stderr: respelled_warning,
    }
  })
}

test "the others are mailed, and so is an account with a look-alike row once that's mended or explained" {
  with_tool(() => {
    write_inputs(brkb_calls, respelled_positions)
    expect run_send() == CommandResult {
      exit_code: 1,
      stdout: "B2: sent\n2027-01-06: 1 sent, 0 sent earlier, 1 to look into\n",
      stderr: respelled_warning,
    }

    expect recipients() == [bo] and sent_log() == ["B2"]
    (was, now, prior) = each(("brk.b", "BRKB", 100), ("B2,", "A1,,BRKB,0\nB2,", 0))
    write_inputs(brkb_calls, respelled_positions.replace(was, now))
    expect run_send().exit_code == 0 and recipients() == [ann, bo]
    [mail] = Checkpoint {}.outgoing_calls("MAIL ann@example.com") else panic("there's one")
    expect mail.body.contains("Prior position: {prior}\n")
  })
}

test "a row for the assigned symbol itself decides, even with no shares" {
  with_tool(() => {
    write_inputs(
      brkb_calls,
      "A1,ann@example.com,BRK B,100\nA1,ann@example.com,BRKB,0\n"
        + "B2,bo@example.com,BRKB,100\nB2,bo@example.com,BRK/B,7\n",
    )
    covered = """
      To: bo@example.com
      Subject: Assignment notice for account B2, 2027-01-06

      Account B2 was assigned these options on trading day 2027-01-06.

      BRKB
        Assigned: BRKB 2027-01-15 450 call, 1 contract of 100 shares
        Prior position: 100
        Shares delivered: 100
        Resulting position: 0


      """
    expect run_preview()
      == CommandResult { stdout: uncovered_brkb("A1", "ann@example.com") + covered }
  })
}

// Symbols with the same number look alike. They're in the order in which a notice lists them.
table Spelling | written: Str | stock: Int {
  spaced       | "a b"        | 1
  dotted       | "A.B"        | 1
  numbered     | "A.B1"       | 2
  plain        | "ab"         | 1
  run_together | "AB1"        | 2
}

test "which account is held, and for which symbols, matches a simple model" (
  assigned: List<Spelling>,
  held: List<Spelling>,
  held_by_another: Spelling,
) {
  var own = List<Spelling>(), positions = "B2,bo@example.com,{held_by_another.written},5\n"
  for one in held { own.push_unique(one) }
  for one in own { positions.add("A1,,{one.written},100\n") }

  var warning = ""
  for symbol in Spelling.all {
    if not assigned.has(symbol) or own.has(symbol) { continue }
    alike = own.first_where(one => one.stock == symbol.stock) else continue
    names = [symbol, alike].map(one => one.written.upper_ascii())
    warning = "notices: A1: can't be sent: it was assigned {names[0]}, but holds {names[1]}\n"
    break
  }

  with_tool(() => {
    calls = assigned.map(one => one_call.replace("XYZ", one.written)).join("")
    write_inputs(calls, "{positions}A1,ann@example.com,,\n")
    printed = run_preview()
    is_held = warning != ""
    expect printed.stderr == warning and printed.exit_code == if is_held { 1 } else { 0 }
    expect printed.stdout.count("Assigned:") == if is_held { 0 } else { assigned.size }
  })
}
