// These tests run the real main on a simulated machine.
import server/scenarios { CommandResult, run_command, write_file }

const sample_assignments: [u8] = embed "../sample/assignments.csv"
const sample_positions: [u8] = embed "../sample/positions.csv"
const assignments_header = "trade_date,account,symbol,expiry,type,strike,contracts,contract_size\n"

const anns_subject = "Uncovered short stock: Assignment notice for account A100, 2027-01-06"
const anns_body = """
  NEWLY UNCOVERED SHORT STOCK
    XYZ: now -50 (short)

  Account A100 was assigned these options on trading day 2027-01-06.

  ABC
    Assigned: ABC 2027-02-19 12.5 put, 10 contracts of 150 shares
    Prior position: 20.5
    Shares received: 1,500
    Resulting position: 1,520.5

  XYZ
    Assigned: XYZ 2027-01-15 50 call, 2 contracts of 100 shares
    Prior position: 150
    Shares delivered: 200
    Resulting position: -50 (short)

  """

const bos_subject = "Assignment notice for account B200, 2027-01-06"
const bos_body = """
  Account B200 was assigned these options on trading day 2027-01-06.

  XYZ
    Assigned: XYZ 2027-01-15 47.5 call, 1 contract of 100 shares
    Prior position: 100
    Shares delivered: 100
    Resulting position: 0

  """

fn with_tool(scene: fn()) {
  files = [("assignments.csv", sample_assignments), ("positions.csv", sample_positions)]
  scenarios.run(main, autostart: false, files: files, scene)
}

fn run_preview() -> CommandResult { run_command("preview assignments.csv positions.csv") }

test "a preview prints the notices, and names the accounts that can't have one" with scenarios {
  with_tool(() => {
    write_file("positions.csv", sample_positions.replace("C300", "C301"))
    expect run_preview() == CommandResult {
      exit_code: 1,
      stdout: "To: ann@example.com\nSubject: {anns_subject}\n\n{anns_body}\n"
        + "To: bo@example.com\nSubject: {bos_subject}\n\n{bos_body}\n",
      stderr: "notices: C300 can't be notified: it isn't in the positions file\n",
    }
  })
}

test "a day may have no assignments" with scenarios {
  with_tool(() => {
    write_file("assignments.csv", assignments_header)
    expect run_preview() == CommandResult { stdout: "There are no assignments.\n" }
  })
}

test "a missing or bad file is refused" with scenarios {
  with_tool(() => {
    expect run_command("preview x positions.csv")
      == CommandResult { exit_code: 2, stderr: "notices: x: no such file or folder\n" }
    expect run_command("preview positions.csv assignments.csv") == CommandResult {
      exit_code: 2,
      stderr: "notices: positions.csv: line 1: there's no trade_date column\n",
    }
  })
}

// The model's values are few, so that accounts share stocks and positions often land on zero.
type Name = p | q
type Lots = Int where 1 <= it <= 2
type Held = Int where -2 <= it <= 3
data Row { account: Name, symbol: Name, is_call: Bool, contracts: Lots, lots: Lots }

// Follows SPEC.md a contract at a time, and returns the lines that carry the figures.
fn model_lines(account: Name, rows: [Row], held: Held) -> List<Text> {
  var flags = List<Text>(), results = List<Text>()
  for symbol in Name.all {
    own = rows.filter(row => row.account == account and row.symbol == symbol)
    if own.is_empty() { continue }
    prior = if account == symbol { held * 50 } else { 0 }
    var now = prior
    for row in own {
      for _ in 0..row.contracts {
        now += if row.is_call { -50 * row.lots } else { 50 * row.lots }
      }
    }

    shown = now.with_commas() + if now < 0 { " (short)" } else { "" }
    if prior >= 0 and now < 0 { flags.push("  {symbol.name.upper_ascii()}: now {shown}") }
    results.push("  Resulting position: {shown}")
  }

  flags + results
}

test "the figures and the flags match a simple model" (rows: List<Row>, held: Held) with scenarios {
  var text: Text = assignments_header, accounts = List<Name>()
  for row in rows {
    right = if row.is_call { "call" } else { "put" }
    text.add("2027-01-06,{row.account.name},{row.symbol.name},2027-01-15,{right},5,")
    text.add("{row.contracts},{50 * row.lots}\n")
    accounts.push_unique(row.account)
  }

  with_tool(() => {
    write_file("assignments.csv", text)
    write_file(
      "positions.csv",
      "account,email,symbol,shares\np,p@x.test,p,{held * 50}\nq,q@x.test,q,{held * 50}\n",
    )
    printed = run_preview()
    lines = printed.stdout.lines()
    expect printed.exit_code == 0
    expect lines.count(line => line.contains("Assigned:")) == rows.size
    expect lines
        .filter(
          line => line.starts_with("To:") or line.contains(": now") or line.contains("Resulting")
        )
        .join("\n")
      == accounts
        .flat_map(one => ["To: {one.name}@x.test"] + model_lines(one, rows, held))
        .join("\n")
  })
}
