// What `preview` prints, and whether its figures are right.
import server/scenarios { CommandResult, write_file }
import ../main {
  anns_body, anns_subject, assignments_header, bos_body, bos_subject, run_preview, sample_positions,
  with_tool,
}

with scenarios

test "a preview prints the notices, and names the accounts that can't have one" {
  with_tool(() => {
    write_file("positions.csv", sample_positions.replace("C300", "C301"))
    expect run_preview() == CommandResult {
      exit_code: 1,
      stdout: "To: ann@example.com\nSubject: {anns_subject}\n\n{anns_body}\n"
        + "To: bo@example.com\nSubject: {bos_subject}\n\n{bos_body}\n",
      stderr: "notices: C300: can't be sent: it isn't in the positions file\n",
    }
  })
}

test "a preview goes on past an account that can't have a notice" {
  with_tool(() => {
    write_file("positions.csv", sample_positions.replace("A100", "A101"))
    printed = run_preview()
    expect printed.exit_code == 1
    expect printed.stdout.lines().filter(line => line.starts_with("To:"))
      == ["To: bo@example.com", "To: cy@example.com"]
  })
}

test "a notice is in order of stock and series, and exact to a millionth of a share" {
  with_tool(() => {
    write_file(
      "assignments.csv",
      """
        type,contracts,contract_size,strike,expiry,symbol,account,trade_date,desk
        put,1,100,45,2027-01-15,xyz,a1,2027-01-06,7
        call,1,100,50.000,2027-01-15,XYZ,A1,2027-01-06,7
        call,12,100,1250,2027-02-19,DEF,A1,2027-01-06,7
        call,1,150,0.125,2027-01-15,ABC,A1,2027-01-06,7

        """,
    )
    write_file(
      "positions.csv",
      "account,email,symbol,shares\nA1,Ann@example.com,DEF,-50\nA1,ann@example.com,ABC,149.999999\n",
    )
    expect run_preview() == CommandResult {
      stdout: """
        To: Ann@example.com
        Subject: Uncovered short stock: Assignment notice for account A1, 2027-01-06

        NEWLY UNCOVERED SHORT STOCK
          ABC: now -0.000001 (short)

        Account A1 was assigned these options on trading day 2027-01-06.

        ABC
          Assigned: ABC 2027-01-15 0.125 call, 1 contract of 150 shares
          Prior position: 149.999999
          Shares delivered: 150
          Resulting position: -0.000001 (short)

        DEF
          Assigned: DEF 2027-02-19 1250 call, 12 contracts of 100 shares
          Prior position: -50 (short)
          Shares delivered: 1,200
          Resulting position: -1,250 (short)

        XYZ
          Assigned: XYZ 2027-01-15 50 call, 1 contract of 100 shares
          Assigned: XYZ 2027-01-15 45 put, 1 contract of 100 shares
          Prior position: 0
          Shares delivered: 100
          Shares received: 100
          Resulting position: 0


        """,
    }
  })
}

// The model's values are few, so that accounts share stocks and positions often land on zero.
type Name = p | q
type Lots = Int where 1 <= it <= 2
type Held = Int where -2 <= it <= 3
data Row { account: Name, symbol: Name, is_call: Bool, contracts: Lots, lots: Lots }

// Follows SPEC.md a contract at a time, and returns the lines that carry the figures.
fn model_lines(account: Name, rows: [Row], held: Held) -> List<Text> {
  var flags = List<Text>(), results = List<Text>()
  for symbol in Name.all {
    own = rows.filter(row => row.account == account and row.symbol == symbol)
    if own.is_empty() { continue }
    prior = if account == symbol { held * 50 } else { 0 }
    var now = prior
    for row in own {
      for _ in 0..row.contracts {
        now += if row.is_call { -50 * row.lots } else { 50 * row.lots }
      }
    }

    shown = now.with_commas() + if now < 0 { " (short)" } else { "" }
    if prior >= 0 and now < 0 { flags.push("  {symbol.name.upper_ascii()}: now {shown}") }
    results.push("  Resulting position: {shown}")
  }

  flags + results
}

test "the figures and the flags match a simple model" (rows: List<Row>, held: Held) {
  var text: Text = assignments_header, accounts = List<Name>()
  for row in rows {
    right = if row.is_call { "call" } else { "put" }
    text.add("2027-01-06,{row.account.name},{row.symbol.name},2027-01-15,{right},5,")
    text.add("{row.contracts},{50 * row.lots}\n")
    accounts.push_unique(row.account)
  }

  with_tool(() => {
    write_file("assignments.csv", text)
    write_file(
      "positions.csv",
      "account,email,symbol,shares\np,p@x.test,p,{held * 50}\nq,q@x.test,q,{held * 50}\n",
    )
    printed = run_preview()
    lines = printed.stdout.lines()
    expect printed.exit_code == 0
    expect lines.count(line => line.contains("Assigned:")) == rows.size
    expect lines
        .filter(
          line => line.starts_with("To:") or line.contains(": now") or line.contains("Resulting")
        )
        .join("\n")
      == accounts
        .flat_map(one => ["To: {one.name}@x.test"] + model_lines(one, rows, held))
        .join("\n")
  })
}
