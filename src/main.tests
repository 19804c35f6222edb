// What the tests in commands/ share. They run the real main on a simulated machine.
import server/scenarios {
  CommandResult, Checkpoint, mail_relay_address, read_file, read_file_bytes, run_command,
  write_file,
}

// ## The machine

// Runs a scene on a machine that has the sample files, a relay and an empty log folder.
pub fn with_tool(scene: fn()) {
  files = [
    ("assignments.csv", sample_assignments),
    ("positions.csv", sample_positions),
    ("log/keep", "".bytes),
  ]
  _ = mail_relay_address("smtp")
  scenarios.run(main, autostart: false, files: files, scene)
}

pub fn files_on_disk() -> Map<Text, List<u8>> {
  scenarios.main_host().edit_disk(disk => disk.files)
}

// The address of each notice that the relay has taken, in ASCII order.
pub fn recipients() -> List<Text> {
  addresses = Checkpoint {}.outgoing_calls("MAIL").map(mail => mail.header("to"))

  // It's the envelope that decides where a mail goes, so that has to agree with the header.
  for address in addresses {
    expect Checkpoint {}.outgoing_calls("MAIL {address}").size
      == addresses.count(other => other == address)
  }

  addresses.sorted()
}

// ## The commands

pub fn run_preview() -> CommandResult { run_command("preview assignments.csv positions.csv") }

pub fn send_command() -> Text {
  "send assignments.csv positions.csv --log log --from ops@broker.test --relay {mail_relay_address("smtp")}"
}

pub fn run_send() -> CommandResult { run_command(send_command()) }

pub fn run_pending(options: Str = "") -> CommandResult {
  run_command("pending assignments.csv positions.csv --log log {options}")
}

// The headings and the summary, without the texts.
pub fn pending_headings() -> List<Text> {
  run_pending().stdout.lines().filter(line => line.cut(' ').0.ends_with(":")).map(line => copy line)
}

pub fn run_told(account: Str, options: Str = "--by phone") -> CommandResult {
  run_command("told assignments.csv positions.csv {account} --log log {options}")
}

pub fn expect_not_told(account: Str, reason: Str) {
  earlier = (attempts_log(), sent_log())
  expect run_told(account) == CommandResult { exit_code: 2, stderr: "notices: {reason}\n" }
  expect (attempts_log(), sent_log()) == earlier
}

pub fn run_untell(account: Str) -> CommandResult {
  run_command("untell 2027-01-06 {account} --log log")
}

pub fn expect_nothing_to_take_back(account: Str) {
  earlier = (attempts_log(), sent_log())
  expect run_untell(account) == CommandResult {
    exit_code: 2,
    stderr: "notices: {account} has no telling to take back for 2027-01-06\n",
  }

  expect (attempts_log(), sent_log()) == earlier
}

pub fn run_settle(account: Str, finding: Str) -> CommandResult {
  run_command("settle 2027-01-06 {account} --as {finding} --log log")
}

// ## The sample, and its notices

pub const sample_assignments: [u8] = embed "../sample/assignments.csv"
pub const sample_positions: [u8] = embed "../sample/positions.csv"

// The addresses of A100, B200 and C300 in the sample.
pub const ann: Text = "ann@example.com"
pub const bo: Text = "bo@example.com"
pub const cy: Text = "cy@example.com"

pub const anns_subject = "Uncovered short stock: Assignment notice for account A100, 2027-01-06"

pub const anns_body = """
  NEWLY UNCOVERED SHORT STOCK
    XYZ: now -50 (short)

  Account A100 was assigned these options on trading day 2027-01-06.

  ABC
    Assigned: ABC 2027-02-19 12.5 put, 10 contracts of 150 shares
    Prior position: 20.5
    Shares received: 1,500
    Resulting position: 1,520.5

  XYZ
    Assigned: XYZ 2027-01-15 50 call, 2 contracts of 100 shares
    Prior position: 150
    Shares delivered: 200
    Resulting position: -50 (short)

  """

pub const bos_subject = "Assignment notice for account B200, 2027-01-06"

pub const bos_body = """
  Account B200 was assigned these options on trading day 2027-01-06.

  XYZ
    Assigned: XYZ 2027-01-15 47.5 call, 1 contract of 100 shares
    Prior position: 100
    Shares delivered: 100
    Resulting position: 0

  """

// ## Other days

pub const assignments_header =
  "trade_date,account,symbol,expiry,type,strike,contracts,contract_size\n"

pub const positions_header = "account,email,symbol,shares\n"
pub const one_call = "2027-01-06,A1,XYZ,2027-01-15,call,50,1,100\n"

pub fn write_inputs(assignment_rows: Str, position_rows: Str) {
  write_file("assignments.csv", assignments_header + assignment_rows)
  write_file("positions.csv", positions_header + position_rows)
}

// Both A1 and B2 can be mailed, and the day's logs are empty.
pub fn write_two_accounts() {
  write_inputs(
    one_call + "2027-01-06,B2,XYZ,2027-01-15,call,50,2,100\n",
    "A1,ann@example.com,XYZ,150\nB2,bob@example.com,XYZ,120\n",
  )
  write_attempts([])
  write_sent([])
}

// A1's notice is right, D4's is out of date, F6's is unconfirmed, and G7 has left the file.
pub fn write_troubled_day() {
  write_inputs(
    """
      2027-01-06,F6,XYZ,2027-01-15,put,50,1,100
      2027-01-06,A1,XYZ,2027-01-15,call,50,1,100
      2027-01-06,B2,ABC,2027-01-15,put,12.5,1,100
      2027-01-06,E5,BRKB,2027-01-15,call,450,1,100
      2027-01-06,D4,XYZ,2027-01-15,call,50,1,100
      2027-01-06,C3,XYZ,2027-01-15,call,50,1,100

      """,
    """
      A1,ann@example.com,XYZ,150
      B2,,ABC,10
      C3,cy@example.com,,
      D4,di@example.com,XYZ,40
      E5,,BRK.B,100
      F6,fay@example.com,XYZ,-300
      G7,gus@example.com,XYZ,100

      """,
  )
  (g7, a1, d4, f6) = (
    "2027-01-06-7fb22fad3a5a8956930921e4",
    "2027-01-06-5d074b23e05eaf128976d8f7",
    "2027-01-06-0ce70028b2afe84abb645b5b",
    "2027-01-06-b299514f26e96b4db0617d10",
  )
  write_attempts(["G7 started {g7}", "A1 started {a1}", "D4 started {d4}", "F6 started {f6}"])
  write_sent(["G7 accepted {g7}", "A1 accepted {a1}", "D4 accepted {d4}"])
}

// ## The logs

pub const attempts_path = "log/2027-01-06.attempts"
pub const sent_path = "log/2027-01-06.sent"

pub fn write_attempts(entries: [Text]) { write_file(attempts_path, log_of(entries)) }
pub fn write_sent(entries: [Text]) { write_file(sent_path, log_of(entries)) }

// Each entry is an account, an event and an id, as in "A1 started the-id". Without the id, it's
// about what the two files now say.
pub fn log_of(entries: [Text]) -> Text {
  lines = entries.map(entry => {
    [account, event, ..] = entry.words().list() else panic("it has an account and an event")
    id: Text = entry.words().get(2) else id_from_files(account, event)
    "{account}\t{event}\t{id}\t2027-01-07T06:00:00.100000Z\n"
  })

  lines.join("")
}

// The id that the program would give this entry, from the two files as they are now.
pub fn id_from_files(account: Str, event: Str) -> Text {
  batch = batch_of(read_file("assignments.csv") else "", read_file("positions.csv") else "")
  code = stock.read_code(account) else panic("it's an account")
  id = if event is "phoned" | "posted" { batch.text_id(code) } else { batch.notice_id(code) }
  id else panic("the files have something to say to it")
}

pub fn batch_of(assignments: [u8], positions: [u8]) -> Batch {
  day = inputs.read_assignments(assignments.utf8_lossy()) else panic("it has rows")
  Batch { day, positions: inputs.read_positions(positions.utf8_lossy()) }
}

pub fn attempts_log() -> Text { read_file(attempts_path) else "" }

// The accounts in the sent log.
pub fn sent_log() -> List<Text> {
  (read_file(sent_path) else "").lines().map(line => copy line.cut('\t').0)
}

pub fn dropped_warning(line: Int) -> Text {
  "notices: log/2027-01-06.attempts: line {line} was half-written, and has been dropped\n"
}
