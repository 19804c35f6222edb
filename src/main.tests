// These tests run the real main on a simulated machine.
import tasks
import server/scenarios {
  CommandResult, Checkpoint, mail_relay_address, read_file, read_file_bytes, run_command, set_peer,
  write_file,
}
import system { FakeLog }
import ./fakes { FakeLogs, FakeRelay }

pub const sample_assignments: [u8] = embed "../sample/assignments.csv"
pub const sample_positions: [u8] = embed "../sample/positions.csv"

pub const assignments_header =
  "trade_date,account,symbol,expiry,type,strike,contracts,contract_size\n"

pub const anns_subject = "Uncovered short stock: Assignment notice for account A100, 2027-01-06"
pub const anns_body = """
  NEWLY UNCOVERED SHORT STOCK
    XYZ: now -50 (short)

  Account A100 was assigned these options on trading day 2027-01-06.

  ABC
    Assigned: ABC 2027-02-19 12.5 put, 10 contracts of 150 shares
    Prior position: 20.5
    Shares received: 1,500
    Resulting position: 1,520.5

  XYZ
    Assigned: XYZ 2027-01-15 50 call, 2 contracts of 100 shares
    Prior position: 150
    Shares delivered: 200
    Resulting position: -50 (short)

  """

pub const bos_subject = "Assignment notice for account B200, 2027-01-06"
pub const bos_body = """
  Account B200 was assigned these options on trading day 2027-01-06.

  XYZ
    Assigned: XYZ 2027-01-15 47.5 call, 1 contract of 100 shares
    Prior position: 100
    Shares delivered: 100
    Resulting position: 0

  """

pub fn with_tool(scene: fn()) {
  files = [
    ("assignments.csv", sample_assignments),
    ("positions.csv", sample_positions),
    ("log/keep", "".bytes),
  ]
  _ = mail_relay_address("smtp")
  scenarios.run(main, autostart: false, files: files, scene)
}

pub fn run_preview() -> CommandResult { run_command("preview assignments.csv positions.csv") }

pub fn send_command() -> Text {
  "send assignments.csv positions.csv --log log --from ops@broker.test --relay {mail_relay_address("smtp")}"
}

pub fn run_send() -> CommandResult { run_command(send_command()) }

// The addresses of A100, B200 and C300 in the sample.
pub const ann: Text = "ann@example.com"
pub const bo: Text = "bo@example.com"
pub const cy: Text = "cy@example.com"

// The address of each notice that the relay has taken, in ASCII order.
pub fn recipients() -> List<Text> {
  addresses = Checkpoint {}.outgoing_calls("MAIL").map(mail => mail.header("to"))

  // It's the envelope that decides where a mail goes, so that has to agree with the header.
  for address in addresses {
    expect Checkpoint {}.outgoing_calls("MAIL {address}").size
      == addresses.count(other => other == address)
  }

  addresses.sorted()
}

pub const attempts_path = "log/2027-01-06.attempts"
pub const sent_path = "log/2027-01-06.sent"

fn batch_of(assignments: [u8], positions: [u8]) -> Batch {
  day = inputs.read_assignments(assignments.utf8_lossy()) else panic("it has rows")
  Batch { day, positions: inputs.read_positions(positions.utf8_lossy()) }
}

// The id that the program would give this entry, from the two files as they are now.
pub fn id_from_files(account: Str, event: Str) -> Text {
  batch = batch_of(read_file("assignments.csv") else "", read_file("positions.csv") else "")
  code = stock.read_code(account) else panic("it's an account")
  id = if event is "phoned" | "posted" { batch.text_id(code) } else { batch.notice_id(code) }
  id else panic("the files have something to say to it")
}

// Each entry is an account, an event and an id, as in "A1 started the-id". Without the id, it's
// about what the two files now say.
pub fn log_of(entries: [Text]) -> Text {
  lines = entries.map(entry => {
    [account, event, ..] = entry.words().list() else panic("it has an account and an event")
    id: Text = entry.words().get(2) else id_from_files(account, event)
    "{account}\t{event}\t{id}\t2027-01-07T06:00:00.100000Z\n"
  })

  lines.join("")
}

pub fn write_attempts(entries: [Text]) { write_file(attempts_path, log_of(entries)) }
pub fn write_sent(entries: [Text]) { write_file(sent_path, log_of(entries)) }

pub fn attempts_log() -> Text { read_file(attempts_path) else "" }

// The accounts in the sent log.
pub fn sent_log() -> List<Text> {
  (read_file(sent_path) else "").lines().map(line => copy line.cut('\t').0)
}

pub const positions_header = "account,email,symbol,shares\n"
pub const one_call = "2027-01-06,A1,XYZ,2027-01-15,call,50,1,100\n"

pub fn write_inputs(assignment_rows: Str, position_rows: Str) {
  write_file("assignments.csv", assignments_header + assignment_rows)
  write_file("positions.csv", positions_header + position_rows)
}

pub fn files_on_disk() -> Map<Text, List<u8>> {
  scenarios.main_host().edit_disk(disk => disk.files)
}

pub fn run_settle(account: Str, finding: Str) -> CommandResult {
  run_command("settle 2027-01-06 {account} --as {finding} --log log")
}

// What can go wrong with the first account's notice.
type Mishap =
  | bad_recipient
  | late_refusal
  | relay_down
  | no_answer
  | attempt_not_saved
  | refusal_not_saved
  | acceptance_not_saved

fn Mishap.arrange(self) {
  if self is :bad_recipient { Relay.offer.answer_next(:refused("550")) }
  if self is :relay_down { Relay.offer.answer_next(:unavailable("down")) }
  if self is :late_refusal | :refusal_not_saved { Relay.commit.answer_next(:refused("451")) }
  if self is :no_answer { Relay.commit.answer_next(:unknown("hung up")) }
  if self is :refusal_not_saved | :acceptance_not_saved { Logs.record.answer_next(:saved) }
  if self is :attempt_not_saved | :refusal_not_saved | :acceptance_not_saved {
    Logs.record.answer_next(:failed("full"))
  }
}

test "a refusal holds up one account, any other failure stops the run, and the clerk is told which"
    with Relay = FakeRelay {}, Logs = FakeLogs {}, Log = FakeLog.new() {
  batch = batch_of(sample_assignments, sample_positions)
  id = mailing.notice_id(batch.notice_for("A100"))
  how_to_settle = "Look for message {id} at the relay, then use settle"
  (mishap, goes_on, warning): (Mishap, Bool, Text) = each(
    (:bad_recipient, true, "not sent: 550"),
    (:late_refusal, true, "not sent: 451"),
    (:relay_down, false, "not sent, because the relay can't be used: down"),
    (:no_answer, false, "may have been sent (hung up). {how_to_settle}"),
    (:attempt_not_saved, false, "not sent, and the log can't be written: full"),
    (:refusal_not_saved, false, "not sent, and the log can't be written: full"),
    (:acceptance_not_saved, false, "sent, but the log can't be written: full"),
  )
  mishap.arrange()
  progress = send_all(batch, smtp.Address.parse("ops@broker.test") else panic("it's valid"))
  expect not progress.is_complete()
  expect Log.lines == ["notices: A100: {warning}"]
  expect Relay.offer.calls.size == if goes_on { 3 } else { 1 }
  expect progress.summary()
    == if goes_on {
      "2 sent, 0 sent earlier, 1 to look into"
    } else {
      "0 sent, 0 sent earlier, 1 to look into, 2 not reached"
    }
}

pub fn run_pending(options: Str = "") -> CommandResult {
  run_command("pending assignments.csv positions.csv --log log {options}")
}

// The headings and the summary, without the texts.
pub fn pending_headings() -> List<Text> {
  run_pending().stdout.lines().filter(line => line.cut(' ').0.ends_with(":")).map(line => copy line)
}

// A1's notice is right, D4's is out of date, F6's is unconfirmed, and G7 has left the file.
pub fn write_troubled_day() {
  write_inputs(
    """
      2027-01-06,F6,XYZ,2027-01-15,put,50,1,100
      2027-01-06,A1,XYZ,2027-01-15,call,50,1,100
      2027-01-06,B2,ABC,2027-01-15,put,12.5,1,100
      2027-01-06,E5,BRKB,2027-01-15,call,450,1,100
      2027-01-06,D4,XYZ,2027-01-15,call,50,1,100
      2027-01-06,C3,XYZ,2027-01-15,call,50,1,100

      """,
    """
      A1,ann@example.com,XYZ,150
      B2,,ABC,10
      C3,cy@example.com,,
      D4,di@example.com,XYZ,40
      E5,,BRK.B,100
      F6,fay@example.com,XYZ,-300
      G7,gus@example.com,XYZ,100

      """,
  )
  (g7, a1, d4, f6) = (
    "2027-01-06-7fb22fad3a5a8956930921e4",
    "2027-01-06-5d074b23e05eaf128976d8f7",
    "2027-01-06-0ce70028b2afe84abb645b5b",
    "2027-01-06-b299514f26e96b4db0617d10",
  )
  write_attempts(["G7 started {g7}", "A1 started {a1}", "D4 started {d4}", "F6 started {f6}"])
  write_sent(["G7 accepted {g7}", "A1 accepted {a1}", "D4 accepted {d4}"])
}

pub fn run_told(account: Str, options: Str = "--by phone") -> CommandResult {
  run_command("told assignments.csv positions.csv {account} --log log {options}")
}

pub fn expect_not_told(account: Str, reason: Str) {
  earlier = (attempts_log(), sent_log())
  expect run_told(account) == CommandResult { exit_code: 2, stderr: "notices: {reason}\n" }
  expect (attempts_log(), sent_log()) == earlier
}

// A model of the follow-up, from the tickets' words. It keeps what each account heard, and no ids.
type Name = p | q
type Stake = covered | uncovered | look_alike | unassigned
type Mailbox = home | work | blank
data Rows { stake: Stake, mailbox: Mailbox }
type Heard = nothing | maybe_mail(Rows) | mail(Rows) | clerk(Stake)

data Customer {
  name: Text,
  rows: Rows,
  heard: Heard = :nothing,
  mails: Int = 0,
  before_tellings: List<Heard> = [],  // What it had heard before each telling that stands.
  is_told_since_untell: Bool = false,
  settled: (mailing.Finding, Rows)? = none,  // The clerk's latest finding on its latest mail.
}

type Step =
  | set_stake(Name, Stake)
  | set_mailbox(Name, Mailbox)
  | send(loses_acceptances: Bool)
  | tell(Name)
  | untell(Name)
  | settle(Name, mailing.Finding)

// Returns none unless it's pending.
fn Customer.heading(self) -> Text? {
  match @heard {
    :nothing if @rows.stake is :unassigned => none
    :nothing if @rows.mailbox is :blank => "not mailed: it has no email address"
    :nothing => "not mailed"
    :maybe_mail(_) => "may have been mailed"
    :mail(rows) if rows == @rows => none
    :clerk(stake) if stake == @rows.stake => none
    else => "heard something else"
  }
}

fn write_customers(customers: [Customer]) {
  var calls = "", positions = ""
  for one in customers {
    if one.rows.stake is not :unassigned { calls.add(one_call.replace("A1", one.name)) }
    email = if one.rows.mailbox is :blank { "" } else { "{one.name}@{one.rows.mailbox.name}.test" }
    holding = match one.rows.stake {
      :covered | :unassigned => "XYZ,150"
      :uncovered => "XYZ,40"
      :look_alike => "X.YZ,150"
    }

    positions.add("{one.name},{email},{holding}\n")
  }

  write_inputs(calls, positions)
}

fn model_headings(customers: [Customer]) -> List<Text> {
  uncovered = customers.filter(one => one.rows.stake is :uncovered)
  others = customers.filter(one => one.rows.stake is :covered | :look_alike)
  left = customers.filter(one => one.rows.stake is :unassigned).sorted_by(one => one.name[..])
  headings = (uncovered + others + left).filter_map(one => "{one.name}: {try one.heading()}")
  mailed = customers.count(one => one.heard is :mail(_) and one.heading() is none)
  told = customers.count(one => one.heard is :clerk(_) and one.heading() is none)
  headings + ["2027-01-06: {mailed} mailed, {told} told, {headings.size} pending"]
}

fn send_to_customers(edit customers: List<Customer>, loses_acceptances: Bool) {
  earlier = read_file(sent_path) else ""
  exit_code = run_send().exit_code
  var mailed = List<Int>()
  for at, edit one in customers {
    is_writable = one.rows.stake is :covered | :uncovered and one.rows.mailbox is not :blank
    if one.heard is :nothing and is_writable {
      (one.heard, one.mails, one.settled) = (:mail(one.rows), one.mails + 1, none)
      mailed.push(at)
    }
  }

  expect exit_code == if customers.all(one => one.heading() is none) { 0 } else { 1 }
  if loses_acceptances {
    write_file(sent_path, earlier)
    for at in mailed { customers[at].heard = :maybe_mail(customers[at].rows) }
  }
}

fn Step.take_with(self, edit customers: List<Customer>) {
  match self {
    :set_stake(name, stake) => customers[Int(name)].rows.stake = stake
    :set_mailbox(name, mailbox) => customers[Int(name)].rows.mailbox = mailbox
    :send(loses_acceptances) => send_to_customers(edit customers, loses_acceptances)
    :tell(name) => {
      edit one = customers[Int(name)]
      can_be_told = one.heading() is not none and one.rows.stake is not :look_alike
      earlier = sent_log()
      expect run_told(one.name).exit_code == if can_be_told { 0 } else { 2 }
      expect sent_log() == earlier
      if can_be_told {
        one.before_tellings.push(one.heard)
        (one.heard, one.is_told_since_untell) = (:clerk(one.rows.stake), true)
      }
    }
    :untell(name) => {
      edit one = customers[Int(name)]
      if not one.is_told_since_untell { return expect_nothing_to_take_back(one.name) }
      earlier = sent_log()
      expect run_untell(one.name).exit_code == 0 and sent_log() == earlier
      one.heard = one.before_tellings.pop() else panic("it was told")
      one.is_told_since_untell = false
    }
    :settle(name, finding) => {
      edit one = customers[Int(name)]

      // A correction is as if the earlier finding had never been given.
      if one.settled is some((given, rows)) and given != finding and one.heard is not :clerk(_) {
        one.heard = :maybe_mail(rows)
      }

      earlier = sent_log()
      exit_code = run_settle(one.name, finding.name).exit_code
      expect exit_code == if one.heard is :maybe_mail(_) { 0 } else { 2 }
      expect sent_log() == earlier
      if one.heard is :maybe_mail(rows) {
        one.heard = if finding is :found { :mail(rows) } else { :nothing }
        one.settled = (finding, rows)
      }
    }
  }
}

fn expect_the_model_to_hold(first: Rows, second: Rows, steps: [Step]) {
  // The third never changes, so that the assignments file always names a day.
  var customers: List<Customer> = [
    Customer { name: "Q2", rows: first },
    Customer { name: "P1", rows: second },
    Customer { name: "R3", rows: Rows { stake: :covered, mailbox: :home } },
  ]
  write_customers(customers)
  for step in steps {
    step.take_with(edit customers)
    write_customers(customers)
    expect pending_headings() == model_headings(customers)
    mails = recipients()
    for one in customers {
      expect mails.count(to => to.starts_with(one.name)) == one.mails
    }
  }
}

test "who is pending and who is mailed match the model after every step" (
  first: Rows,
  second: Rows,
  steps: [Step; 12],
) with scenarios {
  set_time_limit(120s)
  with_tool(() => expect_the_model_to_hold(first, second, steps))
}

// Those steps seldom tell one account several times, so each of these turns does.
data Turn { first: Step, stake: Stake, untells: Bool }

test "so they do if one account is told again and again" (rows: Rows, turns: [Turn; 4])
    with scenarios {
  set_time_limit(120s)
  var steps = List<Step>()
  for turn in turns {
    steps.extend([turn.first, :set_stake(:p, turn.stake), :tell(:p)])
    if turn.untells { steps.push(:untell(:p)) }
  }

  with_tool(() => expect_the_model_to_hold(rows, rows, steps))
}

test "and if its notice is settled again and again" (turns: [(Step, mailing.Finding); 5])
    with scenarios {
  set_time_limit(120s)
  var steps: List<Step> = [:send(true)]
  for (first, finding) in turns { steps.extend([first, :settle(:p, finding)]) }

  rows = Rows { stake: :covered, mailbox: :home }
  with_tool(() => expect_the_model_to_hold(rows, rows, steps))
}

pub fn run_untell(account: Str) -> CommandResult {
  run_command("untell 2027-01-06 {account} --log log")
}

pub fn expect_nothing_to_take_back(account: Str) {
  earlier = (attempts_log(), sent_log())
  expect run_untell(account) == CommandResult {
    exit_code: 2,
    stderr: "notices: {account} has no telling to take back for 2027-01-06\n",
  }

  expect (attempts_log(), sent_log()) == earlier
}

// Both A1 and B2 can be mailed, and the day's logs are empty.
pub fn write_two_accounts() {
  write_inputs(
    one_call + "2027-01-06,B2,XYZ,2027-01-15,call,50,2,100\n",
    "A1,ann@example.com,XYZ,150\nB2,bob@example.com,XYZ,120\n",
  )
  write_attempts([])
  write_sent([])
}

pub fn dropped_warning(line: Int) -> Text {
  "notices: log/2027-01-06.attempts: line {line} was half-written, and has been dropped\n"
}
