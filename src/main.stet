// The command line: reads the files, runs a command, and reports to the clerk.
import cli
import csv
import io
import settings
import smtp
import time
import ./batch { Batch }
import ./follow_up
import ./inputs { Day, RowCount }
import ./logs { Logs }
import ./mailing
import ./mailing_loop
import ./relay { Relay, Route, SmtpRelay }
import ./report
import ./stock { Code }
import ./wording

// Emails each account one notice of the day's options assignments.
type Command =
  // print the notices, and send nothing
  | preview(assignments: cli.File, positions: cli.File, Counts)
  // mail the notices that are still owed
  | send(assignments: cli.File, positions: cli.File, Counts, Send)
  // list the accounts that the clerk has to reach, with what to tell each
  | pending(assignments: cli.File, positions: cli.File, Counts, Pending)
  // record that the clerk gave a pending account its text, so that it isn't mailed that day
  | told(assignments: cli.File, positions: cli.File, account: Text, Counts, Told)
  // take back an account's latest telling, which was recorded by mistake
  | untell(day: time.Date, account: Text, Untell)
  // say what became of an unconfirmed notice, or correct what you said
  | settle(day: time.Date, account: Text, Settle)

data Counts {
  assignment_rows: RowCount?,  // the row count that came with the assignments file
  position_rows: RowCount?,    // the row count that came with the positions file
}

data Send {
  log: cli.File,                    // the folder of logs, which has to be the same on every run
  relay: settings.Peer,             // the SMTP relay
  from: Text,                       // the sender's email address
  tls: relay.Security = :starttls,  // how the connection is secured
  user: Text?,                      // sign in with this name, and the password in RELAY_PASSWORD
}

data Pending {
  log: cli.File,  // the folder of logs
}

data Told {
  log: cli.File,               // the folder of logs
  channel: follow_up.Channel,  // how the account was told
}

data Untell {
  log: cli.File,  // the folder of logs
}

data Settle {
  log: cli.File,  // the folder of logs
  // found: the relay took it. lost: it didn't, so the next run sends it
  finding: follow_up.Finding,
}

Command is cli.Cli

Counts is cli.Cli {
  assignment_rows as "--assignment-rows N", position_rows as "--position-rows N"
}

Send is cli.Cli {
  log as "--log FOLDER", from as "--from ADDRESS", tls as "--tls", user as "--user NAME"
}

Pending is cli.Cli { log as "--log FOLDER" }
Told is cli.Cli { log as "--log FOLDER", channel as "--by" }
Untell is cli.Cli { log as "--log FOLDER" }
Settle is cli.Cli { log as "--log FOLDER", finding as "--as" }

// Nothing is mailed or logged except by these four, so their claims hold for the whole program.
claim never uses Relay except [mailing.deliver]

claim never uses Logs.record except [
  mailing.deliver,
  follow_up.tell,
  follow_up.untell,
  follow_up.settle,
]

claim never uses files except [files.read, logs.open, Logs.record]

// No row is ever read from a file that stops in the middle of a line.
claim before csv.named_reader(text, _, _) { text.size == 0 or text[text.size - 1] == '\n' }

const all_done: u8 = 0
const needs_attention: u8 = 1
const could_not_start: u8 = 2

// The command was refused before it did anything.
data Refused { message: Text }

fn read_input<T: Owned, E: Shown>(file: cli.File, parse: fn(Str) -> T fails E) -> T {
  bytes = io.read(file.path()) catch e { fail Refused { message: "{e.unquoted()}" } }

  // This comes before decoding, since a cut may fall inside a character.
  if bytes.last() is some(byte) and byte != '\n' {
    fail Refused {
      message: "{file.text()}: the last line has no line break, so the file may be cut short",
    }
  }

  text = bytes.into_text()
    else fail Refused { message: "{io.error(file.path(), :not_utf8).unquoted()}" }
  parse(text) catch e { fail Refused { message: "{file.text()}: {e}" } }
}

// Returns none if nobody was assigned.
fn read_batch(assignments: cli.File, positions: cli.File, counts: Counts) -> Batch? {
  day = read_input(assignments, text => inputs.read_assignments(text, counts.assignment_rows))
  accounts = read_input(positions, text => inputs.read_positions(text, counts.position_rows))
  Batch { day: try day, positions: accounts }
}

fn no_assignments() -> u8 {
  Console.print("There are no assignments.")
  all_done
}

fn preview(batch: Batch) -> u8 {
  var exit_code = all_done
  for account, _ in batch.day.by_account {
    ready = batch.notice_for(account) catch problem {
      report.warn("{account}: can't be sent: {problem.message()}")
      exit_code = needs_attention
      continue
    }

    Console.print("To: {ready.address.as_str()}\nSubject: {wording.subject(ready)}\n")
    Console.print(wording.body(ready))
  }

  exit_code
}

fn open_logs(folder: Path, date: time.Date) -> logs.LogFiles {
  logs.open(folder, date) catch e { fail Refused { message: e.message } }
}

fn has_no_logs(folder: Path, date: time.Date) -> Bool {
  logs.has_none(folder, date) catch e { fail Refused { message: "{e.unquoted()}" } }
}

// `send_all`'s claims say what this means for each account.
spec fn has_reached_everyone(day: Day) -> Bool {
  any mailing_loop.send_all(batch, _) returned progress {
    identical(batch.day, day) and progress.pending() == 0
  }
}

fn send(batch: Batch, log_folder: Path, route: Route) -> u8 {
  claim before logs.open(folder, date) { folder == log_folder and date == batch.day.date }
  claim if fails { mailing.deliver never called } else { mailing_loop.send_all called }
  claim if fails { logs.LogFiles.record never called }
  claim if succeeds {
    result == 1 or (result == 0 and has_reached_everyone(batch.day))
  }

  // The report goes on to those that have left the file, and 0 needs it to be complete after that.
  claim before mailing_loop.report_unassigned(given, progress) {
    identical(given, batch) and mailing_loop.send_all returned progress
  }

  claim if succeeds and result == 0 {
    any mailing_loop.report_unassigned(_, progress) returned _ { progress.pending() == 0 }
  }

  files = open_logs(log_folder, batch.day.date)
  var smtp_relay = SmtpRelay.new(route)
  progress = with Logs = take files, Relay = edit smtp_relay {
    var so_far = mailing_loop.send_all(batch, route.sender)
    mailing_loop.report_unassigned(batch, edit so_far)
    so_far
  }

  smtp_relay.close()
  Console.print("{batch.day.date}: {progress.summary()}")
  if progress.is_complete() { all_done } else { needs_attention }
}

fn pending(batch: Batch, log_folder: Path) -> u8 {
  claim before logs.open(folder, date) { folder == log_folder and date == batch.day.date }
  claim logs.LogFiles.record never called
  claim if succeeds {
    any follow_up.overview(given) returned found {
      identical(given, batch) and result == if found.pending.size == 0 { 0 } else { 1 }
    }
  }

  // The logs are closed before anything is printed, so that a pager holds up no other run.
  overview = with Logs = open_logs(log_folder, batch.day.date) { follow_up.overview(batch) }
  for item in overview.pending { Console.print("{item.account}: {item.heading}\n{item.text}") }

  Console.print("{batch.day.date}: {overview.summary()}")
  if overview.pending.is_empty() { all_done } else { needs_attention }
}

// What the clerk asks to have recorded about one account.
type Request =
  | tell(Batch, follow_up.Channel)
  | untell(time.Date)
  | settle(time.Date, follow_up.Finding)

fn Request.date(self) -> time.Date {
  match self {
    :tell(batch, _) => batch.day.date
    :untell(date) | :settle(date, _) => date
  }
}

// A date that the clerk typed may be a slip, so it mustn't leave empty logs behind.
fn Request.refusal_without_logs(self) -> follow_up.Refusal? {
  match self {
    :tell(_, _) => none
    :untell(_) => :no_telling
    :settle(_, _) => :nothing_to_settle
  }
}

// Returns what the clerk is told once the entry is saved.
fn Request.carry_out(self, account: Code) -> Text {
  match self {
    :tell(batch, channel) => {
      follow_up.tell(batch, account, channel)
      "told by {channel.name}"
    }
    :untell(_) => {
      follow_up.untell(account)
      "telling taken back"
    }
    :settle(_, finding) => {
      follow_up.settle(account, finding)
      "settled as {finding.name}"
    }
  }
}

// Runs `told`, `untell` or `settle`.
fn record(request: Request, name: Str, log_folder: Path) -> u8 {
  claim before logs.open(folder, date) { folder == log_folder and date == request.date() }
  claim if fails { logs.LogFiles.record never called }
  claim if succeeds {
    is_saved = match request {
      :tell(_, _) => follow_up.tell returned _
      :untell(_) => follow_up.untell returned _
      :settle(_, _) => follow_up.settle returned _
    }

    result == if is_saved { 0 } else { 1 }
  }

  account = stock.read_code(name) else fail Refused { message: "that isn't an account" }
  date = request.date()
  if request.refusal_without_logs() is some(refusal) and has_no_logs(log_folder, date) {
    fail Refused { message: refusal.message(account, date) }
  }

  done = with Logs = open_logs(log_folder, date) {
    request.carry_out(account) catch failure {
      match failure {
        follow_up.Refusal(refusal) => fail Refused { message: refusal.message(account, date) }
        logs.NotSaved(e) => {
          report.warn(e.reason)
          report.warn("{account}: may or may not have been recorded. Run pending to see")
          return needs_attention
        }
      }
    }
  }

  Console.print("{account}: {done}")
  all_done
}

fn Send.route(self) -> Route {
  from = smtp.Address.parse(@from) else fail Refused { message: "--from isn't an email address" }
  sender = relay.Sender.of(from) else fail Refused { message: "--from's domain isn't a host name" }
  Route { peer: @relay, security: @tls, sender, login: @login() }
}

fn Send.login(self) -> relay.Login? {
  user = try @user
  if @tls is :off {
    fail Refused { message: "--user needs TLS, to protect the password" }
  }

  password = settings.secret("RELAY_PASSWORD")
    else fail Refused { message: "--user needs a password in RELAY_PASSWORD" }
  relay.Login { user, password }
}

fn run(command: Command) -> u8 {
  match command {
    :preview(assignments, positions, counts) =>
      preview(read_batch(assignments, positions, counts) else return no_assignments())
    :send(assignments, positions, counts, options) => {
      route = options.route()
      batch = read_batch(assignments, positions, counts) else return no_assignments()
      send(batch, options.log.path(), route)
    }
    :pending(assignments, positions, counts, options) => {
      batch = read_batch(assignments, positions, counts) else return no_assignments()
      pending(batch, options.log.path())
    }
    :told(assignments, positions, account, counts, options) => {
      batch = read_batch(assignments, positions, counts)
        else fail Refused { message: "there are no assignments" }
      record(:tell(batch, options.channel), account, options.log.path())
    }
    :untell(day, account, options) => record(:untell(day), account, options.log.path())
    :settle(day, account, options) =>
      record(:settle(day, options.finding), account, options.log.path())
  }
}

spec fn has_passed_counts() -> Bool {
  any cli.read<Command> returned asked {
    asked is :preview(_, _, counts)
        | :send(_, _, counts, _)
        | :pending(_, _, counts, _)
        | :told(_, _, _, counts, _)
      and inputs.read_assignments(_, counts.assignment_rows) returned _
      and inputs.read_positions(_, counts.position_rows) returned _
  }
}

spec fn is_from_the_files(batch: Batch) -> Bool {
  (any inputs.read_assignments returned some(day) { identical(day, batch.day) })
    and any inputs.read_positions returned accounts { identical(accounts, batch.positions) }
}

fn main() -> u8 {
  // Each notice is made from the rows that the two files have for its own account.
  claim before mailing.deliver(given, _, _) {
    (any inputs.read_assignments returned some(day) {
      given.date == day.date
        and day.by_account.get(given.account) is some(own)
        and given.lists_exactly(own)
    })
      and any inputs.read_positions returned accounts {
        accounts.get(given.account) is some(own) and given.starts_from(own)
      }
  }

  // Who is pending, and what an account was told, go by those files too.
  claim before send(batch, _, _) { is_from_the_files(batch) }
  claim before follow_up.overview(batch) { is_from_the_files(batch) }
  claim before follow_up.tell(batch, _, _) { is_from_the_files(batch) }

  // No notice is printed or mailed until both files have passed the counts that the clerk gave.
  claim before preview(_) { has_passed_counts() }
  claim before pending(_, _) { has_passed_counts() }
  claim before follow_up.tell(_, _, _) { has_passed_counts() }
  claim before mailing.deliver(_, _, _) { has_passed_counts() }

  // `send` only exits with 0 if every account in the assignments file has had its notice, by mail
  // or from the clerk.
  claim cli.read<Command> called
  claim if result == 0 {
    not cli.read<Command> returned :send(_, _, _, _)
      or any inputs.read_assignments returned assigned {
        if assigned is some(day) { has_reached_everyone(day) }
      }
  }

  // `pending`'s own claims say what its exit code means.
  claim every pending returned exit_code { result == exit_code }

  // `told` only exits with 0 once the telling is saved.
  claim if result == 0 {
    not cli.read<Command> returned :told(_, _, _, _, _) or follow_up.tell returned _
  }

  // `untell` only exits with 0 once its entry is saved.
  claim if result == 0 {
    not cli.read<Command> returned :untell(_, _, _) or follow_up.untell returned _
  }

  // `settle` only exits with 0 once the finding is saved.
  claim if result == 0 {
    not cli.read<Command> returned :settle(_, _, _) or follow_up.settle returned _
  }

  // Nothing is mailed by another command, or by a run that says that it couldn't start.
  claim if result == 2 { mailing.deliver never called }
  claim before mailing.deliver(_, _, _) { cli.read<Command> returned :send(_, _, _, _) }

  // Nor does such a run try to add an entry, since one that fails to be saved may still count.
  claim if result == 2 { logs.LogFiles.record never called }

  // Only the clerk settles a notice, and the logs are those in the folder that the clerk named.
  claim before follow_up.settle(account, finding) {
    any cli.read<Command> returned :settle(_, name, options) {
      stock.read_code(name) == account and finding == options.finding
    }
  }

  // Only the clerk says that an account was told, and how.
  claim before follow_up.tell(_, account, channel) {
    any cli.read<Command> returned :told(_, _, name, _, options) {
      stock.read_code(name) == account and channel == options.channel
    }
  }

  // Only the clerk takes a telling back, and only for the account that was named.
  claim before follow_up.untell(account) {
    any cli.read<Command> returned :untell(_, name, _) { stock.read_code(name) == account }
  }

  claim before logs.open(folder, date) {
    any cli.read<Command> returned asked {
      match asked {
        :preview(_, _, _) => false
        :send(_, _, _, options) => folder == options.log.path()
        :pending(_, _, _, options) => folder == options.log.path()
        :told(_, _, _, _, options) => folder == options.log.path()
        :untell(day, _, options) => folder == options.log.path() and date == day
        :settle(day, _, options) => folder == options.log.path() and date == day
      }
    }
  }

  command = cli.read<Command>("notices") catch e { return cli.report(e) }
  run(command) catch refused {
    report.warn(refused.message)
    could_not_start
  }
}
