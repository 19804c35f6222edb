// A trading day's two logs. DATE.sent has the accounts whose notices the relay accepted.
// DATE.attempts has every other event, so that a rerun can tell a notice that was missed from one
// that went just before a crash.
import io
import time
import ./history { Event, History, Status }
import ./stock { Code }

pub port Logs {
  status(account: Code) readonly -> Status

  // `:saved` means that the entry will survive a power cut.
  record(account: Code, event: Event, notice_id: Str) keeps within forever -> saved | failed(Text)
}

pub data CannotOpen { message: Text }

// It holds both files' locks, so only one run at a time works on a day.
pub unique type LogFiles { attempts: io.Appender, sent: io.Appender, history: History }

// The folder is never created, since a mistyped name would then send every notice again.
pub fn open(folder: Path, date: time.Date) -> LogFiles {
  var known = History.new()
  attempts = open_log("{folder}/{date}.attempts", edit known)
  sent = open_log("{folder}/{date}.sent", edit known)
  LogFiles { attempts, sent, history: known }
}

fn open_log(path: Path, edit known: History) -> io.Appender {
  replay(io.open_appender(path, wait: 0s), edit known) catch failure {
    message = match failure {
      io.Error(e) if e.reason is :busy => "another run is working on this trading day"
      io.Error(e) => "{e.unquoted()}"
      history.DamagedLine(damaged) => "{path.display()}: line {damaged.line} is damaged"
    }

    fail CannotOpen { message }
  }
}

// Applies a log's entries, and leaves it ready for the next one.
fn replay(take log: io.Appender, edit known: History) -> io.Appender {
  bytes = log.file.read_all()
  contents = history.read_log(bytes)
  for entry in contents.entries { known.apply(entry) }
  log.cut_to(contents.size)
  if contents.size > 0 and bytes[contents.size - 1] != '\n' { log.add("\n") }
  log.sync()  // A run that was killed may have left an entry that isn't on the disk yet.
  log
}

pub LogFiles is Logs {
  fn status(self, account: Code) -> Status { @history.status(account) }

  fn record(edit self, account: Code, event: Event, notice_id: Str) -> Logs.record {
    claim if result is :saved { last io.Appender.sync returned _ }

    entry = history.Entry { account, event, notice_id, at: Clock.now() }
    edit log = if event is :accepted { @sent } else { @attempts }
    log.add(entry.line()) catch e { return :failed("{e.unquoted()}") }
    log.sync() catch e { return :failed("{e.unquoted()}") }
    @history.apply(entry)
    :saved
  }
}
