// A trading day's two logs. DATE.sent has the accounts whose notices the relay accepted.
// DATE.attempts has every other event, so that a rerun can tell a notice that was missed from one
// that went just before a crash, or from one that the clerk has given by phone or post.
import io
import time
import ./history { Event, History, Mail, Past, Status }
import ./log_format
import ./report
import ./stock { Code }

pub port Logs {
  status(account: Code) readonly -> Status

  // What became of the account's mail, whether or not a telling stands.
  mail(account: Code) readonly -> Mail

  // The id of the account's latest telling, unless one has been taken back since.
  revocable_telling(account: Code) readonly -> Text?

  // The accounts that have any entry.
  accounts() readonly -> List<Code>

  // `:saved` means that the entry will survive a power cut.
  record(account: Code, event: Event, id: Str) keeps within forever -> saved | failed(Text)
}

// The entry may be in the log all the same, where the next run will find it.
pub data NotSaved { reason: Text }

pub fn add_entry(account: Code, event: Event, id: Str) {
  match Logs.record(account, event, id) {
    :saved => {}
    :failed(reason) => fail NotSaved { reason }
    :timed_out | :canceled | :malformed => fail NotSaved { reason: "the write was interrupted" }
  }
}

pub data CannotOpen { message: Text }

// It holds both files' locks, so only one run at a time works on a day.
pub unique type LogFiles { attempts: io.Appender, sent: io.Appender, history: History }

fn attempts_path(folder: Path, date: time.Date) -> Path { "{folder}/{date}.attempts" }
fn sent_path(folder: Path, date: time.Date) -> Path { "{folder}/{date}.sent" }

// Whether the folder is there, and has neither of the day's logs, which `open` would create.
pub fn has_none(folder: Path, date: time.Date) -> Bool {
  not io.exists(attempts_path(folder, date))
    and not io.exists(sent_path(folder, date))
    and io.stat(folder)?.kind == :folder
}

// The folder is never created, since a mistyped name would then send every notice again.
pub fn open(folder: Path, date: time.Date) -> LogFiles {
  claim if succeeds {
    result.attempts.file.name == attempts_path(folder, date).display()
      and result.sent.file.name == sent_path(folder, date).display()
  }

  // A run starts from every entry that's read from the two logs.
  claim if succeeds {
    log_format.read_log.calls.size == 2
      and log_format.read_log.calls[0].result is some(first)
      and log_format.read_log.calls[1].result is some(second)
      and every account: Code {
        result.history.past(account)
          == Past.new().after_all(account, first.entries).after_all(account, second.entries)
      }
  }

  // No run starts from a log of attempts that couldn't have led to every acceptance.
  claim if succeeds {
    log_format.read_log.calls[0].result is some(first) and every account: Code {
      result.history.past(account).mail is not :accepted(_)
        or Past.new().after_all(account, first.entries).mail is :unconfirmed(_)
          | :found(_)
          | :accepted(_)
    }
  }

  var known = History.new()
  attempts = open_log(attempts_path(folder, date), edit known)
  attempted = known
  sent = open_log(sent_path(folder, date), edit known)

  // If an accepted notice's attempt is gone, so may be an unconfirmed notice's.
  if known.missing_attempt(attempted) is some(account) {
    name = attempts_path(folder, date).display()
    fail CannotOpen { message: "{name}: entries are missing, such as {account}'s" }
  }

  LogFiles { attempts, sent, history: known }
}

fn open_log(path: Path, edit known: History) -> io.Appender {
  replay(open_fresh_copy(path), edit known) catch failure {
    message = match failure {
      io.Error(e) if e.reason is :busy => "another run is working on this trading day"
      io.Error(e) => "{e.unquoted()}"
      log_format.DamagedLine(damaged) => "{path.display()}: line {damaged.line} is damaged"
    }

    fail CannotOpen { message }
  }
}

// After an earlier run's sync has failed, a file can have bytes that read back, but that no later
// sync will put on the disk. Only a copy makes them safe. It's made under the old file's lock.
fn open_fresh_copy(path: Path) -> io.Appender {
  found = io.open_appender(path, wait: 0s)
  if found.size == 0 { return found }
  io.save(path, found.file.read_all())
  io.open_appender(path, wait: 0s)
}

// Applies a log's entries, and leaves it ready for the next one.
fn replay(take log: io.Appender, edit known: History) -> io.Appender {
  claim if succeeds {
    any log_format.read_log(bytes) returned contents {
      io.File.read_all returned bytes and every account: Code {
        known.past(account) == (old known).past(account).after_all(account, contents.entries)
      }
    }
  }

  claim if succeeds { result.synced_size == result.size }

  // Nothing is erased without a word, and nothing that was read as an entry.
  claim before io.Appender.cut_to(_, size) {
    any log_format.read_log(bytes) returned contents {
      size == contents.size and (size == bytes.size or report.warn called)
    }
  }

  bytes = log.file.read_all()
  contents = log_format.read_log(bytes)
  for at, entry in contents.entries {
    invariant every account: Code {
      known.past(account) == (old known).past(account).after_all(account, contents.entries[..at])
    }

    known.apply(entry)
  }

  // The warning comes first, so that a run that's cut short can't erase the line without one.
  if contents.size < bytes.size {
    line = contents.entries.size + 1
    report.warn("{log.file.name}: line {line} was half-written, and has been dropped")
  }

  log.cut_to(contents.size)
  if contents.size > 0 and bytes[contents.size - 1] != '\n' { log.add("\n") }
  log.sync()
  log
}

spec fn has_saved(log: io.Appender, added: [u8]) -> Bool {
  log.added == added and log.synced_size == log.size
}

pub LogFiles is Logs {
  fn status(self, account: Code) -> Status {
    claim result == @history.status(account)

    @history.status(account)
  }

  fn mail(self, account: Code) -> Mail {
    claim result == @history.past(account).mail

    @history.past(account).mail
  }

  fn revocable_telling(self, account: Code) -> Text? {
    claim result == @history.past(account).revocable

    @history.past(account).revocable
  }

  fn accounts(self) -> List<Code> {
    claim every account: Code { @history.status(account) is :owed or result.has(account) }

    @history.accounts()
  }

  fn record(edit self, account: Code, event: Event, id: Str) -> Logs.record {
    // Once it's saved, `status` answers accordingly. No other answer changes.
    claim every asked: Code {
      was = (old @history).past(asked)
      @history.past(asked)
        == if asked == account and result is :saved { was.after(event, id) } else { was }
    }

    // A notice that went, or may have, isn't owed. Nor is one whose account has been told.
    claim if result is :saved and event is :started | :accepted | :found | :phoned | :posted {
      @history.status(account) is not :owed
    }

    // The sent log gets an acceptance, and nothing else.
    claim before io.Appender.add(log, _) {
      log.file.name
        == if event is :accepted { old @sent.file.name } else { old @attempts.file.name }
    }

    claim if event is :accepted {
      @attempts.added == old @attempts.added
    } else {
      @sent.added == old @sent.added
    }

    claim if result is :saved {
      any log_format.line_of(entry) returned line {
        (entry.account, entry.event, entry.id) == (account, event, id)
          and if event is :accepted {
            has_saved(@sent, old @sent.added + line)
          } else {
            has_saved(@attempts, old @attempts.added + line)
          }
      }
    }

    claim if result is :saved { last io.Appender.sync returned _ }
    claim result is :saved or io.Appender.add failed _ or io.Appender.sync failed _

    entry = history.Entry { account, event, id, at: Clock.now() }
    edit log = if event is :accepted { @sent } else { @attempts }
    log.add(log_format.line_of(entry)) catch e { return :failed("{e.unquoted()}") }
    log.sync() catch e { return :failed("{e.unquoted()}") }
    @history.apply(entry)
    :saved
  }
}
