// What has happened to each account's notice on one trading day, and how a log spells that.
import time
import ./stock { Code }

pub type Event =
  | started   // The notice's last line is about to go to the relay.
  | accepted  // The relay took it. This is the only event in the sent log.
  | refused   // The relay said that it didn't take it.
  | found     // The clerk found an unconfirmed notice in the relay's own records.
  | lost      // The clerk found that the relay never took it.
  | phoned    // The clerk gave the account its text by phone.
  | posted    // The clerk gave it by post.

// The Text is the id of the notice that went, or may have, or of the text that the clerk last gave.
pub type Status = owed | unconfirmed(Text) | sent(Text) | told(Text)

pub data Entry { account: Code, event: Event, notice_id: Text, at: Moment }

// A log's entries, and how many of its bytes hold them. Any more are from an unfinished write.
pub data Contents { entries: List<Entry>, size: Size }
pub data DamagedLine { line: Int }

// No line that this program writes is shorter: its id takes 35 bytes, and its time at least 24.
pub const shortest_line = 68

pub type History { statuses: Map<Code, Status> }

pub fn History.new() -> History { History { statuses: Map() } }

pub fn History.status(self, account: Code) -> Status { @statuses.get(account) else :owed }

pub fn History.accounts(self) -> List<Code> {
  claim every account: Code { @status(account) is :owed or result.has(account) }

  @statuses.keys()
}

pub spec fn Status.after(self, event: Event, notice_id: Text) -> Status {
  if self is :sent(_) | :told(_) and event is not :phoned | :posted { return self }
  match event {
    :started => :unconfirmed(notice_id)
    :accepted | :found => :sent(notice_id)
    :refused | :lost => :owed
    :phoned | :posted => :told(notice_id)
  }
}

pub spec fn Status.after_all(self, account: Code, entries: [Entry]) -> Status {
  entry = entries.last() else return self
  earlier = @after_all(account, entries[..entries.size - 1])
  if entry.account == account { earlier.after(entry.event, entry.notice_id) } else { earlier }
}

// Whatever either log has before or after it, a telling keeps its account from being owed mail.
pub proof fn a_telling_lasts(start: Status, account: Code, entries: [Entry]) {
  require start is :told(_) or any entry in entries {
    entry.account == account and entry.event is :phoned | :posted
  }

  claim start.after_all(account, entries) is :told(_)

  if entries.last() is some(entry)
      and not (entry.account == account and entry.event is :phoned | :posted) {
    a_telling_lasts(start, account, entries[..entries.size - 1])
  }
}

pub fn History.apply(edit self, entry: Entry) {
  claim @status(entry.account)
    == (old self).status(entry.account).after(entry.event, entry.notice_id)

  // Nothing makes a sent notice owed again, and only a sure "no" does that to one that may have
  // gone.
  claim if (old self).status(entry.account) is :sent(_) {
    @status(entry.account) is :sent(_) or entry.event is :phoned | :posted
  }

  claim if @status(entry.account) is :owed { entry.event is :refused | :lost }

  // An account that has been told stays so, and it's known by the last text that it was given.
  claim if (old self).status(entry.account) is :told(_) { @status(entry.account) is :told(_) }
  claim if entry.event is :phoned | :posted { @status(entry.account) == :told(entry.notice_id) }
  claim every other: Code {
    other == entry.account or @status(other) == (old self).status(other)
  }

  // The sent log is read last, but no mail follows a telling, so an acceptance mustn't undo one.
  has_heard = @status(entry.account) is :sent(_) | :told(_)
  if has_heard and entry.event is not :phoned | :posted { return }
  @statuses[entry.account] = match entry.event {
    :started => :unconfirmed(entry.notice_id)
    :accepted | :found => :sent(entry.notice_id)
    :refused | :lost => :owed
    :phoned | :posted => :told(entry.notice_id)
  }
}

// The time comes last, so that a line that's cut short never reads as a whole one.
pub fn Entry.line(self) -> Text {
  "{@account}\t{@event.name}\t{@notice_id}\t{time.format(@at)}\n"
}

fn read_entry(line: [u8]) -> Entry? {
  text = try line.utf8()
  [account, event, notice_id, at] = text.trim().split('\t').list() else return none

  // Damage that runs from one line's id to a later one's leaves four fields too.
  if notice_id.size >= shortest_line { return none }
  Entry {
    account: try stock.read_code(account),
    event: try Event.from_name(event),
    notice_id,
    at: try time.parse(at),
  }
}

// What `Entry.line` writes is one line, and the next run reads the same event from it.
pub proof fn an_entry_reads_back(entry: Entry) {
  require not entry.notice_id.has('\t') and not entry.notice_id.has('\n')
  require entry.notice_id.size < shortest_line
  require 0 <= entry.at.ms() <= 253_402_300_799_999  // That's up to the end of the year 9999.
  require entry.line() returns _

  claim entry.line().parts('\n') is [line, rest]
    and rest.size == 0
    and read_entry(line) is some(found)
    and (found.account, found.event, found.notice_id)
      == (entry.account, entry.event, entry.notice_id)

  (account, event, id, at) = (
    entry.account.bytes,
    entry.event.name.bytes,
    entry.notice_id.bytes,
    time.format(entry.at).bytes,
  )
  text = account + ['\t'] + event + ['\t'] + id + ['\t'] + at
  prove not account.has('\t') and not account.has('\n')
  prove not event.has('\t') and not event.has('\n')
  prove not at.has('\t') and not at.has('\n')

  // No field has a tab, so splitting the line gives the same four back.
  prove text.parts('\t') == [account, event, id, at] by {
    parts_join(account, '\t', event)
    parts_join(account + ['\t'] + event, '\t', id)
    parts_join(account + ['\t'] + event + ['\t'] + id, '\t', at)
  }

  prove text[0] == account[0] and text[text.size - 1] == at[at.size - 1]
  prove text.trim() == text
  prove account.trim() == account
  prove entry.account.upper_ascii() == entry.account
  prove stock.read_code(entry.account) == entry.account
  prove time.parse(at) is not none
}

// A crash can leave the last line cut short, or with zeros in it. Nothing was done on the strength
// of that line, so it's left out. Any other damage could hide a notice that went, so it fails.
pub fn read_log(log: [u8]) -> Contents {
  spec lines = log.parts('\n')

  // Each line gives its entry, in order.
  claim if succeeds {
    result.entries.size <= lines.size
      and every at, entry in result.entries { read_entry(lines[at]) == entry }
  }

  // Only an unreadable last line is left out, and only if it has no line break or has a zero.
  claim if succeeds {
    match lines[result.entries.size..] {
      [] => result.size == log.size
      [torn] => read_entry(torn) is none and result.size == log.size - torn.size
      [torn, empty] => read_entry(torn) is none
        and torn.has(0)
        and empty.size == 0
        and result.size == log.size - torn.size - 1
      else => false
    }
  }

  // Neither what's left out nor an entry's id is long enough to hide another line.
  claim if succeeds { log.size - result.size < 2 * shortest_line }
  claim if succeeds {
    every entry in result.entries { entry.notice_id.size < shortest_line }
  }

  var entries = List<Entry>(), rest = log
  while not rest.is_empty() {
    invariant entries.size <= lines.size
    invariant if entries.size == lines.size {
      rest.size == 0
    } else {
      rest.parts('\n') == lines[entries.size..]
    }

    invariant every at, entry in entries { read_entry(lines[at]) == entry }

    (line, after) = rest.cut('\n')
    entry = read_entry(line) else {
      looks_torn = if after is some(more) { more.is_empty() and line.has(0) } else { true }
      if looks_torn and rest.size < 2 * shortest_line { break }
      fail DamagedLine { line: entries.size + 1 }
    }

    entries.push(entry)
    rest = after else rest[rest.size..]
  }

  Contents { entries, size: log.size - rest.size }
}
