// What has happened to each account's notice on one trading day, and how a log spells that.
import time
import ./stock { Code }

pub type Event =
  | started   // The notice's last line is about to go to the relay.
  | accepted  // The relay took it. This is the only event in the sent log.
  | refused   // The relay said that it didn't take it.
  | found     // The clerk found an unconfirmed notice in the relay's own records.
  | lost      // The clerk found that the relay never took it.

// The Text is the id of the notice that went, or may have.
pub type Status = owed | unconfirmed(Text) | sent(Text)

pub data Entry { account: Code, event: Event, notice_id: Text, at: Moment }

// A log's entries, and how many of its bytes hold them. Any more are from an unfinished write.
pub data Contents { entries: List<Entry>, size: Size }
pub data DamagedLine { line: Int }

pub type History { statuses: Map<Code, Status> }

pub fn History.new() -> History { History { statuses: Map() } }

pub fn History.status(self, account: Code) -> Status { @statuses.get(account) else :owed }

pub spec fn Status.after(self, event: Event, notice_id: Text) -> Status {
  if self is :sent(_) { return self }
  match event {
    :started => :unconfirmed(notice_id)
    :accepted | :found => :sent(notice_id)
    :refused | :lost => :owed
  }
}

pub spec fn Status.after_all(self, account: Code, entries: [Entry]) -> Status {
  entry = entries.last() else return self
  earlier = @after_all(account, entries[..entries.size - 1])
  if entry.account == account { earlier.after(entry.event, entry.notice_id) } else { earlier }
}

pub fn History.apply(edit self, entry: Entry) {
  claim @status(entry.account)
    == (old self).status(entry.account).after(entry.event, entry.notice_id)

  // Nothing makes a sent notice owed again, and only a sure "no" does that to one that may have
  // gone.
  claim if (old self).status(entry.account) is :sent(_) { @status(entry.account) is :sent(_) }
  claim if @status(entry.account) is :owed { entry.event is :refused | :lost }
  claim every other: Code {
    other == entry.account or @status(other) == (old self).status(other)
  }

  if @status(entry.account) is :sent(_) { return }
  @statuses[entry.account] = match entry.event {
    :started => :unconfirmed(entry.notice_id)
    :accepted | :found => :sent(entry.notice_id)
    :refused | :lost => :owed
  }
}

// The time comes last, so that a line that's cut short never reads as a whole one.
pub fn Entry.line(self) -> Text {
  "{@account}\t{@event.name}\t{@notice_id}\t{time.format(@at)}\n"
}

fn read_entry(line: [u8]) -> Entry? {
  text = try line.utf8()
  [account, event, notice_id, at] = text.trim().split('\t').list() else return none
  Entry {
    account: try stock.read_code(account),
    event: try Event.from_name(event),
    notice_id,
    at: try time.parse(at),
  }
}

// A crash can leave the last line cut short, or with zeros in it. Nothing was done on the strength
// of that line, so it's left out. Any other damage could hide a notice that went, so it fails.
pub fn read_log(log: [u8]) -> Contents {
  var entries = List<Entry>(), rest = log
  while not rest.is_empty() {
    (line, after) = rest.cut('\n')
    entry = read_entry(line) else {
      is_torn = if after is some(more) { more.is_empty() and line.has(0) } else { true }
      if is_torn { break }
      fail DamagedLine { line: entries.size + 1 }
    }

    entries.push(entry)
    rest = after else rest[rest.size..]
  }

  Contents { entries, size: log.size - rest.size }
}
