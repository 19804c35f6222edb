// What has happened to each account's notice on one trading day, and how a log spells that.
import time
import ./stock { Code }

pub type Event =
  | started   // The notice's last line is about to go to the relay.
  | accepted  // The relay took it. This is the only event in the sent log.
  | refused   // The relay said that it didn't take it.
  | found     // The clerk found an unconfirmed notice in the relay's own records.
  | lost      // The clerk found that the relay never took it.
  | phoned    // The clerk gave the account its text by phone.
  | posted    // The clerk gave it by post.
  | untold    // The clerk took back its latest telling, which was recorded by mistake.

// The Text is the id of the notice that went, or may have, or of the text that the clerk last gave.
pub type Status = owed | unconfirmed(Text) | sent(Text) | told(Text)

pub data Entry { account: Code, event: Event, notice_id: Text, at: Moment }

// A log's entries, and how many of its bytes hold them. Any more are from an unfinished write.
pub data Contents { entries: List<Entry>, size: Size }
pub data DamagedLine { line: Int }

// No line that this program writes is shorter: its id takes 35 bytes, and its time at least 24.
pub const shortest_line = 68

// What became of the latest attempt, and on whose word. The clerk's can be corrected, and the
// relay's can't. The Text is the notice's id.
pub type Mail = untried | unconfirmed(Text) | accepted(Text) | refused | found(Text) | lost(Text)

// What the logs say of one account. Its mail is kept apart from its tellings, so that what became
// of the notice is still known if they're taken back. Each Text is an id.
pub type Past {
  pub readonly mail: Mail = :untried,
  pub readonly revocable: Text? = none,  // The latest telling, unless one was taken back since.
  lasting: Text? = none,                 // The last of the other tellings that stand.
}

pub fn Past.new() -> Past { Past {} }

// No mail follows a telling that stands, so that's the last thing that the account heard.
pub fn Past.status(self) -> Status {
  if (@revocable else @lasting) is some(id) { return :told(id) }
  match @mail {
    :untried | :refused | :lost(_) => :owed
    :unconfirmed(id) => :unconfirmed(id)
    :accepted(id) | :found(id) => :sent(id)
  }
}

pub type History { pasts: Map<Code, Past> }

pub fn History.new() -> History { History { pasts: Map() } }

pub fn History.past(self, account: Code) -> Past { @pasts.get(account) else Past.new() }

pub fn History.status(self, account: Code) -> Status { @past(account).status() }

pub fn History.accounts(self) -> List<Code> {
  claim every account: Code { @status(account) is :owed or result.has(account) }

  @pasts.keys()
}

// The accounts that have any entry about their mail.
pub fn History.tried_accounts(self) -> List<Code> {
  claim every account: Code { result.has(account) == (@past(account).mail is not :untried) }

  @pasts.filter_map((account, past) => if past.mail is :untried { none } else { account })
}

// The accounts whose latest attempt was refused, or stands settled as lost.
pub fn History.unsent_accounts(self) -> List<Code> {
  claim every account: Code {
    result.has(account) == (@past(account).mail is :refused | :lost(_))
  }

  @pasts.filter_map((account, past) => if past.mail is :refused | :lost(_) {
    account
  } else {
    none
  })
}

pub spec fn Past.after(self, event: Event, notice_id: Text) -> Past {
  if @mail is :accepted(_) and event is not :phoned | :posted | :untold { return self }
  if @mail is :found(_) and event is :started | :refused { return self }
  match event {
    :started => Past { ..self, mail: :unconfirmed(notice_id) }
    :accepted => Past { ..self, mail: :accepted(notice_id) }
    :refused => Past { ..self, mail: :refused }
    :found => Past { ..self, mail: :found(notice_id) }
    :lost => Past { ..self, mail: :lost(notice_id) }
    :phoned | :posted => Past { ..self, revocable: notice_id, lasting: @revocable else @lasting }
    :untold => Past { ..self, revocable: none }
  }
}

pub spec fn Past.after_all(self, account: Code, entries: [Entry]) -> Past {
  entry = entries.last() else return self
  earlier = @after_all(account, entries[..entries.size - 1])
  if entry.account == account { earlier.after(entry.event, entry.notice_id) } else { earlier }
}

spec fn count_of(account: Code, events: [Event], entries: [Entry]) -> Int {
  entries.count(entry => entry.account == account and events.has(entry.event))
}

// Whatever else either log has, an account that has been told more often than that was taken back
// isn't owed mail.
pub proof fn a_telling_lasts(start: Past, account: Code, entries: [Entry]) {
  spec standing = Int(start.status() is :told(_))
    + count_of(account, [:phoned, :posted], entries)
    - count_of(account, [:untold], entries)

  claim if standing >= 1 { start.after_all(account, entries).status() is :told(_) }
  claim if standing >= 2 { start.after_all(account, entries).lasting is not none }

  if entries.size > 0 { a_telling_lasts(start, account, entries[..entries.size - 1]) }
}

// Once a telling is taken back, the account is as if neither entry were there, whatever mail
// follows. From its next telling on, nothing at all sets the two apart. `untell` adds no entry
// before then, since there's no revocable telling.
pub proof fn a_telling_taken_back_counts_for_nothing(start: Past, telling: Entry, later: [Entry]) {
  require telling.event is :phoned | :posted
  require count_of(telling.account, [:untold], later) == 0

  spec taken_back = start.after(telling.event, telling.notice_id).after(:untold, telling.notice_id)
  spec mended = taken_back.after_all(telling.account, later)
  spec without_either = start.after_all(telling.account, later)

  claim mended.status() == without_either.status() and mended.mail == without_either.mail
  claim if count_of(telling.account, [:phoned, :posted], later) == 0 {
    mended.revocable is none
  } else {
    mended == without_either
  }

  if later.size > 0 {
    a_telling_taken_back_counts_for_nothing(start, telling, later[..later.size - 1])
  }
}

// However often the clerk has settled a notice, it's as if only the latest finding had been given,
// whatever tellings came between.
pub proof fn the_latest_finding_decides(start: Past, earlier: [Entry], latest: Entry) {
  require start.mail is :unconfirmed(_) and latest.event is :found | :lost
  require count_of(latest.account, [:started, :accepted, :refused], earlier) == 0

  claim start.after_all(latest.account, earlier).after(latest.event, latest.notice_id).mail
    == start.after(latest.event, latest.notice_id).mail

  if earlier.size > 0 {
    the_latest_finding_decides(start, earlier[..earlier.size - 1], latest)
  }
}

pub fn History.apply(edit self, entry: Entry) {
  spec was = (old self).past(entry.account)

  claim @past(entry.account) == was.after(entry.event, entry.notice_id)

  // Nothing makes an accepted notice owed again. Only the clerk's correction does that to a found
  // one, and only a sure "no" to one that may have gone. A telling hides none of them for good.
  claim if entry.event is :accepted { @past(entry.account).mail is :accepted(_) }
  claim if was.mail is :accepted(_) { @past(entry.account).mail == was.mail }
  claim if was.mail is :found(_) and entry.event is not :lost {
    @past(entry.account).mail is :found(_) | :accepted(_)
  }

  claim if @status(entry.account) is :owed {
    entry.event is :refused | :lost
      or (entry.event is :untold and was.mail is :untried | :refused | :lost(_))
  }

  claim if entry.event is :phoned | :posted | :untold { @past(entry.account).mail == was.mail }

  // An account that has been told stays so until that's taken back, and it's known by the last text
  // that it was given.
  claim if was.status() is :told(_) { @status(entry.account) is :told(_) or entry.event is :untold }
  claim if entry.event is :phoned | :posted { @status(entry.account) == :told(entry.notice_id) }
  claim every other: Code {
    other == entry.account or @past(other) == (old self).past(other)
  }

  edit past = @pasts.get_or_insert(entry.account, Past.new())
  match entry.event {
    :phoned | :posted => {
      if past.revocable is not none { past.lasting = past.revocable }
      past.revocable = entry.notice_id
    }
    :untold => past.revocable = none
    _ if past.mail is :accepted(_) => {}
    :started | :refused if past.mail is :found(_) => {}
    :started => past.mail = :unconfirmed(entry.notice_id)
    :accepted => past.mail = :accepted(entry.notice_id)
    :refused => past.mail = :refused
    :found => past.mail = :found(entry.notice_id)
    :lost => past.mail = :lost(entry.notice_id)
  }
}

// The time comes last, so that a line that's cut short never reads as a whole one.
pub fn Entry.line(self) -> Text {
  "{@account}\t{@event.name}\t{@notice_id}\t{time.format(@at)}\n"
}

fn read_entry(line: [u8]) -> Entry? {
  text = try line.utf8()
  [account, event, notice_id, at] = text.trim().split('\t').list() else return none

  // Damage that runs from one line's id to a later one's leaves four fields too.
  if notice_id.size >= shortest_line { return none }
  Entry {
    account: try stock.read_code(account),
    event: try Event.from_name(event),
    notice_id,
    at: try time.parse(at),
  }
}

// What `Entry.line` writes is one line, and the next run reads the same event from it.
pub proof fn an_entry_reads_back(entry: Entry) {
  require not entry.notice_id.has('\t') and not entry.notice_id.has('\n')
  require entry.notice_id.size < shortest_line
  require 0 <= entry.at.ms() <= 253_402_300_799_999  // That's up to the end of the year 9999.
  require entry.line() returns _

  claim entry.line().parts('\n') is [line, rest]
    and rest.size == 0
    and read_entry(line) is some(found)
    and (found.account, found.event, found.notice_id)
      == (entry.account, entry.event, entry.notice_id)

  (account, event, id, at) = (
    entry.account.bytes,
    entry.event.name.bytes,
    entry.notice_id.bytes,
    time.format(entry.at).bytes,
  )
  text = account + ['\t'] + event + ['\t'] + id + ['\t'] + at
  prove not account.has('\t') and not account.has('\n')
  prove not event.has('\t') and not event.has('\n')
  prove not at.has('\t') and not at.has('\n')

  // No field has a tab, so splitting the line gives the same four back.
  prove text.parts('\t') == [account, event, id, at] by {
    parts_join(account, '\t', event)
    parts_join(account + ['\t'] + event, '\t', id)
    parts_join(account + ['\t'] + event + ['\t'] + id, '\t', at)
  }

  prove text[0] == account[0] and text[text.size - 1] == at[at.size - 1]
  prove text.trim() == text
  prove account.trim() == account
  prove entry.account.upper_ascii() == entry.account
  prove stock.read_code(entry.account) == entry.account
  prove time.parse(at) is not none
}

// Whether the program writes a line that begins with these bytes, and goes on past them.
fn starts_a_line(start: [u8]) -> Bool {
  // The account may have been cut after a space, which no whole one ends in.
  (account, some(rest)) = start.cut('\t') else return is_account(concat([start, "A"]))
  is_account(account) and Event.all.any(event => match rest.split('\t').list() {
    [name] => event.name.starts_with(name)
    [name, id] => name == event.name.bytes and starts_an_id(event, id)
    [name, id, at] => name == event.name.bytes and is_id(event, id) and starts_a_time(at)
    else => false
  })
}

fn is_account(field: [u8]) -> Bool { field.utf8() is some(text) and Code.of(text) is not none }

// `settle` and `untell` copy an earlier entry's id, which the clerk may have typed. Any other is
// made by `mailing.notice_id` or `mailing.text_id`.
fn Event.copies_an_id(self) -> Bool { self is :found | :lost | :untold }

fn is_id(event: Event, field: [u8]) -> Bool {
  if event.copies_an_id() {
    return field.size < shortest_line and field.utf8() is not none
  }

  (date, some(hash)) = field.cut_last('-') else return false
  time.Date.parse(date) is not none
    and hash.size == 24
    and hash.all(digit => digit is '0'..='9' | 'a'..='f')
}

fn starts_an_id(event: Event, start: [u8]) -> Bool {
  if event.copies_an_id() { return is_id(event, start.trim_partial_char()) }
  completions(start, "-000000000000000000000000").any(id => is_id(event, id))
}

fn starts_a_time(start: [u8]) -> Bool {
  completions(start, "T00:00:00.000001Z")
    .any(whole => time.parse(whole) is some(at) and time.format(at).bytes == whole)
}

// Fills out the start of a field that's a date and then something like `ending`. It takes two
// dates, since a day that's cut after a 0 can't end in 0, and one after a 3 may not end in 1.
fn completions(start: [u8], ending: Str) -> List<List<u8>> {
  ["2000-01-01", "2000-01-10"].filter_map(date => {
    model = concat([date, ending])
    concat([start, try model.slice(start.size, model.size)])
  })
}

// A crash can leave the last line cut short, or with zeros in it. Nothing was done on the strength
// of that line, so it's left out. Any other damage could hide a notice that went, so it fails.
pub fn read_log(log: [u8]) -> Contents {
  spec lines = log.parts('\n')

  // Each line gives its entry, in order.
  claim if succeeds {
    result.entries.size <= lines.size
      and every at, entry in result.entries { read_entry(lines[at]) == entry }
  }

  // Only an unreadable last line is left out, and only if it's cut short or has a zero.
  claim if succeeds {
    match lines[result.entries.size..] {
      [] => result.size == log.size
      [torn] => read_entry(torn) is none
        and (torn.size == 0 or torn.has(0) or starts_a_line(torn))
        and result.size == log.size - torn.size
      [torn, empty] => read_entry(torn) is none
        and torn.has(0)
        and empty.size == 0
        and result.size == log.size - torn.size - 1
      else => false
    }
  }

  // Neither what's left out nor an entry's id is long enough to hide another line.
  claim if succeeds { log.size - result.size < 2 * shortest_line }
  claim if succeeds {
    every entry in result.entries { entry.notice_id.size < shortest_line }
  }

  var entries = List<Entry>(), rest = log
  while not rest.is_empty() {
    invariant entries.size <= lines.size
    invariant if entries.size == lines.size {
      rest.size == 0
    } else {
      rest.parts('\n') == lines[entries.size..]
    }

    invariant every at, entry in entries { read_entry(lines[at]) == entry }

    (line, after) = rest.cut('\n')
    entry = read_entry(line) else {
      is_torn = rest.size < 2 * shortest_line
        and if after is some(more) {
          more.is_empty() and line.has(0)
        } else {
          line.has(0) or starts_a_line(line)
        }

      if is_torn { break }
      fail DamagedLine { line: entries.size + 1 }
    }

    entries.push(entry)
    rest = after else rest[rest.size..]
  }

  Contents { entries, size: log.size - rest.size }
}
