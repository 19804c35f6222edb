// How a log spells its entries, and how it's read after a crash.
import time
import ./history { Entry, Event }
import ./ids
import ./stock { Code }

// A log's entries, and how many of its bytes hold them. Any more are from an unfinished write.
pub data Contents { entries: List<Entry>, size: Size }
pub data DamagedLine { line: Int }

// No line that this program writes is shorter: its id takes 35 bytes, and its time at least 24.
const shortest_line = 68

// Damage that runs from one line's id to a later one's leaves four fields too, so an id has to be
// too short to hide a line.
const longest_id = shortest_line - 1

// Damage that's any longer could be two lines, and a crash only tears one.
const longest_torn_line = 2 * shortest_line - 1

// This id can be a field of a line.
pub spec fn can_hold(id: Str) -> Bool {
  not id.has('\t') and not id.has('\n') and id.size <= longest_id
}

// The time comes last, so that a line that's cut short never reads as a whole one.
pub fn line_of(entry: Entry) -> Text {
  "{entry.account}\t{entry.event.name}\t{entry.id}\t{time.format(entry.at)}\n"
}

fn read_entry(line: [u8]) -> Entry? {
  text = try line.utf8()
  [account, event, id, at] = text.trim().split('\t').list() else return none
  if id.size > longest_id { return none }
  Entry {
    account: try stock.read_code(account),
    event: try Event.from_name(event),
    id,
    at: try time.parse(at),
  }
}

// What `line_of` writes is one line, and the next run reads the same event from it.
pub proof fn an_entry_reads_back(entry: Entry) {
  require can_hold(entry.id)
  require 0 <= entry.at.ms() <= 253_402_300_799_999  // That's up to the end of the year 9999.
  require line_of(entry) returns _

  claim line_of(entry).parts('\n') is [line, rest]
    and rest.size == 0
    and read_entry(line) is some(found)
    and (found.account, found.event, found.id) == (entry.account, entry.event, entry.id)

  (account, event, id, at) =
    (entry.account.bytes, entry.event.name.bytes, entry.id.bytes, time.format(entry.at).bytes)
  text = account + ['\t'] + event + ['\t'] + id + ['\t'] + at
  prove not account.has('\t') and not account.has('\n')
  prove not event.has('\t') and not event.has('\n')
  prove not at.has('\t') and not at.has('\n')

  // No field has a tab, so splitting the line gives the same four back.
  prove text.parts('\t') == [account, event, id, at] by {
    parts_join(account, '\t', event)
    parts_join(account + ['\t'] + event, '\t', id)
    parts_join(account + ['\t'] + event + ['\t'] + id, '\t', at)
  }

  prove text[0] == account[0] and text[text.size - 1] == at[at.size - 1]
  prove text.trim() == text
  prove account.trim() == account
  prove entry.account.upper_ascii() == entry.account
  prove stock.read_code(entry.account) == entry.account
  prove time.parse(at) is not none
}

// Whether the program writes a line that begins with these bytes, and goes on past them.
fn starts_a_line(start: [u8]) -> Bool {
  // The account may have been cut after a space, which no whole one ends in.
  (account, some(rest)) = start.cut('\t') else return is_account(concat([start, "A"]))
  is_account(account) and Event.all.any(event => match rest.split('\t').list() {
    [name] => event.name.starts_with(name)
    [name, id] => name == event.name.bytes and starts_an_id(event, id)
    [name, id, at] => name == event.name.bytes and is_id(event, id) and starts_a_time(at)
    else => false
  })
}

fn is_account(field: [u8]) -> Bool { field.utf8() is some(text) and Code.of(text) is not none }

// `settle` and `untell` copy an earlier entry's id, which the clerk may have typed. Any other is
// made by the program.
fn copies_an_id(event: Event) -> Bool { event is :found | :lost | :untold }

fn is_id(event: Event, field: [u8]) -> Bool {
  if not copies_an_id(event) { return ids.is_well_formed(field) }
  field.size <= longest_id and field.utf8() is not none
}

fn starts_an_id(event: Event, start: [u8]) -> Bool {
  if copies_an_id(event) { return is_id(event, start.trim_partial_char()) }
  completions(start, ids.sample_ending).any(id => ids.is_well_formed(id))
}

fn starts_a_time(start: [u8]) -> Bool {
  completions(start, "T00:00:00.000001Z")
    .any(whole => time.parse(whole) is some(at) and time.format(at).bytes == whole)
}

// Fills out the start of a field that's a date and then something like `ending`. It takes two
// dates, since a day that's cut after a 0 can't end in 0, and one after a 3 may not end in 1.
fn completions(start: [u8], ending: Str) -> List<List<u8>> {
  ["2000-01-01", "2000-01-10"].filter_map(date => {
    model = concat([date, ending])
    concat([start, try model.slice(start.size, model.size)])
  })
}

// A crash can leave the last line cut short, or with zeros in it. Nothing was done on the strength
// of that line, so it's left out. Any other damage could hide a notice that went, so it fails.
pub fn read_log(log: [u8]) -> Contents {
  spec lines = log.parts('\n')

  // Each line gives its entry, in order.
  claim if succeeds {
    result.entries.size <= lines.size
      and every at, entry in result.entries { read_entry(lines[at]) == entry }
  }

  // Only an unreadable last line is left out, and only if it's cut short or has a zero.
  claim if succeeds {
    match lines[result.entries.size..] {
      [] => result.size == log.size
      [torn] => read_entry(torn) is none
        and (torn.size == 0 or torn.has(0) or starts_a_line(torn))
        and result.size == log.size - torn.size
      [torn, empty] => read_entry(torn) is none
        and torn.has(0)
        and empty.size == 0
        and result.size == log.size - torn.size - 1
      else => false
    }
  }

  // Neither what's left out nor an entry's id is long enough to hide another line.
  claim if succeeds { log.size - result.size < 2 * shortest_line }
  claim if succeeds {
    every entry in result.entries { entry.id.size < shortest_line }
  }

  var entries = List<Entry>(), rest = log
  while not rest.is_empty() {
    invariant entries.size <= lines.size
    invariant if entries.size == lines.size {
      rest.size == 0
    } else {
      rest.parts('\n') == lines[entries.size..]
    }

    invariant every at, entry in entries { read_entry(lines[at]) == entry }

    (line, after) = rest.cut('\n')
    entry = read_entry(line) else {
      is_torn = rest.size <= longest_torn_line
        and if after is some(more) {
          more.is_empty() and line.has(0)
        } else {
          line.has(0) or starts_a_line(line)
        }

      if is_torn { break }
      fail DamagedLine { line: entries.size + 1 }
    }

    entries.push(entry)
    rest = after else rest[rest.size..]
  }

  Contents { entries, size: log.size - rest.size }
}
