import ./history { entry }

test "a log reads back as it was written" (events: List<Event>) {
  account: Code = each("A", "1 2,\"3")
  entries = events.map(event => entry(account, event))
  log = entries.map(line_of).join("")
  expect read_log(log) == Contents { entries, size: log.size }
  expect read_log(log.replace("\n", "\r\n")).entries == entries
}

type Day = Int where 0 <= it <= 2_900_000  // Days since 1970, up to nearly the year 10,000.
type Micros = Int where 0 <= it < 86_400_000_000

// What a line of the program's own is made from.
data Written { event: Event, day: Day, time: Micros, text: Text }

fn Written.line(self, account: Code) -> Text {
  at = Moment.epoch() + 24h * @day + 1us * @time
  line_of(Entry { account, event: @event, id: ids.of_text(time.date(at), @text), at })
}

fn expect_every_start_to_be_left_out(line: Str) {
  first = entry("A", :started)
  for size in 0..line.size - 1 {
    expect read_log(concat([line_of(first), line.bytes[..size]]))
      == Contents { entries: [first], size: line_of(first).size }
  }
}

test "a last line that a crash cut short is left out" (written: Written) {
  expect_every_start_to_be_left_out(written.line(each("A12", "1 2,\"3  ~")))
}

test "a last line that's cut short is left out on any day of the year" {
  for day in 21_184..21_550 {  // This is 2028, a leap year.
    expect_every_start_to_be_left_out(Written { event: :started, day, time: 0, text: "" }.line("A"))
  }
}

// `settle` and `untell` copy the id of an earlier entry, which the clerk may have typed.
test "a last line that's cut short is left out whatever id was copied into it" {
  id: Text = each("unknown", "", "Zoë's call", "x".repeat(longest_id))
  expect_every_start_to_be_left_out(line_of(Entry {
    ..entry("A", each(:found, :lost, :untold)),
    id,
  }))
}

fn expect_damage(last_line: [u8]) {
  expect read_log(concat([line_of(entry("A", :started)), last_line])) fails DamagedLine { line: 2 }
}

test "a last line with a byte that the program never writes there isn't taken for half-written" (
  written: Written,
  slip: u8,
) {
  line = written.line("A12")
  [_, event, id, _] = line.split('\t').list() else panic("it has four fields")
  id_start = 4 + event.size + 1
  for at in 0..line.size - 2 {
    could_be_written = if slip is 0 | '\t' | '\n' {
      true
    } else if at <= 3 {
      slip is ' '..='~' and slip is not 'a'..='z' and (at > 0 or slip != ' ')
    } else if at < id_start {
      slip is 'a'..='z'
    } else if at <= id_start + id.size {
      written.event is :found | :lost | :untold or slip is '0'..='9' | 'a'..='f' | '-'
    } else {
      slip is '0'..='9' | '-' | 'T' | ':' | '.' | 'Z'
    }

    if could_be_written { continue }
    var typed = copy line.bytes[..line.size - 2]
    typed[at] = slip
    for size in [at + 1, typed.size] {
      // A slip may end the time in a way that reads, as a small z does. That line counts.
      if read_entry(typed[..size]) is none { expect_damage(typed[..size]) }
    }
  }
}

test "half a character is only taken for a cut in an id that's copied" {
  expect_damage(concat([each("ZO", "A1\tphoned\t2027-01-06-8af208b34eb80cecc55c270d"), [0xc2]]))
}

test "a last line with a field that the program never writes is damaged" {
  id = "2027-01-06-8af208b34eb80cecc55c270d"
  expect_damage(
    each(
      "A1 \tphoned",
      "\tphoned",
      "A1\tcalled",
      "A1\tphone\t",
      "A1\t\t",
      "A1\tphoned\tunknown",
      "A1\tposted\tunknown\t2027-01-07T08:15:00",
      "A1\tstarted\t2027-01-06\t",
      "A1\tstarted\t2027-02-3",
      "A1\tstarted\t{id}0",
      "A1\tlost\t{"x".repeat(longest_id + 1)}",
      "A1\tlost\t{id}\t2027-13",
      "A1\tlost\t{id}\t2027-04-31",
      "A1\tlost\t{id}\t2027-01-07T8:15",
      "A1\tlost\t{id}\t2027-01-07T08:15Z",
      "A1\tlost\t{id}\t2027-01-07T25:00:00.000Z",
      "A1\tlost\t{id}\t2027-01-07T08:15:00.1234567",
      "A1\tlost\t{id}\t2027-01-07T08:15:00.123Z\tby Jo",
    )
  )
}

test "the start of a line is damage if it has a line break, or is as long as two" {
  expect_damage(each("A1\tpho\n", "A".repeat(2 * shortest_line), "\u{0}".repeat(2 * shortest_line)))
}

test "a last line that has zeros in it is left out" {
  first = entry("A", :started)
  expect read_log(line_of(first) + "\u{0}\u{0}Z\n").entries == [first]
}

test "a whole last line counts without its line break" {
  expect read_log(line_of(entry("A", :started)).trim()).entries == [entry("A", :started)]
}

test "junk, or a zero before the last line, is damage" {
  line = line_of(entry("A", :started))
  expect read_log(line + each("junk\n", "junk\n{line}", "\u{0}\n{line}")) fails DamagedLine {
    line: 2,
  }
}

// Its lines are as short as the program's can be, which makes them the easiest to lose.
fn short_entries(events: [Event]) -> List<Entry> {
  id = "2027-01-06-8af208b34eb80cecc55c270d"
  events.map(event => Entry { account: "A", event, id, at: Moment.epoch() })
}

expect line_of(short_entries([:lost])[0]).size == shortest_line

// Damage to the last line alone looks just like a crash.
fn expect_only_the_last_lost(events: [Event], damaged: [u8]) {
  contents = read_log(damaged) catch _ { return }
  found = contents.entries.map(one => one.event)
  expect found == events or found == events[..events.size - 1]
}

test "a log with any stretch wiped is refused, or loses at most its last entry" (
  events: [Event; 4],
  from: u8,
) {
  log = short_entries(events).map(line_of).join("")
  filler: u8 = each(0, 0x1a, 0xff)
  var damaged = copy log.bytes
  for at in Int(from)..log.size {
    damaged[at] = filler
    expect_only_the_last_lost(events, damaged)
  }
}

test "a log whose line breaks have changed is refused, or loses at most its last entry" (
  events: [Event; 4],
  kept: u8,
  line_break: u8,
) {
  var damaged = copy short_entries(events).map(line_of).join("").bytes
  for edit byte in damaged[Int(kept)..] {
    if byte == '\n' { byte = line_break }
  }

  expect_only_the_last_lost(events, damaged)
}
