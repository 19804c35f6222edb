import ./mailing

fn entry(account: Code, event: Event) -> Entry {
  Entry { account, event, notice_id: "id", at: Moment.from_ms(1_799_000_000_123) }
}

test "a notice is unconfirmed from its start until the relay answers" {
  var history = History.new()
  expect history.status("A") == :owed
  history.apply(entry("A", :started))
  expect history.status("A") == :unconfirmed("id")
  history.apply(entry("A", :refused))
  expect history.status("A") == :owed
  history.apply(entry("A", :accepted))
  expect history.status("A") == :sent("id")
}

test "no mail event changes what's known of a told account" (earlier: List<Event>) {
  var history = History.new()
  for event in earlier { history.apply(entry("A", event)) }
  history.apply(Entry { ..entry("A", each(:phoned, :posted)), notice_id: "text" })
  later = each(Event.all.filter(event => event is not :untold))
  history.apply(entry("A", later))
  expect history.status("A") == :told(if later is :phoned | :posted { "id" } else { "text" })
}

// Each entry's id is its position.
fn status_after(events: [Event]) -> Status {
  var history = History.new()
  for at, event in events {
    history.apply(Entry { ..entry("A", event), notice_id: "{at}" })
  }

  history.status("A")
}

expect status_after([:phoned, :untold]) == :owed
expect status_after([:phoned, :untold, :started, :accepted]) == :sent("3")
expect status_after([:phoned, :posted, :untold, :phoned, :untold]) == :told("0")
expect status_after([:phoned, :posted, :phoned, :untold, :untold]) == :told("1")

test "a telling that's taken back leaves the account as it was" (earlier: List<Event>) {
  expect status_after(earlier + [each(Event.phoned, :posted), :untold]) == status_after(earlier)
}

test "a log reads back as it was written" (events: List<Event>) {
  account: Code = each("A", "1 2,\"3")
  entries = events.map(event => entry(account, event))
  log = entries.map(one => one.line()).join("")
  expect read_log(log) == Contents { entries, size: log.size }
  expect read_log(log.replace("\n", "\r\n")).entries == entries
}

type Day = Int where 0 <= it <= 2_900_000  // Days since 1970, up to nearly the year 10,000.
type Micros = Int where 0 <= it < 86_400_000_000

// What a line of the program's own is made from.
data Written { event: Event, day: Day, time: Micros, text: Text }

fn Written.line(self, account: Code) -> Text {
  at = Moment.epoch() + 24h * @day + 1us * @time
  Entry { account, event: @event, notice_id: mailing.text_id(time.date(at), @text), at }.line()
}

fn expect_every_start_to_be_left_out(line: Str) {
  first = entry("A", :started)
  for size in 0..line.size - 1 {
    expect read_log(concat([first.line(), line.bytes[..size]]))
      == Contents { entries: [first], size: first.line().size }
  }
}

test "a last line that a crash cut short is left out" (written: Written) {
  expect_every_start_to_be_left_out(written.line(each("A12", "1 2,\"3  ~")))
}

test "so it is on any day of the year" {
  for day in 21_184..21_550 {  // This is 2028, a leap year.
    expect_every_start_to_be_left_out(Written { event: :started, day, time: 0, text: "" }.line("A"))
  }
}

// `settle` and `untell` copy the id of an earlier entry, which the clerk may have typed.
test "and whatever id was copied into it" {
  notice_id: Text = each("unknown", "", "Zoë's call", "x".repeat(shortest_line - 1))
  expect_every_start_to_be_left_out(
    Entry { ..entry("A", each(:found, :lost, :untold)), notice_id }.line()
  )
}

fn expect_damage(last_line: [u8]) {
  expect read_log(concat([entry("A", :started).line(), last_line])) fails DamagedLine { line: 2 }
}

test "a last line with a byte that the program never writes there isn't taken for half-written" (
  written: Written,
  slip: u8,
) {
  line = written.line("A12")
  [_, event, id, _] = line.split('\t').list() else panic("it has four fields")
  id_start = 4 + event.size + 1
  for at in 0..line.size - 2 {
    could_be_written = if slip is 0 | '\t' | '\n' {
      true
    } else if at <= 3 {
      slip is ' '..='~' and slip is not 'a'..='z' and (at > 0 or slip != ' ')
    } else if at < id_start {
      slip is 'a'..='z'
    } else if at <= id_start + id.size {
      written.event is :found | :lost | :untold or slip is '0'..='9' | 'a'..='f' | '-'
    } else {
      slip is '0'..='9' | '-' | 'T' | ':' | '.' | 'Z'
    }

    if could_be_written { continue }
    var typed = copy line.bytes[..line.size - 2]
    typed[at] = slip
    for size in [at + 1, typed.size] {
      // A slip may end the time in a way that reads, as a small z does. That line counts.
      if read_entry(typed[..size]) is none { expect_damage(typed[..size]) }
    }
  }
}

test "half a character is only taken for a cut in an id that's copied" {
  expect_damage(concat([each("ZO", "A1\tphoned\t2027-01-06-8af208b34eb80cecc55c270d"), [0xc2]]))
}

test "a last line with a field that the program never writes is damaged" {
  id = "2027-01-06-8af208b34eb80cecc55c270d"
  expect_damage(
    each(
      "A1 \tphoned",
      "\tphoned",
      "A1\tcalled",
      "A1\tphone\t",
      "A1\t\t",
      "A1\tphoned\tunknown",
      "A1\tposted\tunknown\t2027-01-07T08:15:00",
      "A1\tstarted\t2027-01-06\t",
      "A1\tstarted\t2027-02-3",
      "A1\tstarted\t{id}0",
      "A1\tlost\t{"x".repeat(shortest_line)}",
      "A1\tlost\t{id}\t2027-13",
      "A1\tlost\t{id}\t2027-04-31",
      "A1\tlost\t{id}\t2027-01-07T8:15",
      "A1\tlost\t{id}\t2027-01-07T08:15Z",
      "A1\tlost\t{id}\t2027-01-07T25:00:00.000Z",
      "A1\tlost\t{id}\t2027-01-07T08:15:00.1234567",
      "A1\tlost\t{id}\t2027-01-07T08:15:00.123Z\tby Jo",
    )
  )
}

test "so is the start of a line if it has a line break, or is as long as two" {
  expect_damage(each("A1\tpho\n", "A".repeat(2 * shortest_line), "\u{0}".repeat(2 * shortest_line)))
}

test "a last line that has zeros in it is left out" {
  first = entry("A", :started)
  expect read_log(first.line() + "\u{0}\u{0}Z\n").entries == [first]
}

test "a whole last line counts without its line break" {
  expect read_log(entry("A", :started).line().trim()).entries == [entry("A", :started)]
}

test "other damage is refused" {
  line = entry("A", :started).line()
  expect read_log(line + each("junk\n", "junk\n{line}", "\u{0}\n{line}")) fails DamagedLine {
    line: 2,
  }
}

// Its lines are as short as the program's can be, which makes them the easiest to lose.
fn short_entries(events: [Event]) -> List<Entry> {
  notice_id = "2027-01-06-8af208b34eb80cecc55c270d"
  events.map(event => Entry { account: "A", event, notice_id, at: Moment.epoch() })
}

expect short_entries([:lost])[0].line().size == shortest_line

// Damage to the last line alone looks just like a crash.
fn expect_only_the_last_lost(events: [Event], damaged: [u8]) {
  contents = read_log(damaged) catch _ { return }
  found = contents.entries.map(one => one.event)
  expect found == events or found == events[..events.size - 1]
}

test "a log with any stretch wiped is refused, or loses at most its last entry" (
  events: [Event; 4],
  from: u8,
) {
  log = short_entries(events).map(one => one.line()).join("")
  filler: u8 = each(0, 0x1a, 0xff)
  var damaged = copy log.bytes
  for at in Int(from)..log.size {
    damaged[at] = filler
    expect_only_the_last_lost(events, damaged)
  }
}

test "so is one whose line breaks have changed" (events: [Event; 4], kept: u8, line_break: u8) {
  var damaged = copy short_entries(events).map(one => one.line()).join("").bytes
  for edit byte in damaged[Int(kept)..] {
    if byte == '\n' { byte = line_break }
  }

  expect_only_the_last_lost(events, damaged)
}
