fn entry(account: Code, event: Event) -> Entry {
  Entry { account, event, notice_id: "id", at: Moment.from_ms(1_799_000_000_123) }
}

test "a notice is unconfirmed from its start until the relay answers" {
  var history = History.new()
  expect history.status("A") == :owed
  history.apply(entry("A", :started))
  expect history.status("A") == :unconfirmed("id")
  history.apply(entry("A", :refused))
  expect history.status("A") == :owed
  history.apply(entry("A", :accepted))
  expect history.status("A") == :sent("id")
}

test "no mail event changes what's known of a told account" (earlier: List<Event>) {
  var history = History.new()
  for event in earlier { history.apply(entry("A", event)) }
  history.apply(Entry { ..entry("A", each(:phoned, :posted)), notice_id: "text" })
  later = each(Event.all.filter(event => event is not :untold))
  history.apply(entry("A", later))
  expect history.status("A") == :told(if later is :phoned | :posted { "id" } else { "text" })
}

// Each entry's id is its position.
fn status_after(events: [Event]) -> Status {
  var history = History.new()
  for at, event in events {
    history.apply(Entry { ..entry("A", event), notice_id: "{at}" })
  }

  history.status("A")
}

expect status_after([:phoned, :untold]) == :owed
expect status_after([:phoned, :untold, :started, :accepted]) == :sent("3")
expect status_after([:phoned, :posted, :untold, :phoned, :untold]) == :told("0")
expect status_after([:phoned, :posted, :phoned, :untold, :untold]) == :told("1")

test "a telling that's taken back leaves the account as it was" (earlier: List<Event>) {
  expect status_after(earlier + [each(Event.phoned, :posted), :untold]) == status_after(earlier)
}

test "a log reads back as it was written" (events: List<Event>) {
  account: Code = each("A", "1 2,\"3")
  entries = events.map(event => entry(account, event))
  log = entries.map(one => one.line()).join("")
  expect read_log(log) == Contents { entries, size: log.size }
  expect read_log(log.replace("\n", "\r\n")).entries == entries
}

test "a last line that a crash cut short is left out" {
  (first, second) = (entry("A", :started), entry("A12", :started).line())
  torn = second.first_bytes(each(0..second.size - 1))
  expect read_log(first.line() + torn) == Contents { entries: [first], size: first.line().size }
}

test "so is one that has zeros in it" {
  first = entry("A", :started)
  expect read_log(first.line() + "\u{0}\u{0}Z\n").entries == [first]
}

test "a whole last line counts without its line break" {
  expect read_log(entry("A", :started).line().trim()).entries == [entry("A", :started)]
}

test "other damage is refused" {
  line = entry("A", :started).line()
  expect read_log(line + each("junk\n", "junk\n{line}", "\u{0}\n{line}")) fails DamagedLine {
    line: 2,
  }
}

// Its lines are as short as the program's can be, which makes them the easiest to lose.
fn short_entries(events: [Event]) -> List<Entry> {
  notice_id = "2027-01-06-8af208b34eb80cecc55c270d"
  events.map(event => Entry { account: "A", event, notice_id, at: Moment.epoch() })
}

expect short_entries([:lost])[0].line().size == shortest_line

// Damage to the last line alone looks just like a crash.
fn expect_only_the_last_lost(events: [Event], damaged: [u8]) {
  contents = read_log(damaged) catch _ { return }
  found = contents.entries.map(one => one.event)
  expect found == events or found == events[..events.size - 1]
}

test "a log with any stretch wiped is refused, or loses at most its last entry" (
  events: [Event; 4],
  from: u8,
) {
  log = short_entries(events).map(one => one.line()).join("")
  filler: u8 = each(0, 0x1a, 0xff)
  var damaged = copy log.bytes
  for at in Int(from)..log.size {
    damaged[at] = filler
    expect_only_the_last_lost(events, damaged)
  }
}

test "so is one whose line breaks have changed" (events: [Event; 4], kept: u8, line_break: u8) {
  var damaged = copy short_entries(events).map(one => one.line()).join("").bytes
  for edit byte in damaged[Int(kept)..] {
    if byte == '\n' { byte = line_break }
  }

  expect_only_the_last_lost(events, damaged)
}
