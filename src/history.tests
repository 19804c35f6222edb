pub fn entry(account: Code, event: Event) -> Entry {
  Entry { account, event, id: "id", at: Moment.from_ms(1_799_000_000_123) }
}

test "a notice is unconfirmed from its start until the relay answers" {
  var history = History.new()
  expect history.status("A") == :owed
  history.apply(entry("A", :started))
  expect history.status("A") == :unconfirmed("id")
  history.apply(entry("A", :refused))
  expect history.status("A") == :owed
  history.apply(entry("A", :accepted))
  expect history.status("A") == :sent("id")
}

test "no mail event changes what's known of a told account" (earlier: List<Event>) {
  var history = History.new()
  for event in earlier { history.apply(entry("A", event)) }
  history.apply(Entry { ..entry("A", each(:phoned, :posted)), id: "text" })
  later = each(Event.all.filter(event => event is not :untold))
  history.apply(entry("A", later))
  expect history.status("A") == :told(if later is :phoned | :posted { "id" } else { "text" })
}

// Each entry's id is its position.
fn status_after(events: [Event]) -> Status {
  var history = History.new()
  for at, event in events { history.apply(Entry { ..entry("A", event), id: "{at}" }) }

  history.status("A")
}

expect status_after([:phoned, :untold]) == :owed
expect status_after([:phoned, :untold, :started, :accepted]) == :sent("3")
expect status_after([:phoned, :posted, :untold, :phoned, :untold]) == :told("0")
expect status_after([:phoned, :posted, :phoned, :untold, :untold]) == :told("1")

test "a telling that's taken back leaves the account as it was" (earlier: List<Event>) {
  expect status_after(earlier + [each(Event.phoned, :posted), :untold]) == status_after(earlier)
}
