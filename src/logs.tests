import system { FakeDisk }

with Fs, Disk, FileInfo, FileControl = FakeDisk.new()

const date = time.Date { year: 2027, month: 1, day: 6 }

fn record_in_new_run(account: Code, event: Event) {
  io.make_folders("log")
  with Logs = open("log", date) { expect Logs.record(account, event, "id") == :saved }
}

fn status_in_new_run(account: Code, day: time.Date = date) -> Status {
  with Logs = open("log", day) { Logs.status(account) }
}

test "what's recorded survives a power cut, and belongs to one day" {
  record_in_new_run("A", :started)
  record_in_new_run("A", :accepted)
  record_in_new_run("B", :started)
  Disk.restart(each(0..4))
  expect status_in_new_run("A") == :sent("id")
  expect status_in_new_run("B") == :unconfirmed("id")
  expect status_in_new_run("A", time.Date { ..date, day: 7 }) == :owed
  expect io.read_text("log/2027-01-06.sent").lines().map(line => line.cut('\t').0) == ["A"]
}

fn events_in(path: Path) -> List<Text> {
  io.read_text(path).lines().map(line => copy line.split('\t').get(1) else "")
}

test "an entry counts at once, and only an acceptance goes in the sent log" {
  (event, status): (Event, Status) = each(
    (:started, :unconfirmed("second")),
    (:accepted, :sent("second")),
    (:found, :sent("second")),
    (:refused, :owed),
    (:lost, :owed),
    (:phoned, :told("second")),
    (:posted, :told("second")),
    (:untold, :unconfirmed("id")),
  )
  record_in_new_run("A", :started)
  with Logs = open("log", date) {
    expect Logs.record("A", event, "second") == :saved
    expect (Logs.status("A"), Logs.status("B")) == (status, :owed)
  }

  expect status_in_new_run("A") == status
  (sent, attempts) = (events_in("log/2027-01-06.sent"), events_in("log/2027-01-06.attempts"))
  if event is :accepted {
    expect sent == ["accepted"] and attempts == ["started"]
  } else {
    expect sent.is_empty() and attempts == ["started", event.name]
  }
}

test "a telling counts ahead of an earlier acceptance, though that's in the other log" {
  for event in [Event.started, :accepted, :phoned] { record_in_new_run("A", event) }
  Disk.restart(each(0..4))
  expect status_in_new_run("A") == :told("id")
}

test "once a telling is taken back, an acceptance counts, whether it came before or after" {
  events: List<Event> =
    each([:started, :accepted, :phoned, :untold], [:phoned, :untold, :started, :accepted])
  for event in events { record_in_new_run("A", event) }
  Disk.restart(each(0..4))
  expect status_in_new_run("A") == :sent("id")
}

test "an entry that the disk refuses doesn't count" {
  record_in_new_run("A", :started)
  with Logs = open("log", date) {
    Fs.failing_changes = [each(0, 1)]
    expect Logs.record("A", :lost, "id") is :failed(_)
    expect Logs.status("A") == :unconfirmed("id")
  }

  expect status_in_new_run("A") == :unconfirmed("id")
}

test "whatever failed in an earlier run, what a later one reads or saves survives a power cut" {
  record_in_new_run("A", :started)
  with Logs = open("log", date) {
    Fs.failing_changes = [each(0..4), each(0..4)]
    _ = Logs.record("A", each(Event.all), "id")
    Fs.failing_changes = []
  }

  Fs.lose_added_bytes()
  seen = status_in_new_run("A")
  record_in_new_run("B", :started)
  Disk.restart(each(0..4))
  expect (status_in_new_run("A"), status_in_new_run("B")) == (seen, :unconfirmed("id"))
}

test "an entry can follow an unfinished line" {
  for account in ["A", "C"] { record_in_new_run(account, :started) }
  record_in_new_run("A", :accepted)
  whole = io.read_text("log/2027-01-06.sent")
  io.save("log/2027-01-06.sent", each("{whole}B\tacc", "{whole.trim()}"))
  record_in_new_run("C", :accepted)
  expect (status_in_new_run("A"), status_in_new_run("C")) == (:sent("id"), :sent("id"))
  expect status_in_new_run("B") == :owed
}

test "a missing folder, a damaged log and a second run are refused" {
  expect open("log", date) fails CannotOpen {
    message: "log/2027-01-06.attempts: no such file or folder",
  }

  io.make_folders("log")
  with Logs = open("log", date) {
    expect Logs.status("A") == :owed
    asked_at = Clock.monotonic()
    expect open("log", date) fails CannotOpen {
      message: "another run is working on this trading day",
    }

    expect Clock.monotonic() - asked_at < 1s
  }

  io.save("log/2027-01-06.sent", "junk\n")
  expect open("log", date) fails CannotOpen { message: "log/2027-01-06.sent: line 1 is damaged" }
}

test "whatever end of either log is lost, no notice before the last logged one is owed again" (
  answers: [Bool; 4],
) {
  accounts: List<Code> = ["A", "B", "C", "D", "E"]
  for at, account in accounts {
    record_in_new_run(account, :started)
    if answers.get(at) else true { record_in_new_run(account, :accepted) }
  }

  path = if each(true, false) { attempts_path("log", date) } else { sent_path("log", date) }
  lines = io.read_text(path).lines().map(line => "{line}\n")
  io.save(path, lines.first_items(each(0..5)).join(""))
  files = open("log", date) catch _ { return }
  expect accounts.all(account => files.history.status(account) is not :owed)
}

test "a telling doesn't stand in for the lost attempt of an account that was mailed after all" {
  for event in [Event.phoned, :untold, :started, :accepted] { record_in_new_run("A", event) }
  record_in_new_run("B", :started)
  lines = io.read_text(attempts_path("log", date)).lines().map(line => "{line}\n")
  io.save(attempts_path("log", date), lines.first_items(each(1, 2)).join(""))
  expect open("log", date) fails CannotOpen {
    message: "log/2027-01-06.attempts: entries are missing, such as A's",
  }
}

fn write_log(path: Path, entries: [(Code, Event)]) {
  lines = entries.map(((account, event)) => log_format.line_of(history.entry(account, event)))
  io.make_folders("log")
  io.save(path, lines.join(""))
}

test "of several accounts whose entries are missing, one with no attempt at all is named first" {
  write_log(attempts_path("log", date), [("A", :refused), ("B", :lost)])
  (accepted, named): (List<Code>, Text) = each((["B", "A"], "A"), (["A", "D", "C"], "D"))
  write_log(sent_path("log", date), accepted.map(account => (account, Event.accepted)))
  expect open("log", date) fails CannotOpen {
    message: "log/2027-01-06.attempts: entries are missing, such as {named}'s",
  }
}

test "any entry about mail that's typed into the sent log needs an attempt, and a telling doesn't" {
  event = each(Event.all)
  write_log(sent_path("log", date), [("A", event)])
  if event is :phoned | :posted | :untold {
    _ = open("log", date)
  } else {
    expect open("log", date) fails CannotOpen { .. }
  }
}

// How an attempt ends, and whether its notice is then owed again.
table Ending          | events: [Event]              | is_owed: Bool {
  accepted            | [:accepted]                  | false
  refused             | [:refused]                   | true
  unanswered          | []                           | false
  found               | [:found]                     | false
  lost                | [:lost]                      | true
  found_after_all     | [:lost, :found]              | false
  lost_after_all      | [:found, :lost]              | true
  refused_and_mistold | [:refused, :phoned, :untold] | true
}

type Name = a | b | c

test "an older log of attempts is refused exactly if it has an accepted notice as still owed" (
  attempts: [(Name, Ending); 6],
) {
  var owed: Set<Name> = Set.of(Name.all), accepted = List<Name>()

  // The log as it was after each step, and whose notices were owed then.
  var copies: List<(Text, Set<Name>)> = [("", owed)]
  for (name, ending) in attempts {
    if not owed.has(name) { continue }
    account = stock.read_code(name.name) else panic("it's a letter")
    record_in_new_run(account, :started)
    _ = owed.swap_remove(name)
    copies.push((io.read_text(attempts_path("log", date)), owed))

    for event in ending.events { record_in_new_run(account, event) }
    if ending.is_owed { owed.add(name) }
    if ending is :accepted { accepted.push(name) }
    copies.push((io.read_text(attempts_path("log", date)), owed))
  }

  for (log, owed_then) in copies {
    io.save(attempts_path("log", date), log)
    if accepted.any(name => owed_then.has(name)) {
      expect open("log", date) fails CannotOpen { .. }
    } else {
      _ = open("log", date)
    }
  }
}
