import time
import ./fakes { FakeLogs, FakeRelay }
import ./inputs { Position }
import ./stock { Assignment, Code, Series }

with Relay = FakeRelay {}, Logs = FakeLogs {}

fn deliver_to(account: Code, contracts: stock.Count = 1) -> Outcome {
  date = time.Date { year: 2027, month: 1, day: 6 }
  series = Series { symbol: "XYZ", expiry: date, right: :call, strike: 50 }
  assignments = [Assignment { series, contracts, contract_size: 100 }]
  ready = notice.prepare(date, account, assignments, [
    Position { email: "a@x.test", holding: none },
  ]) catch _ {
    panic("it's complete")
  }

  deliver(ready, smtp.Address.parse("ops@broker.test") else panic("it's valid"), has_stopped: false)
}

test "the relay's acceptance always comes before the sent log records it" {
  Relay.commit.answer_next(each(:accepted, :refused("554"), :unknown("hung up"), :malformed))
  for account in ["A", "B", "A"] { _ = deliver_to(account) }
  expect Logs.record("B", :accepted) returned :saved
  expect before Logs.record(account, event, _) {
    event is not :accepted or Relay.commit(account) returned :accepted
  }
}

test "a sent notice isn't sent again, even if it has changed" {
  expect deliver_to("A") == :sent
  expect deliver_to("A") == :sent_earlier
  expect deliver_to("A", contracts: 2) == :changed_since_sent
  expect Relay.offer.calls.size == 1
}

test "an account that has been told is never offered to the relay" {
  expect Logs.record("A", each(:phoned, :posted), "another text") == :saved
  expect deliver_to("A") == :changed_since_told
  expect Relay.offer never called
}

test "a refused notice is sent by the next run" {
  if each(true, false) {
    Relay.offer.answer_next(:refused("450"))
  } else {
    Relay.commit.answer_next(:refused("450"))
  }

  expect deliver_to("A") == :refused("450")
  expect deliver_to("A") == :sent
}

test "a notice that couldn't reach the relay is sent by the next run" {
  Relay.offer.answer_next(:unavailable("down"))
  expect deliver_to("A") == :relay_unavailable("down")
  expect deliver_to("A") == :sent
}

test "a notice that got no answer is held" {
  Relay.commit.answer_next(each(:unknown("hung up"), :timed_out, :canceled, :malformed))
  :unconfirmed(id, _) = deliver_to("A") else panic("it got no answer")
  expect deliver_to("A") == :unconfirmed_earlier(id)
  expect Relay.commit.calls.size == 1
}

// The logs keep these ids. If they changed, a rerun after an upgrade would report every notice.
test "a notice's id is its day and a hash of its address and its text" {
  expect deliver_to("A") == :sent
  expect Logs.status("A") == :sent("2027-01-06-8af208b34eb80cecc55c270d")
}

test "a notice doesn't go if its attempt can't be logged" {
  Logs.record.answer_next(:failed("full"))
  expect deliver_to("A") == :log_failed("full")
  expect Relay.commit never called
}

test "whatever fails, each account gets one notice at most" {
  simulate(() => for _ in 0..3 { _ = deliver_to("A") })
  _ = deliver_to("A")
  expect Relay.delivered <= 1
  expect before Logs.record(account, event, _) {
    event is not :accepted or Relay.commit(account) returned :accepted
  }
}
