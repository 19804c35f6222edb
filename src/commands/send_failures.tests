// `send` with a relay, a disk or a machine that fails, and with two clerks at once.
import smtp
import system { FakeLog }
import tasks
import server/scenarios { set_peer, write_file }
import ../fakes { FakeLogs, FakeRelay }
import ../ids
import ../logs { Logs }
import ../mailing_loop
import ../relay { Relay }
import ../main {
  batch_of, sample_assignments, ann, bo, cy, recipients, run_send, run_settle, sample_positions,
  sent_log, with_tool, write_attempts,
}

test "a relay that's down stops the run, and the next one catches up" with scenarios {
  with_tool(() => {
    set_peer("smtp", :down)
    stopped = run_send()
    expect stopped.exit_code == 1 and sent_log().is_empty()
    expect stopped.stdout == "2027-01-06: 0 sent, 0 sent earlier, 1 to look into, 2 not reached\n"
    set_peer("smtp", :ok)
    expect run_send().exit_code == 0 and recipients() == [ann, bo, cy]
  })
}

test "a run that stops still tells the clerk what earlier runs did" with scenarios {
  with_tool(() => {
    write_attempts(["B200 started the-id"])
    write_file("positions.csv", sample_positions.replace("ann@", "ann "))
    _ = run_send()

    write_file("positions.csv", sample_positions)
    set_peer("smtp", :down)
    stopped = run_send()
    expect stopped.exit_code == 1 and recipients() == [cy]
    expect stopped.stdout == "2027-01-06: 0 sent, 1 sent earlier, 2 to look into\n"
    expect stopped.stderr.contains("B200: may have been sent by an earlier run")
  })
}

// Reruns the tool as a clerk would, and settles what it names by looking at the relay.
fn catch_up() {
  rerun = run_send()
  for (account, address) in [("A100", ann), ("B200", bo), ("C300", cy)] {
    copies = recipients().count(to => to == address)
    expect copies <= 1
    expect copies == 1 or not sent_log().has(account)
    if rerun.stderr.contains("{account}: may have been sent") {
      expect rerun.exit_code == 1
      expect run_settle(account, if copies == 1 { "found" } else { "lost" }).exit_code == 0
    } else {
      expect sent_log().has(account)
    }
  }

  expect run_send().exit_code == 0 and recipients() == [ann, bo, cy]
}

test "whatever fails, each account ends up with exactly one notice" with scenarios {
  set_time_limit(120s)
  with_tool(() => {
    troubled = simulate(run_send)
    if troubled.exit_code == 0 { expect recipients() == [ann, bo, cy] }
    catch_up()
  })
}

test "each account gets one notice if a sync fails, its entry can't be cut, and then the power fails"
    with scenarios {
  with_tool(() => {
    faults = "error(Disk.sync_yielding, 10, failed(other)), "
      + "error(Disk.truncate_and_reopen, 1, failed(other)), late_power_loss(after_failed_sync, 1)"
    expect simulate(replay: faults, run_send).stderr.contains("C300: sent, but the log")
    catch_up()
  })
}

test "each account gets one notice if two clerks run send at once" with scenarios {
  set_time_limit(120s)
  with_tool(() => {
    runs = simulate(only: [], () => tasks.map_index(2, _ => run_send()))
    expect runs.any(one => one.exit_code == 0)
    expect recipients() == [ann, bo, cy] and sent_log() == ["A100", "B200", "C300"]
  })
}

test "each account gets one notice if the relay loses its answers" with scenarios {
  with_tool(() => {
    set_peer("smtp", each(:drop, :stall, :slow(20m)))
    for _ in 0..2 { _ = run_send() }
    set_peer("smtp", :ok)
    catch_up()
  })
}

// What can go wrong with the first account's notice.
type Mishap =
  | bad_recipient
  | late_refusal
  | relay_down
  | no_answer
  | attempt_not_saved
  | refusal_not_saved
  | acceptance_not_saved

fn Mishap.arrange(self) {
  if self is :bad_recipient { Relay.offer.answer_next(:refused("550")) }
  if self is :relay_down { Relay.offer.answer_next(:unavailable("down")) }
  if self is :late_refusal | :refusal_not_saved { Relay.commit.answer_next(:refused("451")) }
  if self is :no_answer { Relay.commit.answer_next(:unknown("hung up")) }
  if self is :refusal_not_saved | :acceptance_not_saved { Logs.record.answer_next(:saved) }
  if self is :attempt_not_saved | :refusal_not_saved | :acceptance_not_saved {
    Logs.record.answer_next(:failed("full"))
  }
}

test "a refusal holds up one account, any other failure stops the run, and the clerk is told which"
    with Relay = FakeRelay {}, Logs = FakeLogs {}, Log = FakeLog.new() {
  batch = batch_of(sample_assignments, sample_positions)
  id = ids.of_notice(batch.notice_for("A100"))
  how_to_settle = "Look for message {id} at the relay, then use settle"
  (mishap, goes_on, warning): (Mishap, Bool, Text) = each(
    (:bad_recipient, true, "not sent: 550"),
    (:late_refusal, true, "not sent: 451"),
    (:relay_down, false, "not sent, because the relay can't be used: down"),
    (:no_answer, false, "may have been sent (hung up). {how_to_settle}"),
    (:attempt_not_saved, false, "not sent, and the log can't be written: full"),
    (:refusal_not_saved, false, "not sent, and the log can't be written: full"),
    (:acceptance_not_saved, false, "sent, but the log can't be written: full"),
  )
  mishap.arrange()
  progress =
    mailing_loop.send_all(batch, smtp.Address.parse("ops@broker.test") else panic("it's valid"))
  expect not progress.is_complete()
  expect Log.lines == ["notices: A100: {warning}"]
  expect Relay.offer.calls.size == if goes_on { 3 } else { 1 }
  expect progress.summary()
    == if goes_on {
      "2 sent, 0 sent earlier, 1 to look into"
    } else {
      "0 sent, 0 sent earlier, 1 to look into, 2 not reached"
    }
}
