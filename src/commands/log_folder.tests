// A day whose logs are in use by another run, or are not there at all.
import tasks
import server/scenarios { CommandResult, run_command, set_peer, write_file }
import ../main {
  ann, attempts_log, attempts_path, bo, cy, files_on_disk, log_of, recipients, run_pending,
  run_send, run_settle, run_told, run_untell, sent_path, with_tool, write_attempts,
  write_two_accounts,
}

with scenarios

test "pending, told and untell are refused while a notice is on its way" {
  with_tool(() => {
    set_peer("smtp", :slow(2s))
    (sending, others) = tasks.all(run_send, () => {
      expect scenarios.becomes_true(1m, () => attempts_log() != "")
      [run_pending(), run_told("C300"), run_untell("C300")]
    })

    refusal = CommandResult {
      exit_code: 2,
      stderr: "notices: another run is working on this trading day\n",
    }

    expect others == [refusal, refusal, refusal]
    expect sending.exit_code == 0 and recipients() == [ann, bo, cy]
  })
}

test "a mistyped date leaves no logs behind" {
  with_tool(() => {
    write_two_accounts()
    write_attempts(["A1 started", "B2 phoned"])
    files = files_on_disk()
    (command, reason) = each(
      ("settle 2027-01-16 A1 --as lost", "A1 has no unconfirmed notice for 2027-01-16"),
      ("untell 2027-01-16 B2", "B2 has no telling to take back for 2027-01-16"),
    )
    expect run_command("{command} --log log")
      == CommandResult { exit_code: 2, stderr: "notices: {reason}\n" }
    expect files_on_disk() == files
  })
}

type LogState = missing | empty | damaged | with_an_entry

test "whatever logs a day has, settle and untell give the right refusal, and start no new day" {
  with_tool(() => {
    (attempts, sent) = (each(LogState.all), each(LogState.all))
    for (path, state, entry) in [
      (attempts_path, attempts, "B2 started the-id"),
      (sent_path, sent, "B2 accepted the-id"),
    ] {
      contents: Text = match state {
        :missing => continue
        :empty => ""
        :damaged => "junk\n"
        :with_an_entry => log_of([entry])
      }

      write_file(path, contents)
    }

    files = files_on_disk()
    (refused, usual) = if each(true, false) {
      (run_settle("A1", "lost"), "A1 has no unconfirmed notice for 2027-01-06")
    } else {
      (run_untell("A1"), "A1 has no telling to take back for 2027-01-06")
    }

    reason = match (attempts, sent) {
      (:damaged, _) => "log/2027-01-06.attempts: line 1 is damaged"
      (_, :damaged) => "log/2027-01-06.sent: line 1 is damaged"
      (:missing | :empty, :with_an_entry) =>
        "log/2027-01-06.attempts: entries are missing, such as B2's"
      else => usual
    }

    expect refused == CommandResult { exit_code: 2, stderr: "notices: {reason}\n" }

    // A day that has just one log is given the other, as by any command.
    if (attempts is :missing) == (sent is :missing) { expect files_on_disk() == files }
  })
}

test "a mistyped folder isn't taken for a day with no logs" {
  with_tool(() => {
    command = each("settle 2027-01-06 A1 --as lost", "untell 2027-01-06 A1")
    (folder, reason) =
      each(("lgo", "no such file or folder"), ("positions.csv", "it isn't a folder"))
    expect run_command("{command} --log {folder}")
      == CommandResult { exit_code: 2, stderr: "notices: {folder}/2027-01-06.attempts: {reason}\n" }
  })
}
