// Logs that are damaged, half-written or have lost entries.
import server/scenarios { CommandResult, read_file, run_command, write_file }
import ../main {
  one_call, write_inputs, ann, attempts_log, attempts_path, bo, cy, dropped_warning, files_on_disk,
  log_of, recipients, run_pending, run_send, run_settle, run_told, run_untell, send_command,
  sent_path, with_tool, write_attempts, write_sent, write_two_accounts,
}

with scenarios

test "logs that have lost their line breaks aren't taken for empty ones" {
  with_tool(() => {
    _ = run_send()
    is_zeroed = each(true, false)
    for path in [attempts_path, sent_path] {
      log = read_file(path) else panic("the run wrote it")
      damaged = if is_zeroed { "\u{0}".repeat(log.size) } else { log.replace("\n", "\r") }
      write_file(path, damaged)
    }

    rerun = run_send()
    expect recipients() == [ann, bo, cy]
    expect rerun == CommandResult {
      exit_code: 2,
      stderr: "notices: log/2027-01-06.attempts: line 1 is damaged\n",
    }
  })
}

test "zeros that run from one id to another don't hide the lines between" {
  with_tool(() => {
    _ = run_send()

    // The relay's answer about B200 was lost, so only its attempt stands in the way of a resend.
    sent = read_file(sent_path) else panic("the run wrote it")
    others = sent.lines().filter(line => not line.starts_with("B200")).map(line => "{line}\n")
    write_file(sent_path, others.join(""))
    attempts = read_file(attempts_path) else panic("the run wrote it")
    zeros = "\u{0}".repeat(attempts.size - 70)
    write_file(
      "log/2027-01-06.attempts",
      attempts.first_bytes(30) + zeros + attempts.last_bytes(40),
    )
    rerun = run_send()
    expect recipients() == [ann, bo, cy]
    expect rerun == CommandResult {
      exit_code: 2,
      stderr: "notices: log/2027-01-06.attempts: line 1 is damaged\n",
    }
  })
}

test "a telling that's typed back in without its id keeps the account from being mailed" {
  with_tool(() => {
    write_inputs(one_call.replace("A1", "B200"), "B200,bo@example.com,XYZ,100\n")
    write_file(attempts_path, "B200\tphoned\tunknown\t2027-01-07T08:15:00Z\n")
    expect run_send() == CommandResult {
      exit_code: 1,
      stdout: "2027-01-06: 0 sent, 0 sent earlier, 1 to look into\n",
      stderr: "notices: B200: told earlier, from files that said something else. It won't be mailed\n",
    }

    expect recipients().is_empty()
  })
}

test "a mistyped last line stays in the log, and stops the run" {
  with_tool(() => {
    write_two_accounts()
    write_attempts(["B2 started"])
    write_sent(["B2 accepted"])
    typed = "A1\tphoned\tunknown\t2027-01-07 08:15".replace("\t", each("\t", " "))
    write_file(attempts_path, attempts_log() + typed)
    files = files_on_disk()
    expect run_send() == CommandResult {
      exit_code: 2,
      stderr: "notices: log/2027-01-06.attempts: line 2 is damaged\n",
    }

    expect recipients().is_empty() and files_on_disk() == files
  })
}

test "a half-written last line is dropped with a warning, which changes no exit code" {
  with_tool(() => {
    write_two_accounts()
    write_attempts(["A1 started"])
    write_sent(["A1 accepted"])
    whole = attempts_log()
    write_file(attempts_path, "{whole}B2\tstarted\t2027-01-06-468")
    listed = run_pending()
    expect listed == CommandResult {
      exit_code: 1,
      stdout: """
        B2: not mailed
        NEWLY UNCOVERED SHORT STOCK
          XYZ: now -80 (short)

        Account B2 was assigned these options on trading day 2027-01-06.

        XYZ
          Assigned: XYZ 2027-01-15 50 call, 2 contracts of 100 shares
          Prior position: 120
          Shares delivered: 200
          Resulting position: -80 (short)

        2027-01-06: 1 mailed, 0 told, 1 pending

        """,
      stderr: dropped_warning(2),
    }

    expect attempts_log() == whole and run_pending() == CommandResult { ..listed, stderr: "" }

    write_file(attempts_path, "{whole}B2\tsta\u{0}\u{0}Z\n")
    expect run_send() == CommandResult {
      stdout: "B2: sent\n2027-01-06: 1 sent, 1 sent earlier\n",
      stderr: dropped_warning(2),
    }
  })
}

test "a dropped line is warned of even if the other log then stops the run" {
  with_tool(() => {
    write_two_accounts()
    write_attempts(["A1 started"])
    write_file(attempts_path, "{attempts_log()}B2\tsta")
    write_file(sent_path, "junk\n")
    expect run_send() == CommandResult {
      exit_code: 2,
      stderr: "{dropped_warning(2)}notices: log/2027-01-06.sent: line 1 is damaged\n",
    }
  })
}

test "a sent log without its attempts isn't taken for the whole story" {
  with_tool(() => {
    write_attempts(["B200 started the-id"])
    expect run_settle("B200", "found").exit_code == 0
    _ = run_send()

    write_file("moved/2027-01-06.sent", read_file(sent_path) else "")
    rerun = run_command(send_command().replace("--log log", "--log moved"))
    expect recipients() == [ann, cy]
    expect rerun == CommandResult {
      exit_code: 2,
      stderr: "notices: moved/2027-01-06.attempts: entries are missing, such as A100's\n",
    }
  })
}

test "an older copy of the log of attempts doesn't get an account mailed twice" {
  with_tool(() => {
    // The lines that were lost are A1's second attempt, and B2's, which is unconfirmed.
    kept: List<Text> = each(
      ["A1 started", "A1 refused"],
      ["A1 started", "A1 lost"],
      ["A1 started", "A1 found", "A1 lost"],
      ["A1 started", "A1 refused", "A1 phoned"],
    )
    write_two_accounts()
    write_attempts(kept)
    write_sent(["A1 accepted"])
    files = files_on_disk()
    refusal = CommandResult {
      exit_code: 2,
      stderr: "notices: log/2027-01-06.attempts: entries are missing, such as A1's\n",
    }

    expect run_send() == refusal and run_pending() == refusal and run_told("B2") == refusal
    expect run_untell("A1") == refusal and run_settle("A1", "found") == refusal
    expect recipients().is_empty() and files_on_disk() == files

    write_attempts(kept + ["A1 started", "B2 started"])
    expect run_send().exit_code == 1 and recipients().is_empty()
  })
}

test "pending, told and untell refuse the logs that send does" {
  with_tool(() => {
    (folder, sent, reason): (Text, Text, Text) = each(
      ("lgo", "", "lgo/2027-01-06.attempts: no such file or folder"),
      ("log", "junk\n", "log/2027-01-06.sent: line 1 is damaged"),
      (
        "log",
        log_of(["A100 accepted"]),
        "log/2027-01-06.attempts: entries are missing, such as A100's",
      ),
    )
    write_file(sent_path, sent)
    refusal = CommandResult { exit_code: 2, stderr: "notices: {reason}\n" }
    rest = "assignments.csv positions.csv --log {folder}"
    expect run_command("pending {rest}") == refusal
    expect run_command("untell 2027-01-06 B200 --log {folder}") == refusal
    expect run_command("told {rest} B200 --by post") == refusal and attempts_log() == ""
  })
}
