// Unconfirmed notices, and settling or correcting what became of them.
import tasks
import server/scenarios {
  CommandResult, read_file, read_file_bytes, run_command, set_peer, write_file,
}
import ../log_format
import ../main {
  one_call, write_inputs, ann, attempts_log, attempts_path, bo, cy, dropped_warning, files_on_disk,
  pending_headings, recipients, run_pending, run_send, run_settle, run_told, sample_positions,
  sent_log, sent_path, with_tool, write_attempts, write_sent, write_two_accounts,
}

with scenarios

fn unconfirmed_warning(account: Str, id: Str) -> Text {
  "notices: {account}: may have been sent by an earlier run. "
    + "Look for message {id} at the relay, then use settle\n"
}

test "an unconfirmed notice is held until the clerk settles it" {
  with_tool(() => {
    write_attempts(["B200 started the-id"])
    expect run_send() == CommandResult {
      exit_code: 1,
      stdout: "A100: sent\nC300: sent\n2027-01-06: 2 sent, 0 sent earlier, 1 to look into\n",
      stderr: unconfirmed_warning("B200", "the-id"),
    }

    (finding, copies) = each(("lost", 1), ("found", 0))
    expect run_settle("b200", finding) == CommandResult { stdout: "B200: settled as {finding}\n" }
    _ = run_send()
    expect recipients() == if finding == "lost" { [ann, bo, cy] } else { [ann, cy] }
    expect sent_log().count(account => account == "B200") == copies
  })
}

test "an unconfirmed notice is still named if its account's rows have since gone bad" {
  with_tool(() => {
    write_attempts(["B200 started the-id"])
    write_file("positions.csv", sample_positions.replace("bo@", "bo "))
    expect run_send() == CommandResult {
      exit_code: 1,
      stdout: "A100: sent\nC300: sent\n2027-01-06: 2 sent, 0 sent earlier, 1 to look into\n",
      stderr: unconfirmed_warning("B200", "the-id"),
    }
  })
}

test "settling one notice leaves the day's other troubles as they were" {
  with_tool(() => {
    write_inputs(
      ["A1", "B2", "C3", "D4"].map(account => one_call.replace("A1", account)).join(""),
      """
        A1,a1@example.com,XYZ,150
        B2,bo@example.com,XYZ,150
        C3,,XYZ,150
        D4,d4@example.com,XYZ,150
        G9,g9@example.com,XYZ,150
        G10,g10@example.com,XYZ,150
        H5,h5@example.com,XYZ,150

        """,
    )
    write_attempts([
      "A1 started 2027-01-06-42cb72c3d53f7076c6a163c6",
      "B2 started 2027-01-06-9cfe54c3072b8b3968982736",
      "G9 started 2027-01-06-3bf6bd6d8c7cbdc3c65e047f",
      "H5 started 2027-01-06-56314fd7e5a61a3bee840544",
      "H5 refused 2027-01-06-56314fd7e5a61a3bee840544",
      "G10 started 2027-01-06-1decfba502803beef1208c67",
      "C3 started 2027-01-06-8888f9eab1f307690901a969",
      "D4 started 2027-01-06-d7e9a89121aa11fa7f4a0ddf",
    ])
    write_sent([
      "A1 accepted 2027-01-06-42cb72c3d53f7076c6a163c6",
      "B2 accepted 2027-01-06-9cfe54c3072b8b3968982736",
      "G9 accepted 2027-01-06-3bf6bd6d8c7cbdc3c65e047f",
    ])
    changed = "sent earlier, from files that said something else. It won't be resent\n"
    expect run_send() == CommandResult {
      exit_code: 1,
      stdout: "2027-01-06: 0 sent, 1 sent earlier, 5 to look into\n",
      stderr: "notices: B2: {changed}"
        + unconfirmed_warning("C3", "2027-01-06-8888f9eab1f307690901a969")
        + unconfirmed_warning("D4", "2027-01-06-d7e9a89121aa11fa7f4a0ddf")
        + "notices: G9: {changed}"
        + unconfirmed_warning("G10", "2027-01-06-1decfba502803beef1208c67"),
    }

    expect run_settle("d4", "found") == CommandResult { stdout: "D4: settled as found\n" }
    expect run_pending() == CommandResult {
      exit_code: 1,
      stdout: """
        B2: heard something else
        Account B2 was assigned these options on trading day 2027-01-06.

        XYZ
          Assigned: XYZ 2027-01-15 50 call, 1 contract of 100 shares
          Prior position: 150
          Shares delivered: 100
          Resulting position: 50

        C3: may have been mailed
        Account C3 was assigned these options on trading day 2027-01-06.

        XYZ
          Assigned: XYZ 2027-01-15 50 call, 1 contract of 100 shares
          Prior position: 150
          Shares delivered: 100
          Resulting position: 50

        G10: may have been mailed
        Account G10 has no assignments on trading day 2027-01-06.

        G9: heard something else
        Account G9 has no assignments on trading day 2027-01-06.

        2027-01-06: 2 mailed, 0 told, 4 pending

        """,
    }

    expect run_command("settle 2027-01-06 C3 --as lost --log lgo") == CommandResult {
      exit_code: 2,
      stderr: "notices: lgo/2027-01-06.attempts: no such file or folder\n",
    }
  })
}

test "a wrong finding can be corrected, either way" {
  with_tool(() => {
    write_two_accounts()
    (a1, b2) = ("2027-01-06-5d074b23e05eaf128976d8f7", "2027-01-06-468ca9d986c89654767a943d")
    write_attempts(["A1 started {a1}", "B2 started {b2}", "A1 found {a1}", "B2 lost {b2}"])
    earlier = attempts_log()
    expect run_settle("A1", "lost") == CommandResult { stdout: "A1: settled as lost\n" }
    expect run_settle("b2", "found") == CommandResult { stdout: "B2: settled as found\n" }
    expect run_pending() == CommandResult {
      exit_code: 1,
      stdout: """
        A1: not mailed
        Account A1 was assigned these options on trading day 2027-01-06.

        XYZ
          Assigned: XYZ 2027-01-15 50 call, 1 contract of 100 shares
          Prior position: 150
          Shares delivered: 100
          Resulting position: 50

        2027-01-06: 1 mailed, 0 told, 1 pending

        """,
    }

    expect attempts_log().starts_with(earlier) and attempts_log().lines().size == 6
    expect sent_log().is_empty()
    expect run_send().exit_code == 0 and recipients() == [ann]
  })
}

test "settling can't bring about a second copy of a sent notice" {
  with_tool(() => {
    _ = run_send()
    expect run_settle("A100", "lost") == CommandResult {
      exit_code: 2,
      stderr: "notices: A100 has no unconfirmed notice for 2027-01-06\n",
    }

    expect run_send().exit_code == 0 and recipients() == [ann, bo, cy]
  })
}

test "telling an unconfirmed account leaves nothing to settle" {
  with_tool(() => {
    write_attempts(["B200 started the-id"])
    expect run_told("B200").exit_code == 0
    expect run_settle("B200", each("lost", "found")) == CommandResult {
      exit_code: 2,
      stderr: "notices: B200 has no unconfirmed notice for 2027-01-06\n",
    }

    expect run_send().exit_code == 0 and recipients() == [ann, cy]
  })
}

test "settle refuses the same finding again, a told account, and an attempt that the relay answered" {
  with_tool(() => {
    retried: List<Text> = ["A1 started", "A1 found", "A1 lost", "A1 started"]
    (attempts, sent, findings): (List<Text>, List<Text>, List<Text>) = each(
      (["A1 started", "A1 found"], [], ["found"]),
      (["A1 started", "A1 lost"], [], ["lost"]),
      (["A1 started", "A1 found", "A1 phoned"], [], ["found", "lost"]),
      (["A1 started", "A1 lost", "A1 posted"], [], ["found", "lost"]),
      (retried + ["A1 refused"], [], ["found", "lost"]),
      (retried, ["A1 accepted"], ["found", "lost"]),
      (["A1 started", "A1 found"], ["A1 accepted"], ["found", "lost"]),
    )
    write_two_accounts()
    write_attempts(attempts)
    write_sent(sent)
    files = files_on_disk()
    for finding in findings {
      expect run_settle("A1", finding) == CommandResult {
        exit_code: 2,
        stderr: "notices: A1 has no unconfirmed notice for 2027-01-06\n",
      }
    }

    expect files_on_disk() == files
  })
}

test "a notice that's on its way can't be settled" {
  with_tool(() => {
    set_peer("smtp", :slow(2s))
    (sending, settling) = tasks.all(run_send, () => {
      expect scenarios.becomes_true(1m, () => attempts_log() != "")
      expect sent_log().is_empty()
      run_settle("A100", "lost")
    })

    expect settling == CommandResult {
      exit_code: 2,
      stderr: "notices: another run is working on this trading day\n",
    }

    expect sending.exit_code == 0 and recipients() == [ann, bo, cy]
  })
}

test "whatever fails while a notice is settled, it isn't sent twice" {
  set_time_limit(120s)
  with_tool(() => {
    _ = run_send()

    // This is what a crash leaves, just after the relay has taken the last notice.
    lines = (read_file(sent_path) else "").lines().map(line => "{line}\n")
    write_file(sent_path, lines[..2].join(""))
    settled = simulate(() => run_settle("C300", "found"))
    log = read_file_bytes(attempts_path) else panic("the run wrote it")
    warning = if log_format.read_log(log).size < log.size { dropped_warning(4) } else { "" }
    rerun = run_send()
    expect recipients() == [ann, bo, cy] and sent_log() == ["A100", "B200"]
    if settled.exit_code == 0 { expect rerun.exit_code == 0 }
    if rerun.exit_code != 0 {
      expect rerun.stderr.starts_with("{warning}notices: C300: may have been sent")
    }
  })
}

test "whatever fails, an account is mailed exactly if its finding was corrected to lost" {
  set_time_limit(120s)
  with_tool(() => {
    write_two_accounts()
    write_attempts(["A1 started", "A1 found", "B2 started"])
    write_sent(["B2 accepted"])
    correction = simulate(() => run_settle("A1", "lost"))
    if correction.exit_code == 0 { scenarios.power_loss() }
    is_pending = pending_headings().has("A1: not mailed")
    if correction.exit_code == 0 { expect is_pending }
    scenarios.power_loss()
    expect run_send().exit_code == 0 and recipients().count(to => to == ann) == Int(is_pending)
  })
}

test "if one clerk corrects a finding to found while another sends, only one of them has their way" {
  set_time_limit(120s)
  with_tool(() => {
    write_two_accounts()
    write_attempts(["A1 started", "A1 lost"])
    (_, correction) = simulate(only: [], () => tasks.all(run_send, () => run_settle("A1", "found")))
    expect run_send().exit_code == 0
    expect recipients().count(to => to == ann) == if correction.exit_code == 0 { 0 } else { 1 }
  })
}
