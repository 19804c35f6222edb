// Taking back a telling that was recorded by mistake.
import tasks
import server/scenarios { CommandResult, run_command, write_file }
import ../log_format
import ../main {
  ann, attempts_log, attempts_path, bo, cy, expect_nothing_to_take_back, files_on_disk,
  id_from_files, one_call, pending_headings, positions_header, recipients, run_pending, run_send,
  run_settle, run_told, run_untell, sample_positions, sent_log, with_tool, write_attempts,
  write_inputs, write_sent,
}

with scenarios

test "an account that was told by mistake is owed its notice again" {
  with_tool(() => {
    assignments = one_call
      + "2027-01-06,B3,ABC,2027-01-15,put,12.5,1,100\n2027-01-06,B2,XYZ,2027-01-15,call,50,2,100\n"
    positions = "A1,ann@example.com,XYZ,150\nB2,,XYZ,120\nB3,,ABC,10\n"
    write_inputs(assignments, positions)
    write_attempts([
      "A1 started 2027-01-06-5d074b23e05eaf128976d8f7",
      "B2 phoned 2027-01-06-cce4752654019a9bb3af52d8",
    ])
    write_sent(["A1 accepted 2027-01-06-5d074b23e05eaf128976d8f7"])
    expect run_untell("' b2 '") == CommandResult { stdout: "B2: telling taken back\n" }
    expect run_pending() == CommandResult {
      exit_code: 1,
      stdout: """
        B2: not mailed: it has no email address
        NEWLY UNCOVERED SHORT STOCK
          XYZ: now -80 (short)

        Account B2 was assigned these options on trading day 2027-01-06.

        XYZ
          Assigned: XYZ 2027-01-15 50 call, 2 contracts of 100 shares
          Prior position: 120
          Shares delivered: 200
          Resulting position: -80 (short)

        B3: not mailed: it has no email address
        Account B3 was assigned these options on trading day 2027-01-06.

        ABC
          Assigned: ABC 2027-01-15 12.5 put, 1 contract of 100 shares
          Prior position: 10
          Shares received: 100
          Resulting position: 110

        2027-01-06: 1 mailed, 0 told, 2 pending

        """,
    }

    expect run_send() == CommandResult {
      exit_code: 1,
      stdout: "2027-01-06: 0 sent, 1 sent earlier, 2 to look into\n",
      stderr: "notices: B3: can't be sent: it has no email address\n"
        + "notices: B2: can't be sent: it has no email address\n",
    }

    for account in ["A1", "B2", "B3"] { expect_nothing_to_take_back(account) }

    write_inputs(assignments, positions.replace("B2,,", "B2,bo@example.com,"))
    for _ in 0..2 { expect run_send().exit_code == 1 }
    expect recipients() == [bo] and sent_log() == ["A1", "B2"]
  })
}

test "after untell, an earlier telling stands, and a second untell leaves that alone" {
  with_tool(() => {
    write_inputs("2027-01-06,C3,XYZ,2027-01-15,put,50,1,100\n", "C3,,XYZ,400\n")
    write_attempts([
      "C3 phoned 2027-01-06-c178a8bcea1bd82bdca524ad",
      "C3 posted 2027-01-06-816deddf9e50bdb3ee68ddd8",
    ])

    // It can be told again, and that can be taken back too.
    for _ in 0..2 {
      expect run_untell("C3") == CommandResult { stdout: "C3: telling taken back\n" }
      expect_nothing_to_take_back("C3")
      expect run_pending() == CommandResult {
        exit_code: 1,
        stdout: """
          C3: heard something else
          Account C3 was assigned these options on trading day 2027-01-06.

          XYZ
            Assigned: XYZ 2027-01-15 50 put, 1 contract of 100 shares
            Prior position: 400
            Shares received: 100
            Resulting position: 500

          2027-01-06: 0 mailed, 0 told, 1 pending

          """,
      }

      expect run_told("C3") == CommandResult { stdout: "C3: told by phone\n" }
    }

    write_file("positions.csv", "{positions_header}C3,cy@example.com,XYZ,400\n")
    expect run_untell("C3").exit_code == 0
    expect run_send().exit_code == 1 and recipients().is_empty()
  })
}

test "taking back a telling can't bring about a second copy of a sent notice" {
  with_tool(() => {
    _ = run_send()
    write_file("positions.csv", sample_positions.replace("XYZ,100", "XYZ,99"))
    expect run_told("B200").exit_code == 0 and run_untell("B200").exit_code == 0
    expect pending_headings()[0] == "B200: heard something else"
    expect run_send().exit_code == 1
    write_file("positions.csv", sample_positions)
    expect run_send() == CommandResult { stdout: "2027-01-06: 0 sent, 3 sent earlier\n" }
    expect recipients() == [ann, bo, cy]
  })
}

test "once its telling is taken back, an unconfirmed notice is held until it's settled" {
  with_tool(() => {
    write_attempts(["B200 started the-id"])
    expect run_told("B200").exit_code == 0 and run_untell("B200").exit_code == 0
    expect run_send().exit_code == 1 and recipients() == [ann, cy]
    expect pending_headings()[0] == "B200: may have been mailed"
    expect run_settle("B200", "lost").exit_code == 0
    expect run_send().exit_code == 0 and recipients() == [ann, bo, cy]
  })
}

test "untell adds one entry, with its time and the telling's id, and changes nothing else" {
  with_tool(() => {
    write_attempts(["B200 phoned", "C300 phoned"])
    _ = run_send()
    earlier = attempts_log()
    write_file("log/2027-01-05.attempts", earlier)
    var files = files_on_disk()
    asked_at = Clock.now()
    expect run_untell("B200").exit_code == 0

    added = attempts_log().strip_prefix(earlier) else panic("the old entries are kept")
    [entry] = log_format.read_log(added).entries else panic("there's one")
    expect (entry.account, entry.event.name) == ("B200", "untold")
    expect entry.id == id_from_files("B200", "phoned") and asked_at <= entry.at <= Clock.now()
    files[attempts_path] = attempts_log().into_bytes()
    expect files_on_disk() == files and recipients() == [ann]
    expect pending_headings() == ["B200: not mailed", "2027-01-06: 1 mailed, 1 told, 1 pending"]
  })
}

test "untell needs an account, and the day on which it was told" {
  with_tool(() => {
    write_attempts(["B200 phoned"])
    (operands, reason) = each(
      ("2027-01-06 Zoë", "that isn't an account"),
      ("2027-01-07 b200", "B200 has no telling to take back for 2027-01-07"),
    )
    expect run_command("untell {operands} --log log")
      == CommandResult { exit_code: 2, stderr: "notices: {reason}\n" }
    expect pending_headings().last() == "2027-01-06: 0 mailed, 1 told, 2 pending"
  })
}

test "whatever fails, an account is mailed exactly if its telling was taken back" {
  set_time_limit(120s)
  with_tool(() => {
    write_attempts(["B200 phoned", "C300 phoned"])
    _ = run_send()
    untelling = simulate(() => run_untell("B200"))
    if untelling.exit_code == 0 { scenarios.power_loss() }
    is_pending = pending_headings().has("B200: not mailed")
    if untelling.exit_code == 0 { expect is_pending }

    // A run that was cut short may have got as far as the log. The list shows whether it did.
    scenarios.power_loss()
    expect run_send().exit_code == 0
    expect recipients() == if is_pending { [ann, bo] } else { [ann] }
  })
}

test "whatever fails, running untell again takes back just the one telling" {
  set_time_limit(120s)
  with_tool(() => {
    write_attempts(["B200 phoned"])
    write_file("positions.csv", sample_positions.replace("XYZ,100", "XYZ,99"))
    expect run_told("B200").exit_code == 0
    _ = simulate(() => run_untell("B200"))
    _ = run_untell("B200")
    scenarios.power_loss()
    write_file("positions.csv", sample_positions)
    expect run_send().exit_code == 0 and recipients() == [ann, cy]
  })
}

test "if two clerks take a telling back while another sends, it's done once at most" {
  set_time_limit(120s)
  with_tool(() => {
    write_attempts(["B200 phoned"])
    (first, _, second) = simulate(
      only: [],
      () => tasks.all(() => run_untell("B200"), run_send, () => run_untell("B200")),
    )
    successes = [first, second].count(one => one.exit_code == 0)
    expect successes <= 1 and attempts_log().count("untold") == successes
    expect run_send().exit_code == 0
    expect recipients() == if successes == 1 { [ann, bo, cy] } else { [ann, cy] }
  })
}
