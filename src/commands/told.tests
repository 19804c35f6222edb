// Recording that the clerk gave an account its text.
import tasks
import server/scenarios { CommandResult, write_file }
import ../log_format
import ../main {
  ann, attempts_log, bo, cy, expect_not_told, one_call, pending_headings, recipients, run_pending,
  run_send, run_told, sample_positions, sent_log, with_tool, write_attempts, write_inputs,
  write_sent, write_troubled_day,
}

with scenarios

test "only a pending account that has a text can be told" {
  with_tool(() => {
    write_troubled_day()
    expect_not_told("E5", "E5 has no figures: it was assigned BRKB, but holds BRK.B")
    expect_not_told("A1", "A1 isn't pending for 2027-01-06")
    expect_not_told("z9", "Z9 isn't pending for 2027-01-06")
    expect_not_told("Zoë", "that isn't an account")
    for account in ["D4", "C3", "F6", "B2", "G7"] { expect run_told(account).exit_code == 0 }

    expect pending_headings()
      == ["E5: not mailed: it has no email address", "2027-01-06: 1 mailed, 5 told, 1 pending"]
  })
}

test "a told account is done with until its text changes, and can then be told again" {
  with_tool(() => {
    assignments = one_call + "2027-01-06,B2,ABC,2027-01-15,put,12.5,1,100\n"
    write_inputs(assignments, "A1,ann@example.com,XYZ,150\nB2,,ABC,10\n")
    write_attempts(["A1 started 2027-01-06-aa58c4450c89f39462987a54"])
    write_sent(["A1 accepted 2027-01-06-aa58c4450c89f39462987a54"])
    expect run_told("a1") == CommandResult { stdout: "A1: told by phone\n" }
    expect run_told("B2", "--by post") == CommandResult { stdout: "B2: told by post\n" }

    write_inputs(assignments, "A1,ann@example.com,XYZ,150\nB2,bo@example.com,ABC,10\n")
    expect run_send() == CommandResult { stdout: "2027-01-06: 0 sent, 0 sent earlier, 2 told\n" }
    expect_not_told("B2", "B2 isn't pending for 2027-01-06")

    write_inputs(assignments, "A1,ann@example.com,XYZ,15\nB2,bo@example.com,ABC,10\n")
    expect run_pending() == CommandResult {
      exit_code: 1,
      stdout: """
        A1: heard something else
        NEWLY UNCOVERED SHORT STOCK
          XYZ: now -85 (short)

        Account A1 was assigned these options on trading day 2027-01-06.

        XYZ
          Assigned: XYZ 2027-01-15 50 call, 1 contract of 100 shares
          Prior position: 15
          Shares delivered: 100
          Resulting position: -85 (short)

        2027-01-06: 0 mailed, 1 told, 1 pending

        """,
    }

    expect run_send() == CommandResult {
      exit_code: 1,
      stdout: "2027-01-06: 0 sent, 0 sent earlier, 1 told, 1 to look into\n",
      stderr: "notices: A1: told earlier, from files that said something else. It won't be mailed\n",
    }

    expect run_told("A1").exit_code == 0 and run_send().exit_code == 0
    expect recipients().is_empty() and sent_log() == ["A1"]
  })
}

test "told logs how and when an account was told, however its name was typed" {
  with_tool(() => {
    (channel, event) = each(("phone", "phoned"), ("post", "posted"))
    asked_at = Clock.now()
    expect run_told("' b200 '", "--by {channel}")
      == CommandResult { stdout: "B200: told by {channel}\n" }
    [entry] = log_format.read_log(attempts_log()).entries else panic("there's one")
    expect entry.account == "B200"
      and entry.event.name == event
      and asked_at <= entry.at <= Clock.now()
    expect sent_log().is_empty()
  })
}

test "told needs --by phone or --by post" {
  with_tool(() => {
    expect run_told("B200", each("", "--by fax")).exit_code == 2 and attempts_log() == ""
  })
}

test "files that go back to what was mailed don't undo what was told" {
  with_tool(() => {
    _ = run_send()
    write_file("positions.csv", sample_positions.replace("XYZ,100", "XYZ,99"))
    expect run_told("B200").exit_code == 0
    write_file("positions.csv", sample_positions)
    expect pending_headings()
      == ["B200: heard something else", "2027-01-06: 2 mailed, 0 told, 1 pending"]
    expect run_send().exit_code == 1
  })
}

test "whatever fails, an account that was told isn't mailed once its address is mended" {
  set_time_limit(120s)
  with_tool(() => {
    write_file("positions.csv", sample_positions.replace("bo@", "bo "))
    _ = run_send()
    telling = simulate(() => run_told("B200"))
    write_file("positions.csv", sample_positions)
    is_off_the_list = run_pending().exit_code == 0
    if telling.exit_code == 0 { expect is_off_the_list }

    // A run that was cut short may have got as far as the log. The list shows whether it did.
    scenarios.power_loss()
    expect run_send().exit_code == 0
    expect recipients() == if is_off_the_list { [ann, cy] } else { [ann, bo, cy] }
    expect sent_log().has("B200") == not is_off_the_list
  })
}

test "if one clerk tells an account while another sends, it hears from just one" {
  set_time_limit(120s)
  with_tool(() => {
    if each(true, false) { write_attempts(["C300 phoned"]) }
    (_, telling, _) =
      simulate(only: [], () => tasks.all(run_send, () => run_told("B200"), () => run_pending()))
    expect run_send().exit_code == 0
    expect recipients().count(to => to == bo) == if telling.exit_code == 0 { 0 } else { 1 }
  })
}
