// Who `send` mails, and what it tells the clerk about the others.
import server/scenarios { CommandResult, Checkpoint, run_command, set_peer, write_file }
import ../main {
  ann, anns_body, anns_subject, bo, bos_body, bos_subject, cy, recipients, run_send,
  sample_assignments, sample_positions, send_command, sent_log, with_tool, write_attempts,
}

with scenarios

test "each assigned account gets its notice, and a rerun sends nothing" {
  with_tool(() => {
    expect run_send() == CommandResult {
      stdout: "A100: sent\nB200: sent\nC300: sent\n2027-01-06: 3 sent, 0 sent earlier\n",
    }

    expect run_send() == CommandResult { stdout: "2027-01-06: 0 sent, 3 sent earlier\n" }
    expect recipients() == [ann, bo, cy] and sent_log() == ["A100", "B200", "C300"]
    [anns, bos, _] = Checkpoint {}.outgoing_calls("MAIL") else panic("there are three")
    expect (anns.header("subject"), anns.body.replace("\r", "")) == (anns_subject, anns_body)
    expect (bos.header("subject"), bos.body.replace("\r", "")) == (bos_subject, bos_body)
    expect (bos.header("from"), bos.header("to")) == ("ops@broker.test", "bo@example.com")
    expect bos.header("auto-submitted") == "auto-generated"
  })
}

test "the next trading day gets its own notices" {
  with_tool(() => {
    _ = run_send()
    write_file("assignments.csv", sample_assignments.replace("2027-01-06", "2027-01-07"))
    expect run_send().exit_code == 0 and recipients() == [ann, ann, bo, bo, cy, cy]
  })
}

test "a bad address holds up only its account, until it's mended" {
  with_tool(() => {
    write_file("positions.csv", sample_positions.replace("bo@", "bo "))
    expect run_send() == CommandResult {
      exit_code: 1,
      stdout: "A100: sent\nC300: sent\n2027-01-06: 2 sent, 0 sent earlier, 1 to look into\n",
      stderr: "notices: B200: can't be sent: its email address isn't valid\n",
    }

    write_file("positions.csv", sample_positions)
    expect run_send().exit_code == 0 and recipients() == [ann, bo, cy]
  })
}

test "a corrected file doesn't resend, but the clerk is told" {
  with_tool(() => {
    _ = run_send()
    (was, now) = each(
      ("XYZ,100", "XYZ,99"),
      ("XYZ,100", "XYZ,100\nB200,,XYZ,1"),
      ("XYZ,100", "X.YZ,100"),
      ("bo@", "bob@"),
      ("47.5", "47.25"),
    )
    write_file("assignments.csv", sample_assignments.replace(was, now))
    write_file("positions.csv", sample_positions.replace(was, now))
    expect run_send() == CommandResult {
      exit_code: 1,
      stdout: "2027-01-06: 0 sent, 2 sent earlier, 1 to look into\n",
      stderr: "notices: B200: sent earlier, from files that said something else. It won't be resent\n",
    }

    expect recipients() == [ann, bo, cy]
  })
}

test "a notice that went, or may have, is named if its account has left the file" {
  with_tool(() => {
    how_to_settle = "Look for message the-id at the relay, then use settle"
    (event, warning): (Text, Text) = each(
      ("found", "sent earlier, from files that said something else. It won't be resent"),
      ("started", "may have been sent by an earlier run. {how_to_settle}"),
    )
    write_attempts(["D400 {event} the-id", "E500 refused id"])
    expect run_send() == CommandResult {
      exit_code: 1,
      stdout: "A100: sent\nB200: sent\nC300: sent\n"
        + "2027-01-06: 3 sent, 0 sent earlier, 1 to look into\n",
      stderr: "notices: D400: {warning}\n",
    }
  })
}

test "the clerk hears of an assignment that has moved to another account" {
  with_tool(() => {
    _ = run_send()
    write_file("assignments.csv", sample_assignments.replace("B200", "D400"))
    expect run_send() == CommandResult {
      exit_code: 1,
      stdout: "D400: sent\n2027-01-06: 1 sent, 2 sent earlier, 1 to look into\n",
      stderr: "notices: B200: sent earlier, from files that said something else. It won't be resent\n",
    }

    expect recipients() == [ann, bo, cy, "di@example.com"]
  })
}

test "a told account is passed over in silence, whatever its address" {
  with_tool(() => {
    write_attempts(["B200 phoned", "D400 phoned"])
    write_file("positions.csv", sample_positions.replace("bo@", each("bo@", "bob@", "bo ")))
    expect run_send() == CommandResult {
      stdout: "A100: sent\nC300: sent\n2027-01-06: 2 sent, 0 sent earlier, 2 told\n",
    }

    expect recipients() == [ann, cy] and sent_log() == ["A100", "C300"]
  })
}

test "a told account is one to look into if its text has changed, or it has none" {
  with_tool(() => {
    write_attempts(["A100 phoned", "B200 phoned", "C300 phoned"])
    (was, now) = each(
      ("XYZ,100", "XYZ,99"),
      ("bo@example.com,XYZ,100", ",XYZ,99"),
      ("XYZ,100", "X.YZ,100"),
      ("2027-01-06,B200,XYZ,2027-01-15,call,47.5,1,100\n", ""),
    )
    write_file("assignments.csv", sample_assignments.replace(was, now))
    write_file("positions.csv", sample_positions.replace(was, now))
    expect run_send() == CommandResult {
      exit_code: 1,
      stdout: "2027-01-06: 0 sent, 0 sent earlier, 2 told, 1 to look into\n",
      stderr: "notices: B200: told earlier, from files that said something else. It won't be mailed\n",
    }

    expect recipients().is_empty()
  })
}

test "a told account still counts as told after the mailing has stopped" {
  with_tool(() => {
    write_attempts(["C300 phoned"])
    set_peer("smtp", :down)
    expect run_send().stdout
      == "2027-01-06: 0 sent, 0 sent earlier, 1 told, 1 to look into, 1 not reached\n"
  })
}

test "nothing is sent with a bad row, a bad sender or a mistyped log folder" {
  with_tool(() => {
    write_file("bad.csv", concat([sample_assignments, "2027-01-06,C300\n"]))
    (right, wrong) =
      each(("assignments.csv", "bad.csv"), ("ops@", "ops"), ("--log log", "--log lgo"))
    expect run_command(send_command().replace(right, wrong)).exit_code == 2
    expect recipients().is_empty()
  })
}

test "a sender that the relay can't be greeted with is a bad option" {
  with_tool(() => {
    expect run_command(send_command().replace("broker.test", "back_office.test"))
      == CommandResult { exit_code: 2, stderr: "notices: --from's domain isn't a host name\n" }
  })
}

test "a login needs a password and TLS" {
  with_tool(() => {
    (options, message) = each(
      ("--user ops", "--user needs a password in RELAY_PASSWORD"),
      ("--user ops --tls off", "--user needs TLS, to protect the password"),
    )
    expect run_command("{send_command()} {options}")
      == CommandResult { exit_code: 2, stderr: "notices: {message}\n" }
  })
}
