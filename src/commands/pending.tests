// Who `pending` lists, in what order, and with what text.
import server/scenarios { CommandResult }
import ../main {
  files_on_disk, one_call, pending_headings, recipients, run_pending, run_send, with_tool,
  write_attempts, write_inputs, write_troubled_day,
}

with scenarios

test "pending gives each account's heading and text, the uncovered first" {
  with_tool(() => {
    write_troubled_day()
    files = files_on_disk()
    expect run_pending("--assignment-rows 6 --position-rows 7") == CommandResult {
      exit_code: 1,
      stdout: """
        D4: heard something else
        NEWLY UNCOVERED SHORT STOCK
          XYZ: now -60 (short)

        Account D4 was assigned these options on trading day 2027-01-06.

        XYZ
          Assigned: XYZ 2027-01-15 50 call, 1 contract of 100 shares
          Prior position: 40
          Shares delivered: 100
          Resulting position: -60 (short)

        C3: not mailed
        NEWLY UNCOVERED SHORT STOCK
          XYZ: now -100 (short)

        Account C3 was assigned these options on trading day 2027-01-06.

        XYZ
          Assigned: XYZ 2027-01-15 50 call, 1 contract of 100 shares
          Prior position: 0
          Shares delivered: 100
          Resulting position: -100 (short)

        F6: may have been mailed
        Account F6 was assigned these options on trading day 2027-01-06.

        XYZ
          Assigned: XYZ 2027-01-15 50 put, 1 contract of 100 shares
          Prior position: -300 (short)
          Shares received: 100
          Resulting position: -200 (short)

        B2: not mailed: it has no email address
        Account B2 was assigned these options on trading day 2027-01-06.

        ABC
          Assigned: ABC 2027-01-15 12.5 put, 1 contract of 100 shares
          Prior position: 10
          Shares received: 100
          Resulting position: 110

        E5: not mailed: it has no email address
        No figures: it was assigned BRKB, but holds BRK.B

        G7: heard something else
        Account G7 has no assignments on trading day 2027-01-06.

        2027-01-06: 1 mailed, 0 told, 6 pending

        """,
    }

    expect recipients().is_empty() and files_on_disk() == files
  })
}

test "nobody is pending once everyone is mailed or told" {
  with_tool(() => {
    write_attempts(["B200 phoned"])
    expect pending_headings()
      == ["A100: not mailed", "C300: not mailed", "2027-01-06: 0 mailed, 1 told, 2 pending"]
    expect run_send().exit_code == 0
    expect run_pending() == CommandResult { stdout: "2027-01-06: 2 mailed, 1 told, 0 pending\n" }
  })
}

test "an address's fault is named only if the account has heard nothing" {
  with_tool(() => {
    (rows, fault) = each(
      ("A1,ann,XYZ,150\n", "its email address isn't valid"),
      ("A1,ann@example.com,XYZ,150\nA1,bo@example.com,,\n", "it has more than one email address"),
    )
    write_inputs(one_call, rows)
    expect pending_headings()[0] == "A1: not mailed: {fault}"
    write_inputs(one_call, "A1,ann@example.com,XYZ,150\n")
    expect run_send().exit_code == 0
    write_inputs(one_call, rows)
    expect pending_headings()[0] == "A1: heard something else"
  })
}

test "an account that isn't in the positions file has no figures" {
  with_tool(() => {
    write_inputs(one_call, "")
    expect run_pending().stdout
      == "A1: not mailed\nNo figures: it isn't in the positions file\n\n"
        + "2027-01-06: 0 mailed, 0 told, 1 pending\n"
  })
}

test "a fault of the address leaves an account its text, and a fault of its positions doesn't" {
  with_tool(() => {
    write_inputs(
      ["A1", "B2", "C3", "D4"].map(account => one_call.replace("A1", account)).join(""),
      """
        A1,ann@example.com,XYZ,100
        A1,anne@example.com,,
        B2,bo example.com,XYZ,-1
        D4,di@example.com,XYZ,60
        D4,di@example.com,XYZ,60

        """,
    )
    expect run_pending() == CommandResult {
      exit_code: 1,
      stdout: """
        A1: not mailed: it has more than one email address
        Account A1 was assigned these options on trading day 2027-01-06.

        XYZ
          Assigned: XYZ 2027-01-15 50 call, 1 contract of 100 shares
          Prior position: 100
          Shares delivered: 100
          Resulting position: 0

        B2: not mailed: its email address isn't valid
        Account B2 was assigned these options on trading day 2027-01-06.

        XYZ
          Assigned: XYZ 2027-01-15 50 call, 1 contract of 100 shares
          Prior position: -1 (short)
          Shares delivered: 100
          Resulting position: -101 (short)

        C3: not mailed
        No figures: it isn't in the positions file

        D4: not mailed
        No figures: it has more than one position in an assigned stock

        2027-01-06: 0 mailed, 0 told, 4 pending

        """,
    }
  })
}

test "accounts that have left the file are listed last, in ASCII order, if they may have heard" {
  with_tool(() => {
    entries = ["Z started", "A9 found", "A2 lost", "A10 posted", "_ started", "9 phoned"]
    write_attempts(entries.map(entry => "{entry} the-id"))
    write_inputs(one_call.replace("A1", "ZZ"), "ZZ,zed@example.com,XYZ,150\n")
    expect pending_headings() == [
      "ZZ: not mailed",
      "9: heard something else",
      "A10: heard something else",
      "A9: heard something else",
      "Z: may have been mailed",
      "_: may have been mailed",
      "2027-01-06: 0 mailed, 0 told, 6 pending",
    ]
  })
}
