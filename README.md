# Assignment Notice Mailer

Each night, a clearing house tells a brokerage which of its accounts' short options were assigned.
The next morning, an operations clerk runs this tool to email each of those accounts one notice. The
notice lists the assigned series, the shares delivered or received and the resulting stock position,
with any newly uncovered short stock at the top.

The tool keeps logs, so a rerun mails only the accounts that were missed. It also lists the accounts
that mail didn't reach, and records the clerk's calls and letters to them.

## Sending a day's notices
Build the tool in the project's folder. That takes a few minutes, since it also proves and tests it.

    stet release -o out/notices

Mail goes out through an SMTP relay. To practice, start this one in a second terminal. It prints each
message, and delivers none.

    python3 sample/relay.py 2525

Now make a folder for the logs, and send the sample's notices. The second run finds nothing left to do.

    $ mkdir sent-log
    $ send() { out/notices send "$@" --log sent-log --from ops@example.com --relay 127.0.0.1:2525 --tls off; }
    $ send sample/assignments.csv sample/positions.csv --assignment-rows 4 --position-rows 5
    A100: sent
    B200: sent
    C300: sent
    2027-01-06: 3 sent, 0 sent earlier
    $ send sample/assignments.csv sample/positions.csv --assignment-rows 4 --position-rows 5
    2027-01-06: 0 sent, 3 sent earlier

**Always use the same log folder,** since it's the only memory of who has heard. The row counts are
optional, but give the ones that come with the files, so that a file that has lost rows is refused.
Don't count the rows yourself, since a damaged file would match. To read the notices without sending
them, run `out/notices preview` with the two files.

For a real relay, leave out `--tls off` to use STARTTLS, or give `--tls implicit` for port 465. To sign
in, add `--user NAME` and set `RELAY_PASSWORD`. To trust an in-house certificate, set `SSL_CERT_FILE`.

| Exit code | Meaning |
|-|-|
| 0 | The command did its job. After `send` or `pending`, nobody is left to reach. |
| 1 | Some accounts need attention. After `told`, `untell` or `settle`, the disk failed, so run `pending` to see whether the entry counts. |
| 2 | Nothing was done, and standard error says why. |
| Any other | The run was cut short or its output was lost. It's safe to run it again. |

### The two files
Both are UTF-8 CSV files with a header, as in sample/, and have to end with a line break. Columns may
come in any order, and extra ones are ignored.

- The **assignments** have `trade_date`, `account`, `symbol`, `expiry`, `type` (`call` or `put`),
  `strike`, `contracts` and `contract_size`. Dates are written as 2027-01-06.
- The **positions,** from before the assignments, have `account`, `email`, `symbol` and `shares`, which
  is negative if short. An account with no stock needs a row with the last two left blank.

## Reaching the accounts that mail didn't
On the sample's next day, E500 has no address. `pending` lists each account that still has to be
reached, with the text to give it. Once you have given it, `told` records that, with `--by phone` or
`--by post`. Give `told` the files that you read the text from, since it records what they say.

    $ send sample/next-day/assignments.csv sample/next-day/positions.csv
    A100: sent
    notices: E500: can't be sent: it has no email address
    2027-01-07: 1 sent, 0 sent earlier, 1 to look into
    $ out/notices pending sample/next-day/assignments.csv sample/next-day/positions.csv --log sent-log
    E500: not mailed: it has no email address
    Account E500 was assigned these options on trading day 2027-01-07.

    XYZ
      Assigned: XYZ 2027-01-15 47.5 call, 1 contract of 100 shares
      Prior position: 100
      Shares delivered: 100
      Resulting position: 0

    2027-01-07: 1 mailed, 0 told, 1 pending
    $ out/notices told sample/next-day/assignments.csv sample/next-day/positions.csv E500 --by phone --log sent-log
    E500: told by phone

A told account isn't mailed that day, even if its address is mended. Corrections are never mailed
either. If corrected files change what an account has heard, `pending` lists it again, for you to tell.

## Putting things right
**If you recorded a call for the wrong account,** take it back, and then record the right one. The
account is then as it was before the slip. Do this before you tell that account again, since only its
latest telling can be taken back.

    $ out/notices untell 2027-01-07 E500 --log sent-log
    E500: telling taken back

**If a notice "may have been sent",** a run was cut off before it could log the relay's answer. The tool
holds that notice, and prints the start of its Message-ID. Look that up in the relay's records, and run
`out/notices settle DATE ACCOUNT --as found --log sent-log`. If it isn't there, use `--as lost`, and the
next `send` mails it. Telling the account also closes the question.

**If you settled a notice the wrong way,** settle it again with the other finding. Correct a wrong
`lost` before the next `send`, which would mail a second notice.

**If an account "was assigned BRKB, but holds BRK.B",** it's held because the symbols differ only in
what isn't a letter or a digit. If they're one stock, mend the row. If they aren't, add a row for the
assigned symbol with 0 shares, and add one to `--position-rows`. Then run `send` again.

**If a log "is damaged" or its "entries are missing",** nothing is sent for that day until you mend it.
**Don't delete the logs, or everyone is mailed again.** Put the lines back from the relay's records and
your own, for every account and not just the one that's named. A line has an account, an event, the
start of the Message-ID and a time. Copy this one, keep its tabs, give the time's seconds and zone, and
end it with a line break.

    B200	phoned	unknown	2027-01-07T08:15:00Z

- A notice that went needs `started` in `DATE.attempts`, after any `refused` or `lost` of its account,
  and `accepted` in `DATE.sent`.
- An account that was told needs `phoned` or `posted` in `DATE.attempts`. If its id is lost, write
  `unknown`. It's then pending, but isn't mailed, until you run `told` again.
- A telling that was taken back needs an `untold` line after it, before the account's next telling.

A last line that a crash left half-written needs no mending. It's dropped with a warning.

## Limits
- Without the row counts, the tool doesn't notice a file that's cut exactly between rows, rows that are
  pasted twice, or rows that are swallowed by two stray quotes. A wrong notice can't be sent again.
- Nothing in the files shows that the positions are from before the assignments, so you have to see to it.
- Look-alikes are only sought between an account's assigned symbols and its own positions. Other
  misspellings aren't noticed, so an account that holds `BRK.B` and is assigned `BRKPB` starts from zero.
- An account that's respelled in corrected files, as `00123` to `123`, is a new account, and is mailed.
- An assignments file with no rows names no day. `send` and `pending` then exit with 0, even if accounts
  were mailed from an earlier file.
- If an account is told twice by mistake, the first telling can't be taken back.
- The relay gets five minutes for each wait, and ten after a notice's last line. An account takes
  several waits, so a slow relay can hold a run, and that day's logs, for much longer.
- Lost log lines are only noticed if an account in the sent log is left with no attempt that may have
  gone. Other losses, such as an empty folder or older copies of both logs, can get an account mailed
  twice, or keep it off the pending list.
- The tool can't tell who wrote a half-written last line. So it also drops an unfinished line of yours
  that has no line break and starts like one of its own, and a whole last entry with a zero byte in it.
- The files are held in memory. A day of 10,000 notices and 2,000,000 positions takes about 10 seconds
  and 500 MB, with a local relay.

## What's proved, and what's only tested
`stet prove` checks the proofs, and `stet test --scripts` runs the tests. The proofs rely on Stet's own
libraries, take the relay and the clerk at their word, and take two texts with the same 96-bit hash to
be the same. **The rules about the logs are proved within one run.** That the logs keep their entries
from one run to the next is only tested, with simulated kills, power cuts, failing disks and two runs
at once.

These things are proved:
- **A notice goes at most once.** It's only completed at the relay if the logs say that it's owed, and
  they have saved the attempt. Only the relay's refusal or the clerk's `lost` makes it owed again.
- **The sent log is true.** An account is only entered there after the relay has accepted its notice,
  and nothing makes that notice owed again.
- **Nobody is forgotten.** `send` tries every owed notice that can be written, until the relay or a log
  fails. `pending` lists exactly the accounts that, by the logs, haven't last heard what the files now
  say. If anyone is assigned, both only exit with 0 when there are no such accounts.
- **The figures are right.** A notice is made from all of its account's rows and no others, and goes to
  that account's address alone. Its shares are worked out exactly, and a position is never assumed to be
  zero in spite of a look-alike row. It's flagged exactly when a stock went from zero or more to below
  zero. The text for the clerk is word for word the notice's.
- **The clerk's entries count.** `told`, `untell` and `settle` only exit with 0 once they have saved an
  entry for the account that was named. An account isn't mailed while a telling of it stands, a telling
  that's taken back counts for nothing, and the latest finding decides.
- **Bad files and logs stop the run.** No notice is printed or mailed from a file that lacks its last
  line break or differs from a row count that was given. A run uses every line that it reads from the
  logs, except a short unreadable last one, and stops if an accepted notice's attempt is missing. A run
  that exits with 2 has mailed nothing, and hasn't tried to add an entry.

These things are only tested:
- The files are split into the right rows, and their dates and numbers are read correctly.
- **A notice's lines show the right numbers and series,** and `preview` prints the same notices.
- Good files and whole logs are accepted, and a good run exits with 0.
- A half-written line is told apart from other damage, and opening the logs changes nobody's standing.
- The warnings, the summaries and the pending list have the right words and order.
- SMTP, TLS and signing in work. test/relay.py tries them on a real server, and needs Python and OpenSSL.

That the message which is completed is the one that was offered for that account is checked on every
call.

## Finding your way in the code
src/main.stet is the command line. `send` runs mailing_loop.stet, which hands each notice to
mailing.stet, and follow_up.stet has `pending`, `told`, `untell` and `settle`. The tests in src/commands/
run whole commands on a simulated machine, with the helpers in src/main.tests. NOTES.md has the rules
that must always hold, and the finer ones that this page leaves out.
