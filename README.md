# Assignment Notice Mailer

Emails each account one notice per trading day. It lists the options that were assigned, the shares
delivered or received and the resulting stock position, with any newly uncovered short stock at the
top. It's safe to rerun: it mails only the accounts that were missed.

## Running it

    stet release -o out/notices
    out/notices preview sample/assignments.csv sample/positions.csv \
      --assignment-rows 4 --position-rows 5
    mkdir sent-log
    out/notices send sample/assignments.csv sample/positions.csv \
      --assignment-rows 4 --position-rows 5 --log sent-log \
      --from ops@example.com --relay 127.0.0.1:2525 --tls off

`preview` prints the notices and sends nothing. **Give `send` the same `--log` folder every time,**
since that's its only memory of who has been mailed. It never creates the folder.

`--assignment-rows` and `--position-rows` take the row counts that come with the files, and a file
with more or fewer rows is refused. They're optional, but **without them, a file that's cut exactly
between rows isn't noticed,** and a wrong notice can't be sent again. Don't count the rows yourself,
since a cut file would match.

Without `--tls`, the relay has to offer STARTTLS. Use `--tls implicit` for port 465. To sign in, add
`--user NAME` and set `RELAY_PASSWORD`. To trust an in-house certificate, set `SSL_CERT_FILE`.

| Exit code | Meaning |
|-|-|
| 0 | Every assigned account has had its notice. |
| 1 | Some accounts need attention, and standard error says why. Mend that, and run it again. |
| 2 | Nothing was done, because of a bad option, file or log, or another run on the same day. |

Any other code means that the run was cut short or its output was lost. It's safe to run it again.

### If a notice "may have been sent"
After a crash, Ctrl-C or a broken connection at the very end of a notice, only the relay knows whether
it went. The tool holds that notice and prints the start of its Message-ID. Look that up in the
relay's records, and settle it as `found`, or as `lost` to have the next `send` mail it:

    out/notices settle 2027-01-06 B200 --as lost --log sent-log

### If an account "was assigned BRKB, but holds BRK.B"
Two symbols look alike if they're equal once case, and everything but letters and digits, is ignored.
An account that has no row for an assigned symbol, but has one for a look-alike, is held, and the
others are mailed. A row for the assigned symbol itself always decides, even with 0 shares, and other
accounts' rows don't matter. So if they're one stock, mend the row. If they aren't, add a row for the
assigned symbol, and add one to `--position-rows`. Then run `send` again.

**Other differences in spelling aren't noticed:** an account that holds `BRK.B` and is assigned `BRKPB`
starts from zero.

### If a log is damaged, or its entries are missing
Nothing is sent for that day until it's mended. **Don't delete the logs, or everyone is mailed again.**
Put the lines back from the relay's records: each has an account, an event, the start of the
Message-ID and a time, with tabs between them. A notice that went needs `started` in `DATE.attempts`
and `accepted` in `DATE.sent`.

## The files
Both are UTF-8 CSV with a header, as in sample/. Columns may be in any order, and others are ignored,
but no two may have the same name. Each file has to end with a line break, LF or CRLF, or it's refused
as possibly cut short. The header and empty lines don't count as rows, and a row with a line break
inside quotes is one row.

- **Assignments:** `trade_date`, `account`, `symbol` (the stock), `expiry`, `type` (`call` or `put`),
  `strike`, `contracts` and `contract_size` (shares per contract). Dates are written as 2027-01-06.
- **Positions,** from before the assignments: `account`, `email`, `symbol` and `shares`, which is
  negative if short. An account with no stock needs a row with `symbol` and `shares` left blank.

In the log folder, `DATE.sent` has a line for each notice that the relay accepted. `DATE.attempts` has
each notice that was about to go, the relay's late refusals, and what the clerk settled.

## What's proved, and what's tested
**At most one notice, and a true sent log**
- Proved: a notice is only completed at the relay if the logs say that it's owed, and only after
  they've saved the attempt. Once it has gone, or may have, only the relay's 4xx or 5xx or the clerk's
  `lost` makes it owed again. Nothing makes a sent notice owed again. Only the `settle` command
  settles a notice, for the account and with the finding that the clerk gave.
- Proved: an acceptance is only logged after the relay has accepted that account's notice.
  Acceptances, and no other entries, are added to the sent log. A saved entry has been synced, and
  counts at once.
- Proved: an entry's line reads back as the same account, event and id. A run starts from every line
  of both logs, except for a torn end that's too short to be two lines.
- Only tested: the logs' file names and locks, repairing a torn end, noticing lost entries, and that
  the files still hold what was synced. So "at most once" from one run to the next is tested, and not
  proved as a whole. It's simulated with kills, power cuts, failing disks, lost replies and two runs
  at once.
- Checked on every call: the message that's completed is for the account whose message was offered.

**Every account hears, or the clerk does**
- Proved: `send` only exits with 0 if the logs have every assigned account's notice as sent, with the
  id that today's files give it. That includes a notice that the clerk settled as `found`. A run that
  exits with 2 has mailed nothing.
- Proved: once the files and the logs have been read, every account is reported on, and each notice
  that's owed and can be written is offered to the relay, unless the relay or a log fails. The first
  such failure stops the mailing, but not the report. Each account that hasn't had its notice gets a
  warning with its name, unless it was only waiting its turn when the mailing stopped.
- Proved: an account is only held for a fault that its rows really have. A notice that went, or may
  have, isn't classed as unsent by the run that tried it.
- Only tested: the words of the warnings and the summary, that a good run does exit with 0, telling a
  relay that can't be used from one that refuses an account, and naming an account that has left the
  assignments file.

**A file that's cut short**
- Proved: no row is read from a file whose last line has no line break. No notice is printed or mailed
  unless as many rows were read from each file as its option says, if that was given. A file is only
  refused for its count if all of its rows were read, and their number differs.
- Only tested: what the CSV reader takes for a row, and so that no cut gets past both checks. That's
  tried at every byte of two awkward files. The refusals' words, and that they leave the log folder
  alone, are only tested too.

**What a notice says, and who gets it**
- Proved: a notice that's mailed has all the rows of the assignments file that name its account, and
  no others. Each stock is listed once. Its address and prior positions come from that account's rows
  in the positions file. The message that's handed to the SMTP client is that notice, for that
  address alone.
- Proved: a notice never starts a stock from zero for want of a row if its account has a look-alike
  row. Which pair the warning names, if there are several, and which of an account's faults comes
  first, are only tested.
- Proved: the shares delivered and received and the resulting position are exactly right. Nobody who
  holds enough shares for every call ends up short.
- Proved: the subject and the top of the text carry the warning exactly when a stock went from zero or
  more to below zero, and each such stock is named there. The text has a line for each assignment, and
  gives each stock's prior position, shares delivered or received, and resulting position. Any position
  below zero is called short.
- Only tested: opening the two files, splitting them into rows and cells, and reading their dates and
  numbers. So are the rest of the wording, how a series or a number is spelled, that the text has
  nothing extra, and `preview`.

SMTP, TLS and signing in are tested against a real server in test/relay.py, which needs Python and
OpenSSL. The proofs rely on the claims of Stet's own libraries, and take the relay and the clerk at
their word.

A day of 10,000 notices with 2,000,000 positions took about 10 seconds and 500 MB, with a local relay.
