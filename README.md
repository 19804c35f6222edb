# Assignment Notice Mailer

Emails each account one notice per trading day. It lists the options that were assigned, the shares
delivered or received and the resulting stock position, with any newly uncovered short stock at the
top. It's safe to rerun: it mails only the accounts that were missed. It also lists those that mail
didn't reach, and records the clerk's calls and letters to them.

## Running it

    stet release -o out/notices
    out/notices preview sample/assignments.csv sample/positions.csv \
      --assignment-rows 4 --position-rows 5
    mkdir sent-log
    out/notices send sample/assignments.csv sample/positions.csv \
      --assignment-rows 4 --position-rows 5 --log sent-log \
      --from ops@example.com --relay 127.0.0.1:2525 --tls off

`preview` prints the notices and sends nothing. **Give the other commands the same `--log` folder,**
since that's the only memory of who has been mailed or told. The tool never creates the folder.

`--assignment-rows` and `--position-rows` take the row counts that come with the files, and a file
with more or fewer rows is refused. They're optional, but **without them, a file that's cut exactly
between rows isn't noticed,** and a wrong notice can't be sent again. Don't count the rows yourself,
since a cut file would match.

Without `--tls`, the relay has to offer STARTTLS. Use `--tls implicit` for port 465. To sign in, add
`--user NAME` and set `RELAY_PASSWORD`. To trust an in-house certificate, set `SSL_CERT_FILE`.

| Exit code | Meaning |
|-|-|
| 0 | It's done. From `send` or `pending`, that means that nobody is pending. |
| 1 | Some accounts need attention. Standard error says why, or `pending`'s list does. From `told`, `untell` or `settle`, it means that the disk failed as the entry was saved, so it may or may not count. Run `pending` to see. |
| 2 | Nothing was done, because of a bad option, file or log, another run on the same day, an account that can't be told or settled, or no telling to take back. |

Any other code means that the run was cut short or its output was lost. It's safe to run it again.

### A morning's work
Say that B200's address is blank in the sample. `send` mails the others, and exits with 1. `pending`
then lists who has to be reached, with the text to give each, and records nothing:

    $ files="assignments.csv positions.csv --assignment-rows 4 --position-rows 5 --log sent-log"
    $ mail="--from ops@example.com --relay 127.0.0.1:2525 --tls off"
    $ out/notices send $files $mail
    A100: sent
    notices: B200: can't be sent: it has no email address
    C300: sent
    2027-01-06: 2 sent, 0 sent earlier, 1 to look into
    $ out/notices pending $files
    B200: not mailed: it has no email address
    Account B200 was assigned these options on trading day 2027-01-06.

    XYZ
      Assigned: XYZ 2027-01-15 47.5 call, 1 contract of 100 shares
      Prior position: 100
      Shares delivered: 100
      Resulting position: 0

    2027-01-06: 2 mailed, 0 told, 1 pending

Give the account its text, and then record that, with `--by phone` or `--by post`:

    $ out/notices told $files B200 --by phone
    B200: told by phone
    $ out/notices pending $files
    2027-01-06: 2 mailed, 1 told, 0 pending
    $ out/notices send $files $mail
    2027-01-06: 0 sent, 2 sent earlier, 1 told

**Give `told` the files that you read the text from,** since it records what they say. **A told account
is never mailed that day while any telling of it stands,** even if its address is mended. If corrected
files change its text, it's pending again, and can be told again.

| Heading | The account |
|-|-|
| `not mailed` | has heard nothing. Any fault of its address follows. |
| `may have been mailed` | has an unconfirmed notice. Settle that, or tell the account. |
| `heard something else` | was told a text that has changed, or was mailed a notice whose words or address have. |

Accounts with newly uncovered short stock come first, then the other assigned ones, each in the
assignments file's order. Last, in ASCII order, are those that have left the file after they heard
something, or may have. Their text says that they have no assignments. An account with `No figures`
can't be told until its rows are mended.

### If you recorded a call for the wrong account
Say that B200 and C300 are both pending, and you phoned C300 but typed B200. Take that back with
`untell`, which needs the trading day and neither file, and then record the call that you made:

    $ out/notices untell 2027-01-06 B200 --log sent-log
    B200: telling taken back
    $ out/notices told $files C300 --by phone
    C300: told by phone

B200 is then as it was before the slip:

| Before the slip, it had | After `untell` |
|-|-|
| heard nothing | It's `not mailed`, and the next `send` mails it, or says why it can't. |
| been told | That telling stands, as the last thing that it heard, so it isn't mailed. |
| been mailed | That notice is the last thing that it heard, and it isn't mailed again. |
| an unconfirmed notice | It's `may have been mailed`, and is held until it's settled or told. |

It can be told again while it's pending, and that can be taken back too. Running `untell` twice does no
harm: unless the account has been told since its last `untell`, it records nothing and exits with 2.
So **take a slip back before you tell that account again,** since only the latest telling can be.

### If a notice "may have been sent"
After a crash, Ctrl-C or a broken connection at the very end of a notice, only the relay knows whether
it went. The tool holds that notice and prints the start of its Message-ID. Look that up in the
relay's records, and settle it as `found`, or as `lost` to have the next `send` mail it:

    out/notices settle 2027-01-06 B200 --as lost --log sent-log

Telling the account closes the question too, and `settle` refuses it while that telling stands.

### If you settled a notice the wrong way
Settle it again, with the other finding. It's then as if you had given that one at first. You can do
this as often as you need to, and the logs keep every finding:

    $ out/notices settle 2027-01-06 B200 --as found --log sent-log
    B200: settled as found
    $ out/notices settle 2027-01-06 B200 --as lost --log sent-log
    B200: settled as lost

**Correct a wrong `lost` before the next `send`,** which would mail a second notice. `settle` says that
the account "has no unconfirmed notice", and records nothing, if the finding is the one that stands, a
telling stands, or the relay accepted or refused the account's latest attempt.

### If an account "was assigned BRKB, but holds BRK.B"
Two symbols look alike if they're equal once case, and everything but letters and digits, is ignored.
An account that has no row for an assigned symbol, but has one for a look-alike, is held, and the
others are mailed. A row for the assigned symbol itself always decides, even with 0 shares, and other
accounts' rows don't matter. So if they're one stock, mend the row. If they aren't, add a row for the
assigned symbol, and add one to `--position-rows`. Then run `send` again.

**Other differences in spelling aren't noticed:** an account that holds `BRK.B` and is assigned `BRKPB`
starts from zero.

### If a log is damaged, or its entries are missing
Nothing is sent for that day until it's mended. **Don't delete the logs, or everyone is mailed again.**
Put the lines back from the relay's records: each has an account, an event, the start of the
Message-ID and a time. Here's a whole one to copy. Keep its tabs, give the time's seconds and zone, and
**end it with a line break:**

    B200	phoned	unknown	2027-01-07T08:15:00Z

A notice that went needs `started` in `DATE.attempts`, after any `refused` or `lost` of its account,
and `accepted` in `DATE.sent`. An account that was told needs `phoned` or `posted` in `DATE.attempts`.
If its id is lost, write `unknown`: it's then pending, but not mailed, until you run `told` again. A
telling that was taken back needs an `untold` line after it, and before the account's next telling.

A run stops with `entries are missing` if an account is in the sent log, but has no attempt, or its
latest was refused or stands settled as `lost`. It names one account, so put back the others' lines too.
**Other losses don't show in the logs:** if both are put back from an earlier copy, or the lost lines
leave every account in the sent log with an attempt that may have gone, there's no warning. A lost
`started`, `found` or telling can then get an account mailed that has already heard, and a lost `lost` or
`untold` can keep one off the list that hasn't.

A line that can't be read stays in the log, and stops the run with `line N is damaged`. The exception
is a last line that a crash could have left: it's under 136 bytes, and either has a zero byte, or has
no line break and is the start of a line as the tool writes them. That's erased, with the warning
`line N was half-written, and has been dropped`, and the run goes on. **The tool can't tell who wrote
it,** so an unfinished line of yours, such as `B200<tab>phoned` or one with no tabs or small letters, is
dropped too if you leave out its line break. So is a whole last entry that a bad disk has put a zero in.

## The files
Both are UTF-8 CSV with a header, as in sample/. Columns may be in any order, and others are ignored,
but no two may have the same name. Each file has to end with a line break, LF or CRLF, or it's refused
as possibly cut short. The header and empty lines don't count as rows, and a row with a line break
inside quotes is one row.

- **Assignments:** `trade_date`, `account`, `symbol` (the stock), `expiry`, `type` (`call` or `put`),
  `strike`, `contracts` and `contract_size` (shares per contract). Dates are written as 2027-01-06.
- **Positions,** from before the assignments: `account`, `email`, `symbol` and `shares`, which is
  negative if short. An account with no stock needs a row with `symbol` and `shares` left blank.

In the log folder, `DATE.sent` has a line for each notice that the relay accepted. `DATE.attempts` has
each notice that was about to go, the relay's late refusals, what the clerk settled, and each time
that an account was `phoned` or `posted`, with an id of its text. A mistaken one stays there, and a
later `untold` line has its id and the time when it was taken back.

## What's proved, and what's tested
**At most one notice, and a true sent log**
- Proved: a notice is only completed at the relay if the logs say that it's owed, and only after
  they've saved the attempt. Once it has gone, or may have, only the relay's 4xx or 5xx or the clerk's
  `lost` makes it owed again. Nothing makes a notice in the sent log owed again.
- Proved: only the `settle` command settles a notice, for the account and with the finding that the
  clerk gave. Once the logs are open, it tries to exactly when no telling stands, and the latest attempt
  is unconfirmed or stands settled the other way. The latest finding counts as if it had been the only
  one. That `settle` and `untell` open a day's logs if it has any, and else create none, is only tested.
- Proved: an acceptance is only logged after the relay has accepted that account's notice.
  Acceptances, and no other entries, are added to the sent log. A saved entry has been synced, and
  counts at once.
- Proved: an entry's line reads back as the same account, event and id. A run uses every line that it
  reads from the two logs, or else stops. The one exception is a short, unreadable last line that has
  a zero byte, or has no line break and is taken for the start of one of the tool's lines. Opening a
  log cuts nothing else from it, and that only after a warning. Telling such a start from a slip, and
  the warning's words, are only tested.
- Proved: no run goes on if an account has an acceptance, but its latest attempt is missing, was refused
  or stands settled as `lost`. That whole logs do open is only tested.
- Only tested: that the logs keep their entries from one run to the next. That takes in their file
  names and locks, the fresh copy that each run makes of them, and erasing a half-written line. **So
  every rule here about the logs is proved within one run, and only tested across runs,** with simulated
  kills, power cuts, failing disks, lost replies and two runs at once. Lines that are lost from a log
  aren't always noticed.
- Checked on every call: the message that's completed is for the account whose message was offered.

**Every account hears, or the clerk does**
- Proved: `send` only exits with 0 if, by the logs, every assigned account was last mailed or told what
  the files now say. A notice that the clerk settled as `found` counts as mailed. Any other account
  that heard something, or may have, must have last been told that it has no assignments.
- Proved: a run that exits with 2 has mailed nothing, and hasn't tried to add an entry to a log. That
  opening the logs changes nobody's standing is only tested, with the disk failing at each step.
- Proved: once the files and the logs have been read, every account is reported on, and each notice
  that's owed and can be written is offered to the relay, unless the relay or a log fails. The first
  such failure stops the mailing, but not the report. Each account that hasn't had its notice, by mail
  or from the clerk, gets a warning with its name, unless it was only waiting its turn when the
  mailing stopped.
- An account is only held for a fault that its rows really have. That's proved of the check on its
  rows. That nothing else holds it is only tested.
- Proved: a notice that went, or may have, isn't classed as unsent by the run that tried it.
- Only tested: the words of the warnings and the summary, that a good run does exit with 0, telling a
  relay that can't be used from one that refuses an account, and naming an account that has left the
  assignments file.
- An assignments file with no rows names no day. `send` and `pending` then don't read the logs, and
  **exit with 0 even if accounts were mailed from an earlier file.**

**Following up**
- Proved: `pending` lists an account if it's assigned and has heard nothing, if it may have been mailed
  and hasn't been told since, or if it last heard something other than what the files now say. It lists
  no others, exits with 0 exactly when the list is empty, and adds no entry to a log.
- Proved: `told` only exits with 0 once it has saved an entry for the pending account that the clerk
  named, with the clerk's `--by` and the id of that account's text. The entry never goes in the sent
  log. While any telling of it stands, no entry in either log makes that account owed mail, or lets it
  be settled.
- Proved: `untell` only exits with 0 once it has saved one entry, for the account and in the day's logs
  that the clerk named. Once they're open, it tries to exactly when that account has been told since its
  last `untell`. It mails nothing, adds nothing to the sent log, and changes nothing for another account.
- Proved: once a telling is taken back, the account is as if it had never been recorded, except that
  an earlier telling can't be taken back as well. So a notice that went, or may have, doesn't become
  owed. That other days' files are left alone is only tested.
- Proved: an account's text is made from its own rows, and is word for word its notice's, if it has
  one. A bad address never prevents a text.
- Only tested: the list's order, headings and counts, printing it with each account's text, and the
  words of `told`'s and `untell`'s refusals. Random mornings of edits, sends, crashes, calls, slips and
  settlements are compared with a plain model.
- What an account heard is compared with the files by its id, which is 96 bits of a SHA-256 hash. Two
  texts with the same id are taken to be the same.

**A file that's cut short**
- Proved: no row is read from a file whose last line has no line break. No notice is printed or mailed
  unless as many rows were read from each file as its option says, if that was given. A file is only
  refused for its count if all of its rows were read, and their number differs.
- Only tested: what the CSV reader takes for a row, and so that no cut gets past both checks. That's
  tried at every byte of two awkward files. The refusals' words, and that they leave the log folder
  alone, are only tested too.

**What a notice says, and who gets it**
- Proved: a notice that's mailed is made from all the rows of the assignments file that name its
  account, and no others. Each stock is listed once. Its address and prior positions come from that
  account's rows in the positions file. The message that's handed to the SMTP client is that notice,
  for that address alone.
- Proved: a notice never starts a stock from zero for want of a row if its account has a look-alike
  row. Which pair the warning names, if there are several, and which of an account's faults comes
  first, are only tested.
- Proved: the shares delivered and received and the resulting position are worked out exactly. Nobody
  who holds enough shares for every call ends up short.
- Proved: the subject and the top of the text carry the warning exactly when a stock went from zero or
  more to below zero, and the top of the text names each such stock.
- Proved: the text has lines for the assignments, and for each stock's prior position, shares delivered
  or received, and resulting position. Any position below zero is called short.
- Only tested: **that those lines show the right numbers and series,** such as the strike and call or
  put, and that a repeated row gets a line of its own. So are the rest of the wording, that the text
  has nothing extra, and `preview`.
- Only tested: opening the two files, splitting them into rows and cells, and reading their dates and
  numbers, with the reason for refusing one, such as `too large`.

SMTP, TLS and signing in are tested against a real server in test/relay.py, which needs Python and
OpenSSL. The proofs rely on the claims of Stet's own libraries, and take the relay and the clerk at
their word.

A day of 10,000 notices with 2,000,000 positions took about 10 seconds and 500 MB, with a local relay.
`pending` and `told` each took about a second.
