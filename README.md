# Assignment Notice Mailer

Emails each account one notice per trading day. It lists the options that were assigned, the shares
delivered or received and the resulting stock position, with any newly uncovered short stock at the
top. It's safe to rerun: it mails only the accounts that were missed.

## Running it

    stet release -o out/notices
    out/notices preview sample/assignments.csv sample/positions.csv
    mkdir sent-log
    out/notices send sample/assignments.csv sample/positions.csv --log sent-log \
      --from ops@example.com --relay 127.0.0.1:2525 --tls off

`preview` prints the notices and sends nothing. **Give `send` the same `--log` folder every time,**
since that's its only memory of who has been mailed. It never creates the folder.

Without `--tls`, the relay has to offer STARTTLS. Use `--tls implicit` for port 465. To sign in, add
`--user NAME` and set `RELAY_PASSWORD`. To trust an in-house certificate, set `SSL_CERT_FILE`.

| Exit code | Meaning |
|-|-|
| 0 | Every assigned account has had its notice. |
| 1 | Some accounts need attention, and standard error says why. Mend that, and run it again. |
| 2 | Nothing was done, because of a bad option, file or log, or another run on the same day. |

### If a notice "may have been sent"
After a crash, Ctrl-C or a broken connection at the very end of a notice, only the relay knows whether
it went. The tool holds that notice and prints the start of its Message-ID. Look that up in the
relay's records, and settle it as `found`, or as `lost` to have the next `send` mail it:

    out/notices settle 2027-01-06 B200 --as lost --log sent-log

## The files
Both are UTF-8 CSV with a header, as in sample/. Columns may be in any order, and others are ignored.

- **Assignments:** `trade_date`, `account`, `symbol` (the stock), `expiry`, `type` (`call` or `put`),
  `strike`, `contracts` and `contract_size` (shares per contract). Dates are written as 2027-01-06.
- **Positions,** from before the assignments: `account`, `email`, `symbol` and `shares`, which is
  negative if short. An account with no stock needs a row with `symbol` and `shares` left blank.

In the log folder, `DATE.sent` has a line for each notice that the relay accepted. `DATE.attempts` has
each notice that was about to go, the relay's late refusals, and what the clerk settled.

## What's proved, and what's tested
Proved:
- A notice that's put together from an account's rows has all of those assignments, each under its
  own stock. The shares delivered and received and the resulting position are exactly right. Nobody
  who holds enough shares for every call ends up short.
- The stocks that are picked to be flagged are exactly those that went from zero or more to below zero.
- A notice is only completed at the relay if the logs say that it's owed, and only after they've
  saved the attempt. Nothing that's added to the logs makes a sent notice owed again.
- An acceptance is only logged after the relay has accepted that account's notice.

Only tested:
- Reading the CSV files, finding each account's rows and address, and that good rows get a notice.
- The wording, including the flag's place at the top, and the messages and exit codes.
- Writing the logs' files and reading them back, and so "at most once" from one run to the next.
  That's simulated with kills, power cuts, failing disks, lost replies and two runs at once.
- SMTP, TLS and signing in, against a real server in test/relay.py, which needs Python and OpenSSL.

A day of 10,000 notices with 2,000,000 positions took about 10 seconds and 500 MB, with a local relay.
