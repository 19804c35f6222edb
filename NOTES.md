# Notes

## Open questions
None.

## Rules that must always hold
1. No account gets two notices for one trading day, however often the tool is rerun.
2. An account is in the sent log only if the relay accepted its notice, and nothing then makes that
   notice owed again.
3. Every assigned account gets its notice, by mail or from the clerk, or else the clerk is told that
   it didn't. A rerun mails the accounts that were missed, unless they've been told.
4. A notice lists all of its account's assignments, and nobody else's.
5. The resulting position is the prior one, less the contract size for each assigned call, plus the
   contract size for each assigned put.
6. A stock is flagged, at the top, exactly when its position went from zero or more to below zero.
7. Given a file's true row count, no cut of it, at any byte, gets a wrong notice printed or mailed.
8. A notice never assumes zero shares for want of a row when its account has a look-alike row.
9. The same rows give a notice, or a text, the same words and id in every version, since the logs
   keep the ids.
10. An account is off the pending list only if the last thing that it heard is what the files now
    say, and `send` exits with 0 only if nobody is pending.
11. Once `told` has succeeded, that account is never mailed that day while any telling of it stands,
    even after a crash or with a mended address.
12. `told`, `untell` and `settle` never put an account in the sent log.
13. Once `untell` has succeeded, the telling that it took back counts for nothing, even after a crash.
    It changes nothing for another account or day.
14. A line is only erased from a log if a crash could have left it, and never without a warning. One
    that a crash cut short or left zeros in needs no mending by hand, if it's under 136 bytes.
15. A run that exits with 2 changes no account's standing.

## Other rules
The owner has decided these:
- When the relay's answer is lost, "at most one" wins. The notice is held, and named on every run,
  until the clerk has looked it up at the relay and settled it, or has told the account.
- The files are CSV, with the columns in README.md. Nothing in them shows that the positions are from
  before the assignments, so the clerk has to see to that.
- Every assignment row counts and is listed, even one that repeats another.
- A position beyond about nine trillion shares is an unreadable row. It's refused as "too large", as is
  any well-formed number of either sign that its column can't hold.
- A relay that stalls on recipients is tried for every account, for five minutes each.
- Keeping the log folder safe is the clerk's job. An empty one looks like a day's first run, so
  everyone is mailed again. A day's runs stop if an account is in the sent log, but its latest attempt
  is missing, was refused or stands settled as lost. Any other loss of lines goes unnoticed.
- An account's text is its notice without address or subject, and a bad address doesn't prevent one.
  One that was mailed or told, or may have been mailed, and has left the assignments file has a line
  that says so. Any other held account has no text, and can't be told.
- Each of those accounts, and every assigned one, is pending unless the last thing that it heard is
  still right. A mailed notice, even a found one, is right if its words and address are unchanged.
  What the clerk told it is right if its text is unchanged, whatever its address.
- An account that was mailed and then told counts as told, unless it's pending.
- `untell` takes back an account's latest telling, and only if it has been told since its last
  `untell`. Any earlier telling that wasn't taken back then stands, and can no longer be taken back.
  With none, an account that mail didn't reach is owed its notice again. One that was mailed, or may
  have been, goes back to what the mail left it as. The logs keep both entries.
- `settle` replaces the clerk's own finding with the other one, as often as needed and in old logs too.
  It's then as if the latest had been given at first. The logs keep every finding.

The rest:
- The trading day is the file's `trade_date`, and never the clock's. A file with two dates is refused.
- One unreadable row in either file stops the run before anything is sent.
- A file that doesn't end in LF or CRLF is refused for that, before its encoding or its rows are
  looked at. A file of no bytes is refused for its missing header.
- An unreadable row is reported ahead of its file's count, and any fault of the assignments file
  ahead of the positions file's. Both files are checked even if there are no assignments.
- Repeated rows, and rows with no stock, count toward a file's row count.
- An account is held, and the others are mailed, if it isn't in the positions file, hasn't exactly
  one valid ASCII email address, has two rows for an assigned stock, or has assignments that take a
  share count beyond about nine trillion.
- A stock that has no row in an account's positions starts from zero, unless a look-alike row holds
  the account. Shares may have six decimal places, and strikes three.
- The warning of a look-alike names the first such assigned symbol in the notice's order, and its
  first such row, in capitals. It comes after a problem with the email address, and before a repeated
  position or a count that's too large. If the account's notice went earlier, or may have, the clerk
  is told that instead, as for any held account.
- A strike has to be below about 9 × 10^15, and a count below about 9 × 10^18. One that fits but is zero
  or less "must be above zero". A huge number that also has too many decimal places, or is spelled in a
  way that's refused of small ones too, such as 1e30, isn't well-formed, and is refused for that.
- Accounts and symbols are printable ASCII. Their case and the spaces around them don't matter.
- The flag looks at the whole day, so a put can cover a call. A short position that grows isn't
  flagged. A flagged notice's subject begins "Uncovered short stock".
- If a rerun's files would change a sent notice or its address, the clerk is told, with exit code 1,
  and no correction is mailed. The same goes for an account whose notice went, or may have, and that's
  no longer in the assignments file. That lasts until the account is told. A file with no rows names
  no day, so it's compared with nothing.
- Only the last thing that an account heard counts. If it's told of a correction, and the files then
  go back to what it was mailed, it's pending again.
- Being absent from the positions file prevents a text, and isn't listed as a fault of the address.
- `told` checks the files, then that there are assignments, the account's spelling, the logs, that
  it's pending, and that it has a text. Each refusal goes to standard error.
- `untell` checks the account's spelling, then the logs, then that there's a telling to take back.
- What the clerk told an account is kept in the log of attempts, so it's lost if that line is. The
  same goes for taking it back.
- An address is used as the account's first row spells it, and a change of case counts as a change.
- A notice that the relay refuses, even with a 5xx, is tried again by the next run.
- The mailing stops if the relay can't be used, leaves a notice unconfirmed, or a log can't be written.
  The later accounts are still reported on. Those whose notices are owed are counted as "not reached".
- The relay "can't be used" if a new connection fails before it has accepted the sender. A refusal,
  hang-up or silence after that, and before the notice's last line, holds up only that account.
- A notice that the clerk settles as found counts as sent, but isn't added to the sent log.
- A half-written last line of a log is dropped, unless it's long enough to be two lines (136 bytes,
  which one line only reaches with an account of about 60 characters, or a long id that was typed).
  The warning is given even if the run is then refused.
- A line "as the program writes them" has an account in capitals, an id of a date and 24 hex digits,
  and a time in UTC with three or six decimals. A `found`, `lost` or `untold` line may have any id,
  since it's copied from an entry that the clerk may have typed.
- A telling doesn't stand in for an attempt, or hide a refused or lost one, when the sent log is checked
  against the log of attempts.
- Each run replaces a day's logs with fresh copies before it adds to them, so it has to be able to
  write in the log folder, even to settle a notice or take back a telling. `pending` opens them in the
  same way, and may create empty ones, but adds no entry. It lets go of them before it prints, so a
  pager holds up no other run. A disk that fails while the logs are opened gives exit code 2, since no
  entry has been tried.
- `settle` and `untell` create nothing for a day that has neither log. If it has one, they open both,
  as the other commands do. A folder that's missing is still reported as that.
