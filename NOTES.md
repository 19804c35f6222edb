# Notes

## Open questions
Should a huge count whose spelling is refused of small ones, such as `.-9e+30`, be called malformed? It's
called "too large", against the rule below. The file is refused either way.

## Rules that must always hold
1. No account gets two notices for one trading day, however often the tool is rerun.
2. An account is in the sent log only if the relay accepted its notice, and nothing then makes that
   notice owed again.
3. Every assigned account gets its notice, by mail or from the clerk, or else the clerk is told that
   it didn't. A rerun mails the accounts that were missed, unless they've been told.
4. A notice lists all of its account's assignments, and nobody else's.
5. The resulting position is the prior one, less the contract size for each assigned call, plus the
   contract size for each assigned put.
6. A stock is flagged, at the top, exactly when its position went from zero or more to below zero.
7. Given a file's true row count, no cut of it, at any byte, gets a wrong notice printed or mailed.
8. A notice never assumes zero shares for want of a row when its account has a look-alike row.
9. The same rows give a notice, or a text, the same words and id in every version, since the logs
   keep the ids.
10. An account is off the pending list only if the last thing that it heard is what the files now
    say, and `send` exits with 0 only if nobody is pending.
11. Once `told` has succeeded, that account is never mailed that day while any telling of it stands,
    even after a crash or with a mended address.
12. `told`, `untell` and `settle` never put an account in the sent log.
13. Once `untell` has succeeded, the telling that it took back counts for nothing, even after a crash.
    It changes nothing for another account or day.
14. A line is only erased from a log if a crash could have left it, and never without a warning. One
    that a crash cut short or left zeros in needs no mending by hand, if it's under 136 bytes.
15. A run that exits with 2 changes no account's standing.

## Other rules
**The files**
- The trading day is the file's `trade_date`, and never the clock's. A file with two dates is refused.
- Accounts and symbols are printable ASCII. Their case and the spaces around them don't matter.
- Lines end in LF or CRLF, and no two columns may have the same name.
- A file's row count takes in every row, even one that has no stock or repeats another, but not the
  header or empty lines. A row with a line break inside quotes is one row.
- A repeated assignment is listed and added up like any other.
- One unreadable row in either file stops the run before anything is sent, even on a day with no
  assignments. The assignments file is checked first. A file is checked for its last line break, then
  its encoding, its rows and its count. One of no bytes is refused for its missing header.
- Shares may have six decimal places, and strikes three. A well-formed number of either sign is "too
  large" beyond about 9 × 10^12 shares, 9 × 10^15 for a strike or 9 × 10^18 for a count. It's
  well-formed if a small number could be spelled that way, so 1e30 shares is refused for its spelling.
  A strike or a count that fits, but is zero or less, "must be above zero".

**Notices**
- A stock that has no row in an account's positions starts from zero, unless the account has a
  look-alike row. A row for the assigned symbol itself always decides.
- The flag looks at the whole day, so a put can cover a call. A flagged notice's subject begins
  "Uncovered short stock".
- An address is used as the account's first row spells it, and a change of case counts as a change.
- An account is held, and the others are mailed, if it isn't in the positions file, hasn't exactly one
  valid ASCII email address, has a look-alike row, has two rows for an assigned stock, or has
  assignments that take a share count beyond about nine trillion. The warning gives the first of these.
  Of several look-alikes, it names the first assigned symbol in the notice's order, and its first such
  row, in capitals. If the account's notice went earlier, or may have, the clerk is told that instead.

**Mailing**
- A notice that the relay refuses, even with a 5xx, is tried again by the next run.
- The mailing stops if the relay can't be used, leaves a notice unconfirmed, or a log can't be written.
  The later accounts are still reported on. Those whose notices are owed are counted as "not reached".
- The relay "can't be used" if a new connection fails before it has accepted the sender. A refusal,
  hang-up or silence after that, and before the notice's last line, holds up only that account. So a
  relay that stalls on recipients is tried for every account.
- On every run, `send` names each pending account that has heard something, or may have, even if it has
  left the assignments file.

**Following up**
- An account's text is its notice without the address or the subject, so a bad address doesn't prevent
  one. Any other fault does, such as being absent from the positions file, which isn't listed as a
  fault of the address. An account with no text has "No figures", and can't be told. The text of one
  that has left the assignments file says that it has no assignments.
- A pending account is headed `not mailed`, with any fault of its address, `may have been mailed` or
  `heard something else`. Those with newly uncovered short stock come first, then the other assigned
  ones, each in the file's order. Last, in ASCII order, are those that have left the file after they
  heard something, or may have.
- Only the last thing that an account heard counts. A mailed notice is right while its words and address
  are unchanged, and a telling while its text is, whatever the address. So an account that was mailed and
  then told counts as told, and is pending again if the files go back to what it was mailed.
- `untell` is refused unless the account has been told since its last `untell`. Any earlier telling that
  wasn't taken back then stands. With none, the account is as its mail left it: owed, mailed or unconfirmed.
- `settle` is refused if a telling stands, the relay answered the latest attempt, or the finding is the one
  that stands. Otherwise it's as if that finding had been given at first. A found notice counts as mailed.
- `told` checks the files, then that there are assignments, the account's spelling, the logs, that it's
  pending, and that it has a text. `untell` checks the spelling, the logs, and that there's a telling to
  take back. Each refusal goes to standard error.

**The logs**
- `DATE.sent` has the relay's acceptances, and `DATE.attempts` every other entry. A mistaken telling or
  finding stays there, and the entry that corrects it has the same id.
- One run at a time works on a day, and another is refused. `pending` lets go of the logs before it prints,
  so a pager holds up no other run.
- Each run replaces a day's logs with fresh copies before it adds to them, so every command but `preview`
  has to be able to write in the log folder. A disk that fails at that stage gives exit code 2.
- A run creates whichever of a day's logs is missing, except that `settle` and `untell` create nothing for
  a day that has neither. The folder itself is never created, and a missing one is reported as that.
- "Entries are missing" if an account is in the sent log, but has no attempt, or its latest was refused or
  stands settled as lost. A telling doesn't stand in for an attempt, or hide a refused or lost one.
- An unreadable last line is dropped as half-written if it's too short to be two lines (under 136 bytes),
  and either has a zero byte, or has no line break and is the start of a line as the program writes them.
  Those have an account in capitals, an id of a date and 24 hex digits, and a time in UTC with three or
  six decimals. A `found`, `lost` or `untold` line may have any id, since it's copied from an entry that
  the clerk may have typed. The warning is given even if the run is then refused.
