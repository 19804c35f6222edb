# Notes

## Open questions
- **What if the relay's answer is lost?** After a crash or a broken connection at the very end of a
  notice, nobody here can tell whether the relay took it. "Every account hears" and "at most one
  notice" can't both be kept then. The program keeps "at most one": it holds the notice, and names
  it on every run until the clerk has looked it up at the relay and settled it.
- **What do the files look like?** SPEC.md gives no layout, so both are CSV, with the columns in
  README.md. The email addresses are in the positions file. Nothing in either file shows that it's
  complete, or that the positions are from before the assignments, so the clerk has to see to that.

## Rules that must always hold
1. No account gets two notices for one trading day, however often the tool is rerun.
2. An account is in the sent log only if the relay accepted its notice.
3. Every assigned account gets its notice, or else the clerk is told that it didn't. A rerun mails
   the accounts that were missed.
4. A notice lists all of its account's assignments, and nobody else's.
5. The resulting position is the prior one, less the contract size for each assigned call, plus the
   contract size for each assigned put.
6. A stock is flagged, at the top, exactly when its position went from zero or more to below zero.
