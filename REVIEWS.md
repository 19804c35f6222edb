# Reviews

## 2027-01-07, at 5626689
One bug, which needs a log that has lost lines. None was found with whole logs.

### Bug: lost attempts go unnoticed after a retried notice, and another account is mailed twice
**Input.** A0 and A1 are each assigned on 2027-01-06, and have good rows.
1. `send`. The relay answers A0's last line with 451, and refuses A1's address with 550.
   2027-01-06.attempts now has two lines, A0's `started` and `refused`.
2. `send`. The relay accepts A0's notice. It takes A1's too, but hangs up before it answers.
3. Cut 2027-01-06.attempts back to its first two lines, as restoring an earlier copy of it would. The
   lost lines are A0's second `started` and A1's `started`. 2027-01-06.sent still has A0's `accepted`.
4. `send`, with a working relay.

**Right answer.** Step 4 mails nothing, and exits with 2 for missing entries, as it does when A0 had no
earlier refusal. An account gets at most one notice a day. The owner's exception in NOTES.md is for lost
lines "with none of their accounts in the sent log", and A0 is in it.

**What it did.** It printed `A1: sent`, warned of nothing and exited with 0. The relay had two notices
for A1. Before step 4, `pending` listed A1 as `not mailed`. The same happens if A0's first attempt was
settled as `lost`. And if the lost line for A1 is a `phoned`, the told account is mailed.

### Gaps for the owner to decide
The claims, README.md or NOTES.md name each of these. Each was tried, and could hurt a user. The first
two seem the most worth a look.
- **A mistyped last line of a hand-mended log is erased without a word, if it has no line break.** It's
  taken for a half-written one. With `A0<tab>phoned<tab>unknown<tab>2027-01-07 08:15` last, A0 was mailed,
  with exit code 0. With a `started` and an `accepted` typed like that, it got a second notice. Spaces
  for tabs do it too. With a line break, the run stops. README.md's steps for mending a log ask for
  "a time", but don't say that it needs a zone, as in 2027-01-07T08:15:00Z, or to end the line.
- **Two wrong tellings in a row leave the first standing for good.** After `told`, a correction, `told`
  and `untell`, a second `untell` is refused. The account has heard nothing, and can't be mailed. If
  the files go back to the first text, `send` and `pending` exit with 0.
- A corrected assignments file with no rows makes `send` and `pending` exit with 0, even with
  `--assignment-rows 0`, though accounts were mailed assignments that it withdraws. `told` refuses them.
- Without the row counts, a positions file that's cut between rows gets a covered account mailed as
  newly short. So does holding `BRK.B` and being assigned `BRKPB`, with or without the counts.
- Without the counts, assignment rows that are pasted in twice double the shares in the notice.
- `told` records the files that it's given. If they've changed since `pending`, the account comes off
  the list with a text that it never heard.
- Lost last lines of the log of attempts, with none of their accounts in the sent log, bring no warning.
  A lost `started` gave a second notice, a lost `phoned` got a told account mailed, and a lost `untold`
  left an account that had heard nothing off the list. Another, empty `--log` folder mails everyone again.
- An account that was mailed, told and then untold isn't mailed again, though the ticket calls it owed.
  That's the open question in NOTES.md. It agrees with SPEC.md.

### What was tried
All of it was on the built program, with a scripted relay on the loopback address.
- **Files:** odd numbers, dates, addresses, accounts and symbols, the largest share counts, a byte-order
  mark, repeated columns, swapped and doubled files, pipes, and a cut at every byte with the counts given.
- **Relay:** refusals and hang-ups at each stage, a limit on messages per connection, no EHLO, and
  extra, overlong and non-UTF-8 replies.
- **Logs:** missing, cut, linked, mended by hand, replaced during a run, and too large to add to.
- **Mornings:** 6,000 random edits, sends, tellings, untellings and settlements matched a model that was
  written for this review. 2,250 runs, eight at a time and some killed by signals, mailed nobody twice
  and lost no account or standing telling.
- **Size:** 20,000 notices took 10 s, `pending` on 500,000 accounts 1.5 s, and one account with 100,000
  assignments and 50,000 positions 3 s.

TLS, signing in, a relay that stalls for minutes and power cuts weren't tried.

## 2027-01-07, at d0309ce
A second look at the same code, where the first review didn't go. One small bug, which needs a failing
disk. None was found with a sound disk and whole logs. The bug and the gaps above are still open.

### Bug: `told`, `untell` and `settle` can exit with 2, "nothing was done", and still take effect
**Input.** A0 and A1 are assigned, and A1 has no address.
1. `send`, which mails A0.
2. `told … A1 --by phone`, on a disk that fails the entry's sync and then refuses to cut the file, as
   one that turns read-only on an error would. Put this before the command to get that:
   `strace -f -o trace -e inject=fsync:error=EIO:when=9+ -e inject=ftruncate:error=EROFS`
3. With the disk working again, `pending`. Then mend A1's address, and `send`.

**Right answer.** README.md says that exit code 2 means that nothing was done. So either A1 is still
pending and is then mailed, or step 2 doesn't exit with 2, and says that the telling may stand.

**What it did.** Step 2 exited with 2, saying that a file's "last writes may be lost" and that "the
system reported an error". `pending` then printed `1 mailed, 1 told, 0 pending`, and `send` didn't mail
A1. Both exited with 0. If A1 was a slip, the clerk sees no reason to take it back, and it never hears.
`untell` and `settle --as found` also took effect after exiting with 2. If only the sync fails, A1 stays
pending, though step 2's words and exit code are the same.

### Gaps for the owner to decide
Each was tried, and could hurt a user. The first seems the most worth a look.
- **A mistaken `settle` can't be taken back.** After `--as found` for a notice that never went, the
  account has heard nothing, yet `send` and `pending` exit with 0, and `settle`, `told` and `untell` all
  refuse it. After `--as lost` for one that did go, `--as found` is refused, and the next `send` mails a
  second notice, unless the account is told first. README.md warns of neither.
- Look-alikes are only sought between an account's assigned symbols and its own positions. An account
  with no stock that's assigned a `BRK.B` put and a `BRKB` call is flagged as short of `BRKB`. So is one
  whose covering shares are in a row for `A-1`, while its other rows say `A1`. Neither brings a warning.
- If corrected files both respell an account, as when a spreadsheet turns `00123` into `123`, its address
  gets a second notice. The clerk is only told that `00123` was sent earlier from other files.
- Without the row counts, two stray quotes in one column, such as ditto marks in an ignored `note`
  column, swallow the rows after the first. A covered account was flagged as newly short, with exit
  code 0. With the counts, the file is refused.
- One zero byte in the last line of the log of attempts erases that line without a warning, even if it
  was whole and saved. When that was an unconfirmed notice's `started`, the account got a second notice.
- A stall can last longer than NOTES.md's five minutes. A recipient that stalls after another's notice
  was accepted took ten. A relay that sends one more line of its reply each minute was still holding the
  run, and so the day's logs, when it was stopped after 21 minutes.

### What was tried
All of it was on the built program, with a scripted relay on the loopback address.
- **TLS:** both kinds, with expired, untrusted and misnamed certificates, STARTTLS withheld or refused,
  replies slipped in before the handshake, and resets or plain text in mid-session. No password or
  notice went in the clear, or to an untrusted relay. 10,000 notices over TLS took 7 s.
- **Signing in:** PLAIN and LOGIN, odd and very long names and passwords, and refusals that repeat the
  password, which was never shown.
- **Replies:** 1,968 runs, with 41 different replies at each stage, mailed nobody twice and lost nobody.
- **Stalls,** in real time, at the greeting, handshake, login, recipient, body, last line and goodbye. An
  acceptance that took nine minutes was logged, and silence for ten left the notice held.
- **Failing disks and kills:** 1,420 runs of the five commands that open the logs, each with an error or
  a kill at one of its system calls. None lost an entry, mailed twice or logged a false acceptance.
- **Power cuts** were imitated, by tearing or zeroing the last write at every byte. A trace shows each
  entry, and the folder, synced before anything relies on it. No real one was tried.
- **Two at once:** 210 runs in which `send` was paused at a step of opening, copying or syncing the logs
  while another `send`, `told` or `untell` ran. Nobody was mailed twice, or mailed though told.
- **Text and output:** symbols such as `NULL` and `..`, accounts of 5,000 characters or that look like
  encoded headers, 300 ignored columns, and output that's closed, full or sent into a log.
