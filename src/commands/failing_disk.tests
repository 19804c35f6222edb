// `told`, `untell` and `settle` on a disk that fails as the logs are opened, or as an entry is
// saved.
import server/scenarios { CommandResult }
import ../main {
  ann, attempts_log, cy, pending_headings, recipients, run_pending, run_send, run_settle, run_told,
  run_untell, sent_log, with_tool, write_attempts, write_two_accounts,
}

with scenarios

fn in_doubt(account: Str) -> Text {
  "notices: {account}: may or may not have been recorded. Run pending to see\n"
}

test "settle does nothing if the disk is too full for the logs to be opened" {
  with_tool(() => {
    write_attempts(["B200 started the-id"])
    scenarios.set_disk_fault(:full)
    expect run_settle("B200", "lost") == CommandResult {
      exit_code: 2,
      stderr: "notices: log/2027-01-06.attempts: the disk is full\n",
    }

    scenarios.set_disk_fault(:ok)
    expect run_send().exit_code == 1 and recipients() == [ann, cy]
  })
}

test "untell does nothing if the disk is too full for the logs to be opened" {
  with_tool(() => {
    write_attempts(["B200 phoned"])
    scenarios.set_disk_fault(:full)
    expect run_untell("B200") == CommandResult {
      exit_code: 2,
      stderr: "notices: log/2027-01-06.attempts: the disk is full\n",
    }

    scenarios.set_disk_fault(:ok)
    expect run_send().exit_code == 0 and recipients() == [ann, cy]
  })
}

test "a telling that can't be saved isn't reported as told" {
  with_tool(() => {
    scenarios.set_disk_fault(:full)
    expect run_told("B200") == CommandResult {
      exit_code: 1,
      stderr: "notices: log/2027-01-06.attempts: the disk is full\n{in_doubt("B200")}",
    }

    expect attempts_log() == "" and sent_log().is_empty()
    scenarios.set_disk_fault(:ok)
    expect pending_headings().has("B200: not mailed")
  })
}

// Each of these changes A1's standing, which is unconfirmed, or told for `untell`.
type Recording = told | untell | settle

fn Recording.prepare(self) {
  write_two_accounts()
  write_attempts(if self is :untell { ["A1 started", "A1 phoned"] } else { ["A1 started"] })
}

fn Recording.run(self) -> CommandResult {
  match self {
    :told => run_told("a1")
    :untell => run_untell("a1")
    :settle => run_settle("a1", "found")
  }
}

// The disk makes this many changes, and then fails every one until the command has ended.
fn Recording.run_on_failing_disk(self, changes: Int) -> CommandResult {
  failing: List<Int> = [changes] + List.filled(20, 0)
  scenarios.main_host().edit_disk(disk => { disk.failing_changes = failing })
  result = @run()
  scenarios.main_host().edit_disk(disk => { disk.failing_changes = [] })
  result
}

test "if the disk turns read-only as an entry is saved, the clerk hears that it may stand" {
  with_tool(() => {
    command = each(Recording.all)
    command.prepare()
    earlier = run_pending()
    troubled = command.run_on_failing_disk(11)  // The next change is the entry's sync.
    expect run_pending() != earlier
    expect troubled == CommandResult {
      exit_code: 1,
      stderr: "notices: log/2027-01-06.attempts: the system reported an error\n{in_doubt("A1")}",
    }
  })
}

test "wherever the disk fails, exit code 2 means that nobody's standing has changed" {
  set_time_limit(120s)
  with_tool(() => {
    command = each(Recording.all)
    command.prepare()
    earlier = run_pending().stdout

    // These go past the last change that a run makes.
    changes = each(0..=14)
    troubled = command.run_on_failing_disk(changes)
    has_changed = run_pending().stdout != earlier
    if changes == 14 { expect troubled.exit_code == 0 }
    match troubled.exit_code {
      0 => expect has_changed
      2 => expect not has_changed
      else => expect troubled.exit_code == 1 and troubled.stderr.ends_with(in_doubt("A1"))
    }
  })
}
