// The command line: reads the files, runs a command, and reports to the clerk.
import cli
import io
import system
import ./inputs { Day, Position }
import ./notice { Notice }
import ./stock { Code }
import ./wording

// Emails each account one notice of the day's options assignments.
type Command =
  | preview(assignments: cli.File, positions: cli.File)  // print the notices, and send nothing

Command is cli.Cli

const all_done: u8 = 0
const needs_attention: u8 = 1
const could_not_start: u8 = 2

// The command was refused before it did anything.
data Refused { message: Text }

// An account's notice, or the reason that it can't have one.
type Draft = ready(Notice) | held(account: Code, problem: notice.Problem)

fn read_input<T: Owned, E: Shown>(file: cli.File, parse: fn(Str) -> T fails E) -> T {
  text = io.read_text(file.path()) catch e { fail Refused { message: "{e.unquoted()}" } }
  parse(text) catch e { fail Refused { message: "{file.text()}: {e}" } }
}

fn draft_notices(day: Day, positions: Map<Code, List<Position>>) -> List<Draft> {
  day.by_account.map((account, assignments) => {
    rows = positions.get(account) else List<Position>()
    Draft.ready(notice.prepare(day.date, account, assignments, rows)) catch problem {
      Draft.held(account, problem)
    }
  })
}

fn warn(message: Str) { Log.line("notices: {system.unquoted_line(message)}") }

fn preview(assignments: cli.File, positions: cli.File) -> u8 {
  found = read_input(assignments, inputs.read_assignments)
  accounts = read_input(positions, inputs.read_positions)
  day = found else {
    Console.print("There are no assignments.")
    return all_done
  }

  var exit_code = all_done
  for draft in draft_notices(day, accounts) {
    match draft {
      :ready(ready) => {
        Console.print("To: {ready.address.as_str()}\nSubject: {wording.subject(ready)}\n")
        Console.print(wording.body(ready))
      }
      :held(account, problem) => {
        warn("{account} can't be notified: {problem.message}")
        exit_code = needs_attention
      }
    }
  }

  exit_code
}

fn run(command: Command) -> u8 {
  match command {
    :preview(assignments, positions) => preview(assignments, positions)
  }
}

fn main() -> u8 {
  command = cli.read<Command>("notices") catch e { return cli.report(e) }
  run(command) catch refused {
    warn(refused.message)
    could_not_start
  }
}
