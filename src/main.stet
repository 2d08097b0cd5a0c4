// The keyroom command. Only this module touches files and the terminal.
import cli
import io
import system
import ./capacity
import ./plan { Plan }
import ./plan_file { Mistake }
import ./reports

// Counts the keys that are left in a master key plan, reserves room for tenants and issues keys.
data Keyroom { command: Command }

type Command =
  | count(plan: cli.File, Count)  // show the room that's left in each branch
  | list(plan: cli.File)          // print every issued key, for the locksmith

data Count {
  find: Size = 5000,  // stop after finding N compatible keys in all
}

Keyroom is cli.Cli { command as "COMMAND" }
Count is cli.Cli

const bad_input: u8 = 2
const output_lost: u8 = 3

fn parse_plan(contents: [u8]) -> (Str, Plan) {
  text = contents.utf8() else fail Mistake { line_number: none, message: "the file isn't UTF-8" }
  (text, plan_file.parse(text))
}

fn warn_about(plan: Plan) {
  for warning in reports.warnings(plan) { io.print_error("keyroom: warning: {warning}") }
}

fn load(file: cli.File) -> Plan {
  contents = io.read(file.path())
  (_, plan) = parse_plan(contents)
  warn_about(plan)
  plan
}

// Returns what to print.
fn run(command: Command) -> Text {
  match command {
    :count(file, options) => {
      plan = load(file)
      reports.capacity_table(plan, capacity.survey(plan, options.find))
    }
    :list(file) => {
      plan = load(file)
      reports.locksmith_list(plan, plan.keys.filter(key => not key.is_reserved))
    }
  }
}

// Prints the message on standard error, with any control characters escaped, and returns the code.
fn report_error(exit_code: u8, message: Str) -> u8 {
  io.report(exit_code, "keyroom: {system.unquoted_line(message)}")
}

fn main() -> u8 {
  keyroom = cli.read<Keyroom>("keyroom") catch e { return cli.report(e) }
  output = run(keyroom.command) catch failure {
    return match failure {
      io.Error(e) => report_error(bad_input, "{e}")
      Mistake(e) => {
        place = if e.line_number is some(number) {
          "line {number} of the plan"
        } else {
          "in the plan"
        }

        report_error(bad_input, "{place}: {e.message}")
      }
    }
  }

  io.with_stdout(print => print(output)) catch e {
    return report_error(output_lost, "the output is incomplete: {e.text()}")
  }

  0
}
