// The tests in this folder run the real main on a simulated machine, with a file for each subject.
// This is what they share.
import server/scenarios { CommandResult, run_command }
import /src/main

pub fn with_plan(plan: Str, scene: fn()) {
  scenarios.run(main.main, autostart: false, files: [("plan", plan)], scene)
}

pub fn refused(message: Str) -> CommandResult {
  CommandResult { exit_code: 2, stderr: "keyroom: {message}\n" }
}

pub fn run_issue(master: Str, keys: Int) -> CommandResult {
  run_command("issue plan --under {master} --keys {keys}")
}

// Runs count, and returns Reserved plus Compatible from this master's row.
pub fn allowance_of(master: Str) -> Int {
  table = run_command("count plan").stdout.replace(",", "").replace("+", "")
  for line in table.lines() {
    if line.words().list() is [name, _, _, reserved, _, compatible] and name == master {
      return (reserved.to_int() else panic("{line}")) + (compatible.to_int() else panic("{line}"))
    }
  }

  panic("count has no row for {master}")
}

pub fn blank_warning(name: Str) -> Text {
  "keyroom: warning: an uncut blank may open the lock of {name}\n"
}

pub const repin = "\nCut each key that replaces another, and repin every lock in this list.\n"

pub fn no_replacement(door: Str, master: Str? = none) -> Text {
  refusal = "keyroom: found no safe replacement for {door}, so nothing was changed"
  name = master else return "{refusal}\n"
  "{refusal}. A rekey with --lost {name} --all would shut it out, "
    + "but every key below {name} would change\n"
}

pub type UpToFour = Int where 0 <= it <= 4
