// The keyroom command. Only this module touches files and the terminal.
import cli
import io
import system
import ./capacity
import ./cutting { Cuts, Rules }
import ./issuing { TooFewKeys }
import ./keys { Key, Name }
import ./objections
import ./plan { Plan }
import ./plan_file { Mistake }
import ./rekeying { NoReplacement }
import ./replacing { Proposal }
import ./reports { Report }
import ./reserving { TenantCount, TooFewBranches }

// A search can't add a key on the easier terms that one from the file gets. A rekey adds the
// plan's own keys again, and checks the ones that it changes.
claim never uses Plan.add except [
  plan_file.parse,
  Plan.add_found,
  Plan.without,
  Proposal.applied_to,
]

// Whichever command saves the plan, it has only issued reserved keys or added new ones, or else
// made one checked rekey.
claim before plan_file.updated(_, before, after) {
  after.follows(before)
    or any Proposal.applied_to(_, original) returned rekeyed {
      original == before and rekeyed.plan == after
    }
}

claim never uses files except [files.read, change_plan]

// Counts the keys that are left in a master key plan, reserves room for tenants and issues keys.
data Keyroom { command: Command }

type Command =
  | count(plan: cli.File, Count)      // show the room that's left in each branch
  | reserve(plan: cli.File, Reserve)  // set aside a branch for each future tenant
  | issue(plan: cli.File, Issue)      // record new door keys, and print them for the locksmith
  | rekey(plan: cli.File, Rekey)      // retire a lost key, and print what replaces it
  | list(plan: cli.File)              // print every issued key, for the locksmith

data Count {
  find: Size = capacity.default_max_found,  // stop after finding N compatible keys in all
}

data Reserve {
  tenants: TenantCount,   // how many tenants
  keys: Size,             // how many door keys each needs
  under: List<Text>,      // a master to put them under, in place of all the floors
  shares: Text?,          // the positions that each tenant's master shares, such as 3,4
  name: Name = "Tenant",  // what their names begin with
  dry_run: Bool,          // leave the plan as it is
}

data Issue {
  under: Text,    // the master that the keys go under
  keys: Size,     // how many door keys
  dry_run: Bool,  // leave the plan as it is
}

data Rekey {
  lost: Text,     // the key that was lost
  to: Text?,      // the cuts to give it, written as in the plan, in place of a search
  all: Bool,      // replace the keys below it too, as when a tenant has left with them
  dry_run: Bool,  // leave the plan as it is
}

Keyroom is cli.Cli { command as "COMMAND" }
Count is cli.Cli
Reserve is cli.Cli { under as "--under MASTER", shares as "--shares POSITIONS" }
Issue is cli.Cli { under as "--under MASTER" }
Rekey is cli.Cli { lost as "--lost NAME", to as "--to CUTS" }

// A command line that doesn't suit the plan.
data BadRequest { message: Text }

const no_room: u8 = 1
const bad_input: u8 = 2
const output_lost: u8 = 3

fn parse_plan(contents: [u8]) -> (Str, Plan) {
  text = contents.utf8() else fail Mistake { line_number: none, message: "the file isn't UTF-8" }
  (text, plan_file.parse(text))
}

fn warn(warnings: [Text]) {
  for warning in warnings { io.print_error("keyroom: warning: {warning}") }
}

fn load(file: cli.File) -> Plan {
  contents = io.read(file.path())
  (_, plan) = parse_plan(contents)
  warn(reports.retired_key_warnings(plan))
  plan
}

// Whether this is the plan that was last turned into the text of a file.
spec fn was_last_written(plan: Plan) -> Bool {
  last plan_file.updated(_, _, written) returned _ and written == plan
}

// Every command that changes the plan goes through here. `change` returns what to print, and that's
// only passed on once the plan is saved, so no key goes out without being recorded.
fn change_plan<E>(
  file: cli.File,
  is_dry_run: Bool,
  change: pure fn(edit Plan) -> Report fails E,
) -> Report {
  claim never uses files except [files.read, io.update]
  claim if is_dry_run { io.update never called }
  claim if succeeds and not is_dry_run { io.update returned _ }

  if is_dry_run {
    var plan = load(file)
    var report = change(edit plan)
    report.text.add("\nThis was a dry run. Nothing is recorded, so no key may be cut from it.\n")
    return report
  }

  // Nothing can be printed during an update, so the warnings wait until it's over.
  var output = Report { text: "" }, warnings = List<Text>()
  io.update(file.path(), contents => {
    // The bytes that are saved read back as the changed plan.
    claim if succeeds {
      any plan_file.parse(written) returned read_back {
        written.bytes == result and was_last_written(read_back)
      }
    }

    // The change starts from the plan that's in the file.
    claim before plan_file.updated(_, original, _) {
      any plan_file.parse(read) returned parsed { contents == read.bytes and parsed == original }
    }

    (text, before) = parse_plan(contents else fail io.error(file.path(), :missing))
    warnings = reports.retired_key_warnings(before)
    var after = copy before
    output = change(edit after)

    new_text = plan_file.updated(text, before, after)
    if plan_file.parse(new_text) != after { panic("the plan wouldn't read back as it was written") }
    new_text.into_bytes()
  }) catch failure {
    warn(warnings)
    fail failure
  }

  warn(warnings)
  output
}

fn find_key(plan: Plan, name: Str) -> Key {
  plan.find(name) else fail BadRequest { message: "the plan has no key named {name}" }
}

fn find_master(plan: Plan, name: Str) -> Key {
  claim if succeeds {
    plan.keys.has(result) and result.name == name and result.kind != :door
  }

  key = find_key(plan, name)
  if not key.is_master() {
    fail BadRequest { message: "{name} is a door, and not a master" }
  }

  key
}

fn chosen_floors(plan: Plan, names: [Text]) -> List<Key> {
  if not names.is_empty() {
    return Set.of(names).keys().map(name => find_master(plan, name))
  }

  floors = plan.keys.filter(key => key.kind == :floor)
  if floors.is_empty() {
    fail BadRequest { message: "the plan has no floors, so name a master with --under" }
  }

  floors
}

fn parse_positions(plan: Plan, list: Str) -> List<Size> {
  list.split(',').map(word => {
    plan.rules.parse_position(word) else fail BadRequest {
      message: "--shares takes positions from 1 to {plan.rules.cut_count}, with commas between them",
    }
  })
}

fn parse_new_cuts(rules: Rules, lost: Key, word: Str) -> Cuts {
  if rules.parse_cuts(word) is some(cuts) and cuts.size == rules.cut_count { return cuts }

  row = "{rules.cut_count.with_noun("cut")} with depths {rules.shallowest}-{rules.deepest}"
  fail BadRequest { message: "--to takes {row}, written like {rules.show(lost.cuts)}" }
}

fn reserve(edit plan: Plan, options: Reserve) -> Report {
  claim plan.follows(old plan)
  claim if succeeds {
    any reserving.reserve(_, request) returned _ {
      request.tenants == options.tenants and request.doors == options.keys
    }
  }

  request = reserving.Request {
    floors: chosen_floors(plan, options.under),
    tenants: options.tenants,
    doors: options.keys,
    positions: if options.shares is some(list) { parse_positions(plan, list) } else { none },
    name: options.name,
  }

  tenants = reserving.reserve(edit plan, request)
  reports.reservations(plan, tenants, options.keys)
}

fn issue(edit plan: Plan, options: Issue) -> Report {
  claim plan.follows(old plan)

  // What's printed is the list of the keys that were issued for this command line.
  claim if succeeds {
    any issuing.issue(_, master, count) returned issued {
      master.name == options.under
        and count == options.keys
        and any reports.locksmith_list(_, listed) returned report {
          listed == issued and report == result
        }
    }
  }

  master = find_master(plan, options.under)
  issued = issuing.issue(edit plan, master, options.keys)
  reports.locksmith_list(plan, issued)
}

fn rekey(edit plan: Plan, options: Rekey) -> Report {
  // What's printed is the list of the rekey that this command line asked for.
  claim if succeeds and options.to is none {
    any rekeying.rekey(rekeyed, lost, is_all_lost) returned list {
      rekeyed == plan
        and lost.name == options.lost
        and is_all_lost == options.all
        and any reports.rekey_list(_, listed) returned report {
          listed == list and report == result
        }
    }
  }

  claim if succeeds and options.to is some(word) {
    any rekeying.rekey_to(rekeyed, lost, cuts, is_all_lost) returned list {
      rekeyed == plan
        and lost.name == options.lost
        and (old plan).rules.parse_cuts(word) == cuts
        and is_all_lost == options.all
        and any reports.rekey_list(_, listed) returned report {
          listed == list and report == result
        }
    }
  }

  lost = find_key(plan, options.lost)
  if lost.is_reserved {
    fail BadRequest { message: "{lost.name} is only reserved, so it has no key to lose" }
  }

  list = if options.to is some(word) {
    cuts = parse_new_cuts(plan.rules, lost, word)
    rekeying.rekey_to(edit plan, lost, cuts, options.all) catch objection {
      fail BadRequest { message: objections.explain(plan, lost, cuts, objection) }
    }
  } else {
    rekeying.rekey(edit plan, lost, options.all)
  }

  reports.rekey_list(plan, list)
}

spec fn Command.must_save(self) -> Bool {
  match self {
    :reserve(_, options) => not options.dry_run
    :issue(_, options) => not options.dry_run
    :rekey(_, options) => not options.dry_run
    :count(_, _) | :list(_) => false
  }
}

// Returns what to print.
fn run(command: Command) -> Report {
  claim if succeeds and command.must_save() { io.update returned _ }
  claim if not command.must_save() { io.update never called }

  // The plan that's saved and the text that's printed come from the same change. If the file
  // changes meanwhile, the command runs again, and it's the last run that counts.
  claim if succeeds and command is :issue(_, options) and not options.dry_run {
    last issue(changed, options) returned list and result == list and was_last_written(changed)
  }

  claim if succeeds and command is :reserve(_, options) and not options.dry_run {
    last reserve(changed, options) returned table and result == table and was_last_written(changed)
  }

  claim if succeeds and command is :rekey(_, options) and not options.dry_run {
    last rekey(changed, options) returned list and result == list and was_last_written(changed)
  }

  match command {
    :count(file, options) => {
      plan = load(file)
      reports.capacity_table(plan, capacity.survey(plan, options.find))
    }
    :reserve(file, options) =>
      change_plan(file, options.dry_run, (edit plan) => reserve(edit plan, options))
    :issue(file, options) =>
      change_plan(file, options.dry_run, (edit plan) => issue(edit plan, options))
    :rekey(file, options) =>
      change_plan(file, options.dry_run, (edit plan) => rekey(edit plan, options))
    :list(file) => {
      plan = load(file)
      reports.locksmith_list(plan, plan.keys.filter(key => not key.is_reserved))
    }
  }
}

// Prints the message on standard error, with any control characters escaped, and returns the code.
fn report_error(exit_code: u8, message: Str) -> u8 {
  io.report(exit_code, "keyroom: {system.unquoted_line(message)}")
}

// Before a `--`, any argument that looks like an option is one.
fn times_given(option: Str) -> Int {
  arguments = Env.args()
  end = arguments.find_where(argument => argument == "--") else arguments.size
  arguments[..end].count(argument => argument.cut('=').0 == option)
}

fn allow_once(command: Str, option: Str, advice: Str) {
  if times_given(option) > 1 {
    fail BadRequest { message: "{command} takes {option} only once, so {advice}" }
  }
}

// cli keeps only the last value of a repeated option, and for a list its help would invite several.
fn refuse_repeats(command: Command) {
  match command {
    :issue(_, _) => allow_once("issue", "--under", "run it for each master")
    :rekey(_, _) => {
      allow_once("rekey", "--lost", "run it for each key")
      allow_once("rekey", "--to", "choose one row of cuts")
    }
    :count(_, _) | :reserve(_, _) | :list(_) => {}
  }
}

fn main() -> u8 {
  // Nothing is printed until the command has succeeded, and so has saved what it issued. Its
  // warnings go first, so they aren't lost if the rest is.
  claim before io.write_stdout(printed) {
    any run(_) returned report {
      printed == report.text.bytes and warn(report.blank_warnings) returned _
    }
  }

  claim never uses Stdout except [io.write_stdout, cli.read, cli.report]

  keyroom = cli.read<Keyroom>("keyroom") catch e { return cli.report(e) }
  refuse_repeats(keyroom.command) catch e { return report_error(bad_input, e.message) }
  output = run(keyroom.command) catch failure {
    return match failure {
      io.Error(e) => report_error(bad_input, "{e}")
      BadRequest(e) => report_error(bad_input, e.message)
      Mistake(e) => report_error(bad_input, e.explanation())
      TooFewKeys(e) => report_error(no_room, e.explanation())
      TooFewBranches(e) => report_error(no_room, e.explanation())
      NoReplacement(e) => report_error(no_room, e.explanation())
    }
  }

  warn(output.blank_warnings)
  io.write_stdout(output.text) catch e {
    return report_error(output_lost, "the output is incomplete: {e.text()}")
  }

  0
}
