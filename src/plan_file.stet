// The plan as the manager writes it. README.md describes the format.
import unicode
import ./cutting { Cuts, Depth, Positive, Rules }
import ./keys { Key, Kind, Name }
import ./plan { Plan, Refusal }

pub data Mistake { line_number: Int?, message: Text }

pub fn Mistake.explanation(self) -> Text {
  place = if @line_number is some(number) { "line {number} of the plan" } else { "in the plan" }
  "{place}: {@message}"
}

data Line { number: Int, words: List<Text> }

fn Line.mistake(self, message: Str) -> Mistake { Mistake { line_number: @number, message } }

// The lines that give the rules. Each has to be there once.
table Setting    | word: Str        | example: Str {
  cuts           | "cuts"           | "cuts 6"
  depths         | "depths"         | "depths 0-9"
  max_step       | "max-step"       | "max-step 7"
  min_difference | "min-difference" | "min-difference 1 by 2"
}

// Some editors put a byte-order mark before the first line.
fn words_in(line: Str) -> List<Text> {
  line.trim_prefix("\u{feff}").cut('#').0.words().map(word => copy word)
}

// Lines end only at LF. An editor may start a new one at any of these too, and then a key that
// seems to have its own line could really be part of a comment.
fn is_line_break(c: Char) -> Bool {
  c is '\r' | '\u{b}' | '\u{c}' | '\u{85}' | '\u{2028}' | '\u{2029}'
}

pub fn parse(text: Str) -> Plan {
  var lines = List<Line>()
  for index, line in text.lines() {
    if unicode.trim(line).char_list().any(is_line_break) {
      message = "there's an unusual line break in this line, so retype it"
      fail Mistake { line_number: index + 1, message }
    }

    words = words_in(line)
    if not words.is_empty() { lines.push(Line { number: index + 1, words }) }
  }

  rules = parse_rules(lines)
  var plan = Plan(rules, parse_retired(rules, lines))
  for line in lines {
    first = line.words[0]
    if first == "retired" or Setting.all.any(setting => setting.word == first) { continue }
    key = parse_key(plan, line)
    plan.add(key) catch refusal { fail line.mistake(explain(rules, key, refusal)) }
  }

  if plan.keys.is_empty() {
    fail Mistake { line_number: none, message: "there's no master key" }
  }

  plan
}

fn parse_setting<T: Owned>(lines: [Line], setting: Setting, read: fn([Text]) -> T?) -> T {
  found = lines.filter(line => line.words[0] == setting.word)
  line = found.first() else fail Mistake {
    line_number: none,
    message: "a line such as `{setting.example}` is missing",
  }

  if found.get(1) is some(again) { fail again.mistake("{setting.word} is given twice") }
  read(line.words[1..]) else fail line.mistake("expected a line such as `{setting.example}`")
}

fn parse_rules(lines: [Line]) -> Rules {
  cut_count = parse_setting(lines, :cuts, words => Positive.of(try only_number(words)))
  (shallowest, deepest) = parse_setting(lines, :depths, words => depth_range(words))
  max_step = parse_setting(lines, :max_step, words => Size.of(try only_number(words)))
  (min_differing, min_gap) = parse_setting(lines, :min_difference, words => difference(words))

  // This keeps every count of keys within an Int.
  if (deepest - shallowest + 1).checked_pow(cut_count) is none {
    fail Mistake { line_number: none, message: "the cuts and depths give too many keys to count" }
  }

  Rules { cut_count, shallowest, deepest, max_step, min_differing, min_gap }
}

fn only_number(words: [Text]) -> Int? {
  [word] = words else return none
  word.to_int()
}

fn depth_range(words: [Text]) -> (Depth, Depth)? {
  [word] = words else return none
  (from, some(to)) = word.cut('-') else return none
  shallowest = try Depth.of(try from.to_int())
  deepest = try Depth.of(try to.to_int())
  if shallowest < deepest { (shallowest, deepest) } else { none }
}

fn difference(words: [Text]) -> (Positive, Positive)? {
  match words {
    [count] => (try Positive.of(try count.to_int()), 1)
    [count, "by", gap] => (try Positive.of(try count.to_int()), try Positive.of(try gap.to_int()))
    else => none
  }
}

fn parse_cuts(rules: Rules, line: Line, word: Str) -> Cuts {
  cuts = rules.parse_cuts(word) else fail line.mistake("{word} isn't a row of depths")
  if cuts.size != rules.cut_count {
    fail line.mistake("{word} has {cuts.size.with_noun("cut")}, and not {rules.cut_count}")
  }

  cuts
}

// A retired key may have been cut under older limits, so only its length is checked.
fn parse_retired(rules: Rules, lines: [Line]) -> List<Cuts> {
  var retired = List<Cuts>()
  for line in lines {
    if line.words[0] != "retired" { continue }
    if line.words.size == 1 { fail line.mistake("expected the cuts of a retired key") }
    for word in line.words[1..] { retired.push(parse_cuts(rules, line, word)) }
  }

  retired
}

// Reads `[reserved] KIND NAME CUTS [under MASTER] [shares POSITION...]`.
fn parse_key(plan: Plan, line: Line) -> Key {
  is_reserved = line.words[0] == "reserved"
  words = line.words[if is_reserved { 1 } else { 0 }..]
  [kind_word, name_word, cuts_word, ..] =
    words else fail line.mistake("expected a line such as `door 101 574863 under Floor-1`")

  kind = Kind.from_name(kind_word)
    else fail line.mistake("expected master, floor, tenant or door, and not {kind_word}")

  name = Name.of(name_word) else fail line.mistake("the name has a character that can't be shown")
  cuts = parse_cuts(plan.rules, line, cuts_word)

  [_, _, _, "under", master_name, ..] = words else {
    if kind == :door {
      fail line.mistake("expected `under MASTER` after a door's cuts")
    }

    return Key(name, kind, cuts, none, parse_shares(plan.rules, line, words[3..]), is_reserved)
  }

  master = plan.find(master_name) else fail line.mistake("no earlier line names {master_name}")
  if kind == :door and words.size > 5 { fail line.mistake("a door's line ends with its master") }
  Key(name, kind, cuts, master, parse_shares(plan.rules, line, words[5..]), is_reserved)
}

fn parse_shares(rules: Rules, line: Line, words: [Text]) -> List<Size> {
  if words.is_empty() { return [] }
  if words[0] != "shares" or words.size == 1 or words.any(word => word == "under") {
    fail line.mistake("expected `under MASTER`, and then positions such as `shares 1 2`")
  }

  words[1..].map(word => {
    rules.parse_position(word)
      else fail line.mistake("{word} isn't a position from 1 to {rules.cut_count}")
  })
}

fn explain(rules: Rules, key: Key, refusal: Refusal) -> Text {
  name = key.name
  match refusal {
    :cannot_cut(:wrong_length) => "{name} doesn't have {rules.cut_count} cuts"
    :cannot_cut(:out_of_range(depth)) => {
      "{name} has a cut of depth {depth}, outside {rules.shallowest}-{rules.deepest}"
    }
    :cannot_cut(:too_steep(from, to)) => {
      "{name} steps from {from} to {to}, which is more than {rules.max_step}"
    }
    :retired => "{name} has the cuts of a retired key"
    :near_retired(cuts) =>
      "{name} is reserved, but is too close to the retired key {rules.show(cuts)}"
    :opened_by_retired(cuts) =>
      "{name} is reserved, but the retired key {rules.show(cuts)} would open its lock"
    :no_master => "{name} is under a door, and not a master"
    :name_taken => "there's already a key named {name}"
    :too_close(other) => "{name} is too close to {other}"
    :does_not_share(master, at) => "{name} doesn't have {master}'s cut in position {at + 1}"
    :opens(opener, lock) => "the key of {opener} would open the lock of {lock}"
    :overlaps(other) => {
      "the branches of {name} and {other} overlap: they need different cuts in a position that both share"
    }
  }
}

// Returns `text` with the changes that were made to its plan. The manager's own lines and comments
// stay as they are, except that a key's line follows its key. What's new goes at the end.
pub fn updated(text: Str, before: Plan, after: Plan) -> Text {
  was = Map.of(before.keys, key => (Text(key.name), key))
  now = Map.of(after.keys, key => (Text(key.name), key))
  var output = "", lines = text.split('\n').list()
  for at, line in lines {
    if key_name_in(line) is some(name) {
      output.add(updated_line(after.rules, line, was[name], now.get(name) else continue))
    } else {
      output.add(line)
    }

    if at < lines.size - 1 { output.add("\n") }
  }

  new_keys = after.keys.filter(key => not was.has(key.name)).map(key => key_line(after, key))
  newly_retired = after.retired[before.retired.size..].map(cuts => retired_line(before, cuts))
  line_end = if text.contains("\r\n") { "\r\n" } else { "\n" }
  for line in new_keys + newly_retired {
    if not output.ends_with("\n") { output.add(line_end) }
    output.add(line + line_end)
  }

  output
}

fn key_name_in(line: Str) -> Text? {
  match words_in(line) {
    ["reserved", _, name, ..] => name
    [kind, name, ..] if Kind.from_name(kind) is not none => name
    else => none
  }
}

// A key may have been given new cuts, and it loses the word `reserved` once it's issued.
fn updated_line(rules: Rules, line: Str, was: Key, now: Key) -> Text {
  var edited = copy line
  if now.cuts != was.cuts {
    edited = with_word(line, if was.is_reserved { 3 } else { 2 }, rules.show(now.cuts))
  }

  if was.is_reserved
      and not now.is_reserved
      and edited.cut_text("reserved") is (indent, some(rest)) {
    return "{indent}{rest.trim_start()}"
  }

  edited
}

// Replaces one word of a line, counted from 0, and keeps the spacing around it.
fn with_word(line: Str, index: Size, new_word: Str) -> Text {
  var start = 0, end = 0
  for word in words_in(line)[..=index] {
    start = end + (line[end..].find_bytes(word) else panic("the words are in the line, in order"))
    end = start + word.size
  }

  "{line[..start]}{new_word}{line[end..]}"
}

fn retired_line(before: Plan, cuts: Cuts) -> Text {
  key = before.keys.first_where(key => key.cuts == cuts) else panic("only a key can be retired")
  "retired {before.rules.show(cuts)}  # was {key.name}"
}

fn key_line(plan: Plan, key: Key) -> Text {
  var line = if key.is_reserved { "reserved " } else { "" }
  line.add("{key.kind.name} {key.name} {plan.rules.show(key.cuts)}")
  if plan.master_of(key) is some(master) { line.add(" under {master.name}") }
  if key.is_master() and key.shares.has(true) {
    line.add(" shares")
    for at, is_shared in key.shares {
      if is_shared { line.add(" {at + 1}") }
    }
  }

  line
}
