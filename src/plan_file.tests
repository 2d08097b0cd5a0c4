import random
import tasks
import ./random_plans { random_key, random_model }
import ./samples { small_office }

fn mistake_in(text: Str) -> Text {
  _ = parse(text) catch e { return "{e.line_number else 0}: {e.message}" }
  "none"
}

fn after_adding(line: Str) -> Text { mistake_in("{small_office}{line}\n") }
fn after_changing(from: Str, to: Str) -> Text { mistake_in(small_office.replace(from, to)) }

test "reads the rules, the hierarchy and the retired keys" {
  plan = parse(small_office.replace("difference 1", "difference 1 by 1"))
  expect plan.rules
    == Rules { cut_count: 4, shallowest: 1, deepest: 6, max_step: 4, min_differing: 1, min_gap: 1 }
  expect plan.retired == [[2, 5, 3, 6]]
  expect plan.keys.map(key => key.name) == ["Building", "Ground", "Upstairs", "Acme", "Acme.1"]
  expect plan.keys[3].shares == [true, true, false, false]
  expect plan.keys[4].masters == [[1, 4, 1, 4], [2, 4, 1, 4], [2, 5, 1, 4]]
}

test "a file from Windows reads the same" {
  expect parse("\u{feff}" + small_office.replace("\n", "\r\n")) == parse(small_office)
}

test "mistakes in the rules" {
  expect mistake_in("") == "0: a line such as `cuts 6` is missing"
  expect after_adding("max-step 9") == "12: max-step is given twice"
  expect after_changing("1-6", each("6-1", "1-64", "6"))
    == "2: expected a line such as `depths 0-9`"
  expect after_changing("step 4", "step -1") == "3: expected a line such as `max-step 7`"
  expect after_changing("difference 1", each("difference 0", "difference 1 by 0", "difference 1 2"))
    == "4: expected a line such as `min-difference 1 by 2`"
  expect after_changing("cuts 4", "cuts 25") == "0: the cuts and depths give too many keys to count"
  expect mistake_in(small_office.cut_text("master").0) == "0: there's no master key"
}

test "mistakes in a key's line" {
  expect after_adding("reserved") == "12: expected a line such as `door 101 574863 under Floor-1`"
  expect after_adding("room A 2552") == "12: expected master, floor, tenant or door, and not room"
  expect after_adding("door A 25x2 under Acme") == "12: 25x2 isn't a row of depths"
  expect after_adding("retired 2552 255") == "12: 255 has 3 cuts, and not 4"
  expect after_adding("door A 2552") == "12: expected `under MASTER` after a door's cuts"
  expect after_adding("door A 2552 under Attic") == "12: no earlier line names Attic"
  expect after_adding("door A 2552 under Acme shares 3") == "12: a door's line ends with its master"
  expect after_adding("floor A 4414 under Building shares 5")
    == "12: 5 isn't a position from 1 to 4"
  expect after_adding("floor A 4414 shares 1 under Building")
    == "12: expected `under MASTER`, and then positions such as `shares 1 2`"
}

test "keys that break the rules" {
  expect after_adding("door A 2552 under Acme") == "none"
  expect after_adding("door A 2557 under Acme") == "12: A has a cut of depth 7, outside 1-6"
  expect after_adding("door A 2561 under Acme") == "12: A steps from 6 to 1, which is more than 4"
  expect after_adding("door A 2536 under Acme") == "12: A has the cuts of a retired key"
  expect after_adding("door A 2525 under Acme") == "12: A is too close to Acme.1"
  expect after_adding("door A 2652 under Acme") == "12: A doesn't have Acme's cut in position 2"
  expect after_adding("door A 2515 under Acme") == "12: the key of A would open the lock of Acme.1"
  expect after_adding("door A 2552 under Acme.1") == "12: A is under a door, and not a master"
  expect after_adding("door Acme 2552 under Acme") == "12: there's already a key named Acme"
  expect after_adding("floor A 4514 under Building shares 2").contains("A and Ground overlap")
  expect after_adding("reserved door A 2552 under Acme\nretired 1552")
    == "12: A is reserved, but the retired key 1552 would open its lock"
}

test "a retired key that's deeper than the plan's depths is shown with dashes" {
  text = small_office.replace("difference 1", "difference 1 by 5").cut_text("master").0
  expect mistake_in("{text}retired 1-4-6-10\nreserved master A 1466\n")
    == "7: A is reserved, but is too close to the retired key 1-4-6-10"
}

test "one more line is accepted just if the model tolerates its key" (seed: Int, key_seed: Int) {
  model = random_model(seed)
  var rng = random.new(key_seed)
  for _ in 0..10 {
    key = random_key(edit rng, model)
    var extended = copy model
    extended.keys.push(key)
    text = extended.text()
    mistake = mistake_in(text)
    expect (mistake == "none") == model.tolerates(key)
    expect mistake == "none" or mistake.starts_with("{text.count("\n")}: ")
  }
}

test "whatever ends a comment's line, the next line is read or the plan is refused" (
  seed: Int,
  choice: u8,
) {
  text = random_model(seed).text()
  lines = text.lines()
  at = choice % lines.size

  // These are all that Unicode counts as the end of a line.
  end = each("\n", "\r\n", "\r", "\u{b}", "\u{c}", "\u{85}", "\u{2028}", "\u{2029}")
  commented = "{lines[..=at].join("\n")} # a note{end}{lines[at + 1..].join("\n")}"
  if end.ends_with("\n") or at == lines.size - 1 {
    expect parse(commented) == parse(text)
  } else {
    expect mistake_in(commented).starts_with("{at + 1}: ")
  }
}

test "a damaged plan is read or refused, with no panic or hang" (position: u16, new_byte: u8?) {
  var damaged = copy small_office.bytes
  at = Int(position) % damaged.size
  if new_byte is some(byte) { damaged[at] = byte } else { damaged.truncate(at) }
  _ = tasks.isolated(
    limits: tasks.Limits { cpu: :total(1s), memory: 1 << 28 },
    () => mistake_in(damaged.utf8_lossy()).size,
  )
}

test "an update keeps the manager's text, and its line ends" {
  ends = each("\n", "\r\n")
  text = "{small_office}  reserved  door A 2552 under Acme # reserved in May".replace("\n", ends)
  before = parse(text)
  var after = copy before
  _ = after.issue(5)
  after.add(Key("Bell", :tenant, [3, 1, 1, 4], before.keys[2], [1], is_reserved: true))

  expected = small_office + """
      door A 2552 under Acme # reserved in May
    reserved tenant Bell 3114 under Upstairs shares 1 2

    """
  expect updated(text, before, before) == text
  expect updated(text, before, after) == expected.replace("\n", ends)
}

const shop_rules = "cuts 2\ndepths 1-5\nmax-step 4\nmin-difference 1\n"

// The names here are also words of other lines, or the cuts on their own line.
test "an update rewrites only a key's cuts, and says whose each retired key was" {
  ends = each("\n", "\r\n")
  text = """
    {shop_rules}master 2 1-1 shares 1
      door\t12  12\tunder 2# 12 is the front
    reserved door 55 13 under 2  # Büro
    retired 55 54

    """
  expected = """
    {shop_rules}master 2 1-1 shares 1
      door\t12  14\tunder 2# 12 is the front
    reserved door 55 15 under 2  # Büro
    retired 55 54
    retired 12  # was 12

    """
  expect updated(text.replace("\n", ends), parse(text), parse(expected))
    == expected.replace("\n", ends)
}

test "an update drops the line of a key that's gone, even if it's the last and has no end" {
  ends = each("\n", "\r\n")
  rest = each("", "\n", "\n# the end\n")
  shop = "{shop_rules}master Shop 11 shares 1\n"
  text = "{shop}door A 12 under Shop\nreserved door B 13 under Shop # spare{rest}"
  expected = "{shop}door A 13 under Shop\n{rest.trim_start()}retired 12  # was A\n"
  expect updated(text.replace("\n", ends), parse(text), parse(expected))
    == expected.replace("\n", ends)
}
