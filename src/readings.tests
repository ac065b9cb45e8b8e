import random
import ./parse
import ./picking { pick }

fn plant() -> Readings {
  source = parse.parse(`
    input level: number = 5
    input shift: text
    input add: bool
    list ovens { heat: number, on: bool = false }
    screen {}
    `)
  Readings.new(source.inputs, source.lists)
}

fn Readings.batch(edit self, lines: Str) -> Changes {
  for line in lines.lines() { @add_line(line) }
  @end_batch()
}

fn refusal(lines: Str) -> Text {
  var readings = plant()
  _ = readings.batch(lines) catch mistake { return "{mistake.at}: {mistake.message}" }
  "accepted"
}

test "an input starts with its initial value, or else is unknown" {
  expect plant().input(0) == :number(5) and plant().input(1) == :unknown
}

test "only a batch's net changes count" {
  var readings = plant()
  expect readings.batch("level = 6\nlevel=7 # a comment") == Changes { inputs: [0] }
  expect readings.input(0) == :number(7)
  expect readings.batch("level = 1\nshift = \"late\"\nlevel = 7.0") == Changes { inputs: [1] }
  expect readings.batch("shift = ?") == Changes { inputs: [1] }
  expect readings.batch("shift = ?") == Changes {}
}

test "a faulty reading is refused" {
  expect refusal("levle = 1") == "0: there's no input called `levle`"
  expect refusal("level 1") == "6: expected `=`"
  expect refusal("level = true") == "8: expected number, but this is bool"
  expect refusal("level = 1,5") == "9: expected the end of the line"
}

fn Readings.ids(self) -> List<Text> { @members(0).map(serial => @machine(serial).id) }

test "machines stay in the order in which they were added" {
  var readings = plant()
  expect readings.batch("add ovens b\nadd ovens 7-a\nadd ovens c\novens[c].heat = 9")
    == Changes { lists: Map.of_pairs([(Size(0), Turnover { added: [0, 1, 2] })]) }
  expect readings.machine(2).values == [:number(9), :bool(false)]
  _ = readings.batch("remove ovens b\nadd ovens b")
  expect readings.ids() == ["7-a", "c", "b"]
}

test "only a batch's net changes to machines count" {
  var readings = plant()
  _ = readings.batch("add ovens a\nadd ovens b")
  expect readings.batch("add ovens c\novens[c].on = true\nremove ovens c") == Changes {}
  expect readings.batch("ovens[a].on = true\novens[b].on = true\novens[a].on = false")
    == Changes { fields: [FieldChange { list: 0, machine: 1, field: 1 }] }

  // A machine that comes back is a new one.
  expect readings.batch("ovens[b].heat = 1\nremove ovens b\nadd ovens b")
    == Changes { lists: Map.of_pairs([(Size(0), Turnover { added: [3], removed: [1] })]) }
  expect readings.machine(3).values == [:unknown, :bool(false)]
}

test "a faulty reading of a machine is refused" {
  expect refusal("add = true") == "accepted"
  expect refusal("add mills a") == "4: there's no list called `mills`"
  expect refusal("add ovens") == "9: expected a machine's id, of letters, digits, _ and -"
  expect refusal("add ovens a b") == "12: expected the end of the line"
  expect refusal("add ovens a\nadd ovens a") == "10: `ovens` already has a machine called `a`"
  expect refusal("remove ovens a") == "13: `ovens` has no machine called `a`"
  expect refusal("ovens[a].on = true") == "6: `ovens` has no machine called `a`"
  expect refusal("add ovens a\novens[a].id = 1") == "9: `ovens` has no reading called `id`"
  expect refusal("add ovens a\novens[a].on = 1") == "14: expected bool, but this is number"
}

test "a mistyped id is refused, and not taken for another" {
  expect refusal("add ovens line#2") == "14: a machine's id can have only letters, digits, _ and -"
  expect refusal("add ovens line\nremove ovens line#2")
    == "17: a machine's id can have only letters, digits, _ and -"
  expect refusal("add ovens-1") == "9: expected a space before the machine's id"
  expect refusal("add ovens line # the second") == "accepted"
}

// `rest` is whatever follows the list's name. Only its words say what the line should do.
test "a line adds or removes exactly the machine that its third word names" (seed: u64) {
  var rng = random.new(seed)
  chars: List<Text> = ["a", "a", "a", "-", "7", " ", " ", " ", "\t", "#", ".", "]", "é"]
  for _ in 0..50 {
    rest = List.filled_by(Size(rng.below(7)), _ => pick(edit rng, chars)).join("")
    words = "ovens{rest}".words().list()
    var named: Text? = none
    if words is ["ovens", id, ..]
        and id.chars.all(char => char is 'a' | '-' | '7')
        and (words.size == 2 or words[2].starts_with("#")) {
      named = id
    }

    var readings = plant()
    readings.add_line("add ovens{rest}") catch _ {}
    expect readings.ids() == if named is some(id) { [id] } else { List<Text>() }

    var full = plant()
    _ = full.batch("add ovens a\nadd ovens aa\nadd ovens -")
    kept = full.ids().filter(id => named != id)
    full.add_line("remove ovens{rest}") catch _ {}
    expect full.ids() == kept
  }
}

// Most digits are those that make a tie, fall just short of one, or carry.
fn random_digits(edit rng: random.Rng, count: Int) -> Text {
  choices = pick(edit rng, ["9"[..], "09", "0459", "0123456789"])
  List.filled_by(Size(count), _ => "{Char(pick(edit rng, choices.bytes))}").join("")
}

test "a reading of any length is the nearest millionth, and a tie goes away from zero" (seed: u64) {
  var rng = random.new(seed)
  for _ in 0..50 {
    (before, after) = (rng.between(1, 13), rng.between(1, 24))
    (whole, fraction) = (random_digits(edit rng, before), random_digits(edit rng, after))
    var exact: i128 = 0
    for digit in (whole + fraction.pad_end(24, '0')).bytes { exact = 10 * exact + digit - '0' }
    millionth: i128 = 1_000_000_000_000_000_000
    nearest = (exact + millionth / 2) / millionth

    // Digits past the 24th can't change which millionth is nearest.
    tail = if after == 24 { random_digits(edit rng, 2000) } else { "" }
    sign = if rng.chance(0.5) { -1 } else { 1 }
    written = "{if sign < 0 { "-" } else { "" }}{whole}.{fraction}{tail}"
    lines = "level = {written}\nadd ovens a\novens[a].heat = {written}"
    if nearest >= 1_000_000_000_000 * 1_000_000 {
      expect refusal(lines).contains("a number can have up to 12 digits before its point")
      continue
    }

    var readings = plant()
    _ = readings.batch(lines)
    expect readings.input(0) is :number(level) and level.units == sign * nearest
    expect readings.machine(0).values[0] == readings.input(0)
  }
}
