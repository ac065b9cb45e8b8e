// Replays random readings through random screens. src/model.tests says what each has to show, and
// src/snapshot.tests which steps have to run.

import random
import ./edit_checks { expect_least_edits, expect_least_moves, make_edits }
import ./model
import ./picking { pick }
import ./random_screens
import ./rig { Rig }
import ./snapshot { Snapshot }
import ./station { Update }

// Changes `count` things in the plant, and gives the rig a batch of the readings that say so.
fn random_batch(
  edit rig: Rig,
  edit rng: random.Rng,
  edit plant: model.Plant,
  count: Int,
  max_machines: Int = 4,
) -> Update {
  for _ in 0..count {
    rig.add_line(random_screens.reading(edit rng, edit plant, max_machines))
  }

  rig.end_batch()
}

// Returns the screen as a new station would draw it.
fn drawn_afresh(rig: Rig) -> List<Text> {
  var screen = List<Text>()
  make_edits(edit screen, station.start(rig.compiled, rig.latest).1.edits)
  screen
}

// Replays random batches, and compares the edited screen with the model's after each.
fn compare_with_model(
  design: model.Design,
  edit rng: random.Rng,
  max_machines: Int = 4,
  max_readings: Int = 6,
) {
  var rig = Rig.new(design.source()), plant = model.Plant {}
  var screen = List<Text>(), lines = design.render(plant)
  make_edits(edit screen, rig.first_drawing.edits)
  expect screen == lines.map(line => line.text)

  for _ in 0..25 {
    count = rng.between(1, max_readings)
    update = random_batch(edit rig, edit rng, edit plant, count, max_machines)
    before = replace(edit lines, design.render(plant))
    make_edits(edit screen, update.edits)
    expect screen == lines.map(line => line.text)
    expect_least_edits(update.edits, before, lines)
    expect_least_moves(update.edits, before, lines)
    expect Set.of(update.runs).size == update.runs.size
    expect update.runs.map(run => run.step).is_sorted()
  }

  expect drawn_afresh(rig) == screen
}

test "after each batch, the edited screen equals the model's fresh rendering" (seed: u64) {
  set_time_limit(120s)
  var rng = random.new(seed)
  design = random_screens.design(edit rng)
  compare_with_model(design, edit rng)
}

test "long and deep formulas give the model's answers" (seed: u64) {
  set_time_limit(120s)
  var rng = random.new(seed)
  design = random_screens.formulas(edit rng)
  compare_with_model(design, edit rng)
}

test "formulas with parts that a constant rules out give the model's answers" (seed: u64) {
  set_time_limit(120s)
  var rng = random.new(seed)
  design = random_screens.switched(edit rng)
  compare_with_model(design, edit rng)
}

test "long lists give the model's screen, as their machines come and go" (seed: u64) {
  set_time_limit(120s)
  var rng = random.new(seed)
  design = random_screens.flat(edit rng)
  compare_with_model(design, edit rng, max_machines: 80, max_readings: 250)
}

test "ordered lists inside each other give the model's screen, by the fewest moves" (seed: u64) {
  set_time_limit(120s)
  var rng = random.new(seed)
  depth = rng.between(2, 3)
  design = random_screens.ordered(edit rng, depth)
  compare_with_model(
    design,
    edit rng,
    max_machines: if depth == 2 { 5 } else { 3 },
    max_readings: 12,
  )
}

test "long ordered lists give the model's screen, whether few rows change or most do" (seed: u64) {
  set_time_limit(120s)
  var rng = random.new(seed)
  design = random_screens.ordered(edit rng, 1)
  max_readings = if rng.chance(0.5) { 20 } else { 200 }
  compare_with_model(design, edit rng, max_machines: 40, max_readings: max_readings)
}

test "rows that start and stop reading their numbers give the model's screen" (seed: u64) {
  set_time_limit(120s)
  var rng = random.new(seed)
  depth = rng.between(1, 2)
  design = random_screens.numbered(edit rng, depth)
  compare_with_model(design, edit rng, max_machines: if depth == 1 { 10 } else { 4 })
}

test "lists that are often empty give the model's screen, with their rows or their `else`" (
  seed: u64,
) {
  set_time_limit(120s)
  var rng = random.new(seed)
  design = random_screens.often_empty(edit rng)
  compare_with_model(design, edit rng, max_machines: 2)
}

// Replays random batches, and compares the steps that each runs with those that it has to.
fn compare_with_snapshots(design: model.Design, edit rng: random.Rng, max_machines: Int = 4) {
  var rig = Rig.new(design.source()), plant = model.Plant {}
  var before = Snapshot.of(rig.compiled, rig.latest)
  for _ in 0..25 {
    count = rng.between(1, 6)
    runs = Set.of(random_batch(edit rig, edit rng, edit plant, count, max_machines).runs)
    after = Snapshot.of(rig.compiled, rig.latest, before)
    reached = after.reached_since(before)
    expect runs.difference(reached).keys() == []
    expect reached.difference(runs).keys() == []
    before = after
  }
}

test "a batch runs each step that its changes reach, and no other" (seed: u64) {
  set_time_limit(120s)
  var rng = random.new(seed)
  design = random_screens.design(edit rng)
  compare_with_snapshots(design, edit rng)
}

test "rows that cross a limit or get another number run just the steps that they must" (seed: u64) {
  set_time_limit(120s)
  var rng = random.new(seed)
  depth = rng.between(1, 2)
  design = random_screens.ordered(edit rng, depth)
  compare_with_snapshots(design, edit rng, max_machines: if depth == 1 { 10 } else { 4 })
}

test "a renumbered row runs nothing, unless it reads its number" (seed: u64) {
  set_time_limit(120s)
  var rng = random.new(seed)
  depth = rng.between(1, 2)
  design = random_screens.numbered(edit rng, depth)
  compare_with_snapshots(design, edit rng, max_machines: if depth == 1 { 10 } else { 4 })
}

// This needs no model: a line that has no `?` would have been there with the sensor working too.
fn expect_nothing_new_from_dead_sensors(design: model.Design, edit rng: random.Rng) {
  var rig = Rig.new(design.source()), plant = model.Plant {}
  for _ in 0..40 {
    reading = random_screens.reading(edit rng, edit plant)
    rig.add_line(reading)
    (sensor, some(_)) = reading.cut('=') else continue
    var failed = copy rig
    failed.add_line("{sensor}= ?")

    working = drawn_afresh(rig)
    var next = 0
    for line in drawn_afresh(failed).filter(line => not line.has('?')) {
      while next < working.size and working[next] != line { next += 1 }
      expect working.get(next) == line
      next += 1
    }
  }
}

// Ordered lists are left out, since a dead sensor changes their order and what's in their limit.
test "when a sensor dies, lines can vanish or show `?`, but say nothing new" (seed: u64) {
  set_time_limit(120s)
  var rng = random.new(seed)
  design = random_screens.design(edit rng, may_use_known: false, may_order: false)
  expect_nothing_new_from_dead_sensors(design, edit rng)
}

test "a sensor that dies doesn't bring on a list's `else`" (seed: u64) {
  set_time_limit(120s)
  var rng = random.new(seed)
  design = random_screens.often_empty(edit rng, may_use_known: false, may_order: false)
  expect_nothing_new_from_dead_sensors(design, edit rng)
}

const word_chars = ascii_set_where(c => c is 'a'..='z' | '0'..='9')

// Writes one name or keyword in place of another, anywhere after the inputs and lists.
fn with_slip(source: Str, edit rng: random.Rng) -> Text {
  var words = List<(Int, Int)>(), at = source.find_bytes("panel") else panic("a design has panels")
  while at < source.size {
    end = source.skip(at, word_chars)
    if end > at { words.push((at, end)) }
    at = end + 1
  }

  (from, to) = pick(edit rng, words)
  (other_from, other_to) = pick(edit rng, words)
  "{source[..from]}{source[other_from..other_to]}{source[to..]}"
}

// The compiler and the station panic at anything that the checker should have refused.
test "a screen with a slip in it is either refused or kept up to date" (seed: u64) {
  set_time_limit(120s)
  var rng = random.new(seed)
  original = random_screens.design(edit rng).source()
  for _ in 0..20 {
    source = with_slip(original, edit rng)
    var rig = Rig.new(source) catch mistake {
      expect mistake.at <= source.size
      continue
    }

    var plant = model.Plant {}, screen = drawn_afresh(rig)
    for _ in 0..4 {
      make_edits(edit screen, random_batch(edit rig, edit rng, edit plant, count: 6).edits)
    }

    expect screen == drawn_afresh(rig)
  }
}
