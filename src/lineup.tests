import random
import ./ranks { SortKey }

// Each machine's key and height.
type Plain = Map<Serial, (Int, Int)>

fn row(machine: Serial, key: Int, height: Int) -> Row {
  rank = Rank { keys: [SortKey { is_known: true, number: key }], machine }
  Row { machine, rung: if height > 0 { Rung { rank, measure: height } } else { none } }
}

// Returns the machine of each line.
fn lines_of(rows: Plain) -> List<Serial> {
  rows.keys()
    .sorted_by(machine => (rows[machine].0, machine))
    .flat_map(machine => List.filled(Size(rows[machine].1), machine))
}

// Returns the rows in `lines` that are also in `other`.
fn shared_rows(lines: [Serial], other: [Serial]) -> List<Serial> {
  Set.of(lines).keys().filter(machine => other.has(machine))
}

// Returns the length of the longest subsequence that the two have in common.
fn longest_shared(a: [Serial], b: [Serial]) -> Int {
  var lengths = List.filled(b.size + 1, 0)
  for machine in a {
    above = copy lengths
    for at, other in b {
      lengths[at + 1] = if machine == other {
        above[at] + 1
      } else {
        max(above[at + 1], lengths[at])
      }
    }
  }

  lengths[b.size]
}

test "a row whose key is the same moves, if that takes fewer moves" {
  var lineup = Lineup.new()
  _ = lineup.update([row(0, 10, 2), row(1, 11, 1), row(2, 20, 1), row(3, 30, 1), row(4, 40, 1)])
  expect lineup.update([row(2, 1, 1), row(3, 2, 1), row(4, 3, 1)]).moves
    == [Move { from: 0, lines: 2, to: 4 }, Move { from: 0, lines: 1, to: 5 }]
}

test "the fewest moves give the new order, and each carries one whole row" (seed: u64) {
  set_time_limit(120s)
  var rng = random.new(seed), lineup = Lineup.new(), rows = Plain()
  for _ in 0..30 {
    before = lines_of(rows)
    changed = rng.sample(List.filled_by(12, at => Serial(at)), Size(rng.below(9)))
    for machine in changed { rows[machine] = (rng.below(10), rng.below(4)) }
    after = lines_of(rows)
    plan = lineup.update(changed.map(machine => row(machine, rows[machine].0, rows[machine].1)))

    var screen = copy before
    for move in plan.moves {
      machine = screen[move.from]
      expect screen.find(machine) == move.from and screen.count(it => it == machine) == move.lines
      expect after.has(machine)
      screen.remove_range(move.from, move.from + move.lines)
      for _ in 0..move.lines { screen.insert(move.to, machine) }
    }

    lasting = shared_rows(after, before)
    expect shared_rows(screen, after) == lasting
    expect plan.moves.size == lasting.size - longest_shared(shared_rows(before, after), lasting)
    expect lineup.machines() == Set.of(after).keys()
    for machine in changed.filter(machine => lasting.has(machine)) {
      expect screen.find(machine) == before.find(machine).map(at => at + plan.slides[machine])
    }

    // A row that's emptied is deleted between the lasting rows that the moves left it between.
    var top = 0
    for machine in Set.of(screen).keys() {
      offset = lineup.offset_of(machine)
      expect offset >= top
      if after.has(machine) { expect after.find(machine) == offset }
      top = offset + after.count(it => it == machine)
    }
  }
}
