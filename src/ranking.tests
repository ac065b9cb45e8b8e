import random
import ./ranks { SortKey }

test "a limit is rounded down, and allows nothing if it's below 1 or unknown" {
  expect rows_allowed(each(Value.unknown, :number(-1), :number(0), :number(0.999999))) == 0
  expect rows_allowed(:number(1)) == 1
  expect rows_allowed(:number(3.9)) == 3
  expect rows_allowed(:number(999_999_999_999.999999)) == 999_999_999_999
}

fn rank(key: Int, machine: Serial) -> Rank {
  Rank { keys: [SortKey { is_known: true, number: key }], machine }
}

test "a batch's shift is the difference between two plain sorts" (seed: u64) {
  set_time_limit(120s)
  var rng = random.new(seed), ranking = Ranking.new(), keys = Map<Serial, Int>()
  var rows = List<Serial>(), limit: Size? = none
  for _ in 0..30 {
    old_keys = copy keys
    for number in rng.sample(List.filled_by(12, at => at), Size(rng.below(6))) {
      machine = Serial(number)
      key: Int? = if rng.chance(0.8) { rng.below(6) } else { none }
      expect ranking.set(machine, key.map(known => rank(known, machine)))
        == (keys.get(machine) != key)
      if key is some(known) { keys[machine] = known } else { _ = keys.swap_remove(machine) }
    }

    if rng.chance(0.3) {
      limit = if rng.chance(0.8) { Size(rng.below(14)) } else { none }
    }

    shift = ranking.settle(limit)
    in_order = keys.keys().sorted_by(machine => (keys[machine], machine))
    before = replace(edit rows, copy in_order.first_items(limit else in_order.size))
    kept = rows.filter(machine => before.has(machine))

    expect shift.hidden.sorted() == before.filter(machine => not rows.has(machine)).sorted()
    expect shift.shown.sorted() == rows.filter(machine => not before.has(machine)).sorted()
    expect shift.reranked == kept.filter(machine => keys[machine] != old_keys[machine])
    expect shift.renumbered.flat_map(stretch => copy rows[stretch.start..stretch.end])
      == kept.filter(machine => rows.find(machine) != before.find(machine))
    for position, machine in in_order {
      expect ranking.position_of(machine) == position and ranking.machine_at(position) == machine
    }
  }
}
