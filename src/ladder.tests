import random

fn rank(machine: Size) -> Rank { Rank { keys: [], machine } }

fn Tree.is_balanced(self) -> Bool {
  :node(node) = self else return true
  (left, right) = (node.left.weight(), node.right.weight())
  left <= 3 * right and right <= 3 * left and node.left.is_balanced() and node.right.is_balanced()
}

test "agrees with a sorted list, and stays in balance" (seed: u64) {
  set_time_limit(120s)
  var rng = random.new(seed), ladder = Ladder.new(), plain = List<Rung>()
  machines = rng.between(1, 100)
  for _ in 0..300 {
    rung = Rung { rank: rank(Size(rng.below(machines))), measure: rng.below(4) }
    at = plain.count(other => other.rank < rung.rank)
    expect ladder.count_before(rung.rank) == at
    if plain.get(at)?.rank == rung.rank and rng.chance(0.3) {
      ladder.set_measure(at, rung.measure)
      plain[at] = rung
    } else if plain.get(at)?.rank == rung.rank {
      expect ladder.remove(rung.rank) == plain.remove(at)
    } else {
      ladder.add(rung)
      plain.insert(at, rung)
    }

    expect ladder.root.is_balanced()
  }

  expect List.filled_by(ladder.count(), at => copy ladder.at(at)) == plain
  for count in 0..=plain.size {
    expect ladder.measure_before(count) == plain[..count].sum(rung => rung.measure)

    start = Size(rng.below(count + 1))
    var visited = List<(Int, Rung)>()
    ladder.each_nonzero(start, count, (at, rung) => visited.push((at, rung)))
    expect visited == List
      .filled_by(count, at => (at, plain[at]))
      .filter(((at, rung)) => at >= start and rung.measure > 0)
  }
}

test "stays in balance when rungs come and go in order" {
  machines = List.filled_by(500, at => Size(at))
  var ladder = Ladder.new()
  for machine in each(machines, machines.reversed()) {
    ladder.add(Rung { rank: rank(machine), measure: 1 })
    expect ladder.root.is_balanced()
  }

  for machine in each(machines, machines.reversed()) {
    _ = ladder.remove(rank(machine))
    expect ladder.root.is_balanced()
  }
}
