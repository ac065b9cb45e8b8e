import random

fn is_rising(blocks: [Block]) -> Bool {
  every at in 1..blocks.size { blocks[at - 1].place < blocks[at].place }
}

test "one large block outweighs several small ones" {
  blocks = [Block { place: 2, rows: 3 }, Block { place: 0, rows: 1 }, Block { place: 1, rows: 1 }]
  expect most_that_can_stay(blocks) == [0]
  expect most_that_can_stay([Block { place: 2, rows: 1 }] + blocks[1..]) == [1, 2]
  expect most_that_can_stay([]).is_empty()
}

test "no other choice of blocks leaves more rows in place" (seed: u64) {
  set_time_limit(120s)
  var rng = random.new(seed)
  count = Size(rng.below(9))
  places = rng.sample(List.filled_by(20, at => Size(at)), count)
  blocks = places.map(place => Block { place, rows: Size(rng.between(1, 4)) })
  staying = most_that_can_stay(blocks)
  expect staying.is_sorted() and is_rising(staying.map(at => blocks[at]))

  var choices: List<List<Block>> = [[]]
  for block in blocks { choices = choices + choices.map(chosen => chosen + [block]) }
  most = choices.filter(chosen => is_rising(chosen)).map(chosen => chosen.sum(block => block.rows))
  expect staying.sum(at => blocks[at].rows) == most.max()
}
