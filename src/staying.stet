// Chooses the rows that stay where they are when a list changes its order. Every other row takes a
// move, so the fewest moves leave the most rows that are already in order among themselves.

// Some neighboring rows that keep together. A block with a lower `place` is higher in the new
// order.
pub data Block { place: Size, rows: Size }

// Blocks that are in both orders at once: how many rows they have, and which of them is the last.
data Chain { rows: Int = 0, last: Size? = none }

// Takes blocks in their old order, and returns the positions of those that stay, in order.
pub fn most_that_can_stay(blocks: [Block]) -> List<Size> {
  places = (blocks.map(block => block.place).max() else return []) + 1

  // This is a Fenwick tree, with the best chain so far that ends in each span of places.
  var best = List.filled(places, Chain {}), previous = List<Size?>()
  for at, block in blocks {
    above = best_before(best, block.place)
    previous.push(above.last)
    record(edit best, block.place, Chain { rows: above.rows + block.rows, last: at })
  }

  var staying = List<Size>(), next = best_before(best, best.size).last
  while next is some(at) {
    staying.push(at)
    next = previous[at]
  }

  staying.reversed()
}

fn best_before(best: [Chain], place: Size) -> Chain {
  var found = Chain {}, end = place
  while end > 0 {
    if best[end - 1].rows > found.rows { found = best[end - 1] }
    end &= end - 1
  }

  found
}

fn record(edit best: [Chain], place: Size, chain: Chain) {
  var next: Int = place
  while next < best.size {
    if chain.rows > best[next].rows { best[next] = chain }
    next |= next + 1
  }
}
