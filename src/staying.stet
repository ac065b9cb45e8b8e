// Chooses the rows that stay where they are when a list changes its order. Every other row takes a
// move, so the fewest moves leave the most rows that are already in order among themselves.

// Some neighboring rows that keep together. A block with a lower `place` is higher in the new
// order.
pub data Block { place: Size, rows: Size }

// The best choice of blocks that ends with one at `place`, and the chain that it adds that block
// to.
data Chain { place: Size, rows: Int, previous: Size? }

// `best` is a Fenwick tree, which names the longest chain that ends in each span of places.
type Chains { all: List<Chain> = [], best: List<Size?> }
  claim every at in 0..@best.size {
    if @best[at] is some(id) { id < @all.size and @all[id].place <= at }
  }
  claim every at in 0..@best.size, chain in @all {
    if (at & (at + 1)) <= chain.place <= at {
      @best[at] is some(id) and @all[id].rows >= chain.rows
    }
  }

// Whether the blocks at these positions are in both the old order and the new one.
pub spec fn can_stay(blocks: [Block], chosen: [Size]) -> Bool {
  (every at in chosen { at < blocks.size }) and every next in 1..chosen.size {
    chosen[next - 1] < chosen[next] and blocks[chosen[next - 1]].place < blocks[chosen[next]].place
  }
}

pub spec fn rows_in(blocks: [Block], chosen: [Size]) -> Int {
  chosen.sum(at => blocks.get(at)?.rows else 0)
}

// Takes blocks in their old order, and returns the positions of those that stay, in order.
pub fn most_that_can_stay(blocks: [Block]) -> List<Size> {
  claim can_stay(blocks, result)
  claim every other: List<Size> {
    if can_stay(blocks, other) { rows_in(blocks, other) <= rows_in(blocks, result) }
  }

  places = (blocks.map(block => block.place).max() else return []) + 1
  var chains = Chains { best: List.filled_by(places, _ => none) }
  for done, block in blocks {
    invariant chains.all.size == done and chains.best.size == places

    // No choice that ends with one of the blocks so far has more rows than that block's chain.
    invariant are_best(chains.all, blocks)

    previous = chains.best_before(block.place)
    above = if previous is some(id) { chains.all[id].rows } else { 0 }
    chains.add(Chain { place: block.place, rows: above + block.rows, previous })
  }

  last = chains.best_before(places) else panic("every block ends a chain")
  prove every other: List<Size> {
    if can_stay(blocks, other) { rows_in(blocks, other) <= chains.all[last].rows }
  } by {
    none_is_better(chains.all, blocks, other)
  }

  blocks_in(chains.all, last, blocks)
}

// Whether each chain adds its block to the longest chain that it can follow.
spec fn are_best(chains: [Chain], blocks: [Block]) -> Bool {
  chains.size <= blocks.size
    and (every at in 0..chains.size {
      chains[at].place == blocks[at].place
        and chains[at].rows >= blocks[at].rows
        and match chains[at].previous {
          some(id) => id < at
            and chains[id].place < chains[at].place
            and chains[at].rows == chains[id].rows + blocks[at].rows
          none => chains[at].rows == blocks[at].rows
        }
    })
    and every at in 0..chains.size, other in 0..at {
      if chains[other].place < chains[at].place {
        chains[at].rows >= chains[other].rows + blocks[at].rows
      }
    }
}

proof fn none_is_better(chains: [Chain], blocks: [Block], chosen: [Size]) {
  require chains.size == blocks.size and are_best(chains, blocks)
  claim if can_stay(blocks, chosen) and chosen.last() is some(last) {
    rows_in(blocks, chosen) <= chains[last].rows
  }

  if chosen.size > 1 { none_is_better(chains, blocks, chosen[..chosen.size - 1]) }
}

fn blocks_in(chains: [Chain], last: Size, blocks: [Block]) -> List<Size> {
  proved require last < chains.size and are_best(chains, blocks)
  claim can_stay(blocks, result) and rows_in(blocks, result) == chains[last].rows

  var backward: List<Size> = [last], first = last
  while chains[first].previous is some(id) {
    invariant first <= last
      and backward.last() == first
      and every at in backward { at < blocks.size }
    invariant every next in 1..backward.size {
      backward[next] < backward[next - 1]
        and blocks[backward[next]].place < blocks[backward[next - 1]].place
    }

    invariant rows_in(blocks, backward) + chains[first].rows - blocks[first].rows
      == chains[last].rows

    backward.push(id)
    first = id
  }

  backward.reversed()
}

// Returns the longest chain that ends above the place, if any does.
fn Chains.best_before(self, place: Size) -> Size? {
  require place <= @best.size
  claim if result is some(id) { id < @all.size and @all[id].place < place }
  claim every chain in @all {
    if chain.place < place { result is some(id) and @all[id].rows >= chain.rows }
  }

  var found: Size? = none, end = place
  while end > 0 {
    invariant end <= place and if found is some(id) { id < @all.size and @all[id].place < place }
    invariant every chain in @all {
      if end <= chain.place < place { found is some(id) and @all[id].rows >= chain.rows }
    }

    if @best[end - 1] is some(id) and beats(@all, id, found) { found = id }
    end &= end - 1
  }

  found
}

fn beats(chains: [Chain], id: Size, other: Size?) -> Bool {
  if other is some(rival) { chains[id].rows > chains[rival].rows } else { true }
}

fn Chains.add(edit self, chain: Chain) {
  claim @all == old @all + [chain] and @best.size == old @best.size

  id = @all.size
  @all.push(chain)
  spec before = @best
  var next: Int = chain.place
  while next < @best.size {
    invariant @best.size == before.size
      and chain.place <= next < 1 << 57
      and (next & (next + 1)) <= chain.place
    invariant every at in 0..before.size {
      @best[at]
        == if (at & (at + 1)) <= chain.place <= at < next and beats(@all, id, before[at]) {
          some(id)
        } else {
          before[at]
        }
    }

    if beats(@all, id, @best[next]) { @best[next] = id }
    next |= next + 1
  }
}
