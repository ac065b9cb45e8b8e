// Rows in the order of their ranks, in a weight-balanced tree. Adding a row, removing one and
// finding where one stands all take logarithmic time.

import ./ranks { Rank }

// The ladder keeps running totals of `measure`. What that measures is up to the ladder's owner.
pub data Rung { rank: Rank, measure: Int }

pub type Ladder { root: Tree = :empty }
  claim is_in_order(@root.rungs())

type Tree = empty | node(Node)

// `count` and `measure` are totals, for the rung and both sides.
type Node { left: Tree, rung: Rung, right: Tree, count: Size, measure: Int }
  claim @count == @left.rungs().size + 1 + @right.rungs().size
  claim @measure == measure_of(@left.rungs()) + @rung.measure + measure_of(@right.rungs())

spec fn Tree.rungs(self) -> [Rung] {
  if self is :node(node) { node.left.rungs() + [node.rung] + node.right.rungs() } else { [] }
}

pub spec fn Ladder.rungs(self) -> [Rung] { @root.rungs() }

spec fn measure_of(rungs: [Rung]) -> Int { rungs.sum(rung => rung.measure) }

spec fn is_in_order(rungs: [Rung]) -> Bool {
  every later in 0..rungs.size, at in 0..later { not (rungs[later].rank < rungs[at].rank) }
}

// Whether just the first `count` rungs come before the rank.
spec fn splits(rungs: [Rung], count: Int, rank: Rank) -> Bool {
  0 <= count <= rungs.size and every at in 0..rungs.size { (rungs[at].rank < rank) == (at < count) }
}

pub fn Ladder.new() -> Ladder { Ladder {} }

pub fn Ladder.count(self) -> Size {
  claim result == @rungs().size

  @root.count()
}

// Returns how many rungs come before the rank, which needn't be on the ladder.
pub fn Ladder.count_before(self, rank: Rank) -> Size {
  claim splits(@rungs(), result, rank)

  @root.count_before(rank)
}

// Returns the total measure of the first `count` rungs.
pub fn Ladder.measure_before(self, count: Size) -> Int {
  require count <= @count()
  claim result == measure_of(@rungs()[..count])

  @root.measure_before(count)
}

pub fn Ladder.at(self, position: Size) -> read Rung {
  require position < @count()
  claim result == @rungs()[position]

  @root.at(position)
}

// Visits each rung from position `start` up to `end` whose measure isn't 0. It takes logarithmic
// time to pass over any number of the others, so long as no measure is negative.
pub fn Ladder.each_nonzero(self, start: Size, end: Size, visit: fn(Size, Rung)) {
  @root.each_nonzero(0, start, end, visit)
}

pub fn Ladder.add(edit self, take rung: Rung) {
  spec before = old @rungs()
  spec place = old @count_before(rung.rank)
  claim @rungs() == before[..place] + [rung] + before[place..]

  position = @count_before(rung.rank)
  @root = inserted(replace(edit @root, :empty), position, rung)
}

pub fn Ladder.remove(edit self, rank: Rank) -> Rung {
  spec before = old @rungs()
  spec place = old @count_before(rank)
  claim result.rank == rank and before.get(place) == result
  claim @rungs() == before[..place] + before[place + 1..]

  position = @count_before(rank)
  (rest, rung) = removed(replace(edit @root, :empty), position)
  if rung.rank != rank { panic("only a rank that's on the ladder is removed") }
  @root = rest
  rung
}

pub fn Ladder.set_measure(edit self, position: Size, measure: Int) {
  require position < @count()
  claim @rungs() == with_measure(old @rungs(), position, measure)

  @root.set_measure(position, measure)
}

spec fn with_measure(rungs: [Rung], position: Size, measure: Int) -> [Rung] {
  rung = rungs.get(position) else return rungs
  rungs[..position] + [Rung { rank: rung.rank, measure }] + rungs[position + 1..]
}

fn Tree.count(self) -> Size {
  claim result == @rungs().size

  if self is :node(node) { node.count } else { 0 }
}

fn Tree.measure(self) -> Int {
  claim result == measure_of(@rungs())

  if self is :node(node) { node.measure } else { 0 }
}

fn Tree.count_before(self, rank: Rank) -> Size {
  proved require is_in_order(@rungs())
  claim splits(@rungs(), result, rank)

  :node(node) = self else return 0
  if node.rung.rank < rank {
    node.left.count() + 1 + node.right.count_before(rank)
  } else {
    node.left.count_before(rank)
  }
}

fn Tree.measure_before(self, count: Size) -> Int {
  proved require count <= @rungs().size
  claim result == measure_of(@rungs()[..count])

  :node(node) = self else return 0
  here = node.left.count()
  if count <= here { return node.left.measure_before(count) }
  node.left.measure() + node.rung.measure + node.right.measure_before(count - here - 1)
}

fn Tree.at(self, position: Size) -> read Rung {
  claim @rungs().get(position) == result

  :node(node) = self else panic("the position is in the tree")
  here = node.left.count()
  if position == here { return node.rung }
  if position < here { node.left.at(position) } else { node.right.at(position - here - 1) }
}

// The tree's own rungs begin at position `first`.
fn Tree.each_nonzero(self, first: Size, start: Size, end: Size, visit: fn(Size, Rung)) {
  :node(node) = self else return
  if node.measure == 0 { return }
  here = first + node.left.count()
  if start < here { node.left.each_nonzero(first, start, end, visit) }
  if start <= here < end and node.rung.measure != 0 { visit(here, node.rung) }
  if here + 1 < end { node.right.each_nonzero(here + 1, start, end, visit) }
}

fn Tree.set_measure(edit self, position: Size, measure: Int) {
  claim @rungs() == with_measure(old @rungs(), position, measure)

  :node(node) = edit self else panic("the position is in the tree")
  here = node.left.count()
  if position < here {
    node.left.set_measure(position, measure)
  } else if position > here {
    node.right.set_measure(position - here - 1, measure)
  } else {
    node.rung.measure = measure
  }

  node.measure = node.left.measure() + node.rung.measure + node.right.measure()
}

fn inserted(take tree: Tree, position: Size, take added: Rung) -> Tree {
  proved require position <= tree.rungs().size
  claim result.rungs() == tree.rungs()[..position] + [added] + tree.rungs()[position..]

  if tree is :empty { return joined(:empty, added, :empty) }
  (left, rung, right) = parts(tree)
  here = left.count()
  if position <= here {
    balanced(inserted(left, position, added), rung, right)
  } else {
    balanced(left, rung, inserted(right, position - here - 1, added))
  }
}

fn removed(take tree: Tree, position: Size) -> (Tree, Rung) {
  claim tree.rungs().get(position) == result.1
  claim result.0.rungs() == tree.rungs()[..position] + tree.rungs()[position + 1..]

  (left, rung, right) = parts(tree)
  here = left.count()
  if position < here {
    (rest, found) = removed(left, position)
    return (balanced(rest, rung, right), found)
  }

  if position > here {
    (rest, found) = removed(right, position - here - 1)
    return (balanced(left, rung, rest), found)
  }

  if right is :empty { return (left, rung) }
  (rest, next) = removed(right, 0)
  (balanced(left, next, rest), rung)
}

fn parts(take tree: Tree) -> (Tree, Rung, Tree) {
  claim tree.rungs() == result.0.rungs() + [result.1] + result.2.rungs()

  :node(node) = take tree else panic("an empty tree has no parts")
  (take node.left, take node.rung, take node.right)
}

fn joined(take left: Tree, take rung: Rung, take right: Tree) -> Tree {
  claim result.rungs() == left.rungs() + [rung] + right.rungs()

  count = left.count() + 1 + right.count()
  measure = left.measure() + rung.measure + right.measure()
  :node(Node { left, rung, right, count, measure })
}

fn Tree.weight(self) -> Int { @count() + 1 }

// Joins two sides that were in balance until one of them gained or lost a rung. The factors 3 and 2
// are the only whole numbers with which a single or a double rotation always restores that.
fn balanced(take left: Tree, take rung: Rung, take right: Tree) -> Tree {
  claim result.rungs() == left.rungs() + [rung] + right.rungs()

  if right.weight() > 3 * left.weight() {
    (inner, top, outer) = parts(right)
    if inner.weight() < 2 * outer.weight() { return joined(joined(left, rung, inner), top, outer) }
    (first, middle, second) = parts(inner)
    return joined(joined(left, rung, first), middle, joined(second, top, outer))
  }

  if left.weight() > 3 * right.weight() {
    (outer, top, inner) = parts(left)
    if inner.weight() < 2 * outer.weight() { return joined(outer, top, joined(inner, rung, right)) }
    (first, middle, second) = parts(inner)
    return joined(joined(outer, top, first), middle, joined(second, rung, right))
  }

  joined(left, rung, right)
}
