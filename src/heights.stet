// The heights of things that are stacked on a screen, in a Fenwick tree. Changing a height and
// finding where a thing starts both take logarithmic time, so an edit to a long list stays cheap.

// `sums[at]` is the total height of the things from `span_start(at)` to `at`.
pub type Heights {
  sums: List<Int> = [],
  plain: ProofOnly<Stack> = proof_only(Stack { heights: [] }),
}
  claim @sums.size == @plain.heights.size
  claim every at in 0..@sums.size { @sums[at] == span_sum(@plain.heights, at) }

spec data Stack { heights: List<Int> }

spec fn sum_before(heights: [Int], end: Int) -> Int {
  if 0 <= end <= heights.size { heights[..end].sum() } else { 0 }
}

spec fn span_sum(heights: [Int], at: Size) -> Int {
  sum_before(heights, at + 1) - sum_before(heights, span_start(at))
}

spec fn grown(heights: [Int], at: Size, lines: Int) -> [Int] {
  if at < heights.size {
    heights[..at] + [heights[at] + lines] + heights[at + 1..]
  } else {
    heights
  }
}

fn span_start(at: Size) -> Size { at & (at + 1) }

pub fn Heights.new() -> Heights { Heights {} }

pub fn Heights.count(self) -> Size { @sums.size }

// Returns the total height of the first `count` things.
pub fn Heights.before(self, count: Size) -> Int {
  require count <= @count()
  claim result == sum_before(@plain.heights, count)

  var total = 0, end = count
  while end > 0 {
    invariant end <= count
      and total == sum_before(@plain.heights, count) - sum_before(@plain.heights, end)

    total += @sums[end - 1]
    end = span_start(end - 1)
  }

  total
}

pub fn Heights.total(self) -> Int {
  claim result == @plain.heights.sum()

  @before(@count())
}

pub fn Heights.push(edit self, height: Int) {
  claim @plain.heights == old @plain.heights + [height]

  at = @count()
  sum = @before(at) - @before(span_start(at)) + height
  spec earlier = @plain.heights
  @sums.push(sum)
  @plain = proof_only(Stack { heights: earlier + [height] })
  prove every end in 0..=at { sum_before(@plain.heights, end) == sum_before(earlier, end) }
}

// Makes one thing taller by `lines`, or shorter if that's negative.
pub fn Heights.grow(edit self, at: Size, lines: Int) {
  require at < @count()
  claim @plain.heights == grown(old @plain.heights, at, lines)

  spec earlier = @plain.heights
  spec sums = @sums
  var next: Int = at
  while next < @sums.size {
    invariant @sums.size == sums.size and at <= next < 1 << 57 and (next & (next + 1)) <= at
    invariant every other in 0..sums.size {
      @sums[other] == sums[other] + if span_start(other) <= at <= other < next { lines } else { 0 }
    }

    @sums[next] += lines
    proof next_span_is_nearest(next)
    next |= next + 1
  }

  @plain = proof_only(Stack { heights: grown(earlier, at, lines) })
  prove every end in 0..=earlier.size {
    sum_before(@plain.heights, end) == sum_before(earlier, end) + if at < end { lines } else { 0 }
  }
}

// The next span that holds the one at `at` is at `at | (at + 1)`.
proof fn next_span_is_nearest(at: Size) {
  claim every other: Size {
    if at < other < (at | (at + 1)) { span_start(other) > at }
  }
}
