type Action = push(u8) | grow(at: u8, lines: i8)

test "agrees with a plain list" (start: u8, actions: List<Action>) {
  var heights = Heights.new(), plain = List.filled(start, 1)
  for height in plain { heights.push(height) }
  for action in actions {
    match action {
      :push(height) => {
        heights.push(height)
        plain.push(height)
      }
      :grow(at, lines) => if at < plain.size {
        heights.grow(at, lines)
        plain[at] += lines
      }
    }
  }

  for count in 0..=plain.size { expect heights.before(count) == plain[..count].sum() }
  expect heights.total() == plain.sum()
}
