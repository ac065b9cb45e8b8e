fn moved(line: Int, count: Int, to: Int) -> Text {
  var screen = "a b c d e".words().map(word => Text(word))
  move = Edit { line, change: :move(count, to) }
  move.apply(edit screen)
  "{move.describe()}: {screen.join(" ")}"
}

test "a move puts its first line at the line that it names" {
  expect moved(5, 1, 2) == "move 5 to 2: a e b c d"
  expect moved(2, 1, 5) == "move 2 to 5: a c d e b"
  expect moved(3, 3, 1) == "move 3-5 to 1: c d e a b"
  expect moved(1, 3, 2) == "move 1-3 to 2: d a b c e"
}
