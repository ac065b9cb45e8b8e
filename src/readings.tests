import ./parse

fn plant() -> Readings {
  source = parse.parse(`input level: number = 5 input shift: text screen {}`)
  Readings.new(source.inputs)
}

fn Readings.batch(edit self, lines: Str) -> Changes {
  for line in lines.lines() { @add_line(line) }
  @end_batch()
}

fn refusal(lines: Str) -> Text {
  var readings = plant()
  _ = readings.batch(lines) catch mistake { return "{mistake.at}: {mistake.message}" }
  "accepted"
}

test "an input starts with its initial value, or else is unknown" {
  expect plant().input(0) == :number(5) and plant().input(1) == :unknown
}

test "only a batch's net changes count" {
  var readings = plant()
  expect readings.batch("level = 6\nlevel=7 # a comment") == Changes { inputs: [0] }
  expect readings.input(0) == :number(7)
  expect readings.batch("level = 1\nshift = \"late\"\nlevel = 7.0") == Changes { inputs: [1] }
  expect readings.batch("shift = ?") == Changes { inputs: [1] }
  expect readings.batch("shift = ?") == Changes {}
}

test "a faulty reading is refused" {
  expect refusal("levle = 1") == "0: there's no input called `levle`"
  expect refusal("level 1") == "6: expected `=`"
  expect refusal("level = true") == "8: expected number, but this is bool"
  expect refusal("level = 1,5") == "9: expected the end of the line"
}
