fn value_of(text: Str) -> Value {
  var input = scanner(text)
  read_value(edit input)
}

fn refusal(text: Str) -> Text {
  _ = value_of(text) catch mistake { return "{mistake.at}: {mistake.message}" }
  "accepted"
}

test "reads each kind of value" {
  expect value_of(" -12.50 # a comment") == :number(-12.5)
  expect value_of("false") == :bool(false)
  expect value_of("?") == :unknown
  expect value_of(`"{a} \"#\" \\ \{ °"`) == :text(`{a} "#" \ { °`)
}

test "a number reads back as it's written" (number: Number) {
  expect value_of(Value.number(number).literal()) == :number(number)
}

test "refuses what isn't a value" {
  expect refusal(each("1.", "1e3", "12rpm")) == "0: expected a number, such as 12 or 0.5"
  expect refusal(each("1000000000000", "0.0000001"))
    == "0: a number can have up to 12 digits before its point and 6 after"
  expect refusal(each("", "on", ".5")) == "0: expected a number, quoted text, true, false or ?"
  expect refusal(each("\"ab", "\"ab\nc\"")) == "3: expected a closing quote on this line"
  expect refusal("\"a\tb\"") == "2: text can't hold a tab or another control character"
  expect refusal(`"a\n"`) == `2: the only escapes are \", \\ and \{`
}
