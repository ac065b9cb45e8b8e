fn value_of(text: Str, origin: Origin = :in_screen) -> Value {
  var input = scanner(text)
  read_value(edit input, origin)
}

fn refusal(text: Str, origin: Origin = :in_screen) -> Text {
  _ = value_of(text, origin) catch mistake { return "{mistake.at}: {mistake.message}" }
  "accepted"
}

test "reads each kind of value" {
  expect value_of(" -12.50 # a comment") == :number(-12.5)
  expect value_of("false") == :bool(false)
  expect value_of("?") == :unknown
  expect value_of(`"{a} \"#\" \\ \{ °"`) == :text(`{a} "#" \ { °`)
}

test "a number reads back as it's written" (number: Number) {
  expect value_of(Value.number(number).literal(), each(Origin.all)) == :number(number)
}

test "refuses what isn't a value" {
  expect refusal(each("1.", "1e3", "12rpm", "1.0000001e3"), each(Origin.all))
    == "0: expected a number, such as 12 or 0.5"
  expect refusal(each("1000000000000", "0.0000001"))
    == "0: a number can have up to 12 digits before its point and 6 after"
  expect refusal(each("", "on", ".5")) == "0: expected a number, quoted text, true, false or ?"
  expect refusal(each("\"ab", "\"ab\nc\"")) == "3: expected a closing quote on this line"
  expect refusal("\"a\tb\"") == "2: text can't hold a tab or another control character"
  expect refusal(`"a\n"`) == `2: the only escapes are \", \\ and \{`
}

test "a reading is refused if it needs 13 digits before its point, however it gets there" {
  large =
    each("1000000000000", "999999999999.9999995", "9223372036854.7758075", "99999999999999999999.1")
  expect refusal(large, :in_reading)
    == "0: a number can have up to 12 digits before its point, once it's rounded"
}
