test "arithmetic is exact to six places, and rounds half away from zero" {
  expect Binary.add.apply(:number(0.1), :number(0.2)) == :number(0.3)
  expect Binary.subtract.apply(:number(1), :number(2.5)) == :number(-1.5)
  expect Binary.multiply.apply(:number(0.000001), :number(0.5)) == :number(0.000001)
  expect Binary.divide.apply(:number(2), :number(-3)) == :number(-0.666667)
  expect Unary.abs.apply(Unary.negate.apply(:number(4))) == :number(4)
}

test "a formula with no answer is unknown" {
  largest = Value.number(999_999_999_999.999999)
  expect Binary.divide.apply(:number(1), :number(0)) == :unknown
  expect Binary.add.apply(largest, :number(0.000001)) == :unknown
  expect Binary.multiply.apply(largest, largest) == :unknown
  expect Binary.divide.apply(largest, :number(0.000001)) == :unknown
  expect Binary.multiply.apply(largest, :number(1)) == largest
}

test "one side can settle `and` and `or` while the other is unknown" {
  expect Binary.either.apply(:unknown, :bool(true)) == :bool(true)
  expect Binary.either.apply(:unknown, :bool(false)) == :unknown
  expect Binary.both.apply(:bool(false), :unknown) == :bool(false)
  expect Binary.both.apply(:bool(true), :unknown) == :unknown
  expect Binary.equal.apply(:unknown, :unknown) == :unknown
}

test "no pair of numbers makes an operator panic" (a: Number, b: Number, format: Format) {
  for operator in Binary.all.filter(operator => operator.level >= 3) {
    expect format.show(operator.apply(:number(a), :number(b))).size >= format.width
  }
}

test "a format rounds and pads" {
  expect Format {}.show(:number(100)) == "100"
  expect Format {}.show(:number(-2.50)) == "-2.5"
  expect Format { places: 0 }.show(:number(99.5)) == "100"
  expect Format { places: 1 }.show(:number(-0.04)) == "0.0"
  expect Format { width: 6, places: 2 }.show(:number(1.005)) == "  1.01"
  expect Format { width: 3, places: 2 }.show(:unknown) == "  ?"
  expect Format { width: 3, padding: :spaces_after }.show(:text("°C")) == "°C "
  expect Format { width: 2 }.show(:bool(false)) == "false"
}

expect Value.text(`a "b" \`).literal() == `"a \"b\" \\"`
