// The latest value of every sensor, and what the current batch has changed.

import scan { Scanner }
import ./syntax { Input, Mistake }
import ./tokens { expect_symbol, expected, read_name }
import ./value { Kind, Value }

type Sensor { kind: Kind, value: Value }

// `before` has the value from the start of the batch, for each sensor that the batch has set.
pub type Readings {
  positions: Map<Text, Size>,
  sensors: List<Sensor>,
  before: Map<Size, Value> = Map(),
}

// The net effect of a batch. A reading that ends the batch as it began isn't here.
pub data Changes { inputs: List<Size> = [] }

pub fn Readings.new(inputs: [Input]) -> Readings {
  Readings {
    positions: Map.of_pairs(List.filled_by(inputs.size, at => (inputs[at].name.text, at))),
    sensors: inputs.map(input => Sensor { kind: input.kind, value: input.initial }),
  }
}

pub fn Readings.input(self, at: Size) -> read Value { @sensors[at].value }

// Takes in one line, such as `level = 42`.
pub fn Readings.add_line(edit self, line: Str) {
  claim if fails { identical(self, old self) }

  var input = tokens.scanner(line)
  name = read_name(edit input, "the name of an input")
  at = @positions.get(name.text)
    else fail Mistake { at: name.at, message: "there's no input called `{name.text}`" }
  reading = read_assignment(edit input, @sensors[at].kind)
  earlier = replace(edit @sensors[at].value, reading)
  if not @before.has(at) { @before[at] = earlier }
}

fn read_assignment(edit input: Scanner, kind: Kind) -> Value {
  expect_symbol(edit input, "=")
  reading = tokens.read_value_of_kind(edit input, kind)
  expect_end(edit input)
  reading
}

fn expect_end(edit input: Scanner) {
  if input.skip_to_token() is not none { fail expected(edit input, "the end of the line") }
}

pub fn Readings.end_batch(edit self) -> Changes {
  before = replace(edit @before, Map())
  Changes {
    inputs: before.filter_map((at, earlier) => if earlier != @input(at) { at } else { none }),
  }
}
