// Compiled formulas: what each one reads, and what its value is.

import ./program { Signal }
import ./value { Binary, Format, Unary, Value }

// A formula whose names have been resolved, and whose constant parts have been worked out.
pub type Code =
  | constant(Value)
  | load(Signal)
  | unary(Unary, Code)
  | chain(first: Code, links: List<(Binary, Code)>)
  | choice(condition: Code, if_true: Code, if_false: Code)
  | template(List<Part>)

pub type Part = fixed(Text) | field(Code, Format)

// Whether the signal is anywhere in the formula.
pub spec fn Code.mentions(self, signal: Signal) -> Bool {
  match self {
    :constant(_) => false
    :load(loaded) => loaded == signal
    :unary(_, operand) => operand.mentions(signal)
    :chain(first, links) => first.mentions(signal) or any link in links { link.1.mentions(signal) }
    :choice(condition, a, b) =>
      condition.mentions(signal) or a.mentions(signal) or b.mentions(signal)
    :template(parts) => any part in parts { part is :field(code, _) and code.mentions(signal) }
  }
}

// The formula's value, if `load` gives each signal's.
pub spec fn Code.meaning(self, load: fn(Signal) -> Value) -> Value {
  match self {
    :constant(constant) => constant
    :load(signal) => load(signal)
    :unary(operator, operand) => operator.apply(operand.meaning(load))
    :chain(first, links) => chain_meaning(first.meaning(load), links, links.size, load)
    :choice(condition, a, b) => match condition.meaning(load) {
      :bool(holds) => if holds { a.meaning(load) } else { b.meaning(load) }
      else => :unknown
    }
    :template(parts) => value.joined(parts.map(part => part.meaning(load)))
  }
}

// The value of a chain after its first `count` links.
pub spec fn chain_meaning(
  start: Value,
  links: [(Binary, Code)],
  count: Int,
  load: fn(Signal) -> Value,
) -> Value {
  if count <= 0 or count > links.size { return start }
  (operator, operand) = links[count - 1]
  operator.apply(chain_meaning(start, links, count - 1, load), operand.meaning(load))
}

pub spec fn Part.meaning(self, load: fn(Signal) -> Value) -> Value {
  match self {
    :fixed(text) => :text(text)
    :field(code, format) => format.quote(code.meaning(load))
  }
}

pub fn Code.reads(self) -> List<Signal> {
  claim every signal: Signal { result.has(signal) == @mentions(signal) }

  match self {
    :constant(_) => []
    :load(signal) => [signal]
    :unary(_, operand) => operand.reads()
    :chain(first, links) => first.reads() + links.flat_map(((_, operand)) => operand.reads())
    :choice(condition, a, b) => condition.reads() + a.reads() + b.reads()
    :template(parts) => parts.flat_map(part => part.reads())
  }
}

fn Part.reads(self) -> List<Signal> {
  claim every signal: Signal {
    result.has(signal) == (self is :field(code, _) and code.mentions(signal))
  }

  if self is :field(code, _) { code.reads() } else { [] }
}

// Returns the formula with each signal changed for another, going from left to right.
pub fn Code.with_signals<E>(self, change: fn(Signal) -> Signal fails E) -> Code {
  match self {
    :constant(_) => self
    :load(signal) => :load(change(signal))
    :unary(operator, operand) => :unary(operator, operand.with_signals(change))
    :chain(first, links) => :chain(
      first.with_signals(change),
      links.map(((operator, operand)) => (operator, operand.with_signals(change))),
    )
    :choice(condition, a, b) =>
      :choice(condition.with_signals(change), a.with_signals(change), b.with_signals(change))
    :template(parts) => :template(parts.map(part => part.with_signals(change)))
  }
}

pub fn Part.with_signals<E>(self, change: fn(Signal) -> Signal fails E) -> Part {
  if self is :field(code, format) { :field(code.with_signals(change), format) } else { self }
}

// Loads only the signals that it gets to, since a row that loads its number costs time to renumber.
pub fn Code.evaluate(self, load: fn(Signal) -> Value) -> Value {
  claim result == @meaning(load)

  match self {
    :constant(constant) => constant
    :load(signal) => load(signal)
    :unary(operator, operand) => operator.apply(operand.evaluate(load))
    :chain(first, links) => {
      var answer = first.evaluate(load)
      for done, (operator, operand) in links {
        // The loop works forward through the links that `chain_meaning` takes from the end.
        invariant answer == chain_meaning(first.meaning(load), links, done, load)

        if operator.is_settled_by(answer) { continue }
        answer = operator.apply(answer, operand.evaluate(load))
      }

      answer
    }
    :choice(condition, if_true, if_false) => match condition.evaluate(load) {
      :bool(true) => if_true.evaluate(load)
      :bool(false) => if_false.evaluate(load)
      else => :unknown
    }
    :template(parts) => {
      var values = List<Value>()
      for part in parts { values.push(part.evaluate(load)) }

      value.joined(values)
    }
  }
}

fn Part.evaluate(self, load: fn(Signal) -> Value) -> Value {
  claim result == @meaning(load)

  match self {
    :fixed(text) => :text(text)
    :field(code, format) => format.quote(code.evaluate(load))
  }
}

// A formula's value can't change unless one of the signals that it reads does.
pub proof fn only_reads_matter(
  code: Code,
  before: fn(Signal) -> Value,
  after: fn(Signal) -> Value,
) {
  require every signal in code.reads() { before(signal) == after(signal) }
  claim if code.evaluate(before) returns earlier and code.evaluate(after) returns later {
    earlier == later
  }

  only_mentions_matter(code, before, after)
}

proof fn only_mentions_matter(code: Code, before: fn(Signal) -> Value, after: fn(Signal) -> Value) {
  require every signal: Signal {
    if code.mentions(signal) { before(signal) == after(signal) }
  }

  claim code.meaning(before) == code.meaning(after)

  match code {
    :constant(_) | :load(_) => {}
    :unary(_, operand) => only_mentions_matter(operand, before, after)
    :chain(first, links) => {
      only_mentions_matter(first, before, after)
      prove every link in links { link.1.meaning(before) == link.1.meaning(after) } by {
        only_mentions_matter(link.1, before, after)
      }
    }
    :choice(condition, a, b) => {
      only_mentions_matter(condition, before, after)
      only_mentions_matter(a, before, after)
      only_mentions_matter(b, before, after)
    }
    :template(parts) => {
      prove every part in parts { part.meaning(before) == part.meaning(after) } by {
        if part is :field(inner, _) { only_mentions_matter(inner, before, after) }
      }
    }
  }
}
