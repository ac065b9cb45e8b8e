// Compiled formulas: what each one reads, and what its value is.

import ./program { Signal }
import ./value { Binary, Format, Unary, Value }

// A formula whose names have been resolved, and whose constant parts have been worked out.
pub type Code =
  | constant(Value)
  | load(Signal)
  | unary(Unary, Code)
  | chain(first: Code, links: List<(Binary, Code)>)
  | choice(condition: Code, if_true: Code, if_false: Code)
  | template(List<Part>)

pub type Part = fixed(Text) | field(Code, Format)

// Whether the signal is anywhere in the formula.
pub spec fn Code.mentions(self, signal: Signal) -> Bool {
  match self {
    :constant(_) => false
    :load(loaded) => loaded == signal
    :unary(_, operand) => operand.mentions(signal)
    :chain(first, links) => first.mentions(signal) or any link in links { link.1.mentions(signal) }
    :choice(condition, a, b) =>
      condition.mentions(signal) or a.mentions(signal) or b.mentions(signal)
    :template(parts) => any part in parts { part is :field(code, _) and code.mentions(signal) }
  }
}

// The formula's value, if `load` gives each signal's.
pub spec fn Code.meaning(self, load: fn(Signal) -> Value) -> Value {
  match self {
    :constant(constant) => constant
    :load(signal) => load(signal)
    :unary(operator, operand) => operator.apply(operand.meaning(load))
    :chain(first, links) => chain_meaning(first.meaning(load), links, links.size, load)
    :choice(condition, a, b) => match condition.meaning(load) {
      :bool(holds) => if holds { a.meaning(load) } else { b.meaning(load) }
      else => :unknown
    }
    :template(parts) => value.joined(parts.map(part => part.meaning(load)))
  }
}

// The value of a chain after its first `count` links.
spec fn chain_meaning(
  start: Value,
  links: [(Binary, Code)],
  count: Int,
  load: fn(Signal) -> Value,
) -> Value {
  if count <= 0 or count > links.size { return start }
  (operator, operand) = links[count - 1]
  operator.apply(chain_meaning(start, links, count - 1, load), operand.meaning(load))
}

spec fn Part.meaning(self, load: fn(Signal) -> Value) -> Value {
  match self {
    :fixed(text) => :text(text)
    :field(code, format) => format.quote(code.meaning(load))
  }
}

pub fn Code.reads(self) -> List<Signal> {
  claim every signal: Signal { result.has(signal) == @mentions(signal) }

  match self {
    :constant(_) => []
    :load(signal) => [signal]
    :unary(_, operand) => operand.reads()
    :chain(first, links) => first.reads() + links.flat_map(((_, operand)) => operand.reads())
    :choice(condition, a, b) => condition.reads() + a.reads() + b.reads()
    :template(parts) => parts.flat_map(part => part.reads())
  }
}

fn Part.reads(self) -> List<Signal> {
  claim every signal: Signal {
    result.has(signal) == (self is :field(code, _) and code.mentions(signal))
  }

  if self is :field(code, _) { code.reads() } else { [] }
}

pub fn Code.evaluate(self, load: fn(Signal) -> Value) -> Value {
  claim result == @meaning(load)

  match self {
    :constant(constant) => constant
    :load(signal) => load(signal)
    :unary(operator, operand) => operator.apply(operand.evaluate(load))
    :chain(first, links) => {
      var answer = first.evaluate(load)
      for done, (operator, operand) in links {
        invariant answer == chain_meaning(first.meaning(load), links, done, load)

        answer = operator.apply(answer, operand.evaluate(load))
      }

      answer
    }
    :choice(condition, if_true, if_false) => match condition.evaluate(load) {
      :bool(true) => if_true.evaluate(load)
      :bool(false) => if_false.evaluate(load)
      else => :unknown
    }
    :template(parts) => {
      var values = List<Value>()
      for done, part in parts {
        invariant values == parts[..done].map(each => each.meaning(load))

        values.push(part.evaluate(load))
      }

      prove values == parts.map(part => part.meaning(load))
      value.joined(values)
    }
  }
}

fn Part.evaluate(self, load: fn(Signal) -> Value) -> Value {
  claim result == @meaning(load)

  match self {
    :fixed(text) => :text(text)
    :field(code, format) => format.quote(code.evaluate(load))
  }
}

// The formula's value if the signals have these values, and any others are unknown.
spec fn Code.meaning_in(self, values: Map<Signal, Value>) -> Value {
  @meaning(signal => values.get(signal) else :unknown)
}

pub fn folded_unary(operator: Unary, take operand: Code) -> Code {
  claim every values: Map<Signal, Value> {
    result.meaning_in(values) == Code.unary(operator, operand).meaning_in(values)
  }

  if operand is :constant(constant) {
    :constant(operator.apply(constant))
  } else {
    :unary(operator, operand)
  }
}

// Only the start of a chain is worked out now, since regrouping could change how it rounds.
pub fn folded_chain(take first: Code, take links: List<(Binary, Code)>) -> Code {
  claim every values: Map<Signal, Value> {
    result.meaning_in(values) == Code.chain(first, links).meaning_in(values)
  }

  :constant(constant) = first else return :chain(first, links)
  var start = constant
  for done, (operator, operand) in links {
    invariant every values: Map<Signal, Value> { start == chain_in(constant, links, done, values) }

    :constant(right) = operand else {
      proof chain_splits(constant, links, done, links.size - done)
      return :chain(:constant(start), links[done..])
    }

    start = operator.apply(start, right)
  }

  :constant(start)
}

proof fn chain_splits(start: Value, links: [(Binary, Code)], done: Int, more: Int) {
  require 0 <= done and 0 <= more and done + more <= links.size
  claim every values: Map<Signal, Value> {
    middle = chain_in(start, links, done, values)
    chain_in(start, links, done + more, values) == chain_in(middle, links[done..], more, values)
  }

  if more > 0 { chain_splits(start, links, done, more - 1) }
}

spec fn chain_in(
  start: Value,
  links: [(Binary, Code)],
  count: Int,
  values: Map<Signal, Value>,
) -> Value {
  chain_meaning(start, links, count, signal => values.get(signal) else :unknown)
}

// Returns the formula for quoted text, with its constant fields worked out.
pub fn folded_template(take parts: List<Part>) -> Code {
  // It has the same text as before, and is incomplete in the same cases.
  claim every values: Map<Signal, Value> {
    (text, is_known) = (text_in(parts, values), all_known(parts, values))
    match result {
      :constant(whole) =>
        whole.kind() == :text and whole.words() == text and whole.is_known() == is_known
      :template(kept) => text_in(kept, values) == text and all_known(kept, values) == is_known
      else => false
    }
  }

  // Fixed text can't record that the whole is incomplete, so an unknown constant stays a field.
  has_gap = parts.any(part => part is :field(:constant(constant), _) and not constant.is_known())
  merged = merge_constants(parts)
  prove every values: Map<Signal, Value> {
    all_known(parts, values) == (not has_gap and all_known(merged, values))
  }

  text: Text = match merged {
    [] => ""
    [:fixed(whole)] => whole
    else => return :template(if has_gap { parts } else { merged })
  }

  :constant(if has_gap { :incomplete(text) } else { :text(text) })
}

spec fn Part.meaning_in(self, values: Map<Signal, Value>) -> Value {
  @meaning(signal => values.get(signal) else :unknown)
}

spec fn text_in(parts: [Part], values: Map<Signal, Value>) -> [u8] {
  parts.flat_map(part => part.meaning_in(values).words())
}

spec fn all_known(parts: [Part], values: Map<Signal, Value>) -> Bool {
  every part in parts { part.meaning_in(values).is_known() }
}

// A field whose value is constant joins the fixed text around it.
pub fn merge_constants(parts: [Part]) -> List<Part> {
  claim every values: Map<Signal, Value> { text_in(result, values) == text_in(parts, values) }
  claim every part in result {
    part is :fixed(_) or (parts.has(part) and part is not :field(:constant(_), _))
  }

  claim every part in parts {
    part is :fixed(_) | :field(:constant(_), _) or result.has(part)
  }

  var merged = List<Part>(), fixed = ""
  for done, part in parts {
    invariant every values: Map<Signal, Value> {
      text_in(merged, values) + fixed == text_in(parts[..done], values)
    }

    match part {
      :fixed(text) => fixed.add(text)
      :field(:constant(constant), format) => fixed.add(format.show(constant))
      :field(_, _) => {
        if not fixed.is_empty() { merged.push(:fixed(replace(edit fixed, ""))) }
        merged.push(part)
      }
    }
  }

  if not fixed.is_empty() { merged.push(:fixed(fixed)) }
  merged
}

// A formula's value can't change unless one of the signals that it reads does.
pub proof fn only_reads_matter(
  code: Code,
  before: fn(Signal) -> Value,
  after: fn(Signal) -> Value,
) {
  require every signal in code.reads() { before(signal) == after(signal) }
  claim if code.evaluate(before) returns earlier and code.evaluate(after) returns later {
    earlier == later
  }

  only_mentions_matter(code, before, after)
}

proof fn only_mentions_matter(code: Code, before: fn(Signal) -> Value, after: fn(Signal) -> Value) {
  require every signal: Signal {
    if code.mentions(signal) { before(signal) == after(signal) }
  }

  claim code.meaning(before) == code.meaning(after)

  match code {
    :constant(_) | :load(_) => {}
    :unary(_, operand) => only_mentions_matter(operand, before, after)
    :chain(first, links) => {
      only_mentions_matter(first, before, after)
      prove every link in links { link.1.meaning(before) == link.1.meaning(after) } by {
        only_mentions_matter(link.1, before, after)
      }

      prove every count in 0..=links.size {
        chain_meaning(first.meaning(before), links, count, before)
          == chain_meaning(first.meaning(before), links, count, after)
      }
    }
    :choice(condition, a, b) => {
      only_mentions_matter(condition, before, after)
      only_mentions_matter(a, before, after)
      only_mentions_matter(b, before, after)
    }
    :template(parts) => {
      prove every part in parts { part.meaning(before) == part.meaning(after) } by {
        if part is :field(inner, _) { only_mentions_matter(inner, before, after) }
      }
    }
  }
}
