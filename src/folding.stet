// Works out the constant parts of a formula, without changing its value for any readings.

import ./formulas { Code, Part, chain_meaning }
import ./program { Signal }
import ./value { Binary, Unary, Value }

// The formula's value if the signals have these values, and any others are unknown.
spec fn value_in(code: Code, values: Map<Signal, Value>) -> Value {
  code.meaning(signal => values.get(signal) else :unknown)
}

pub fn unary(operator: Unary, take operand: Code) -> Code {
  claim every values: Map<Signal, Value> {
    value_in(result, values) == value_in(Code.unary(operator, operand), values)
  }

  if operand is :constant(constant) {
    :constant(operator.apply(constant))
  } else {
    :unary(operator, operand)
  }
}

// Only the start of a chain is worked out now, since regrouping could change how it rounds. That
// start reaches past any `and` or `or` that a constant settles, whatever is on its other side.
pub fn chain(take first: Code, take links: List<(Binary, Code)>) -> Code {
  claim every values: Map<Signal, Value> {
    value_in(result, values) == value_in(Code.chain(first, links), values)
  }

  // `start` stands for the chain up to the end of its first `done` links.
  var start = first, done = 0
  for at, (operator, operand) in links {
    invariant 0 <= done <= at
    invariant every values: Map<Signal, Value> {
      value_in(start, values) == chain_in(value_in(old first, values), links, done, values)
    }

    if settles(operand, operator) {
      start = operand
    } else if done < at {
      continue
    } else if not settles(start, operator) {
      (:constant(left), :constant(right)) = (start, operand) else continue
      start = :constant(operator.apply(left, right))
    }

    done = at + 1
  }

  proof chain_splits(old first, links, done, links.size - done)
  if done == links.size { start } else { :chain(start, links[done..]) }
}

// Whether the operand is a constant that's the operator's answer, whatever the other operand is.
fn settles(operand: Code, operator: Binary) -> Bool {
  operand is :constant(constant) and operator.is_settled_by(constant)
}

proof fn chain_splits(first: Code, links: [(Binary, Code)], done: Int, more: Int) {
  require 0 <= done and 0 <= more and done + more <= links.size
  claim every values: Map<Signal, Value> {
    start = value_in(first, values)
    middle = chain_in(start, links, done, values)
    chain_in(start, links, done + more, values) == chain_in(middle, links[done..], more, values)
  }

  if more > 0 { chain_splits(first, links, done, more - 1) }
}

spec fn chain_in(
  start: Value,
  links: [(Binary, Code)],
  count: Int,
  values: Map<Signal, Value>,
) -> Value {
  chain_meaning(start, links, count, signal => values.get(signal) else :unknown)
}

// Returns the formula for quoted text, with its constant fields worked out.
pub fn template(take parts: List<Part>) -> Code {
  // It has the same text as before, and is incomplete in the same cases.
  claim every values: Map<Signal, Value> {
    (text, is_known) = (text_in(parts, values), all_known(parts, values))
    match result {
      :constant(whole) =>
        whole.kind() == :text and whole.words() == text and whole.is_known() == is_known
      :template(kept) => text_in(kept, values) == text and all_known(kept, values) == is_known
      else => false
    }
  }

  // Fixed text can't record that the whole is incomplete, so an unknown constant stays a field.
  has_gap = parts.any(part => part is :field(:constant(constant), _) and not constant.is_known())
  merged = merge_constants(parts)

  text: Text = match merged {
    [] => ""
    [:fixed(whole)] => whole
    else => return :template(if has_gap { parts } else { merged })
  }

  :constant(if has_gap { :incomplete(text) } else { :text(text) })
}

spec fn part_in(part: Part, values: Map<Signal, Value>) -> Value {
  part.meaning(signal => values.get(signal) else :unknown)
}

spec fn text_in(parts: [Part], values: Map<Signal, Value>) -> [u8] {
  parts.flat_map(part => part_in(part, values).words())
}

spec fn all_known(parts: [Part], values: Map<Signal, Value>) -> Bool {
  every part in parts { part_in(part, values).is_known() }
}

// A field whose value is constant joins the fixed text around it.
pub fn merge_constants(parts: [Part]) -> List<Part> {
  claim every values: Map<Signal, Value> { text_in(result, values) == text_in(parts, values) }
  claim every part in result {
    part is :fixed(_) or (parts.has(part) and part is not :field(:constant(_), _))
  }

  claim every part in parts {
    part is :fixed(_) | :field(:constant(_), _) or result.has(part)
  }

  var merged = List<Part>(), fixed = ""
  for done, part in parts {
    invariant every values: Map<Signal, Value> {
      text_in(merged, values) + fixed == text_in(parts[..done], values)
    }

    match part {
      :fixed(text) => fixed.add(text)
      :field(:constant(constant), format) => fixed.add(format.show(constant))
      :field(_, _) => {
        if not fixed.is_empty() { merged.push(:fixed(replace(edit fixed, ""))) }
        merged.push(part)
      }
    }
  }

  if not fixed.is_empty() { merged.push(:fixed(fixed)) }
  merged
}
