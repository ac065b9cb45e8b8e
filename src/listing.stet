// Prints a Program for an engineer to read. `#3` is step 3, and `name#3` is that step's result.

import ./program { Branch, Code, Item, Part, Program, Signal, Span, StepId }
import ./value { Format }

pub fn text_of(compiled: Program) -> Text {
  var lines: List<Text> = ["readings"]
  for at, input in compiled.inputs {
    lines.push("  {input.name.text}{marks_text(compiled, :input(at))}")
  }

  for id, routine in compiled.routines {
    lines.append(["", "routine {id}", "  fixed"])
    for item in routine.layout { lines.push("    {item_text(item)}") }
    if not routine.steps.is_empty() { lines.push("  update") }
    for step in routine.steps {
      lines.push("    {step_text(compiled, step)}{marks_text(compiled, :step(step))}")
    }
  }

  lines.join("\n")
}

fn marks_text(compiled: Program, signal: Signal) -> Text {
  marks = compiled.marks_of(signal)
  if marks.is_empty() { "" } else { "  -> mark {marks.map(step => "#{step}").join(" ")}" }
}

fn item_text(item: Item) -> Text {
  match item {
    :line(spans) => "\"{spans.map(span => span_text(span)).join("")}\""
    :section(step) => "section #{step}"
  }
}

fn span_text(span: Span) -> Text {
  match span {
    :fixed(text) => fixed_text(text)
    :field(step) => "\{#{step}}"
  }
}

fn fixed_text(text: Str) -> Text { value.escaped(text).replace("\{", `\{`) }

pub fn step_text(compiled: Program, id: StepId) -> Text {
  action = match compiled.steps[id].action {
    :derive(name, code) => "{name} = {code_text(compiled, code)}"
    :write(_, code, format) => "write {field_text(compiled, code, format)}"
    :choose(_, branches) =>
      "show {branches.map(branch => branch_text(compiled, branch)).join(", else ")}"
  }

  "#{id} {action}"
}

fn branch_text(compiled: Program, branch: Branch) -> Text {
  if branch.condition is :constant(_) { return "routine {branch.routine}" }
  "routine {branch.routine} if {operand_text(compiled, branch.condition)}"
}

fn field_text(compiled: Program, code: Code, format: Format) -> Text {
  alignment = if format.is_left_aligned { "<" } else { "" }
  width = if format.width > 0 { "{format.width}" } else { "" }
  places = if format.places is some(count) { ".{count}" } else { "" }
  suffix = if format == Format {} { "" } else { ":{alignment}{width}{places}" }
  "\{{code_text(compiled, code)}{suffix}}"
}

fn signal_text(compiled: Program, signal: Signal) -> Text {
  match signal {
    :input(at) => compiled.inputs[at].name.text
    :step(id) => if compiled.steps[id].action is :derive(name, _) { "{name}#{id}" } else { "#{id}" }
  }
}

fn code_text(compiled: Program, code: Code) -> Text {
  match code {
    :constant(constant) => constant.literal()
    :load(signal) => signal_text(compiled, signal)
    :unary(:negate, operand) => "-{operand_text(compiled, operand)}"
    :unary(:invert, operand) => "not {operand_text(compiled, operand)}"
    :unary(function, operand) => "{function.symbol}({code_text(compiled, operand)})"
    :chain(first, links) => {
      var text = operand_text(compiled, first)
      for (operator, operand) in links {
        text.add(" {operator.symbol} {operand_text(compiled, operand)}")
      }

      text
    }
    :choice(condition, if_true, if_false) => {
      choices = "{code_text(compiled, if_true)} else {code_text(compiled, if_false)}"
      "if {code_text(compiled, condition)} then {choices}"
    }
    :template(parts) => "\"{parts.map(part => part_text(compiled, part)).join("")}\""
  }
}

fn operand_text(compiled: Program, code: Code) -> Text {
  text = code_text(compiled, code)
  if code is :chain(_, _) | :choice(_, _, _) | :unary(:invert, _) { "({text})" } else { text }
}

fn part_text(compiled: Program, part: Part) -> Text {
  match part {
    :fixed(text) => fixed_text(text)
    :field(code, format) => field_text(compiled, code, format)
  }
}
