// Prints a Program for an engineer to read. `#3` is step 3, and `name#3` is that step's result,
// or the number that it gives a row. `m'` is a machine that's called `m` inside the row of another
// `m`.

import ./formulas { Code, Part }
import ./program {
  Branch, Item, MachineName, OrderKey, Program, RoutineId, Rows, Signal, Span, StepId,
}
import ./value { Format, fixed_text }

pub fn text_of(compiled: Program) -> Text {
  var lines: List<Text> = ["readings"]
  for at, input in compiled.inputs {
    lines.push("  {input.name.text}{marks_text(compiled.marks_of(:input(at)))}")
  }

  for list in 0..compiled.lists.size { lines.append(list_lines(compiled, list)) }

  for id, routine in compiled.routines {
    lines.append(["", "routine {id}"])
    if not routine.layout.is_empty() { lines.push("  fixed") }
    for item in routine.layout { lines.push("    {item_text(item)}") }
    if not routine.steps.is_empty() { lines.push("  update") }
    for step in routine.steps {
      is_list = compiled.steps[step].action is :arrange(_, _)
      marks = compiled.marks_of(if is_list { :row_number(step) } else { :step(step) })
      lines.push("    {step_text(compiled, step)}{marks_text(marks)}")
    }
  }

  lines.join("\n")
}

// A field's line has the marks of every routine for the list's rows.
fn list_lines(compiled: Program, list: Size) -> List<Text> {
  name = compiled.lists[list].name.text
  var lines: List<Text> = ["  add or remove {name}{marks_text(compiled.marks_of(:members(list)))}"]
  for at, field in compiled.lists[list].fields {
    var marks = List<StepId>()
    for id, routine in compiled.routines {
      if routine.machine?.list == list { marks.extend(compiled.marks_of(:machine_field(id, at))) }
    }

    marks.sort()
    marks.dedup()
    lines.push("  {name}[].{field.name.text}{marks_text(marks)}")
  }

  lines
}

fn marks_text(marks: [StepId]) -> Text {
  if marks.is_empty() { "" } else { "  -> mark {marks.map(step => "#{step}").join(" ")}" }
}

fn item_text(item: Item) -> Text {
  match item {
    :line(spans) => "\"{spans.map(span => span_text(span)).join("")}\""
    :section(step) => "section #{step}"
  }
}

fn span_text(span: Span) -> Text {
  match span {
    :fixed(text) => fixed_text(text)
    :field(step) => "\{#{step}}"
  }
}

pub fn step_text(compiled: Program, id: StepId) -> Text {
  action = match compiled.steps[id].action {
    :derive(name, code) => "{name} = {code_text(compiled, code)}"
    :write(_, code, format) => "write {field_text(compiled, code, format)}"
    :choose(_, branches) =>
      "show {branches.map(branch => branch_text(compiled, branch)).join(", else ")}"
    :repeat(_, rows) => "show {rows_text(compiled, rows)}"
    :gather(_, rows) => "gather {rows_text(compiled, rows)}"
    :contribute(fold, amount, filter) => {
      term = if fold is :count { "1" } else { code_text(compiled, amount) }
      "contribute {term}{where_text(compiled, filter)}"
    }
    :total(none, fold, _, contribute) => "{fold.word} of #{contribute}"
    :total(some(name), fold, _, contribute) => "{name} = {fold.word} of #{contribute}"
    :survey(rows) => "survey {rows_text(compiled, rows)}"
    :rank(filter, keys) => "rank{where_text(compiled, filter)}{keys_text(compiled, keys)}"
    :arrange(_, list) => {
      first = if list.limit is some(limit) { ", first {code_text(compiled, limit)}" } else { "" }
      "show {rows_text(compiled, list.rows, list.number)} in the order of #{list.rank}{first}"
    }
  }

  "#{id} {action}"
}

fn where_text(compiled: Program, filter: Code) -> Text {
  if filter is :constant(:bool(true)) { "" } else { " where {code_text(compiled, filter)}" }
}

fn keys_text(compiled: Program, keys: [OrderKey]) -> Text {
  texts = keys.map(
    key => code_text(compiled, key.code) + if key.is_descending { " descending" } else { "" }
  )
  if keys.is_empty() { " as added" } else { " by {texts.join(", ")}" }
}

fn rows_text(compiled: Program, rows: Rows, number: Text? = none) -> Text {
  machine = machine_text(compiled, rows.routine)
  names = if number is some(name) { "{name}, {machine}" } else { machine }
  "routine {rows.routine} for {names} in {compiled.lists[rows.list].name.text}"
}

fn machine_of(compiled: Program, row: RoutineId) -> MachineName {
  compiled.routines[row].machine else panic("a row's routine has a machine")
}

// A panel can still read a machine whose name is hidden, so the inner one needs another name.
fn machine_text(compiled: Program, row: RoutineId) -> Text {
  name = machine_of(compiled, row).name
  var text = name, inner = row
  while compiled.routines[inner].parent is some(outer) {
    if compiled.routines[outer].machine is some(other) and other.name == name { text.add("'") }
    inner = outer
  }

  text
}

fn branch_text(compiled: Program, branch: Branch) -> Text {
  if branch.condition is :constant(_) { return "routine {branch.routine}" }
  "routine {branch.routine} if {operand_text(compiled, branch.condition)}"
}

fn field_text(compiled: Program, code: Code, format: Format) -> Text {
  width = if format.width > 0 or format.padding is :zeros { "{format.width}" } else { "" }
  places = if format.places is some(count) { ".{count}" } else { "" }
  suffix = if format == Format {} { "" } else { ":{format.padding.symbol}{width}{places}" }
  "\{{code_text(compiled, code)}{suffix}}"
}

fn signal_text(compiled: Program, signal: Signal) -> Text {
  match signal {
    :input(at) => compiled.inputs[at].name.text
    :step(id) => match compiled.steps[id].action {
      :derive(name, _) | :total(some(name), _, _, _) => "{name}#{id}"
      else => "#{id}"
    }
    :members(list) => compiled.lists[list].name.text
    :machine_field(row, at) => {
      field = compiled.lists[machine_of(compiled, row).list].fields[at]
      "{machine_text(compiled, row)}.{field.name.text}"
    }
    :machine_id(row) => "{machine_text(compiled, row)}.id"
    :row_number(id) =>
      "{compiled.arrangement(id).number else panic("only a named number is read")}#{id}"
    :pending_total(_) => panic("no step reads a pending total")
  }
}

fn code_text(compiled: Program, code: Code) -> Text {
  match code {
    :constant(constant) => constant.literal()
    :load(signal) => signal_text(compiled, signal)
    :unary(:negate, operand) => "-{operand_text(compiled, operand)}"
    :unary(:invert, operand) => "not {operand_text(compiled, operand)}"
    :unary(function, operand) => "{function.symbol}({code_text(compiled, operand)})"
    :chain(first, links) => {
      var text = operand_text(compiled, first)
      for (operator, operand) in links {
        text.add(" {operator.symbol} {operand_text(compiled, operand)}")
      }

      text
    }
    :choice(condition, if_true, if_false) => {
      choices = "{code_text(compiled, if_true)} else {code_text(compiled, if_false)}"
      "if {code_text(compiled, condition)} then {choices}"
    }
    :template(parts) => "\"{parts.map(part => part_text(compiled, part)).join("")}\""
  }
}

fn operand_text(compiled: Program, code: Code) -> Text {
  text = code_text(compiled, code)
  if code is :chain(_, _) | :choice(_, _, _) | :unary(:invert, _) { "({text})" } else { text }
}

fn part_text(compiled: Program, part: Part) -> Text {
  match part {
    :fixed(text) => fixed_text(text)
    :field(code, format) => field_text(compiled, code, format)
  }
}
