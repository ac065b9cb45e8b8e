// Turns a screen description into a Program. Whatever no reading can change becomes fixed content.

import ./check
import ./folding
import ./formulas { Code, Part }
import ./limits { Tally, plain_length }
import ./parse
import ./program {
  Action, Arrangement, Branch, MachineName, OrderKey, Program, RoutineId, Rows, Signal, Span,
  StepId, screen_routine,
}
import ./scope { Scope }
import ./step_order
import ./syntax {
  Arm, Body, Each, Expr, Let, Link, Mistake, Name, Ordering, Panel, Piece, Source, Total,
}
import ./value { Binary }

// Keeps the compiler and the station well inside their stacks.
const max_panel_depth = 200

// A formula, and how many characters its value counts for in the limits.
data Measured { code: Code, length: Int = plain_length }

type Meaning = value(Measured) | machine(Rows)

// Where a total is in the source, and the routine that calculates it.
data TotalSite { at: Size, home: RoutineId }

type Compiler {
  program: Program,
  panels: Map<Text, Panel>,
  scope: Scope<Meaning> = Scope.new(),
  tally: Tally = Tally.new(),
  totals: Map<TotalSite, StepId> = Map(),  // those of the screen, or of this use of a panel
  routine: RoutineId = screen_routine,     // where new steps and lines go
  depth: Int = 0,                          // how many bodies are open
}

pub fn compile(text: Str) -> Program {
  source = check.check(parse.parse(text)).source
  finished = write_out(source)
  step_order.with_deriving_lists_last(take finished.program)
}

fn write_out(source: Source) -> Compiler {
  panels = Map.of(source.panels, panel => (panel.name.text, panel))
  var compiler = Compiler { program: Program.new(source.inputs, source.lists), panels }
  for at, input in source.inputs {
    reading = Measured { code: :load(:input(at)), length: limits.sensor_length(input) }
    compiler.scope.define(input.name.text, :value(reading))
  }

  compiler.add_lets(source.lets)
  compiler.add_body(source.screen)
  compiler
}

fn Compiler.add_lets(edit self, lets: [Let]) {
  for each in lets {
    meaning = @derive(each.name.text, each.formula)
    @scope.define(each.name.text, meaning)
  }
}

// Returns something that stands for the formula, and costs nothing to read again.
fn Compiler.derive(edit self, name: Str, formula: Expr) -> Meaning {
  @tally.add(formula.at, characters: name.size)
  if formula.form is :name(other) and @meaning_of(other) is :machine(rows) {
    @tally.add_formula(formula, plain_length)
    return :machine(rows)
  }

  if formula.form is :total(total) {
    @tally.add_formula(formula, plain_length)
    return :value(Measured { code: :load(@add_total(total, name)) })
  }

  Measured { code, length } = @measured_code_for(formula)
  if code is :constant(_) | :load(_) { return :value(Measured { code, length }) }
  home = @home_for(@program.outermost_routine_for(code.reads()))
  step = @program.add_step(home, :derive(name, code))
  :value(Measured { code: :load(:step(step)), length })
}

// Returns the routine that should calculate a value, which can't go further out than `limit`. One
// that's the same for every row of a list moves out of that list, so that it's calculated once and
// not once for each machine.
fn Compiler.home_for(self, limit: RoutineId) -> RoutineId {
  var home = @routine, inner = @routine
  while inner > limit and @program.routines[inner].parent is some(parent) {
    if @program.routines[inner].machine is not none { home = parent }
    inner = parent
  }

  home
}

fn Compiler.meaning_of(self, name: Str) -> Meaning {
  @scope.find(name) else panic("the checker allows only names that are defined")
}

fn Compiler.add_body(edit self, body: Body) {
  @depth += 1
  @scope.enter()
  @add_lets(body.lets)
  for item in body.items {
    @tally.add_item(item)
    match item {
      :line(at, pieces) => @add_line(at, pieces)
      :conditional(arms) => @add_conditional(arms)
      :repeat(each, row) => @add_repeat(each, row)
      :ordered(ordering, row) => @add_ordered(ordering, row)
      :panel(name, arguments) => @add_panel(name, arguments)
    }
  }

  @scope.leave()
  @depth -= 1
}

// A panel is compiled afresh for each use, so that its constant arguments become fixed content.
fn Compiler.add_panel(edit self, name: Name, arguments: [Expr]) {
  if @depth > max_panel_depth {
    fail Mistake { at: name.at, message: "this is nested too deeply" }
  }

  panel = @panels.get(name.text) else panic("the checker allows only panels that are defined")
  var meanings = List<Meaning>()
  for at, parameter in panel.parameters {
    meanings.push(@derive("{name.text}.{parameter.name.text}", arguments[at]))
  }

  callers = @scope.set_aside()
  callers_totals = replace(edit @totals, Map())
  callers_use = @tally.panel_use
  @tally.panel_use = callers_use else name.at
  @scope.enter()
  for at, parameter in panel.parameters { @scope.define(parameter.name.text, meanings[at]) }
  @add_body(panel.body)
  @scope.restore(callers)
  @totals = callers_totals
  @tally.panel_use = callers_use
}

// A routine counts once for each that it's inside, since all of their frames keep track of its own.
fn Compiler.add_routine(edit self, at: Size, take machine: MachineName? = none) -> RoutineId {
  var next: RoutineId? = @routine
  while next is some(outer) {
    @tally.add(at, parts: 1)
    next = @program.routines[outer].parent
  }

  @program.add_routine(@routine, machine)
}

fn Compiler.add_body_to(edit self, routine: RoutineId, body: Body) {
  outer = replace(edit @routine, routine)
  @add_body(body)
  @routine = outer
}

// Leaves out the arms that can never show. An arm that always shows needs no section.
fn Compiler.add_conditional(edit self, arms: [Arm]) {
  var branches = List<Branch>(), kept = List<Size>()
  for at, arm in arms {
    condition = @code_for(arm.condition)
    if condition is :constant(:bool(false)) { continue }
    if condition is :constant(:unknown) { break }
    is_last = condition is :constant(_)
    if is_last and branches.is_empty() { return @add_body(arm.body) }
    branches.push(Branch { condition, routine: @add_routine(arm.condition.at) })
    kept.push(at)
    if is_last { break }
  }

  if branches.is_empty() { return }
  @add_section(:choose(@next_item(), branches))
  for at, branch in branches { @add_body_to(branch.routine, arms[kept[at]].body) }
}

fn Compiler.add_repeat(edit self, each: Each, body: Body) {
  rows = @enter_rows(each)
  @add_section(:repeat(@next_item(), rows))
  @add_body_to(rows.routine, body)
  @scope.leave()
}

fn Compiler.add_ordered(edit self, ordering: Ordering, body: Body) {
  (survey, rank) = @add_ranking(ordering)
  limit = ordering.limit.map(formula => @code_for(formula))
  rows = @enter_rows(ordering.each)
  number = ordering.number.map(name => name.text)
  step = @add_section(:arrange(@next_item(), Arrangement { rows, number, survey, rank, limit }))
  if number is some(name) {
    @scope.define(name, :value(Measured { code: :load(:row_number(step)) }))
  }

  @add_body_to(rows.routine, body)
  @scope.leave()
}

// The `where` and the keys have a routine of their own, so a row that doesn't show runs only those.
fn Compiler.add_ranking(edit self, ordering: Ordering) -> (StepId, StepId) {
  rows = @enter_rows(ordering.each)
  survey = @program.add_step(@routine, :survey(rows))
  outer = replace(edit @routine, rows.routine)
  filter = @code_for(ordering.filter)
  keys = ordering.keys.map(key => OrderKey {
    code: @code_for(key.formula),
    is_descending: key.is_descending,
  })

  @routine = outer
  @scope.leave()
  (survey, @program.add_step(rows.routine, :rank(filter, keys)))
}

// A list's `where` is compiled again for its `else`. The two share each total that moves out of the
// list.
fn Compiler.add_total(edit self, total: Total, take name: Text?) -> Signal {
  home = @home_for(@outermost_for(total))
  site = TotalSite { at: total.each.machine.at, home }
  if @totals.get(site) is some(step) { return :step(step) }

  outer = replace(edit @routine, home)
  rows = @enter_rows(total.each)
  gather = @program.add_step(home, :gather(total.fold, rows))
  @routine = rows.routine
  action = Action.contribute(total.fold, @code_for(total.amount), @code_for(total.filter))
  contribute = @program.add_step(rows.routine, action)
  @routine = outer
  @scope.leave()
  step = @program.add_step(home, :total(name, total.fold, gather, contribute))
  @totals[site] = step
  :step(step)
}

// Returns the outermost routine in which a total can be calculated, once its constants are worked
// out. Its own machine has no routine yet, and counts as the screen's, since that ties it to no
// row.
fn Compiler.outermost_for(edit self, total: Total) -> RoutineId {
  rows = Rows { list: @list_of(total.each), routine: screen_routine }
  @scope.enter()
  @scope.define(total.each.machine.text, :machine(rows))
  var pending = List<read Total>(), outermost = screen_routine
  reads = @draft(total.amount, edit pending).code.reads()
    + @draft(total.filter, edit pending).code.reads()
  for signal in reads {
    outermost = max(outermost, match signal {
      :pending_total(at) => @outermost_for(pending[at])
      else => @program.outermost_routine_for([signal])
    })
  }

  @scope.leave()
  outermost
}

fn Compiler.list_of(self, each: Each) -> Size {
  @program.lists.find_where(list => list.name.text == each.list.text)
    else panic("the checker allows only lists that are defined")
}

// Adds a routine for a list's rows, and enters a scope in which its machine has a name.
fn Compiler.enter_rows(edit self, each: Each) -> Rows {
  list = @list_of(each)
  rows = Rows {
    list,
    routine: @add_routine(each.machine.at, MachineName { list, name: each.machine.text }),
  }

  @scope.enter()
  @scope.define(each.machine.text, :machine(rows))
  rows
}

// A section's step comes before the steps inside it, so those don't run once it's hidden.
fn Compiler.add_section(edit self, take action: Action) -> ignorable StepId {
  step = @program.add_step(@routine, action)
  @program.add_item(@routine, :section(step))
  step
}

fn Compiler.next_item(self) -> Size { @program.routines[@routine].layout.size }

fn Compiler.add_line(edit self, at: Size, pieces: [Piece]) {
  item = @next_item()
  var pending = List<read Total>(), spans = List<Span>()
  (parts, length) = @draft_parts(pieces, edit pending)
  @tally.add(at, characters: length)
  drafts = folding.merge_constants(parts)
  for part in drafts.map(draft => draft.with_signals(signal => @place(signal, pending))) {
    spans.push(match part {
      :fixed(text) => :fixed(text)
      :field(code, format) => :field(@program.add_step(@routine, :write(item, code, format)))
    })
  }

  @program.add_item(@routine, :line(spans))
}

fn Compiler.code_for(edit self, expr: Expr) -> Code { @measured_code_for(expr).code }

// Constants are worked out first, so that a total that they rule out is given no steps.
fn Compiler.measured_code_for(edit self, expr: Expr) -> Measured {
  var pending = List<read Total>()
  draft = @draft(expr, edit pending)
  Measured { ..draft, code: draft.code.with_signals(signal => @place(signal, pending)) }
}

// Returns the signal as a step can read it, which for a pending total means adding its steps.
fn Compiler.place(edit self, signal: Signal, pending: [read Total]) -> Signal {
  if signal is :pending_total(at) { @add_total(pending[at], none) } else { signal }
}

// Also returns the length of the whole text.
fn Compiler.draft_parts(
  edit self,
  pieces: [Piece],
  edit pending: List<read Total>,
) -> (List<Part>, Int) {
  from pieces

  var parts = List<Part>(), length = 0
  for piece in pieces {
    match piece {
      :fixed(text) => {
        length += text.char_count()
        parts.push(:fixed(text))
      }
      :field(formula, format) => {
        field = @draft(formula, edit pending)
        length += max(field.length, format.width)
        parts.push(:field(field.code, format))
      }
    }
  }

  (parts, length)
}

// Resolves a formula's names and works out its constants. Its totals are left in `pending`.
fn Compiler.draft(edit self, expr: Expr, edit pending: List<read Total>) -> Measured {
  from expr

  drafted = match expr.form {
    :literal(constant) => Measured { code: :constant(constant) }
    :name(name) => {
      :value(named) = @meaning_of(name) else panic("the checker allows no machine as a value")
      named
    }
    :member(machine, field) => @draft_member(machine, field.text)
    :unary(operator, operand) => Measured {
      code: folding.unary(operator, @draft(operand, edit pending).code),
    }
    :total(total) => {
      pending.push(total)
      Measured { code: :load(:pending_total(pending.size - 1)) }
    }
    :chain(first, links) => {
      start = @draft(first, edit pending).code
      var rest = List<(Binary, Code)>()
      for link in links {
        rest.push((link.operator, @draft(link.operand, edit pending).code))
      }

      Measured { code: folding.chain(start, rest) }
    }
    :choice(condition, if_true, if_false) => match @draft(condition, edit pending).code {
      :constant(:bool(true)) => @draft(if_true, edit pending)
      :constant(:bool(false)) => @draft(if_false, edit pending)
      :constant(_) => Measured { code: :constant(:unknown) }
      code => {
        (a, b) = (@draft(if_true, edit pending), @draft(if_false, edit pending))
        Measured { code: :choice(code, a.code, b.code), length: max(a.length, b.length) }
      }
    }
    :template(pieces) => {
      (parts, length) = @draft_parts(pieces, edit pending)
      limits.check_text(expr.at, length)
      Measured { code: folding.template(parts), length }
    }
  }

  @tally.add_formula(expr, drafted.length)
  drafted
}

fn Compiler.draft_member(self, machine: Str, field: Str) -> Measured {
  :machine(rows) = @meaning_of(machine) else panic("the checker allows fields only of machines")
  if field == "id" { return Measured { code: :load(:machine_id(rows.routine)) } }
  fields = @program.lists[rows.list].fields
  at = fields.find_where(declared => declared.name.text == field)
    else panic("the checker allows only fields that are defined")
  Measured {
    code: :load(:machine_field(rows.routine, at)),
    length: limits.sensor_length(fields[at]),
  }
}
