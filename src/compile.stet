// Turns a screen description into a Program. Whatever no reading can change becomes fixed content.

import ./check
import ./folding
import ./formulas { Code, Part }
import ./numbering
import ./parse
import ./program {
  Action, Arrangement, Branch, MachineName, OrderKey, Program, RoutineId, Rows, Signal, Span,
  StepId, screen_routine,
}
import ./scope { Scope }
import ./syntax { Arm, Body, Each, Expr, Let, Link, Mistake, Name, Ordering, Panel, Piece, Total }
import ./value { Binary }

// Keeps the compiler and the station well inside their stacks.
const max_panel_depth = 200

type Meaning = value(Code) | machine(Rows)

// Where a total is in the source, and the routine that calculates it.
data TotalSite { at: Size, home: RoutineId }

type Compiler {
  program: Program,
  panels: Map<Text, Panel>,
  scope: Scope<Meaning> = Scope.new(),
  totals: Map<TotalSite, StepId> = Map(),  // those of the screen, or of this use of a panel
  routine: RoutineId = screen_routine,     // where new steps and lines go
  depth: Int = 0,                          // how many bodies are open
}

pub fn compile(text: Str) -> Program {
  source = check.check(parse.parse(text)).source
  panels = Map.of(source.panels, panel => (panel.name.text, panel))
  var compiler = Compiler { program: Program.new(source.inputs, source.lists), panels }
  for at, input in source.inputs {
    compiler.scope.define(input.name.text, :value(:load(:input(at))))
  }

  compiler.add_lets(source.lets)
  compiler.add_body(source.screen)
  numbering.with_deriving_lists_last(take compiler.program)
}

fn Compiler.add_lets(edit self, lets: [Let]) {
  for each in lets {
    meaning = @derive(each.name.text, each.formula)
    @scope.define(each.name.text, meaning)
  }
}

// Returns something that stands for the formula, and costs nothing to read again.
fn Compiler.derive(edit self, name: Str, formula: Expr) -> Meaning {
  if formula.form is :name(other) { return @meaning_of(other) }
  if formula.form is :total(total) { return :value(:load(@add_total(total, name))) }
  code = @code_for(formula)
  if code is :constant(_) | :load(_) { return :value(code) }
  home = @home_for(@program.outermost_reader(code.reads()))
  :value(:load(:step(@program.add_step(home, :derive(name, code)))))
}

// Returns the routine that should calculate a value, which can't go further out than `limit`. One
// that's the same for every row of a list moves out of that list, so that it's calculated once and
// not once for each machine.
fn Compiler.home_for(self, limit: RoutineId) -> RoutineId {
  var home = @routine, inner = @routine
  while inner > limit and @program.routines[inner].parent is some(parent) {
    if @program.routines[inner].machine is not none { home = parent }
    inner = parent
  }

  home
}

fn Compiler.meaning_of(self, name: Str) -> Meaning {
  @scope.find(name) else panic("the checker allows only names that are defined")
}

fn Compiler.add_body(edit self, body: Body) {
  @depth += 1
  @scope.enter()
  @add_lets(body.lets)
  for item in body.items {
    match item {
      :line(pieces) => @add_line(pieces)
      :conditional(arms) => @add_conditional(arms)
      :repeat(each, row) => @add_repeat(each, row)
      :ordered(ordering, row) => @add_ordered(ordering, row)
      :panel(name, arguments) => @add_panel(name, arguments)
    }
  }

  @scope.leave()
  @depth -= 1
}

// A panel is compiled afresh for each use, so that its constant arguments become fixed content.
fn Compiler.add_panel(edit self, name: Name, arguments: [Expr]) {
  if @depth > max_panel_depth {
    fail Mistake { at: name.at, message: "this is nested too deeply" }
  }

  panel = @panels.get(name.text) else panic("the checker allows only panels that are defined")
  var meanings = List<Meaning>()
  for at, parameter in panel.parameters {
    meanings.push(@derive("{name.text}.{parameter.name.text}", arguments[at]))
  }

  callers = @scope.set_aside()
  callers_totals = replace(edit @totals, Map())
  @scope.enter()
  for at, parameter in panel.parameters { @scope.define(parameter.name.text, meanings[at]) }
  @add_body(panel.body)
  @scope.restore(callers)
  @totals = callers_totals
}

fn Compiler.add_body_to(edit self, routine: RoutineId, body: Body) {
  outer = replace(edit @routine, routine)
  @add_body(body)
  @routine = outer
}

// Leaves out the arms that can never show. An arm that always shows needs no section.
fn Compiler.add_conditional(edit self, arms: [Arm]) {
  var branches = List<Branch>(), kept = List<Size>()
  for at, arm in arms {
    condition = @code_for(arm.condition)
    if condition is :constant(:bool(false)) { continue }
    if condition is :constant(:unknown) { break }
    is_last = condition is :constant(_)
    if is_last and branches.is_empty() { return @add_body(arm.body) }
    branches.push(Branch { condition, routine: @program.add_routine(@routine) })
    kept.push(at)
    if is_last { break }
  }

  if branches.is_empty() { return }
  @add_section(:choose(@next_item(), branches))
  for at, branch in branches { @add_body_to(branch.routine, arms[kept[at]].body) }
}

fn Compiler.add_repeat(edit self, each: Each, body: Body) {
  rows = @enter_rows(each)
  @add_section(:repeat(@next_item(), rows))
  @add_body_to(rows.routine, body)
  @scope.leave()
}

fn Compiler.add_ordered(edit self, ordering: Ordering, body: Body) {
  (survey, rank) = @add_ranking(ordering)
  limit = ordering.limit.map(formula => @code_for(formula))
  rows = @enter_rows(ordering.each)
  number = ordering.number.map(name => name.text)
  step = @add_section(:arrange(@next_item(), Arrangement { rows, number, survey, rank, limit }))
  if number is some(name) { @scope.define(name, :value(:load(:row_number(step)))) }
  @add_body_to(rows.routine, body)
  @scope.leave()
}

// The `where` and the keys have a routine of their own, so a row that doesn't show runs only those.
fn Compiler.add_ranking(edit self, ordering: Ordering) -> (StepId, StepId) {
  rows = @enter_rows(ordering.each)
  survey = @program.add_step(@routine, :survey(rows))
  outer = replace(edit @routine, rows.routine)
  filter = @code_for(ordering.filter)
  keys = ordering.keys.map(key => OrderKey {
    code: @code_for(key.formula),
    is_descending: key.is_descending,
  })

  @routine = outer
  @scope.leave()
  (survey, @program.add_step(rows.routine, :rank(filter, keys)))
}

// A list's `where` is compiled again for its `else`. The two share each total that moves out of the
// list.
fn Compiler.add_total(edit self, total: Total, take name: Text?) -> Signal {
  home = @home_for(@outermost_for(total))
  site = TotalSite { at: total.each.machine.at, home }
  if @totals.get(site) is some(step) { return :step(step) }

  outer = replace(edit @routine, home)
  rows = @enter_rows(total.each)
  gather = @program.add_step(home, :gather(total.fold, rows))
  @routine = rows.routine
  action = Action.contribute(total.fold, @code_for(total.amount), @code_for(total.filter))
  contribute = @program.add_step(rows.routine, action)
  @routine = outer
  @scope.leave()
  step = @program.add_step(home, :total(name, total.fold, gather, contribute))
  @totals[site] = step
  :step(step)
}

// Returns the outermost routine in which a total can be calculated, once its constants are worked
// out. Its own machine has no routine yet, and counts as the screen's, since that ties it to no
// row.
fn Compiler.outermost_for(edit self, total: Total) -> RoutineId {
  rows = Rows { list: @list_of(total.each), routine: screen_routine }
  @scope.enter()
  @scope.define(total.each.machine.text, :machine(rows))
  var pending = List<read Total>(), outermost = screen_routine
  reads = @draft(total.amount, edit pending).reads() + @draft(total.filter, edit pending).reads()
  for signal in reads {
    outermost = max(outermost, match signal {
      :pending_total(at) => @outermost_for(pending[at])
      else => @program.outermost_reader([signal])
    })
  }

  @scope.leave()
  outermost
}

fn Compiler.list_of(self, each: Each) -> Size {
  @program.lists.find_where(list => list.name.text == each.list.text)
    else panic("the checker allows only lists that are defined")
}

// Adds a routine for a list's rows, and enters a scope in which its machine has a name.
fn Compiler.enter_rows(edit self, each: Each) -> Rows {
  list = @list_of(each)
  rows = Rows {
    list,
    routine: @program.add_routine(@routine, MachineName { list, name: each.machine.text }),
  }

  @scope.enter()
  @scope.define(each.machine.text, :machine(rows))
  rows
}

// A section's step comes before the steps inside it, so those don't run once it's hidden.
fn Compiler.add_section(edit self, take action: Action) -> ignorable StepId {
  step = @program.add_step(@routine, action)
  @program.add_item(@routine, :section(step))
  step
}

fn Compiler.next_item(self) -> Size { @program.routines[@routine].layout.size }

fn Compiler.add_line(edit self, pieces: [Piece]) {
  item = @next_item()
  var pending = List<read Total>(), spans = List<Span>()
  drafts = folding.merge_constants(@draft_parts(pieces, edit pending))
  for part in drafts.map(draft => draft.with_signals(signal => @place(signal, pending))) {
    spans.push(match part {
      :fixed(text) => :fixed(text)
      :field(code, format) => :field(@program.add_step(@routine, :write(item, code, format)))
    })
  }

  @program.add_item(@routine, :line(spans))
}

// Constants are worked out first, so that a total that they rule out is given no steps.
fn Compiler.code_for(edit self, expr: Expr) -> Code {
  var pending = List<read Total>()
  draft = @draft(expr, edit pending)
  draft.with_signals(signal => @place(signal, pending))
}

// Returns the signal as a step can read it, which for a pending total means adding its steps.
fn Compiler.place(edit self, signal: Signal, pending: [read Total]) -> Signal {
  if signal is :pending_total(at) { @add_total(pending[at], none) } else { signal }
}

fn Compiler.draft_parts(self, pieces: [Piece], edit pending: List<read Total>) -> List<Part> {
  from pieces

  var parts = List<Part>()
  for piece in pieces {
    parts.push(match piece {
      :fixed(text) => :fixed(text)
      :field(formula, format) => :field(@draft(formula, edit pending), format)
    })
  }

  parts
}

// Resolves a formula's names and works out its constants. Its totals are left in `pending`.
fn Compiler.draft(self, expr: Expr, edit pending: List<read Total>) -> Code {
  from expr

  match expr.form {
    :literal(constant) => :constant(constant)
    :name(name) => {
      :value(code) = @meaning_of(name) else panic("the checker allows no machine as a value")
      code
    }
    :member(machine, field) => :load(@signal_for(machine, field.text))
    :unary(operator, operand) => folding.unary(operator, @draft(operand, edit pending))
    :total(total) => {
      pending.push(total)
      :load(:pending_total(pending.size - 1))
    }
    :chain(first, links) => {
      start = @draft(first, edit pending)
      var rest = List<(Binary, Code)>()
      for link in links {
        rest.push((link.operator, @draft(link.operand, edit pending)))
      }

      folding.chain(start, rest)
    }
    :choice(condition, if_true, if_false) => match @draft(condition, edit pending) {
      :constant(:bool(true)) => @draft(if_true, edit pending)
      :constant(:bool(false)) => @draft(if_false, edit pending)
      :constant(_) => :constant(:unknown)
      code => :choice(code, @draft(if_true, edit pending), @draft(if_false, edit pending))
    }
    :template(pieces) => folding.template(@draft_parts(pieces, edit pending))
  }
}

fn Compiler.signal_for(self, machine: Str, field: Str) -> Signal {
  :machine(rows) = @meaning_of(machine) else panic("the checker allows fields only of machines")
  if field == "id" { return :machine_id(rows.routine) }
  at = @program.lists[rows.list].fields.find_where(declared => declared.name.text == field)
    else panic("the checker allows only fields that are defined")
  :machine_field(rows.routine, at)
}
