// Turns a screen description into a Program. Whatever no reading can change becomes fixed content.

import ./check
import ./folding
import ./formulas { Code, Part }
import ./limits { Excess, Length, Tally }
import ./parse
import ./program {
  Action, Arrangement, Branch, MachineName, OrderKey, Program, RoutineId, Rows, Signal, Span,
  StepId, screen_routine,
}
import ./scope { Scope }
import ./step_order
import ./syntax { Arm, Body, Each, Expr, Let, Name, Ordering, Panel, Piece, Source, Takes, Total }
import ./value { Binary }

// A formula, and how many characters its value counts for in the limits.
data Measured { code: Code, length: Length = Length.plain() }

type Meaning = value(Measured) | machine(Rows)

// Where a total is in the source, and the routine that calculates it.
data TotalSite { at: Size, home: RoutineId }

// What belongs to the screen itself, or to one use of a panel, which sees nothing of its caller's.
type Expansion { scope: Scope<Meaning> = Scope.new(), totals: Map<TotalSite, StepId> = Map() }

type Compiler {
  program: Program,
  panels: Map<Text, Panel>,
  top_level: Scope<Meaning> = Scope.new(),  // the names that every expansion sees
  expansion: Expansion = Expansion {},
  tally: Tally = Tally.new(),
  routine: RoutineId = screen_routine,  // where new steps and lines go
  open_bodies: Int = 0,
}

pub fn compile(text: Str) -> Program {
  source = check.check(parse.parse(text)).source
  finished = write_out(source) catch Excess(excess) { fail excess.mistake() }
  step_order.with_deriving_lists_last(take finished.program)
}

fn write_out(source: Source) -> Compiler {
  panels = Map.of(source.panels, panel => (panel.name.text, panel))
  var compiler = Compiler { program: Program.new(source.inputs, source.lists), panels }
  for at, input in source.inputs {
    reading = Measured { code: :load(:input(at)), length: Length.of_sensor(input) }
    compiler.expansion.scope.define(input.name.text, :value(reading))
  }

  compiler.add_lets(source.lets)
  compiler.top_level = replace(edit compiler.expansion.scope, Scope.new())
  compiler.add_body(source.screen)
  compiler
}

fn Compiler.add_lets(edit self, lets: [Let]) {
  for each in lets {
    derived = @derive(each.name.text, each.formula)
    @expansion.scope.define(each.name.text, :value(derived))
  }
}

// Returns something that stands for the formula, and costs nothing to read again.
fn Compiler.derive(edit self, name: Str, formula: Expr) -> Measured {
  @tally.add_name(formula.at, name)
  var pending = List<read Total>()
  Measured { code, length } = @draft(formula, edit pending)
  if formula.form is :total(total) {
    return Measured { code: :load(@add_total(total, name)), length }
  }

  placed = code.with_signals(signal => @place(signal, pending))
  if placed is :constant(_) | :load(_) { return Measured { code: placed, length } }
  home = @home_for(@program.outermost_routine_for(placed.reads()))
  step = @program.add_step(home, :derive(name, placed))
  Measured { code: :load(:step(step)), length }
}

// Returns the routine that should calculate a value, which can't go further out than `limit`. One
// that's the same for every row of a list moves out of that list, so that it's calculated once and
// not once for each machine.
fn Compiler.home_for(self, limit: RoutineId) -> RoutineId {
  var home = @routine, inner = @routine
  while inner > limit and @program.routines[inner].parent is some(parent) {
    if @program.routines[inner].machine is not none { home = parent }
    inner = parent
  }

  home
}

fn Compiler.meaning_of(self, name: Str) -> Meaning {
  @expansion.scope.find(name)
    else @top_level.find(name)
    else panic("the checker allows only names that are defined")
}

fn Compiler.add_body(edit self, body: Body) {
  @open_bodies += 1
  @expansion.scope.enter()
  @add_lets(body.lets)
  for item in body.items {
    @tally.add_item(item)
    match item {
      :line(at, pieces) => @add_line(at, pieces)
      :conditional(arms) => @add_conditional(arms)
      :repeat(each, row) => @add_repeat(each, row)
      :ordered(ordering, row) => @add_ordered(ordering, row)
      :panel(name, arguments) => @add_panel(name, arguments)
    }
  }

  @expansion.scope.leave()
  @open_bodies -= 1
}

// A panel is compiled afresh for each use, so that its constant arguments become fixed content.
fn Compiler.add_panel(edit self, name: Name, arguments: [Expr]) {
  limits.check_nesting(name.at, @open_bodies)
  panel = @panels.get(name.text) else panic("the checker allows only panels that are defined")
  var own = Expansion {}
  for at, parameter in panel.parameters {
    meaning = @pass_argument("{name.text}.{parameter.name.text}", parameter.takes, arguments[at])
    own.scope.define(parameter.name.text, meaning)
  }

  callers = replace(edit @expansion, own)
  @add_body(panel.body) catch Excess(excess) { fail excess.blamed_on(name.at) }
  @expansion = callers
}

fn Compiler.pass_argument(edit self, name: Str, takes: Takes, argument: Expr) -> Meaning {
  if takes is :value(_) { return :value(@derive(name, argument)) }
  :name(machine) = argument.form else panic("the checker allows only a name for a machine")
  @tally.add_machine_argument(name, argument)
  @meaning_of(machine)
}

fn Compiler.add_routine(edit self, at: Size, take machine: MachineName? = none) -> RoutineId {
  routine = @program.add_routine(@routine, machine)
  @tally.add_routine(at, @program, routine)
  routine
}

fn Compiler.add_body_to(edit self, routine: RoutineId, body: Body) {
  outer = replace(edit @routine, routine)
  @add_body(body)
  @routine = outer
}

// Leaves out the arms that can never show. An arm that always shows needs no section.
fn Compiler.add_conditional(edit self, arms: [Arm]) {
  var branches = List<Branch>(), kept = List<Size>()
  for at, arm in arms {
    condition = @code_for(arm.condition)
    if condition is :constant(:bool(false)) { continue }
    if condition is :constant(:unknown) { break }
    is_last = condition is :constant(_)
    if is_last and branches.is_empty() { return @add_body(arm.body) }
    branches.push(Branch { condition, routine: @add_routine(arm.condition.at) })
    kept.push(at)
    if is_last { break }
  }

  if branches.is_empty() { return }
  @add_section(:choose(@next_item(), branches))
  for at, branch in branches { @add_body_to(branch.routine, arms[kept[at]].body) }
}

fn Compiler.add_repeat(edit self, each: Each, body: Body) {
  rows = @enter_rows(each)
  @add_section(:repeat(@next_item(), rows))
  @add_body_to(rows.routine, body)
  @expansion.scope.leave()
}

fn Compiler.add_ordered(edit self, ordering: Ordering, body: Body) {
  (survey, rank) = @add_ranking(ordering)
  limit = ordering.limit.map(formula => @code_for(formula))
  rows = @enter_rows(ordering.each)
  number = ordering.number.map(name => name.text)
  step = @add_section(:arrange(@next_item(), Arrangement { rows, number, survey, rank, limit }))
  if number is some(name) {
    @expansion.scope.define(name, :value(Measured { code: :load(:row_number(step)) }))
  }

  @add_body_to(rows.routine, body)
  @expansion.scope.leave()
}

// The `where` and the keys have a routine of their own, so a row that doesn't show runs only those.
fn Compiler.add_ranking(edit self, ordering: Ordering) -> (StepId, StepId) {
  rows = @enter_rows(ordering.each)
  survey = @program.add_step(@routine, :survey(rows))
  outer = replace(edit @routine, rows.routine)
  filter = @code_for(ordering.filter)
  keys = ordering.keys.map(key => OrderKey {
    code: @code_for(key.formula),
    is_descending: key.is_descending,
  })

  @routine = outer
  @expansion.scope.leave()
  (survey, @program.add_step(rows.routine, :rank(filter, keys)))
}

// A list's `where` is compiled again for its `else`. The two share each total that moves out of the
// list.
fn Compiler.add_total(edit self, total: Total, take name: Text?) -> Signal {
  home = @home_for(@outermost_for(total))
  site = TotalSite { at: total.each.machine.at, home }
  if @expansion.totals.get(site) is some(step) { return :step(step) }

  outer = replace(edit @routine, home)
  rows = @enter_rows(total.each)
  gather = @program.add_step(home, :gather(total.fold, rows))
  @routine = rows.routine
  action = Action.contribute(total.fold, @code_for(total.amount), @code_for(total.filter))
  contribute = @program.add_step(rows.routine, action)
  @routine = outer
  @expansion.scope.leave()
  step = @program.add_step(home, :total(name, total.fold, gather, contribute))
  @expansion.totals[site] = step
  :step(step)
}

// Returns the outermost routine in which a total can be calculated, once its constants are worked
// out. Its own machine has no routine yet, and counts as the screen's, since that ties it to no
// row.
fn Compiler.outermost_for(edit self, total: Total) -> RoutineId {
  rows = Rows { list: @list_of(total.each), routine: screen_routine }
  @expansion.scope.enter()
  @expansion.scope.define(total.each.machine.text, :machine(rows))
  var pending = List<read Total>(), outermost = screen_routine
  reads = @count_trial_draft(total, edit pending)
  for signal in reads {
    outermost = max(outermost, match signal {
      :pending_total(at) => @outermost_for(pending[at])
      else => @program.outermost_routine_for([signal])
    })
  }

  @expansion.scope.leave()
  outermost
}

// Drafts a total's formulas only to return what they read. That's as much work as compiling them,
// so it's counted as such. This is how a formula comes to count again for each total that it's
// inside, as README.md requires, so keeping these drafts for later would change which screens are
// refused.
fn Compiler.count_trial_draft(
  edit self,
  total: Total,
  edit pending: List<read Total>,
) -> List<Signal> {
  from total

  @draft(total.amount, edit pending).code.reads() + @draft(total.filter, edit pending).code.reads()
}

fn Compiler.list_of(self, each: Each) -> Size {
  @program.lists.find_where(list => list.name.text == each.list.text)
    else panic("the checker allows only lists that are defined")
}

// Adds a routine for a list's rows, and enters a scope in which its machine has a name.
fn Compiler.enter_rows(edit self, each: Each) -> Rows {
  list = @list_of(each)
  rows = Rows {
    list,
    routine: @add_routine(each.machine.at, MachineName { list, name: each.machine.text }),
  }

  @expansion.scope.enter()
  @expansion.scope.define(each.machine.text, :machine(rows))
  rows
}

// A section's step comes before the steps inside it, so those don't run once it's hidden.
fn Compiler.add_section(edit self, take action: Action) -> ignorable StepId {
  step = @program.add_step(@routine, action)
  @program.add_item(@routine, :section(step))
  step
}

fn Compiler.next_item(self) -> Size { @program.routines[@routine].layout.size }

fn Compiler.add_line(edit self, at: Size, pieces: [Piece]) {
  item = @next_item()
  var pending = List<read Total>(), spans = List<Span>()
  (parts, length) = @draft_parts(pieces, edit pending)
  @tally.add_line_text(at, length)
  drafts = folding.merge_constants(parts)
  for part in drafts.map(draft => draft.with_signals(signal => @place(signal, pending))) {
    spans.push(match part {
      :fixed(text) => :fixed(text)
      :field(code, format) => :field(@program.add_step(@routine, :write(item, code, format)))
    })
  }

  @program.add_item(@routine, :line(spans))
}

// Constants are worked out first, so that a total that they rule out is given no steps.
fn Compiler.code_for(edit self, expr: Expr) -> Code {
  var pending = List<read Total>()
  draft = @draft(expr, edit pending)
  draft.code.with_signals(signal => @place(signal, pending))
}

// Returns the signal as a step can read it, which for a pending total means adding its steps.
fn Compiler.place(edit self, signal: Signal, pending: [read Total]) -> Signal {
  if signal is :pending_total(at) { @add_total(pending[at], none) } else { signal }
}

// Also returns the length of the whole text.
fn Compiler.draft_parts(
  edit self,
  pieces: [Piece],
  edit pending: List<read Total>,
) -> (List<Part>, Length) {
  from pieces

  var parts = List<Part>(), length = Length.empty()
  for piece in pieces {
    match piece {
      :fixed(text) => {
        length.add_fixed(text)
        parts.push(:fixed(text))
      }
      :field(formula, format) => {
        field = @draft(formula, edit pending)
        length.add_field(field.length, format)
        parts.push(:field(field.code, format))
      }
    }
  }

  (parts, length)
}

// Resolves a formula's names and works out its constants. Its totals are left in `pending`. Every
// draft counts toward the limits.
fn Compiler.draft(edit self, expr: Expr, edit pending: List<read Total>) -> Measured {
  from expr

  drafted = match expr.form {
    :literal(constant) => Measured { code: :constant(constant) }
    :name(name) => {
      :value(named) = @meaning_of(name) else panic("the checker allows no machine as a value")
      named
    }
    :member(machine, field) => @draft_member(machine, field.text)
    :unary(operator, operand) => Measured {
      code: folding.unary(operator, @draft(operand, edit pending).code),
    }
    :total(total) => {
      pending.push(total)
      Measured { code: :load(:pending_total(pending.size - 1)) }
    }
    :chain(first, links) => {
      start = @draft(first, edit pending).code
      var rest = List<(Binary, Code)>()
      for link in links {
        rest.push((link.operator, @draft(link.operand, edit pending).code))
      }

      Measured { code: folding.chain(start, rest) }
    }
    :choice(condition, if_true, if_false) => match @draft(condition, edit pending).code {
      :constant(:bool(true)) => @draft(if_true, edit pending)
      :constant(:bool(false)) => @draft(if_false, edit pending)
      :constant(_) => Measured { code: :constant(:unknown) }
      code => {
        (a, b) = (@draft(if_true, edit pending), @draft(if_false, edit pending))
        Measured {
          code: :choice(code, a.code, b.code),
          length: Length.of_choice(a.length, b.length),
        }
      }
    }
    :template(pieces) => {
      (parts, length) = @draft_parts(pieces, edit pending)
      limits.check_text(expr.at, length)
      Measured { code: folding.template(parts), length }
    }
  }

  @tally.add_formula(expr, drafted.length)
  drafted
}

fn Compiler.draft_member(self, machine: Str, field: Str) -> Measured {
  :machine(rows) = @meaning_of(machine) else panic("the checker allows fields only of machines")
  if field == "id" { return Measured { code: :load(:machine_id(rows.routine)) } }
  fields = @program.lists[rows.list].fields
  at = fields.find_where(declared => declared.name.text == field)
    else panic("the checker allows only fields that are defined")
  Measured { code: :load(:machine_field(rows.routine, at)), length: Length.of_sensor(fields[at]) }
}
