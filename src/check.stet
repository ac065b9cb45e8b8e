// Finds the mistakes in a parsed screen: unknown names, values of the wrong kind, and cycles.

import graph
import ./scope { Scope }
import ./syntax {
  Body, Each, Expr, Let, Link, Mistake, Name, Ordering, Panel, Parameter, Piece, Source,
}
import ./value { Kind }

// A source that has no mistakes, and in which each `let` comes after those that it reads.
pub type Checked { pub readonly source: Source }

type Meaning = value(Kind) | machine(list: Text)

// `lists` has the kind of each field of each list.
type Checker {
  scope: Scope<Meaning>,
  lists: Map<Text, Map<Text, Kind>>,
  panels: Map<Text, List<Parameter>>,
}

pub fn check(take source: Source) -> Checked {
  inputs_and_lists = source.inputs.map(input => input.name) + source.lists.map(list => list.name)
  refuse_duplicates(inputs_and_lists + source.lets.map(each => each.name))
  for list in source.lists {
    refuse_duplicates(
      [Name { text: "id", at: list.name.at }] + list.fields.map(field => field.name)
    )
  }

  panel_names = source.panels.map(panel => panel.name)
  refuse_duplicates(panel_names)
  _ = dependency_order(panel_names, at => source.panels[at].body.panels_used())

  panels = Map.of(source.panels, panel => (panel.name.text, panel.parameters))
  lists = Map.of(
    source.lists,
    list => (list.name.text, Map.of(list.fields, field => (field.name.text, field.kind))),
  )
  var checker = Checker { scope: Scope.new(), lists, panels }
  for input in source.inputs { checker.scope.define(input.name.text, :value(input.kind)) }
  checker.check_lets(edit source.lets)
  for edit panel in source.panels { checker.check_panel(edit panel) }
  checker.check_body(edit source.screen)
  Checked { source }
}

fn refuse_duplicates(names: [Name]) {
  var seen = Set<Text>()
  for name in names.sorted_by(name => name.at) {
    if seen.has(name.text) {
      fail Mistake { at: name.at, message: "`{name.text}` is already defined" }
    }

    seen.add(name.text)
  }
}

// Returns the positions of `names`, each after those of the names that it uses.
fn dependency_order(names: [Name], uses_of: fn(Int) -> List<Text>) -> List<Int> {
  positions = Map.of_pairs(List.filled_by(names.size, at => (names[at].text, at)))
  var edges = List<(Int, Int)>()
  for user in 0..names.size {
    for used in uses_of(user) {
      if positions.get(used) is some(position) { edges.push((user, position)) }
    }
  }

  match graph.dependency_order(positions.values(), edges) {
    :sorted(order) => order
    :cycle(cycle) => {
      first = names[cycle[0]]
      path = cycle.map(at => names[at].text).join(" -> ")
      fail Mistake {
        at: first.at,
        message: "`{first.text}` depends on itself: {path} -> {first.text}",
      }
    }
  }
}

fn Checker.check_lets(edit self, edit lets: List<Let>) {
  names = lets.map(each => each.name)
  refuse_duplicates(names)
  order = dependency_order(names, at => lets[at].formula.free_names())
  lets = order.map(at => lets[at])
  for each in lets {
    kind = @kind_of(each.formula)
    @scope.define(each.name.text, :value(kind))
  }
}

fn Checker.check_panel(edit self, edit panel: Panel) {
  refuse_duplicates(panel.parameters.map(parameter => parameter.name))
  @scope.enter()
  for parameter in panel.parameters {
    match parameter.takes {
      :value(kind) => @scope.define(parameter.name.text, :value(kind))
      :machine(list) => @define_machine(Each { machine: parameter.name, list })
    }
  }

  @check_body(edit panel.body)
  @scope.leave()
}

fn Checker.check_arguments(edit self, panel: Name, arguments: [Expr]) {
  parameters = @panels.get(panel.text)
    else fail Mistake { at: panel.at, message: "there's no panel called `{panel.text}`" }
  if arguments.size != parameters.size {
    wanted = parameters.size.with_noun("argument", "arguments")
    fail Mistake { at: panel.at, message: "`{panel.text}` takes {wanted}, not {arguments.size}" }
  }

  for at, parameter in parameters {
    match parameter.takes {
      :value(kind) => @expect_kind(arguments[at], kind)
      :machine(list) => @expect_machine(arguments[at], list.text)
    }
  }
}

fn Checker.expect_machine(self, expr: Expr, list: Str) {
  if expr.form is :name(name) and @meaning_of(name, expr.at) == :machine(list) { return }
  fail Mistake { at: expr.at, message: "expected a machine in `{list}`" }
}

fn Checker.define_machine(edit self, each: Each) {
  if not @lists.has(each.list.text) {
    fail Mistake { at: each.list.at, message: "there's no list called `{each.list.text}`" }
  }

  @scope.define(each.machine.text, :machine(each.list.text))
}

fn Checker.meaning_of(self, name: Str, at: Size) -> Meaning {
  if @scope.find(name) is some(meaning) { return meaning }
  if @lists.has(name) {
    fail Mistake { at, message: "`{name}` is a list, so it can only follow `in`" }
  }

  fail Mistake { at, message: "nothing is called `{name}`" }
}

fn Checker.kind_of_field(self, machine: Str, at: Size, field: Name) -> Kind {
  :machine(list) = @meaning_of(machine, at)
    else fail Mistake { at, message: "`{machine}` isn't a machine" }
  if field.text == "id" { return :text }
  fields = @lists.get(list) else panic("a machine's list is checked where it's defined")
  fields.get(field.text)
    else fail Mistake { at: field.at, message: "`{list}` has no field called `{field.text}`" }
}

fn Checker.check_body(edit self, edit body: Body) {
  @scope.enter()
  @check_lets(edit body.lets)
  for edit item in body.items {
    match edit item {
      :line(_, pieces) => @check_pieces(pieces)
      :conditional(arms) => for edit arm in arms {
        @expect_kind(arm.condition, :bool)
        @check_body(edit arm.body)
      }
      :repeat(each, row) => {
        @scope.enter()
        @define_machine(each)
        @check_body(edit row)
        @scope.leave()
      }
      :ordered(ordering, row) => @check_ordered(ordering, edit row)
      :panel(name, arguments) => @check_arguments(name, arguments)
    }
  }

  @scope.leave()
}

fn Checker.check_ordered(edit self, ordering: Ordering, edit row: Body) {
  if ordering.number is some(number) { refuse_duplicates([number, ordering.each.machine]) }
  @scope.enter()
  @define_machine(ordering.each)
  @expect_kind(ordering.filter, :bool)
  for key in ordering.keys { _ = @kind_of(key.formula) }
  @scope.leave()
  if ordering.limit is some(limit) { @expect_kind(limit, :number) }

  @scope.enter()
  @define_machine(ordering.each)
  if ordering.number is some(number) { @scope.define(number.text, :value(:number)) }
  @check_body(edit row)
  @scope.leave()
}

fn Checker.check_pieces(edit self, pieces: [Piece]) {
  for piece in pieces {
    :field(formula, format) = piece else continue
    needs_number = format.places is not none or format.padding is :zeros
    if needs_number { @expect_kind(formula, :number) } else { _ = @kind_of(formula) }
  }
}

fn Checker.kind_of(edit self, expr: Expr) -> Kind {
  match expr.form {
    :literal(constant) => constant.kind() else panic("a formula has no way to write `?`")
    :name(name) => match @meaning_of(name, expr.at) {
      :value(kind) => kind
      :machine(_) => fail Mistake { at: expr.at, message: "expected a field, such as `{name}.id`" }
    }
    :member(machine, field) => @kind_of_field(machine, expr.at, field)
    :unary(:known, operand) => {
      _ = @kind_of(operand)
      :bool
    }
    :unary(:invert, operand) => @expect_kind(operand, :bool)
    :unary(:negate | :abs, operand) => @expect_kind(operand, :number)
    :chain(first, links) => {
      var kind = @kind_of(first)
      for link in links { kind = @kind_after(expr.at, kind, link) }
      kind
    }
    :choice(condition, if_true, if_false) => {
      @expect_kind(condition, :bool)
      kind = @kind_of(if_true)
      @expect_kind(if_false, kind)
    }
    :template(pieces) => {
      @check_pieces(pieces)
      :text
    }
    :total(total) => {
      @scope.enter()
      @define_machine(total.each)
      @expect_kind(total.amount, total.fold.takes)
      @expect_kind(total.filter, :bool)
      @scope.leave()
      total.fold.gives
    }
  }
}

// Returns the kind that a chain has after one more link. The chain starts at `at`.
fn Checker.kind_after(edit self, at: Size, left: Kind, link: Link) -> Kind {
  (operands, answer): (Kind, Kind) = match link.operator {
    :either | :both => (:bool, :bool)
    :equal | :unequal => (left, :bool)
    :at_most | :at_least | :less | :greater => (:number, :bool)
    :add | :subtract | :multiply | :divide => (:number, :number)
  }

  if left != operands { fail syntax.wrong_kind(at, operands, left) }
  @expect_kind(link.operand, operands)
  answer
}

fn Checker.expect_kind(edit self, expr: Expr, wanted: Kind) -> ignorable Kind {
  found = @kind_of(expr)
  if found != wanted { fail syntax.wrong_kind(expr.at, wanted, found) }
  found
}
