// Finds the mistakes in a parsed screen: unknown names, values of the wrong kind, and cycles.

import graph
import ./scope { Scope }
import ./syntax { Body, Expr, Let, Link, Mistake, Name, Panel, Parameter, Piece, Source }
import ./value { Kind }

// A source that has no mistakes, and in which each `let` comes after those that it reads.
pub type Checked { pub readonly source: Source }

type Checker { scope: Scope<Kind>, panels: Map<Text, List<Parameter>> }

pub fn check(take source: Source) -> Checked {
  inputs_and_lists = source.inputs.map(input => input.name) + source.lists.map(list => list.name)
  refuse_duplicates(inputs_and_lists + source.lets.map(each => each.name))
  for list in source.lists {
    refuse_duplicates(
      [Name { text: "id", at: list.name.at }] + list.fields.map(field => field.name)
    )
  }

  panel_names = source.panels.map(panel => panel.name)
  refuse_duplicates(panel_names)
  _ = dependency_order(panel_names, at => source.panels[at].body.panels_used())

  panels = Map.of(source.panels, panel => (panel.name.text, panel.parameters))
  var checker = Checker { scope: Scope.new(), panels }
  for input in source.inputs { checker.scope.define(input.name.text, input.kind) }
  checker.check_lets(edit source.lets)
  for edit panel in source.panels { checker.check_panel(edit panel) }
  checker.check_body(edit source.screen)
  Checked { source }
}

fn refuse_duplicates(names: [Name]) {
  var seen = Set<Text>()
  for name in names.sorted_by(name => name.at) {
    if seen.has(name.text) {
      fail Mistake { at: name.at, message: "`{name.text}` is already defined" }
    }

    seen.add(name.text)
  }
}

// Returns the positions of `names`, each after those of the names that it uses.
fn dependency_order(names: [Name], uses_of: fn(Int) -> List<Text>) -> List<Int> {
  positions = Map.of_pairs(List.filled_by(names.size, at => (names[at].text, at)))
  var edges = List<(Int, Int)>()
  for user in 0..names.size {
    for used in uses_of(user) {
      if positions.get(used) is some(position) { edges.push((user, position)) }
    }
  }

  match graph.dependency_order(positions.values(), edges) {
    :sorted(order) => order
    :cycle(cycle) => {
      first = names[cycle[0]]
      path = cycle.map(at => names[at].text).join(" -> ")
      fail Mistake {
        at: first.at,
        message: "`{first.text}` depends on itself: {path} -> {first.text}",
      }
    }
  }
}

fn Checker.check_lets(edit self, edit lets: List<Let>) {
  names = lets.map(each => each.name)
  refuse_duplicates(names)
  order = dependency_order(names, at => lets[at].formula.free_names())
  lets = order.map(at => lets[at])
  for each in lets {
    kind = @kind_of(each.formula)
    @scope.define(each.name.text, kind)
  }
}

fn Checker.check_panel(edit self, edit panel: Panel) {
  refuse_duplicates(panel.parameters.map(parameter => parameter.name))
  @scope.enter()
  for parameter in panel.parameters { @scope.define(parameter.name.text, parameter.kind) }
  @check_body(edit panel.body)
  @scope.leave()
}

fn Checker.check_arguments(edit self, panel: Name, arguments: [Expr]) {
  parameters = @panels.get(panel.text)
    else fail Mistake { at: panel.at, message: "there's no panel called `{panel.text}`" }
  if arguments.size != parameters.size {
    wanted = parameters.size.with_noun("argument", "arguments")
    fail Mistake { at: panel.at, message: "`{panel.text}` takes {wanted}, not {arguments.size}" }
  }

  for at, parameter in parameters { @expect_kind(arguments[at], parameter.kind) }
}

fn Checker.check_body(edit self, edit body: Body) {
  @scope.enter()
  @check_lets(edit body.lets)
  for edit item in body.items {
    match edit item {
      :line(pieces) => @check_pieces(pieces)
      :conditional(arms) => for edit arm in arms {
        @expect_kind(arm.condition, :bool)
        @check_body(edit arm.body)
      }
      :panel(name, arguments) => @check_arguments(name, arguments)
    }
  }

  @scope.leave()
}

fn Checker.check_pieces(edit self, pieces: [Piece]) {
  for piece in pieces {
    :field(formula, format) = piece else continue
    if format.places is none { _ = @kind_of(formula) } else { @expect_kind(formula, :number) }
  }
}

fn Checker.kind_of(edit self, expr: Expr) -> Kind {
  match expr.form {
    :literal(constant) => constant.kind() else panic("a formula has no way to write `?`")
    :name(name) => @scope.find(name)
      else fail Mistake { at: expr.at, message: "nothing is called `{name}`" }
    :unary(:known, operand) => {
      _ = @kind_of(operand)
      :bool
    }
    :unary(:invert, operand) => @expect_kind(operand, :bool)
    :unary(:negate | :abs, operand) => @expect_kind(operand, :number)
    :chain(first, links) => {
      var kind = @kind_of(first)
      for link in links { kind = @kind_after(expr.at, kind, link) }
      kind
    }
    :choice(condition, if_true, if_false) => {
      @expect_kind(condition, :bool)
      kind = @kind_of(if_true)
      @expect_kind(if_false, kind)
    }
    :template(pieces) => {
      @check_pieces(pieces)
      :text
    }
  }
}

// Returns the kind that a chain has after one more link. The chain starts at `at`.
fn Checker.kind_after(edit self, at: Size, left: Kind, link: Link) -> Kind {
  (operands, answer): (Kind, Kind) = match link.operator {
    :either | :both => (:bool, :bool)
    :equal | :unequal => (left, :bool)
    :at_most | :at_least | :less | :greater => (:number, :bool)
    :add | :subtract | :multiply | :divide => (:number, :number)
  }

  if left != operands { fail syntax.wrong_kind(at, operands, left) }
  @expect_kind(link.operand, operands)
  answer
}

fn Checker.expect_kind(edit self, expr: Expr, wanted: Kind) -> ignorable Kind {
  found = @kind_of(expr)
  if found != wanted { fail syntax.wrong_kind(expr.at, wanted, found) }
  found
}
