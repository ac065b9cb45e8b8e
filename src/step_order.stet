// Puts a program's steps in the order that lets a row catch up with its number.
//
// A list that derives from its number has its own step marked whenever a step in one of its rows is
// (see src/row_numbers). So it has to come after every step outside the rows that could mark one
// inside them.

import ./formulas { Code }
import ./program { Action, Arrangement, Branch, Item, OrderKey, Program, Signal, Span, StepId }
import ./row_numbers

// Each deriving list comes after all that's around it, and then its rows do.
pub fn with_deriving_lists_last(take compiled: Program) -> Program {
  lists = row_numbers.deriving_lists_around(compiled)
  if lists.all(around => around.is_empty()) { return compiled }
  var order = List.filled_by(compiled.steps.size, id => StepId(id))
  order.sort_by_int(id => {
    depth = lists[compiled.steps[id].routine].size
    2 * depth + if row_numbers.is_deriving_list(compiled, id) { 1 } else { 0 }
  })

  var ids = List.filled(order.size, StepId(0))
  for id, was in order { ids[was] = id }
  var reordered = Program.new(compiled.inputs, compiled.lists)
  for id, routine in compiled.routines {
    if routine.parent is some(parent) { _ = reordered.add_routine(parent, routine.machine) }
    for item in routine.layout { reordered.add_item(id, item_with(ids, item)) }
  }

  for was in order {
    step = compiled.steps[was]
    _ = reordered.add_step(step.routine, action_with(ids, step.action))
  }

  reordered
}

// Here and below, `ids` has each step's new id.
fn item_with(ids: [StepId], item: Item) -> Item {
  match item {
    :line(spans) =>
      :line(spans.map(span => if span is :field(id) { Span.field(ids[id]) } else { span }))
    :section(id) => :section(ids[id])
  }
}

fn action_with(ids: [StepId], action: Action) -> Action {
  match action {
    :derive(name, code) => :derive(name, code_with(ids, code))
    :write(item, code, format) => :write(item, code_with(ids, code), format)
    :choose(item, branches) => :choose(item, branches.map(branch => Branch {
      ..branch,
      condition: code_with(ids, branch.condition),
    }))
    :repeat(_, _) | :gather(_, _) | :survey(_) => action
    :contribute(fold, amount, filter) =>
      :contribute(fold, code_with(ids, amount), code_with(ids, filter))
    :total(name, fold, gather, contribute) => :total(name, fold, ids[gather], ids[contribute])
    :rank(filter, keys) => :rank(
      code_with(ids, filter),
      keys.map(key => OrderKey { ..key, code: code_with(ids, key.code) }),
    )
    :arrange(item, list) => :arrange(item, Arrangement {
      ..list,
      survey: ids[list.survey],
      rank: ids[list.rank],
      limit: list.limit.map(limit => code_with(ids, limit)),
    })
  }
}

fn code_with(ids: [StepId], code: Code) -> Code {
  code.with_signals(signal => match signal {
    :step(id) => Signal.step(ids[id])
    :row_number(id) => Signal.row_number(ids[id])
    else => signal
  })
}
