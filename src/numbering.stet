// Which steps depend on a row's number, and the order that they need.
//
// A list *derives* from its number if a derived value or a total reads it. A row that doesn't need
// those values lets them fall behind when it's renumbered, and catches up in the next batch that
// marks one of its steps. The list's step sees to that, so it has to come after every step outside
// the rows that could mark one inside them.

import ./formulas { Code }
import ./program {
  Action, Arrangement, Branch, Item, OrderKey, Program, RoutineId, Signal, Span, StepId,
}

// Returns, for each step, the routines of the rows whose numbers it mentions, even through other
// steps.
pub fn mentions(compiled: Program) -> List<List<RoutineId>> {
  var all = List<List<RoutineId>>()
  for step in compiled.steps {
    var rows = List<RoutineId>()
    for signal in step.reads {
      if signal is :row_number(list) { rows.push_unique(compiled.arrangement(list).rows.routine) }
      if signal is :step(other) {
        for row in all[other] { rows.push_unique(row) }
      }
    }

    all.push(rows)
  }

  all
}

// Returns, for each routine, the deriving lists whose rows it's in.
pub fn deriving_lists(compiled: Program) -> List<List<StepId>> {
  var lists = List.filled(compiled.routines.size, List<StepId>())
  for id, step in compiled.steps {
    :arrange(_, list) = step.action else continue
    readers = compiled.marks_of(:row_number(id))
    if readers.any(
      reader => compiled.steps[reader].action is :derive(_, _) | :contribute(_, _, _)
    ) {
      lists[list.rows.routine].push(id)
    }
  }

  for id, routine in compiled.routines {
    outer = copy lists[routine.parent else continue]
    lists[id].append(outer)
  }

  lists
}

// Renumbers the steps, so that deriving lists come after all that's around them, and then their
// rows.
pub fn with_deriving_lists_last(take compiled: Program) -> Program {
  lists = deriving_lists(compiled)
  if lists.all(around => around.is_empty()) { return compiled }
  var order = List.filled_by(compiled.steps.size, id => StepId(id))
  order.sort_by_int(id => {
    step = compiled.steps[id]
    is_deriving = step.action is :arrange(_, list) and lists[list.rows.routine].has(id)
    2 * lists[step.routine].size + if is_deriving { 1 } else { 0 }
  })

  var ids = List.filled(order.size, StepId(0))
  for id, was in order { ids[was] = id }
  var renumbered = Program.new(compiled.inputs, compiled.lists)
  for id, routine in compiled.routines {
    if routine.parent is some(parent) { _ = renumbered.add_routine(parent, routine.machine) }
    for item in routine.layout { renumbered.add_item(id, item_with(ids, item)) }
  }

  for was in order {
    step = compiled.steps[was]
    _ = renumbered.add_step(step.routine, action_with(ids, step.action))
  }

  renumbered
}

// Here and below, `ids` has each step's new number.
fn item_with(ids: [StepId], item: Item) -> Item {
  match item {
    :line(spans) =>
      :line(spans.map(span => if span is :field(id) { Span.field(ids[id]) } else { span }))
    :section(id) => :section(ids[id])
  }
}

fn action_with(ids: [StepId], action: Action) -> Action {
  match action {
    :derive(name, code) => :derive(name, code_with(ids, code))
    :write(item, code, format) => :write(item, code_with(ids, code), format)
    :choose(item, branches) => :choose(item, branches.map(branch => Branch {
      ..branch,
      condition: code_with(ids, branch.condition),
    }))
    :repeat(_, _) | :gather(_, _) | :survey(_) => action
    :contribute(fold, amount, filter) =>
      :contribute(fold, code_with(ids, amount), code_with(ids, filter))
    :total(name, fold, gather, contribute) => :total(name, fold, ids[gather], ids[contribute])
    :rank(filter, keys) => :rank(
      code_with(ids, filter),
      keys.map(key => OrderKey { ..key, code: code_with(ids, key.code) }),
    )
    :arrange(item, list) => :arrange(item, Arrangement {
      ..list,
      survey: ids[list.survey],
      rank: ids[list.rank],
      limit: list.limit.map(limit => code_with(ids, limit)),
    })
  }
}

fn code_with(ids: [StepId], code: Code) -> Code {
  code.with_signals(signal => match signal {
    :step(id) => Signal.step(ids[id])
    :row_number(id) => Signal.row_number(ids[id])
    else => signal
  })
}
