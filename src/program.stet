// A compiled screen: its fixed content, and the steps that keep the rest up to date.
//
// Steps are numbered across all routines, and each comes after the steps that it reads. When a
// reading or a step's result changes, it marks the steps that read it. So running the marked steps
// from lowest to highest brings everything up to date in one pass.

import ./formulas { Code }
import ./syntax { Input, MachineList }
import ./totals { Fold }
import ./value { Format }

pub type StepId = Size
pub type RoutineId = Size

pub const screen_routine: RoutineId = 0

// Something that a formula can read. A machine is named by the routine of its row, and a row's
// number by the step that arranges its list. A total is pending while its formula is being
// compiled, until it's given its steps.
pub type Signal =
  | input(Size)
  | step(StepId)
  | members(list: Size)
  | machine_field(row: RoutineId, field: Size)
  | machine_id(row: RoutineId)
  | row_number(arrange: StepId)
  | pending_total(Size)

// `item` is a position in the layout of the step's routine. A total takes three steps: `gather`
// keeps a row for each machine, `contribute` runs in each row, and `total` has the result. So does
// an ordered list: `survey` keeps a row for each machine, `rank` runs in each of those, and
// `arrange` shows rows of another routine, in the order of their ranks.
pub type Action =
  | derive(name: Text, Code)
  | write(item: Size, Code, Format)
  | choose(item: Size, List<Branch>)
  | repeat(item: Size, Rows)
  | gather(Fold, Rows)
  | contribute(Fold, amount: Code, filter: Code)
  | total(name: Text?, Fold, gather: StepId, contribute: StepId)
  | survey(Rows)
  | rank(filter: Code, keys: List<OrderKey>)
  | arrange(item: Size, Arrangement)

pub data Branch { condition: Code, routine: RoutineId }

pub data OrderKey { code: Code, is_descending: Bool }

// `number` is what the rows call their number.
pub data Arrangement { rows: Rows, number: Text?, survey: StepId, rank: StepId, limit: Code? }

// A copy of `routine` for each machine in a list.
pub data Rows { list: Size, routine: RoutineId }

// `cell` is the step's position in its routine, and so says where its result is kept.
pub data Step { routine: RoutineId, cell: Size, action: Action, reads: List<Signal> }

pub type Span = fixed(Text) | field(StepId)
pub type Item = line(List<Span>) | section(StepId)

// The screen has a routine, and so does each part of it that can come and go. A routine's number is
// higher than those of the routines around it.
pub data Routine {
  parent: RoutineId? = none,
  machine: MachineName? = none,
  layout: List<Item> = [],
  steps: List<StepId> = [],
}

// What the routine of a list's rows calls its machine.
pub data MachineName { list: Size, name: Text }

pub type Program {
  pub readonly inputs: List<Input>,
  pub readonly lists: List<MachineList>,
  pub readonly routines: List<Routine> = [Routine {}],
  pub readonly steps: List<Step> = [],
  marks: Map<Signal, List<StepId>> = Map(),
}
  // A change marks every step that reads it, and no other.
  claim every id in 0..@steps.size {
    every signal in @steps[id].reads { is_marked(@marks, signal, id) }
  }
  claim every signal: Signal, id: StepId {
    if is_marked(@marks, signal, id) { id < @steps.size and @steps[id].reads.has(signal) }
  }

  // What a step is recorded as reading is what its action needs.
  claim every step in @steps {
    every signal: Signal { step.reads.has(signal) == step.action.needs(signal) }
  }

  // A step comes after the steps that it reads.
  claim every id in 0..@steps.size { @steps[id].reads.all(signal => signal.is_ready_before(id)) }

spec fn is_marked(marks: Map<Signal, List<StepId>>, signal: Signal, step: Int) -> Bool {
  marks.get(signal) is some(marked) and any each in marked { each == step }
}

fn Signal.is_ready_before(self, step: StepId) -> Bool {
  if self is :step(other) | :row_number(other) {
    other < step
  } else {
    self is not :pending_total(_)
  }
}

pub fn Program.new(take inputs: List<Input>, take lists: List<MachineList>) -> Program {
  Program { inputs, lists }
}

// Returns the steps to mark when the signal changes, in order.
pub fn Program.marks_of(self, signal: Signal) -> [StepId] {
  claim every id: StepId {
    result.has(id) == (id < @steps.size and @steps[id].reads.has(signal))
  }

  @marks.get(signal) else []
}

pub fn Program.arrangement(self, step: StepId) -> read Arrangement {
  :arrange(_, list) = @steps[step].action else panic("a row's number comes from its list's step")
  list
}

// Returns the outermost routine in which all of the signals can be read.
pub fn Program.outermost_routine_for(self, signals: [Signal]) -> RoutineId {
  var outermost = screen_routine
  for signal in signals {
    outermost = max(outermost, match signal {
      :input(_) | :members(_) => screen_routine
      :step(id) => @steps[id].routine
      :machine_field(row, _) | :machine_id(row) => row
      :row_number(arrange) => @arrangement(arrange).rows.routine
      :pending_total(_) => panic("a pending total has no routine yet")
    })
  }

  outermost
}

pub fn Program.add_routine(
  edit self,
  parent: RoutineId,
  take machine: MachineName? = none,
) -> RoutineId {
  @routines.push(Routine { parent, machine })
  @routines.size - 1
}

pub fn Program.add_item(edit self, routine: RoutineId, take item: Item) {
  @routines[routine].layout.push(item)
}

pub fn Program.add_step(edit self, routine: RoutineId, take action: Action) -> StepId {
  id = @steps.size
  reads = Set.of(action.reads()).keys()
  if not reads.all(signal => signal.is_ready_before(id)) {
    panic("a step reads only earlier steps")
  }

  add_marks(edit @marks, reads, id)
  @steps.push(Step { routine, cell: @routines[routine].steps.size, action, reads })
  @routines[routine].steps.push(id)
  id
}

fn add_marks(edit marks: Map<Signal, List<StepId>>, reads: [Signal], step: StepId) {
  claim every signal: Signal, id: StepId {
    is_marked(marks, signal, id)
      == (is_marked(old marks, signal, id) or (id == step and reads.has(signal)))
  }

  for next in reads { marks.get_or_insert(next, []).push(step) }
}

pub spec fn Action.needs(self, signal: Signal) -> Bool {
  match self {
    :derive(_, code) | :write(_, code, _) => code.mentions(signal)
    :choose(_, branches) => any branch in branches { branch.condition.mentions(signal) }
    :repeat(_, rows) | :gather(_, rows) | :survey(rows) =>
      signal is :members(list) and list == rows.list
    :contribute(_, amount, filter) => amount.mentions(signal) or filter.mentions(signal)
    :total(_, _, gather, contribute) => signal is :step(id) and (id == gather or id == contribute)
    :rank(filter, keys) => filter.mentions(signal) or any key in keys { key.code.mentions(signal) }
    :arrange(_, list) => signal == :members(list.rows.list)
      or signal == :step(list.rank)
      or (list.limit is some(limit) and limit.mentions(signal))
  }
}

fn Action.reads(self) -> List<Signal> {
  claim every signal: Signal { result.has(signal) == @needs(signal) }

  match self {
    :derive(_, code) | :write(_, code, _) => code.reads()
    :choose(_, branches) => branches.flat_map(branch => branch.condition.reads())
    :repeat(_, rows) | :gather(_, rows) | :survey(rows) => [:members(rows.list)]
    :contribute(_, amount, filter) => amount.reads() + filter.reads()
    :total(_, _, gather, contribute) => [:step(gather), :step(contribute)]
    :rank(filter, keys) => filter.reads() + keys.flat_map(key => key.code.reads())
    :arrange(_, list) => [:members(list.rows.list), :step(list.rank)]
      + (list.limit.map(limit => limit.reads()) else [])
  }
}
