// Works out which steps a batch has to run, with no markers: it calculates every step afresh before
// and after the batch, and compares what each was given.

import ./formulas { Code }
import ./program { Arrangement, Program, RoutineId, Rows, Signal, StepId }
import ./ranks { Rank, SortKey }
import ./readings { Readings, Serial }
import ./station { Run }
import ./totals { Terms }
import ./value { Value }

// All that one copy of a step depends on. `rows` has the machines that it's inside, since one
// that's removed and added again has the same id.
data Given {
  rows: List<Serial>,
  values: List<Value?> = [],
  members: List<Serial> = [],
  ranks: List<Rank> = [],
}

// Every step that's in a part of the screen that shows.
pub type Snapshot { steps: Map<Run, Given> = Map() }

// One copy of a routine, and the values that its steps can read.
data Surroundings {
  values: Map<Signal, Value> = Map(),
  rows: List<Serial> = [],
  ids: List<Text> = [],
  ranks: Map<StepId, List<Rank>> = Map(),  // of each ordered list's rows
}

type Walk { program: read Program, readings: read Readings, steps: Map<Run, Given> = Map() }

pub fn Snapshot.of(compiled: Program, latest: Readings) -> Snapshot {
  var walk = Walk { program: compiled, readings: latest }, top = Surroundings {}
  for at in 0..compiled.inputs.size { top.values[:input(at)] = latest.input(at) }
  _ = walk.visit(program.screen_routine, top)
  Snapshot { steps: walk.steps }
}

// Returns the steps that are new, or that have been given something else.
pub fn Snapshot.reached_since(self, earlier: Snapshot) -> Set<Run> {
  Set.of(@steps.keys().filter(run => earlier.steps.get(run) != @steps[run]))
}

fn Surroundings.value_of(self, code: Code) -> Value { code.evaluate(signal => @values[signal]) }

// What the row of a total or of a survey gives to it.
data Answer { term: Value? = none, rank: Rank? = none }

fn Walk.visit(edit self, routine: RoutineId, take here: Surroundings) -> Answer {
  compiled = @program
  var answer = Answer {}
  for id in compiled.routines[routine].steps {
    step = compiled.steps[id]
    var given = Given { rows: here.rows, values: step.reads.map(signal => here.values.get(signal)) }
    match step.action {
      :derive(_, code) => here.values[:step(id)] = here.value_of(code)
      :write(_, _, _) | :choose(_, _) => {}
      :repeat(_, rows) | :gather(_, rows) | :survey(rows) =>
        given.members = @readings.members(rows.list)
      :contribute(fold, amount, filter) =>
        answer.term = fold.term(here.value_of(filter), here.value_of(amount))
      :total(_, fold, gather, _) => {
        :gather(_, rows) = compiled.steps[gather].action else panic("a total has its gather")
        var terms = Terms.new(fold)
        given.members = @readings.members(rows.list)
        given.values = @visit_rows(rows, here).map(row => row.term)
        for at, each in given.values { _ = terms.set(at, each) }
        here.values[:step(id)] = terms.total()
      }
      :rank(filter, keys) => if here.value_of(filter) == :bool(true) {
        answer.rank = Rank {
          keys: keys.map(key => SortKey.of(here.value_of(key.code), key.is_descending)),
          machine: here.rows[here.rows.size - 1],
        }
      }
      :arrange(_, list) => {
        :survey(rows) = compiled.steps[list.survey].action else panic("a list has its survey")
        given.members = @readings.members(rows.list)
        given.ranks = @visit_rows(rows, here).filter_map(row => row.rank)
        here.ranks[id] = given.ranks.sorted()
      }
    }

    @steps[Run { step: id, machines: here.ids }] = given
  }

  // Sections come last, since a value that was moved out of one comes after that section's step.
  for id in compiled.routines[routine].steps { @visit_section(id, here) }
  answer
}

fn Walk.visit_section(edit self, id: StepId, here: Surroundings) {
  compiled = @program
  action = compiled.steps[id].action
  if action is :repeat(_, rows) { _ = @visit_rows(rows, here) }
  if action is :arrange(_, list) { @visit_ordered(id, list, here) }
  if action is :choose(_, branches)
      and branches.first_where(branch => here.value_of(branch.condition) != :bool(false))
        is some(branch)
      and here.value_of(branch.condition) == :bool(true) {
    _ = @visit(branch.routine, here)
  }
}

fn Walk.visit_ordered(edit self, id: StepId, list: Arrangement, outer: Surroundings) {
  for at, rank in outer.ranks[id] {
    if list.limit is some(limit) {
      :number(rows) = outer.value_of(limit) else return
      if rows.units < (at + 1) * 1_000_000 { return }
    }

    var numbered = outer
    numbered.values[:row_number(id)] = :number(value.Number(at + 1))
    _ = @visit_row(list.rows, rank.machine, numbered)
  }
}

fn Walk.visit_rows(edit self, rows: Rows, outer: Surroundings) -> List<Answer> {
  latest = @readings
  latest.members(rows.list).map(serial => @visit_row(rows, serial, outer))
}

fn Walk.visit_row(edit self, rows: Rows, serial: Serial, outer: Surroundings) -> Answer {
  machine = @readings.machine(serial)
  var row = Surroundings { ..outer, rows: outer.rows + [serial], ids: outer.ids + [machine.id] }
  row.values[:machine_id(rows.routine)] = :text(machine.id)
  for at, held in machine.values { row.values[:machine_field(rows.routine, at)] = held }
  @visit(rows.routine, row)
}
