// Works out which steps a batch has to run, with no markers: it calculates every step afresh before
// and after the batch, and compares what each was given.

import ./formulas { Code }
import ./program { Action, Arrangement, Program, RoutineId, Rows, Signal, StepId }
import ./ranks { Rank, SortKey }
import ./readings { Readings, Serial }
import ./station { Run }
import ./totals { Terms }
import ./value { Value }

// All that one copy of a step depends on. `rows` has the machines that it's inside, since one
// that's removed and added again has the same id.
data Given {
  rows: List<Serial>,
  values: List<Value?> = [],
  numbers: List<(Row, Value)> = [],
  sources: List<Set<Row>> = [],  // for each value, the rows whose numbers went into it
  members: List<Serial> = [],
  ranks: List<Rank> = [],
}

// A row of an ordered list, and the machines that lead to it.
data Row { arrange: StepId, machines: List<Serial> }

// Every step that's in a part of the screen that shows.
pub type Snapshot {
  steps: Map<Run, Given> = Map(),
  needed: Set<Row> = Set(),       // the rows whose lines or sections need their numbers
  held: Map<Row, Value> = Map(),  // the number that a row's derived values and totals come from
  // the lists that had a row run for something other than its number
  catching_up: Set<Run> = Set(),
}

// One copy of a routine, and the values that its steps can read.
data Surroundings {
  values: Map<Signal, Value> = Map(),
  rows: List<Serial> = [],
  ids: List<Text> = [],
  ranks: Map<StepId, List<Rank>> = Map(),   // of each ordered list's rows
  numbered: Map<Signal, Row> = Map(),       // the row that each number belongs to
  sources: Map<Signal, List<Row>> = Map(),  // the rows whose numbers went into each value
}

type Walk {
  program: read Program,
  readings: read Readings,
  earlier: read Snapshot,
  now: Snapshot = Snapshot {},
}

pub fn Snapshot.of(
  compiled: Program,
  latest: Readings,
  earlier: Snapshot = Snapshot {},
) -> Snapshot {
  var walk = Walk { program: compiled, readings: latest, earlier }, top = Surroundings {}
  for at in 0..compiled.inputs.size { top.values[:input(at)] = latest.input(at) }
  _ = walk.visit(program.screen_routine, top)
  walk.now
}

// Returns the steps that are new, or that have been given something else.
pub fn Snapshot.reached_since(self, earlier: Snapshot) -> Set<Run> {
  Set.of(@steps.keys().filter(run => earlier.would_run(run, @steps[run]))).union(@catching_up)
}

// Another number counts only in a row that needed it, or that has just caught up with it.
fn Snapshot.would_run(self, run: Run, now: Given) -> Bool {
  was = @steps.get(run) else return true
  Given { ..was, numbers: now.numbers } != now
    or now.numbers.any(
      ((row, number)) => (@needed.has(row) or @held.has(row)) and not was.numbers.has((row, number))
    )
}

fn Surroundings.value_of(self, code: Code) -> Value { code.evaluate(signal => @values[signal]) }

// Returns the rows whose numbers a formula needs, going from left to right.
fn Surroundings.rows_read(self, code: Code) -> List<Row> {
  match code {
    :constant(_) => []
    :load(signal) => @sources.get(signal) else []
    :unary(_, operand) => @rows_read(operand)
    :chain(first, links) => {
      var rows = @rows_read(first)
      for at, (operator, operand) in links {
        so_far = @value_of(:chain(first, links[..at]))
        if (so_far, operator) is (:bool(false), :both) | (:bool(true), :either) { continue }
        rows.append(@rows_read(operand))
      }

      rows
    }
    :choice(condition, a, b) => @rows_read(condition) + match @value_of(condition) {
      :bool(holds) => @rows_read(if holds { a } else { b })
      else => []
    }
    :template(parts) =>
      parts.flat_map(part => if part is :field(inner, _) { @rows_read(inner) } else { [] })
  }
}

// Returns the formulas that a step has to work out.
fn Surroundings.formulas_of(self, action: Action) -> List<Code> {
  match action {
    :derive(_, code) | :write(_, code, _) => [code]
    :choose(_, branches) => {
      conditions = branches.map(branch => branch.condition)
      last = conditions.find_where(code => @value_of(code) != :bool(false)) else return conditions
      conditions[..last + 1]
    }
    :rank(filter, keys) => [filter]
      + if @value_of(filter) == :bool(true) { keys.map(key => key.code) } else { [] }
    :arrange(_, list) => if list.limit is some(limit) { [limit] } else { [] }
    :contribute(_, amount, filter) => if @value_of(filter) == :bool(false) {
      [filter]
    } else {
      [filter, amount]
    }
    :repeat(_, _) | :gather(_, _) | :total(_, _, _, _) | :survey(_) => []
  }
}

// What the row of a total or of a survey gives to it.
data Answer { term: Value? = none, sources: List<Row> = [], rank: Rank? = none }

fn Walk.visit(edit self, routine: RoutineId, take here: Surroundings) -> Answer {
  compiled = @program
  var answer = Answer {}
  for id in compiled.routines[routine].steps {
    step = compiled.steps[id]
    var given = Given { rows: here.rows }
    for signal in step.reads {
      if here.numbered.get(signal) is some(row) {
        given.numbers.push((row, here.values[signal]))
      } else {
        given.values.push(here.values.get(signal))
        given.sources.push(Set.of(here.rows_read(:load(signal))))
      }
    }

    rows_read = here.formulas_of(step.action).flat_map(code => here.rows_read(code))
    match step.action {
      :derive(_, _) => here.sources[:step(id)] = rows_read
      :contribute(_, _, _) => answer.sources = rows_read
      else => @now.needed.extend(rows_read)
    }

    match step.action {
      :derive(_, code) => here.values[:step(id)] = here.value_of(code)
      :write(_, _, _) | :choose(_, _) => {}
      :repeat(_, rows) | :gather(_, rows) | :survey(rows) =>
        given.members = @readings.members(rows.list)
      :contribute(fold, amount, filter) =>
        answer.term = fold.term(here.value_of(filter), here.value_of(amount))
      :total(_, fold, gather, _) => {
        :gather(_, rows) = compiled.steps[gather].action else panic("a total has its gather")
        var terms = Terms.new(fold)
        given.members = @readings.members(rows.list)
        answers = @visit_rows(rows, here)
        given.values = answers.map(row => row.term)
        given.sources = answers.map(row => Set.of(row.sources))
        here.sources[:step(id)] = answers.flat_map(row => row.sources)
        for at, each in given.values { _ = terms.set(at, each) }
        here.values[:step(id)] = terms.total()
      }
      :rank(filter, keys) => if here.value_of(filter) == :bool(true) {
        answer.rank = Rank {
          keys: keys.map(key => SortKey.of(here.value_of(key.code), key.is_descending)),
          machine: here.rows[here.rows.size - 1],
        }
      }
      :arrange(_, list) => {
        :survey(rows) = compiled.steps[list.survey].action else panic("a list has its survey")
        given.members = @readings.members(rows.list)
        given.ranks = @visit_rows(rows, here).filter_map(row => row.rank)
        here.ranks[id] = given.ranks.sorted()
      }
    }

    @now.steps[Run { step: id, machines: here.ids }] = given
  }

  // Sections come last, since a value that was moved out of one comes after that section's step.
  for id in compiled.routines[routine].steps { @visit_section(id, here) }
  answer
}

fn Walk.visit_section(edit self, id: StepId, here: Surroundings) {
  compiled = @program
  action = compiled.steps[id].action
  if action is :repeat(_, rows) { _ = @visit_rows(rows, here) }
  if action is :arrange(_, list) { @visit_ordered(id, list, here) }
  if action is :choose(_, branches)
      and branches.first_where(branch => here.value_of(branch.condition) != :bool(false))
        is some(branch)
      and here.value_of(branch.condition) == :bool(true) {
    _ = @visit(branch.routine, here)
  }
}

fn Walk.visit_ordered(edit self, id: StepId, list: Arrangement, outer: Surroundings) {
  for at, rank in outer.ranks[id] {
    if list.limit is some(limit) {
      :number(rows) = outer.value_of(limit) else return
      if rows.units < (at + 1) * 1_000_000 { return }
    }

    row = Row { arrange: id, machines: outer.rows + [rank.machine] }
    var numbered = outer
    numbered.numbered[:row_number(id)] = row
    numbered.sources[:row_number(id)] = [row]

    // A row that didn't need its number keeps the old one, unless something else in it runs.
    var number = Value.number(value.Number(at + 1))
    if @earlier.held.get(row) is some(held) and not @earlier.needed.has(row) {
      numbered.values[:row_number(id)] = held
      var trial = Walk { program: @program, readings: @readings, earlier: @earlier }
      _ = trial.visit_row(list.rows, rank.machine, numbered)
      if trial.now.reached_since(@earlier).is_empty() {
        number = held
      } else {
        @now.catching_up.add(Run { step: id, machines: outer.ids })
      }
    }

    readers = @program.marks_of(:row_number(id)).map(reader => @program.steps[reader].action)
    if readers.any(action => action is :derive(_, _) | :contribute(_, _, _)) {
      @now.held[row] = number
    }

    numbered.values[:row_number(id)] = number
    _ = @visit_row(list.rows, rank.machine, numbered)
  }
}

fn Walk.visit_rows(edit self, rows: Rows, outer: Surroundings) -> List<Answer> {
  latest = @readings
  latest.members(rows.list).map(serial => @visit_row(rows, serial, outer))
}

fn Walk.visit_row(edit self, rows: Rows, serial: Serial, outer: Surroundings) -> Answer {
  machine = @readings.machine(serial)
  var row = Surroundings { ..outer, rows: outer.rows + [serial], ids: outer.ids + [machine.id] }
  row.values[:machine_id(rows.routine)] = :text(machine.id)
  for at, held in machine.values { row.values[:machine_field(rows.routine, at)] = held }
  @visit(rows.routine, row)
}
