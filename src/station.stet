// Runs a Program: for each batch, it runs the marked steps and reports the edits that they cause.

import idmap
import ./agenda { Agenda }
import ./drawing { Effect }
import ./edits { Edit }
import ./formulas { Code }
import ./frames { FrameId, Frames, Key, Place, SectionId }
import ./positions { Reflow }
import ./program { Branch, OrderKey, Program, RoutineId, Rows, Signal, StepId, screen_routine }
import ./ranking
import ./ranks { Rank, SortKey }
import ./readings { Changes, FieldChange, Readings, Serial }
import ./row_numbers { CatchingUp, EndedNeeds, NumbersUsed, RowNumbers }
import ./value { Number, Value }

pub type Station { frames: Frames, numbers: RowNumbers, is_tracing: Bool }

// What a batch did. Its moves come first, and then the other edits from top to bottom. `runs`
// is empty unless it's traced.
pub data Update { edits: List<Edit>, runs: List<Run> }

// One run of a step. `machines` has the id of each row that it ran inside, outermost first.
pub data Run { step: StepId, machines: List<Text> }

// The work of one batch.
type Pass {
  program: read Program,
  readings: read Readings,
  changes: read Changes,
  agenda: Agenda = Agenda.new(),
  effects: List<Effect> = [],
  reflow: Reflow = Reflow.new(),
  catching_up: CatchingUp = CatchingUp.new(),
}

// Draws the screen from nothing.
pub fn start(compiled: Program, latest: Readings, is_tracing: Bool = false) -> (Station, Update) {
  var station = Station {
    frames: Frames.new(compiled),
    numbers: RowNumbers.new(compiled),
    is_tracing,
  }

  changes = Changes {}
  var pass = Pass { program: compiled, readings: latest, changes }
  pass.effects.push(:shown(station.frames.root))
  pass.mark_all(screen_routine, station.frames.root)
  first = station.finish(edit pass)
  (station, first)
}

// Brings the screen up to date with a batch. Every batch has to be passed here, in order.
pub fn Station.update(edit self, compiled: Program, latest: Readings, changes: Changes) -> Update {
  var pass = Pass { program: compiled, readings: latest, changes }
  for at in changes.inputs { @mark_readers(edit pass, :input(at), @frames.root) }
  for list, _ in changes.lists { @mark_readers(edit pass, :members(list), @frames.root) }
  for change in changes.fields { @mark_field_readers(edit pass, change) }
  @finish(edit pass)
}

fn Pass.mark_all(edit self, routine: RoutineId, frame: FrameId) {
  for step in @program.routines[routine].steps { @agenda.mark((step, frame.number())) }
}

fn Station.mark_readers(self, edit pass: Pass, signal: Signal, origin: FrameId) {
  compiled = pass.program
  for step in compiled.marks_of(signal) { @mark(edit pass, step, origin) }
}

// Marks a step in each frame that a change in `origin` can reach.
fn Station.mark(self, edit pass: Pass, step: StepId, origin: FrameId) {
  routine = pass.program.steps[step].routine
  @frames.each_related(origin, routine, frame => pass.agenda.mark((step, frame.number())))
  @numbers.catch_up(pass.program, @frames, origin, routine, edit pass.catching_up, edit pass.agenda)
}

// Goes straight to the machine's own row, in each place where its list is in use.
fn Station.mark_field_readers(self, edit pass: Pass, change: FieldChange) {
  compiled = pass.program
  for id in compiled.marks_of(:members(change.list)) {
    step = compiled.steps[id]
    (item, rows): (Size?, Rows) = match step.action {
      :repeat(item, rows) => (item, rows)
      :gather(_, rows) | :survey(rows) => (none, rows)
      :arrange(item, list) => (item, list.rows)
      else => panic("only a step that has rows reads a list's members")
    }

    signal = Signal.machine_field(rows.routine, change.field)
    if compiled.marks_of(signal).is_empty() { continue }
    @frames.each_related(@frames.root, step.routine, frame => {
      if @frames.find(SectionId { frame, cell: step.cell, item }, change.machine) is some(row) {
        @mark_readers(edit pass, signal, row)
      } else if step.action is not :arrange(_, _) {
        panic("a machine from an earlier batch has its rows")
      }
    })
  }
}

fn Station.finish(edit self, edit pass: Pass) -> Update {
  var runs = List<Run>()
  while pass.agenda.next() is some((step, number)) {
    frame: FrameId = idmap.Id.from_number(number)
    if not @frames.is_open(frame) { continue }
    if @is_tracing {
      runs.push(Run { step, machines: @machines_around(pass, frame) })
    }

    var used = NumbersUsed.new()
    @run(edit pass, step, frame, edit used)
    if @numbers.mentions_number[step]
        and row_numbers.record(pass.program, edit @frames, step, frame, used) {
      @mark_readers(edit pass, :step(step), frame)
    }
  }

  moves = pass.reflow.settle(edit @frames)
  others = drawing.edits_for(pass.program, @frames, pass.effects)
  pass.reflow.end_batch(edit @frames)
  @frames.end_batch()
  Update { edits: moves + others, runs }
}

fn Station.machines_around(self, pass: Pass, frame: FrameId) -> List<Text> {
  if frame == @frames.root { return [] }
  place = @frames.place_of(frame)
  var ids = @machines_around(pass, place.section.frame)
  if pass.program.routines[@frames.at(frame).routine].machine is not none {
    ids.push(pass.readings.machine(place.key).id)
  }

  ids
}

// Here and below, `used` collects the row numbers that the step gets as far as loading.
fn Station.run(edit self, edit pass: Pass, id: StepId, frame: FrameId, edit used: NumbersUsed) {
  compiled = pass.program
  step = compiled.steps[id]
  match step.action {
    :derive(_, code) => @store(edit pass, id, frame, @evaluate(pass, frame, code, edit used))
    :write(item, code, format) => {
      text = format.show(@evaluate(pass, frame, code, edit used))
      if replace(edit @frames.value(frame, step.cell), :text(text)) is :text(before)
          and before != text {
        pass.effects.push(:rewritten(frame, id, item, before))
      }
    }
    :choose(item, branches) => {
      chosen = @branch_to_show(pass, frame, branches, edit used)
      @choose(edit pass, SectionId { frame, cell: step.cell, item }, branches, chosen)
    }
    :repeat(item, rows) => @repeat(edit pass, SectionId { frame, cell: step.cell, item }, rows)
    :gather(_, rows) => {
      section = SectionId { frame, cell: step.cell }
      for machine in @repeat(edit pass, section, rows) {
        _ = @frames.section(section).terms().set(machine, none)
      }

      @mark_readers(edit pass, :step(id), frame)
    }
    :contribute(fold, amount, filter) => {
      term = match @evaluate(pass, frame, filter, edit used) {
        :bool(false) => none  // The amount isn't needed, and might read a row's number.
        is_included => fold.term(is_included, @evaluate(pass, frame, amount, edit used))
      }

      place = @frames.place_of(frame)
      if @frames.section(place.section).terms().set(place.key, term) {
        @mark_readers(edit pass, :step(id), frame)
      }
    }
    :total(_, _, gather, _) => {
      section = SectionId { frame, cell: compiled.steps[gather].cell }
      used.add_those_of_terms(@frames, section)
      @store(edit pass, id, frame, @frames.section(section).terms().total())
    }
    :survey(rows) => {
      section = SectionId { frame, cell: step.cell }
      for machine in @repeat(edit pass, section, rows) {
        _ = @frames.section(section).ranking().set(machine, none)
      }
    }
    :rank(filter, keys) => {
      rank = @rank(pass, frame, filter, keys, edit used)
      place = @frames.place_of(frame)
      if @frames.section(place.section).ranking().set(place.key, rank) {
        @mark_readers(edit pass, :step(id), frame)
      }
    }
    :arrange(item, list) => {
      limit = list.limit.map(code => ranking.rows_allowed(@evaluate(pass, frame, code, edit used)))
      @arrange(edit pass, id, SectionId { frame, cell: step.cell, item }, limit)
    }
  }
}

// A result that hasn't changed marks nothing, so the update stops there.
fn Station.store(edit self, edit pass: Pass, id: StepId, frame: FrameId, take answer: Value) {
  edit held = @frames.value(frame, pass.program.steps[id].cell)
  if held == answer { return }
  held = answer
  @mark_readers(edit pass, :step(id), frame)
}

// Returns the machines that have lost their rows.
fn Station.repeat(
  edit self,
  edit pass: Pass,
  section: SectionId,
  rows: Rows,
) -> ignorable List<Serial> {
  if @frames.is_new(section.frame) {
    for machine in pass.readings.members(rows.list) {
      @show(edit pass, section, machine, rows.routine)
    }

    return []
  }

  turnover = pass.changes.lists.get(rows.list) else panic("only a change of members marks this")
  for machine in turnover.removed { @hide(edit pass, section, machine) }
  for machine in turnover.added { @show(edit pass, section, machine, rows.routine) }
  turnover.removed
}

// A machine has no rank unless its `where` is known to be true.
fn Station.rank(
  self,
  pass: Pass,
  frame: FrameId,
  filter: Code,
  keys: [OrderKey],
  edit used: NumbersUsed,
) -> Rank? {
  if @evaluate(pass, frame, filter, edit used) is not :bool(true) { return none }
  Rank {
    keys: keys.map(
      key => SortKey.of(@evaluate(pass, frame, key.code, edit used), key.is_descending)
    ),
    machine: @frames.place_of(frame).key,
  }
}

fn Station.arrange(edit self, edit pass: Pass, id: StepId, list: SectionId, limit: Size?) {
  compiled = pass.program
  row_routine = compiled.arrangement(id).rows.routine
  shift = @frames.ranking_of(list).settle(limit)
  for machine in shift.hidden { @hide(edit pass, list, machine) }
  for machine in shift.shown { @show(edit pass, list, machine, row_routine) }
  for machine in shift.reranked { pass.reflow.rerank(@frames, list, machine) }

  row_numbers.note_shown(compiled, edit @frames, id, list, shift)
  renumbered = row_numbers.renumber(edit @frames, list, shift, edit pass.catching_up)
  for reader in compiled.marks_of(:row_number(id)) {
    @mark_in_rows(edit pass, reader, list, row_routine, renumbered)
  }
}

// Marks a step in some of a list's rows.
fn Station.mark_in_rows(
  self,
  edit pass: Pass,
  step: StepId,
  list: SectionId,
  row_routine: RoutineId,
  rows: Set<FrameId>,
) {
  routine = pass.program.steps[step].routine

  // If most of those rows hide the step, it's quicker to start from the rows that show it.
  if @frames.count_inside(list.frame, routine) < rows.size {
    return @frames.each_related(list.frame, routine, frame => {
      if rows.has(@frames.enclosing(frame, row_routine)) { @mark(edit pass, step, frame) }
    })
  }

  for row in rows { @mark(edit pass, step, row) }
}

fn Station.choose(
  edit self,
  edit pass: Pass,
  section: SectionId,
  branches: [Branch],
  chosen: Key?,
) {
  showing: Key? = @frames.section(section).frames().keys().first()
  if chosen == showing { return }
  if showing is some(key) { @hide(edit pass, section, key) }
  if chosen is some(key) { @show(edit pass, section, key, branches[key].routine) }
}

// An unknown condition hides the whole section, since the branches after it might not apply.
fn Station.branch_to_show(
  self,
  pass: Pass,
  frame: FrameId,
  branches: [Branch],
  edit used: NumbersUsed,
) -> Key? {
  for at, branch in branches {
    :bool(holds) = @evaluate(pass, frame, branch.condition, edit used) else return none
    if holds { return at }
  }

  none
}

fn Station.show(edit self, edit pass: Pass, section: SectionId, key: Key, routine: RoutineId) {
  frame = @frames.open(pass.program, Place { section, key }, routine)
  pass.mark_all(routine, frame)
  if not section.is_on_screen() { return }
  pass.reflow.add(edit @frames, section, frame)
  if not @frames.is_new(section.frame) { pass.effects.push(:shown(frame)) }
}

fn Station.hide(edit self, edit pass: Pass, section: SectionId, key: Key) {
  var inside = EndedNeeds.new()
  closed = @frames.close(Place { section, key }, inner => inside.add(inner))
  row_numbers.forget(edit @frames, closed, inside)
  if not section.is_on_screen() { return }
  (spot, lines) = pass.reflow.remove(closed)
  if lines > 0 { pass.effects.push(:hidden(spot, lines)) }
}

fn Station.evaluate(self, pass: Pass, frame: FrameId, code: Code, edit used: NumbersUsed) -> Value {
  code.evaluate(signal => @load(pass, frame, signal, edit used))
}

fn Station.load(self, pass: Pass, frame: FrameId, signal: Signal, edit used: NumbersUsed) -> Value {
  match signal {
    :input(at) => pass.readings.input(at)
    :step(id) => {
      step = pass.program.steps[id]
      holder = @frames.enclosing(frame, step.routine)
      if @numbers.mentions_number[id] { used.add_those_of_value(@frames, holder, step.cell) }
      @frames.value(holder, step.cell)
    }
    :machine_field(row, at) => pass.readings.machine(@machine_of(frame, row)).values[at]
    :machine_id(row) => :text(pass.readings.machine(@machine_of(frame, row)).id)
    :row_number(id) => {
      row = @frames.enclosing(frame, pass.program.arrangement(id).rows.routine)
      :number(Number(used.use_number(@frames, row)))
    }
    :members(_) => panic("a list isn't a value")
    :pending_total(_) => panic("no step reads a pending total")
  }
}

fn Station.machine_of(self, frame: FrameId, row: RoutineId) -> Serial {
  @frames.place_of(@frames.enclosing(frame, row)).key
}
