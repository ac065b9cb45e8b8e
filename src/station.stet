// Runs a Program: for each batch, it runs the marked steps and reports the edits that they cause.

import idmap
import ./agenda { Agenda }
import ./edits { Edit }
import ./formulas { Code }
import ./frames { FrameId, Frames, Key, Place, Role, SectionId, Standing, Use }
import ./numbering
import ./program {
  Arrangement, Branch, OrderKey, Program, RoutineId, Rows, Signal, StepId, screen_routine,
}
import ./ranking { Stretch }
import ./ranks { Rank, SortKey }
import ./readings { Changes, FieldChange, Readings, Serial }
import ./value { Number, Value }

pub type Station {
  frames: Frames,
  is_tracing: Bool,
  mentions: List<List<RoutineId>>,     // for each step, the rows whose numbers it might use
  deriving_lists: List<List<StepId>>,  // for each routine, those that it's in
}

// What a batch did. Its moves come first, and then the other edits from top to bottom. `runs`
// is empty unless it's traced.
pub data Update { edits: List<Edit>, runs: List<Run> }

// One run of a step. `machines` has the id of each row that it ran inside, outermost first.
pub data Run { step: StepId, machines: List<Text> }

// A change to the screen. Its line isn't known until the batch's last step has run.
type Effect =
  | hidden(Place, lines: Int)
  | shown(FrameId)
  | rewritten(FrameId, StepId, item: Size, before: Text)

// The work of one batch.
type Pass {
  program: read Program,
  readings: read Readings,
  changes: read Changes,
  agenda: Agenda = Agenda.new(),
  effects: List<Effect> = [],
  rows_used: List<FrameId> = [],  // those whose numbers the running step has used
  catching_up: Map<SectionId, List<FrameId>> = Map(),  // marked rows that may have fallen behind
}

// Draws the screen from nothing.
pub fn start(compiled: Program, latest: Readings, is_tracing: Bool = false) -> (Station, Update) {
  var station = Station {
    frames: Frames.new(compiled),
    is_tracing,
    mentions: numbering.mentions(compiled),
    deriving_lists: numbering.deriving_lists(compiled),
  }

  changes = Changes {}
  var pass = Pass { program: compiled, readings: latest, changes }
  pass.effects.push(:shown(station.frames.root))
  pass.mark_all(screen_routine, station.frames.root)
  first = station.finish(edit pass)
  (station, first)
}

// Brings the screen up to date with a batch. Every batch has to be passed here, in order.
pub fn Station.update(edit self, compiled: Program, latest: Readings, changes: Changes) -> Update {
  var pass = Pass { program: compiled, readings: latest, changes }
  for at in changes.inputs { @mark_readers(edit pass, :input(at), @frames.root) }
  for list, _ in changes.lists { @mark_readers(edit pass, :members(list), @frames.root) }
  for change in changes.fields { @mark_field_readers(edit pass, change) }
  @finish(edit pass)
}

fn Pass.mark_all(edit self, routine: RoutineId, frame: FrameId) {
  for step in @program.routines[routine].steps { @agenda.mark((step, frame.number())) }
}

fn Station.mark_readers(self, edit pass: Pass, signal: Signal, origin: FrameId) {
  compiled = pass.program
  for step in compiled.marks_of(signal) { @mark(edit pass, step, origin) }
}

// Marks a step in each frame that a change in `origin` can reach.
fn Station.mark(self, edit pass: Pass, step: StepId, origin: FrameId) {
  routine = pass.program.steps[step].routine
  @frames.each_related(origin, routine, frame => pass.agenda.mark((step, frame.number())))
  for list in @deriving_lists[routine] {
    // If a list has had its turn, the mark comes from inside its row, which is then up to date.
    if pass.agenda.latest is some((running, _)) and running >= list { continue }
    @frames.each_related(origin, routine, frame => @catch_up(edit pass, list, frame))
  }
}

// A marked step may start to need a value that has fallen behind its row's number.
fn Station.catch_up(self, edit pass: Pass, list: StepId, frame: FrameId) {
  row = @frames.enclosing(frame, pass.program.arrangement(list).rows.routine)
  if @frames.is_reading(row) { return }
  section = @frames.place_of(row).section
  edit rows = pass.catching_up.get_or_insert(section, [])
  rows.push(row)
  if rows.size == 1 { pass.agenda.mark((list, section.frame.number())) }
}

// Goes straight to the machine's own row, in each place where its list is in use.
fn Station.mark_field_readers(self, edit pass: Pass, change: FieldChange) {
  compiled = pass.program
  for id in compiled.marks_of(:members(change.list)) {
    step = compiled.steps[id]
    (item, rows): (Size?, Rows) = match step.action {
      :repeat(item, rows) => (item, rows)
      :gather(_, rows) | :survey(rows) => (none, rows)
      :arrange(item, list) => (item, list.rows)
      else => panic("only a step that has rows reads a list's members")
    }

    signal = Signal.machine_field(rows.routine, change.field)
    if compiled.marks_of(signal).is_empty() { continue }
    @frames.each_related(@frames.root, step.routine, frame => {
      if @frames.find(SectionId { frame, cell: step.cell, item }, change.machine) is some(row) {
        @mark_readers(edit pass, signal, row)
      } else if step.action is not :arrange(_, _) {
        panic("a machine from an earlier batch has its rows")
      }
    })
  }
}

fn Station.finish(edit self, edit pass: Pass) -> Update {
  var runs = List<Run>()
  while pass.agenda.next() is some((step, number)) {
    frame: FrameId = idmap.Id.from_number(number)
    if not @frames.is_open(frame) { continue }
    if @is_tracing {
      runs.push(Run { step, machines: @machines_around(pass, frame) })
    }

    @run(edit pass, step, frame)
    if not @mentions[step].is_empty() { @note_rows_used(edit pass, step, frame) }
  }

  moves = @frames.settle()
  var unordered = List<Edit>()
  for effect in pass.effects { @add_edits(pass.program, effect, edit unordered) }
  @frames.end_batch()
  Update { edits: moves + edits.in_screen_order(unordered), runs }
}

fn Station.machines_around(self, pass: Pass, frame: FrameId) -> List<Text> {
  if frame == @frames.root { return [] }
  place = @frames.place_of(frame)
  var ids = @machines_around(pass, place.section.frame)
  if pass.program.routines[@frames.routine_of(frame)].machine is not none {
    ids.push(pass.readings.machine(place.key).id)
  }

  ids
}

fn Station.run(edit self, edit pass: Pass, id: StepId, frame: FrameId) {
  compiled = pass.program
  step = compiled.steps[id]
  match step.action {
    :derive(_, code) => @store(edit pass, id, frame, @evaluate(edit pass, frame, code))
    :write(item, code, format) => {
      text = format.show(@evaluate(edit pass, frame, code))
      if replace(edit @frames.value(frame, step.cell), :text(text)) is :text(before)
          and before != text {
        pass.effects.push(:rewritten(frame, id, item, before))
      }
    }
    :choose(item, branches) =>
      @choose(edit pass, SectionId { frame, cell: step.cell, item }, branches)
    :repeat(item, rows) => @repeat(edit pass, SectionId { frame, cell: step.cell, item }, rows)
    :gather(_, rows) => {
      section = SectionId { frame, cell: step.cell }
      for machine in @repeat(edit pass, section, rows) {
        _ = @frames.terms(section).set(machine, none)
      }

      @mark_readers(edit pass, :step(id), frame)
    }
    :contribute(fold, amount, filter) => {
      term = match @evaluate(edit pass, frame, filter) {
        :bool(false) => none  // The amount isn't needed, and might read a row's number.
        is_included => fold.term(is_included, @evaluate(edit pass, frame, amount))
      }

      place = @frames.place_of(frame)
      if @frames.terms(place.section).set(place.key, term) {
        @mark_readers(edit pass, :step(id), frame)
      }
    }
    :total(_, _, gather, _) => {
      section = SectionId { frame, cell: compiled.steps[gather].cell }
      pass.rows_used = @frames.term_uses(section).keys()
      @store(edit pass, id, frame, @frames.terms(section).total())
    }
    :survey(rows) => {
      section = SectionId { frame, cell: step.cell }
      for machine in @repeat(edit pass, section, rows) {
        _ = @frames.ranking(section).set(machine, none)
      }
    }
    :rank(filter, keys) => {
      rank = @rank(edit pass, frame, filter, keys)
      place = @frames.place_of(frame)
      if @frames.ranking(place.section).set(place.key, rank) {
        @mark_readers(edit pass, :step(id), frame)
      }
    }
    :arrange(item, list) =>
      @arrange(edit pass, id, SectionId { frame, cell: step.cell, item }, list)
  }
}

// Records whose numbers a step has just used. Those that read a value use the same ones, so they
// run again if that changes, even if the value doesn't.
fn Station.note_rows_used(edit self, edit pass: Pass, id: StepId, frame: FrameId) {
  compiled = pass.program
  step = compiled.steps[id]
  var rows = replace(edit pass.rows_used, [])
  rows.sort_by(row => row.number())
  role: Role = match step.action {
    :derive(_, _) | :total(_, _, _, _) => :value
    :contribute(_, _, _) => :term
    else => :reader
  }

  has_changed = @frames.set_use(frame, step.cell, Use { rows, role })
  if has_changed and role is not :reader { @mark_readers(edit pass, :step(id), frame) }
}

// A result that hasn't changed marks nothing, so the update stops there.
fn Station.store(edit self, edit pass: Pass, id: StepId, frame: FrameId, take answer: Value) {
  edit held = @frames.value(frame, pass.program.steps[id].cell)
  if held == answer { return }
  held = answer
  @mark_readers(edit pass, :step(id), frame)
}

// Returns the machines that have lost their rows.
fn Station.repeat(
  edit self,
  edit pass: Pass,
  section: SectionId,
  rows: Rows,
) -> ignorable List<Serial> {
  if @frames.is_new(section.frame) {
    for machine in pass.readings.members(rows.list) {
      @show(edit pass, section, machine, rows.routine)
    }

    return []
  }

  turnover = pass.changes.lists.get(rows.list) else panic("only a change of members marks this")
  for machine in turnover.removed { @hide(edit pass, section, machine) }
  for machine in turnover.added { @show(edit pass, section, machine, rows.routine) }
  turnover.removed
}

// A machine has no rank unless its `where` is known to be true.
fn Station.rank(self, edit pass: Pass, frame: FrameId, filter: Code, keys: [OrderKey]) -> Rank? {
  if @evaluate(edit pass, frame, filter) is not :bool(true) { return none }
  Rank {
    keys: keys.map(key => SortKey.of(@evaluate(edit pass, frame, key.code), key.is_descending)),
    machine: @frames.place_of(frame).key,
  }
}

fn Station.arrange(edit self, edit pass: Pass, id: StepId, section: SectionId, list: Arrangement) {
  survey = @frames.survey_of(section)
  limit = list.limit.map(code => ranking.rows_allowed(@evaluate(edit pass, section.frame, code)))
  shift = @frames.ranking(survey).settle(limit)
  for machine in shift.hidden { @hide(edit pass, section, machine) }
  for machine in shift.shown { @show(edit pass, section, machine, list.rows.routine) }
  for machine in shift.reranked { @frames.rerank(section, machine) }
  renumbered = @renumber(edit pass, section, shift.renumbered)
  compiled = pass.program
  for reader in compiled.marks_of(:row_number(id)) {
    @mark_in_rows(edit pass, reader, section, list.rows.routine, renumbered)
  }

  if not @deriving_lists[list.rows.routine].has(id) { return }
  for machine in shift.shown {
    row = @frames.find(section, machine) else panic("the row has just been shown")
    @frames.standing(row).position = @position_of(row)
  }
}

// Returns the rows that need their new number: those that read it, and those that are catching up.
fn Station.renumber(
  edit self,
  edit pass: Pass,
  list: SectionId,
  stretches: [Stretch],
) -> Set<FrameId> {
  var positions = List<(FrameId, Size)>(), renumbered = Set<FrameId>()
  ranks = @frames.ranking(@frames.survey_of(list))
  as_of = ranks.renumberings
  ranks.each_watched(stretches, (position, machine) => {
    row = @frames.find(list, machine) else panic("a renumbered row shows")
    positions.push((row, position))
    renumbered.add(row)
  })

  for row in pass.catching_up.swap_remove(list) else [] {
    if not @frames.is_open(row) or @frames.standing(row).as_of == as_of { continue }
    (machine, was) = (@frames.place_of(row).key, @frames.standing(row).position)
    position = if ranks.is_at(machine, was) { was } else { ranks.position_of(machine) }
    positions.push((row, position))
    if position != was { renumbered.add(row) }
  }

  for (row, position) in positions { @frames.standing(row) = Standing { position, as_of } }
  renumbered
}

fn Station.position_of(self, row: FrameId) -> Size {
  place = @frames.place_of(row)
  @frames.ranking(@frames.survey_of(place.section)).position_of(place.key)
}

// Marks a step in some of a list's rows.
fn Station.mark_in_rows(
  self,
  edit pass: Pass,
  step: StepId,
  list: SectionId,
  row_routine: RoutineId,
  rows: Set<FrameId>,
) {
  routine = pass.program.steps[step].routine

  // If most of those rows hide the step, it's quicker to start from the rows that show it.
  if @frames.count_inside(list.frame, routine) < rows.size {
    return @frames.each_related(list.frame, routine, frame => {
      if rows.has(@frames.enclosing(frame, row_routine)) { @mark(edit pass, step, frame) }
    })
  }

  for row in rows { @mark(edit pass, step, row) }
}

fn Station.choose(edit self, edit pass: Pass, section: SectionId, branches: [Branch]) {
  chosen = @branch_to_show(edit pass, section.frame, branches)
  showing: Key? = @frames.keys(section).first()
  if chosen == showing { return }
  if showing is some(key) { @hide(edit pass, section, key) }
  if chosen is some(key) { @show(edit pass, section, key, branches[key].routine) }
}

// An unknown condition hides the whole section, since the branches after it might not apply.
fn Station.branch_to_show(self, edit pass: Pass, frame: FrameId, branches: [Branch]) -> Key? {
  for at, branch in branches {
    :bool(holds) = @evaluate(edit pass, frame, branch.condition) else return none
    if holds { return at }
  }

  none
}

fn Station.show(edit self, edit pass: Pass, section: SectionId, key: Key, routine: RoutineId) {
  frame = @frames.open(pass.program, section, key, routine)
  pass.mark_all(routine, frame)
  if section.item is not none and not @frames.is_new(section.frame) {
    pass.effects.push(:shown(frame))
  }
}

fn Station.hide(edit self, edit pass: Pass, section: SectionId, key: Key) {
  (place, lines) = @frames.close(section, key)
  if lines > 0 { pass.effects.push(:hidden(place, lines)) }
}

fn Station.evaluate(self, edit pass: Pass, frame: FrameId, code: Code) -> Value {
  code.evaluate(signal => @load(edit pass, frame, signal))
}

fn Station.load(self, edit pass: Pass, frame: FrameId, signal: Signal) -> Value {
  match signal {
    :input(at) => pass.readings.input(at)
    :step(id) => {
      step = pass.program.steps[id]
      holder = @frames.enclosing(frame, step.routine)
      if not @mentions[id].is_empty() {
        for row in @frames.rows_used(holder, step.cell) { pass.rows_used.push_unique(row) }
      }

      @frames.value(holder, step.cell)
    }
    :machine_field(row, at) => pass.readings.machine(@machine_of(frame, row)).values[at]
    :machine_id(row) => :text(pass.readings.machine(@machine_of(frame, row)).id)
    :row_number(id) => {
      row = @frames.enclosing(frame, pass.program.arrangement(id).rows.routine)
      pass.rows_used.push_unique(row)
      :number(Number(@position_of(row) + 1))
    }
    :members(_) => panic("a list isn't a value")
    :pending_total(_) => panic("no step reads a pending total")
  }
}

fn Station.machine_of(self, frame: FrameId, row: RoutineId) -> Serial {
  @frames.place_of(@frames.enclosing(frame, row)).key
}

fn Station.add_edits(self, compiled: Program, effect: Effect, edit found: List<Edit>) {
  match effect {
    :hidden(place, lines) =>
      found.push(Edit { line: @frames.line_of_place(place), change: :delete(lines) })
    :shown(frame) => {
      var lines = List<Text>()
      @frames.add_lines(compiled, frame, edit lines)
      if lines.is_empty() { return }
      top = @frames.line_of_item(frame, 0)
      for at, text in take lines { found.push(Edit { line: top + at, change: :insert(text) }) }
    }
    :rewritten(frame, step, item, before) => {
      :line(spans) = compiled.routines[compiled.steps[step].routine].layout[item]
        else panic("a field's item is a line")
      at = spans.find(:field(step)) else panic("a field is in its line")
      column = @frames.text_of(compiled, frame, spans[..at]).char_count() + 1
      after = @frames.text_of(compiled, frame, spans[at..at + 1])
      found.push(Edit {
        line: @frames.line_of_item(frame, item),
        change: :replace(column, before, after),
      })
    }
  }
}
