// Which rows need their numbers, so that renumbering costs time only in those.
//
// A step *uses* a row's number if its last run got as far as loading it, directly or through other
// values. A row *needs* its number while some step uses it to decide what's on the screen, which
// is what README.md means by a row that reads its number. The list's ranking watches just those
// rows, so that `renumber` can pass over the others.
//
// A list *derives* from its number if a derived value or a total mentions it. Those don't make a
// row need its number, so a row that's renumbered may let them fall behind. It *catches up* in the
// next batch that marks one of its steps, since that step may start to read them. The list's own
// step sees to that, and src/step_order makes sure that its turn hasn't passed.

import ./agenda { Agenda }
import ./frames { Frame, FrameId, Frames, Place, SectionId }
import ./program { Program, RoutineId, Step, StepId }
import ./ranking { Shift }

// What's worked out once about a program's steps, to spare those that have no number to track.
pub type RowNumbers {
  pub readonly mentions_number: List<Bool>,  // for each step, even through other steps
  deriving_lists: List<List<StepId>>,        // for each routine, those whose rows it's in
}

// What's tracked for one frame. The frame holds it, so that it's quick to find.
pub type Ledger {
  entries: List<Entry> = [],         // by cell, as far as the last one that has had a use
  needs: Size = 0,                   // how many steps in this row, at any depth, need its number
  standing: Standing = Standing {},  // only a list that derives from its number relies on this
}

// A total's gather step uses no number itself, so its entry counts those that the terms use.
type Entry = unused | used(Purpose, rows: List<FrameId>) | terms(Box<TermCounts>)

// What a step uses a number for. Only a use for the screen is a need.
type Purpose = value | term | screen

// For each row whose number a total's terms use, how many of them do.
type TermCounts = Map<FrameId, Size>

// Where a row stood when its steps were last given its number, and its list's count of renumberings
// when that was last known to be right.
data Standing { position: Size = 0, as_of: Size = 0 }

// The rows whose numbers one run of a step has used so far.
pub type NumbersUsed { rows: List<FrameId> = [] }

// The rows of each list that have to catch up in one batch.
pub type CatchingUp { rows: Map<SectionId, List<FrameId>> = Map() }

// The rows that were needed by steps inside a frame that's closing, once for each such step.
pub type EndedNeeds { rows: List<FrameId> = [] }

pub fn RowNumbers.new(compiled: Program) -> RowNumbers {
  var mentions_number = List<Bool>()
  for step in compiled.steps {
    mentions = step.reads.any(
      signal => signal is :row_number(_) or (signal is :step(other) and mentions_number[other])
    )
    mentions_number.push(mentions)
  }

  RowNumbers { mentions_number, deriving_lists: deriving_lists_around(compiled) }
}

pub fn Ledger.new() -> Ledger { Ledger {} }

pub fn NumbersUsed.new() -> NumbersUsed { NumbersUsed {} }

pub fn CatchingUp.new() -> CatchingUp { CatchingUp {} }

pub fn EndedNeeds.new() -> EndedNeeds { EndedNeeds {} }

// Whether the step shows a list that derives from its number.
pub fn is_deriving_list(compiled: Program, id: StepId) -> Bool {
  if compiled.steps[id].action is not :arrange(_, _) { return false }
  readers = compiled.marks_of(:row_number(id))
  readers.any(reader => compiled.steps[reader].action is :derive(_, _) | :contribute(_, _, _))
}

// Returns, for each routine, the deriving lists whose rows it's in.
pub fn deriving_lists_around(compiled: Program) -> List<List<StepId>> {
  var lists = List.filled(compiled.routines.size, List<StepId>())
  for id in 0..compiled.steps.size {
    if is_deriving_list(compiled, id) { lists[compiled.arrangement(id).rows.routine].push(id) }
  }

  for id, routine in compiled.routines {
    outer = copy lists[routine.parent else continue]
    lists[id].append(outer)
  }

  lists
}

// Returns a row's number, which this run has then used.
pub fn NumbersUsed.use_number(edit self, live: Frames, row: FrameId) -> Int {
  @rows.push_unique(row)
  place = live.place_of(row)
  live.ranking_of(place.section).position_of(place.key) + 1
}

// Adds the numbers that went into a derived value or a total.
pub fn NumbersUsed.add_those_of_value(edit self, live: Frames, frame: FrameId, cell: Size) {
  for row in live.at(frame).ledger.rows_used(cell) { @rows.push_unique(row) }
}

// Adds the numbers that went into any of a total's terms.
pub fn NumbersUsed.add_those_of_terms(edit self, live: Frames, total: SectionId) {
  some(:terms(counts)) = live.at(total.frame).ledger.entries.get(total.cell) else return
  for row, _ in counts.value { @rows.push_unique(row) }
}

fn Ledger.rows_used(self, cell: Size) -> [FrameId] {
  if @entries.get(cell) is some(:used(_, rows)) { rows } else { [] }
}

// Records what a step has just used. Returns whether its readers have to run again even if its
// result is the same, which they do if they now use other numbers through it.
pub fn record(
  compiled: Program,
  edit live: Frames,
  id: StepId,
  frame: FrameId,
  take used: NumbersUsed,
) -> Bool {
  step = compiled.steps[id]
  var rows = take used.rows
  rows.sort_by(row => row.number())
  if live.at(frame).ledger.rows_used(step.cell) == rows { return false }

  // The new uses count first, so that a row that's still needed is watched throughout.
  (purpose, place) = (purpose_of(step), live.place_of(frame))
  latest = Entry.used(purpose, rows)
  count_uses(edit live, place, latest, 1)
  earlier = replace(edit live.at(frame).ledger.entry(step.cell), latest)
  count_uses(edit live, place, earlier, -1)
  purpose is not :screen
}

fn purpose_of(step: Step) -> Purpose {
  match step.action {
    :derive(_, _) | :total(_, _, _, _) => :value
    :contribute(_, _, _) => :term
    else => :screen
  }
}

fn Ledger.entry(edit self, cell: Size) -> edit Entry {
  @entries.grow_to(cell + 1, :unused)
  @entries[cell]
}

// Adds `change` to the counts that an entry of the frame at `place` goes into.
fn count_uses(edit live: Frames, place: Place, entry: Entry, change: Int) {
  :used(purpose, rows) = entry else return
  for row in rows {
    match purpose {
      :value => {}
      :term => count_term(edit live, place.section, row, change)
      :screen => count_need(edit live, row, change)
    }
  }
}

fn count_term(edit live: Frames, total: SectionId, row: FrameId, change: Int) {
  edit entry = live.at(total.frame).ledger.entry(total.cell)
  if entry is :unused { entry = :terms(Box.of(Map())) }
  :terms(counts) = edit entry else panic("a gather step uses no number itself")
  counts.value.get_or_insert(row, 0) += change
  if counts.value[row] == 0 { _ = counts.value.swap_remove(row) }
}

fn count_need(edit live: Frames, row: FrameId, change: Int) {
  if not live.is_open(row) { return }  // The row has closed along with the step that needed it.
  edit ledger = live.at(row).ledger
  was_needed = ledger.needs > 0
  ledger.needs += change
  if was_needed == (ledger.needs > 0) { return }
  place = live.place_of(row)
  live.ranking_of(place.section).set_watched(place.key, not was_needed)
}

pub fn EndedNeeds.add(edit self, inner: Frame) {
  for entry in inner.ledger.entries {
    if entry is :used(:screen, rows) { @rows.extend(rows) }
  }
}

// Takes back the uses of a frame that has closed, and the needs of those that were inside it. Their
// terms don't matter, since their totals have closed too.
pub fn forget(edit live: Frames, closed: Frame, inside: EndedNeeds) {
  place = closed.place else panic("the screen's frame never closes")
  if closed.ledger.needs > 0 { live.ranking_of(place.section).set_watched(place.key, false) }
  for entry in closed.ledger.entries { count_uses(edit live, place, entry, -1) }
  for row in inside.rows { count_need(edit live, row, -1) }
}

// A change in `origin` has marked a step of `routine`. This finds the rows around that step that
// may have fallen behind, and marks their lists.
pub fn RowNumbers.catch_up(
  self,
  compiled: Program,
  live: Frames,
  origin: FrameId,
  routine: RoutineId,
  edit behind: CatchingUp,
  edit marked: Agenda,
) {
  for list in @deriving_lists[routine] {
    // If a list has had its turn, the mark comes from inside its row, which is then up to date.
    if marked.latest is some((running, _)) and running >= list { continue }
    row_routine = compiled.arrangement(list).rows.routine
    live.each_related(origin, routine, frame => {
      row = live.enclosing(frame, row_routine)
      if live.at(row).ledger.needs > 0 { return }
      section = live.place_of(row).section
      edit rows = behind.rows.get_or_insert(section, [])
      rows.push(row)
      if rows.size == 1 { marked.mark((list, section.frame.number())) }
    })
  }
}

// Returns the rows of a list that have to be given a new number after a shift: those that need it,
// and those that are catching up.
pub fn renumber(
  edit live: Frames,
  list: SectionId,
  shift: Shift,
  edit behind: CatchingUp,
) -> Set<FrameId> {
  var positions = List<(FrameId, Size)>(), renumbered = Set<FrameId>()
  ranks = live.ranking_of(list)
  as_of = ranks.renumberings
  ranks.each_watched(shift.renumbered, (position, machine) => {
    row = live.find(list, machine) else panic("a renumbered row shows")
    positions.push((row, position))
    renumbered.add(row)
  })

  for row in behind.rows.swap_remove(list) else [] {
    if not live.is_open(row) or live.at(row).ledger.standing.as_of == as_of { continue }
    (machine, was) = (live.place_of(row).key, live.at(row).ledger.standing.position)
    position = if ranks.is_at(machine, was) { was } else { ranks.position_of(machine) }
    positions.push((row, position))
    if position != was { renumbered.add(row) }
  }

  for (row, position) in positions { live.at(row).ledger.standing = Standing { position, as_of } }
  renumbered
}

// Notes where the rows that step `id` has just shown stand, if they could later fall behind.
pub fn note_shown(compiled: Program, edit live: Frames, id: StepId, list: SectionId, shift: Shift) {
  if shift.shown.is_empty() or not is_deriving_list(compiled, id) { return }
  for machine in shift.shown {
    row = live.find(list, machine) else panic("the row has just been shown")
    live.at(row).ledger.standing.position = live.ranking_of(list).position_of(machine)
  }
}
