// The parts of the screen that exist right now, and where on the screen they are.
//
// A frame is one live copy of a routine, and holds the results of that routine's steps. A hidden
// section has no frame, so it has no old values that could come back when it's shown again.

import idmap { IdMap }
import ./cells { Cell }
import ./edits { Edit }
import ./heights { Heights }
import ./ladder { Rung }
import ./lineup { Plan, Row }
import ./program { Program, RoutineId, screen_routine }
import ./ranking { Ranking }
import ./row_numbers { Ledger }
import ./value { Value }

pub type FrameId = idmap.Id<Frame>

// Tells apart the frames of one section: a branch's position, or a machine's serial number.
pub type Key = Size

// A section of some frame. `item` is its position in that frame's layout, and is none for the rows
// of a total or a survey, which show nothing.
pub data SectionId { frame: FrameId, cell: Size, item: Size? = none }

// A closed frame's row is kept, with no height, at least until the batch ends. An ordered list
// has no use for `row`.
pub data Place { section: SectionId, key: Key, row: Size }

pub type Frame {
  routine: RoutineId,
  pub readonly place: Place?,
  opened_in_batch: Size,
  cells: List<Cell>,
  pub readonly items: Heights,
  inner: Map<RoutineId, Set<FrameId>> = Map(),  // all the frames inside this one, at any depth
  pub ledger: Ledger = Ledger.new(),
}

// While a batch's steps run, every height is as the screen shows it. `settle` then adds `growth`.
pub type Frames {
  live: IdMap<Frame>,
  pub readonly root: FrameId,
  batch: Size = 0,
  growth: List<(Place, Int)> = [],
  old_tops: Map<SectionId, Int> = Map(),  // the first line of each list whose rows may move
  thinned: Set<SectionId> = Set(),        // the sections that have lost a frame in this batch
}

pub fn Frames.new(compiled: Program) -> Frames {
  var live = IdMap.new<Frame>()
  root = live.add(new_frame(compiled, screen_routine, none, 0))
  Frames { live, root }
}

fn new_frame(compiled: Program, routine: RoutineId, place: Place?, batch: Size) -> Frame {
  var items = Heights.new()
  for item in compiled.routines[routine].layout {
    items.push(if item is :line(_) { 1 } else { 0 })
  }

  cells = compiled.routines[routine].steps.map(step => Cell.new(compiled, step))
  Frame { routine, place, opened_in_batch: batch, cells, items }
}

pub fn Frames.is_open(self, id: FrameId) -> Bool { @live.has(id) }

pub fn Frames.routine_of(self, id: FrameId) -> RoutineId { @live.at(id).routine }

pub fn Frames.is_new(self, id: FrameId) -> Bool { @live.at(id).opened_in_batch == @batch }

pub fn Frames.ledger(self, id: FrameId) -> edit Ledger { @live.at(id).ledger }

pub fn Frames.value(self, id: FrameId, cell: Size) -> edit Value { @live.at(id).cells[cell].held() }

pub fn Frames.section(self, id: SectionId) -> edit Cell { @live.at(id.frame).cells[id.cell] }

fn Frames.parent(self, id: FrameId) -> FrameId? { @live.at(id).place?.section.frame }

// Returns the frame of `routine` that is `id` or is around it.
pub fn Frames.enclosing(self, id: FrameId, routine: RoutineId) -> FrameId {
  var outer = id
  while @live.at(outer).routine != routine {
    outer = @parent(outer) else panic("a step reads only its own routine and those around it")
  }

  outer
}

// Visits the frames of `routine` that a change in frame `id` can reach.
pub fn Frames.each_related(self, id: FrameId, routine: RoutineId, visit: fn(FrameId)) {
  frame = @live.at(id)
  if routine <= frame.routine {
    visit(@enclosing(id, routine))
  } else if frame.inner.get(routine) is some(inner) {
    for each in inner { visit(each) }
  }
}

// Returns how many frames of `routine` are inside frame `id`.
pub fn Frames.count_inside(self, id: FrameId, routine: RoutineId) -> Size {
  @live.at(id).inner.get(routine)?.size else 0
}

pub fn Frames.find(self, section: SectionId, key: Key) -> FrameId? {
  @section(section).frames().get(key)
}

pub fn Frames.place_of(self, id: FrameId) -> Place {
  @live.at(id).place else panic("every frame but the screen's is in a section")
}

// Adds a frame at the end of a section, or where its rank puts it.
pub fn Frames.open(
  edit self,
  compiled: Program,
  section: SectionId,
  key: Key,
  routine: RoutineId,
) -> FrameId {
  var place = Place { section, key, row: 0 }
  if @section(section) is :stacked(_) {
    edit rows = @section(section).heights()
    place.row = rows.count()
    rows.push(0)
  }

  id = @live.add(new_frame(compiled, routine, place, @batch))
  @section(section).frames()[key] = id
  @grow_later(place, @live.at(id).items.total())

  var outer = id
  while @parent(outer) is some(parent) {
    @live.at(parent).inner.get_or_insert(routine, Set()).add(id)
    outer = parent
  }

  id
}

// Removes a frame and returns it. Each frame that was inside it is passed to `visit`, and dropped.
pub fn Frames.close(edit self, section: SectionId, key: Key, visit: fn(Frame)) -> Frame {
  id = @section(section).frames().swap_remove(key) else panic("only an open frame is closed")
  frame = @live.remove(id) else panic("a section's frames are open")
  place = frame.place else panic("a frame in a section has a place")
  @grow_later(place, -frame.items.total())
  if @section(section) is :stacked(_) { @thinned.add(section) }

  @forget(section.frame, frame.routine, id)
  for routine, inner in frame.inner {
    for each in inner {
      visit(@live.remove(each) else panic("the index has only open frames"))
      @forget(section.frame, routine, each)
    }
  }

  frame
}

// Takes a closed frame out of the index of `from`, and of each frame around that.
fn Frames.forget(edit self, from: FrameId, routine: RoutineId, closed: FrameId) {
  var next: FrameId? = from
  while next is some(outer) {
    edit inner = @live.at(outer).inner.get(routine) else panic("an open frame is in the index")
    _ = inner.swap_remove(closed)
    next = @parent(outer)
  }
}

// Returns the ranks that an ordered list follows, which its survey has.
pub fn Frames.ranking_of(self, list: SectionId) -> edit Ranking {
  :ordered(_, survey) = @section(list) else panic("only an ordered list has ranks")
  @live.at(list.frame).cells[survey].ranking()
}

fn Frames.grow_later(edit self, place: Place, lines: Int) {
  if lines != 0 { @growth.push((place, lines)) }
}

// Notes that a row of an ordered list has another rank.
pub fn Frames.rerank(edit self, section: SectionId, key: Key) {
  if @section(section).lineup().is_empty() { return }
  if not @old_tops.has(section) { @old_tops[section] = @line_of_section(section) }
  @growth.push((Place { section, key, row: 0 }, 0))
}

// Brings the heights and the orders up to date, once a batch's last step has run. Returns the
// moves.
pub fn Frames.settle(edit self) -> List<Edit> {
  var touched = Map<SectionId, Set<Key>>(), plans = Map<SectionId, Plan>()
  for (place, lines) in replace(edit @growth, []) { @grow(place, lines, edit touched) }
  for section, keys in touched {
    rows = keys.map(key => @row_of(section, key))
    plan = @section(section).lineup().update(rows)
    if not plan.moves.is_empty() { plans[section] = plan }
  }

  @moves_of(plans)
}

fn Frames.row_of(self, section: SectionId, machine: Key) -> Row {
  height = if @find(section, machine) is some(id) { @live.at(id).items.total() } else { 0 }
  if height == 0 { return Row { machine, rung: none } }
  rank = @ranking_of(section).rank_of(machine)
  Row { machine, rung: Rung { rank, measure: height } }
}

// The lists go from top to bottom, each before those inside it. So a row is moved just as it was.
fn Frames.moves_of(self, plans: Map<SectionId, Plan>) -> List<Edit> {
  var moves = List<Edit>()
  tops = plans.map((section, _) => (@top_after_outer_moves(section, plans), section))
  for (top, section) in tops.sorted_by(((top, section)) => (top, @routine_of(section.frame))) {
    for move in plans[section].moves {
      moves.push(Edit { line: top + move.from, change: :move(move.lines, top + move.to) })
    }
  }

  moves
}

fn Frames.top_after_outer_moves(self, section: SectionId, plans: Map<SectionId, Plan>) -> Int {
  var top = @old_tops[section], next = @live.at(section.frame).place
  while next is some(place) {
    if plans.get(place.section) is some(plan) { top += plan.slides[place.key] }
    next = @live.at(place.section.frame).place
  }

  top
}

// Adds to `touched` each row of an ordered list that the place is in.
fn Frames.grow(edit self, start: Place, lines: Int, edit touched: Map<SectionId, Set<Key>>) {
  var next: Place? = start
  while next is some(place) and place.section.item is some(item) {
    if @section(place.section) is :stacked(_) {
      @section(place.section).heights().grow(place.row, lines)
    } else {
      touched.get_or_insert(place.section, Set()).add(place.key)
    }

    edit frame = @live.at(place.section.frame)
    frame.items.grow(item, lines)
    next = frame.place
  }
}

// Returns the number of the line on which an item of a frame's layout starts.
pub fn Frames.line_of_item(self, id: FrameId, item: Size) -> Int {
  frame = @live.at(id)
  frame.items.before(item) + if frame.place is some(place) { @line_of_place(place) } else { 1 }
}

fn Frames.line_of_section(self, section: SectionId) -> Int {
  @line_of_item(section.frame, section.item else panic("these rows have no lines"))
}

pub fn Frames.line_of_place(self, place: Place) -> Int {
  cell = @section(place.section)
  @line_of_section(place.section)
    + if cell is :stacked(_) {
      cell.heights().before(place.row)
    } else {
      cell.lineup().offset_of(place.key)
    }
}

// An ordered list leaves out the frames that have no lines.
pub fn Frames.in_order(self, section: SectionId) -> List<FrameId> {
  cell = @section(section)
  if cell is :ordered(_, _) {
    return cell.lineup().machines().map(key => cell.frames()[key])
  }

  cell.frames().values().sorted_by(id => @place_of(id).row)
}

// Drops the empty rows of a section once they're most of it. Earlier Places are then out of date.
pub fn Frames.end_batch(edit self) {
  @batch += 1
  @old_tops = Map()
  for section in replace(edit @thinned, Set()) {
    stacked = @section(section).heights()
    if stacked.count() <= 2 * @section(section).frames().size { continue }
    var rows = Heights.new()
    for row, id in @in_order(section) {
      edit frame = @live.at(id)
      edit place = frame.place else panic("a frame in a section has a place")
      place.row = row
      rows.push(frame.items.total())
    }

    @section(section).heights() = rows
  }
}
