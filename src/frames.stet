// The parts of the screen that exist right now, and which are inside which.
//
// A frame is one live copy of a routine, and holds the results of that routine's steps. A hidden
// section has no frame, so it has no old values that could come back when it's shown again.

import idmap { IdMap }
import ./cells { Cell }
import ./positions { Footprint }
import ./program { Program, RoutineId, screen_routine }
import ./ranking { Ranking }
import ./row_numbers { Ledger }
import ./value { Value }

pub type FrameId = idmap.Id<Frame>

// Tells apart the frames of one section: a branch's position, or a machine's serial number.
pub type Key = Size

// A section of some frame. `item` is its position in that frame's layout, and is none for the rows
// of a total or a survey, which show nothing.
pub data SectionId { frame: FrameId, cell: Size, item: Size? = none }

pub fn SectionId.is_on_screen(self) -> Bool { @item is not none }

pub data Place { section: SectionId, key: Key }

// The footprint and the ledger are kept here for their own modules, which alone can see into them.
pub type Frame {
  pub readonly routine: RoutineId,
  pub readonly place: Place?,
  opened_in_batch: Size,
  cells: List<Cell>,
  inner: Map<RoutineId, Set<FrameId>> = Map(),  // an index of the frames inside, at any depth
  pub footprint: Footprint,
  pub ledger: Ledger = Ledger.new(),
}

pub type Frames { live: IdMap<Frame>, pub readonly root: FrameId, batch: Size = 0 }

pub fn Frames.new(compiled: Program) -> Frames {
  var live = IdMap.new<Frame>()
  root = live.add(new_frame(compiled, screen_routine, none, 0))
  Frames { live, root }
}

fn new_frame(compiled: Program, id: RoutineId, place: Place?, batch: Size) -> Frame {
  routine = compiled.routines[id]
  Frame {
    routine: id,
    place,
    opened_in_batch: batch,
    cells: routine.steps.map(step => Cell.new(compiled, step)),
    footprint: Footprint.new(routine),
  }
}

pub fn Frames.at(self, id: FrameId) -> edit Frame { @live.at(id) }

pub fn Frames.is_open(self, id: FrameId) -> Bool { @live.has(id) }

pub fn Frames.is_new(self, id: FrameId) -> Bool { @live.at(id).opened_in_batch == @batch }

pub fn Frames.end_batch(edit self) { @batch += 1 }

pub fn Frames.place_of(self, id: FrameId) -> Place {
  @live.at(id).place else panic("every frame but the screen's is in a section")
}

pub fn Frames.value(self, id: FrameId, cell: Size) -> edit Value { @live.at(id).cells[cell].held() }

pub fn Frames.section(self, id: SectionId) -> edit Cell { @live.at(id.frame).cells[id.cell] }

pub fn Frames.find(self, section: SectionId, key: Key) -> FrameId? {
  @section(section).frames().get(key)
}

// Returns the ranks that an ordered list follows, which its survey has.
pub fn Frames.ranking_of(self, list: SectionId) -> edit Ranking {
  :ordered(_, survey) = @section(list) else panic("only an ordered list has ranks")
  @live.at(list.frame).cells[survey].ranking()
}

fn Frames.parent(self, id: FrameId) -> FrameId? { @live.at(id).place?.section.frame }

// Returns the frame of `routine` that is `id` or is around it.
pub fn Frames.enclosing(self, id: FrameId, routine: RoutineId) -> FrameId {
  var outer = id
  while @live.at(outer).routine != routine {
    outer = @parent(outer) else panic("a step reads only its own routine and those around it")
  }

  outer
}

// Visits the frames of `routine` that a change in frame `id` can reach.
pub fn Frames.each_related(self, id: FrameId, routine: RoutineId, visit: fn(FrameId)) {
  frame = @live.at(id)
  if routine <= frame.routine {
    visit(@enclosing(id, routine))
  } else if frame.inner.get(routine) is some(inner) {
    for each in inner { visit(each) }
  }
}

// Returns how many frames of `routine` are inside frame `id`.
pub fn Frames.count_inside(self, id: FrameId, routine: RoutineId) -> Size {
  @live.at(id).inner.get(routine)?.size else 0
}

pub fn Frames.open(edit self, compiled: Program, place: Place, routine: RoutineId) -> FrameId {
  id = @live.add(new_frame(compiled, routine, place, @batch))
  @section(place.section).frames()[place.key] = id
  @add_to_indexes(place.section.frame, routine, id)
  id
}

// Removes a frame and returns it. Each frame that was inside it is passed to `visit`, and dropped.
pub fn Frames.close(edit self, place: Place, visit: fn(Frame)) -> Frame {
  Place { section, key } = place
  id = @section(section).frames().swap_remove(key) else panic("only an open frame is closed")
  frame = @live.remove(id) else panic("a section's frames are open")
  @remove_from_indexes(section.frame, frame.routine, id)
  for routine, inner in frame.inner {
    for each in inner {
      visit(@live.remove(each) else panic("the index has only open frames"))
      @remove_from_indexes(section.frame, routine, each)
    }
  }

  frame
}

// Puts a new frame in the index of `from`, and of each frame around that.
fn Frames.add_to_indexes(edit self, from: FrameId, routine: RoutineId, opened: FrameId) {
  var next: FrameId? = from
  while next is some(outer) {
    @live.at(outer).inner.get_or_insert(routine, Set()).add(opened)
    next = @parent(outer)
  }
}

// Takes a closed frame out of the index of `from`, and of each frame around that.
fn Frames.remove_from_indexes(edit self, from: FrameId, routine: RoutineId, closed: FrameId) {
  var next: FrameId? = from
  while next is some(outer) {
    edit inner = @live.at(outer).inner.get(routine) else panic("an open frame is in the index")
    _ = inner.swap_remove(closed)
    next = @parent(outer)
  }
}
