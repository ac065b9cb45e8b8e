// Which lines of the screen each frame is on.
//
// While a batch's steps run, every height and order stays as the screen shows it. What the steps
// change is collected in a Reflow, and takes effect when that's settled.

import ./edits { Edit }
import ./frames { Frame, FrameId, Frames, Key, SectionId }
import ./heights { Heights }
import ./moves { Moves }
import ./program { Routine }

// The heights of the items in a frame's layout, and its slot if it's in a stacked section.
pub type Footprint { items: Heights, slot: Size? = none }

// Where a frame's lines are among those of its section. It's good until the batch ends, even if the
// frame closes.
pub type Spot = stacked(SectionId, slot: Size) | ordered(SectionId, machine: Key)

pub type Reflow {
  growth: List<(Spot, Int)> = [],
  thinned: Set<SectionId> = Set(),  // the stacked sections that have lost a frame
  moves: Moves = Moves.new(),
}

pub fn Footprint.new(routine: Routine) -> Footprint {
  var items = Heights.new()
  for item in routine.layout {
    items.push(if item is :line(_) { 1 } else { 0 })
  }

  Footprint { items }
}

pub fn Footprint.height(self) -> Int { @items.total() }

fn Spot.section(self) -> SectionId {
  match self {
    :stacked(section, _) | :ordered(section, _) => section
  }
}

// This is only for a frame that's on the screen. The screen's own has no spot.
fn spot_of(frame: Frame) -> Spot? {
  place = try frame.place
  if frame.footprint.slot is some(slot) {
    Spot.stacked(place.section, slot)
  } else {
    Spot.ordered(place.section, place.key)
  }
}

fn item_of(section: SectionId) -> Size { section.item else panic("these rows have no lines") }

pub fn Reflow.new() -> Reflow { Reflow {} }

// Makes room for a new frame, at the end of its section or where its rank puts it.
pub fn Reflow.add(edit self, edit live: Frames, section: SectionId, id: FrameId) {
  edit cell = live.section(section)
  if cell is :stacked(_) {
    slot = cell.heights().count()
    cell.heights().push(0)
    live.at(id).footprint.slot = slot
  }

  frame = live.at(id)
  @grow_later(spot_of(frame) else panic("the frame is in a section"), frame.footprint.height())
}

// Takes away the room of a frame that has closed. Returns where it was, and how many lines it had.
pub fn Reflow.remove(edit self, closed: Frame) -> (Spot, Int) {
  spot = spot_of(closed) else panic("the screen's frame never closes")
  height = closed.footprint.height()
  @grow_later(spot, -height)
  if spot is :stacked(section, _) { @thinned.add(section) }
  (spot, height)
}

fn Reflow.grow_later(edit self, spot: Spot, lines: Int) {
  if lines != 0 { @growth.push((spot, lines)) }
}

// Notes that a row of an ordered list has another rank.
pub fn Reflow.rerank(edit self, live: Frames, list: SectionId, machine: Key) {
  if live.section(list).lineup().is_empty() { return }
  @moves.note_top(list, () => line_of_section(live, list))

  // Growing by nothing still touches the row, and those around it.
  @growth.push((:ordered(list, machine), 0))
}

// Brings the heights and the orders up to date, once the last step has run. Returns the moves.
pub fn Reflow.settle(edit self, edit live: Frames) -> List<Edit> {
  for (spot, lines) in replace(edit @growth, []) { @grow(edit live, spot, lines) }
  @moves.make(edit live)
}

// Adds lines to the frame at a spot, and to each frame around that.
fn Reflow.grow(edit self, edit live: Frames, start: Spot, lines: Int) {
  var next: Spot? = start
  while next is some(spot) {
    match spot {
      :stacked(section, slot) => live.section(section).heights().grow(slot, lines)
      :ordered(list, machine) => @moves.touch(list, machine)
    }

    edit outer = live.at(spot.section().frame)
    outer.footprint.items.grow(item_of(spot.section()), lines)
    next = spot_of(outer)
  }
}

// Drops the slots of closed frames once they're most of a section.
pub fn Reflow.end_batch(self, edit live: Frames) {
  for section in @thinned {
    cell = live.section(section)
    if cell.heights().count() <= 2 * cell.frames().size { continue }
    var slots = Heights.new()
    for slot, id in top_to_bottom(live, section) {
      edit footprint = live.at(id).footprint
      footprint.slot = slot
      slots.push(footprint.height())
    }

    live.section(section).heights() = slots
  }
}

// Returns the number of the line on which an item of a frame's layout starts.
pub fn line_of_item(live: Frames, id: FrameId, item: Size) -> Int {
  frame = live.at(id)
  top = if spot_of(frame) is some(spot) { line_of_spot(live, spot) } else { 1 }
  top + frame.footprint.items.before(item)
}

fn line_of_section(live: Frames, section: SectionId) -> Int {
  line_of_item(live, section.frame, item_of(section))
}

pub fn line_of_spot(live: Frames, spot: Spot) -> Int {
  line_of_section(live, spot.section()) + match spot {
    :stacked(section, slot) => live.section(section).heights().before(slot)
    :ordered(list, machine) => live.section(list).lineup().offset_of(machine)
  }
}

// Returns a section's frames. An ordered list leaves out those that have no lines.
pub fn top_to_bottom(live: Frames, section: SectionId) -> List<FrameId> {
  cell = live.section(section)
  if cell is :ordered(_, _) {
    return cell.lineup().machines().map(key => cell.frames()[key])
  }

  ids = cell.frames().values()
  ids.sorted_by(id => live.at(id).footprint.slot else panic("a stacked frame has a slot"))
}
