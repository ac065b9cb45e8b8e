// Where the rows of an ordered list are on the screen, and the moves that keep them in order.
//
// A batch changes a few rows. The others keep their order, and lie in stretches between the places
// that those few leave and take. The work goes by stretches, so it doesn't grow with the list.

import ./heights { Heights }
import ./ladder { Ladder, Rung }
import ./ranking { Stretch }
import ./ranks { Rank }
import ./readings { Serial }
import ./staying { Block }

// It holds only rows that have lines, and a rung's measure is how many. `emptied` has the offset of
// each row that has just lost all of them, which is where they're deleted.
pub type Lineup {
  ranks: Map<Serial, Rank> = Map(),
  ladder: Ladder = Ladder.new(),
  emptied: Map<Serial, Int> = Map(),
}

// A row as a batch leaves it. It has no rung if it has no lines.
pub data Row { machine: Serial, rung: Rung? }

// An offset is a number of lines below the top of the list.
pub data Move { from: Int, lines: Int, to: Int }

// `slides` says how far down the moves take each changed row that has lines both before and after.
pub data Plan { moves: List<Move> = [], slides: Map<Serial, Int> = Map() }

// Rows that keep together, with their lines before and after the batch.
data Piece { rows: Rows, before: Int, after: Int }
type Rows = changed(Serial) | unchanged(Stretch)

// A piece has an old slot if it had lines before the batch, and a new slot if it has lines after.
data Slot { piece: Size, is_new: Bool }

pub fn Lineup.new() -> Lineup { Lineup {} }

pub fn Lineup.is_empty(self) -> Bool { @ranks.is_empty() }

pub fn Lineup.machines(self) -> List<Serial> {
  List.filled_by(@ladder.count(), position => @ladder.at(position).rank.machine)
}

pub fn Lineup.offset_of(self, machine: Serial) -> Int {
  if @ranks.get(machine) is some(rank) { return @ladder.measure_before(@ladder.count_before(rank)) }
  @emptied.get(machine) else panic("a row that never had lines has no edits")
}

// Takes each row whose rank or height may have changed in a batch, once.
pub fn Lineup.update(edit self, take changed: List<Row>) -> Plan {
  var pieces = List<Piece>(), ranked = List<(Rank, Slot)>()
  for piece, row in changed {
    var before = 0
    if @ranks.swap_remove(row.machine) is some(rank) {
      before = @ladder.remove(rank).measure
      ranked.push((rank, Slot { piece, is_new: false }))
    }

    if row.rung is some(rung) { ranked.push((rung.rank, Slot { piece, is_new: true })) }
    pieces.push(Piece { rows: :changed(row.machine), before, after: row.rung?.measure else 0 })
  }

  ranked.sort_with((a, b) => a.0 < b.0)
  by_rank = @with_unchanged(ranked, edit pieces)
  stays = which_stay(pieces, by_rank)
  slots = around_those_that_stay(by_rank, stays)
  plan = @plan_moves(pieces, slots, stays)
  @emptied = emptied_offsets(pieces, slots)

  for row in take changed {
    rung = take row.rung else continue
    @ranks[row.machine] = rung.rank
    @ladder.add(rung)
  }

  plan
}

// Returns the changed rows' slots, with slots for the stretches of the ladder that lie among them.
fn Lineup.with_unchanged(self, ranked: [(Rank, Slot)], edit pieces: List<Piece>) -> List<Slot> {
  var slots = List<Slot>(), start: Size = 0
  for at in 0..=ranked.size {
    end = if at < ranked.size { @ladder.count_before(ranked[at].0) } else { @ladder.count() }
    if end > start {
      piece = pieces.size
      lines = @ladder.measure_before(end) - @ladder.measure_before(start)
      pieces.push(Piece { rows: :unchanged(Stretch { start, end }), before: lines, after: lines })
      slots.append([Slot { piece, is_new: false }, Slot { piece, is_new: true }])
    }

    if at < ranked.size { slots.push(ranked[at].1) }
    start = end
  }

  slots
}

// Only a piece that has lines both before and after can stay, or move.
fn Piece.lasts(self) -> Bool { @before > 0 and @after > 0 }

fn which_stay(pieces: [Piece], slots: [Slot]) -> List<Bool> {
  places = positions_of(slots, pieces.size, is_new: true)
  lasting = slots.filter(slot => not slot.is_new and pieces[slot.piece].lasts())
  blocks = lasting.map(slot => Block {
    place: places[slot.piece] else panic("a piece that lasts has a new slot"),
    rows: match pieces[slot.piece].rows {
      :changed(_) => 1
      :unchanged(stretch) => stretch.end - stretch.start
    },
  })

  var stays = List.filled(pieces.size, false)
  for at in staying.most_that_can_stay(blocks) { stays[lasting[at].piece] = true }
  stays
}

// Returns the position of each piece's new slot, or of its old one.
fn positions_of(slots: [Slot], pieces: Size, is_new: Bool) -> List<Size?> {
  var positions = List<Size?>()
  positions.grow_to(pieces, none)
  for at, slot in slots {
    if slot.is_new == is_new { positions[slot.piece] = at }
  }

  positions
}

// Lays the old order and the new one side by side, so that the two slots of a piece that stays come
// together. Between two such pieces, the other slots still go by rank.
fn around_those_that_stay(slots: [Slot], stays: [Bool]) -> List<Slot> {
  var keyed = List<(Int, Slot)>(), old_passed = 0, new_passed = 0
  for slot in slots {
    edit passed = if slot.is_new { new_passed } else { old_passed }
    keyed.push((2 * passed + if stays[slot.piece] { 1 } else { 0 }, slot))
    if stays[slot.piece] { passed += 1 }
  }

  keyed.sort_by_int(each => each.0)
  keyed.map(each => each.1)
}

// Carries each row that moves from its old slot to its new one, with the lines that it had.
fn Lineup.plan_moves(self, pieces: [Piece], slots: [Slot], stays: [Bool]) -> Plan {
  var heights = Heights.new(), plan = Plan {}
  for slot in slots {
    heights.push(if slot.is_new { 0 } else { pieces[slot.piece].before })
  }

  unmoved = copy heights
  origins = positions_of(slots, pieces.size, is_new: false)
  for at, slot in slots {
    piece = pieces[slot.piece]
    if not slot.is_new or stays[slot.piece] or not piece.lasts() { continue }
    origin = origins[slot.piece] else panic("a piece that lasts has an old slot")
    for lines in @old_heights(piece) {
      from = heights.before(origin)
      heights.grow(origin, -lines)
      plan.moves.push(Move { from, lines, to: heights.before(at + 1) })
      heights.grow(at, lines)
    }
  }

  for at, slot in slots {
    piece = pieces[slot.piece]
    if slot.is_new and piece.rows is :changed(machine) and origins[slot.piece] is some(origin) {
      offset = heights.before(if stays[slot.piece] { origin } else { at })
      plan.slides[machine] = offset - unmoved.before(origin)
    }
  }

  plan
}

fn Lineup.old_heights(self, piece: Piece) -> List<Int> {
  :unchanged(stretch) = piece.rows else return [piece.before]
  List.filled_by(stretch.end - stretch.start, at => @ladder.at(stretch.start + at).measure)
}

fn emptied_offsets(pieces: [Piece], slots: [Slot]) -> Map<Serial, Int> {
  var offsets = Map<Serial, Int>(), offset = 0
  for slot in slots {
    piece = pieces[slot.piece]
    if slot.is_new { offset += piece.after }
    if piece.after == 0 and piece.rows is :changed(machine) { offsets[machine] = offset }
  }

  offsets
}
