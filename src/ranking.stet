// The machines that pass a list's `where`, in order, and which of them are within its limit.

import ./ladder { Ladder, Rung }
import ./ranks { Rank }
import ./readings { Serial }
import ./value { Value }

// `earlier` has the rank from the start of the batch, for each machine whose rank has been changed.
// The ladder counts the watched machines, so a rung's measure is 1 for those and 0 for the others.
pub type Ranking {
  ranks: Map<Serial, Rank> = Map(),
  ladder: Ladder = Ladder.new(),
  earlier: Map<Serial, Rank?> = Map(),
  showing: Size = 0,
  pub readonly renumberings: Size = 0,  // how many batches have renumbered a row
}

// The positions from `start` up to `end`, which count from 0.
pub data Stretch { start: Size, end: Size }

// What a batch did to the rows within the limit. The rows in `reranked` and `renumbered` were
// within it both before and after, and `renumbered` is in order.
pub data Shift {
  hidden: List<Serial> = [],
  shown: List<Serial> = [],
  reranked: List<Serial> = [],
  renumbered: List<Stretch> = [],
}

// Returns how many rows a `first` allows.
pub fn rows_allowed(limit: Value) -> Size {
  // Row `n` is allowed exactly if the limit is known, and is at least `n`.
  claim every n: Size {
    n == 0 or (n <= result) == (limit is :number(number) and n * 1_000_000 <= number.units)
  }

  if limit is :number(number) and number > 0 { Size(number.units / 1_000_000) } else { 0 }
}

pub fn Ranking.new() -> Ranking { Ranking {} }

pub fn Ranking.rank_of(self, machine: Serial) -> read Rank {
  @ranks.get(machine) else panic("only a machine that passes `where` has a row")
}

pub fn Ranking.position_of(self, machine: Serial) -> Size {
  @ladder.count_before(@rank_of(machine))
}

fn Ranking.machine_at(self, position: Size) -> Serial { @ladder.at(position).rank.machine }

// This is quicker than `position_of`, since it compares no keys.
pub fn Ranking.is_at(self, machine: Serial, position: Size) -> Bool {
  position < @ladder.count() and @machine_at(position) == machine
}

// A machine that's left out has no rank. Returns whether this changes the machine's.
pub fn Ranking.set(edit self, machine: Serial, take latest: Rank?) -> Bool {
  require (latest?.machine else machine) == machine

  if @ranks.get(machine) == latest { return false }
  earlier = @ranks.swap_remove(machine)
  measure = if earlier is some(rank) { @ladder.remove(rank).measure } else { 0 }
  if not @earlier.has(machine) { @earlier[machine] = earlier }
  if latest is some(rank) {
    @ladder.add(Rung { rank, measure })
    @ranks[machine] = rank
  }

  true
}

// Says whether `each_watched` is to visit a machine. That's forgotten when it loses its rank.
pub fn Ranking.set_watched(edit self, machine: Serial, is_watched: Bool) {
  if @ranks.has(machine) {
    @ladder.set_measure(@position_of(machine), if is_watched { 1 } else { 0 })
  }
}

// Visits each watched machine in the stretches, and spends no time on each of the others.
pub fn Ranking.each_watched(self, stretches: [Stretch], visit: fn(Size, Serial)) {
  for Stretch { start, end } in stretches {
    @ladder.each_nonzero(start, end, (position, rung) => visit(position, rung.rank.machine))
  }
}

// Ends a batch. The machines whose ranks are the same come in stretches between the others, and all
// of a stretch has slid by the same distance, so only those that cross the limit are visited.
pub fn Ranking.settle(edit self, limit: Size?) -> Shift {
  room = Room { was: @showing, now: min(limit else @ranks.size, @ranks.size) }
  @showing = room.now
  var changed_ranks = List<(Rank, Bool)>()
  for machine, earlier in replace(edit @earlier, Map()) {
    if earlier is some(rank) { changed_ranks.push((rank, false)) }
    if @ranks.get(machine) is some(rank) { changed_ranks.push((rank, true)) }
  }

  changed_ranks.sort()
  var shift = Shift {}, was = Map<Serial, Int>(), now = Map<Serial, Size>()
  var start: Size = 0, slide = 0
  for (rank, is_latest) in changed_ranks {
    end = @ladder.count_before(rank)
    @add_unchanged(Stretch { start, end }, slide, room, edit shift)
    if is_latest { now[rank.machine] = end } else { was[rank.machine] = end - slide }
    start = if is_latest { end + 1 } else { end }
    slide += if is_latest { 1 } else { -1 }
  }

  @add_unchanged(Stretch { start, end: @ranks.size }, slide, room, edit shift)
  was.retain((_, position) => position < room.was)
  now.retain((_, position) => position < room.now)
  shift.hidden.append(was.keys().filter(machine => not now.has(machine)))
  for machine, position in now {
    earlier = was.get(machine) else {
      shift.shown.push(machine)
      continue
    }

    shift.reranked.push(machine)
    if earlier != position {
      shift.renumbered.push(Stretch { start: position, end: position + 1 })
    }
  }

  shift.renumbered.sort_by(stretch => stretch.start)
  if not shift.renumbered.is_empty() { @renumberings += 1 }
  shift
}

// How many rows showed before the batch, and how many do now.
data Room { was: Size, now: Size }

// Adds what has become of some machines that are each `slide` further down than they were.
fn Ranking.add_unchanged(self, stretch: Stretch, slide: Int, room: Room, edit shift: Shift) {
  Stretch { start, end } = stretch
  showed_to = Size((room.was + slide).clamp(start, end))
  shows_to = Size(room.now.clamp(start, end))
  for position in shows_to..showed_to { shift.hidden.push(@machine_at(position)) }
  for position in showed_to..shows_to { shift.shown.push(@machine_at(position)) }
  kept = Stretch { start, end: min(showed_to, shows_to) }
  if slide != 0 and kept.end > start { shift.renumbered.push(kept) }
}
