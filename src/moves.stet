// The moves of one batch, across all the ordered lists. src/lineup plans those of each list.

import ./edits { Edit }
import ./frames { Frames, Key, SectionId }
import ./ladder { Rung }
import ./lineup { Plan, Row }

pub type Moves {
  old_tops: Map<SectionId, Int> = Map(),      // the first line of each list whose rows may move
  touched: Map<SectionId, Set<Key>> = Map(),  // the rows whose rank or height may have changed
}

pub fn Moves.new() -> Moves { Moves {} }

// Notes the line on which a list began before the batch, unless that's already known.
pub fn Moves.note_top(edit self, list: SectionId, find_top: fn() -> Int) {
  if not @old_tops.has(list) { @old_tops[list] = find_top() }
}

pub fn Moves.touch(edit self, list: SectionId, machine: Key) {
  @touched.get_or_insert(list, Set()).add(machine)
}

// Brings each touched row up to date in its lineup. Returns the moves that do that on the screen.
pub fn Moves.make(edit self, edit live: Frames) -> List<Edit> {
  var plans = Map<SectionId, Plan>()
  for list, machines in replace(edit @touched, Map()) {
    rows = machines.map(machine => row_of(live, list, machine))
    plan = live.section(list).lineup().update(rows)
    if not plan.moves.is_empty() { plans[list] = plan }
  }

  @edits_for(live, plans)
}

fn row_of(live: Frames, list: SectionId, machine: Key) -> Row {
  height = if live.find(list, machine) is some(id) { live.at(id).footprint.height() } else { 0 }
  if height == 0 { return Row { machine, rung: none } }
  rank = live.ranking_of(list).rank_of(machine)
  Row { machine, rung: Rung { rank, measure: height } }
}

// The lists go from top to bottom, each before those inside it. So a row is moved just as it was.
fn Moves.edits_for(self, live: Frames, plans: Map<SectionId, Plan>) -> List<Edit> {
  var made = List<Edit>()
  tops = plans.map((list, _) => (@top_after_outer_moves(live, list, plans), list))
  for (top, list) in tops.sorted_by(((top, list)) => (top, live.at(list.frame).routine)) {
    for move in plans[list].moves {
      made.push(Edit { line: top + move.from, change: :move(move.lines, top + move.to) })
    }
  }

  made
}

fn Moves.top_after_outer_moves(
  self,
  live: Frames,
  list: SectionId,
  plans: Map<SectionId, Plan>,
) -> Int {
  var top = @old_tops[list], next = live.at(list.frame).place
  while next is some(place) {
    if plans.get(place.section) is some(plan) { top += plan.slides[place.key] }
    next = live.at(place.section.frame).place
  }

  top
}
