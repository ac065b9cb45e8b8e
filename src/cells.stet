// Where a frame keeps the result of each of its steps.

import ./frames { FrameId, Key }
import ./heights { Heights }
import ./lineup { Lineup }
import ./program { Program, StepId }
import ./ranking { Ranking }
import ./totals { Terms }
import ./value { Value }

// The value of a field is the text that it shows. The frames of an `if` or a plain list are stacked
// as they were opened, and those of an ordered list follow the ranks in its survey's cell.
pub type Cell =
  | value(Value)
  | stacked(Box<Section<Heights>>)
  | ordered(Box<Section<Lineup>>, survey: Size)
  | gathering(Box<Section<Terms>>)
  | survey(Box<Section<Ranking>>)

// The frames that a step has open, and what it keeps about them.
pub type Section<T> { frames: Map<Key, FrameId> = Map(), kept: T }

pub fn Cell.new(compiled: Program, step: StepId) -> Cell {
  match compiled.steps[step].action {
    :derive(_, _) | :write(_, _, _) | :contribute(_, _, _) | :total(_, _, _, _) | :rank(_, _) =>
      :value(:unknown)
    :choose(_, _) | :repeat(_, _) => :stacked(Box.of(Section { kept: Heights.new() }))
    :arrange(_, list) =>
      :ordered(Box.of(Section { kept: Lineup.new() }), compiled.steps[list.survey].cell)
    :gather(fold, _) => :gathering(Box.of(Section { kept: Terms.new(fold) }))
    :survey(_) => :survey(Box.of(Section { kept: Ranking.new() }))
  }
}

pub fn Cell.held(self) -> edit Value {
  :value(held) = edit self else panic("no formula reads a section")
  held
}

pub fn Cell.frames(self) -> edit Map<Key, FrameId> {
  match edit self {
    :stacked(section) => section.value.frames
    :ordered(section, _) => section.value.frames
    :gathering(section) => section.value.frames
    :survey(section) => section.value.frames
    :value(_) => panic("only a section has frames")
  }
}

pub fn Cell.heights(self) -> edit Heights {
  :stacked(section) = edit self else panic("only a stacked section has heights")
  section.value.kept
}

pub fn Cell.lineup(self) -> edit Lineup {
  :ordered(section, _) = edit self else panic("only an ordered list has a lineup")
  section.value.kept
}

pub fn Cell.terms(self) -> edit Terms {
  :gathering(section) = edit self else panic("only a total has terms")
  section.value.kept
}

pub fn Cell.ranking(self) -> edit Ranking {
  :survey(section) = edit self else panic("only a survey has ranks")
  section.value.kept
}
