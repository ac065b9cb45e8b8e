// The text that frames show, and the edits that put a batch's changes on the screen.

import ./edits { Edit }
import ./frames { FrameId, Frames, SectionId }
import ./positions { Spot }
import ./program { Program, Span, StepId }

// A change to the screen. Its line isn't known until the batch's last step has run.
pub type Effect =
  | hidden(Spot, lines: Int)
  | shown(FrameId)
  | rewritten(FrameId, StepId, item: Size, before: Text)

// Returns the edits from top to bottom. The batch's Reflow has to be settled first.
pub fn edits_for(compiled: Program, live: Frames, effects: [Effect]) -> List<Edit> {
  var found = List<Edit>()
  for effect in effects { add_edits(compiled, live, effect, edit found) }
  edits.in_screen_order(found)
}

fn add_edits(compiled: Program, live: Frames, effect: Effect, edit found: List<Edit>) {
  match effect {
    :hidden(spot, lines) =>
      found.push(Edit { line: positions.line_of_spot(live, spot), change: :delete(lines) })
    :shown(frame) => {
      var lines = List<Text>()
      add_lines(compiled, live, frame, edit lines)
      if lines.is_empty() { return }
      top = positions.line_of_item(live, frame, 0)
      for at, text in take lines { found.push(Edit { line: top + at, change: :insert(text) }) }
    }
    :rewritten(frame, step, item, before) => {
      :line(spans) = compiled.routines[compiled.steps[step].routine].layout[item]
        else panic("a field's item is a line")
      at = spans.find(:field(step)) else panic("a field is in its line")
      column = text_of(compiled, live, frame, spans[..at]).char_count() + 1
      after = text_of(compiled, live, frame, spans[at..at + 1])
      found.push(Edit {
        line: positions.line_of_item(live, frame, item),
        change: :replace(column, before, after),
      })
    }
  }
}

// Adds the text of a frame, and of the frames inside it.
fn add_lines(compiled: Program, live: Frames, id: FrameId, edit lines: List<Text>) {
  for item, content in compiled.routines[live.at(id).routine].layout {
    match content {
      :line(spans) => lines.push(text_of(compiled, live, id, spans))
      :section(step) => {
        section = SectionId { frame: id, cell: compiled.steps[step].cell, item }
        for inner in positions.top_to_bottom(live, section) {
          add_lines(compiled, live, inner, edit lines)
        }
      }
    }
  }
}

fn text_of(compiled: Program, live: Frames, id: FrameId, spans: [Span]) -> Text {
  var line = ""
  for span in spans {
    match span {
      :fixed(text) => line.add(text)
      :field(step) => {
        :text(text) = live.value(id, compiled.steps[step].cell)
          else panic("a field is written before it's shown")
        line.add(text)
      }
    }
  }

  line
}
