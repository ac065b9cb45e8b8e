// Runs a Program: for each batch, it runs the marked steps and reports the edits that they cause.

import ./agenda { Agenda }
import ./edits { Edit }
import ./program { Code, Part, Program, Signal, Span, StepId, screen_routine }
import ./readings { Changes, Readings }
import ./value { Value }

// `cells` has each step's latest result. That of a field is the text that it shows.
pub type Station { cells: List<Value> }

// A field whose text has changed.
type Rewrite { step: StepId, item: Size, before: Text }

// The work of one batch.
type Pass {
  program: read Program,
  readings: read Readings,
  agenda: Agenda = Agenda.new(),
  rewrites: List<Rewrite> = [],
}

// Draws the screen from nothing, and returns the station with the edits that do that.
pub fn start(compiled: Program, latest: Readings) -> (Station, List<Edit>) {
  var station = Station { cells: compiled.steps.map(_ => :unknown) }
  var pass = Pass { program: compiled, readings: latest }
  for step in 0..compiled.steps.size { pass.agenda.mark((step, 0)) }
  station.run_marked(edit pass)

  var lines = List<Edit>()
  for at, item in compiled.routines[screen_routine].layout {
    :line(spans) = item
    lines.push(Edit { line: at + 1, change: :insert(station.text_of(spans)) })
  }

  (station, lines)
}

// Returns the edits for a batch, from the top of the screen to the bottom.
pub fn Station.update(
  edit self,
  compiled: Program,
  latest: Readings,
  changes: Changes,
) -> List<Edit> {
  var pass = Pass { program: compiled, readings: latest }
  for at in changes.inputs { pass.mark_readers(:input(at)) }
  @run_marked(edit pass)
  pass.rewrites.map(rewrite => @edit_for(compiled, rewrite))
}

fn Pass.mark_readers(edit self, signal: Signal) {
  for step in @program.marks_of(signal) { @agenda.mark((step, 0)) }
}

fn Station.run_marked(edit self, edit pass: Pass) {
  while pass.agenda.next() is some((step, _)) {
    match pass.program.steps[step].action {
      :derive(_, code) => {
        answer = @evaluate(pass, code)
        if replace(edit @cells[step], answer) != answer { pass.mark_readers(:step(step)) }
      }
      :write(item, code, format) => {
        text = format.show(@evaluate(pass, code))
        if replace(edit @cells[step], :text(text)) is :text(before) and before != text {
          pass.rewrites.push(Rewrite { step, item, before })
        }
      }
    }
  }
}

fn Station.evaluate(self, pass: Pass, code: Code) -> Value {
  match code {
    :constant(constant) => constant
    :load(:input(at)) => pass.readings.input(at)
    :load(:step(step)) => @cells[step]
    :unary(operator, operand) => operator.apply(@evaluate(pass, operand))
    :chain(first, links) => {
      var answer = @evaluate(pass, first)
      for (operator, operand) in links { answer = operator.apply(answer, @evaluate(pass, operand)) }
      answer
    }
    :choice(condition, if_true, if_false) => match @evaluate(pass, condition) {
      :bool(true) => @evaluate(pass, if_true)
      :bool(false) => @evaluate(pass, if_false)
      else => :unknown
    }
    :template(parts) => :text(parts.map(part => @part_text(pass, part)).join(""))
  }
}

fn Station.part_text(self, pass: Pass, part: Part) -> Text {
  match part {
    :fixed(text) => text
    :field(code, format) => format.show(@evaluate(pass, code))
  }
}

fn Station.text_of(self, spans: [Span]) -> Text {
  var line = ""
  for span in spans {
    match span {
      :fixed(text) => line.add(text)
      :field(step) => {
        :text(text) = @cells[step] else panic("a field is written before it's shown")
        line.add(text)
      }
    }
  }

  line
}

fn Station.edit_for(self, compiled: Program, rewrite: Rewrite) -> Edit {
  :line(spans) = compiled.routines[screen_routine].layout[rewrite.item]
  at = spans.find(:field(rewrite.step)) else panic("a field is in its line")
  column = @text_of(spans[..at]).char_count() + 1
  Edit {
    line: rewrite.item + 1,
    change: :replace(column, rewrite.before, @text_of(spans[at..at + 1])),
  }
}
