// Runs a screen on a station, for the tests that don't go through the command line.

import ./compile
import ./listing
import ./program { Program }
import ./readings { Readings }
import ./station { Station, Update }

// A screen, its readings and the station that shows it. The station traces its steps.
pub type Rig {
  pub readonly compiled: Program,
  pub readonly latest: Readings,
  pub readonly first_drawing: Update,
  running: Station,
}

pub fn Rig.new(source: Str) -> Rig {
  compiled = compile.compile(source)
  latest = Readings.new(compiled.inputs, compiled.lists)
  (running, first_drawing) = station.start(compiled, latest, is_tracing: true)
  Rig { compiled, latest, first_drawing, running }
}

pub fn Rig.add_line(edit self, line: Str) { @latest.add_line(line) }

pub fn Rig.end_batch(edit self) -> Update {
  changes = @latest.end_batch()
  @running.update(@compiled, @latest, changes)
}

// Returns the first drawing, and then what each batch did. A `;` separates readings.
fn Rig.updates(edit self, batches: [Str]) -> List<Update> {
  var all: List<Update> = [@first_drawing]
  for batch in batches {
    for line in batch.split(';') { @add_line(line) }
    all.push(@end_batch())
  }

  all
}

// Returns the edits of the first drawing, and then those of each batch.
pub fn replay(source: Str, batches: [Str]) -> List<Text> {
  var rig = Rig.new(source)
  rig.updates(batches).map(update => update.edits.map(each => each.describe()).join("; "))
}

// Names the steps that the last batch ran: a derived value by its name, and others by their action.
pub fn last_runs(source: Str, batches: [Str]) -> Text {
  var rig = Rig.new(source)
  rig.updates(batches)[batches.size].runs
    .map(run => {
      word =
        listing.step_text(rig.compiled, run.step).words().get(1) else panic("a step has an action")
      "{word}{run.machines.map(id => "[{id}]").join("")}"
    })
    .join(" ")
}

// Returns a batch that adds each machine in a text such as "a=1 b=2", with that value in one field.
pub fn machines(list: Str, field: Str, values: Str) -> Text {
  values.words()
    .map(word => {
      (id, some(reading)) = word.cut('=') else panic("each machine has a value")
      "add {list} {id}; {list}[{id}].{field} = {reading}"
    })
    .join(";")
}
