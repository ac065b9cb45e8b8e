import ./compile

// Returns the edits of each batch, after those of the first drawing. A `;` separates readings.
fn replay(source: Str, batches: [Str]) -> List<Text> {
  compiled = compile.compile(source)
  var latest = Readings.new(compiled.inputs)
  (started, first) = start(compiled, latest)
  var station = started, described = [describe(first)].map(text => text)
  for batch in batches {
    for line in batch.split(';') { latest.add_line(line) }
    changes = latest.end_batch()
    described.push(describe(station.update(compiled, latest, changes)))
  }

  described
}

fn describe(batch: [Edit]) -> Text { batch.map(each => each.describe()).join("; ") }

test "only the fields whose text changes are replaced" {
  source = `
    input a: number = 1
    input b: text
    screen { "fixed" "{a:.0}° {b} {a > 5}" }
    `
  expect replay(source, ["a = 1.2", `b = "on"; a = 10`, "a = ?"]) == [
    `insert 1 "fixed"; insert 2 "1° ? false"`,
    "",
    `replace 2:1 "1" with "10"; replace 2:5 "?" with "on"; replace 2:8 "false" with "true"`,
    `replace 2:1 "10" with "?"; replace 2:7 "true" with "?"`,
  ]
}

test "a value that two paths reach never shows a mix of old and new" {
  source = `
    input a: number = 1
    let gap = high - low
    let high = low + a
    let low = a * 2
    screen { "{gap - a} {gap}" }
    `
  expect replay(source, ["a = 7"]) == [`insert 1 "0 1"`, `replace 1:3 "1" with "7"`]
}
