// Checks a batch's edits. These make the edits in their own way, and not by `Edit.apply`, so that
// one slip can't change both the program and its check.

import ./edits { Edit }
import ./model

// The test makes the edits by itself, and refuses one that's misplaced or that changes nothing.
pub fn make_edits(edit screen: List<Text>, batch: [Edit]) {
  moves = batch.count(each => each.change is :move(_, _))
  expect batch[..moves].all(each => each.change is :move(_, _))
  expect batch[moves..].map(each => each.line).is_sorted()
  for each in batch {
    at = each.line - 1
    match each.change {
      :move(count, to) => make_move(edit screen, each.line, count, to)
      :insert(text) => screen.insert(at, text)
      :delete(count) => {
        expect count > 0
        for _ in 0..count { _ = screen.remove(at) }
      }
      :replace(column, before, after) => {
        chars = screen[at].char_list().map(char => "{char}")
        end = column - 1 + before.char_count()
        expect before != after and chars[column - 1..end].join("") == before
        screen[at] = chars[..column - 1].join("") + after + chars[end..].join("")
      }
    }
  }
}

fn make_move<T>(edit screen: List<T>, line: Int, count: Int, to: Int) {
  expect count > 0 and to != line
  var taken = List<T>()
  for _ in 0..count { taken.push(screen.remove(line - 1)) }
  for at, each in take taken { screen.insert(to - 1 + at, each) }
}

// Returns the rows of each list that have lines on both screens, in the order of the first.
fn lasting_rows(lines: [model.Line], other: [model.Line]) -> Map<Text, List<Text>> {
  others = Set.of(other.flat_map(line => line.rows))
  var lists = Map<Text, List<Text>>()
  for row in Set.of(lines.flat_map(line => line.rows)) {
    (list, _) = row.trim_suffix("/").cut_last('/')
    if others.has(row) { lists.get_or_insert(list, []).push(row) }
  }

  lists
}

// Every row outside the longest sequence that's in both orders takes a move.
fn fewest_moves(before: [Text], after: [Text]) -> Int {
  places = before.map(row => after.find(row) else panic("both orders have the same rows"))
  var longest = List.filled(places.size, 1)
  for at in 0..places.size {
    for earlier in 0..at {
      if places[earlier] < places[at] { longest[at] = max(longest[at], longest[earlier] + 1) }
    }
  }

  places.size - (longest.max() else 0)
}

// Each move carries one lasting row just as it was, and each list gets its new order by the fewest.
pub fn expect_least_moves(batch: [Edit], before: [model.Line], after: [model.Line]) {
  (old_order, new_order) = (lasting_rows(before, after), lasting_rows(after, before))
  var screen = copy before, moves = 0
  for each in batch {
    :move(count, to) = each.change else continue
    carried = screen[each.line - 1..each.line - 1 + count]
    expect carried[0].rows.any(row => {
      carried == before.filter(line => line.rows.has(row)) and after.any(line => line.rows.has(row))
    })

    make_move(edit screen, each.line, count, to)
    moves += 1
  }

  expect lasting_rows(screen, after) == new_order
  expect moves == old_order.map((list, rows) => fewest_moves(rows, new_order[list])).sum()

  // The other edits leave every line that lasts, and no other.
  var places: List<Text?> = screen.map(line => some(line.place))
  for each in batch {
    if each.change is :delete(count) { places.remove_range(each.line - 1, each.line - 1 + count) }
    if each.change is :insert(_) { places.insert(each.line - 1, none) }
  }

  earlier = Set.of(before.map(line => line.place))
  expect places == after.map(line => if earlier.has(line.place) { some(line.place) } else { none })
}

// Only a line that wasn't showing may be inserted, and only a field that has changed be replaced.
pub fn expect_least_edits(batch: [Edit], before: [model.Line], after: [model.Line]) {
  earlier = Map.of(before, line => (line.place, line.fields))
  var needed = List<Text>()
  for at, line in after {
    fields = earlier.get(line.place) else {
      needed.push("{at + 1}: {line.text}")
      continue
    }

    for field, text in line.fields {
      if text != fields[field] { needed.push("{at + 1}: {fields[field]} -> {text}") }
    }
  }

  expect needed == batch.filter_map(each => match each.change {
    :insert(text) => some("{each.line}: {text}")
    :replace(_, was, now) => some("{each.line}: {was} -> {now}")
    :move(_, _) | :delete(_) => none
  })
}
