// The edits that a station makes to its screen. Lines and columns count from 1, and an edit's
// position assumes that the edits before it have been made.

import ./value { quoted }

pub data Edit { line: Int, change: Change }

// A move takes out `count` lines, and puts them back so that the first of them is line `to`.
pub type Change =
  | move(count: Int, to: Int)
  | delete(count: Int)
  | insert(Text)
  | replace(column: Int, before: Text, after: Text)

pub fn Edit.describe(self) -> Text {
  match @change {
    :move(count, to) => "move {@lines_text(count)} to {to}"
    :delete(count) => "delete {@lines_text(count)}"
    :insert(text) => "insert {@line} {quoted(text)}"
    :replace(column, before, after) =>
      "replace {@line}:{column} {quoted(before)} with {quoted(after)}"
  }
}

fn Edit.lines_text(self, count: Int) -> Text {
  if count == 1 { "{@line}" } else { "{@line}-{@line + count - 1}" }
}

// Makes the edit, as a station would.
pub fn Edit.apply(self, edit screen: List<Text>) {
  at = @line - 1
  match @change {
    :move(count, to) => {
      // The lines trade places with those that they pass.
      (start, middle, end) = if to < @line {
        (to - 1, at, at + count)
      } else {
        (at, at + count, to - 1 + count)
      }

      screen[start..middle].reverse()
      screen[middle..end].reverse()
      screen[start..end].reverse()
    }
    :delete(count) => screen.remove_range(at, at + count)
    :insert(text) => screen.insert(at, text)
    :replace(column, before, after) => {
      line = screen[at]
      start = line.char_list()[..column - 1].sum(each => Int(each.utf8_size()))
      rest = line[start..].strip_prefix(before) else panic("an edit quotes the text it replaces")
      screen[at] = "{line[..start]}{after}{rest}"
    }
  }
}

// Takes edits whose positions are all in the finished screen, and puts them in the order in which
// those positions are right: from top to bottom, and on each line with deletions first.
pub fn in_screen_order(take unordered: List<Edit>) -> List<Edit> {
  unordered.sort_by(each => (each.line, each.change.rank()))
  var ordered = List<Edit>()
  for next in take unordered {
    if next.change is :delete(count)
        and edit ordered.last() is some(last)
        and last.line == next.line {
      :delete(earlier) = last.change else panic("deletions come first on their line")
      last.change = :delete(earlier + count)
    } else {
      ordered.push(next)
    }
  }

  ordered
}

fn Change.rank(self) -> Int {
  match self {
    :move(_, _) => panic("a move has no position in the finished screen")
    :delete(_) => -1
    :insert(_) => 0
    :replace(column, _, _) => column
  }
}
