// The edits that a station makes to its screen. Lines and columns count from 1, and an edit's
// position assumes that the edits before it have been made.

import ./value { quoted }

pub data Edit { line: Int, change: Change }

pub type Change =
  | delete(count: Int)
  | insert(Text)
  | replace(column: Int, before: Text, after: Text)

pub fn Edit.describe(self) -> Text {
  match @change {
    :delete(1) => "delete {@line}"
    :delete(count) => "delete {@line}-{@line + count - 1}"
    :insert(text) => "insert {@line} {quoted(text)}"
    :replace(column, before, after) =>
      "replace {@line}:{column} {quoted(before)} with {quoted(after)}"
  }
}

// Makes the edit, as a station would.
pub fn Edit.apply(self, edit screen: List<Text>) {
  at = @line - 1
  match @change {
    :delete(count) => screen.remove_range(at, at + count)
    :insert(text) => screen.insert(at, text)
    :replace(column, before, after) => {
      line = screen[at]
      start = line.char_list()[..column - 1].sum(each => Int(each.utf8_size()))
      rest = line[start..].strip_prefix(before) else panic("an edit quotes the text it replaces")
      screen[at] = "{line[..start]}{after}{rest}"
    }
  }
}

// Takes edits whose positions are all in the finished screen, and puts them in the order in which
// those positions are right: from top to bottom, and on each line with deletions first.
pub fn in_screen_order(take unordered: List<Edit>) -> List<Edit> {
  unordered.sort_by(each => (each.line, each.change.rank()))
  var ordered = List<Edit>()
  for next in take unordered {
    if next.change is :delete(count)
        and edit ordered.last() is some(last)
        and last.line == next.line {
      :delete(earlier) = last.change else panic("deletions come first on their line")
      last.change = :delete(earlier + count)
    } else {
      ordered.push(next)
    }
  }

  ordered
}

fn Change.rank(self) -> Int {
  match self {
    :delete(_) => -1
    :insert(_) => 0
    :replace(column, _, _) => column
  }
}
