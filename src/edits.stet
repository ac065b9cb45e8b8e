// The edits that a station makes to its screen. Lines and columns count from 1, and an edit's
// position assumes that the edits before it have been made.

import ./value { quoted }

pub data Edit { line: Int, change: Change }

pub type Change = insert(Text) | replace(column: Int, before: Text, after: Text)

pub fn Edit.describe(self) -> Text {
  match @change {
    :insert(text) => "insert {@line} {quoted(text)}"
    :replace(column, before, after) =>
      "replace {@line}:{column} {quoted(before)} with {quoted(after)}"
  }
}

// Makes the edit, as a station would.
pub fn Edit.apply(self, edit screen: List<Text>) {
  at = @line - 1
  match @change {
    :insert(text) => screen.insert(at, text)
    :replace(column, before, after) => {
      line = screen[at]
      start = line.char_list()[..column - 1].sum(each => Int(each.utf8_size()))
      rest = line[start..].strip_prefix(before) else panic("an edit quotes the text it replaces")
      screen[at] = "{line[..start]}{after}{rest}"
    }
  }
}
