fn rising_keys() -> List<List<Value>> {
  [
    [:number(-999_999_999_999.999999), :number(-1), :number(0), :number(0.000001), :number(10)],
    [:bool(false), :bool(true)],
    ["", " ", "10", "9", "?", "Z", "a", "a ", "ab", "b", "é", "\u{ff21}", "\u{1f525}"].map(
      words => Value.text(words)
    ),
  ]
}

test "known keys rise, or fall if they're descending" {
  keys = each(rising_keys())
  for i, a in keys {
    for j, b in keys {
      expect (SortKey.of(a, false) < SortKey.of(b, false)) == (i < j)
      expect (SortKey.of(a, true) < SortKey.of(b, true)) == (i > j)
    }
  }
}

test "unknown keys come first in either direction, and tie with each other" {
  is_descending = each(false, true)
  dead = SortKey.of(each(Value.unknown, :incomplete("a?"), :incomplete("z?")), is_descending)
  expect dead == SortKey.of(:unknown, is_descending)
  for key in rising_keys().join([]) { expect dead < SortKey.of(key, is_descending) }
}

fn rank(area: Str, is_on: Bool, machine: Serial) -> Rank {
  Rank { keys: [SortKey.of(:text(area), false), SortKey.of(:bool(is_on), true)], machine }
}

test "later keys settle ties, and then the order in which the machines were added" {
  expect rank("a", false, 9) < rank("ab", true, 0)
  expect rank("a", true, 9) < rank("a", false, 0)
  expect rank("a", true, 0) < rank("a", true, 9)
}
