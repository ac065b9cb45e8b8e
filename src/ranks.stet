// Where a machine stands in a list that's shown in order.

import ./readings { Serial }
import ./value { Value }

// One key's value, in a form whose plain `<` gives the order on the screen.
pub data SortKey { is_known: Bool, number: Int = 0, text: List<i16> = [] }

// Later keys settle ties, and then the machine that was added first comes first.
pub data Rank { keys: List<SortKey>, machine: Serial }

SortKey is Ordered
Rank is Ordered

pub fn SortKey.of(key: Value, is_descending: Bool) -> SortKey {
  sign: i16 = if is_descending { -1 } else { 1 }
  match key {
    :unknown | :incomplete(_) => SortKey { is_known: false }
    :number(number) => SortKey { is_known: true, number: sign * number.units }
    :bool(truth) => SortKey { is_known: true, number: if truth { sign } else { 0 } }

    // UTF-8 sorts as its code points do. The last 0 puts "a" before "ab", or after it if
    // descending.
    :text(words) => SortKey {
      is_known: true,
      text: words.bytes.map(byte => sign * (i16(byte) + 1)) + [0],
    }
  }
}

// Good readings never push a dead sensor off the screen, whichever way its key runs.
pub proof fn unknown_keys_come_first(dead: Value, other: Value, is_descending: Bool) {
  require not dead.is_known()
  claim if other.is_known() {
    SortKey.of(dead, is_descending) < SortKey.of(other, is_descending)
  } else {
    SortKey.of(dead, is_descending) == SortKey.of(other, is_descending)
  }
}

pub proof fn numbers_and_bools_rise(a: Value, b: Value) {
  claim if a is :number(x) and b is :number(y) {
    (SortKey.of(a, false) < SortKey.of(b, false)) == (x < y)
      and (SortKey.of(a, true) < SortKey.of(b, true)) == (x > y)
  }

  claim if a is :bool(x) and b is :bool(y) {
    (SortKey.of(a, false) < SortKey.of(b, false)) == (not x and y)
      and (SortKey.of(a, true) < SortKey.of(b, true)) == (x and not y)
  }
}
