// Where a machine stands in a list that's shown in order.

import ./readings { Serial }
import ./value { Value }

// One key's value, in a form whose plain `<` gives the order on the screen.
pub data SortKey { is_known: Bool, number: Int = 0, text: List<i16> = [] }

// Later keys settle ties, and then the machine that was added first comes first.
pub data Rank { keys: List<SortKey>, machine: Serial }

SortKey is Ordered
Rank is Ordered

pub fn SortKey.of(key: Value, is_descending: Bool) -> SortKey {
  sign: i16 = if is_descending { -1 } else { 1 }
  match key {
    :unknown | :incomplete(_) => SortKey { is_known: false }
    :number(number) => SortKey { is_known: true, number: sign * number.units }
    :bool(truth) => SortKey { is_known: true, number: if truth { sign } else { 0 } }

    // UTF-8 sorts as its code points do. The last 0 puts "a" before "ab", or after it if
    // descending.
    :text(words) => SortKey {
      is_known: true,
      text: words.bytes.map(byte => sign * (i16(byte) + 1)) + [0],
    }
  }
}
