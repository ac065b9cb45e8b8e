#!/bin/sh
# Renumbers many rows that don't read their numbers, among 100,000 machines. If a change visited
# those rows, or the others that do read theirs, each replay would take minutes.
set -eu
. "$(dirname "$0")/helpers.sh"

# Replays a list with that row, and checks that it's quick and ends with the expected edits.
try() {
  cat > screen <<END
input offset: number = 0
list ovens { temp: number = 50 }
list bays {}
panel row(o in ovens, place: number, numbered: bool) {
  if numbered { "{place} {o.id}" } else { "{o.id}" }
}
screen { for n, o in ovens order by o.temp descending { $1 } }
END
  echo "$1"
  within 30 replay screen readings > edits
  sed '1,/^batch 2$/d' edits | cmp expected -
}

# The first 30,000 ovens are in alarm, and the last goes up and down among the others.
awk 'BEGIN {
  print "add bays a"
  for (n = 1; n <= 100000; n++) print "add ovens m" n
  for (n = 1; n <= 30000; n++) print "ovens[m" n "].temp = 90"
  for (n = 1; n <= 20000; n++) print "\novens[m100000].temp = " (n % 2 ? 60 : 40)
}' > readings
awk 'BEGIN {
  for (n = 1; n <= 20000; n++) {
    if (n > 1) print "batch " n + 1
    print n % 2 ? "  move 100000 to 30001" : "  move 30001 to 100000"
  }
}' > expected

try 'if o.temp > 80 { "{n} ! {o.id}" } else { "{o.id}" }'
try 'if o.temp <= 80 { "{o.id}" } else if n <= 10 { "{n} ! {o.id}" } else { "! {o.id}" }'
try 'if o.temp > 80 and n <= 10 { "! {o.id}" } else { "{o.id}" }'
try '"{if o.temp > 80 then "{n} ! " else ""}{o.id}"'
try 'for b in bays { if o.temp > 80 { "{n} {b.id}" } else { "{o.id}" } }'

# The number goes into a value that nothing reads.
try 'row(o, n + offset, false)'
try 'let r = n + 1 "{o.id}"'
try 'let later = count(b in bays where n > o.temp) "{o.id}"'

# Only the rows in alarm read such a value.
try 'row(o, n + offset, o.temp > 80)'
try 'let r = n + 1 let s = 2 * r if o.temp > 80 { "{s}" } else { "{o.id}" } if o.temp > 95 { "{r}" }'
try 'let label = if o.temp > 80 then "{n} ! " else "" "{label}{o.id}"'
try 'let later = count(b in bays where n > 5) if o.temp > 80 { "{later}" } else { "{o.id}" }'

# Every row shows a total, but only in the rows in alarm do its terms get as far as the number.
try '"{count(b in bays where o.temp > 80 and n > 5)} {o.id}"'
try '"{sum(n for b in bays where o.temp > 80)} {o.id}"'
