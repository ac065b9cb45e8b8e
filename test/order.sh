#!/bin/sh
# Changes one key at a time in ordered lists of 100,000 machines. If a change visited the whole list,
# each replay would take many minutes.
set -eu
. "$(dirname "$0")/helpers.sh"

awk 'BEGIN {
  for (n = 0; n < 100000; n++) print "add ovens o" n "\novens[o" n "].temp = " n * 7919 % 50021
  for (n = 1; n <= 100000; n++) {
    id = "o" (n * 104729 % 100000)
    print ""
    if (n % 10 == 0) print "remove ovens " id "\nadd ovens " id
    print "ovens[" id "].temp = " (n % 30000 == 1 ? "?" : n * 31337 % 60013)
    if (n % 10 == 5) print "room = " 50000 + n % 7
  }
}' > readings

# The ids in the order that `sort` gives: unknown first, then hottest, then as they were added.
awk -F '[][ ]' '$1 == "add" { added[$3] = NR } $1 == "ovens" { temp[$2] = $5 }
  END { for (id in added) print (temp[id] == "?" ? 99999 : temp[id]), added[id], id }' readings |
  sort -k1,1nr -k2,2n | cut -d ' ' -f 3 > expected

# Replays a list that ends with that many rows, and checks that it's quick and moves one row at most.
try() {
  echo "input room: number = 50000 list ovens { temp: number } screen { $2 }" > screen
  echo "$2"
  within 60 replay screen readings > edits
  [ "$(count_batches edits)" = 100002 ]
  [ "$(count_lines_left edits)" = "$1" ]
  awk '$1 == "batch" { moves = 0 } $1 == "move" && ++moves > 1 { exit 1 }' edits

  "$PROGRAM" render screen readings | cut -d ' ' -f 1 > fresh
  head -n "$1" expected | cmp - fresh
}

hottest='in ovens order by o.temp descending'
try 10 "for n, o $hottest first 10 { \"{o.id} {n}\" }"
try 50000 "for o $hottest first room { \"{o.id} {o.temp}\" }"

# Only the few dead sensors show their numbers.
try 100000 "for n, o $hottest { if known(o.temp) { \"{o.id} {o.temp}\" } else { \"{o.id} {n}\" } }"
