#!/bin/sh
# Replays 200,000 batches over 100,000 machines, and then compiles and replays a screen with 50,000
# inputs. An update that visited the whole list or the whole screen would take many minutes.
set -eu
. "$(dirname "$0")/helpers.sh"

cat > plant <<'END'
input clock: number = 0
list machines { temp: number = 20, running: bool = true }
screen {
  "Time {clock}, hottest {max(m.temp for m in machines)}"
  for m in machines where m.running {
    let excess = m.temp - average(other.temp for other in machines where other.id == "m0")
    "{m.id:<8}{m.temp:6.1}"
    if excess > 979 { "  overheated at {clock}" }
  }
  "{count(m in machines where m.running)} running"
}
END
awk 'BEGIN {
  for (n = 0; n < 100000; n++) print "add machines m" n
  for (n = 1; n <= 200000; n++) {
    id = "m" (1 + n * 7919 % 99999)
    print "\nclock = " n
    if (n % 4 == 0) print "remove machines " id "\nadd machines " id
    else if (n % 4 == 1) print "machines[" id "].running = " (n % 3 ? "true" : "false")
    else print "machines[" id "].temp = " (n % 20002 == 2 ? 1000 : n % 900)
  }
}' > readings

# Checks how many batches a replay listed, and that it was quick.
replay() {
  echo "replaying $1"
  within 60 replay "$1" "$2" > edits
  [ "$(count_batches edits)" = "$3" ]
}

replay plant readings 200002

# The edits leave as many lines as a fresh rendering has.
"$PROGRAM" render plant readings > fresh
[ "$(count_lines_left edits)" -eq "$(wc -l < fresh)" ]

# With its switch off, the panel's total takes one term from each of 1,000 ovens, and not each pair.
cat > switched <<'END'
input limit: number = 50
list ovens { temp: number = 60, limit: number = 70 }
panel row(o in ovens, own: bool) {
  "{o.id} {count(p in ovens where p.temp > (if own then o.limit else limit))}"
}
screen { for o in ovens { row(o, false) } }
END
awk 'BEGIN { for (n = 1; n <= 1000; n++) print "add ovens o" n }' > readings
"$PROGRAM" replay switched readings --trace > edits
[ "$(grep -c contribute edits)" = 1000 ]
[ "$(tail -n 1 edits)" = '  insert 1000 "o1000 1000"' ]

# Each derived value in the chain is written before the one that it reads.
awk 'BEGIN {
  for (n = 0; n < 50000; n++) print "input s" n ": number = 0\nlet d" n " = d" n + 1 " + 1"
  print "input last: number = 0\nlet d50000 = last\nscreen {"
  for (n = 0; n < 50000; n++) print "if s" n " >= 0 { \"{s" n "}\" }"
  print "\"{d0}\" }"
}' > wide
awk 'BEGIN { for (n = 0; n < 50000; n++) print "s" n " = " (n % 2 ? 1 : -1) "\n"; print "last = 1" }' > readings
"$PROGRAM" compile wide > routines
replay wide readings 50002
[ "$(tail -n 1 edits)" = '  replace 25001:1 "50000" with "50001"' ]
