#!/bin/sh
# Tests what only the built program shows: that it answers a live feed, notices one that dies, and
# has the stack for the deepest nesting that it accepts.
set -eu

# The feed doesn't end until the edit for its first batch has been printed.
echo 'input level: number = 1 screen { "{level}" }' > tank
: > out
{
  printf 'level = 2\n\n'
  tries=0
  until grep -q replace out; do
    tries=$((tries + 1))
    [ "$tries" -lt 30 ] || exit 0
    sleep 1
  done
  echo 'level = 3'
} | "$PROGRAM" replay tank - > out
[ "$(tail -n 1 out)" = '  replace 1:1 "2" with "3"' ]

# A feed that dies partway through a line fails, and nothing of its open batch is listed.
code=0
printf 'level = 2\n\nlevel = 3\nlevel = 12' | "$PROGRAM" replay tank - > out 2> errors || code=$?
[ "$code" = 1 ]
[ "$(tail -n 1 out)" = '  replace 1:1 "1" with "2"' ]
grep -q '^-:4:1: this line has no line break' errors

awk 'function times(text, count,  all) { while (count-- > 0) all = all text; return all }
BEGIN {
  print "input on: bool = true list machines { n: number = 1 }"
  formula = times("sum(", 195) "m.n" times(" for m in machines)", 195)
  print "panel inner() {" times(" for m in machines {", 195) " \"{" formula "}\" " times("}", 195) "}"
  print "screen {" times(" if on {", 195) " inner() " times("}", 195) "}"
}' > deep
"$PROGRAM" compile deep > routines
printf 'add machines a\n\nmachines[a].n = 5\n\non = false\n' | "$PROGRAM" replay deep - > out
cat > expected <<'END'
batch 0
batch 1
  insert 1 "1"
batch 2
  replace 1:1 "1" with "5"
batch 3
  delete 1
END
diff expected out

# Ordered lists can nest as deeply as plain ones.
sed 's/for m in machines {/for i, m in machines order by m.n first 1 {/g' deep > ordered
printf 'add machines a\n\nmachines[a].n = 5\n\non = false\n' | "$PROGRAM" replay ordered - > out
diff expected out

# So can lists that are each in the `else` of another.
sed 's/for m in machines {/for m in machines where m.n < 0 {} else {/g' deep > otherwise
[ "$(printf 'add machines a\nmachines[a].n = 5\n' | "$PROGRAM" render otherwise -)" = 5 ]
