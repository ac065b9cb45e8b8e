#!/bin/sh
# The built program has the stack for the deepest nesting that it accepts.
set -eu

awk 'function times(text, count,  all) { while (count-- > 0) all = all text; return all }
BEGIN {
  print "input on: bool = true list machines { n: number = 1 }"
  formula = times("sum(", 195) "m.n" times(" for m in machines)", 195)
  print "panel inner() {" times(" for m in machines {", 195) " \"{" formula "}\" " times("}", 195) "}"
  print "screen {" times(" if on {", 195) " inner() " times("}", 195) "}"
}' > deep
"$PROGRAM" compile deep > routines
printf 'add machines a\n\nmachines[a].n = 5\n\non = false\n' | "$PROGRAM" replay deep - > out
cat > expected <<'END'
batch 0
batch 1
  insert 1 "1"
batch 2
  replace 1:1 "1" with "5"
batch 3
  delete 1
END
diff expected out

# Ordered lists can nest as deeply as plain ones.
sed 's/for m in machines {/for i, m in machines order by m.n first 1 {/g' deep > ordered
printf 'add machines a\n\nmachines[a].n = 5\n\non = false\n' | "$PROGRAM" replay ordered - > out
diff expected out

# So can lists that are each in the `else` of another.
sed 's/for m in machines {/for m in machines where m.n < 0 {} else {/g' deep > otherwise
[ "$(printf 'add machines a\nmachines[a].n = 5\n' | "$PROGRAM" render otherwise -)" = 5 ]
