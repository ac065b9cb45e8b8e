#!/bin/sh
# Small screens that multiply have to be refused promptly, and large ones that are sensible have to
# work.
set -eu
. "$(dirname "$0")/helpers.sh"

# Prints $2, $1 times over.
many() {
  seq "$1" | while read -r _; do printf '%s' "$2"; done
}

# Prints $1 panels that each use the one before twice, above a first one whose body is $2. The rest
# of the screen is $3.
panels() {
  echo "input a: number = 1 input on: bool = true list ovens { temp: number } ${3:-}"
  echo "panel p0() { $2 }"
  for n in $(seq "$1"); do echo "panel p$n() { p$((n - 1))() p$((n - 1))() }"; done
  echo "screen { p$1() }"
}

# Checks that the screen on standard input is refused promptly, with a place.
refused() {
  cat > screen
  code=0
  within 20 compile screen > out 2> errors || code=$?
  cat errors
  [ "$code" = 1 ]
  [ ! -s out ]
  grep -q '^screen:[0-9]*:[0-9]*: .* more than ' errors
}

panels 40 '"x"' | refused

# It doesn't matter what's multiplied, or whether any of it is left once constants are worked out.
for body in '' '"{a}"' 'let b = 1' 'if false {}' 'if on {}' 'for o in ovens {} else {}' \
  'for n, o in ovens order by o.temp first 1 { let r = n + 1 }' 'let c = count(o in ovens)'; do
  panels 40 "$body" | refused
done

# Only 65,536 uses, but of a panel that's large in some way.
long=$(many 50000 x)
panels 16 "$(many 5000 '"" ')" | refused
panels 16 "let b = a$(many 5000 ' + 1')" | refused
panels 16 "$(seq -f 'let b%.0f = a' 5000)" | refused
panels 16 "if false {}$(many 5000 ' else if false {}')" | refused
panels 16 "\"$long\"" | refused
panels 16 "\"$(many 5 '{a:9999}')\"" | refused
panels 16 '"{t}"' "let t = \"$long\"" | refused
panels 16 '"{t}"' "input t: text = \"$long\"" | refused
panels 16 'if t == u {}' "let t = \"$long\" input u: text" | refused
panels 16 "let $long = a + 1" | refused
panels 16 "for $long in ovens {}" | refused
panels 16 "for $long, o in ovens {}" | refused
panels 16 "let c = count($long in ovens)" | refused
panels 16 "$long(a + 1)" "panel $long(b: number) {}" | refused

# Sections and totals cost more the deeper they are.
panels 13 "$(many 150 'if on { ')$(many 150 '}')" | refused
panels 13 "let c = $(many 150 'sum(')a$(many 150 ' for o in ovens)')" | refused

# One line can multiply a text, with no panel at all.
echo "let t = \"$long\" screen { \"$(many 50000 '{t}')\" }" | refused
echo "screen { \"$(many 50000 '{1:9999}')\" }" | refused

# 100,000 uses of a small panel.
{
  cat <<'END'
input level: number = 0
panel gauge(name: text, value: number, limit: number) {
  let high = value > limit
  "{name:<12}{value:6.1} of {limit}"
  if high { "  too high by {value - limit}" } else { "  ok" }
}
screen {
END
  seq 100000 | sed 's/.*/  gauge("tank &", level + 1, &)/'
  echo '}'
} > screen
echo 'level = 1' | within 60 replay screen - > edits
[ "$(grep -c '^  replace .* "   1.0" with "   2.0"$' edits)" = 100000 ]
grep -qx '  insert 199999 "tank 100000    1.0 of 100000"' edits
grep -qx '  insert 2 "  too high by 1"' edits
