#!/bin/sh
# Small screens that multiply have to be refused promptly, and large ones that are sensible have to
# work.
set -eu

# Prints $1 panels that each use the one before twice, above a first one whose body is $2.
panels() {
  echo "panel p0() { $2 }"
  for n in $(seq "$1"); do echo "panel p$n() { p$((n - 1))() p$((n - 1))() }"; done
  echo "screen { p$1() }"
}

# Checks that the screen on standard input is refused promptly, with a place.
refused() {
  cat > screen
  code=0
  timeout 20 "$PROGRAM" compile screen > out 2> errors || code=$?
  cat errors
  [ "$code" = 1 ]
  [ ! -s out ]
  grep -q '^screen:[0-9]*:[0-9]*: .* more than ' errors
}

panels 40 '"x"' | refused

# 100,000 uses of a small panel.
{
  cat <<'END'
input level: number = 0
panel gauge(name: text, value: number, limit: number) {
  let high = value > limit
  "{name:<12}{value:6.1} of {limit}"
  if high { "  too high by {value - limit}" } else { "  ok" }
}
screen {
END
  seq 100000 | sed 's/.*/  gauge("tank &", level + 1, &)/'
  echo '}'
} > screen
echo 'level = 1' | timeout 60 "$PROGRAM" replay screen - > edits
[ "$(grep -c '^  replace .* "   1.0" with "   2.0"$' edits)" = 100000 ]
grep -qx '  insert 199999 "tank 100000    1.0 of 100000"' edits
grep -qx '  insert 2 "  too high by 1"' edits
