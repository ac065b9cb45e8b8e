#!/bin/sh
# The built program answers a live feed as each batch ends, and notices a feed that dies.
set -eu

# The feed doesn't end until the edit for its first batch has been printed.
echo 'input level: number = 1 screen { "{level}" }' > tank
: > out
{
  printf 'level = 2\n\n'
  tries=0
  until grep -q replace out; do
    tries=$((tries + 1))
    [ "$tries" -lt 30 ] || exit 0
    sleep 1
  done
  echo 'level = 3'
} | "$PROGRAM" replay tank - > out
[ "$(tail -n 1 out)" = '  replace 1:1 "2" with "3"' ]

# A feed that dies partway through a line fails, and nothing of its open batch is listed.
code=0
printf 'level = 2\n\nlevel = 3\nlevel = 12' | "$PROGRAM" replay tank - > out 2> errors || code=$?
[ "$code" = 1 ]
[ "$(tail -n 1 out)" = '  replace 1:1 "1" with "2"' ]
grep -q '^-:4:1: this line has no line break' errors
