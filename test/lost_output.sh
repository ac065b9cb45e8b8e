#!/bin/sh
# Each command exits with 101 if its output can't be written.
set -eu

if [ ! -c /dev/full ]; then
  echo "there's no /dev/full to stand for a full disk" > "$SKIP_FILE"
  exit 0
fi

echo 'screen { "TANK" }' > screen
: > readings
for command in 'compile screen' 'replay screen readings' 'render screen readings'; do
  code=0
  "$PROGRAM" $command > /dev/full || code=$?
  [ "$code" = 101 ]
done
