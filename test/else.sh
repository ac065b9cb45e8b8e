#!/bin/sh
# Raises and clears one alarm at a time among 100,000 machines. If finding out whether the list is
# empty visited all of them, each replay would take many minutes.
set -eu
. "$(dirname "$0")/helpers.sh"

awk 'BEGIN {
  for (n = 0; n < 100000; n++) print "add ovens o" n
  for (n = 0; n < 50000; n++) {
    sensor = "\novens[o" n * 7919 % 100000 "].temp = "
    print sensor "90\n" sensor "?\n" sensor "60"
  }
}' > readings

# While a sensor is dead, neither its alarm nor "No alarms" shows.
awk 'BEGIN {
  print "batch 0\n  insert 1 \"No alarms\"\nbatch 1"
  for (n = 0; n < 50000; n++) {
    print "batch " 3 * n + 2 "\n  insert 1 \"! o" n * 7919 % 100000 "\"\n  delete 2"
    print "batch " 3 * n + 3 "\n  delete 1"
    print "batch " 3 * n + 4 "\n  insert 1 \"No alarms\""
  }
}' > expected

for order in '' 'order by o.temp descending first 10'; do
  cat > screen <<END
list ovens { temp: number = 60 }
screen { for o in ovens where o.temp > 80 $order { "! {o.id}" } else { "No alarms" } }
END
  echo "${order:-a plain list}"
  within 60 replay screen readings > edits
  cmp expected edits
  [ "$("$PROGRAM" render screen readings)" = "No alarms" ]
done
