#!/bin/sh
# Picks the lowest and highest values from a million rows, with the plan of the example month-end.
set -eu

cp "$(dirname "$0")"/../examples/month-end/plan.json .
echo 'date,product,units,yen' > id.csv

awk 'BEGIN {
  print "date,product,units,yen" > "de.csv"
  for (row = 0; row < 1000000; row++) {
    group = row % 997
    date = sprintf("%d-%02d-%02d", 1000 + row * 7919 % 8999, 1 + row % 12, 1 + row % 28)
    units = row * 31 % 99991 - 50000
    printf "%s,p%03d,%d,2\n", date, group, units > "de.csv"
    is_first = !orders[group]++
    if (is_first || date < first[group]) first[group] = date
    if (is_first || date > last[group]) last[group] = date
    if (is_first || units > most[group]) most[group] = units
  }
  for (group = 0; group < 997; group++) {
    printf "p%03d %d %d %s %s %d\n", group, 2 * orders[group], orders[group], first[group], last[group], most[group]
  }
}' > expected

"$PROGRAM" . > out
sed -n 3,999p out | tr -d , | tr -s ' ' | diff expected -
