#!/bin/sh
# Runs the example trading-house under each of its faults files.
set -eu

example=$(dirname "$0")/../examples/trading-house

# Works out each division's yen and orders straight from the tables.
awk -F, '
  FILENAME ~ /products/ { division[$1] = $2; next }
  $4 == "booked" && $2 != "C4" { yen[division[$3]] += $5; orders[division[$3]]++ }
  END { for (name in yen) printf "%s %.0f %d\n", name, yen[name], orders[name] }
' "$example/products.csv" "$example/de_orders.csv" "$example/id_orders.csv" | sort > expected

check_report() { sed -n '3,5p' out | tr -d , | tr -s ' ' | diff expected -; }

"$PROGRAM" "$example" > out
check_report

"$PROGRAM" "$example" --faults "$example/storm.json" --log > out
check_report
grep -q 'hamburg  *runs de_total' out
grep -q 'singapore (SG)  *id_total (checkpoint)' out

code=0
"$PROGRAM" "$example" --faults "$example/germany-down.json" > out || code=$?
[ "$code" = 1 ]
grep -q 'de_booked waits: restriction de-pricing permits only DE' out
