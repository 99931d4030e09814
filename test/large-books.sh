#!/bin/sh
# Turns a million rows of euros into yen, with the plan of the example own-books.
set -eu

cp "$(dirname "$0")"/../examples/own-books/* .

# Works in whole cents and tenths of a yen, which awk holds exactly.
awk 'BEGIN {
  print "Monat,Artikel,Menge,Preis netto" > "de.csv"
  for (row = 0; row < 1000000; row++) {
    units = row % 7 - 1
    cents = row % 99991
    printf "2026-11,lng,%d,%d.%02d\n", units, int(cents / 100), cents % 100 > "de.csv"
    exact = units * cents * 1645
    yen += exact < 0 ? -int((500 - exact) / 1000) : int((exact + 500) / 1000)
  }
  printf "Germany lng %.0f %d\n", yen, row
}' > expected

"$PROGRAM" . > out
sed -n 3p out | tr -d , | awk '{ print $1, $2, $3, $4 }' | diff expected -
