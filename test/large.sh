#!/bin/sh
# Runs a group of many subsidiaries, each with two nodes, and then one subsidiary with a huge table.
# The network is lossy, and the first subsidiary's total has to leave by its second node.
set -eu
. "$(dirname "$0")/group-helpers"

# Runs $1 subsidiaries with $2 rows each, and compares the report with a sum of their files.
check() {
  rm -f t*.csv
  write_plan -v subsidiaries="$1" -v files=1 -v rows="$2" -v units=997 \
    -v in_yen=1 -v restricted=1 -v approved=1
  awk -F, 'FNR > 1 && $4 > 0 { yen += $4; kept++ } END { printf "%.0f %.0f\n", yen, kept }' \
    t*.csv > expected
  "$PROGRAM" . --faults faults.json > out
  sed -n 3p out | tr -d , | awk '{ print $1, $2 }' | diff expected -
  grep -q ' b0 (AA)  *tokyo (JP) ' out
}

echo '{"loss_percent": 10, "repeat_percent": 10, "max_delay": 3, "cuts": [{"between": ["a0", "tokyo"]}]}' > faults.json
check 30 10000
check 1 1000000
