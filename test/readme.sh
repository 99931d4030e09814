#!/bin/sh
# README.md shows the example first-report in full: each of its files, and all that it prints.
set -eu

top=$(dirname "$0")/..
example=$top/examples/first-report

"$PROGRAM" "$example" > report
code=0
"$PROGRAM" "$example" --faults "$example/frankfurt-down.json" > waits || code=$?
[ "$code" = 1 ]

for file in "$example"/* report waits; do
  case $(cat "$top/README.md") in
    *"$(sed 's/^./    &/' "$file")"*) ;;
    *) echo "README.md doesn't show this:"; cat "$file"; exit 1 ;;
  esac
done
