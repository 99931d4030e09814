#!/bin/sh
# Runs a group of many subsidiaries, each with two nodes, and then one subsidiary with a huge table.
# The network is lossy, and the first subsidiary's total has to leave by its second node.
set -eu

# Writes a plan for $1 subsidiaries with $2 rows each, and prints the report that it should give.
generate() {
  awk -v count="$1" -v rows="$2" 'BEGIN {
    nodes = "\"tokyo\": \"JP\""
    for (s = 0; s < count; s++) {
      country = sprintf("%c%c", 65 + int(s / 26), 65 + s % 26)
      comma = s ? "," : ""
      nodes = nodes sprintf(",\"a%d\": \"%s\", \"b%d\": \"%s\"", s, country, s, country)
      tables = tables comma sprintf("{\"name\": \"t%d\", \"at\": [\"a%d\"], \"numbers\": [\"yen\"]}", s, s)
      rules = rules comma sprintf("{\"name\": \"r%d\", \"fields\": {\"t%d\": [\"customer\", \"yen\"]}, \"countries\": [\"%s\"]}", s, s, country)
      steps = steps sprintf("{\"name\": \"f%d\", \"do\": \"filter\", \"from\": \"t%d\", \"field\": \"yen\", \"is\": \">\", \"value\": \"0\"},", s, s)
      steps = steps sprintf("{\"name\": \"s%d\", \"do\": \"total\", \"from\": [\"f%d\"], \"by\": [\"unit\"], \"sum\": [\"yen\"], \"count\": \"rows\"},", s, s)
      approvals = approvals comma sprintf("{\"total\": \"s%d\", \"restriction\": \"r%d\", \"to\": [\"JP\"]}", s, s)
      totals = totals comma "\"s" s "\""

      file = "t" s ".csv"
      print "customer,unit,yen" > file
      for (r = 0; r < rows; r++) {
        print "c" r ",u" r % 997 "," r % 1000 > file
        if (r % 1000) { yen += r % 1000; kept++ }
      }
      close(file)
    }
    steps = steps "{\"name\": \"all\", \"do\": \"total\", \"from\": [" totals "], \"sum\": [\"yen\", \"rows\"]}"
    print "{\"nodes\": {" nodes "}, \"tables\": [" tables "], \"restrictions\": [" rules "], \"steps\": [" steps "]," > "plan.json"
    print "\"approvals\": [" approvals "], \"report\": {\"from\": \"all\", \"at\": \"tokyo\"}}" > "plan.json"
    printf "%.0f %.0f\n", yen, kept
  }'
}

check() {
  generate "$1" "$2" > expected
  "$PROGRAM" . --faults faults.json > out
  sed -n 3p out | tr -d , | awk '{ print $1, $2 }' | diff expected -
  grep -q ' b0 (AA)  *tokyo (JP) ' out
}

echo '{"loss_percent": 10, "repeat_percent": 10, "max_delay": 3, "cuts": [{"between": ["a0", "tokyo"]}]}' > faults.json
check 30 10000
check 1 1000000
