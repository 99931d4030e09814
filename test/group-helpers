# For the scripts that run a plan for a group of subsidiaries.

# Writes a plan for some subsidiaries, each with two nodes and some files. Each file is filtered,
# joined to Tokyo's rates and turned into yen, and then each subsidiary is totaled, and then the group.
# It takes awk's options. `subsidiaries`, `files` and `rows` have to be set, and these may be:
#   countries     how many the subsidiaries share, if they don't each have their own
#   restricted    the amounts are restricted, as well as the customers
#   approved      each subsidiary's total is approved for Japan
#   checkpoints   every step has one
#   open          nothing is restricted
#   in_yen        the amounts are in yen already, so each file is only filtered
#   units         how many groups a subsidiary's total has at most, if not 20
write_plan() {
  awk "$@" '
    function quoted(text) { return "\"" text "\"" }
    function extended(list, item) { return list == "" ? item : list "," item }
    function add_step(name, kind, members) {
      steps = extended(steps, "{\"name\": " quoted(name) ", \"do\": " quoted(kind) ", " members \
        (checkpoints ? ", \"checkpoint\": true}" : "}"))
      return quoted(name)
    }

    # Returns the name of its last step.
    function add_file(table, node,    file, r, last) {
      file = table ".csv"
      print "customer,unit,currency," amount > file
      for (r = 0; r < rows; r++) print "c" r ",u" r % units ",EUR," r % 1000 > file
      close(file)

      tables = extended(tables, sprintf("{\"name\": \"%s\", \"at\": [\"%s\"], \"numbers\": [\"%s\"]}", table, node, amount))
      last = add_step("f" table, "filter", sprintf("\"from\": \"%s\", \"field\": \"%s\", \"is\": \">\", \"value\": \"0\"", table, amount))
      if (in_yen) return last
      last = add_step("j" table, "join", "\"from\": " last ", \"lookup\": \"rates\", \"on\": {\"currency\": \"currency\"}, \"bring\": [\"rate\"]")
      return add_step("c" table, "calculate", "\"from\": " last ", \"add\": [{\"name\": \"yen\", \"formula\": \"amount * rate\", \"places\": 0}]")
    }

    function add_subsidiary(s,    c, country, f, ends, fields) {
      c = countries ? s % countries : s
      country = quoted(sprintf("%c%c", 65 + int(c / 26), 65 + c % 26))
      nodes = nodes sprintf(", \"a%d\": %s, \"b%d\": %s", s, country, s, country)
      for (f = 0; f < files; f++) {
        ends = extended(ends, add_file("t" s "_" f, "a" s))
        fields = extended(fields, quoted("t" s "_" f) ": [\"customer\"" (restricted ? ", " quoted(amount) "]" : "]"))
      }

      totals = extended(totals, add_step("s" s, "total", "\"from\": [" ends "], \"by\": [\"unit\"], \"sum\": [\"yen\"], \"count\": \"rows\""))
      if (!open) rules = extended(rules, "{\"name\": \"r" s "\", \"fields\": {" fields "}, \"countries\": [" country "]}")
      if (approved) approvals = extended(approvals, sprintf("{\"total\": \"s%d\", \"restriction\": \"r%d\", \"to\": [\"JP\"]}", s, s))
    }

    BEGIN {
      if (!units) units = 20
      amount = in_yen ? "yen" : "amount"
      print "currency,rate\nEUR,160.5" > "rates.csv"
      if (!in_yen) tables = "{\"name\": \"rates\", \"at\": [\"tokyo\"], \"numbers\": [\"rate\"]}"
      for (s = 0; s < subsidiaries; s++) add_subsidiary(s)
      add_step("all", "total", "\"from\": [" totals "], \"sum\": [\"yen\", \"rows\"]")
      print "{\"nodes\": {\"tokyo\": \"JP\"" nodes "}, \"tables\": [" tables "], \"restrictions\": [" rules "],"
      print "\"steps\": [" steps "], \"approvals\": [" approvals "], \"report\": {\"from\": \"all\", \"at\": \"tokyo\"}}"
    }' > plan.json
}

# Runs the plan under the faults in $1, with 30 s of CPU time, which leaves room for a slow machine.
# It has to print the text $2, and $3 has to be the checksum of all its output and its exit code. That
# fixes each host, tick and crossing.
#
# The checksums weren't worked out from the spec. Each is the `cksum` of what the program printed at
# commit 98860b2, just before placement was made faster, when it still tried every link.
#
# To find what changed when one fails, build the last commit that passed. Then run the script in an
# empty folder, with full paths in PROGRAM for the new build and OLD_PROGRAM for the old one. It shows
# how their outputs differ, and leaves the plan there. If the change is meant, put in the new checksum.
check_run() {
  echo "$1" > faults.json
  run_logged "$PROGRAM" > out
  [ "$code" -lt 128 ] || { echo "the run that should print '$2' ran out of time"; exit 1; }
  if grep -qF -- "$2" out && [ "$(cksum < out)" = "$3" ]; then return; fi

  echo "expected '$2' and $3, but got $(cksum < out): $(head -3 out | cut -c-200)"
  if [ -n "${OLD_PROGRAM:-}" ]; then
    run_logged "$OLD_PROGRAM" | diff - out
  else
    echo "test/group-helpers says how to find what changed"
  fi
  exit 1
}

# Prints the output and the exit code of the program $1, and sets `code`.
run_logged() {
  code=0
  (ulimit -t 30; exec "$1" . --faults faults.json --log) || code=$?
  echo "exit code $code"
}
