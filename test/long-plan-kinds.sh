#!/bin/sh
# A long plan stays quick whichever part of placement it keeps busy.
set -eu
. "$(dirname "$0")/group-helpers"

# The subsidiaries share two countries, so each node has many links at home.
write_plan -v subsidiaries=30 -v files=6 -v rows=3 -v countries=2
check_run '{}' '86,760   360' '1221929980 47035'

# Every step has a checkpoint, so each result needs a second node.
write_plan -v subsidiaries=30 -v files=6 -v rows=3 -v checkpoints=1
check_run '{}' '86,760   360' '3830547200 48087'

# Loss, an outage and a cut keep changing which nodes and links can be used.
write_plan -v subsidiaries=30 -v files=3 -v rows=3
check_run '{"loss_percent": 30, "outages": [{"node": "a1", "from": 5, "until": 30}],
  "cuts": [{"between": ["a0", "tokyo"]}]}' '43,380   180' '2447209089 30741'

# No subsidiary's total is approved, so the group's has no host and waits.
write_plan -v subsidiaries=3 -v files=250 -v rows=3 -v restricted=1
check_run '{}' 'all waits: restriction r0 permits only AA' '3638560029 220589'

# One subsidiary's nodes are down for good, so its hundreds of steps all wait.
write_plan -v subsidiaries=3 -v files=250 -v rows=3 -v restricted=1 -v approved=1
check_run '{"outages": [{"node": "a0"}, {"node": "b0"}]}' 'no answer from a0, b0' '858704803 282137'
