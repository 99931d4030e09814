#!/bin/sh
# A group's report for a year takes seconds, by months or by days, and so does a very lossy run.
set -eu
. "$(dirname "$0")/group-helpers"

# Quarterly files, on 61 nodes.
write_plan -v subsidiaries=30 -v files=4 -v rows=3
check_run '{}' '57,840   240' '3918066855 34405'

# Monthly files, which make 1,111 steps on 61 nodes.
write_plan -v subsidiaries=30 -v files=12 -v rows=100
check_run '{}' '286,020,000  35,640' '1866202077 90616'

# Daily files, which make 3,289 steps on 7 nodes.
write_plan -v subsidiaries=3 -v files=365 -v rows=10 -v restricted=1 -v approved=1
check_run '{}' '7,911,375  9,855' '2430163577 274764'

# A short plan that may run anywhere, with large totals to send while half of the messages are lost.
write_plan -v subsidiaries=30 -v files=1 -v rows=10000 -v open=1 -v in_yen=1 -v units=10000
check_run '{"loss_percent": 50, "max_delay": 3}' '149,850,000  299,700' '1732300825 65533'
