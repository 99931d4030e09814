# Notes

## Open questions about the spec
None.

## Rules that must always hold
1. A restricted field never leaves its permitted countries, even in a checkpoint or a retry.
2. Nor does anything derived from it, except an approved total, and that goes only to the countries
   that its approval names.
3. A step runs only where its inputs are permitted. With no such node alive, it waits and names the
   restriction.
4. A finished total includes each source row exactly once, whatever was lost, repeated or moved.
5. The trail leaves out no field that was sent over a border.
6. If permitted nodes stay up and can reach each other, the report is finished.
7. No approval lets a field that a join matched with a restricted one leave that restriction's
   countries as a group's key, whichever side of the join it came from.
8. Heartbeats and requests tell a country nothing about rows that it may not have, beyond whether and
   when a step or a transfer finished.
9. A renamed or calculated field never reaches a country that a field it came from may not, except in
   an approved total's figures.
10. Each calculated number is its formula's exact value, rounded once.
11. Calculating never adds, loses or reorders rows, or lets a looked-up number be summed on its own.
12. Some row of the group has each lowest or highest value, and none has one beyond it.
13. Asking for lowest or highest values changes no group, sum or count.
14. Every accepted restriction covers a field, and every accepted total has one.
15. Adding empty rows to a table of two or more columns changes no report or trail, and no row that
    holds a value is skipped.

## Other rules
- A derivative is any value that's worked out from a restricted field, and also which rows (and how
  many) passed a filter or a join on one.
- An approval never covers a restricted field that the total is grouped by. One that would take such
  a field to a barred country is refused.
- A lowest or highest value isn't one of the figures that an approval covers, even if its field is a
  sum. It keeps what an earlier total's approval gave that sum. An approval does cover which rows an
  open field's value was picked from. A plan that needs a restricted one abroad isn't refused. It waits.
- An approved total may have a group of one row.
- A stand-in that no join matched with a restricted field, such as an open field that's looked up or a
  copy that was made before the join, is restricted only if the plan restricts it.
- Tables' sizes and field names are known everywhere, and so is whether and when a step or a transfer
  finished.
- The output's reader has all of the tables. The trail and the log belong to no country, and their
  counts of cells and retries depend on restricted rows.
- A blank line is skipped, even in a table of one column. There, `""` is a row with an empty value.
- A field in `bring`, `sum`, `lowest`, `highest`, `rename` or a formula that no later step uses still
  travels to its step, and can make it wait. A formula, or a lowest or highest value, that no later step
  uses is still worked out, and can end the run.
- A table can't be at a node where any of its fields is restricted. Copies of it are identical.
- A column whose header is blank is named by its place, as in `column 3`.
- A plan whose restrictions leave a step or the report no host at all isn't refused. It waits.
- A wait lists a source field once under each restriction, in the log too. If the field keeps nodes out
  in several ways, with different approvals, the wait gives just the countries that all of those permit.
- A total is refused if two of its inputs come from the same table, even through filters that can't
  overlap, or if it sums a field that a join brought in, that was a group's key, or that's a lowest or
  highest value.
- A key that's twice in a lookup ends the run with 2, even if nothing matches it. Otherwise, a lookup's
  rows that nothing matches are ignored.
- A sum that doesn't fit ends the run with 2.
- Every table and step has to be used by the report, and `report` can't be the name of one.
- Numbers are exact, with up to 4 places and 14 whole digits or a little more. A blank isn't a number.
- A formula's numbers have those limits too, and no exponent. `.5` and `5.` are numbers. There's no
  limit on a formula's length or nesting, or on the size of a value along the way.
- A name in square brackets is taken as it is, spaces and all, up to the first `]`. A field with `]` in
  its name has to be renamed before a formula can use it.
- A new field's name is blank if it's empty or only white space. A fixed `text` may be blank, a field
  may be renamed to its own name, and an added field may take a name that a rename has freed.
- Text is compared byte by byte. A total's rows are sorted by their keys, and with no `by` it has
  one row even if it has no input rows, unless it asks for a lowest or highest value. Then it fails.
- Placement first avoids failing links, then reduces the cells that cross borders, and then all
  cells. It goes by guesses from the tables' sizes, never by a result's real size. A calculation is
  guessed to have as many rows as its input.
- A link is failing once eight heartbeats in a row from its other end have come only by way of other
  nodes, and until a message gets through. If some node may not know a result's size, its chunks after
  the first don't count for that, and nor do requests for just those, even if that changes a very
  lossy run's ticks and routes. A transfer that's lost at random is just asked for again.
- Data may be relayed around a failing link, but only through nodes that may hold it.
- A node that goes down forgets all but its tables and checkpoints. A checkpoint isn't waited for,
  so an outage can come before the copy is made.
- A chunk that was lost still counts as having crossed the border.
- A run is given up after `--patience` heartbeats (500 by default) with no progress, counted from the
  end of the last outage or cut that has an end. Every tick up to then is simulated, so leave out
  `until` for "never". If nearly all messages are lost, a run may be given up that more patience would
  finish.
- A run that's given up is described as the report's node sees it, or the first live node if that
  one is down. So "no answer" means down or cut off, or that six heartbeats in a row were lost.
