# Notes

## Rules that must always hold
1. A restricted field never leaves its permitted countries, even in a checkpoint or a retry.
2. Nor does anything derived from it, except an approved total's figures, and those go only to the
   countries that the approval names. A derivative is a renamed field, any value that's calculated or
   picked from the field, and also which rows (and how many) passed a filter or a join on it.
3. No approval lets a restricted field leave its countries as a group's key. The same goes for a field
   that a join matched with it, whichever side of the join it came from.
4. Heartbeats and requests tell a country nothing about rows that it may not have, beyond whether and
   when a step or a transfer finished.
5. The trail leaves out no field that was sent over a border, even in a chunk that was lost.
6. A step runs only where its inputs are permitted. With no such node alive, it waits and names the
   restriction.
7. If permitted nodes stay up and can reach each other, the report is finished.
8. A finished total includes each source row exactly once, whatever was lost, repeated or moved.
9. Some row of the group has each lowest or highest value, and none has one beyond it. Asking for such
   values changes no group, sum or count.
10. Each calculated number is its formula's exact value, rounded once.
11. Calculating never adds, loses or reorders rows, or lets a looked-up number be summed on its own.
12. Every accepted restriction covers a field, and every accepted total has one.
13. Adding empty rows to a table of two or more columns changes no report or trail, and no row that
    holds a value is skipped.

## Other rules

### Borders and waits
- Tables' sizes and field names are known everywhere.
- The output's reader has all of the tables. The trail and the log belong to no country, and their
  counts of cells and retries depend on restricted rows.
- A table can't be at a node where any of its fields is restricted. Copies of it are identical.
- The lowest or highest of some sums keeps what an earlier total's approval gave those sums, and gains
  nothing from its own total's. An approval does cover which rows an open field's value was picked from.
- A plan whose restrictions leave a step or the report no host at all isn't refused. It waits.
- If a source field keeps nodes out in several ways under one restriction, with different approvals, a
  wait lists it in its first place, with just the countries that all of those permit. So does the log.

### Tables and steps
- A blank line is skipped, even in a table of one column. There, `""` is a row with an empty value.
- A column whose header is blank is named by its place, as in `column 3`.
- Numbers are exact, with up to 4 places and 14 whole digits or a little more. A blank isn't a number.
  A sum that doesn't fit ends the run with 2.
- Text is compared byte by byte.
- Every table and step has to be used by the report, and `report` can't be the name of one.
- A field in `bring`, `sum`, `lowest`, `highest`, `rename` or a formula that no later step uses still
  travels to its step, and can make it wait. A formula, or a lowest or highest value, that no later step
  uses is still worked out, and can end the run.
- A lookup's rows that nothing matches are ignored.
- A total is refused if two of its inputs come from the same table, even through filters that can't
  overlap.
- A total's rows are sorted by their keys. With no `by` it has one row even if it has no input rows,
  unless it asks for a lowest or highest value.
- A formula's numbers have the limits of a table's, and no exponent. `.5` and `5.` are numbers. There's
  no limit on a formula's length or nesting, or on the size of a value along the way.
- A name in square brackets is taken as it is, spaces and all, up to the first `]`. A field with `]` in
  its name has to be renamed before a formula can use it.
- A new field's name is blank if it's empty or only white space. A fixed `text` may be blank, a field
  may be renamed to its own name, and an added field may take a name that a rename has freed.

### Placement and faults
- Placement first avoids failing links, then reduces the cells that cross borders, and then all
  cells. It goes by guesses from the tables' sizes, never by a result's real size. A calculation is
  guessed to have as many rows as its input.
- A link is failing once eight heartbeats in a row from its other end have come only by way of other
  nodes, and until a message gets through. If some node may not know a result's size, its chunks after
  the first don't count for that, and nor do requests for just those, even if that changes a very
  lossy run's ticks and routes. A transfer that's lost at random is just asked for again.
- Data may be relayed around a failing link, but only through nodes that may hold it.
- A node that goes down forgets all but its tables and checkpoints. A checkpoint isn't waited for,
  so an outage can come before the copy is made.
- A run is given up after `--patience` heartbeats (500 by default) with no progress, counted from the
  end of the last outage or cut that has an end. Every tick up to then is simulated, so leave out
  `until` for "never". If nearly all messages are lost, a run may be given up that more patience would
  finish.
- A run that's given up is described as the report's node sees it, or the first live node if that
  one is down. So "no answer" means down or cut off, or that six heartbeats in a row were lost.
