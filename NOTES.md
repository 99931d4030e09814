# Notes

## Open questions about the spec
- **Does an approval cover the fields that a total is grouped by?** I took it that it doesn't, since
  a group's key is the restricted field itself. Such an approval is refused.
- **May an approved total have a group of one row?** It may, though that shows the row's amount.
  Whoever approves the total has to judge that.
- **What counts as a derivative?** Any value worked out from a restricted field, and also which rows
  (and how many) passed a filter or a join on one. A source table's size and its field names are
  known everywhere, and so is whether and when a step finished.

## Rules that must always hold
1. A restricted field never leaves its permitted countries, even in a checkpoint or a retry.
2. Nor does anything derived from it, except an approved total, and that goes only to the countries
   that its approval names.
3. A step runs only where its inputs are permitted. With no such node alive, it waits and names the
   restriction.
4. A finished total includes each source row exactly once, whatever was lost, repeated or moved.
5. The trail leaves out no field that was sent over a border.
6. If permitted nodes stay up and can reach each other, the report is finished.
