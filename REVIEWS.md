# Reviews

## 2027-01-07, at 41da9d9: no bug found

### What was tried
- **Random plans.** 8,000 plans with every kind of step were compared with a new, separate model. Each
  ran with no faults, and then with outages, cuts, repeats and up to 70% loss. The reports matched, and
  no trail showed a field in a barred country. 12,000 more had outages and cuts that never end. Each
  gave its usual report if the nodes and links that were left could carry it.
- **Files.** Byte-order marks, line ends, bad quotes, short and long rows, Japanese text, Shift JIS,
  control characters, the largest numbers, misspelled and repeated JSON names, links, a piped faults
  file and a full disk.
- **Lowest and highest values.** Ties, blanks, no rows, each refusal, and values picked from keys, sums,
  counts, and restricted, matched and looked-up fields.
- **Size.** Each of these took under 3 s: a million rows (as the report, as a million groups, and sent
  one at a time with 20% loss), 16,000 columns, 1,000 steps, a formula nested 50,000 deep, and 61 nodes
  with faults.

### For the owner to decide
Each of these was seen and could hurt a user, but breaks no rule in README.md or NOTES.md. Those
describe most of them, and some were settled before totals had lowest and highest values.

**Details that get abroad,** with exit code 0. Each restriction here permits only DE, and the report
goes to JP.
1. **The order of two joins decides whether restricted ids leave.** `t.customer` and `u.id` are open, and
   `v.vip` is restricted. Join `t` to `u` on `customer` = `id` and bring `id`. Join that to `v` on
   `customer` = `vip`, dropping unmatched rows, and approve a total by `id`. Tokyo gets the very values
   of `vip`. With the joins swapped, the plan is refused. It's the known limit on copies, but this plan
   has no formula and doesn't look as if it copies anything.
2. **`lowest` and `highest` are a new way out for stand-ins.** Look up an open `name` by a restricted
   `customer`, and approve a total by `product` with the lowest and highest `name`. Tokyo gets up to two
   buyers of each product by name, though nothing is grouped by name.
3. **A formula frees a restricted highest value.** With `"highest": {"price": "dearest"}`, calculate
   `dearest * orders / orders`, and sum that by `product` in an approved total. Tokyo gets single rows'
   prices.
4. **A group of one row is that row.** An approved sum of a restricted `price`, by an open `customer`
   with one order each, gives Tokyo every price.

**Figures that mislead,** with exit code 0.

5. **A looked-up number can be counted many times.** Join each order to its product's sum, `all`, and
   sum `all * price / price`. Four orders that come to 123 give 246.
6. **One file can be counted twice.** If `u.csv` is a link to `t.csv`, whose one row has 5, a total of
   both tables gives 10.
7. **A blank line in a table of one column isn't a row.** For the lines `k`, `a`, a blank and `b`, the
   count is 2 and the lowest is `a`, so a missing value goes unseen.
8. **A file that's cut inside its last cell is accepted.** Rows of `1000` and `2000`, cut to `20` with no
   line end, come to 1,020. CSV allows a last line with no end.

**No report.**

9. **The highest of a restricted field doesn't travel with its approved total,** though the ticket says
   that these values do. The report waits, with exit code 1. This is the open question in NOTES.md.
10. **A lowest or highest value that the report never uses can stop it.** A group total that takes the
    highest of the German and Indonesian `dearest` waits forever, even if the report has only the sum.
    Its message says both "restriction r permits only DE, JP (t.price)" and "restriction r permits only
    DE (t.price)", and doesn't name `dearest`. And one subsidiary with no rows ends the whole run with
    2, if its total has an unused `highest` and no `by`.
11. **A very lossy run is given up with every node alive.** With two nodes and the default patience,
    that was none of 20 seeds at 80% loss, 4 at 90% and 18 at 95%.

**Traffic.**

12. **A lookup that's used twice can lead to more traffic than is needed.** Frankfurt has 1,000 orders
    (`buyer`, `seller`, `yen`), and Tokyo has 1,000 firms (`id`, `region`). Look up both parties' regions
    and sum by them. With no restriction, 3,000 cells cross the border. With `yen` kept in DE and the
    total approved, the same report takes 2,006.
