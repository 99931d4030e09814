# Reviews

## 2027-01-07, at 41da9d9: no bug found

### What was tried
- **Random plans.** 8,000 plans with every kind of step were compared with a new, separate model. Each
  ran with no faults, and then with outages, cuts, repeats and up to 70% loss. The reports matched, and
  no trail showed a field in a barred country. 12,000 more had outages and cuts that never end. Each
  gave its usual report if the nodes and links that were left could carry it.
- **Files.** Byte-order marks, line ends, bad quotes, short and long rows, Japanese text, Shift JIS,
  control characters, the largest numbers, misspelled and repeated JSON names, links, a piped faults
  file and a full disk.
- **Lowest and highest values.** Ties, blanks, no rows, each refusal, and values picked from keys, sums,
  counts, and restricted, matched and looked-up fields.
- **Size.** Each of these took under 3 s: a million rows (as the report, as a million groups, and sent
  one at a time with 20% loss), 16,000 columns, 1,000 steps, a formula nested 50,000 deep, and 61 nodes
  with faults.

### For the owner to decide
Each of these was seen and could hurt a user, but breaks no rule in README.md or NOTES.md. Those
describe most of them, and some were settled before totals had lowest and highest values.

**Details that get abroad,** with exit code 0. Each restriction here permits only DE, and the report
goes to JP.
1. **The order of two joins decides whether restricted ids leave.** `t.customer` and `u.id` are open, and
   `v.vip` is restricted. Join `t` to `u` on `customer` = `id` and bring `id`. Join that to `v` on
   `customer` = `vip`, dropping unmatched rows, and approve a total by `id`. Tokyo gets the very values
   of `vip`. With the joins swapped, the plan is refused. It's the known limit on copies, but this plan
   has no formula and doesn't look as if it copies anything.
2. **`lowest` and `highest` are a new way out for stand-ins.** Look up an open `name` by a restricted
   `customer`, and approve a total by `product` with the lowest and highest `name`. Tokyo gets up to two
   buyers of each product by name, though nothing is grouped by name.
3. **A formula frees a restricted highest value.** With `"highest": {"price": "dearest"}`, calculate
   `dearest * orders / orders`, and sum that by `product` in an approved total. Tokyo gets single rows'
   prices.
4. **A group of one row is that row.** An approved sum of a restricted `price`, by an open `customer`
   with one order each, gives Tokyo every price.

**Figures that mislead,** with exit code 0.

5. **A looked-up number can be counted many times.** Join each order to its product's sum, `all`, and
   sum `all * price / price`. Four orders that come to 123 give 246.
6. **One file can be counted twice.** If `u.csv` is a link to `t.csv`, whose one row has 5, a total of
   both tables gives 10.
7. **A blank line in a table of one column isn't a row.** For the lines `k`, `a`, a blank and `b`, the
   count is 2 and the lowest is `a`, so a missing value goes unseen.
8. **A file that's cut inside its last cell is accepted.** Rows of `1000` and `2000`, cut to `20` with no
   line end, come to 1,020. CSV allows a last line with no end.

**No report.**

9. **The highest of a restricted field doesn't travel with its approved total,** though the ticket says
   that these values do. The report waits, with exit code 1. This is the open question in NOTES.md.
10. **A lowest or highest value that the report never uses can stop it.** A group total that takes the
    highest of the German and Indonesian `dearest` waits forever, even if the report has only the sum.
    Its message says both "restriction r permits only DE, JP (t.price)" and "restriction r permits only
    DE (t.price)", and doesn't name `dearest`. And one subsidiary with no rows ends the whole run with
    2, if its total has an unused `highest` and no `by`.
11. **A very lossy run is given up with every node alive.** With two nodes and the default patience,
    that was none of 20 seeds at 80% loss, 4 at 90% and 18 at 95%.

**Traffic.**

12. **A lookup that's used twice can lead to more traffic than is needed.** Frankfurt has 1,000 orders
    (`buyer`, `seller`, `yen`), and Tokyo has 1,000 firms (`id`, `region`). Look up both parties' regions
    and sum by them. With no restriction, 3,000 cells cross the border. With `yen` kept in DE and the
    total approved, the same report takes 2,006.

## 2027-01-07, at 15b1efe: one bug, a slow run

This review looked where the one above didn't: at sizes and faults that meet, and at nodes that keep
going down and coming back. It found no wrong figure, and no field in a barred country.

### Bug: a year's report for 30 subsidiaries takes minutes, on 36,000 rows and with no faults
**Input.** Each of 30 subsidiaries has two nodes, and twelve monthly files of 100 rows. Only `customer`
is restricted. Each file is filtered, joined to Tokyo's rates and turned into yen, and then each
subsidiary is totaled, and then the group. That's 61 nodes and 1,111 steps. Run this in an empty
folder, and give that folder to tmp/main:

```python
import json
nodes, rules, steps = {"tokyo": "JP"}, [], []
tables = [{"name": "rates", "at": ["tokyo"], "numbers": ["rate"]}]
open("rates.csv", "w").write("currency,rate\nEUR,160.5\n")
rows = "".join(f"c{r},u{r % 20},EUR,{r}\n" for r in range(100))
for s in range(30):
    country = nodes[f"a{s}"] = nodes[f"b{s}"] = chr(65 + s // 26) + chr(65 + s % 26)
    months = [f"t{s}_{m}" for m in range(12)]
    rules.append({"name": f"r{s}", "fields": {t: ["customer"] for t in months}, "countries": [country]})
    for t in months:
        open(t + ".csv", "w").write("customer,unit,currency,amount\n" + rows)
        tables.append({"name": t, "at": [f"a{s}"], "numbers": ["amount"]})
        steps += [
            {"name": "f" + t, "do": "filter", "from": t, "field": "amount", "is": ">", "value": "0"},
            {"name": "j" + t, "do": "join", "from": "f" + t, "lookup": "rates",
             "on": {"currency": "currency"}, "bring": ["rate"]},
            {"name": "c" + t, "do": "calculate", "from": "j" + t,
             "add": [{"name": "yen", "formula": "amount * rate", "places": 0}]}]
    steps.append({"name": f"s{s}", "do": "total", "from": ["c" + t for t in months],
                  "by": ["unit"], "sum": ["yen"], "count": "rows"})
steps.append({"name": "all", "do": "total", "from": [f"s{s}" for s in range(30)], "sum": ["yen", "rows"]})
json.dump({"nodes": nodes, "tables": tables, "restrictions": rules, "steps": steps,
           "report": {"from": "all", "at": "tokyo"}}, open("plan.json", "w"))
```

**The right answer** is 286,020,000 yen from 35,640 rows, within seconds. The run has only 45 ticks, and
sends only 1,222 cells. README.md says that 61 nodes take about half a second, and a million rows about
a second. It warns that time grows with nodes, but says nothing of steps or of open fields.

**The program** gave those figures after 156 to 179 s in three runs, and printed nothing until then.
With one row in each file, it took about as long.

| Change to that input | Time |
|-|-|
| 1, 4 or 6 files for each subsidiary | 4 s, 26 s or 48 s |
| 10 or 20 subsidiaries | 3 s or 38 s |
| `amount` is restricted too, and each subsidiary's total is approved | 8 s |
| The same, for 3 subsidiaries with 365 daily files of 10 rows, on just 7 nodes | 126 s |

Loss can make a short plan as slow. Take the same 61 nodes, no restrictions, and one table of 10,000 rows
for each subsidiary, which is filtered and then totaled into about as many groups. That took 2 s with no
faults. With `max_delay` 3, it took 13 s at 30% loss and 138 s at 50%.

### What else was tried
- **Nodes and links that come and go.** 6,000 runs of the three examples had up to 150 short outages and
  cuts, delays of up to 100 ticks, up to 40% loss and 100% repeats, and chunks of 1 to 2^32 rows.
  Half had a checkpoint on every step, and spare nodes. Each gave its usual report, and each crossing on
  its trail was permitted or approved.
- **Faults.** Frankfurt lost for good at each tick around its checkpoint, slow links that lose nothing,
  traffic at up to 70% loss, and one seed twenty times, which always printed the same.
- **Odd but allowed plans.** A total with no fields, a join with no pairs, a report that's just a table,
  odd table names, options that belong to another kind of step, and two dozen spellings each of numbers
  and formulas.
- **Width.** 2,000 restricted columns with loss, and a formula that adds 365 fields on 20,000 rows. Each
  took under 2 s.

### For the owner to decide
Each of these was seen and could hurt a user, but I don't count it as a bug. The numbers go on from above.

13. **Dates without leading zeros give a wrong first or last date,** with exit code 0. Text compares by
    bytes, as documented. Of `2026/12/1`, `2026/12/9` and `2026/12/31`, the highest is `2026/12/9`, so a
    whole month looks short. A filter for `<=` `2026/9/30` keeps `2026/10/1` and drops `2026/9/4`.
    Japanese spreadsheets often write dates this way.
14. **A German or Indonesian thousands point is read as a decimal point.** `1.000` and `2.500` come to
    3.5, with exit code 0. `1,000` is refused.
15. **A blank key matches a blank key.** An order of 50 with no product is counted under the division of
    a lookup row with no id, and isn't reported as unmatched.
16. **Two empty rows at the end of a lookup end the run with 2.** Two lines of just `,` are one key
    twice, even if no row matches them. NOTES.md says both that a key twice ends the run, and that
    rows that nothing matches are ignored. The message names neither the key nor the line.
17. **A restriction with `"fields": {}` is accepted, and protects nothing.** An empty list of one table's
    fields is refused.
18. **Different groups can print alike.** Keys that differ only by a trailing space, or by a tab in place
    of a line break, get separate rows that look the same.
19. **A run that's stopped by cuts doesn't name the restriction that rules out a detour.** In the trading
    house, cut Tokyo from both German nodes. The message is only "de_total isn't getting through from
    frankfurt to tokyo", though every node is up and the total just isn't approved for Singapore.
