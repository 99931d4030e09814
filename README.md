# borders

This program builds a group's report from its subsidiaries' tables, when some of their fields may not
leave certain countries. It keeps those fields, and anything derived from them, within their permitted
countries, except for the totals that you approve for export.

You give it the tables, the restrictions and a plan of filters, joins, calculations and totals. It runs
the plan on simulated *nodes*, each of which stands for an office in one country. The nodes place the
steps to reduce traffic, and move them after outages and lost transfers. The program then prints the
report, where each step ran, and a *trail* of which fields crossed which border.

It's [proved](#whats-proved) that no rows are sent to a country that their restrictions rule out, and
that each total counts each of its inputs' rows once. Reading the files, a whole run, what the nodes'
other messages reveal and what's printed are largely [only tested](#whats-only-tested). Before you
approve a total, read [what one can give away](#what-an-approved-total-can-give-away).

## Running it
In the folder [examples/first-report](examples/first-report), Frankfurt has `orders.csv`:

    customer,product,yen
    C1,lng,500
    C2,coffee,20
    C1,lng,-70
    C3,lng,45
    C3,coffee,9

Tokyo has `products.csv`:

    id,division
    lng,Energy
    coffee,Food

The orders' customers and yen have to stay in Germany, but Tokyo wants each division's sales. So
`plan.json` restricts those two fields, and approves just that total for Japan:

    {
      "nodes": {"tokyo": "JP", "frankfurt": "DE"},
      "tables": [
        {"name": "orders", "at": ["frankfurt"], "numbers": ["yen"]},
        {"name": "products", "at": ["tokyo"]}
      ],
      "restrictions": [
        {"name": "de-sales", "fields": {"orders": ["customer", "yen"]}, "countries": ["DE"]}
      ],
      "steps": [
        {"name": "paid", "do": "filter", "from": "orders", "field": "yen", "is": ">", "value": "0"},
        {"name": "sorted", "do": "join", "from": "paid", "lookup": "products",
         "on": {"product": "id"}, "bring": ["division"]},
        {"name": "summary", "do": "total", "from": ["sorted"],
         "by": ["division"], "sum": ["yen"], "count": "orders"}
      ],
      "approvals": [{"total": "summary", "restriction": "de-sales", "to": ["JP"]}],
      "report": {"from": "summary", "at": "tokyo"}
    }

From the top of the project, build the program and give it the folder:

    stet build
    tmp/main examples/first-report

It prints the following. The products went to Frankfurt, and only the approved total came back.

    Report, delivered to tokyo (JP) at tick 8:
    division  yen  orders
    Energy    545       2
    Food       29       2

    Steps that were run:
    tick  step     node
       1  paid     frankfurt (DE)
       3  sorted   frankfurt (DE)
       4  summary  frankfurt (DE)
       8  report   tokyo (JP)

    Fields that crossed a border:
    tick  from            to              data      fields                 retries  basis
       2  tokyo (JP)      frankfurt (DE)  products  id, division           0        unrestricted
       7  frankfurt (DE)  tokyo (JP)      summary   division, yen, orders  0        approved under de-sales (orders.yen)

    Cells sent: 10, of which 10 crossed a border.

To see what happens when things fail, give it a faults file. `frankfurt-down.json` takes the only German
node down for good:

    {"outages": [{"node": "frankfurt"}]}

Run the same plan with it:

    tmp/main examples/first-report --faults examples/first-report/frankfurt-down.json

The steps can't move to Tokyo, so they wait, and name the restriction:

    No report by tick 500:
    - orders waits: no answer from frankfurt
    - paid waits: restriction de-sales permits only DE (orders.yen); no answer from frankfurt
    - sorted waits: restriction de-sales permits only DE (orders.yen); no answer from frankfurt
    - summary waits: restriction de-sales permits only DE (orders.yen); no answer from frankfurt

    Steps that were run: none

    Fields that crossed a border: none

    Cells sent: 0, of which 0 crossed a border.

The exit code is 0 for a report, 1 if steps are still waiting, 2 for a mistake in the input, and 3
if the output was lost. `--log` also prints each outage, wait and move, and `--help` lists the other
options.

### More examples

    tmp/main examples/trading-house
    tmp/main examples/trading-house --faults examples/trading-house/storm.json --log
    tmp/main examples/trading-house --faults examples/trading-house/germany-down.json
    tmp/main examples/own-books
    tmp/main examples/month-end

The first combines German and Indonesian orders under several restrictions. In the second, Frankfurt
goes down and Hamburg carries on from its checkpoint, with the same report. In the third, no German node
is up, so the German steps wait and name their restrictions. The fourth turns books that are kept in
euros and rupiah, under their own column names, into yen. The fifth gives each product's first and last
dates, and its largest quantity.

## The input
The folder has `plan.json`, and `NAME.csv` with a header row for each table. In a table of two or more
columns, a row after the header whose cells are all empty, quoted or not, is skipped, and doesn't add to
the table's size. A space isn't empty, and any row with the wrong number of cells is refused.

| In plan.json | What it holds |
|-|-|
| `nodes` | Each node's name and country, in two capital letters. |
| `tables` | `name`, the nodes that it's `at`, and which fields are `numbers`. The rest are text. |
| `restrictions` | `name`, the restricted `fields` of each table, and their permitted `countries`. One with no field is refused. |
| `steps` | `name`, what to `do`, and `"checkpoint": true` to save the result and copy it to a second permitted node. A step reads tables and earlier steps. |
| `approvals` | Lifts one `restriction` from one `total`, for the countries in `to`. |
| `report` | The step that it comes `from`, and the node that it's delivered `at`. |

| `do` | Its other fields |
|-|-|
| `filter` | Keeps the rows of `from` whose `field` `is` `=`, `!=`, `<`, `<=`, `>` or `>=` the `value`, which is always in quotes. |
| `join` | Matches each row of `from` with one row of `lookup`, `on` pairs of fields, and adds the fields in `bring`. A row with no match is an error, unless `drop_unmatched` is true. |
| `total` | Takes the rows of every input in the list `from`, groups them `by` some fields, and works out the `sum` of others. `count` names a field for the number of rows. `lowest` and `highest` pick out values. One whose result would have no fields is refused. See [Lowest and highest values](#lowest-and-highest-values). |
| `calculate` | Gives fields of `from` the new names in `rename`, all at once, and then puts the fields in `add` last, in order. See [Calculating](#calculating). |

An approval never covers a restricted field that the total is grouped by, and one that would take it to
a barred country is refused. From a join on, a key of the lookup and all the fields that were matched
with it have each other's restrictions. The other pairs in `on` gain nothing from that.

A faults file, such as [storm.json](examples/trading-house/storm.json), may have a `seed`,
`loss_percent`, `repeat_percent`, `max_delay` (1 to 100 ticks), `outages` of a `node`, and `cuts`
`between` two nodes. An outage or a cut lasts `from` a tick (or the start) `until` another (or
forever). The same input and seed always give the same run.

### Limits
- Dates are text, so they need the year first, and leading zeros. Otherwise `2026/12/9` comes after
  `2026/12/31`.
- A point is always a decimal point, so `1.000` is 1.
- A file that's cut inside its last cell may go unnoticed.
- A blank key matches a blank key.
- A key that's twice in a lookup ends the run, even if nothing matches it.

### Calculating

    {"name": "de_yen", "do": "calculate", "from": "de_rated",
     "rename": {"Artikel": "product"},
     "add": [{"name": "yen", "formula": "Menge * [Preis netto] * eur", "places": 0},
             {"name": "company", "text": "Germany"}]}

At least one field has to be renamed or added. An added field has a fixed `text` or a `formula`, which
is made of number fields, numbers, `+ - * /`, negation and parentheses. It uses the new names, and may
use fields that were added before it, as rounded. A name goes in square brackets unless it's only ASCII
letters, digits and `_`, with no leading digit.

- **Rounding.** A formula is worked out exactly and rounded once, to `places` (0 to 4, by default 4).
  `round` is `"nearest"` (the default, with halves away from zero) or `"down"` (toward zero). Dividing
  by zero, or a rounded value that doesn't fit, ends the run with 2, and names the first bad field of
  the first bad row.
- **Borders.** A renamed field keeps its restrictions, and a calculated one has those of every field in
  its formula, even in `price * 0`. So either may be a restricted key. A fixed text has none. The trail
  lists fields by their names when sent, but its basis and the waits name the source fields.
- **Summing.** `a * b` can be summed if either side can, `a / b` and `-a` if `a` can, and `a + b` and
  `a - b` only if both can. A written number can't. So if `rate` and `fee` were looked up,
  `euros * rate` can be summed, but `rate * 1` and `yen + fee` can't. This goes by how a formula is
  written, so `rate * yen / yen` can be summed, although it equals `rate`.

### Lowest and highest values

    {"name": "de_total", "do": "total", "from": ["de"],
     "by": ["product"], "sum": ["yen"], "count": "orders",
     "lowest": {"date": "first"}, "highest": {"date": "last", "units": "most"}}

Each pair is a field of the inputs, and its name in the result. Any field will do, even a key or one
that's summed or looked up, so long as it's text in every input or a number in every input. Values
compare as in a filter, and blank text is a value. The new fields go last: the lowest, then the highest,
each in the order written. With no `by` and no rows there's nothing to pick, which ends the run with 2.

- **Borders.** Such a value is one row's own, so **it keeps its field's restrictions, even in an
  approved total.** The highest of a restricted price can be used at home, and the total's other fields
  can go abroad without it. But a step or a report that needs it abroad waits, and names the
  restriction. A value from an open field travels with the total.
- **Summing.** They can't be summed, and in a formula they count as looked-up numbers. Otherwise later
  steps use them freely, so a group total can take the highest of the subsidiaries' highest.

## What an approved total can give away
The program doesn't refuse any of these, so look for them before you approve a total.

- **A group of one row** shows that row's own figures.
- **A stand-in can show what a restricted field would.** A stand-in is an open field that's looked up by
  a restricted id, such as a name, or a copy of a field that was made before a join matched it with a
  restricted one. The program doesn't guess at these, so one is restricted only if the plan restricts it,
  and an approved total can be grouped by it. For example, if an open `code` is copied by `code * 1` and
  then matched with restricted ids, a total that's grouped by the copy shows which codes matched. The
  same goes for `code` itself, if it's the copy that's matched.
- **A stand-in's lowest or highest value** travels with the total, as any open field's does.
- **A formula can free a restricted lowest or highest value.** If `dearest` is the highest of a
  restricted price, `dearest * orders / orders` can be summed, and approving that later total would give
  `dearest` away.

## How the nodes work
There's no coordinator. Nodes pass on heartbeats that say who has which result and which links are
failing, and each one works out the same placement from them (src/placement.stet) and does its own
share (src/nodes.stet). A node asks for just the fields that the remaining steps name, in chunks,
until it has them all. Every field and set of rows carries a label that lists the restrictions behind
it (src/shapes.stet). Each kind of step works out its result's labels (src/shapes/), and a chunk can't be
addressed to a country that its label rules out (src/messages.stet).

## What's proved
These rules hold whenever a plan is accepted and a step gives a result. That a good plan isn't refused is
only tested. A *label* lists the restrictions on a field or a set of rows, and a *chunk* is a batch of
rows in one message.

**Borders**
- No chunk of rows is addressed to a country that its labels rule out, whether it's an input, a
  checkpoint, a relay or a retry. A node never has such rows either, on disk, in memory or in a
  download, so it can't run a step on them.
- A table's field is labeled with just the countries that all of its restrictions permit, and no two
  of its fields have one name. The checked plan gives each node the country that the plan file does.
- Every restriction names a field of one of the plan's tables, and a table is loaded only if it has
  every field that a restriction names in it.
- Apart from approvals, the result of a filter, a join or a total has the restrictions of every field
  that it tested, matched, grouped by, summed or picked from, in every input.
- In a join's result, a key of the lookup and the fields that this join matched with it have each
  other's restrictions. No other field gains any, not even a key that an earlier join brought in.
- A renamed field keeps its label. An added field has just the restrictions of the fields that it
  names, and its value comes from just those cells of its own row. The rows gain no restriction.
- A total gets just the approvals that name it. It may enter a country only if each restriction that
  bars the country has its own approval for it. Its approvals lift nothing from the fields that it's
  grouped by.
- A lowest or highest value has just the restrictions that its field has in the total's inputs. The
  total's approvals lift none of them.
- The sender, receiver and fields of every chunk that's given to the network are put on the trail and
  stay there. No chunk is delivered that the trail doesn't show. The trail's step names and counts are
  only tested.

Approvals and waits go by the restrictions' names. That a table's field is labeled with every one of its
restrictions, each under the right name, is only tested. And these rules don't stop an approved total
from [giving details away](#what-an-approved-total-can-give-away).

**Heartbeats and requests**
- The heartbeat that a node makes depends only on the time, the plan, which results it has, its
  placement and its counts of missed heartbeats. With those the same, no row or count of rows changes
  it. The node passes on other heartbeats unchanged.
- A request asks for just the chunks that its own download wants, and goes to the node that the
  placement chose. Placement chooses only a node that says that it has those rows.
- A node sends nothing else but chunks.

These don't cover when a message is sent, or whether rows have affected the plan, the placement, the
counts of missed heartbeats or what a download asks for. That's only tested.

**Each row once**
- A filter keeps just the rows that pass its comparison. A join keeps each row once, with the fields
  of its one match, and drops an unmatched row only if the plan says that it may.
- A total has one row for each key, whose sums and count are those of all its inputs' rows with that
  key, whether or not it has lowest or highest values.
- A total has at least one field.
- Some row of the group has each lowest or highest value, and none has one beyond it.
- No two inputs of a total have rows of the same table, whatever steps they came through. Tables are
  told apart by name, so one file under two names is counted twice.
- A number that a join looked up, that was a group's key, or that's a lowest or highest value can't be
  summed, except through a formula.
- A download that's given chunks of one result, in any order and with any repeats, can complete only
  with exactly that result's rows.

**Calculations**
- A calculation keeps each row once, in its place, with its values unchanged. No two fields of the
  result have one name, and a renamed field can be summed just if it could be before.
- Each calculated number is its formula's exact value, rounded once as its `places` and `round` say. A
  formula gives no value only if it does divide by zero, or if its rounded value doesn't fit. Reading
  the formula's text, with its precedence, is only tested.
- A calculated field can't be summed if its formula could give a number other than 0 when its summable
  fields are all 0. That rules out `rate * 1` and `yen + fee`, but not `rate * yen / yen`, whose sum
  counts `rate` once for each row. That just the formulas described above can be summed is only tested.

**Hosts and waits**
- A step is given only to a node that's believed to be alive, in a country where all of its inputs
  are permitted.
- The steps that wait are just those that the report still needs and that have no such node. A wait
  accounts for each node that could otherwise run the step, by a restriction on the step's inputs
  that keeps it out, or else as believed to be down.

The proofs trust the labels and the countries, so the compiler limits who can make them
(package.stet). Only src/tables can put rows under a new label, only the planner can make a node's
address or an approval, and only the command can call those two.

## What's only tested
The proofs stop at single steps, messages and placements. The rest is compared with a separate, plain
model, on made-up plans and faults. Those have up to seven nodes, overlapping restrictions, decimals,
every comparison, swapped names, formulas, lowest and highest values, unsafe plans, and outages and
cuts that never end. Those tests check the following.
- The files are read correctly, including a filter's value, a total's `lowest` and `highest` and a
  calculation's formulas, `places` and `round`. Each step is given its own inputs and fields.
- Just the empty rows are skipped, and adding some changes nothing that's printed.
- A failed calculation names the first bad field of the first bad row, and a total with nothing to pick
  names its first lowest or highest value.
- A total's rows are in the order of their keys.
- A node runs each step on the right rows, answers a request with the right chunks, and keeps the chunks
  of different results apart. So it's only tested that a whole report counts each source row once,
  though it's proved of each step.
- A plan is refused only if it's unsafe or wrong.
- A step with a host is placed once its inputs can be had, and the report is finished if the nodes and
  links that last could finish it. That's also tried on up to 18 nodes, with most links cut.
- Placement, which skips most links, chooses just what it would by trying them all.
- The simulation gives every message to the network.
- The printed report, trail and waits say what happened, and a wait lists a field once under each
  restriction. The ticks in them are checked only in fixed cases.

These are tested in fixed cases:
- Placement reduces traffic.
- A total is refused if it picks from a field that's text in one input and a number in another.
- A run on 61 nodes takes about half a second, and a million rows about a second and 700 MB. Time grows
  steeply with nodes, and by hand 201 took 2 s, and 61 that were linked only in a chain took 6 s. A
  million rows that are joined, turned into yen and totaled take about 1.5 s and 1.1 GB, and with
  three lowest and highest values, a total of a million rows takes about a second and 800 MB.
- A plan of 1,111 steps on 61 nodes takes 4 to 7 s. So do 3,289 steps on 7 nodes, and a short open plan
  on 61 nodes at 50% loss. Each node places all the steps on nearly every tick, so time grows with the
  ticks, times the steps, times the square of the nodes.

Heartbeats and requests cross any border. That they tell nothing about restricted rows is tested by
running made-up plans on two sets of rows, and comparing every message that isn't a chunk, in full and
in order. Only a request to a node that may have the rows may differ. One test has every kind of fault,
with each result in one chunk. The others have many chunks, on a simpler network that ends a transfer
at the same tick whatever its size. The tables are small, so a leak that needs many rows is
caught only if it breaks a proof. When a step or a transfer finished is known everywhere, and can hint
at a size.

It's checked at run time that a lookup has no key twice, that a sum fits, that a node starts only
with tables that its country permits, that it opens only envelopes that are addressed to it, and that
the chunks of a download have the same fields and labels.

[NOTES.md](NOTES.md) has the rules that must always hold, and the finer ones that this page leaves out.
