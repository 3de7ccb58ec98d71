# Row Count Estimator
A UDP server that tells a query planner how many rows a filter or an equality join will produce. At startup it summarizes some CSV tables, and then forgets their rows. Each reply has an estimate, firm lower and upper bounds, and the assumptions behind the estimate. [PROTOCOL.md](PROTOCOL.md) describes the datagrams.

## Running it

    stet build
    tmp/main --listen 127.0.0.1:7411 --tables example --pair customers:city,state

`--tables` is a folder with a NAME.csv for each table. Each `--pair` selects two columns to summarize together, so that they needn't be assumed independent. The server stops on SIGTERM. It doesn't check who is asking, its answers reveal the tables' values, and a reply can be larger than its request, so keep it on a trusted network.

client/estimator.py is a small Python client. With the server running, try this in the client folder:

```python
from estimator import *

plan = join(scan(0, "orders"), scan(1, "customers"), ((0, "customer"), (1, "id")))
in_munich = both(compare((1, "city"), "=", "Munich"), compare((1, "state"), "=", "Bavaria"))
answer = ask(("127.0.0.1", 7411), where(plan, in_munich))
print(answer.estimate, answer.lower, answer.upper)
print(answer.assumptions)
```

    5 3 9
    [('independent keys', [[(1, 'id')], [(1, 'city'), (1, 'state')]])]

The true count is 6. The estimate assumed that where customers live has nothing to do with which of them order.

## Tables
A file is UTF-8, and its first line names the columns. An empty cell is NULL, and `""` is an empty text. A column holds numbers if every value is a plainly written 64-bit integer, and otherwise texts, which compare by their bytes. So write dates as 2026-12-30, and amounts in whole cents.

A column's summary has up to 100 common values and about 100 buckets for the rest, each with its distinct count. A column with up to 200 different values is known exactly. A pair's summary has up to 500 common pairs and a grid for the rest.

Ten million rows of four columns took 14 s and 3.3 GB to summarize. A filter then took 0.05 ms, and a join of five scans 0.3 ms. The costliest requests that we could fit in a datagram take about 0.3 s, during which others wait.

## How sure it is
**Proved**
- The estimate is within the bounds, and is zero only when the upper bound is.
- Putting a condition in its normal form, and pruning that, never changes which rows pass, by SQL's rules for NULL.
- The bounds from a histogram or a pair's grid hold the true count of the values that it was built from.
- The bounds on how many of one table's rows pass a filter hold the true count, however the filter is nested, provided that the summary was built from those rows.

**Only tested,** against a slow model on small random tables, against SQLite on larger ones, or by examples
- Counting a CSV file's values, reading requests and writing replies.
- The steps from each table's bounds to those in the reply, which include all of joins.
- Reordering or repeating conditions never changes the answer.
- Contradictory ranges give exactly zero rows. Where that takes trying alternatives in turn, it holds up to a limit on the work (see NOTES.md).
- A reply names its assumptions, and one that names none has the true count.
- Estimates are close, and damaged requests don't stop the server.

Each call checks that its lower bound isn't above its upper one, and sends no reply if it is.

## The code
| In src/ | What it does |
|-|-|
| main, request, reply | The server and its datagrams |
| load, summary, histogram, bucket, pair | The statistics |
| query, condition, scope | What's asked, and whether it fits the tables |
| value, value_set, filter, simplify, contradiction, plan | The normal form of a query |
| count, selection | The rows of one table |
| network, join_key, join_guess, join_bounds | The rows of a join |
| estimator, answer, assumption | The answer |
