# Row Count Estimator
This is a UDP server that tells a query planner how many rows a filter or an equality join will produce, so that several planners can share one source of estimates. At startup it summarizes some CSV tables, and then forgets their rows.

Each answer has an **estimate**, a lower and an upper **bound** that the true count always lies within, and the **assumptions** behind the estimate, such as that two columns are independent. Only the estimate depends on those.

## Running it
The folder example/ has two small tables, `orders` and `customers`. From the project's top, build the server and start it on them:

    stet build
    tmp/main --listen 127.0.0.1:7411 --tables example --pair customers:city,state

client/estimator.py is a small Python client, and [PROTOCOL.md](PROTOCOL.md) describes the datagrams if you want to write another. With the server running, start `python3` in the client folder, and ask how many orders come from Munich in Bavaria:

```python
from estimator import *

plan = join(scan(0, "orders"), scan(1, "customers"), ((0, "customer"), (1, "id")))
in_munich = both(compare((1, "city"), "=", "Munich"), compare((1, "state"), "=", "Bavaria"))
answer = ask(("127.0.0.1", 7411), where(plan, in_munich))
print(answer.estimate, answer.lower, answer.upper)
print(answer.assumptions)
```

It prints this:

    5 3 9
    [('independent keys', [[(1, 'id')], [(1, 'city'), (1, 'state')]])]

The estimate is 5 rows, and the true count, which is 6, is sure to be from 3 to 9. The estimate assumed that where customers live has nothing to do with which of them order.

A **scan** is one use of a table in a query. You give it a number, its **alias**, and name its columns by that, as in `(1, "city")`. A column that a join is on is a **key**. Conditions mean what they do in SQL, so a NULL passes neither `x = 1` nor `not (x = 1)`. An **alternative** is a condition with an `or`, such as `a = 1 or b = 1`.

| Option | What it does |
|-|-|
| `--listen HOST:PORT` | It's the address that planners send their requests to. |
| `--tables FOLDER` | The folder has a NAME.csv for each table. They're read once, so restart the server to pick up a change. |
| `--pair TABLE:COLUMN,COLUMN` | It selects a **pair** of columns to summarize together, so that they needn't be assumed independent. You may give many. |
| `--link TABLE:COLUMN=TARGET:KEY` | It declares a **link**, which is a foreign key that the server keeps statistics across. You may give many. |
| `--min-estimate N` | It sets a **minimum**, to which a smaller estimate that has assumptions is raised. |

The server stops on SIGTERM. It doesn't check who is asking, its answers reveal the tables' values, and a reply can be larger than its request, so **keep it on a trusted network.**

## Tables and their summaries
A table's file is UTF-8, and its first line names the columns. An empty cell is NULL, and `""` is an empty text. A column holds numbers if every value is a plainly written 64-bit integer, and otherwise texts, which compare by their bytes and can't be compared with a number. Decimals are texts too, and `"10.50"` comes before `"9.50"`, so write amounts in whole cents.

A column's summary is a **histogram**. It counts up to 100 common values exactly, and divides the rest into about 100 ranges, or **buckets**, each with its number of rows and of different values. A column with up to 200 different values, besides NULL, is known exactly. A pair's summary counts up to 500 common pairs of values, and divides the rest among the **cells** of a grid. Where a condition takes in part of a bucket or a cell, the estimate assumes an **even spread** of the rows over its values.

A column of texts is estimated about as well as the whole numbers that it stands for, if its values, besides NULL, all have the same one of these **forms**. There's nothing to declare.
- Dates are written as `2020-03-09`.
- Times are written as `2020-03-09 14:00:00` or `2020-03-09T14:00:00`, with or without a fraction of a second or a final `Z`.
- Codes have one prefix, which may be empty, and then a fixed number of digits, up to 18, as in `C004310` or `00731`.

They're still texts, and what you compare them with needn't have the column's form: `day < "2020-04"` lets through the days before April. On other texts, estimates of short ranges and of joins are rough.

Ten million rows of four columns took 14 s and 3.3 GB to summarize. A filter then took 0.05 ms, and a join of five scans 0.3 ms. The costliest requests that we could fit in a datagram take about 1 s and 250 MB. Requests are answered in turn, so others wait meanwhile. Very long texts in a table raise both the time and the memory.

## How sure it is
### What's proved
These are proved of the numbers in a reply, once the tables and the request have been read. Reading those is only tested.
- The true count is within the bounds, for every filter and join, with any links. The true count is how many ways there are to choose a row from each scan and pass the conditions and equalities, by SQL's rules for NULL.
- No bound is wider than it is with no links.
- The estimate is within the bounds, and is zero only when the upper bound is.
- A minimum raises an estimate that has assumptions as far as the minimum or the upper bound, whichever is less. It never lowers an estimate, and never changes a bound or a refusal. A raised answer has "raised to the minimum" before its other assumptions, and any other answer is unchanged.
- Reordering, regrouping or repeating conditions, at any depth, changes neither the numbers nor the assumptions, nor whether the query is accepted. The same goes for reordering, repeating or turning round equalities, and for reordering scans if each keeps its alias. The request still has to fit in 8,192 bytes.
- Contradictory conditions on a column, such as `a < 3 and a > 5`, make all three numbers zero. So do those on columns that are joined. Each has to be about one column, and together they have to leave no possible value. Dates, times and codes count as any text here, so `day > "2020-03-09" and day < "2020-03-10"` isn't a contradiction, and may be estimated above zero.
- A query is refused exactly when it names a table or column that isn't there, or compares or joins a number with a text. Before that, reading refuses a request that's malformed or too large, or has a wrong version or alias.

To read those claims, start at `reply_to` in src/main.stet and at src/estimator.stet. They're about the requests that finish. One that panics or runs past its limits gets no reply. They also take the claims of Stet's libraries as given.

### What's only tested
These are tested against a slow model on small random tables, against SQLite on larger ones, or by examples.
- The CSV files are found and split into lines and cells, each line is passed on to be counted, and each summary is kept under its table's name.
- A request is read into the query that it spells, and a reply's assumptions or a refusal's reason are written as PROTOCOL.md says.
- A range that's past the largest number, or before the empty text, gives zero rows.
- A contradiction that only shows across alternatives on several columns, such as `(a < 3 or b < 3) and a > 5 and b > 5`, gives zero rows too. The search for those gives up on a large enough puzzle (see NOTES.md), and the estimate can then be above zero. It's proved never to find one that isn't there.
- A reply names each independence and each even spread that its estimate rests on, and one that names none has the true count, to about 15 digits.
- Where a reply's assumptions hold, it has the true count for a join on two selected pairs, with conditions and other tables on their columns, and for nested alternatives on columns that are joined or tested elsewhere. A join that neither drops nor adds a row leaves a filter's estimate as it was.
- A bad minimum stops the server from starting, and a good one is the one that's used. Nothing but the minimum gives a reply the assumption "raised to the minimum".
- A bad link stops the server from starting. Reordering or repeating links changes no answer, and a query that follows none is answered as it is with none.
- With links, some joins get equal bounds, and others are estimated and bounded about as well as if their tables had been joined into one beforehand. [Links](#links) says which.
- On evenly spread dates, times and codes, the estimates of ranges, selected pairs and joins are about as close as on whole numbers, and having a form never widens a bound.
- With no minimum, nine in ten estimates of random queries are within a factor of two, and bounds are tight in simple cases. The proofs would allow loose ones.
- Every request within the limits in NOTES.md gets a reply, and damaged or costly ones don't stop the server or change anyone else's answer.

## What stays rough
The bounds hold in all of these cases, but the estimate can be far off.
- **Listed values are taken to exist.** In a column that isn't known exactly, each value of an `=` or an `in` gets its bucket's average rows, even if it isn't there. The reply only names an even spread.
- **Alternatives that share a column with each other are taken as independent,** as in `(a = 1 or b = 1) and (a = 1 or c = 1)`. Each is still weighed among the values that the other conditions and the joins on its own columns allow.
- **Very selective alternatives on a huge cross product can be estimated at one row.** Take five scans of a table of 100,000 ids, with no equalities, where the first four all have `id = 1` or all have `id = 2`. That has 200,000 rows, and is estimated at 1.
- **A join takes the side with fewer values to find all of them in the other,** as far as their histograms can't tell.
- **A join on two columns takes the different pairs of values to be equally frequent** in all but one of its tables. So it's too low where the same pairs are common on both sides, as in a self-join, unless the conditions pick those out.

## Where a pair is used
A selected pair is used for conditions on its two columns that stand side by side, under one `and` or one `or`. A join on a column counts as a condition beside the outermost ones. Pairs also make one key of a join on two columns, whatever else is joined to either.

A pair isn't used in these cases:
- One condition is outside an alternative and the other is inside it, as in `make = 7 and (model = 7 or plant = 99)`.
- A join makes the pair's own two columns equal.
- It would be a join's key, but no other table in that join has the matching pair.
- Another pair has taken one of its columns. A pair of the query's own conditions wins over one that needs a join's column, and otherwise the one that was given first wins.
- It's within alternatives, and the request has both many of those and long lists on the pair's columns. NOTES.md gives the limit.

## A minimum estimate
Taking related columns as independent can give an estimate that's far too small. With `--min-estimate N`, an estimate that has assumptions and is less than N is raised to N, **or to its upper bound if that's less.** This is done once, to the whole query's estimate. The reply then has one more assumption, "raised to the minimum", which comes first. An answer with no assumptions is left alone.

So with `--min-estimate 8`, the query for orders from Munich gets `8 3 9`, and with `--min-estimate 100` it gets `9 3 9`.

N is a whole number from 1 to 1,000,000,000, and the default of 1 raises nothing. With any other value, the server doesn't start, and exits with 2.

## Links
Start the server with a link from each order to its customer:

    tmp/main --listen 127.0.0.1:7411 --tables example --pair customers:city,state \
      --link orders:customer=customers:id

The query for orders from Munich then gets `6 6 6`, with no assumptions.

With `--link TABLE:COLUMN=TARGET:KEY`, each row of TABLE **reaches** the row of TARGET whose KEY is in its COLUMN. KEY can't repeat a value other than NULL. A row whose COLUMN is NULL, or isn't among the keys, reaches nothing. Links may share a column or a target, lead back to the same table, or form a cycle.

A join **follows** a link when its equalities make the two columns equal, directly or through others. A **chain** is up to four links, each from the table that the one before leads to. A **star** is a query in which one scan, its **root**, reaches each other scan by a chain, and which equates nothing else. It's estimated and bounded about as well as a filter on one wide table, which has the root's rows, each with the columns and pairs of the rows that it reaches.

One chain is counted exactly if it has no conditions, or only has them on one column of its last table that has up to 200 values. So it is with further links that every row matches, to scans that have no conditions.

### Which links are used
If a query can be read as one of those exact stars, it is. Otherwise the root is the scan that reaches the most others, each by the fewest links and at most four. A tie goes to the larger table, and then to the lower alias. The same is then done with the scans that are left. Any other equality is estimated as a join with no link is, but among the rows that the stars reach. If the query isn't one star, links don't tighten its bounds, unless they show that it has no rows.

### What's still assumed
The reply names each of these.
- Conditions on different scans of a star are independent among the root's rows. So adding `cents > 5000` to the query for orders from Munich names `cents` as independent of `city` and `state`.
- Where some rows reach nothing, reaching a row is one more such condition.
- The keys of any other join are independent of their star's conditions, and match as they do with no links.
- Within one scan, as in any table, columns that aren't a pair are independent, and rows are evenly spread in a bucket or a pair's cell.

### What links cost
For each chain, the server keeps one more summary of the chain's last table, in which a row counts as often as it's reached. Six links added about 3% to the memory that four million orders needed at startup, and no time that we could measure. Answers take about as long. But links in a cycle make many chains: five from a table of 10,000 rows to itself make 780, which took 2 s and 210 MB. One from a table of ten million rows to itself took startup from 11 s and 2.5 GB to 38 s and 3.3 GB.

**The number of chains isn't limited, so startup can take minutes** if every table links to one that links to itself, as a `created_by` column does. 66 such links on 16 MB of tables took it from 1 s to 215 s.

## The code
[NOTES.md](NOTES.md) has the rules that a change has to keep. `stet prove` checks the proofs, and `stet test --scripts` runs the tests.

| In src/ | What it's for |
|-|-|
| main, request, reply | The server and its datagrams |
| load, table_counter, cell_counter, summary, histogram, bucket, pair | The statistics |
| link, linker, visits, catalog | Links, and the statistics for each chain of them |
| form, spread | How a bucket's values are spread, and the forms of dates, times and codes |
| query, condition, scope | What's asked, and whether it fits the tables |
| value, value_set, filter, simplify, contradiction, join_classes, plan | The normal form of a query |
| count, selection | The rows of one table |
| column_pair, pairing | A pair's columns, and which pair counts a condition that several could |
| network, join_key, join_bounds | A join's scans and keys, and its bounds |
| join_guess, join_stats | A join's estimate, whose factors `join_guess.of` lists, and what it's made from |
| matching | The chance that a join's keys match |
| alternatives, weigher | The share of the joined rows that pass the alternatives which no scan can count by itself |
| star, wide, star_bounds | The stars of a join that follows links, and their bounds |
| estimator, answer, assumption | The answer |
| row, cross_product, counting, lemmas/ | What claims are about, and their lemmas. None of it runs |

The .tests files in src/ build their tables and ask about them with fixtures.tests, and write conditions with samples.tests. The slow model is model.tests, and random_queries.tests makes queries for it. The scripts in test/ run the built server, and share what's in test/support/.
