# Reviews

## 2027-01-08, of 11bd114
Three bugs, each an estimate that's far too low. Nothing broke SPEC.md's three rules, and I found no fault in `--min-estimate`. An answer is written below as its estimate, lower bound and upper bound.

### What I tried, on the built server
- 590,000 random joins against SQLite, with NULLs, empty tables, pairs, and links that share columns or form cycles. Each was asked again with no links, and again reordered, repeated and with a minimum. The bounds, the exact stars, kind 6 and the answers that name no assumption were all right.
- 157,000 queries on dates, times and codes against the same ones on numbers. Only 118 were notably worse, and those that I read were small joins between keys of different spacing.
- 280,000 stars against a wide table, which led to bugs 1 and 2.
- CSV files that were cut short, doubled, oddly quoted, not UTF-8 or reached by symbolic links, and odd values of `--min-estimate`.
- The deepest and largest requests, with links and 28 pairs (1.4 s at worst), 30,000 damaged datagrams, eight callers at once, deleting the tables while serving, and SIGTERM while busy.

### Bugs
Bugs 1 and 3 use these tables:
- `cars` has each `id` from 0 to 99,999. `make` is id mod 100, `model` is id mod 200, and `plant` is id mod 50.
- `plants` has each `id` from 0 to 49. `country` is half of id, rounded down.

**1. A join that drops no rows makes the server ignore a selected pair, and the estimate falls 100 times.**
- Input: `--pair cars:plant,model --pair cars:make,model`, and no links. Ask for `cars` joined to `plants` on `plant = id`, where `make = 7` and `model = 7`.
- Right: about 500, the true count. README.md says that a selected pair needn't be assumed independent. NOTES.md prefers the first pair when a filter could use two, but this filter says nothing about `plant`, and every car has a plant.
- Got: `5 0 500`, with `make` named as independent of `model`. It's `500 500 500` without the join, without the first pair, with the pairs swapped, or with the join declared as a link.

**2. A star whose links share a column ignores a selected pair, and is estimated ten times lower than its wide table.**
- Input: `orders` has 10,000 rows, and `customer` is the row's number mod 100. `customers` has each `id` from 0 to 97, with `city` as id mod 20 and `state` as id mod 10. `accounts` has each `id` from 1 to 99. Start with `--pair customers:id,city --pair customers:city,state --link orders:customer=customers:id --link orders:customer=accounts:id`. Join the three by both links, where `city = 7` and `state = 7`.
- Right: about 500, the true count, by rule 10 of NOTES.md. The wide table gets `485 200 500`, with the same pairs in the same order and one more condition for reaching each row.
- Got: `51 0 500`, with `city` named as independent of `state`. It's `500 500 500` without `accounts`, and `495 400 500` with the pairs swapped.

**3. Very selective alternatives on several scans are estimated at one row.** This is minor, since I only saw it on a huge cross product.
- Input: no pairs or links. Ask for five scans of `cars`, with no equalities, where the first four all have `id = 1` or all have `id = 2`.
- Right: about 200,000. That's the true count, and what the reply's own assumptions give. NOTES.md says that an estimate is worked out to about 15 digits.
- Got: `1 0 1600000`, though the first alternative alone gets exactly 100,000.

### For the owner to decide
README.md or NOTES.md names the first three of these gaps, so I haven't counted them as bugs.
- **Should the number of chains be limited?** An ordinary schema can take minutes to start. I tried 200,000 `users` with a `manager` and a `team`, 2,000 `teams` with a `lead`, and a tree of 20 tables of 20,000 rows. Every table also had `created_by` and `updated_by`. Those 27 MB took 0.6 s and 120 MB with no links, and 146 s and 1.8 GB with their 66 foreign keys declared. Nothing is printed meanwhile.
- **Is a range between two neighboring dates contradictory?** On eleven years of hourly sales, `day > "2020-03-09" and day < "2020-03-10"` gets `1 0 984`, where whole numbers give zero. With `--min-estimate 100`, that's now `100 0 984`.
- **Should decimals compare by their bytes?** On prices from 0.50 to 19.50, `price > "9.50"` gets `0 0 0` with no assumptions, though about half of the rows cost more.
- **Should a reply say that it takes listed values to exist?** On 1,000 ids that are multiples of 100, a list of 200 ids that aren't there gets `200 0 200`, and names only an even spread. Joins to a table that had 15% of the keys were often about ten times too high with such lists.
- Two limits that you've already accepted are as NOTES.md says. Seven values that each have to be in one of six columns get `3428 0 100842` for no rows. And a join on 200 texts of 100 KB gets no reply, for which eight scans are enough.

## 2027-01-08, a second review, of 4c31e10
Four more bugs. Three are estimates that are far too low, and one is an assumption that isn't named. Again nothing broke SPEC.md's three rules.

### What I tried, on the built server
- Joins on two columns, with skewed keys and further tables, and alternatives that share a column with another condition or a join. Those gave bugs 1 to 3. The true counts below were checked with SQLite.
- 66,000 joins on one to three columns, each with and without pairs and links. And 20,000 filters, with and without pairs, on words, Cyrillic, URLs, skewed numbers and the ends of the 64-bit range. The bounds always held.
- 109,000 queries before and after shuffling one column, to find independence that a reply doesn't name. I found none, leaving aside joins on the shuffled column where it's a link's.
- A file of 4.4 GB, 20,000 columns, 5,000 linked tables, and keys that could be slow to hash or sort. Each started within 6 s. Also stray files in the folder, odd line ends, and names with commas and colons.
- IPv6, a second server on the same port, callers that leave before their reply, empty datagrams, overlong varints, a paused server, and 150,000 requests in a row, over which memory didn't grow.

### Bugs
**1. Joining a third table to one column of a two-column join makes the estimate fall 250 times.**
- Input: `parts` has each `id` from 0 to 1,999. `offers` has a row for each `part` from 0 to 1,999 and each k from 0 to 3, with `supplier` as (part + 250k) mod 1,000. `lines` has each row of `offers` ten times. Start with `--pair lines:part,supplier --pair offers:part,supplier`, and no links. Join `lines` to `offers` on both columns, and to `parts` on `part = id`.
- Right: about 80,000, the true count. Both tables of the two-column join have the pair, as NOTES.md asks. `parts` is joined on one column, so it has no such pair to select, and it neither drops nor adds a row. TPC-H's query 9 has this join.
- Got: `320 0 80000`, with `part` named as independent of `supplier` in both tables. It's `80000 0 80000` without `parts`, or with that join declared as a link.

**2. Adding an alternative, which can only let more rows through, makes the estimate fall 33 times.**
- Input: `cars` has each `id` from 0 to 99,999, and `make` is id mod 100. With no pairs or links, ask for `cars` where `id < 1000 and (id < 500 or make = 7)`.
- Right: about 505, the true count. The ids are evenly spread, and `make` is independent of these ranges. Without `or make = 7`, the server itself answers `500 500 500`.
- Got: `15 0 1000`, with `id` named as independent of `id` and `make`. The same rows, asked for as `id < 500 or (id < 1000 and make = 7)`, get `510 500 1000`.
- A join does the same to a filter that has only one condition on `id`. Let `recalls` have each `car` from 0 to 999. Joined to `cars` on `car = id`, where `id < 500 or make = 7`, it gets `15 0 1000` for a true 505. It's `505 500 510` with the join declared as a link.

**3. Selecting the pairs of a two-column join makes a filter on a common value 50 times too low.**
- Input: `shifts` has each `store` from 0 to 99 with each `day` from 0 to 99. `sales` has the same rows, but those of store 0 a hundred times each. Start with `--pair sales:store,day --pair shifts:store,day`. Join the two on both columns, where `store = 0`.
- Right: about 10,000, the true count, since each of that store's 10,000 sales has one shift. The reply only assumes matching keys, and that holds exactly here: both sides have the same 100 keys, which are equally frequent.
- Got: `199 0 10000`. With `day = 5` as well, it's `2 0 100` for a true 100. With no pairs, both estimates are exactly right.

**4. A pair's estimate takes rows to be evenly spread, and doesn't say so.** This is minor.
- Input: `grid` has a row for each g from 0 to 19, each k from 0 to 8 or 999, and each j from 0 to 9. `a` is 1000g + k, and `b` is 10g + j. Start with `--pair grid:a,b`, and ask for `a >= 9 and a < 1009 and b >= 10`.
- Right: either the true count of 90, or a reply that names an even spread of `a`, by rule 8 of NOTES.md. README.md also says that an even spread in a pair's cell is named.
- Got: `10 0 90`, which names only "independent within cells". Yet the columns are exactly independent within each g, so the whole error comes from the spread. With the values of `a` renumbered to leave no gaps, it's `90 90 90`.

### For the owner to decide
The replies name what they assumed in the first two, so I haven't counted those as bugs.
- **Should a selected pair be used in more places?** With `--pair cars:make,model` on the first review's `cars`, `make = 7 and model = 7` gets exactly 500, but `make = 7 and (model = 7 or plant = 99)` gets 5 for the same rows. A pair isn't used either where a join equates its two columns: 100 for a true 10,000, on columns that are always equal.
- **Should a two-column join use the common pairs?** Bug 3's `sales`, joined to itself on both columns, has 1,009,900 rows. That's just what is estimated with no pairs, but selecting the pair makes it 39,601.
- **Should hidden files and folders be skipped?** A `._t.csv`, as macOS leaves beside a copied `t.csv`, stops the server from starting. So does a folder called `old.csv`. The message names each.
