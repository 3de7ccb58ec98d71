# Reviews

## 2027-01-08, of 11bd114
Three bugs, each an estimate that's far too low. Nothing broke SPEC.md's three rules, and I found no fault in `--min-estimate`. An answer is written below as its estimate, lower bound and upper bound.

### What I tried, on the built server
- 590,000 random joins against SQLite, with NULLs, empty tables, pairs, and links that share columns or form cycles. Each was asked again with no links, and again reordered, repeated and with a minimum. The bounds, the exact stars, kind 6 and the answers that name no assumption were all right.
- 157,000 queries on dates, times and codes against the same ones on numbers. Only 118 were notably worse, and those that I read were small joins between keys of different spacing.
- 280,000 stars against a wide table, which led to bugs 1 and 2.
- CSV files that were cut short, doubled, oddly quoted, not UTF-8 or reached by symbolic links, and odd values of `--min-estimate`.
- The deepest and largest requests, with links and 28 pairs (1.4 s at worst), 30,000 damaged datagrams, eight callers at once, deleting the tables while serving, and SIGTERM while busy.

### Bugs
Bugs 1 and 3 use these tables:
- `cars` has each `id` from 0 to 99,999. `make` is id mod 100, `model` is id mod 200, and `plant` is id mod 50.
- `plants` has each `id` from 0 to 49. `country` is half of id, rounded down.

**1. A join that drops no rows makes the server ignore a selected pair, and the estimate falls 100 times.**
- Input: `--pair cars:plant,model --pair cars:make,model`, and no links. Ask for `cars` joined to `plants` on `plant = id`, where `make = 7` and `model = 7`.
- Right: about 500, the true count. README.md says that a selected pair needn't be assumed independent. NOTES.md prefers the first pair when a filter could use two, but this filter says nothing about `plant`, and every car has a plant.
- Got: `5 0 500`, with `make` named as independent of `model`. It's `500 500 500` without the join, without the first pair, with the pairs swapped, or with the join declared as a link.

**2. A star whose links share a column ignores a selected pair, and is estimated ten times lower than its wide table.**
- Input: `orders` has 10,000 rows, and `customer` is the row's number mod 100. `customers` has each `id` from 0 to 97, with `city` as id mod 20 and `state` as id mod 10. `accounts` has each `id` from 1 to 99. Start with `--pair customers:id,city --pair customers:city,state --link orders:customer=customers:id --link orders:customer=accounts:id`. Join the three by both links, where `city = 7` and `state = 7`.
- Right: about 500, the true count, by rule 10 of NOTES.md. The wide table gets `485 200 500`, with the same pairs in the same order and one more condition for reaching each row.
- Got: `51 0 500`, with `city` named as independent of `state`. It's `500 500 500` without `accounts`, and `495 400 500` with the pairs swapped.

**3. Very selective alternatives on several scans are estimated at one row.** This is minor, since I only saw it on a huge cross product.
- Input: no pairs or links. Ask for five scans of `cars`, with no equalities, where the first four all have `id = 1` or all have `id = 2`.
- Right: about 200,000. That's the true count, and what the reply's own assumptions give. NOTES.md says that an estimate is worked out to about 15 digits.
- Got: `1 0 1600000`, though the first alternative alone gets exactly 100,000.

### For the owner to decide
README.md or NOTES.md names the first three of these gaps, so I haven't counted them as bugs.
- **Should the number of chains be limited?** An ordinary schema can take minutes to start. I tried 200,000 `users` with a `manager` and a `team`, 2,000 `teams` with a `lead`, and a tree of 20 tables of 20,000 rows. Every table also had `created_by` and `updated_by`. Those 27 MB took 0.6 s and 120 MB with no links, and 146 s and 1.8 GB with their 66 foreign keys declared. Nothing is printed meanwhile.
- **Is a range between two neighboring dates contradictory?** On eleven years of hourly sales, `day > "2020-03-09" and day < "2020-03-10"` gets `1 0 984`, where whole numbers give zero. With `--min-estimate 100`, that's now `100 0 984`.
- **Should decimals compare by their bytes?** On prices from 0.50 to 19.50, `price > "9.50"` gets `0 0 0` with no assumptions, though about half of the rows cost more.
- **Should a reply say that it takes listed values to exist?** On 1,000 ids that are multiples of 100, a list of 200 ids that aren't there gets `200 0 200`, and names only an even spread. Joins to a table that had 15% of the keys were often about ten times too high with such lists.
- Two limits that you've already accepted are as NOTES.md says. Seven values that each have to be in one of six columns get `3428 0 100842` for no rows. And a join on 200 texts of 100 KB gets no reply, for which eight scans are enough.
