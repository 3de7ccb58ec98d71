# Notes

## Rules that must always hold
1. The true count and the estimate are both within the bounds.
2. Reordering or repeating conditions, equalities or links never changes the answer. That covers regrouping conditions, moving them above or below a join, reordering joins and swapping an equality's sides, but not giving the scans other aliases.
3. Contradictory ranges give exactly zero rows when the conditions are each about one column, also through joins.
4. A reply names each independence and each even spread that its estimate rests on, by the query's own aliases and the tables' own columns. That goes for a spread in a bucket, in a pair's cell or in matching keys. Assumptions that don't fit in a reply are counted and not named.
5. No datagram, however damaged, stops the server or changes anyone else's answer.
6. On evenly spread dates, times or codes, a range or a join is estimated about as well as on whole numbers.
7. No bound is wider than it is with no links.
8. A star is estimated and bounded about as well as its conditions would be on one wide table. One chain of links is counted exactly if its only conditions are on one column of its last table that has up to 200 values. So it is with further links that every row matches, to scans that have no conditions.
9. The minimum estimate can only raise an estimate, and never changes a bound or a refusal. A reply has kind 6, "raised to the minimum", exactly when its estimate was raised.
10. A join on two selected pairs is estimated as well for common values of its own columns as for others. The pairs count whatever else is joined to either column, with or without links.
11. An alternative is weighed among the values that the other conditions and the joins on its columns allow. Only alternatives that share a column with each other may be rough.
12. A pair that needs a join's column never takes a column from a pair of the query's own conditions, with or without links.

## Other rules

### Estimates and bounds
- The estimate is worked out to about 15 digits and rounded to the nearest whole row.
- A contradiction across alternatives on several columns gets a limited search. It gives up on a group of related columns after a fixed amount of work, of a few milliseconds, and 22 comparisons can be too much.
- The lower bound is 0 for alternatives that still span several scans once simplified, for a join on two columns or in a cycle, and for an equality within one scan. A star's alternatives are bounded as one table's are.
- The form of dates, times or codes is found for each bucket, so a stray value, such as "unknown" or a date that doesn't exist, only makes its own bucket rough.
- One column's times may differ in their separator, their fraction and their Z, and may have a leap second. Where they differ, an estimate can miss a value or two at each end of a range and at a bucket's edges.
- The bounds take no notice of a form. So a range that has no room for a value, such as `day = "2021-02-31"`, is usually estimated at 1 and not 0.

### Pairs
- Of two pairs that each need a join's column, one that needs fewer wins, and one whose join drops no rows comes last. A condition that asks no more than its column's join does counts as part of the join.
- In a join on two columns, a table that lacks the pair is matched a column at a time, with the paired table whose rows are the most concentrated on a few pairs.
- A pair's work is limited in alternatives that are weighed by a join or another condition. Once the ends of the ranges on its columns, times the comparisons in such alternatives, pass 100,000, its columns are taken as independent, and named so.

### Links
- It makes no difference which of a link's two columns a condition is written on. It counts once, and a selected pair on either side may use it.
- The search for an exact star gives up after 10,000 chains. Only a query whose scans link to each other in very many ways has more, such as nine that each link to all the others. Its bounds may not be equal then.
- A scan is in one star only. So where two scans link to the same one, the estimate uses one of those links, and takes the other as a join with no link.

### What a reply names
- Matching keys only name an even spread where the estimate has to guess where a bucket's values lie: where a condition divides the bucket, or the bucket has gaps and the other key's buckets divide it. That a bucket's values are equally frequent is part of kind 5, "matching keys".
- Reaching a row by a link is named as an independent condition on the link's two columns.
- An alternative that's weighed by a join or another condition always names an assumption, unless the bounds are equal, even if its estimate happens to be exact. Its parts have all the columns that are joined to its own.
- Kind 6 counts toward a reply's 16,384 bytes. So in a reply that was within three bytes of that, it can push out another assumption.

### Requests
- A request is a binary tree in both senses: it's encoded in bytes, and no node has more than two children.
- If a request has several faults, the refusal names one of them, and which may depend on its order.
- A column that has only NULLs, or no rows, can be compared with a number or a text.
- Anyone who can reach the port may ask as often as they like.
- A request that needs over 512 MB or 10 s gets no reply, and is logged. Joining 32 scans on texts of 100 KB is enough.

### Starting
- The minimum may be written as `+5` or `007`.
- A blank line in a CSV file is skipped, unless it's below the header of a table of one column, where it's a row that holds NULL.
- The server doesn't start, and exits with 2, if a table is damaged or has over two billion rows, or if a pair names something that isn't there. Any file or folder whose name ends in .csv has to be a table, and the others are ignored.
- The server doesn't start, exits with 2, and names the link and its fault, if a link is malformed, names something that isn't there, links a column to itself or numbers with texts, or has a key that repeats a value other than NULL.
- A table's file can't be a symbolic link to something outside the folder.
