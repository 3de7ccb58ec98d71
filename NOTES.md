# Notes

## Open questions about the spec
SPEC.md is a brief, so these were decided here.

- **What is a "compact binary tree"?** Both readings hold: it's encoded in bytes, and no node has more than two children.
- **How are tables supplied, and who selects the column pairs?** Tables are CSV files in a folder, and the operator names the pairs on the command line.
- **What does a condition mean for a missing value?** What it does in SQL: a comparison with NULL is unknown, and only rows whose condition is true count.
- **Is the estimate a whole number too?** Yes. A float couldn't always lie between two large whole bounds.
- **Which types can a column have?** Integers and texts. A column of decimals is text, so it compares by its bytes, and comparing it with a number is refused.
- **How is "reaching a row" named in a reply?** As an independent condition on the link's two columns.
- **Does matching keys need kind 2 as well?** Only where it has to guess where a bucket's values lie: where a condition divides the bucket, or the bucket has gaps and the other key's buckets divide it. That a bucket's values are equally frequent is already part of kind 5.
- **How much work may a pair in an alternative take?** Answers have to stay fast, and counting a pair among long lists for each of hundreds of alternatives would take seconds. So once the ends of the ranges on its columns, times the comparisons in such alternatives, pass 100,000, its columns are taken as independent, and named so.
- **Does it matter which of a link's two columns a condition is written on?** No, as with any join, though it would on a wide table. It counts once, and a selected pair on either side may use it.

## Rules that must always hold
1. The true count is never below the lower bound or above the upper bound, whatever a text or a literal looks like, and with any links.
2. The estimate is never outside the bounds.
3. Reordering or repeating my conditions, my equalities or the links never changes the answer.
4. Contradictory ranges give exactly zero rows when the conditions are each about one column, also through joins.
5. If my estimate treats two things as independent, the reply says which, by my own aliases and my tables' own columns. Assumptions that don't fit in a reply are counted and not named.
6. No datagram, however damaged, stops the server or changes anyone else's answer.
7. On evenly spread dates, times or codes, a range or a join is estimated about as well as on whole numbers.
8. An estimate that takes a column's rows to be evenly spread names that column by kind 2, whether that's in a bucket, in a pair's cell or in matching keys.
9. No bound is wider than it is with no links, and a query that follows no link is answered as it is with none.
10. A star is estimated and bounded about as well as its conditions would be on one wide table.
11. One chain of links is counted exactly if its only conditions are on one column of its last table that has up to 200 values. So it is with further links that every row matches, to scans that have no conditions.
12. The minimum estimate never lowers an estimate, and never changes a bound or a refusal.
13. A reply has kind 6, "raised to the minimum", exactly when its estimate is higher than it would be with no minimum. Any other reply is just as it is with none.
14. Conditions on a two-column join's own columns are estimated as well for common values as for others.
15. A two-column join's pairs still count when other tables are joined to either of its columns, with or without links.
16. An alternative is weighed among the values that my other conditions on its columns, and my joins on them, allow. Only alternatives that share a column with each other may be rough.
17. A pair that was given first only wins over a pair of my own conditions if those could use both, with or without links.

## Other rules
- The estimate is worked out to about 15 digits and rounded to the nearest row, but it's at least 1 unless the upper bound is 0.
- The minimum may be written as `+5` or `007`.
- Kind 6 counts toward a reply's 16,384 bytes. So in a reply that was within three bytes of that, it can push out another assumption, which is still counted.
- Rule 3 covers regrouping conditions, moving them above or below a join, reordering joins and swapping an equality's sides. Giving the scans other aliases may change an answer.
- A contradiction across alternatives on several columns gets a limited search. It gives up on a group of related columns after a fixed amount of work, of a few milliseconds, and 22 comparisons can be too much. The bounds still hold then, but the estimate may be above zero.
- The search for an exact star gives up after 10,000 chains. Only a query whose scans link to each other in very many ways has more, such as nine that each link to all the others. Its bounds still hold then, but may not be equal.
- A scan is in one star only. So where two scans link to the same one, the estimate uses one of those links, and takes the other as a join with no link.
- An alternative that's weighed by a join or another condition always names an assumption, unless the bounds are equal, even if its estimate happens to be exact. Its parts have all the columns that are joined to its own.
- If a request has several faults, the refusal names one of them, and which may depend on its order.
- The lower bound is 0 for alternatives that still span several scans once simplified, for a join on two columns or in a cycle, and for an equality within one scan. A star's alternatives are bounded as one table's are.
- Of two pairs that each need a join's column, one that needs fewer wins, and one whose join drops no rows comes last. A condition that asks no more than its column's join does counts as part of the join.
- In a join on two columns, a table that lacks the pair is matched a column at a time, with the paired table whose rows are the most concentrated on a few pairs.
- The form of dates, times or codes is found for each bucket, so a stray value, such as "unknown" or a date that doesn't exist, only makes its own bucket rough.
- One column's times may differ in their separator, their fraction and their Z, and may have a leap second. Where they differ, an estimate can miss a value or two at each end of a range and at a bucket's edges.
- A form never changes the bounds. So a range that has no room for a value, such as `day = "2021-02-31"`, is usually estimated at 1 and not 0.
- A column that has only NULLs, or no rows, can be compared with a number or a text.
- A blank line in a CSV file is skipped, unless it's below the header of a table of one column, where it's a row that holds NULL.
- The server doesn't start, and exits with 2, if a table is damaged or has over two billion rows, or if a pair names something that isn't there. Any file or folder whose name ends in .csv has to be a table, and the others are ignored.
- The server doesn't start, exits with 2, and names the link and its fault, if a link is malformed, names something that isn't there, links a column to itself or numbers with texts, or has a key that repeats a value other than NULL.
- A table's file can't be a symbolic link to something outside the folder.
- Senders aren't limited: anyone who can reach the port may ask as often as they like. Requests are answered in turn, so costly ones hold up the others.
- A request that needs over 512 MB or 10 s gets no reply, and is logged. Joining 32 scans on texts of 100 KB is enough.
- Tables are read once. To pick up a change, restart the server.
