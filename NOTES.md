# Notes

## Open questions about the spec
SPEC.md is a brief, so these were decided here.

- **What is a "compact binary tree"?** Both readings hold: it's encoded in bytes, and no node has more than two children.
- **How are tables supplied, and who selects the column pairs?** Tables are CSV files in a folder, and the operator names the pairs on the command line.
- **What does a condition mean for a missing value?** What it does in SQL: a comparison with NULL is unknown, and only rows whose condition is true count.
- **Is the estimate a whole number too?** Yes. A float couldn't always lie between two large whole bounds.
- **Who may ask?** Anyone who can reach the port. The spec has no accounts, so the server belongs on a trusted network.

## Rules that must always hold
1. The true count is never below the lower bound or above the upper bound.
2. The estimate is never outside the bounds.
3. Reordering my conditions, or repeating one, never changes the answer.
4. Contradictory ranges on a column give exactly zero rows.
5. If my estimate treats two things as independent, the reply says which.
6. No datagram, however damaged, stops the server or changes anyone else's answer.
