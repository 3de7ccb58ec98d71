# The protocol
A client sends a request in one datagram, and gets the reply in one. The server keeps nothing between requests, so if a reply doesn't come, send the request again. One that runs past the server's limits on memory or time never gets a reply, so give up after a few tries.

| Field | Bytes |
|-|-|
| `varint` | An unsigned LEB128 number: seven bits in each byte, lowest first |
| `bytes` | A `varint` length, and that many bytes |
| `name` | `bytes` that are UTF-8. Case matters |
| `count` | `bytes` that are a big-endian number of any size. Zero has no bytes |
| `alias` | One byte of the client's choosing, which names one use of a table |
| `column` | The `alias` of a scan that's below this node, and the column's `name` |
| `literal` | `00` and a 64-bit integer as a zigzag `varint` (0, -1, 1, -2 and so on), or `01` and a text as `bytes` |

## A request
`52 51` ("RQ"), the version `01`, four bytes of id that the reply repeats, and a `plan`. It can have up to 8,192 bytes and 32 scans. A datagram that doesn't begin with "RQ", or ends before its id does, gets no reply.

Each node of the tree is a tag, followed by its fields.

| Tag | `plan` | Fields |
|-|-|-|
| `01` | scan | `alias`, the table's `name` |
| `02` | filter | `plan`, `condition` |
| `03` | join | `plan`, `plan`, a `varint`, and that many pairs of `column`s that have to be equal |

A join is an inner join, in which NULL equals nothing. With no pairs it's a cross product. As long as each scan keeps its alias, the shape of the tree makes no difference to the answer.

| Tag | `condition` | Fields |
|-|-|-|
| `10` to `15` | `=`, `!=`, `<`, `<=`, `>` and `>=`, in that order | `column`, `literal` |
| `16` | in | `column`, a `varint`, and that many `literal`s |
| `17` | is null | `column` |
| `20` | not | `condition` |
| `21` | and | `condition`, `condition` |
| `22` | or | `condition`, `condition` |

Conditions mean what they do in SQL, so a NULL passes neither `x = 1` nor `not (x = 1)`. An empty `in` is false for every row. Texts are compared by their bytes.

## A reply
`52 41` ("RA"), the version `01`, the request's id, and a status byte.

Status 0 is an answer, and is followed by three `count`s: the estimate, the lower bound and the upper bound. Both bounds are inclusive. Then a `varint` says how many assumptions there are, and they fill the rest of the datagram. A reply has at most 16,384 bytes, so if it ends sooner than that number says, the others didn't fit.

An assumption is a kind byte, a `varint`, and that many parts. A part is a `varint` and that many `column`s. Only the estimate depends on assumptions, and an answer whose bounds are equal has none.

| Kind | What was assumed |
|-|-|
| 1 | **Independent conditions.** The conditions on each part are independent of those on the others. Beside a condition on several scans, or an alternative whose columns are joined or tested elsewhere, one part stands for the rest of the query. Such an alternative's part also has the columns that are joined to its own. A link's two columns stand for a condition on either of them, or for reaching a row by that link |
| 2 | **Even spread.** The rows of a histogram's bucket, or of a pair's cell, are spread evenly over its values, in this one column |
| 3 | **Independent within cells.** The two parts are a selected pair of columns, which are independent only within each cell of the pair's grid |
| 4 | **Independent keys.** Within one scan, or one star of linked scans, the parts are independent. Each join key is a part, and the columns of the other conditions are the last |
| 5 | **Matching keys.** The parts are joined to each other. Where their buckets overlap, the side with fewer values finds all of them in the other, and a bucket's values are equally frequent. A part has two columns where selected pairs were matched as one key |
| 6 | **Raised to the minimum.** The estimate is higher than it would be without the server's `--min-estimate N`. It has no parts, so its bytes are `06 00` |

With that option, an estimate that has assumptions and is less than N is raised to N, or to the upper bound if that's less. Kind 6 then comes first, and counts in the number of assumptions. An estimate that's already at its upper bound isn't raised, so its reply has no kind 6.

Any other status is a refusal, and is followed by the `name` of the table or column at fault, which is empty if there's none.

| Status | Why the request was refused |
|-|-|
| 1 | It's cut short, has bytes left over, or has an unknown tag or a name that isn't UTF-8 |
| 2 | Its version isn't 1 |
| 3 | It has too many bytes or scans |
| 4 | There's no such table |
| 5 | The table has no such column |
| 6 | A column's alias isn't that of a scan below it |
| 7 | A number is compared or joined with a text |
| 8 | Two scans have the same alias |
