# The protocol
A client sends a request in one datagram, and gets the reply in one. The server keeps nothing between requests, so if a reply doesn't come, send the request again.

| Field | Bytes |
|-|-|
| `varint` | An unsigned LEB128 number: seven bits in each byte, lowest first |
| `bytes` | A `varint` length, and that many bytes |
| `name` | `bytes` that are UTF-8. Case matters |
| `count` | `bytes` that are a big-endian number of any size. Zero has no bytes |
| `alias` | One byte of the client's choosing, which names one use of a table |

## A request
`52 51` ("RQ"), the version `01`, four bytes of id that the reply repeats, and a `plan`. It can have up to 8,192 bytes. A datagram that doesn't begin with "RQ", or ends before its id does, gets no reply.

Each node of the tree is a tag, followed by its fields.

| Tag | `plan` | Fields |
|-|-|-|
| `01` | scan | `alias`, the table's `name` |

## A reply
`52 41` ("RA"), the version `01`, the request's id, and a status byte.

Status 0 is an answer, and is followed by three `count`s: the estimate, the lower bound and the upper bound. Both bounds are inclusive.

Any other status is a refusal, and is followed by the `name` of the table or column at fault, which is empty if there's none.

| Status | Why the request was refused |
|-|-|
| 1 | It's cut short, has bytes left over, or has an unknown tag or a name that isn't UTF-8 |
| 2 | Its version isn't 1 |
| 3 | It's too large |
| 4 | There's no such table |
