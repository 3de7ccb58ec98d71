#!/usr/bin/env python3
"""Asks the built server about extreme values and tangled joins, each in two arrangements.

The proofs say nothing of a request that panics, so this checks that each one is answered.
"""
import functools
import random

from support import server
from support.checks import check_bounds
import estimator as e

ROWS = 600
rng = random.Random(1)

# Most columns have too many values to be known exactly, in buckets that are very wide or narrow.
NUMBERS = {
    "ends": lambda: rng.choice([-2**63 + rng.randrange(150), 2**63 - 1 - rng.randrange(150)]),
    "powers": lambda: rng.choice([-1, 1]) * 2**rng.randrange(63) + rng.randrange(3),
    "dense": lambda: rng.randrange(250),
    "skewed": lambda: rng.choice([None, 0, rng.randrange(10**4), rng.randrange(10**4)]),
    "one": lambda: 0,
    "nothing": lambda: None,
}
TEXTS = {
    "prefixed": lambda: "the same long beginning " + str(rng.randrange(400)),
    "padded": lambda: "a" + "\x01" * rng.randrange(300),
    "unicode": lambda: "".join(rng.choices("a\x7fé\uffff\U0010ffff", k=rng.randint(1, 6))),
    "nothing": lambda: None,
}
COLUMNS = NUMBERS | TEXTS


def random_condition(aliases, depth):
    """A condition is its bytes, or a way to connect some conditions and a list of them."""
    if depth > 0:
        parts = [random_condition(aliases, rng.randrange(depth)) for _ in range(rng.randint(2, 3))]
        return rng.choice([e.both, e.either]), parts
    name = rng.choice(list(COLUMNS))
    column, literal = (rng.choice(aliases), name), COLUMNS[name]()
    test = e.is_null(column) if literal is None else e.compare(column, rng.choice(e.OPERATORS), literal)
    return rng.choice([test, e.negation(test)])


def random_equality(aliases):
    names = list(rng.choice([NUMBERS, TEXTS]))
    name = rng.choice(names)
    return (rng.choice(aliases), name), (rng.choice(aliases), rng.choice([name, rng.choice(names)]))


def jumbled(items):
    repeated = items + [item for item in items if rng.random() < 0.2]
    return rng.sample(repeated, len(repeated))


def write_condition(condition):
    if isinstance(condition, bytes):
        return condition
    connect, parts = condition
    return functools.reduce(connect, map(write_condition, jumbled(parts)))


def write_plan(scans, equalities, conditions):
    first, *others = [e.scan(*scan) for scan in rng.sample(scans, len(scans))]
    pairs = [rng.sample(equality, 2) for equality in jumbled(equalities)]
    plan = e.join(first, functools.reduce(e.join, others), *pairs) if others else first
    return functools.reduce(e.where, map(write_condition, jumbled(conditions)), plan)


for table, rows in [("first", ROWS), ("second", ROWS), ("empty", 0)]:
    server.write_table(table, COLUMNS, ([draw() for draw in COLUMNS.values()] for _ in range(rows)))

guesses = 0
with server.running(["first:ends,padded", "first:dense,skewed", "second:skewed,dense",
                     "second:nothing,unicode", "empty:dense,skewed"]):
    for _ in range(5000):
        aliases = rng.sample(range(256), rng.randint(1, 5))
        scans = [(alias, *rng.choices(["first", "second", "empty"], [20, 20, 1])) for alias in aliases]
        equalities = [random_equality(aliases) for _ in range(rng.randrange(2 * len(aliases) - 1))]
        conditions = [random_condition(aliases, rng.randrange(3)) for _ in range(rng.randrange(3))]
        answer, again = (server.ask(write_plan(scans, equalities, conditions)) for _ in range(2))
        assert answer == again, (scans, equalities, conditions, answer, again)
        check_bounds(answer)
        guesses += answer.lower < answer.upper

print(f"{guesses} answers were guesses")
assert guesses > 1000
