#!/usr/bin/env python3
"""Fills requests with random mixes of costly parts, and checks that each is answered.

Parts that are cheap alone can multiply each other's cost, and the server doesn't answer a request
that runs past its limits on memory and time.
"""
import bisect
import functools
import random
import string
import time

from support import server
from support.checks import check_bounds
from support.samples import nested, skewed
import estimator as e

NAMES = string.ascii_letters  # Short names let the most fit.
KEY = (0, "a")
SCANS = functools.reduce(e.join, (e.scan(alias, "t") for alias in range(31))), e.scan(31, "t")
ROOM = 8192 - 7 - len(e.join(*SCANS))
rng = random.Random(1)


def column(i):
    return i % 32, NAMES[i // 32 % len(NAMES)]


def has_value(i):
    return e.compare(column(i), "!=", 1)


def is_seated(guest):
    """Each seven guests share six seats, which is too many cases for the search for contradictions."""
    return functools.reduce(e.either, (
        e.compare(column(-1 - guest // 7 * 6 - seat), "=", guest % 7) for seat in range(6)))


# Each part can be made in any size. A request has one of the joins, and any of the conditions.
JOINS = {
    "one class": lambda n: [(KEY, column(i)) for i in range(n)],
    "many classes": lambda n: [(column(2 * i), column(2 * i + 1)) for i in range(n)],
}
CONDITIONS = {
    "a list": lambda n: e.negation(e.one_of(KEY, range(0, 2 * n, 2))),
    "nested keys": lambda n: nested([e.compare(column(i), ["=", "!="][i % 2 == 0], 2 * i + 1) for i in range(n)]),
    "nested others": lambda n: nested([e.is_null(column(-1 - i)) for i in range(n)]),
    "alternatives": lambda n: functools.reduce(e.both, (e.either(has_value(i), has_value(-1 - i)) for i in range(n))),
    "puzzles": lambda n: functools.reduce(e.both, map(is_seated, range(n))),
}


def most_that_fit(size_of, room):
    return bisect.bisect(range(1, 3000), room, key=size_of)


def mixed(join, conditions):
    """Divides the room among these parts at random."""
    weights = [rng.random() for _ in range(1 + len(conditions))]
    join_room, *rooms = (ROOM * weight / sum(weights) for weight in weights)
    joined = lambda n: e.join(*SCANS, *join(n))
    plan = joined(most_that_fit(lambda n: len(joined(n)) - len(joined(0)), join_room))
    for condition, room in zip(conditions, rooms):
        if size := most_that_fit(lambda n: len(e.where(b"", condition(n))), room):
            plan = e.where(plan, condition(size))
    return plan


server.write_table("t", NAMES, (
    [None if rng.random() < 0.1 else skewed(rng, 9000) for _ in NAMES] for _ in range(3000)))

slowest = 0
with server.running(["t:a,b"]):
    for _ in range(60):
        join, conditions = rng.choice(list(JOINS)), rng.sample(list(CONDITIONS), rng.randint(1, 3))
        plan = mixed(JOINS[join], [CONDITIONS[name] for name in conditions])
        started = time.monotonic()
        try:
            answer = server.ask(plan, timeout=15, attempts=1)
        except TimeoutError:
            raise AssertionError(f"no answer to {join} with {conditions}") from None
        slowest = max(slowest, time.monotonic() - started)
        check_bounds(answer)

print(f"the slowest took {slowest:.2f} s")
