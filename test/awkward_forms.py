#!/usr/bin/env python3
"""Asks the built server about extreme dates, times and codes, with damaged literals and odd joins.

The proofs say nothing of a request that panics, so this checks that each one is answered.
"""
import collections
import operator
import random

from support import server
from support.checks import check_bounds
import estimator as e

rng = random.Random(1)
HOLDS = dict(zip(e.OPERATORS, [operator.eq, operator.ne, operator.lt, operator.le, operator.gt, operator.ge]))


def digits(size):
    return "".join(rng.choices("0123456789", k=size))


def date(year="2020"):
    return f"{year}-{rng.randint(1, 12):02}-{rng.randint(1, 28):02}"


def clock():
    return f"{rng.randrange(24):02}:{rng.randrange(60):02}:{rng.randrange(60):02}"


COLUMNS = {
    "dates": date,
    "far dates": lambda: date(rng.choice(["0000", "9999"])),
    "false dates": lambda: f"2020-{digits(2)}-{digits(2)}",
    "stray values": lambda: rng.choice([date() + "?", None] + [date()] * 20),
    "times": lambda: f"{date()} {clock()}",
    "fine times": lambda: f"{date(digits(4))}T{clock()}.{digits(18)}Z",
    "one instant": lambda: f"2020-03-09T14:00:00.{'0' * 20}{digits(3)}Z",
    "mixed times": lambda: f"2020-03-0{rng.randint(8, 9)}{rng.choice(' T')}{rng.choice([clock(), '23:59:60'])}"
                           + rng.choice(["", "." + digits(rng.randint(1, 25))]) + rng.choice(["", "Z"]),
    "codes": lambda: "C" + digits(3),
    "longer codes": lambda: "C" + digits(4),
    "widest codes": lambda: "0" + digits(18),
    "date-like codes": lambda: "2020-03-" + digits(3),
    "prefixed codes": lambda: "the same long beginning é" + digits(3),
}


def random_literal(name):
    text = COLUMNS[name if rng.random() < 0.9 else rng.choice(list(COLUMNS))]() or ""
    at, odd = rng.randrange(len(text) + 1), rng.choice("\0 -./09:TZ\U0010ffff")
    return rng.choice([text, text[:at], text[:at] + odd, text[:at] + odd + text[at + 1:], text + odd])


TABLES = {table: {name: [draw() for _ in range(rows)] for name, draw in COLUMNS.items()}
          for table, rows in [("first", 1500), ("second", 700)]}
for table, columns in TABLES.items():
    server.write_table(table, columns, zip(*columns.values()))

guesses = 0
with server.running(["first:dates,times", "first:mixed times,codes", "first:prefixed codes,fine times"]):
    for _ in range(5000):
        names = rng.choices(list(COLUMNS), k=2)
        plan, matches = e.scan(0, "first"), [1] * 1500
        if rng.random() < 0.5:
            other = rng.choice([names[0], rng.choice(list(COLUMNS))])
            plan = e.join(plan, e.scan(1, "second"), ((0, names[0]), (1, other)))
            frequencies = collections.Counter(filter(None, TABLES["second"][other]))
            matches = [frequencies[cell] for cell in TABLES["first"][names[0]]]
        for name in rng.choices(names, k=rng.randrange(4)):
            sign, literal = rng.choice(e.OPERATORS), random_literal(name)
            plan = e.where(plan, e.compare((0, name), sign, literal))
            matches = [rows if cell is not None and HOLDS[sign](cell, literal) else 0
                       for rows, cell in zip(matches, TABLES["first"][name])]
        answer = server.ask(plan)
        check_bounds(answer, sum(matches), plan)
        guesses += answer.lower < answer.upper

    for name in COLUMNS:
        try:
            server.ask(e.where(e.scan(0, "first"), e.compare((0, name), "<", 731)))
            raise AssertionError(f"{name} were compared with a number")
        except e.Refused as refusal:
            assert refusal.args == ("wrong kind", name)

print(f"{guesses} answers were guesses")
assert guesses > 1000
