#!/usr/bin/env python3
"""Gives the built server a large table, the costliest requests that fit, and a flood of junk."""
import functools
import random
import socket
import time

from support import server
from support.checks import check_bounds
from support.samples import nested
import estimator as e

MAX_PLAN_SIZE = 8192 - 7
ROWS = 1_000_000
WIDE = [first + second for first in "abcdefghijklmnopqrstuvwxyz" for second in "abcdefghijklmnopqrst"]
rng = random.Random(1)


def largest(build):
    """Returns build(n) for the largest n whose plan fits in a request."""
    fits = 1
    for step in (2**power for power in reversed(range(14))):
        if len(build(fits + step)) <= MAX_PLAN_SIZE:
            fits += step
    return build(fits)


def joined(table, equalities=()):
    plan = functools.reduce(e.join, (e.scan(alias, table) for alias in range(31)))
    return e.join(plan, e.scan(31, table), *equalities)


def wide_test(alias, i):
    return e.compare((alias, WIDE[i % len(WIDE)]), "<", 50)


def paired_test(i):
    return e.both(e.compare((0, "a"), "!=", i * 7), e.compare((0, "b"), "!=", i))


def weighed(listed, alternatives):
    """Each alternative is on a pair's columns, and has to be weighed among what two lists allow."""
    lists = (e.negation(e.one_of((0, name), range(0, 3 * listed, 3))) for name in "ab")
    others = (e.either(e.compare((0, "a"), "!=", 3 * i + 1), e.compare((0, "b"), "!=", 3 * i + 1))
              for i in range(alternatives))
    return functools.reduce(e.where, [*lists, *others], BIG)


def seating(seats):
    """One guest too many for the seats. Showing that takes a case for each way to seat the rest."""
    return functools.reduce(e.both, (
        functools.reduce(e.either, (e.compare((seat, "aa"), "=", guest) for seat in range(seats)))
        for guest in range(seats + 1)))


BIG = e.scan(0, "big")
PLANS = {
    "negations": lambda n: e.where(BIG, b"\x20" * n + e.is_null((0, "a"))),
    "filters": lambda n: b"\x02" * n + BIG + e.negation(e.is_null((0, "a"))) * n,
    "a list": lambda n: e.where(BIG, e.one_of((0, "a"), range(0, 2 * n, 2))),
    "nested columns": lambda n: e.where(e.scan(0, "wide"), nested([wide_test(0, i) for i in range(n)])),
    "nested scans": lambda n: e.where(joined("wide"), nested([wide_test(i % 32, i) for i in range(n)])),
    "pairs": lambda n: e.where(BIG, functools.reduce(e.either, map(paired_test, range(n)))),
    "weighed by short lists": lambda n: weighed(12, n),
    "weighed by long lists": lambda n: weighed(600, n),
    "a few weighed by lists": lambda n: weighed(n, 4),
    "weighed by a join": lambda n: e.where(
        joined("wide", [((0, "aa"), (i % 32, WIDE[i // 32])) for i in range(n)]),
        e.either(e.one_of((0, "aa"), range(0, 2 * n, 2)), e.is_null((0, "zt")))),
    "one class": lambda n: joined("wide", [((0, "aa"), (i % 32, WIDE[i // 32])) for i in range(n)]),
    "many classes": lambda n: joined(
        "wide", [((i % 31, WIDE[i // 31 % 260]), (i % 31 + 1, WIDE[260 + i // 31 % 260])) for i in range(n)]),
}

server.write_table("big", ["id", "a", "b", "name"], (
    (i, rng.randrange(10**5), int(5000 * rng.random() ** 2), f"name {i % 50_000}") for i in range(ROWS)))
server.write_table("wide", WIDE, ([int(900 * rng.random() ** 2) for _ in WIDE] for _ in range(1500)))
server.write_table("twins", "xyz", ((i, i, i) for i in range(1000)))
server.write_table("essays", ["text"], ([f"{i} " + "x" * 100_000] for i in range(200)))

started = time.monotonic()
with server.running(["big:a,b"]):
    print(f"started in {time.monotonic() - started:.1f} s")
    for name, build in PLANS.items():
        plan = largest(build)
        started = time.monotonic()
        answer = server.ask(plan, attempts=1)
        print(f"{name}: {(time.monotonic() - started) * 1000:.0f} ms")
        check_bounds(answer, about=name)

    for seats in range(2, 30):
        started = time.monotonic()
        answer = server.ask(e.where(joined("wide"), seating(seats)), attempts=1)
        print(f"{seats} seats: {(time.monotonic() - started) * 1000:.0f} ms")
        assert answer.lower == 0 and (seats > 4 or answer.upper == 0)

    assert server.ask(joined("big"))[:3] == (ROWS**32,) * 3
    on_ids = joined("big", [((alias, "id"), (alias + 1, "id")) for alias in range(31)])
    assert server.ask(on_ids)[:3] == (ROWS,) * 3

    with socket.socket(socket.AF_INET, socket.SOCK_DGRAM) as udp:
        udp.connect(server.ADDRESS)
        udp.settimeout(10)
        for plan, status in [(b"\x03" * MAX_PLAN_SIZE, 1), (b"\x02" * 65_500, 3)]:
            udp.send(b"RQ\x01abcd" + plan)
            assert udp.recv(100) == b"RA\x01abcd" + bytes([status, 0])

        # This runs past the limit on memory, so only the request after it is answered.
        udp.send(b"RQ\x01lost" + joined("essays", [((0, "text"), (alias, "text")) for alias in range(32)]))
        udp.send(b"RQ\x01next" + BIG)
        assert udp.recv(100).startswith(b"RA\x01next\x00")

        udp.send(b"")
        for _ in range(20_000):
            udp.send(b"RQ\x01abcd\x02" + BIG + rng.randbytes(rng.randrange(40)))
    assert server.ask(BIG, timeout=1, attempts=10)[:3] == (ROWS,) * 3


def star_test(i):
    return e.both(e.compare((i % 32, "a"), "!=", i * 7), e.compare((i % 32, "b"), "!=", i))


# One scan of the twins isn't joined, so the search for an exact star tries all that it may.
STAR = joined("big", [((0, "a"), (alias, "id")) for alias in range(1, 32)])
LINKED_PLANS = {
    "a star's pairs": largest(lambda n: e.where(STAR, functools.reduce(e.either, map(star_test, range(n))))),
    "a star's nested scans": largest(lambda n: e.where(STAR, nested([star_test(i) for i in range(n)]))),
    "a long chain": joined("big", [((alias, "a"), (alias + 1, "id")) for alias in range(31)]),
    "every chain": joined("twins", [((0, "x"), (alias, name)) for alias in range(31) for name in "xyz"]),
}

started = time.monotonic()
with server.running(["big:a,b"], ["big:a=big:id"] + [f"twins:{a}=twins:{b}" for a, b in ["xy", "yz", "zx"]]):
    print(f"started with links in {time.monotonic() - started:.1f} s")
    assert server.ask(STAR)[:3] == (ROWS,) * 3
    for name, plan in LINKED_PLANS.items():
        started = time.monotonic()
        answer = server.ask(plan, attempts=1)
        print(f"{name}: {(time.monotonic() - started) * 1000:.0f} ms")
        check_bounds(answer, about=name)
