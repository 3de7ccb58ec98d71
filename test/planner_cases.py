#!/usr/bin/env python3
"""Asks the built server for estimates that a planner chooses its joins by."""
import functools

from support import server
import estimator as e


def ask(plan, *conditions):
    return e.ask(server.ADDRESS, functools.reduce(e.where, conditions, plan), timeout=10)


def is_close(answer, rows):
    return answer.lower <= rows <= answer.upper and abs(answer.estimate - rows) <= rows / 10


def equals(alias, **wanted):
    return functools.reduce(e.both, (e.compare((alias, name), "=", value) for name, value in wanted.items()))


# An even spread within a pair's cell is named. The true count is 90.
server.write_table("grid", "ab", (
    (1000 * g + k, 10 * g + j) for g in range(20) for k in [*range(9), 999] for j in range(10)))

with server.running(["grid:a,b"]):
    answer = ask(e.scan(0, "grid"),
                 e.compare((0, "a"), ">=", 9), e.compare((0, "a"), "<", 1009), e.compare((0, "b"), ">=", 10))
    assert answer.lower <= 90 <= answer.upper, answer
    assert answer.estimate == 90 or ("even spread", [[(0, "a")]]) in answer.assumptions, answer

# A join's column doesn't take a column from a pair of conditions.
server.write_table("cars", ["id", "make", "model", "plant"], (
    (i, i % 100, i % 200, i % 50) for i in range(100_000)))
server.write_table("plants", ["id", "country"], ((i, i // 2) for i in range(50)))
CARS = e.scan(0, "cars")
BUILT = e.join(CARS, e.scan(1, "plants"), ((0, "plant"), (1, "id")))
CAR_PAIRS = ["cars:plant,model", "cars:make,model"]

for pairs, by_first_pair in [(CAR_PAIRS, 5), (CAR_PAIRS[::-1], 10)]:
    for links in [[], ["cars:plant=plants:id"]]:
        with server.running(pairs, links):
            for condition in [equals(0, make=7, model=7), equals(0, model=7)]:
                assert is_close(answer := ask(BUILT, condition), 500), answer
            for plan in [CARS, BUILT]:
                answer = ask(plan, equals(0, make=7, model=7, plant=7))
                assert answer[:3] == (by_first_pair, 0, 500), answer

# Conditions on a two-column join's own columns, for common values and others.
SLOTS = [(store, day) for store in range(100) for day in range(100)]
server.write_table("shifts", ["store", "day"], SLOTS)
server.write_table("sales", ["store", "day"], SLOTS + SLOTS[:100] * 99)
STAFFED = e.join(e.scan(0, "sales"), e.scan(1, "shifts"), ((0, "store"), (1, "store")), ((0, "day"), (1, "day")))
SALE_PAIRS = ["sales:store,day", "shifts:store,day"]

OFFERS = [(part, (part + 250 * k) % 1000) for part in range(2000) for k in range(4)]
server.write_table("offers", ["part", "supplier"], OFFERS)
server.write_table("lines", ["part", "supplier"], OFFERS * 10)
OFFERED = e.join(e.scan(0, "lines"), e.scan(1, "offers"),
                 ((0, "part"), (1, "part")), ((0, "supplier"), (1, "supplier")))
OFFER_PAIRS = ["lines:part,supplier", "offers:part,supplier"]

with server.running(SALE_PAIRS + OFFER_PAIRS):
    assert is_close(answer := ask(STAFFED), 19_900), answer
    for alias in [0, 1]:
        for plan, condition, rows in [
            (STAFFED, equals(alias, store=0), 10_000),
            (STAFFED, equals(alias, store=0, day=5), 100),
            (STAFFED, e.compare((alias, "store"), "<", 10), 10_900),
            (STAFFED, equals(alias, store=1), 100),
            (STAFFED, equals(alias, day=5), 199),
            (OFFERED, equals(alias, part=5), 40),
            (OFFERED, equals(alias, supplier=5), 80),
        ]:
            assert is_close(answer := ask(plan, condition), rows), (rows, answer)

# A two-column join's pairs still count when other tables are joined to its columns.
server.write_table("parts", ["id"], ([i] for i in range(2000)))
server.write_table("suppliers", ["id"], ([i] for i in range(1000)))
WITH_PARTS = e.join(OFFERED, e.scan(2, "parts"), ((0, "part"), (2, "id")))
WITH_BOTH = e.join(WITH_PARTS, e.scan(3, "suppliers"), ((0, "supplier"), (3, "id")))

for links in [[], ["lines:part=parts:id"], ["offers:part=parts:id", "lines:supplier=suppliers:id"]]:
    with server.running(OFFER_PAIRS, links):
        for plan in [WITH_PARTS, WITH_BOTH]:
            assert is_close(answer := ask(plan), 80_000), (links, answer)
            assert is_close(answer := ask(plan, e.compare((2, "id"), "<", 200)), 8000), (links, answer)

# An alternative is weighed among the values that other conditions and joins allow.
server.write_table("recalls", ["car"], ([i] for i in range(1000)))
server.write_table("scattered", ["car"], ([i] for i in [*range(999), 99_999]))
server.write_table("cube", "abc", ((i // 100, i // 10 % 10, i % 10) for i in range(1000)))


def id_is(operator, number):
    return e.compare((0, "id"), operator, number)


def or_make(condition):
    return e.either(condition, equals(0, make=7))


def recalled_in(table):
    return e.join(CARS, e.scan(1, table), ((0, "id"), (1, "car")))


CUBES = e.join(e.scan(0, "cube"), e.scan(1, "cube"), ((0, "a"), (1, "a")))
APART = e.both(e.compare((0, "a"), "<", 3), e.compare((1, "a"), ">", 5))

for links in [[], ["recalls:car=cars:id", "scattered:car=cars:id"]]:
    with server.running(SALE_PAIRS, links):
        for plan, conditions, rows in [
            (CARS, [id_is("<", 1000), or_make(id_is("<", 500))], 505),
            (CARS, [id_is(">=", 99_000), or_make(id_is("<", 99_500))], 505),
            (recalled_in("recalls"), [or_make(id_is("<", 500))], 505),
            (recalled_in("scattered"), [or_make(id_is("<", 500))], 505),
            (CUBES, [e.either(APART, equals(0, c=1))], 10_000),
            (STAFFED, [e.either(equals(1, store=0), equals(1, day=5))], 10_099),
        ]:
            assert is_close(answer := ask(plan, *conditions), rows), (rows, answer)
            for _, parts in answer.assumptions:
                assert len(sum(parts, [])) == len(set(sum(parts, []))), answer
