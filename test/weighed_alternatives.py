#!/usr/bin/env python3
"""Checks that the built server weighs an alternative among the values that other conditions and joins allow."""
from support import server
from support.checks import check_close
from support.samples import SALE_PAIRS, STAFFED, equals, write_cars, write_sales
import estimator as e

CARS = e.scan(0, "cars")
CUBES = e.join(e.scan(0, "cube"), e.scan(1, "cube"), ((0, "a"), (1, "a")))
APART = e.both(e.compare((0, "a"), "<", 3), e.compare((1, "a"), ">", 5))


def id_is(operator, number):
    return e.compare((0, "id"), operator, number)


def or_make(condition):
    return e.either(condition, equals(0, make=7))


def recalled_in(table):
    return e.join(CARS, e.scan(1, table), ((0, "id"), (1, "car")))


write_cars()
write_sales()
server.write_table("recalls", ["car"], ([i] for i in range(1000)))
server.write_table("scattered", ["car"], ([i] for i in [*range(999), 99_999]))
server.write_table("cube", "abc", ((i // 100, i // 10 % 10, i % 10) for i in range(1000)))

for links in [[], ["recalls:car=cars:id", "scattered:car=cars:id"]]:
    with server.running(SALE_PAIRS, links):
        for plan, conditions, rows in [
            (CARS, [id_is("<", 1000), or_make(id_is("<", 500))], 505),
            (CARS, [id_is(">=", 99_000), or_make(id_is("<", 99_500))], 505),
            (recalled_in("recalls"), [or_make(id_is("<", 500))], 505),
            (recalled_in("scattered"), [or_make(id_is("<", 500))], 505),
            (CUBES, [e.either(APART, equals(0, c=1))], 10_000),
            (STAFFED, [e.either(equals(1, store=0), equals(1, day=5))], 10_099),
        ]:
            answer = server.ask(plan, *conditions)
            check_close(answer, rows, links)
            for _, parts in answer.assumptions:
                assert len(sum(parts, [])) == len(set(sum(parts, []))), answer
