#!/usr/bin/env python3
"""Asks the built server for estimates that a planner chooses its joins by."""
import functools

from support import server
import estimator as e


def ask(plan, *conditions):
    return e.ask(server.ADDRESS, functools.reduce(e.where, conditions, plan), timeout=10)


# An even spread within a pair's cell is named. The true count is 90.
server.write_table("grid", "ab", (
    (1000 * g + k, 10 * g + j) for g in range(20) for k in [*range(9), 999] for j in range(10)))

with server.running(["grid:a,b"]):
    answer = ask(e.scan(0, "grid"),
                 e.compare((0, "a"), ">=", 9), e.compare((0, "a"), "<", 1009), e.compare((0, "b"), ">=", 10))
    assert answer.lower <= 90 <= answer.upper, answer
    assert answer.estimate == 90 or ("even spread", [[(0, "a")]]) in answer.assumptions, answer
