#!/usr/bin/env python3
"""Checks that the built server names an even spread within a pair's cell."""
from support import server
from support.checks import check_bounds
import estimator as e

server.write_table("grid", "ab", (
    (1000 * g + k, 10 * g + j) for g in range(20) for k in [*range(9), 999] for j in range(10)))

with server.running(["grid:a,b"]):
    answer = server.ask(
        e.scan(0, "grid"), e.compare((0, "a"), ">=", 9), e.compare((0, "a"), "<", 1009), e.compare((0, "b"), ">=", 10))
    check_bounds(answer, 90)
    assert answer.estimate == 90 or ("even spread", [[(0, "a")]]) in answer.assumptions, answer
