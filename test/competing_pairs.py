#!/usr/bin/env python3
"""Checks on the built server that a join's column doesn't take a column from a pair of conditions."""
from support import server
from support.checks import check_close
from support.samples import equals, write_cars
import estimator as e

CARS = e.scan(0, "cars")
BUILT = e.join(CARS, e.scan(1, "plants"), ((0, "plant"), (1, "id")))
PAIRS = ["cars:plant,model", "cars:make,model"]

write_cars()

for pairs, by_first_pair in [(PAIRS, 5), (PAIRS[::-1], 10)]:
    for links in [[], ["cars:plant=plants:id"]]:
        with server.running(pairs, links):
            for condition in [equals(0, make=7, model=7), equals(0, model=7)]:
                check_close(server.ask(BUILT, condition), 500, (pairs, links))
            for plan in [CARS, BUILT]:
                answer = server.ask(plan, equals(0, make=7, model=7, plant=7))
                assert answer[:3] == (by_first_pair, 0, 500), answer
