#!/usr/bin/env python3
"""Asks the built server about cars whose columns are related, with and without a minimum estimate."""
from support import server
from support.samples import write_cars
import estimator as e

LINKS = ["cars:plant=plants:id"]

write_cars()

CARS, PLANTS = e.scan(0, "cars"), e.scan(1, "plants")
ALIASES = {"make": 0, "model": 0, "plant": 0, "country": 1}


def having(plan, **wanted):
    for name, literal in wanted.items():
        plan = e.where(plan, e.compare((ALIASES[name], name), "=", literal))
    return plan


def models_below(limit):
    return e.where(CARS, e.compare((0, "model"), "<", limit))


def joined_on(column):
    return e.join(CARS, PLANTS, ((0, column), (1, "id")))


# Each has the estimate, the bounds and the number of assumptions that it gets with no minimum.
CASES = [
    (having(CARS, make=7, model=7, plant=7), (1, 0, 500, 1)),
    (having(models_below(19), make=0), (95, 0, 1000, 1)),
    (having(models_below(20), make=0), (100, 0, 1000, 1)),
    (having(models_below(21), make=0), (105, 0, 1000, 1)),
    (having(joined_on("plant"), make=7, country=3), (40, 0, 1000, 1)),
    (having(joined_on("make"), model=7, country=3), (10, 0, 500, 3)),
    (having(PLANTS, country=3), (2, 2, 2, 0)),
]


def answers(minimum):
    with server.running(links=LINKS, minimum=minimum):
        return [server.ask(plan) for plan, _ in CASES]


def raised(answer, estimate):
    if estimate is None:
        return answer
    return answer._replace(estimate=estimate, assumptions=[("raised to the minimum", [])] + answer.assumptions)


unraised = answers(None)
assert [(*answer[:3], len(answer.assumptions)) for answer in unraised] == [wanted for _, wanted in CASES], unraised

# What each case is raised to, or None if it's left alone.
for minimum, estimates in [
    (1, [None] * len(CASES)),
    (100, [100, 100, None, None, 100, 100, None]),
    (700, [500, 700, 700, 700, 700, 500, None]),
    (1_000_000_000, [500, 1000, 1000, 1000, 1000, 500, None]),
]:
    given = answers(minimum)
    assert given == list(map(raised, unraised, estimates)), (minimum, given)

for minimum in ["0", "-5", "2.5", "many", "1000000001"]:
    message = server.refusal_to_start(links=LINKS, minimum=minimum)
    assert "--min-estimate" in message, message
