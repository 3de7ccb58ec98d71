#!/usr/bin/env python3
"""Asks the built server README.md's query on the folder example/, with each of the options it shows."""
import pathlib
import shutil

from support import server
import estimator as e

PAIRS = ["customers:city,state"]
ORDERS = e.join(e.scan(0, "orders"), e.scan(1, "customers"), ((0, "customer"), (1, "id")))
IN_MUNICH = e.both(e.compare((1, "city"), "=", "Munich"), e.compare((1, "state"), "=", "Bavaria"))
INDEPENDENT = ("independent keys", [[(1, "id")], [(1, "city"), (1, "state")]])
RAISED = ("raised to the minimum", [])

shutil.copytree(pathlib.Path(__file__).resolve().parents[1] / "example", "tables")

for links, minimum, wanted in [
    ([], None, e.Answer(5, 3, 9, [INDEPENDENT], 0)),
    (["orders:customer=customers:id"], None, e.Answer(6, 6, 6, [], 0)),
    ([], "+8", e.Answer(8, 3, 9, [RAISED, INDEPENDENT], 0)),
    ([], "007", e.Answer(7, 3, 9, [RAISED, INDEPENDENT], 0)),
    ([], "100", e.Answer(9, 3, 9, [RAISED, INDEPENDENT], 0)),
]:
    with server.running(PAIRS, links, minimum):
        answer = server.ask(ORDERS, IN_MUNICH)
        assert answer == wanted, (links, minimum, answer)
