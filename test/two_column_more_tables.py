#!/usr/bin/env python3
"""Checks on the built server that a two-column join's pairs count with other tables joined to its columns."""
from support import server
from support.checks import check_close
from support.samples import OFFER_PAIRS, OFFERED, write_offers
import estimator as e

WITH_PARTS = e.join(OFFERED, e.scan(2, "parts"), ((0, "part"), (2, "id")))
WITH_BOTH = e.join(WITH_PARTS, e.scan(3, "suppliers"), ((0, "supplier"), (3, "id")))

write_offers()
server.write_table("parts", ["id"], ([i] for i in range(2000)))
server.write_table("suppliers", ["id"], ([i] for i in range(1000)))

for links in [[], ["lines:part=parts:id"], ["offers:part=parts:id", "lines:supplier=suppliers:id"]]:
    with server.running(OFFER_PAIRS, links):
        for plan in [WITH_PARTS, WITH_BOTH]:
            check_close(server.ask(plan), 80_000, links)
            check_close(server.ask(plan, e.compare((2, "id"), "<", 200)), 8000, links)
