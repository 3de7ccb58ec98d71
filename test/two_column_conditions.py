#!/usr/bin/env python3
"""Asks the built server for conditions on a two-column join's own columns, for common values and others."""
from support import server
from support.checks import check_close
from support.samples import OFFER_PAIRS, OFFERED, SALE_PAIRS, STAFFED, equals, write_offers, write_sales
import estimator as e

write_sales()
write_offers()

with server.running(SALE_PAIRS + OFFER_PAIRS):
    check_close(server.ask(STAFFED), 19_900)
    for alias in [0, 1]:
        for plan, condition, rows in [
            (STAFFED, equals(alias, store=0), 10_000),
            (STAFFED, equals(alias, store=0, day=5), 100),
            (STAFFED, e.compare((alias, "store"), "<", 10), 10_900),
            (STAFFED, equals(alias, store=1), 100),
            (STAFFED, equals(alias, day=5), 199),
            (OFFERED, equals(alias, part=5), 40),
            (OFFERED, equals(alias, supplier=5), 80),
        ]:
            check_close(server.ask(plan, condition), rows, condition)
