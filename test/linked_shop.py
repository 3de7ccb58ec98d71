#!/usr/bin/env python3
"""Asks the built server about a shop whose orders are skewed toward some customers and days."""
import math

from support import server
from support.checks import check_close
import estimator as e

PAIRS = ["customers:tier,nation"]
LINKS = ["orders:customer=customers:id", "orders:product=products:id", "orders:placed=days:id",
         "orders:shipped=days:id", "customers:nation=nations:id", "staff:boss=staff:id"]

server.write_table("nations", ["id", "region"], ((i, i // 5) for i in range(25)))
server.write_table("customers", ["id", "tier", "nation"], (
    (i, "gold" if i % 50 == 0 else "dormant" if i % 2 else "plain", i % 25) for i in range(20_000)))
server.write_table("products", ["id", "category"], ((3 * p, p // 100) for p in range(2000)))
server.write_table("days", ["id", "month"], ((i, i // 30) for i in range(450)))
server.write_table("staff", ["id", "boss", "grade"], (
    (i, i // 10 if i else None, len(str(i))) for i in range(1000)))
server.write_table("orders", ["customer", "product", "clerk", "placed", "shipped"], ((
    2 * (i // 2 % 10_000) if i % 2 else 50 * (i // 2 % 400),
    3 * (i % 1999) if i % 3 else 3 * (i % 97),
    i % 991,
    math.isqrt(i),
    math.isqrt(i) + 10 if i % 7 else None,
) for i in range(200_000)))

# Each is a column, and the alias and table of the scan whose id it's joined to.
CUSTOMER = ((0, "customer"), 1, "customers")
NATION = ((1, "nation"), 2, "nations")
PRODUCT = ((0, "product"), 3, "products")
PLACED = ((0, "placed"), 4, "days")
SHIPPED = ((0, "shipped"), 4, "days")
CLERK = ((0, "clerk"), 5, "staff")
BOSS = ((0, "boss"), 5, "staff")
ALIASES = {"tier": 1, "nation": 1, "region": 2, "category": 3, "month": 4, "grade": 5}


def ask(*joins, root="orders", **wanted):
    plan = e.scan(0, root)
    for column, alias, table in joins:
        plan = e.join(plan, e.scan(alias, table), (column, (alias, "id")))
    for name, literal in wanted.items():
        plan = e.where(plan, e.compare((ALIASES[name], name), "=", literal))
    return server.ask(plan)


def exactly(rows):
    return e.Answer(rows, rows, rows, [], 0)


with server.running(PAIRS, LINKS):
    assert ask(PRODUCT) == exactly(200_000)
    assert ask(PRODUCT, CUSTOMER, NATION, PLACED) == exactly(200_000)
    assert ask(CUSTOMER, tier="gold") == exactly(104_000)
    assert ask(CUSTOMER, tier="gold", nation=0) == exactly(104_000)
    assert ask(CUSTOMER, tier="dormant") == exactly(0)
    assert ask(CUSTOMER, NATION, region=0) == exactly(120_000)
    assert ask(PLACED, month=1) == exactly(2700)
    assert ask(SHIPPED, month=1) == exactly(1800)
    assert ask(BOSS, root="staff", grade=2) == exactly(900)

    answer = ask(CUSTOMER, PRODUCT, PLACED, tier="gold", category=0, month=13)
    check_close(answer, 4628)
    assert answer.upper <= 24_300, answer
    assert answer.assumptions == [
        ("independent conditions", [[(1, "tier")], [(3, "category")], [(4, "month")]])], answer

    answer = ask(CUSTOMER, CLERK, tier="gold")
    check_close(answer, 104_000)
    assert answer.assumptions == [("matching keys", [[(0, "clerk")], [(5, "id")]]),
                                  ("independent keys", [[(0, "clerk")], [(1, "tier")]])], answer

for link, reason in [
    ("orders:customer", "isn't TABLE:COLUMN=TARGET:KEY"),
    ("orders:customer=clients:id", "no table"),
    ("orders:buyer=customers:id", "no column"),
    ("staff:id=staff:id", "to itself"),
    ("customers:tier=nations:id", "numbers with texts"),
    ("customers:id=orders:customer", "repeated"),
]:
    message = server.refusal_to_start(PAIRS, LINKS + [link])
    assert link in message and reason in message, message
