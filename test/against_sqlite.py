#!/usr/bin/env python3
"""Sends random queries to the built server, and has SQLite count their rows."""
import random
import sqlite3
import statistics

from support import server
from support.checks import check_bounds, error
from support.samples import skewed
import estimator as e

rng = random.Random(1)


def maybe(value):
    return None if rng.random() < 0.1 else value


def make_tables():
    cities = [(f"Süd, {i * 7919 % 1000}", i % 9, skewed(rng, 10**6)) for i in range(400)]
    people = []
    for i in range(2000):
        age = rng.randrange(90)
        people.append((i, maybe(cities[skewed(rng, 400)][0]), age, maybe(age * 40 + rng.randrange(600))))
    goods = [(i, rng.choice("ABC"), rng.randrange(-2**63, 2**63)) for i in range(500)]
    sales = [(skewed(rng, 2000), rng.randrange(500), f"2026-{rng.randint(1, 12):02}-{rng.randint(1, 28):02}")
             for _ in range(4000)]
    return {
        "cities": (["name", "state", "size"], cities),
        "people": (["id", "city", "age", "pay"], people),
        "goods": (["id", "grade", "code"], goods),
        "sales": (["buyer", "good", "day"], sales),
    }


TABLES = make_tables()
PAIRS = ["people:age,pay", "people:city,age", "sales:buyer,good"]
LINKS = [("people", "city", "cities", "name"), ("sales", "buyer", "people", "id"),
         ("sales", "good", "goods", "id"), ("people", "pay", "goods", "id"),
         ("people", "age", "cities", "state"), ("goods", "id", "people", "id")]


def quoted(literal):
    return f"'{literal}'" if isinstance(literal, str) else str(literal)


def random_condition(scans, depth):
    """Returns the same condition as bytes and as SQL."""
    if depth > 0:
        (left, left_sql), (right, right_sql) = (
            random_condition(scans, rng.randrange(depth)) for _ in range(2))
        return rng.choice([
            (e.both(left, right), f"({left_sql} and {right_sql})"),
            (e.either(left, right), f"({left_sql} or {right_sql})"),
            (e.negation(left), f"(not {left_sql})"),
        ])
    alias, table = rng.choice(scans)
    header, rows = TABLES[table]
    at = rng.randrange(len(header))
    column, sql = (alias, header[at]), f"t{alias}.{header[at]}"
    literals = [row[at] for row in rng.sample(rows, 12) if row[at] is not None]
    operator = rng.choice(e.OPERATORS + ["in", "is null"])
    if operator == "in":
        return e.one_of(column, literals), f"({sql} in ({', '.join(map(quoted, literals))}))"
    if operator == "is null":
        return e.is_null(column), f"({sql} is null)"
    return e.compare(column, operator, literals[0]), f"({sql} {operator} {quoted(literals[0])})"


def random_query():
    scans = [(0, rng.choice(list(TABLES)))]
    plan, terms = e.scan(*scans[0]), ["true"]
    for alias in range(1, rng.randint(1, 5)):
        # Joins go toward a key, apart from the first, so that SQLite has few rows to count.
        links = LINKS + [link[2:] + link[:2] for link in LINKS if alias == 1]
        choices = [(old, link) for old, table in scans for link in links if link[0] == table]
        choices = [choice for choice in choices if alias == 1 or choice[1][3] != "state"]
        old, (_, old_column, table, column) = rng.choice(choices)
        scans.append((alias, table))
        plan = e.join(plan, e.scan(alias, table), ((old, old_column), (alias, column)))
        terms.append(f"t{old}.{old_column} = t{alias}.{column}")
    for _ in range(rng.randrange(3)):
        about = scans if rng.random() < 0.2 else [rng.choice(scans)]
        condition, sql = random_condition(about, rng.randrange(4))
        plan = e.where(plan, condition)
        terms.append(sql)
    sources = ", ".join(f"{table} t{alias}" for alias, table in scans)
    return plan, f"select count(*) from {sources} where {' and '.join(terms)}"


database = sqlite3.connect(":memory:")
for name, (header, rows) in TABLES.items():
    server.write_table(name, header, rows)
    database.execute(f"create table {name} ({', '.join(header)})")
    database.executemany(f"insert into {name} values ({', '.join('?' * len(header))})", rows)
    for column in header:
        database.execute(f"create index {name}_{column} on {name} ({column})")
database.execute("analyze")

for links in [[], ["%s:%s=%s:%s" % link for link in LINKS if link[3] != "state"]]:
    errors, asked = [], []
    with server.running(PAIRS, links):
        for _ in range(2000):
            plan, sql = random_query()
            (true_count,) = database.execute(sql).fetchone()
            answer = server.ask(plan)
            check_bounds(answer, true_count, sql)
            errors.append(error(answer, true_count))
            asked.append((plan, answer))

    # Bounds alone would let through an estimate that's of no use.
    percentiles = statistics.quantiles(errors, n=100)
    print(f"off by a factor of {percentiles[49]:.2f} at the median, and {percentiles[89]:.2f} at 90%")
    assert percentiles[49] < 1.1 and percentiles[89] < 2

    # With a minimum, the only replies that change are those that it raises, and only they say so.
    raised = ("raised to the minimum", [])
    with server.running(PAIRS, links, minimum=300):
        for plan, unraised in asked:
            assert raised not in unraised.assumptions, unraised
            wanted, least = unraised, min(300, unraised.upper)
            if unraised.assumptions and unraised.estimate < least:
                wanted = unraised._replace(estimate=least, assumptions=[raised] + unraised.assumptions)
            answer = server.ask(plan)
            assert answer == wanted, (unraised, answer)
