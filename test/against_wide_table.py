#!/usr/bin/env python3
"""Asks for random conditions on a star, and for the same ones on a wide table of the star's rows."""
import functools
import random
import sqlite3
import statistics

from support import server
from support.checks import check_bounds, error
from support.samples import skewed
import estimator as e

rng = random.Random(1)
ROWS = 10_000


def make_sale():
    buyer = skewed(rng, 3000)
    return 2 * buyer, None if rng.random() < 0.1 else skewed(rng, 700), buyer // 10 + rng.randrange(30)


# Some sales reach no goods, and some people no city.
TABLES = {
    "sales": (["buyer", "good", "price"], [make_sale() for _ in range(ROWS)]),
    "people": (["id", "city", "age", "pay"], [
        (2 * i, f"C{skewed(rng, 420):04}", i // 40, i // 40 * 50 + rng.randrange(300)) for i in range(3000)]),
    "cities": (["code", "state"], [(f"C{i:04}", i // 50) for i in range(400) if i % 9 != 4]),
    "goods": (["id", "grade"], [(i, rng.choice(["A", "B", None])) for i in range(600) if i % 11 != 3]),
}
NAMES = list(TABLES)  # A table's alias is its position.
JOINS = [((0, "buyer"), (1, "id")), ((1, "city"), (2, "code")), ((0, "good"), (3, "id"))]
PAIRS = [(0, "buyer", "price"), (1, "city", "age"), (1, "age", "pay")]
COLUMNS = [(alias, name) for alias, table in enumerate(NAMES) for name in TABLES[table][0]]


def widened(column):
    return f"{NAMES[column[0]]}_{column[1]}"


def random_condition(depth):
    """Returns the same condition for the star, for the wide table and in SQL."""
    if depth > 0:
        left, right = (random_condition(rng.randrange(depth)) for _ in range(2))
        combine, word = rng.choice([(e.both, "and"), (e.both, "and"), (e.either, "or")])
        return combine(left[0], right[0]), combine(left[1], right[1]), f"({left[2]} {word} {right[2]})"
    at = rng.randrange(len(COLUMNS))
    column, name = COLUMNS[at], widened(COLUMNS[at])
    literal, operator = rng.choice(wide_rows)[at], rng.choice(e.OPERATORS)
    if literal is None:
        return e.is_null(column), e.is_null((0, name)), f"{name} is null"
    return (e.compare(column, operator, literal), e.compare((0, name), operator, literal),
            f"{name} {operator} {literal!r}")


database = sqlite3.connect(":memory:")
for table, (header, rows) in TABLES.items():
    server.write_table(table, header, rows)
    database.execute(f"create table {table} ({', '.join(f'{table}_{name}' for name in header)})")
    database.executemany(f"insert into {table} values ({', '.join('?' * len(header))})", rows)
flags = ", ".join(f"{widened(key)} is not null as has_{key[0]}" for _, key in JOINS)
outer = " ".join(f"left join {NAMES[key[0]]} on {widened(column)} = {widened(key)}" for column, key in JOINS)
database.execute(f"create table wide as select *, {flags} from sales {outer}")
cursor = database.execute("select * from wide")
wide_rows = cursor.fetchall()
server.write_table("wide", [each[0] for each in cursor.description], wide_rows)

# The wide table takes a condition on a linked row to be independent of reaching that row, which
# now and then cancels another error. A table of just the rows that join shows when that's luck.
server.write_table("joined", [each[0] for each in cursor.description],
                   [row for row in wide_rows if all(row[len(COLUMNS):])])

star = functools.reduce(
    lambda plan, join: e.join(plan, e.scan(join[1][0], NAMES[join[1][0]]), join), JOINS, e.scan(0, "sales"))
wide = functools.reduce(
    e.where, (e.compare((0, f"has_{key[0]}"), "=", 1) for _, key in JOINS), e.scan(0, "wide"))
links = [f"{NAMES[column[0]]}:{column[1]}={NAMES[key[0]]}:{key[1]}" for column, key in JOINS]
pairs = [f"{NAMES[alias]}:{first},{second}" for alias, first, second in PAIRS]
pairs += [f"{table}:{widened((alias, first))},{widened((alias, second))}"
          for table in ["wide", "joined"] for alias, first, second in PAIRS]

ratios, excesses = [], []
with server.running(pairs, links):
    for _ in range(2000):
        on_star, on_wide, sql = random_condition(rng.randrange(4))
        (true_count,) = database.execute(
            f"select count(*) from wide where has_1 and has_2 and has_3 and {sql}").fetchone()
        answer = server.ask(star, on_star)
        model = server.ask(wide, on_wide)
        joined = server.ask(e.scan(0, "joined"), on_wide)
        check_bounds(answer, true_count, sql)
        ratios.append(error(answer, true_count) / max(error(model, true_count), error(joined, true_count)))
        excesses.append(max(model.lower - answer.lower, answer.upper - model.upper) / ROWS)

ratio, excess = statistics.quantiles(ratios, n=100)[98], max(excesses)
print(f"errors are up to {ratio:.2f} times the wide table's at 99%, and bounds {excess:.1%} of the rows wider")
assert statistics.geometric_mean(ratios) <= 1 and ratio < 1.25 and excess <= 0.02
