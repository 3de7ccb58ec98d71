#!/usr/bin/env python3
"""Asks the built server about eleven years of hourly sales, by their times, dates and codes."""
import datetime
import functools

from support import server
from support.checks import check_close
import estimator as e

START = datetime.datetime(2016, 1, 1)
HOURS = [START + datetime.timedelta(hours=i) for i in range(96_432)]
SALES = e.scan(0, "sales")


def within(plan, column, low, end, *others):
    return e.where(plan, functools.reduce(
        e.both, [e.compare(column, ">=", low), e.compare(column, "<", end), *others]))


def sales_joined_to(table, name):
    return e.join(SALES, e.scan(1, table), ((0, name), (1, name)))


# Each case has a plan, its true count, and the assumption that a guess at it has to name.
CASES = {
    "a week of times": (
        within(SALES, (0, "at"), "2020-03-09 00:00:00", "2020-03-16 00:00:00"), 168, "even spread"),
    "times between dates": (within(SALES, (0, "at"), "2020-03-09", "2020-03-16"), 168, "even spread"),
    "times between months": (within(SALES, (0, "at"), "2020-02", "2020-03"), 696, "even spread"),
    "New Year": (within(SALES, (0, "day"), "2021-12-31", "2022-01-02"), 48, "even spread"),
    "no such date": (within(SALES, (0, "day"), "2021-02-22", "2021-02-31"), 168, "even spread"),
    "a selected pair": (
        within(SALES, (0, "day"), "2020-03-09", "2020-03-16", e.compare((0, "hour"), "<", 12)),
        84, "even spread"),
    "twenty codes": (within(SALES, (0, "code"), "C004310", "C004330"), 120, "even spread"),
    "a join on codes": (sales_joined_to("codes", "code"), 96_432, "matching keys"),
    "a join on a week": (
        within(sales_joined_to("days", "day"), (1, "day"), "2020-03-09", "2020-03-16"), 168, "even spread"),
}

server.write_table("sales", ["at", "day", "hour", "code"], (
    (at, at.date(), i % 24, f"C{i % 16_072:06}") for i, at in enumerate(HOURS)))
server.write_table("days", ["day"], ([at.date()] for at in HOURS[::24]))
server.write_table("codes", ["code"], ([f"C{i:06}"] for i in range(20_000)))

with server.running(["sales:day,hour"]):
    for name, (plan, true_count, assumed) in CASES.items():
        answer = server.ask(plan)
        print(f"{name}: {answer.estimate} for {true_count}")
        check_close(answer, true_count, name)
        assert answer.lower == answer.upper or assumed in dict(answer.assumptions), (name, answer)
