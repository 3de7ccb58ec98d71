"""Runs the built server on tables that a script makes up. It also puts the client on the path."""
import contextlib
import csv
import functools
import os
import pathlib
import subprocess
import sys

sys.path.append(str(pathlib.Path(__file__).resolve().parents[2] / "client"))
import estimator

ADDRESS = ("127.0.0.1", int(os.environ["PORT"]))


def write_table(name, header, rows):
    os.makedirs("tables", exist_ok=True)
    with open(f"tables/{name}.csv", "w", newline="", encoding="utf-8") as file:
        writer = csv.writer(file)
        writer.writerow(header)
        writer.writerows(rows)


def command(pairs=(), links=(), minimum=None):
    words = [os.environ["PROGRAM"], "--listen", "%s:%d" % ADDRESS, "--tables", "tables"]
    words += [word for pair in pairs for word in ("--pair", pair)]
    words += [] if minimum is None else ["--min-estimate", str(minimum)]
    return words + [word for link in links for word in ("--link", link)]


@contextlib.contextmanager
def running(pairs=(), links=(), minimum=None):
    with subprocess.Popen(command(pairs, links, minimum), stdout=subprocess.PIPE) as process:
        try:
            assert process.stdout.readline().startswith(b"listening on")
            yield process
        finally:
            process.terminate()
    assert process.returncode == 0


def refusal_to_start(pairs=(), links=(), minimum=None):
    """Checks that the server exits with 2, and returns its message."""
    ended = subprocess.run(command(pairs, links, minimum), capture_output=True, text=True, timeout=60)
    assert ended.returncode == 2, ended
    return ended.stderr


def ask(plan, *conditions, timeout=10, attempts=3):
    return estimator.ask(ADDRESS, functools.reduce(estimator.where, conditions, plan), timeout, attempts)
