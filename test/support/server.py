"""Runs the built server on tables that a script makes up. It also puts the client on the path."""
import contextlib
import csv
import os
import pathlib
import subprocess
import sys

sys.path.append(str(pathlib.Path(__file__).resolve().parents[2] / "client"))

ADDRESS = ("127.0.0.1", int(os.environ["PORT"]))


def write_table(name, header, rows):
    os.makedirs("tables", exist_ok=True)
    with open(f"tables/{name}.csv", "w", newline="", encoding="utf-8") as file:
        writer = csv.writer(file)
        writer.writerow(header)
        writer.writerows(rows)


def command(pairs=(), links=(), minimum=None):
    words = [os.environ["PROGRAM"], "--listen", "%s:%d" % ADDRESS, "--tables", "tables"]
    words += [word for pair in pairs for word in ("--pair", pair)]
    words += [] if minimum is None else ["--min-estimate", str(minimum)]
    return words + [word for link in links for word in ("--link", link)]


@contextlib.contextmanager
def running(pairs=(), links=(), minimum=None):
    with subprocess.Popen(command(pairs, links, minimum), stdout=subprocess.PIPE) as process:
        try:
            assert process.stdout.readline().startswith(b"listening on")
            yield process
        finally:
            process.terminate()
    assert process.returncode == 0
