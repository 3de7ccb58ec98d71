"""Numbers, conditions and tables that several scripts use."""
import functools

from support import server
import estimator as e


def skewed(rng, limit):
    return int(limit * rng.random() ** 3)


def equals(alias, **wanted):
    return functools.reduce(e.both, (e.compare((alias, name), "=", value) for name, value in wanted.items()))


def nested(leaves):
    """Alternates "and" with "or", so that the normal form is as deep as the tree."""
    tags = [(e.both if at % 2 else e.either)(leaf, b"") for at, leaf in enumerate(leaves[1:])]
    return b"".join(tags) + leaves[0]


def write_cars():
    """A car's model decides its make, and its make decides its plant."""
    server.write_table("cars", ["id", "make", "model", "plant"], (
        (i, i % 100, i % 200, i % 50) for i in range(100_000)))
    server.write_table("plants", ["id", "country"], ((i, i // 2) for i in range(50)))
