"""Numbers, conditions and tables that several scripts use."""
import functools

from support import server
import estimator as e


def skewed(rng, limit):
    return int(limit * rng.random() ** 3)


def equals(alias, **wanted):
    return functools.reduce(e.both, (e.compare((alias, name), "=", value) for name, value in wanted.items()))


def nested(leaves):
    """Alternates "and" with "or", so that the normal form is as deep as the tree."""
    tags = [(e.both if at % 2 else e.either)(leaf, b"") for at, leaf in enumerate(leaves[1:])]
    return b"".join(tags) + leaves[0]


def write_cars():
    """A car's model decides its make, and its make decides its plant."""
    server.write_table("cars", ["id", "make", "model", "plant"], (
        (i, i % 100, i % 200, i % 50) for i in range(100_000)))
    server.write_table("plants", ["id", "country"], ((i, i // 2) for i in range(50)))


STAFFED = e.join(e.scan(0, "sales"), e.scan(1, "shifts"), ((0, "store"), (1, "store")), ((0, "day"), (1, "day")))
SALE_PAIRS = ["sales:store,day", "shifts:store,day"]


def write_sales():
    """Each of 100 stores has a shift on each of 100 days. A shift has one sale, or 100 in store 0."""
    slots = [(store, day) for store in range(100) for day in range(100)]
    server.write_table("shifts", ["store", "day"], slots)
    server.write_table("sales", ["store", "day"], slots + slots[:100] * 99)


OFFERED = e.join(e.scan(0, "lines"), e.scan(1, "offers"),
                 ((0, "part"), (1, "part")), ((0, "supplier"), (1, "supplier")))
OFFER_PAIRS = ["lines:part,supplier", "offers:part,supplier"]


def write_offers():
    """Each of 2,000 parts is offered by 4 of the 1,000 suppliers, and each offer has 10 lines."""
    offers = [(part, (part + 250 * k) % 1000) for part in range(2000) for k in range(4)]
    server.write_table("offers", ["part", "supplier"], offers)
    server.write_table("lines", ["part", "supplier"], offers * 10)
