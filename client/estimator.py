"""A client for the estimator. Its functions build the nodes in PROTOCOL.md, as bytes.

A column is an (alias, name) pair, and a literal is an int or a str.
"""
import io
import os
import socket
from collections import namedtuple

OPERATORS = ["=", "!=", "<", "<=", ">", ">="]
ASSUMPTIONS = [None, "independent conditions", "even spread", "independent within cells",
               "independent keys", "matching keys", "raised to the minimum"]
REFUSALS = [None, "malformed", "unknown version", "too large", "unknown table", "unknown column",
            "unknown alias", "wrong kind", "repeated alias"]

# `assumptions` has (kind, parts) pairs, and `omitted` is how many more didn't fit in the reply.
Answer = namedtuple("Answer", "estimate lower upper assumptions omitted")


class Refused(Exception):
    """Its arguments are the reason, and the name of the table or column at fault."""


def scan(alias, table):
    return bytes([0x01, alias]) + _text(table)


def where(plan, condition):
    return b"\x02" + plan + condition


def join(left, right, *equal_columns):
    pairs = b"".join(_column(one) + _column(other) for one, other in equal_columns)
    return b"\x03" + left + right + _varint(len(equal_columns)) + pairs


def compare(column, operator, literal):
    return bytes([0x10 + OPERATORS.index(operator)]) + _column(column) + _literal(literal)


def one_of(column, literals):
    return b"\x16" + _column(column) + _varint(len(literals)) + b"".join(map(_literal, literals))


def is_null(column):
    return b"\x17" + _column(column)


def negation(condition):
    return b"\x20" + condition


def both(left, right):
    return b"\x21" + left + right


def either(left, right):
    return b"\x22" + left + right


def ask(address, plan, timeout=1.0, attempts=3):
    """Returns the Answer of the server at (host, port), or raises Refused or OSError."""
    request_id = os.urandom(4)
    family, kind, _, _, peer = socket.getaddrinfo(*address, type=socket.SOCK_DGRAM)[0]
    with socket.socket(family, kind) as udp:
        udp.connect(peer)
        udp.settimeout(timeout)
        for _ in range(attempts):
            udp.send(b"RQ\x01" + request_id + plan)
            try:
                reply = udp.recv(16384)
            except socket.timeout:
                continue
            if reply.startswith(b"RA\x01" + request_id):
                return _read_reply(io.BytesIO(reply[7:]))
    raise TimeoutError("the estimator didn't reply")


def _varint(number):
    out = bytearray()
    while number >= 0x80:
        out.append(number & 0x7F | 0x80)
        number >>= 7
    return bytes(out + bytes([number]))


def _text(text):
    return _varint(len(text.encode())) + text.encode()


def _column(column):
    alias, name = column
    return bytes([alias]) + _text(name)


def _literal(literal):
    if isinstance(literal, str):
        return b"\x01" + _text(literal)
    return b"\x00" + _varint(2 * literal if literal >= 0 else -2 * literal - 1)


def _read_varint(reply):
    byte = reply.read(1)[0]
    return byte if byte < 0x80 else byte - 0x80 + (_read_varint(reply) << 7)


def _read_bytes(reply):
    return reply.read(_read_varint(reply))


def _read_part(reply):
    return [(reply.read(1)[0], _read_bytes(reply).decode()) for _ in range(_read_varint(reply))]


def _read_reply(reply):
    status = reply.read(1)[0]
    if status != 0:
        raise Refused(REFUSALS[status], _read_bytes(reply).decode())
    estimate, lower, upper = (int.from_bytes(_read_bytes(reply), "big") for _ in range(3))
    total = _read_varint(reply)
    assumptions = []
    while kind := reply.read(1):
        parts = [_read_part(reply) for _ in range(_read_varint(reply))]
        assumptions.append((ASSUMPTIONS[kind[0]], parts))
    return Answer(estimate, lower, upper, assumptions, total - len(assumptions))
