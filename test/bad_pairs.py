#!/usr/bin/env python3
"""Checks that the built server doesn't start with a malformed pair, or one that names what isn't there."""
from support import server

server.write_table("points", "xy", [(1, 2)])

for pair in ["points:x", "missing:x,y", "points:x,missing"]:
    server.refusal_to_start([pair])
