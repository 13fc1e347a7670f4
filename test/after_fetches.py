#!/usr/bin/env python3
"""Checks that what buyers have fetched doesn't make the server refuse a command."""
from support.filling import fetch_as_new_buyers, fresh_server, publish, theme

# Its descriptions are large, so a few buyers do what thousands would in slow/many_fetches.py.
long_files = {f"{i:0255}": [b""] * 256 for i in range(390)}

with fresh_server("64M"):
    publish("w", long_files)
    fetch_as_new_buyers("w", 150)
    publish("w", theme(10_000))
