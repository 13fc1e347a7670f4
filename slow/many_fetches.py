#!/usr/bin/env python3
"""Checks that a nearly empty server takes an edition after 2,500 buyers have fetched the last."""
from support.bundles import theme
from support.filling import fetch_as_new_buyers, ok, publish
from support.harness import fresh_server

with fresh_server("64M"):
    publish("w", theme(10_000))
    fetch_as_new_buyers("w", 2_500)
    publish("w", theme(10_000))
    assert ok("WITHDRAW w 2") == ["0"]
