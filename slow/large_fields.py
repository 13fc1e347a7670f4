#!/usr/bin/env python3
"""Runs test/short_of_memory.py with fields of up to 1 MiB, some of which wait 30 s for memory."""
import os
import runpy

os.environ["MAX_FIELD"] = str(1 << 20)
runpy.run_module("short_of_memory")
