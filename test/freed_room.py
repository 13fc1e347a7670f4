#!/usr/bin/env python3
"""Checks that the room that's been freed takes nine tenths as much as it would after a restart."""
from support.filling import fill, fresh_server, license_only, publish, revoke_every_second


def check_restart_gains_little(server, add):
    before = add()
    server.restart()
    after = add()
    print(f"{before} before the restart, and {after} after it", flush=True)
    assert before >= 9 * after and before > 0


with fresh_server("128M") as server:
    publish("t", license_only)
    revoke_every_second(fill(2_000))
    check_restart_gains_little(server, lambda: len(fill(3_000)))
