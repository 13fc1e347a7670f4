#!/usr/bin/env python3
"""Has 150 buyers of one large theme all download it at once, from a server that has 512 MB."""
from support.harness import Marketplace, Transfer, fresh_server, in_parallel, pause_transfer

files = {f"theme/assets/icons/set-{i // 100}/icon-{i}.svg": [bytes(1_000)] for i in range(19_999)}
files["LICENSE"] = ["license"]

with fresh_server("512M"):
    shop = Marketplace()
    shop.publish("aurora", files)
    downloads = [
        shop.sell(f"buyer-{i}", "aurora", {"license": b"Licensed to buyer %d" % i}) for i in range(150)
    ]

    # Nobody reads any of their copy until all of the transfers are under way.
    transfers = [pause_transfer(download) for download in downloads]
    in_parallel(Transfer.check_finishes, transfers, threads=len(transfers))
