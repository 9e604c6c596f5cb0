#!/usr/bin/env python3
"""Has a COMMIT wait its 30 seconds for memory on the built server, which leaves its cart open.

A server stops taking orders before it's that short, so they're saved under a larger limit.
"""
from harness import UNAVAILABLE, Client, Server, long_name, order_until_refused

with Server("256M") as server:
    host = Client()
    host.all_ok(["EDIT", f"PRODUCT {long_name(0)} {long_name('goods')} 1", "PUBLISH"])
    assert len(order_until_refused(host, [f"ADD {long_name(0)} 500"], most=405)) == 405

    server.restart("64M")
    shopper = Client()
    shopper.all_ok(["CART ann order-1", f"ADD {long_name(0)} 1"])
    assert shopper.ask("COMMIT 1") == [UNAVAILABLE]
    shopper.ok(f"REMOVE {long_name(0)}")
