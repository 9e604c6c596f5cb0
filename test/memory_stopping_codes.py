#!/usr/bin/env python3
"""Stops show codes on the built server, while orders and the largest catalog fill its memory.

A refund rewrites its order, so the refunds here make the store compact its log, catalog and all.
"""
from harness import Client, Server, long_name, order_until_refused, publish_largest_offers, refund

LARGE_CART = [f"ADD {long_name(9_000)} 500"]


def stop_codes_between_refunds(stop, stopped):
    with Server("64M"):
        host = Client()
        publish_largest_offers(host)
        for k in range(3_000):
            host.ok(f"ANNOUNCE W{k} 90% limit=5")
        orders = len(order_until_refused(host, LARGE_CART, most=280))
        assert orders >= 100, orders
        for k in range(3_000):
            refund(host, k % orders, f"r{k}", [k // orders + 1])
            host.ok(stop.format(f"W{k}"))
            assert host.ok(f"CODE W{k}") == [stopped.split()]


stop_codes_between_refunds("WITHDRAW {}", "OK withdrawn 0 0 5")
stop_codes_between_refunds("LIMIT {} 1", "OK usable 0 0 1")
