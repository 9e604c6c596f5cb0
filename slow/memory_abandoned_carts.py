#!/usr/bin/env python3
"""Waits for abandoned carts to run out on the built server, which takes 13 minutes.

Run it in an empty folder, with PROGRAM and PORT set as they are for the scripts in test/.
"""
import os
import sys
import time

sys.path.insert(0, os.path.join(os.path.dirname(__file__), "..", "test"))
from harness import UNAVAILABLE, Client, Server, long_name, publish_largest_offers


def change_price(host, price):
    requests = ("EDIT", f"PRODUCT {long_name(0)} care {price}", "PUBLISH")
    return all(host.ask(request)[-1] != UNAVAILABLE for request in requests)


def abandon_carts(host):
    """Opens a cart on each revision, until there's no memory for another revision."""
    carts = []
    while len(carts) < 20:
        carts.append(Client())
        carts[-1].ok(f"CART ann order-{len(carts)}")
        if not change_price(host, len(carts)):
            host.ok("ABORT")
            return carts
    raise AssertionError("the memory never got full")


with Server("64M"):
    host = Client()
    publish_largest_offers(host)
    carts = abandon_carts(host)

    # Every other cart is silent.
    for _ in range(12):
        time.sleep(60)
        for client in [host] + carts[::2]:
            assert client.ask("CODE x") == [["ERR", "missing", "x"]]
    assert change_price(host, 99), "the host can't change a price"

    # None of the old revisions is left, so as many new ones fit.
    assert len(abandon_carts(host)) >= len(carts) - 1
    for cart in carts:
        assert cart.ask(f"ADD {long_name(0)} 1") == [["ERR", "expired", "offers"]]
        cart.ok("ABORT")
