#!/usr/bin/env python3
"""Sends every kind of write to a built server that has no room to compact its data.

The data is saved with 256 MB, and then opened with 64 MB.
"""
import random

from harness import (
    Client, Server, is_accepted, long_name, order_until_refused, publish_largest_offers, refund,
    try_order,
)

ORDERS = 300
ROUNDS = 5_000


def withdraw(host, k):
    host.ok(f"WITHDRAW W{k}")
    assert host.ok(f"CODE W{k}") == [["OK", "withdrawn", "0", "0", "5"]]


def limit(host, k):
    host.ok(f"LIMIT W{k} 1")
    assert host.ok(f"CODE W{k}") == [["OK", "usable", "0", "0", "1"]]


def return_item(host, k):
    refund(host, k % ORDERS, f"r{k}", [k // ORDERS + 1])


def check_saved(host, is_confirmed, question):
    assert (host.ask(question)[-1][0] == "OK") == is_confirmed, question


def issue(host, k):
    check_saved(host, is_accepted(host.ask(f"ISSUE bo C{k} 1")[-1]), f"COUPON bo C{k}")


def announce(host, k):
    check_saved(host, is_accepted(host.ask(f"ANNOUNCE N{k} 1 limit=1")[-1]), f"CODE N{k}")


def order(host, k):
    total = try_order(host, k, [f"ADD {long_name(0)} 1", f"APPLY W{k}"], shopper="bo")
    check_saved(host, total is not None, f"ORDER bo {k}")


def publish(host, _):
    host.ok("EDIT")
    is_accepted(host.ask("PUBLISH")[-1])
    host.ok("ABORT")


WRITES = [withdraw, limit, return_item, issue, announce, order, publish]

with Server("256M") as server:
    host = Client()
    publish_largest_offers(host)
    for k in range(ROUNDS):
        host.ok(f"ANNOUNCE W{k} 90% limit=5")
    assert len(order_until_refused(host, [f"ADD {long_name(9_000)} 500"], most=ORDERS)) == ORDERS

    # A long log is compacted after a restart, and again whenever refunds have lengthened it.
    for k, write in enumerate(WRITES):
        server.restart("64M")
        host = Client()
        write(host, k)

    rng = random.Random(1)
    for k in range(len(WRITES), ROUNDS):
        rng.choice(WRITES + [return_item] * 6)(host, k)
