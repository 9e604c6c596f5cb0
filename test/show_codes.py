#!/usr/bin/env python3
"""Runs show codes on the built server: a rush, 100,000 orders, new limits and a kill."""
import statistics
import time

from harness import Client, Server, publish_lamp, try_together


def fill_cart(shopper, code):
    return [f"CART {shopper} {code}", "ADD lamp 1", f"APPLY {code}"]


def rush(host):
    host.ok("ANNOUNCE RUSH 1000 limit=50")
    clients = [Client() for _ in range(200)]
    for number, client in enumerate(clients):
        for request in fill_cart(f"viewer-{number}", "RUSH"):
            client.ok(request)

    quotes = try_together(clients, ["QUOTE"] * 200)
    totals = [quote[-1] for quote in quotes]
    assert totals.count(["OK", "9000"]) == 50, totals
    turned_away = [["skipped", "RUSH", "held"], ["compared", "1"], ["OK", "10000"]]
    assert sum(quote[1:] == turned_away for quote in quotes) == 150
    assert host.ok("CODE RUSH") == [["OK", "usable", "0", "50", "0"]]

    replies = try_together(clients, [f"COMMIT {total}" for _, total in totals])
    assert replies == [[total] for total in totals]
    assert host.ok("CODE RUSH") == [["OK", "sold_out", "50", "0", "0"]]


def order_many(clients, numbers):
    """Places an order with BIG for each number, and returns the median time of a batch."""
    times = []
    for first in numbers[::len(clients)]:
        began = time.monotonic()
        for offset, client in enumerate(clients):
            requests = fill_cart(f"viewer-{first + offset}", "BIG") + ["QUOTE", "COMMIT 9000"]
            client.send("\n".join(requests))
        for client in clients:
            replies = [client.read_reply()[-1] for _ in range(5)]
            assert replies[3:] == [["OK", "9000"]] * 2, replies
        times.append(time.monotonic() - began)
    return statistics.median(times)


def grow_to_100_000_orders(host):
    host.ok("ANNOUNCE BIG 1000 limit=1000000")
    clients = [Client() for _ in range(200)]
    early = order_many(clients, range(10_000))
    order_many(clients, range(10_000, 90_000))
    late = order_many(clients, range(90_000, 100_000))
    print(f"200 orders: {early * 1000:.0f} ms at first, and {late * 1000:.0f} ms at 100,000")

    # Work that grew with the orders would take about 19 times as long. The rest is for noise.
    assert late < 5 * early


def change_limits(host):
    host.timed("LIMIT RUSH 1000000")
    assert host.ask("LIMIT BIG 99999") == [["ERR", "in_use", "BIG"]]
    host.timed("LIMIT BIG 100000")


with Server() as server:
    host = Client()
    publish_lamp(host)
    rush(host)
    grow_to_100_000_orders(host)

    server.restart()
    host = Client()
    assert host.ok("CODE RUSH") == [["OK", "sold_out", "50", "0", "0"]]
    assert host.timed("CODE BIG") == [["OK", "usable", "100000", "0", "900000"]]
    assert host.timed("COUPON viewer-99999 BIG") == [["order", "BIG"], ["OK", "spent", "0"]]
    host.timed("ANNOUNCE NEXT 500 limit=1")
    change_limits(host)

    server.restart()
    host = Client()
    assert host.ok("CODE RUSH") == [["OK", "usable", "50", "0", "999950"]]
    assert host.ok("CODE BIG") == [["OK", "sold_out", "100000", "0", "0"]]
    host.timed("WITHDRAW BIG")
