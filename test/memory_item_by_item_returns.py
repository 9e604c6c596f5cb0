#!/usr/bin/env python3
"""Fills the built server's memory in every way, and then makes the returns that take the most.

Those give each item a return of its own, under the longest id.
"""
import itertools
import os
from concurrent.futures import ThreadPoolExecutor

from harness import (
    Client, Server, is_accepted, long_name, order_until_refused, publish_lamp, refund,
)

CLIENTS = 8


def in_parallel(work):
    """Calls `work` with a shopper and a connection of its own, several times at once."""
    with ThreadPoolExecutor(CLIENTS) as pool:
        return list(pool.map(lambda n: work(f"s{n}", Client()), range(CLIENTS)))


def send_until_refused(client, request):
    for n in itertools.count():
        if not is_accepted(client.ask(request.format(long_name(n)))[-1]):
            return


def fill_with_the_rest(host):
    """Takes whatever memory orders have left."""
    host.ok("EDIT")
    for n in range(10_000):
        if not is_accepted(host.ask(f"PRODUCT {long_name(n)} {long_name('goods')} 1")[-1]):
            break
    is_accepted(host.ask("PUBLISH")[-1])
    host.ok("ABORT")
    send_until_refused(host, "ISSUE {} C 1")
    send_until_refused(host, "ANNOUNCE {} 1 limit=1")


def fill_and_return_in_parts(memory, items, codes):
    with Server(memory) as server:
        host = Client()
        publish_lamp(host)
        host.ok("ANNOUNCE OOPS 90% limit=5")
        for code in range(codes):
            host.ok(f"ANNOUNCE {code} 9% limit=1000000 uses=1000")
        contents = [f"ADD lamp {items}"] + [f"APPLY {code}" for code in range(codes)]

        def order(shopper, client):
            return shopper, order_until_refused(client, contents, shopper)

        totals = dict(in_parallel(order))
        orders = sum(map(len, totals.values()))
        print(f"{memory}: {orders} orders of {items} items")
        assert orders >= 40
        fill_with_the_rest(host)

        def return_items(numbers, shopper, client):
            for n, number in itertools.product(range(len(totals[shopper])), numbers):
                refund(client, n, os.urandom(32).hex(), [number], shopper)

        def check_refunded(shopper, client):
            for n, total in enumerate(totals[shopper]):
                assert client.ok(f"ORDER {shopper} {n}")[-1] == ["OK", total, total]

        for first, limit in ((1, 4), (2, 3)):
            in_parallel(lambda *who: return_items(range(first, items + 1, 2), *who))
            Client().all_ok([f"LIMIT OOPS {limit}", "WITHDRAW OOPS"])
            server.restart()
        in_parallel(check_refunded)


# The store packs an order of up to 1 KB, and returns take the first two past that.
if __name__ == "__main__":
    for items, codes in ((12, 8), (50, 0), (130, 0)):
        fill_and_return_in_parts("16M", items, codes)
