#!/usr/bin/env python3
"""Has every client of a full built server buy, and then return, the largest orders at once."""
from concurrent.futures import ThreadPoolExecutor

from harness import (
    Client, Server, largest_cart, long_name, order_until_refused, publish_largest_offers, refund,
)

CODES = [f"C{i}" for i in range(8)]


def buy(shopper, client):
    return order_until_refused(client, largest_cart(CODES), shopper)


def send_back(shopper, client, totals):
    for n, total in enumerate(totals):
        for number in range(501, 491, -1):
            refund(client, n, long_name(number), [number], shopper)
            client.all_ok([f"ORDER {shopper} {n}", f"LIMIT C0 {1_000 + number}", "WITHDRAW C1"])
        refund(client, n, "rest", range(1, 492), shopper)
        assert client.ok(f"ORDER {shopper} {n}")[-1] == ["OK", total, total]


with Server("64M"), ThreadPoolExecutor(60) as pool:
    clients = [Client() for _ in range(60)]
    shoppers = [f"s{n}" for n in range(60)]
    publish_largest_offers(clients[0])
    clients[0].all_ok(
        [f"ANNOUNCE {code} {i + 1}% limit=1000 uses=1000" for i, code in enumerate(CODES)]
    )
    totals = list(pool.map(buy, shoppers, clients))
    print(f"64M: {sum(map(len, totals))} of the largest orders")
    assert sum(map(len, totals)) >= 50
    list(pool.map(send_back, shoppers, clients, totals))
