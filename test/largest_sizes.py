#!/usr/bin/env python3
"""Runs the largest catalog and cart on the built server, alone and on every connection at once."""
from concurrent.futures import ThreadPoolExecutor

from harness import (
    TOKEN, Client, Server, ask_together, issue_long_codes, largest_cart, long_name,
    publish_largest_offers,
)


def buy_and_return_largest_cart(client):
    client.timed("CART ann largest")
    issue_long_codes(client, "ann", f"on={long_name('goods')}")
    for request in largest_cart():
        client.ok(request)

    quote = client.timed("QUOTE")
    total = quote[-1][1]
    paid = [int(line[4]) for line in quote if line[0] == "item"]
    assert len(paid) == 501 and sum(paid) == int(total) and ["compared", "256"] in quote
    client.timed(f"COMMIT {total}")

    client.ok("RETURN ann largest everything")
    for number in range(1, 501):
        client.ok(f"ITEM {number}")
    client.timed("ITEM 501")
    assert client.timed("REFUND") == [["OK", total]]
    return total


def race_for_one_coupon(host):
    host.ok("ISSUE bo ONCE 500")
    clients = [Client() for _ in range(200)]
    for i, client in enumerate(clients):
        for request in (f"CART bo race-{i}", f"ADD {long_name(0)} 1", "APPLY ONCE"):
            client.ok(request)
    (total,) = {client.ok("QUOTE")[-1][1] for client in clients}

    with ThreadPoolExecutor(len(clients)) as pool:
        replies = list(pool.map(lambda client: client.ask(f"COMMIT {total}")[-1], clients))
    assert replies.count(["ERR", "spent", "ONCE"]) == 199, replies
    return f"race-{replies.index(['OK', total])}"


def fill_server():
    """Returns as many clients as the server lets in."""
    clients = []
    for _ in range(200):
        client = Client(signs_in=False)
        reply = client.ask(f"AUTH {TOKEN}")
        if reply != [["OK", "host"]]:
            assert reply == [["ERR", "unavailable"]] and client.stream.read() == ""
            return clients
        clients.append(client)
    raise AssertionError("the server never got full")


def crowd_with_largest_carts():
    """Whoever is let in can have the largest cart and the largest replies, at the same time."""
    clients = fill_server()
    assert len(clients) >= 60, len(clients)
    assert len(ask_together(clients, "OFFERS")) == 10_201

    issue_long_codes(clients[0], "cy", f"on={long_name('goods')} uses=1000")
    for number, client in enumerate(clients):
        client.ok(f"CART cy crowd-{number}")
        for request in largest_cart():
            client.ok(request)

    # The second quote is made while the first is held.
    quote = ask_together(clients, "QUOTE")
    assert ask_together(clients, "QUOTE") == quote and ["compared", "256"] in quote
    assert len(ask_together(clients, "OFFERS")) == 10_201
    assert len(ask_together(clients, "ORDER ann largest")) > 1_002
    total = ask_together(clients, "QUOTE")[-1][1]
    assert ask_together(clients, f"COMMIT {total}") == [["OK", total]]

    for number, client in enumerate(clients):
        client.ok(f"RETURN cy crowd-{number} first")
    refund = ask_together(clients, "ITEM 1")
    assert ask_together(clients, "REFUND") == refund


with Server() as server:
    host = Client()
    publish_largest_offers(host)
    total = buy_and_return_largest_cart(host)
    winner = race_for_one_coupon(host)

    server.restart()
    client = Client()
    assert client.timed("ORDER ann largest")[-1] == ["OK", total, total]
    assert client.ok("COUPON bo ONCE") == [["order", winner], ["OK", "spent", "0"]]

    server.stop()
    server.start("64M")
    crowd_with_largest_carts()
