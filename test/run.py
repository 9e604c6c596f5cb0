#!/usr/bin/env python3
"""Runs the built server on real sockets: the largest sizes, many clients, a kill and little memory.

The test runner starts this in an empty folder, with PROGRAM and PORT set.
"""
import os
import socket
import subprocess
import time
from concurrent.futures import ThreadPoolExecutor

PORT = int(os.environ["PORT"])
TOKEN = "0123456789abcdef0123456789abcdef"
MAX_AMOUNT = 10_000_000_000


def start_server(**settings):
    server = subprocess.Popen(
        [os.environ["PROGRAM"], "--listen", f"127.0.0.1:{PORT}", "--data", "data"],
        env={**os.environ, "TOKENS": f"host:{TOKEN}", **settings},
        stdout=subprocess.PIPE,
    )
    assert server.stdout.readline().startswith(b"listening on"), "the server didn't start"
    return server


class Client:
    def __init__(self, signs_in=True):
        self.stream = socket.create_connection(("127.0.0.1", PORT), timeout=60).makefile("rw")
        if signs_in:
            self.ok(f"AUTH {TOKEN}")

    def ask(self, request):
        self.send(request)
        return self.read_reply()

    def send(self, request):
        self.stream.write(request + "\n")
        self.stream.flush()

    def read_reply(self):
        """Returns the reply's lines, each split into words."""
        lines = [self.stream.readline().split()]
        while lines[-1][0] not in ("OK", "ERR"):
            lines.append(self.stream.readline().split())
        return lines

    def ok(self, request):
        lines = self.ask(request)
        assert lines[-1][0] == "OK", (request, lines[-1])
        return lines

    def timed(self, request):
        began = time.monotonic()
        lines = self.ok(request)
        print(f"{request.split()[0]}: {(time.monotonic() - began) * 1000:.0f} ms")
        return lines


def long_name(word):
    return str(word).rjust(64, "x")


def publish_largest_offers(host):
    host.ok("EDIT")
    for i in range(10_000):
        host.ok(f"PRODUCT {long_name(i)} {long_name('goods')} {MAX_AMOUNT - i}")
    for i in range(198):
        skus = " ".join(long_name(i * 2 + j) for j in range(20))
        host.ok(f"BUNDLE {long_name(i)} {MAX_AMOUNT} {skus}")
    host.ok("THRESHOLD spend 1 12345")
    host.ok(f"GIFT bonus 1 {long_name(9_999)}")
    host.timed("PUBLISH")
    assert len(host.timed("OFFERS")) == 10_201


def buy_and_return_largest_cart(client):
    client.timed("CART ann largest")
    for i in range(500):
        client.ok(f"ADD {long_name(i)} 1")
    for i in range(8):
        client.ok(f"ISSUE ann {long_name(i)} {i + 1}% on={long_name('goods')}")
        client.ok(f"APPLY {long_name(i)}")

    quote = client.timed("QUOTE")
    total = quote[-1][1]
    paid = [int(line[4]) for line in quote if line[0] == "item"]
    assert len(paid) == 501 and sum(paid) == int(total) and ["compared", "256"] in quote
    client.timed(f"COMMIT {total}")

    client.ok("RETURN ann largest everything")
    for number in range(1, 501):
        client.ok(f"ITEM {number}")
    client.timed("ITEM 501")
    assert client.timed("REFUND") == [["OK", total]]
    return total


def race_for_one_coupon(host):
    host.ok("ISSUE bo ONCE 500")
    clients = [Client() for _ in range(200)]
    for i, client in enumerate(clients):
        for request in (f"CART bo race-{i}", f"ADD {long_name(0)} 1", "APPLY ONCE"):
            client.ok(request)
    (total,) = {client.ok("QUOTE")[-1][1] for client in clients}

    with ThreadPoolExecutor(len(clients)) as pool:
        replies = list(pool.map(lambda client: client.ask(f"COMMIT {total}")[-1], clients))
    assert replies.count(["ERR", "spent", "ONCE"]) == 199, replies
    return f"race-{replies.index(['OK', total])}"


def ask_together(clients, request):
    """Every client sends the request before any of them reads, and all get the same reply."""
    for client in clients:
        client.send(request)
    first = clients[0].read_reply()
    assert first[-1][0] == "OK", (request, first[-1])
    for client in clients[1:]:
        assert client.read_reply() == first, request
    return first


def fill_server():
    """Returns as many clients as the server lets in."""
    clients = []
    for _ in range(200):
        client = Client(signs_in=False)
        reply = client.ask(f"AUTH {TOKEN}")
        if reply != [["OK", "host"]]:
            assert reply == [["ERR", "unavailable"]] and client.stream.read() == ""
            return clients
        clients.append(client)
    raise AssertionError("the server never got full")


def crowd_with_largest_carts():
    """Whoever is let in can have the largest cart and the largest replies, at the same time."""
    clients = fill_server()
    assert len(clients) >= 60, len(clients)
    assert len(ask_together(clients, "OFFERS")) == 10_201

    for i in range(8):
        clients[0].ok(f"ISSUE cy {long_name(i)} {i + 1}% on={long_name('goods')} uses=1000")
    for number, client in enumerate(clients):
        client.ok(f"CART cy crowd-{number}")
        for i in range(500):
            client.ok(f"ADD {long_name(i)} 1")
        for i in range(8):
            client.ok(f"APPLY {long_name(i)}")

    # The second quote is made while the first is held.
    quote = ask_together(clients, "QUOTE")
    assert ask_together(clients, "QUOTE") == quote and ["compared", "256"] in quote
    assert len(ask_together(clients, "OFFERS")) == 10_201
    assert len(ask_together(clients, "ORDER ann largest")) > 1_002
    total = ask_together(clients, "QUOTE")[-1][1]
    assert ask_together(clients, f"COMMIT {total}") == [["OK", total]]

    for number, client in enumerate(clients):
        client.ok(f"RETURN cy crowd-{number} first")
    refund = ask_together(clients, "ITEM 1")
    assert ask_together(clients, "REFUND") == refund


server = start_server()
try:
    host = Client()
    publish_largest_offers(host)
    total = buy_and_return_largest_cart(host)
    winner = race_for_one_coupon(host)

    server.kill()
    server.wait()
    server = start_server()
    client = Client()
    assert client.timed("ORDER ann largest")[-1] == ["OK", total, total]
    assert client.ok("COUPON bo ONCE") == [["order", winner], ["OK", "spent", "0"]]

    server.terminate()
    assert server.wait(20) == 0, "the server didn't stop cleanly"

    server = start_server(STET_MEMORY="64M")
    crowd_with_largest_carts()
finally:
    server.kill()
