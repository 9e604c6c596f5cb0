"""What the scripts in test/ and slow/ share. It has no #! line, so it isn't run as a test.

A script runs in an empty folder, with the built server's path in PROGRAM and a free port in PORT.
A connection that's reset or closed fails it, in `read_reply`.
"""
import itertools
import os
import shutil
import socket
import subprocess
import time

PORT = int(os.environ["PORT"])
TOKEN = "0123456789abcdef0123456789abcdef"
MAX_AMOUNT = 10_000_000_000
UNAVAILABLE = ["ERR", "unavailable"]


class Server:
    """Runs the server on no data, with any memory limit, until its `with` block ends."""

    def __init__(self, memory=None):
        shutil.rmtree("data", ignore_errors=True)
        self.memory = memory
        self.start()

    def __enter__(self):
        return self

    def __exit__(self, *_):
        self.kill()

    def start(self, memory=None):
        """Starts on the data that's there, with the last limit unless it's given a new one."""
        self.memory = memory or self.memory
        limit = {"STET_MEMORY": self.memory} if self.memory else {}
        self.process = subprocess.Popen(
            [os.environ["PROGRAM"], "--listen", f"127.0.0.1:{PORT}", "--data", "data"],
            env={**os.environ, "TOKENS": f"host:{TOKEN}", **limit},
            stdout=subprocess.PIPE,
        )
        assert self.process.stdout.readline().startswith(b"listening on"), "the server didn't start"

    def stop(self):
        self.process.terminate()
        assert self.process.wait(20) == 0, "the server didn't stop cleanly"

    def kill(self):
        self.process.kill()
        self.process.wait()

    def restart(self, memory=None):
        self.kill()
        self.start(memory)


class Client:
    def __init__(self, signs_in=True):
        self.socket = socket.create_connection(("127.0.0.1", PORT), timeout=60)
        self.stream = self.socket.makefile("rw")
        if signs_in:
            self.ok(f"AUTH {TOKEN}")

    def ask(self, request):
        self.send(request)
        return self.read_reply()

    def send(self, request):
        self.stream.write(request + "\n")
        self.stream.flush()

    def read_reply(self):
        """Returns the reply's lines, each split into words."""
        lines = [self.stream.readline().split()]
        while lines[-1][0] not in ("OK", "ERR"):
            lines.append(self.stream.readline().split())
        return lines

    def ok(self, request):
        lines = self.ask(request)
        assert lines[-1][0] == "OK", (request, lines[-1])
        return lines

    def all_ok(self, requests):
        """Sends the requests together. Returns the last line of the last reply."""
        self.send("\n".join(requests))
        for request in requests:
            reply = self.read_reply()[-1]
            assert reply[0] == "OK", (request, reply)
        return reply

    def timed(self, request):
        began = time.monotonic()
        lines = self.ok(request)
        print(f"{request.split()[0]}: {(time.monotonic() - began) * 1000:.0f} ms")
        return lines


def is_accepted(reply):
    assert reply[0] == "OK" or reply == UNAVAILABLE, reply
    return reply != UNAVAILABLE


def try_order(client, order_id, contents, shopper="cy"):
    """Returns the order's total, or None if it's refused for want of memory."""
    client.all_ok([f"CART {shopper} {order_id}", *contents])
    quote = client.ask("QUOTE")[-1]
    if is_accepted(quote) and is_accepted(client.ask(f"COMMIT {quote[1]}")[-1]):
        return quote[1]
    client.ok("ABORT")
    return None


def order_until_refused(client, contents, shopper="cy", most=None):
    """Returns the totals of the orders that were confirmed. Their ids count from 0."""
    tries = (try_order(client, n, contents, shopper) for n in itertools.count())
    return list(itertools.islice(itertools.takewhile(bool, tries), most))


def refund(client, order_id, return_id, numbers, shopper="cy"):
    items = [f"ITEM {number}" for number in numbers]
    return client.all_ok([f"RETURN {shopper} {order_id} {return_id}", *items, "REFUND"])


def long_name(word):
    return str(word).rjust(64, "x")


def publish_lamp(host):
    host.all_ok(["EDIT", "PRODUCT lamp home 10000", "PUBLISH"])


def publish_largest_offers(host):
    host.ok("EDIT")
    for i in range(10_000):
        host.ok(f"PRODUCT {long_name(i)} {long_name('goods')} {MAX_AMOUNT - i}")
    for i in range(198):
        skus = " ".join(long_name(i * 2 + j) for j in range(20))
        host.ok(f"BUNDLE {long_name(i)} {MAX_AMOUNT} {skus}")
    host.ok("THRESHOLD spend 1 12345")
    host.ok(f"GIFT bonus 1 {long_name(9_999)}")
    host.timed("PUBLISH")
    assert len(host.timed("OFFERS")) == 10_201


LONG_CODES = [long_name(i) for i in range(8)]


def issue_long_codes(host, shopper, options):
    for i, code in enumerate(LONG_CODES):
        host.ok(f"ISSUE {shopper} {code} {i + 1}% {options}")


def largest_cart(codes=LONG_CODES):
    """The requests that fill a cart with 500 different goods of the largest offers, and 8 codes."""
    return [f"ADD {long_name(i)} 1" for i in range(500)] + [f"APPLY {code}" for code in codes]


def try_together(clients, requests):
    """Every client sends its request before any of them reads. Returns their replies."""
    for client, request in zip(clients, requests):
        client.send(request)
    return [client.read_reply() for client in clients]


def ask_together(clients, request):
    """The same with one request, to which all have to get the same OK. Returns that reply."""
    first, *others = try_together(clients, itertools.repeat(request))
    assert first[-1][0] == "OK", (request, first[-1])
    assert all(reply == first for reply in others), request
    return first
