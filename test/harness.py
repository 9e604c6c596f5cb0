"""What the scripts in this folder share. It has no #! line, so it isn't run as a test."""
import os
import shutil
import socket
import subprocess
import time

PORT = int(os.environ["PORT"])
TOKEN = "0123456789abcdef0123456789abcdef"
MAX_AMOUNT = 10_000_000_000
UNAVAILABLE = ["ERR", "unavailable"]


def start_server(**settings):
    server = subprocess.Popen(
        [os.environ["PROGRAM"], "--listen", f"127.0.0.1:{PORT}", "--data", "data"],
        env={**os.environ, "TOKENS": f"host:{TOKEN}", **settings},
        stdout=subprocess.PIPE,
    )
    assert server.stdout.readline().startswith(b"listening on"), "the server didn't start"
    return server


class Server:
    """Runs the server on no data, with a memory limit, until its `with` block ends."""

    def __init__(self, memory):
        shutil.rmtree("data", ignore_errors=True)
        self.memory = memory
        self.process = start_server(STET_MEMORY=memory)

    def __enter__(self):
        return self

    def __exit__(self, *_):
        self.kill()

    def kill(self):
        self.process.kill()
        self.process.wait()

    def restart(self, memory=None):
        self.kill()
        self.memory = memory or self.memory
        self.process = start_server(STET_MEMORY=self.memory)


class Client:
    def __init__(self, signs_in=True):
        self.socket = socket.create_connection(("127.0.0.1", PORT), timeout=60)
        self.stream = self.socket.makefile("rw")
        if signs_in:
            self.ok(f"AUTH {TOKEN}")

    def ask(self, request):
        self.send(request)
        return self.read_reply()

    def send(self, request):
        self.stream.write(request + "\n")
        self.stream.flush()

    def read_reply(self):
        """Returns the reply's lines, each split into words."""
        lines = [self.stream.readline().split()]
        while lines[-1][0] not in ("OK", "ERR"):
            lines.append(self.stream.readline().split())
        return lines

    def ok(self, request):
        lines = self.ask(request)
        assert lines[-1][0] == "OK", (request, lines[-1])
        return lines

    def all_ok(self, requests):
        """Sends the requests together. Returns the last line of the last reply."""
        self.send("\n".join(requests))
        for request in requests:
            reply = self.read_reply()[-1]
            assert reply[0] == "OK", (request, reply)
        return reply

    def timed(self, request):
        began = time.monotonic()
        lines = self.ok(request)
        print(f"{request.split()[0]}: {(time.monotonic() - began) * 1000:.0f} ms")
        return lines


def is_accepted(reply):
    assert reply[0] == "OK" or reply == UNAVAILABLE, reply
    return reply != UNAVAILABLE


def try_order(client, order_id, contents, shopper="cy"):
    """Returns the order's total, or None if it's refused for want of memory."""
    client.all_ok([f"CART {shopper} {order_id}", *contents])
    quote = client.ask("QUOTE")[-1]
    if is_accepted(quote) and is_accepted(client.ask(f"COMMIT {quote[1]}")[-1]):
        return quote[1]
    client.ok("ABORT")
    return None


def order_until_refused(client, contents, most=100_000):
    """Returns the number of orders that were confirmed. Their ids count from 0."""
    return next((n for n in range(most) if try_order(client, n, contents) is None), most)


def refund(client, order_id, return_id, numbers, shopper="cy"):
    items = [f"ITEM {number}" for number in numbers]
    return client.all_ok([f"RETURN {shopper} {order_id} {return_id}", *items, "REFUND"])


def long_name(word):
    return str(word).rjust(64, "x")


def publish_largest_offers(host):
    host.ok("EDIT")
    for i in range(10_000):
        host.ok(f"PRODUCT {long_name(i)} {long_name('goods')} {MAX_AMOUNT - i}")
    for i in range(198):
        skus = " ".join(long_name(i * 2 + j) for j in range(20))
        host.ok(f"BUNDLE {long_name(i)} {MAX_AMOUNT} {skus}")
    host.ok("THRESHOLD spend 1 12345")
    host.ok(f"GIFT bonus 1 {long_name(9_999)}")
    host.timed("PUBLISH")
    assert len(host.timed("OFFERS")) == 10_201


def ask_together(clients, request):
    """Every client sends the request before any of them reads, and all get the same reply."""
    for client in clients:
        client.send(request)
    first = clients[0].read_reply()
    assert first[-1][0] == "OK", (request, first[-1])
    for client in clients[1:]:
        assert client.read_reply() == first, request
    return first
