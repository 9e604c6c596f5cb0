#!/usr/bin/env python3
"""Returns each order whole, once the built server has no memory for any more."""
from harness import Client, Server, long_name, order_until_refused, publish_lamp, refund


def return_whole(server, orders):
    client = Client()
    for n in range(orders):
        if n == orders // 2:
            server.restart()
            client = Client()
        assert refund(client, n, long_name(n), range(1, 501)) == ["OK", "5000000"]
    for n in range(orders):
        assert client.ok(f"ORDER cy {n}")[-1] == ["OK", "5000000", "5000000"]


def fill_and_return_whole(memory, at_least):
    with Server(memory) as server:
        host = Client()
        publish_lamp(host)
        orders = len(order_until_refused(host, ["ADD lamp 500"]))
        print(f"{memory}: {orders} orders of 500 lamps")
        assert orders >= at_least
        return_whole(server, orders)


def return_what_an_earlier_version_took():
    """That one took 597 of these orders with 64 MB, and set nothing aside for their returns."""
    with Server("256M") as server:
        host = Client()
        publish_lamp(host)
        assert len(order_until_refused(host, ["ADD lamp 500"], most=597)) == 597
        server.restart("64M")
        return_whole(server, 597)


if __name__ == "__main__":
    fill_and_return_whole("64M", at_least=250)
    return_what_an_earlier_version_took()
