#!/usr/bin/env python3
"""Opens more drafts than the built server has memory for, and shops among them."""
import random
from itertools import repeat

from harness import (
    Client, Server, ask_together, is_accepted, issue_long_codes, largest_cart, long_name,
    publish_largest_offers, try_together,
)


def run(scene, memory):
    with Server(memory):
        scene(Client())


def open_more_drafts_than_fit(host):
    publish_largest_offers(host)
    cohosts = [Client() for _ in range(150)]
    refused = []
    for cohost in cohosts:
        is_accepted(cohost.ask("EDIT")[-1])
        if not is_accepted(cohost.ask(f"PRODUCT {long_name(0)} care 1")[-1]):
            refused.append(cohost)
    assert 0 < len(refused) < 150, len(refused)

    # A draft that was refused is still open, and goes on once the others are aborted.
    waiting = refused[0]
    for cohost in cohosts:
        if cohost is not waiting:
            cohost.ok("ABORT")
    waiting.ok(f"PRODUCT {long_name(1)} care 2")
    assert waiting.ok("PUBLISH") == [["OK", "2"]]
    assert [line[1] for line in host.ok("OFFERS") if "care" in line] == [long_name(1)]

    host.ok("EDIT")
    host.ok(f"PRODUCT {long_name(2)} care 3")
    assert host.ok("PUBLISH") == [["OK", "3"]]


def grow_drafts_from_nothing(host):
    """Each draft is small when it's begun, and they only outgrow the memory later."""
    growing = [Client() for _ in range(30)]
    assert all(is_accepted(reply[-1]) for reply in try_together(growing, repeat("EDIT")))
    for i in range(10_000):
        replies = try_together(growing, repeat(f"PRODUCT {long_name(i)} {long_name('goods')} 1"))
        growing = [client for client, reply in zip(growing, replies) if is_accepted(reply[-1])]
    assert len(growing) < 30


def shop_among_drafts(host):
    """Whatever the hosts send is run or refused, and shoppers can still buy the largest carts."""
    publish_largest_offers(host)
    cohosts = [Client() for _ in range(20)]
    shoppers = [Client() for _ in range(40)]
    rng = random.Random(1)

    def edit_at_random():
        for _ in range(10):
            name = long_name(rng.randrange(1_000, 9_000))
            ending = rng.choice(["PUBLISH", "ABORT", f"DELIST {name}", "END spend"])
            try_together(rng.sample(cohosts, 10), repeat(ending))
            for request in ("EDIT", f"PRODUCT {name} care 1", f"BUNDLE {long_name(0)} 1 {name}"):
                try_together(cohosts, repeat(request))

    issue_long_codes(host, "cy", "uses=1000")
    for number, shopper in enumerate(shoppers):
        shopper.ok(f"CART cy order-{number}")
    edit_at_random()
    for request in largest_cart():
        ask_together(shoppers, request)

    total = ask_together(shoppers, "QUOTE")[-1][1]
    assert ask_together(shoppers, f"COMMIT {total}") == [["OK", total]]
    edit_at_random()


run(open_more_drafts_than_fit, "256M")
run(grow_drafts_from_nothing, "64M")
run(shop_among_drafts, "64M")
