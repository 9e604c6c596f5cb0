#!/usr/bin/env python3
"""Runs the built server short of memory, which a scene can't do.

A connection that's reset or closed fails the test, in `read_reply`.
"""
import shutil

from harness import Client, long_name, publish_largest_offers, start_server

UNAVAILABLE = ["ERR", "unavailable"]


def run(scene, memory):
    shutil.rmtree("data", ignore_errors=True)
    server = start_server(STET_MEMORY=memory)
    try:
        scene(Client())
    finally:
        server.kill()
        server.wait()


def is_accepted(reply):
    assert reply[0] == "OK" or reply == UNAVAILABLE, reply
    return reply != UNAVAILABLE


def open_more_drafts_than_fit(host):
    publish_largest_offers(host)
    cohosts = [Client() for _ in range(150)]
    refused = []
    for cohost in cohosts:
        is_accepted(cohost.ask("EDIT")[-1])
        if not is_accepted(cohost.ask(f"PRODUCT {long_name(0)} care 1")[-1]):
            refused.append(cohost)
    assert 0 < len(refused) < 150, len(refused)

    # A draft that was refused is still open, and goes on once the others are aborted.
    waiting = refused[0]
    for cohost in cohosts:
        if cohost is not waiting:
            cohost.ok("ABORT")
    waiting.ok(f"PRODUCT {long_name(1)} care 2")
    assert waiting.ok("PUBLISH") == [["OK", "2"]]
    assert [line[1] for line in host.ok("OFFERS") if "care" in line] == [long_name(1)]

    host.ok("EDIT")
    host.ok(f"PRODUCT {long_name(2)} care 3")
    assert host.ok("PUBLISH") == [["OK", "3"]]


run(open_more_drafts_than_fit, "256M")
