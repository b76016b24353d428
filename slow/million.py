#!/usr/bin/env python3
"""Saves a million owners and a million verdicts, and prints DIR's size and how long each step takes.

Run it in an empty folder, with the built server in PROGRAM and a free UDP port in PORT. An argument
sets the length of ids and names, which is 20 by default.
"""
import os
import random
import sys
import time

sys.path.insert(0, os.path.join(os.path.dirname(__file__), "..", "test"))
from helpers import DEFAULT_CAPACITY, ask, ask_in_batches, connect, folder_size, server, steady

LENGTH = int(sys.argv[1]) if len(sys.argv) > 1 else 20
NUMBERS = random.Random(1).sample(range(10**9), DEFAULT_CAPACITY)


def check(i, prefix="r", cost=1):
    name = f"{NUMBERS[i]:0{LENGTH - 1}}"
    other = "x" * (LENGTH if LENGTH > 20 else 6)
    return f"check {prefix}{name} u{name} {other} {other} {cost}"


def timed(label, action):
    start = time.monotonic()
    action()
    print(f"{label}: {time.monotonic() - start:.3f} s, {folder_size('data') / 1e6:.0f} MB")


def fill(client):
    requests = (check(i) for i in range(DEFAULT_CAPACITY))
    assert all(" left=1 " in reply for reply in ask_in_batches(client, requests))


def config(limit):
    return {"retry_window": "1h", "rules": [steady("user", "user", limit)]}


with server(data="data", **config(2)) as running, connect() as client:
    timed("a million checks", lambda: fill(client))
    running.kill()
    timed("start after a kill", running.start)
    timed("reload with the same budget", lambda: running.reload(**config(2)))
    timed("reload with another limit", lambda: running.reload(**config(5)))
    timed("stop", running.stop)
    timed("start after a stop", running.start)

    assert ask(client, "check extra ann red x 1") == "error extra busy"
    assert f"checked={DEFAULT_CAPACITY} " in ask(client, "stats s user")
    for i in range(0, DEFAULT_CAPACITY, 1000):
        assert ask(client, check(i)).endswith("budget=user left=1 wait_ms=0")
        assert ask(client, check(i, "b", 6)).endswith("budget=user left=4 wait_ms=never")
