#!/usr/bin/env python3
"""Floods the built server with the longest names, and checks DIR against the sizes in README.md.

Run it in an empty folder, with the built server in PROGRAM and a free UDP port in PORT. Its arguments
are the seconds to flood for and the checks to keep in flight, which are 60 and 500 by default.
"""
import collections
import os
import socket
import sys
import threading
import time

sys.path.insert(0, os.path.join(os.path.dirname(__file__), "..", "test"))
from helpers import connect, folder_size, monthly, server

SECONDS, IN_FLIGHT = map(int, sys.argv[1:] or [60, 500])
NAME, WINDOW = "n" * 255, 5
VERDICT_SIZE = 5 * len(NAME) + 45  # An id, a user, a team, an action and a rule.


def flood(client):
    """Returns the most verdicts that were given in one window."""
    client.setsockopt(socket.SOL_SOCKET, socket.SO_RCVBUF, 1 << 20)
    times, most, sent = collections.deque(), 0, 0
    end = time.monotonic() + SECONDS
    while (now := time.monotonic()) < end:
        sent += 1
        client.send(f"check {sent:0255} {NAME} {NAME} {NAME} 1".encode())
        if sent < IN_FLIGHT:
            continue
        assert client.recv(2048).startswith(b"allow")
        times.append(now)
        while times[0] < now - WINDOW:
            times.popleft()
        most = max(most, len(times))
    return most


def largest_folder_during(action):
    """Returns that size, and what the action returned."""
    sizes, is_done = [], threading.Event()

    def watch():
        while not is_done.wait(0.01):
            sizes.append(folder_size("data"))

    watcher = threading.Thread(target=watch)
    watcher.start()
    try:
        result = action()
    finally:
        is_done.set()
        watcher.join()
    return max(sizes), result


with server(data="data", rules=[monthly(NAME, "team", 10**12)]) as running, connect() as client:
    largest, verdicts = largest_folder_during(lambda: flood(client))
    held = verdicts * VERDICT_SIZE
    print(f"{verdicts // WINDOW} a second, {held / 1e6:.0f} MB held")
    print(f"while answering: {largest / 1e6:.0f} MB, or {largest / held:.1f} times that")
    assert largest <= 7 * held

    running.kill()
    largest, _ = largest_folder_during(running.start)
    print(f"while starting after a kill: {largest / 1e6:.0f} MB, or {largest / held:.1f} times that")
    assert largest <= 10 * held
