#!/usr/bin/env python3
"""Kills and reloads the built server while it's busy, on a real disk."""
import itertools
import threading
import time
from concurrent.futures import ThreadPoolExecutor

from helpers import ask, ask_all, connect, folder_size, monthly, server, steady


def ask_until_answered(client, request):
    client.settimeout(0.05)
    deadline = time.monotonic() + 30
    while time.monotonic() < deadline:
        try:
            client.send(request.encode())
            while True:
                reply = client.recv(2048).decode().strip()
                if reply.split()[1] == request.split()[1]:
                    return reply
        except (TimeoutError, ConnectionRefusedError):
            time.sleep(0.002)
    raise AssertionError(f"no reply to {request}")


def twenty_callers_are_charged_once_through_three_kills():
    replies, may_go_on = [], threading.Semaphore(500)

    def caller(number):
        with connect() as client:
            for i in range(100):
                assert may_go_on.acquire(timeout=30)
                replies.append(ask_until_answered(client, f"check {number}-{i} ann red x 1"))

    rules = [monthly("plan", "team", 10000), monthly("all", "global", 10001)]
    with server(data="kills", retry_window="1m", rules=rules) as running:
        with ThreadPoolExecutor(20) as pool:
            callers = [pool.submit(caller, number) for number in range(20)]

            # The callers are let through 500 at a time, so that they can't finish before a kill.
            for answered in [300, 800, 1300]:
                while len(replies) < answered:
                    assert not any(each.done() and each.exception() for each in callers)
                    time.sleep(0.001)
                running.kill()
                may_go_on.release(500)
                running.start()
            for each in callers:
                each.result()

        assert all(reply.startswith("allow") for reply in replies)
        assert {reply.split()[3] for reply in replies} == {f"left={n}" for n in range(8000, 10000)}
        with connect() as client:
            assert ask(client, "check h1 ann red x 0") == "allow h1 budget=plan left=8000 wait_ms=0"
            assert ask(client, "check h2 bob blue x 0") == "allow h2 budget=all left=8001 wait_ms=0"


def reloads_under_load_lose_no_reply_and_no_charge(data):
    is_done = threading.Event()

    def caller(number):
        with connect() as client:
            for sent in itertools.count(0, 20):
                if is_done.is_set():
                    return sent
                batch = [f"check {number}-{i} ann red x 1" for i in range(sent, sent + 20)]
                assert all(reply.startswith("allow") for reply in ask_all(client, batch))

    with server(data=data, rules=[monthly("plan", "team", 10**9)]) as running:
        with ThreadPoolExecutor(4) as pool:
            callers = [pool.submit(caller, number) for number in range(4)]
            try:
                for i in reversed(range(200)):
                    line = running.reload(rules=[monthly("plan", "team", 10**9 + i)])
                    assert line == "reloaded: 1 kept, 0 added, 0 removed", line
            finally:
                is_done.set()
            left = 10**9 - sum(each.result() for each in callers)
        with connect() as client:
            assert f" left={left} " in ask(client, "check z ann red x 0")


def the_folder_follows_what_is_held():
    # These requests take about 80 MB to log, but hardly any are held at once.
    name, largest = "n" * 240, 0
    rules = [steady("all", "global", 10**6)]
    with server(data="size", retry_window="10ms", rules=rules) as running:
        with connect() as client:
            for start in range(0, 100_000, 25):
                batch = [f"check r{i} {name} {name} {name} 1" for i in range(start, start + 25)]
                assert all(reply.startswith("allow") for reply in ask_all(client, batch))
                largest = max(largest, folder_size("size"))
        assert largest < 30_000_000, largest
        time.sleep(0.02)
        running.kill()
        running.start()
        assert folder_size("size") < 1_000_000

        # Many snapshots were written between those requests, and none lost or repeated one.
        with connect() as client:
            assert " checked=100000 " in ask(client, "stats s all")


twenty_callers_are_charged_once_through_three_kills()
reloads_under_load_lose_no_reply_and_no_charge(data=None)
reloads_under_load_lose_no_reply_and_no_charge(data="reloads")
the_folder_follows_what_is_held()
