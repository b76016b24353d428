#!/usr/bin/env python3
"""Runs the built server on real sockets and the real clock, up to its default sizes."""
import random
import time
from concurrent.futures import ThreadPoolExecutor

from helpers import DEFAULT_CAPACITY, ask, ask_all, ask_in_batches, connect, server, steady


def twenty_servers_that_send_everything_twice_share_one_budget():
    def application_server(number):
        allowed = 0
        with connect() as client:
            for i in range(200):
                first, second = ask_all(client, [f"check {number}-{i} u{i} red search 1"] * 2)
                assert first == second, (first, second)
                allowed += first.startswith("allow")
        return allowed

    with server(retry_window="1h", rules=[steady("all", "global", 1500)]):
        with ThreadPoolExecutor(20) as pool:
            assert sum(pool.map(application_server, range(20))) == 1500


def the_advised_wait_is_enough():
    with server(rules=[steady("user", "user", 7, "50ms")]), connect() as client:
        for i in range(40):
            reply = ask(client, f"check a{i} ann red search 5")
            if reply.startswith("refuse"):
                time.sleep(int(reply.rpartition("=")[2]) / 1000)
                assert ask(client, f"check b{i} ann red search 5").startswith("allow")


def the_whole_limit_is_left_after_full_ms():
    with server(show_limits=True, rules=[steady("user", "user", 7, "50ms")]), connect() as client:
        for i in range(20):
            reply = ask(client, f"check a{i} ann red search {1 + i % 7}")
            time.sleep(int(reply.rpartition(" full_ms=")[2]) / 1000)
            reply = ask(client, f"check b{i} ann red search 0")
            assert reply == f"allow b{i} budget=user left=7 wait_ms=0 limit=7 full_ms=0", reply


def the_largest_request_is_answered_after_noise(show_limits):
    name, most = "n" * 255, 10**12
    limits = f" limit={most} full_ms=31622400000" if show_limits else ""
    rules = [steady(name, "user", most)]
    with server(show_limits=show_limits, rules=rules), connect() as client:
        noise = random.Random(1)
        for size in [0, 1, 2048, 2049, 65_507]:
            client.send(noise.randbytes(size))
        reply = ask(client, f"check {name} {name} {name} {name} {most}\r\n")
        assert reply == f"allow {name} budget={name} left=0 wait_ms=0{limits}", reply


def full_tables_forget_nothing():
    with server(retry_window="1h", rules=[steady("user", "user", 2)]), connect() as client:
        # A runaway caller fills the refusals, which leaves every place for an allowed verdict free.
        refusal = "budget=user left=2 wait_ms=never"
        requests = (f"check b{i} bot red search 3" for i in range(DEFAULT_CAPACITY))
        assert all(reply.endswith(refusal) for reply in ask_in_batches(client, requests))
        assert ask(client, "check extra bot red search 3") == "error extra busy"

        requests = (f"check r{i} u{i} red search 1" for i in range(DEFAULT_CAPACITY))
        assert all(reply.startswith("allow") for reply in ask_in_batches(client, requests))
        assert ask(client, "check extra u0 red search 1") == "error extra busy"
        assert ask(client, "check r0 u0 red search 1") == "allow r0 budget=user left=1 wait_ms=0"
        assert ask(client, "check b0 bot red search 3") == f"refuse b0 {refusal}"
        assert f"checked={2 * DEFAULT_CAPACITY} over={DEFAULT_CAPACITY} " in ask(client, "stats s user")


twenty_servers_that_send_everything_twice_share_one_budget()
the_advised_wait_is_enough()
the_whole_limit_is_left_after_full_ms()
the_largest_request_is_answered_after_noise(show_limits=False)
the_largest_request_is_answered_after_noise(show_limits=True)
full_tables_forget_nothing()
