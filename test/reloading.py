#!/usr/bin/env python3
"""Reloads the built server while it holds enough owners for that to take longer than a window."""
import signal
import time

from helpers import ask, ask_in_batches, connect, monthly, server, write_rules


def spend_one_each(client, users):
    requests = (f"check r{i} u{i * 7_777_777 % 10**9} t x 1" for i in range(users))
    assert all(reply.startswith("allow") for reply in ask_in_batches(client, requests))


def a_retransmission_during_a_long_reload_is_free(data):
    def config(limit):
        return {"retry_window": "1s", "rules": [monthly(f"r{i}", "user", limit) for i in range(8)]}

    with server(data=data, **config(100)) as running, connect() as client:
        spend_one_each(client, 300_000)
        first = "allow k budget=r0 left=90 wait_ms=0"
        assert ask(client, "check k ann t x 10") == first
        write_rules(config(101))
        running.process.send_signal(signal.SIGHUP)
        time.sleep(0.2)
        again = ask(client, "check k ann t x 10")
        assert again == first, again
        assert running.process.stdout.readline() == "reloaded: 8 kept, 0 added, 0 removed\n"
        assert ask(client, "check k2 ann t x 0") == "allow k2 budget=r0 left=91 wait_ms=0"
        time.sleep(2)
        assert ask(client, "check k ann t x 10") == "allow k budget=r0 left=81 wait_ms=0"
        if data:
            running.kill()
            running.start()
            assert ask(client, "check k3 ann t x 0") == "allow k3 budget=r0 left=81 wait_ms=0"


a_retransmission_during_a_long_reload_is_free(data=None)
a_retransmission_during_a_long_reload_is_free(data="data")
