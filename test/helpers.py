"""Starts the built server, and talks to it."""
import contextlib
import itertools
import json
import os
import signal
import socket
import subprocess

PORT = int(os.environ["PORT"])
DEFAULT_CAPACITY = 1_000_000


class Server:
    def __init__(self, data):
        self.command = [os.environ["PROGRAM"], "--listen", f"127.0.0.1:{PORT}"]
        self.command += ["--rules", "rules.json"] + (["--data", data] if data else [])

    def start(self):
        self.process = subprocess.Popen(self.command, stdout=subprocess.PIPE, text=True)
        assert self.process.stdout.readline() == f"listening on 127.0.0.1:{PORT}\n"

    def stop(self):
        self.process.terminate()
        assert self.process.wait(30) == 0

    def kill(self):
        self.process.kill()
        self.process.wait()

    def reload(self, **config):
        write_rules(config)
        self.process.send_signal(signal.SIGHUP)
        return self.process.stdout.readline().strip()


def write_rules(config):
    with open("rules.json", "w") as file:
        json.dump(config, file)


@contextlib.contextmanager
def server(data=None, **config):
    write_rules(config)
    running = Server(data)
    try:
        running.start()
        yield running
        running.stop()
    finally:
        running.kill()


def folder_size(folder):
    return sum(entry.stat().st_size for entry in os.scandir(folder))


def connect():
    client = socket.socket(socket.AF_INET, socket.SOCK_DGRAM)
    client.connect(("127.0.0.1", PORT))
    client.settimeout(30)
    return client


def ask_all(client, requests):
    """Returns the replies. Send few enough that the sockets' buffers drop none."""
    for request in requests:
        client.send(request.encode())
    return [client.recv(2048).decode().strip() for _ in requests]


def ask(client, request):
    return ask_all(client, [request])[0]


def ask_in_batches(client, requests):
    """Sends any number of requests, 50 at a time, and yields their replies."""
    unsent = iter(requests)
    while batch := list(itertools.islice(unsent, 50)):
        yield from ask_all(client, batch)


def steady(name, per, limit, refills_in="366d"):
    return {"name": name, "per": per, "limit": limit, "refills_in": refills_in}


def monthly(name, per, limit):
    return {"name": name, "per": per, "limit": limit, "resets_every": "month"}
