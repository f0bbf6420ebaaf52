#!/usr/bin/env python3
"""Fills the built server with callers, by giving it few file descriptors.

A newcomer has to be told that it's full, and mustn't cost anyone else their order.
"""
import json
import os
import resource
import socket
import subprocess
import time

FILES = 64
PORT = int(os.environ["PORT"])
FULL = "ERR busy the server is full, so call again later\n"


class Caller:
    def __init__(self):
        self.socket = socket.create_connection(("127.0.0.1", PORT), timeout=30)
        self.replies = self.socket.makefile()
        self.greeting = self.replies.readline()

    def ask(self, line):
        self.socket.sendall(line.encode() + b"\n")
        reply = [self.replies.readline()]
        while not reply[-1].startswith(("OK", "ERR")):
            assert reply[-1], "the server hung up"
            reply.append(self.replies.readline())
        return reply

    def hang_up(self):
        assert self.replies.read() == ""
        self.replies.close()
        self.socket.close()


def fill_the_server():
    """Returns each caller that got in, with the order that it made."""
    orders = []
    while (caller := Caller()).greeting != FULL:
        assert caller.greeting.startswith("OK Old Sky"), caller.greeting
        assert len(orders) < FILES, "nobody was turned away"
        for line in ("TARGET 180 0 0 0 12", "SEARCH", f"QUOTA {len(orders) + 1}"):
            caller.ask(line)
        order = caller.ask("FILL")
        assert order[-1].startswith(f"OK order has 1 of {len(orders) + 1} plate"), order
        orders.append((caller, order))
    caller.hang_up()
    return orders


def check_a_full_server():
    orders = fill_the_server()
    assert len(orders) >= FILES // 4, f"only {len(orders)} callers got in"

    time.sleep(6)  # A listener that evicts idle callers would do so after 5 s.
    newcomer = Caller()
    assert newcomer.greeting == FULL, newcomer.greeting
    newcomer.hang_up()
    for caller, order in orders:
        assert caller.ask("ORDER") == order

    leaver, _ = orders.pop()
    assert leaver.ask("QUIT") == ["OK goodbye\n"]
    leaver.hang_up()
    newcomer = Caller()
    assert newcomer.greeting.startswith("OK Old Sky"), newcomer.greeting
    assert newcomer.ask("ORDER")[0].startswith("ERR no_target")


with open("plates.json", "w") as file:
    glass = {"width_mm": 200, "height_mm": 100, "arcsec_per_mm": 60, "limiting_magnitude": 15}
    json.dump([{"id": "A1", "date": "1900-01-01", "ra": 180, "dec": 0, **glass}], file)

server = subprocess.Popen(
    [os.environ["PROGRAM"], "--listen", f"127.0.0.1:{PORT}", "--catalog", "plates.json"],
    stdout=subprocess.PIPE,
    preexec_fn=lambda: resource.setrlimit(resource.RLIMIT_NOFILE, (FILES, FILES)),
)
try:
    assert server.stdout.readline().startswith(b"listening on")
    check_a_full_server()
    server.terminate()
    assert server.wait(timeout=20) == 0
finally:
    server.kill()
