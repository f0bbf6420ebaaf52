#!/usr/bin/env python3
"""Fills the built server with callers, under a limit on its memory.

It may turn a newcomer away, but every caller that it greets has to get their answers.
"""
import contextlib
import json
import os
import socket
import subprocess

PORT = int(os.environ["PORT"])
FULL = "ERR busy the server is full, so call again later\n"


class Caller:
    def __init__(self):
        self.socket = socket.create_connection(("127.0.0.1", PORT), timeout=120)
        self.replies = self.socket.makefile()
        self.greeting = self.replies.readline()

    def send(self, *lines):
        self.socket.sendall("".join(line + "\n" for line in lines).encode())

    def expect(self, summary):
        """Reads one reply, which has to end in this way."""
        while not (line := self.replies.readline()).startswith(("OK", "ERR")):
            assert line, "the server hung up"
        assert line.startswith(summary), line


def plate(n):
    """They all cover the pole, and take in every year that a catalog may have."""
    glass = {"width_mm": 200, "height_mm": 100, "arcsec_per_mm": 60, "limiting_magnitude": 15}
    return {"id": f"P{n}", "date": f"{1800 + n % 401}-01-01", "ra": 0, "dec": 90, **glass}


@contextlib.contextmanager
def full_server(plates, megabytes):
    """Yields as many callers as the server lets in, each with a search that found every plate."""
    with open("plates.json", "w") as file:
        json.dump([plate(n) for n in range(plates)], file)
    server = subprocess.Popen(
        [os.environ["PROGRAM"], "--listen", f"127.0.0.1:{PORT}", "--catalog", "plates.json"],
        stdout=subprocess.PIPE,
        env={**os.environ, "STET_MEMORY": f"{megabytes}M"},
    )
    try:
        assert server.stdout.readline().startswith(b"listening on")
        callers = []
        while (caller := Caller()).greeting != FULL:
            assert caller.greeting.startswith("OK Old Sky"), caller.greeting
            everyone_asks([caller], "TARGET 0 90 0 0 12", "OK target set")
            callers.append(caller)
        print(f"{len(callers)} callers got in, with {plates} plates and {megabytes} MB", flush=True)
        everyone_asks(callers, "SEARCH", f"OK found {plates} plates")
        yield callers
    finally:
        server.kill()
        server.wait()


def everyone_asks(callers, line, summary):
    for caller in callers:
        caller.send(line)
    for caller in callers:
        caller.expect(summary)


with full_server(plates=500_000, megabytes=512) as callers:
    assert len(callers) >= 30
    everyone_asks(callers, "FILL", "OK order has 10 of 10 plates")
