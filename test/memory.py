#!/usr/bin/env python3
"""Fills the built server with callers, under a limit on its memory.

It may turn a newcomer away, but every caller that it lets in has to get their answers, even if
they all do what takes the most memory, at once. A new command that keeps or builds much belongs
in `use_the_most_memory`.
"""
import contextlib
import json
import os
import socket
import subprocess
import time

PORT = int(os.environ["PORT"])
FULL = "ERR busy the server is full, so call again later\n"


class Caller:
    def __init__(self):
        self.socket = socket.create_connection(("127.0.0.1", PORT), timeout=120)
        self.replies = self.socket.makefile()
        self.greeting = self.replies.readline()

    def send(self, *lines):
        self.socket.sendall("".join(line + "\n" for line in lines).encode())

    def expect(self, summary):
        """Reads one reply, which has to end in this way."""
        while not (line := self.replies.readline()).startswith(("OK", "ERR")):
            assert line, "the server hung up"
        assert line.startswith(summary), line


def plate_id(n):
    return f"{n:064}"  # as long as an id may be


def plate(n):
    """They all cover the pole, and take in every year that a catalog may have."""
    glass = {"width_mm": 200, "height_mm": 100, "arcsec_per_mm": 60, "limiting_magnitude": 15}
    return {"id": plate_id(n), "date": f"{1800 + n % 401}-01-01", "ra": 0, "dec": 90, **glass}


@contextlib.contextmanager
def full_server(plates, megabytes):
    """Yields as many callers as the server lets in, each with a search that found every plate."""
    with open("plates.json", "w") as file:
        json.dump([plate(n) for n in range(plates)], file)
    server = subprocess.Popen(
        [os.environ["PROGRAM"], "--listen", f"127.0.0.1:{PORT}", "--catalog", "plates.json"],
        stdout=subprocess.PIPE,
        env={**os.environ, "STET_MEMORY": f"{megabytes}M"},
    )
    try:
        assert server.stdout.readline().startswith(b"listening on")
        callers = []
        while (caller := Caller()).greeting != FULL:
            assert caller.greeting.startswith("OK Old Sky"), caller.greeting
            everyone_asks([caller], "TARGET 0 90 0 0 12", "OK target set")
            callers.append(caller)
        print(f"{len(callers)} callers got in, with {plates} plates and {megabytes} MB", flush=True)
        everyone_asks(callers, "SEARCH", f"OK found {plates} plates")
        yield callers
    finally:
        server.kill()
        server.wait()


def everyone_asks(callers, line, summary):
    for caller in callers:
        caller.send(line)
    for caller in callers:
        caller.expect(summary)


def use_the_most_memory(callers, plates, drops):
    """The server holds on to each of the `drops` plates that a caller drops."""
    # To choose all the years but one takes the largest table.
    for quota in (400, 1000):
        everyone_asks(callers, f"QUOTA {quota}", "OK")
        everyone_asks(callers, "FILL", f"OK order has {quota} of {quota} plates")

    # Replies wait in the server while their callers don't read.
    for caller in callers:
        caller.send(*["ORDER"] * 40)
    time.sleep(1)
    for caller in callers:
        for _ in range(40):
            caller.expect("OK order has 1000 of 1000 plates")

    for start in range(plates - drops, plates, 500):
        for caller in callers:
            caller.send(*(f"DROP {plate_id(n)}" for n in range(start, start + 500)))
        for caller in callers:
            for _ in range(500):
                caller.expect("OK order has")

    everyone_asks(callers, "FILL", f"OK order has {min(plates - drops, 1000)} of 1000 plates")


# Each has to let in a fair number of callers, or turning everyone away would pass.
CASES = [
    # plates, megabytes, drops, least callers
    (1_000, 32, 1_000, 20),
    (17_000, 64, 17_000, 20),
    (500_000, 512, 500, 20),
]

for plates, megabytes, drops, least in CASES:
    with full_server(plates, megabytes) as callers:
        assert len(callers) >= least
        use_the_most_memory(callers, plates, drops)
