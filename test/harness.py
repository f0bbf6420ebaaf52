"""What the scripts share: the built server, and a caller on a real socket.

It has no #! line, so that `stet test --scripts` doesn't take it for a test.
"""
import contextlib
import json
import os
import socket
import subprocess

PORT = int(os.environ["PORT"])
FULL = "ERR busy the server is full, so call again later"


def save_catalog(records, catalog="plates.json"):
    with open(catalog, "w") as file:
        file.write(json.dumps(records))  # json.dump is several times slower


@contextlib.contextmanager
def started(catalog="plates.json", port=PORT, megabytes=None, **options):
    """Yields the server's process, and kills it afterward. The options are Popen's."""
    limit = {"STET_MEMORY": f"{megabytes}M"} if megabytes else {}
    server = subprocess.Popen(
        [os.environ["PROGRAM"], "--listen", f"127.0.0.1:{port}", "--catalog", catalog],
        stdout=subprocess.PIPE,
        text=True,
        env={**os.environ, **limit},
        **options,
    )
    try:
        yield server
    finally:
        server.kill()
        server.wait()


@contextlib.contextmanager
def listening(*arguments, **options):
    """Like `started`, but waits until the server takes calls."""
    with started(*arguments, **options) as server:
        assert server.stdout.readline().startswith("listening on")
        yield server


def stop_cleanly(server):
    server.terminate()
    assert server.wait(timeout=20) == 0


def complaint_about(catalog, megabytes=None, timeout=60):
    """Starts the server on a catalog that it has to refuse, and returns what it says."""
    with started(catalog, megabytes=megabytes, stderr=subprocess.PIPE) as server:
        output, complaint = server.communicate(timeout=timeout)
        assert (server.returncode, output) == (2, ""), (server.returncode, output, complaint)
        return complaint


class Caller:
    def __init__(self, port=PORT, timeout=120):
        self.socket = socket.create_connection(("127.0.0.1", port), timeout=timeout)
        self.replies = self.socket.makefile()
        [self.greeting] = self.read(summary="")

    def send(self, *lines):
        self.socket.sendall("".join(line + "\n" for line in lines).encode())

    def read(self, summary="OK"):
        """Returns the lines of one reply. The last has to begin with `summary`."""
        lines = []
        while not lines or not lines[-1].startswith(("OK", "ERR")):
            line = self.replies.readline()
            assert line.endswith("\n"), "the server hung up"
            lines.append(line[:-1])
        assert lines[-1].startswith(summary), lines[-1]
        return lines

    def ask(self, line, summary="OK"):
        self.send(line)
        return self.read(summary)

    def expect_hang_up(self):
        assert self.replies.read() == ""
        self.replies.close()
        self.socket.close()


def everyone_asks(callers, line, summary="OK"):
    """They all send before any of them reads, so the server has their work at once."""
    for caller in callers:
        caller.send(line)
    for caller in callers:
        caller.read(summary)


def fill_server(target, port=PORT, timeout=120, at_most=None):
    """Calls until a newcomer is turned away, and returns the callers who got in.

    Each sets this target at once, since a caller who has sent nothing may lose their place.
    """
    callers = []
    while (caller := Caller(port, timeout)).greeting != FULL:
        assert caller.greeting.startswith("OK Old Sky"), caller.greeting
        assert len(callers) != at_most, "nobody was turned away"
        caller.ask(f"TARGET {target}", "OK target set")
        callers.append(caller)
    caller.expect_hang_up()
    return callers


@contextlib.contextmanager
def full_server(records, megabytes, port=PORT):
    """Yields as many callers as the server lets in, each of whom has found every plate.

    The plates all have to show a star of magnitude 12 at the north pole.
    """
    catalog = f"{port}.json"
    save_catalog(records, catalog)
    with listening(catalog, port, megabytes):
        callers = fill_server("0 90 0 0 12", port)
        cracks = [crack for record in records for crack in record.get("cracks", [])]
        shape = f"{len(records)} plates, {sum(map(len, cracks))} points in {len(cracks)} cracks"
        print(f"{len(callers)} callers got in, with {shape} and {megabytes} MB", flush=True)
        everyone_asks(callers, "SEARCH", f"OK found {len(records)} plates")
        yield callers
