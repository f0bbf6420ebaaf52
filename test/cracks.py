#!/usr/bin/env python3
"""Fills the built server with callers who all browse a finely cracked plate, under a memory limit.

It may let in fewer callers for such a catalog, but each has to get every point, and keep their
order.
"""
import contextlib
import json
import os
import random
import subprocess
import time

from memory import FULL, PORT, Caller, everyone_asks


@contextlib.contextmanager
def full_server(cracks, megabytes, size=(250, 200)):
    """Yields as many callers as the server lets in. Each has ordered a, and b has the cracks."""
    glass = {"date": "1900-01-01", "ra": 0, "dec": 90, "width_mm": size[0], "height_mm": size[1]}
    glass |= {"arcsec_per_mm": 60, "limiting_magnitude": 15}
    points = [[{"x": x, "y": y} for x, y in crack] for crack in cracks]
    with open("plates.json", "w") as file:
        json.dump([{"id": "a", **glass}, {"id": "b", **glass, "cracks": points}], file)

    server = subprocess.Popen(
        [os.environ["PROGRAM"], "--listen", f"127.0.0.1:{PORT}", "--catalog", "plates.json"],
        stdout=subprocess.PIPE,
        env={**os.environ, "STET_MEMORY": f"{megabytes}M"},
    )
    try:
        assert server.stdout.readline().startswith(b"listening on")
        callers = []
        while (caller := Caller(PORT)).greeting != FULL:
            everyone_asks([caller], "TARGET 0 90 0 0 12", "OK target set")
            everyone_asks([caller], "SEARCH", "OK found 2 plates")
            everyone_asks([caller], "ADD a", "OK order has 1 of 10 plates")
            callers.append(caller)
        shape = f"{sum(map(len, cracks))} points in {len(cracks)} cracks"
        print(f"{len(callers)} callers got in, with {shape} and {megabytes} MB", flush=True)
        yield callers
    finally:
        server.kill()
        server.wait()


def read_paths(caller):
    """Reads the reply to BROWSE b, and returns its cracks."""
    paths = []
    while not (line := caller.replies.readline()).startswith(("OK", "ERR")):
        assert line, "the server hung up"
        if line.startswith("crack "):
            paths.append(line.rstrip("\n").partition(" path=")[2])
    assert line == "OK plate 2 of 2\n", line
    return paths


def check_everyone_browses(cracks, megabytes):
    with full_server(cracks, megabytes) as callers:
        assert len(callers) >= 5, "turning everyone away is no answer"
        for caller in callers:
            caller.send("BROWSE b")

        paths = read_paths(callers[0])
        assert sorted(path.count(",") for path in paths) == sorted(map(len, cracks))
        for caller in callers[1:]:
            assert read_paths(caller) == paths
        everyone_asks(callers, "ORDER", "OK order has 1 of 10 plates")


def check_drawn_cracks(seed):
    """From many chips to one long crack, with the longest numbers, and nobody reads for a while."""
    draw = random.Random(seed)
    megabytes = draw.choice([32, 64, 96])
    points = draw.randrange(300, 1500) * megabytes
    longest = [1, 3, 100, points][seed % 4]
    cracks = []
    while points > 0:
        size = min(draw.randint(1, longest), points)
        cracks.append([(draw.randint(9990, 10_000), 10_000) for _ in range(size)])
        points -= size

    with full_server(cracks, megabytes, size=(10_000, 10_000)) as callers:
        assert callers
        for caller in callers:
            caller.send("BROWSE b", "PREV", "NEXT")
        time.sleep(3)  # longer than the listener would wait in a large send, with memory low
        for caller in callers:
            paths = read_paths(caller)
            assert sorted(path.count(",") for path in paths) == sorted(map(len, cracks))
            caller.expect("OK plate 1 of 2")
            assert read_paths(caller) == paths
        everyone_asks(callers, "ORDER", "OK order has 1 of 10 plates")


for seed in range(4):
    check_drawn_cracks(seed)
check_everyone_browses([[(i / 200, 120) for i in range(50_000)]], megabytes=64)
check_everyone_browses([[(i / 100, 120)] for i in range(20_000)], megabytes=64)
check_everyone_browses([[(i / 400, 120) for i in range(100_000)]], megabytes=512)
