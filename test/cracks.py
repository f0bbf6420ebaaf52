#!/usr/bin/env python3
"""Fills the built server with callers who all browse a finely cracked plate, under a memory limit.

It may let in fewer callers for such a catalog, but each has to get every point, and keep their
order.
"""
import contextlib
import random
import time

from harness import everyone_asks, full_server


@contextlib.contextmanager
def callers_with_orders(cracks, megabytes, size=(250, 200)):
    """Yields as many callers as the server lets in. Each has ordered a, and b has the cracks."""
    glass = {"date": "1900-01-01", "ra": 0, "dec": 90, "width_mm": size[0], "height_mm": size[1]}
    glass |= {"arcsec_per_mm": 60, "limiting_magnitude": 15}
    points = [[{"x": x, "y": y} for x, y in crack] for crack in cracks]
    records = [{"id": "a", **glass}, {"id": "b", **glass, "cracks": points}]
    with full_server(records, megabytes) as callers:
        everyone_asks(callers, "ADD a", "OK order has 1 of 10 plates")
        yield callers


def paths_in(reply):
    """The cracks in a reply that browses b."""
    assert reply[-1] == "OK plate 2 of 2", reply[-1]
    return [line.partition(" path=")[2] for line in reply if line.startswith("crack ")]


def check_everyone_browses(cracks, megabytes):
    with callers_with_orders(cracks, megabytes) as callers:
        assert len(callers) >= 5, "turning everyone away is no answer"
        for caller in callers:
            caller.send("BROWSE b")

        paths = paths_in(callers[0].read())
        assert sorted(path.count(",") for path in paths) == sorted(map(len, cracks))
        for caller in callers[1:]:
            assert paths_in(caller.read()) == paths
        everyone_asks(callers, "ORDER", "OK order has 1 of 10 plates")


def check_drawn_cracks(seed):
    """From many chips to one long crack, with the longest numbers, and nobody reads for a while."""
    draw = random.Random(seed)
    megabytes = draw.choice([32, 64, 96])
    points = draw.randrange(300, 1500) * megabytes
    longest = [1, 3, 100, points][seed % 4]
    cracks = []
    while points > 0:
        size = min(draw.randint(1, longest), points)
        cracks.append([(draw.randint(9990, 10_000), 10_000) for _ in range(size)])
        points -= size

    with callers_with_orders(cracks, megabytes, size=(10_000, 10_000)) as callers:
        assert callers
        for caller in callers:
            caller.send("BROWSE b", "PREV", "NEXT")
        time.sleep(3)  # longer than the listener would wait in a large send, with memory low
        for caller in callers:
            paths = paths_in(caller.read())
            assert sorted(path.count(",") for path in paths) == sorted(map(len, cracks))
            caller.read("OK plate 1 of 2")
            assert paths_in(caller.read()) == paths
        everyone_asks(callers, "ORDER", "OK order has 1 of 10 plates")


for seed in range(4):
    check_drawn_cracks(seed)
check_everyone_browses([[(i / 200, 120) for i in range(50_000)]], megabytes=64)
check_everyone_browses([[(i / 100, 120)] for i in range(20_000)], megabytes=64)
check_everyone_browses([[(i / 400, 120) for i in range(100_000)]], megabytes=512)
