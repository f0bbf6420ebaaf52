#!/usr/bin/env python3
"""Fills the built server with callers, under a limit on its memory.

It may turn a newcomer away, but every caller that it lets in has to get their answers, even if
they all do what takes the most memory, at once. A new command that keeps or builds much belongs
in `use_the_most_memory`.
"""
import multiprocessing
import time

from harness import PORT, complaint_about, everyone_asks, full_server, save_catalog


def plate_id(n):
    return f"{n:064}"  # as long as an id may be


def plate(n):
    """They all cover the pole, take in every year that a catalog may have, and print long lines."""
    glass = {"width_mm": 9999, "height_mm": 4, "arcsec_per_mm": 1 / 70}
    glass["limiting_magnitude"] = 46 / 3
    return {"id": plate_id(n), "date": f"{1800 + n % 401}-01-01", "ra": 0, "dec": 90, **glass}


def catalog(plates, chips=0):
    """The first plate has the chips."""
    records = [plate(n) for n in range(plates)]
    records[0]["cracks"] = [[{"x": 9999, "y": 4}]] * chips
    return records


def everyone_decides(callers, verb, numbers):
    for start in range(0, len(numbers), 500):
        batch = [f"{verb} {plate_id(n)}" for n in numbers[start : start + 500]]
        for caller in callers:
            caller.send(*batch)
        for caller in callers:
            for _ in batch:
                caller.read("OK order has")


def use_the_most_memory(callers, plates, drops):
    """The server holds on to each of the `drops` plates that a caller drops."""
    everyone_asks(callers, "FILTER clear 1", f"OK passing {plates} of {plates}")
    everyone_asks(callers, "MAG 16", "OK found 0 plates")
    everyone_asks(callers, "MAG 12", f"OK found {plates} plates")

    # To choose all the years but one takes the largest table.
    for quota in (400, 1000):
        everyone_asks(callers, f"QUOTA {quota}")
        everyone_asks(callers, "FILL", f"OK order has {quota} of {quota} plates")

    # An added plate takes more memory than one that a fill chose.
    everyone_asks(callers, "UNFILL", "OK order has 0 of 1000 plates")
    everyone_decides(callers, "ADD", range(plates - 1000, plates))

    # A MAG holds the old results while it makes the new.
    everyone_asks(callers, "MAG 11", f"OK found {plates} plates")
    everyone_asks(callers, "MAG 16", "ERR too_faint")

    # Replies wait in the server while their callers don't read.
    for caller in callers:
        caller.send(*["ORDER", "BROWSE"] * 40)
    time.sleep(3)  # longer than the listener would wait in a large send, with memory low
    for caller in callers:
        for _ in range(40):
            caller.read("OK order has 1000 of 1000 plates")
            caller.read("OK plate 1 of")

    everyone_decides(callers, "DROP", range(plates - drops, plates))
    everyone_asks(callers, "FILTER off", f"OK passing {plates} of {plates}")
    everyone_asks(callers, "FILL", f"OK order has {min(plates - drops, 1000)} of 1000 plates")


def check_a_full_server(port, plates, megabytes, drops, chips):
    with full_server(catalog(plates, chips), megabytes, port) as callers:
        assert len(callers) >= 20, "turning everyone away is no answer"
        use_the_most_memory(callers, plates, drops)


def check_too_little_memory():
    save_catalog(catalog(plates=100_000))
    assert "too little memory" in complaint_about("plates.json", megabytes=64)


if __name__ == "__main__":
    check_too_little_memory()
    with multiprocessing.Pool(3) as pool:
        cases = [
            # port, plates, megabytes, drops, chips
            (PORT, 1_000, 32, 1_000, 100),
            (PORT + 1, 33_000, 96, 33_000, 100),
            (PORT + 2, 500_000, 512, 500, 100),
            (PORT + 3, 1_000, 64, 1_000, 8_000),
        ]
        pool.starmap(check_a_full_server, cases)
