#!/usr/bin/env python3
"""Runs the built server on a catalog as large as any real archive's.

Every plate covers the pole, over every year that a catalog may have, which is the most work that a
search, a MAG, a filter and a fill can be given.
"""
import select
import time

from harness import Caller, complaint_about, listening, save_catalog, stop_cleanly

PLATES = 500_000
EVERY_PLATE = f"OK found {PLATES} plates, 1800-01-01 to 2200-12-28"


class TimedCaller(Caller):
    """Prints how long each command took."""

    def __init__(self):
        super().__init__(timeout=60)
        assert f"{PLATES} plates" in self.greeting

    def ask(self, line):
        started = time.monotonic()
        reply = super().ask(line)
        print(f"{time.monotonic() - started:.3f} s  {line}: {reply[-1]}")
        return reply


def plate(n):
    return {
        "id": f"P{n}",
        "date": f"{1800 + n % 401}-{1 + n % 12:02}-{1 + n % 28:02}",
        "ra": n * 7 % 360,
        "dec": 90 - n % 97 / 100,
        "width_mm": 250,
        "height_mm": 200,
        "arcsec_per_mm": 60,
        "limiting_magnitude": 14 + n % 31 / 10,
        "cracks": [[{"x": 0, "y": n % 200}, {"x": 250, "y": 100}]] if n % 10 == 0 else [],
    }


def check_one_caller():
    caller = TimedCaller()
    caller.ask("TARGET 0 90 300 -400 12")
    assert caller.ask("SEARCH")[-1].startswith(f"OK found {PLATES} plates")
    assert len(caller.ask(f"LIST {PLATES // 20}")) == 21
    caller.ask(f"BROWSE P{PLATES - 1}")
    for quota in (400, 1000):
        caller.ask(f"QUOTA {quota}")
        plates = [line.split() for line in caller.ask("FILL")[1:-1]]
        assert len({words[1] for words in plates}) == len(plates) == quota
        assert len({words[2][:4] for words in plates}) == min(quota, 401)


def check_filters():
    caller = TimedCaller()
    caller.ask("TARGET 0 90 300 -400 12")
    caller.ask("SEARCH")
    for condition in ("dates 1800 2200", "depth 0", "scale 60", "clear 0"):
        assert caller.ask(f"FILTER {condition}")[-1] == f"OK passing {PLATES} of {PLATES}"
    caller.ask("QUOTA 1000")
    caller.ask("FILL")

    caller.ask("FILTER dates 1900 2199")
    passing = {f"P{n}" for n in range(PLATES) if 100 <= n % 401 < 400 and n % 31 >= 11}
    assert caller.ask("FILTER depth 3.1")[-1] == f"OK passing {len(passing)} of {PLATES}"
    pages = -(-len(passing) // 20)
    last_page = [line.split()[1] for line in caller.ask(f"LIST {pages}")[:-1]]
    assert passing.issuperset(last_page)
    assert caller.ask(f"BROWSE {last_page[-1]}")[-1] == f"OK plate {len(passing)} of {len(passing)}"
    caller.ask("PREV")

    assert caller.ask("UNFILL") == ["OK order has 0 of 1000 plates"]
    chosen = [line.split()[1] for line in caller.ask("FILL")[1:-1]]
    assert len(chosen) == 1000 and passing.issuperset(chosen)
    assert caller.ask("FILTER off")[-1] == f"OK passing {PLATES} of {PLATES}"


def check_magnitudes():
    caller, fresh = TimedCaller(), TimedCaller()
    for line in ("TARGET 0 90 300 -400 12", "SEARCH", "FILTER depth 0", "FILTER clear 0"):
        caller.ask(line)
    caller.ask("QUOTA 1000")
    chosen = caller.ask("FILL")[1:-1]
    caller.ask(f"BROWSE {chosen[-1].split()[1]}")

    for magnitude in (11, 15.55, 17, 30, -30):
        target = fresh.ask(f"TARGET 0 90 300 -400 {magnitude}")[0]
        kept = [line for line in chosen if float(line.split()[5][len("limit=") :]) >= magnitude]
        removed = [f"removed {line.split()[1]}" for line in chosen if line not in kept]
        assert caller.ask(f"MAG {magnitude}") == [target, *removed, *fresh.ask("SEARCH")]
        found = sum(14 + n % 31 / 10 >= magnitude for n in range(PLATES))
        assert caller.ask("FILTER") == ["filter depth=0 clear=0", f"OK passing {found} of {found}"]
        assert caller.ask("ORDER")[1:-1] == kept
        chosen = kept


def check_a_busy_caller_holds_up_nobody(line, summary):
    busy, other = TimedCaller(), TimedCaller()
    busy.ask("TARGET 0 90 300 -400 12")
    busy.ask("SEARCH")
    busy.send(line)
    answered = 0
    while not select.select([busy.socket], [], [], 0)[0]:
        other.send("HELP")
        other.read()
        answered += 1
    assert busy.read()[-1] == summary
    assert answered > 10, f"only {answered} commands were answered during {line}"


def check_a_bad_last_record_is_named(records):
    """It has to manage in the least memory that README.md gives for a good catalog."""
    save_catalog(records[:-1] + [{**records[-1], "date": "1975-06-31"}], "bad.json")
    complaint = complaint_about("bad.json", megabytes=300)
    assert f"record {PLATES} (id P{PLATES - 1}): " in complaint, complaint


records = [plate(n) for n in range(PLATES)]
check_a_bad_last_record_is_named(records)
save_catalog(records)
with listening() as server:
    check_one_caller()
    check_filters()
    check_magnitudes()
    check_a_busy_caller_holds_up_nobody("FILL", "OK order has 10 of 10 plates")
    check_a_busy_caller_holds_up_nobody("FILTER clear 0", f"OK passing {PLATES} of {PLATES}")
    check_a_busy_caller_holds_up_nobody("MAG 11", EVERY_PLATE)
    stop_cleanly(server)
