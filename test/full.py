#!/usr/bin/env python3
"""Fills the built server with callers, by giving it few file descriptors.

A newcomer has to be told that it's full, and mustn't cost anyone else their order.
"""
import resource
import time

from harness import FULL, Caller, fill_server, listening, save_catalog, stop_cleanly

FILES = 64
TIMEOUT = 30


def limit_files():
    resource.setrlimit(resource.RLIMIT_NOFILE, (FILES, FILES))


def make_order(caller, quota):
    caller.ask("SEARCH")
    caller.ask(f"QUOTA {quota}")
    return caller.ask("FILL", f"OK order has 1 of {quota} plate")


def check_a_full_server():
    callers = fill_server("180 0 0 0 12", timeout=TIMEOUT, at_most=FILES)
    assert len(callers) >= FILES // 4, f"only {len(callers)} callers got in"
    orders = [make_order(caller, quota) for quota, caller in enumerate(callers, start=1)]

    time.sleep(6)  # A listener that evicts idle callers would do so after 5 s.
    newcomer = Caller(timeout=TIMEOUT)
    assert newcomer.greeting == FULL, newcomer.greeting
    newcomer.expect_hang_up()
    for caller, order in zip(callers, orders):
        assert caller.ask("ORDER") == order

    leaver = callers.pop()
    assert leaver.ask("QUIT") == ["OK goodbye"]
    leaver.expect_hang_up()
    newcomer = Caller(timeout=TIMEOUT)
    assert newcomer.greeting.startswith("OK Old Sky"), newcomer.greeting
    assert len(newcomer.ask("ORDER", "ERR no_target")) == 1


glass = {"width_mm": 200, "height_mm": 100, "arcsec_per_mm": 60, "limiting_magnitude": 15}
save_catalog([{"id": "A1", "date": "1900-01-01", "ra": 180, "dec": 0, **glass}])
with listening(preexec_fn=limit_files) as server:
    check_a_full_server()
    stop_cleanly(server)
