#!/usr/bin/env python3
"""A caller who closes their sending side gets a reply to each whole line, and nothing more."""
import socket

from harness import Caller, listening, save_catalog

save_catalog([])
with listening():
    caller = Caller()
    caller.socket.sendall(b"TARGET 10 20 0 0 9\nSEARCH")
    caller.socket.shutdown(socket.SHUT_WR)
    assert caller.read() == [
        "target ra=10.000000 dec=20.000000 pmra=0 pmdec=0 mag=9 epoch=2000",
        "OK target set",
    ]
    caller.expect_hang_up()
