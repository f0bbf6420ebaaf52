#!/usr/bin/env python3
"""A bad catalog that comes through a named pipe has to be refused, without waiting for more."""
import os
import subprocess

os.mkfifo("plates.json")
arguments = ["--listen", f"127.0.0.1:{os.environ['PORT']}", "--catalog", "plates.json"]
server = subprocess.Popen([os.environ["PROGRAM"], *arguments], stderr=subprocess.PIPE, text=True)
try:
    with open("plates.json", "w") as pipe:
        pipe.write('[{"id": "A1", "date": "1975-06-31"}]')
    assert server.wait(timeout=20) == 2
    assert "date must be a date" in server.stderr.read()
finally:
    server.kill()
