#!/usr/bin/env python3
"""A bad catalog that comes through a named pipe has to be refused, without waiting for more."""
import os
import threading

from harness import complaint_about, save_catalog

os.mkfifo("plates.json")
misdated = [{"id": "A1", "date": "1975-06-31"}]
threading.Thread(target=save_catalog, args=[misdated], daemon=True).start()
assert "date must be a date" in complaint_about("plates.json", timeout=20)
