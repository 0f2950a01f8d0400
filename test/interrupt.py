#!/usr/bin/env python3
"""Stops a search that would take hours, and checks that the session is as it was."""
import signal
import subprocess
import time

from helpers import PROGRAM, add_table, qfe

add_table("people", "name,town", [("Ann", "Ayr"), ("Bo", "Bath")])

# Ann isn't in Bath, so only a limit ends the search.
before = qfe("start", "-w", "Ann,Bath", timeout=30)

for stop in [signal.SIGINT, signal.SIGKILL]:
    process = subprocess.Popen(
        [PROGRAM, "search", "--max-size", "1000000000", "--max-steps", "100000000000000", "--counts", "no"],
        # A script that's run in the background may have been told to ignore Ctrl-C.
        preexec_fn=lambda: signal.signal(signal.SIGINT, signal.SIG_DFL),
    )
    try:
        time.sleep(1)
        assert process.poll() is None, "the search ended by itself"
        process.send_signal(stop)
        process.wait(timeout=30)
    finally:
        process.kill()

    assert qfe("status", timeout=30) == before
    assert qfe("search", timeout=30) == before
