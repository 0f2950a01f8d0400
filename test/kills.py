#!/usr/bin/env python3
"""Kills inserts and deletes at random moments, and checks the table and its folder after each."""
import os
import random
import subprocess
import time

from helpers import PROGRAM, qfe

rng = random.Random(1)

rows = [str(number) for number in range(2000)]
with open("numbers.csv", "w") as file:
    file.write("\n".join(["n", *rows]))

started = time.monotonic()
qfe("import", "numbers", "numbers.csv")
duration = time.monotonic() - started

for number in range(2000, 2200):
    if rng.random() < 0.5:
        command, changed = ["insert", "numbers", str(number)], rows + [str(number)]
    else:
        command, changed = ["delete", "numbers", "n", rows[0]], rows[1:]

    process = subprocess.Popen([PROGRAM, *command], stdout=subprocess.PIPE)
    time.sleep(rng.random() * min(duration, 0.05))
    process.kill()
    is_acknowledged = process.communicate()[0] != b""

    now = qfe("show", "numbers").splitlines()[1:]
    assert now == changed or (now == rows and not is_acknowledged), command
    rows = now

    files = sorted(os.listdir("qfe-data"))
    assert len(files) == 2 and files[0] == "catalog" and files[1].startswith("table-"), files
