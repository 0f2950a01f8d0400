#!/usr/bin/env python3
"""Checks that the step limit bounds a search's time, however the rows are spread over the joins.

Time is the processor's, and is measured against that of importing the tables, so that the speed
and the load of the machine don't matter.
"""
import itertools
import os
import subprocess

PROGRAM = os.environ["PROGRAM"]
ROWS = 200_000
IMPORTS_PER_SEARCH = 60


def seconds_for(*arguments):
    before = os.times()
    subprocess.run([PROGRAM, *arguments], check=True, stdout=subprocess.DEVNULL, timeout=120)
    after = os.times()
    return after.children_user + after.children_system - before.children_user - before.children_system


def add_table(db, name, header, lines, *declarations):
    with open("table.csv", "w") as file:
        file.write("\n".join([header, *lines]))
    return seconds_for(f"--db={db}", "import", name, "table.csv", *declarations)


# Members and staff both belong to clubs, and one in `rarity` of a club's staff is a head.
for clubs, rarity in itertools.product([1, 1000], [ROWS, 3]):
    db = f"db-{clubs}-{rarity}"
    members = (f"M{at},{at % clubs}" for at in range(ROWS))
    staff = (f"S{at},{at % clubs},{'tutor' if at // clubs % rarity else 'head'}" for at in range(ROWS))
    allowed = IMPORTS_PER_SEARCH * (
        add_table(db, "clubs", "id,name", (f"{at},C{at}" for at in range(clubs)), "--key", "id")
        + add_table(db, "members", "name,club", members, "--ref", "club=clubs")
        + add_table(db, "staff", "name,club,role", staff, "--ref", "club=clubs")
    )

    # The order of the cells decides the order of the joins.
    for cells in ["M0,{}", "{},M0", "C0,M0,{}", "C0,{},M0"]:
        head, *tutors = (cells.format(f"S{at * clubs}") for at in range(3))
        examples = [f"--want={head}", *(f"--reject={row}" for row in tutors)]
        taken = seconds_for(f"--db={db}", "start", *examples)
        assert taken <= allowed, f"{db}, {head}: took {taken:.1f} s, and {allowed:.1f} s are allowed"
