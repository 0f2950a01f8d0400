#!/usr/bin/env python3
"""Checks that the step limit bounds a search's time, however the rows are spread over the joins.

Time is the processor's, and is measured against that of importing the tables, so that the speed
and the load of the machine don't matter.
"""
import itertools
import os

from helpers import add_table, qfe

ROWS = 200_000
IMPORTS_PER_SEARCH = 60


def seconds_used():
    """Returns the processor time of all the commands so far."""
    times = os.times()
    return times.children_user + times.children_system


# Members and staff both belong to clubs, and one in `rarity` of a club's staff is a head.
for clubs, rarity in itertools.product([1, 1000], [ROWS, 3]):
    db = f"--db=db-{clubs}-{rarity}"
    members = [(f"M{at}", at % clubs) for at in range(ROWS)]
    staff = [(f"S{at}", at % clubs, "tutor" if at // clubs % rarity else "head") for at in range(ROWS)]

    before = seconds_used()
    add_table("clubs", "id,name", [(at, f"C{at}") for at in range(clubs)], db, "--key", "id")
    add_table("members", "name,club", members, db, "--ref", "club=clubs")
    add_table("staff", "name,club,role", staff, db, "--ref", "club=clubs")
    allowed = IMPORTS_PER_SEARCH * (seconds_used() - before)

    # The order of the cells decides the order of the joins.
    for cells in ["M0,{}", "{},M0", "C0,M0,{}", "C0,{},M0"]:
        head, *tutors = (cells.format(f"S{at * clubs}") for at in range(3))
        before = seconds_used()
        qfe(db, "start", f"--want={head}", *(f"--reject={row}" for row in tutors), timeout=120)
        taken = seconds_used() - before
        assert taken <= allowed, f"{db}, {head}: took {taken:.1f} s, and {allowed:.1f} s are allowed"
