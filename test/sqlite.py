#!/usr/bin/env python3
"""Plays a student against the built program, and has SQLite judge the SQL that it prints.

Each answer is first sent to a run that's killed at a random moment, and then sent again.
"""
import random
import re
import sqlite3
import subprocess
import time

from helpers import PROGRAM, add_table, qfe

rng = random.Random(1)
judge = sqlite3.connect(":memory:")


def rows_of(sql):
    return {",".join("" if cell is None else str(cell) for cell in row) for row in judge.execute(sql)}


def kill_midway(*arguments):
    process = subprocess.Popen([PROGRAM, *arguments], stdout=subprocess.DEVNULL)
    time.sleep(rng.random() * 0.005)
    process.kill()
    process.wait()


def play(base, condition):
    meant = rows_of(f"{base} WHERE {condition}")
    wanted = set(rng.sample(sorted(meant), 2))
    rejected = set(rng.sample(sorted(rows_of(base) - meant), 2))
    qfe("start", *(f"--want={row}" for row in sorted(wanted)), *(f"--reject={row}" for row in sorted(rejected)))

    for _ in range(100):
        status = qfe("status", "--all")
        results = []
        for count, sql in re.findall(r"^\d+\. size \d+, ([\d,]+) rows?\n((?:   .*\n)+)", status, re.M):
            result = rows_of(sql)
            assert wanted <= result and not rejected & result, status
            assert len(result) == int(count.replace(",", "")), status
            results.append(result)
            if sql.count("SELECT") > 1:
                assert set(qfe("run", str(len(results))).splitlines()) == result, status

        question = re.search(r"^Question (\d+): .*\n   (.*)", status, re.M)
        if question:
            number, row = question.groups()
            assert 0 < sum(row in result for result in results) < len(results), status
            command = ["yes" if row in meant else "no", number]
        else:
            assert len(results) == 1, status
            if results[0] == meant:
                assert set(qfe("run").splitlines()) == meant
                return
            row = rng.choice(sorted(results[0] ^ meant))
            command = ["want" if row in meant else "reject", row]

        kill_midway(*command)
        qfe(*command)
        (wanted if row in meant else rejected).add(row)

    raise AssertionError(f"100 examples didn't lead to {condition}")


# The names need quoting, and some values need escaping.
groups = [(1, "O'Neill's"), (2, "two\nlines"), (3, "Zoë"), (4, None)]
add_table("group", "id,title", groups, "--key", "id", judge=judge)
people = [
    (at, f"P{at}", rng.choice([None, -2, 0.5, 3, 10, 25]), rng.choice([None, 1, 2, 3, 4]), rng.choice([None, 1, 2, 3]))
    for at in range(1, 201)
]
add_table(
    "people", "id,full name,score,group,boss", people,
    "--key", "id", "--ref", "group=group", "--ref", "boss=people", judge=judge,
)
orders = [(rng.randint(1, 200), f"2026-{rng.randint(1, 12):02}-01", rng.choice("abc")) for _ in range(300)]
add_table("order", "by,when,item", orders, "--ref", "by=people", judge=judge)

names = 'SELECT p."full name" FROM people p'
for _ in range(3):
    play(names, "score >= 0.5")
    play(names, 'score IS NULL AND "group" IS NOT NULL')
    play(f'{names} JOIN "group" g ON g.id = p."group"', "title = 'O''Neill''s'")
    play(f'{names} JOIN "group" g ON g.id = p."group"', "title <> 'two' || char(10) || 'lines'")
    play(f"{names} JOIN people b ON b.id = p.boss", "b.\"full name\" = 'P2' AND p.score < 3")
    play('SELECT "full name", item FROM people JOIN "order" ON "by" = id', "\"when\" > '2026-08-01'")

# Counts: plain, with filters and joins inside, along a table's reference to itself, and on a join.
own = 'FROM "order" o WHERE o."by" = p.id'
play(names, f"NOT EXISTS (SELECT 1 {own})")
play(names, f"NOT EXISTS (SELECT 1 {own} AND o.\"when\" < '2026-04-01')")
play(names, f"(SELECT COUNT(*) {own} AND item = 'a') = 1")
play(names, f"score >= 3 AND (SELECT COUNT(*) {own}) <= 1")
play(names, "(SELECT COUNT(*) FROM people q WHERE q.boss = p.id) >= 2")
play('SELECT "full name", item FROM people p JOIN "order" ON "by" = id', f"(SELECT COUNT(*) {own}) >= 3")
