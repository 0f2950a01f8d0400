#!/usr/bin/env python3
"""Checks that with 5,000 students and 15,000 enrollments, the default limits are enough for a
student's answers to lead to each of four everyday queries. SQLite judges the one that's left."""
import random
import re
import sqlite3

from helpers import add_table, qfe

STUDENTS = 5000
rng = random.Random(1)
judge = sqlite3.connect(":memory:")


def rows_of(sql):
    return {name for (name,) in judge.execute(sql)}


def play(condition, size):
    meant = rows_of(f"SELECT name FROM students s WHERE {condition}")
    others = rows_of("SELECT name FROM students") - meant
    wanted, rejected = rng.sample(sorted(meant), 4), rng.sample(sorted(others), 4)
    status = qfe("start", *(f"--want={row}" for row in wanted), *(f"--reject={row}" for row in rejected))

    for _ in range(30):
        assert "step limit" not in status, status
        question = re.search(r"^Question (\d+): .*\n   (.*)", status, re.M)
        if not question:
            break
        status = qfe("yes" if question[2] in meant else "no", question[1])

    assert "1 candidate fits:" in status, status
    sql = re.search(rf"^1\. size {size}, .*\n((?:   .*\n)+)", status, re.M)
    assert sql and rows_of(sql[1]) == meant == set(qfe("run").splitlines()), status


titles = ["Databases", *(f"Course{at}" for at in range(1, 20))]
add_table("courses", "id,title", list(enumerate(titles)), "--key", "id", judge=judge)
add_table("majors", "id,name", [(at, f"Major{at}") for at in range(8)], "--key", "id", judge=judge)
students = [
    (at, f"S{at}", rng.randint(1, 4), rng.randrange(8), rng.choice([None, rng.randrange(STUDENTS)]))
    for at in range(STUDENTS)
]
add_table(
    "students", "id,name,year,major,mentor", students,
    "--key", "id", "--ref", "major=majors", "--ref", "mentor=students", judge=judge,
)
enrollments = [
    (rng.randrange(STUDENTS), rng.randrange(len(titles)), rng.choice([None, *range(30, 101)]))
    for _ in range(3 * STUDENTS)
]
add_table(
    "enrollments", "student,course,mark", enrollments,
    "--ref", "student=students", "--ref", "course=courses", judge=judge,
)
judge.execute("CREATE INDEX by_student ON enrollments (student)")

own = "FROM enrollments JOIN courses c ON c.id = course WHERE student = s.id"
for _ in range(5):
    play(f"NOT EXISTS (SELECT 1 {own})", size=1)
    play(f"NOT EXISTS (SELECT 1 {own} AND mark < 50)", size=2)
    play(f"(SELECT COUNT(*) {own}) >= 5", size=2)
    play(f"NOT EXISTS (SELECT 1 {own} AND title = 'Databases')", size=3)
