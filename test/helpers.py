"""What the Python scripts share. With no #! line, this isn't run as a test."""
import csv
import os
import subprocess

PROGRAM = os.environ["PROGRAM"]


def qfe(*arguments, timeout=None):
    """Runs a command that has to succeed, and returns what it printed."""
    command = [PROGRAM, *arguments]
    return subprocess.run(command, check=True, stdout=subprocess.PIPE, text=True, timeout=timeout).stdout


def add_table(name, header, rows, *options, judge=None):
    """Imports the rows, and gives the same table to `judge` if that's a connection to SQLite."""
    columns = header.split(",")
    with open("table.csv", "w", newline="") as file:
        csv.writer(file).writerows([columns, *rows])
    qfe("import", name, "table.csv", *options, timeout=120)

    if judge:
        quoted = ", ".join(f'"{column}"' for column in columns)
        judge.execute(f'CREATE TABLE "{name}" ({quoted})')
        judge.executemany(f'INSERT INTO "{name}" VALUES ({", ".join("?" * len(columns))})', rows)
