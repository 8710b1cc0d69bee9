"""Compares the checker with Python, for scripts that set `score`. The tests beside this one write the scripts.

Each is run in Python with several sets of surnames, which it can read from applicants.csv, applicants.json or
the table `a` of applicants.db. The checker is the built program in $PROGRAM.
"""

import contextlib
import csv
import io
import json
import sqlite3
import sys
import tempfile
from concurrent.futures import ThreadPoolExecutor
from pathlib import Path
from types import ModuleType

from checker import check_script

START = """\
import argparse, bisect, collections, contextlib, copy, csv, dataclasses, enum, functools, hashlib, heapq, io
import itertools, json, logging, pathlib, queue, random, sqlite3, statistics, sys
"""

APPS = 'apps = list(csv.DictReader(open("applicants.csv")))\n'

SURNAMES = [["Adams", "Brown", "Smith", "Young"], ["Young", "Smith", "Li", "Adams"], ["Li"] * 4, ["7", "", "É", "Ng"]]


def save_applicants(surnames):
    rows = [{"id": n, "surname": surname, "grade": n % 2} for n, surname in enumerate(surnames)]
    Path("applicants.json").write_text(json.dumps(rows))
    with open("applicants.csv", "w") as file:
        csv.writer(file, lineterminator="\n").writerows([rows[0], *(row.values() for row in rows)])
    with contextlib.closing(sqlite3.connect("applicants.db")) as db, db:
        db.executescript("DROP TABLE IF EXISTS a; CREATE TABLE a (id, surname, grade)")
        db.executemany("INSERT INTO a VALUES (:id, :surname, :grade)", rows)


def score(script, result):
    """Returns the score as text, which says so if the script exited first. Any other error is the test's own."""
    sys.modules["script"] = module = ModuleType("script")
    quiet = io.StringIO()
    with contextlib.suppress(SystemExit), contextlib.redirect_stdout(quiet), contextlib.redirect_stderr(quiet):
        try:
            exec(START + script, vars(module))
        except Exception as error:
            error.add_note(script)
            raise
    return repr(vars(module).get(result, "not made"))


def compare(real, blind, result="score"):
    """Each real script's score has to differ in Python and be reported. Each blind one's mustn't, and be clear.

    `result` is the variable that Python leaves the score in.
    """
    expected = dict.fromkeys(real, 1) | dict.fromkeys(blind, 0)
    with tempfile.TemporaryDirectory(dir=".") as folder, contextlib.chdir(folder), ThreadPoolExecutor(4) as pool:
        scores = {script: set() for script in expected}
        for surnames in SURNAMES:
            save_applicants(surnames)
            for script, seen in scores.items():
                seen.add(score(script, result))
        for script, seen in scores.items():
            assert (len(seen) > 1) == expected[script], f"Python gives {seen} for\n{script}"

        Path("policy.json").write_text(json.dumps({"forbidden": ["surname"], "decisions": ["score"]}))
        scripts = [START + script for script in expected]
        results = dict(zip(expected, pool.map(check_script, range(len(scripts)), scripts)))

    wrong = [script for script in expected if results[script].returncode != expected[script]]
    for script in wrong:
        print(f"This should exit with {expected[script]}:\n{script}\n{results[script].stdout}{results[script].stderr}")

    missed = sum(expected[script] for script in wrong)
    print(f"{missed} wrong of {len(real)} scripts with an influence, and {len(wrong) - missed} of {len(blind)} without")
    sys.exit(1 if wrong else 0)
