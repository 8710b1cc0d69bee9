#!/usr/bin/env python3
"""Checks that the checker gives up on Python's own copy.py in time, and says so."""

import copy
import shutil
from pathlib import Path

from checker import run_checker

Path("policy.json").write_text('{"forbidden": ["surname"], "decisions": ["score"]}')
Path("admit.py").write_text('import csv\nfor a in csv.DictReader(open("a.csv")):\n    score = int(a["grade"])\n')
shutil.copy(copy.__file__, "library.py")

# The time allowed is for a machine that's busy with the other tests.
ran = run_checker("admit.py", "library.py", timeout=180)
assert (ran.returncode, ran.stdout) == (2, ""), ran
assert ran.stderr.startswith("blindcheck: library.py:") and "too complex to trace" in ran.stderr, ran
