#!/usr/bin/env python3
"""Checks that an import finds what Python's would, wherever the checker is run and however the scripts are named.

A package has two bonuses, and only one is worked out from the surname. Each layout imports one of them, and is
run in Python with two surnames. The checker has to report it exactly if the score differs.

Usage: imports.py, with the built checker in $PROGRAM.
"""

import itertools
import json
import os
import subprocess
import sys
import tempfile
from concurrent.futures import ThreadPoolExecutor
from pathlib import Path

from checker import run_checker

BONUSES = 'import json\nunfair = len(json.load(open("a.json"))["surname"])\nfair = 1\n'

# By where the bonuses are, the ways that office/steps/total.py can get one.
IMPORTS = {
    "office/steps/marks.py": [
        "from office.steps.marks import BONUS",
        "from office.steps import marks\nBONUS = marks.BONUS",
        "import office.steps.marks\nBONUS = office.steps.marks.BONUS",
        "from . import marks\nBONUS = marks.BONUS",
        "from ..steps.marks import *",
    ],
    "office/steps/__init__.py": ["from office.steps import BONUS", "from . import BONUS", "from . import *"],
    "office/__init__.py": ["import office\nBONUS = office.BONUS", "from .. import BONUS", "from .. import *"],
}

SPELLINGS = [os.path.relpath, lambda path, folder: "./" + os.path.relpath(path, folder), lambda path, _: str(path)]


def score(top, surname):
    Path(top, "a.json").write_text(json.dumps({"surname": surname}))
    return subprocess.check_output([sys.executable, "-S", "-B", "-m", "office.steps.total"], cwd=top)


def mistakes(layout):
    home, form, bonus = layout
    files = dict.fromkeys(IMPORTS, "") | {home: BONUSES}
    files["office/steps/total.py"] = f"{form}\nprint(score := BONUS)\n".replace("BONUS", bonus)
    with tempfile.TemporaryDirectory(dir=Path.cwd()) as top:
        Path(top, "office/steps").mkdir(parents=True)
        for name, text in (files | {"policy.json": '{"forbidden": ["surname"], "decisions": ["score"]}'}).items():
            Path(top, name).write_text(text)
        is_real = score(top, "Li") != score(top, "Smith")

        found = []
        for folder, spell in itertools.product(["", "office", "office/steps"], SPELLINGS):
            names = [spell(Path(top, name), Path(top, folder)) for name in files]
            result = run_checker(*names, policy=f"{top}/policy.json", cwd=Path(top, folder))
            found.append(result.returncode != is_real)
            if found[-1]:
                print(f"{names} should exit with {is_real:d}:", form, result.stdout + result.stderr, sep="\n")
        return found


layouts = [(home, form, bonus) for home, forms in IMPORTS.items() for form in forms for bonus in ("unfair", "fair")]
with ThreadPoolExecutor(4) as pool:
    wrong = [each for found in pool.map(mistakes, layouts) for each in found]
print(f"{sum(wrong)} wrong of {len(wrong)}")
sys.exit(any(wrong))
