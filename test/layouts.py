#!/usr/bin/env python3
"""Checks that files are read and written in the order that Python would, however scripts are laid out.

One script saves the applicants in surname order, and another ranks those in that file. Each layout is
run in Python with the surnames swapped. The checker has to report it exactly if the ranks differ.

Usage: layouts.py, with the built checker in $PROGRAM.
"""

import itertools
import json
import subprocess
import sys
import tempfile
from concurrent.futures import ThreadPoolExecutor
from pathlib import Path

from checker import run_checker

SAVE = 'json.dump(sorted(json.load(open("given.json")), key=lambda a: a["surname"]), open("list.json", "w"))'
LOAD = 'json.load(open("list.json"))'

# Where a script does its work. The last is an entry point, which its launcher calls.
FORMS = ["{}", 'if __name__ == "__main__":\n    {}', "def main():\n    {}"]

MODULES = {"data.py": f"import json\nROWS = {LOAD}\n", "shared.py": "import data\n"}

# How the ranking gets its rows, and what's imported for that.
SOURCES = [(LOAD, "json"), ("data.ROWS", "data"), ("shared.data.ROWS", "shared")]


def layouts():
    for saving, ranking, (rows, module), importer in itertools.product(FORMS, FORMS, SOURCES, ["", "save", "ranks"]):
        works = {"save": saving.format(SAVE), "ranks": ranking.format(f'print(rank := [a["id"] for a in {rows}])')}
        files = {f"{name}.py": f"import json, {module}\n{work}\n" for name, work in works.items()}
        if importer:
            other, form = ("ranks", ranking) if importer == "save" else ("save", saving)
            if form == FORMS[0]:
                continue  # It would do its work on being imported.
            files[f"{importer}.py"] = f"import {other}\n" + files[f"{importer}.py"]
        for order in itertools.permutations(files):
            yield files, order


def ranks(folder, files, order, surnames):
    rows = [{"id": n, "surname": surname} for n, surname in enumerate(surnames)]
    for name in ("given.json", "list.json"):
        Path(folder, name).write_text(json.dumps(rows))
    for script in order:
        launch = ["-c", f"import {Path(script).stem} as it; it.main()"] if "def main" in files[script] else [script]
        yield subprocess.check_output([sys.executable, "-S", *launch], cwd=folder)


def is_wrong(layout):
    files, order = layout
    with tempfile.TemporaryDirectory(dir=".") as folder:
        policy = json.dumps({"forbidden": ["surname"], "decisions": ["rank"]})
        for name, text in (files | MODULES | {"policy.json": policy}).items():
            Path(folder, name).write_text(text)
        is_real = list(ranks(folder, files, order, "AB")) != list(ranks(folder, files, order, "BA"))
        for names in ([*MODULES, *order], [*order, *MODULES]):
            result = run_checker(*names, cwd=folder)
            if result.returncode != is_real:
                print(f"{names} should exit with {is_real:d}:", *files.values(), result.stdout + result.stderr, sep="\n")
                return True
    return False


with ThreadPoolExecutor(4) as pool:
    wrong = list(pool.map(is_wrong, layouts()))
print(f"{sum(wrong)} wrong of {len(wrong)}")
sys.exit(any(wrong))
