#!/usr/bin/env python3
"""Checks that the large scripts that README.md times get their answers, and aren't given up on."""

import json
from concurrent.futures import ThreadPoolExecutor
from pathlib import Path

from checker import run_checker

RULE = """\
def rule{n}(a):
    if a["course"] != "{n}":
        return 0
    print(a["surname"])
    weight = {weight}
    total = 0
    for part in ("maths", "paper{n}"):
        total += float(a[part])
    best = max(float(a[part]) for part in ("maths", "paper{n}"))
    return weight * total + best{extra}
"""

WEIGHTS = ["1", 'tools.weigh(a["maths"], N)', 'json.load(open("weightsN.json"))["maths"]']

POLICY = {"forbidden": ["surname"], "decisions": ["score"]}
COLUMNS = ["id", "surname", "course", "maths", *(f"paper{n}" for n in range(1000))]
INPUTS = [{"file": "applicants.csv", "columns": COLUMNS}]
INPUTS += [{"file": f"weights{n}.json", "columns": ["maths"]} for n in range(1000)]


def check(number, weight, policy):
    folder = Path(f"run{number}")
    folder.mkdir(exist_ok=True)
    Path(folder, "policy.json").write_text(json.dumps(policy))
    extras = {700: ' + len(a["surname"])'}
    rules = [RULE.format(n=n, weight=weight.replace("N", str(n)), extra=extras.get(n, "")) for n in range(1000)]
    loop = 'for a in csv.DictReader(open("applicants.csv")):\n    a["score"] = 0\n'
    calls = [f'    a["score"] += rule{n}(a)\n' for n in range(1000)]
    Path(folder, "large.py").write_text("".join(["import csv, json, tools\n", *rules, loop, *calls]))
    ran = run_checker("large.py", cwd=folder, timeout=None)
    assert ran.returncode == 1 and "large.py:7011 " in ran.stdout, (weight, ran)


RUNS = [*((weight, POLICY) for weight in WEIGHTS), (WEIGHTS[0], POLICY | {"inputs": INPUTS})]
with ThreadPoolExecutor(4) as pool:
    list(pool.map(check, range(len(RUNS)), *zip(*RUNS)))
