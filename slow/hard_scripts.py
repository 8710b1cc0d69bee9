#!/usr/bin/env python3
"""Checks that the checker ends within about a minute and 2 GB, whatever makes a script hard to trace.

Each script strains one part of it. It has to get its answer or be given up on, at the same line each time. This
takes some ten minutes, so run it by hand, from an empty folder, with the built program's path in $PROGRAM.
"""

import copy
import gzip
import modulefinder
import os
import resource
import subprocess
import textwrap
import time
from concurrent.futures import ThreadPoolExecutor
from pathlib import Path


def lines(count, line):
    return "".join(line(n) + "\n" for n in range(count))


def cleanups(depth, last):
    return "try:\n    y = 1\nfinally:\n" + textwrap.indent(cleanups(depth - 1, last), "    ") if depth else last


SCRIPTS = {
    **{module.__name__: Path(module.__file__).read_text() for module in [copy, gzip, modulefinder]},
    "recursion": lines(300, lambda n: f"def f{n}(a):\n    return f{(n * 7 + 1) % 300}(a) + f{(n * 11 + 3) % 300}([a])"),
    "iterators": "r = rows\n" + "r = zip(r, map(f, r))\n" * 200,
    "cleanups": lines(5, lambda n: f"def f{n}():\n" + textwrap.indent(cleanups(9, f"f{n + 1}()"), "    ")) + "f0()",
    "variables": lines(30000, lambda n: f"v{n} = {n}\nif c: v{n} = 0"),
    "lists": lines(3001, lambda n: f"v{n} = []")
    + "for r in rows:\n"
    + lines(3000, lambda n: f"    v{n}.extend(v{n + 1})\n    v{n}.append([r])"),
    "exits": lines(20000, lambda n: f'assert a["k{n}"]\nv = 1'),
    "draws": "import random\n" + "v = random.random()\n" * 30000,
    "files": lines(4000, lambda n: f'open(name{n}, "w").write(open(other).read())'),
    "keys": "T = {" + lines(10000, lambda n: f'"k{n}": {n},') + "}\n" + "x = T[k]\n" * 5000,
    "text": f'import lib\nT = "{"word " * 400000}"\n' + "lib.f(T)\n" * 3000,
    "uses": lines(40000, lambda n: f"x = data.k{n}\nprint(data)"),
    "frames": 'import pandas\nt = pandas.read_csv("a.csv")\n'
    + lines(4000, lambda n: f't = t.assign(c{n}=t[["a", "c{n - 1}"]].sum(axis=1)).fillna(0).loc[:, "a":"z"]'),
    "choices": "out = []\nfor a in apps:\n"
    + lines(8000, lambda n: f"    p, r = {{'score': 1}}, {{'score': 2}}\n    out.append(r if a['k{n}'] else p)"),
    "statements": "def run(sql): return db.execute(sql).fetchall()\n"
    + lines(2000, lambda n: f"run('update t set c{n} = c{n - 1}')\nx = run('select * from t')[0][0]"),
    "aliases": "db.execute('create view v as select " + ", ".join(f"c{n - 1} + 1 as c{n}" for n in range(9000)) + " from t')",
    "comparisons": "x = " + "a < (" * 26 + "b" + ") < c" * 26,
}


def check(name):
    command = [os.environ["PROGRAM"], "--policy", "policy.json", "admit.py", f"hard_{name}.py"]
    ran = subprocess.run(command, capture_output=True, text=True, timeout=90)
    return ran.returncode, ran.stdout, ran.stderr


Path("policy.json").write_text('{"forbidden": ["surname"], "decisions": ["score"]}')
Path("admit.py").write_text("score = grade\n")
for name, script in SCRIPTS.items():
    Path(f"hard_{name}.py").write_text(script)
    began = time.monotonic()
    with ThreadPoolExecutor(2) as pool:
        first, second = pool.map(check, [name, name])
    code, out, error = first
    megabytes = resource.getrusage(resource.RUSAGE_CHILDREN).ru_maxrss // 1024
    print(f"{name}: exit {code} in {time.monotonic() - began:.0f} s, {megabytes} MB at most so far", flush=True)
    assert first == second and megabytes < 2048, (first, second)
    if code != 0:
        assert (code, out) == (2, "") and f"hard_{name}.py:" in error and "too complex to trace" in error, first
