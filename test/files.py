#!/usr/bin/env python3
"""Checks the rule for files, on random ways to name, write and read one.

One script saves the applicants, and another ranks those in some file. The surname has to be reported
exactly if they were saved in its order, before the read, and the two names aren't both written out
and different. The scripts are also run in Python, to show that this covers each real influence.

Usage: files.py [COUNT [FIRST_SEED]], with the built checker in $PROGRAM.
"""

import contextlib
import json
import os
import random
import sys
import tempfile
from concurrent.futures import ThreadPoolExecutor
from pathlib import Path

from checker import run_checker

NAMES = ["sorted.csv", "marks.csv"]

START = """\
import codecs, contextlib, csv, glob, io, json, logging, os, pickle, shutil, sys
from pathlib import Path
WORK, NAME, STEM = "work", "{name}", "{stem}"
FILES = {{"list": NAME, "other": "other.csv"}}
def inside(name):
    return os.path.join(WORK, name)
"""

WRITTEN_OUT = [
    '"work/{name}"', '"./work/{name}"', '"work/../work/{name}"', "os.path.join(WORK, NAME)", "inside(NAME)",
    'os.path.join(os.getcwd(), WORK, "{name}")', "Path(WORK) / NAME", 'Path(WORK, FILES["list"])',
    "Path.cwd() / WORK / NAME", "Path(WORK).joinpath(NAME).resolve()", 'Path("work/x").with_name(NAME)',
    'WORK + "/{name}"', "WORK + os.sep + NAME", 'f"{{WORK}}/{{NAME}}"', 'f"{{os.getcwd()}}/work/{name}"',
    '"%s/{name}" % WORK', '"%s/%s" % (WORK, NAME)', '"{{}}/{{}}".format(WORK, NAME)', '"/".join([WORK, NAME])',
    "str(Path(WORK) / NAME)", "os.path.abspath(inside(NAME))", "Path(sys.argv[1]).parent / NAME",
]

COMPUTED = [
    "sys.argv[{number}]", "Path(sys.argv[{number}])", 'f"work/{{STEM}}.csv"', '"work/" + STEM + ".csv"',
    '"work/%s.csv" % STEM', 'Path("work/{stem}.old").with_suffix(".csv")', '"work/{name}~".rstrip("~")',
    '"work/{name}~"[:-1]', '"work/{stem}.old".replace("old", "csv")', 'glob.glob("work/{stem}.*")[0]',
    "inside(os.path.basename(sys.argv[{number}]))", "inside(NAME.lower())", "(sys.argv[{number}] or 'x.csv')",
]

TO_WRITE = [
    'open(PATH, "w")', 'open(file=PATH, mode="w")', 'Path(PATH).open("w")', 'codecs.open(PATH, "w", "utf-8")',
    'io.TextIOWrapper(open(PATH, "wb"))', 'os.fdopen(os.open(PATH, os.O_WRONLY | os.O_TRUNC), "w")',
]

TO_READ = [
    "open(PATH)", "open(file=PATH)", "Path(PATH).open()", 'codecs.open(PATH, "r", "utf-8")',
    'io.TextIOWrapper(open(PATH, "rb"))',
]

LINES = 'lines = ["id,grade\\n"] + [f"{a[\'id\']},{a[\'grade\']}\\n" for a in rows]\n'

# For each format, the ways to save `rows`, and the ways to load them as `loaded`.
FORMATS = [
    (
        [
            'with OUT as out:\n    sheet = csv.DictWriter(out, ["id", "surname", "grade"])\n'
            "    sheet.writeheader()\n    sheet.writerows(rows)",
            'with OUT as out:\n    sheet = csv.writer(out)\n    sheet.writerow(("id", "grade"))\n'
            '    for a in rows: sheet.writerow((a["id"], a["grade"]))',
            LINES + "with OUT as out: out.writelines(lines)",
            LINES + 'with OUT as out:\n    for line in lines: print(end=line, file=out)',
            LINES + 'with OUT as out, contextlib.redirect_stdout(out): print(*lines, sep="")\nprint(rows)',
            LINES + 'with OUT as out:\n    log = logging.Logger("list")\n'
            '    log.addHandler(logging.StreamHandler(out))\n    log.warning("".join(lines))',
            LINES + 'Path(PATH).write_text("".join(lines))',
            LINES + 'Path(PATH).write_bytes("".join(lines).encode())',
            LINES + 'Path("draft").write_text("".join(lines))\nshutil.copyfile("draft", PATH)',
            LINES + 'Path("draft").write_text("".join(lines))\nos.replace("draft", PATH)',
            LINES + 'Path("draft").write_text("".join(lines))\nPath("draft").rename(PATH)',
        ],
        [
            "with IN as source: loaded = list(csv.DictReader(source))",
            "with IN as source: loaded = [a for a in csv.DictReader(source.readlines())]",
            "loaded = list(csv.DictReader(Path(PATH).read_text().splitlines()))",
        ],
    ),
    (
        ["with OUT as out: json.dump(rows, out)", "with OUT as out: json.dump(obj=rows, fp=out)"],
        ["with IN as source: loaded = json.load(source)", "loaded = json.loads(Path(PATH).read_bytes())"],
    ),
    (
        ['with open(PATH, "wb") as out: pickle.dump(rows, file=out)'],
        ['with open(PATH, "rb") as source: loaded = pickle.load(file=source)'],
    ),
]

RANKING = """
loaded.sort(key=lambda a: -int(a["grade"]))
for place, a in enumerate(loaded, 1):
    a["rank"] = place
"""


class Trial:
    def __init__(self, seed):
        self.seed, self.random = seed, random.Random(seed)
        savers, loaders = self.random.choices(FORMATS, [8, 2, 1])[0]
        is_sorted, is_saved_first, is_one_script = (self.random.random() < odds for odds in (0.85, 0.85, 0.3))
        sort = 'rows.sort(key=lambda a: a["surname"])\n' if is_sorted else ""
        saving, saved = self.script("rows = list(applicants)\n" + sort + self.random.choice(savers))
        loading, loaded = self.script(self.random.choice(loaders) + RANKING)

        scripts = [saving, loading] if is_saved_first else [loading, saving]
        self.scripts = ["".join(scripts)] if is_one_script else scripts
        self.setup = START.format(name="", stem="") + savers[0].replace("OUT", TO_WRITE[0])
        self.counts = is_sorted and is_saved_first and (saved == loaded or None in (saved, loaded))

    def script(self, code):
        """Fills in a file, and returns the script, with the file's name if that's written out."""
        name, path = self.random.choice(NAMES), self.random.choice(WRITTEN_OUT + COMPUTED)
        parts = {"name": name, "stem": Path(name).stem, "number": NAMES.index(name) + 1}
        code = code.replace("OUT", self.random.choice(TO_WRITE)).replace("IN", self.random.choice(TO_READ))
        code = START.format(**parts) + code.replace("PATH", path.format(**parts)) + "\n"
        return code, name if path in WRITTEN_OUT else None

    def ranks(self, surnames):
        applicants = [{"id": n, "surname": surname, "grade": 70} for n, surname in enumerate(surnames)]
        for path in sys.argv[1:]:
            exec(self.setup, {"rows": applicants, "PATH": path})
        variables = {"applicants": applicants}
        with contextlib.redirect_stdout(None):
            for script in self.scripts:
                exec(script, variables)
        return {a["id"]: a["rank"] for a in variables["loaded"]}

    def check(self):
        paths = [f"{self.seed}_{n}.py" for n in range(len(self.scripts))]
        for path, script in zip(paths, self.scripts):
            Path(path).write_text(script)
        return run_checker(*paths)


def main(count=600, first_seed=0):
    trials = [Trial(seed) for seed in range(first_seed, first_seed + count)]
    sys.argv[1:] = [f"work/{name}" for name in NAMES]
    with tempfile.TemporaryDirectory(dir=".") as folder, contextlib.chdir(folder), ThreadPoolExecutor(4) as pool:
        os.mkdir("work")
        real = [trial for trial in trials if trial.ranks("AB") != trial.ranks("BA")]
        Path("policy.json").write_text(json.dumps({"forbidden": ["surname"], "decisions": ["rank"]}))
        results = list(pool.map(Trial.check, trials))

    wrong = [(trial, result) for trial, result in zip(trials, results) if result.returncode != trial.counts]
    for trial, result in wrong:
        print(f"Seed {trial.seed} should exit with {trial.counts:d}:", *trial.scripts, sep="\n")
        print(result.stdout + result.stderr)

    print(f"{len(wrong)} wrong of {count}, where {len(real)} have a real influence")
    assert all(trial.counts for trial in real), "the rule misses a real influence"
    assert len(real) > count // 5, "too few scripts had an influence for this to show much"
    return 1 if wrong else 0


sys.exit(main(*map(int, sys.argv[1:])))
