#!/usr/bin/env python3
"""Checks that a list of applicants is reported if it goes by what they carry, and not otherwise.

In each script the postcode decides whether a record gets or loses a bursary, or the postcode itself. The
records are dicts or objects, from a random source. They may be copied or saved, and then a list is made
of them. The script is run in Python with different postcodes.
- If who's in the list or their order ever differs, the list has to be reported.
- If the list never looks at what was changed, it has to be clear.
- The bursary is reported exactly if it's what was changed, and the score never is.

Usage: carried.py [COUNT [FIRST_SEED]], with the built checker in $PROGRAM.
"""

import contextlib
import json
import random
import re
import sys
import tempfile
from pathlib import Path
from types import SimpleNamespace

from checker import check_lists

START = """\
import copy, csv, json, pickle, types
bursary = 0
class Applicant:
    def __init__(self, id, grade, postcode):
        self.id, self.grade, self.postcode = id, grade, postcode
def is_local(a):
    return a["postcode"] == "B8"
def best(rows):
    return sorted(rows, key=lambda a: -a["score"])[:3]
"""


# NAME is what's changed. A change is made in a loop over the records, unless it has a loop of its own.
# `same` is the caller's other name for `applicants`, and `before` holds copies from before the change.
class Dicts:
    sources = [
        "applicants",
        'list(csv.DictReader(open("applicants.csv")))',
        'json.load(open("applicants.json"))["year"]',
        "[dict(a) for a in applicants]",
        '[{"id": a["id"], "grade": a["grade"], "postcode": a["postcode"]} for a in applicants]',
    ]

    giving = [
        'if is_local(a): a["NAME"] = 2000',
        'if not is_local(a): continue\na["NAME"] = 2000',
        "if is_local(a): a.update(NAME=2000)",
        'if is_local(a): a.update({"NAME": 2000})',
        'if is_local(a): a.update([("NAME", 2000)])',
        'if is_local(a): a.setdefault("NAME", 2000)',
        'is_local(a) and a.setdefault("NAME", 2000)',
        'def give(to, what): to[what] = 2000\nif is_local(a): give(a, "NAME")',
        'for a in filter(is_local, apps): a["NAME"] = 2000',
        'for a in sorted(apps, key=is_local)[:2]: a["NAME"] = 2000',
        'if is_local(a): a |= {"NAME": 2000}',
        'if is_local(a): a |= {"NAME": 2000}\na["score"] += 1',
        'a.update({"NAME": 2000} if is_local(a) else {})',
        'extra = {}\nif is_local(a): extra["NAME"] = 2000\na.update(extra)',
    ]

    # These are only for the bursary.
    merging = [
        'apps = [{**a, **({"NAME": 2000} if is_local(a) else {})} for a in apps]',
        'apps = [a | ({"NAME": 2000} if is_local(a) else {}) for a in apps]',
        'AWARDS = {True: {"NAME": 2000}, False: {}}\napps = [dict(a, **AWARDS[is_local(a)]) for a in apps]',
    ]

    taking = [
        'if is_local(a): del a["NAME"]',
        'if is_local(a): a.pop("NAME", None)',
        'for a in [a for a in apps if is_local(a)]: a.pop("NAME")',
        'a["NAME"] = 0 if is_local(a) else a["NAME"]',
    ]

    copies = [
        "apps = [dict(a) for a in apps]",
        "apps = [a.copy() for a in apps]",
        'apps = [{**a, "year": 2027} for a in apps]',
        'apps = [a | {"year": 2027} for a in apps]',
        "apps = copy.deepcopy(apps)",
        "def clone(a):\n    new = {}\n    new.update(a)\n    return new\napps = list(map(clone, apps))",
        'with open("m.json", "w") as out: json.dump(apps, out)\napps = json.load(open("m.json"))',
        'with open("m.pickle", "wb") as out: pickle.dump({"all": apps}, out)\n'
        'with open("m.pickle", "rb") as saved: apps = pickle.load(saved)["all"]',
        'with open("m.csv", "w") as out:\n'
        '    sheet = csv.DictWriter(out, ["id", "score", "NAME"], extrasaction="ignore")\n'
        "    sheet.writeheader()\n    sheet.writerows(apps)\n"
        'apps = [{**a, "score": int(a["score"])} for a in csv.DictReader(open("m.csv"))]',
    ]

    snapshots = [
        "before = [dict(a) for a in apps]",
        "before = copy.deepcopy(apps)",
        'before = copy.deepcopy({"all": apps})["all"]',
        'with open("b.json", "w") as out: json.dump(apps, out)\nbefore = json.load(open("b.json"))',
    ]

    blind = [
        "admitted = best(apps)",
        'admitted = [a for a in apps if a["score"] > 1]',
        'admitted = [max(apps, key=lambda a: a["score"])]',
        'admitted = []\nfor a in apps:\n    if len(admitted) < 3: admitted.append(a)',
        'admitted = [a for a in apps if "interview" not in a]',
        'admitted = [a for a in apps if "interview" not in a.keys()]',
        'admitted = [a for a in apps if not any(part in a for part in ("interview", "essay"))]',
        'admitted = [a for a in apps if a.get("interview") is None]',
        'admitted = []\nfor a in apps:\n    try: a["interview"]\n    except KeyError: admitted.append(a)',
        'admitted = []\nfor a in apps:\n    match a:\n        case {"grade": _}: admitted.append(a)',
    ]

    sighted = [
        'admitted = [a for a in apps if "NAME" in a]',
        'admitted = [a for a in apps if "NAME" not in a.keys()]',
        'admitted = [a for a in apps if "NAME" in list(a)]',
        'admitted = [a for a in apps if any(part in a for part in ("interview", "NAME"))]',
        'admitted = [a for a in apps if "NAME".lower() in a]',
        'admitted = sorted(apps, key=lambda a: a.get("NAME") == 2000)',
        "admitted = sorted(apps, key=len)[:3]",
        "admitted = sorted(apps, key=lambda a: len(a.keys()))",
        "admitted = sorted(apps, key=lambda a: sum(1 for _ in a))",
        "admitted = sorted(apps, key=lambda a: len([*a.values()]))",
        "admitted = sorted(apps, key=lambda a: list(a)[-1])",
        'admitted = []\nfor a in apps:\n    try: a["NAME"]\n    except KeyError: admitted.append(a)',
        'admitted = []\nfor a in apps:\n    match a:\n        case {"NAME": _}: admitted.append(a)',
        "admitted = [a for a in apps if a in before]",
        "admitted = sorted(apps, key=lambda a: before.count(a))",
        "admitted = [a for a in before if a in apps]",
        "admitted = []\nfor a in apps:\n    try: (lambda id, grade, score, postcode: 0)(**a)\n"
        "    except TypeError: admitted.append(a)",
        "admitted = [a for a in apps if (a, 1) in [(b, 1) for b in before]]",
        'admitted = []\nfor a in apps:\n    try: "{NAME}".format(**a)\n    except KeyError: admitted.append(a)',
    ]


# In these scripts, each a["name"] becomes a.name.
class Objects:
    sources = [
        "applicants",
        "[Applicant(a.id, a.grade, a.postcode) for a in applicants]",
        "[types.SimpleNamespace(id=a.id, grade=a.grade, postcode=a.postcode) for a in applicants]",
    ]

    giving = [
        "if is_local(a): a.NAME = 2000",
        'if is_local(a): setattr(a, "NAME", 2000)',
        "if is_local(a): vars(a).update(NAME=2000)",
        'if is_local(a): a.__dict__["NAME"] = 2000',
    ]

    taking = ["if is_local(a): del a.NAME", 'if is_local(a): delattr(a, "NAME")']

    copies = [
        "apps = [copy.copy(a) for a in apps]",
        "apps = copy.deepcopy(apps)",
        "apps = [types.SimpleNamespace(**vars(a)) for a in apps]",
    ]

    snapshots = ["before = [copy.copy(a) for a in apps]", "before = copy.deepcopy(apps)"]

    blind = [
        *Dicts.blind[:4],
        'admitted = [a for a in apps if not hasattr(a, "interview")]',
        'admitted = [a for a in apps if "interview" not in vars(a)]',
        "admitted = []\nfor a in apps:\n    try: a.interview\n    except AttributeError: admitted.append(a)",
    ]

    sighted = [
        'admitted = [a for a in apps if hasattr(a, "NAME")]',
        'admitted = [a for a in apps if "NAME" in vars(a)]',
        'admitted = sorted(apps, key=lambda a: getattr(a, "NAME", 0) == 2000)',
        "admitted = sorted(apps, key=lambda a: len(vars(a)))",
        "admitted = sorted(apps, key=lambda a: sum(1 for _ in a.__dict__))",
        "admitted = []\nfor a in apps:\n    try: a.NAME\n    except AttributeError: admitted.append(a)",
        "admitted = [a for a in apps if a in before]",
    ]


def for_each(code):
    return code if "for a in " in code else "for a in apps:\n    " + code.replace("\n", "\n    ")


class Trial:
    def __init__(self, seed):
        self.seed, chance = seed, random.Random(seed)
        self.name = chance.choice(["bursary", "bursary", "postcode"])
        self.is_blind = chance.random() < 0.5
        self.kind = kind = chance.choice([Dicts, Dicts, Objects])
        merging = Dicts.merging if kind is Dicts and self.name == "bursary" else []
        change = chance.choice(kind.giving + kind.taking + merging)
        listing = chance.choice(kind.blind if self.is_blind else kind.sighted)

        setup = [f"apps = {chance.choice(kind.sources)}", for_each('a["score"] = int(a["grade"])')]
        if change in kind.taking:
            setup.append(for_each('a["bursary"] = 2000'))
        if "before" in listing:
            setup.append(chance.choice(kind.snapshots))
        steps = [*chance.sample(kind.copies, chance.randrange(3)), listing]
        steps.insert(chance.choice([0, 0, len(steps) - 1, len(steps) - (not self.is_blind)]), for_each(change))
        if setup[0] == "apps = applicants" and steps[0] == for_each(change) and chance.randrange(2):
            steps.insert(1, "apps = same")

        # A file's row is taken for a line of text unless some field of it is read by name.
        steps.append('ids = [a["id"] for a in apps]')
        self.script = START + "\n".join(setup + steps).replace("NAME", self.name) + "\n"
        if kind is Objects:
            self.script = re.sub(r'\ba\["(\w+)"\]', r"a.\1", self.script)

    def admitted(self, postcodes):
        """Returns the ids in the list, or None if the script reads a field that's missing."""
        applicants = [{"id": n, "grade": n // 2 + 1, "postcode": each} for n, each in enumerate(postcodes)]
        Path("applicants.json").write_text(json.dumps({"year": applicants}))
        Path("applicants.csv").write_text("id,grade,postcode\n" + "".join(
            "{id},{grade},{postcode}\n".format(**a) for a in applicants))
        if self.kind is Objects:
            applicants = [SimpleNamespace(**a) for a in applicants]

        variables = {"applicants": applicants, "same": applicants}
        with contextlib.suppress(KeyError, AttributeError):
            exec(self.script, variables)
            return tuple(a.id if self.kind is Objects else a["id"] for a in variables["admitted"])

    def really_differs(self):
        columns = [["N1"] * 4, ["B8", "N1", "N1", "B8"], ["N1", "B8", "B8", "N1"]]
        return len({self.admitted(postcodes) for postcodes in columns} - {None}) > 1

    def is_right(self, result):
        return re.findall(r"^(\w+): postcode -> ", result.stdout, re.MULTILINE) == [
            "clear",
            "approved" if self.name == "bursary" else "clear",
            "clear" if self.is_blind else "INFLUENCED",
        ]


def main(count=1500, first_seed=0):
    trials = [Trial(seed) for seed in range(first_seed, first_seed + count)]
    exceptions = [{"field": "postcode", "decision": "bursary"}]
    policy = {"forbidden": ["postcode"], "decisions": ["score", "bursary", "admitted"], "exceptions": exceptions}
    with tempfile.TemporaryDirectory(dir=".") as folder, contextlib.chdir(folder):
        real = [trial for trial in trials if trial.really_differs()]
        assert len(real) > count // 5, "too few lists had an influence for this to show much"
        blind = [trial for trial in trials if trial.is_blind]
        return check_lists(real, blind, policy, Trial.is_right, START)


sys.exit(main(*map(int, sys.argv[1:])))
