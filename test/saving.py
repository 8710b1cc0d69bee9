#!/usr/bin/env python3
"""Checks a record that can't be saved, because it has a key that isn't among the file's columns.

The field X decides whether it has that key, and the score goes by whether it was saved. That has to be reported if it's
the surname. It has to be clear if it's the grade, or if the key can't make the write fail. See trials.py.
"""

from itertools import product

from trials import APPS, compare

SCRIPT = APPS + """\
USUAL, score = ["id", "surname", "grade"], []
{}
for a in apps:
    {}
    try:
        {}
    except {}:
        continue
    score.append(a["id"])
"""

FILE = 'out = csv.DictWriter(open("offers.csv", "w"), {})'

STRICT = [
    FILE.format("USUAL"),
    FILE.format('fieldnames=("id", "surname", "grade"), extrasaction="raise"'),
    FILE.format("list(apps[0])"),
    FILE.format('[name for name in USUAL + ["extra"] if name != "extra"]'),
    FILE.format('(USUAL + ["extra"])[:3]'),
    'USUAL.append("extra")\nUSUAL.remove("extra")\n' + FILE.format("USUAL"),
    "out = csv.DictWriter(io.StringIO(), USUAL)",
    "out = csv.DictWriter(sys.stdout, USUAL)",
]

LENIENT = [
    FILE.format('USUAL + ["extra"]'),
    FILE.format('[*USUAL, "extra"]'),
    FILE.format('"id surname grade extra".split()'),
    FILE.format('csv.DictReader(open("applicants.csv")).fieldnames + ["extra"]'),
    'names = csv.DictReader(open("applicants.csv")).fieldnames\nnames.append("extra")\n' + FILE.format("names"),
    FILE.format('USUAL, extrasaction="ignore"'),
    'USUAL.append("extra")\n' + FILE.format("USUAL"),
]

ADDING = [
    'if X < "M": a["extra"] = 1',
    'if X < "M": a.update(extra=1)',
    'a = dict(a)\n    if X < "M": a.setdefault("extra", 1)',
    'a["extra"] = 1\n    if X < "M": del a["extra"]',
]

WRITING = ["out.writerow(a)", "out.writerow({**a})", "out.writerows([a])"]


def scripts(writers, field):
    made = [SCRIPT.format(*each) for each in product(writers, ADDING, WRITING, ["ValueError", "Exception"])]
    return [each.replace("X", f'a["{field}"]') for each in made]


compare(real=scripts(STRICT, "surname"), blind=scripts(STRICT, "grade") + scripts(LENIENT, "surname"))
