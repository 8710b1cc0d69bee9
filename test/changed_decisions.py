#!/usr/bin/env python3
"""Checks that a change in place is part of a decision, wherever the thing that's changed came from.

The decision is a table that's changed, or a function that changes one and returns nothing. It has to be reported
if the change goes by the surname, and clear if it goes by the grade while the surname is printed. See trials.py.
"""

from itertools import product

from trials import APPS, compare

START = APPS + """\
a = apps[0]
pathlib.Path("marks.json").write_text('{"extra": 0, "list": [0, 1], "part": {"extra": 0}}')
"""

FULL_TABLES = [
    '{"extra": 0, "list": [0, 1], "part": {"extra": 0}}',
    'json.load(open("marks.json"))',
    'json.loads(pathlib.Path("marks.json").read_text())',
]

TABLES = [*FULL_TABLES, "collections.Counter()", "collections.defaultdict(int)", 'dict.fromkeys(["extra"], 0)']

CHANGES = ['T["extra"] = X', 'T["extra"] += len(X)', "T.update(extra=X)", 'T[a["id"]] = X', 'T["extra"] = [X]']

DEEP_CHANGES = [
    'T["list"].append(X)',
    'T["list"].sort(reverse=X < "M")',
    'T["part"]["extra"] = X',
    '[each for each in T.values()][1].append(X)',
]

FORMS = [
    "T = score = TABLE\nprint(a['surname'])\nCHANGE",
    "T = TABLE\ndef score(T):\n    print(a['surname'])\n    CHANGE\nscore(T)",
    "T = TABLE\ndef score():\n    print(a['surname'])\n    CHANGE\nscore()",
]


def scripts(field):
    pairs = [*product(TABLES, CHANGES), *product(FULL_TABLES, DEEP_CHANGES)]
    bodies = [form.replace("TABLE", table).replace("CHANGE", change) for form in FORMS for table, change in pairs]
    return [START + body.replace("X", f'a["{field}"]') for body in bodies]


compare(real=scripts("surname"), blind=scripts("grade"), result="T")
