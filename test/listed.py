#!/usr/bin/env python3
"""Checks listed files against Python, on random scripts that get their rows, reshape them and read one cell.

Each script is run with different surnames and then with different postcodes, in files whose columns are in a random
order. If a field changes its score, that has to be reported. If the script only took steps whose positions are all
written out, then each field that doesn't change it has to be clear. A field that isn't listed always has to be.
"""

import contextlib
import csv
import json
import random
import sys
from pathlib import Path

import fake_sheets
from checker import check_fields

fake_sheets.install()

COUNT = int(sys.argv[1]) if len(sys.argv) > 1 else 300
FIELDS = ["surname", "postcode"]
START = "import collections, csv, itertools, json, openpyxl, operator, xlrd\n"
SHEET = 'sheet = openpyxl.load_workbook("applicants.xlsx").active\n'
OLD_SHEET = 'sheet = xlrd.open_workbook("applicants.xls").sheet_by_index(0)\n'

# Each gives a list of lists, with the heading first.
TABLES = [
    'table = list(csv.reader(open("applicants.csv")))',
    'with open("./applicants.csv") as f:\n    table = [row for row in csv.reader(f) if row]',
    'table = list(csv.reader(open("applicants.csv").read().splitlines()))',
    'table = list(itertools.islice(csv.reader(open("applicants.csv").readlines()), 9))',
    'def load(name):\n    yield from csv.reader(open(name))\ntable = list(load("applicants.csv"))',
    'table = json.load(open("applicants.json"))',
    SHEET + "table = [list(row) for row in sheet.iter_rows(values_only=True)]",
    SHEET + "table = [[cell.value for cell in row] for row in sheet.rows]",
    SHEET + "table = [[cell.value for cell in sheet[r]] for r in range(1, 6)]",
    SHEET + "table = [[cell.value for cell in row] for row in sheet['A1:E5']]",
    OLD_SHEET + "table = [sheet.row_values(r) for r in range(sheet.nrows)]",
]

# I and J are positions, and NAMES are a script's own names for as many cells as there are.
EXACT_STEPS = [
    "row = row[I:]",
    "row = row[:I]",
    "row = row[I:J]",
    "row = row[::2]",
    "row = list(row)",
    "row = row.copy()",
    "row = [cell.strip() for cell in row]",
    "row = list(map(str, row))",
    "cells = []\nfor cell in row:\n    cells.append(cell.upper())\nrow = cells",
    "first, *row = row",
    "*row, last = row",
    "print(row[I], *row)",
    "row = (lambda cells: cells)(row)",
]

OTHER_STEPS = [
    "row.pop(I)",
    "del row[I]",
    "row.insert(I, 'x')",
    "row.append('x')",
    "row.append(row[I])",
    "row += row[:2]",
    "row = row + ['x']",
    "row = ['x'] + row",
    "row = row[:I] + row[J:]",
    "row = [*row, 'x']",
    "row = row * 2",
    "row.reverse()",
    "row.sort()",
    "row = sorted(row)",
    "row = row[::-1]",
    "row = row[len(row) // 2:]",
    "row = [cell for cell in row if cell]",
    "row = list(filter(None, row))",
    "row = list(itertools.islice(row, 1, None))",
    "row = [row[i] for i in range(1, len(row))]",
    "row = [row[i] for i in range(len(row) - 1)]",
    "row = [row[i - 1] for i in range(len(row))]",
    "row = [row[i] for i in reversed(range(len(row)))]",
    "row = [a + b for a, b in zip(row, row[1:])]",
    "row[I] = row[J]",
    "row[I], row[J] = row[J], row[I]",
    "row[I:J] = []",
    "other = row\nother.pop(0)",
    "cells = iter(row)\nnext(cells)\nrow = list(cells)",
    "if row[I] < 'M':\n    row = row[1:]",
    "heading = heading[1:]",
    "heading = heading[::-1]",
    "row = list(dict(zip(heading, row)).values())",
]

EXACT_READS = [
    "row[I]",
    "row[I:J]",
    "operator.itemgetter(I)(row)",
    "dict(zip(NAMES, row))[NAME]",
    "{name: row[i] for i, name in enumerate(NAMES)}[NAME]",
    "getattr(collections.namedtuple('Row', NAMES)(*row), NAME)",
    "(lambda *cells: cells[ABS])(*row)",
]

# These are only exact for a row that still has all its columns.
HEADING_READS = [
    "dict(zip(heading, row))[COLUMN]",
    "{h.lower(): v for h, v in zip(heading, row) if v}.get(COLUMN)",
    "{heading[i]: row[i] for i in range(len(row))}[COLUMN]",
    "row[heading.index(COLUMN)]",
    "row[{h: i for i, h in enumerate(heading)}[COLUMN]]",
]

OTHER_READS = ["str(row)", "row[len(row) // 2]", "max(row)", "'Smith' in row", "row.index(max(row))", "len(set(row))"]

VALUES = {
    "surname": [["Adams", "Brown", "Smith", "Young"], ["Young", "Smith", "", "3"]],
    "postcode": [["B8", "N1", "E2", "W3"], ["W3", "", "Z9", "2"]],
}


def save(columns, changed):
    cells = {name: VALUES[name][name == changed] if name in VALUES else list("1234") for name in columns}
    rows = [columns, *map(list, zip(*cells.values()))]
    Path("applicants.json").write_text(json.dumps(rows))
    with open("applicants.csv", "w") as file:
        csv.writer(file, lineterminator="\n").writerows(rows)


def run(script, columns, changed=None):
    """Returns None if it fails. That isn't an influence that the checker can see."""
    save(columns, changed)
    variables = {}
    with contextlib.suppress(Exception), contextlib.redirect_stdout(None):
        exec(script, variables)
        return variables["score"]


def make_trial(rng):
    """Returns a script, its policy, the fields that change its score, and those that may be reported."""
    columns = rng.sample(["id", "surname", "postcode", "grade", "interview"], 5)
    is_exact = rng.random() < 0.5
    steps = rng.choices(EXACT_STEPS if is_exact else EXACT_STEPS + OTHER_STEPS, k=rng.randrange(4))
    reads = EXACT_READS + (HEADING_READS if not is_exact or not steps else []) + ([] if is_exact else OTHER_READS)

    def script(last):
        body = "\n".join([*steps, last]).replace("\n", "\n    ")
        return f"{start}\nheading, *rows = table\nscore = []\nfor each in rows:\n    row = each\n    {body}\n"

    def filled(text):
        for hole in "IJ":
            position = rng.randrange(-4, 5)
            for before, after in ["[]", "[:", ":]", "()", "(,"]:
                text = text.replace(before + hole + after, f"{before}{position}{after}")
        return text

    start, steps = START + rng.choice(TABLES), [filled(step) for step in steps]
    widths = run(script("score.append(len(row))"), columns)
    if not widths or not widths[0]:
        return make_trial(rng)

    names = [f"c{n}" for n in range(widths[0])]
    read = filled(rng.choice(reads)).replace("NAMES", str(names)).replace("NAME", repr(rng.choice(names)))
    read = read.replace("COLUMN", repr(rng.choice(columns))).replace("ABS", str(rng.randrange(len(names))))
    text = script(f"score.append({read})")
    usual, *others = [run(text, columns, changed) for changed in [None, *FIELDS]]
    if usual is None or None in others:
        return make_trial(rng)

    changing = {field for field, other in zip(FIELDS, others) if other != usual}
    inputs = [{"file": f"applicants.{kind}", "columns": columns} for kind in ["csv", "json", "xlsx", "xls"]]
    policy = {"forbidden": [*FIELDS, "school"], "decisions": ["score"], "inputs": inputs}
    return text, [policy], changing, changing if is_exact else set(FIELDS)


rng = random.Random(int(sys.argv[2]) if len(sys.argv) > 2 else 1)
check_fields([make_trial(rng) for _ in range(COUNT)])
