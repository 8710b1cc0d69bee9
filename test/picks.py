#!/usr/bin/env python3
"""Checks a choice between scored records, however they're made, picked and kept.

If the surname picks which one an applicant is left with, that has to be reported. It has to be clear if the grade does,
if what's picked is only printed, and however the records that were kept are then arranged to print. See trials.py.
"""

from itertools import product
from textwrap import indent

from trials import APPS, compare

START = APPS + """\
@dataclasses.dataclass
class Result:
    id: str
    score: int
def make(a, bonus): return {"id": a["id"], "score": int(a["grade"]) + bonus}
kept, table = [], {}
"""

# What comes before the loop, and what sets `low` and `high` in it.
MAKING = [
    ("", 'low = {"id": a["id"], "score": 1}\nhigh = {"id": a["id"], "score": 6}'),
    ("", "low, high = make(a, 0), make(a, 5)"),
    ("", 'low = make(a, 0)\nhigh = dict(low)\nhigh["score"] += 5'),
    ("", 'low = Result(a["id"], 1)\nhigh = dataclasses.replace(low, score=6)'),
    ("", 'low, high = (a["id"], {"score": 1}), (a["id"], {"score": 6})'),
    ('low, high = {"score": 1}, {"score": 6}', ""),
    (
        "lows, highs = [make(a, 0) for a in apps], [make(a, 5) for a in apps]",
        "low, high = lows[n], highs[n]",
    ),
]

# These set `chosen` by the condition X.
PICKING = [
    "chosen = high if X else low",
    "chosen = X and high or low",
    "chosen = low\nif X: chosen = high",
    "chosen = (low, high)[X]",
    "chosen = [low, high][X]",
    "chosen = {True: high}.get(X, low)",
    "def pick():\n    if X: return high\n    return low\nchosen = pick()",
    "chosen = max(low, high, key=lambda each: X == (each is high))",
]

KEEPING = [
    "kept.append(chosen)",
    "kept = kept + [chosen]",
    'kept.append((a["id"], chosen))',
    'kept.append({"id": a["id"], "result": chosen})',
    'table[a["id"]] = chosen',
    'a["result"] = chosen',
]

# These pick and keep at once.
BRANCHING = [
    "if X: kept.append(high)\nelse: kept.append(low)",
    "if X:\n    kept += [high]\n    continue\nkept += [low]",
    'table[a["id"]] = low\nif X: table[a["id"]] = high',
    'if X: a["result"] = high',
    "for each in [high, low]:\n    if X or each is low:\n        kept.append(each)\n        break",
]

SHOWING = [
    "print(chosen)",
    'line = "%s %s" % (a["id"], chosen)\nprint(line)',
    'print([chosen for _ in "ab"], {"result": chosen})',
    'lines = [f"{chosen}"]\nlines.append(str(chosen))\nprint(*lines)',
]

# Each makes BANDS, which has a record for some surnames and none for any grade.
BANDS = [
    'BANDS = {"Adams": {"score": 3}, "Li": {"score": 2}}',
    'BANDS = {name: {"score": len(name)} for name in ["Adams", "Li"]}',
    'BANDS = {name: {"surname": name, "score": len(name)} for name in ["Adams", "Li"]}',
    'pathlib.Path("bands.csv").write_text("FIELD,points\\nAdams,3\\nLi,2")\n'
    'BANDS = {row["FIELD"]: {"score": int(row["points"])} for row in csv.DictReader(open("bands.csv"))}',
]

GIVING = [
    'a["result"] = BANDS.get(KEY)',
    "kept.append(BANDS.get(KEY))",
    'table[a["id"]] = BANDS[KEY.title()] if KEY.title() in BANDS else None',
    'for name, band in BANDS.items():\n    if name == KEY: a["result"] = band',
    'if KEY in BANDS: kept.append(int(a["grade"]) + int(BANDS[KEY]["score"]))',
]

# Each leaves `results` with a scored record for each applicant, and NAME is the surname in one of those, `r`.
SCORING = [
    ('for a in apps: a["score"] = int(a["grade"])\nresults = apps', 'r["surname"]'),
    ('results = [{"name": a["surname"], "score": int(a["grade"])} for a in apps]', 'r["name"]'),
    (
        'results = []\nfor a in apps:\n    low, high = {**a, "score": 1}, {**a, "score": 6}\n'
        '    results.append(high if a["grade"] == "1" else low)',
        'r["surname"]',
    ),
    (
        'results = [{**a, "score": 1} for a in apps[:2]] + [{**a, "score": 6} for a in apps[2:]]',
        'r["surname"]',
    ),
]

ARRANGING = [
    "shown = sorted(results, key=lambda r: NAME)",
    "shown = [r for r in results if NAME < 'M']",
    "shown = [min(results, key=lambda r: NAME)]",
    "ordered = sorted(results, key=lambda r: NAME)\nshown = [ordered[i] for i in range(len(ordered))]",
    "ordered = sorted(results, key=lambda r: NAME)\nshown = [(i, ordered[i]['score']) for i in range(2)]",
    "by_name = {NAME: r for r in results}\nshown = [by_name[name] for name in sorted(by_name)]",
    "by_name = {NAME: r for r in results}\nshown = [(name, r['score']) for name, r in sorted(by_name.items())]",
    "groups = {}\nfor r in results: groups.setdefault(NAME[:1], []).append(r)\nshown = [groups[k] for k in sorted(groups)]",
    "shown, rest = [], []\nfor r in results:\n    if NAME < 'M': shown.append(r)\n    else: rest.append(r)",
    "shown = []\nfor r in results:\n    if NAME < 'M': shown.append({'heading': 'A to L'})\n    shown.append(r)",
    "shown = []\nfor r in results:\n    at = sum(1 for r in shown if NAME < 'M')\n    shown.insert(at, r)\n"
    "    shown[0], shown[at] = shown[at], shown[0]",
]


def script(before, *steps):
    body = indent("\n".join(steps), "    ")
    return f'{START}{before}\nfor n, a in enumerate(apps):\n{body}\nresult = kept, table, [a.get("result") for a in apps]'


def scripts(field):
    ways = [*map("\n".join, product(PICKING, KEEPING)), *BRANCHING]
    made = [script(*making, way.replace("X", f'(a["{field}"] < "M")')) for making in MAKING for way in ways]
    made += [script(bands, giving.replace("KEY", 'a["FIELD"]')) for bands in BANDS for giving in GIVING]
    return [each.replace("FIELD", field) for each in made]


shown = [
    script(*making, picking.replace("X", '(a["surname"] < "M")'), showing)
    for making, picking, showing in product(MAKING, PICKING, SHOWING)
]
looking = 'band = BANDS.get(a["surname"])\nif band: print(band["score"])'
shown += [script(bands.replace("FIELD", "surname"), looking) for bands in BANDS]
shown += [
    f'{APPS}{scoring}\n{arranging.replace("NAME", name)}\nprint(shown)\nresult = [r["score"] for r in results]'
    for (scoring, name), arranging in product(SCORING, ARRANGING)
]

compare(real=scripts("surname"), blind=scripts("grade") + shown, result="result")
