#!/usr/bin/env python3
"""Checks a pick between two lists of scores, however the lists are made, the records meet, and one is picked and kept.

If the surname picks, that has to be reported. It has to be clear if the grade does, even if the surname then picks among
the results, if what's picked is only printed, and if both lists have the same scores. See trials.py.
"""

import random
from textwrap import indent

from trials import APPS, compare

START = APPS + """\
def make(a, bonus): return {"id": a["id"], "score": int(a["grade"]) + bonus}
def mark(bonus): return [make(a, bonus) for a in apps]
kept, table = [], {}
"""

# Each makes `lows` and `highs`.
MAKING = [
    "lows = [make(a, 0) for a in apps]\nhighs = [make(a, 5) for a in apps]",
    "lows, highs = mark(0), mark(5)",
    "lows, highs = [mark(bonus) for bonus in (0, 5)]",
    "lows, highs = [], []\nfor a in apps:\n    lows.append(make(a, 0))\n    highs.append(make(a, 5))",
    'lows = mark(0)\nhighs = [{**r, "score": r["score"] + 5} for r in lows]',
    'lows = mark(0)\nhighs = copy.deepcopy(lows)\nfor r in highs: r["score"] += 5',
    'lows, highs = [{"id": a["id"], "n": 0} for a in apps], [{"id": a["id"], "n": 5} for a in apps]\n'
    'for r in lows + highs: r["score"] = r["n"]',
    'for a in apps: a["score"] = 0\nlows, highs = apps, mark(5)',
    "lows, highs = apps, mark(5)",
    'with open("low.json", "w") as file: json.dump(mark(0), file)\n'
    'with open("high.json", "w") as file: json.dump(mark(5), file)\n'
    'lows, highs = json.load(open("low.json")), json.load(open("high.json"))',
    'for name, bonus in [("low.json", 0), ("high.json", 5)]:\n    with open(name, "w") as file: json.dump(mark(bonus), file)\n'
    'lows, highs = json.load(open("low.json")), json.load(open("high.json"))',
    'for name, rows in [("low.json", mark(0)), ("high.json", mark(5))]: pathlib.Path(name).write_text(json.dumps(rows))\n'
    'lows, highs = json.load(open("low.json")), json.load(open("high.json"))',
]

# The same, but no score differs between them.
MAKING_ALIKE = ["lows = highs = mark(0)", 'lows = mark(0)\nhighs = [{**r, "room": 1} for r in lows]']

# What else a script may have done with both lists.
BEFORE = ["", "print(len(lows + highs))", "best = [high if n % 2 else low for n, (low, high) in enumerate(zip(lows, highs))]"]

# Each begins a loop, and sets `a`, `low` and `high` in it.
MEETING = [
    "for a, low, high in zip(apps, lows, highs):",
    "for n, (a, low, high) in enumerate(zip(apps, lows, highs)):",
    "for a, pair in zip(apps, zip(lows, highs)):\n    low, high = pair",
    "for a, low, high in itertools.zip_longest(apps, lows, highs):",
    "rows = list(zip(apps, lows, highs))\nfor row in rows:\n    a, low, high = row[0], row[1], row[2]",
    "for n, a in enumerate(apps):\n    low, high = lows[n], highs[n]",
    "for n, (a, low) in enumerate(zip(apps, lows)):\n    high = highs[n]",
    'first, second = {r["id"]: r for r in lows}, '
    '{r["id"]: r for r in highs}\nfor a in apps:\n    low, high = first[a["id"]], second.get(a["id"])',
    'for a, low, high in [(a, x, y) for a in apps for x in lows for y in highs if a["id"] == x["id"] == y["id"]]:',
    "first, second = iter(lows), iter(highs)\nfor a in apps:\n    low, high = next(first), next(second)",
]

# These set `chosen` by the condition X.
PICKING = [
    "chosen = high if X else low",
    "chosen = X and high or low",
    "chosen = low\nif X: chosen = high",
    "if X: low = high\nchosen = low",
    "chosen = (low, high)[X]",
    "chosen = [low, high][X]",
    "chosen = list((low, high))[X]",
    "chosen = {True: high, False: low}[X]",
    'chosen = {"early": high, "late": low}["early" if X else "late"]',
    "def pick(a, low, high):\n    if X: return high\n    return low\nchosen = pick(a, low, high)",
    "chosen = max(low, high, key=lambda each: X == (each is high))",
    "chosen = sorted([low, high], key=lambda each: X != (each is high))[0]",
    "options = []\noptions.append(low)\noptions.append(high)\nchosen = options[X]",
    "for n, each in enumerate((low, high)):\n    if n == X: chosen = each",
]

KEEPING = [
    "kept.append(chosen)",
    "kept = kept + [chosen]",
    "kept.append(dict(chosen))",
    'kept.append((a["id"], chosen))',
    'kept.append(chosen.get("score"))',
    'table[a["id"]] = chosen',
    'table.setdefault(a["id"], chosen)',
]

# These pick and keep at once.
BRANCHING = [
    "if X: kept.append(high)\nelse: kept.append(low)",
    'table[a["id"]] = low\nif X: table[a["id"]] = high',
    "for n, each in enumerate([low, high]):\n    if n == X: kept.append(each)",
    "kept += [each for each in (low, high) if X == (each is high)]",
    "kept.extend(filter(lambda each: X == (each is high), (low, high)))",
]

# These need no meeting.
WHOLE = [
    "kept = [high if X else low for a, low, high in zip(apps, lows, highs)]",
    "kept = [pair[X] for a, pair in zip(apps, zip(lows, highs))]",
    "kept = [pair[X] for a, *pair in zip(apps, lows, highs)]",
    'table = {a["id"]: high if X else low for a, low, high in zip(apps, lows, highs)}',
    "kept = list(map(lambda a, low, high: high if X else low, apps, lows, highs))",
    "kept = list(itertools.starmap(lambda a, low, high: high if X else low, zip(apps, lows, highs)))",
    "both = [lows, highs]\nkept = [high if X else low for a, low, high in zip(apps, both[0], both[1])]",
    "kept = [pair[X] for a, pair in zip(apps, zip(*[lows, highs]))]",
    "first, second = [(0, r) for r in lows], [(0, r) for r in highs]\n"
    "kept = [(high if X else low)[1] for a, low, high in zip(apps, first, second)]",
    "kept = [(lows, highs)[X][n] for n, a in enumerate(apps)]",
    'kept = [next(r for r in (highs if X else lows) if r["id"] == a["id"]) for a in apps]',
]

# These put both lists' records together, and let one stand in for the other.
EARLY = "[r for a, r in zip(apps, highs) if X]"
LATE = "[r for a, r in zip(apps, lows) if not X]"
JOINING = [
    f"kept = {EARLY} + {LATE}",
    f"kept = [*{EARLY}, *{LATE}]",
    f"kept = {EARLY}\nkept += {LATE}",
    "for a, r in zip(apps, highs):\n    if X: kept.append(r)\nfor a, r in zip(apps, lows):\n    if not X: kept.append(r)",
    f"kept.extend({EARLY})\nkept.extend({LATE})",
    f"kept = list(itertools.chain({EARLY}, {LATE}))",
    "kept = list(lows)\nfor n, a in enumerate(apps):\n    if X: kept[n] = highs[n]",
]

BY_ID = 'table = {r["id"]: r for r in lows}\n'
FILING = [
    BY_ID + 'for a, r in zip(apps, highs):\n    if X: table[r["id"]] = r',
    BY_ID + f'table.update({{r["id"]: r for r in {EARLY}}})',
    BY_ID + f'table = table | {{r["id"]: r for r in {EARLY}}}',
    BY_ID + f'table = {{**table, **{{r["id"]: r for r in {EARLY}}}}}',
    f'table = {{r["id"]: r for r in {EARLY}}}\nfor r in lows: table.setdefault(r["id"], r)',
]

# Each shows that its lists hold the same applicants.
MAKING_FOR_ALL = [
    *MAKING[:2],
    *MAKING[3:5],
    'apps = [a for a in apps if a["id"]]\nlows, highs = mark(0), mark(5)',
    MAKING[9],
]

# In these, nobody is in both.
MAKING_APART = [
    "lows, highs = [make(a, 0) for a in apps[:2]], [make(a, 5) for a in apps[2:]]",
    'lows = [make(a, 0) for a in apps if a["id"] < "2"]\nhighs = [make(a, 5) for a in apps if a["id"] >= "2"]',
    'lows, highs = [], []\nfor a in apps:\n    if a["id"] < "2": lows.append(make(a, 0))\n    else: highs.append(make(a, 5))',
    'home, away = [], []\nfor a in apps:\n    if a["id"] < "2": home.append(a)\n    else: away.append(a)\n'
    "lows, highs = [make(a, 0) for a in home], [make(a, 5) for a in away]",
]

SHOWING = ["print(chosen)", 'print(a["id"], chosen.get("score"))', 'kept.append(f"{chosen}")\nprint(kept.pop())']

# These pick among the applicants, once each has a record.
GATHERING = "results = kept + list(table.values())\n"
ARRANGING = [
    "shown = [r for a, r in zip(apps, results) if a['surname'] < 'M']",
    "by_name = {a['surname']: r for a, r in zip(apps, results)}\nshown = [by_name[k] for k in sorted(by_name)]",
    "shown, rest = [], []\nfor a, r in zip(apps, results): (shown if a['surname'] < 'M' else rest).append(r)",
]


def loop(*steps):
    return random.choice(MEETING) + "\n" + indent("\n".join(steps), "    ")


def way():
    ways = [loop(random.choice(PICKING), random.choice(KEEPING)), loop(random.choice(BRANCHING)), random.choice(WHOLE)]
    return random.choices(ways, weights=[4, 1, 1])[0]


def script(field, makings, *steps, result="kept, table"):
    text = "\n".join([START + random.choice(makings), random.choice(BEFORE), *steps, f"result = {result}"])
    return text.replace("X", f'(a["{field}"] < "M")')


random.seed(1)
real = [script("surname", MAKING, way()) for _ in range(700)]
blind = [script("grade", MAKING, way(), GATHERING + random.choice(ARRANGING)) for _ in range(300)]
blind += [script("surname", MAKING, loop(random.choice(PICKING), random.choice(SHOWING))) for _ in range(200)]
blind += [script("surname", MAKING_ALIKE, WHOLE[0], result='[r["score"] for r in kept]') for _ in range(20)]
real += [script("surname", [making], whole) for making in MAKING for whole in WHOLE]
real += [script("surname", [making], joining) for making in MAKING_FOR_ALL for joining in JOINING + FILING]
blind += [
    script("grade", [making], joining, GATHERING + random.choice(ARRANGING))
    for making in MAKING_FOR_ALL
    for joining in JOINING + FILING
]
blind += [script("surname", [making], joining, result="lows, highs") for making in MAKING_APART for joining in JOINING[:4]]
compare(real, blind, result="result")
