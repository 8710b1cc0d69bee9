#!/usr/bin/env python3
"""Checks that a picked record's score is judged alike, whether the record is a dict or any kind of object.

It has to be clear if the surname only finds the applicants whose scores are shown. It has to be reported if the surname
decides which score an applicant gets, and clear if the grade does. See trials.py.
"""

import re
from itertools import product

from trials import APPS, compare

CLASS = """\
class Record:
    def __init__(self, id, surname, points):
        self.id, self.surname, self.{} = id, surname, points
"""

DICT = 'def Record(id, surname, points): return {"id": id, "surname": surname, "score": points}'

# Each defines `Record(id, surname, points)`.
KINDS = [
    DICT,
    "@dataclasses.dataclass\nclass Record:\n    id: str\n    surname: str\n    score: int",
    CLASS.format("score"),
    'Record = collections.namedtuple("Record", "id surname score")',
    "import typing\nclass Record(typing.NamedTuple):\n    id: str\n    surname: str\n    score: int",
    "import types\ndef Record(id, surname, points): return types.SimpleNamespace(id=id, surname=surname, score=points)",
    CLASS.format("points") + "    @property\n    def score(self): return self.points * 2",
    CLASS.format("points") + "    @functools.cached_property\n    def score(self): return self.points * 2",
    CLASS.format("points") + "    @property\n    def score(self):\n        if self.points < 0: raise ValueError\n"
    "        score = self.points\n        return score",
]

START = """
def mark(bonus): return [Record(a["id"], a["surname"], int(a["grade"]) + bonus) for a in apps]
results = mark(0)
"""

# Other ways to come by `results`.
SCORING = [
    "",
    'results = [r if a["grade"] == "1" else p for a, p, r in zip(apps, results, mark(5))]',
    "results = results[:2] + mark(5)[2:]",
]

# Each runs SHOW for each `r` that the surname finds.
FINDING = [
    'morning = [r for r in results if r.surname < "M"]\nfor r in morning: SHOW',
    'for r in results:\n    if r.surname < "M": SHOW',
    'for r in results:\n    if r.surname < "M": continue\n    SHOW',
    'r = next((r for r in results if r.surname == "Li"), None)\nif r is not None: SHOW',
    "r = min(results, key=lambda r: r.surname)\nSHOW",
    "for r in sorted(results, key=lambda r: r.surname)[:2]: SHOW",
    "for r in itertools.islice(sorted(results, key=lambda r: r.surname), 2): SHOW",
    "for r in heapq.nsmallest(2, results, key=lambda r: r.surname): SHOW",
    'for r in filter(lambda r: r.surname < "M", results): SHOW',
    "by_name = {r.surname: r for r in results}\nfor name in sorted(by_name):\n    r = by_name[name]\n    SHOW",
    'by_name = {}\nfor r in results: by_name[r.surname] = r\nr = by_name.get("Li")\nif r: SHOW',
    "piles = collections.defaultdict(list)\nfor r in results: piles[r.surname[:1]].append(r)\n"
    "for letter in sorted(piles):\n    for r in piles[letter]: SHOW",
    'early, late = [], []\nfor r in results: (early if r.surname < "M" else late).append(r)\n'
    "for pile in (early, late):\n    for r in pile: SHOW",
    "for letter, group in itertools.groupby(sorted(results, key=lambda r: r.surname), lambda r: r.surname[:1]):\n"
    "    for r in group: SHOW",
    'def find(name):\n    for r in results:\n        if r.surname == name: return r\nr = find("Li")\nif r: SHOW',
    'def show(r): SHOW\nfor each in [r for r in results if r.surname < "M"]: show(each)',
]

SHOWING = [
    "print(r.surname, r.score)",
    'shown.append(f"{r.surname}: {r.score}")',
    "shown.append((r.surname, r.score))",
    "shown.append(r.score)",
    "table[r.id] = r.score",
]

BANDS = 'LOW, HIGH = Record("low", "", 1), Record("high", "", 6)\n'
FIRST = 'first = next(r for a, r in zip(apps, results) if X and a["id"] != "0")\n'

# Each sets `result`, by the condition X on `a`.
GIVING = [
    "final = [r if X else p for a, p, r in zip(apps, results, mark(5))]\nresult = [r.score for r in final]",
    "result = [(r if X else p).score for a, p, r in zip(apps, results, mark(5))]",
    "result = [pair[X].score for a, pair in zip(apps, zip(results, mark(5)))]",
    "final = [r for a, r in zip(apps, mark(5)) if X] + [r for a, r in zip(apps, results) if not X]\n"
    "result = sorted((r.id, r.score) for r in final)",
    "raised = mark(5)\nfor n, a in enumerate(apps):\n    if X: results[n] = raised[n]\nresult = [r.score for r in results]",
    'final = []\nfor a in apps:\n    low, high = Record(a["id"], "", 1), Record(a["id"], "", 6)\n'
    "    final.append(high if X else low)\nresult = [r.score for r in final]",
    BANDS + "result = [(HIGH if X else LOW).score for a in apps]",
    BANDS + 'result = {a["id"]: {True: HIGH}.get(X, LOW).score for a in apps}',
    BANDS + 'result = {}\nfor a in apps:\n    band = HIGH if X else None\n    if band: result[a["id"]] = band.score',
    FIRST + "final = [Record(r.id, r.surname, max(r.score, first.score)) for r in results]\nresult = [r.score for r in final]",
    FIRST + "result = {r.id: max(r.score, first.score) for r in results}",
    'result = {}\nfor a in apps: result[a["id"]] = results[X].score',
    'for a in apps: a["points"] = results[X].score\nresult = [a["points"] for a in apps]',
]


def script(kind, *steps):
    text = "\n".join(steps)
    if kind == DICT:
        text = re.sub(r"\.(id|surname|score)\b", r"['\1']", text)
    return APPS + kind + START + text


def giving(field):
    return [script(kind, way.replace("X", f'(a["{field}"] < "M")')) for kind, way in product(KINDS, GIVING)]


showing = [
    script(kind, SCORING[n % 3], "result = [r.score for r in results]\nshown, table = [], {}", finding.replace("SHOW", show))
    for n, (kind, finding, show) in enumerate(product(KINDS, FINDING, SHOWING))
]
compare(real=giving("surname"), blind=giving("grade") + showing, result="result")
