#!/usr/bin/env python3
"""Checks a change to the records that a library hands back in groups, pairs or the like.

Points are added by the field X. That has to be reported if it's the surname, and with itertools it has to be clear if
it's the grade. See trials.py.
"""

import sys
from itertools import product
from textwrap import indent
from types import SimpleNamespace

from trials import APPS, compare

# A library that the checker doesn't know.
sys.modules["tools"] = SimpleNamespace(
    chunked=lambda items: [items[:2], items[2:]],
    by_course=lambda items: {"law": items},
    pages=lambda items: [[(0, [item])] for item in items],
)

# How `people` is made, and how a field of `p` is written.
RECORDS = [
    ('people = [{"surname": a["surname"], "grade": a["grade"], "points": 0} for a in apps]', 'p["{}"]'),
    (
        "@dataclasses.dataclass\nclass Person:\n    surname: str\n    grade: str\n    points: int = 0\n"
        'people = [Person(a["surname"], a["grade"]) for a in apps]',
        "p.{}",
    ),
    ('people = apps\nfor a in apps: a["points"] = 0', 'p["{}"]'),
]

# Each ends inside a loop, with a record in `p`.
ITERTOOLS = [
    "for _, group in itertools.groupby(people, key=lambda p: GRADE):\n    for p in group:",
    "for _, group in itertools.groupby(people, lambda p: GRADE):\n    for p in list(group)[:1]:",
    "for group in {key: list(g) for key, g in itertools.groupby(people, lambda p: GRADE)}.values():\n    for p in group:",
    "for p, q in itertools.combinations(people, 2):",
    "for pair in itertools.combinations_with_replacement(people, r=2):\n    for p in pair:",
    "for q, p in itertools.permutations(people, 2):",
    "for q, p in itertools.pairwise(people):",
    "for year, p in itertools.product([1, 2], people):",
    "for q, p in itertools.product(people, repeat=2):",
    "for p, n in itertools.zip_longest(people, [1, 2]):",
    "for n, p in itertools.zip_longest([1, 2], [], fillvalue=people[0]):",
    "rest = iter(people)\nfor q, p in itertools.zip_longest(*[rest, rest]):",
    "first, second = itertools.tee(people)\nfor p in second:",
    "for p in itertools.chain.from_iterable([people[:2], people[2:]]):",
]

UNKNOWN = [
    "for chunk in tools.chunked(people):\n    for p in chunk:",
    'for p in tools.by_course(people)["law"]:',
    "for page in tools.pages(people):\n    for _, [p] in page:",
]

ADDING = "if X < 'M': POINTS += 5"


def script(records, loop, body, field="surname"):
    making, access = records
    depth = 2 if "\n    " in loop else 1
    text = f"{APPS}import tools\n{making}\n{loop}\n{indent(body, '    ' * depth)}\nscore = [POINTS for p in people]"
    for word, name in [("X", field), ("GRADE", "grade"), ("POINTS", "points")]:
        text = text.replace(word, access.format(name))
    return text


# The field may also decide which records are grouped or paired.
ARRANGING = [
    "for _, group in itertools.groupby(people, key=lambda p: X < 'M'):\n    for p in [next(group)]:",
    "for p, q in itertools.pairwise(sorted(people, key=lambda p: X)):",
    "for p, q in itertools.combinations([p for p in people if X < 'M'], 2):",
]

real = [script(*each, ADDING) for each in product(RECORDS, ITERTOOLS + UNKNOWN)]
real += [script(*each, "POINTS += 5") for each in product(RECORDS, ARRANGING)]
blind = [script(*each, ADDING, "grade") for each in product(RECORDS, ITERTOOLS)]
blind += [script(*each, "POINTS += 5", "grade") for each in product(RECORDS, ARRANGING)]
blind += [script(*each, "print(X, POINTS)") for each in product(RECORDS, ITERTOOLS + ARRANGING + UNKNOWN)]
compare(real, blind)
