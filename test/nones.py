#!/usr/bin/env python3
"""Checks that None is followed where it means something: as a dict's key, and in place of a function.

The score has to be reported if it goes by the surname, and clear if it goes by the grade. See trials.py.
"""

from itertools import product

from trials import APPS, compare

# Each leaves `it` None, though some might have made it the function `last`.
NONES = [
    "it = None",
    "it = last if not apps else None",
    "it = None\nif not apps: it = last",
    "it = {'last': last}.get(str(len(apps)))",
    "it = {'last': last, 'none': None}['no' + 'ne']",
    "def pick(given=None): return given\nit = pick(*[last for a in apps if not apps])",
    "def pick():\n    if not apps: return last\nit = pick()",
]

USES = [
    "score = [pair[1] for pair in sorted(pairs, key=it)]",
    "pairs.sort(key=it)\nscore = pairs[0][1]",
    "score = max(pairs, key=it)[1]",
    "score = heapq.nlargest(1, pairs, key=it)[0][1]",
    "score = len(list(filter(it, [first < 'M' for first, _ in pairs])))",
    "table = {it: pairs[0][0]}\nscore = table[it]",
    "table = {}\ntable.setdefault(it, []).append(pairs[0][0])\nscore = table.get(it)",
]


def start(field):
    return f'{APPS}pairs = [(a["{field}"], a["id"]) for a in apps]\ndef last(pair): return 1\n'


def scripts(field):
    return [f"{start(field)}{none}\n{use}" for none, use in product(NONES, USES)]


# These are sure to have a function.
KEYED = [f"{start('surname')}it = {key}\n{use}" for key in ["last", "None or last"] for use in USES[:5]]

compare(real=scripts("surname"), blind=scripts("grade") + KEYED)
