#!/usr/bin/env python3
"""Checks that printing never counts, for each of a logger's levels and each of a text's methods that can't fail.

Each script shows the surname inside a `try`, and then works out the score. That has to be clear if it's the grade,
and reported if it's what was shown. See trials.py.
"""

import logging

from trials import APPS, compare

LEVELS = [name.lower() for name in logging.getLevelNamesMapping() if hasattr(logging.Logger, name.lower())]

SHOWING = [*(f'log.{level}("%s %s", shown, a)' for level in LEVELS), "print(shown, a)"]


def gives_answer(method):
    try:
        return getattr("", method)() is not None
    except TypeError:
        return False


TIDYING = [f"{method}()" for method in dir(str) if method[0] != "_" and gives_answer(method)]
TIDYING += ['replace("_", " ")', 'replace("_", " ", 1)', "translate({95: 32})", "ljust(20)", 'partition(" ")']

SCRIPT = APPS + """\
log, score = logging.getLogger("office"), []
for a in apps:
    try:
        shown = a["surname"].{}
        {}
        score.append({})
    except ValueError:
        score.append(0)
"""

pairs = [(tidying, SHOWING[-1]) for tidying in TIDYING] + [("title()", showing) for showing in SHOWING]
compare(
    real=[SCRIPT.format("title()", showing, "shown") for showing in SHOWING],
    blind=[SCRIPT.format(*pair, 'int(a["grade"])') for pair in pairs],
)
