#!/usr/bin/env python3
"""Checks that a value is followed through a class, by each way into it and each way out.

The score has to be reported if the value comes from the surname, and clear if it comes from the grade. See trials.py.
"""

from itertools import product

from trials import APPS, compare

# An instance of each of these is the value that it's made from.
VALUE_CLASSES = [
    *(f"class C(enum.{base}):\n    NO = 0\n    YES = 1" for base in ["Enum", "IntEnum", "Flag", "IntFlag"]),
    "class C(int, enum.Enum):\n    NO = 0\n    YES = 1",
    "class Base(enum.Enum): pass\nclass C(Base):\n    NO = 0\n    YES = 1",
    "class Base(enum.Enum): pass\nclass C(*[Base]):\n    NO = 0\n    YES = 1",
]

VALUE_USES = ["it is C.YES", "it == C.YES", "it.value", "{C.YES: 5}.get(it)", "it in [C.YES]"]

SUBCLASSES = ["int", "float", "str"]

# The ways that a method can name its own class, and that it can be named from outside.
INSIDE = ["C", "type(self)", "self.__class__"]
OUTSIDE = ["C", "C()", "type(C())", "C().__class__"]

# Each makes `fresh`, which calls FACTORY again whenever it's used.
FACTORIES = [
    "@dataclasses.dataclass\nclass C:\n    n: int = dataclasses.field(default_factory=FACTORY)\nfresh = lambda: C().n",
    "table = collections.defaultdict(FACTORY)\nfresh = lambda: table[len(table)]",
]

OTHERS = [
    "class C: pass\nit = C()\nit.__dict__ = {'extra': X}\nscore = it.extra",
    "class C: pass\nit = C()\nit.__dict__.update(extra=X)\nscore = it.extra",
    "class C: pass\nclass D: pass\nkind = C if X < 'M' else D\nmatch C():\n    case kind(): score = 1",
]


def scripts(field):
    bodies = [f"{form}\nit = C(int(X < 'M'))\nscore = {use}" for form, use in product(VALUE_CLASSES, VALUE_USES)]
    bodies += [f"class C({base}): pass\nscore = 1 if C((X < 'M') * {base}(1)) else 0" for base in SUBCLASSES]
    for inside, outside in product(INSIDE, OUTSIDE):
        form = f"class C:\n    n = 0\n    def keep(self, n): {inside}.n = n\n    def give(self): return {inside}.n\n"
        bodies.append(f"{form}C().keep(X)\nscore = {outside}.n")
        if outside != "C()":
            bodies.append(f"{form}{outside}.n = X\nscore = C().give()")
    for form in FACTORIES:
        bodies.append(f"latest = 0\n{form.replace('FACTORY', 'lambda: latest')}\nlatest = X\nscore = fresh()")
        for factory in ["lambda: next(numbers)", "numbers.__next__", "functools.partial(next, numbers)"]:
            turns = "for b in sorted(apps, key=lambda a: X): b['place'] = fresh()\nscore = a['place']"
            bodies.append(f"numbers = itertools.count()\n{form.replace('FACTORY', factory)}\n{turns}")
    return [f"{APPS}a = apps[0]\n" + body.replace("X", f'a["{field}"]') for body in bodies + OTHERS]


compare(real=scripts("surname"), blind=scripts("grade"))
