#!/usr/bin/env python3
"""Checks that looking for a record is reported if the surname can change the answer, and not otherwise.

Each script makes records of a random class, which hold the surname under a random name and may have an id.
Or else its records are input, from a file or a caller. It looks for them among others, by a random kind of
search, set or key. It's run in Python with different surnames.
- If who's in the list or their order ever differs, the list has to be reported.
- It has to be clear if the class doesn't compare the surname, if records with an id are only looked for
  among themselves, or if the answer is only printed.

Usage: searches.py [COUNT [FIRST_SEED]], with the built checker in $PROGRAM.
"""

import contextlib
import json
import random
import re
import sys
import tempfile
from pathlib import Path
from types import ModuleType, SimpleNamespace

from checker import check_lists

START = """\
import collections, copy, csv, dataclasses, functools, json, pickle, typing
from dataclasses import dataclass, field
"""

# KEY is the id, or else the town. NAME holds the surname.
FIELDS = "    KEY: int\n    NAME: int\n"

DICTS = ["R = dict", "from types import SimpleNamespace as R"]

COMPARING = [
    'R = collections.namedtuple("R", "KEY NAME")',
    'class R(collections.namedtuple("R", ["KEY", "NAME"])):\n    __slots__ = ()',
    'R = typing.NamedTuple("R", [("KEY", int), ("NAME", int)])',
    "class R(typing.NamedTuple):\n" + FIELDS,
    "class R(typing.TypedDict):\n" + FIELDS,
    'def R(KEY, NAME): return {"KEY": KEY, "NAME": NAME}',
    *DICTS,
    "@dataclass\nclass R:\n" + FIELDS,
    "@dataclasses.dataclass(frozen=True)\nclass R:\n" + FIELDS,
    "@dataclass(unsafe_hash=True, eq=True)\nclass R:\n" + FIELDS,
    "value = dataclass(frozen=True, order=True)\n@value\nclass R:\n" + FIELDS,
    "class R:\n" + FIELDS + "R = dataclass(R, frozen=True)",
    "@dataclass(frozen=True)\nclass Base:\n" + FIELDS + "class R(Base):\n    pass",
    "@dataclass\nclass Base:\n" + FIELDS + "@dataclass(eq=False)\nclass R(Base):\n    pass",
    "@dataclass(frozen=True)\nclass Base:\n    KEY: int\n@dataclass(frozen=True)\nclass R(Base):\n    NAME: int",
    "@dataclass(frozen=True)\nclass R:\n    KEY: int\n    NAME: int = field(hash=False, repr=False)",
    "@dataclass\nclass R:\n" + FIELDS + "    def __init__(self, KEY, NAME): self.KEY, self.NAME = KEY, NAME",
]

# In these, the arguments don't line up with the annotations.
COMPARING += [
    *(
        f"@dataclass(frozen=True)\nclass R:\n    KEY: int\n    note: int = field({option}, compare=False, default=0)\n"
        "    NAME: int = 0"
        for option in ["init=False", "kw_only=True"]
    ),
    *(
        f"{base}\n@dataclass(frozen=True)\nclass R(Base):\n" + FIELDS
        for base in [
            "class Base:\n    note: int\n    tag: int",
            "@dataclass(frozen=True, kw_only=True)\nclass Base:\n    note: int = field(compare=False, default=0)",
            "@dataclass(frozen=True)\nclass Base:\n    _: dataclasses.KW_ONLY\n    note: int = 0",
        ]
    ),
    "@dataclass(unsafe_hash=True)\nclass R:\n    KEY: int\n    NAME: dataclasses.InitVar[int]\n    kept: int = 0\n"
    "    def __post_init__(self, given): self.kept = given",
]

IGNORING = [
    "class R:\n" + FIELDS + "    def __init__(self, KEY, NAME): self.KEY, self.NAME = KEY, NAME",
    "@dataclass(eq=False)\nclass R:\n" + FIELDS,
    "@dataclass(frozen=True)\nclass R:\n    KEY: int\n    NAME: dataclasses.InitVar[int]",
    "@dataclass(frozen=True)\nclass R:\n    KEY: int\n    NAME: int = field(compare=False)",
    "@dataclass\nclass R:\n" + FIELDS + "    def __eq__(self, other): return self.KEY == other.KEY",
    "@dataclass(frozen=True)\nclass Base:\n    KEY: int\n"
    "@dataclass(frozen=True, eq=False)\nclass R(Base):\n    NAME: int",
]

# A set or a dict tells these apart by the surname, though they don't compare it.
HASHING = [
    "@dataclass(frozen=True)\nclass R:\n    KEY: int\n    NAME: int = field(compare=False, hash=True)",
    "@dataclass(frozen=True)\nclass R:\n" + FIELDS + "    def __eq__(self, other): return self.KEY == other.KEY",
]

MAKING = [
    'return [R(KEY=r["KEY"], NAME=r["surname"]) for r in rows]',
    'return [R(r["KEY"], r["surname"]) for r in rows]',
    'made = (R(*(r["KEY"], r["surname"])) for r in rows)\n    return list(made)',
    'return list(map(lambda r: R(**{"KEY": r["KEY"], "NAME": r["surname"]}), rows))',
]

OWN = ["others = apps[:2]", "others = sorted(apps, key=lambda a: -a.KEY)[:2]", "others = copy.copy(apps)[1:]"]

STRANGERS = [
    "others = [R(KEY=0, NAME=11), R(KEY=1, NAME=11)]",
    "others = [(0, 11), (1, 11)]",
    'others = make([{"KEY": 0, "surname": 11}])',
    "others = apps[:1] + [R(KEY=1, NAME=11)]",
    "others = [dataclasses.replace(a, NAME=11) for a in apps]",
    "others = [a._replace(NAME=11) for a in apps]",
    "apps = [dataclasses.replace(a, KEY=0) for a in apps]\nothers = apps[:2]",
    "others = given(R)",
    "for a in apps: a.KEY = 0\nothers = apps[:2]",
    'for a in apps: a["KEY"] = None\nothers = apps[:2]',
    'others = [{**a, "NAME": 11} for a in apps]',
    'apps = [dict(a, KEY=0) for a in apps]\nothers = apps[:2]',
    *(
        f"{snapshot}\nfor a in apps: a.NAME = max(a.NAME, 12)"
        for snapshot in [
            "others = copy.deepcopy(apps)",
            "others = [copy.copy(a) for a in apps]",
            # A file's row is taken for a line of text unless some field of it is read by name.
            'with open("saved.pickle", "wb") as out: pickle.dump(apps, out)\n'
            'with open("saved.pickle", "rb") as saved: others = pickle.load(saved)\nkeys = [a.KEY for a in others]',
        ]
    ),
]

LIST_SEARCHES = [
    "found = [a not in others for a in apps]",
    "found = [a in apps for a in others]",
    "found = [others.count(a) for a in apps]",
    "found = [(apps + others).index(a) for a in others]",
    "found = [(a, 1) in [(b, 1) for b in others] for a in apps]",
    "rest = apps + others\nfor a in others: rest.remove(a)\nfound = [a.KEY for a in rest]",
    "seen, found = [], []\nfor a in others + apps:\n    found.append(a in seen)\n    seen.append(a)",
    "@dataclass\nclass Offer:\n    to: object\nfound = [Offer(a) in [Offer(b) for b in others] for a in apps]",
]

KEYED_SEARCHES = [
    "chosen = set(others)\nfound = [a in chosen for a in apps]",
    "found = [len({*apps, *others})]",
    "found = [a.KEY for a in sorted(set(apps) - set(others), key=lambda a: a.KEY)]",
    *(f"found = [len(set(apps) {operator} frozenset(others))]" for operator in "-&|^"),
    *(
        f"both = set(apps)\n{change}\nfound = [len(both)]"
        for change in ["both |= set(others)", "both -= set(others)", "both.update(others)",
                       "for a in others: both.add(a)", "for a in others: both.discard(a)"]
    ),
    *(
        f"ours = {{a: 1 for a in apps}}\ntheirs = {{a: 2 for a in others}}\n{use}"
        for use in [
            "found = [theirs.get(a, 0) for a in apps]",
            "found = [a in ours for a in others]",
            "found = [a in theirs.keys() for a in apps]",
            "found = [ours.pop(a, 0) for a in others]",
            "found = [ours.setdefault(a, 0) for a in others]",
            "for a in others: ours[a] = 3\nfound = list(ours.values())",
            "found = []\nfor a in apps:\n    try: theirs[a]\n    except KeyError: found.append(1)",
            "found = [len(ours | theirs)]",
            "found = [len({**ours, **theirs})]",
            "found = [len(ours.keys() | theirs.keys())]",
            "found = [len(ours.keys() - others)]",
            "ours.update(theirs)\nfound = [len(ours)]",
            "both = {}\nboth.update(ours)\nboth |= theirs\nfound = [len(both)]",
        ]
    ),
    "counts = collections.defaultdict(int)\nfor a in apps: counts[a] += 1\nfound = [counts[a] for a in others]",
    "found = []\n@functools.cache\ndef note(a): found.append(1)\nfor a in apps: note(a)\nfor a in others: note(a)",
]

# These look among a named tuple's own items.
INNER_SEARCHES = ["found = [11 in a for a in apps]", "found = [a.count(11) for a in apps]"]

# A set's order goes by the hashes, even of records that all differ.
SET_ORDERS = [
    "found = [a.KEY for a in set(apps)]",
    "found = [a.KEY for a in set(apps) - set(others)]",
    "found = [a.KEY for a in {a: 1 for a in apps}.keys() - others]",
    "both = set()\nfor a in apps: both.add(a)\nfound = [both.pop().KEY]",
    "both = set()\nboth |= set(apps)\nfound = [a.KEY for a in both]",
]

INPUTS = ["rows", 'list(csv.DictReader(open("rows.csv")))', 'json.load(open("rows.json"))["year"]', "objects"]

INPUT_OWN = [*OWN, "for a in copy.deepcopy(apps): a.note = a.surname\nothers = apps[:2]"]

INPUT_STRANGERS = [
    'others = list(csv.DictReader(open("listed.csv")))',
    'others = json.load(open("listed.json"))["year"]',
    *(
        f"apps = [{blanked} for a in apps]\nothers = apps[:2]"
        for blanked in ['{**a, "id": None}', "dict(a, id=0)", 'a | {"id": ""}']
    ),
    'for a in apps: del a["id"]\nothers = apps[:2]',
    *(
        f"for a in apps: a.note = False\nothers = {snapshot}\nfor a in apps: a.note = int(a.surname) > 11"
        for snapshot in ["copy.deepcopy(apps)", 'copy.deepcopy({"all": apps})["all"]', "[copy.copy(a) for a in apps]"]
    ),
]


class Trial:
    def __init__(self, seed):
        self.seed, chance = seed, random.Random(seed)
        form = chance.choice(2 * COMPARING + IGNORING + HASHING)
        others = chance.choice(chance.choice([OWN, STRANGERS, STRANGERS]))
        orders = [] if form in IGNORING else SET_ORDERS
        search = chance.choice(2 * LIST_SEARCHES + KEYED_SEARCHES + INNER_SEARCHES + orders)
        key, name = chance.choice(["id", "id", "town"]), chance.choice(["surname", "family"])
        is_printed = chance.random() < 0.1
        making = chance.choice(MAKING)

        # What a library makes or is given isn't followed, so it may depend on every field.
        is_followed = "NamedTuple(" not in form and "given" not in others
        is_ignored = form in IGNORING or (form in HASHING and search in LIST_SEARCHES)
        is_by_equality = search not in SET_ORDERS + INNER_SEARCHES
        is_copy = form in DICTS and "**" in making
        is_told_by_id = form in COMPARING and key == "id" and others in OWN and is_by_equality and not is_copy
        self.is_blind = is_printed or (is_followed and (is_ignored or is_told_by_id))

        ending = "print(found)\nadmitted = [r['KEY'] for r in rows]" if is_printed else "admitted = found"
        lines = [form, f"def make(rows):\n    {making}", "apps = make(rows)", others, search, ending]
        self.script = START + "\n".join(lines).replace("KEY", key).replace("NAME", name)

    def admitted(self, surnames):
        """Returns the list, or None if the records don't allow what the script does."""
        rows = save_rows("rows", surnames)
        objects = [SimpleNamespace(**row) for row in rows]

        # Pickle looks for a class in its module.
        sys.modules["script"] = module = ModuleType("script")
        vars(module).update(rows=rows, objects=objects, given=lambda R: [R(0, 11)], print=lambda _: None)
        with contextlib.suppress(TypeError, AttributeError, ValueError):
            exec(self.script, vars(module))
            return tuple(module.admitted)

    def outcomes(self):
        # The surnames are numbers, since a text's hash differs from one run to the next.
        columns = [[11, 12, 13, 14], [11, 11, 11, 11], [14, 11, 14, 11], [12, 13, 11, 13]]
        return {self.admitted(surnames) for surnames in columns} - {None}

    def is_right(self, result):
        return result.returncode == int(not self.is_blind)


class InputTrial(Trial):
    def __init__(self, seed):
        self.seed, chance = seed, random.Random(seed)
        source, others = chance.choice(INPUTS), chance.choice(INPUT_OWN + INPUT_STRANGERS)
        self.is_blind = others in INPUT_OWN
        lines = [f"apps = {source}", others, "towns = [a.town for a in apps + others]", chance.choice(LIST_SEARCHES)]
        body = "\n".join([*lines, "admitted = found"]).replace("KEY", "town")
        self.script = START + (body if source == "objects" else re.sub(r"\ba\.(\w+)", r'a["\1"]', body))


def save_rows(name, surnames):
    rows = [{"id": n, "town": n % 2, "surname": each} for n, each in enumerate(surnames)]
    Path(f"{name}.json").write_text(json.dumps({"year": rows}))
    lines = ["{id},{town},{surname}\n".format(**row) for row in rows]
    Path(f"{name}.csv").write_text("id,town,surname\n" + "".join(lines))
    return rows


def main(count=2000, first_seed=0):
    trials = [(Trial if seed % 8 else InputTrial)(seed) for seed in range(first_seed, first_seed + count)]
    policy = {"forbidden": ["surname"], "decisions": ["admitted"]}
    with tempfile.TemporaryDirectory(dir=".") as folder, contextlib.chdir(folder):
        save_rows("listed", [11, 11])
        sizes = {trial: len(trial.outcomes()) for trial in trials}
        real = [trial for trial in trials if sizes[trial] > 1]
        assert len(real) > count // 10, "too few lists had an influence for this to show much"
        blind = [trial for trial in trials if trial.is_blind and sizes[trial] == 1]
        return check_lists(real, blind, policy, Trial.is_right, START)


sys.exit(main(*map(int, sys.argv[1:])))
