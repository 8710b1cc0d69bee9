#!/usr/bin/env python3
"""Compares the checker with what Python really does, on random scripts.

Each script is run several times with only the surnames changed. If a decision ever differs, the
checker has to report it. If the script only prints surnames, the checker has to pass it. Each seed
gives a plain script, a lottery and one of iterators. Each chain has to run from a line that reads the
surname to one that sets or changes its decision, and each of its rows has to fit its line.

Usage: against_python.py [COUNT [FIRST_SEED]], with the built checker in $PROGRAM.
"""

import contextlib
import itertools
import json
import random
import re
import sys
import tempfile
from concurrent.futures import ThreadPoolExecutor
from pathlib import Path

from checker import check_script

START = """\
import random, sys
class Box:
    def __init__(self, n): self.n = n
    def add(self, n): self.n += n
def counter():
    n = 0
    def bump(by):
        nonlocal n
        n += by
        return n
    return bump
x = y = 0
a = b = applicants[0]
people = list(applicants)
chosen, marks, table, box, bump = [], [1, 2], {0: 1, "k": 2}, Box(0), counter()
alias, tickets, lazy = marks, iter(range(10**6)), (p["bonus"] + x for p in people)
random.seed(2027)
own = random.Random(1)
numbers = (own.randrange(99) for _ in range(10**6))
admitted = []
applicants[0]["score"] = 0
"""

END = ['for a in applicants: a["score"] += {n}', "admitted = {people}", "admitted = [{who}]", "pass"]

# Each kind of hole, and what may fill it. The first two choices have no holes that lead back to it.
GRAMMAR = {
    "who": ["a", "b", "{people}[0]", "{people}[-1]", "{people}[{n} % 2]", "(a if {test} else b)",
            "max({people}, key=lambda p: {key})", "next(iter({people}))"],
    "var": ["x", "y"],
    "key": ['p["grade"]', 'p["bonus"]', '(p["grade"], {n})', '-p["score"]', "LEAK(p)", '(p["grade"], LEAK(p))'],
    "n": ["{var}", "1", "2", '{who}["grade"]', '{who}["bonus"]', '{who}["score"]', "LEAK({who})", "({n} + {n})",
          "({n} if {test} else {n})", "len(chosen)", "len(table)", "sum(alias)", "marks[0]", "marks[-1]", "box.n",
          "table.get({n}, 0)", 'table["k"]', "sum(table.values())", "bump({n})", "next(tickets)", "sum(lazy)",
          "CALL({who}, {n})", "{people}.index({who})", "sum({key} == 1 for p in {people})", "({n}, {n})[1]",
          "({n} or {n})", "max({n}, {n})", "list(table.values())[-1]", "len({{{key} for p in {people}}})"],
    "test": ["{n} > 1", "{n} % 2", "{n} == {n}", "{who} in chosen", "not chosen", "({test} and {test})",
             "{n} in table", "{n} in marks", "a is b", "any({key} == 1 for p in {people})"],
    "people": ["people", "applicants", "(chosen or people)", "sorted({people}, key=lambda p: {key})",
               "{people}[:2]", "{people}[::-1]", "([p for p in {people} if {test}] or people)",
               "({people} + chosen)", "(list(filter(lambda p: {key} != 1, {people})) or people)",
               "list({{{key}: p for p in {people}}}.values())"],
    "action": ["{var} = {n}", "{var} += {n}", '{who}["bonus"] = {n}', '{who}["score"] += {n}', 'a["score"] = {n}',
               "b = {who}", "people = {people}", "people.sort(key=lambda p: {key})", "people.reverse()",
               "chosen.append({who})", "chosen.insert({n}, {who})", "admitted.append({who})", "marks.append({n})",
               "alias[0] = {n}", "marks.sort()", "marks.remove({n})", "table[{n}] = {n}", 'table["k"] += {n}',
               "table.pop({n}, 0)", "table.setdefault({n}, {n})", "box.add({n})", "x, y = y, {n}", "{n}",
               "{who}.update(bonus={n})", "chosen.clear()", "chosen = chosen + [{who}]", "PRINT"],
}

# Here the draws are almost the only way for one statement to affect another.
LOTTERY = GRAMMAR | {
    "source": ["random", "own"],
    "draw": ["{source}.random()", "{source}.randint(1, 99)", "{source}.randrange(5 + {n})", "{source}.gauss(0, 1)",
             '{source}.choice({people})["id"]', "{source}.sample(range(99), 1 + {n})[0]", "next(numbers)",
             "{source}.choices(marks)[0]", "{source}.getrandbits(9)", "random.Random({n}).random()"],
    "key": ['p["grade"]', "LEAK(p)", "{draw}"],
    "n": ['a["grade"]', "LEAK(a)", "1", "len({people})"],
    "test": ["{n} > 1", "{n} % 2", "{draw} > 0.5", "any({draw} < p['grade'] / 3 for p in {people})"],
    "action": ["{draw}", 'a["score"] = {draw}', "_ = {draw}", "print({draw})", "{source}.seed({n})",
               "{source}.seed(7)", "own = random.Random(2)", "{source}.shuffle(list({people}))", "CALL(a, 0)",
               "[{draw} for p in {people}]", "list(map(lambda p: p.update(score={draw}), {people}))",
               "sorted({people}, key=lambda p: {draw})", "list(zip({people}, numbers))", "PRINT"],
}

LOTTERY_END = ['for a in applicants: a["score"] += {draw}', "admitted = {source}.sample(applicants, 2)", "pass"]

# Here iterators change things as they're read, and see what their readers have changed.
LAZY = GRAMMAR | {
    "people": ["people", "sorted(people, key=lambda p: LEAK(p))"],
    "n": ['a["grade"]', "box.n", "LEAK(a)", "len(chosen)", 'a["bonus"]', "bump(1)", "marks[-1]", "x"],
    "test": ["{n} < 2", "{n} % 2"],
    "effect": ["a.update(score={n})", "box.add({n})", "a.update(bonus={n})", "chosen.append(a)", "marks.append({n})",
               "admitted.append(a)"],
    "lazy": ["(a for a in {people} if {test})", "map(lambda a: ({effect}, a)[1], {people})",
             "filter(lambda a: {test}, {people})", "(({effect}, a)[1] for a in {people})",
             "(a for a in {lazy} if {test})", "map(lambda a: ({effect}, a)[1], {lazy})", "iter({lazy})"],
    "action": ["for a in {lazy}:\n    {effect}\n    {effect}", "list({lazy})", "next({lazy}, 0)", "b in {lazy}",
               "for a in {lazy}:\n    x += {n}\n    {effect}", "for a in {lazy}:\n    if {test}: break",
               "any({test} for a in {lazy})", "list(zip(range({n}), {lazy}))", "{effect}", "PRINT"],
}

KINDS = [(GRAMMAR, END), (LOTTERY, LOTTERY_END), (LAZY, END)]

# Each LEAK( in a script becomes one of these.
SURNAME = '(lambda p: len(p["surname"]))('
ID = '(lambda p: p["id"])('

PRINTS = [
    'print(a["surname"])',
    "print(a, b, people)",
    "print(f\"{b['surname'].upper():>9}\", x)",
    'print(sorted(people, key=lambda p: p["surname"]))',
    'print([p["id"] for p in people if p["surname"] < "M"])',
    'if a["surname"] < "M": print(a["score"])',
]

# The lines that set or change each decision. `admitted` may be any list of applicants, and holds them.
CHANGES = {
    "score": r'"score"\] \+?= |score=',
    "admitted": r'admitted = |(admitted|people|chosen)\.\w+\(|"(score|bonus)"\] \+?= |\.update\(',
}

# What a line has to have if it's to take a step, where \1 is the name in the row. The first match applies.
STEPS = {
    r"reads (\w+)": r'\["\1"\]',
    r"sets (\w+)": r'\b\1("\])?(, \w+)? ?\+?=|\bfor (\w+, )?\1\b',
    r"may change \w+": r"=|\.\w+\(",
    r"passes it as <items>": r"\bfor\b",
    r"passes it as (\w+)": r"(def \w+\(|lambda )[\w, ]*\b\1\b",
    r"returns it": r"return|lambda",
    r"branches on it": r"\b(if|and|or|not|filter)\b",
    r"may exit early": r"\b(break|continue|return|raise|exit|lambda)\b",
    r"loops over those items|loops in that order": r"\bfor\b|map\(|filter\(|key=",
    r"decides the order": r"sort|reverse|shuffle",
    r"numbers them in that order": r"enumerate",
    r"takes items by position": r"\[:|sample|choice",
    r"picks an item": r"max\(|next\(|choice\(",
    r"stores it|adds a key": r"\] \+?= |\{|setdefault|update|pop",
    r"adds an item|decides how many items there are|decides where an item goes": r"append|insert|\bfor\b",
    r"decides which random numbers come next|draws the next random number": r"(random|own)\.",
    # An iterator is used up, and does its work, wherever it's named.
    r"removes an item": r"remove|pop|clear|next\(|\bfor\b|lazy|numbers|tickets",
    r"(calls|may be changed by) .*|may raise an error|may be cut short by .*": r"\(|%",
}


class Writer:
    """Writes a script with few uses of the surname, so that one influence doesn't hide the others."""

    def __init__(self, seed, leaks, grammar, endings):
        """`leaks` are the reads to put in, such as SURNAME."""
        self.random = random.Random(seed)
        self.leaks, self.grammar, self.endings = leaks, grammar, endings
        self.functions = 0

    def fill(self, template, depth=0):
        holes = type("Holes", (), {"__getitem__": lambda _, kind: self.choose(kind, depth + 1)})()
        return template.format_map(holes)

    def choose(self, kind, depth):
        choices = self.grammar[kind] if self.random.random() > depth / 4 - 0.2 else self.grammar[kind][:2]
        template = self.random.choice(choices)
        if template == "PRINT":
            return self.random.choice(PRINTS)
        call = f"f{self.random.randrange(self.functions)}(" if self.functions else "(lambda p, n: n)("
        return self.fill(template, depth).replace("CALL(", call)

    def block(self, depth, exits):
        lines = [line for _ in range(self.random.randint(1, 3)) for line in self.statement(depth + 1, exits)]
        return ["    " + line for line in lines]

    def statement(self, depth, exits):
        in_loop = exits + ["break", "continue"]
        match self.random.randrange(14) if depth < 3 else None:
            case 0:
                return [self.fill("if {test}:"), *self.block(depth, exits)]
            case 1:
                return [self.fill("if {test}:"), *self.block(depth, exits), "else:", *self.block(depth, exits)]
            case 2 | 3:
                return [self.fill("for a in {people}[:4]:"), *self.block(depth, in_loop)]
            case 4:
                return [self.fill("for y, b in enumerate({people}[:4]):"), *self.block(depth, in_loop),
                        "else:", *self.block(depth, exits)]
            case 5:
                return ["try:", *self.block(depth, exits + ["raise ValueError()"]),
                        "except ValueError:", *self.block(depth, exits)]
            case 6:
                return ["try:", *self.block(depth, exits), "finally:", *self.block(depth + 1, exits)]
            case 7:
                return [self.fill("if {test}: " + self.random.choice(exits))]
        return self.choose("action", 0).split("\n")

    def script(self):
        lines = []
        for _ in range(self.random.randrange(3)):
            body = self.block(0, ["return {n}", "return {n}", "raise ValueError()"])
            lines += [f"def f{self.functions}(a, y):", "    global x, b, people, chosen", *body, "    return y"]
            self.functions += 1
        if self.random.randrange(2):
            for _ in range(self.random.randint(2, 5)):
                lines += self.statement(0, ["sys.exit()"])
        else:
            # One short loop, whose order is the only way for the surname to matter.
            lines.append("for a in sorted(people, key=lambda p: LEAK(p)):")
            lines += self.block(1, ["break", "continue", "sys.exit()"])
            lines = [line if "for a in sorted(people" in line else line.replace("LEAK(", ID) for line in lines]
        lines.append(self.fill(self.random.choice(self.endings)))

        first, *rest = "\n".join(lines).split("LEAK(")
        leaking = dict(zip(self.random.sample(range(len(rest)), min(len(self.leaks), len(rest))), self.leaks))
        reads = [leaking.get(n, ID) for n in range(len(rest))]
        return START + first + "".join(read + text for read, text in zip(reads, rest)) + "\n"


def decisions(code, surname, postcode):
    """Returns what the script decides from these columns, or None if it crashes or doesn't end."""
    applicants = [
        {"id": n, "surname": surname[n], "postcode": postcode[n], "grade": n // 2 + 1, "bonus": 0, "score": 0}
        for n in range(4)
    ]
    variables = {"applicants": list(applicants), "print": lambda *_: None}
    calls = itertools.count()

    def stop_if_endless(*_):
        if next(calls) > 5000:
            raise TimeoutError

    sys.settrace(stop_if_endless)
    try:
        exec(code, variables)
    except SystemExit:
        pass
    except Exception:
        return None
    finally:
        sys.settrace(None)
    return {"score": [a["score"] for a in applicants], "admitted": [a["id"] for a in variables["admitted"]]}


def really_influenced(script, field="surname"):
    """Returns the decisions that differ between runs in which only this field does."""
    code, chance = compile(script, "script", "exec"), random.Random(0)
    columns = dict.fromkeys(["surname", "postcode"], ["SS", "", "SSS", "S"])
    runs = [decisions(code, **columns | {field: ["S" * chance.randint(0, 3) for _ in range(4)]}) for _ in range(12)]
    runs = [run for run in runs if run is not None]
    return [name for name in ("score", "admitted") if any(run[name] != runs[0][name] for run in runs)]


def fits(action, line):
    for step, code in STEPS.items():
        if row := re.fullmatch(step, action):
            return re.search(code.replace(r"\1", row[1] if row.lastindex else ""), line) is not None
    return False


def has_stray_chain(script, report):
    """Whether a chain has a row at a line that it shouldn't, or its last row names no decision.

    Scored records with no id may be bands, so a chain may then end where some of them are picked."""
    lines = ["", *script.splitlines()]
    for field, decision, table in re.findall(r"(?:INFLUENCED|approved): (\w+) -> (\w+)\n((?:  .*\n)*)", report):
        rows = re.findall(r"\.py:(\d+) +(.*?)(?:  .*)?\n", table)
        if not all(fits(action, lines[int(number)]) for number, action in rows):
            return True
        (first, _), (last, action) = rows[0], rows[-1]
        is_pick = action == "may change score" and '"id"' not in script and "[p for p in" in lines[int(last)]
        is_ended = decision in action.split() and (is_pick or re.search(CHANGES[decision], lines[int(last)]))
        if not is_ended or field not in lines[int(first)]:
            return True
    return False


def main(count=2000, first_seed=0):
    trials = []
    for seed, kind in itertools.product(range(first_seed, first_seed + count), KINDS):
        only_prints = seed % 10 == 0
        script = Writer(seed, [] if only_prints else [SURNAME], *kind).script()
        influenced = really_influenced(script)
        if only_prints or influenced:
            trials.append((seed, script, influenced))

    with tempfile.TemporaryDirectory(dir=".") as folder, contextlib.chdir(folder), ThreadPoolExecutor(4) as pool:
        policy = {"forbidden": ["surname"], "decisions": ["score", "admitted"]}
        Path("policy.json").write_text(json.dumps(policy))
        results = list(pool.map(lambda n: check_script(n, trials[n][1]), range(len(trials))))

    wrong = 0
    for (seed, script, influenced), result in zip(trials, results):
        missed = [name for name in influenced if f"INFLUENCED: surname -> {name}" not in result.stdout]
        if missed or result.returncode != (1 if influenced else 0) or has_stray_chain(script, result.stdout):
            wrong += 1
            print(f"Seed {seed} influences {influenced}:\n{script.removeprefix(START)}\n{result.stdout}{result.stderr}")

    with_influence = sum(1 for _, _, influenced in trials if influenced)
    print(f"{wrong} wrong, of {with_influence} scripts with an influence and {len(trials) - with_influence} without")
    assert with_influence > count // 50, "too few scripts had an influence for this to show much"
    return 1 if wrong else 0


if __name__ == "__main__":
    sys.exit(main(*map(int, sys.argv[1:])))
