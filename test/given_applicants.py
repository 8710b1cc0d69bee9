#!/usr/bin/env python3
"""Checks that a decision's function covers what it does to the applicants that it's given, whatever it returns.

It's given records of some kind, in some way, and changes them or their list. Python shows what became of them,
leaving out their surnames. That has to be reported if the change goes by the surname. It has to be clear if the
change goes by the grade, while text with the surname is gathered for printing. See trials.py.
"""

from itertools import cycle, product

from trials import compare

ROWS = 'csv.DictReader(open("applicants.csv"))'

ENTRY = "class Entry:\n    def __init__(self, row): self.id, self.KEY, self.grade = row['id'], row['surname'], row['grade']\n"

BY_KEY = {"SURNAME": "a['surname']", "GRADE": "a['grade']", "POINTS": "a['points']", "SEEN": "a['id'], a.get('points')"}
BY_NAME = {"SURNAME": "a.surname", "GRADE": "a.grade", "POINTS": "a.points", "SEEN": "a.id, getattr(a, 'points', 0)"}

# How the records are made, and how their parts are written. Those after the first five are only tried with the surname.
RECORDS = [
    (f"apps = list({ROWS})", BY_KEY),
    ('apps = json.load(open("applicants.json"))', BY_KEY),
    (f"apps = [dict(row) for row in {ROWS}]", BY_KEY),
    (f"apps = [dict(id=row['id'], surname=row['surname'], grade=row['grade']) for row in {ROWS}]", BY_KEY),
    (ENTRY.replace("KEY", "surname") + f"apps = [Entry(row) for row in {ROWS}]", BY_NAME),
    (ENTRY.replace("KEY", "name") + f"apps = list(map(Entry, {ROWS}))", BY_NAME | {"SURNAME": "a.name"}),
    (
        f"NAMES = [row['surname'] for row in {ROWS}]\napps = [dict(n=n) for n in range(4)]",
        {"SURNAME": "NAMES[a['n']]", "POINTS": "a['points']", "SEEN": "a['n'], a.get('points')"},
    ),
    (
        f"NAMES = [row['surname'] for row in {ROWS}]\napps = [[n, 0] for n in range(4)]",
        {"SURNAME": "NAMES[a[0]]", "POINTS": "a[1]", "SEEN": "*a,"},
    ),
    (
        f"apps = [[int(row['id']), row['surname'].strip(), row['grade'], 0] for row in {ROWS}]",
        {"SURNAME": "a[1]", "GRADE": "a[2]", "POINTS": "a[3]", "SEEN": "a[0], a[3]"},
    ),
]

CHANGES = [
    "for a in LIST: POINTS = X",
    "for a in LIST:\n    if str(X) < 'M': POINTS = 5",
    "for place, a in enumerate(sorted(LIST, key=lambda a: X)): POINTS = place",
    "for a in itertools.islice(LIST, 9): POINTS = X",
    "for _, group in itertools.groupby(LIST, key=id):\n    for a in group: POINTS = X",
    "def mark(a): POINTS = X\nlist(map(mark, LIST))",
    "a = max(LIST, key=lambda a: X)\nPOINTS = 5",
    "a = functools.reduce(lambda b, a: a if str(X) < 'M' else b, LIST)\nPOINTS = 5",
    "LIST.sort(key=lambda a: X)",
    "LIST[:] = [a for a in LIST if str(X) < 'M']",
    "a = LIST[0]\nif str(X) < 'M': LIST.reverse()",
    "a = LIST[0]\nif str(X) < 'M': del LIST[-1]",
    "a = LIST[0]\nif str(X) < 'M': LIST.append(a)",
    "a = LIST[0]\nif str(X) < 'M': LIST[0], LIST[1] = LIST[1], LIST[0]",
]

ROUND = "class Round:\n    def __init__(self, apps): self.apps, self.lines, self.text = apps, [], ''\n"

# The function and its call, the list as it sees that, and how it gathers a LINE.
GIVINGS = [
    ("def score(rows, lines):BODY\nscore(apps, [])", "rows", "lines.append(LINE)"),
    ("def score(*, rows, out):BODY\nscore(rows=apps, out=io.StringIO())", "rows", "out.write(LINE)"),
    ("def score(lines, rows=apps):BODY\nscore(['Ranking'])", "rows", "lines += [LINE]\nlines.sort()"),
    ("def score(*lists):BODY\nscore(apps, [])", "lists[0]", "lists[1].append(LINE)"),
    ("def score(state):BODY\nscore({'law': apps, 'log': []})", "state['law']", "state['log'].append(LINE)"),
    (ROUND + "    def score(self):BODY\nRound(apps).score()", "self.apps", "self.lines.append(LINE)"),
    (ROUND + "    def score(self):BODY\nfor each in [Round(apps)]: each.score()", "self.apps", "self.text += LINE"),
    (ROUND + "    def score(self, rows):BODY\nRound(0).score(apps)", "rows", "self.text += LINE"),
    ("class Round:\n    rows, log = apps, []\n    def score(self):BODY\nRound().score()", "self.rows", "self.log.append(LINE)"),
]

ENDINGS = ["return len(LIST)", "return True", "return 'done' if LIST else None"]


def script(records, giving, body, field):
    (making, parts), (form, name, gathering) = records, giving
    gathered = gathering.replace("LINE", 'f"{SURNAME}!"').replace("\n", "\n    ")
    lines = f"\nfor a in sorted(LIST, key=lambda a: SURNAME):\n    {gathered}\n{body}".replace("\n", "\n        ")
    text = f"{making}\n{form.replace('BODY', lines)}\nleft = [(SEEN) for a in apps]"
    for word, code in {"X": field, "LIST": name, **parts}.items():
        text = text.replace(word, code)
    return text


def scripts(field, all_records):
    """Each change meets each kind of record, and each way of giving them."""
    cases = [(each, giving, change) for (each, change), giving in zip(product(all_records, CHANGES), cycle(GIVINGS))]
    cases += [(each, *pair) for pair, each in zip(product(GIVINGS, CHANGES), cycle(all_records))]
    return [script(*case[:2], f"{case[2]}\n{ending}", field) for case, ending in zip(cases, cycle(ENDINGS))]


def is_told_apart(text):
    """Whether the checker is meant to keep its fields apart. A library is taken to read all of a record."""
    return "itertools." not in text and "functools." not in text


AROUND = f"""apps = list({ROWS})
BEFORE
def score(apps):
    CHANGE
    return len(apps)
score(apps)
left = sorted((a['id'], a.get('points'), ORDER) for place, a in enumerate(apps))
AFTER"""


def around(before="", change="for a in apps: a['points'] = a['grade']", after="", order="0"):
    return AROUND.replace("BEFORE", before).replace("CHANGE", change).replace("AFTER", after).replace("ORDER", order)


# What's done before or after the call isn't the function's work, unless it settles the ties of the function's sort.
BY_SURNAME, BY_GRADE = (f"apps.sort(key=lambda a: a['{field}'])" for field in ["surname", "grade"])
LABEL = "for a in apps: a['label'] = a['surname']"
ELSEWHERE = [around(before=BY_SURNAME), around(before=LABEL), around(after=LABEL), around(change=BY_GRADE, after=BY_SURNAME)]
TIES = around(before=BY_SURNAME, change=BY_GRADE, order="place")

blind = [text for text in scripts("GRADE", RECORDS[:5]) if is_told_apart(text)]
compare(real=scripts("SURNAME", RECORDS) + [TIES], blind=blind + ELSEWHERE, result="left")
