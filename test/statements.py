#!/usr/bin/env python3
"""Checks a score that SQL sets, names or looks up, whatever the statement and however it's run.

Each goes by the column X. That has to be reported if it's the surname, and clear if it's the grade. So does any
statement that only stores the surname, or picks and orders the rows to print. See trials.py.
"""

from itertools import product

from trials import APPS, compare

START = APPS + """\
db = sqlite3.connect(":memory:")
db.row_factory = sqlite3.Row
RUNNER
run("create table marks (id, surname, grade, bonus default 0, score)")
run("create table if not exists bands (surname, grade, score)")
run("insert into bands values ('Adams', '1', 9), ('Li', '0', 8)")
for a in apps:
    a["score"] = int(a["grade"])
    run("insert into marks values (:id, :surname, :grade, 0, :score)", a)
"""

RUNNERS = [
    "def run(sql, values=()): return db.execute(sql, values).fetchall()",
    "def run(sql, values=()):\n    cursor = db.cursor()\n    cursor.execute(sql, values)\n    return list(cursor)",
    "",  # each is run directly
]

CHANGES = [
    "run(\"update marks set score = score + 5 where X < 'M'\")",
    'run("-- points\\nUPDATE main.marks SET bonus = 1, SCORE = length(X)")',
    "run('update marks set (bonus, \"score\") = (1, length(X))')",
    "run(\"update marks set score = 5 where id in (select id from marks where X < 'M')\")",
    'run("update marks set score = (select score from bands where bands.X = marks.X)")',
    "run(\"with early as (select id from marks where X < 'M') update marks set score = 5 where id in early\")",
    "run(\"update marks set bonus = 5 where X < 'M'\")\nrun('update marks set score = score + bonus')",
    "run('update marks set score = 5' + ' where ' + \"X < 'M'\")",
    "column = 'score'\nrun(f\"update marks set {column} = 5 where X < 'M'\")",
    "for a in apps: run(f\"update marks set score = {len(a['X'])} where id = '{a['id']}'\")",
    "for a in apps: run('update marks set bonus = ?, score = ? where id = ?', (a['surname'], len(a['X']), a['id']))",
    "for a in apps: run('update marks set bonus = ?, score = ? where id = ?', [a['surname'], len(a['X']), a['id']])",
    "for a in apps: run('update marks set score = :new where id = :id', {**a, 'new': len(a['X'])})",
    "for a in apps:\n    if a['X'] < 'M': run('update marks set score = 5 where id = ?', (a['id'],))",
    "db.executemany('update marks set score = 5 where id = ?', [(a['id'],) for a in apps if a['X'] < 'M'])",
    "db.executescript(\"begin; update marks set bonus = surname; update marks set score = 5 where X < 'M'; commit\")",
    "for a in apps: run('insert into marks (surname, score) values (?, ?)', (a['surname'], len(a['X'])))",
    "db.executemany('replace into marks values (?, ?, 0, 0, ?)', [(9, a['surname'], len(a['X'])) for a in apps])",
    "run('insert into marks (surname, score) select surname, length(X) from marks')",
    "run('create unique index ids on marks (id)')\nfor a in apps:\n"
    "    run('insert into marks (id) values (?) on conflict (id) do update set score = length(X)', (a['id'],))",
    "run('create table early (id)')\nfor a in apps:\n    if a['X'] < 'M': run('insert into early values (?)', [a['id']])\n"
    "run('update marks set score = 5 where id in (select id from early)')",
    "run(\"create trigger more after update of bonus on marks when new.X < 'M' begin \"\n"
    "    'update marks set grade = grade; update marks set score = 5 where id = new.id; end')\n"
    "run('update marks set bonus = 1')",
]

QUERIES = [
    "select surname, score + 5 * (X < 'M') as score from marks",
    "select upper(surname) label, length(X) score from marks",
    "select 5 as score from marks where X < 'M'",
    "select * from (select surname, length(X) as score from marks)",
    "with m as (select surname, score, length(X) as more from marks) select score + more as score from m",
    "select m.surname, b.score from marks m join bands b on b.X = m.X",
]

# What's stored under another name, and then fetched into a score.
FETCHED = [
    "score = [row[0] for row in run('select bonus from marks')]",
    "score = [row['bonus'] for row in run('select * from marks')]",
    "score = [row['id'] for row in run('select id from marks where bonus > 0')]",
]

ASIDES = [
    "print([row['score'] for row in run('select surname, score from marks order by surname')])",
    "print([row['score'] for row in run(\"select * from marks where surname < 'M'\")])",
    "print([row['score'] for row in run('select surname, round(score) as score from marks order by surname')])",
    "print(list(run(\"select surname || ': ' || score, m.score as score from marks m where surname < 'M'\")))",
    "print(list(run('select m.score, b.grade from marks m join bands b on b.surname = m.surname')))",
    "run(\"update marks set bonus = 1 where surname < 'M' and score = 1\")",
    "run(\"create view early as select id, score from marks where surname < 'M'\")\n"
    "print([row['score'] for row in run('select score from early')])",
]

ENDING = "result = [row['score'] for row in run({!r})]"
LAST = ENDING.format("select score from marks")


def script(runner, *steps):
    text = START.replace("RUNNER", runner) + "\n".join(steps)
    return text if runner else text.replace("run(", "db.execute(")


def scripts(field):
    steps = [f"{change}\n{LAST}" for change in CHANGES] + [ENDING.format(query) for query in QUERIES]
    made = [script(*each) for each in product(RUNNERS, steps)]
    bonus = "run(\"update marks set bonus = 5 where X < 'M'\")"
    made += [script(RUNNERS[0], bonus, fetching, "result = score") for fetching in FETCHED]
    return [each.replace("X", field) for each in made]


asides = [script(*each, LAST) for each in product(RUNNERS, ASIDES)]
compare(real=scripts("surname"), blind=scripts("grade") + asides, result="result")
