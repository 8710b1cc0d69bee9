#!/usr/bin/env python3
"""Checks that a field is followed through a query, however that's put together and its rows are read.

Each query fetches or goes by one column, and the score is taken from its rows. The score has to be reported if
that's the surname, and clear if it's the grade. See trials.py.
"""

from trials import compare

CONNECT = 'db = sqlite3.connect("applicants.db")\nn = 3\n'

# How the query is made from the texts HEAD and TAIL.
BUILDS = [
    'query = "HEAD TAIL"',
    'query = f"HEAD TAIL LIMIT {n}"',
    'query = f"HEAD TAIL LIMIT {n} /* a/b */"',
    'query = "HEAD"\nquery += " TAIL"',
    'tail = "TAIL"\nquery = f"HEAD {tail:9}"',
    'query = "HEAD TAIL LIMIT %d" % n',
    'query = "HEAD {}".format("TAIL")',
    'query = " ".join(["HEAD", "TAIL"])',
    'query = """\n    HEAD TAIL\n""".strip()',
    'query = "HEAD TAIL LIMIT N".replace("LIMIT N", "LIMIT 3").upper()',
]

# The database itself goes by the column.
DECIDING = [
    ("SELECT id FROM a", "ORDER BY X"),
    ("SELECT id FROM a", "WHERE X < 'M'"),
    ("SELECT id, X FROM a", "ORDER BY 2"),
    ("SELECT count(*), X FROM a", "GROUP BY 2"),
    ("SELECT DISTINCT 1, X FROM a", "WHERE 1"),
    ("SELECT 1, X FROM a", "UNION SELECT 1, 2"),
    ("SELECT X<'M' FROM a", "WHERE 1"),
]

RUNS = [
    "rows = db.execute(query)",
    "rows = db.execute(query).fetchall()",
    "cursor = db.cursor()\ncursor.execute(query)\nrows = cursor.fetchmany(3)",
    "cursor = db.cursor()\ncursor.execute(query)\nrows = [cursor.fetchone()]",
    "def ask(sql): return list(db.cursor().execute(sql))\nrows = ask(query)",
]

# These read the second of three columns, and may print the others.
BY_POSITION = [
    "score = [row[1] for row in rows]",
    "score = []\nfor number, second, third in rows:\n    print(third)\n    score.append(second)",
]

# These may read any of the columns.
WHOLE = [
    "score = [row[-2] for row in rows]",
    "score = [row[1:] for row in rows]",
    "score = sorted(rows)",
    "score = [each in rows for each in [(0, 'Adams', 0)]]",
    "score = str(list(rows))",
    "score = [[each for each in row] for row in rows]",
]


def scripts(field, other):
    def script(build, head, tail, run, use):
        return CONNECT + "\n".join([build.replace("HEAD", head).replace("TAIL", tail), run, use]).replace("X", field)

    first = "score = [row[0] for row in rows]"
    made = [script(build, *query, RUNS[1], first) for build in BUILDS for query in DECIDING]
    for last, uses in [(other, BY_POSITION), ("id", WHOLE)]:
        query = (f"SELECT id, a.X, {last} FROM a", "WHERE 1")
        made += [script(BUILDS[0], *query, run, use) for run in RUNS for use in uses]
        made += [script(build, *query, RUNS[1], uses[0]) for build in BUILDS[1:]]
    return made


STARS = [f'{CONNECT}query = "SELECT * FROM a"\n{run}\n{use}' for run in RUNS for use in BY_POSITION]

BY_NAME = [
    f'{CONNECT}db.row_factory = sqlite3.Row\nquery = "SELECT {columns} FROM a"\n{run}\nscore = [{read} for row in rows]'
    for columns in ["*", "surname, grade"]
    for run in RUNS
    for read in ['row["grade"]', 'dict(row)["grade"]']
]

compare(real=scripts("surname", "grade") + STARS, blind=scripts("grade", "surname") + BY_NAME)
