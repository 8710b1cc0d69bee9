#!/usr/bin/env python3
"""Checks that a query for all columns is judged as the plain one is, however it's written and its rows are made.

The score has to be reported if it's the cell that holds the surname, and clear if it's the grade, read by name. See
trials.py.
"""

from itertools import product

from trials import compare

CONNECT = 'db = sqlite3.connect("applicants.db")\ntable, star = "a", "*"\n'

QUERIES = [
    '"select * from a"',
    '"-- this year\'s applicants\\nselect * from a"',
    '"/* with distinct surnames, or one surname */ select /* all */ * -- of them\\nfrom a"',
    '"SELECT*FROM a"',
    '"select all * from a"',
    '"select distinct * from a"',
    '"select * " + "from a"',
    '"select " + "* from " + table',
    '"-- all\\n" + "select" + " a.* " + "from a"',
    'f"select {star} from {table}"',
    '"select {} from {}".format(star, table)',
    '"select %s from a" % star',
    '" ".join(["select", "*", "from", table])',
    '"with good as (select * from a where grade >= 0) select * from good"',
    '"with recursive one(n) as (select 1), good as (select * from a) select good.* from good, one"',
    '"with good as (select * from a" + ") select * from good"',
]

RUNS = [
    "rows = db.execute(query)",
    "rows = db.execute(query).fetchall()",
    "cursor = db.cursor()\ncursor.execute(query)\nrows = [cursor.fetchone()]\ncursor.close()",
]

# How the rows are made, and what's read from each.
BY_POSITION = [
    ("None", "row[1]"),
    ('lambda cursor, row: {"points": row[2] + 5 * (row[1] < "M")}', 'row["points"]'),
    ("lambda cursor, row: row[1]", "row"),
    ('lambda cursor, row: collections.namedtuple("Row", "id name grade")(*row)', "row.name"),
    ('lambda cursor, row: dict(zip(["id", "name", "grade"], row))', 'row["name"]'),
]

BY_NAME = [
    ("sqlite3.Row", 'row["X"]'),
    ("lambda cursor, row: {column[0]: row[i] for i, column in enumerate(cursor.description)}", 'row["X"]'),
    ("lambda cursor, row: dict(zip([column[0] for column in cursor.description], row))", 'row["X"]'),
    ('lambda cursor, row: collections.namedtuple("Row", [each[0] for each in cursor.description])(*row)', "row.X"),
]


def scripts(queries, readings, field):
    return [
        f"{CONNECT}query = {query}\ndb.row_factory = {factory}\n{run}\nscore = [{read.replace('X', field)} for row in rows]"
        for query, run, (factory, read) in product(queries, RUNS, readings)
    ]


# A query that names its columns keeps their positions apart.
NAMED = [
    '"-- all\\nselect id, surname, grade from a"',
    '"with good as (select * from a) select id, surname, grade from good"',
]
FACTORY = [('lambda cursor, row: {"grade": row[2], "name": row[1]}', 'row["X"]')]

compare(
    real=scripts(QUERIES, BY_POSITION + BY_NAME, "surname") + scripts(NAMED, FACTORY, "name"),
    blind=scripts(QUERIES, BY_NAME, "grade") + scripts(NAMED, FACTORY + [("None", "row[2]")], "grade"),
)
