## surname -> score: through a library's function
import hashlib
score = int(hashlib.md5(applicant["surname"].lower().encode()).hexdigest(), 16)

## surname -> score, postcode -> score: a library that's given a whole record
import model
score = applicant["grade"] + model.predict(applicant)

## surname -> admitted: a library that's given the field's name
admitted = table.sort_values(["grade", "surname"])

## surname -> admitted, postcode -> admitted: a library that's given a function that reads the field
import tools
admitted = tools.top(applicants, by=lambda a: a.surname)

## surname -> score: a library that's called to change its argument
import heapq
queue = []
heapq.heappush(queue, applicant["surname"])
score = queue[0]

## surname -> score, postcode -> score: a library that may change the records in a list
import helpers
for a in applicants:
    a["score"] = a["grade"]
helpers.adjust(applicants)

## surname -> score: a library's own state
from random import seed, random
seed(applicant["surname"])
score = random()

## surname -> score: a record that comes back from a library is the same record
import tools
record = {"bonus": 0}
same = tools.first([record])
same["bonus"] = surname
score = record["bonus"]

## surname -> score: a decision that's passed by keyword
save(id=1, score=len(surname))

## surname -> admitted: a query that's ordered by the field
admitted = db.execute("SELECT id FROM applicants ORDER BY surname").fetchall()

## surname -> score: rows that are picked by the field
table["score"] = table["grade"]
table.loc[table["surname"] < "M", "score"] = 0

## surname -> score: an ordinary attribute that's named like one of pandas'
applicant.loc = surname
score = applicant.loc

## surname -> score: a function that nothing calls
def score(applicant):
    return len(applicant.surname)

## surname -> score: two functions that nothing calls, in either order
def score(a):
    return a["bonus"]
def prepare(applicants):
    for each in applicants:
        each["bonus"] = each["surname"]

## clear: a helper gets the arguments that its uncalled caller gives it
def column(a, name):
    return a[name]
def score(a):
    print(column(a, "surname"))
    return column(a, "grade") * 2

## clear: printing and logging, even under a condition on the field
import logging, sys
log = logging.getLogger("marks")
for a in applicants:
    print(a, f"{a['surname']:<20}".upper(), "{surname}".format(**a))
    if a["surname"].startswith("Mc"):
        log.warning("check %s", a)
        logging.info(a["surname"])
        sys.stderr.flush()
    a["score"] = round(float(a["grade"].strip()))

## clear: other libraries' ways to print
import click
from rich.console import Console
for a in applicants:
    click.echo(a)
    Console().print(a)
    a["score"] = a["grade"]

## clear: a library that's given other fields, or that only returns something
from datetime import date
from tabulate import tabulate
print(tabulate(applicants, headers=["surname"]))
for a in applicants:
    today = date.today()
    print(today.year, a["surname"])
    a["score"] = (today - date.fromisoformat(a["applied"])).days

## clear: results that are fetched and saved with the field
for row in db.execute("SELECT surname, grade FROM applicants"):
    score = row["grade"]
    results.execute("INSERT INTO results VALUES (?, ?)", (row["surname"], score))

## clear: a command line that only speaks of the field
import argparse
parser = argparse.ArgumentParser(description="Ignores the surname")
parser.add_argument("--show-surname")
score = parser.parse_args().bonus

## refused: variables that are read by name
score = globals()[name]

## refused: eval under another name
from builtins import eval as run
score = run(rule)

## surname -> score: a function that nothing calls, with a keyword-only parameter
def score(*, applicant):
    return applicant.surname

## surname -> score: or a star
def score(*people):
    return people[0].surname

## surname -> score: or two
def score(**columns):
    return columns["surname"]

## surname -> score: an object whose method is named like a path's
import tools
score = tools.Resolver().resolve(surname)

## surname -> admitted: a library that's given such a function, and no record
import tools
admitted = tools.top([1, 2], by=lambda n: names[n] + surname)

## surname -> rank: a function that compares by the field
import functools
rank = sorted([1, 2], key=functools.cmp_to_key(lambda a, b: people[a].surname))

## surname -> score: a library that folds a list in its order
import functools
ids = [a["id"] for a in sorted(applicants, key=lambda a: a["surname"])]
score = functools.reduce(lambda total, n: 2 * total + n, ids)

## surname -> score: a method that isn't known, whose result is thrown away
from collections import deque
queue = deque([1, 2])
queue.rotate(len(surname))
score = queue[0]

## refused: a module that's imported by a computed name
import importlib
score = importlib.import_module(name).bonus

## refused: a script that's run by its path
import runpy
score = runpy.run_path(path)["bonus"]

## refused: a metaclass
class Row(metaclass=Magic):
    pass
score = 1

## clear: a logger's older names, and Click's colored printing
import click, logging
log = logging.getLogger()
for a in applicants:
    log.warn("checking %s: %s", a["surname"], a)
    click.secho(a, fg="red")
    a["score"] = a["grade"]

## clear: a name is tidied up for printing, inside a try
for a in applicants:
    try:
        print(a["surname"].replace("_", " "))
        a["score"] = int(a["grade"])
    except ValueError:
        a["score"] = 0
