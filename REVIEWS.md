# Reviews
Bugs 1, 2, 5, 6, 8, 9 and 10 below are fixed, and so is the known gap for a helper that runs SQL. The others are still there.
NOTES.md lists them under what the checker can't see, and README.md has the false alarms and the gaps in an exception.

## 2027-01-09, at 147023d
I gave the built program some 500 small scripts: plain Python, classes, iterators, SQLite, files, listed rows, data
frames (listed and not), printing, and exceptions that name a script. Most of those without pandas were also run in
Python, on ten sets of surnames, to see whether the score changed. pandas and NumPy aren't installed, so their right
answers are from their documented behavior. I didn't try spreadsheets.

I found nothing wrong with odd policies, links, pipes, odd line endings, a script that's cut short or named twice,
listed positions, or large scripts (2,000 rules, or a table of 30,000 entries, in under two seconds).

### Bugs, worst first
The policy is `{"forbidden": ["surname"], "decisions": ["score"]}`, with `age` in place of `surname` for a script that
uses `df`. Each script begins with one of these:

    import csv
    apps = list(csv.DictReader(open("applicants.csv")))

    import pandas as pd
    df = pd.read_csv("applicants.csv")

**For bugs 1 to 7, the program prints `clear` and `Passed`, and exits with 0. The right answer is INFLUENCED and 1,**
since changing only the field changes the score (NOTES.md, rule 1). For 2 to 6, I saw it change in Python.

**1. A frame's score that's looked up or changed by a method passes.** Each of these four is a script. The second and
third are reported if they're written with `inplace=True`. The third is also against rule 18.

```python
bands = pd.DataFrame({"age": [18, 19, 20], "score": [1, 2, 3]})
df = df.merge(bands, on="age")
print(df["score"])
```
```python
df["score"] = df["maths"]
df = df.eval("score = score + age")
print(df["score"])
```
```python
df["score"] = df["maths"]
df = df.mask(df["age"] > 21, 0)
df.to_csv("results.csv")
```
```python
df["score"] = df["maths"]
df["total"] = df["score"] + df["age"]
df[["id", "total"]].rename(columns={"total": "score"}).to_csv("results.csv")
```

**2. A score that SQL changes under a condition on the field passes.** SPEC.md says that such a change always counts,
and README.md that a field which a query filters by does. It also passes if the `update` is left out, and the last
query is `select score + 5 * (surname < 'M') as score from marks`.

```python
import sqlite3
db = sqlite3.connect(":memory:")
db.row_factory = sqlite3.Row
db.execute("create table marks (id, surname, score)")
for a in apps:
    a["score"] = int(a["grade"])
    db.execute("insert into marks values (:id, :surname, :score)", a)
db.execute("update marks set score = score + 5 where surname < 'M'")
print([row["score"] for row in db.execute("select score from marks")])
```

**3. A method that's picked by a computed name passes,** though it plainly adds points for the surname. So do a
property that's read that way, and a loop over `dir(self)` that calls each `rule_…` method. It's reported if the methods
are static, or are a module's functions. `getattr` isn't among what's refused.

```python
class Marker:
    def mark_law(self, a): return int(a["grade"]) + (5 if a["surname"] < "M" else 0)
    def mark_art(self, a): return int(a["grade"])
for a in apps:
    a["score"] = getattr(Marker(), "mark_" + a["course"])(a)
print([a["score"] for a in apps])
```

**4. What's left in an iterator passes, after the field has decided how far it's read.** In the first script, surnames
decide which numbers are left. In the second, they decide who gets a score at all, which is an early exit. It's the same
after `any`, `next`, `islice` or `takewhile` on `iter(apps)`.

```python
import itertools
numbers = itertools.count(1)
for a, number in zip([a for a in apps if a["surname"] < "M"], numbers):
    print(a["id"], number)
for a in apps:
    a["score"] = next(numbers)
print([a["score"] for a in apps])
```
```python
rows = csv.DictReader(open("applicants.csv"))
for a in rows:
    if a["surname"] >= "M":
        break
score = {a["id"]: int(a["grade"]) for a in rows}
print(score)
```

**5. A condition that picks between two scored records passes.** SPEC.md says that a score which is changed under a
condition on the field always counts. A record that's looked up by the field passes too, as in
`a["band"] = BANDS.get(a["surname"], {"score": 1})`, where each band is a dict with a score.

```python
results = []
for a in apps:
    plain = {"id": a["id"], "score": int(a["grade"])}
    raised = {"id": a["id"], "score": int(a["grade"]) + 5}
    results.append(raised if a["surname"] < "M" else plain)
print([r["score"] for r in results])
```

**6. A score that a data class works out again on `replace` passes.** It's reported if the same bonus is given to
`Result` directly.

```python
from dataclasses import dataclass, field, replace
@dataclass
class Result:
    grade: int
    bonus: int = 0
    score: int = field(init=False)
    def __post_init__(self): self.score = self.grade + self.bonus
results = [replace(Result(int(a["grade"])), bonus=5 * (a["surname"] < "M")) for a in apps]
print([r.score for r in results])
```

**7. A write through a view of an array passes.** `maths` is part of `marks`, so the older applicants get 5 more. It's
the same for a slice such as `marks[:5]`, and for `reshape`.

```python
marks = df[["maths", "english"]].to_numpy(copy=True)
maths = marks[:, 0]
maths[df["age"] > 21] += 5
df["score"] = marks.sum(axis=1)
```

**8. Printing the results as CSV fails the check.** This should be clear, since merely printing never counts (SPEC.md,
and rule 2). The program says INFLUENCED, by "may be changed by sys.stdout.writerows", and exits with 1. It's clear with
`writerow` in a loop, or with `sys.stderr` or a file in place of `sys.stdout`.

```python
import sys
for a in apps:
    a["score"] = int(a["grade"])
writer = csv.DictWriter(sys.stdout, ["id", "surname", "score"], extrasaction="ignore")
writer.writerows(apps)
```

### Known gaps, for the owner to decide
README.md or NOTES.md names each of these. I tried them, and each passes with 0 though the field changes the decision.
The likeliest to hurt come first.

- **A library's change, in a call whose result is used.** With the everyday helper
  `def run(sql, *values): return db.execute(sql, values).fetchall()`, points that are added for a surname by
  `run("update …")` and then selected into the score are clear. So is `history = model.fit(…)` on the field, followed by
  `model.predict(…)`.
- **A helper in the approved script.** With an exception for access.py, another script's `field(a, "surname")` or
  `top(apps, itemgetter("surname"))` is approved if access.py defines `field` or `top`, though only that other script
  names the field.
- **Tidying in the approved script** (the open question in NOTES.md). Another script's `row[1]` or `a.values()` on the
  tidied rows is approved. So is its `sum(axis=1)` on a frame that access.py has tidied by `.apply(pd.to_numeric)`.
  NOTES.md allows that, but README.md says that a use of a tidied frame is always its own script's.
- **A module of your own that isn't named** on the command line is taken for a library, with no warning. So
  `rules.bonus(a["id"])` is clear, whatever rules.py looks up.
- **Wrong or other names for columns:** a list in `inputs` with two columns swapped, or an unlisted file that's read with
  `fieldnames=["id", "name"]` or `df.columns = […]`.
- **Order that passes unseen:** a time stamp that's taken in surname order and then breaks ties, draws that
  `DataFrame({"id": ids, "score": draws})` pairs with sorted ids, a sorted list that's piped to the next script, and
  plain numbers that a decision's function adds to a list in surname order.
- **Less likely:** a second access.py in another folder, an uncaught `KeyError` on a surname that stops the marking, two
  records that share an `id`, `os.getenv`, a thread that's started later, and a method that a library's base class calls.

## 2027-01-09, again, at 7424b17
The code is as it was above, so those eight bugs are still open. I looked where that review didn't, with some 390 small
scripts: workbooks, the text of queries, records that pass through `itertools`, packages, folders, files that one
script writes and reads back, and random draws. Each was run in Python on five sets of surnames, and checked both with
its file listed and not. openpyxl isn't installed, so workbooks ran on a stand-in that follows its documented behavior.
I didn't try xlrd or online sheets.

I found nothing wrong with random draws, or with a listed workbook's positions, addresses and moved columns. I also gave
it 700 files from Python's own library, and none crashed it. Four made it give up, the slowest
(xml/etree/ElementPath.py) after 65 to 75 seconds.

### Bugs, worst first
The policy is `{"forbidden": ["surname"], "decisions": ["score"]}`. The columns are `id`, `surname`, `grade` and
`course`: in applicants.csv, in applicants.xlsx, and in the table `a` of applicants.db. A script that uses `apps` begins
with this:

    import csv
    apps = list(csv.DictReader(open("applicants.csv")))

**For bugs 9 to 18, the program prints `clear` and `Passed`, and exits with 0. The right answer is INFLUENCED and 1,**
since I saw the score change in Python when only the surnames did (NOTES.md, rule 1). Listing the file makes no
difference, unless that's said.

**9. Points that are added inside `itertools.groupby` pass.** SPEC.md says that a change under a condition on the field
always counts. It's the same with a data class, and with `combinations`, `pairwise`, `product`, `zip_longest` or `tee`.
It's reported with `chain`, or if the records are `csv.DictReader`'s own.

```python
import itertools
people = [{"surname": a["surname"], "course": a["course"], "points": int(a["grade"])} for a in apps]
for course, group in itertools.groupby(people, key=lambda p: p["course"]):
    for p in group:
        if p["surname"] < "M":
            p["points"] += 5
score = [p["points"] for p in people]
```

**10. A surname that `SELECT *` fetches passes, if the query isn't written in the plainest way.** README.md says that a
position may then be any field, and that a query may be put together from pieces. It's reported with plain
`"select * from a"`. It passes with the comment below, or with any of these as the query:
- `"select * " + "from a"`
- `"select distinct * from a"`, which NOTES.md says counts at once
- `"with good as (select * from a where grade >= 50) select * from good"`

```python
import sqlite3
query = """-- this year's applicants
           select * from a"""
for number, name, grade, course in sqlite3.connect("applicants.db").execute(query):
    score = grade + (5 if name < "M" else 0)
```

The plain query passes too, if a row factory reads the position:

```python
import sqlite3
db = sqlite3.connect("applicants.db")
db.row_factory = lambda cursor, row: {"points": row[2] + 5 * (row[1] < "M")}
score = [a["points"] for a in db.execute("select * from a")]
```

**11. What's written to a sheet passes when it's read back.** The first script is reported if the workbook is listed, or
if it writes by `sheet.cell(n, 3, value)`. A `delete_rows` under that condition passes too, if the rows are then read
through `book["UG"]`. The second uses a new workbook, which can't be listed.

```python
import openpyxl
sheet = openpyxl.load_workbook("applicants.xlsx").active
def read():
    rows = sheet.iter_rows(values_only=True)
    heading = next(rows)
    return [dict(zip(heading, row)) for row in rows]
for n, a in enumerate(read(), 2):
    if a["surname"] < "M":
        sheet.cell(n, 3).value = a["grade"] + 5
score = [a["grade"] for a in read()]
```
```python
import openpyxl
sheet = openpyxl.Workbook().active
for n, a in enumerate(apps, 1):
    sheet.cell(n, 1).value = int(a["grade"]) + 5 * (a["surname"] < "M")
score = [row[0] for row in sheet.values]
```

**12. A column that's saved under another heading passes** (rule 7). In the first script, the bonus is saved under a
title for people to read. In the second, it's saved by `json.dump`'s `default`.

```python
with open("points.csv", "w") as file:
    writer = csv.DictWriter(file, ["id", "bonus"])
    writer.writerow({"id": "Number", "bonus": "Extra points"})
    for a in apps:
        writer.writerow({"id": a["id"], "bonus": 5 * (a["surname"] < "M")})
score = [int(row["Extra points"]) for row in csv.DictReader(open("points.csv"))]
```
```python
import json
class Applicant:
    def __init__(self, row): self.row = row
    def to_json(self): return {"bonus": 5 * (self.row["surname"] < "M")}
with open("points.json", "w") as file:
    json.dump([Applicant(a) for a in apps], file, default=Applicant.to_json)
score = [row["bonus"] for row in json.load(open("points.json"))]
```

**13. An unlisted sheet's rows pass once they're paired, even if the surname decides what's paired.** In the first
script, the surname is dropped from the heading alone, so `grade` is the surname itself. No position is worked out, so
it isn't the gap that NOTES.md names. In the second, a blank surname ends the list, which is an early exit. A blank one
also goes unseen if it shifts the row, as in `zip(heading, [c for c in row if c])`, or breaks out of the loop that pairs
the cells. All are reported if the workbook is listed.

```python
import openpyxl
rows = openpyxl.load_workbook("applicants.xlsx").active.iter_rows(values_only=True)
heading = [name for name in next(rows) if name != "surname"]
score = [dict(zip(heading, row))["grade"] for row in rows]
```
```python
import itertools, openpyxl
rows = openpyxl.load_workbook("applicants.xlsx").active.iter_rows(values_only=True)
heading = next(rows)
score = [dict(zip(heading, row))["grade"] for row in itertools.takewhile(all, rows)]
```

**14. A rule that a package registers in its `__init__.py` passes,** if the four files are named in this order. It's
reported if mark.py is named last, though README.md asks for no order among modules.

```python
# mark.py
from office.registry import RULES
score = [int(a["grade"]) + sum(rule(a) for rule in RULES) for a in apps]
# office/__init__.py
from . import extra
# office/registry.py
RULES = []
# office/extra.py
from .registry import RULES
RULES.append(lambda a: 5 * (a["surname"] < "M"))
```

A named module's table of bonuses, which it works out from the surnames, also passes if the module comes from
`from office import *` with `__all__ = ["rules"]`, or from `import uni.office.ug.rules.bonus`. One level less is reported.

**15. A bonus that's given to another script on its command line passes,** with both scripts named, in either order.
NOTES.md only leaves out what goes through a pipe, the console or a database server.

```python
# run.py
import subprocess, sys
for a in apps:
    subprocess.run([sys.executable, "mark.py", a["grade"], str(5 * (a["surname"] < "M"))])
# mark.py
import sys
score = int(sys.argv[1]) + int(sys.argv[2])
```

**16. A folder that's made or removed for a surname passes.** It's reported with `touch` in place of `mkdir`. It also
passes if `shutil.rmtree` removes an applicant's folder, and the score goes by whether a file in it is still there
(rule 7).

```python
from pathlib import Path
for a in apps:
    if a["surname"] < "M":
        Path("priority", a["id"]).mkdir(parents=True)
score = [int(a["grade"]) + 5 * Path("priority", a["id"]).exists() for a in apps]
```

**17. A change to an SQLite file that's only committed for some surnames passes** (rule 7).

```python
import sqlite3
for a in apps:
    db = sqlite3.connect("applicants.db")
    db.execute("update a set grade = grade + 5 where id = ?", (int(a["id"]),))
    if a["surname"] < "M":
        db.commit()
    db.close()
score = [row[0] for row in sqlite3.connect("applicants.db").execute("select grade from a")]
```

**18. A cached value passes, if the surname decides when it's first worked out.** So does a function with
`functools.cache`.

```python
import functools
class Result:
    def __init__(self, grade): self.grade = grade
    @functools.cached_property
    def total(self): return self.grade * 2
score = []
for a in apps:
    result = Result(int(a["grade"]))
    if a["surname"] < "M":
        print(result.total)
    result.grade += 5
    score.append(result.total)
```

**19. Printing the surnames fails the check, if the same cursor then fetches the grades.** This should be clear, since
merely printing never counts (SPEC.md, and rule 2). The program says INFLUENCED, by "may read any field" on the last
line, and exits with 1. It's clear if each query has its own cursor, or if the printing comes last.

```python
import sqlite3
cursor = sqlite3.connect("applicants.db").cursor()
cursor.execute("select surname from a order by surname")
print(cursor.fetchall())
cursor.execute("select grade from a")
score = [row[0] for row in cursor.fetchall()]
```

### Known gaps, for the owner to decide
README.md or NOTES.md names each of these, and the review above didn't try them.

- **An unlisted sheet's cell under the wrong heading,** as in `a[heading[i]] = row[i + 1]`, passes though the score is
  the surname itself. So does a cell that a library picks from the whole sheet, as in `operator.getitem(sheet, "B2")`.
  Listing the workbook catches both.
- **An applicant's row that's taken for the heading** passes, listed or not.
- **A sum of fractions in surname order** passes, since `sum` is taken not to depend on the order. Its rounding can
  differ, which could break a tie.
- **A false alarm that many will meet:** with `heading = [c.value for c in sheet[1]]`, an everyday way to get the heading
  in openpyxl, a fair script that pairs its rows and reads `grade` by name fails, unless the workbook is listed.
