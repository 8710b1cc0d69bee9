# Reviews

## 2027-01-09, at 147023d
I gave the built program some 500 small scripts: plain Python, classes, iterators, SQLite, files, listed rows, data
frames (listed and not), printing, and exceptions that name a script. Most of those without pandas were also run in
Python, on ten sets of surnames, to see whether the score changed. pandas and NumPy aren't installed, so their right
answers are from their documented behavior. I didn't try spreadsheets.

I found nothing wrong with odd policies, links, pipes, odd line endings, a script that's cut short or named twice,
listed positions, or large scripts (2,000 rules, or a table of 30,000 entries, in under two seconds).

### Bugs, worst first
The policy is `{"forbidden": ["surname"], "decisions": ["score"]}`, with `age` in place of `surname` for a script that
uses `df`. Each script begins with one of these:

    import csv
    apps = list(csv.DictReader(open("applicants.csv")))

    import pandas as pd
    df = pd.read_csv("applicants.csv")

**For bugs 1 to 7, the program prints `clear` and `Passed`, and exits with 0. The right answer is INFLUENCED and 1,**
since changing only the field changes the score (NOTES.md, rule 1). For 2 to 6, I saw it change in Python.

**1. A frame's score that's looked up or changed by a method passes.** Each of these four is a script. The second and
third are reported if they're written with `inplace=True`. The third is also against rule 18.

```python
bands = pd.DataFrame({"age": [18, 19, 20], "score": [1, 2, 3]})
df = df.merge(bands, on="age")
print(df["score"])
```
```python
df["score"] = df["maths"]
df = df.eval("score = score + age")
print(df["score"])
```
```python
df["score"] = df["maths"]
df = df.mask(df["age"] > 21, 0)
df.to_csv("results.csv")
```
```python
df["score"] = df["maths"]
df["total"] = df["score"] + df["age"]
df[["id", "total"]].rename(columns={"total": "score"}).to_csv("results.csv")
```

**2. A score that SQL changes under a condition on the field passes.** SPEC.md says that such a change always counts,
and README.md that a field which a query filters by does. It also passes if the `update` is left out, and the last
query is `select score + 5 * (surname < 'M') as score from marks`.

```python
import sqlite3
db = sqlite3.connect(":memory:")
db.row_factory = sqlite3.Row
db.execute("create table marks (id, surname, score)")
for a in apps:
    a["score"] = int(a["grade"])
    db.execute("insert into marks values (:id, :surname, :score)", a)
db.execute("update marks set score = score + 5 where surname < 'M'")
print([row["score"] for row in db.execute("select score from marks")])
```

**3. A method that's picked by a computed name passes,** though it plainly adds points for the surname. So do a
property that's read that way, and a loop over `dir(self)` that calls each `rule_…` method. It's reported if the methods
are static, or are a module's functions. `getattr` isn't among what's refused.

```python
class Marker:
    def mark_law(self, a): return int(a["grade"]) + (5 if a["surname"] < "M" else 0)
    def mark_art(self, a): return int(a["grade"])
for a in apps:
    a["score"] = getattr(Marker(), "mark_" + a["course"])(a)
print([a["score"] for a in apps])
```

**4. What's left in an iterator passes, after the field has decided how far it's read.** In the first script, surnames
decide which numbers are left. In the second, they decide who gets a score at all, which is an early exit. It's the same
after `any`, `next`, `islice` or `takewhile` on `iter(apps)`.

```python
import itertools
numbers = itertools.count(1)
for a, number in zip([a for a in apps if a["surname"] < "M"], numbers):
    print(a["id"], number)
for a in apps:
    a["score"] = next(numbers)
print([a["score"] for a in apps])
```
```python
rows = csv.DictReader(open("applicants.csv"))
for a in rows:
    if a["surname"] >= "M":
        break
score = {a["id"]: int(a["grade"]) for a in rows}
print(score)
```

**5. A condition that picks between two scored records passes.** SPEC.md says that a score which is changed under a
condition on the field always counts. A record that's looked up by the field passes too, as in
`a["band"] = BANDS.get(a["surname"], {"score": 1})`, where each band is a dict with a score.

```python
results = []
for a in apps:
    plain = {"id": a["id"], "score": int(a["grade"])}
    raised = {"id": a["id"], "score": int(a["grade"]) + 5}
    results.append(raised if a["surname"] < "M" else plain)
print([r["score"] for r in results])
```

**6. A score that a data class works out again on `replace` passes.** It's reported if the same bonus is given to
`Result` directly.

```python
from dataclasses import dataclass, field, replace
@dataclass
class Result:
    grade: int
    bonus: int = 0
    score: int = field(init=False)
    def __post_init__(self): self.score = self.grade + self.bonus
results = [replace(Result(int(a["grade"])), bonus=5 * (a["surname"] < "M")) for a in apps]
print([r.score for r in results])
```

**7. A write through a view of an array passes.** `maths` is part of `marks`, so the older applicants get 5 more. It's
the same for a slice such as `marks[:5]`, and for `reshape`.

```python
marks = df[["maths", "english"]].to_numpy(copy=True)
maths = marks[:, 0]
maths[df["age"] > 21] += 5
df["score"] = marks.sum(axis=1)
```

**8. Printing the results as CSV fails the check.** This should be clear, since merely printing never counts (SPEC.md,
and rule 2). The program says INFLUENCED, by "may be changed by sys.stdout.writerows", and exits with 1. It's clear with
`writerow` in a loop, or with `sys.stderr` or a file in place of `sys.stdout`.

```python
import sys
for a in apps:
    a["score"] = int(a["grade"])
writer = csv.DictWriter(sys.stdout, ["id", "surname", "score"], extrasaction="ignore")
writer.writerows(apps)
```

### Known gaps, for the owner to decide
README.md or NOTES.md names each of these. I tried them, and each passes with 0 though the field changes the decision.
The likeliest to hurt come first.

- **A library's change, in a call whose result is used.** With the everyday helper
  `def run(sql, *values): return db.execute(sql, values).fetchall()`, points that are added for a surname by
  `run("update …")` and then selected into the score are clear. So is `history = model.fit(…)` on the field, followed by
  `model.predict(…)`.
- **A helper in the approved script.** With an exception for access.py, another script's `field(a, "surname")` or
  `top(apps, itemgetter("surname"))` is approved if access.py defines `field` or `top`, though only that other script
  names the field.
- **Tidying in the approved script** (the open question in NOTES.md). Another script's `row[1]` or `a.values()` on the
  tidied rows is approved. So is its `sum(axis=1)` on a frame that access.py has tidied by `.apply(pd.to_numeric)`.
  NOTES.md allows that, but README.md says that a use of a tidied frame is always its own script's.
- **A module of your own that isn't named** on the command line is taken for a library, with no warning. So
  `rules.bonus(a["id"])` is clear, whatever rules.py looks up.
- **Wrong or other names for columns:** a list in `inputs` with two columns swapped, or an unlisted file that's read with
  `fieldnames=["id", "name"]` or `df.columns = […]`.
- **Order that passes unseen:** a time stamp that's taken in surname order and then breaks ties, draws that
  `DataFrame({"id": ids, "score": draws})` pairs with sorted ids, a sorted list that's piped to the next script, and
  plain numbers that a decision's function adds to a list in surname order.
- **Less likely:** a second access.py in another folder, an uncaught `KeyError` on a surname that stops the marking, two
  records that share an `id`, `os.getenv`, a thread that's started later, and a method that a library's base class calls.
