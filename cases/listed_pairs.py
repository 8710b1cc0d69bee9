## postcode -> score: a row is paired with the heading
import csv
heading, *rows = csv.reader(open("applicants.csv"))
for row in rows:
    a = dict(zip(heading, row))
    score = a["grade"] + a["postcode"] + a.get("interview", 0)

## postcode -> score: in a comprehension
import csv
heading, *rows = csv.reader(open("applicants.csv"))
for row in rows:
    a = {h.lower(): v.strip() for h, v in zip(heading, row) if v}
    score = a["grade"] + a["postcode"]

## postcode -> score: by an index
import csv
heading, *rows = csv.reader(open("applicants.csv"))
for row in rows:
    a = {}
    for i, h in enumerate(heading):
        if not row[i]:
            continue
        a[h] = row[i]
    score = a["grade"] + a["postcode"]

## postcode -> score: by a named tuple
import collections
import csv
heading, *rows = csv.reader(open("applicants.csv"))
for row in rows:
    a = collections.namedtuple("Row", heading)(*row)
    score = a.grade + a.postcode

## postcode -> score: the same slice of each
import csv
heading, *rows = csv.reader(open("applicants.csv"))
for row in rows:
    a = dict(zip(heading[1:], row[1:]))
    score = a["grade"] + a["postcode"]

## postcode -> score: a name is looked up in the heading
import csv
heading, *rows = csv.reader(open("applicants.csv"))
for row in rows:
    assert "grade" in heading
    at = {name: i for i, name in enumerate(heading)}
    score = row[heading.index("grade")] + row[at["postcode"]] + row[at["id"]]

## clear: or in a script's own names
import csv
heading, *rows = csv.reader(open("applicants.csv"))
for row in rows:
    score = row[["id", "name", "area", "mark"].index("mark")]

## surname -> score: a script's own names are paired with it
import csv
heading, *rows = csv.reader(open("applicants.csv"))
for row in rows:
    score = dict(zip(["id", "name", "area", "mark"], row))["name"]

## surname -> score: in the wrong order
import csv
heading, *rows = csv.reader(open("applicants.csv"))
for row in rows:
    score = dict(zip(["surname", "id", "postcode", "grade"], row))["id"]

## postcode -> score: or by an index
import csv
heading, *rows = csv.reader(open("applicants.csv"))
for row in rows:
    a = {name: row[i] for i, name in enumerate(["id", "name", "area", "mark"])}
    score = a["area"] + a["mark"]

## postcode -> score: or as attributes
class Applicant:
    def total(self):
        return self.area + self.mark
import csv
heading, *rows = csv.reader(open("applicants.csv"))
for row in rows:
    a = Applicant()
    for name, cell in zip(["id", "name", "area", "mark"], row):
        setattr(a, name, cell)
    score = a.total()

## postcode -> score: a record's keys are tidied
import csv
for row in csv.DictReader(open("applicants.csv")):
    a = {k.strip(): v.strip() for k, v in row.items()}
    score = a["grade"] + a["postcode"]

## clear: lists of paired rows only carry the fields
import csv
heading, *rows = csv.reader(open("applicants.csv"))
apps = [dict(zip(heading, row)) for row in rows]
admitted = sorted(apps, key=lambda a: a["grade"])[:9]
rank = [a for a in apps if a not in admitted]
bursary = [dict(zip(["id", "name", "area", "mark"], row)) for row in rows]

## surname -> score: a paired row is used whole
import csv
heading, *rows = csv.reader(open("interviews.csv"))
score = [str(dict(zip(heading, row))) for row in rows]

## surname -> score, postcode -> score: its keys are counted
import csv
heading, *rows = csv.reader(open("applicants.csv"))
for row in rows:
    score = len({h: v for h, v in zip(heading, row) if v})

## surname -> score, postcode -> score: the heading is a cell short
import csv
heading, *rows = csv.reader(open("applicants.csv"))
for row in rows:
    score = dict(zip(heading[1:], row))["grade"]

## surname -> score, postcode -> score: the row has been filtered
import csv
heading, *rows = csv.reader(open("applicants.csv"))
for row in rows:
    score = dict(zip(heading, filter(None, row)))["grade"]

## surname -> score, postcode -> score: the heading has been sorted
import csv
heading, *rows = csv.reader(open("applicants.csv"))
for row in rows:
    score = dict(zip(sorted(heading), row))["grade"]

## surname -> score, postcode -> score: a cell has been taken out
import csv
heading, *rows = csv.reader(open("applicants.csv"))
for row in rows:
    row.pop(0)
    score = dict(zip(heading, row))["id"]

## surname -> score, postcode -> score: the index is one too many
import csv
heading, *rows = csv.reader(open("applicants.csv"))
for row in rows:
    score = {h: row[i + 1] for i, h in enumerate(heading[:])}["id"]

## surname -> score, postcode -> score: or is another loop's
import csv
heading, *rows = csv.reader(open("applicants.csv"))
for row in rows:
    score = {heading[i]: row[j] for i in range(4) for j in range(2)}["id"]

## surname -> score, postcode -> score: each name gets the last turn's cell
import csv
heading, *rows = csv.reader(open("applicants.csv"))
for row in rows:
    a, last = {}, 0
    for h, v in zip(heading, row):
        a[h] = last
        last = v
    score = a["grade"]

## surname -> score, postcode -> score: a cell ends the pairing
import csv
heading, *rows = csv.reader(open("applicants.csv"))
for row in rows:
    a = {}
    for h, v in zip(heading, row):
        if not v:
            break
        a[h] = v
    score = a.get("grade")

## surname -> score, postcode -> score: the heading's names are changed
import csv
heading, *rows = csv.reader(open("applicants.csv"))
for row in rows:
    score = dict(zip([h[::-1] for h in heading], row))["emanrus"]

## surname -> score, postcode -> score: or replaced
import csv
heading, *rows = csv.reader(open("applicants.csv"))
for row in rows:
    score = {{"Surname": "grade"}.get(h, h): v for h, v in zip(heading, row)}["grade"]

## surname -> score, postcode -> score: the keys are cells, and not names
import csv
heading, *rows = csv.reader(open("applicants.csv"))
for row in rows:
    score = {row[i]: 1 for i in range(4)}.get("Smith")

## surname -> score, postcode -> score: a walk picks the row that's paired
import csv
heading, *rows = csv.reader(open("applicants.csv"))
for row in rows:
    if any(cell == "Smith" for cell in row):
        score = dict(zip(heading, row))["grade"]

## surname -> score: a position in a slice isn't the heading's
import csv
heading, *rows = csv.reader(open("applicants.csv"))
for row in rows:
    score = row[1:][heading.index("id")]

## surname -> score: rows of two cells make a dict
import csv
score = dict(csv.reader(open("interviews.csv")))[number]

## clear: a blank cell is filled in before it's paired
import csv
heading, *rows = csv.reader(open("applicants.csv"))
for row in rows:
    row[3] = row[3] or "0"
    score = dict(zip(heading, row))["grade"]

## surname -> score, postcode -> score: a name in the heading is replaced
import csv
heading, *rows = csv.reader(open("applicants.csv"))
heading[1] = settings["name"]
score = [dict(zip(heading, row))["name"] for row in rows]

## surname -> score, postcode -> score: a row's cells are the keys
import csv
heading, *rows = csv.reader(open("applicants.csv"))
score = ["Smith" in dict(zip(row, heading)) for row in rows]
