## postcode -> score: a script's names stand for the listed ones
import csv
f = open("applicants.csv")
reader = csv.DictReader(f, fieldnames=["id", "name", "area", "mark"])
score = [a["area"] + a.get("mark") for a in reader]

## surname -> score: in order, though they're listed names too
import csv
f = open("applicants.csv")
reader = csv.DictReader(f, ("id", "grade", "area", "mark"))
score = [a["grade"] for a in reader]

## surname -> score: a field's own name still counts
import csv
f = open("applicants.csv")
reader = csv.DictReader(f, ["surname", "a", "b", "c"])
score = [a["surname"] for a in reader]

## postcode -> score: the names are split from a text
import csv
f = open("applicants.csv")
reader = csv.DictReader(f, "id,name,area,mark".split(","))
score = [a["area"] for a in reader]

## surname -> score, postcode -> score: a name is given twice
import csv
f = open("applicants.csv")
reader = csv.DictReader(f, ["id", "x", "x", "mark"])
score = [a["x"] for a in reader]

## postcode -> score: the columns that are left over have a key
import csv
f = open("applicants.csv")
reader = csv.DictReader(f, ["id", "name"], restkey="rest")
score = [a["rest"] for a in reader]

## postcode -> score: which may be None
import csv
f = open("applicants.csv")
reader = csv.DictReader(f, ["id", "name"])
score = [a[None] for a in reader]

## surname -> score, postcode -> score: names that can't be worked out may be any column
import csv
f = open("applicants.csv")
reader = csv.DictReader(f, settings["columns"])
score = [a["grade"] for a in reader]

## surname -> score, postcode -> score: so may those that have been moved
names = ["id", "name", "area", "mark"]
names.reverse()
import csv
f = open("applicants.csv")
reader = csv.DictReader(f, names)
score = [a["mark"] for a in reader]

## surname -> score: a computed name may be a listed file
import csv, sys
score = [a["name"] for a in csv.DictReader(open(sys.argv[1]), ["id", "name", "area", "mark"])]

## surname -> score: so may standard input
import csv, sys
score = [a["name"] for a in csv.DictReader(sys.stdin, ["id", "name", "area", "mark"])]

## surname -> score: the names are set afterwards
import csv
f = open("applicants.csv")
reader = csv.DictReader(f, )
reader.fieldnames = ["id", "name", "area", "mark"]
score = [a["name"] for a in reader]

## surname -> score, postcode -> score: or changed in place
import csv
f = open("applicants.csv")
reader = csv.DictReader(f, )
reader.fieldnames[1] = "name"
score = [a["name"] for a in reader]

## clear: or only tidied
import csv
reader = csv.DictReader(open("interviews.csv"))
assert set(reader.fieldnames) > {"id"}
reader.fieldnames = [name.lower().replace(" ", "_") for name in reader.fieldnames]
score = [a["panel_mark"] for a in reader]

## postcode -> score: or are the file's own heading
import csv
f = open("applicants.csv")
heading = next(csv.reader(f))
score = [a["grade"] + a["postcode"] for a in csv.DictReader(f, heading)]

## surname -> score: a copy of a record keeps its names
import csv
f = open("applicants.csv")
reader = csv.DictReader(f, ["id", "name", "area", "mark"])
def score(name, **rest):
    return name
for a in reader:
    score(**{**a, "bonus": 1})

## clear: a list of such records only carries the fields
import csv
f = open("applicants.csv")
reader = csv.DictReader(f, ["id", "name", "area", "mark"])
apps = [dict(a) for a in reader]
for a in apps:
    a["name"] = a["name"].title()
admitted = sorted(apps, key=lambda a: a["mark"])[:9]

## postcode -> score: a named tuple names the columns
import csv
rows = list(csv.reader(open("applicants.csv")))[1:]
import collections
Row = collections.namedtuple("Row", "id name area mark")
apps = list(map(Row._make, rows))
score = [a.area + a.mark for a in apps]
admitted = apps[:9]

## surname -> rank: so does a data class
import csv
rows = list(csv.reader(open("applicants.csv")))[1:]
import dataclasses
@dataclasses.dataclass
class Row:
    id: str
    name: str
    area: str
    mark: str
apps = [Row(*row) for row in rows]
admitted = [a for a in apps if a not in apps[:9]]
rank = sorted(apps, key=lambda a: a.name)

## surname -> score: rows are written under a new heading, and read back by it
import csv
rows = list(csv.reader(open("applicants.csv")))[1:]
out = csv.writer(open("copy.csv", "w"))
out.writerow(["id", "name", "area", "mark"])
out.writerows(rows)
score = [a["name"] for a in csv.DictReader(open("copy.csv"))]

## surname -> score, postcode -> score: records are written, and read back under new names
import csv
f = open("applicants.csv")
reader = csv.DictReader(f, )
csv.DictWriter(open("copy.csv", "w"), reader.fieldnames).writerows(reader)
score = [a["name"] for a in csv.DictReader(open("copy.csv"), ["id", "name", "area", "mark"])]
