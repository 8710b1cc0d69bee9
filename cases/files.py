## surname -> score, postcode -> score: a column that's read by position may be the field
import csv
for row in csv.reader(open("applicants.csv")):
    score = int(row[2])

## surname -> score, postcode -> score: so may a part of a line
with open("applicants.csv") as file:
    score = [int(line.split(",")[2]) for line in file]

## surname -> score, postcode -> score: or of a line of standard input
import sys
score = [line.split(",")[2] for line in sys.stdin]

## surname -> score, postcode -> score: the length of a line
score = [len(line) for line in open("applicants.csv")]

## surname -> score, postcode -> score: a hash of the whole file
from pathlib import Path
score = hash(Path("applicants.csv").read_text())

## surname -> rank, postcode -> rank: whole records are sorted
import json
rank = sorted(json.load(open("applicants.json")), key=str)

## surname -> rank: rows that are written in order, and read back
import csv
with open("list.csv", "w") as out:
    writer = csv.DictWriter(out, ["id"])
    for a in sorted(applicants, key=lambda a: a["surname"]):
        writer.writerow({"id": a["id"]})
for place, row in enumerate(csv.DictReader(open("list.csv"))):
    row["rank"] = place

## surname -> score: a field that's dumped, and loaded again
import json, sys
for a in applicants:
    a["bonus"] = len(a["surname"])
json.dump([{"extra": a["bonus"]} for a in applicants], open(sys.argv[1], "w"))
score = json.load(open(sys.argv[1]))[0]["extra"]

## surname -> score: a text that's written, and parsed again
import json
from pathlib import Path
Path("bonus.json").write_text(json.dumps({"extra": len(surname)}))
score = json.loads(Path("bonus.json").read_text())["extra"]

## surname -> score: a sheet that's kept in memory
import io
sheet = io.StringIO()
sheet.write(surname)
score = len(sheet.getvalue())

## clear: columns that are read by name, and a report in another file
import csv, json
with open("applicants.csv", newline="") as file:
    applicants = list(csv.DictReader(file))
with open("report.csv", "w") as out:
    writer = csv.DictWriter(out, fieldnames=["surname", "grade"])
    writer.writeheader()
    writer.writerows(sorted(applicants, key=lambda a: a["surname"]))
    json.dump(applicants, out)
    for a in applicants:
        print(a["surname"], file=out)
        out.write(a["surname"] + "\n")
        a["score"] = int(a["grade"])

## clear: a record on each line, and settings from another file
import json
weights = json.load(open("weights.json"))
for line in open("applicants.jsonl"):
    if line.strip():
        a = json.loads(line)
        print(a["surname"])
        score = a["grade"] * weights[a["course"]]

## clear: the same file is loaded twice, and one copy is sorted for printing
import json
def load():
    with open("applicants.json") as file:
        return json.load(file)
listing = load()
listing.sort(key=lambda a: a["surname"])
print(listing)
rank = sorted(load(), key=lambda a: a["grade"])

## clear: a reader's and a path's own attributes aren't fields
import csv, sys
from pathlib import Path
path = Path(sys.argv[1])
file = path.open()
file.readline()
reader = csv.DictReader(file)
print(path.stem, reader.fieldnames)
score = [int(row["grade"]) for row in reader]

## surname -> score: folders are ignored
import json
open("old/marks.json", "w").write(surname)
score = json.load(open("new\\marks.json"))["bonus"]

## surname -> score: a name that's made of two texts is computed
import json
open("door" + ".txt", "w").write(surname)
score = json.load(open("marks.json"))["bonus"]

## surname -> score: so is one that fills a part of a template
import json, os
open(os.path.join(folder, "%s.json") % "marks", "w").write(surname)
score = json.load(open("marks.json"))["bonus"]

## surname -> score: a path that may have either of two names
import json
for name in ("door.txt", "marks.json"):
    open(f"{folder}/{name}", "w").write(surname)
score = json.load(open("marks.json"))["bonus"]

## surname -> score, postcode -> score: a line that's made into a path is still read
score = [line + "/marks.csv" for line in open("applicants.csv")]

## clear: a name that's written out in a template, or fills its last hole
import json
DOOR = "{folder}/{name}"
open(DOOR.format(folder=folder, name="door.txt"), "w").write(surname)
score = json.load(open("{0}/marks.json".format(folder)))["bonus"]

## clear: letters that nothing reads afterwards
import csv, sys
for a in csv.DictReader(open(sys.argv[1])):
    with open(f"letters/{a['surname']}.txt", "w") as letter:
        letter.write(f"Dear {a['surname']}")
    a["score"] = int(a["grade"])

## surname -> score: a file that's opened before the write, and read after it
import json
source = open("bonus.json")
json.dump({"extra": len(surname)}, open("./bonus.json", "w"))
score = json.load(source)["extra"]

## surname -> rank: one that's open to write and to read
import csv
file = open("list.csv", "w+")
csv.DictWriter(file, ["id"]).writerows(sorted(applicants, key=lambda a: a["surname"]))
file.seek(0)
rank = [a["id"] for a in csv.DictReader(file)]

## clear: the same in the order that they came
import csv
file = open("list.csv", "w+")
csv.DictWriter(file, ["id"]).writerows(applicants)
file.seek(0)
rank = [a["id"] for a in csv.DictReader(file)]

## clear: a file that's loaded before the write, and closed after it
import json, sys
source = open(sys.argv[1])
rows = json.load(source)
json.dump(sorted(rows, key=lambda a: a["surname"]), open(sys.argv[2], "w"))
source.close()
rank = sorted(rows, key=lambda a: a["grade"])

## surname -> rank: standard input may be a file that was written
import json, sys
json.dump(sorted(applicants, key=lambda a: a["surname"]), open("list.json", "w"))
rank = json.load(sys.stdin)

## surname -> rank: a file that a library opens
import json, tempfile
out = tempfile.NamedTemporaryFile("w")
json.dump(sorted(applicants, key=lambda a: a["surname"]), out)
rank = json.load(open(path))

## surname -> rank: a file that a caller has opened
import json
json.dump(sorted(applicants, key=lambda a: a["surname"]), open("list.json", "w"))
def rank(source):
    return json.load(source)

## clear: the console and a text in memory aren't files
import csv, io, json, sys
listed = sorted(applicants, key=lambda a: a["surname"])
json.dump(listed, sys.stdout)
csv.DictWriter(io.TextIOWrapper(sys.stdout.buffer), ["surname"]).writerows(listed)
print(listed, file=sys.stderr)
print(listed, file=io.StringIO())
command.stdout.write(surname)
rank = json.load(open(sys.argv[1]))

## surname -> score: a row that's written as a tuple, and read by name
import csv
csv.writer(open("list.csv", "w")).writerow((1, len(surname)))
score = [a["bonus"] for a in csv.DictReader(open("list.csv"))]

## surname -> score: a column that's read under another name
import csv
csv.DictWriter(open("list.csv", "w"), ["extra"]).writerow({"extra": len(surname)})
score = [a["bonus"] for a in csv.DictReader(open("list.csv"), ["bonus"])]

## surname -> admitted: the last write in that order is the one that's kept
import json
for a in sorted(applicants, key=lambda a: a["surname"]):
    json.dump({"id": a["id"]}, open("last.json", "w"))
admitted = json.load(open("last.json"))["id"]

## surname -> rank: a file that's emptied under a condition on the field
import csv
if surname < "M":
    open("list.csv", "w").close()
rank = [a["id"] for a in csv.DictReader(open("list.csv"))]

## surname -> admitted: pickles that are dumped in that order
import pickle
out = open("list", "wb")
for a in sorted(applicants, key=lambda a: a["surname"]):
    pickle.dump({"id": a["id"]}, out)
admitted = pickle.load(open("list", "rb"))["id"]

## surname -> score: or loaded in that order
import pickle
source = open("marks", "rb")
for a in sorted(applicants, key=lambda a: a["surname"]):
    a["score"] = pickle.load(source)["mark"]

## clear: each turn of an alphabetical loop opens a file for itself
import json
json.dump({"maths": 2}, open("weights.json", "w"))
for a in sorted(applicants, key=lambda a: a["surname"]):
    with open("weights.json") as source:
        a["score"] = json.load(source)["maths"] * a["maths"]

## clear: a command runs once, so it doesn't read the letters that it goes on to write
import click, json
@click.command()
@click.argument("path")
def mark(path):
    for a in json.load(open(path)):
        a["score"] = a["grade"]
        open(f"{a['id']}.txt", "w").write(a["surname"])
mark()

## clear: nor does a function that's run as one
import json, typer
def mark(path):
    for a in json.load(open(path)):
        a["score"] = a["grade"]
        open(f"{a['id']}.txt", "w").write(a["surname"])
typer.run(mark)

## surname -> score: but it reads what it has already written
import json, typer
app = typer.Typer()
@app.command()
def mark(path):
    open(path, "w").write(surname)
    score = json.load(open("bonus.json"))
app()

## surname -> score: and so may another command
import click, json
@click.command()
def prepare():
    open("bonus.json", "w").write(surname)
@click.command()
def mark():
    score = json.load(open("bonus.json"))

## surname -> score: any other library may call a function again
import json, schedule
def main():
    score = json.load(open("bonus.json"))
    open("bonus.json", "w").write(surname)
schedule.every().day.do(main)

## clear: a main that nothing calls runs once
import json
def main(path):
    for a in json.load(open(path)):
        a["score"] = a["grade"]
        open(f"{a['id']}.txt", "w").write(a["surname"])

## surname -> score: but it sees what another function that nothing calls may write
import json
def main():
    score = json.load(open("bonus.json"))
def prepare():
    open("bonus.json", "w").write(surname)

## surname -> score: a file that's opened with options from a dict
import json
options = {"encoding": "utf-8"}
open("bonus.json", "w", **options).write(surname)
score = json.load(open("bonus.json", **options))

## surname -> score: a file that's opened in a mode that isn't known
import json
open("bonus.json", mode).write(surname)
score = json.load(open("bonus.json"))["extra"]

## surname -> score: a name that strip may change
import json
open(" bonus.json".strip(), "w").write(surname)
score = json.load(open("bonus.json"))["extra"]

## clear: one that it can't
import json
open("door.txt".strip(), "w").write(surname)
score = json.load(open("bonus.json"))["extra"]
