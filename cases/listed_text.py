## clear: a file with no forbidden column influences nothing
from pathlib import Path
score = int(Path("data/marks.csv").read_text()[3:]), [line.split(",")[1] for line in open("marks.csv")]
admitted = [a for a in applicants if a["id"] not in open("withdrawn.txt").read().split()]

## surname -> score: raw text is every listed column, and no other field
score = "Smith" in open("interviews.csv").read()

## surname -> score: so is a line that's cut up
score = [line.split(",")[2] for line in open("interviews.csv")]

## surname -> score: a position in a line is a letter's
score = open("interviews.csv").readlines()[1][2]

## surname -> score: even if the same lines are parsed
import csv
lines = open("interviews.csv").readlines()
print(list(csv.reader(lines)))
score = lines[1][1:2]

## surname -> score: a line's length
score = max(len(line) for line in open("interviews.csv"))

## surname -> score: a whole record
import csv
score = [(a["id"], str(a)) for a in csv.DictReader(open("interviews.csv"))]

## surname -> score: a key that can't be worked out
import csv
score = [a["id"] + a[column] for a in csv.DictReader(open("interviews.csv"))]

## postcode -> score: a field's own name counts, though it isn't listed
import csv
score = [(a.get("postcode"), str(a)) for a in csv.DictReader(open("marks.csv"))]

## surname -> score: a read of either of two files counts both
score = open("marks.csv" if late else "interviews.csv").read().count("7")

## surname -> score, postcode -> score: one of them may not be listed
score = open("marks.csv" if late else "other.csv").read().count("7")

## surname -> score, postcode -> score: a computed name may be any file
score = open(stem + ".csv").read().count("7")

## surname -> score, postcode -> score: so may a name that changes in a loop
name = "marks.csv"
while more:
    score = open(name).read().count("7")
    name = "other.csv"

## surname -> score, postcode -> score: a file's name is compared exactly
score = open("Marks.csv").read().count("7")

## clear: lines are parsed into records
import csv
text = open("applicants.csv").read()
score = [a["grade"] for a in csv.DictReader(text.splitlines())]

## clear: a library hands the records on
import csv, itertools
apps = list(itertools.islice(csv.DictReader(open("applicants.csv")), 99))
admitted = [a for a in apps if a["grade"] > "5"]
rank = [a for a in apps if a not in admitted]

## surname -> score: they're still the file's
import csv, itertools
score = [str(row) for row in itertools.islice(csv.reader(open("interviews.csv")), 1, None)]

## surname -> score: a library that's given the rows may read any column
import csv, numpy
score = numpy.array(list(csv.reader(open("interviews.csv")))).T[0]

## postcode -> score: what a script writes to a listed file reaches a later read
with open("withdrawn.txt", "a") as f:
    f.write(a["postcode"])
score = "B8" in open("withdrawn.txt").read()

## postcode -> score: even in a record, and through a file that's already open
import csv
f = open("marks.csv")
csv.DictWriter(open("marks.csv", "a"), ["id", "mark"]).writerow({"id": 1, "mark": postcode})
score = sum(needle in line for line in f)

## surname -> score, postcode -> score: so do the records of a file that isn't listed
import json
json.dump(json.load(open("other.json")), open("withdrawn.txt", "w"))
score = needle in open("withdrawn.txt").read()

## clear: what's written to it may be fair
import csv
with open("withdrawn.txt", "a") as f:
    csv.writer(f).writerows([a["id"]] for a in csv.DictReader(open("applicants.csv")))
score = open("withdrawn.txt").read().split()

## surname -> score: a line is added to before it's parsed
import csv
score = [row[1] for row in csv.reader("x," + line for line in open("interviews.csv"))]

## surname -> score: a line that's one cell may be blank
score = sum(1 for line in open("families.txt") if line.strip())
