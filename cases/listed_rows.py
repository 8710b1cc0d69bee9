## surname -> score: a cell is its own column
import csv
for row in csv.reader(open("applicants.csv")):
    score = row[1]  # rows: 1 reads surname; 2 sets score

## postcode -> score: from either end
import csv
for row in csv.reader(open("applicants.csv")):
    score = row[-2] + row[-1] + row[0]

## clear: a position may be kept in a variable, or given to a getter
import operator
GRADE, ID = -1, 0
import csv
rows = list(csv.reader(open("applicants.csv")))[1:]
score = [row[GRADE] for row in rows]
rank = sorted(rows, key=operator.itemgetter(3, ID))

## postcode -> score: a row is unpacked
import csv
for row in csv.reader(open("applicants.csv")):
    number, family, area, grade = row
    score = area + grade

## postcode -> score: or its ends are
import csv
for row in csv.reader(open("applicants.csv")):
    number, *_, area, grade = row
    score = number + area + grade

## postcode -> score: or it's matched
import csv
for row in csv.reader(open("applicants.csv")):
    match row:
        case [number, *_, area, grade]:
            score = area

## clear: there's nothing past its last column
import csv
for row in csv.reader(open("interviews.csv")):
    score = row[3], row[-4], len(row)

## surname -> score: a position that's worked out is every column, and no other field
import csv
for row in csv.reader(open("interviews.csv")):
    score = row[len(row) - 1]

## surname -> score: so is a whole row
import csv
for row in csv.reader(open("interviews.csv")):
    score = ",".join(row)

## surname -> score: or a search of it
import csv
for row in csv.reader(open("interviews.csv")):
    score = "Smith" in row

## surname -> score: or of the file for it
import csv
score = ["Smith", "7", "3"] in list(csv.reader(open("interviews.csv")))

## surname -> score: a read of either of two files counts its column in each
import csv
for name in ["applicants.csv", "interviews.csv"]:
    score = [row[0] for row in csv.reader(open(name))]

## surname -> score, postcode -> score: a computed name may be a file that isn't listed
import csv, sys
score = [row[9] for row in csv.reader(open(sys.argv[1]))]

## surname -> score: a file that a caller has opened may be a listed one
import csv
def score(file):
    return [row[1] for row in csv.reader(file)]

## surname -> score, postcode -> score: a cell is taken out
import csv
for row in csv.reader(open("applicants.csv")):
    del row[0]
    score = row[2]

## surname -> score, postcode -> score: or put in
import csv
for row in csv.reader(open("applicants.csv")):
    row.insert(0, "new")
    score = row[0]

## surname -> score, postcode -> score: or put in by a slice
import csv
for row in csv.reader(open("applicants.csv")):
    row[:0] = ["new"]
    score = row[3]

## surname -> score, postcode -> score: or put before it
import csv
for row in csv.reader(open("applicants.csv")):
    score = (["new"] + row)[3]

## surname -> score, postcode -> score: it's reversed
import csv
for row in csv.reader(open("applicants.csv")):
    row.reverse()
    score = row[3]

## surname -> score, postcode -> score: or a copy is
import csv
for row in csv.reader(open("applicants.csv")):
    score = list(reversed(row))[3]

## surname -> score, postcode -> score: or repeated
import csv
for row in csv.reader(open("applicants.csv")):
    score = (row * 2)[5]

## surname -> score, postcode -> score: a copy of a changed row is changed too
import csv
for row in csv.reader(open("applicants.csv")):
    row.pop()
    score = row.copy()[-1]

## surname -> score, postcode -> score: cells move later in a loop
import csv
rows = list(csv.reader(open("applicants.csv")))[1:]
while more:
    score = rows[0][0]
    rows[0].pop(0)

## clear: but not after the last read
import csv
rows = list(csv.reader(open("applicants.csv")))[1:]
score = rows[0][3]
rows[0].pop(0)

## clear: cells are added at the end
import csv
rows = list(csv.reader(open("applicants.csv")))[1:]
for row in rows:
    row.append(int(row[3]) * 2)
score = [row[3] + row[4] + row[-1] for row in rows]
rank = [(row + [1])[0] for row in rows]

## postcode -> score: so a position from the end may be any later column
import csv
for row in csv.reader(open("applicants.csv")):
    if late:
        row.append(0)
    score = row[-2]

## surname -> score: a cell is overwritten by another
import csv
for row in csv.reader(open("applicants.csv")):
    row[3] = row[1]
    score = row[3]

## surname -> score: and then looked for
import csv
for row in csv.reader(open("marks.csv")):
    row[1] = surname
    score = "Smith" in row

## clear: the field is tidied where it is
import csv
rows = list(csv.reader(open("applicants.csv")))[1:]
for row in rows:
    row[1] = row[1].title()
score = [row[3] for row in rows]
admitted = rows[:9]

## clear: lists of rows only carry the fields
import csv
rows = list(csv.reader(open("applicants.csv")))[1:]
admitted = [row for row in rows if row and row[3] > "5"]
rank = [row for row in rows if row not in admitted]

## surname -> rank: rows with no id are told apart by their cells
import csv
rows = list(csv.reader(open("families.txt")))
rank = [row for row in rows if row not in rows[:2]]

## surname -> admitted: the rows are sorted by the field
import csv
rows = list(csv.reader(open("applicants.csv")))[1:]
admitted = sorted(rows, key=lambda row: (row[3], row[-3]))[:9]

## surname -> rank, postcode -> rank: or by all their cells
import csv
rows = list(csv.reader(open("applicants.csv")))[1:]
rank = sorted(rows)

## surname -> admitted: a decision's function gathers ids
import csv
rows = list(csv.reader(open("applicants.csv")))[1:]
def admitted(rows, ids):
    for row in rows:
        if row[1] < "M":
            ids.append(row[0])
    return 1
admitted(rows, [])

## clear: a library skips the heading
import csv, itertools
rows = itertools.islice(csv.reader(open("applicants.csv")), 1, None)
score = [row[3] for row in itertools.takewhile(lambda row: row[0], rows)]

## surname -> score: what decides how far the file has been read still counts
import csv
f = open("marks.csv")
rows = csv.reader(f)
if surname:
    next(f)
score = [row[1] for row in rows]

## surname -> score: rows that are written to another listed file keep their columns
import csv
rows = list(csv.reader(open("applicants.csv")))[1:]
csv.writer(open("marks.csv", "w")).writerows(rows)
score = [row[1] for row in csv.reader(open("marks.csv"))]
