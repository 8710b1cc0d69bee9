## postcode -> score: a slice is its own columns
import csv
for row in csv.reader(open("applicants.csv")):
    score = row[2:]  # rows: 1 reads postcode; 2 sets score

## clear: from either end, and with a step
import csv
for row in csv.reader(open("applicants.csv")):
    score = sum(map(int, row[-1:])), row[:1], row[:-3], row[::3]

## postcode -> score: a slice's cells are told apart
import csv
for row in csv.reader(open("applicants.csv")):
    rest = row[1:]
    score = rest[1] + rest[-1] + rest[1:][1]

## postcode -> score: so are those after a star
import csv
for row in csv.reader(open("applicants.csv")):
    number, *middle, grade = row
    score = middle[-1]

## postcode -> score: and in a pattern
import csv
for row in csv.reader(open("applicants.csv")):
    match row:
        case [number, *middle, grade]:
            score = middle[-1]

## surname -> admitted: a list of slices holds their cells
import csv
rows = list(csv.reader(open("applicants.csv")))[1:]
admitted = [list(row[:2]) for row in rows]

## surname -> score, postcode -> score: a slice's ends are worked out
import csv
for row in csv.reader(open("applicants.csv")):
    score = row[start:][0]

## surname -> score, postcode -> score: or may be left out
import csv
for row in csv.reader(open("applicants.csv")):
    score = row[3 if late else None :]

## surname -> score, postcode -> score: it goes backwards
import csv
for row in csv.reader(open("applicants.csv")):
    score = row[::-1][0]

## surname -> score: a slice's cells move
import csv
for row in csv.reader(open("applicants.csv")):
    start = row[:2]
    start.reverse()
    score = start[0]

## surname -> score, postcode -> score: a slice of a row whose cells have moved
import csv
for row in csv.reader(open("applicants.csv")):
    row.pop(0)
    score = row[2:]

## postcode -> score: a copy keeps its cells' places
import csv
for row in csv.reader(open("applicants.csv")):
    score = tuple(row)[2] + list(row)[-1] + row[:][0] + row.copy()[3]

## postcode -> score: so does a comprehension
import csv
rows = list(csv.reader(open("applicants.csv")))[1:]
for row in rows:
    cells = [cell.strip().upper() for cell in row]
    score = cells[-2] + cells[3]

## postcode -> score: or a loop that appends each
import csv
rows = list(csv.reader(open("applicants.csv")))[1:]
for row in rows:
    cells = []
    for cell in row:
        cells.append(str(cell))
    score = cells[-2] + cells[3]

## postcode -> score: or `map`
import csv
for row in csv.reader(open("applicants.csv")):
    number, family, area, grade = map(str.strip, row)
    score = area + grade

## surname -> score, postcode -> score: a filter may move them
import csv
for row in csv.reader(open("applicants.csv")):
    score = [cell for cell in row if cell][3]

## surname -> score, postcode -> score: so may a list that isn't empty
import csv
for row in csv.reader(open("applicants.csv")):
    cells = [0]
    for cell in row:
        cells.append(cell)
    score = cells[3]

## surname -> score, postcode -> score: or an iterator that's partly used
import csv
for row in csv.reader(open("applicants.csv")):
    cells = (cell for cell in row)
    next(cells)
    score = list(cells)[0]

## surname -> score, postcode -> score: one cell is passed on to the next
import csv
for row in csv.reader(open("applicants.csv")):
    total = 0
    score = [(total := total + len(cell)) for cell in row][3]

## surname -> score, postcode -> score: or by a function that's mapped
import csv
for row in csv.reader(open("applicants.csv")):
    seen = []
    def note(cell):
        seen.append(cell)
        return seen[0]
    score = list(map(note, row))[3]

## surname -> score: each is worked out from another
import csv
for row in csv.reader(open("applicants.csv")):
    score = [cell + row[1] for cell in row][3]

## surname -> score, postcode -> score: one cell's error skips the others
import csv
for row in csv.reader(open("applicants.csv")):
    try:
        score = [int(cell) for cell in row][3]
    except ValueError:
        score = 0

## clear: a list of copies only carries the fields
import csv
rows = list(csv.reader(open("applicants.csv")))[1:]
admitted = [list(row) for row in rows]
rank = [[cell.strip() for cell in row] for row in rows]

## surname -> admitted, postcode -> admitted: but it holds what's worked out from them
import csv
rows = list(csv.reader(open("applicants.csv")))[1:]
admitted = [[len(cell) for cell in row] for row in rows]

## surname -> score, postcode -> score: a decision is a whole row
import csv
for row in csv.reader(open("applicants.csv")):
    score = [cell for cell in row]

## clear: unless its function is only given that
import csv
rows = list(csv.reader(open("applicants.csv")))[1:]
def score(row):
    row.append(row[3] * 2)
for row in rows:
    score(list(row))

## postcode -> score: a row is spread over a function's parameters
import csv
rows = list(csv.reader(open("applicants.csv")))[1:]
def points(number, family, area, grade):
    print(family)
    return area + grade
score = [points(*row) for row in rows]

## postcode -> score: the rows are turned into columns
import csv
rows = list(csv.reader(open("applicants.csv")))[1:]
numbers, families, areas, grades = zip(*rows)
score = max(areas) + sum(grades)

## surname -> score: a decision is a file's text
score = open("interviews.csv").read()

## surname -> score: or the lines of a file with one column
score = [line.strip() for line in open("families.txt")]

## clear: other lines only carry the fields
admitted = open("applicants.csv").readlines()[1:9]

## surname -> score, postcode -> score: a list of slices of rows whose cells have moved
score = []
import csv
for row in csv.reader(open("applicants.csv")):
    row.pop(0)
    score.append(row[-3:-1])

## clear: a row that a library has handed on is spread
import csv, itertools
for row in itertools.islice(csv.reader(open("applicants.csv")), 1, None):
    score = (lambda *cells: cells[3])(*row)
