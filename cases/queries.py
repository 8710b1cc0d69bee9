## surname -> admitted: a query in an f-string is ordered by the field
admitted = db.execute(f"SELECT id FROM applicants ORDER BY surname LIMIT {places}").fetchall()

## postcode -> admitted: a query is built up in pieces
query = "SELECT id FROM applicants"
query += " WHERE postcode LIKE 'B%'"
admitted = db.execute(query).fetchall()

## surname -> score: a query's columns are read by position
for number, name, area in db.execute("SELECT id, surname, postcode FROM applicants"):
    print(area)
    score = len(name)

## surname -> score, postcode -> score: with a star, a position may be any field
cursor = db.cursor()
cursor.execute("SELECT * FROM applicants")
score = cursor.fetchone()[1]

## surname -> rank: a query's rows are sorted whole
rank = [row[1] for row in sorted(db.execute("SELECT surname, id FROM applicants").fetchall())]

## surname -> admitted: a query drops duplicates by the field
admitted = len(db.execute("SELECT DISTINCT grade, surname FROM applicants").fetchall())

## surname -> rank: a query is ordered by a column's number
rank = [row["id"] for row in db.execute("SELECT id, surname FROM applicants ORDER BY 2")]

## surname -> admitted: a filter names the field by keyword
from models import Applicant
admitted = Applicant.objects.filter(surname__startswith="S")

## clear: a column that's read by position is only printed
for number, name, grade in db.execute(f"SELECT id, surname, grade FROM applicants LIMIT {places}"):
    print(name)
    score = grade

## clear: a text that speaks of the field isn't given to a library
score = f"{grade} marks, whatever the surname"

## surname -> admitted, postcode -> admitted: the rows that differ in any column are counted
admitted = len(db.execute("SELECT DISTINCT * FROM applicants").fetchall())

## surname -> score, postcode -> score: a class is the row factory
class Applicant:
    def __init__(self, cursor, row):
        self.points = row[1]
db.row_factory = Applicant
score = db.execute("SELECT * FROM applicants").fetchone().points

## clear: a star in a piece that's only a condition fetches nothing
query = "SELECT id, grade FROM applicants WHERE grade" + " * 2 > 100"
score = [row[1] for row in db.execute(query)]
