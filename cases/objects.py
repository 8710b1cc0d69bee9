## surname -> score, surname -> rank: a key and an attribute are both the field
score = applicant["surname"]
rank = applicant.surname

## surname -> score: a key in capitals
score = row["Surname"]

## surname -> score: a key that's held in a constant
COLUMN = "surname"
score = row[COLUMN]

## surname -> score: through another name for the same record
record = {"bonus": 0}
same = record
if surname:
    same["bonus"] = 5
score = record["bonus"]

## surname -> score: the field picks which entry is read
points = {"A": 1, "B": 2}
score = points[surname[0]]

## surname -> score: the field picks which record is changed
first, second = {"score": 0}, {"score": 0}
chosen = first if surname else second
chosen["score"] = 5

## surname -> score: a key that isn't known may be the decision
record = {"score": 0}
record[column] = surname

## surname -> score: a key that isn't known may be the field
record = {"surname": cell, "grade": 1}
score = record[column]

## surname -> score: a value that's used as a whole
score = f"{[grade, {'name': surname}]}"

## surname -> admitted: a decision that holds what the field decided
admitted = [{"id": 1, "offer": "yes" if surname else "no"}]

## surname -> score: a write on one turn is read on the next
record = {"bonus": 0}
while more:
    score = record["bonus"]
    record["bonus"] = surname

## surname -> score: a record's copy
record = {"bonus": surname}
score = {**record, "late": 0}["bonus"]

## surname -> admitted: the length of a slice
admitted = [1, 2, 3][:surname]

## surname -> score: a slice that's replaced
marks = [1, 2]
marks[:] = [surname]
first, *rest = marks
score = rest[0]

## clear: another key of the same record
record = {"surname": cell, "label": surname, "grade": 1}
score = record["grade"]

## clear: another position of the same tuple
name, mark = pair = (surname, grade)
score = mark + pair[1]

## clear: a decision that lists records which carry the field
admitted = [{"surname": surname, "grade": 1}]

## clear: a write that comes after the read
record = {"bonus": 0}
score = record["bonus"]
record["bonus"] = surname

## surname -> score: the field decides how much of a list is replaced
marks = [1, 2, 3]
marks[:len(surname)] = []
score = len(marks)

## surname -> score: a star in a list
score = [1, *[surname]][1]

## surname -> score: a star in a tuple
score = (1, *[surname])[1]
