## surname -> score: the greater of two
score = max(grade, len(surname))

## surname -> score: a default that max may return
score = max(marks, default=surname)

## surname -> rank: a sum that joins lists keeps their order
groups = [[a["id"]] for a in sorted(applicants, key=lambda a: a["surname"])]
rank = sum(groups, [])

## surname -> score: where a sum starts
score = sum(marks, len(surname))

## surname -> score: the same by keyword
score = sum(marks, start=len(surname))

## surname -> score: a zip of a star
score = list(zip(*[[1, surname]]))[1]

## surname -> score: a filter with no function
score = len(list(filter(None, [surname])))

## surname -> rank: where the numbering starts
for place, a in enumerate(applicants, start=len(surname)):
    a["rank"] = place

## surname -> score: a set that's updated
seen = set()
seen.update([surname, "Smith"])
score = len(seen)

## surname -> score: or added to
seen = {"Smith"}
seen.add(surname)
score = len(seen)

## surname -> admitted: the last of a sorted list is taken
admitted = sorted(applicants, key=lambda a: a["surname"]).pop()

## surname -> score: and so is missing from the rest
applicants.sort(key=lambda a: a["surname"])
applicants.pop()
score = sum(a["grade"] for a in applicants)

## surname -> score: whether a record has the attribute
score = hasattr(applicant, "surname")

## surname -> score: the field's type
score = isinstance(surname, str)

## surname -> score: a function from math
import math
score = math.floor(len(surname))

## clear: a warning is only printed
import warnings
warnings.warn(surname)
score = grade

## surname -> admitted: the best few by the field
import heapq
admitted = heapq.nlargest(10, applicants, key=lambda a: a["surname"])

## surname -> admitted: or as many as it says
import heapq
admitted = heapq.nsmallest(len(surname), [1, 2, 3])

## surname -> score: a list that's reversed under a condition
marks = [1, 2]
if surname:
    marks.reverse()
score = marks[0]

## surname -> score: a list that's extended
marks = []
marks.extend([surname])
score = marks[0]

## surname -> score: a count of the field's value
score = ["Smith", "Jones"].count(surname)

## surname -> score: the field's lines
score = len(surname.splitlines())

## surname -> score: the field as bytes, and back
score = surname.encode().decode()

## surname -> score: a default that next may return
score = next(iter([]), surname)

## surname -> score: a change that's made in a print's arguments
marks = [1, 2]
if surname:
    print(marks.pop())
score = len(marks)
