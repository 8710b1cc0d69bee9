## surname -> score: assignments, past a longer way and a use that's only printed
name = applicant["surname"]  # rows: 1 reads surname; 2 sets name
tidy = name.strip()
initial = tidy[0]
points = len(name)  # rows: 3 sets points
print(points)
score = points + ord(initial)  # rows: 4 sets score

## surname -> score: one branch among others
if grade > 70:
    bonus = 1
elif surname < "M":  # rows: 1 reads surname; 2 branches on it
    bonus = 2  # rows: 3 sets bonus
else:
    print(surname)
score = bonus  # rows: 4 sets score

## surname -> score: an early return
def mark(a):
    if a["surname"] == "Smith":  # rows: 1 reads surname; 2 branches on it
        print("skipped")
        return  # rows: 3 may exit early
    a["score"] = a["grade"]  # rows: 4 sets score
mark(applicant)

## surname -> score: into a function and out, which is also called on something else
def double(
    label,
    n,  # rows: 2 passes it as n
):
    twice = 2 * n  # rows: 3 sets twice
    return twice  # rows: 4 returns it
print(double("grade", grade))
score = double("name", surname)  # rows: 1 reads surname; 5 sets score

## surname -> score: a call under a condition
def mark(a):
    a["score"] = 1  # rows: 4 sets score
if surname:  # rows: 1 reads surname; 2 branches on it
    mark(applicant)  # rows: 3 calls mark

## surname -> score: a recursion
def walk(n):  # rows: 4 runs walk
    record["score"] = 1  # rows: 5 sets score
    if surname:  # rows: 1 reads surname; 2 branches on it
        walk(n - 1)  # rows: 3 calls walk
walk(3)

## surname -> score: an error that's passed on
def check(a):
    assert a["surname"]  # rows: 1 reads surname; 2 branches on it; 3 may exit early
def mark(a):
    check(a)  # rows: 4 may be cut short by AssertionError
    a["score"] = 1  # rows: 5 sets score
mark(applicant)

## surname -> score: an operation that may raise
def check(text):  # rows: 2 passes it as text
    int(text)  # rows: 3 may raise an error
try:
    check(surname)  # rows: 1 reads surname; 4 may be cut short by an error
    score = 1  # rows: 5 sets score
except ValueError:
    pass

## surname -> admitted: a slice of a sorted list
people = sorted(  # rows: 3 decides the order
    applicants,
    key=lambda a: a["surname"],  # rows: 1 reads surname; 2 returns it
)
best = people[:10]  # rows: 4 takes items by position
for a in best:  # rows: 5 loops over those items
    a["admitted"] = True  # rows: 6 sets admitted

## surname -> rank: places in a sorted list
applicants.sort(key=lambda a: a["surname"])  # rows: 1 reads surname; 2 returns it; 3 decides the order
pairs = enumerate(applicants)  # rows: 4 numbers them in that order
for place, a in pairs:  # rows: 5 sets place
    a["rank"] = place  # rows: 6 sets rank

## surname -> score: what one turn passes to the next
total = 0
applicants.sort(key=lambda a: a["surname"])  # rows: 1 reads surname; 2 returns it; 3 decides the order
for a in applicants:  # rows: 4 loops in that order
    score = total  # rows: 5 sets score
    total = a["grade"]

## surname -> score: an item that's added and picked
names = []
names.append(surname)  # rows: 1 reads surname; 2 adds an item
best = max(names)  # rows: 3 picks an item; 4 sets best
score = best  # rows: 5 sets score

## surname -> score: a list's length
names = []
if surname:  # rows: 1 reads surname; 2 branches on it
    names.append(1)  # rows: 3 decides how many items there are
score = len(names)  # rows: 4 sets score

## surname -> score: where an item goes
names = [1]
names.insert(len(surname), 2)  # rows: 1 reads surname; 2 decides where an item goes
score = names[0]  # rows: 3 sets score

## surname -> score: an item that's removed
names = [1]
if surname:  # rows: 1 reads surname; 2 branches on it
    names.remove(1)  # rows: 3 removes an item
score = len(names)  # rows: 4 sets score

## surname -> score: a key that's added
seen = {}
seen[surname] = 1  # rows: 1 reads surname; 2 adds a key
score = len(seen)  # rows: 3 sets score

## surname -> score: an attribute that's added, and counted under another name
if surname:  # rows: 1 reads surname; 2 branches on it
    first.bonus = 1  # rows: 3 adds a key
print(second["id"])
size = len(second)  # rows: 4 uses a whole record; 5 sets size
score = size  # rows: 6 sets score

## surname -> score: an item that's replaced
marks = [1]
marks[0] = surname  # rows: 1 reads surname; 2 stores it
score = sum(marks)  # rows: 3 sets score

## surname -> score: two libraries
import heapq, tools
queue = []
code = tools.encode(surname)  # rows: 1 reads surname; 2 calls tools.encode; 3 sets code
heapq.heappush(queue, code)  # rows: 4 calls heapq.heappush; 5 may be changed by heapq.heappush
score = queue[0]  # rows: 6 sets score

## surname -> score: a file's contents
import json
with open("bonus.json", "w") as out:
    out.write(surname)  # rows: 1 reads surname; 2 adds an item
with open("bonus.json") as source:  # rows: 3 may read it from a file
    score = json.load(source)["extra"]  # rows: 4 sets score

## surname -> score: whether a file is there
import os
if surname:  # rows: 1 reads surname; 2 branches on it
    open("flag", "w")  # rows: 3 makes, replaces or removes a file
score = os.path.exists("flag")  # rows: 4 may read it from a file; 5 calls os.path.exists; 6 sets score

## surname -> score: an earlier draw
import random
if surname:  # rows: 1 reads surname; 2 branches on it
    random.random()  # rows: 3 decides which random numbers come next
ticket = random.random()  # rows: 4 draws the next random number; 5 calls random.random; 6 sets ticket
score = ticket  # rows: 7 sets score

## surname -> score, postcode -> score: a key that isn't known
value = applicant[column]  # rows: 1 may read any field; 2 sets value
score = value + applicant["grade"]  # rows: 3 sets score

## surname -> score, postcode -> score: a whole record
text = str(applicant)  # rows: 1 uses a whole record; 2 sets text
score = applicant["grade"] + len(text)  # rows: 3 sets score

## surname -> admitted: a comprehension on several lines
admitted = [  # rows: 4 sets admitted
    a  # rows: 3 adds an item
    for a in applicants
    if a["surname"] < "M"  # rows: 1 reads surname; 2 branches on it
]

## surname -> score: a later case of a match
match applicant:
    case {"grade": 1}:
        print(applicant)
    case {"surname": "Smith"}:  # rows: 1 reads surname; 2 branches on it
        score = 1  # rows: 3 sets score

## surname -> score: a dict on several lines
offer = {
    "id": 1,
    "score":  # rows: 2 sets score
        len(surname),  # rows: 1 reads surname
}

## surname -> score: a dataclass that's made on several lines
from dataclasses import dataclass
@dataclass
class Result:
    id: int
    score: int
Result(  # rows: 2 sets score
    1,
    surname,  # rows: 1 reads surname
)

## surname -> rank: a change in place
rank = applicants
applicants.sort(key=lambda a: a["surname"])  # rows: 1 reads surname; 2 returns it; 3 decides the order; 4 may change rank

## surname -> score: attributes on several lines
score = (  # rows: 2 sets score
    applicant
    .personal
    .surname  # rows: 1 reads surname
)

## surname -> score: keys on several lines
score = data[  # rows: 2 sets score
    "personal"
][
    "surname"  # rows: 1 reads surname
]

## surname -> rank: a chain of methods on several lines
rank = (  # rows: 3 sets rank
    table
    .dropna()
    .sort_values("surname")  # rows: 1 reads surname; 2 calls sort_values
    .head(10)
)

## surname -> score: a formatted string on several lines
letter = (  # rows: 2 sets letter
    f"Dear "
    f"{applicant['surname']}"  # rows: 1 reads surname
)
score = len(letter)  # rows: 3 sets score

## surname -> score: a pattern on several lines
match applicant:
    case Applicant(  # rows: 2 branches on it
        surname="Smith",  # rows: 1 reads surname
    ):
        score = 1  # rows: 3 sets score
