## surname -> admitted: a comprehension's condition
admitted = [a for a in applicants if a["surname"] < "M"]

## surname -> rank: a comprehension keeps the order
ids = [a["id"] for a in sorted(applicants, key=lambda a: a["surname"])]
rank = ids.index(7)

## surname -> score: an assignment from inside a comprehension
def total():
    bonus = 0
    [(bonus := 5) for a in applicants if a["surname"]]
    return bonus
score = total()

## surname -> score: a generator that stops early
def until_smith(people):
    for a in people:
        if a["surname"] == "Smith":
            return
        yield a
def everyone():
    yield from until_smith(applicants)
score = sum(1 for a in everyone())

## surname -> score: a generator sees what happens before it's used
bonus = 0
totals = (a["grade"] + bonus for a in applicants)
bonus = surname
score = sum(totals)

## surname -> score: so do nested built-in iterators
record = {"bonus": 0}
totals = enumerate(map(lambda r: r["bonus"], [record]))
record["bonus"] = surname
score = next(totals)[1]

## surname -> score: prizes are taken from an iterator in that order
prizes = (n for n in [3, 2, 1])
for a in sorted(applicants, key=lambda a: a["surname"]):
    a["score"] = next(prizes)

## surname -> admitted: what's left of an iterator after a break
rest = iter(applicants)
for a in rest:
    if a["surname"] == "Smith":
        break
admitted = list(rest)

## clear: a comprehension's variable is its own
mark = grade
print([mark for mark in surname])
score = mark

## clear: a filtered list that's only printed
print(*(a["surname"] for a in applicants if a["surname"] < "M"))
admitted = {a["id"] for a in applicants if a["grade"] > 70}

## clear: an iterator over an alphabetical list, whose turns keep to themselves
people = reversed(sorted(applicants, key=lambda a: a["surname"]))
for a in people:
    a["score"] = sum(a[subject] for subject in ["maths", "english"])

## clear: an iterator that's made from itself
marks = [1]
while more:
    marks = map(abs, (m for m in marks))
score = sum(marks)

## refused: a generator that's sent values
def marks():
    score = yield

## surname -> score: an iterator that calls a function
score = list(iter(lambda: applicant["surname"], ""))

## surname -> score: a map that's only read under a condition
def mark(a):
    a["score"] = 1
marking = map(mark, applicants)
if surname:
    list(marking)

## surname -> score: a generator that does the marking is left at a surname
def marking(people):
    for a in people:
        a["score"] = a["grade"]
        yield a
for a in marking(applicants):
    if a["surname"] == "Smith":
        break

## surname -> score: or is left early, in that order
def marking(people):
    for a in people:
        a["score"] = a["grade"]
        yield a
for number, a in enumerate(marking(sorted(applicants, key=lambda a: a["surname"]))):
    if a["grade"] < 40:
        break

## surname -> admitted: a search that admits each until it comes to a surname
def admit(a):
    a["admitted"] = True
    return a["surname"] < "M"
any(admit(a) for a in applicants)

## surname -> admitted: or that goes through them in that order
def admit(a):
    a["admitted"] = True
    return a["grade"] > 70
all(map(admit, sorted(applicants, key=lambda a: a["surname"])))

## surname -> score: a generator that's searched for the field
def marking(people):
    for a in people:
        a["score"] = a["grade"]
        yield a["surname"]
print("Smith" in marking(applicants))

## surname -> score: or is read as far as another list goes
def marking(people):
    for a in people:
        a["score"] = a["grade"]
        yield a
print(list(zip(surname, marking(applicants))))

## surname -> score: or as far as a fixed number, in that order
def marking(people):
    for a in people:
        a["score"] = a["grade"]
        yield a
print(list(zip(range(10), marking(sorted(applicants, key=lambda a: a["surname"])))))

## clear: one that's read to its end, and only prints some
def marking(people):
    for a in people:
        a["score"] = a["grade"]
        if a["surname"] < "M":
            yield a
for a in marking(sorted(applicants, key=lambda a: a["surname"])):
    print(a["surname"])
list(map(print, marking(applicants)))

## clear: a search in that order that changes nothing
people = sorted(applicants, key=lambda a: a["surname"])
score = any(max([a["maths"], a["english"]]) > 70 for a in reversed(people))

## surname -> admitted: a generator sees the list that its loop fills in that order
people, chosen = sorted(applicants, key=lambda a: a["surname"]), []
for a in (a for a in people if len(chosen) < 10):
    chosen.append(a)
    a["admitted"] = True

## surname -> admitted: a filter sees the places that its loop counts down
places = 10
for a in filter(lambda a: places > 0, sorted(applicants, key=lambda a: a["surname"])):
    a["admitted"] = True
    places -= 1

## surname -> admitted: or those of the course that an outer loop has got to
def with_room(people, course):
    for a in people:
        if course["places"] > 0:
            yield a
def fill(course):
    for number, a in enumerate(with_room(sorted(applicants, key=lambda a: a["surname"]), course)):
        a["admitted"] = True
        course["places"] -= 1
for course in courses:
    fill(course)

## surname -> score: a generator sees the field that the turn before left
bonus = 0
for a, extra in ((a, bonus) for a in applicants):
    a["score"] = extra
    bonus = len(a["surname"])

## clear: it only looks at the item that it's about to give
people = sorted(applicants, key=lambda a: a["surname"])
for a in (a for a in people if a["score"] > 50):
    a["score"] += 5
for a in filter(lambda a: a["score"] > 50, people):
    a["score"] += 5

## clear: it doesn't read the letters that its loop writes
import csv, sys
def rows():
    with open(sys.argv[1]) as source:
        yield from csv.DictReader(source)
for a in rows():
    a["score"] = int(a["grade"])
    open(f"{a['id']}.txt", "w").write(a["surname"])

## clear: nested iterators keep their parts apart
names = (a["surname"] for a in applicants)
for number, (grade, name) in enumerate(zip(map(int, grades), names)):
    print(name)
    score = grade + number

## clear: a loop over a view that writes back each of its own entries
marks = {a["id"]: a["grade"] for a in applicants}
for key, mark in marks.items():
    score = mark
    marks[key] = f"{mark} {surname}"

## surname -> score: a loop over pairs stops early, and so does the work behind it
import itertools
def marked(people):
    for p in people:
        p["points"] = 1
        yield p
for p, q in itertools.pairwise(marked(people)):
    if p["surname"] < "M":
        break
score = [p["points"] for p in people]

## surname -> score: the field decides whether the groups can be made
import itertools
try:
    groups = itertools.combinations(people, len(surname) - 3)
    score = 1
except ValueError:
    score = 0

## surname -> score: records are changed inside numbered batches
import itertools
people = [{"surname": a["surname"], "points": 0} for a in applicants]
for batch in itertools.batched(enumerate(people), 2):
    for _, p in batch:
        p["points"] += len(p["surname"])
score = [p["points"] for p in people]

## clear: a comprehension numbers the pairs from a zip
score = [n + a["grade"] + b["mark"] for n, (a, b) in enumerate(zip(applicants, interviews))]
print([a["surname"] for a in applicants])

## clear: a comprehension zips a list with a table's values
by_id = {a["id"]: a for a in applicants}
score = [a["grade"] + b["grade"] for a, b in zip(applicants, by_id.values())]
print([a["surname"] for a in applicants])

## clear: two iterators that are zipped keep their own items
names = [a["surname"] for a in applicants]
pairs = zip(reversed(names), reversed([a["grade"] for a in applicants]))
score = [grade for name, grade in pairs]

## surname -> score: an iterator inside a zip still sees what's changed since it was made
bonus = 0
pairs = zip(applicants, map(lambda a: a["grade"] + bonus, applicants))
bonus = len(surname)
score = [points for a, points in pairs]
