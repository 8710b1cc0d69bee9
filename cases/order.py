## surname -> rank: a rank that's sorted by the field
for place, a in enumerate(sorted(applicants, key=lambda a: a["surname"]), 1):
    a["rank"] = place

## surname -> rank: the field only breaks ties
applicants.sort(key=lambda a: (-a["grade"], a["surname"]))
rank = applicants

## surname -> admitted: an earlier sort breaks the ties of a later one
applicants.sort(key=lambda a: a["surname"])
admitted = sorted(applicants, key=lambda a: a["grade"])[:10]

## surname -> admitted: tuples that are sorted without a key
rows = []
for a in applicants:
    rows.append((a["grade"], a["surname"], a["id"]))
rows.sort()
admitted = rows[0][2]

## surname -> rank: a list that a function sorts in order to print it
def show(people):
    people.sort(key=lambda a: a["surname"])
    print(people)
show(applicants)
for i in range(len(applicants)):
    applicants[i]["rank"] = i

## surname -> admitted: places run out in that order
places = 10
for a in sorted(applicants, key=lambda a: a["surname"]):
    if places > 0:
        a["admitted"] = True
        places -= 1

## surname -> admitted: places that are kept in a record run out
for a in sorted(applicants, key=lambda a: a["surname"]):
    if a["course"]["places"] > 0:
        a["admitted"] = True
        a["course"]["places"] -= 1

## surname -> admitted: a list fills up in that order
chosen = []
for a in sorted(applicants, key=lambda a: a["surname"]):
    if len(chosen) < 10:
        chosen.append(a)
for a in chosen:
    a["admitted"] = True

## surname -> rank: a turn looks at what earlier turns did to their own items
for a in sorted(applicants, key=lambda a: a["surname"]):
    ahead = 0
    for b in applicants:
        ahead += b["seen"]
    a["rank"] = ahead
    a["seen"] = 1

## surname -> admitted: the first match in that order
def first(people):
    for a in people:
        if a["grade"] > 70:
            return a
first(sorted(applicants, key=lambda a: a["surname"]))["admitted"] = True

## surname -> admitted: the last match in that order
for a in sorted(applicants, key=lambda a: a["surname"]):
    if a["grade"] > 70:
        admitted = a
print(admitted)

## surname -> score: a loop that stops early in that order
for a in sorted(applicants, key=lambda a: a["surname"]):
    a["score"] = 1
    if a["grade"] < 40:
        break

## surname -> admitted: the first of a tie for the best
applicants.sort(key=lambda a: a["surname"])
admitted = max(applicants, key=lambda a: a["grade"])

## surname -> rank: a position that's looked up
rank = sorted(applicants, key=lambda a: a["surname"]).index(applicant)

## surname -> score: lists that are paired by position
for a, prize in zip(sorted(applicants, key=lambda a: a["surname"]), [3, 2, 1]):
    a["score"] = prize

## surname -> rank: the field decides the direction
rank = sorted(grades, reverse=surname < "M")

## surname -> admitted: the field decides which end an applicant goes to
queue = []
for a in applicants:
    queue.insert(0 if a["surname"] < "M" else len(queue), a)
admitted = queue[0]

## surname -> admitted: a filter on the field
admitted = list(filter(lambda a: a["surname"] < "M", applicants))

## surname -> admitted: a removal under a condition on the field
admitted = list(applicants)
for a in applicants:
    if a["surname"] == "Smith":
        admitted.remove(a)

## surname -> score: the number of different surnames
score = len(set(map(lambda a: a["surname"], applicants)))

## surname -> admitted: a lottery that's seeded by the field
import random
random.seed(applicants[0]["surname"])
random.shuffle(applicants)
admitted = applicants[:10]

## surname -> admitted: a method that's called through its type
list.sort(applicants, key=lambda a: a["surname"])
admitted = applicants[0]

## surname -> rank: a key that's a partial function
from functools import partial
def column(name, a):
    return a[name]
rank = sorted(applicants, key=partial(column, "surname"))

## clear: a partial function that leaves the field out
from functools import partial
def column(a, name):
    return a[name]
print(applicants[0]["surname"])
rank = sorted(applicants, key=partial(column, name="grade"))

## clear: a sorted copy that's only printed
for a in sorted(applicants, key=lambda a: a["surname"]):
    print(a["surname"])
rank = sorted(applicants, key=lambda a: -a["grade"])

## clear: a sort for printing, after the ranks are given
applicants.sort(key=lambda a: a["grade"])
for place, a in enumerate(applicants):
    a["rank"] = place
applicants.sort(key=lambda a: a["surname"])
for a in applicants:
    print(a["surname"], a["rank"])

## clear: scores are worked out while an alphabetical list is printed
def mark(a):
    parts = []
    for subject in ("maths", "english"):
        parts.append(a[subject])
    a["score"] = sum(parts)
lines = []
for a in sorted(applicants, key=lambda a: a["surname"]):
    mark(a)
    score = a["score"] * 2
    lines.append(f"{a['surname']} {score}")
print("\n".join(lines))

## clear: the alphabetical list is numbered
for number, a in enumerate(sorted(applicants, key=lambda a: a["surname"])):
    a["score"] = a["grade"] * 2
    print(number, a["surname"], a["score"])

## clear: totals that don't depend on the order
applicants.sort(key=lambda a: a["surname"])
grades = list(map(lambda a: a["grade"], applicants))
score = sum(grades) / len(applicants) + max(grades) + (70 in grades)

## clear: a fair lottery
import random
print(applicants[0]["surname"])
random.shuffle(applicants)
admitted = random.sample(applicants, 10)

## surname -> rank: a star keeps the order
rank = [*sorted(applicants, key=lambda a: a["surname"])]

## surname -> score: a recursive call inside a loop in that order
def walk(n):
    for a in sorted(applicants, key=lambda a: a["surname"]):
        if n:
            walk(0)
            a["score"] = record["seen"]
    record["seen"] += 1
record = {"seen": 0}
walk(1)

## surname -> score: texts that are joined in that order
score = "".join(a["id"] for a in sorted(applicants, key=lambda a: a["surname"]))

## surname -> score: a list in that order that's compared with another
score = [a["id"] for a in sorted(applicants, key=lambda a: a["surname"])] == [1, 2]

## surname -> rank: a function that's mapped over them in that order, and counts its calls
count = [0]
def place(a):
    count[0] += 1
    a["rank"] = count[0]
list(map(place, sorted(applicants, key=lambda a: a["surname"])))

## surname -> admitted: a filter whose places run out in that order
places = 10
def fits(a):
    global places
    places -= 1
    return places >= 0
for a in list(filter(fits, sorted(applicants, key=lambda a: a["surname"]))):
    a["admitted"] = True

## surname -> score: one call leaves the field for the next
last = [0]
def mark(a):
    a["score"] = last[0]
    last[0] = len(a["surname"])
list(map(mark, applicants))

## clear: calls in that order that each keep to their own item
def mark(a):
    parts = {"maths": a["maths"]}
    a["score"] = 0
    a["score"] += parts["maths"]
    return a["surname"]
print(list(map(mark, sorted(applicants, key=lambda a: a["surname"]))))

## surname -> rank: a sort's key may be None, and then the pairs themselves are compared
pairs = [(a["surname"], a["id"]) for a in applicants]
key = (lambda pair: pair[1]) if by_number else None
rank = [number for _, number in sorted(pairs, key=key)]
