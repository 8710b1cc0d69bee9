## surname -> score: an earlier draw under a condition on the field
from random import random
if surname < "M":
    spare = random()
score = random()

## surname -> score: a shuffle of as many as the field picks out
import random
random.shuffle([a for a in applicants if a["surname"] < "M"])
score = random.random()

## surname -> score: NumPy's shared generator, with no seed in sight
import numpy as np
for a in sorted(applicants, key=lambda a: a["surname"]):
    a["score"] = np.random.poisson(3)

## surname -> score: a generator of NumPy's, whose method is kept
from numpy.random import default_rng
draw = default_rng(1).poisson
for a in sorted(applicants, key=lambda a: a["surname"]):
    a["score"] = draw(3)

## surname -> score: the system's generator
import secrets
for a in sorted(applicants, key=lambda a: a["surname"]):
    a["score"] = secrets.token_hex()

## surname -> score: a generator that a caller gives
def lottery(applicants, source):
    draw = source.uniform
    for a in sorted(applicants, key=lambda a: a["surname"]):
        a["score"] = draw(0, 1)

## surname -> score: one of the script's own class
import random
class Drum(random.Random):
    pass
drum = Drum(1)
for a in sorted(applicants, key=lambda a: a["surname"]):
    a["score"] = drum.random()

## surname -> score: draws that are imported by a star
from random import *
for a in sorted(applicants, key=lambda a: a["surname"]):
    a["score"] = randint(1, 9)

## surname -> score: a library that's given the generator
import random, tools
die = tools.Die(random.Random(1))
for a in sorted(applicants, key=lambda a: a["surname"]):
    a["score"] = die.roll()

## surname -> score: draws of different sizes leave the generator where their order decides
import random
for a in sorted(applicants, key=lambda a: a["surname"]):
    print(random.randrange(a["grade"]))
score = random.random()

## clear: draws that are all alike don't
import random
for a in sorted(applicants, key=lambda a: a["surname"]):
    print(a["surname"], random.choice(["Room 1", "Room 2"]))
for a in sorted(applicants, key=lambda a: a["surname"]):
    random.random()
score = random.random()

## clear: each applicant has a generator of their own
import random
for a in sorted(applicants, key=lambda a: a["surname"]):
    a["score"] = a["grade"] + random.Random(a["id"]).random()

## clear: the field only affects another generator, and later draws
import random
seats, drum = random.Random(1), random.Random(2)
if applicants[0]["surname"] < "M":
    print(seats.random(), random.random())
admitted = drum.sample(applicants, 10) + [drum.choice(applicants)]
if applicants[0]["surname"] < "M":
    print(drum.random())

## clear: a surname is picked only to be printed
import random
print(random.choice(sorted(a["surname"] for a in applicants)))
score = random.random()

## surname -> score: a function that's mapped over them in that order
import random
score = dict(map(lambda a: (a["id"], random.random()), sorted(applicants, key=lambda a: a["surname"])))[7]

## surname -> score: or that a library calls
import pool, random
def assign(a):
    a["score"] = random.random()
done = pool.each(assign, sorted(applicants, key=lambda a: a["surname"]))

## surname -> score: a search that draws until it finds someone
import random
print(any(random.random() < a["chance"] for a in sorted(applicants, key=lambda a: a["surname"])))
score = random.random()

## surname -> score: an iterator whose draws come between those of its loop
import random
for a, number in zip(applicants, (random.random() for _ in applicants)):
    a["score"] = number
    if a["surname"] < "M":
        print(random.random())

## surname -> score: an iterator that's read as far as the field decides
import random
print(list(zip(surname, (random.random() for _ in range(99)))))
score = random.random()

## surname -> score: tickets that are drawn when they're first looked up
import collections, random
tickets = collections.defaultdict(random.random)
for a in sorted(applicants, key=lambda a: a["surname"]):
    print(tickets[a["id"]])
score = tickets["A7"]

## surname -> score: or when a record is made
import dataclasses, random
@dataclasses.dataclass
class Entry:
    ticket: float = dataclasses.field(default_factory=random.random)
for a in sorted(applicants, key=lambda a: a["surname"]):
    a["score"] = Entry().ticket

## surname -> score: a generator that's made once, and cached
import functools, random
@functools.cache
def drum():
    return random.Random(1)
for a in sorted(applicants, key=lambda a: a["surname"]):
    a["score"] = drum().random()

## clear: numbers that are paired with the applicants as they came
import random
names = [a["surname"] for a in applicants]
for name, a, number in zip(names, applicants, (random.random() for _ in applicants)):
    a["score"] = number
    print(name)
rank = sorted(applicants, key=lambda a: random.random())

## clear: a seed undoes the earlier draws
import random
drum = random.Random()
if surname < "M":
    print(random.random(), drum.random())
random.seed(2027)
drum.seed(2027)
def ticket():
    return random.random() + drum.random()
score = ticket()

## clear: and so does a seed for each applicant
import random
def ticket(a):
    random.seed(a["id"])
    return random.randint(1, 9) + random.random()
for a in sorted(applicants, key=lambda a: a["surname"]):
    a["score"] = ticket(a)

## surname -> score: but the last of those seeds is left behind
import random
for a in sorted(applicants, key=lambda a: a["surname"]):
    random.seed(a["id"])
score = random.random()

## surname -> score: a seed that may be skipped, or may be for another generator
import random
drum = random.Random()
if surname < "M":
    print(random.random())
if fresh:
    random.seed(2027)
(random if shared else drum).seed(2027)
score = random.random()

## surname -> score: a seed for one of many generators
import random
drums = [random.Random(n) for n in range(2)]
if surname < "M":
    print(drums[0].random())
drums[1].seed(2027)
score = drums[0].random()

## surname -> score: a state that's saved, and put back after a seed
import random
if surname < "M":
    print(random.random())
saved = random.getstate()
random.seed(2027)
random.setstate(saved)
score = random.random()

## surname -> score: a recursive call that draws after the seed
import random
def ticket(depth):
    if depth == 0:
        return surname < "M" and random.random()
    random.seed(2027)
    ticket(0)
    score = random.random()
ticket(1)

## surname -> score: a generator that each turn makes, with no seed of its own
import random
for a in sorted(applicants, key=lambda a: a["surname"]):
    a["score"] = random.SystemRandom().random()

## surname -> score: a column of draws that's added to a table in that order
import numpy as np
table = table.sort_values("surname").assign(score=np.random.rand(100))

## clear: or before it's sorted to be printed
import numpy as np
table = table.assign(score=np.random.rand(100))
print(table.sort_values("surname"))

## surname -> score: a filter whose draws are made later
import random
kept = filter(None, (random.random() for _ in range(9)))
if surname:
    random.random()
score = list(kept)

## surname -> score: draws whose sizes come from a star
import random
for a in sorted(applicants, key=lambda a: a["surname"]):
    random.randint(*a["range"])
score = random.random()

## surname -> score: or are one of two numbers
import random
for a in sorted(applicants, key=lambda a: a["surname"]):
    random.randrange(5 if a["late"] else 500)
score = random.random()

## surname -> score: or are worked out
import random
for a in sorted(applicants, key=lambda a: a["surname"]):
    random.randrange(int(a["grade"]))
score = random.random()
