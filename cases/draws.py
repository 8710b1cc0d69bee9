## influenced: an earlier draw under a condition on the field
from random import random
if surname < "M":
    spare = random()
score = random()

## influenced: a shuffle of as many as the field picks out
import random
random.shuffle([a for a in applicants if a["surname"] < "M"])
score = random.random()

## influenced: NumPy's shared generator, with no seed in sight
import numpy as np
for a in sorted(applicants, key=lambda a: a["surname"]):
    a["score"] = np.random.poisson(3)

## influenced: a generator of NumPy's, whose method is kept
from numpy.random import default_rng
draw = default_rng(1).poisson
for a in sorted(applicants, key=lambda a: a["surname"]):
    a["score"] = draw(3)

## influenced: the system's generator
import secrets
for a in sorted(applicants, key=lambda a: a["surname"]):
    a["score"] = secrets.token_hex()

## influenced: a generator that a caller gives
def lottery(applicants, source):
    draw = source.uniform
    for a in sorted(applicants, key=lambda a: a["surname"]):
        a["score"] = draw(0, 1)

## influenced: one of the script's own class
import random
class Drum(random.Random):
    pass
drum = Drum(1)
for a in sorted(applicants, key=lambda a: a["surname"]):
    a["score"] = drum.random()

## influenced: draws that are imported by a star
from random import *
for a in sorted(applicants, key=lambda a: a["surname"]):
    a["score"] = randint(1, 9)

## influenced: a library that's given the generator
import random, tools
die = tools.Die(random.Random(1))
for a in sorted(applicants, key=lambda a: a["surname"]):
    a["score"] = die.roll()

## influenced: draws of different sizes leave the generator where their order decides
import random
for a in sorted(applicants, key=lambda a: a["surname"]):
    print(random.randrange(a["grade"]))
score = random.random()

## clear: draws that are all alike don't
import random
for a in sorted(applicants, key=lambda a: a["surname"]):
    print(a["surname"], random.choice(["Room 1", "Room 2"]))
for a in sorted(applicants, key=lambda a: a["surname"]):
    random.random()
score = random.random()

## clear: each applicant has a generator of their own
import random
for a in sorted(applicants, key=lambda a: a["surname"]):
    a["score"] = a["grade"] + random.Random(a["id"]).random()

## clear: the field only affects another generator, and later draws
import random
seats, drum = random.Random(1), random.Random(2)
if applicants[0]["surname"] < "M":
    print(seats.random(), random.random())
admitted = drum.sample(applicants, 10) + [drum.choice(applicants)]
if applicants[0]["surname"] < "M":
    print(drum.random())

## clear: a surname is picked only to be printed
import random
print(random.choice(sorted(a["surname"] for a in applicants)))
score = random.random()
