## surname -> score: through a parameter and a result
def points(text, scale=1):
    return len(text) * scale
score = points("x", scale=applicant["surname"])

## surname -> score: which return is reached
def bonus(a):
    if a["surname"] < "M":
        return 5
    return 0
score = bonus(applicant)

## surname -> score: an early return skips the decision
def mark(a):
    if a["surname"] == "Smith":
        return
    a["score"] = a["grade"]
mark(applicant)

## surname -> score: a function that's called under a condition
def mark(a):
    a["score"] = 1
if applicant["surname"]:
    mark(applicant)

## surname -> score: the field picks the function
def up(a):
    a["score"] = 1
def skip(a):
    pass
step = up if surname else skip
step(applicant)

## surname -> score: a global that a function sets
bonus = 0
def look(a):
    global bonus
    bonus = a["surname"]
look(applicant)
score = bonus

## surname -> score: a closure that outlives its function
def weigh(by):
    total = 0
    def add():
        nonlocal total
        total += by
    def get():
        return total
    return add, get
add, get = weigh(surname)
add()
score = get()

## surname -> score: a default
def bonus(extra=surname):
    return extra
score = bonus()

## surname -> score: stars
def second(*values, **named):
    return values[1] + named["extra"]
score = second(*[1, 2], **{"extra": surname})

## surname -> score, postcode -> score: a record that's spread into parameters
def total(grade, **rest):
    return grade + len(f"{rest}")
score = total(**applicant)

## surname -> score: arguments that swap places in a recursion
def swap(n, x, y):
    return swap(n - 1, y, x) if n else x
score = swap(3, 0, surname)

## surname -> score: how deep a recursion goes
def bump(a, text):
    a["score"] = a["grade"] + 1
    if text:
        again(a)
def again(a):
    bump(a, a["surname"][1:])
bump(applicant, "x")

## surname -> score: a function that's named as the decision
def score(a):
    return a["surname"]
print(score(applicant))

## surname -> admitted: whether a decision's function is called
def admitted(a):
    print("Dear", a["id"])
if applicant["surname"] < "M":
    admitted(applicant)

## surname -> score: a decorator that adds to the result
def generous(f):
    return lambda a: f(a) + len(a["surname"])
@generous
def total(a):
    return a["grade"]
score = total(applicant)

## clear: one helper that's used for printing and for scoring
def tidy(text):
    return text + ""
print(tidy(applicant["surname"]))
score = tidy(applicant["grade"])

## clear: an early return only skips the rest of its own function
def show(a):
    if not a["surname"]:
        return
    print(a["surname"])
show(applicant)
score = applicant["grade"]

## clear: a local doesn't touch a global of the same name
note = 1
def show(a):
    note = a["surname"]
    print(note)
show(applicant)
score = note

## clear: a decorator keeps the arguments apart
def logged(f):
    def wrapper(*args, **named):
        print(args)
        return f(*args, **named)
    return wrapper
@logged
def total(name, grade):
    return grade
score = total(surname, grade)

## clear: a recursion that doesn't involve the field
def power(n):
    return 2 * power(n - 1) if n else 1
print(power(surname))
score = power(grade)

## surname -> score: an argument that comes after a star
def last(*values):
    return values[-1]
score = last(*grades, surname)

## surname -> score: an argument that comes before a star
def first(*values):
    return values[0]
score = first(surname, *grades)

## surname -> score: the second of two stars
def last(*values):
    return values[-1]
score = last(*[1], *[surname])

## surname -> score: a partial function that's given a keyword later
from functools import partial
def total(grade, extra=0):
    return grade + extra
score = partial(total, 1)(extra=surname)

## surname -> score: or a star
from functools import partial
def total(grade, extra=0):
    return grade + extra
score = partial(total, 1)(*[surname])

## surname -> score: or two
from functools import partial
def total(grade, extra=0):
    return grade + extra
score = partial(total, 1)(**{"extra": surname})

## surname -> score: a decorator that uses wraps
import functools
def generous(f):
    @functools.wraps(f)
    def wrapper(a):
        return f(a) + len(a["surname"])
    return wrapper
@generous
def total(a):
    return a["grade"]
score = total(applicant)

## surname -> score: an async function and its loop
async def mark(a):
    async for row in source:
        a["score"] = await fetch(row["surname"])

## surname -> score: a default that's kept from one call to the next
def note(text, seen=[]):
    seen.append(text)
    return seen[0]
note(surname)
score = note(1)

## surname -> score: a cache gives one ticket to all who share a surname
import functools, random
@functools.cache
def ticket(name):
    return random.random()
for a in applicants:
    a["score"] = ticket(a["surname"])

## surname -> score: and decides whether the function is run at all
import functools
seen = []
@functools.lru_cache(maxsize=None)
def note(name):
    seen.append(1)
note(surname)
note("Smith")
score = len(seen)

## clear: a cached property doesn't go by how its object is hashed
import functools
class Applicant:
    def __hash__(self):
        return hash(self.surname)
    @functools.cached_property
    def total(self):
        return self.grade
score = Applicant().total
