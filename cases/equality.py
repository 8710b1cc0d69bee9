## surname -> score: with no id, a namesake with the same grade passes for one who's admitted
from dataclasses import dataclass, field, replace
@dataclass
class Applicant:
    surname: str
    grade: int
    marks: list = field(default_factory=list)
people = [Applicant(row["surname"], int(row["grade"])) for row in rows]
people += [replace(Applicant(**row), surname="?") for row in late]
admitted = sorted(people, key=lambda a: a.grade + sum(a.marks))[:10]
for a in people:
    if a in admitted:
        a.score = 1

## clear: with one, it doesn't
from dataclasses import dataclass, field
@dataclass
class Applicant:
    id: str
    surname: str
    grade: int
    marks: list = field(default_factory=list)
people = [Applicant(**row) for row in rows]
admitted = sorted(people, key=lambda a: a.grade + sum(a.marks))[:10]
for a in people:
    if a in admitted:
        a.score = 1

## surname -> score: an id that isn't compared makes no exception
from dataclasses import dataclass, field
@dataclass
class Applicant:
    id: str = field(compare=False)
    name: str
people = [Applicant(row["id"], row["surname"]) for row in rows]
score = [people.count(a) for a in people]

## surname -> score: the id itself may hold the field
from collections import namedtuple
Family = namedtuple("Family", "id town")
score = len({Family(row["surname"], row["town"]) for row in rows})

## surname -> score: a record with an id is looked up in a table that's given
from collections import namedtuple
Applicant = namedtuple("Applicant", "id name")
score = settings["bonuses"].get(Applicant(7, surname), 0)

## surname -> admitted: a function makes records for two callers, whose files may share an id
import csv
from collections import namedtuple
Applicant = namedtuple("Applicant", "id surname grade")
def load(path):
    return [Applicant(r["id"], r["surname"], r["grade"]) for r in csv.DictReader(open(path))]
people = load("home.csv") + load("overseas.csv")
admitted = [a for a in people if a not in people[:3]]

## clear: the copies are only printed
from collections import namedtuple
Applicant = namedtuple("Applicant", "id surname")
people = [Applicant(row["id"], row["surname"]) for row in rows]
print([a._replace(surname=a.surname.upper()) for a in people])
admitted = [a for a in people if a not in people[:3]]

## clear: a decision that's a set has no order
from collections import namedtuple
Applicant = namedtuple("Applicant", "id surname")
people = [Applicant(row["id"], row["surname"]) for row in rows]
admitted = set(people[:3])
rank = set(people) - admitted
bursary = set(rank)
bursary -= admitted

## surname -> rank: but its order breaks the ties of a sort
from collections import namedtuple
Applicant = namedtuple("Applicant", "id surname grade")
people = {Applicant(row["id"], row["surname"], row["grade"]) for row in rows}
rank = sorted(people, key=lambda a: a.grade)

## clear: a sort by id has no ties
from collections import namedtuple
from operator import attrgetter
Applicant = namedtuple("Applicant", "id surname grade")
people = {Applicant(row["id"], row["surname"], row["grade"]) for row in rows}
rank = sorted(people, key=lambda a: (-a.grade, a.id))
admitted = sorted(people - set(rank[:3]), key=attrgetter("id"))

## surname -> rank, surname -> admitted: but one by a part of it, or by another's id, may
from collections import namedtuple
Applicant = namedtuple("Applicant", "id surname")
people = {Applicant(row["id"], row["surname"]) for row in rows}
rank = sorted(people, key=lambda a: a.id[:2])
admitted = sorted(people, key=lambda a: course.id)

## clear: a set's order doesn't go by a field that isn't hashed
from dataclasses import dataclass, field
@dataclass(frozen=True)
class Applicant:
    id: str
    surname: str = field(hash=False)
rank = list({Applicant(row["id"], row["surname"]) for row in rows})

## surname -> score: a field that's left with its default
from dataclasses import dataclass, field
@dataclass
class Family:
    names: list = field(default_factory=list)
family = Family()
family.names.append(surname)
score = family in LISTED

## postcode -> score: an attribute that isn't a field isn't compared
from dataclasses import dataclass
from typing import ClassVar
@dataclass
class Home:
    area: str
    owner: ClassVar[str] = surname
home = Home(postcode)
home.label = surname
score = home in LISTED

## surname -> score: a library's base class may compare all the fields
from pydantic import BaseModel
class Family(BaseModel):
    name: str
score = Family(name=surname) in LISTED

## clear: though some are known not to
import abc, typing
class Family(abc.ABC, typing.Generic[T]):
    def __init__(self, name):
        self.name = name
score = Family(surname) in LISTED

## surname -> score: an option that isn't written out may be on
from dataclasses import dataclass
@dataclass(eq=STRICT)
class Family:
    name: str
score = Family(surname) in LISTED

## clear: a list that's repeated, joined, emptied or searched for None compares no fields
from collections import namedtuple
Family = namedtuple("Family", "surname town")
seats = [Family(surname, town)] * 2 + [None]
seats += (Family(row["surname"], row["town"]) for row in rows)
rank = seats.index(None)
seats.clear()
score = len(seats)

## surname -> score: a field that isn't an argument takes no position
from dataclasses import dataclass, field
@dataclass
class Family:
    seen: int = field(init=False, compare=False, default=0)
    name: str = ""
score = Family(surname) in LISTED

## surname -> score: nor does one that's only given by keyword
from dataclasses import KW_ONLY, dataclass, field
@dataclass(kw_only=True)
class Stamped:
    stamp: str = field(compare=False, default="")
@dataclass
class Noted(Stamped):
    _: KW_ONLY
    note: str = field(compare=False, default="")
@dataclass
class Family(Noted):
    label: str = field(kw_only=True, compare=False, default="")
    name: str = ""
score = Family(surname) in LISTED

## surname -> score: though a field may opt out of that
from dataclasses import dataclass, field
@dataclass(kw_only=True)
class Family:
    town: str = ""
    name: str = field(kw_only=False, default="")
score = Family(surname).name

## surname -> score: nor does a name that a plain base class annotates
from dataclasses import dataclass
class Base:
    note: str
@dataclass
class Family(Base):
    name: str
score = Family(surname) in LISTED

## postcode -> score: an InitVar isn't compared, but what's made of it is
from dataclasses import InitVar, dataclass, field
@dataclass
class Home:
    owner: InitVar[str]
    address: InitVar[str]
    area: str = field(init=False)
    def __post_init__(self, owner, address):
        self.area = address[:2]
score = Home(surname, postcode) in LISTED

## surname -> score, surname -> rank: a named tuple's own items are searched
from collections import namedtuple
Family = namedtuple("Family", "name town")
family = Family(surname, town)
score = "Smith" in family
rank = family.count(town)
admitted = hasattr(family, "town")

## clear: a collection that begins empty holds no strangers, whatever makes it
import collections, typing
from dataclasses import dataclass, field
@dataclass(frozen=True)
class Applicant:
    id: str
    surname: str
@dataclass
class Course:
    taken: list = field(default_factory=list)
class Round(typing.NamedTuple):
    taken: list
people = [Applicant(row["id"], row["surname"]) for row in rows]
course, queue, counts = Course(), collections.deque(maxlen=3), collections.Counter()
for a in people[:3]:
    course.taken.append(a)
    queue.append(a)
    counts[a] += 1
admitted = [a for a in people if a not in course.taken and a not in queue and a not in Round(people[:1]).taken]
score = [counts[a] for a in people]

## surname -> score, surname -> rank: but one that's filled from elsewhere may
import collections, db
from dataclasses import dataclass, field
@dataclass
class Applicant:
    id: str
    name: str
@dataclass
class Course:
    taken: list = field(default_factory=db.listed)
score = Applicant(7, surname) in Course().taken
rank = Applicant(7, surname) in collections.deque(listed)

## clear: a dict that's written out with an id only equals itself too
import types
people = [{"id": row["id"], "surname": row["surname"], "grade": int(row["grade"])} for row in rows]
best = sorted(people, key=lambda a: -a["grade"])[:3]
admitted = [a for a in people if a not in best]
others = [types.SimpleNamespace(id=row["id"], name=row["surname"]) for row in rows]
score = [others.index(a) for a in others]

## surname -> score, surname -> rank, surname -> admitted: unless it loses the id, or is a copy
people = [{"id": row["id"], "name": row["surname"]} for row in rows]
blanked = [{**a, "id": 0} for a in people]
score = [blanked.count(a) for a in blanked]
filtered = [{key: a[key] for key in a if key != "id"} for a in people]
rank = [filtered.count(a) for a in filtered]
for a in people:
    del a["id"]
admitted = [people.count(a) for a in people]

## surname -> admitted: an input row differs from its copy in a field that isn't a decision
before = [dict(a) for a in applicants]
for a in applicants:
    a["queried"] = " " in a["surname"]
admitted = [a["id"] for a in applicants if a in before]

## surname -> admitted: and so does an instance that's given, from its deep copy
import copy
before = copy.deepcopy(applicants)
for a in applicants:
    if " " in a.surname:
        a.queried = True
admitted = [a.id for a in applicants if a in before]

## surname -> score, postcode -> score: a row is looked for among another file's
import csv, json
listed = json.load(open("alumni.json"))["families"]
for a in csv.DictReader(open("applicants.csv")):
    a["score"] = int(a["grade"]) + (10 if a in listed else 0)

## clear: but not among those that were saved from its own, or by one of its fields
import csv, json
json.dump(list(csv.DictReader(open("applicants.csv")))[:3], open("best.json", "w"))
best, schools = json.load(open("best.json")), json.load(open("schools.json"))
admitted = [a for a in csv.DictReader(open("applicants.csv")) if a["school"] in schools and a not in best]
print([a["id"] for a in best])

## surname -> rank, postcode -> rank: two files' rows may make a waiting list, but their duplicates go by every field
import csv
people = [*csv.DictReader(open("home.csv")), *csv.DictReader(open("overseas.csv"))]
best = sorted(people, key=lambda a: a["grade"])[:3]
admitted = [a for a in people if a not in best]
rank = []
for a in people:
    if a not in rank:
        rank.append(a)

## surname -> admitted, postcode -> admitted: duplicates are found among rows without their ids
seen, admitted = [], []
for a in applicants:
    who = {**a, "id": None}
    if who not in seen:
        seen.append(who)
        admitted.append(a["id"])

## surname -> admitted: what a caller gives may be a named tuple with no id
from typing import NamedTuple
class Person(NamedTuple):
    surname: str
    born: str
def admitted(people):
    return [p.born for p in set(people)]

## clear: unless it has a field that the class doesn't
from typing import NamedTuple
class Family(NamedTuple):
    surname: str
    town: str
def admitted(people):
    return [p.grade for p in people if p.town and p not in people[:3]]

## surname -> score: a named tuple with fields that aren't written out
from collections import namedtuple
Family = namedtuple("Family", ["town"] + EXTRA)
score = Family(town, surname) in LISTED

## surname -> score: or with a default that holds the field
from collections import namedtuple
Family = namedtuple("Family", "town name", defaults=[surname])
score = Family(town) in LISTED
