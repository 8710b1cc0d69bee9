## surname -> score: an attribute that a method sets from another
class Applicant:
    def __init__(self, row):
        self.name = row["surname"]
        self.bonus = 0
    def prepare(self):
        if self.name < "M":
            self.bonus = 5
a = Applicant(row)
a.prepare()
score = a.bonus

## surname -> score: a property of a record that comes from outside
class Applicant:
    @property
    def initial(self):
        return self.surname[0]
def score(a):
    return ord(a.initial)

## surname -> rank: a dataclass that's ordered by all of its fields
from dataclasses import dataclass
@dataclass(order=True)
class Applicant:
    grade: int
    surname: str
rank = sorted(Applicant(cell, other) for cell, other in rows)

## surname -> rank: a class that says how it compares
class Applicant:
    def __init__(self, row):
        self.row = row
    def __lt__(self, other):
        return self.row["surname"] < other.row["surname"]
rank = sorted(map(Applicant, rows))

## surname -> score: a class that says what's a duplicate
class Applicant:
    def __hash__(self):
        return hash(self.surname)
score = len({Applicant(), Applicant()})

## surname -> score: through super
class Base:
    def __init__(self, extra):
        self.extra = extra
class Marked(Base):
    def __init__(self, a):
        super().__init__(a.surname)
score = Marked(applicant).extra

## surname -> score: super reaches a class that's mixed in
class Plain:
    def total(self, a):
        return super().total(a)
class Biased:
    def total(self, a):
        return a.surname
class Marker(Plain, Biased):
    pass
score = Marker().total(applicant)

## surname -> score: static and class methods, and a class's own state
class Rules:
    bonus = 0
    @staticmethod
    def initial(a):
        return a.surname[0]
    @classmethod
    def learn(cls, a):
        cls.bonus = cls.initial(a)
Rules().learn(applicant)
score = Rules.bonus

## surname -> rank: a bound method as the key
class Office:
    def key(self, a):
        return a.surname
rank = sorted(applicants, key=Office().key)

## surname -> score: a named tuple's field
from collections import namedtuple
Result = namedtuple("Result", "id, score")
Result(1, len(surname))

## surname -> admitted: a method that nothing calls, on an instance that's made
class Office:
    def __init__(self, people):
        self.queue = sorted(people, key=lambda a: a.surname)
    def admitted(self):
        return self.queue[:10]
office = Office(applicants)

## clear: a dataclass that carries the field, and prints it
from dataclasses import dataclass, field, replace
@dataclass
class Applicant:
    surname: str
    grade: int
    marks: list = field(default_factory=list)
    def __str__(self):
        return self.surname
people = [Applicant(row["surname"], int(row["grade"])) for row in rows]
people += [replace(Applicant(**row), surname="?") for row in late]
admitted = sorted(people, key=lambda a: a.grade + sum(a.marks))[:10]
for a in people:
    if a in admitted:
        print(a)
    a.score = 1

## clear: a class that compares by another field
class Applicant:
    def __init__(self, row):
        self.surname, self.grade = row["surname"], row["grade"]
    def __lt__(self, other):
        return self.grade < other.grade
rank = sorted(map(Applicant, rows))

## clear: an override that leaves the field out
class Old:
    def total(self, a):
        return a.surname
class New(Old):
    def total(self, a):
        return a.grade
score = New().total(applicant)

## clear: a named tuple, and decorators that change nothing
import collections, functools
Row = collections.namedtuple("Row", ["surname", "grade"])
@functools.lru_cache(maxsize=None)
def double(n):
    return 2 * n
print(double(surname))
score = double(Row(surname, grade).grade)

## refused: a class that takes over lookups
class Row:
    def __getitem__(self, key):
        return self.surname
score = Row()["grade"]

## refused: a property's setter
class Applicant:
    @property
    def grade(self):
        return 1
    @grade.setter
    def grade(self, value):
        self.score = self.surname

## surname -> score: a method that's stored under its own name
applicant.get = applicant.get
score = applicant.get("surname")

## surname -> score: an instance that's called
class Marker:
    def __call__(self, a):
        return a.surname
score = Marker()(applicant)

## surname -> score: an attribute that's set through __dict__
class Note:
    pass
note = Note()
note.__dict__["bonus"] = surname
score = note.bonus

## surname -> score: or read through vars
class Note:
    pass
note = Note()
note.bonus = surname
score = vars(note)["bonus"]

## surname -> score: the class of a value that the field picks
score = (1 if surname else "a").__class__.__name__

## surname -> score: an input may be a list, though a class has a method of the same name
class Queue:
    def append(self, item):
        pass
marks.append(surname)
score = marks[0]

## surname -> score: a named tuple whose fields aren't known
from collections import namedtuple
Row = namedtuple("Row", columns)
score = Row(surname).bonus

## surname -> score: an instance that a library makes of the script's class
import db
class Applicant(db.Model):
    def bonus(self):
        return len(self.surname)
score = db.fetch(7).bonus()

## surname -> score: a property whose value is called
class Office:
    @property
    def rule(self):
        return lambda a: a.surname
score = Office().rule(applicant)

## refused: a property that's given a setter
class Applicant:
    grade = property(get, put)
score = 1

## refused: super outside a method
def total(self):
    return super().total()
score = total(applicant)

## refused: super that's kept for later
class Marked(Base):
    def total(self):
        parent = super()
        return parent.total()
score = Marked().total()

## surname -> score: a library's base class keeps its arguments
class Refused(Exception):
    def __init__(self, why):
        super().__init__(why)
score = str(Refused(surname))

## surname -> score: an attribute that's deleted under a condition
class Note:
    bonus = 0
note = Note()
note.bonus = 5
if surname:
    del note.bonus
score = note.bonus

## surname -> score: a named tuple's field that's replaced, and read from a dict
from collections import namedtuple
Row = namedtuple("Row", "id bonus")
score = Row(1, 0)._replace(bonus=surname)._asdict()["bonus"]

## postcode -> bursary: an enum's member is picked by the field
from enum import Enum
class Area(Enum):
    NORTH = "N"
    SOUTH = "S"
bursary = 2000 if Area(applicant["postcode"][0]) is Area.NORTH else 0

## surname -> rank: a class counts its instances through type(self)
class Ticket:
    issued = 0
    def __init__(self):
        type(self).issued += 1
        self.number = Ticket.issued
for a in sorted(applicants, key=lambda a: a["surname"]):
    a["rank"] = Ticket().number

## surname -> rank: a field's default factory hands out numbers
import itertools
from dataclasses import dataclass, field
numbers = itertools.count()
@dataclass
class Ticket:
    number: int = field(default_factory=lambda: next(numbers))
for a in sorted(applicants, key=lambda a: a["surname"]):
    a["rank"] = Ticket().number

## clear: a class's bases are spread from a list
class Marker(*bases):
    pass
score = grade

## refused: a module reaches its own variables through sys.modules
import sys
extra = 0
setattr(sys.modules[__name__], "extra", len(surname))
score = extra

## surname -> score: the field decides when a cached score is first worked out
import functools
class Result:
    def __init__(self, grade): self.grade = grade
    @functools.cached_property
    def score(self): return self.grade * 2
for a in applicants:
    result = Result(a["grade"])
    if a["surname"] < "M":
        print(result.score)  # ends here
    result.grade += 5
    print(result.score)

## surname -> score: reading a score's property changes it
class Result:
    def __init__(self, grade): self.grade = grade
    @property
    def score(self):
        self.grade += 1
        return self.grade
for a in applicants:
    result = Result(a["grade"])
    if a["surname"] < "M":
        print(result.score)
    print(result.score)

## surname -> admitted: a picked applicant's score raises an error, which skips the offers
class Result:
    def __init__(self, a): self.surname, self.grade = a["surname"], a["grade"]
    @property
    def score(self):
        if self.grade is None:
            raise ValueError
        return self.grade
results = [Result(a) for a in applicants]
print(min(results, key=lambda r: r.surname).score)
admitted = applicants[:10]

## surname -> score: a score's property goes by a band that the field has picked
class Band:
    def __init__(self, points): self.points = points
class Result:
    def __init__(self, band): self.band = band
    @property
    def score(self): return self.band.points
LOW, HIGH = Band(1), Band(5)
for a in applicants:
    print(Result(HIGH if a["surname"] < "M" else LOW).score)

## surname -> score: the field picks a class whose weight a score's property goes by
class Plain:
    weight = 1
    def __init__(self, a): self.id, self.grade = a["id"], a["grade"]
    @property
    def score(self): return self.grade * self.weight
class Raised(Plain): weight = 2
results = [(Raised if a["surname"] < "M" else Plain)(a) for a in applicants]
print([r.score for r in results])

## surname -> score: a library finds a band by the field
import bands
points = [bands.find(a["surname"]).score for a in applicants]

## surname -> score: the field picks the module that has the score
import high, low
points = [(high if a["surname"] < "M" else low).score for a in applicants]

## surname -> score: the field picks a deep copy, whose marks a score's property adds up
import copy
class Result:
    def __init__(self, a): self.surname, self.marks = a["surname"], [a["grade"]]
    @property
    def score(self): return sum(self.marks)
for r in [Result(a) for a in applicants]:
    raised = copy.deepcopy(r)
    raised.marks.append(5)
    final.append(raised if r.surname < "M" else r)
print([r.score for r in final])
