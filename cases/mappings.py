## surname -> score: get
score = applicant.get("surname", "")

## surname -> score: a default that get may return
score = applicant.get("grade", len(surname))

## surname -> score: getattr
score = getattr(applicant, "surname")

## surname -> score: setattr
setattr(applicant, "score", surname)

## surname -> rank: a sort by itemgetter
from operator import itemgetter
rank = sorted(applicants, key=itemgetter("grade", "surname"))

## surname -> rank: a sort by a nested attribute
import operator
rank = sorted(applicants, key=operator.attrgetter("person.surname"))

## surname -> rank: a method that's passed as the key
names = {a["id"]: a["surname"] for a in applicants}
rank = sorted(names, key=names.get)

## surname -> admitted: a method that's kept for later
admitted = []
admit = admitted.append
if surname:
    admit(applicant)

## surname -> score, postcode -> score: all of a record's values
score = applicant["grade"] + sum(len(value) for value in applicant.values())

## surname -> rank: the order of a dict's keys
by_id = {}
for a in sorted(applicants, key=lambda a: a["surname"]):
    by_id[a["id"]] = 0
rank = list(by_id)

## surname -> score: applicants who share a surname overwrite one another
for a in {a["surname"]: a for a in applicants}.values():
    a["score"] = a["grade"]

## surname -> score: the groups that a defaultdict gains
from collections import defaultdict
families = defaultdict(list)
for a in applicants:
    families[a["surname"]]
score = len(families)

## surname -> admitted: a group that setdefault finds
families = {}
for a in applicants:
    families.setdefault(a["surname"], []).append(a)
admitted = [group[0] for group in families.values()]

## surname -> score: an update under a condition
if applicant["surname"]:
    applicant.update(score=5)

## surname -> score: a key that's deleted under a condition
record = dict(bonus=5)
if surname:
    del record["bonus"]
score = record.get("bonus", 0)

## surname -> score: the end of a sorted list is dropped
applicants.sort(key=lambda a: a["surname"])
del applicants[10:]
score = sum(a["grade"] for a in applicants)

## surname -> score: a view sees a later change
record = {"bonus": 0}
marks = record.values()
record["bonus"] = surname
score = sum(marks)

## clear: a table of weights that leaves the field out
WEIGHTS = {"maths": 2, "english": 1}
for a in applicants:
    print(a["surname"])
    a["score"] = sum(a[subject] * weight for subject, weight in WEIGHTS.items())

## clear: every field is printed
for a in applicants:
    for key, value in a.items():
        print(key, value)
    a["score"] = a.get("grade", 0)

## clear: a copy is sorted for printing
import copy
for listing in [applicants.copy(), applicants[:], list(applicants), copy.deepcopy(applicants)]:
    listing.sort(key=lambda a: a["surname"])
    print(listing)
admitted = applicants[:10]

## clear: the field is removed from a copy of the record
for a in applicants:
    blind = dict(a)
    print(blind.pop("surname"))
    score = blind["grade"]

## clear: applicants are grouped by another field
from collections import defaultdict
from operator import itemgetter
courses = defaultdict(list)
for a in applicants:
    courses[a["course"]].append(a)
for course, group in courses.items():
    for place, a in enumerate(sorted(group, key=itemgetter("grade"))):
        a["rank"] = place
        print(course, a["surname"])

## refused: the script's own variables as a dict
score = vars()[name]

## surname -> score: an update under a key that isn't known
record = {"bonus": 0}
record.update({column: surname})
score = record["bonus"]

## surname -> admitted: the last entry of a dict
by_id = {a["id"]: a for a in sorted(applicants, key=lambda a: a["surname"])}
admitted = by_id.popitem()[0]

## surname -> score: a copy of a tuple
import copy
score = copy.copy((1, surname))[1]

## surname -> score: a dict that's cleared under a condition
record = {"bonus": 5}
if surname:
    record.clear()
score = record.get("bonus", 0)

## surname -> score: a dict that's made from keys
score = len(dict.fromkeys([surname, "Smith"]))

## surname -> rank: the keys of a dict, in their order
by_id = {a["id"]: a for a in sorted(applicants, key=lambda a: a["surname"])}
rank = list(by_id.keys())

## surname -> score: a value is kept under None
bonuses = {None: len(applicant["surname"])}
score = bonuses[None]
