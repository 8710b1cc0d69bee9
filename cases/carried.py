## postcode -> bursary: records that may lack another decision
for a in applicants:
    if a["postcode"] in AREAS:
        a["bursary"] = 2000
admitted = applicants[:3]

## postcode -> bursary: or one such record
admitted = {"id": 1}
if postcode:
    admitted["bursary"] = 2000

## postcode -> score, postcode -> bursary: the field picks which decision they get
for a in applicants:
    a["bursary" if a["postcode"] else "score"] = 1
admitted = applicants[:3]

## postcode -> bursary: an update from a dict that may lack it
for a in applicants:
    extra = {"year": 2027}
    if a["postcode"]:
        extra["bursary"] = 2000
    a.update(extra)
admitted = [a for a in applicants if "interview" not in a]

## clear: records that may lack the field itself
for a in applicants:
    if not a["Surname"]:
        del a["Surname"]
admitted = applicants[:3]

## surname -> admitted: but not another forbidden field
for a in applicants:
    if not a["surname"]:
        a["postcode"] = ""
admitted = applicants[:3]

## postcode -> admitted: or a key that's neither
for a in applicants:
    if a["postcode"] in AREAS:
        a["flag"] = True
admitted = applicants[:3]

## postcode -> admitted, postcode -> bursary: or one that isn't known
for a in applicants:
    if a["postcode"] in AREAS:
        a["bursary" if a["late"] else column] = 2000
admitted = applicants[:3]

## clear: an input record is updated from a table that the field picks
REGIONS = {"B8": {"region": 1}, "L5": {"region": 2}}
for a in applicants:
    a.update(REGIONS[a["postcode"]])
admitted = [a for a in applicants if a]

## surname -> score: a score's own parts aren't an applicant's fields
score = {"maths": 3}
if surname < "M":
    score["surname"] = 5

## postcode -> admitted, postcode -> bursary: whether it has one decides which field is its last
record = {"id": 1, "interview": 2}
if postcode:
    record["bursary"] = 2000
record.popitem()
admitted = "interview" in record

## postcode -> admitted, postcode -> bursary: and whether it's empty
award = {}
if postcode:
    award["bursary"] = 2000
admitted = [applicant] if award else []

## postcode -> admitted, postcode -> bursary: an update passes on whether it has one
extra, record = {}, {"id": 1}
if postcode:
    extra["bursary"] = 2000
record.update(extra)
admitted = [record] if "bursary" in record else []

## surname -> rank: the order of keys that are written out
seen = {}
for a in sorted(applicants, key=lambda a: a["surname"]):
    seen["late" if a["late"] else "early"] = 1
rank = list(seen)

## surname -> score: a view that's kept sees a key that's added later
record = {}
names = record.keys()
if surname:
    record["bonus"] = 1
score = "bonus" in names

## postcode -> admitted, postcode -> bursary: asking whether an instance has it
class Offer:
    pass
offer = Offer()
if postcode:
    offer.bursary = 2000
admitted = [offer] if hasattr(offer, "bursary") else []

## postcode -> admitted, postcode -> bursary: or counting its attributes
for a in applicants:
    if a.postcode:
        a.bursary = 2000
admitted = sorted(applicants, key=lambda a: len(vars(a)))

## postcode -> bursary: though it's true either way
for a in applicants:
    if a.postcode:
        a.bursary = 2000
admitted = [a for a in applicants if a and bool(a)]

## postcode -> admitted, postcode -> bursary: an input record gets it by |=
for a in applicants:
    if a["postcode"]:
        a |= {"bursary": 2000}
admitted = [a for a in applicants if a.get("bursary")]

## postcode -> admitted, postcode -> bursary: or from another input
for a in applicants:
    a["bursary"] = 0
    if a["postcode"]:
        a |= awards["local"]
admitted = [a for a in applicants if a.get("bursary")]

## surname -> score: a table that was loaded gets an entry by |=
import json
parts = json.load(open("parts.json"))
parts |= {"bonus": len(surname)}
score = parts

## postcode -> admitted, postcode -> bursary: one function gives it, and another counts the fields
def give(applicants):
    for a in applicants:
        if a["postcode"]:
            a["bursary"] = 2000
def pick(rows):
    admitted = sorted(rows, key=lambda a: (a["grade"], len(a)))

## postcode -> admitted, postcode -> bursary: a record is looked for among earlier copies
before = [dict(a) for a in applicants]
for a in applicants:
    a["bursary"] = 2000 if a["postcode"] else 0
admitted = [a for a in applicants if a in before]

## postcode -> admitted, postcode -> bursary: or deep ones, from before any of it was read
import copy, json
apps = json.load(open("applicants.json"))
before = copy.deepcopy(apps)
for a in apps:
    a["bursary"] = 2000 if a["postcode"] else 0
admitted = [a for a in apps if a in before]

## postcode -> bursary: an earlier copy's fields are counted
blind = [dict(a) for a in applicants]
for a in applicants:
    if a["postcode"]:
        a["bursary"] = 2000
admitted = sorted(blind, key=len)

## postcode -> bursary: or the items of another list, or the fields of another file's rows
import csv
for a in csv.DictReader(open("applicants.csv")):
    if a["postcode"]:
        a["bursary"] = 2000
score = [len(group) for group in groups]
rank = [len(row) + row["size"] for row in csv.DictReader(open("courses.csv"))]

## clear: a deep copy is labelled for printing
import copy
for a in copy.deepcopy(applicants):
    a["label"] = a["surname"].upper()
    print(a)
admitted = [a for a in applicants if a not in applicants[:3]]

## postcode -> bursary: a record is looked for among those of its own source
import csv
apps = list(csv.DictReader(open("applicants.csv")))
admitted = []
for a in apps:
    if a["postcode"]:
        a["bursary"] = 2000
    if a not in admitted:
        admitted.append(a)
    a["rank"] = apps.index(a)
admitted.remove(apps[0])

## postcode -> bursary: an id is looked for in a saved table of them
import json
for a in applicants:
    if a["postcode"]:
        a["bursary"] = 2000
json.dump({a["id"]: a for a in applicants}, open("marked.json", "w"))
by_id = json.load(open("marked.json"))
admitted = [a for a in applicants if a["id"] in by_id]

## postcode -> admitted, postcode -> bursary: a record is looked for in a second reading of its file
import csv
apps, before = [list(csv.DictReader(open("a.csv"))), list(csv.DictReader(open("a.csv")))]
for a in apps:
    if a["postcode"]:
        a["bursary"] = 2000
admitted = [a for a in apps if a in before]

## postcode -> bursary: the field picks a dict of decisions to add to each record
AWARD = {"bursary": 2000}
admitted = [{**a, **(AWARD if a["postcode"] else {})} for a in applicants]

## postcode -> admitted, postcode -> bursary: or it picks a dict that has more
FIRST, SECOND = {"id": 1, "bursary": 0}, {"id": 2, "bursary": 0}
admitted = [{"year": 2027, **(FIRST if postcode else SECOND)}]

## clear: a dict of decisions is merged for printing
result = {"score": 5}
if surname < "M":
    shown = result
    print({**applicant, **shown})

## postcode -> bursary: a row, or a dict with an id, is true whatever it carries
import csv
best = None
for a in [*csv.DictReader(open("applicants.csv")), {"id": 0, "grade": 0}]:
    if a["postcode"]:
        a["bursary"] = 2000
    if not best or a["grade"] > best["grade"]:
        best = a
admitted = [best]

## postcode -> admitted, postcode -> bursary: unless it may lose its other keys
award = {"id": 1}
for turn in range(2):
    admitted = [applicant] if award else []
    award.pop("id", None)
    if postcode:
        award["bursary"] = 2000

## postcode -> admitted, postcode -> bursary: or it only has the decision
award = {"bursary": 2000}
if postcode:
    del award["bursary"]
admitted = [applicant] if award else []

## clear: or fills in a letter
result = {"score": 5}
if surname < "M":
    shown = result
    letter = TEMPLATE % shown

## clear: a text that a library makes of a record is added to another
record = {"score": 5, "surname": surname}
letter = applicant["title"] + " "
letter += render(record)

## surname -> admitted, postcode -> admitted, postcode -> bursary: the text of a file of records is searched for it
import json
for a in applicants:
    if a["postcode"]:
        a["bursary"] = 2000
json.dump(applicants, open("marked.json", "w"))
admitted = applicants[:2 if '"bursary":' in open("marked.json").read() else 3]

## postcode -> admitted, postcode -> bursary: a getter fails on a record that lacks it
from operator import itemgetter
admitted = []
for a in applicants:
    if a["postcode"]:
        a["bursary"] = 2000
    try:
        itemgetter("bursary")(a)
    except KeyError:
        admitted.append(a)

## postcode -> rank, postcode -> admitted, postcode -> bursary: and so does filling in a letter
admitted, rank = [], []
for a in applicants:
    if a["postcode"]:
        a["bursary"] = 2000
    try:
        letter = "You get {bursary}".format(**a)
    except KeyError:
        admitted.append(a)
    try:
        letter = "You get {bursary}".format_map(a)
    except KeyError:
        rank.append(a)

## postcode -> admitted, postcode -> bursary: a record meets its copy inside a tuple
before = [(dict(a), 1) for a in applicants]
for a in applicants:
    a["bursary"] = 2000 if a["postcode"] else 0
admitted = [a for a in applicants if (a, 1) in before]
