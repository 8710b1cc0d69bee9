## surname -> score, postcode -> bursary: each field has its own decision
score = len(applicant["surname"])
bursary = len(applicant["postcode"])
rank = applicant["grade"]

## surname -> score, postcode -> score: both reach one decision, on one line
score = len(applicant["surname"] + applicant["postcode"])
bursary = 0

## postcode -> rank, postcode -> bursary: one decision feeds another
bursary = 2000 if applicant["postcode"] in AREAS else 0
rank = applicant["grade"] + bursary
score = applicant["grade"]

## postcode -> bursary: one field decides, while the other is printed
for a in sorted(applicants, key=lambda a: a["surname"]):
    a["score"] = a["grade"]
    if a["postcode"] in AREAS:
        a["bursary"] = 2000
        print(a["surname"], a["postcode"])

## surname -> score, postcode -> bursary: one helper is called on each
def initial(text):
    return text.strip()[0]
score, bursary = initial(applicant["surname"]), initial(applicant["postcode"])

## surname -> score, postcode -> bursary: one helper is given each name
def column(a, name):
    return a[name]
score = column(applicant, "Surname")
bursary = column(applicant, "POSTCODE")

## surname -> score, postcode -> bursary: one helper is given each decision
def put(a, name, value):
    a[name] = value
put(applicant, "score", surname)
put(applicant, "bursary", postcode)

## surname -> score, postcode -> bursary: they share a tuple
name, area = pair = (surname, postcode)
score, bursary = name + pair[0], area + pair[1]

## surname -> score, postcode -> bursary: or a record
notes = {"name": surname, "area": postcode}
score, bursary = notes["name"], notes.get("area")

## surname -> score, postcode -> bursary: or a class
class Note:
    def __init__(self, text):
        self.text = text
first, second = Note(surname), Note(postcode)
score, bursary = first.text, second.text

## surname -> score, postcode -> bursary: or a function that makes closures
def keep(text):
    return lambda: text
first, second = keep(surname), keep(postcode)
score, bursary = first(), second()

## surname -> score, postcode -> bursary: or a variable, one after the other
note = surname
score = note
note = postcode
bursary = note

## surname -> bursary, postcode -> score: they change places
first, second = surname, postcode
first, second = second, first
score, bursary = first, second

## surname -> score, postcode -> score, postcode -> bursary: one condition is inside the other
if postcode in AREAS:
    if surname < "M":
        score = 1
    bursary = 2000

## surname -> score, surname -> bursary, postcode -> bursary: one early exit comes after the other
def mark(a):
    a["rank"] = a["grade"]
    if not a["surname"]:
        return
    a["score"] = a["grade"]
    if not a["postcode"]:
        return
    a["bursary"] = 2000
mark(applicant)

## surname -> rank, postcode -> admitted: each sorts a copy
rank = sorted(applicants, key=lambda a: a["surname"])
admitted = sorted(applicants, key=lambda a: a["postcode"])[:10]

## surname -> rank, postcode -> rank, postcode -> admitted: or the same list, in turn
applicants.sort(key=lambda a: a["postcode"])
admitted = applicants[:10]
applicants.sort(key=lambda a: a["surname"])
rank = list(applicants)

## surname -> score, postcode -> bursary: each has its own file
import json
json.dump({"extra": len(surname)}, open("names.json", "w"))
json.dump({"extra": len(postcode)}, open("areas.json", "w"))
score = json.load(open("names.json"))["extra"]
bursary = json.load(open("areas.json"))["extra"]

## surname -> score, postcode -> bursary: or its own column of one
import csv
sheet = csv.DictWriter(open("list.csv", "w"), ["name", "area"])
sheet.writerow({"name": surname, "area": postcode})
for row in csv.DictReader(open("list.csv")):
    score, bursary = row["name"], row["area"]

## surname -> score, postcode -> bursary: or its own generator
import random
first, second = random.Random(surname), random.Random(postcode)
score, bursary = first.random(), second.random()

## postcode -> rank: a library is given one field's name
rank = table.sort_values("postcode")
print(table.sort_values("surname"))

## surname -> score: a longer name isn't the other field
score = applicant["surname"] + applicant["postcode_checked"] + postcodes

## clear: a decision that lists records which carry both
admitted = [{"surname": a["surname"], "postcode": a["postcode"]} for a in applicants]

## postcode -> admitted: one picks the records, which carry both
admitted = []
for a in applicants:
    if a["postcode"] in AREAS:
        admitted.append({"surname": a["surname"], "postcode": a["postcode"]})

## surname -> admitted: a record holds one under the other's name
admitted = [{"id": a["id"], "postcode": a["surname"]} for a in applicants]

## surname -> admitted: or holds both there
class Offer:
    def __init__(self, a):
        self.postcode = a["postcode"] + a["surname"]
admitted = [Offer(a) for a in applicants]

## postcode -> bursary: a decision that lists records which carry another decision
offers = [{"id": a["id"], "bursary": a["postcode"] in AREAS} for a in applicants]
admitted = offers[:10]

## postcode -> admitted, postcode -> bursary: or that's sorted by it
offers = [{"id": a["id"], "bursary": a["postcode"] in AREAS} for a in applicants]
admitted = sorted(offers, key=lambda offer: offer["bursary"])[:10]
