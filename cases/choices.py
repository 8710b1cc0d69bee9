## surname -> score: the field picks which of two scored records is kept
plain, raised = {"score": grade}, {"score": grade + 5}
results.append(raised if surname < "M" else plain)  # ends here

## postcode -> bursary: the records only differ in another decision
for a in applicants:
    plain = {"id": a["id"], "score": a["grade"]}
    helped = {**plain, "bursary": 2000}
    results.append(helped if a["postcode"] == "B8" else plain)

## surname -> score: a band is merged into a copy of the applicant
BANDS = {"Adams": {"label": "A", "score": 3}, "Young": {"label": "B", "score": 1}}
results = [{**a, **BANDS[a["surname"]]} for a in applicants]

## surname -> score: a picked record is copied
plain, raised = {"score": grade}, {"score": grade + 5}
chosen = raised if surname < "M" else plain
results.append(dict(chosen.copy(), year=2027))

## surname -> score: a picked record is saved
import json
plain, raised = {"score": grade}, {"score": grade + 5}
json.dump(raised if surname < "M" else plain, open("result.json", "w"))

## clear: a picked record is written to the console
import csv, sys
plain, raised = {"score": grade}, {"score": grade + 5}
csv.DictWriter(sys.stdout, ["score"]).writerow(raised if surname < "M" else plain)

## surname -> score: a function that's called in order to print keeps a picked record
def mark(applicants):
    results = []
    for a in applicants:
        plain, raised = {"score": a["grade"]}, {"score": a["grade"] + 5}
        results.append(raised if a["surname"] < "M" else plain)
    return results
print(mark(applicants))

## surname -> score: a function that nothing calls returns a picked record
def mark(a):
    plain, raised = {"id": a["id"], "score": a["grade"]}, {"id": a["id"], "score": a["grade"] + 5}
    return [plain, raised][a["surname"] < "M"]

## surname -> score: map picks each record
def mark(a):
    plain, raised = {"score": a["grade"]}, {"score": a["grade"] + 5}
    return raised if a["surname"] < "M" else plain
results = list(map(mark, applicants))

## surname -> score: one line makes all of an applicant's choices
for a in applicants:
    options = [{"id": a["id"], "score": a["grade"] + bonus} for bonus in (0, 5)]
    results.append(options[a["surname"] < "M"])

## surname -> score: a band is searched for
BANDS = [{"before": limit, "score": points} for limit, points in [("M", 5), ("~", 0)]]
results = [next(band for band in BANDS if a["surname"] < band["before"]) for a in applicants]

## surname -> score: the bands are classes
class High: score = 5
class Low: score = 0
for a in applicants:
    a.band = High() if a.surname < "M" else Low()

## surname -> score: the bands are loaded with their scores
import json
bands = json.load(open("bands.json"))
for a in applicants:
    a["band"] = bands[a["surname"]]
print([a["band"]["score"] for a in applicants])

## surname -> score: a family shares its best score
best = {}
for a in applicants:
    best[a["surname"]] = {"score": a["grade"]}
results = [best[a["surname"]] for a in applicants]

## surname -> score: only some applicants are given a band
HIGH = {"score": 5}
for a in applicants:
    if a["surname"] < "M":
        bands[a["id"]] = HIGH

## clear: applicants that are written out are filtered to print
results = [{"surname": "Adams", "score": 3}, {"surname": "Young", "score": 5}]
shown = [r for r in results if r["surname"] < "M"]
print(shown)

## clear: applicants are looked up by name to print
for a in applicants:
    a["score"] = a["grade"]
by_name = {a["surname"]: a for a in applicants}
shown = [by_name[name] for name in sorted(a["surname"] for a in applicants)]
print(shown)

## clear: a record that the course has picked is filed by name to print
early, late, by_name = [], [], {}
for a in applicants:
    plain, raised = {"id": a["id"], "score": a["grade"]}, {"id": a["id"], "score": a["grade"] + 5}
    result = raised if a["course"] == "law" else plain
    by_name[a["surname"]] = result
    if a["surname"] < "M":
        early.append(result)
    else:
        late.append(result)
print(early, late, by_name)

## clear: the field picks between a record and a labeled copy of it
for a in applicants:
    result = {"id": a["id"], "score": a["grade"]}
    shown.append({**result, "room": 1} if a["surname"] < "M" else result)

## clear: two lists of applicants are gone through to print some
home = [{"surname": a["surname"], "score": a["grade"]} for a in home_rows]
overseas = [{"surname": a["surname"], "score": a["grade"] + 1} for a in overseas_rows]
shown = []
for group in (home, overseas):
    for r in group:
        if r["surname"] < "M":
            shown.append(r)
print(shown)

## clear: the bands that the course has given are gathered to print
BANDS = {"law": {"score": 3}, "art": {"score": 2}}
for a in applicants:
    a["band"] = BANDS[a["course"]]
first = sorted(applicants, key=lambda a: a["surname"])[:10]
rows = [[a["surname"], a["band"]["score"]] for a in first]

## surname -> score: but the field may swap one for another
LOW, HIGH = {"score": 1}, {"score": 5}
for a in applicants:
    a["band"] = HIGH if a["course"] == "law" else LOW
    band = a["band"]
    if a["surname"] < "M":
        band = HIGH
    results.append(band)

## clear: the same, for the records of a list
results = [{"surname": a["surname"], "score": a["grade"]} for a in applicants]
shown = [{**r, "room": 1} if r["surname"] < "M" else r for r in results]
listed = []
for r in results:
    if r["surname"] < "M":
        listed.append(r)
    else:
        listed.append(dict(r, room=2))

## surname -> score: the best of an applicant's options goes by the field
for a in applicants:
    options = [{"id": a["id"], "score": a["grade"] + bonus} for bonus in (0, 5)]
    results.append(max(options, key=lambda r: r["score"] * (a["surname"] < "M")))

## surname -> score: bands that have the field are searched for each applicant
BANDS = [{"surname": "Adams", "score": 3}, {"surname": "Li", "score": 1}]
results = [next(b for b in BANDS if b["surname"] == a["surname"]) for a in applicants]

## surname -> score: a band is written out with an id
BANDS = {"Adams": {"id": 1, "score": 3}}
results = [BANDS.get(a["surname"]) for a in applicants]

## surname -> score: a picked record is pushed on a heap
import heapq
plain, raised = {"score": 1}, {"score": 2}
heapq.heappush(heap, (number, raised if surname < "M" else plain))

## clear: the bands that the course has given are filed by name
BANDS = {"law": {"score": 3}, "art": {"score": 2}}
results = {}
for a in applicants:
    results[a["surname"]] = BANDS[a["course"]]
rows = [(name, results[name]["score"]) for name in sorted(results)]

## clear: the first of each course's applicants is gathered to print
for course in courses:
    results = [{"surname": a["surname"], "score": a["grade"]} for a in applicants]
    shown.append(min(results, key=lambda r: r["surname"]))

## clear: an applicant is picked at a position that's worked out from the applicants' own fields
for a in applicants:
    a["score"] = a["grade"]
people = list(applicants)
for b in applicants:
    chosen.append(people[(len(b["surname"]) + b["grade"]) % 2])

## surname -> score: a band is picked at a position that's worked out from its own field and an applicant's
for band in bands:
    band["score"] = band["points"]
    print(band["surname"])
table = list(bands)
for a in applicants:
    results.append(table[a["surname"] + table[0]["offset"]])

## surname -> score: scored records with neither an id nor the field may be bands
for row in rows:
    row["score"] = row["grade"]
def pick(a):
    return [row for row in rows if a["surname"] > row["town"]]

## clear: the same records are applicants once their id is read
for row in rows:
    row["score"] = row["grade"]
    print(row["id"])
def pick(a):
    return [row for row in rows if a["surname"] > row["town"]]

## surname -> score: the field picks between two loaded lists, whose scores are only read later
import json
first, second = json.load(open("first.json")), json.load(open("second.json"))
final = [x if a["surname"] < "M" else y for a, x, y in zip(applicants, first, second)]  # ends here
print([r["score"] for r in final])

## postcode -> bursary: two lists only differ in another decision
plain = [{"id": a["id"], "score": a["grade"]} for a in applicants]
helped = [{**p, "bursary": 2000} for p in plain]
final = [h if a["postcode"] == "B8" else p for a, p, h in zip(applicants, plain, helped)]

## surname -> score: a pool maps a pick over two lists
plain = [{"id": a["id"], "score": a["grade"]} for a in applicants]
raised = [{"id": a["id"], "score": a["grade"] + 5} for a in applicants]
final = pool.map(lambda a, p, r: r if a["surname"] < "M" else p, applicants, plain, raised)
fair = pool.map(lambda a, p, r: r if a["course"] == "law" else p, applicants, plain, raised)
print([a["postcode"] for a in applicants])

## clear: both of an applicant's marks are gathered to print
plain = [{"id": a["id"], "score": a["grade"]} for a in applicants]
raised = [{"id": a["id"], "score": a["grade"] + 5} for a in applicants]
morning = [(a, p, r) for a, p, r in zip(applicants, plain, raised) if a["surname"] < "M"]
rows = [[a["surname"], p["score"], r["score"]] for a, p, r in morning]

## clear: the first by name is searched for in one list that has both kinds of mark
plain = [{"surname": a["surname"], "score": a["grade"]} for a in applicants]
raised = [{"surname": a["surname"], "score": a["grade"] + 5} for a in applicants]
final = [r if a["course"] == "law" else p for a, p, r in zip(applicants, plain, raised)]
first = final[0]
for r in final:
    if r["surname"] < first["surname"]:
        first = r
shown.append(first)

## surname -> score: a namesake's score is filed under an applicant's id
results = [{"id": a["id"], "surname": a["surname"], "score": a["grade"]} for a in applicants]
by_name = {r["surname"]: r for r in results}
for a in applicants:
    found = by_name.get(a["surname"])
    if found:
        points[a["id"]] = found["score"]  # ends here

## clear: the scores of some applicants are filed under their own ids, to print
results = [{"id": a["id"], "surname": a["surname"], "score": a["grade"]} for a in applicants]
for n, a in enumerate(applicants):
    if a["surname"] < "M":
        own = results[n]
        shown[a["id"]] = own["score"]
for r in sorted(results, key=lambda r: r["surname"])[:10]:
    number = r["id"]
    page[number] = r["score"]

## surname -> score: the field picks an applicant's class, which has the score
class Plain:
    score = 1
    def __init__(self, a): self.id = a["id"]
class Ordinary(Plain): pass
class Raised(Plain): score = 5
results = [(Raised if a["surname"] < "M" else Ordinary)(a) for a in applicants]

## surname -> score: a data class works its score out again on replace
from dataclasses import dataclass, replace
@dataclass
class Result:
    grade: int
    bonus: int = 0
    def __post_init__(self): self.score = self.grade + self.bonus
results = [replace(Result(a["grade"]), bonus=5 * (a["surname"] < "M")) for a in applicants]

## surname -> score: one line scores both of the records that the field picks between
for a in applicants:
    plain, raised = {"id": a["id"], "bonus": 0}, {"id": a["id"], "bonus": 5}
    for r in (plain, raised):
        r["score"] = a["grade"] + r["bonus"]
    results.append(raised if a["surname"] < "M" else plain)

## surname -> score: each applicant's two scores were paired earlier
pairs = [({"id": a["id"], "score": 1}, {"id": a["id"], "score": 6}) for a in applicants]
results = [pair[a["surname"] < "M"] for a, pair in zip(applicants, pairs)]
print([pair[a["postcode"] == "B8"] for a, pair in zip(applicants, pairs)])

## surname -> score: each applicant's options were listed earlier
options = [[{"id": a["id"], "score": bonus} for bonus in (0, 5)] for a in applicants]
results = [own[a["surname"] < "M"] for a, own in zip(applicants, options)]

## surname -> score: a band's score is added up with the grade
BANDS = {"A": {"score": 5}}
points = [sum((a["grade"], BANDS[a["surname"][0]]["score"])) for a in applicants]

## surname -> score: a band's score is negated
BANDS = {"A": {"score": 5}}
points = [-BANDS[a["surname"][0]]["score"] for a in applicants]

## surname -> score: a band's score is stored in a database
BANDS = {"A": {"score": 5}}
for a in applicants:
    db.execute("insert into points values (?, ?)", (a["id"], BANDS[a["surname"][0]]["score"]))

## surname -> score: another applicant's score is kept beside an id
results = [{"id": int(a["id"]), "surname": a["surname"], "score": a["grade"]} for a in applicants]
first = min(results, key=lambda r: r["surname"])
final = [{"id": r["id"], "points": max(r["score"], first["score"])} for r in results]

## clear: the scores of some applicants are kept beside their own ids, to print
results = [{"id": int(a["id"]), "surname": a["surname"], "score": a["grade"]} for a in applicants]
page = sorted(results, key=lambda r: r["surname"])[:10]
rows = [(r["id"], r["score"]) for r in page]
rows += [[a["id"], r["score"]] for a, r in zip(applicants, results) if a["surname"] < "M"]
rows += [(r["id"], r["score"] if r["surname"] < "M" else "later") for r in results]

## clear: a picked applicant's score is noted in another field of the same records
for a in applicants:
    a["score"] = a["grade"]
first = min(applicants, key=lambda a: a["surname"])
for a in applicants:
    a["gap"] = a["score"] - first["score"]
