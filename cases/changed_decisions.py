## surname -> rank: a decision's function numbers the input records in surname order
def rank(applicants):
    for place, a in enumerate(sorted(applicants, key=lambda a: a["surname"])):
        a["position"] = place  # ends here
rank(applicants)

## surname -> rank: a decision's function sorts a list that it isn't given
def rank():
    applicants.sort(key=lambda a: a["surname"])  # ends here
rank()

## surname -> score: a decision is a counter, with a key that's written out
from collections import Counter
score = Counter()
score["extra"] += len(applicant["surname"])

## surname -> score: a decision is a table that's loaded and then changed
import json
score = json.load(open("marks.json"))
score["extra"] = len(applicant["surname"])

## surname -> rank: a loaded table's list is sorted in place
import json
rank = json.load(open("courses.json"))
rank["maths"].sort(key=lambda a: a["surname"])

## clear: a decision's function tidies the field, prints it and writes a letter
def rank(applicants):
    for place, a in enumerate(applicants):
        a["surname"] = a["surname"].title()
        a["position"] = place
        print(a["surname"])
        open("letters.txt", "a").write(a["surname"])
for a in applicants:
    a["label"] = a["surname"].upper()
rank(applicants)

## clear: a decision's function fills a table of its own, and prints that
from rich.table import Table
def rank(applicants):
    table = Table()
    for place, a in enumerate(applicants):
        a["position"] = place
        table.add_row(a["surname"])
    print(table)
rank(applicants)

## surname -> rank: a function that nothing calls numbers its applicants, and returns them
def rank(applicants):
    for place, a in enumerate(sorted(applicants, key=lambda a: a["surname"])):
        a["position"] = place  # ends here
    return applicants

## surname -> rank: a method that nothing calls sorts its list, and returns a count
class Round:
    def rank(self):
        self.applicants.sort(key=lambda a: a["surname"])  # ends here
        return len(self.applicants)

## clear: a method that nothing calls gathers text for printing
class Round:
    def __init__(self, applicants):
        self.applicants, self.lines, self.text = applicants, [], ""
    def rank(self, out):
        for a in sorted(self.applicants, key=lambda a: a["surname"]):
            self.lines.append(a["surname"])
            self.text += f"{a['surname']}\n"
            out.write(a["surname"])
        return len(self.applicants)

## surname -> rank: the applicants are reached through another decision
class Round:
    def rank(self):
        for a in self.admitted:
            a["position"] = len(a["surname"])
        return 1
office = Round()
office.admitted = applicants[:10]
office.rank()

## surname -> rank: the list's earlier order breaks the ties
def rank(rows):
    rows.sort(key=lambda a: a["grade"])  # ends here
    return len(rows)
applicants.sort(key=lambda a: a["surname"])
rank(applicants)

## surname -> rank: a library sorts a table in place
import pandas
def rank(table):
    table.sort_values("surname", inplace=True)
    return len(table)
rank(pandas.DataFrame(load()))

## surname -> rank: a function that returns nothing numbers the records that a library hands back
import itertools
def rank(home, overseas):
    for a in itertools.chain(home, overseas):
        a["position"] = len(a["surname"])
rank(home, overseas)

## surname -> rank: the applicants are a list of ids
def rank(ids, people):
    ids.sort(key=lambda each: people[each]["surname"])
    return len(ids)
rank([a["id"] for a in applicants], people)

## surname -> score: a record holds the field under another name
class Entry:
    def __init__(self, name):
        self.name = name.title()
    def score(self):
        self.points = len(self.name)
        return True
Entry(surname).score()

## postcode -> score: a label that's written to a record counts
def score(a):
    a["label"] = a["postcode"].upper()
    return a["grade"]
score(applicant)

## clear: a function that returns a value fills a library's objects for printing
import pandas, rich.table, tqdm
def rank(applicants, table, bar):
    for place, a in enumerate(applicants):
        a["position"] = place
        table.add_row(a["surname"])
        bar.set_description(a["surname"])
    frame = pandas.DataFrame(applicants)
    frame["name"] = frame["surname"]
    print(frame.sort_values("name"))
    return len(applicants)
rank(applicants, rich.table.Table(), tqdm.tqdm())

## clear: a function that returns a value changes a list that it isn't given
def score(a):
    if not a["surname"]:
        nameless.append(a)
    return a["grade"]
nameless = []
score(applicant)

## surname -> score: one that returns nothing covers the lines that it gathers
def score(a, lines):
    lines.append(a["surname"])
score(applicant, [])

## surname -> rank: a method replaces its list with a sorted copy
class Round:
    def __init__(self, rows):
        self.rows = rows
    def rank(self):
        self.rows = sorted(self.rows, key=lambda a: a["surname"])
        return 1
Round(applicants).rank()

## surname -> score: a part of a record is changed in place
def score(a):
    a["notes"].append(a["surname"])
    return 1
score(applicant)

## clear: moving records doesn't count a label that they had already
def rank(rows):
    rows[:] = sorted(rows, key=lambda a: a["grade"])
    return 1
rank([{"id": a["id"], "name": a["surname"], "grade": a["grade"]} for a in applicants])

## clear: a function that returns a value keeps a tally and notes for printing
def score(a, tally, notes, rows):
    tally[a["surname"][0]] += 1
    notes[a["id"]] = f"{a['surname']}"
    rows.append((a["surname"], 1))
    return a["grade"]
score(applicant, {}, {}, [])

## surname -> score: the records have neither the field nor an id
def score(rows, people):
    for a in rows:
        a["points"] = len(people[a["ref"]]["surname"])
    return 1
score([{"ref": int(line)} for line in lines], people)

## surname -> score: nor has the only one that it's given
def score(a, name):
    a["points"] = len(name)
    return 1
score({"grade": int(grade)}, surname)

## surname -> rank: the applicants are plain numbers
def rank(numbers, people):
    numbers.sort(key=lambda number: people[number]["surname"])
    return 1
rank(list(range(9)), people)

## clear: a method is given no record, and gathers lines that it sorts
class Marker:
    def __init__(self):
        self.lines = []
    def score(self, grade, name):
        self.lines.append(name)
        self.lines.sort()
        return grade
Marker().score(grade, surname)

## clear: rows for printing are gathered under a heading
def score(a, table):
    table.append([a["surname"], a["grade"]])
    return a["grade"]
score(applicant, [["Name", "Grade"]])
