## surname -> rank: a decision's function numbers the input records in surname order
def rank(applicants):
    for place, a in enumerate(sorted(applicants, key=lambda a: a["surname"])):
        a["position"] = place  # ends here
rank(applicants)

## surname -> rank: a decision's function sorts a list that it isn't given
def rank():
    applicants.sort(key=lambda a: a["surname"])  # ends here
rank()

## surname -> score: a decision is a counter, with a key that's written out
from collections import Counter
score = Counter()
score["extra"] += len(applicant["surname"])

## surname -> score: a decision is a table that's loaded and then changed
import json
score = json.load(open("marks.json"))
score["extra"] = len(applicant["surname"])

## surname -> rank: a loaded table's list is sorted in place
import json
rank = json.load(open("courses.json"))
rank["maths"].sort(key=lambda a: a["surname"])

## clear: a decision's function tidies the field, prints it and writes a letter
def rank(applicants):
    for place, a in enumerate(applicants):
        a["surname"] = a["surname"].title()
        a["position"] = place
        print(a["surname"])
        open("letters.txt", "a").write(a["surname"])
for a in applicants:
    a["label"] = a["surname"].upper()
rank(applicants)

## clear: a decision's function fills a table of its own, and prints that
from rich.table import Table
def rank(applicants):
    table = Table()
    for place, a in enumerate(applicants):
        a["position"] = place
        table.add_row(a["surname"])
    print(table)
rank(applicants)
