## surname -> score, postcode -> score: the text of an input file is searched
score = 10 if "Smith" in open("applicants.csv").read() else 0

## surname -> score, postcode -> score: a name is counted in it
from pathlib import Path
text = Path("applicants.csv").read_text()
score = text.count("Smith")

## surname -> rank, postcode -> rank: a line is taken by its number, and cut up
rank = open("applicants.csv").readlines()[1][2:]

## surname -> admitted, postcode -> admitted: a row is looked for among a file's
import csv
admitted = ["7", "Smith", "B8"] in csv.reader(open("applicants.csv"))

## clear: the same text is searched for printing, and parsed for the score
import json
text = open("applicants.json").read()
print("Smith" in text)
score = [a["grade"] for a in json.loads(text)]
