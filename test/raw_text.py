#!/usr/bin/env python3
"""Checks that the text of an input file counts as every field, until it's parsed into records.

The text is read in some way, and passed on in another. A score that's worked out from the text has to be reported.
One that's worked out from the parsed grades has to be clear, though the same answer is printed. See trials.py.
"""

from itertools import product

from trials import compare

READS = [
    'text = open("FILE").read()',
    'text = pathlib.Path("FILE").read_text()',
    'text = pathlib.Path("FILE").read_bytes().decode()',
    'with open("FILE") as file:\n    text = file.read().strip()',
    'def load(path): return {"text": open(path).read()}\ntext = load("FILE")["text"]',
]

USES = [
    '"Smith" in text',
    '"Smith" in "x" + text',
    'text.count("Smith")',
    'text.index("3")',
    'text.find("Smith")',
    "len(text)",
    "text[-6]",
    "text[19:40]",
    "list(text)",
    "text.splitlines()[-1][2:]",
    'text.split("0")[1]',
]

PARSES = [
    ("applicants.json", "json.loads(text)"),
    ("applicants.csv", "csv.DictReader(text.splitlines())"),
]

LINES = [
    'open("applicants.csv").readlines()[1][2]',
    '"Adams" in open("applicants.csv").readlines()[1]',
    '"0,Adams,0\\n" in open("applicants.csv").readlines()',
    '"0,Adams,0\\n" in open("applicants.csv")',
    '["0", "Adams", "0"] in csv.reader(open("applicants.csv"))',
]

real = [f"{read}\nscore = {use}".replace("FILE", "applicants.csv") for read, use in product(READS, USES)]
real += [f"score = {use}" for use in LINES]
blind = [
    f'{read}\nprint({use})\nscore = [a["grade"] for a in {parse}]'.replace("FILE", file)
    for read, use, (file, parse) in product(READS, USES, PARSES)
]
blind += ['score = [a["grade"] for a in csv.DictReader(open("applicants.csv").readlines())]']
compare(real, blind)
