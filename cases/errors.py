## surname -> score: an exit under a condition on the field
import sys
if applicant["surname"] == "Smith":
    sys.exit(1)
score = applicant["grade"]

## surname -> score: an assertion about the field
assert applicant["surname"].isascii(), "odd name"
score = applicant["grade"]

## surname -> score: a function raises, and its caller's caller catches it
def check(a):
    if "-" in a["surname"]:
        raise ValueError("double-barrelled")
def mark(a):
    check(a)
    a["score"] = a["grade"]
for a in applicants:
    try:
        mark(a)
    except ValueError:
        pass

## surname -> score: a handler of another class doesn't stop the error
try:
    if surname:
        raise KeyError()
except ValueError:
    pass
score = 1

## surname -> score: an error that a recursive call raises
def walk(n):
    if n:
        walk(n - 1)
        record["score"] = 1
    elif surname:
        raise ValueError()
walk(3)

## surname -> score: a lookup of the field that may fail
bonus = 0
try:
    ALUMNI[applicant["surname"]]
    bonus = 5
except KeyError:
    pass
score = bonus

## surname -> score: a field that may be missing
try:
    applicant["surname"]
except:
    score = 0

## surname -> score: an unpacking that may fail
try:
    first, second = surname.split("-")
except ValueError:
    pass
else:
    score = 5

## surname -> score: an error that's suppressed
from contextlib import suppress
with suppress(ValueError):
    int(surname)
    score = 5

## surname -> score: a handler sees a value that the body later overwrites
try:
    note = surname
    grade = int(text)
    note = 0
except ValueError:
    score = note

## surname -> score: the error carries the field
try:
    raise ValueError(surname)
except ValueError as error:
    score = str(error)

## surname -> score: a cleanup runs on the way out of a loop
note = 0
while more:
    try:
        break
    finally:
        note = surname
score = note

## surname -> score: a try inside a function whose result is printed
def mark(a):
    try:
        a["surname"]
    except KeyError:
        a["score"] = 0
print(mark(applicant))

## clear: printing under a condition on the field, inside a try
name = applicant["surname"]
try:
    if name < "M":
        print(applicant["grade"], [a["id"] for a in applicants if a["surname"] < "M"])
    score = 1
except Exception:
    pass

## clear: an error that's caught only skips the rest of its own try
try:
    if not applicant["surname"]:
        raise ValueError("no surname")
    print(applicant["surname"])
except ValueError as error:
    print(error)
score = applicant["grade"]

## clear: printing inside a try
for a in applicants:
    try:
        print("%s:" % a["surname"].upper())
        a["score"] = int(a["grade"])
    except Exception:
        a["score"] = 0

## clear: a handler for something else
try:
    name = applicant["surname"]
    score = int(applicant["grade"])
except ValueError:
    print(name)

## clear: a handler that only reports a crash
import sys
try:
    initial = applicant["surname"][0]
    print(initial)
    score = applicant["grade"]
except Exception as error:
    sys.exit(str(error))

## clear: a cleanup runs whether or not the body exits
def mark(a):
    try:
        if a["surname"]:
            return
    finally:
        a["score"] = a["grade"]
mark(applicant)

## refused: a context manager of the script's own
from contextlib import contextmanager
@contextmanager
def marking():
    yield
score = 1

## surname -> score: a return isn't stopped by a handler
def mark(a):
    try:
        if a["surname"]:
            return
    except ValueError:
        pass
    a["score"] = 1
mark(applicant)

## surname -> score: a handler of a group
try:
    if surname:
        raise ValueError()
    score = 1
except* ValueError:
    pass

## postcode -> score: a handler skips the applicant, though it may raise again
for a in applicants:
    try:
        int(a["postcode"])
    except ValueError:
        if lenient:
            continue
        raise
    a["score"] = a["grade"]

## surname -> score: a letter is looked for under the surname
try:
    open(f"references/{applicant['surname']}.txt")
    score = 10
except FileNotFoundError:
    score = 0

## surname -> score: the classes that are caught are in a variable
MISSING = (KeyError, IndexError)
try:
    ALUMNI[applicant["surname"]]
    score = 10
except MISSING:
    score = 0

## postcode -> admitted: a library's base class refuses some records
from pydantic import BaseModel, ValidationError
class Address(BaseModel):
    area: int
try:
    Address(area=applicant["postcode"])
    admitted = True
except ValidationError:
    admitted = False

## surname -> score: an argument parser exits
import argparse
parser = argparse.ArgumentParser()
if not applicant["surname"]:
    parser.error("a name is missing")
score = applicant["grade"]

## clear: an error that's raised again only has the field in its message
for a in applicants:
    try:
        if not a["grade"]:
            raise ValueError(a["surname"])
    except ValueError as error:
        print(a["surname"].encode())
        raise error
    a["score"] = a["grade"]

## clear: a cleanup breaks out of a loop of its own, which drops no error
try:
    if applicant["surname"] < "M":
        print("first half")
finally:
    for file in files:
        break
score = applicant["grade"]

## postcode -> admitted, postcode -> bursary: one record that can't be saved stops them all
import csv
for a in applicants:
    if a["postcode"] == "B8":
        a["bursary"] = 2000
try:
    csv.DictWriter(open("offers.csv", "w"), ["id"]).writerows(applicants)
    admitted = True
except ValueError:
    admitted = False

## postcode -> bursary: but not if the handler is for another error
import csv
for a in applicants:
    if a["postcode"] == "B8":
        a["bursary"] = 2000
try:
    csv.DictWriter(open("offers.csv", "w"), ["id"]).writerows(applicants)
    admitted = True
except OSError:
    admitted = False

## clear: the rows are printed as CSV
import csv, sys
for a in applicants:
    a["score"] = a["grade"]
csv.DictWriter(sys.stdout, ["surname", "score"], extrasaction="ignore").writerows(applicants)
