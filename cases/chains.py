## surname -> rank: a list that's sorted before it becomes the decision
applicants.sort(key=lambda a: a["surname"])
rank = applicants  # ends here
print(rank)

## surname -> rank: or afterwards, under another name
rank = applicants
applicants.sort(key=lambda a: a["surname"])  # ends here
print(rank)

## surname -> rank: or afterwards, before it's copied again
for turn in range(2):
    rank = list(applicants)  # ends here
    applicants.sort(key=lambda a: a["surname"])

## surname -> admitted: the item that holds the field, among others
admitted = []
row = (1, surname)
admitted.append((2, grade))
admitted.append(row)  # ends here
admitted.append((3, grade))
def show(admitted):
    print(admitted)
show(admitted)

## surname -> rank: a list that each turn makes and then fills
for a in applicants:
    a["rank"] = []
    a["rank"].append(a["surname"])  # ends here

## surname -> score: the assignment that's inside the loop
score = 0
for a in sorted(applicants, key=lambda a: a["surname"]):
    score = a["grade"]  # ends here
if late:
    score = 0
print(score)

## surname -> score: a function's result
def score(a):
    if a["grade"] < 40:
        return 0
    return len(a["surname"])  # ends here
print(score(applicant))

## surname -> rank: one that's a list
def rank(rows):
    rows = sorted(rows, key=lambda a: a["surname"])
    return rows  # ends here
print(rank(applicants))

## surname -> rank: a function that does its work in place
def rank(rows):
    rows.sort(key=lambda a: a["surname"])  # ends here
rank(applicants)

## surname -> score: a write under a key that isn't known
applicant["score"] = 1
applicant[column] = surname  # ends here
print(applicant["score"])

## surname -> admitted: a decision that's never set
print(applicant["admitted"])
applicant["admitted"].append(surname)  # ends here

## surname -> rank: a column that may come from a file, and is also set
import csv
csv.writer(open("list.csv", "w")).writerow([1, surname])
for a in csv.DictReader(open("list.csv")):
    print(a["rank"])
    a["rank"] = 1  # ends here

## surname -> score: a decision that's only written under a key that isn't known
record = {}
record[column] = surname
print(record["score"])
