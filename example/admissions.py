import csv

WEIGHTS = {"maths": 2, "english": 1, "interview": 3}
LOW_INCOME_AREAS = {"B8", "L5", "M40"}


def mark(applicant):
    applicant["score"] = sum(int(applicant[part]) * weight for part, weight in WEIGHTS.items())
    if applicant["postcode"].split()[0] in LOW_INCOME_AREAS:
        applicant["bursary"] = 2000


with open("applicants.csv", newline="") as file:
    applicants = list(csv.DictReader(file))

applicants.sort(key=lambda a: a["surname"])
for applicant in applicants:
    mark(applicant)
    print(applicant["surname"], applicant["score"])

applicants.sort(key=lambda a: -a["score"])
for place, applicant in enumerate(applicants, 1):
    applicant["rank"] = place
