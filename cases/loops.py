## surname -> score: a loop over the records that the field picked
picked = []
for a in applicants:
    if a["surname"] < "M":
        picked += [a]
for a in picked:
    a["score"] = 1

## surname -> score: a loop over the field's letters
score = 0
for letter in applicant["surname"]:
    score += 1

## surname -> score: a list of columns that includes the field
for column in ["maths", "surname"]:
    score = applicant[column]

## surname -> score, postcode -> score: a loop over all of a record's keys
score = applicant["grade"]
for column in applicant:
    score += applicant[column]

## surname -> rank: a sort that's written by hand
for i in positions:
    if applicants[i]["surname"] > applicants[i + 1]["surname"]:
        applicants[i], applicants[i + 1] = applicants[i + 1], applicants[i]
for a in applicants:
    a["rank"] = counter

## surname -> score: one applicant's surname stops the rest from being scored
for a in applicants:
    a["score"] = a["grade"]
    if a["surname"] == "Smith":
        break

## clear: a list of columns that leaves the field out
for a in applicants:
    label = a["surname"]
    a["score"] = 0
    for column in ["maths", "english"]:
        a["score"] += a[column]

## clear: a loop over a field's own list
for a in applicants:
    label = a["surname"]
    for mark in a["marks"]:
        score = mark * 2
