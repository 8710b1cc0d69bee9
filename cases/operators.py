## surname -> score: a list that's extended in place, under another name
bonuses = []
same = bonuses
if surname:
    same += [5]
score = bonuses[0]

## surname -> admitted: a list that's repeated
admitted = [1] * surname

## surname -> score: a dict that's merged in place
record = {"bonus": 0}
same = record
same |= {"bonus": surname}
score = record["bonus"]

## surname -> score, postcode -> score: a record that's formatted
score = applicant["grade"], "%(surname)s" % applicant

## surname -> score: a search for the field's value
score = applicant["surname"] in ["Smith", "Jones"]

## surname -> score: a search of a list that holds the field
score = "Smith" in [applicant["surname"]]

## surname -> score: whether the record has the field
score = "surname" in applicant

## surname -> score: whether a key was added
if surname:
    applicant["flag"] = True
score = "flag" in applicant

## surname -> score: whether the field is None
score = applicant["surname"] is None

## surname -> score: whether a list is empty
notes = []
if surname:
    notes += [1]
score = not notes

## clear: two lists of applicants are joined
label = home[0]["surname"]
score = (home + overseas)[0]["grade"]

## clear: a sum that starts from a field leaves that field alone
total = applicant["grade"]
total += applicant["surname"]
score = applicant["grade"]

## clear: a record is tested, or looked for
applicant["label"] = applicant["surname"]
if applicant is not None and "grade" in applicant and applicant not in [other]:
    score = 1

## surname -> score: a list in the input that's extended under another name
same = marks
if surname:
    same += [1]
score = len(marks)

## surname -> score: a list that's repeated in place
marks = same = [1]
same *= len(surname)
score = len(marks)

## surname -> score: a set that loses the field in place
left = same = {"Smith", "Jones"}
same -= {surname}
score = len(left)

## surname -> score: a chain of comparisons
score = "A" < surname < "M"
