## surname -> score, postcode -> score: a whole record is turned into text
applicant = applicants[0]
score = applicant["grade"] + f"{applicant}"

## surname -> score, postcode -> score: a list of records is turned into text
best = data["applicants"][0]["grade"]
score = f"{data}"

## surname -> score, postcode -> score: a key that comes from outside may be the field
score = applicant["grade"] * applicant[settings["column"]]

## surname -> score: a nested record that the field is read from
label = applicant["personal"]["surname"]
score = f"{applicant['personal']}"

## surname -> score: a field that's written to one record may be read from another
first["bonus"] = surname
score = second["bonus"]

## surname -> score, postcode -> score: a list that's changed under an unknown key, and read under a known one
courses[course][0] = surname
score = courses["law"][0]

## surname -> score, postcode -> score: a copy of a record still has its fields
copy = {**applicant}
score = copy["grade"] + f"{copy}"

## surname -> admitted: a decision in the input is changed in place
applicant["admitted"][0] = surname

## clear: other fields of the record, and the whole of those
label = applicant["surname"]
score = applicant["exam"]["maths"] + f"{applicant['exam']}" + applicant.interview

## clear: a table of weights isn't a record
score = weights[applicant["course"]] * applicant["grade"]

## clear: a decision that picks out a record
applicant["label"] = applicant["surname"]
admitted = [applicant]

## clear: digging into the input comes to an end
node = tree
while node:
    node = node["left"][0] if node.left else node.right[i]
score = node["grade"]
