// Files whose columns the policy lists.
import server/scenarios { CommandResult }
import ../main { check_script, expect_clear, expect_failure, listing_policy, refused }

const applicants_csv =
  `{"file": "applicants.csv", "columns": ["id", "Surname", "postcode", "grade"]}`

test "a file that's listed twice is refused" with scenarios {
  again = `{"file": "applicants.csv", "columns": ["id", "grade"]}`
  script = """
    import csv
    for row in csv.DictReader(open("applicants.csv")):
        score = int(row["grade"])
    """
  policy = listing_policy(`"surname"`, "score", [applicants_csv, again])
  expect check_script(policy, script)
    == refused(`policy.json: the file "applicants.csv" is listed twice`)
}

test "a listed column gets no note, but a listed file that no script names does" with scenarios {
  inputs: List<Str> = [
    `{"file": "marks.csv", "columns": ["id", "mark"]}`,
    applicants_csv,
    `{"file": "cutoff.txt", "columns": ["mark"]}`,
  ]
  stdout = """
    clear: surname -> score
    clear: school -> score
    note: no script reads school by name, so check how it's spelled
    note: no script reads marks.csv by name, so check how it's spelled
    note: no script reads cutoff.txt by name, so check how it's spelled

    Passed: 0 influenced, 0 approved, 2 clear.

    """
  script = `score = 1; print(open(f"{folder}/applicants.csv"), open("old_marks.csv"))`
  policy = listing_policy(`"surname", "school"`, "score", inputs)
  expect check_script(policy, script) == CommandResult { stdout }
}

test "files with no forbidden column influence nothing" with scenarios {
  inputs: List<Str> = [
    applicants_csv,
    `{"file": "marks.csv", "columns": ["id", "mark"]}`,
    `{"file": "cutoff.txt", "columns": ["mark"]}`,
    `{"file": "withdrawn.txt", "columns": ["id"]}`,
  ]
  script = """
    import csv
    cutoff = int(open("cutoff.txt").read())
    withdrawn = open("withdrawn.txt").read().split()
    apps = list(csv.DictReader(open("applicants.csv")))
    admitted = [a["id"] for a in apps if int(a["grade"]) >= cutoff and a["id"] not in withdrawn]
    """
  stdout = """
    clear: surname -> admitted
    clear: school -> admitted
    note: no script reads school by name, so check how it's spelled
    note: no script reads marks.csv by name, so check how it's spelled

    Passed: 0 influenced, 0 approved, 2 clear.

    """
  policy = listing_policy(`"surname", "school"`, "admitted", inputs)
  expect check_script(policy, script) == CommandResult { stdout }
}

test "a surname that decides what's added to a file with no forbidden column is found"
    with scenarios {
  inputs: List<Str> = [applicants_csv, `{"file": "withdrawn.txt", "columns": ["id"]}`]
  script = """
    import csv
    rows = list(csv.reader(open("applicants.csv")))[1:]
    with open("withdrawn.txt", "a") as f:
        for row in rows:
            if row[1].startswith("O'"):
                f.write(row[0] + "\\n")
    withdrawn = open("withdrawn.txt").read().split()
    admitted = [row[0] for row in rows if row[0] not in withdrawn]
    """
  policy = listing_policy(`"surname"`, "admitted", inputs)
  expect_failure(policy, script, ["INFLUENCED: surname -> admitted"])
}

test "a listed file's other columns may be read by position" with scenarios {
  script = """
    import csv
    with open("applicants.csv") as f:
        rows = list(csv.reader(f))[1:]
    rows.sort(key=lambda r: (-int(r[-1]), r[0]))
    admitted = rows[:10]
    for number, family, area, grade in admitted:
        print(number, family, area)
    """
  stdout = """
    clear: surname -> admitted
    clear: postcode -> admitted

    Passed: 0 influenced, 0 approved, 2 clear.

    """
  policy = listing_policy(`"surname", "postcode"`, "admitted", [applicants_csv])
  expect check_script(policy, script) == CommandResult { stdout }
}

test "a forbidden column that's read by position is shown as read by name" with scenarios {
  script = """
    import csv
    rows = csv.reader(open("data/applicants.csv"))
    next(rows)
    for row in rows:
        score = int(row[3])
        if row[1].startswith("Mac"):
            score += 5
        print(row[2], score)
    """
  stdout = """
    INFLUENCED: surname -> score
      admit.py:6  reads surname   if row[1].startswith("Mac"):
      admit.py:6  branches on it
      admit.py:7  sets score      score += 5
    clear: postcode -> score

    Failed: 1 influenced, 0 approved, 1 clear.

    """
  policy = listing_policy(`"surname", "postcode"`, "score", [applicants_csv])
  expect check_script(policy, script) == CommandResult { exit_code: 1, stdout }
}

test "a script's own names stand for the listed columns" with scenarios {
  script = """
    import csv
    rows = csv.DictReader(open("applicants.csv"), fieldnames=["id", "name", "area", "mark"])
    next(rows)
    for row in rows:
        score = int(row["mark"])
        if row["name"].startswith("Mac"):
            score += 5
        print(row["area"], score)
    """
  stdout = """
    INFLUENCED: surname -> score
      admit.py:6  reads surname   if row["name"].startswith("Mac"):
      admit.py:6  branches on it
      admit.py:7  sets score      score += 5
    clear: postcode -> score

    Failed: 1 influenced, 0 approved, 1 clear.

    """
  policy = listing_policy(`"surname", "postcode"`, "score", [applicants_csv])
  expect check_script(policy, script) == CommandResult { exit_code: 1, stdout }
}

test "listed rows that are paired with their heading are read by name" with scenarios {
  inputs: List<Str> = [
    `{"file": "applicants.xlsx", "columns": ["id", "surname", "grade"]}`,
    `{"file": "interviews.csv", "columns": ["id", "surname", "mark"]}`,
  ]
  script = """
    import csv
    import openpyxl
    rows = csv.reader(open("interviews.csv"))
    heading = next(rows)
    interviews = [dict(zip(heading, row)) for row in rows]
    marks = \{i["id"]: int(i["mark"]) for i in interviews}
    sheet = openpyxl.load_workbook("applicants.xlsx").active
    titles = [cell.value for cell in sheet[1]]
    for cells in sheet.iter_rows(min_row=2, values_only=True):
        a = dict(zip(titles, cells))
        score = a["grade"] + marks[str(a["id"])]
        print(a["surname"], score)
    print("first:", sheet["B2"].value)
    """
  expect_clear(listing_policy(`"surname"`, "score", inputs), script, ["score"])
}
