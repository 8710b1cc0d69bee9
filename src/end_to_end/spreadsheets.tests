// Workbooks that aren't listed.
import server/scenarios
import ../main { admitted_policy, expect_clear, expect_failure, score_policy }

test "a bonus that goes by a workbook's unpacked row is influenced" with scenarios {
  script = """
    import openpyxl
    sheet = openpyxl.load_workbook("applicants.xlsx").active
    for number, family, grade in sheet.iter_rows(min_row=2, values_only=True):
        score = grade + (5 if family.startswith("Mac") else 0)
        print(number, score)
    """
  expect_failure(score_policy, script, ["INFLUENCED: surname -> score"])
}

test "a list whose ties are broken by a sheet's second column is influenced" with scenarios {
  script = """
    import xlrd
    sheet = xlrd.open_workbook("applicants.xls").sheet_by_index(0)
    rows = [sheet.row_values(r) for r in range(1, sheet.nrows)]
    rows.sort(key=lambda row: (-row[2], row[1]))
    admitted = [row[0] for row in rows[:10]]
    """
  expect_failure(admitted_policy, script, ["INFLUENCED: surname -> admitted"])
}

test "cells may be printed, and rows that are paired with the heading are read by name"
    with scenarios {
  script = """
    import openpyxl
    sheet = openpyxl.load_workbook("applicants.xlsx").active
    for row in sheet.iter_rows(min_row=2, values_only=True):
        print(row[0], row[1])
    rows = sheet.iter_rows(values_only=True)
    heading = next(rows)
    apps = [dict(zip(heading, row)) for row in rows]
    for a in apps:
        a["score"] = int(a["grade"])
        print(a["surname"], a["score"])
    """
  expect_clear(score_policy, script, ["score"])
}
