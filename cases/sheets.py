## surname -> score, postcode -> score: a cell that's read by its address
import openpyxl
sheet = openpyxl.load_workbook("applicants.xlsx")["Applicants"]
score = sheet["B2"].value  # rows: 1 may read any field; 2 sets score

## surname -> score, postcode -> score: a cell that's read by a position that's worked out
import xlrd
sheet = xlrd.open_workbook("applicants.xls").sheet_by_index(0)
cell = sheet.cell_value(1, column - 1)  # rows: 1 may read any field; 2 sets cell
score = cell  # rows: 3 sets score

## surname -> score, postcode -> score: a function that nothing calls is given a sheet
def score(source):
    return [row[1] for row in source.iter_rows(values_only=True)]

## surname -> score, postcode -> score: or one that it only reads by address
def score(sheet, line):
    return sheet[f"B{line}"].value

## surname -> score, postcode -> score: a function writes points into the sheet that it's given
import openpyxl
def score(source):
    for line in range(2, 9):
        source.cell(line, 4).value = source.cell(line, 2).value
    return 7
score(openpyxl.load_workbook("applicants.xlsx").active)

## surname -> score, postcode -> score: pandas reads a workbook, and its rows are unpacked
import pandas
for number, family, grade in pandas.read_excel("applicants.xlsx").values:
    score = len(family)

## surname -> score, postcode -> score: or a column is picked by its position
import pandas
score = pandas.read_excel("applicants.xlsx").iloc[:, 1]

## surname -> score, postcode -> score: or by its number, for want of a heading
import pandas
score = pandas.read_excel("applicants.xlsx", header=None)[1]

## clear: pandas reads a workbook's column by name
import pandas
score = pandas.read_excel("applicants.xlsx")["grade"]

## postcode -> score: a data frame pairs a sheet's rows with its heading
import gspread, pandas
rows = gspread.service_account().open_by_key(key).sheet1.get_all_values()
table = pandas.DataFrame(rows[1:], columns=rows[0])
score = table["grade"] + table["postcode"]

## surname -> score, postcode -> score: that doesn't hide which rows it was given
import gspread, pandas
rows = gspread.service_account().open_by_key(key).sheet1.get_all_values()
table = pandas.DataFrame([row for row in rows if row[-2] < "M"], columns=rows[0])
score = table["grade"]

## surname -> score, postcode -> score: an online sheet that's fetched as CSV
import csv, requests
page = requests.get(f"https://docs.google.com/spreadsheets/d/{key}/export?format=csv")
score = [row[1] for row in csv.reader(page.text.splitlines())]

## clear: unless it's read by name
import csv, io, requests
page = requests.get(f"https://docs.google.com/spreadsheets/d/{key}/export?format=csv")
page.raise_for_status()
score = [row["grade"] for row in csv.DictReader(io.StringIO(page.text))]

## surname -> score, postcode -> score: another library's range
import xlwings
number, family, grade = xlwings.Book("applicants.xlsx").sheets[0].range("A2:C2").value
score = family

## surname -> score, postcode -> score: a method of a sheet that isn't known
import pygsheets
score = pygsheets.authorize().open_by_key(key).sheet1.fetch_second_column()

## postcode -> score: a script names the columns for itself, and leaves out the postcode
import openpyxl
for row in openpyxl.load_workbook("applicants.xlsx").active.values:
    score = dict(zip(["id", "surname", "area", "grade"], row))["area"]

## clear: a sheet's name, its size and its records' keys aren't cells
import gspread, openpyxl
book = openpyxl.load_workbook("applicants.xlsx")
score = [book["UG"].max_row for name in book.sheetnames if name.startswith("2027")]
rank = [a["GPA"] for a in gspread.service_account().open_by_key(key).sheet1.get_all_records()]

## clear: writing to a cell doesn't read it
import openpyxl
def score(grades, sheet):
    for line, grade in enumerate(grades):
        sheet.cell(line, 4).value = grade
        sheet["E1"].value = "Checked"
score([1, 2], openpyxl.load_workbook("marks.xlsx").active)

## clear: a workbook is read by name, saved, and read by name again
import openpyxl
def load(book):
    rows = book.active.iter_rows(values_only=True)
    heading = next(rows)
    return [dict(zip(heading, row)) for row in rows]
book = openpyxl.load_workbook("applicants.xlsx")
for a in load(book):
    book.active.append([a["id"], a["grade"]])
book.save("marked.xlsx")
score = [a["grade"] for a in load(openpyxl.load_workbook("marked.xlsx"))]

## clear: a library's rows that aren't a sheet's
import bands
score = [high for low, high in bands.fetch()]

## surname -> score, postcode -> score: an address is read on something that isn't known to be a sheet
def score(page):
    return page["B2"].value

## surname -> score, postcode -> score: Excel itself
import win32com.client
excel = win32com.client.Dispatch("Excel.Application")
score = excel.Workbooks.Open(path).Worksheets(1).Cells(2, 2).Value

## surname -> score, postcode -> score: a sheet's method is kept for later
get = sheet.cell
score = get(2, 2).value

## surname -> score, postcode -> score: rows of two cells make a dict
score = dict(sheet.iter_rows(max_col=2, values_only=True))

## surname -> score, postcode -> score: the rows of one column
score = list(sheet.iter_rows(min_col=2, max_col=2, values_only=True))

## surname -> score, postcode -> score: a table that's keyed by a cell isn't a paired row
names = {row[-1]: row[-2] for row in sheet.values}
score = names["1001"]

## surname -> score, postcode -> score: a cell is changed by another before it's paired
rows = sheet.values
heading = next(rows)
for row in rows:
    cells = list(row)
    cells[2] += len(cells[1])
    score = dict(zip(heading, cells))["grade"]

## postcode -> score: a row is paired with its heading by attribute
class Applicant:
    pass
rows = sheet.values
heading = next(rows)
for row in rows:
    a = Applicant()
    for name, cell in zip(heading, row):
        setattr(a, name, cell)
    score = a.postcode

## clear: lists of paired rows only carry the fields
rows = sheet.values
heading = next(rows)
applicants = [dict(zip(heading, row)) for row in rows]
admitted = sorted(applicants, key=lambda a: a["grade"])[:10]
rank = [a for a in applicants if a not in admitted and "interview" in a]

## surname -> score, postcode -> score: a paired row is merged into another, and read by position
rows = sheet.values
heading = next(rows)
a = {}
a.update(zip(heading, next(rows)))
score = list(a.values())[1]

## surname -> score, postcode -> score: a cell's address isn't its heading
score = {cell.coordinate: cell.value for row in sheet.rows for cell in row}["B2"]
