## surname -> score: an address is its own column
import openpyxl
book = openpyxl.load_workbook("applicants.xlsx")
sheet = book.active
score = sheet["B2"].value  # rows: 1 reads surname; 2 sets score

## postcode -> score: on any sheet
import openpyxl
book = openpyxl.load_workbook("applicants.xlsx")
sheet = book.active
score = book["UG"]["$C$2"].value + book.worksheets[1]["D"][0].value + sheet["AB1"].value

## postcode -> score: its row may be worked out
import openpyxl
book = openpyxl.load_workbook("applicants.xlsx")
sheet = book.active
score = [sheet[f"C{r}"].value + sheet["D" + str(r)].value + sheet["A%d" % r].value for r in lines]

## surname -> score, postcode -> score: but not its column
import openpyxl
book = openpyxl.load_workbook("applicants.xlsx")
sheet = book.active
score = sheet[f"{letter}2"].value

## surname -> score, postcode -> score: a key may be an address
import openpyxl
book = openpyxl.load_workbook("applicants.xlsx")
sheet = book.active
score = sheet[chr(66)][3].value

## postcode -> score: a block's rows are read by position
import openpyxl
book = openpyxl.load_workbook("applicants.xlsx")
sheet = book.active
score = [area.value + grade.value for _, area, grade in sheet[f"B2:D{last}"]]

## postcode -> score: a range of whole columns
import openpyxl
book = openpyxl.load_workbook("applicants.xlsx")
sheet = book.active
score = sheet["C:D"][0][0].value

## postcode -> score: rows are read by position
import openpyxl
book = openpyxl.load_workbook("applicants.xlsx")
sheet = book.active
score = [row[-2] + row[3] for row in sheet.iter_rows(min_row=2, values_only=True)]
rank = sheet[2][0].value, sheet.max_row, book.sheetnames
admitted = list(sheet.values)[:9]

## surname -> score: they begin at a later column
import openpyxl
book = openpyxl.load_workbook("applicants.xlsx")
sheet = book.active
score = [row[0].value for row in sheet.iter_rows(min_col=2)]

## surname -> score, postcode -> score: or at one that's worked out
import openpyxl
book = openpyxl.load_workbook("applicants.xlsx")
sheet = book.active
score = [row[3].value for row in sheet.iter_rows(min_col=first)]

## surname -> score, postcode -> score: they're filled out to a later one
import openpyxl
book = openpyxl.load_workbook("applicants.xlsx")
sheet = book.active
score = [row[-4].value for row in sheet.iter_rows(max_col=5)]

## surname -> score: the rows of one column
import openpyxl
book = openpyxl.load_workbook("applicants.xlsx")
sheet = book.active
score = list(sheet.iter_rows(min_col=2, max_col=2, values_only=True))

## postcode -> score: columns are picked by position
import openpyxl
book = openpyxl.load_workbook("applicants.xlsx")
sheet = book.active
score = list(sheet.columns)[2], [c.value for cells in sheet.iter_cols(4, 4) for c in cells]

## postcode -> score: openpyxl counts from 1
import openpyxl
book = openpyxl.load_workbook("applicants.xlsx")
sheet = book.active
score = [sheet.cell(r, 3).value + sheet.cell(row=r, column=4).value for r in range(2, 9)]

## postcode -> score: xlrd counts from 0
import xlrd
sheet = xlrd.open_workbook("applicants.xlsx").sheet_by_index(0)
score = sheet.cell_value(1, 2), sheet.col_values(3), sheet.row_values(1, 2)[1], sheet.row(1)[0].value

## surname -> score, postcode -> score: a column's number is worked out
import openpyxl
book = openpyxl.load_workbook("applicants.xlsx")
sheet = book.active
score = sheet.cell(2, column).value

## postcode -> score: another library's address
import xlwings
score = xlwings.Book("applicants.xlsx").sheets[0].range("C2:D2").value

## surname -> score, postcode -> score: a cell leads to another
import openpyxl
book = openpyxl.load_workbook("applicants.xlsx")
sheet = book.active
score = sheet["A2"].offset(0, 1).value

## surname -> score, postcode -> score: a column is deleted
import openpyxl
book = openpyxl.load_workbook("applicants.xlsx")
sheet = book.active
book["UG"].delete_cols(1)
score = sheet["A2"].value + next(sheet.values)[0]

## clear: a row is
import openpyxl
book = openpyxl.load_workbook("applicants.xlsx")
sheet = book.active
sheet.delete_rows(1)
score = [row[3] for row in sheet.values]

## surname -> score, postcode -> score: a library is given the sheet
import openpyxl
book = openpyxl.load_workbook("applicants.xlsx")
sheet = book.active
import tools
score = tools.rank(sheet)

## surname -> score, postcode -> score: a method that isn't known, or one that's kept
import openpyxl
book = openpyxl.load_workbook("applicants.xlsx")
sheet = book.active
get = sheet.cell
score = get(2, 2).value

## clear: a workbook with no forbidden column influences nothing
import openpyxl, tools
sheet = openpyxl.load_workbook("marks.xlsx").active
score = [str(row) for row in sheet.iter_rows()], sheet[key], tools.rank(sheet)

## surname -> score, postcode -> score: a computed name may be a workbook that isn't listed
import openpyxl
score = openpyxl.load_workbook(path).active["Z2"].value

## postcode -> score: its rows may still be paired with the heading
import openpyxl
rows = openpyxl.load_workbook(path).active.iter_rows(values_only=True)
heading = [name.lower() for name in next(rows)]
for row in rows:
    a = dict(zip(heading, row))
    score = a["id"] + a["postcode"]

## postcode -> score: rows are paired cell by cell
import xlrd
sheet = xlrd.open_workbook("applicants.xlsx").sheet_by_index(0)
keys = [sheet.cell_value(0, c) for c in range(sheet.ncols)]
for r in range(1, sheet.nrows):
    a = {keys[c]: sheet.cell_value(r, c) for c in range(sheet.ncols)}
    score = a["grade"] + a["postcode"]

## surname -> score: a cell is written, and read in another way
import openpyxl
book = openpyxl.load_workbook("applicants.xlsx")
sheet = book.active
for row in sheet.iter_rows():
    row[3].value = len(row[1].value)
score = [row[3] for row in book["UG"].values]

## surname -> score: or is written to a sheet that's been added
import openpyxl
book = openpyxl.load_workbook("applicants.xlsx")
sheet = book.active
book.create_sheet("New")["D1"] = sheet["B2"].value
score = book["New"]["D1"].value

## clear: that isn't part of the other sheets
import openpyxl
book = openpyxl.load_workbook("applicants.xlsx")
sheet = book.active
out = book.create_sheet("Letters")
for r in range(2, 9):
    score = sheet.cell(r, 4).value
    out.append([sheet.cell(r, 2).value, score])

## clear: marks are written to a workbook that's saved and read again
import openpyxl
book = openpyxl.load_workbook("applicants.xlsx")
sheet = book.active
for r in range(2, 9):
    sheet.cell(r, sheet.max_column + 1).value = sheet.cell(r, 4).value
book.save("applicants.xlsx")
score = [row[4] for row in openpyxl.load_workbook("applicants.xlsx").active.values]

## surname -> score: a block is given by its corners
import openpyxl
book = openpyxl.load_workbook("applicants.xlsx")
sheet = book.active
score = [row[0].value for row in sheet["B2":f"D{last}"]]
