#!/usr/bin/env python3
"""Checks that a spreadsheet's cell counts as any field if it's read by position, and as its own if by name.

The sheet is opened by some library, and its rows are got in some way. A score that goes by their second cell has to
be reported, and be clear if that cell is only printed. Once the rows are paired with the heading, it has to be
reported exactly if it goes by the surname. The libraries are the stand-ins in fake_sheets.py. See trials.py.
"""

from itertools import cycle, product

import fake_sheets
from trials import compare

fake_sheets.install()

BOOK = 'import openpyxl\nbook = openpyxl.load_workbook("applicants.xlsx")\n'
OPENPYXL = [BOOK + f"sheet = {way}\n" for way in ["book.active", 'book["UG"]', "book.worksheets[0]", "book[book.sheetnames[0]]"]]
OLD_BOOK = 'import xlrd\nbook = xlrd.open_workbook("applicants.xls")\n'
XLRD = [OLD_BOOK + f"sheet = {way}\n" for way in ["book.sheet_by_index(0)", "book.sheets()[0]"]]
ONLINE_BOOK = 'import gspread\nbook = gspread.service_account().open_by_key("key")\n'
GSPREAD = [ONLINE_BOOK + f"sheet = {way}\n" for way in ["book.sheet1", 'book.worksheet("UG")']]
API = ['from googleapiclient.discovery import build\nsheet = build("sheets", "v4").spreadsheets()\n']

# How it's opened, and how all its rows are got as values, with the heading first.
ROWS = [
    (OPENPYXL, "list(sheet.iter_rows(values_only=True))"),
    (OPENPYXL, "list(sheet.values)"),
    (OPENPYXL, "list(itertools.islice(sheet.values, 9))"),
    (OPENPYXL, "[[cell.value for cell in row] for row in sheet.rows]"),
    (OPENPYXL, "[tuple(str(cell.value or '').strip() for cell in row) for row in sheet]"),
    (OPENPYXL, "[[cell.value for cell in sheet[r]] for r in range(1, sheet.max_row + 1)]"),
    (OPENPYXL, "[[cell.value for cell in sheet[r]] for r in range(1, 6)]"),
    (OPENPYXL, "[[cell.value for cell in row] for row in sheet['A1:C5']]"),
    (OPENPYXL, "[[cell.value for cell in row] for row in sheet[f'A1:C{sheet.max_row}']]"),
    (OPENPYXL, "[[sheet.cell(row=r, column=c).value for c in range(1, 4)] for r in range(1, 6)]"),
    (XLRD, "[sheet.row_values(r) for r in range(sheet.nrows)]"),
    (XLRD, "[[sheet.cell_value(r, c) for c in range(sheet.ncols)] for r in range(sheet.nrows)]"),
    (GSPREAD, "sheet.get_all_values()"),
    (GSPREAD, "sheet.get('A1:C5')"),
    (API, "sheet.values().get(spreadsheetId='key', range='UG').execute().get('values', [])"),
]

BY_POSITION = [
    "found = [row[1] for row in rows]",
    "found = [row[-2] for row in rows]",
    "found = [family for number, family, grade in rows]",
    "found = [rest[0] for number, *rest in rows]",
    "found = [row[1:2] for row in rows]",
    "found = sum(1 for row in rows if row[1])",
    "found = sum('Smith' in row for row in rows)",
    "found = [cell for row in rows for cell in row]",
    "found = list(map(str, rows))",
    "found = list(zip(*rows))[1]",
    "found = [a.family for a in map(collections.namedtuple('Row', 'id family grade')._make, rows)]",
    "found = [{h: row[1] for h in heading}['grade'] for row in rows]",
    "found = dict(row[:2] for row in rows)",
    "found = [(lambda number, family, grade: family)(*row) for row in rows]",
    "found = {row[len(row) - 3]: row[len(row) - 2] for row in rows}",
    "found = len({row[len(row) - 2]: 1 for row in rows})",
    "found = [list(dict(zip(heading, row)).values())[1] for row in rows]",
    "found = [dict(zip(['id', 'family', 'grade'], row))['family'] for row in rows]",
    "found = dict(zip(heading, max(rows, key=lambda row: row[1])))['id']",
    "best = rows[0]\nfor row in rows:\n    if row[-2] > best[-2]: best = row\nfound = dict(zip(heading, best))['id']",
]

BY_ADDRESS = [
    (OPENPYXL, "sheet['B2'].value"),
    (OPENPYXL, "[sheet[f'B{r}'].value for r in range(2, 6)]"),
    (OPENPYXL, "[sheet['B' + str(r)].value for r in range(2, 6)]"),
    (OPENPYXL, "[cell.value for cell in sheet['B']]"),
    (OPENPYXL, "sheet[2][1].value"),
    (OPENPYXL, "sheet.cell(2, 2).value"),
    (OPENPYXL, "list(sheet.iter_cols(values_only=True))[1]"),
    (XLRD, "sheet.cell_value(1, 1)"),
    (XLRD, "sheet.col_values(1)"),
    (GSPREAD, "sheet.acell('B2').value"),
    (GSPREAD, "sheet.get('B2:B5')"),
    (GSPREAD, "[family for _, family, _ in (a.values() for a in sheet.get_all_records())]"),
]

# How the records are made, and how a field is read from one.
PAIRINGS = [
    ("apps = [dict(zip(heading, row)) for row in rows]", "a['X']"),
    ("names = [h.strip().lower() if h else '' for h in heading]\napps = [dict(zip(names, row)) for row in rows]", "a['X']"),
    ("apps = [{h: v for h, v in zip(heading, row) if v is not None} for row in rows]", "a.get('X')"),
    ("apps = [{heading[i]: row[i] for i in range(len(heading))} for row in rows]", "a['X']"),
    ("apps = []\nfor row in rows:\n    a = {}\n    for i, h in enumerate(heading): a[h] = row[i]\n    apps.append(a)", "a['X']"),
    ("assert 'X' in heading\napps = [dict(zip(heading, row)) for row in rows]", "a['X']"),
    ("apps = [dict(itertools.zip_longest(heading, row)) for row in rows]", "a['X']"),
    ("apps = [{k: str(v) for k, v in dict(zip(heading, row)).items()} for row in rows]", "a['X']"),
    ("apps = [dict(zip(['id', 'surname', 'grade'], row)) for row in rows]", "a['X']"),
    ("Row = collections.namedtuple('Row', heading)\napps = [Row(*row) for row in rows]", "a.X"),
]

# The rows stay as they are, and a column is looked up in the heading.
LOOKUPS = [
    ("apps = rows", "a[heading.index('X')]"),
    ("apps, at = rows, {name: i for i, name in enumerate(heading)}", "a[at['X']]"),
]

BY_NAME = [
    "score = [FIELD for a in apps]",
    "score = sorted(apps, key=lambda a: FIELD)[:2]\nscore[:] = [ID for a in score]",
    "best = sorted(apps, key=lambda a: FIELD)[:2]\nscore = [ID for a in best if FIELD is not None]",
]

SPLITS = ["heading, *rows = table\n", "heading, rows = table[0], table[1:]\n"]


def tables(way):
    return [f"{way(ways, n)}table = {rows}\n{SPLITS[n % 2]}" for n, (ways, rows) in enumerate(ROWS)]


found = [table + use for table, use in product(tables(lambda ways, n: ways[n % len(ways)]), BY_POSITION)]
found += [f"{way}found = {use}" for ways, use in BY_ADDRESS for way in ways]


def by_name(field):
    # A sheet may be taken for a record, which is a false alarm of its own, if it's picked from a list or by a key, or
    # is read both by a key that's worked out and by an attribute.
    plain = [table for table in tables(lambda ways, _: ways[0]) if "max_row" not in table]
    cases = list(zip(product(plain, PAIRINGS), cycle(BY_NAME + BY_NAME[:1])))
    cases += product(product(plain, LOOKUPS), [BY_NAME[0], BY_NAME[2]])
    made = [
        f"{table}{pairing.replace('X', field)}\n{use}".replace("FIELD", read.replace("X", field)).replace("ID", read.replace("X", "id"))
        for (table, (pairing, read)), use in cases
    ]
    return made + [f"{way}score = [a['{field}'] for a in sheet.get_all_records()]" for way in GSPREAD]


compare(
    real=[script.replace("found", "score") for script in found] + by_name("surname"),
    blind=[script + "\nprint(found)\nscore = 1" for script in found] + by_name("grade"),
)
