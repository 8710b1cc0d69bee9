"""Stands in for openpyxl, xlrd, gspread and Google's client, as far as sheets.py uses them.

Each has one sheet, which holds the rows of applicants.csv.
"""

import csv
import re
import sys
from types import SimpleNamespace as Stub


def table():
    with open("applicants.csv") as file:
        return list(csv.reader(file))


def block(address):
    """The rows of a range such as "A1:C5", or of one cell."""
    corners = re.findall(r"([A-Z])(\d+)", address)
    (left, top), (right, bottom) = corners[0], corners[-1]
    return [row[ord(left) - 65 : ord(right) - 64] for row in table()[int(top) - 1 : int(bottom)]]


def cells(values):
    return tuple(Stub(value=value) for value in values)


class Worksheet:
    max_row = 5
    values = property(lambda self: map(tuple, table()))
    rows = property(lambda self: map(cells, table()))

    def __iter__(self):
        return self.rows

    def __getitem__(self, key):
        if isinstance(key, int):
            return cells(table()[key - 1])
        if key.isalpha():
            return cells(row[ord(key) - 65] for row in table())
        rows = tuple(map(cells, block(key)))
        return rows if ":" in key else rows[0][0]

    def iter_rows(self, values_only):
        return self.values

    def iter_cols(self, values_only):
        return zip(*table())

    def cell(self, row, column):
        return self[row][column - 1]


class Workbook(dict):
    active = Worksheet()
    worksheets = [active]
    sheetnames = ["UG"]


def install():
    old = Stub(
        nrows=5,
        ncols=3,
        row_values=lambda r: table()[r],
        col_values=lambda c: [row[c] for row in table()],
        cell_value=lambda r, c: table()[r][c],
    )
    online = Stub(
        get=block,
        get_all_values=table,
        get_all_records=lambda: [dict(zip(table()[0], row)) for row in table()[1:]],
        acell=lambda address: Stub(value=block(address)[0][0]),
    )
    client = Stub(open_by_key=lambda key: Stub(sheet1=online, worksheet=lambda name: online))
    values = Stub(get=lambda spreadsheetId, range: Stub(execute=lambda: {"values": table()}))
    service = Stub(spreadsheets=lambda: Stub(values=lambda: values))
    sys.modules.update(
        {
            "openpyxl": Stub(load_workbook=lambda path: Workbook(UG=Workbook.active)),
            "xlrd": Stub(open_workbook=lambda path: Stub(sheet_by_index=lambda n: old, sheets=lambda: [old])),
            "gspread": Stub(service_account=lambda: client),
            "googleapiclient.discovery": Stub(build=lambda name, version: service),
        }
    )
