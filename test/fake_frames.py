"""Stands in for pandas, as far as frames.py uses it. Every cell is a number, or None if it's blank."""

import csv
import operator
import sys
from types import SimpleNamespace as Stub


def cell(value, label):
    return value.cells.get(label) if isinstance(value, Series) else value


def given(value, holder):
    return value(holder) if callable(value) else value


def labels(index, rows):
    """The labels that a condition, a list, a slice or one label picks."""
    if isinstance(rows, Series):
        return [label for label in index if rows.cells[label]]
    if isinstance(rows, slice):
        return index[rows]
    return rows if isinstance(rows, list) else [rows]


def cellwise(operation):
    def method(self, other=None):
        pairs = {label: (own, cell(other, label)) for label, own in self.cells.items()}
        return Series({label: operation(a or 0, b or 0) for label, (a, b) in pairs.items()})

    return method


class Series:
    def __init__(self, cells):
        self.cells = cells

    __add__ = __radd__ = cellwise(operator.add)
    __mul__ = cellwise(operator.mul)
    __truediv__ = cellwise(operator.truediv)
    __gt__ = cellwise(operator.gt)
    __and__ = cellwise(operator.and_)
    __neg__ = cellwise(lambda a, _: -a)
    __invert__ = cellwise(lambda a, _: not a)
    __abs__ = __round__ = cellwise(lambda a, _: round(abs(a)))
    fillna = cellwise(lambda a, b: a or b)
    loc = property(lambda self: self)
    index = property(lambda self: list(self.cells))

    def __getitem__(self, rows):
        return Series({label: self.cells[label] for label in labels(self.index, given(rows, self))})

    def __setitem__(self, rows, value):
        self.cells.update({label: cell(value, label) for label in labels(self.index, given(rows, self))})

    def between(self, low, high):
        return Series({label: low <= (own or 0) <= high for label, own in self.cells.items()})

    def isna(self):
        return Series({label: own is None for label, own in self.cells.items()})

    def max(self):
        return max(own or 0 for own in self.cells.values())

    def min(self):
        return min(own or 0 for own in self.cells.values())

    def idxmax(self):
        return max(self.cells, key=lambda label: self.cells[label] or 0)

    def items(self):
        return list(self.cells.items())

    def copy(self):
        return Series(dict(self.cells))

    def to_frame(self, name):
        return DataFrame({name: self})

    def tolist(self):
        return list(self.cells.values())


class ByLabel:
    def __init__(self, frame):
        self.frame = frame

    def __getitem__(self, key):
        rows, columns = key if isinstance(key, tuple) else (key, self.frame.columns)
        if isinstance(columns, slice):
            names = self.frame.columns
            columns = names[names.index(columns.start) : names.index(columns.stop) + 1]
        if isinstance(rows, int):
            return self.frame[columns].cells[rows]
        rows, picked = given(rows, self.frame), self.frame[columns]
        return picked[rows] if isinstance(picked, Series) else picked.only_rows(rows)

    def __setitem__(self, key, value):
        rows, columns = key if isinstance(key, tuple) else (key, self.frame.columns)
        rows = given(rows, self.frame)
        if isinstance(rows, int):
            for column in self.frame.series.values():
                column.cells.setdefault(rows, None)
        for name in [columns] if isinstance(columns, str) else columns:
            self.frame.series.setdefault(name, Series(dict.fromkeys(self.frame.index)))[rows] = value


class DataFrame:
    def __init__(self, series):
        self.series = {
            name: column.copy() if isinstance(column, Series) else Series(dict(enumerate(column)))
            for name, column in series.items()
        }

    def set_columns(self, names):
        self.series = dict(zip(names, self.series.values()))

    columns = property(lambda self: list(self.series), set_columns)
    index = property(lambda self: next(iter(self.series.values())).index)
    loc = at = property(ByLabel)
    style = property(lambda self: Stub(data=self, to_html=self.to_html))

    def __getattr__(self, name):
        return self.series[name]

    def __getitem__(self, key):
        key = given(key, self)
        if isinstance(key, str):
            return self.series[key]
        if isinstance(key, list):
            return DataFrame({name: self.series[name] for name in key})
        return self.only_rows(key)

    def only_rows(self, rows):
        return DataFrame({name: column[rows] for name, column in self.series.items()})

    def __setitem__(self, key, value):
        self.loc[(slice(None), key) if isinstance(key, str | list) else key] = value

    def copy(self):
        return DataFrame(self.series)

    def assign(self, **columns):
        frame = self.copy()
        for name, value in columns.items():
            frame[name] = given(value, frame)
        return frame

    def insert(self, position, name, value):
        self[name] = value

    def eval(self, text, inplace=False, local_dict={}):
        frame = self if inplace else self.copy()
        for line in text.replace("@", "").splitlines():
            name, formula = line.split(" = ")
            frame[name] = eval(formula, local_dict | frame.series)
        return frame

    def mask(self, rows, other):
        frame = self.copy()
        frame.loc[given(rows, self)] = other
        return frame

    def where(self, rows, other):
        return self.mask(~given(rows, self), other)

    def add(self, other, axis):
        return DataFrame({name: column + other for name, column in self.series.items()})

    def rename(self, columns):
        return DataFrame({columns.get(name, name): column for name, column in self.series.items()})

    def sort_values(self, name):
        order = sorted(self.index, key=lambda label: self[name].cells[label] or 0)
        return self.only_rows(order)

    def merge(self, other, on=None, how="inner"):
        """One side's keys are all different. The other's rows keep their labels."""
        if how == "right":
            return other.merge(self, on, "left")
        [key] = [on] if on else set(self.columns) & set(other.columns)
        found = {each: label for label, each in other[key].cells.items()}
        rows = {label: found.get(each) for label, each in self[key].cells.items() if how == "left" or each in found}
        added = {name: Series({a: other[name].cells.get(b) for a, b in rows.items()}) for name in other.columns}
        return DataFrame(added | self.only_rows(list(rows)).series)

    def reset_index(self, drop):
        return self.copy()

    def row(self, label):
        return [column.cells[label] for column in self.series.values()]

    def apply(self, function, axis):
        return Series({label: function([each or 0 for each in self.row(label)]) for label in self.index})

    def sum(self, axis):
        return self.apply(sum, axis)

    def __matmul__(self, weight):
        return self.sum(axis=1) * weight

    def fillna(self, value):
        return DataFrame({name: column.fillna(value) for name, column in self.series.items()})

    def dropna(self):
        return self[Series({label: None not in self.row(label) for label in self.index})]

    def to_html(self, path):
        with open(path, "w") as file:
            print(*map(self.row, self.index), file=file)

    to_csv = to_html


def read_csv(path):
    with open(path) as file:
        heading, *rows = csv.reader(file)
    cells = [[int(text) if text else None for text in column] for column in zip(*rows)]
    return DataFrame({name: Series(dict(enumerate(column))) for name, column in zip(heading, cells)})


def install():
    sys.modules["pandas"] = Stub(read_csv=read_csv, read_table=read_csv, DataFrame=DataFrame, merge=DataFrame.merge)
