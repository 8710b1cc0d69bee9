#!/usr/bin/env python3
"""Checks data frames against Python, on random scripts that get a frame, add to it and work out a score.

Each script is run with different ages and then with different postcodes, and is checked with its file listed and not.
If a field changes its score, that has to be reported. If all its steps are exact, then a field has to be clear unless
it's among the columns that those steps go by, however it's printed, saved or carried.
"""

import contextlib
import csv
import random
import re
import sys

import fake_frames
from checker import check_fields

fake_frames.install()

COUNT = int(sys.argv[1]) if len(sys.argv) > 1 else 500
FIELDS = ["age", "postcode"]
CELLS = {"id": [1, 2, 3, 4], "maths": [9, 2, 7, 4], "age": [1, 8, 3, 9], "english": [3, 6, 8, 1], "postcode": [7, 2, 2, 8]}
OTHER_CELLS = {"age": [9, None, 7, 2], "postcode": [1, 9, 6, None]}

# In the steps below, COLUMN is any column, which the step goes by. FIELD is a field that it only carries or shows.
# A step that begins with "~" isn't exact: the checker may take it for a use of any field.
HOLES = {
    "ROWS": [
        "df[COLUMN] > 5",
        "~(df[COLUMN] > 5)",
        "df[COLUMN].between(6, 9)",
        "(df[COLUMN] > 5) & (df[COLUMN] > 1)",
        "df.loc[df[COLUMN] > 5, 'id'].index",
    ],
    "LABEL": ["df[COLUMN].max()", "-df[COLUMN].min() + 2", "-df[COLUMN].max()", "df.index[0] + df[COLUMN].max()"],
    "FILTER": ["ROWS", "lambda d: d[COLUMN] > 5", "lambda d: ~d[COLUMN].between(6, 9)", "lambda d: ROWS"],
    "RULE": ["VALUE", "lambda d: d[COLUMN] + d[COLUMN]", "lambda d: VALUE", "lambda d, name=COLUMN: getattr(d, name)"],
    "NAMES": ["[COLUMN, 'id', COLUMN]", "['id'] + [COLUMN]", "list({COLUMN: 1, 'id': 2})"],
    "PICKED": [
        "df[NAMES]",
        "df.loc[:, NAMES]",
        "df.loc[FILTER, NAMES]",
        "df[NAMES].copy()",
        "df[NAMES].style.data",
        "df[NAMES].fillna(0)",
        "df[[FIELD, 'maths', 'id']][['id', 'maths']]",
    ],
    "VALUE": [
        "df['id'] * 0 + PICKED.sum(axis=1)",
        "df['id'] * 0 + PICKED.apply(lambda row: max(row) + row[0], axis=1)",
        "df['id'] * 0 + PICKED @ 2",
        "df['id'] * 0 + PICKED.dropna()['id']",
        "df[[FIELD, 'id', 'maths']]['maths'] * 2",
        "df[COLUMN].copy()",
        "df[COLUMN] * 2",
        "df[COLUMN] / 2",
        "-df[COLUMN]",
        "round(df[COLUMN].fillna(0))",
        "(df[COLUMN] > 5) * 2",
        "sum(df[name] for name in [COLUMN, COLUMN])",
    ],
}

LOADS = [
    "df = pd.read_csv('applicants.csv')",
    "df = pd.read_table('applicants.csv')",
    "df = pd.read_csv('applicants.csv')[['id', 'maths', 'age', 'english', 'postcode']]",
    "df = pd.read_csv('applicants.csv').loc[:, 'id':'postcode']",
]

# These may come before or after the score is made, and don't set it.
ASIDES = [
    "df = df.copy()",
    "df = df.assign(label=df[FIELD])",
    "df.loc[df[FIELD] > 5, 'room'] = 1",
    "print(df.loc[df[FIELD] > 5, 'id'])",
    "df.loc[ROWS, 'maths'] += 1",
    "df = df.assign(english=RULE)",
    "df = df.assign(label=lambda d: d[FIELD])",
    "print(df[lambda d: d[FIELD] > 5])",
    "print(df[['id', FIELD]], df.loc[:, 'id':'postcode'])",
    "df[[FIELD, 'id']].to_csv('list.csv')",
    "df[[FIELD, 'id']].style.to_html('list.html')",
    "df[df.columns].to_html('list.html')",
    "~df = df.reset_index(drop=True)",
]

COLUMN_SCORES = [
    "df['score'] = VALUE",
    "df = df.assign(score=RULE)",
    "df = df.assign(bonus=RULE, label=lambda d: d[FIELD], score=lambda d: d.bonus * 2)",
    "df = df.assign(**{'bonus': RULE, 'score': lambda d: d['bonus']})",
    "df.loc[FILTER, 'score'] = 1",
    "df.loc[:, 'score'] = VALUE",
    "df.insert(1, 'score', VALUE)",
    "df = df.eval('bonus = ' COLUMN '\\nlabel = ' FIELD '\\nscore = bonus * 2')",
    "~df['score'] = df.loc[:, 'maths':'english'].sum(axis=1)",
]

COLUMN_CHANGES = [
    "df.loc[FILTER, 'score'] += 5",
    "df.loc[ROWS, 'score'] = VALUE",
    "df.loc[ROWS, ['score', 'room']] = 50",
    "df['score'][ROWS] = 50",
    "marks = df['score']\nmarks.loc[ROWS] += 5",
    "marks = df['score'].copy()\nmarks[ROWS] += 5\ndf['score'] = marks",
    "for label in df.index:\n    if (df.at[label, COLUMN] or 0) > 5:\n        df.at[label, 'score'] = 50",
    "~df.loc[ROWS] = 50",
    "~df[df[COLUMN] > 5] = 50",
]

# Most of these use the whole frame, so nothing follows them. The last three only carry the score along.
COLUMN_ENDINGS = [
    "df = df.mask(df[COLUMN] > 5, 50)",
    "df = df.where(lambda d: d[COLUMN] > 5, other=50)",
    "df = df.add(VALUE, axis=0)",
    "df = df.eval('score = score + ' COLUMN)",
    "more = VALUE\ndf.eval('score = score + @more', inplace=True, local_dict={'more': more})",
    "df['total'] = VALUE\ndf = df[['id', FIELD, 'total']].rename(columns={'total': 'score'})",
    "df['total'] = VALUE\ndf = df[['id', FIELD, 'total']]\ndf.columns = ['id', 'label', 'score']",
    "df = VALUE.to_frame('score')",
    "key = COLUMN\ndf = df[['id', key]].merge(pd.DataFrame({key: range(10), 'score': range(10)}), on=key)",
    "key = COLUMN\ndf = pd.merge(pd.DataFrame({key: range(10), 'score': range(10)}), df[['id', key]], how='right')",
    "key = FIELD\ndf = df.merge(pd.DataFrame({key: range(10), 'seat': range(10)}), on=key, how='left')",
    "key = FIELD\ndf = pd.DataFrame({key: range(10), 'seat': range(10)}).merge(df, on=key, how='right')",
    "df = df.sort_values(FIELD).fillna(0)",
]

LONE_SCORES = [
    "score = VALUE",
    "score = df[NAMES].sum(axis=1)",
    "~score = sum(df[name] for name in df.columns)",
    "~score = df.sum(axis=1)",
    "df.loc[df[FIELD].idxmax(), 'room'] = 1\nscore = df['id'].isna()",
    "for label, cell in df[FIELD].items():\n    df.at[label, 'room'] = cell\nscore = df['id'].isna()",
    "df.loc[LABEL, 'room'] = 1\nscore = df['id'].isna()",
    "~score = df[[name for name in df.columns if name != 'id']].sum(axis=1)",
    "score = df['id'] * 0 + df.loc[FILTER, 'id']",
    "score = df['id'] * 0 + df[lambda d: d[COLUMN] > 5]['id']",
    "score = df['id'] * 0 + df.loc[lambda d: d[COLUMN] > 5]['id']",
]

LONE_CHANGES = [
    "score[ROWS] += 5",
    "score.loc[ROWS] = 50",
    "score.loc[lambda marks: ROWS] += 5",
    "score = score.copy()",
    "def favour(marks):\n    marks.loc[ROWS] += 5\nfavour(score)",
]


def run(script, changed=None):
    cells = {name: OTHER_CELLS[name] if name == changed else usual for name, usual in CELLS.items()}
    with open("applicants.csv", "w") as file:
        csv.writer(file, lineterminator="\n").writerows([cells, *zip(*cells.values())])
    variables = {}
    with contextlib.redirect_stdout(None):
        exec(script, variables)
    return (variables["score"] if "score" in variables else variables["df"]["score"]).cells


def make_trial(rng):
    """Returns a script, its policies, the fields that have to be reported, and those that may be."""
    scores, changes = rng.choice([(COLUMN_SCORES, COLUMN_CHANGES)] * 2 + [(LONE_SCORES, LONE_CHANGES)])
    steps = [rng.choice(LOADS), *rng.choices(ASIDES, k=rng.randrange(3)), rng.choice(scores)]
    steps += [rng.choice(rng.choice([ASIDES, changes, changes])) for _ in range(rng.randrange(4))]
    if scores is COLUMN_SCORES:
        steps += rng.choices(COLUMN_ENDINGS, k=rng.randrange(2))
    allowed = set(FIELDS) if any(step.startswith("~") for step in steps) else set()

    def filled(hole):
        if hole[0] in HOLES:
            return f"({fill(rng.choice(HOLES[hole[0]]))})"
        if hole[0] == "FIELD":
            return repr(rng.choice(FIELDS))
        [name] = rng.choices(["maths", "english", *FIELDS], [3, 3, 1, 1])
        allowed.add(name)
        return repr(name)

    def fill(text):
        return re.sub(r"[A-Z]{4,}", filled, text)

    script = "import pandas as pd\n" + "".join(fill(step.removeprefix("~")) + "\n" for step in steps)
    unlisted = {"forbidden": FIELDS, "decisions": ["score"]}
    listed = unlisted | {"inputs": [{"file": "applicants.csv", "columns": list(CELLS)}]}
    return script, [unlisted, listed], {field for field in FIELDS if run(script, field) != run(script)}, allowed


rng = random.Random(int(sys.argv[2]) if len(sys.argv) > 2 else 1)
check_fields([make_trial(rng) for _ in range(COUNT)])
