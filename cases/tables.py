## surname -> score, postcode -> score: a data frame's rows are unpacked
import pandas as pd
table = pd.read_csv("applicants.csv")
for number, family, grade in table.values:
    score = len(family)

## surname -> score, postcode -> score: they're sorted whole
import pandas as pd
table = pd.read_csv("applicants.csv")
score = [row for row in sorted(table.values.tolist())]

## surname -> score, postcode -> score: some are picked by name, and then read by position
import pandas as pd
table = pd.read_csv("applicants.csv")
score = [row[-2] for row in table[table.grade > 5].values]

## surname -> score, postcode -> score: a column is picked by its position
import pandas as pd
table = pd.read_csv("applicants.csv")
score = table.iloc[:, 1]

## surname -> score, postcode -> score: or from the end
import pandas as pd
table = pd.read_csv("applicants.csv")
score = table.iloc[:, -2]

## surname -> score, postcode -> score: or a cell
import pandas as pd
table = pd.read_csv("applicants.csv")
score = [table.iat[line, 1] for line in range(len(table))]

## surname -> score, postcode -> score: or a row, and then a cell
import pandas as pd
table = pd.read_csv("applicants.csv")
score = table.iloc[0]["grade"] + table.iloc[0][1]

## surname -> score, postcode -> score: or the whole of a row
import pandas as pd
table = pd.read_csv("applicants.csv")
score = sorted(range(9), key=lambda line: tuple(table.iloc[line]))

## surname -> score, postcode -> score: a column is picked by its place in the heading
import pandas as pd
table = pd.read_csv("applicants.csv")
score = table[table.columns[1]]

## surname -> score, postcode -> score: or in a list of the heading
import pandas as pd
table = pd.read_csv("applicants.csv")
names = list(table.columns)
score = table[names[1]]

## surname -> score, postcode -> score: or in a list of the frame
import pandas as pd
table = pd.read_csv("applicants.csv")
score = table[list(table)[1]]

## surname -> score, postcode -> score: or by a slice of the heading
import pandas as pd
table = pd.read_csv("applicants.csv")
score = table[table.columns[1:]]

## surname -> score, postcode -> score: a frame is turned on its side
import pandas as pd
table = pd.read_csv("applicants.csv")
score = table.T

## surname -> score, postcode -> score: a frame with no heading has numbers for names
import pandas as pd
score = pd.read_csv("applicants.csv", header=None)[1].str.len()

## surname -> score, postcode -> score: a column is made the index by its position
import pandas as pd
score = pd.read_csv("applicants.csv", index_col=1)["grade"].sort_index()

## surname -> score, postcode -> score: another of pandas' readers, with a computed name
import pandas as pd, sys
score = [row[2] for row in pd.read_table(sys.argv[1]).itertuples()]

## surname -> score, postcode -> score: an array's column
import numpy as np
table = np.loadtxt("applicants.csv", dtype=str, delimiter=",")
score = table[:, 1]

## surname -> score, postcode -> score: an array's rows
import numpy as np
table = np.loadtxt("applicants.csv", dtype=str, delimiter=",")
score = [row[-2] for row in table[1:]]

## surname -> score, postcode -> score: an array that's made a list
import numpy as np
table = np.loadtxt("applicants.csv", dtype=str, delimiter=",")
score = table.tolist()[1][1]

## surname -> score, postcode -> score: an array's columns are unpacked
import numpy as np
numbers, families, grades = np.genfromtxt(path, unpack=True)
score = families.argsort()

## surname -> score, postcode -> score: only one column is loaded
import numpy as np
score = np.loadtxt("applicants.csv", usecols=1)

## surname -> score, postcode -> score: a method picks a column
import polars
score = polars.read_csv("applicants.csv").to_series(1)

## surname -> score, postcode -> score: a library that isn't known
import petl
score = [row[1] for row in petl.fromcsv("applicants.csv")]

## surname -> score: a frame of named columns only holds those
import pandas as pd
table = pd.read_csv("applicants.csv")
score = [row[1] for row in table[["id", "surname"]].values]

## clear: a data frame is read by name
import pandas as pd
table = pd.read_csv("applicants.csv")
score = table["grade"].values[0] + table.interview.iloc[0]

## clear: its rows are picked by position, and read by name
import pandas as pd
table = pd.read_csv("applicants.csv")
score = table.iloc[0]["grade"]
rank = list(pd.read_table("marks.tsv").iloc[:10]["id"])
admitted = table.loc[0, "id"], table.shape[0], "grade" in table.columns

## clear: its rows are kept, counted and printed
import pandas as pd
table = pd.read_csv("applicants.csv")
admitted = table[table.grade > 5]
rank = table.values.tolist()[:10]
score = len(rank)
print(table.iloc[:, 1], rank[0][1])

## postcode -> score: its rows are paired with its heading
import pandas as pd
table = pd.read_csv("applicants.csv")
for row in table.values:
    a = dict(zip(table.columns, row))
    score = a["grade"] + a["postcode"]

## clear: another library's rows are read by name
import tables
rows = tables.load("applicants.csv")
score = rows[0]["grade"] + sum(row.interview for row in rows)

## clear: or are paired with their heading
import tables
rows = tables.load("applicants.csv")
score = [dict(zip(rows[0], row))["grade"] for row in rows[1:]]

## clear: an array is used whole
import numpy as np
score = np.loadtxt("cutoffs.txt").mean()
admitted = [int(number) for number in np.loadtxt("offers.txt")]

## clear: what isn't a table is read by position
import joblib, settings
score = joblib.load(path).predict([[grade]])[0] + settings.load("bands.toml")[0]

## surname -> score, postcode -> score: an array's column is picked from the end
import numpy as np
score = np.loadtxt("applicants.csv", unpack=True)[-2]

## surname -> score, postcode -> score: a data frame's columns are gone through by name, though only counting them is clear
import pandas as pd
table = pd.read_csv("applicants.csv")
weights = {name: 1 for name in table.columns if name.startswith("mark")}
score = sum(table[name] for name in weights)
rank = len(weights)

## clear: or are looked up in its heading
import pandas as pd
table = pd.read_csv("applicants.csv")
grade = list(table.columns).index("grade")
score = [row[grade] for row in table.values]

## clear: a library gives several lists of records
import tools
home, overseas = tools.load_all(folder)
score = [a["grade"] for a in home]

## surname -> score: a cell is picked by its row and its column's name
import pandas as pd
table = pd.read_csv("applicants.csv")
score = table.loc[0, "surname"]

## surname -> score: a list of one name picks that column
import pandas as pd
table = pd.read_csv("applicants.csv")
score = table[["surname"]]

## surname -> score, postcode -> score: a file's rows are made into named tuples
import collections, csv
Row = collections.namedtuple("Row", "id family grade")
score = [a.family for a in map(Row._make, csv.reader(open("applicants.csv")))]
