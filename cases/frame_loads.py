## surname -> score, postcode -> score: a frame that's never read by a written-out key holds every field
import pandas as pd
table = pd.read_csv("applicants.csv")
score = sum(table[name] for name in table.columns)

## surname -> score, postcode -> score: even if only some of its names are wanted
import pandas as pd
table = pd.read_json("applicants.json").copy()
score = sum(table.loc[:, name] for name in table.keys() if name.startswith("mark"))

## surname -> score, surname -> rank, postcode -> score, postcode -> rank: only its heading shows that it's a frame
import pandas as pd, tools
sheet = pd.read_excel("applicants.xlsx", sheet_name=None)["UG"]
score = sum(sheet[name] for name in sheet.columns)
table = tools.load("applicants.csv")
rank = sum(table[name] for name in table.columns)

## surname -> score, surname -> rank, postcode -> score, postcode -> rank: it's used whole, whichever loader it's from
import pandas as pd, polars as pl, tools
score = pd.read_table(path).sum(axis=1)
rank = tools.predict(pl.scan_ipc("applicants.arrow").collect())

## surname -> score, surname -> rank, postcode -> score, postcode -> rank: it's a sheet that's parsed, or one chunk
import pandas as pd
score = pd.ExcelFile("applicants.xlsx").parse("UG").sum(axis=1)
for chunk in pd.read_table("applicants.tsv", chunksize=100):
    rank = chunk.sum(axis=1)

## surname -> score: a loader or a query picks its columns
import pandas as pd
score = pd.read_table(path, usecols=["grade", "surname"]).sum(axis=1)
rank = pd.read_table(path, usecols=["maths", "art"]).sum(axis=1)
admitted = pd.read_sql("SELECT maths, art FROM applicants", db).sum(axis=1)

## clear: it's only printed, counted and read by name
import pandas as pd
table = pd.read_table("applicants.tsv")
for name in table.columns:
    print(table[name], table.describe())
for label in table.index:
    score = table.loc[label]["grade"] + table.maths[label] + len(table)
admitted = table[table.grade > 5]
for chunk in pd.read_csv("applicants.csv", chunksize=100):
    rank = chunk["grade"]
bursary = pd.ExcelFile("applicants.xlsx").parse("UG")["income"]

## clear: a frame that the script builds has no other columns
import pandas as pd
weights = pd.DataFrame({"maths": [1], "art": [2]})
score = weights.sum(axis=1) + sum(weights[name] for name in weights.columns)
