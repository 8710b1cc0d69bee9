## surname -> score, postcode -> rank: picked columns are added up, or given to a model
import joblib, pandas as pd
table = pd.read_csv("applicants.csv")
score = table[["grade", "Surname"]].sum(axis=1)
FEATURES = ["grade"] + ["postcode"]
rank = joblib.load("model.pkl").predict(table.loc[:, FEATURES])

## surname -> score, postcode -> rank: or are an operand, though one is read by name too
import pandas as pd
table = pd.read_csv("applicants.csv")
marks, places = table[["grade", "surname"]], table[["grade", "postcode"]]
print(marks["grade"], places["grade"])
score = marks @ weights
rank = places + 1

## surname -> admitted, postcode -> rank: their blank or repeated rows are dropped
import pandas as pd
table = pd.read_csv("applicants.csv")
admitted = table[["id", "surname"]].dropna()["id"]
places = table[["grade", "postcode"]]
places.drop_duplicates(inplace=True)
rank = places["grade"]

## surname -> score, postcode -> rank: they're read by position, or under new names
import pandas as pd
table = pd.read_csv("applicants.csv")
score = table[["id", "surname"]].iloc[:, 1]
places = table[["id", "postcode"]]
places.columns = ["number", "area"]
rank = places["area"]

## surname -> score, postcode -> rank: they're picked from one row
import pandas as pd
table = pd.read_csv("applicants.csv")
score = max(table.loc[label, ["grade", "surname"]])
number, rank = table.loc[label, ["id", "postcode"]]

## surname -> score, postcode -> rank: or are gone through
import pandas as pd
table = pd.read_csv("applicants.csv")
score = list(table.loc[label, ["grade", "surname"]])
rank = [column for name, column in table[["grade", "postcode"]].items()]

## surname -> score, postcode -> rank: one of them has been worked out from the field
import pandas as pd
table = pd.read_csv("applicants.csv").assign(local=other["postcode"])
table["grade"][table["surname"] < "M"] = 0
score = table[["grade", "interview"]].sum(axis=1)
rank = table[["id", "local"]].values.sum()

## surname -> score: the field decides which are picked
import pandas as pd
table = pd.read_csv("applicants.csv")
score = table[["maths", "art"] if surname < "M" else ["maths", "law"]].sum(axis=1)

## surname -> score: they're stored as other columns
import pandas as pd
table = pd.read_csv("applicants.csv")
table[["number", "score"]] = table[["id", "surname"]]

## surname -> score: the table isn't seen to be loaded
def mark(table):
    table["score"] = table[["grade", "surname"]].apply(rate, axis=1)

## surname -> score, postcode -> score: a range between two names may pick any field
import pandas as pd
table = pd.read_table("applicants.csv")
score = table.loc[:, "maths":"english"].sum(axis=1)

## surname -> score, postcode -> score: so may a list that can't be worked out
import pandas as pd
table = pd.read_csv("applicants.csv")
score = table[[name for name in table.columns if name != "id"]].sum(axis=1)

## surname -> score, postcode -> score: or a part of the heading
import pandas as pd
table = pd.read_csv("applicants.csv")
score = table[table.columns[table.columns != "id"]].sum(axis=1)

## surname -> score, postcode -> score: or what may be such a list
import pandas as pd, settings
score = pd.read_csv("applicants.csv")[settings.FEATURES].sum(axis=1)

## surname -> score, postcode -> score: picked columns are joined to a table that may have any
import pandas as pd, tools
table = pd.read_csv("applicants.csv")[["id", "grade"]].merge(tools.details())
score = table["grade"] + table.sum(axis=1)

## surname -> score: a row's label looks like a column's name
import pandas as pd
table = pd.read_csv("applicants.csv").assign(bonus=other["surname"])
score = table.loc["A1"]["bonus"]

## clear: only other columns are picked
import numpy as np, pandas as pd
table = pd.read_csv("applicants.csv")
table["label"] = table["surname"]
table["score"] = table[["maths", "english"]].sum(axis=1)
table["rank"] = table.loc[table["grade"] > 5, ["maths", "score"]].apply(lambda row: row["maths"] + max(row), axis=1)
marks = table[["maths", "english"]].dropna()
marks["admitted"] = marks.mean(axis=1) + marks.iloc[:, 0] + np.mean(marks.values)
table["bursary"] = table[["maths", "english"]].loc[:, "maths":"english"] @ weights

## postcode -> rank: they're picked from a sheet's rows that have been paired with their heading
import openpyxl, pandas as pd
rows = list(openpyxl.load_workbook("applicants.xlsx").active.values)
table = pd.DataFrame(rows[1:], columns=rows[0])
score = table[["maths", "english"]].sum(axis=1)
rank = table[["maths", "postcode"]].sum(axis=1)

## clear: the other picked columns are read by name
import pandas as pd
table = pd.read_csv("applicants.csv")
few = table[["id", "surname", "grade"]]
score = few["grade"] + table[["surname", "grade"]].iloc[0]["grade"] + len(few) + few[["id", "grade"]].sum(axis=1)
rank = table.loc[:, "id":"grade"]["grade"]
admitted = few[few["grade"] > 5]

## clear: picked columns are printed and saved
import pandas as pd
table = pd.read_csv("applicants.csv")
table["score"] = table["grade"] * 2
print(table[["surname", "score"]].sort_values("surname").to_string(), table.loc[:, "id":"score"])
display(table[["surname", "score"]])
table[["surname", "score"]].to_html("list.html")
table[["id", "surname", "grade"]].to_csv("list.csv")
rank = pd.read_csv("list.csv")["grade"]

## clear: what's made from picked columns is changed, or a library is given them
import pandas as pd, tools
table = pd.read_csv("applicants.csv")
table["score"] = table["grade"] * 2
table["bonus"] = table["interview"] * 2
order = table[["grade", "bonus"]].sum(axis=1)
order[table["surname"] < "M"] += 100
rank = table["bonus"]
tools.upload(table[["surname", "score"]])

## surname -> score: a method or a loader picks them
import pandas as pd
table = pd.read_csv("applicants.csv")
score = table.filter(["grade", "surname"]).sum(axis=1)
rank = table.filter(items=["maths", "art"]).sum(axis=1) + table.reindex(columns=["law", "art"]).sum(axis=1)
admitted = pd.read_csv("applicants.csv", usecols=["id", "grade"]).dropna()

## surname -> score, postcode -> rank: they're reached through the frame's style
import pandas as pd
table = pd.read_csv("applicants.csv")
score = table[["grade", "surname"]].style.data.sum(axis=1)
table["local"] = table["postcode"]
styled = table[["grade", "local"]].copy().style.format(precision=1)
rank = styled.data.iloc[:, 1]

## surname -> score, postcode -> score: so is the whole frame
import pandas as pd
table = pd.read_csv("applicants.csv")
score = table["grade"] + table.style.data.sum(axis=1)

## surname -> score, postcode -> rank: or through another attribute that isn't one of them
import pandas as pd
table = pd.read_csv("applicants.csv")
score = table[["grade", "surname"]].sparse.to_dense().sum(axis=1)
add_up = table[["grade", "postcode"]].sum
rank = add_up(axis=1)

## clear: they're styled to be shown, or the attribute is a column
import pandas as pd
table = pd.read_csv("applicants.csv")
admitted = table[["id", "surname", "grade"]]
admitted["bonus"] = 1
admitted.style.set_caption("Offers")
admitted.plot.bar()
admitted.style.to_html("list.html")
display(table.style.highlight_max())
score = admitted.grade + admitted.bonus + admitted.ndim
rank = table[["maths", "english"]].style.data.sum(axis=1)
