## surname -> score: a column is given as a function
import pandas as pd
table = pd.read_csv("applicants.csv")
table = table.assign(score=lambda t: t["grade"] + t["surname"].str.len())

## surname -> score, postcode -> rank: which reads what an earlier keyword adds
import pandas as pd
table = pd.read_csv("applicants.csv").assign(
    size=lambda t: t.surname.str.len(),
    bonus=lambda t: t["size"],
    local=other["postcode"],
    score=lambda t: t.bonus,
    rank=lambda t: t["local"],
)

## surname -> score: the keywords are in a dict
import pandas as pd
rules = {"bonus": lambda t: t["surname"], "score": lambda t: t["bonus"]}
table = pd.read_csv("applicants.csv").assign(**rules)

## surname -> score, postcode -> rank: it's a method, or an instance that can be called
import pandas as pd
class Rules:
    def marks(self, table):
        return table["surname"]
    def __call__(self, table):
        return table["postcode"]
table = pd.read_csv("applicants.csv").assign(score=Rules().marks, rank=Rules())

## surname -> score, surname -> rank, postcode -> score, postcode -> rank: or a library's, which gets the whole frame
import joblib, pandas as pd, tools
table = pd.read_csv("applicants.csv").assign(score=joblib.load("model.pkl").predict)
places = pd.read_csv("applicants.csv").assign(rank=tools.place)

## surname -> score: the frame comes from a caller
def mark(table):
    return table.assign(label=lambda t: t["postcode"], bonus=lambda t: t["surname"], score=lambda t: t["bonus"])

## surname -> score: a function is given what the method is called on
marks = table["surname"].groupby(table["id"]).agg(score=lambda names: names.nunique())

## surname -> score, postcode -> rank: a column's groups, or the groups themselves, are the field
import pandas as pd
table = pd.read_csv("applicants.csv")
marks = table.groupby("id")["surname"].agg(score="nunique")
places = table.groupby("postcode")["grade"].agg(rank=lambda grades: grades.mean())
offers = table.groupby("id")["grade"].agg(admitted=lambda grades: grades.min() > 5)

## surname -> score: another column is summed up for each of the field's groups
import pandas as pd
marks = pd.read_csv("applicants.csv").groupby("surname").agg(score=("grade", "mean"))

## surname -> score, postcode -> rank: or the field has picked the rows beforehand
import pandas as pd
table = pd.read_csv("applicants.csv")
marks = table[table["surname"] < "M"].groupby("id").agg(score=("grade", "mean"))
local = table.loc[lambda t: t["postcode"] < "M", ["id", "grade"]]
places = local.groupby("id")["grade"].aggregate(rank=lambda grades: 1)

## surname -> score, postcode -> rank: for any library's keyword
import pandas as pd, tools
table = pd.read_csv("applicants.csv")
marks = tools.summarise(table[table["surname"] < "M"], score="mean(grade)")
places = table[table["postcode"] < "M"].pipe(tools.summarise, rank="mean(grade)")

## surname -> score, postcode -> score: a sort uses the whole frame
import pandas as pd
marks = pd.read_csv("applicants.csv").sort_values("surname").groupby("id").agg(score=("grade", "first"))

## surname -> score, postcode -> score: so does dropping rows in place
import pandas as pd, tools
table = pd.read_csv("applicants.csv")
table.drop(table[table["surname"] < "M"].index, inplace=True)
marks = tools.summarise(table, score="mean(grade)")

## clear: another column has picked the rows, or the field is only beside the keyword
import pandas as pd, tools
table = pd.read_csv("applicants.csv")
print(table[table["surname"] < "M"])
marks = table[table["grade"] > 5].groupby("id").agg(score=("grade", "mean"), name=("surname", "first"))
places = table[["id", "grade"]].sort_values("grade").groupby("id").agg(rank=("grade", "first"))
letter = tools.letter(table["surname"], table, bursary=table["grade"])

## surname -> score, postcode -> score: a group still has every column
import pandas as pd
score = pd.read_csv("applicants.csv").groupby("id").count()

## surname -> score, postcode -> rank: a text names the field
import pandas as pd, tools
table = pd.read_csv("applicants.csv")
marks = table.groupby("id").agg(score=("surname", "nunique"))
places = tools.mutate(table, rank=f"postcode > {limit}")

## surname -> score, postcode -> rank: or a column that's been worked out from it
import pandas as pd, tools
table = pd.read_csv("applicants.csv")
marks = table.assign(bonus=table["surname"]).groupby("id").agg(score=("bonus", "max"))
places = tools.mutate(table, local="postcode < 'M'", rank="grade + local")

## clear: the other keywords are no part of it
import numpy as np, pandas as pd, settings
table = pd.read_csv("applicants.csv")
marks = table.assign(label=lambda t: t["surname"], score=lambda t: t["grade"], grade=lambda t: t["postcode"])
places = table.groupby("id").agg(name=("surname", "first"), rank=("grade", lambda grades: grades.max()))
offers = table.assign(admitted=table["grade"].values, bursary=np.nan).assign(bursary=settings.BURSARY)

## surname -> admitted, postcode -> rank: a function picks the rows
import pandas as pd
table = pd.read_csv("applicants.csv")
admitted = table.loc[lambda t: t["surname"] < "M", "id"].tolist()
rank = table[lambda t: t.postcode < "M"]["id"]

## surname -> admitted: of a column
import pandas as pd
table = pd.read_csv("applicants.csv")
admitted = table["id"].loc[lambda ids: table["surname"] < "M"]

## surname -> score, postcode -> rank: or those that are written to
import pandas as pd
def is_early(table):
    return table["surname"] < "M"
table = pd.read_csv("applicants.csv")
table.loc[is_early, "score"] = 5
rank = round(table["grade"])
rank[lambda places: table["postcode"] < "M"] = 1

## clear: a function or a condition picks them by other columns
import pandas as pd
table = pd.read_csv("applicants.csv")
admitted = table.loc[lambda t: t["grade"] > 5, "id"].tolist()
rank = table[lambda t: (t["grade"] > 5) & t["course"].isin(["law"])]["id"]
score = table.copy().loc[table["grade"].between(5, 9)]["grade"]
print(table.loc[lambda t: t["surname"] < "M", "id"])

## surname -> score, postcode -> score: the rows that a condition picks still have every column
import pandas as pd
table = pd.read_csv("applicants.csv")
score = table[table.grade > 5].sum(axis=1)

## clear: a function is only a dict's key
def shout(a):
    return a["surname"]
score = {shout: 1}[shout]
