## surname -> score: a column that's added by a keyword is changed in some rows
import pandas as pd
table = pd.read_csv("applicants.csv")
table = table.assign(score=table["grade"] * 2)
table.loc[table["surname"] < "M", "score"] += 5  # ends here

## surname -> score: a copy's column is
import pandas as pd
table = pd.read_csv("applicants.csv")
table["score"] = table["grade"]
final = table.copy()
final.loc[final["surname"] < "M", "score"] += 5  # ends here

## surname -> score, postcode -> score: or a slice's, which may have read any field
import pandas as pd
table = pd.read_csv("applicants.csv")
table["score"] = 0
first = table[:10]
first.loc[first["surname"] < "M", "score"] = 5  # ends here

## surname -> score, postcode -> rank: or a column that's held by itself
import pandas as pd
table = pd.read_csv("applicants.csv")
score = table["grade"] * 2
score.loc[table["surname"] < "M"] += 5  # ends here
rank = table["grade"].copy()
rank.iloc[(table["postcode"] < "M").values] = 1  # ends here

## surname -> score, postcode -> rank: even if it's worked out as a number would be
import pandas as pd
table = pd.read_csv("applicants.csv")
def favour(marks, field):
    marks[table[field] < "M"] += 5
score = sum(table[paper] for paper in ["maths", "english"])
favour(score, "surname")
rank = round(table["grade"].fillna(0))
favour(rank, "postcode")

## surname -> score, postcode -> rank: from a table that isn't seen to be loaded
def mark(table):
    score = round(table["grade"])
    score.loc[table["surname"] < "M"] += 5
    rank = -table["grade"]
    rank[table["postcode"].idxmax():] = 1

## surname -> score: a copy of the column is changed under another name
import pandas as pd
table = pd.read_csv("applicants.csv").assign(score=1)
final = table["score"].copy()
final.loc[table["surname"] < "M"] += 5  # ends here
bonus = table["score"] / 10
bonus.loc[table["postcode"] < "M"] = 0

## surname -> score, postcode -> rank: a column is changed through its array
import pandas as pd
table = pd.read_csv("applicants.csv")
score = table["grade"] * 2
score.values[table["surname"] < "M"] = 0
rank = table[["maths", "art"]].sum(axis=1)
rank.values[table["postcode"].argmax():] = 0

## surname -> score: whole rows of a caller's frame are overwritten
def mark(table):
    table = table.assign(score=1)
    table[table["surname"] < "M"] = 0

## surname -> score: rows are picked by their labels
import pandas as pd
table = pd.read_csv("applicants.csv")
for label in table.index:
    if table.at[label, "surname"] < "M":
        table.at[label, "score"] = 5  # ends here

## surname -> score: which may be the field
import pandas as pd
table = pd.read_csv("applicants.csv", index_col="surname")
table.loc["Smith", "score"] = 5

## surname -> score, surname -> rank, surname -> admitted: or be set from it
import pandas as pd
table = pd.read_csv("applicants.csv")
table.index = table["surname"]
rank = table.loc["Smith", "id"]
admitted = table[["id", "grade"]].sort_index().head(5)
table.loc["Smith", "score"] = 5

## surname -> score, postcode -> score: a frame with a new column is read by a key that isn't known
import pandas as pd
table = pd.read_csv("applicants.csv").assign(bonus=1)
score = sum(table[name] for name in table.columns)

## surname -> score, postcode -> score: the value counts too
import pandas as pd
table = pd.read_csv("applicants.csv")
table.loc[table["surname"] < "M", "score"] = table["postcode"].str.len()

## surname -> score, surname -> rank: several columns are named
import pandas as pd
table = pd.read_csv("applicants.csv")
table.loc[table["surname"] < "M", ["score", "rank"]] = 0

## surname -> score: whole rows are overwritten
import pandas as pd
table = pd.read_csv("applicants.csv").assign(score=1)
table[table["surname"] < "M"] = 0

## surname -> score: or a range of them
import pandas as pd
table = pd.read_csv("applicants.csv").assign(score=1)
table.loc[table["surname"].idxmax():] = 0

## surname -> score, postcode -> score: in a frame that a method has made of it
import pandas as pd
table = pd.read_csv("applicants.csv").assign(score=1).sort_values("id").reset_index()
table.loc[table["surname"] < "M", :] = 0

## surname -> score, postcode -> score: or a method changes them
import pandas as pd
table = pd.read_csv("applicants.csv").assign(score=1).sort_values("id")
table.mask(table["surname"] < "M", 0, inplace=True)

## surname -> admitted: a new label adds a row
import pandas as pd
offers = pd.DataFrame()
for a in applicants:
    if a["surname"] < "M":
        offers.loc[a["id"], "term"] = 1
admitted = list(offers.index)

## surname -> score, postcode -> rank: which is blank in the other columns
import pandas as pd
table = pd.read_csv("applicants.csv")
other = table.copy()
table.loc[table["surname"].max(), "room"] = 1
score = table["grade"].isna().sum()
for label, row in other[["id", "postcode"]].iterrows():
    other.at[row["postcode"], "room"] = 1
rank = other.grade.isna().sum()

## surname -> score, postcode -> rank: even if the label is negated, or worked out from the frame's own
import pandas as pd
table = pd.read_csv("applicants.csv")
other = table.copy()
table.loc[-table["surname"].nunique(), "room"] = 1
score = table["grade"].isna().sum()
for label in other.index:
    label = label + len(other.at[label, "postcode"])
    other.loc[label, "room"] = 1
rank = other["grade"].isna().sum()

## surname -> score: or from a condition
import pandas as pd
table = pd.read_csv("applicants.csv")
table.loc[100 * (table["surname"].max() < "M"), "room"] = 1
score = table["grade"].isna().sum()

## surname -> score, postcode -> rank: or is another frame's, or the field decides whether it's written
import pandas as pd
table = pd.read_csv("applicants.csv")
good = table[table["grade"] > 5]
good.loc[table["surname"].idxmax(), "room"] = 1
score = good["grade"].isna().sum()
if table["postcode"].max() > "M":
    table.loc[len(table), "room"] = 1
rank = table["grade"].isna().sum()

## surname -> score, postcode -> rank: some of a frame's rows lack its other labels, and aren't numbered
import pandas as pd
table = pd.read_csv("applicants.csv")
good = table[table["grade"] > 5].copy()
good.loc[table[table["surname"] < "M"].index[0], "room"] = 1
score = good["grade"].isna().sum()
best = table[table["grade"] > 8]
for at, postcode in enumerate(best["postcode"]):
    best.loc[at, "room"] = 1
rank = best["grade"].isna().sum()

## surname -> score: nor are those that a column labels
import pandas as pd
table = pd.read_csv("applicants.csv", index_col="id")
for at, name in enumerate(table["surname"]):
    if name < "M":
        table.loc[at, "room"] = 1
score = table["grade"].isna().sum()

## surname -> score: a caller's frame gets such a row
def mark(table, applicant):
    table.loc[applicant["surname"].lower(), "room"] = applicant["postcode"]
    table.loc[str(applicant["surname"]), "room"] = 1
    score = table["grade"].isna().sum()

## clear: a condition adds no row
import pandas as pd
table = pd.read_csv("applicants.csv")
table["is_early"] = table["surname"] < "M"
table.loc[table["is_early"], "room"] = 1
table.loc[~table["is_early"], "room"] = 2
table.loc[(table["surname"] < "M").values, "room"] = 3
is_long = table["surname"].apply(lambda name: len(name) > 9)
table.loc[is_long, "room"] = 4
table.loc[table["postcode"].astype(bool), "room"] = 5
score = table["grade"].isna().sum()
def place(frame):
    is_local = (frame["postcode"] < "M") & ~frame["postcode"].isin(["B8"])
    frame.loc[is_local, "seat"] = 1
    rank = frame["grade"].isna().sum()

## clear: nor does a label that the frame has
import pandas as pd
table = pd.read_csv("applicants.csv")
first = table["surname"].idxmin()
table.loc[first, "room"] = 1
table.loc[table.nlargest(3, "surname").index, "room"] = 2
for label, row in table.sort_values("surname").iterrows():
    table.at[label, "room"] = 3
for row in table.itertuples():
    table.at[row.Index, "room"] = 4
for label in table[table["surname"] < "M"].index.tolist():
    table.at[label, "room"] = 5
for label, name in table["surname"].items():
    table.at[label, "room"] = name
for at, name in enumerate(table["surname"]):
    table.at[at, "room"] = name
for at in range(len(table)):
    if table.loc[at, "postcode"] < "M":
        table.loc[at, "room"] = 6
score = table["grade"].isna().sum()
loaded = pd.read_csv("applicants.csv")
good = loaded[loaded["grade"] > 5].copy()
for label in good.index:
    if good.at[label, "surname"] < "M":
        good.at[label, "room"] = 7
rank = good["grade"].isna().sum() + good.shape[0]

## clear: the blanks are counted first, or are in a copy, or the field is only what's written
import pandas as pd
table = pd.read_csv("applicants.csv")
trial = table.copy()
trial.loc[trial["surname"].max(), "room"] = 1
table.loc["spare", "room"] = table["postcode"].max()
score = table["grade"].isna().sum()
table.loc[table["surname"].max(), "room"] = 1

## surname -> score: a copy's new column is read by label
import pandas as pd
table = pd.read_csv("applicants.csv").copy()
table["bonus"] = table["surname"].str.len()
score = table.loc[3, "bonus"]

## clear: a score is only made by writes to some rows
import pandas as pd
table = pd.read_csv("applicants.csv")
table.loc[table["grade"] >= 60, "score"] = 2
table.loc[table["grade"] < 60, "score"] = table.loc[table["grade"] < 60, "interview"]
table.loc[:, "rank"] = 1
print(table["surname"], table.loc[table["surname"] < "M", "score"].mean())

## clear: it's changed in rows that another column picks
import pandas as pd
table = pd.read_csv("applicants.csv")
table = table.assign(label=table["surname"], score=table["grade"] * 2)
table.loc[table["interview"] > 5, "score"] += 5
rank = round(table["grade"])
rank.loc[table["interview"] > 5] += 1

## clear: the field picks the rows of another column, or of a copy
import pandas as pd
table = pd.read_csv("applicants.csv")
table.loc[table["surname"] < "M", "room"] = 1
trial = table.copy()
trial.loc[trial["surname"] < "M", "grade"] = 0
table["score"] = table["grade"]

## clear: a frame with a new column is sorted in place, or a library is given it
import pandas as pd, tools
table = pd.read_csv("applicants.csv")
table = table.assign(score=table["grade"])
table.sort_values("score", inplace=True)
tools.upload(table)

## clear: a dict's key is a pair
seats = {}
seats[applicant["surname"], "score"] = 1
score = 1
