## surname -> score: a position in a data frame is every listed column, and no other field
import pandas as pd
table = pd.read_csv("interviews.csv")
score = table.iloc[:, 2]

## surname -> score: so is one in its values
import pandas as pd
table = pd.read_csv("interviews.csv")
score = [row[2] for row in table.values.tolist()]

## surname -> score: or in an array
import numpy as np
score = np.loadtxt("interviews.csv", dtype=str)[1][2]

## surname -> score: or in another library's rows
import tables
score = [row[2] for row in tables.fetch("interviews.csv")]

## surname -> score: so is a method of the frame
import pandas as pd
table = pd.read_csv("interviews.csv")
score = table.sum(axis=1)

## surname -> score: or a key that can't be worked out
import pandas as pd
table = pd.read_csv("interviews.csv")
score = table[column]

## clear: its columns are read by their listed names
import pandas as pd
table = pd.read_csv("interviews.csv")
score = table["Panel Mark"].sum() + table.id + table.shape[0]
table["bonus"] = 1
rank = table["bonus"], len(table), "id" in table.columns

## clear: or by a list of them
import pandas as pd
table = pd.read_csv("interviews.csv")
score = table[["id", "Panel Mark"]].values.sum(), int(table.loc[0, "id"])

## surname -> score: which may have the field's
import pandas as pd
table = pd.read_csv("interviews.csv")
score = table[["id", "surname"]].sum(axis=1)

## surname -> score: even if they're reached through the frame's style
import pandas as pd
table = pd.read_csv("applicants.csv")
score = table[["grade", "surname"]].style.data.sum(axis=1)
rank = table[["id", "grade"]].style.data.sum(axis=1)

## clear: but its rows then only carry that, as the whole table's do
import pandas as pd
table = pd.read_csv("interviews.csv")
admitted = table[["id", "surname"]]

## surname -> score: a range may pick any listed column, and no other field
import pandas as pd
score = pd.read_csv("interviews.csv").loc[:, "id":"Panel Mark"].sum(axis=1)

## surname -> score: so may a script's own names
import pandas as pd
score = pd.read_csv("interviews.csv", names=["a", "b", "c"])[["b", "c"]].sum(axis=1)

## clear: a score is only shown for each of the field's groups
import pandas as pd
table = pd.read_csv("interviews.csv")
table["score"] = table["Panel Mark"]
table.groupby("surname").boxplot()
for surname, group in table.groupby("surname"):
    print(surname, group["score"].mean())

## surname -> score: but a group has the columns that have been added
import pandas as pd
table = pd.read_csv("marks.csv").assign(bonus=other["surname"])
for number, group in table.groupby("id"):
    score = group["bonus"]

## clear: picked columns keep their rows through a method if the whole table would
import pandas as pd
admitted = pd.read_table("applicants.csv")[["id", "surname", "grade"]].sort_values("grade")["id"]

## surname -> score: a script's own names can't be worked out
import pandas as pd
score = pd.read_csv("interviews.csv", names=["id", "number", "mark"])["id"]

## surname -> score: nor can those that it sets afterwards
import pandas as pd
table = pd.read_csv("interviews.csv")
table.columns = ["id", "number", "mark"]
score = table.id

## surname -> score: or one that isn't listed
import tables
score = [row["name"] for row in tables.load("interviews.csv")]

## clear: a heading is only tidied
import pandas as pd
table = pd.read_csv("interviews.csv")
table.columns = table.columns.str.lower()
score = table["panel mark"]

## clear: a file with no forbidden column influences nothing
import numpy as np, pandas as pd
score = pd.read_csv("marks.csv").values[0][1] + np.loadtxt("marks.csv")[0] + pd.read_excel("marks.xlsx").iloc[0, 1]

## clear: a computed name's keys may be another file's
import pandas as pd
score = pd.read_csv(path)["mark"]

## surname -> score, postcode -> score: but its own names may be a listed file's
import pandas as pd
score = pd.read_csv(path, names=["a", "b"])["b"]

## surname -> score: a library works something out from the file
import tools
score = tools.count_scots("interviews.csv")

## clear: or only finds it
import csv, tools
score = [a["id"] for a in csv.DictReader(open(tools.find("interviews.csv")))]

## clear: another library's rows are read by name
import tables
admitted = [a for a in tables.load("applicants.csv") if a["grade"] > 5]

## postcode -> score: a data frame pairs the rows with their heading
import csv, pandas
heading, *rows = csv.reader(open("applicants.csv"))
table = pandas.DataFrame(rows, columns=heading).sort_values("grade")
score = table["id"].sum() + table["postcode"]

## surname -> score, postcode -> score: but not with a script's own names
import csv, pandas
rows = list(csv.reader(open("applicants.csv")))
score = pandas.DataFrame(rows, columns=["id", "name", "area", "grade"])["grade"]

## surname -> score, postcode -> score: a workbook's sheet is parsed under a script's own names
import pandas as pd
book = pd.ExcelFile("applicants.xlsx")
rank = book.parse("UG")["id"]
score = book.parse("UG", names=["id", "number", "mark"])["id"]

## postcode -> score: a parsed file is a list of rows
import json
data = json.load(open("applicants.json"))
score = [row[-2] + row[3] for row in data] + [data[0][0]]

## clear: or of records
import json
data = json.load(open("applicants.json"))
for a in data:
    a["bonus"] = int(a.get("interview", 0))
admitted = sorted(data, key=lambda a: (a["grade"], a["bonus"]))[:9]
rank = [a for a in data if a not in admitted]

## postcode -> score: or each of its lines is a row
import json
score = [json.loads(line)[2] for line in open("applicants.json")]

## surname -> score, postcode -> score: the rows under a key may be in any layout
import json
data = json.load(open("applicants.json"))
score = [row[3] for row in data["rows"]]

## surname -> score, postcode -> score: even if the key is worked out
import json
data = json.load(open("applicants.json"))
score = data[course][0][0]

## clear: the records under a key are read by name
import json
data = json.load(open("applicants.json"))
score = [a["grade"] for a in data["applicants"]]
rank = [a["id"] for apps in json.load(open("applicants.json")).values() for a in apps]

## clear: a parsed file has no forbidden column
import json
score = [a for a in applicants if a["id"] in json.load(open("withdrawn.txt"))]

## clear: a file's name is an option's default
import click, csv
@click.command()
@click.option("--file", default="applicants.csv")
def main(file):
    score = [a["grade"] for a in csv.DictReader(open(file))]
