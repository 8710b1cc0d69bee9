## postcode -> score: a merge looks the score up
import pandas as pd
bands = pd.DataFrame({"area": ["B8", "L5"], "score": [5, 3]})
table = pd.read_csv("applicants.csv").merge(bands, left_on="postcode", right_on="area")  # ends here

## postcode -> score: it goes by the columns that both frames have, whichever comes first
import pandas as pd
bands = pd.DataFrame([("B8", 5), ("L5", 3)], columns=["postcode", "score"])
table = bands.merge(pd.read_csv("applicants.csv"))

## postcode -> score: a join goes by the index
import pandas as pd
bands = pd.Series({"B8": 5, "L5": 3}, name="score")
table = pd.read_csv("applicants.csv").set_index("postcode").join(bands)

## postcode -> score: the bands are reindexed
import pandas as pd
table = pd.read_csv("applicants.csv")
marks = pd.DataFrame({"score": [5, 3]}, index=["B8", "L5"]).reindex(table["postcode"])

## postcode -> score: the bands are loaded, and then scored
import pandas as pd
bands = pd.read_csv("bands.csv")
bands["score"] = bands["points"] * 2
table = pd.read_csv("applicants.csv").merge(bands, on="postcode")

## postcode -> score: no script sets the score that's read after a merge
import pandas as pd
table = pd.read_csv("applicants.csv").merge(pd.read_csv("bands.csv"), on="postcode")
print(table["score"])

## surname -> score, postcode -> score: each score is replaced by its area's mean
import pandas as pd
table = pd.read_csv("applicants.csv")
table["score"] = table["grade"]
means = table.groupby("postcode")[["score"]].mean()
table = table.drop(columns="score").merge(means, on="postcode")

## clear: a merge carries the applicants' score along
import pandas as pd
table = pd.read_csv("applicants.csv")
table["score"] = table["grade"]
print(table.merge(pd.read_csv("rooms.csv"), on="surname")["score"])
print(table.merge(table.groupby("postcode").size().reset_index(name="count"), on="postcode"))

## clear: so does one by id, from either side
import pandas as pd
marks = pd.read_csv("marks.csv")
marks["score"] = marks["grade"]
names = pd.read_csv("applicants.csv").sort_values("surname")
print(names.merge(marks, on="id")["score"], names.set_index("id").join(marks.set_index("id")))

## postcode -> score: a formula uses a variable
import pandas as pd
table = pd.read_csv("applicants.csv")
local = table["postcode"] == "B8"
table = table.eval("label = surname").eval("score = grade + @local")

## surname -> score, postcode -> score: a formula that's put together uses the whole frame
import pandas as pd
table = pd.read_csv("applicants.csv").eval(f"score = grade + {column}")

## postcode -> score: each score is worked out from its group's
import pandas as pd
table = pd.read_csv("applicants.csv")
table["score"] = table["grade"]
table = table.groupby("postcode").transform("mean")

## clear: a field is masked or filled, and the score is left alone
import pandas as pd
table = pd.read_csv("applicants.csv")
table["score"] = table["grade"]
print(table[["id", "surname"]].mask(table["surname"] < "M"), table.fillna({"surname": "?"}))

## surname -> score: a column is inserted in a caller's frame
def mark(table):
    table.insert(loc=0, column="score", value=table["surname"])

## surname -> score: a frame names the cells of some rows
import pandas as pd
table = pd.DataFrame([(a["postcode"], len(a["surname"])) for a in applicants], columns=["area", "score"])

## clear: those cells are scores already
import pandas as pd
results = [{"surname": a["surname"], "score": a["grade"]} for a in applicants]
first = sorted(results, key=lambda r: r["surname"])[:5]
print(pd.DataFrame([[r["surname"], r["score"]] for r in first], columns=["surname", "score"]))
