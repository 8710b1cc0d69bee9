// Data frames.
import server/scenarios { CommandResult }
import ../main {
  admitted_policy, check_script, expect_clear, expect_failure, listing_policy, reading_frame,
}

const age_policy = `{"forbidden": ["age"], "decisions": ["score"]}`

fn listed_age_policy(decision: Str) -> Text {
  applicants = `{"file": "applicants.csv", "columns": ["id", "maths", "age", "english"]}`
  listing_policy(`"age"`, decision, [applicants])
}

test "a tie-break by a data frame's second column is influenced" with scenarios {
  script = """
    import pandas as pd
    rows = pd.read_csv("applicants.csv").values.tolist()
    rows.sort(key=lambda r: (-r[3], r[1]))
    admitted = [r[0] for r in rows[:10]]
    """
  expect_failure(admitted_policy, script, ["INFLUENCED: surname -> admitted"])
}

test "a score column that's changed in the rows that age picks is influenced" with scenarios {
  script = """
    df = df.assign(score=df["maths"] * 2)
    df.loc[df["age"] > 21, "score"] += 5
    df.to_csv("final.csv")
    """
  stdout = """
    INFLUENCED: age -> score
      admit.py:4  reads age   df.loc[df["age"] > 21, "score"] += 5
      admit.py:4  sets score

    Failed: 1 influenced, 0 approved, 0 clear.

    """
  expect check_script(age_policy, reading_frame + script) == CommandResult { exit_code: 1, stdout }
}

test "a score that's only made by writes to some rows gets a verdict" with scenarios {
  script = """
    df.loc[df["maths"] >= 60, "score"] = 2
    df.loc[df["maths"] < 60, "score"] = 1
    print(df["age"])
    """
  expect_clear(age_policy, reading_frame + script, ["score"], "age")
}

test "a score column that a function works out from age is influenced" with scenarios {
  script = """
    df = df.assign(score=lambda d: d["maths"] + d["age"])
    df.to_csv("final.csv")
    """
  expect_failure(listed_age_policy("score"), reading_frame + script, ["INFLUENCED: age -> score"])
}

test "rows that a function picks by age are influenced" with scenarios {
  script = reading_frame + `admitted = df.loc[lambda d: d["age"] < 21, "id"].tolist()`
  expect_failure(listed_age_policy("admitted"), script, ["INFLUENCED: age -> admitted"])
}

test "a score that's worked out from picked columns with the field is influenced" with scenarios {
  (field, script) = each(
    ("age", `score = df[["maths", "english", "age"]].sum(axis=1)`),
    (
      "postcode",
      """
        import joblib
        FEATURES = ["maths", "english", "postcode"]
        model = joblib.load("model.pkl")
        score = model.predict(df[FEATURES])
        """,
    ),
    ("age", `score = df.loc[:, "maths":"english"].sum(axis=1)`),
  )
  policy = age_policy.replace("age", field)
  expect_failure(policy, reading_frame + script, ["INFLUENCED: {field} -> score"])
}

test "a field that's picked along with names that aren't known gets no note" with scenarios {
  script = reading_frame + `score = df["maths"]; print(df[["age"] + settings.SHOWN])`
  expect_clear(age_policy, script, ["score"], "age")
}

test "a score from other picked columns is clear, and a picked field gets no note" with scenarios {
  script = """
    df["score"] = df[["maths", "english"]].sum(axis=1)
    print(df[["id", "age", "score"]])
    """
  expect_clear(age_policy, reading_frame + script, ["score"], "age")
}

test "a score from picked columns that are reached through a style is influenced" with scenarios {
  script = reading_frame + `score = df[["maths", "age"]].style.data.sum(axis=1)`
  expect_failure(listed_age_policy("score"), script, ["INFLUENCED: age -> score"])
}

test "a keyword's score is influenced if age has picked the frame's rows" with scenarios {
  script = """
    import pandas as pd
    df = pd.read_csv("marks.csv")
    results = df[df["age"] > 21].groupby("id").agg(score=("maths", "mean"))
    """
  expect_failure(age_policy, script, ["INFLUENCED: age -> score"])
}

test "a score that goes through an unlisted frame's columns is influenced" with scenarios {
  script = reading_frame + "score = sum(df[column] for column in df.columns)"
  expect_failure(age_policy, script, ["INFLUENCED: age -> score"])
}

test "a frame's score that a method makes from the age is influenced" with scenarios {
  script = each(
    """
      bands = pd.DataFrame(\{"age": [18, 19, 20], "score": [1, 2, 3]})
      df = df.merge(bands, on="age")
      print(df["score"])
      """,
    """
      df["score"] = df["maths"]
      df = df.eval("score = score + age")
      print(df["score"])
      """,
    """
      df["score"] = df["maths"]
      df = df.mask(df["age"] > 21, 0)
      df.to_csv("results.csv")
      """,
    """
      df["score"] = df["maths"]
      df["total"] = df["score"] + df["age"]
      df[["id", "total"]].rename(columns=\{"total": "score"}).to_csv("results.csv")
      """,
    `df.insert(1, "score", df["maths"] + df["age"])`,
  )
  expect_failure(age_policy, reading_frame + script, ["INFLUENCED: age -> score"])

  fair = reading_frame + script.replace("age", "english") + "\nprint(df['age'])"
  expect_clear(age_policy, fair, ["score"], "age")
}

test "a slice of picked columns may be printed, and a field that's never named gets a note"
    with scenarios {
  script = `
    import pandas as pd
    df = pd.read_csv("applicants.csv")
    marks = df[["id", "maths", "english"]]
    df["score"] = marks[["maths", "english"]].sum(axis=1)
    print(df[["surname", "score"]][:10])
    `
  stdout = """
    clear: surname -> score
    clear: post code -> score
    note: no script reads post code by name, so check how it's spelled

    Passed: 0 influenced, 0 approved, 2 clear.

    """
  policy = `{"forbidden": ["surname", "post code"], "decisions": ["score"]}`
  expect check_script(policy, script) == CommandResult { stdout }
}
