// Databases, and Python's own libraries.
import server/scenarios
import ../main { expect_clear, expect_failure, reading_apps, score_policy }

test "a surname's position is seen in a query that begins with a comment" with scenarios {
  script = `
    import sqlite3
    query = """-- this year's applicants
               select * from applicants"""
    for number, name, grade, course in sqlite3.connect("applicants.db").execute(query):
        score = grade + (5 if name < "M" else 0)
    `
  expect_failure(score_policy, script, ["INFLUENCED: surname -> score"])
}

test "a score that the database changes for some surnames is influenced" with scenarios {
  script = """
    import sqlite3
    db = sqlite3.connect(":memory:")
    db.row_factory = sqlite3.Row
    db.execute("create table marks (id, surname, score)")
    for a in apps:
        a["score"] = int(a["grade"])
        db.execute("insert into marks values (:id, :surname, :score)", a)
    db.execute("update marks set score = score + 5 where surname < 'M'")
    print([row["score"] for row in db.execute("select score from marks")])
    """
  expect_failure(score_policy, reading_apps + script, ["INFLUENCED: surname -> score"])
  expect_clear(score_policy, reading_apps + script.replace("surname <", "id <"), ["score"])
}

test "points that are added for the surname within groups are influenced" with scenarios {
  script = `
    import itertools
    people = [{"surname": a["surname"], "course": a["course"], "points": int(a["grade"])} for a in apps]
    for course, group in itertools.groupby(people, key=lambda p: p["course"]):
        for p in group:
            if p["surname"] < "M":
                p["points"] += 5
    score = [p["points"] for p in people]
    `
  expect_failure(score_policy, reading_apps + script, ["INFLUENCED: surname -> score"])

  fair = script.replace(`p["surname"] <`, `p["course"] <`)
  expect_clear(score_policy, reading_apps + fair, ["score"])
}
