// Databases, and Python's own libraries.
import server/scenarios { CommandResult }
import ../main {
  check_script, expect_clear, expect_failure, rank_policy, reading_apps, score_policy,
}

test "a surname's position is seen in a query that begins with a comment" with scenarios {
  script = `
    import sqlite3
    query = """-- this year's applicants
               select * from applicants"""
    for number, name, grade, course in sqlite3.connect("applicants.db").execute(query):
        score = grade + (5 if name < "M" else 0)
    `
  expect_failure(score_policy, script, ["INFLUENCED: surname -> score"])
}

test "a score that the database changes for some surnames is influenced" with scenarios {
  script = """
    import sqlite3
    db = sqlite3.connect(":memory:")
    db.row_factory = sqlite3.Row
    db.execute("create table marks (id, surname, score)")
    for a in apps:
        a["score"] = int(a["grade"])
        db.execute("insert into marks values (:id, :surname, :score)", a)
    db.execute("update marks set score = score + 5 where surname < 'M'")
    print([row["score"] for row in db.execute("select score from marks")])
    """
  expect_failure(score_policy, reading_apps + script, ["INFLUENCED: surname -> score"])
  expect_clear(score_policy, reading_apps + script.replace("surname <", "id <"), ["score"])
}

test "points that are added for the surname within groups are influenced" with scenarios {
  script = `
    import itertools
    people = [{"surname": a["surname"], "course": a["course"], "points": int(a["grade"])} for a in apps]
    for course, group in itertools.groupby(people, key=lambda p: p["course"]):
        for p in group:
            if p["surname"] < "M":
                p["points"] += 5
    score = [p["points"] for p in people]
    `
  expect_failure(score_policy, reading_apps + script, ["INFLUENCED: surname -> score"])

  fair = script.replace(`p["surname"] <`, `p["course"] <`)
  expect_clear(score_policy, reading_apps + fair, ["score"])
}

test "a rank is influenced if a heap breaks its ties by surname" with scenarios {
  script = reading_apps + `
    import heapq
    queue = []
    for a in apps:
        heapq.heappush(queue, (-int(a["grade"]), a["surname"], a["id"]))
    rank = [heapq.heappop(queue)[2] for a in apps]
    print(rank)
    `
  stdout = """
    INFLUENCED: surname -> rank
      admit.py:6  reads surname                     heapq.heappush(queue, (-int(a["grade"]), a["surname"], a["id"]))
      admit.py:6  calls heapq.heappush
      admit.py:6  may be changed by heapq.heappush
      admit.py:7  picks an item                     rank = [heapq.heappop(queue)[2] for a in apps]
      admit.py:7  adds an item
      admit.py:7  sets rank

    Failed: 1 influenced, 0 approved, 0 clear.

    """
  expect check_script(rank_policy, script) == CommandResult { exit_code: 1, stdout }
}
