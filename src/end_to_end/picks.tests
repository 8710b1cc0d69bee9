// Picks between scored records.
import server/scenarios { CommandResult, run_command }
import ../main {
  check_script, expect_clear, expect_failure, reading_apps, score_policy, with_files,
}

const marking_twice = reading_apps + `
  plain = [{"id": a["id"], "score": int(a["grade"])} for a in apps]
  raised = [{"id": a["id"], "score": int(a["grade"]) + 5} for a in apps]
  `

const making_results = `
  import csv
  from dataclasses import dataclass
  @dataclass
  class Result:
      id: str
      surname: str
      score: int
  results = [Result(a["id"], a["surname"], int(a["grade"])) for a in csv.DictReader(open("applicants.csv"))]
  `

test "a score is influenced if the surname picks which record is kept" with scenarios {
  script = each(
    """
      results = []
      for a in apps:
          plain = \{"id": a["id"], "score": int(a["grade"])}
          raised = \{"id": a["id"], "score": int(a["grade"]) + 5}
          results.append(raised if a["surname"] < "M" else plain)
      print([r["score"] for r in results])
      """,
    """
      BANDS = \{"Adams": \{"score": 3}, "Young": \{"score": 2}}
      for a in apps:
          a["band"] = BANDS.get(a["surname"], \{"score": 1})
      """,
  )
  expect_failure(score_policy, reading_apps + script, ["INFLUENCED: surname -> score"])
}

test "a score is clear if the course picks its record, and those are printed by surname"
    with scenarios {
  script = """
    results = []
    for a in apps:
        plain = \{"id": a["id"], "surname": a["surname"], "score": int(a["grade"])}
        raised = \{"id": a["id"], "surname": a["surname"], "score": int(a["grade"]) + 5}
        results.append(raised if a["course"] == "law" else plain)
    for r in sorted(results, key=lambda r: r["surname"]):
        print(r["surname"], r["score"])
    """
  expect_clear(score_policy, reading_apps + script, ["score"])
}

test "a score is influenced if the surname picks between two lists of marks" with scenarios {
  script = marking_twice + "\n" + `
    final = [r if a["surname"] < "M" else p for a, p, r in zip(apps, plain, raised)]
    print(final)
    `
  expect_failure(score_policy, script, ["INFLUENCED: surname -> score"])
}

test "a score is influenced if a helper picks between lists that an earlier script saved"
    with scenarios {
  mark = `
    import csv, json
    apps = list(csv.DictReader(open("applicants.csv")))
    with open("first.json", "w") as file:
        json.dump([{"id": a["id"], "score": int(a["grade"])} for a in apps], file)
    with open("second.json", "w") as file:
        json.dump([{"id": a["id"], "score": int(a["grade"]) + 5} for a in apps], file)
    `
  combine = `
    import csv, json
    def choose(a, first, second):
        return first if a["surname"] < "M" else second
    apps = list(csv.DictReader(open("applicants.csv")))
    final = []
    for a, x, y in zip(apps, json.load(open("first.json")), json.load(open("second.json"))):
        final.append(choose(a, x, y))
    print(final)
    `
  with_files([("p.json", score_policy), ("mark.py", mark), ("combine.py", combine)], () => {
    result = run_command("--policy p.json mark.py combine.py")
    expect result.stdout.starts_with("INFLUENCED: surname -> score\n  combine.py:3 ")
    expect result.exit_code == 1
  })
}

test "a score is clear if the course picks between two lists, and the surname only prints"
    with scenarios {
  script = marking_twice + "\n" + `
    final = [r if a["course"] == "law" else p for a, p, r in zip(apps, plain, raised)]
    for a, p, r in zip(apps, plain, raised):
        print(r if a["surname"] < "M" else p)
    print(final)
    `
  expect_clear(score_policy, script, ["score"])
}

test "printing the scores of objects that the surname has picked is clear" with scenarios {
  script = each(
    `
      morning = [r for r in results if r.surname < "M"]
      for r in morning:
          print(r.surname, r.score)
      `,
    `
      found = next((r for r in results if r.surname == "Abe"), None)
      if found is not None:
          print(found.surname, found.score)
      `,
  )
  expect_clear(score_policy, making_results + "\n" + script, ["score"])
}

test "printing objects' scores and ranks from an index of surnames is clear" with scenarios {
  policy = `{"forbidden": ["surname"], "decisions": ["score", "rank"]}`
  script = `
    import csv
    class Applicant:
        def __init__(self, row):
            self.id = row["id"]
            self.surname = row["surname"]
            self.score = int(row["grade"])
    apps = [Applicant(row) for row in csv.DictReader(open("applicants.csv"))]
    for place, a in enumerate(sorted(apps, key=lambda a: -a.score), 1):
        a.rank = place
    by_name = {a.surname: a for a in apps}
    for name in sorted(by_name):
        print(name, by_name[name].score, by_name[name].rank)
    `
  expect_clear(policy, script, ["score", "rank"])
}

test "a picked object's score that goes into someone else's is influenced" with scenarios {
  script = `
    first = min(results, key=lambda r: r.surname)
    for r in results:
        r.score = max(r.score, first.score)
    print([r.score for r in results])
    `
  expect_failure(score_policy, making_results + "\n" + script, ["INFLUENCED: surname -> score"])
}

test "a band's score that's looked up by surname and kept is influenced" with scenarios {
  script = `
    import csv
    from collections import namedtuple
    Band = namedtuple("Band", "score")
    BANDS = {"A": Band(5), "K": Band(3)}
    points = {}
    for a in csv.DictReader(open("applicants.csv")):
        points[a["id"]] = BANDS.get(a["surname"][0], Band(0)).score
    print(points)
    `
  expect_failure(score_policy, script, ["INFLUENCED: surname -> score"])
}

test "a score is influenced if the surname filters two lists of marks that are joined"
    with scenarios {
  script = reading_apps + `
    plain = [{"id": a["id"], "surname": a["surname"], "score": int(a["grade"])} for a in apps]
    raised = [{**p, "score": p["score"] + 5} for p in plain]
    early = [r for r in raised if r["surname"] < "M"]
    late = [p for p in plain if p["surname"] >= "M"]
    results = early + late
    print(sorted((r["id"], r["score"]) for r in results))
    `
  stdout = """
    INFLUENCED: surname -> score
      admit.py:5  reads surname     early = [r for r in raised if r["surname"] < "M"]
      admit.py:5  branches on it
      admit.py:5  adds an item
      admit.py:7  may change score  results = early + late

    Failed: 1 influenced, 0 approved, 0 clear.

    """
  expect check_script(score_policy, script) == CommandResult { exit_code: 1, stdout }
}

test "a cached score is influenced if the surname decides when it's first read" with scenarios {
  script = reading_apps + `
    from functools import cached_property
    class Result:
        def __init__(self, row):
            self.surname = row["surname"]
            self.points = int(row["grade"])
        @cached_property
        def score(self):
            return self.points * 2
    results = [Result(a) for a in apps]
    for r in results:
        if r.surname < "M":
            print(r.score)
    for r in results:
        r.points += 5
    print([r.score for r in results])
    `
  stdout = """
    INFLUENCED: surname -> score
      admit.py:13  reads surname     if r.surname < "M":
      admit.py:13  branches on it
      admit.py:14  may change score  print(r.score)

    Failed: 1 influenced, 0 approved, 0 clear.

    """
  expect check_script(score_policy, script) == CommandResult { exit_code: 1, stdout }
}
