// Records that are looked for, counted or used as keys.
import server/scenarios
import ../main { admitted_policy, expect_clear, expect_failure, score_policy }

test "a bonus for a family that's in a list of named tuples is influenced" with scenarios {
  script = """
    import csv
    from collections import namedtuple
    Family = namedtuple("Family", "surname town")
    ALUMNI = [Family("Smith", "Leeds"), Family("Ng", "York")]
    with open("applicants.csv") as f:
        apps = list(csv.DictReader(f))
    for a in apps:
        a["score"] = int(a["grade"])
        if Family(a["surname"], a["town"]) in ALUMNI:
            a["score"] += 10
    """
  expect_failure(score_policy, script, ["INFLUENCED: surname -> score"])
}

test "a bonus that's looked up by a data class with the surname is influenced" with scenarios {
  script = """
    import csv
    from dataclasses import dataclass
    @dataclass(frozen=True)
    class Family:
        name: str
        town: str
    with open("donors.csv") as f:
        BONUS = \{Family(r["family"], r["town"]): int(r["points"]) for r in csv.DictReader(f)}
    with open("applicants.csv") as f:
        apps = list(csv.DictReader(f))
    for a in apps:
        a["score"] = int(a["grade"]) + BONUS.get(Family(a["surname"], a["town"]), 0)
    """
  expect_failure(score_policy, script, ["INFLUENCED: surname -> score"])
}

test "a list that drops duplicates by a named tuple with the surname is influenced" with scenarios {
  script = """
    import csv
    from typing import NamedTuple
    class Person(NamedTuple):
        surname: str
        born: str
    with open("applicants.csv") as f:
        apps = list(csv.DictReader(f))
    seen = set()
    admitted = []
    for a in apps:
        who = Person(a["surname"], a["born"])
        if who not in seen:
            seen.add(who)
            admitted.append(a["id"])
    """
  expect_failure(admitted_policy, script, ["INFLUENCED: surname -> admitted"])
}

test "counting data classes reads both of their fields, and only one is approved" with scenarios {
  policy = `{"forbidden": ["surname", "postcode"], "decisions": ["bursary"], `
    + `"exceptions": [{"field": "postcode", "decision": "bursary"}]}`
  script = """
    import csv
    from dataclasses import dataclass
    @dataclass
    class Household:
        surname: str
        postcode: str
    with open("applicants.csv") as f:
        apps = list(csv.DictReader(f))
    homes = [Household(a["surname"], a["postcode"]) for a in apps]
    for a, home in zip(apps, homes):
        a["bursary"] = 500 * homes.count(home)
    """
  expect_failure(policy, script, [
    "INFLUENCED: surname -> bursary",
    "approved: postcode -> bursary",
  ])
}

test "an instance may differ from its own copy" with scenarios {
  script = """
    import copy, csv
    from dataclasses import dataclass
    @dataclass
    class Applicant:
        id: str
        surname: str
        queried: bool = False
    with open("applicants.csv") as f:
        apps = [Applicant(r["id"], r["surname"]) for r in csv.DictReader(f)]
    before = copy.deepcopy(apps)
    for a in apps:
        if " " in a.surname:
            a.queried = True
    admitted = [a.id for a in apps if a in before]
    """
  expect_failure(admitted_policy, script, ["INFLUENCED: surname -> admitted"])
}

test "a waiting list is clear if its records have an id" with scenarios {
  policy = `{"forbidden": ["surname"], "decisions": ["admitted", "waitlist"]}`
  script = """
    import csv
    from dataclasses import dataclass
    @dataclass
    class Applicant:
        id: str
        surname: str
        grade: int
    with open("applicants.csv") as f:
        apps = [Applicant(r["id"], r["surname"], int(r["grade"])) for r in csv.DictReader(f)]
    admitted = sorted(apps, key=lambda a: -a.grade)[:2]
    waitlist = [a for a in apps if a not in admitted]
    """
  expect_clear(policy, script, ["admitted", "waitlist"])
}

test "a named tuple that doesn't hold the field is clear" with scenarios {
  script = """
    import csv
    from collections import namedtuple
    School = namedtuple("School", "name town")
    PARTNERS = \{School("Park High", "Leeds")}
    with open("applicants.csv") as f:
        apps = list(csv.DictReader(f))
    for a in apps:
        a["score"] = int(a["grade"])
        if School(a["school"], a["town"]) in PARTNERS:
            a["score"] += 10
        print(a["surname"], a["score"])
    """
  expect_clear(score_policy, script, ["score"])
}

test "a search that only leads to printing is clear" with scenarios {
  script = """
    import csv
    from typing import NamedTuple
    class Person(NamedTuple):
        surname: str
        born: str
    with open("applicants.csv") as f:
        apps = list(csv.DictReader(f))
    seen = set()
    admitted = []
    for a in apps:
        who = Person(a["surname"], a["born"])
        if who in seen:
            print("possible duplicate:", a["id"])
        seen.add(who)
        admitted.append(a["id"])
    """
  expect_clear(admitted_policy, script, ["admitted"])
}
