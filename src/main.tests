// These tests run the real main on a simulated machine.
import server/scenarios { CommandResult, run_command }

const score_policy = `{"forbidden": ["surname"], "decisions": ["score"]}`

fn with_files(files: [(Str, [u8])], scene: fn()) {
  scenarios.run(main, autostart: false, files: files, scene)
}

fn refused(message: Str) -> CommandResult {
  CommandResult { exit_code: 2, stderr: "blindcheck: {message}\n" }
}

test "the shorter of two chains is printed" with scenarios {
  script = "a = surname\nb = a\nc = b\nscore = c + a\n"
  expected = """
    INFLUENCED: surname -> score
      s.py:1  reads surname  a = surname
      s.py:1  sets a
      s.py:4  sets score     score = c + a

    Failed: 1 influenced, 0 approved, 0 clear.

    """
  with_files([("p.json", score_policy), ("s.py", script)], () => {
    expect run_command("-p p.json s.py") == CommandResult { exit_code: 1, stdout: expected }
  })
}

test "an approved influence is shown with its reason, and passes" with scenarios {
  approving = `{"forbidden": ["surname", "postcode"], "decisions": ["bursary"], "exceptions": `
    + `[{"field": "postcode", "decision": "bursary", "reason": "Senate, May"}]}`
  expected = """
    clear: surname -> bursary
    approved: postcode -> bursary (Senate, May)
      s.py:1  reads postcode  bursary = postcode
      s.py:1  sets bursary
    note: no script reads surname by name, so check how it's spelled

    Passed: 0 influenced, 1 approved, 1 clear.

    """
  with_files([("p.json", approving), ("s.py", "bursary = postcode")], () => {
    expect run_command("-p p.json s.py") == CommandResult { stdout: expected }
  })
}

test "an exception leaves another field and a later decision failing" with scenarios {
  approving = `{"forbidden": ["surname", "postcode"], "decisions": ["bursary", "rank"], `
    + `"exceptions": [{"field": "postcode", "decision": "bursary"}, `
    + `{"field": "surname", "decision": "rank", "reason": "tie-break"}]}`
  expected = """
    INFLUENCED: surname -> bursary
      s.py:1  reads surname  bursary = postcode + surname
      s.py:1  sets bursary
    approved: surname -> rank (tie-break)
      s.py:1  reads surname  bursary = postcode + surname
      s.py:1  sets bursary
      s.py:2  sets rank      rank = bursary
    approved: postcode -> bursary
      s.py:1  reads postcode  bursary = postcode + surname
      s.py:1  sets bursary
    INFLUENCED: postcode -> rank
      s.py:1  reads postcode  bursary = postcode + surname
      s.py:1  sets bursary
      s.py:2  sets rank       rank = bursary

    Failed: 2 influenced, 2 approved, 0 clear.

    """
  script = "bursary = postcode + surname\nrank = bursary\n"
  with_files([("p.json", approving), ("s.py", script)], () => {
    expect run_command("-p p.json s.py") == CommandResult { exit_code: 1, stdout: expected }
  })
}

test "a script can't put control characters in the report" with scenarios {
  with_files([("p.json", score_policy), ("s.py", "score = surname  # \u{1b}[2J")], () => {
    expect run_command("-p p.json s.py").stdout.contains("# \u{fffd}[2J")
  })
}

test "a policy that's missing or wrong is refused" with scenarios {
  with_files([("twice.json", `{"forbidden": ["a"], "decisions": ["a"]}`)], () => {
    expect run_command("-p none.json s.py") == refused("none.json: no such file or folder")
    expect run_command("-p twice.json s.py") == refused(`twice.json: "a" is listed twice`)
  })
}

test "scripts that can't be checked aren't called clear" with scenarios {
  with_files(
    [("p.json", score_policy), ("bad.py", "x = 1\nx = = 2"), ("typo.py", "scor = 1")],
    () => {
      expect run_command("-p p.json").exit_code == 2
      expect run_command("-p p.json none.py") == refused("none.py: no such file or folder")
      expect run_command("-p p.json bad.py")
        == refused("bad.py:2: this isn't valid Python: invalid syntax")
      expect run_command("-p p.json typo.py") == refused("no script makes the decision score")
    },
  )
}

test "nor are they if only a later script or a later decision is at fault" with scenarios {
  both = `{"forbidden": ["surname"], "decisions": ["score", "rank"]}`
  with_files(
    [
      ("p.json", both),
      ("s.py", "score = 1"),
      ("bad.py", "rank = 1\nbreak"),
      ("e.py", "\n\nexec(x)"),
    ],
    () => {
      expect run_command("-p p.json s.py") == refused("no script makes the decision rank")
      expect run_command("-p p.json s.py bad.py")
        == refused("bad.py:2: this isn't valid Python: 'break' outside loop")
      expect run_command("-p p.json s.py e.py")
        == refused("e.py:3: influence can't be followed through exec")
    },
  )
}

test "a chain runs through a script that another imports" with scenarios {
  main_script = "from office.marks import bonus\nscore = bonus(applicant)\n"
  marks = "def bonus(a):\n    return a.surname\n"
  expected = """
    INFLUENCED: surname -> score
      office/marks.py:2  reads surname  return a.surname
      office/marks.py:2  returns it
      s.py:2             sets score     score = bonus(applicant)

    Failed: 1 influenced, 0 approved, 0 clear.

    """
  with_files([("p.json", score_policy), ("s.py", main_script), ("office/marks.py", marks)], () => {
    expect run_command("-p p.json s.py office/marks.py").stdout == expected
    expect run_command("-p p.json office/marks.py s.py").stdout == expected
  })
}

test "each kind of import shares a module's state, even in a cycle" with scenarios {
  form = each(
    "import office.marks\nscore = office.marks.bonus",
    "import marks as m\nscore = m.bonus",
    "from office import marks\nscore = marks.bonus",
    "from . import marks\nscore = marks.bonus",
    "from .marks import *\nscore = bonus",
  )
  marks = "import s\nbonus = surname"
  with_files(
    [
      ("p.json", score_policy),
      ("s.py", form),
      ("office/__init__.py", ""),
      ("office/marks.py", marks),
    ],
    () => {
      expect run_command("-p p.json s.py office/marks.py").exit_code == 1
      expect run_command("-p p.json s.py office/__init__.py office/marks.py").exit_code == 1
    },
  )
}

test "a name that's imported from the package itself is followed" with scenarios {
  script = each("from . import bonus\nscore = bonus", "from . import *\nscore = bonus")
  package = "bonus = surname"
  with_files([("p.json", score_policy), ("a/__init__.py", package), ("a/s.py", script)], () => {
    expect run_command("-p p.json a/__init__.py a/s.py").exit_code == 1
  })
}

test "a script that runs text as code is refused" with scenarios {
  with_files([("p.json", score_policy), ("s.py", "x = 1\nscore = eval(rule)")], () => {
    expect run_command("-p p.json s.py")
      == refused("s.py:2: influence can't be followed through eval")
  })
}

test "a script is refused if it's nested too deeply to pass on, and not before" with scenarios {
  depth = each(10, 100, 120, 124, 128, 150, 5000)
  with_files([("p.json", score_policy), ("s.py", "score = a" + ".surname".repeat(depth))], () => {
    result = run_command("-p p.json s.py")
    if depth <= 120 {
      expect result.exit_code == 1
    } else {
      expect result == refused("s.py:1: this script is nested too deeply")
    }
  })
}

const rank_policy = `{"forbidden": ["surname"], "decisions": ["rank"]}`

fn saves_in_surname_order(path: Str) -> Text {
  """
    import csv, os, sys
    from pathlib import Path
    WORK = "work"
    rows = list(csv.DictReader(open("applicants.csv")))
    rows.sort(key=lambda a: a["surname"])
    with open({path}, "w") as out:
        sheet = csv.DictWriter(out, ["id", "surname", "grade"])
        sheet.writeheader()
        sheet.writerows(rows)

    """
}

fn ranks_by_grade(path: Str) -> Text {
  """
    import csv, os, sys
    from pathlib import Path
    WORK = "work"
    rows = list(csv.DictReader(open({path})))
    rows.sort(key=lambda a: -int(a["grade"]))
    for place, a in enumerate(rows, 1):
        a["rank"] = place
        print(a["id"], a["rank"])

    """
}

test "a list's order passes between scripts, however its file is named" with scenarios {
  (saved, loaded) = each(
    (`os.path.join(WORK, "sorted.csv")`, `os.path.join(WORK, "sorted.csv")`),
    (`Path(WORK) / "sorted.csv"`, `"./work/sorted.csv"`),
    ("sys.argv[1]", `"work/sorted.csv"`),
  )
  (prepare, ranking) = (saves_in_surname_order(saved), ranks_by_grade(loaded))
  with_files([("p.json", rank_policy), ("prepare.py", prepare), ("ranking.py", ranking)], () => {
    result = run_command("--policy p.json prepare.py ranking.py")
    expect result.exit_code == 1
    expect result.stdout.starts_with("INFLUENCED: surname -> rank\n  prepare.py:5 ")
    expect result.stdout.contains("prepare.py:9 ") and result.stdout.contains("ranking.py:7 ")
  })
}

test "a list that's saved under another name is only printed" with scenarios {
  prepare = saves_in_surname_order(`os.path.join(WORK, "door_list.csv")`)
  ranking = ranks_by_grade(`os.path.join(WORK, "marks.csv")`)
  stdout = "clear: surname -> rank\n\nPassed: 0 influenced, 0 approved, 1 clear.\n"
  with_files([("p.json", rank_policy), ("prepare.py", prepare), ("ranking.py", ranking)], () => {
    expect run_command("--policy p.json prepare.py ranking.py") == CommandResult { stdout }
  })
}

const loads_list = "import json\nROWS = json.load(open('list.json'))\n"

fn saves_list(imports: Str) -> Text {
  "import {imports}\njson.dump(sorted(rows, key=lambda a: a['surname']), open('list.json', 'w'))\n"
}

test "a module reads its file again for each script that imports it" with scenarios {
  ranking = "from data import ROWS\nrank = [a['id'] for a in ROWS]\n"
  (a, b, exit_code) = each(
    (saves_list("json, data"), ranking, u8(1)),
    (ranking + saves_list("json"), "from data import ROWS\nprint(ROWS)\n", u8(0)),
  )
  with_files([("p.json", rank_policy), ("data.py", loads_list), ("a.py", a), ("b.py", b)], () => {
    expect run_command("-p p.json data.py a.py b.py").exit_code == exit_code
  })
}

test "so it may read what it saved for the script before" with scenarios {
  data = loads_list + saves_list("os")
  ranking = "import data\nrank = data.ROWS\n"
  with_files([("p.json", rank_policy), ("data.py", data), ("a.py", ranking)], () => {
    expect run_command("-p p.json data.py a.py").exit_code == 0
    expect run_command("-p p.json a.py data.py").exit_code == 0
    expect run_command("-p p.json data.py a.py a.py").exit_code == 1
  })
}

test "a script is run in its turn, though an earlier one imports it" with scenarios {
  ranking = "import json\nif __name__ == '__main__':\n    rank = json.load(open('list.json'))\n"
  with_files([("p.json", rank_policy), ("a.py", saves_list("json, b")), ("b.py", ranking)], () => {
    expect run_command("-p p.json a.py b.py").exit_code == 1
  })
}

test "and so is a main that nothing calls" with scenarios {
  prepare =
    "import json\ndef main():\n    json.dump(sorted(rows, key=surname), open('list.json', 'w'))\n"
  with_files(
    [("p.json", rank_policy), ("a.py", prepare), ("b.py", loads_list + "rank = ROWS")],
    () => { expect run_command("-p p.json a.py b.py").exit_code == 1 },
  )
}

test "a script that's named twice reads what its first run saved" with scenarios {
  with_files(
    [("p.json", rank_policy), ("s.py", loads_list + "rank = ROWS\n" + saves_list("os"))],
    () => {
      expect run_command("-p p.json s.py").exit_code == 0
      expect run_command("-p p.json s.py s.py").exit_code == 1
    },
  )
}

fn lottery(seeding: Str, draw: Str) -> Text {
  """
    import csv, random
    rows = list(csv.DictReader(open("applicants.csv")))
    {seeding}
    for a in sorted(rows, key=lambda a: a["surname"]):
        a["score"] = {draw}
        print(a["id"], a["score"])

    """
}

test "a lottery that's drawn in alphabetical order is influenced" with scenarios {
  script = each(
    lottery("random.seed(2027)", "random.random()"),
    lottery("draw = random.Random(2027)", "draw.randint(1, 1000)"),
  )
  with_files([("p.json", score_policy), ("lottery.py", script)], () => {
    result = run_command("--policy p.json lottery.py")
    expect result.exit_code == 1
    expect result.stdout.starts_with("INFLUENCED: surname -> score\n")
  })
}

test "a lottery that follows an alphabetical list is clear" with scenarios {
  script = """
    import csv, random
    rows = list(csv.DictReader(open("applicants.csv")))
    random.seed(2027)
    for a in sorted(rows, key=lambda a: a["surname"]):
        print(a["surname"])
    for a in rows:
        a["score"] = random.random()
        print(a["id"], a["score"])

    """
  stdout = "clear: surname -> score\n\nPassed: 0 influenced, 0 approved, 1 clear.\n"
  with_files([("p.json", score_policy), ("lottery.py", script)], () => {
    expect run_command("--policy p.json lottery.py") == CommandResult { stdout }
  })
}

test "one script's draws only affect another that imports it" with scenarios {
  seats = "import random\nif surname < 'M':\n    print(random.random())\n"
  drawing = "import random\nscore = random.random()\n"
  (script, exit_code) = each(("import os\n" + drawing, u8(0)), ("import seats\n" + drawing, u8(1)))
  with_files([("p.json", score_policy), ("seats.py", seats), ("s.py", script)], () => {
    expect run_command("-p p.json seats.py s.py").exit_code == exit_code
  })
}

test "a chain goes on to the line that sets the decision" with scenarios {
  script = lottery("random.seed(2027)", `int(a["grade"]) + random.random()`)
  with_files([("p.json", score_policy), ("lottery.py", script)], () => {
    result = run_command("--policy p.json lottery.py")
    expect result.exit_code == 1
    last_row = result.stdout.lines().last_where(line => line.starts_with("  ")) else ""
    expect last_row.trim() == "lottery.py:5  sets score"
  })
}

test "so does one that's only carried by a loop's order" with scenarios {
  script = "for a in sorted(rows, key=surname):\n    score = a.grade\nprint(score)\n"
  with_files([("p.json", score_policy), ("s.py", script)], () => {
    expect run_command("-p p.json s.py").stdout.contains("s.py:2  sets score ")
  })
}

const bursary_policy =
  `{"forbidden": ["postcode"], "decisions": ["score", "bursary", "admitted"], "exceptions": `
    + `[{"field": "postcode", "decision": "bursary", "reason": "widening access"}]}`

const sets_scores = """
  import csv, json
  AREAS = \{"B8", "L5"}
  apps = list(csv.DictReader(open("applicants.csv")))
  for a in apps:
      a["score"] = int(a["grade"])

  """

const gives_bursaries =
  sets_scores + `    if a["postcode"] in AREAS:` + "\n" + `        a["bursary"] = 2000` + "\n"

const admits_best = `admitted = sorted(apps, key=lambda a: -a["score"])[:3]` + "\n"

fn bursary_rows(path: Str) -> Text {
  """
      {path}:6  reads postcode  if a["postcode"] in AREAS:
      {path}:6  branches on it
      {path}:7  sets bursary    a["bursary"] = 2000
    clear: postcode -> admitted

    """
}

fn only_bursary_approved(path: Str) -> CommandResult {
  stdout = "clear: postcode -> score\napproved: postcode -> bursary (widening access)\n"
    + bursary_rows(path)
    + "\nPassed: 0 influenced, 1 approved, 2 clear.\n"
  CommandResult { stdout }
}

test "an approved bursary doesn't fail the list of those admitted" with scenarios {
  interview = each("", "    if \"interview\" in a:\n        a[\"score\"] += 5\n")
  script = gives_bursaries + interview + admits_best
  with_files([("p.json", bursary_policy), ("admit.py", script)], () => {
    expect run_command("--policy p.json admit.py") == only_bursary_approved("admit.py")
  })
}

test "nor does one that's given after the list is made" with scenarios {
  script = sets_scores + admits_best + """
    for a in admitted:
        a["bursary"] = 0
        if a["postcode"] not in AREAS:
            continue
        a.update(bursary=2000)

    """
  with_files([("p.json", bursary_policy), ("admit.py", script)], () => {
    expect run_command("--policy p.json admit.py").exit_code == 0
  })
}

test "nor one that passes through a file" with scenarios {
  marking =
    gives_bursaries + "with open(\"marked.json\", \"w\") as out:\n    json.dump(apps, out)\n"
  admitting = "import json\napps = json.load(open(\"marked.json\"))\n" + admits_best
  with_files([("p.json", bursary_policy), ("mark.py", marking), ("admit.py", admitting)], () => {
    expect run_command("--policy p.json mark.py admit.py") == only_bursary_approved("mark.py")
  })
}

test "nor a list of the rest, who are looked for among the best" with scenarios {
  marking = gives_bursaries + `json.dump(apps, open("marked.json", "w"))`
  admitting = """
    import json
    with open("marked.json") as marked:
        apps = json.load(marked)
    best = sorted(apps, key=lambda a: -a["score"])[:3]
    admitted = [a for a in apps if a not in best]
    """
  with_files([("p.json", bursary_policy), ("mark.py", marking), ("admit.py", admitting)], () => {
    expect run_command("--policy p.json mark.py admit.py") == only_bursary_approved("mark.py")
  })
}

test "without an exception, only the bursary is reported" with scenarios {
  strict = `{"forbidden": ["postcode"], "decisions": ["score", "bursary", "admitted"]}`
  stdout = "clear: postcode -> score\nINFLUENCED: postcode -> bursary\n"
    + bursary_rows("admit.py")
    + "\nFailed: 1 influenced, 0 approved, 2 clear.\n"
  with_files([("p.json", strict), ("admit.py", gives_bursaries + admits_best)], () => {
    expect run_command("--policy p.json admit.py") == CommandResult { exit_code: 1, stdout }
  })
}

test "filling in a blank surname doesn't influence a list of those applicants" with scenarios {
  blind = `{"forbidden": ["surname"], "decisions": ["score", "admitted"]}`
  filling = "    if not a[\"surname\"]:\n        a[\"surname\"] = \"(none)\"\n"
  stdout = "clear: surname -> score\nclear: surname -> admitted\n"
    + "\nPassed: 0 influenced, 0 approved, 2 clear.\n"
  with_files([("p.json", blind), ("admit.py", sets_scores + filling + admits_best)], () => {
    expect run_command("--policy p.json admit.py") == CommandResult { stdout }
  })
}

test "a list that goes by who has a bursary is still influenced" with scenarios {
  list = each(`[a for a in apps if "bursary" not in a]`, "sorted(apps, key=len)[:3]")
  script = gives_bursaries + "admitted = {list}\n"
  with_files([("p.json", bursary_policy), ("admit.py", script)], () => {
    result = run_command("--policy p.json admit.py")
    expect result.exit_code == 1
    expect result.stdout.contains("INFLUENCED: postcode -> admitted\n")
  })
}

const admitted_policy = `{"forbidden": ["surname"], "decisions": ["admitted"]}`

fn expect_failure(policy: Str, script: Str, verdicts: [Str]) {
  with_files([("p.json", policy), ("admit.py", script)], () => {
    result = run_command("--policy p.json admit.py")
    expect result.stdout.lines().filter(line => line.contains(" -> ")) == verdicts
    expect result.exit_code == 1
  })
}

fn expect_clear(policy: Str, script: Str, decisions: [Str]) {
  stdout = decisions.map(decision => "clear: surname -> {decision}\n").join("")
    + "\nPassed: 0 influenced, 0 approved, {decisions.size} clear.\n"
  with_files([("p.json", policy), ("admit.py", script)], () => {
    expect run_command("--policy p.json admit.py") == CommandResult { stdout }
  })
}

test "a bonus for a family that's in a list of named tuples is influenced" with scenarios {
  script = """
    import csv
    from collections import namedtuple
    Family = namedtuple("Family", "surname town")
    ALUMNI = [Family("Smith", "Leeds"), Family("Ng", "York")]
    with open("applicants.csv") as f:
        apps = list(csv.DictReader(f))
    for a in apps:
        a["score"] = int(a["grade"])
        if Family(a["surname"], a["town"]) in ALUMNI:
            a["score"] += 10
    """
  expect_failure(score_policy, script, ["INFLUENCED: surname -> score"])
}

test "so is one that's looked up by a data class" with scenarios {
  script = """
    import csv
    from dataclasses import dataclass
    @dataclass(frozen=True)
    class Family:
        name: str
        town: str
    with open("donors.csv") as f:
        BONUS = \{Family(r["family"], r["town"]): int(r["points"]) for r in csv.DictReader(f)}
    with open("applicants.csv") as f:
        apps = list(csv.DictReader(f))
    for a in apps:
        a["score"] = int(a["grade"]) + BONUS.get(Family(a["surname"], a["town"]), 0)
    """
  expect_failure(score_policy, script, ["INFLUENCED: surname -> score"])
}

test "so is a list that drops duplicates by a named tuple" with scenarios {
  script = """
    import csv
    from typing import NamedTuple
    class Person(NamedTuple):
        surname: str
        born: str
    with open("applicants.csv") as f:
        apps = list(csv.DictReader(f))
    seen = set()
    admitted = []
    for a in apps:
        who = Person(a["surname"], a["born"])
        if who not in seen:
            seen.add(who)
            admitted.append(a["id"])
    """
  expect_failure(admitted_policy, script, ["INFLUENCED: surname -> admitted"])
}

test "counting data classes reads both of their fields, and only one is approved" with scenarios {
  policy = `{"forbidden": ["surname", "postcode"], "decisions": ["bursary"], `
    + `"exceptions": [{"field": "postcode", "decision": "bursary"}]}`
  script = """
    import csv
    from dataclasses import dataclass
    @dataclass
    class Household:
        surname: str
        postcode: str
    with open("applicants.csv") as f:
        apps = list(csv.DictReader(f))
    homes = [Household(a["surname"], a["postcode"]) for a in apps]
    for a, home in zip(apps, homes):
        a["bursary"] = 500 * homes.count(home)
    """
  expect_failure(policy, script, [
    "INFLUENCED: surname -> bursary",
    "approved: postcode -> bursary",
  ])
}

test "an instance may differ from its own copy" with scenarios {
  script = """
    import copy, csv
    from dataclasses import dataclass
    @dataclass
    class Applicant:
        id: str
        surname: str
        queried: bool = False
    with open("applicants.csv") as f:
        apps = [Applicant(r["id"], r["surname"]) for r in csv.DictReader(f)]
    before = copy.deepcopy(apps)
    for a in apps:
        if " " in a.surname:
            a.queried = True
    admitted = [a.id for a in apps if a in before]
    """
  expect_failure(admitted_policy, script, ["INFLUENCED: surname -> admitted"])
}

test "a waiting list is clear if its records have an id" with scenarios {
  policy = `{"forbidden": ["surname"], "decisions": ["admitted", "waitlist"]}`
  script = """
    import csv
    from dataclasses import dataclass
    @dataclass
    class Applicant:
        id: str
        surname: str
        grade: int
    with open("applicants.csv") as f:
        apps = [Applicant(r["id"], r["surname"], int(r["grade"])) for r in csv.DictReader(f)]
    admitted = sorted(apps, key=lambda a: -a.grade)[:2]
    waitlist = [a for a in apps if a not in admitted]
    """
  expect_clear(policy, script, ["admitted", "waitlist"])
}

test "a named tuple that doesn't hold the field is clear" with scenarios {
  script = """
    import csv
    from collections import namedtuple
    School = namedtuple("School", "name town")
    PARTNERS = \{School("Park High", "Leeds")}
    with open("applicants.csv") as f:
        apps = list(csv.DictReader(f))
    for a in apps:
        a["score"] = int(a["grade"])
        if School(a["school"], a["town"]) in PARTNERS:
            a["score"] += 10
        print(a["surname"], a["score"])
    """
  expect_clear(score_policy, script, ["score"])
}

test "so is a search that only leads to printing" with scenarios {
  script = """
    import csv
    from typing import NamedTuple
    class Person(NamedTuple):
        surname: str
        born: str
    with open("applicants.csv") as f:
        apps = list(csv.DictReader(f))
    seen = set()
    admitted = []
    for a in apps:
        who = Person(a["surname"], a["born"])
        if who in seen:
            print("possible duplicate:", a["id"])
        seen.add(who)
        admitted.append(a["id"])
    """
  expect_clear(admitted_policy, script, ["admitted"])
}

const loads_applicants = """
  import csv
  with open("applicants.csv") as f:
      apps = list(csv.DictReader(f))

  """

test "a function that numbers its applicants by surname and returns them is influenced"
    with scenarios {
  script = loads_applicants + """
    def rank(apps):
        for place, a in enumerate(sorted(apps, key=lambda a: (-int(a["grade"]), a["surname"])), 1):
            a["position"] = place
        return apps
    for a in rank(apps):
        print(a["id"], a["position"])
    """
  expect_failure(rank_policy, script, ["INFLUENCED: surname -> rank"])
}

test "so is a method that sorts its list and returns a count" with scenarios {
  script = loads_applicants + """
    class Round:
        def __init__(self, apps):
            self.apps = apps
        def rank(self):
            self.apps.sort(key=lambda a: (-int(a["grade"]), a["surname"]))
            return len(self.apps)
    main_round = Round(apps)
    print(main_round.rank(), "ranked")
    print([a["id"] for a in main_round.apps])
    """
  expect_failure(rank_policy, script, ["INFLUENCED: surname -> rank"])
}

test "so is a function that sets each record's points and returns a count" with scenarios {
  script = loads_applicants + """
    def score(apps):
        for a in apps:
            a["points"] = int(a["grade"])
            if a["surname"].startswith("Mac"):
                a["points"] += 5
        return len(apps)
    print(score(apps), "scored")
    for a in apps:
        print(a["id"], a["points"])
    """
  expect_failure(score_policy, script, ["INFLUENCED: surname -> score"])
}

test "a function may tidy the field, and give its applicants another decision" with scenarios {
  approving = `{"forbidden": ["surname", "postcode"], "decisions": ["rank", "bursary"], `
    + `"exceptions": [{"field": "postcode", "decision": "bursary"}]}`
  script = loads_applicants + """
    def rank(apps):
        for place, a in enumerate(sorted(apps, key=lambda a: (-int(a["grade"]), a["id"])), 1):
            a["position"] = place
            a["surname"] = a["surname"].title()
            print(place, a["surname"])
            if a["postcode"] == "B8":
                a["bursary"] = 2000
        return apps
    rank(apps)
    """
  with_files([("p.json", approving), ("admit.py", script)], () => {
    ran = run_command("--policy p.json admit.py")
    expect ran.exit_code == 0
    expect ran.stdout.ends_with("Passed: 0 influenced, 1 approved, 3 clear.\n")
  })
}

test "a function that returns a value may gather lines for printing" with scenarios {
  script = loads_applicants + """
    def score(a, lines):
        points = 2 * int(a["grade"])
        lines.append(f"\{a['surname']}: \{points}")
        return points
    lines = []
    for a in apps:
        a["points"] = score(a, lines)
    print("\\n".join(lines))
    """
  expect_clear(score_policy, script, ["score"])
}

test "a bonus that goes by a workbook's unpacked row is influenced" with scenarios {
  script = """
    import openpyxl
    sheet = openpyxl.load_workbook("applicants.xlsx").active
    for number, family, grade in sheet.iter_rows(min_row=2, values_only=True):
        score = grade + (5 if family.startswith("Mac") else 0)
        print(number, score)
    """
  expect_failure(score_policy, script, ["INFLUENCED: surname -> score"])
}

test "so is a list whose ties are broken by a row's second cell" with scenarios {
  script = """
    import xlrd
    sheet = xlrd.open_workbook("applicants.xls").sheet_by_index(0)
    rows = [sheet.row_values(r) for r in range(1, sheet.nrows)]
    rows.sort(key=lambda row: (-row[2], row[1]))
    admitted = [row[0] for row in rows[:10]]
    """
  expect_failure(admitted_policy, script, ["INFLUENCED: surname -> admitted"])
}

test "cells may be printed, and rows that are paired with the heading are read by name"
    with scenarios {
  script = """
    import openpyxl
    sheet = openpyxl.load_workbook("applicants.xlsx").active
    for row in sheet.iter_rows(min_row=2, values_only=True):
        print(row[0], row[1])
    rows = sheet.iter_rows(values_only=True)
    heading = next(rows)
    apps = [dict(zip(heading, row)) for row in rows]
    for a in apps:
        a["score"] = int(a["grade"])
        print(a["surname"], a["score"])
    """
  expect_clear(score_policy, script, ["score"])
}

test "a tie-break by a data frame's second column is influenced" with scenarios {
  script = """
    import pandas as pd
    rows = pd.read_csv("applicants.csv").values.tolist()
    rows.sort(key=lambda r: (-r[3], r[1]))
    admitted = [r[0] for r in rows[:10]]
    """
  expect_failure(admitted_policy, script, ["INFLUENCED: surname -> admitted"])
}

const applicants_csv =
  `{"file": "applicants.csv", "columns": ["id", "Surname", "postcode", "grade"]}`

// `fields` and `inputs` are the items of those JSON lists.
fn listing_policy(fields: Str, decision: Str, inputs: [Str]) -> Text {
  `{"forbidden": [`
    + fields
    + `], "decisions": ["`
    + decision
    + `"], "inputs": [`
    + inputs.join(", ")
    + "]}"
}

fn expect_report(policy: Str, script: Str, expected: CommandResult) {
  with_files([("policy.json", policy), ("admit.py", script)], () => {
    expect run_command("--policy policy.json admit.py") == expected
  })
}

test "a file that's listed twice is refused" with scenarios {
  again = `{"file": "applicants.csv", "columns": ["id", "grade"]}`
  script = """
    import csv
    for row in csv.DictReader(open("applicants.csv")):
        score = int(row["grade"])
    """
  expect_report(
    listing_policy(`"surname"`, "score", [applicants_csv, again]),
    script,
    refused(`policy.json: the file "applicants.csv" is listed twice`),
  )
}

test "a listed column gets no note, but a listed file that no script names does" with scenarios {
  inputs: List<Str> = [
    `{"file": "marks.csv", "columns": ["id", "mark"]}`,
    applicants_csv,
    `{"file": "cutoff.txt", "columns": ["mark"]}`,
  ]
  stdout = """
    clear: surname -> score
    clear: school -> score
    note: no script reads school by name, so check how it's spelled
    note: no script reads marks.csv by name, so check how it's spelled
    note: no script reads cutoff.txt by name, so check how it's spelled

    Passed: 0 influenced, 0 approved, 2 clear.

    """
  script = `score = 1; print(open(f"{folder}/applicants.csv"), open("old_marks.csv"))`
  policy = listing_policy(`"surname", "school"`, "score", inputs)
  expect_report(policy, script, CommandResult { stdout })
}

test "files with no forbidden column influence nothing" with scenarios {
  inputs: List<Str> = [
    applicants_csv,
    `{"file": "marks.csv", "columns": ["id", "mark"]}`,
    `{"file": "cutoff.txt", "columns": ["mark"]}`,
    `{"file": "withdrawn.txt", "columns": ["id"]}`,
  ]
  script = """
    import csv
    cutoff = int(open("cutoff.txt").read())
    withdrawn = open("withdrawn.txt").read().split()
    apps = list(csv.DictReader(open("applicants.csv")))
    admitted = [a["id"] for a in apps if int(a["grade"]) >= cutoff and a["id"] not in withdrawn]
    """
  stdout = """
    clear: surname -> admitted
    clear: school -> admitted
    note: no script reads school by name, so check how it's spelled
    note: no script reads marks.csv by name, so check how it's spelled

    Passed: 0 influenced, 0 approved, 2 clear.

    """
  policy = listing_policy(`"surname", "school"`, "admitted", inputs)
  expect_report(policy, script, CommandResult { stdout })
}

test "a surname that decides what's added to such a file is still found" with scenarios {
  inputs: List<Str> = [applicants_csv, `{"file": "withdrawn.txt", "columns": ["id"]}`]
  script = """
    import csv
    rows = list(csv.reader(open("applicants.csv")))[1:]
    with open("withdrawn.txt", "a") as f:
        for row in rows:
            if row[1].startswith("O'"):
                f.write(row[0] + "\\n")
    withdrawn = open("withdrawn.txt").read().split()
    admitted = [row[0] for row in rows if row[0] not in withdrawn]
    """
  policy = listing_policy(`"surname"`, "admitted", inputs)
  expect_failure(policy, script, ["INFLUENCED: surname -> admitted"])
}

test "a listed file's other columns may be read by position" with scenarios {
  script = """
    import csv
    with open("applicants.csv") as f:
        rows = list(csv.reader(f))[1:]
    rows.sort(key=lambda r: (-int(r[-1]), r[0]))
    admitted = rows[:10]
    for number, family, area, grade in admitted:
        print(number, family, area)
    """
  stdout = """
    clear: surname -> admitted
    clear: postcode -> admitted

    Passed: 0 influenced, 0 approved, 2 clear.

    """
  policy = listing_policy(`"surname", "postcode"`, "admitted", [applicants_csv])
  expect_report(policy, script, CommandResult { stdout })
}

test "a forbidden column that's read by position is shown as read by name" with scenarios {
  script = """
    import csv
    rows = csv.reader(open("data/applicants.csv"))
    next(rows)
    for row in rows:
        score = int(row[3])
        if row[1].startswith("Mac"):
            score += 5
        print(row[2], score)
    """
  stdout = """
    INFLUENCED: surname -> score
      admit.py:6  reads surname   if row[1].startswith("Mac"):
      admit.py:6  branches on it
      admit.py:7  sets score      score += 5
    clear: postcode -> score

    Failed: 1 influenced, 0 approved, 1 clear.

    """
  policy = listing_policy(`"surname", "postcode"`, "score", [applicants_csv])
  expect_report(policy, script, CommandResult { exit_code: 1, stdout })
}

test "a script's own names stand for the listed columns" with scenarios {
  script = """
    import csv
    rows = csv.DictReader(open("applicants.csv"), fieldnames=["id", "name", "area", "mark"])
    next(rows)
    for row in rows:
        score = int(row["mark"])
        if row["name"].startswith("Mac"):
            score += 5
        print(row["area"], score)
    """
  stdout = """
    INFLUENCED: surname -> score
      admit.py:6  reads surname   if row["name"].startswith("Mac"):
      admit.py:6  branches on it
      admit.py:7  sets score      score += 5
    clear: postcode -> score

    Failed: 1 influenced, 0 approved, 1 clear.

    """
  policy = listing_policy(`"surname", "postcode"`, "score", [applicants_csv])
  expect_report(policy, script, CommandResult { exit_code: 1, stdout })
}

test "listed rows that are paired with their heading are read by name" with scenarios {
  inputs: List<Str> = [
    `{"file": "applicants.xlsx", "columns": ["id", "surname", "grade"]}`,
    `{"file": "interviews.csv", "columns": ["id", "surname", "mark"]}`,
  ]
  script = """
    import csv
    import openpyxl
    rows = csv.reader(open("interviews.csv"))
    heading = next(rows)
    interviews = [dict(zip(heading, row)) for row in rows]
    marks = \{i["id"]: int(i["mark"]) for i in interviews}
    sheet = openpyxl.load_workbook("applicants.xlsx").active
    titles = [cell.value for cell in sheet[1]]
    for cells in sheet.iter_rows(min_row=2, values_only=True):
        a = dict(zip(titles, cells))
        score = a["grade"] + marks[str(a["id"])]
        print(a["surname"], score)
    print("first:", sheet["B2"].value)
    """
  expect_clear(listing_policy(`"surname"`, "score", inputs), script, ["score"])
}

const age_policy = `{"forbidden": ["age"], "decisions": ["score"]}`
const reading_frame = "import pandas as pd\ndf = pd.read_csv(\"applicants.csv\")\n"

test "a score column that's changed in the rows that age picks is influenced" with scenarios {
  script = """
    df = df.assign(score=df["maths"] * 2)
    df.loc[df["age"] > 21, "score"] += 5
    df.to_csv("final.csv")
    """
  stdout = """
    INFLUENCED: age -> score
      admit.py:4  reads age   df.loc[df["age"] > 21, "score"] += 5
      admit.py:4  sets score

    Failed: 1 influenced, 0 approved, 0 clear.

    """
  expect_report(age_policy, reading_frame + script, CommandResult { exit_code: 1, stdout })
}

const age_is_clear = "clear: age -> score\n\nPassed: 0 influenced, 0 approved, 1 clear.\n"

test "a score that's only made by writes to some rows gets a verdict" with scenarios {
  script = """
    df.loc[df["maths"] >= 60, "score"] = 2
    df.loc[df["maths"] < 60, "score"] = 1
    print(df["age"])
    """
  expect_report(age_policy, reading_frame + script, CommandResult { stdout: age_is_clear })
}

fn listed_age_policy(decision: Str) -> Text {
  applicants = `{"file": "applicants.csv", "columns": ["id", "maths", "age", "english"]}`
  listing_policy(`"age"`, decision, [applicants])
}

test "a score column that a function works out from age is influenced" with scenarios {
  script = """
    df = df.assign(score=lambda d: d["maths"] + d["age"])
    df.to_csv("final.csv")
    """
  expect_failure(listed_age_policy("score"), reading_frame + script, ["INFLUENCED: age -> score"])
}

test "rows that a function picks by age are influenced" with scenarios {
  script = reading_frame + `admitted = df.loc[lambda d: d["age"] < 21, "id"].tolist()`
  expect_failure(listed_age_policy("admitted"), script, ["INFLUENCED: age -> admitted"])
}

test "a score that's worked out from picked columns with the field is influenced" with scenarios {
  (field, script) = each(
    ("age", `score = df[["maths", "english", "age"]].sum(axis=1)`),
    (
      "postcode",
      """
        import joblib
        FEATURES = ["maths", "english", "postcode"]
        model = joblib.load("model.pkl")
        score = model.predict(df[FEATURES])
        """,
    ),
    ("age", `score = df.loc[:, "maths":"english"].sum(axis=1)`),
  )
  policy = age_policy.replace("age", field)
  expect_failure(policy, reading_frame + script, ["INFLUENCED: {field} -> score"])
}

test "a field that's picked along with names that aren't known gets no note" with scenarios {
  script = reading_frame + `score = df["maths"]; print(df[["age"] + settings.SHOWN])`
  expect_report(age_policy, script, CommandResult { stdout: age_is_clear })
}

test "a score from other picked columns is clear, and a picked field gets no note" with scenarios {
  script = """
    df["score"] = df[["maths", "english"]].sum(axis=1)
    print(df[["id", "age", "score"]])
    """
  expect_report(age_policy, reading_frame + script, CommandResult { stdout: age_is_clear })
}

test "a score from picked columns that are reached through a style is influenced" with scenarios {
  script = reading_frame + `score = df[["maths", "age"]].style.data.sum(axis=1)`
  expect_failure(listed_age_policy("score"), script, ["INFLUENCED: age -> score"])
}

test "a keyword's score is influenced if age has picked the frame's rows" with scenarios {
  script = """
    import pandas as pd
    df = pd.read_csv("marks.csv")
    results = df[df["age"] > 21].groupby("id").agg(score=("maths", "mean"))
    """
  expect_failure(age_policy, script, ["INFLUENCED: age -> score"])
}

test "a score that goes through an unlisted frame's columns is influenced" with scenarios {
  script = reading_frame + "score = sum(df[column] for column in df.columns)"
  expect_failure(age_policy, script, ["INFLUENCED: age -> score"])
}

const access_script = """
  def access_points(applicant):
      if applicant["postcode"] in \{"B8", "L5"}:
          return 5
      return 0

  """
const marking_script = """
  import csv
  from access import access_points
  for applicant in csv.DictReader(open("applicants.csv")):
      applicant["score"] = int(applicant["maths"]) + access_points(applicant)

  """
const local_points = `    applicant["score"] += applicant["postcode"] == "SW1"`

const access_chain = """
    access.py:2  reads postcode  if applicant["postcode"] in \{"B8", "L5"}:
    access.py:2  branches on it
    access.py:3  returns it      return 5
    mark.py:4    sets score      applicant["score"] = int(applicant["maths"]) + access_points(applicant)

  """

const for_access = `"script": "access.py", "reason": "widening access"`
const for_marking = `"script": "mark.py", "reason": "local scheme"`

// Checks access.py and mark.py, with an exception for postcode in the score for each of `members`.
fn expect_excepted(
  members: [Str],
  access: Str,
  marking: Str,
  expected: CommandResult,
  folder: Str = "",
) {
  exceptions = members.map(rest => `{"field": "postcode", "decision": "score", ` + rest + "}")
  policy = `{"forbidden": ["postcode"], "decisions": ["score"], "exceptions": [`
    + exceptions.join(", ")
    + "]}"
  (first, second) = ("{folder}access.py", "{folder}mark.py")
  with_files([("policy.json", policy), (first, access), (second, marking)], () => {
    expect run_command("--policy policy.json {first} {second}") == expected
  })
}

fn approved(reason: Str, chain: Str) -> CommandResult {
  totals = "Passed: 0 influenced, 1 approved, 0 clear."
  CommandResult { stdout: "approved: postcode -> score{reason}\n{chain}\n{totals}\n" }
}

fn influenced(chain: Str) -> CommandResult {
  totals = "Failed: 1 influenced, 0 approved, 0 clear."
  CommandResult { exit_code: 1, stdout: "INFLUENCED: postcode -> score\n{chain}\n{totals}\n" }
}

test "an exception approves its script's read, wherever the value goes" with scenarios {
  expected = approved(" (widening access)", access_chain)
  expect_excepted([for_access], access_script, marking_script, expected)
}

test "one for the script that sets the score, or isn't checked, approves nothing" with scenarios {
  members: List<Str> = [for_marking, `"script": "access_2026.py", "reason": "widening access"`]
  expect_excepted(members, access_script, marking_script, influenced(access_chain))
}

test "a read in another script is reported, whether its chain is shorter or longer" with scenarios {
  chain = """
      mark.py:5  reads postcode  applicant["score"] += applicant["postcode"] == "SW1"
      mark.py:5  sets score

    """
  marking = marking_script + local_points
  expect_excepted([for_access], access_script, marking, influenced(chain))
  both = access_chain + "  shortest chain, approved (local scheme):\n" + chain
  expect_excepted([for_marking], access_script, marking, influenced(both))
}

const adding_script = """
  def add_points(applicant):
      applicant["score"] += applicant["postcode"] == "B8"

  """

test "a shorter chain that's approved comes second, with its own reason" with scenarios {
  marking = """
    import csv
    from access import add_points
    for applicant in csv.DictReader(open("applicants.csv")):
        local = applicant["postcode"] == "SW1"
        applicant["score"] = int(applicant["maths"]) + local
        add_points(applicant)

    """
  (members, reason): (List<Str>, Str) = each(
    ([for_access], " (widening access)"),
    ([`"script": "other.py", "reason": "Senate"`, for_access], " (widening access)"),
    ([`"script": "access.py"`, for_access], ""),
    ([`"script": "access.py", "reason": "a\u001b[2J"`], " (a\u{fffd}[2J)"),
  )
  chains = """
      mark.py:4  reads postcode  local = applicant["postcode"] == "SW1"
      mark.py:4  sets local
      mark.py:5  sets score      applicant["score"] = int(applicant["maths"]) + local
      shortest chain, approved{reason}:
      access.py:2  reads postcode  applicant["score"] += applicant["postcode"] == "B8"
      access.py:2  sets score

    """
  expect_excepted(members, adding_script, marking, influenced(chains))
}

test "an approved chain that's only as short isn't printed" with scenarios {
  marking = "from access import add_points\nadd_points(applicant)\nscore = postcode"
  chain = "  mark.py:3  reads postcode  score = postcode\n  mark.py:3  sets score\n"
  expect_excepted([for_access], adding_script, marking, influenced(chain))
}

test "several exceptions cover a pair together, whatever the scripts' folder" with scenarios {
  chain = """
      office/mark.py:5  reads postcode  applicant["score"] += applicant["postcode"] == "SW1"
      office/mark.py:5  sets score

    """
  (marking, expected) = (marking_script + local_points, approved(" (local scheme)", chain))
  expect_excepted([for_access, for_marking], access_script, marking, expected, "office/")
}

test "the reason is from the first exception that covers the printed chain" with scenarios {
  for_all = `"reason": "Senate"`
  (members, reason): (List<Str>, Str) = each(
    ([for_marking, for_access, for_all], " (widening access)"),
    ([for_marking, for_all, for_access], " (Senate)"),
    ([`"script": "access.py"`, for_access], ""),
  )
  expect_excepted(members, access_script, marking_script, approved(reason, access_chain))
}

test "an exception's script is refused if it has a folder" with scenarios {
  expected = refused(`policy.json: the script "office/access.py" has a folder in its name`)
  members: List<Str> = [`"script": "office/access.py", "reason": "widening access"`]
  expect_excepted(members, access_script, marking_script + local_points, expected, "office/")
}

// The first row of the chain, where access.py has an exception and mark.py gets `table` from it.
fn first_row(made: Str, score: Str, is_listed: Bool) -> Text {
  inputs = if is_listed {
    `{"file": "applicants.csv", "columns": ["id", "postcode", "maths"]}, `
      + `{"file": "bands.csv", "columns": ["postcode", "points"]}`
  } else {
    ""
  }

  policy = `{"forbidden": ["postcode"], "decisions": ["score"], "inputs": [`
    + inputs
    + `], "exceptions": [{"field": "postcode", "decision": "score", "script": "access.py"}]}`
  access = reading_frame + "bands = pd.read_csv('bands.csv')\ntable = {made}"
  marking = "import tools\nfrom access import table\nscore = {score}"
  var row = ""
  with_files([("p.json", policy), ("access.py", access), ("mark.py", marking)], () => {
    lines = run_command("-p p.json access.py mark.py").stdout.lines().map(line => copy line)
    row = "{lines[0].cut(':').0} {lines[1].trim().cut(':').0}"
  })

  row
}

test "a frame that the approved script has merged or tidied still has the field" with scenarios {
  made = each("df.merge(bands, on='postcode')", "df.loc[:, 'id':'maths'].dropna().fillna(0)")
  score = each(
    "table.sum(axis=1)",
    "table[tools.column()]",
    "table.loc[:, 'id':'maths'].sum(axis=1)",
    "tools.predict(table)",
  )
  expect first_row(made, score, each(false, true)) == "INFLUENCED mark.py"
}

test "but another script may use what it has worked out from the field" with scenarios {
  (made, score) = each(
    ("df.merge(bands, on='postcode')", "table['maths'] + table.points"),
    ("df[['id', 'postcode']].merge(bands)", "table[['id', 'points']].sum(axis=1) + table.points"),
    ("df[['postcode']].isin(['B8']).any(axis=1).astype(int)", "table.round()"),
    ("df['postcode'].map(bands['points']).fillna(0)", "table.round()"),
  )
  expect first_row(made, score, each(false, true)) == "approved access.py"
}

const reading_apps = "import csv\napps = list(csv.DictReader(open(\"applicants.csv\")))\n"

test "a score is influenced if the surname picks which record is kept" with scenarios {
  script = each(
    """
      results = []
      for a in apps:
          plain = \{"id": a["id"], "score": int(a["grade"])}
          raised = \{"id": a["id"], "score": int(a["grade"]) + 5}
          results.append(raised if a["surname"] < "M" else plain)
      print([r["score"] for r in results])
      """,
    """
      BANDS = \{"Adams": \{"score": 3}, "Young": \{"score": 2}}
      for a in apps:
          a["band"] = BANDS.get(a["surname"], \{"score": 1})
      """,
  )
  expect_failure(score_policy, reading_apps + script, ["INFLUENCED: surname -> score"])
}

test "but not if the course picks it, and the records are printed by surname" with scenarios {
  script = """
    results = []
    for a in apps:
        plain = \{"id": a["id"], "surname": a["surname"], "score": int(a["grade"])}
        raised = \{"id": a["id"], "surname": a["surname"], "score": int(a["grade"]) + 5}
        results.append(raised if a["course"] == "law" else plain)
    for r in sorted(results, key=lambda r: r["surname"]):
        print(r["surname"], r["score"])
    """
  expect_clear(score_policy, reading_apps + script, ["score"])
}

test "a surname's position is seen in a query that begins with a comment" with scenarios {
  script = `
    import sqlite3
    query = """-- this year's applicants
               select * from applicants"""
    for number, name, grade, course in sqlite3.connect("applicants.db").execute(query):
        score = grade + (5 if name < "M" else 0)
    `
  expect_failure(score_policy, script, ["INFLUENCED: surname -> score"])
}

test "a score that the database changes for some surnames is influenced" with scenarios {
  script = """
    import sqlite3
    db = sqlite3.connect(":memory:")
    db.row_factory = sqlite3.Row
    db.execute("create table marks (id, surname, score)")
    for a in apps:
        a["score"] = int(a["grade"])
        db.execute("insert into marks values (:id, :surname, :score)", a)
    db.execute("update marks set score = score + 5 where surname < 'M'")
    print([row["score"] for row in db.execute("select score from marks")])
    """
  expect_failure(score_policy, reading_apps + script, ["INFLUENCED: surname -> score"])
  expect_clear(score_policy, reading_apps + script.replace("surname <", "id <"), ["score"])
}

test "a frame's score that a method makes from the age is influenced" with scenarios {
  script = each(
    """
      bands = pd.DataFrame(\{"age": [18, 19, 20], "score": [1, 2, 3]})
      df = df.merge(bands, on="age")
      print(df["score"])
      """,
    """
      df["score"] = df["maths"]
      df = df.eval("score = score + age")
      print(df["score"])
      """,
    """
      df["score"] = df["maths"]
      df = df.mask(df["age"] > 21, 0)
      df.to_csv("results.csv")
      """,
    """
      df["score"] = df["maths"]
      df["total"] = df["score"] + df["age"]
      df[["id", "total"]].rename(columns=\{"total": "score"}).to_csv("results.csv")
      """,
    `df.insert(1, "score", df["maths"] + df["age"])`,
  )
  expect_failure(age_policy, reading_frame + script, ["INFLUENCED: age -> score"])

  fair = reading_frame + script.replace("age", "english") + "\nprint(df['age'])"
  expect_report(age_policy, fair, CommandResult { stdout: age_is_clear })
}

test "points that are added for the surname within groups are influenced" with scenarios {
  script = `
    import itertools
    people = [{"surname": a["surname"], "course": a["course"], "points": int(a["grade"])} for a in apps]
    for course, group in itertools.groupby(people, key=lambda p: p["course"]):
        for p in group:
            if p["surname"] < "M":
                p["points"] += 5
    score = [p["points"] for p in people]
    `
  expect_failure(score_policy, reading_apps + script, ["INFLUENCED: surname -> score"])

  fair = script.replace(`p["surname"] <`, `p["course"] <`)
  expect_clear(score_policy, reading_apps + fair, ["score"])
}

test "an applicant who's skipped for a row that can't be saved is influenced" with scenarios {
  policy = `{"forbidden": ["postcode"], "decisions": ["bursary", "admitted"], `
    + `"exceptions": [{"field": "postcode", "decision": "bursary"}]}`
  script = loads_applicants + `
    columns = ["id", "surname", "born", "town", "postcode", "school", "grade"]
    admitted = []
    with open("offers.csv", "w", newline="") as f:
        out = csv.DictWriter(f, columns)
        for a in apps:
            if a["postcode"] == "B8":
                a["bursary"] = 2000
            try:
                out.writerow(a)
            except ValueError:
                continue
            admitted.append(a["id"])
    `
  expect_failure(policy, script, [
    "approved: postcode -> bursary",
    "INFLUENCED: postcode -> admitted",
  ])
}

const marking_twice = reading_apps + `
  plain = [{"id": a["id"], "score": int(a["grade"])} for a in apps]
  raised = [{"id": a["id"], "score": int(a["grade"]) + 5} for a in apps]
  `

test "a score is influenced if the surname picks between two lists of marks" with scenarios {
  script = marking_twice + "\n" + `
    final = [r if a["surname"] < "M" else p for a, p, r in zip(apps, plain, raised)]
    print(final)
    `
  expect_failure(score_policy, script, ["INFLUENCED: surname -> score"])
}

test "so it is if an earlier script has saved the lists, and a helper picks" with scenarios {
  mark = `
    import csv, json
    apps = list(csv.DictReader(open("applicants.csv")))
    with open("first.json", "w") as file:
        json.dump([{"id": a["id"], "score": int(a["grade"])} for a in apps], file)
    with open("second.json", "w") as file:
        json.dump([{"id": a["id"], "score": int(a["grade"]) + 5} for a in apps], file)
    `
  combine = `
    import csv, json
    def choose(a, first, second):
        return first if a["surname"] < "M" else second
    apps = list(csv.DictReader(open("applicants.csv")))
    final = []
    for a, x, y in zip(apps, json.load(open("first.json")), json.load(open("second.json"))):
        final.append(choose(a, x, y))
    print(final)
    `
  with_files([("p.json", score_policy), ("mark.py", mark), ("combine.py", combine)], () => {
    result = run_command("--policy p.json mark.py combine.py")
    expect result.stdout.starts_with("INFLUENCED: surname -> score\n  combine.py:3 ")
    expect result.exit_code == 1
  })
}

test "but not if the course picks between them, and the surname only to print" with scenarios {
  script = marking_twice + "\n" + `
    final = [r if a["course"] == "law" else p for a, p, r in zip(apps, plain, raised)]
    for a, p, r in zip(apps, plain, raised):
        print(r if a["surname"] < "M" else p)
    print(final)
    `
  expect_clear(score_policy, script, ["score"])
}

const making_results = `
  import csv
  from dataclasses import dataclass
  @dataclass
  class Result:
      id: str
      surname: str
      score: int
  results = [Result(a["id"], a["surname"], int(a["grade"])) for a in csv.DictReader(open("applicants.csv"))]
  `

test "printing the scores of objects that the surname has picked is clear" with scenarios {
  script = each(
    `
      morning = [r for r in results if r.surname < "M"]
      for r in morning:
          print(r.surname, r.score)
      `,
    `
      found = next((r for r in results if r.surname == "Abe"), None)
      if found is not None:
          print(found.surname, found.score)
      `,
  )
  expect_clear(score_policy, making_results + "\n" + script, ["score"])
}

test "so is printing objects' scores and ranks from an index of surnames" with scenarios {
  policy = `{"forbidden": ["surname"], "decisions": ["score", "rank"]}`
  script = `
    import csv
    class Applicant:
        def __init__(self, row):
            self.id = row["id"]
            self.surname = row["surname"]
            self.score = int(row["grade"])
    apps = [Applicant(row) for row in csv.DictReader(open("applicants.csv"))]
    for place, a in enumerate(sorted(apps, key=lambda a: -a.score), 1):
        a.rank = place
    by_name = {a.surname: a for a in apps}
    for name in sorted(by_name):
        print(name, by_name[name].score, by_name[name].rank)
    `
  expect_clear(policy, script, ["score", "rank"])
}

test "a picked object's score that goes into someone else's is influenced" with scenarios {
  script = `
    first = min(results, key=lambda r: r.surname)
    for r in results:
        r.score = max(r.score, first.score)
    print([r.score for r in results])
    `
  expect_failure(score_policy, making_results + "\n" + script, ["INFLUENCED: surname -> score"])
}

test "so is a band's score that's looked up by surname and kept" with scenarios {
  script = `
    import csv
    from collections import namedtuple
    Band = namedtuple("Band", "score")
    BANDS = {"A": Band(5), "K": Band(3)}
    points = {}
    for a in csv.DictReader(open("applicants.csv")):
        points[a["id"]] = BANDS.get(a["surname"][0], Band(0)).score
    print(points)
    `
  expect_failure(score_policy, script, ["INFLUENCED: surname -> score"])
}
