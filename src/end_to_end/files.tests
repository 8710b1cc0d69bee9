// What passes through the files that the scripts write and read, and the order that they're run in.
import server/scenarios { run_command }
import ../main { all_clear, expect_failure, rank_policy, reading_apps, with_files }

fn saves_in_surname_order(path: Str) -> Text {
  """
    import csv, os, sys
    from pathlib import Path
    WORK = "work"
    rows = list(csv.DictReader(open("applicants.csv")))
    rows.sort(key=lambda a: a["surname"])
    with open({path}, "w") as out:
        sheet = csv.DictWriter(out, ["id", "surname", "grade"])
        sheet.writeheader()
        sheet.writerows(rows)

    """
}

fn ranks_by_grade(path: Str) -> Text {
  """
    import csv, os, sys
    from pathlib import Path
    WORK = "work"
    rows = list(csv.DictReader(open({path})))
    rows.sort(key=lambda a: -int(a["grade"]))
    for place, a in enumerate(rows, 1):
        a["rank"] = place
        print(a["id"], a["rank"])

    """
}

const loads_list = "import json\nROWS = json.load(open('list.json'))\n"

fn saves_list(imports: Str) -> Text {
  "import {imports}\njson.dump(sorted(rows, key=lambda a: a['surname']), open('list.json', 'w'))\n"
}

test "a list's order passes between scripts, however its file is named" with scenarios {
  (saved, loaded) = each(
    (`os.path.join(WORK, "sorted.csv")`, `os.path.join(WORK, "sorted.csv")`),
    (`Path(WORK) / "sorted.csv"`, `"./work/sorted.csv"`),
    ("sys.argv[1]", `"work/sorted.csv"`),
  )
  (prepare, ranking) = (saves_in_surname_order(saved), ranks_by_grade(loaded))
  with_files([("p.json", rank_policy), ("prepare.py", prepare), ("ranking.py", ranking)], () => {
    result = run_command("--policy p.json prepare.py ranking.py")
    expect result.exit_code == 1
    expect result.stdout.starts_with("INFLUENCED: surname -> rank\n  prepare.py:5 ")
    expect result.stdout.contains("prepare.py:9 ") and result.stdout.contains("ranking.py:7 ")
  })
}

test "a list that's saved under another name is only printed" with scenarios {
  prepare = saves_in_surname_order(`os.path.join(WORK, "door_list.csv")`)
  ranking = ranks_by_grade(`os.path.join(WORK, "marks.csv")`)
  with_files([("p.json", rank_policy), ("prepare.py", prepare), ("ranking.py", ranking)], () => {
    expect run_command("--policy p.json prepare.py ranking.py") == all_clear(["rank"])
  })
}

test "a module reads its file again for each script that imports it" with scenarios {
  ranking = "from data import ROWS\nrank = [a['id'] for a in ROWS]\n"
  (a, b, exit_code) = each(
    (saves_list("json, data"), ranking, u8(1)),
    (ranking + saves_list("json"), "from data import ROWS\nprint(ROWS)\n", u8(0)),
  )
  with_files([("p.json", rank_policy), ("data.py", loads_list), ("a.py", a), ("b.py", b)], () => {
    expect run_command("-p p.json data.py a.py b.py").exit_code == exit_code
  })
}

test "a module may read what it saved for the script before" with scenarios {
  data = loads_list + saves_list("os")
  ranking = "import data\nrank = data.ROWS\n"
  with_files([("p.json", rank_policy), ("data.py", data), ("a.py", ranking)], () => {
    expect run_command("-p p.json data.py a.py").exit_code == 0
    expect run_command("-p p.json a.py data.py").exit_code == 0
    expect run_command("-p p.json data.py a.py a.py").exit_code == 1
  })
}

test "a script is run in its turn, though an earlier one imports it" with scenarios {
  ranking = "import json\nif __name__ == '__main__':\n    rank = json.load(open('list.json'))\n"
  with_files([("p.json", rank_policy), ("a.py", saves_list("json, b")), ("b.py", ranking)], () => {
    expect run_command("-p p.json a.py b.py").exit_code == 1
  })
}

test "a main that nothing calls is run in its script's turn" with scenarios {
  prepare =
    "import json\ndef main():\n    json.dump(sorted(rows, key=surname), open('list.json', 'w'))\n"
  with_files(
    [("p.json", rank_policy), ("a.py", prepare), ("b.py", loads_list + "rank = ROWS")],
    () => { expect run_command("-p p.json a.py b.py").exit_code == 1 },
  )
}

test "a script that's named twice reads what its first run saved" with scenarios {
  with_files(
    [("p.json", rank_policy), ("s.py", loads_list + "rank = ROWS\n" + saves_list("os"))],
    () => {
      expect run_command("-p p.json s.py").exit_code == 0
      expect run_command("-p p.json s.py s.py").exit_code == 1
    },
  )
}

test "an applicant who's skipped for a row that can't be saved is influenced" with scenarios {
  policy = `{"forbidden": ["postcode"], "decisions": ["bursary", "admitted"], `
    + `"exceptions": [{"field": "postcode", "decision": "bursary"}]}`
  script = reading_apps + `
    columns = ["id", "surname", "born", "town", "postcode", "school", "grade"]
    admitted = []
    with open("offers.csv", "w", newline="") as f:
        out = csv.DictWriter(f, columns)
        for a in apps:
            if a["postcode"] == "B8":
                a["bursary"] = 2000
            try:
                out.writerow(a)
            except ValueError:
                continue
            admitted.append(a["id"])
    `
  expect_failure(policy, script, [
    "approved: postcode -> bursary",
    "INFLUENCED: postcode -> admitted",
  ])
}
