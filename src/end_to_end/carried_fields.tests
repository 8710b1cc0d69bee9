// Lists whose records only carry the field, or another decision.
import server/scenarios { CommandResult, run_command }
import ../main { all_clear, check_script, with_files }

const bursary_policy =
  `{"forbidden": ["postcode"], "decisions": ["score", "bursary", "admitted"], "exceptions": `
    + `[{"field": "postcode", "decision": "bursary", "reason": "widening access"}]}`

const sets_scores = """
  import csv, json
  AREAS = \{"B8", "L5"}
  apps = list(csv.DictReader(open("applicants.csv")))
  for a in apps:
      a["score"] = int(a["grade"])

  """

const gives_bursaries =
  sets_scores + `    if a["postcode"] in AREAS:` + "\n" + `        a["bursary"] = 2000` + "\n"

const admits_best = `admitted = sorted(apps, key=lambda a: -a["score"])[:3]` + "\n"

fn bursary_rows(path: Str) -> Text {
  """
      {path}:6  reads postcode  if a["postcode"] in AREAS:
      {path}:6  branches on it
      {path}:7  sets bursary    a["bursary"] = 2000
    clear: postcode -> admitted

    """
}

fn only_bursary_approved(path: Str) -> CommandResult {
  stdout = "clear: postcode -> score\napproved: postcode -> bursary (widening access)\n"
    + bursary_rows(path)
    + "\nPassed: 0 influenced, 1 approved, 2 clear.\n"
  CommandResult { stdout }
}

test "an approved bursary doesn't fail the list of those admitted" with scenarios {
  interview = each("", "    if \"interview\" in a:\n        a[\"score\"] += 5\n")
  script = gives_bursaries + interview + admits_best
  expect check_script(bursary_policy, script) == only_bursary_approved("admit.py")
}

test "an approved bursary that's given after the list is made doesn't fail it" with scenarios {
  script = sets_scores + admits_best + """
    for a in admitted:
        a["bursary"] = 0
        if a["postcode"] not in AREAS:
            continue
        a.update(bursary=2000)

    """
  expect check_script(bursary_policy, script).exit_code == 0
}

test "an approved bursary that passes through a file doesn't fail the list" with scenarios {
  marking =
    gives_bursaries + "with open(\"marked.json\", \"w\") as out:\n    json.dump(apps, out)\n"
  admitting = "import json\napps = json.load(open(\"marked.json\"))\n" + admits_best
  with_files([("p.json", bursary_policy), ("mark.py", marking), ("admit.py", admitting)], () => {
    expect run_command("--policy p.json mark.py admit.py") == only_bursary_approved("mark.py")
  })
}

test "an approved bursary doesn't fail a list of those who aren't among the best" with scenarios {
  marking = gives_bursaries + `json.dump(apps, open("marked.json", "w"))`
  admitting = """
    import json
    with open("marked.json") as marked:
        apps = json.load(marked)
    best = sorted(apps, key=lambda a: -a["score"])[:3]
    admitted = [a for a in apps if a not in best]
    """
  with_files([("p.json", bursary_policy), ("mark.py", marking), ("admit.py", admitting)], () => {
    expect run_command("--policy p.json mark.py admit.py") == only_bursary_approved("mark.py")
  })
}

test "without an exception, only the bursary is reported" with scenarios {
  strict = `{"forbidden": ["postcode"], "decisions": ["score", "bursary", "admitted"]}`
  stdout = "clear: postcode -> score\nINFLUENCED: postcode -> bursary\n"
    + bursary_rows("admit.py")
    + "\nFailed: 1 influenced, 0 approved, 2 clear.\n"
  expect check_script(strict, gives_bursaries + admits_best)
    == CommandResult { exit_code: 1, stdout }
}

test "filling in a blank surname doesn't influence a list of those applicants" with scenarios {
  blind = `{"forbidden": ["surname"], "decisions": ["score", "admitted"]}`
  filling = "    if not a[\"surname\"]:\n        a[\"surname\"] = \"(none)\"\n"
  expect check_script(blind, sets_scores + filling + admits_best)
    == all_clear(["score", "admitted"])
}

test "a list that goes by who has a bursary is still influenced" with scenarios {
  list = each(`[a for a in apps if "bursary" not in a]`, "sorted(apps, key=len)[:3]")
  script = gives_bursaries + "admitted = {list}\n"
  result = check_script(bursary_policy, script)
  expect result.exit_code == 1
  expect result.stdout.contains("INFLUENCED: postcode -> admitted\n")
}
