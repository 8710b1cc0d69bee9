// Random draws.
import server/scenarios { run_command }
import ../main { all_clear, score_policy, with_files }

fn lottery(seeding: Str, draw: Str) -> Text {
  """
    import csv, random
    rows = list(csv.DictReader(open("applicants.csv")))
    {seeding}
    for a in sorted(rows, key=lambda a: a["surname"]):
        a["score"] = {draw}
        print(a["id"], a["score"])

    """
}

test "a lottery that's drawn in alphabetical order is influenced" with scenarios {
  script = each(
    lottery("random.seed(2027)", "random.random()"),
    lottery("draw = random.Random(2027)", "draw.randint(1, 1000)"),
  )
  with_files([("p.json", score_policy), ("lottery.py", script)], () => {
    result = run_command("--policy p.json lottery.py")
    expect result.exit_code == 1
    expect result.stdout.starts_with("INFLUENCED: surname -> score\n")
  })
}

test "a lottery that follows an alphabetical list is clear" with scenarios {
  script = """
    import csv, random
    rows = list(csv.DictReader(open("applicants.csv")))
    random.seed(2027)
    for a in sorted(rows, key=lambda a: a["surname"]):
        print(a["surname"])
    for a in rows:
        a["score"] = random.random()
        print(a["id"], a["score"])

    """
  with_files([("p.json", score_policy), ("lottery.py", script)], () => {
    expect run_command("--policy p.json lottery.py") == all_clear(["score"])
  })
}

test "one script's draws only affect another that imports it" with scenarios {
  seats = "import random\nif surname < 'M':\n    print(random.random())\n"
  drawing = "import random\nscore = random.random()\n"
  (script, exit_code) = each(("import os\n" + drawing, u8(0)), ("import seats\n" + drawing, u8(1)))
  with_files([("p.json", score_policy), ("seats.py", seats), ("s.py", script)], () => {
    expect run_command("-p p.json seats.py s.py").exit_code == exit_code
  })
}

test "a chain goes on to the line that sets the decision" with scenarios {
  script = lottery("random.seed(2027)", `int(a["grade"]) + random.random()`)
  with_files([("p.json", score_policy), ("lottery.py", script)], () => {
    result = run_command("--policy p.json lottery.py")
    expect result.exit_code == 1
    last_row = result.stdout.lines().last_where(line => line.starts_with("  ")) else ""
    expect last_row.trim() == "lottery.py:5  sets score"
  })
}
