// Exceptions, and those that name a script.
import server/scenarios { CommandResult, run_command }
import ../main { reading_frame, refused, with_files }

const access_script = """
  def access_points(applicant):
      if applicant["postcode"] in \{"B8", "L5"}:
          return 5
      return 0

  """

const marking_script = """
  import csv
  from access import access_points
  for applicant in csv.DictReader(open("applicants.csv")):
      applicant["score"] = int(applicant["maths"]) + access_points(applicant)

  """

const local_points = `    applicant["score"] += applicant["postcode"] == "SW1"`

const access_chain = """
    access.py:2  reads postcode  if applicant["postcode"] in \{"B8", "L5"}:
    access.py:2  branches on it
    access.py:3  returns it      return 5
    mark.py:4    sets score      applicant["score"] = int(applicant["maths"]) + access_points(applicant)

  """

const for_access = `"script": "access.py", "reason": "widening access"`

const for_marking = `"script": "mark.py", "reason": "local scheme"`

// Checks access.py and mark.py, with an exception for postcode in the score for each of `members`.
fn expect_excepted(
  members: [Str],
  access: Str,
  marking: Str,
  expected: CommandResult,
  folder: Str = "",
) {
  exceptions = members.map(rest => `{"field": "postcode", "decision": "score", ` + rest + "}")
  policy = `{"forbidden": ["postcode"], "decisions": ["score"], "exceptions": [`
    + exceptions.join(", ")
    + "]}"
  (first, second) = ("{folder}access.py", "{folder}mark.py")
  with_files([("policy.json", policy), (first, access), (second, marking)], () => {
    expect run_command("--policy policy.json {first} {second}") == expected
  })
}

fn approved(reason: Str, chain: Str) -> CommandResult {
  totals = "Passed: 0 influenced, 1 approved, 0 clear."
  CommandResult { stdout: "approved: postcode -> score{reason}\n{chain}\n{totals}\n" }
}

fn influenced(chain: Str) -> CommandResult {
  totals = "Failed: 1 influenced, 0 approved, 0 clear."
  CommandResult { exit_code: 1, stdout: "INFLUENCED: postcode -> score\n{chain}\n{totals}\n" }
}

const adding_script = """
  def add_points(applicant):
      applicant["score"] += applicant["postcode"] == "B8"

  """

// The first row of the chain, where access.py has an exception and mark.py gets `table` from it.
fn first_row(made: Str, score: Str, is_listed: Bool) -> Text {
  inputs = if is_listed {
    `{"file": "applicants.csv", "columns": ["id", "postcode", "maths"]}, `
      + `{"file": "bands.csv", "columns": ["postcode", "points"]}`
  } else {
    ""
  }

  policy = `{"forbidden": ["postcode"], "decisions": ["score"], "inputs": [`
    + inputs
    + `], "exceptions": [{"field": "postcode", "decision": "score", "script": "access.py"}]}`
  access = reading_frame + "bands = pd.read_csv('bands.csv')\ntable = {made}"
  marking = "import tools\nfrom access import table\nscore = {score}"
  var row = ""
  with_files([("p.json", policy), ("access.py", access), ("mark.py", marking)], () => {
    lines = run_command("-p p.json access.py mark.py").stdout.lines().map(line => copy line)
    row = "{lines[0].cut(':').0} {lines[1].trim().cut(':').0}"
  })

  row
}

test "an approved influence is shown with its reason, and passes" with scenarios {
  approving = `{"forbidden": ["surname", "postcode"], "decisions": ["bursary"], "exceptions": `
    + `[{"field": "postcode", "decision": "bursary", "reason": "Senate, May"}]}`
  expected = """
    clear: surname -> bursary
    approved: postcode -> bursary (Senate, May)
      s.py:1  reads postcode  bursary = postcode
      s.py:1  sets bursary
    note: no script reads surname by name, so check how it's spelled

    Passed: 0 influenced, 1 approved, 1 clear.

    """
  with_files([("p.json", approving), ("s.py", "bursary = postcode")], () => {
    expect run_command("-p p.json s.py") == CommandResult { stdout: expected }
  })
}

test "an exception leaves another field and a later decision failing" with scenarios {
  approving = `{"forbidden": ["surname", "postcode"], "decisions": ["bursary", "rank"], `
    + `"exceptions": [{"field": "postcode", "decision": "bursary"}, `
    + `{"field": "surname", "decision": "rank", "reason": "tie-break"}]}`
  expected = """
    INFLUENCED: surname -> bursary
      s.py:1  reads surname  bursary = postcode + surname
      s.py:1  sets bursary
    approved: surname -> rank (tie-break)
      s.py:1  reads surname  bursary = postcode + surname
      s.py:1  sets bursary
      s.py:2  sets rank      rank = bursary
    approved: postcode -> bursary
      s.py:1  reads postcode  bursary = postcode + surname
      s.py:1  sets bursary
    INFLUENCED: postcode -> rank
      s.py:1  reads postcode  bursary = postcode + surname
      s.py:1  sets bursary
      s.py:2  sets rank       rank = bursary

    Failed: 2 influenced, 2 approved, 0 clear.

    """
  script = "bursary = postcode + surname\nrank = bursary\n"
  with_files([("p.json", approving), ("s.py", script)], () => {
    expect run_command("-p p.json s.py") == CommandResult { exit_code: 1, stdout: expected }
  })
}

test "an exception approves its script's read, wherever the value goes" with scenarios {
  expected = approved(" (widening access)", access_chain)
  expect_excepted([for_access], access_script, marking_script, expected)
}

test "an exception approves nothing if its script only sets the score, or isn't checked"
    with scenarios {
  members: List<Str> = [for_marking, `"script": "access_2026.py", "reason": "widening access"`]
  expect_excepted(members, access_script, marking_script, influenced(access_chain))
}

test "a read in another script is reported, whether its chain is shorter or longer" with scenarios {
  chain = """
      mark.py:5  reads postcode  applicant["score"] += applicant["postcode"] == "SW1"
      mark.py:5  sets score

    """
  marking = marking_script + local_points
  expect_excepted([for_access], access_script, marking, influenced(chain))
  both = access_chain + "  shortest chain, approved (local scheme):\n" + chain
  expect_excepted([for_marking], access_script, marking, influenced(both))
}

test "a shorter chain that's approved comes second, with its own reason" with scenarios {
  marking = """
    import csv
    from access import add_points
    for applicant in csv.DictReader(open("applicants.csv")):
        local = applicant["postcode"] == "SW1"
        applicant["score"] = int(applicant["maths"]) + local
        add_points(applicant)

    """
  (members, reason): (List<Str>, Str) = each(
    ([for_access], " (widening access)"),
    ([`"script": "other.py", "reason": "Senate"`, for_access], " (widening access)"),
    ([`"script": "access.py"`, for_access], ""),
    ([`"script": "access.py", "reason": "a\u001b[2J"`], " (a\u{fffd}[2J)"),
  )
  chains = """
      mark.py:4  reads postcode  local = applicant["postcode"] == "SW1"
      mark.py:4  sets local
      mark.py:5  sets score      applicant["score"] = int(applicant["maths"]) + local
      shortest chain, approved{reason}:
      access.py:2  reads postcode  applicant["score"] += applicant["postcode"] == "B8"
      access.py:2  sets score

    """
  expect_excepted(members, adding_script, marking, influenced(chains))
}

test "an approved chain that's only as short isn't printed" with scenarios {
  marking = "from access import add_points\nadd_points(applicant)\nscore = postcode"
  chain = "  mark.py:3  reads postcode  score = postcode\n  mark.py:3  sets score\n"
  expect_excepted([for_access], adding_script, marking, influenced(chain))
}

test "several exceptions cover a pair together, whatever the scripts' folder" with scenarios {
  chain = """
      office/mark.py:5  reads postcode  applicant["score"] += applicant["postcode"] == "SW1"
      office/mark.py:5  sets score

    """
  (marking, expected) = (marking_script + local_points, approved(" (local scheme)", chain))
  expect_excepted([for_access, for_marking], access_script, marking, expected, "office/")
}

test "the reason is from the first exception that covers the printed chain" with scenarios {
  for_all = `"reason": "Senate"`
  (members, reason): (List<Str>, Str) = each(
    ([for_marking, for_access, for_all], " (widening access)"),
    ([for_marking, for_all, for_access], " (Senate)"),
    ([`"script": "access.py"`, for_access], ""),
  )
  expect_excepted(members, access_script, marking_script, approved(reason, access_chain))
}

test "an exception's script is refused if it has a folder" with scenarios {
  expected = refused(`policy.json: the script "office/access.py" has a folder in its name`)
  members: List<Str> = [`"script": "office/access.py", "reason": "widening access"`]
  expect_excepted(members, access_script, marking_script + local_points, expected, "office/")
}

test "a frame that the approved script has merged or tidied still has the field" with scenarios {
  made = each("df.merge(bands, on='postcode')", "df.loc[:, 'id':'maths'].dropna().fillna(0)")
  score = each(
    "table.sum(axis=1)",
    "table[tools.column()]",
    "table.loc[:, 'id':'maths'].sum(axis=1)",
    "tools.predict(table)",
  )
  expect first_row(made, score, each(false, true)) == "INFLUENCED mark.py"
}

test "another script may use what the approved one has worked out from the field" with scenarios {
  (made, score) = each(
    ("df.merge(bands, on='postcode')", "table['maths'] + table.points"),
    ("df[['id', 'postcode']].merge(bands)", "table[['id', 'points']].sum(axis=1) + table.points"),
    ("df[['postcode']].isin(['B8']).any(axis=1).astype(int)", "table.round()"),
    ("df['postcode'].map(bands['points']).fillna(0)", "table.round()"),
  )
  expect first_row(made, score, each(false, true)) == "approved access.py"
}
