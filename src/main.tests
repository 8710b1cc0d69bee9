// These tests run the real main on a simulated machine. So do those in end_to_end/, which has a
// file for each subject, and shares the helpers below.
import server/scenarios { CommandResult, run_command }

pub const score_policy = `{"forbidden": ["surname"], "decisions": ["score"]}`
pub const rank_policy = `{"forbidden": ["surname"], "decisions": ["rank"]}`
pub const admitted_policy = `{"forbidden": ["surname"], "decisions": ["admitted"]}`

// The lines that begin a script.
pub const reading_apps = "import csv\napps = list(csv.DictReader(open(\"applicants.csv\")))\n"
pub const reading_frame = "import pandas as pd\ndf = pd.read_csv(\"applicants.csv\")\n"

// `fields` and `inputs` are the items of those JSON lists.
pub fn listing_policy(fields: Str, decision: Str, inputs: [Str]) -> Text {
  `{"forbidden": [`
    + fields
    + `], "decisions": ["`
    + decision
    + `"], "inputs": [`
    + inputs.join(", ")
    + "]}"
}

pub fn with_files(files: [(Str, [u8])], scene: fn()) {
  scenarios.run(main, autostart: false, files: files, scene)
}

// Checks one script, which is saved as admit.py beside policy.json.
pub fn check_script(policy: Str, script: Str) -> CommandResult {
  var result: CommandResult? = none
  with_files([("policy.json", policy), ("admit.py", script)], () => {
    result = run_command("--policy policy.json admit.py")
  })

  result else panic("the command has been run")
}

pub fn refused(message: Str) -> CommandResult {
  CommandResult { exit_code: 2, stderr: "blindcheck: {message}\n" }
}

// The whole result of a check that passes, and has no notes.
pub fn all_clear(decisions: [Str], field: Str = "surname") -> CommandResult {
  stdout = decisions.map(decision => "clear: {field} -> {decision}\n").join("")
    + "\nPassed: 0 influenced, 0 approved, {decisions.size} clear.\n"
  CommandResult { stdout }
}

pub fn expect_clear(policy: Str, script: Str, decisions: [Str], field: Str = "surname") {
  expect check_script(policy, script) == all_clear(decisions, field)
}

pub fn expect_failure(policy: Str, script: Str, verdicts: [Str]) {
  result = check_script(policy, script)
  expect result.stdout.lines().filter(line => line.contains(" -> ")) == verdicts
  expect result.exit_code == 1
}

test "the shorter of two chains is printed" with scenarios {
  script = "a = surname\nb = a\nc = b\nscore = c + a\n"
  expected = """
    INFLUENCED: surname -> score
      s.py:1  reads surname  a = surname
      s.py:1  sets a
      s.py:4  sets score     score = c + a

    Failed: 1 influenced, 0 approved, 0 clear.

    """
  with_files([("p.json", score_policy), ("s.py", script)], () => {
    expect run_command("-p p.json s.py") == CommandResult { exit_code: 1, stdout: expected }
  })
}

test "a script can't put control characters in the report" with scenarios {
  with_files([("p.json", score_policy), ("s.py", "score = surname  # \u{1b}[2J")], () => {
    expect run_command("-p p.json s.py").stdout.contains("# \u{fffd}[2J")
  })
}

test "a policy that's missing or wrong is refused" with scenarios {
  with_files([("twice.json", `{"forbidden": ["a"], "decisions": ["a"]}`)], () => {
    expect run_command("-p none.json s.py") == refused("none.json: no such file or folder")
    expect run_command("-p twice.json s.py") == refused(`twice.json: "a" is listed twice`)
  })
}

test "scripts that can't be checked aren't called clear" with scenarios {
  with_files(
    [("p.json", score_policy), ("bad.py", "x = 1\nx = = 2"), ("typo.py", "scor = 1")],
    () => {
      expect run_command("-p p.json").exit_code == 2
      expect run_command("-p p.json none.py") == refused("none.py: no such file or folder")
      expect run_command("-p p.json bad.py")
        == refused("bad.py:2: this isn't valid Python: invalid syntax")
      expect run_command("-p p.json typo.py") == refused("no script makes the decision score")
    },
  )
}

test "a check is refused if only a later script or a later decision is at fault" with scenarios {
  both = `{"forbidden": ["surname"], "decisions": ["score", "rank"]}`
  with_files(
    [
      ("p.json", both),
      ("s.py", "score = 1"),
      ("bad.py", "rank = 1\nbreak"),
      ("e.py", "\n\nexec(x)"),
    ],
    () => {
      expect run_command("-p p.json s.py") == refused("no script makes the decision rank")
      expect run_command("-p p.json s.py bad.py")
        == refused("bad.py:2: this isn't valid Python: 'break' outside loop")
      expect run_command("-p p.json s.py e.py")
        == refused("e.py:3: influence can't be followed through exec")
    },
  )
}

test "a script that runs text as code is refused" with scenarios {
  with_files([("p.json", score_policy), ("s.py", "x = 1\nscore = eval(rule)")], () => {
    expect run_command("-p p.json s.py")
      == refused("s.py:2: influence can't be followed through eval")
  })
}

test "a script is refused if it's nested too deeply to pass on, and not before" with scenarios {
  depth = each(10, 100, 120, 124, 128, 150, 5000)
  with_files([("p.json", score_policy), ("s.py", "score = a" + ".surname".repeat(depth))], () => {
    result = run_command("-p p.json s.py")
    if depth <= 120 {
      expect result.exit_code == 1
    } else {
      expect result == refused("s.py:1: this script is nested too deeply")
    }
  })
}

test "a chain that's only carried by a loop's order ends where the decision is set" with scenarios {
  script = "for a in sorted(rows, key=surname):\n    score = a.grade\nprint(score)\n"
  with_files([("p.json", score_policy), ("s.py", script)], () => {
    expect run_command("-p p.json s.py").stdout.contains("s.py:2  sets score ")
  })
}

test "a decision that no script makes is refused, though the others are clear" with scenarios {
  script = reading_apps + `
    for a in apps:
        a["score"] = int(a["grade"])
        print(a["surname"], a["score"])
    `
  expect check_script(`{"forbidden": ["surname"], "decisions": ["score", "rank"]}`, script)
    == refused("no script makes the decision rank")
}

test "a rule that's read from a file and run by eval is refused" with scenarios {
  script = reading_apps + `
    rule = open("rule.txt").read()
    for a in apps:
        a["score"] = eval(rule)
    `
  expect check_script(score_policy, script)
    == refused("admit.py:5: influence can't be followed through eval")
}
