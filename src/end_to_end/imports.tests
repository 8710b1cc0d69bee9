// Scripts that import one another.
import server/scenarios { run_command }
import ../main { score_policy, with_files }

test "a chain runs through a script that another imports" with scenarios {
  main_script = "from office.marks import bonus\nscore = bonus(applicant)\n"
  marks = "def bonus(a):\n    return a.surname\n"
  expected = """
    INFLUENCED: surname -> score
      office/marks.py:2  reads surname  return a.surname
      office/marks.py:2  returns it
      s.py:2             sets score     score = bonus(applicant)

    Failed: 1 influenced, 0 approved, 0 clear.

    """
  with_files([("p.json", score_policy), ("s.py", main_script), ("office/marks.py", marks)], () => {
    expect run_command("-p p.json s.py office/marks.py").stdout == expected
    expect run_command("-p p.json office/marks.py s.py").stdout == expected
  })
}

test "each kind of import shares a module's state, even in a cycle" with scenarios {
  form = each(
    "import office.marks\nscore = office.marks.bonus",
    "import marks as m\nscore = m.bonus",
    "from office import marks\nscore = marks.bonus",
    "from . import marks\nscore = marks.bonus",
    "from .marks import *\nscore = bonus",
  )
  marks = "import s\nbonus = surname"
  with_files(
    [
      ("p.json", score_policy),
      ("s.py", form),
      ("office/__init__.py", ""),
      ("office/marks.py", marks),
    ],
    () => {
      expect run_command("-p p.json s.py office/marks.py").exit_code == 1
      expect run_command("-p p.json s.py office/__init__.py office/marks.py").exit_code == 1
    },
  )
}

test "a name that's imported from the package itself is followed" with scenarios {
  script = each("from . import bonus\nscore = bonus", "from . import *\nscore = bonus")
  package = "bonus = surname"
  with_files([("p.json", score_policy), ("a/__init__.py", package), ("a/s.py", script)], () => {
    expect run_command("-p p.json a/__init__.py a/s.py").exit_code == 1
  })
}
