// Functions that have a decision's name.
import server/scenarios
import ../main {
  check_script, expect_clear, expect_failure, rank_policy, reading_apps, score_policy,
}

test "a function that numbers its applicants by surname and returns them is influenced"
    with scenarios {
  script = reading_apps + """
    def rank(apps):
        for place, a in enumerate(sorted(apps, key=lambda a: (-int(a["grade"]), a["surname"])), 1):
            a["position"] = place
        return apps
    for a in rank(apps):
        print(a["id"], a["position"])
    """
  expect_failure(rank_policy, script, ["INFLUENCED: surname -> rank"])
}

test "a method that sorts its list by surname and returns a count is influenced" with scenarios {
  script = reading_apps + """
    class Round:
        def __init__(self, apps):
            self.apps = apps
        def rank(self):
            self.apps.sort(key=lambda a: (-int(a["grade"]), a["surname"]))
            return len(self.apps)
    main_round = Round(apps)
    print(main_round.rank(), "ranked")
    print([a["id"] for a in main_round.apps])
    """
  expect_failure(rank_policy, script, ["INFLUENCED: surname -> rank"])
}

test "a function that sets points by surname and returns a count is influenced" with scenarios {
  script = reading_apps + """
    def score(apps):
        for a in apps:
            a["points"] = int(a["grade"])
            if a["surname"].startswith("Mac"):
                a["points"] += 5
        return len(apps)
    print(score(apps), "scored")
    for a in apps:
        print(a["id"], a["points"])
    """
  expect_failure(score_policy, script, ["INFLUENCED: surname -> score"])
}

test "a function may tidy the field, and give its applicants another decision" with scenarios {
  approving = `{"forbidden": ["surname", "postcode"], "decisions": ["rank", "bursary"], `
    + `"exceptions": [{"field": "postcode", "decision": "bursary"}]}`
  script = reading_apps + """
    def rank(apps):
        for place, a in enumerate(sorted(apps, key=lambda a: (-int(a["grade"]), a["id"])), 1):
            a["position"] = place
            a["surname"] = a["surname"].title()
            print(place, a["surname"])
            if a["postcode"] == "B8":
                a["bursary"] = 2000
        return apps
    rank(apps)
    """
  ran = check_script(approving, script)
  expect ran.exit_code == 0
  expect ran.stdout.ends_with("Passed: 0 influenced, 1 approved, 3 clear.\n")
}

test "a function that returns a value may gather lines for printing" with scenarios {
  script = reading_apps + """
    def score(a, lines):
        points = 2 * int(a["grade"])
        lines.append(f"\{a['surname']}: \{points}")
        return points
    lines = []
    for a in apps:
        a["points"] = score(a, lines)
    print("\\n".join(lines))
    """
  expect_clear(score_policy, script, ["score"])
}
