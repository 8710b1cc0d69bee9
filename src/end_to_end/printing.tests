// Fields that are only printed.
import server/scenarios
import ../main { expect_clear, reading_apps, score_policy }

test "printing a field that may be missing is no early exit" with scenarios {
  script = reading_apps + `
    for a in apps:
        try:
            print(a["surname"])
            a["score"] = int(a["grade"])
        except KeyError:
            a["score"] = 0
    print([a["score"] for a in apps])
    `
  expect_clear(score_policy, script, ["score"])
}

test "a field that may be missing is no early exit in a helper whose result is printed"
    with scenarios {
  script = reading_apps + `
    def label(a):
        return a["surname"].upper()
    for a in apps:
        try:
            print(label(a))
            a["score"] = int(a["grade"])
        except KeyError:
            a["score"] = 0
    print([a["score"] for a in apps])
    `
  expect_clear(score_policy, script, ["score"])
}
