import ./cases { all_cases, office }
import ./findings { Finding }
import ./policy { Exception }
import ./report
import ./syntax { Syntax }

fn outcome(source: Str, policy: Policy = office) -> Text {
  module = Syntax.parse(0, source) catch _ { return "refused" }
  scripts = [Script { path: "case.py", module }]
  traced = trace(policy, scripts) catch _ { return "refused" }

  // A decision that isn't seen to be made would be clear for the wrong reason.
  named = office.decisions.filter(decision => source.contains(decision))
  if named.is_empty() or named.any(decision => not traced.decisions_made.has(decision)) {
    return "undecided"
  }

  found =
    findings.judge_all(office, scripts, traced.graph).filter(each => each.verdict is not :clear)
  for finding in found {
    steps = traced.graph.steps_along(finding.chain)
    first = steps[0].action
    if first != :reads(finding.field)
        and first is not :reads_unknown_key | :uses_record | :reads_cells | :uses_cells
          | :walks_columns | :holds_cells {
      return "begun without reading the field"
    }

    text = report.render(office, scripts, traced.graph, [finding])
    last_row = text.lines()[steps.size]
    action = last_row.split_text("  ").filter(column => not column.is_empty())[1]
    is_at_end = source.lines()[steps[steps.size - 1].site.line - 1].ends_with("# ends here")
    if not action.words().has(finding.decision) or is_at_end != source.contains("# ends here") {
      return "ended by{last_row}"
    }
  }

  if found.is_empty() { return "clear" }

  found.map(finding => "{finding.field} -> {finding.decision}").join(", ")
}

// Each layer calls the next twice, so there are 2^30 ways down to the last.
fn layers(last: Str, ending: Str) -> Text {
  var source = "bonus = 0\ndef f30(x):\n    return {last}\n"
  for layer in 0..30 {
    source.add("def f{layer}(x):\n    return f{layer + 1}(x) < f{layer + 1}(x)\n")
  }

  source + ending
}

test "calls that have to share a scope still carry their influence" {
  set_time_limit(120s)
  expect outcome(layers("x", "f0(1)\nscore = f0(surname)")) == "surname -> score"
  expect outcome(layers("bonus", "f0(1)\nf0(1)\nbonus = surname\nscore = f0(1)"))
    == "surname -> score"
  expect outcome(layers("x", "print(surname)\nscore = f0(grade)")) == "clear"
}

test "a decision's function covers what a helper with a shared scope does for it" {
  source = "def mark(a):\n    a['points'] = len(a['surname'])\n"
    + "def score(a):\n    mark(a)\n    return 1\n"
    + "mark(applicant)\n".repeat(210)
  expect outcome(source + "score(applicant)") == "surname -> score"
}

test "every case has the outcome that it says" {
  var wrong = List<Text>()
  for case in all_cases() {
    found = outcome(case.source, case.policy)
    if found != case.expected { wrong.push("{case.title}, but it was {found}") }
  }

  expect wrong.join("\n") == ""
}

// The findings, each with the steps of its chain. It's none if the script is refused.
fn chains(policy: Policy, source: Str) -> List<(Finding, List<Step>)>? {
  module = Syntax.parse(0, source) catch _ { return none }
  scripts = [Script { path: "case.py", module }]
  traced = trace(policy, scripts) catch _ { return none }
  findings.judge_all(policy, scripts, traced.graph).map(finding => {
    (Finding { ..finding, chain: [] }, traced.graph.steps_along(finding.chain))
  })
}

test "in every case, a field has the same chains whichever others are forbidden" {
  var wrong = List<Text>()
  for case in all_cases() {
    together = chains(case.policy, case.source) else continue
    for field in office.forbidden {
      // Many of the cases have a key named `extra` or `bonus`.
      crowded: List<Name> = ["extra", "bonus", field]
      for forbidden in [[copy field], crowded] {
        found = chains(Policy { ..case.policy, forbidden }, case.source) else []
        if found.filter(each => each.0.field == field)
            != together.filter(each => each.0.field == field) {
          wrong.push("{case.title}, with {forbidden}")
        }
      }
    }
  }

  expect wrong.join("\n") == ""
}

test "in every case, an exception changes nothing but its own pair's verdict" {
  set_time_limit(120s)
  var wrong = List<Text>()
  for case in all_cases() {
    unexcepted = chains(case.policy, case.source) else continue
    for at, (pair, _) in unexcepted {
      var expected = copy unexcepted
      if pair.verdict is :influenced { expected[at].0.verdict = :approved }

      exception = Exception { field: pair.field, decision: pair.decision }
      if chains(Policy { ..case.policy, exceptions: [exception] }, case.source) != expected {
        wrong.push("{case.title}, with {pair.field} -> {pair.decision}")
      }
    }
  }

  expect wrong.join("\n") == ""
}

// It's none if the tracing gives up or refuses the script.
fn findings_within(limit: Int, policy: Policy, scripts: [Script]) -> List<Finding>? {
  traced = trace_within(limit, policy, scripts) catch _ { return none }
  findings.judge_all(office, scripts, traced.graph)
}

test "in every case, a lower limit on the effort gives the same findings or none" {
  var given_up = 0
  for case in all_cases() {
    module = Syntax.parse(0, case.source) catch _ { continue }
    scripts = [Script { path: "case.py", module }]
    full = findings_within(effort.limit, case.policy, scripts) else continue
    expect findings_within(0, case.policy, scripts) is none
    for limit in [30_000, 100_000, 300_000] {
      if findings_within(limit, case.policy, scripts) is some(found) {
        expect found == full
      } else {
        given_up += 1
      }
    }
  }

  expect given_up > 0
}

test "giving up names the script that was being traced" {
  hard = layers("[x]", "f0(1)")
  position = each(0, 1)
  scripts = [0, 1].map(at => Script {
    path: "s{at}.py",
    module: Syntax.parse(at, if at == position { hard } else { "score = 1" }),
  })

  _ = trace_within(1_000_000, office, scripts) catch TooComplex(e) {
    expect e.site.script == position
    return
  }

  panic("it didn't give up")
}

test "a long pipeline of generators that change their items is traced in time" {
  set_time_limit(120s)
  var source = "rows = sorted(applicants, key=lambda a: a['surname'])\n"
  for stage in 0..30 {
    source.add("def stage(rows):\n    for a in rows:\n        a['n{stage}'] = 1\n        yield a\n")
    source.add("rows = stage(rows)\n")
  }

  expect outcome(source + "for a in rows:\n    a['score'] = a['n0']") == "clear"
  expect outcome(source + "rank = list(rows)") == "surname -> rank"
}
