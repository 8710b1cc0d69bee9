// Each file in cases/ holds small scripts. Each script begins with a line such as
// "## clear: what it shows", which says what the checker has to make of it. If a line ends with
// "# ends here", each chain has to end on it.
import ./findings
import ./report
import ./syntax { Syntax }

const case_files = embed "../cases/"

fn outcome(source: Str) -> Text {
  policy = Policy { forbidden: ["surname"], decisions: ["score", "rank", "admitted"] }
  module = Syntax.parse(0, source) catch _ { return "refused" }
  scripts = [Script { path: "case.py", module }]
  traced = trace(policy, scripts) catch _ { return "refused" }
  if traced.decisions_made.is_empty() { return "undecided" }

  found = findings.judge_all(policy, traced.graph)
  for finding in found.filter(each => each.verdict is not :clear) {
    steps = finding.chain.filter_map(node => traced.graph.step_at(node))
    if steps[0].action is not :reads("surname") | :reads_unknown_key | :uses_record {
      return "begun without reading the field"
    }

    text = report.render(policy, scripts, traced.graph, [finding])
    last_row = text.lines()[steps.size]
    action = last_row.split_text("  ").filter(column => not column.is_empty())[1]
    is_at_end = source.lines()[steps[steps.size - 1].site.line - 1].ends_with("# ends here")
    if not action.words().has(finding.decision) or is_at_end != source.contains("# ends here") {
      return "ended by{last_row}"
    }
  }

  if findings.passes(found) { "clear" } else { "influenced" }
}

// Each layer calls the next twice, so there are 2^30 ways down to the last.
fn layers(last: Str, ending: Str) -> Text {
  var source = "bonus = 0\ndef f30(x):\n    return {last}\n"
  for layer in 0..30 {
    source.add("def f{layer}(x):\n    return f{layer + 1}(x) < f{layer + 1}(x)\n")
  }

  source + ending
}

test "calls that have to share a scope still carry their influence" {
  set_time_limit(120s)
  expect outcome(layers("x", "f0(1)\nscore = f0(surname)")) == "influenced"
  expect outcome(layers("bonus", "f0(1)\nf0(1)\nbonus = surname\nscore = f0(1)")) == "influenced"
  expect outcome(layers("x", "print(surname)\nscore = f0(grade)")) == "clear"
}

test "every case has the outcome that it says" {
  var wrong = List<Text>()
  for (name, bytes) in case_files {
    file = "\n" + (bytes.utf8() else panic("the cases are UTF-8"))
    cases = file.split_text("\n## ").list()[1..]
    expect cases.size > 0

    for case in cases {
      (title, some(source)) = case.cut('\n') else panic("a case has a script")
      found = outcome(source)
      if found != title.cut(':').0 { wrong.push("{name}: {title}, but it was {found}") }
    }
  }

  expect wrong.join("\n") == ""
}
