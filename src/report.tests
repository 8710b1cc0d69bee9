import ./cases { all_cases, office }
import ./syntax { Syntax }

// A row as it's printed. The code is empty where it's left out.
data Row { place: Text, action: Text, code: Text }

// Reads back the rows that a report prints under a finding's heading.
fn printed_rows(report: Str, finding: Finding) -> List<Row> {
  lines = report.lines()
  at = lines.find_where(line => line.ends_with(": {finding.field} -> {finding.decision}"))
    else panic("each pair has a heading")
  var rows = List<Row>()
  for line in lines[at + 1..] {
    columns = line.strip_prefix("  ") else break
    (place, rest) = columns.cut_text("  ")
    (action, code) = (rest else "").trim().cut_text("  ")
    rows.push(Row { place, action, code: (code else "").trim() })
  }

  rows
}

// Each finding with its printed rows, and the graph. It's none if the scripts are refused.
fn reported(sources: [(Str, Str)]) -> (List<(Finding, List<Row>)>, Graph)? {
  var scripts = List<Script>()
  for position, (path, source) in sources {
    scripts.push(Script { path, module: Syntax.parse(position, source) catch _ { return none } })
  }

  graph = (tracer.trace(office, scripts) catch _ { return none }).graph
  found = findings.judge_all(office, graph)
  text = render(office, scripts, graph, found)
  (found.map(finding => (copy finding, printed_rows(text, finding))), graph)
}

test "in every case, the rows are the path's steps, in order and beside their own code" {
  var wrong = List<Text>()
  for case in all_cases() {
    (found, graph) = reported([("case.py", case.source)]) else continue
    for (finding, rows) in found {
      var expected = List<Row>(), last_line = 0
      for step in finding.chain.filter_map(node => graph.step_at(node)) {
        line = step.site.line
        code = if line == last_line { "" } else { case.source.lines()[line - 1].trim() }
        expected.push(Row { place: "case.py:{line}", action: describe(step.action), code })
        last_line = line
      }

      if rows != expected { wrong.push("{case.title}, but it printed {rows}") }
    }
  }

  expect wrong.join("\n") == ""
}

// The rows that a case's comments give, such as "case.py:3 sets score", in their order.
fn commented_rows(source: Str) -> List<Text> {
  var numbered = List<(Int, Text)>()
  for at, line in source.lines() {
    for row in (line.cut_text("# rows: ").1 else continue).split_text("; ") {
      (digits, some(action)) = row.cut(' ') else panic("a row has an action")
      numbered.push((digits.to_int() else panic("a row has a number"), "case.py:{at + 1} {action}"))
    }
  }

  numbered.sorted().map(row => copy row.1)
}

test "a case that gives its rows has exactly those" {
  commented = all_cases().filter(case => case.source.contains("# rows: "))
  expect commented.size > 0

  for case in commented {
    (found, _) = reported([("case.py", case.source)]) else panic("{case.title} is refused")
    for (_, rows) in found.filter(each => each.0.verdict is not :clear) {
      expect rows.map(row => "{row.place} {row.action}") == commented_rows(case.source)
    }
  }
}
