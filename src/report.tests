import ./cases { all_cases, office }
import ./syntax { Syntax }

// A row as it's printed. The code is empty where it's left out.
data Row { place: Text, action: Text, code: Text }

// Reads back the rows that a report prints under a finding's heading.
fn printed_rows(report: Str, finding: Finding) -> List<Row> {
  lines = report.lines()
  at = lines.find_where(line => line.ends_with(": {finding.field} -> {finding.decision}"))
    else panic("each pair has a heading")
  var rows = List<Row>()
  for line in lines[at + 1..] {
    columns = line.strip_prefix("  ") else break
    (place, rest) = columns.cut_text("  ")
    (action, code) = (rest else "").trim().cut_text("  ")
    rows.push(Row { place, action, code: (code else "").trim() })
  }

  rows
}

// Each finding with its printed rows, and the graph, for scripts named s0.py, s1.py and so on. It's
// none if they're refused.
fn reported(sources: [Text], policy: Policy = office) -> (List<(Finding, List<Row>)>, Graph)? {
  var scripts = List<Script>()
  for position, source in sources {
    module = Syntax.parse(position, source) catch _ { return none }
    scripts.push(Script { path: "s{position}.py", module })
  }

  graph = (tracer.trace(policy, scripts) catch _ { return none }).graph
  found = findings.judge_all(office, scripts, graph)
  text = render(office, scripts, graph, found)
  (found.map(finding => (copy finding, printed_rows(text, finding))), graph)
}

test "in every case, the rows are the path's steps, in order and beside their own code" {
  var wrong = List<Text>()
  for case in all_cases() {
    (found, graph) = reported([case.source], case.policy) else continue
    for (finding, rows) in found {
      var expected = List<Row>(), last_line = 0
      for step in finding.chain.filter_map(node => graph.step_at(node)) {
        line = step.site.line
        code = if line == last_line { "" } else { case.source.lines()[line - 1].trim() }
        expected.push(Row { place: "s0.py:{line}", action: describe(step.action), code })
        last_line = line
      }

      if rows != expected { wrong.push("{case.title}, but it printed {rows}") }
    }
  }

  expect wrong.join("\n") == ""
}

// The rows that a case's comments give, such as "s0.py:3 sets score", in their order.
fn commented_rows(source: Str) -> List<Text> {
  var numbered = List<(Int, Text)>()
  for at, line in source.lines() {
    for row in (line.cut_text("# rows: ").1 else continue).split_text("; ") {
      (digits, some(action)) = row.cut(' ') else panic("a row has an action")
      numbered.push((digits.to_int() else panic("a row has a number"), "s0.py:{at + 1} {action}"))
    }
  }

  numbered.sorted().map(row => copy row.1)
}

test "a case that gives its rows has exactly those" {
  commented = all_cases().filter(case => case.source.contains("# rows: "))
  expect commented.size > 0

  for case in commented {
    (found, _) = reported([case.source], case.policy) else panic("{case.title} is refused")
    for (_, rows) in found.filter(each => each.0.verdict is not :clear) {
      expect rows.map(row => "{row.place} {row.action}") == commented_rows(case.source)
    }
  }
}

// A way to pass an influence from one variable to another.
type Hop = assigned | branched | looped | called | returned_early | stored | sorted | saved

// A line of Python, and the rows that it adds to a chain.
data Line { code: Text, actions: List<Text> = [] }

fn Hop.lines(self, from: Str, to: Str) -> List<Line> {
  sets = "sets {to}"
  match self {
    :assigned => [Line { code: "{to} = {from} + 1", actions: [sets] }]
    :branched => [
      Line { code: "{to} = 0" },
      Line { code: "if {from}:", actions: ["branches on it"] },
      Line { code: "    {to} = 1", actions: [sets] },
    ]
    :looped => [
      Line { code: "{to} = 0" },
      Line { code: "for _ in range({from}):", actions: ["loops over those items"] },
      Line { code: "    {to} += 1", actions: [sets] },
    ]
    :called => [
      Line { code: "def helper(n):", actions: ["passes it as n"] },
      Line { code: "    return n", actions: ["returns it"] },
      Line { code: "{to} = helper({from})", actions: [sets] },
    ]
    :returned_early => [
      Line { code: "def helper():" },
      Line { code: "    if {from}:", actions: ["branches on it"] },
      Line { code: "        return 1", actions: ["returns it"] },
      Line { code: "{to} = helper()", actions: [sets] },
    ]
    :stored => [
      Line { code: "marks = [0]" },
      Line { code: "marks[0] = {from}", actions: ["stores it"] },
      Line { code: "{to} = marks[0]", actions: [sets] },
    ]
    :sorted => [
      Line { code: "marks = sorted([1, 2], reverse={from})", actions: ["decides the order"] },
      Line { code: "{to} = marks[0]", actions: [sets] },
    ]
    :saved => [
      Line { code: "json.dump(dict(n={from}), open('{to}.json', 'w'))", actions: ["sets n"] },
      Line {
        code: "{to} = json.load(open('{to}.json'))['n']",
        actions: ["may read it from a file", sets],
      },
    ]
  }
}

// Scripts that are being written, with the rows that each field's chain has to have so far.
type Relay { sources: List<Text> = ["import json\n"], rows: List<List<Row>> = [[], []] }

fn Relay.write(edit self, field: Int, lines: [Line]) {
  script = @sources.size - 1
  for line in lines {
    @sources[script].add("{line.code}\n")
    place = "s{script}.py:{@sources[script].lines().size}"
    for at, action in line.actions {
      @rows[field].push(Row { place, action, code: if at == 0 { line.code.trim() } else { "" } })
    }
  }
}

type Move = surname(Hop) | postcode(Hop) | next_script
type Moves = List<Move> where it.size <= 16

test "two fields that are passed on side by side each get just their own rows" (moves: Moves) {
  var relay = Relay {}, holders = List<Text>()
  for field, name in office.forbidden {
    holders.push("v{field}")
    actions: List<Text> = ["reads {name}", "sets v{field}"]
    relay.write(field, [Line { code: "v{field} = applicant['{name}']", actions }])
  }

  for at, move in moves {
    (field, hop) = match move {
      :surname(each) => (0, each)
      :postcode(each) => (1, each)
      :next_script => {
        modules = List.filled_by(relay.sources.size, script => "s{script}")
        holders =
          holders.map(name => if name.has('.') { copy name } else { "s{modules.size - 1}.{name}" })
        relay.sources.push("import json, {modules.join(", ")}\n")
        continue
      }
    }

    relay.write(field, hop.lines(holders[field], "v{at + 2}"))
    holders[field] = "v{at + 2}"
    relay.write(field, [Line { code: "print({holders.join(", ")})" }])
  }

  relay.write(0, Hop.assigned.lines(holders[0], "score"))
  relay.write(1, Hop.assigned.lines(holders[1], "bursary"))

  (found, _) = reported(relay.sources) else panic("the scripts are valid")
  for (finding, rows) in found {
    expect rows == match (finding.field, finding.decision) {
      ("surname", "score") => copy relay.rows[0]
      ("postcode", "bursary") => copy relay.rows[1]
      else => []
    }
  }
}
