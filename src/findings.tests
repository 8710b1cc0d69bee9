import ./influence { Step }
import ./policy { Exception, Name }
import ./syntax { Module, Site }

fn scripts_at(places: [Str]) -> List<Script> {
  module = Module { lines: [], body: [], names_used: Set(), texts: Set() }
  places.map(path => Script { path, module })
}

// Both fields reach both decisions, and rank only by way of the step that decides bursary.
fn verdicts(exceptions: List<Exception>) -> List<Verdict> {
  policy = Policy { forbidden: ["surname", "postcode"], decisions: ["bursary", "rank"], exceptions }
  var graph = Graph(policy)
  site = Site { script: 0, line: 1, serial: 0 }
  bursary = graph.step_node(0, Step { site, action: :assigns("bursary") })
  rank = graph.step_node(0, Step { site, action: :assigns("rank") })
  graph.link(bursary, rank)
  for field in 0..2 {
    graph.link(graph.field_node(field), bursary)
    graph.link(bursary, graph.decision_node(field, 0))
    graph.link(rank, graph.decision_node(field, 1))
  }

  judge_all(policy, scripts_at(["s.py"]), graph).map(finding => finding.verdict)
}

test "an exception clears no other field, and no decision further on" {
  expect verdicts([]) == [:influenced, :influenced, :influenced, :influenced]
  expect verdicts([Exception { field: "postcode", decision: "bursary" }])
    == [:influenced, :influenced, :approved, :influenced]
}

test "a pair with no chain is clear, whatever the exceptions" {
  exceptions: List<Exception> = [Exception { field: "surname", decision: "rank" }]
  policy = Policy { forbidden: ["surname"], decisions: ["rank"], exceptions }
  findings = judge_all(policy, [], Graph(policy))
  expect findings == [Finding { field: "surname", decision: "rank", verdict: :clear, chain: [] }]
  expect passes(findings)
}

test "each pair is listed once, in the policy's order" {
  policy = Policy { forbidden: ["surname", "postcode"], decisions: ["score", "rank", "bursary"] }
  pairs = judge_all(policy, [], Graph(policy)).map(finding => "{finding.field} {finding.decision}")
  expect pairs.join(", ")
    == "surname score, surname rank, surname bursary, postcode score, postcode rank, postcode bursary"
}

// The verdict and the script of the chain's read. Each script's read leads to the one before it,
// and the first sets the score. An exception is for each of these names, or for none.
fn judged(places: [Str], names: [Name?]) -> Text {
  exceptions = names.map(name => Exception {
    field: "postcode",
    decision: "score",
    script: if name is none { none } else { some(copy name) },
  })

  policy = Policy { forbidden: ["postcode"], decisions: ["score"], exceptions }
  var graph = Graph(policy), next = graph.decision_node(0, 0)
  for script in 0..places.size {
    site = Site { script, line: 1, serial: 0 }
    read = graph.step_node(0, Step { site, action: :reads("postcode") })
    graph.link(graph.field_node(0), read)
    graph.link(read, next)
    next = read
  }

  finding = judge(policy, scripts_at(places), graph, 0, 0)
  "{finding.verdict.name} {places[graph.steps_along(finding.chain)[0].site.script]}"
}

test judged {
  ["a.py", "b.py", "c.py"], []                       => "influenced a.py"
  ["a.py", "b.py", "c.py"], ["a.py"]                 => "influenced b.py"
  ["a.py", "b.py", "c.py"], ["b.py", "a.py", "a.py"] => "influenced c.py"
  ["a.py", "b.py", "c.py"], ["c.py", "b.py", "a.py"] => "approved a.py"
  ["a.py", "b.py", "c.py"], ["b.py", none]           => "approved a.py"
  ["a.py", "./a.py", "x/a.py", `x\a.py`], ["a.py"]   => "approved a.py"
  ["a.py", "A.py"], ["a.py"]                         => "influenced A.py"
  ["data.py"], ["a.py", "data"]                      => "influenced data.py"
  ["a.py/b.py"], ["a.py"]                            => "influenced a.py/b.py"
}
