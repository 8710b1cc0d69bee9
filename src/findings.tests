import ./influence { Step }
import ./policy { Exception }
import ./syntax { Site }

// Both fields reach both decisions, and rank only by way of the step that decides bursary.
fn verdicts(exceptions: List<Exception>) -> List<Verdict> {
  policy = Policy { forbidden: ["surname", "postcode"], decisions: ["bursary", "rank"], exceptions }
  var graph = Graph(policy)
  site = Site { script: 0, line: 1, serial: 0 }
  bursary = graph.step_node(0, Step { site, action: :assigns("bursary") })
  rank = graph.step_node(0, Step { site, action: :assigns("rank") })
  graph.link(bursary, rank)
  for field in 0..2 {
    graph.link(graph.field_node(field), bursary)
    graph.link(bursary, graph.decision_node(field, 0))
    graph.link(rank, graph.decision_node(field, 1))
  }

  judge_all(policy, graph).map(finding => finding.verdict)
}

test "an exception clears no other field, and no decision further on" {
  expect verdicts([]) == [:influenced, :influenced, :influenced, :influenced]
  expect verdicts([Exception { field: "postcode", decision: "bursary" }])
    == [:influenced, :influenced, :approved, :influenced]
}

test "a pair with no chain is clear, whatever the exceptions" {
  exceptions: List<Exception> = [Exception { field: "surname", decision: "rank" }]
  policy = Policy { forbidden: ["surname"], decisions: ["rank"], exceptions }
  findings = judge_all(policy, Graph(policy))
  expect findings == [Finding { field: "surname", decision: "rank", verdict: :clear, chain: [] }]
  expect passes(findings)
}

test "each pair is listed once, in the policy's order" {
  policy = Policy { forbidden: ["surname", "postcode"], decisions: ["score", "rank", "bursary"] }
  pairs = judge_all(policy, Graph(policy)).map(finding => "{finding.field} {finding.decision}")
  expect pairs.join(", ")
    == "surname score, surname rank, surname bursary, postcode score, postcode rank, postcode bursary"
}
