// The verdict on each pair of a forbidden field and a decision.
import ./influence { Graph }
import ./paths
import ./policy { Policy }

pub type Verdict = clear | approved | influenced

// `chain` is a path in the graph, and is empty if the verdict is clear.
pub data Finding { field: Text, decision: Text, verdict: Verdict, chain: List<Int> }

spec fn is_chain(graph: Graph, path: [Int], field: Int, decision: Int) -> Bool {
  paths.is_path(graph.links, path, graph.field_node(field), graph.decision_node(field, decision))
}

spec fn is_excepted(policy: Policy, field: Int, decision: Int) -> Bool {
  any exception in policy.exceptions {
    exception.field == policy.forbidden[field] and exception.decision == policy.decisions[decision]
  }
}

fn judge(policy: Policy, graph: Graph, field: Int, decision: Int) -> Finding {
  require 0 <= field < policy.forbidden.size, 0 <= decision < policy.decisions.size
  claim result.field == policy.forbidden[field] and result.decision == policy.decisions[decision]
  claim if result.verdict is :clear { result.chain.is_empty() }

  // A pair that isn't clear has a real chain, and is approved exactly if an exception names both.
  claim if result.verdict is not :clear {
    is_chain(graph, result.chain, field, decision)
      and graph.is_chain(result.chain)
      and (result.verdict is :approved) == is_excepted(policy, field, decision)
  }

  // A pair that has any chain isn't clear, and is given one that's no longer.
  claim every other: List<Int> {
    if is_chain(graph, other, field, decision) {
      result.verdict is not :clear and result.chain.size <= other.size
    }
  }

  var finding = Finding {
    field: policy.forbidden[field],
    decision: policy.decisions[decision],
    verdict: :clear,
    chain: [],
  }

  (start, goal) = (graph.field_node(field), graph.decision_node(field, decision))
  finding.chain = paths.shortest(graph.links, [start], goal) else return finding
  is_approved = policy.exception_for(finding.field, finding.decision) is not none
  finding.verdict = if is_approved { :approved } else { :influenced }
  finding
}

pub fn judge_all(policy: Policy, graph: Graph) -> List<Finding> {
  // The check never passes while a field has a chain to a decision that no exception allows it.
  claim every field in 0..policy.forbidden.size {
    every decision in 0..policy.decisions.size {
      every path: List<Int> {
        if is_chain(graph, path, field, decision) and not is_excepted(policy, field, decision) {
          not passes(result)
        }
      }
    }
  }

  // Each pair has its own place in the list, so none is left out or repeated, and what's claimed of
  // `judge` holds for the findings that are reported.
  claim result.size == policy.forbidden.size * policy.decisions.size
  claim every field in 0..policy.forbidden.size {
    every decision in 0..policy.decisions.size {
      result[field * policy.decisions.size + decision] == judge(policy, graph, field, decision)
    }
  }

  // The check only fails for a chain that no exception allows.
  claim every finding in result {
    if finding.verdict is :influenced {
      any field in 0..policy.forbidden.size {
        any decision in 0..policy.decisions.size {
          is_chain(graph, finding.chain, field, decision)
            and not is_excepted(policy, field, decision)
        }
      }
    }
  }

  // Nothing else is reported.
  claim every finding in result {
    any field in 0..policy.forbidden.size {
      any decision in 0..policy.decisions.size { finding == judge(policy, graph, field, decision) }
    }
  }

  var findings = List<Finding>()
  for field in 0..policy.forbidden.size {
    for decision in 0..policy.decisions.size {
      findings.push(judge(policy, graph, field, decision))
    }
  }

  findings
}

pub fn passes(findings: [Finding]) -> Bool {
  claim result == every finding in findings { finding.verdict is not :influenced }

  findings.all(finding => finding.verdict is not :influenced)
}
