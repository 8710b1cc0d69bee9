// The verdict on each pair of a forbidden field and a decision.
import ./influence { Graph }
import ./paths
import ./policy { Policy }
import ./tracer { Script }

pub type Verdict = clear | approved | influenced

// `chain` is a path in the graph, and is empty if the verdict is clear. Its first step is its read.
pub data Finding {
  field: Text,
  decision: Text,
  verdict: Verdict,
  chain: List<Int>,
  shorter: List<Int>? = none,  // the shortest of all, if that's approved and `chain` is longer
}

spec fn is_chain(graph: Graph, path: [Int], field: Int, decision: Int) -> Bool {
  paths.is_path(graph.links, path, graph.field_node(field), graph.decision_node(field, decision))
}

// Whether some exception for the pair covers the script that the chain's first step is in.
spec fn is_excepted(
  policy: Policy,
  scripts: [Script],
  graph: Graph,
  chain: [Int],
  field: Int,
  decision: Int,
) -> Bool {
  chain.size > 1 and is_covered(policy, scripts, graph, chain[1], field, decision)
}

spec fn is_covered(
  policy: Policy,
  scripts: [Script],
  graph: Graph,
  read: Int,
  field: Int,
  decision: Int,
) -> Bool {
  graph.step_at(read) is some(step)
    and 0 <= step.site.script < scripts.size
    and any exception in policy.exceptions {
      exception.covers(
        policy.forbidden[field],
        policy.decisions[decision],
        scripts[step.site.script].name(),
      )
    }
}

// The field's reads that some exception for the pair covers, and those that none does.
fn split_reads(
  policy: Policy,
  scripts: [Script],
  graph: Graph,
  field: Int,
  decision: Int,
) -> (List<Int>, List<Int>) {
  require 0 <= field < policy.forbidden.size, 0 <= decision < policy.decisions.size
  claim every read: Int {
    is_read = graph.links[graph.field_node(field)].has(read)
    result.0.has(read) == (is_read and is_covered(policy, scripts, graph, read, field, decision))
      and result.1.has(read)
        == (is_read and not is_covered(policy, scripts, graph, read, field, decision))
  }

  has_exception = scripts.map(script => {
    policy.exception_for(policy.forbidden[field], policy.decisions[decision], script.name())
      is not none
  })

  var covered = List<Int>(), uncovered = List<Int>()
  for read in graph.links[graph.field_node(field)] {
    step = graph.step_at(read) else panic("a field only leads to steps")
    if has_exception[step.site.script] { covered.push(read) } else { uncovered.push(read) }
  }

  (covered, uncovered)
}

fn judge(policy: Policy, scripts: [Script], graph: Graph, field: Int, decision: Int) -> Finding {
  require 0 <= field < policy.forbidden.size, 0 <= decision < policy.decisions.size
  claim result.field == policy.forbidden[field] and result.decision == policy.decisions[decision]
  claim if result.verdict is :clear { result.chain.is_empty() }

  // A pair that isn't clear has a real chain, and is approved exactly if an exception covers that.
  claim if result.verdict is not :clear {
    is_chain(graph, result.chain, field, decision)
      and graph.is_chain(result.chain)
      and (result.verdict is :approved)
        == is_excepted(policy, scripts, graph, result.chain, field, decision)
  }

  // A pair that has any chain isn't clear, and is given one that's no longer.
  claim every other: List<Int> {
    if is_chain(graph, other, field, decision) {
      result.verdict is not :clear and (result.shorter else result.chain).size <= other.size
    }
  }

  // Only an influenced pair has a second chain, which is real, approved and strictly shorter.
  claim if result.shorter is some(shorter) {
    result.verdict is :influenced
      and is_chain(graph, shorter, field, decision)
      and graph.is_chain(shorter)
      and is_excepted(policy, scripts, graph, shorter, field, decision)
      and shorter.size < result.chain.size
  }

  // A pair with a chain that no exception covers is influenced, and is given one that's no longer.
  claim every other: List<Int> {
    if is_chain(graph, other, field, decision)
        and not is_excepted(policy, scripts, graph, other, field, decision) {
      result.verdict is :influenced and result.chain.size <= other.size
    }
  }

  finding = Finding {
    field: policy.forbidden[field],
    decision: policy.decisions[decision],
    verdict: :clear,
    chain: [],
  }

  (covered, uncovered) = split_reads(policy, scripts, graph, field, decision)
  (start, goal) = (graph.field_node(field), graph.decision_node(field, decision))
  approved = paths.shortest_by(graph.links, start, covered, goal)
  if paths.shortest_by(graph.links, start, uncovered, goal) is some(chain) {
    shorter = if approved is some(other) and other.size < chain.size { approved } else { none }
    return Finding { ..finding, verdict: :influenced, chain, shorter }
  }

  chain = approved else return finding
  Finding { ..finding, verdict: :approved, chain }
}

pub fn judge_all(policy: Policy, scripts: [Script], graph: Graph) -> List<Finding> {
  // The first rule: each pair has its own place in the list, so none is left out or repeated, and
  // what's claimed of `judge` holds for all the findings that are reported.
  claim result.size == policy.forbidden.size * policy.decisions.size
  claim every field in 0..policy.forbidden.size {
    every decision in 0..policy.decisions.size {
      result[field * policy.decisions.size + decision]
        == judge(policy, scripts, graph, field, decision)
    }
  }

  // The second rule: the check passes exactly if an exception covers every chain.
  claim passes(result) == every field in 0..policy.forbidden.size {
    every decision in 0..policy.decisions.size {
      every path: List<Int> {
        if is_chain(graph, path, field, decision) {
          is_excepted(policy, scripts, graph, path, field, decision)
        }
      }
    }
  }

  var findings = List<Finding>()
  for field in 0..policy.forbidden.size {
    for decision in 0..policy.decisions.size {
      findings.push(judge(policy, scripts, graph, field, decision))
    }
  }

  findings
}

pub fn passes(findings: [Finding]) -> Bool {
  claim result == every finding in findings { finding.verdict is not :influenced }

  findings.all(finding => finding.verdict is not :influenced)
}
