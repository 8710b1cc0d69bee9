// Walks through the scripts in the order that Python would run them, with a `Value` in place of
// each real value, and records in a graph which steps influence which.
part control, expressions, statements

import ./influence { Action, Graph, Influences, Step }
import ./policy { Name, Policy }
import ./syntax { Branch, Expression, Module, Site, Statement }
import ./values { Value }

pub data Script { path: Text, module: Module }

pub data Trace { graph: Graph, decisions_made: List<Name> }

type Variables = Map<Text, Frozen<Value>>

// One run of a script's top level.
type Frame {
  scope: Int,
  variables: Variables = Map(),
  is_reachable: Bool = true,
  conditions: Influences = Set(),
  exits: Map<ExitKind, Exit> = Map(),  // those that may have been taken before this point
}

type Tracer {
  policy: Policy,
  graph: Graph,
  frame: Frame = Frame { scope: 0 },
  // All that each decision has been set to, by its position in the policy.
  decided: Map<Int, Value> = Map(),
  loop_starts: Map<(Int, Site), LoopStart> = Map(),
}

pub fn trace(policy: Policy, scripts: [Script]) -> Trace {
  var tracer = Tracer { policy, graph: Graph(policy) }
  for scope, script in scripts {
    tracer.frame = Frame { scope }
    tracer.run(script.module.body)
  }

  tracer.link_decisions()
  decisions_made = tracer.decided.keys().map(decision => policy.decisions[decision])
  Trace { graph: take tracer.graph, decisions_made }
}

// Returns the node for a step that these causes influence.
fn Tracer.step(edit self, site: Site, action: Action, causes: Influences) -> Int {
  node = @graph.step_node(@frame.scope, Step { site, action })
  @graph.link_all(causes, node)
  node
}

// Returns the step that reads a forbidden field, if that's what this name is.
fn Tracer.field_read(edit self, site: Site, name: Str) -> Influences {
  field = @policy.forbidden.find_where(field => field == name) else return Set()
  Set.of([@step(site, :reads(name), Set.of([@graph.field_node(field)]))])
}

// Records that something with this name has this value, in case it's a decision.
fn Tracer.decide(edit self, name: Str, value: Value) {
  decision = @policy.decisions.find_where(decision => decision == name) else return
  @decided.get_or_insert(decision, Value {}).absorb(value)
}

fn Tracer.link_decisions(edit self) {
  for decision, value in @decided {
    @graph.link_all(value.influences, @graph.decision_node(decision))
  }
}
