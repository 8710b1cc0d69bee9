// The graph of what influences what. Its nodes are the policy's fields, then its decisions, and
// then the steps that the scripts take. A link from one node to another says that the first
// influences the second.
//
// A decision has a node for each field, since what's part of it depends on the field: a record may
// carry its own postcode, but not a surname under that name.
import ./policy { Policy }
import ./syntax { Site }

pub type Action =
  | reads(field: Text)
  | assigns(name: Text)
  | tests
  | exits
  | stores
  | adds_key
  | adds_item
  | lengthens
  | places_item
  | cuts
  | reads_unknown_key
  | uses_record
  | loops
  | loops_in_order
  | receives(name: Text)
  | returns
  | calls(name: Text)
  | may_change(name: Text)
  | sorts
  | picks
  | numbers
  | removes
  | may_fail
  | passes_on(class: Text)
  | runs(name: Text)
  | reads_file(part: Text)
  | replaces_file
  | moves_generator
  | draws
  | decides(name: Text)
  | changes_decision(name: Text)

pub data Step { site: Site, action: Action }

pub type Influences = Set<Int>

pub type Graph {
  pub readonly links: List<List<Int>>,
  field_count: Int,
  first_step: Int,
  // The same line is a separate step in each scope, so that two calls of a function aren't mixed
  // up.
  steps: Set<(Int, Step)> = Set(),
  linked: Set<(Int, Int)> = Set(),
}

pub fn Graph.new(policy: Policy) -> Graph {
  first_step = policy.forbidden.size * (1 + policy.decisions.size)
  Graph { links: List.filled(first_step, []), field_count: policy.forbidden.size, first_step }
}

// These two take positions in the policy's lists.
pub fn Graph.field_node(self, field: Int) -> Int { field }

pub fn Graph.decision_node(self, field: Int, decision: Int) -> Int {
  @field_count * (1 + decision) + field
}

// Returns the step's node, which is added if it's new.
pub fn Graph.step_node(edit self, scope: Int, step: Step) -> Int {
  if @steps.position((scope, step)) is some(position) { return @first_step + position }

  @steps.add((scope, step))
  @links.push([])
  @links.size - 1
}

pub fn Graph.step_at(self, node: Int) -> Step? {
  if node < @first_step { none } else { @steps.key_at(node - @first_step).1 }
}

pub fn Graph.link(edit self, from: Int, to: Int) {
  if @linked.add((from, to)) { @links[from].push(to) }
}

pub fn Graph.link_all(edit self, causes: Influences, to: Int) {
  for from in causes { @link(from, to) }
}
