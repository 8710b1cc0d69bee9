// The graph of what influences what. Its nodes are the policy's fields, then its decisions, and
// then the steps that the scripts take. A link from one node to another says that the first
// influences the second.
//
// A decision has a node for each field, since what's part of it depends on the field: a record may
// carry its own postcode, but not a surname under that name.
import ./paths
import ./policy { Policy }
import ./syntax { Site }

pub type Action =
  | reads(field: Text)
  | assigns(name: Text)
  | tests
  | exits
  | stores
  | adds_key(name: Text?)
  | adds_field(name: Text)
  | adds_item
  | lengthens
  | places_item
  | cuts
  | reads_unknown_key
  | uses_record
  | reads_cells
  | uses_cells
  | walks_columns
  | holds_cells
  | counts_fields
  | meets_copy
  | loops
  | loops_in_order
  | receives(name: Text)
  | returns
  | calls(name: Text)
  | may_change(name: Text)
  | sorts
  | hashes
  | picks
  | numbers
  | removes
  | may_fail
  | passes_on(class: Text)
  | runs(name: Text)
  | reads_file(part: Text)
  | replaces_file
  | moves_generator
  | draws
  | decides(name: Text)
  | changes_decision(name: Text)

pub data Step { site: Site, action: Action }

pub type Influences = Set<Int>

pub type Graph {
  pub readonly links: List<List<Int>>,
  field_count: Size,
  decision_count: Size,
  first_step: Size,
  // The same line is a separate step in each scope, so that two calls of a function aren't mixed
  // up.
  steps: Set<(Int, Step)> = Set(),
  linked: Set<(Int, Int)> = Set(),
}
  claim @first_step == @field_count * (1 + @decision_count)
  claim @links.size == @first_step + @steps.size
  claim every from, targets in @links {
    every to in targets { may_link(@field_count, @first_step, @links.size, from, to) }
  }
  claim every link in @linked { 0 <= link.0 < @links.size and @links[link.0].has(link.1) }

// Nothing leads to a field or from a decision, and there's always a step between the two.
fn may_link(field_count: Int, first_step: Int, size: Int, from: Int, to: Int) -> Bool {
  (first_step <= from < size and field_count <= to < size)
    or (0 <= from < field_count and first_step <= to < size)
}

pub fn Graph.new(policy: Policy) -> Graph {
  claim every targets in result.links { targets.is_empty() }

  (field_count, decision_count) = (policy.forbidden.size, policy.decisions.size)
  first_step = field_count * (1 + decision_count)
  Graph { links: List.filled(first_step, []), field_count, decision_count, first_step }
}

// How many steps and links it has.
pub fn Graph.size(self) -> Int { @steps.size + @linked.size }

// These two take positions in the policy's lists.
pub fn Graph.field_node(self, field: Int) -> Int {
  require 0 <= field < @field_count

  field
}

pub fn Graph.decision_node(self, field: Int, decision: Int) -> Int {
  require 0 <= field < @field_count, 0 <= decision < @decision_count
  claim @field_count <= result < @first_step

  // No two pairs share a node.
  claim result % @field_count == field and result / @field_count == decision + 1

  @field_count * (1 + decision) + field
}

// Returns the step's node, which is added if it's new.
pub fn Graph.step_node(edit self, scope: Int, step: Step) -> Int {
  claim @first_step <= result < @links.size and @step_at(result) == step
  claim @links == old @links or @links == old @links + [[]]
  claim every node in 0..(old @links).size { @step_at(node) == (old self).step_at(node) }

  if @steps.position((scope, step)) is some(position) { return @first_step + position }

  @steps.add((scope, step))
  @links.push([])
  @links.size - 1
}

pub fn Graph.step_at(self, node: Int) -> Step? {
  if node < @first_step { none } else { @steps.key_at(node - @first_step).1 }
}

pub fn Graph.link(edit self, from: Int, to: Int) {
  require may_link(@field_count, @first_step, @links.size, from, to)

  // That link is added, and no other is added or lost.
  claim @links.size == (old @links).size and identical(@steps, old @steps)
  claim every node in 0..@links.size {
    every target: Int {
      @links[node].has(target)
        == ((old @links)[node].has(target) or (node == from and target == to))
    }
  }

  if @linked.add((from, to)) { @links[from].push(to) }
}

pub fn Graph.link_all(edit self, causes: Influences, to: Int) {
  claim @links.size == (old @links).size and identical(@steps, old @steps)
  claim every node in 0..@links.size {
    every target: Int {
      @links[node].has(target)
        == ((old @links)[node].has(target) or (causes.has(node) and target == to))
    }
  }

  for from in causes {
    invariant every node in 0..@links.size {
      every target: Int {
        @links[node].has(target)
          == ((old @links)[node].has(target)
            or (causes.has(node) and not _rest.has(node) and target == to))
      }
    }

    @link(from, to)
  }
}

// Whether it's a path from some field to some decision.
pub spec fn Graph.is_chain(self, path: [Int]) -> Bool {
  path.size > 0
    and 0 <= path[0] < @field_count
    and @field_count <= path[path.size - 1] < @first_step
    and paths.is_path(@links, path, path[0], path[path.size - 1])
}

// All that's between a chain's ends is steps, so the shortest path has the fewest of them.
pub proof fn chain_has_only_steps(graph: Graph, path: [Int]) {
  require graph.is_chain(path)
  claim path.size > 2
  claim every at in 1..path.size - 1 { graph.step_at(path[at]) is not none }
}

// The steps between the ends of a chain, which is empty for a pair that's clear.
pub fn Graph.steps_along(self, chain: [Int]) -> List<Step> {
  claim result.size == max(chain.size - 2, 0)
  claim every at, step in result { @step_at(chain[at + 1]) == step }

  if chain.is_empty() { return [] }

  chain[1..chain.size - 1].map(node => @step_at(node) else panic("only its ends aren't steps"))
}
