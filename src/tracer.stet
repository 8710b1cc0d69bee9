// Walks through the scripts in the order that Python would run them, with a `Value` in place of
// each real value, and records in a graph which steps influence which.
part access
part applicants
part arguments
part calls
part choices
part classes
part control
part databases
part decisions
part draws
part equality
part errors
part expressions
part files
part frame_calls
part frame_keys
part frame_scores
part functions
part groups
part input_searches
part inputs
part iterators
part joined_lists
part keywords
part labels
part library
part library_files
part line_choices
part listed
part listed_tables
part listed_writes
part made_up
part mappings
part modules
part naming
part objects
part operators
part order
part pairing
part picked_tables
part presence
part printing
part queries
part read_scores
part record_choices
part row_copies
part rows
part scopes
part score_lists
part scores
part sequences
part sheets
part statements
part summaries
part table_kinds
part tables
part unknown_calls
part walks
part workbooks

import graph
import ./columns { Bounds, Library, Naming, Part, Shift, View }
import ./effort { Budget, Effort }
import ./file_names { Names }
import ./frames
import ./grids { Level, Pick, Reading }
import ./influence { Action, Graph, Influences, Step }
import ./models { FileUse, Model }
import ./policy { Name, Policy }
import ./sql
import ./sql_settings { Schemas }
import ./sql_tokens { Token }
import ./syntax {
  Argument, Branch, Class, Entry, Expression, Field, ForLoop, Function, Handler, Module, Operator,
  Parameter, Site, Statement,
}
import ./values { Index, Shape, Value }

// `path` is as the user wrote it, and `real_path` is the same wherever the checker is run from.
pub data Script { path: Text, module: Module, real_path: Text? = none }

// What an exception calls it.
pub fn Script.name(self) -> Text { file_names.last_part(@path) }

pub data Trace { graph: Graph, decisions_made: List<Name> }

// A script does something that could hide an influence, such as calling `eval`.
pub data Unfollowable { site: Site, what: Text }

// The tracing was given up at this site.
pub data TooComplex { site: Site }

type Variables = Map<Text, Frozen<Value>>

// One run of a function, or of a script's top level.
type Frame {
  scope: Int,
  variables: Variables = Map(),
  is_reachable: Bool = true,
  conditions: Influences = Set(),
  exits: Map<ExitKind, Exit> = Map(),  // those that may have been taken before this point
  seedings: List<Seeding> = [],
}

type Tracer {
  // The check as a whole
  policy: Policy,
  scripts: List<Frozen<Script>>,
  runs: List<Runs>,  // by the script's position
  graph: Graph,
  decided: Map<Int, Decided> = Map(),  // by the decision's position in the policy
  last_new_scope: Int = outside,
  refusal: Unfollowable? = none,
  kept: Int = 0,  // how many records of its work have been counted as effort

  // Where the present step is
  turn: Int = 0,  // the position of the script that's being run as a program
  frame: Frame = Frame { scope: outside },
  callers: List<Frame> = [],
  deciding: List<Int> = [],    // the decisions whose functions it's in
  open_loops: List<Int> = [],  // the `for` loops that it's in, in any frame
  attempts: List<Attempt> = [],
  printing: Printing = Printing {},

  // The objects, and what's happened to them
  objects: Map<ObjectKey, Object> = Map(),
  changes: Int = 0,          // goes up whenever an object may hold more than it did
  time: Int = 0,             // goes up whenever a change in place is traced
  events: List<Event> = [],  // each time that an object has been traced being made or changed

  // What else is known of some kinds of object, by their ids
  scopes: Map<Int, Scope> = Map(),
  closures: Map<Int, Closure> = Map(),
  layouts: Map<Int, Layout> = Map(),   // of classes
  factories: Map<Int, Value> = Map(),  // of a `defaultdict` or a field, if they may vary
  inputs: Map<Int, Input> = Map(),

  // What's been done with the inputs
  input_uses: Set<(Int, Use, Int)> = Set(),  // an input, how it's used, and the step that does so
  // by an input and a step that counts its items, what decides that if it's a record
  input_counts: Map<(Int, Int), Influences> = Map(),
  written_inputs: Set<Int> = Set(),  // those that have been given a field by name

  // Loops
  loop_starts: Map<(Int, Site), LoopStart> = Map(),
  turns: Map<Int, Turns> = Map(),

  // Spreadsheets
  has_sheets: Bool = false,  // whether any input is part of one
  cells: Cells = Cells {},

  // The other subjects each have a record, which is declared beside the code for them.
  calls: Calls = Calls {},
  databases: Databases = Databases {},
  files: Files = Files {},
  generators: Generators = Generators {},
  iterators: Iterators = Iterators {},
  listed: ListedFiles = ListedFiles {},
  picks: Picks = Picks {},
  searches: Searches = Searches {},
  tables: Tables = Tables {},
}

// `launched` are the positions of the scripts whose `main` is called for them.
fn run_scripts(policy: Policy, scripts: [Script], launched: [Int]) -> Tracer {
  var tracer = Tracer {
    policy,
    graph: Graph(policy),
    scripts: scripts.map(script => Frozen.of(script)),
    runs: List.filled(scripts.size, Runs {}),
  }

  for position in 0..scripts.size { tracer.take_turn(position, launched.has(position)) }

  tracer
}

// It has no clock or other port, so it can only give up for what's in the policy and the scripts.
pub fn trace(policy: Policy, scripts: [Script]) -> Trace uses nothing {
  trace_within(effort.limit, policy, scripts)
}

fn trace_within(limit: Int, policy: Policy, scripts: [Script]) -> Trace {
  with Effort = Budget { left: limit } { trace_all(policy, scripts) }
}

fn trace_all(policy: Policy, scripts: [Script]) -> Trace {
  // It takes a first pass to learn which `main` functions nothing calls.
  var tracer = run_scripts(policy, scripts, [])
  launched = tracer.scripts_to_launch()
  if not launched.is_empty() { tracer = run_scripts(policy, scripts, launched) }

  // A function that nothing calls may be called after any of the scripts.
  for draw in Set.of(tracer.generators.draws) { tracer.move_on(draw, :fixed) }
  tracer.run_uncalled(launched.flat_map(position => tracer.mains(position)))
  if tracer.refusal is some(refusal) { fail refusal }

  tracer.link_input_uses()
  made = tracer.decided.keys().filter(decision => tracer.link_decision(decision))
  tracer.link_copy_searches()
  tracer.link_walks()
  tracer.link_column_walks()

  // Each pair's chain is then searched for.
  for site in tracer.decided.map((_, decided) => decided.site) {
    Effort.note(:search, policy.forbidden.size * tracer.graph.size())
    tracer.check_effort(site)
  }

  decisions_made = made.map(decision => policy.decisions[decision])
  Trace { graph: take tracer.graph, decisions_made }
}

// Gives up if there's been too much work. That includes all that's kept, so as to limit the memory.
fn Tracer.check_effort(edit self, site: Site) {
  kept = @graph.size() + @events.size + @input_uses.size
  Effort.note(:kept, kept - replace(edit @kept, kept))
  if Effort.is_used_up() { fail TooComplex { site } }
}

// Returns the node for a step that these causes influence.
fn Tracer.step(edit self, site: Site, action: Action, causes: Influences) -> Int {
  Effort.note(:step, 1)
  Effort.note(:link, causes.size)
  @check_effort(site)
  node = @graph.step_node(@frame.scope, Step { site, action })
  @graph.link_all(causes, node)
  @cells.pass_on(causes, node)
  @pass_on_walks(causes, node)
  node
}

// Returns a step that reads each forbidden field that passes the test.
fn Tracer.field_reads(edit self, site: Site, is_read: fn(Str) -> Bool) -> Influences {
  var reads = Influences()
  for field in 0..@policy.forbidden.size {
    if is_read(@policy.forbidden[field]) {
      action = Action.reads(@policy.forbidden[field])
      reads.add(@step(site, action, Set.of([@graph.field_node(field)])))
    }
  }

  reads
}

// Returns one step that may read each field that passes the test.
fn Tracer.read_fields(
  edit self,
  site: Site,
  action: Action,
  is_read: fn(Str) -> Bool,
) -> Influences {
  step = @step(site, action, Set())
  for position, field in @policy.forbidden {
    if is_read(field) { @graph.link(@graph.field_node(position), step) }
  }

  Set.of([step])
}

// Column headings are often capitalized, so a key's case is ignored.
fn Tracer.key_read(edit self, site: Site, key: Str) -> Influences {
  @field_reads(site, field => field.equals_no_case_ascii(key))
}
