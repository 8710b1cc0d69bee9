// Walks through the scripts in the order that Python would run them, with a `Value` in place of
// each real value, and records in a graph which steps influence which.
part access
part applicants
part arguments
part calls
part choices
part classes
part control
part databases
part decisions
part draws
part equality
part errors
part expressions
part files
part frame_calls
part frame_keys
part frame_scores
part functions
part groups
part input_searches
part inputs
part iterators
part joined_lists
part keywords
part labels
part library
part library_files
part listed
part listed_tables
part listed_writes
part mappings
part modules
part naming
part objects
part operators
part order
part pairing
part picked_tables
part presence
part queries
part read_scores
part row_copies
part rows
part scopes
part score_lists
part sequences
part sheets
part statements
part summaries
part table_kinds
part tables
part walks
part workbooks

import graph
import ./columns { Bounds, Library, Naming, Part, Shift, View }
import ./effort { Budget, Effort }
import ./file_names { Names }
import ./frames
import ./grids { Level, Pick, Reading }
import ./influence { Action, Graph, Influences, Step }
import ./models { FileUse, Model }
import ./policy { Name, Policy }
import ./sql
import ./sql_settings { Schemas }
import ./sql_tokens { Token }
import ./syntax {
  Argument, Branch, Class, Entry, Expression, Field, ForLoop, Function, Handler, Module, Operator,
  Parameter, Site, Statement,
}
import ./values { Index, Shape, Value }

// `path` is as the user wrote it, and `real_path` is the same wherever the checker is run from.
pub data Script { path: Text, module: Module, real_path: Text? = none }

// What an exception calls it.
pub fn Script.name(self) -> Text { file_names.last_part(@path) }

pub data Trace { graph: Graph, decisions_made: List<Name> }

// A script does something that could hide an influence, such as calling `eval`.
pub data Unfollowable { site: Site, what: Text }

// The tracing was given up at this site.
pub data TooComplex { site: Site }

// The scope of whoever runs the scripts.
const outside = -1

type Variables = Map<Text, Frozen<Value>>

// One run of a function, or of a script's top level.
type Frame {
  scope: Int,
  variables: Variables = Map(),
  is_reachable: Bool = true,
  conditions: Influences = Set(),
  exits: Map<ExitKind, Exit> = Map(),  // those that may have been taken before this point
  seedings: List<Seeding> = [],
}

type Tracer {
  policy: Policy,
  graph: Graph,
  scripts: List<Frozen<Script>>,
  runs: List<Runs>,  // by the script's position
  turn: Int = 0,     // the position of the script that's being run as a program
  frame: Frame = Frame { scope: outside },
  callers: List<Frame> = [],
  decided: Map<Int, Decided> = Map(),  // by the decision's position in the policy
  deciding: List<Int> = [],  // the decisions whose functions the present step is in
  choices: Map<(Int, Site, Way, Int), Choice> = Map(),  // by scope and site, way and decision
  list_reads: Map<(Int, Site, Lists), ListRead> = Map(),  // by scope and site
  handovers: Map<(Int, Site), Handover> = Map(),  // the same
  placed: Map<Place, Placing> = Map(),  // the latest in each
  holdings: Set<(Int, Int, Slot)> = Set(),  // whose a scored part is, and its object and slot
  loop_starts: Map<(Int, Site), LoopStart> = Map(),
  objects: Map<ObjectKey, Object> = Map(),
  changes: Int = 0,  // goes up whenever an object may hold more than it did
  time: Int = 0,  // goes up whenever a change in place is traced
  events: List<Event> = [],  // each time that an object has been traced being made or changed
  inputs: Map<Int, Input> = Map(),  // by the id of the input's object
  input_uses: Set<(Int, Use, Int)> = Set(),  // an input, how it's used, and the step that does so
  // by an input and a step that counts its items, what decides that if it's a record
  input_counts: Map<(Int, Int), Influences> = Map(),
  written_inputs: Set<Int> = Set(),     // those that have been given a field by name
  has_sheets: Bool = false,             // whether any input is part of a spreadsheet
  has_tables: Bool = false,             // or of a table that a library has loaded
  has_frames: Bool = false,             // or comes from a data frame
  row_keys: Map<Site, RowKey> = Map(),  // by where a variable is set to one
  merges: Map<Int, Merge> = Map(),      // by the frame that each gives
  cells: Cells = Cells {},
  viewed: Map<Part, Set<Int>> = Map(),  // the inputs that may be each part of a listed file
  walks: Map<Int, Walk> = Map(),        // by their steps
  // by a step, the walks in line that have been seen to influence it
  walks_behind: Map<Int, Set<Int>> = Map(),
  rearranged: Set<Int?> = Set(),  // the listed files whose columns the scripts may have moved
  deep_copies: Influences = Set(),  // the steps that make them
  copy_searches: Map<Int, CopySearch> = Map(),  // by the step that makes each
  open_loops: List<Int> = [],  // the `for` loops that the present step is in, in any frame
  turns: Map<Int, Turns> = Map(),
  scopes: Map<Int, Scope> = Map(),       // by the id of the scope's object
  summaries: Map<Int, Summary> = Map(),  // by the same id
  closures: Map<Int, Closure> = Map(),
  definitions: Map<Site, Frozen<Definition>> = Map(),
  scope_counts: Map<Site, Int> = Map(),  // by where the function is defined
  is_shared: Bool = false,  // whether the present step is inside a call with a shared scope
  kept: Int = 0,  // how many records of its work have been counted as effort
  refusal: Unfollowable? = none,
  producers: Map<Int, Producer> = Map(),  // by the id of the iterator
  lazy_code: Set<Int> = Set(),  // the iterators that may run the scripts' code for each item
  fetch: Fetch? = none,  // the one that the present step is in
  is_retracing: Bool = false,  // whether an iterator's work is being traced again
  attempts: List<Attempt> = [],
  is_printing: Bool = false,  // whether the arguments of a `print` are being evaluated
  is_showing: Bool = false,  // the same, outside any function that they call
  layouts: Map<Int, Layout> = Map(),  // by the id of the class
  has_ids: Bool = false,  // whether a record that the scripts make has been given an `id`
  cached_arguments: Map<Int, Value> = Map(),  // by the id of the function
  files: Map<(Text?, Trial?), Int> = Map(),  // by name, the objects that hold what's been written
  headings: Map<Int, Value> = Map(),  // by the id of an open file, those of its `DictWriter`s
  schemas: Schemas = Map(),
  stored_columns: Map<Column, Influences> = Map(),  // of the databases, the steps that set each
  copied_from: Map<Text?, Names> = Map(),  // by a file's name, those that have been copied to it
  made_files: Names = Set(),  // those that the scripts have opened to write afresh
  trial: Trial? = none,  // the one that the present step is in
  redirected: Value = Value {},  // the file of the `redirect_stdout` that the present step is in
  file_writes: Int = 0,  // how many have been traced
  file_reads: Int = 0,  // the same
  draws: List<Draw> = [],  // each time that one has been traced
  put_off: Map<Int, Set<Draw>> = Map(),  // by its id, the draws that an iterator or an import makes
  // by its id, the steps by which an iterator changes things
  late_effects: Map<Int, Influences> = Map(),
  factories: Map<Int, Value> = Map(),  // of a `defaultdict` or a field, if they may vary
  times_made: Map<Int, Int> = Map(),   // how often the making of each generator has been traced
  open_calls: Set<(Site, Shape)> = Set(),
  partials: Map<Int, Arguments> = Map(),  // the function, and then the arguments that it has so far
}

// `launched` are the positions of the scripts whose `main` is called for them.
fn run_scripts(policy: Policy, scripts: [Script], launched: [Int]) -> Tracer {
  var tracer = Tracer {
    policy,
    graph: Graph(policy),
    scripts: scripts.map(script => Frozen.of(script)),
    runs: List.filled(scripts.size, Runs {}),
  }

  for position in 0..scripts.size { tracer.take_turn(position, launched.has(position)) }

  tracer
}

// It has no clock or other port, so it can only give up for what's in the policy and the scripts.
pub fn trace(policy: Policy, scripts: [Script]) -> Trace uses nothing {
  trace_within(effort.limit, policy, scripts)
}

fn trace_within(limit: Int, policy: Policy, scripts: [Script]) -> Trace {
  with Effort = Budget { left: limit } { trace_all(policy, scripts) }
}

fn trace_all(policy: Policy, scripts: [Script]) -> Trace {
  // It takes a first pass to learn which `main` functions nothing calls.
  var tracer = run_scripts(policy, scripts, [])
  launched = tracer.scripts_to_launch()
  if not launched.is_empty() { tracer = run_scripts(policy, scripts, launched) }

  // A function that nothing calls may be called after any of the scripts.
  for draw in Set.of(tracer.draws) { tracer.move_on(draw, :fixed) }
  tracer.run_uncalled(launched.flat_map(position => tracer.mains(position)))
  if tracer.refusal is some(refusal) { fail refusal }

  tracer.link_input_uses()
  made = tracer.decided.keys().filter(decision => tracer.link_decision(decision))
  tracer.link_copy_searches()
  tracer.link_walks()
  tracer.link_column_walks()

  // Each pair's chain is then searched for.
  for site in tracer.decided.map((_, decided) => decided.site) {
    Effort.note(:search, policy.forbidden.size * tracer.graph.size())
    tracer.check_effort(site)
  }

  decisions_made = made.map(decision => policy.decisions[decision])
  Trace { graph: take tracer.graph, decisions_made }
}

// Gives up if there's been too much work. That includes all that's kept, so as to limit the memory.
fn Tracer.check_effort(edit self, site: Site) {
  kept = @graph.size() + @events.size + @input_uses.size
  Effort.note(:kept, kept - replace(edit @kept, kept))
  if Effort.is_used_up() { fail TooComplex { site } }
}

// Returns the node for a step that these causes influence.
fn Tracer.step(edit self, site: Site, action: Action, causes: Influences) -> Int {
  Effort.note(:step, 1)
  Effort.note(:link, causes.size)
  @check_effort(site)
  node = @graph.step_node(@frame.scope, Step { site, action })
  @graph.link_all(causes, node)
  @cells.pass_on(causes, node)
  @pass_on_walks(causes, node)
  node
}

// Returns a step that reads each forbidden field that passes the test.
fn Tracer.field_reads(edit self, site: Site, is_read: fn(Str) -> Bool) -> Influences {
  var reads = Influences()
  for field in 0..@policy.forbidden.size {
    if is_read(@policy.forbidden[field]) {
      action = Action.reads(@policy.forbidden[field])
      reads.add(@step(site, action, Set.of([@graph.field_node(field)])))
    }
  }

  reads
}

// Returns one step that may read each field that passes the test.
fn Tracer.read_fields(
  edit self,
  site: Site,
  action: Action,
  is_read: fn(Str) -> Bool,
) -> Influences {
  step = @step(site, action, Set())
  for position, field in @policy.forbidden {
    if is_read(field) { @graph.link(@graph.field_node(position), step) }
  }

  Set.of([step])
}

// Column headings are often capitalized, so a key's case is ignored.
fn Tracer.key_read(edit self, site: Site, key: Str) -> Influences {
  @field_reads(site, field => field.equals_no_case_ascii(key))
}
