// Conditions, loops and early exits, which decide whether a step happens at all.
part of tracer

type ExitKind =
  | finished  // how a loop ends when nothing breaks out of it
  | broke
  | continued
  | returned
  | raised(class: Text)
  | failed  // an operation raised something

// `guards` are the steps that take the exit. They influence all the code that it may skip.
type Exit { guards: Influences = Set(), variables: Variables = Map(), value: Value = Value {} }

// The ways that a piece of code may end. `variables` is none if it never runs to its last line.
type Outcome { variables: Variables? = none, exits: Map<ExitKind, Exit> = Map() }

// What's known at the top of a loop. It's kept from one visit to the next, or else each level of
// nested loops would double the work.
type LoopStart { variables: Variables = Map(), guards: Influences = Set() }

fn merge_variable(edit into: Variables, name: Str, value: Frozen<Value>) -> ignorable Bool {
  Effort.note(:variable, 1)
  edit held = into.get_or_insert(name, value)
  if held.covers(value.value) { return false }

  held.edit_value(widened => _ = widened.absorb(value.value))
  true
}

fn merge(edit into: Variables, variables: Variables) -> ignorable Bool {
  size = into.size
  var has_changed = false
  for name, value in variables {
    if merge_variable(edit into, name, value) { has_changed = true }
  }

  has_changed or into.size > size
}

fn Outcome.add_path(edit self, take variables: Variables) {
  if edit @variables is some(held) { merge(edit held, variables) } else { @variables = variables }
}

fn Exit.absorb(edit self, other: Exit) {
  @guards.add_all(other.guards)
  merge(edit @variables, other.variables)
  @value.absorb(other.value)
}

fn Outcome.absorb(edit self, take other: Outcome) {
  for kind, exit in other.exits { @exits.get_or_insert(kind, Exit {}).absorb(exit) }
  if take other.variables is some(variables) { @add_path(variables) }
}

// All that decides whether the present step happens.
fn Tracer.control(self) -> Influences {
  var causes = copy @frame.conditions
  for _, exit in @frame.exits { causes.add_all(exit.guards) }

  causes
}

// Returns the node for a step that has an effect, and so depends on whether it's reached.
fn Tracer.effect(edit self, site: Site, action: Action, causes: Influences) -> Int {
  @step(site, action, @control().union(causes))
}

fn Tracer.test(edit self, site: Site, value: Value) -> Int { @step(site, :tests, @truth(value)) }

// Traces code that may or may not run, and leaves the variables as they were.
fn Tracer.explore(
  edit self,
  conditions: Influences,
  code: fn(edit Tracer) fails TooComplex,
) -> Outcome {
  Effort.note(:variable, @frame.variables.size)
  inner = Frame { ..@frame, conditions: @control().union(conditions), exits: Map() }
  outer = replace(edit @frame, inner)
  code(edit self)
  ended = replace(edit @frame, outer)
  Outcome {
    variables: if ended.is_reachable { take ended.variables } else { none },
    exits: take ended.exits,
  }
}

// Carries on from the end of code that was explored.
fn Tracer.resume(edit self, take outcome: Outcome) {
  for kind, exit in outcome.exits { @frame.exits.get_or_insert(kind, Exit {}).absorb(exit) }
  @frame.is_reachable = outcome.variables is not none
  if take outcome.variables is some(variables) { @frame.variables = variables }
}

fn Tracer.may_exit(edit self, kind: ExitKind, guard: Int) {
  edit exit = @frame.exits.get_or_insert(kind, Exit {})
  exit.guards.add(guard)
  merge(edit exit.variables, @frame.variables)
}

// `causes` decide where it leads, beyond whether it's reached.
fn Tracer.leave(
  edit self,
  site: Site,
  kind: ExitKind,
  value: Value = Value {},
  causes: Influences = Set(),
) {
  @may_exit(kind, @effect(site, :exits, causes))
  @frame.exits[kind].value.absorb(value)
  @frame.is_reachable = false
}

fn Tracer.run_if(edit self, branches: [Branch], otherwise: [Statement]) {
  var outcome = Outcome {}, conditions = Influences()
  for branch in branches {
    var condition = Value {}
    @resume(@explore(conditions, tracer => condition = tracer.evaluate(branch.test)))
    conditions.add(@test(branch.test.site, condition))
    outcome.absorb(@explore(conditions, tracer => tracer.run(branch.body)))
  }

  outcome.absorb(@explore(conditions, tracer => tracer.run(otherwise)))
  @resume(outcome)
}

// `a if test else b`
fn Tracer.choose(edit self, test: Expression, choices: [Expression]) -> Value {
  conditions = Set.of([@test(test.site, @evaluate(test))])
  var chosen = Value { influences: conditions }, outcome = Outcome {}
  for choice in choices {
    outcome.absorb(@explore(conditions, tracer => _ = chosen.absorb(tracer.evaluate(choice))))
  }

  @resume(outcome)
  chosen
}

// `a and b`, or `a or b`. Any operand may be the result, and each decides whether the next is run.
fn Tracer.short_circuit(edit self, operands: [Expression]) -> Value {
  var result = Value {}, conditions = Influences()
  for at, operand in operands {
    var value = Value {}
    var outcome = @explore(conditions, tracer => value = tracer.evaluate(operand))
    if at > 0 { outcome.add_path(@frame.variables) }
    @resume(outcome)
    if at < operands.size - 1 {
      conditions.add(@test(operand.site, value))
      value.may_be_none = false  // as in `key or default`
    }

    result.absorb(value)
  }

  result.influenced_by(conditions)
}

// Passes what a turn has changed on to the next, which makes the loop's order matter to it. Returns
// whether anything was learned.
fn LoopStart.carry(edit self, ended: Outcome, order: Influences) -> Bool {
  var changed = Variables()
  for name, value in ended.variables else Map() {
    if @variables.get(name) is some(held) and held.covers(value.value) { continue }
    changed[name] = Frozen.of(Value { ..value.value.influenced_by(order), item_of: none })
  }

  guard_count = @guards.size
  for kind, exit in ended.exits {
    @guards.add_all(exit.guards)
    if kind is not :finished { @guards.add_all(order) }
  }

  merge(edit @variables, changed) or @guards.size > guard_count
}

// Traces a loop's turn again and again until nothing more is learned, and returns how it may end.
fn Tracer.repeat(
  edit self,
  site: Site,
  order: Influences,
  turn: fn(edit Tracer) fails TooComplex,
) -> Outcome {
  key = (@frame.scope, site)
  merge(edit @loop_starts.get_or_insert(key, LoopStart {}).variables, @frame.variables)
  loop {
    changes = @changes
    @frame.variables = @loop_starts[key].variables
    var outcome = @explore(@loop_starts[key].guards, turn)
    if outcome.exits.swap_remove(:continued) is some(exit) { outcome.add_path(exit.variables) }

    has_changed = @loop_starts[key].carry(outcome, order)
    if not has_changed and @changes == changes { return Outcome { exits: take outcome.exits } }
  }
}

// Runs a loop's `else`, which a `break` skips, and carries on after the loop.
fn Tracer.end_loop(edit self, take outcome: Outcome, otherwise: [Statement]) {
  finished = outcome.exits.swap_remove(:finished) else panic("a turn begins with the loop's test")
  broke = outcome.exits.swap_remove(:broke)
  outcome.add_path(finished.variables)
  @resume(outcome)

  var ending = @explore(broke?.guards else Set(), tracer => tracer.run(otherwise))
  if broke is some(exit) { ending.add_path(exit.variables) }
  @resume(ending)
}

fn Tracer.run_while(edit self, site: Site, branch: Branch, otherwise: [Statement]) {
  outcome = @repeat(site, Set(), tracer => {
    tracer.may_exit(:finished, tracer.test(branch.test.site, tracer.evaluate(branch.test)))
    tracer.run(branch.body)
  })

  @end_loop(outcome, otherwise)
}
