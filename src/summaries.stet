// Calls that share a scope: recursive ones, and those of a function that has too many scopes
// already.
//
// A shared scope's parameters hold all that any of its calls has passed, and each call gets all
// that it has been seen to return. That can only add influence.
part of tracer

// Without this limit, each layer of functions that calls the next one twice would double the work.
const max_scopes_per_function = 200

// Some of what a function does depends on which errors its callers catch, and where they print.
// A decision's function only sees the changes that are traced inside it.
type Circumstances { changes: Int, recovers_from: Set<Text>, prints_to: Value, deciding: Set<Int> }

type Summary {
  entry: Int,  // the step that begins the body, which each of the calls influences
  result: Value = Value {},
  errors: Map<ExitKind, Exit> = Map(),
  draws: Set<Draw> = Set(),
  traced_in: Circumstances? = none,
}

// Returns whether that's more than the calls have been given.
fn Summary.learn(edit self, result: Value, exits: Map<ExitKind, Exit>, draws: [Draw]) -> Bool {
  var has_changed = @result.absorb(Value { ..result, item_of: none })
  for draw in draws {
    if @draws.add(draw) { has_changed = true }
  }

  for kind, exit in exits {
    if not kind.is_error() { continue }
    edit known = @errors.get_or_insert(kind, Exit {})
    if not known.guards.has_all(exit.guards) { has_changed = true }
    known.guards.add_all(exit.guards)
    if known.value.absorb(exit.value) { has_changed = true }
  }

  has_changed
}

// The body isn't traced inside the loops around this call, so all of it depends on their `orders`.
fn Tracer.join_scope(edit self, scope: Int, call: FunctionCall, orders: [Int]) {
  for position, parameter in call.definition.function.parameters {
    received = @receive(scope, parameter, call.bound[position])
    @store(values.of(:object(scope)), :named(parameter.name), received)
  }

  step = Step { site: call.definition.site, action: :runs(call.definition.function.name) }
  entry = @graph.step_node(scope, step)
  @graph.link(call.node, entry)
  for order in orders { @graph.link(order, entry) }
  if not @calls.summaries.has(scope) {
    @calls.summaries[scope] = Summary { entry }
    @changes += 1
  }
}

fn Tracer.summary_result(edit self, site: Site, scope: Int) -> Value {
  for draw in copy @calls.summaries[scope].draws { @run_draw(draw, :uneven) }
  @rethrow(site, copy @calls.summaries[scope].errors)
  @calls.summaries[scope].result
}

// The call that this one is inside will be traced again, until nothing more is learned.
fn Tracer.recurse(edit self, scope: Int, call: FunctionCall) -> Value {
  @join_scope(scope, call, copy @open_loops[@scopes[scope].loop_depth..])
  @summary_result(call.site, scope)
}

fn Tracer.circumstances(self) -> Circumstances {
  recovers_from = Set.of(@attempts.flat_map(attempt => attempt.recovers_from))
  Circumstances {
    changes: @changes,
    recovers_from,
    prints_to: @files.redirected,
    deciding: Set.of(@deciding),
  }
}

// The body is only traced again if something that it may read has changed.
fn Tracer.call_shared(edit self, scope: Int, call: FunctionCall) -> Value {
  @join_scope(scope, call, copy @open_loops)
  @remember_variables()
  if @calls.summaries[scope].traced_in != @circumstances() {
    was_shared = replace(edit @calls.is_shared, true)
    printing = @printing.in_try_or_shared_scope()
    _ = @with_printing(printing, tracer => tracer.run_body(scope, call, Map()))
    @calls.is_shared = was_shared
    @calls.summaries[scope].traced_in = @circumstances()
  }

  @summary_result(call.site, scope)
}

// A shared scope sees each value that an outer variable has had at any of its calls.
fn Tracer.remember_variables(edit self) {
  for at in 0..=@callers.size {
    frame = @callers.get(at) else @frame
    if edit @scopes.get(frame.scope) is some(scope) and scope.is_captured {
      if merge(edit scope.left, frame.variables) { @changes += 1 }
    }
  }
}
