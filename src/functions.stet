// The scripts' own functions. Each call is traced afresh, so a helper that tidies up a surname in
// one place and a grade in another doesn't mix the two.
part of tracer

type Definition { site: Site, function: Function }

// A function's object. Its named slots hold its parameters' defaults.
type Closure { definition: Frozen<Definition>, parent: Int, role: Role = :method }

// A recursive call shares the scope of the call that it's inside, and gets what that has been seen
// to return. That call is then traced again until nothing more is learned.
type Call {
  loop_depth: Int,  // how many loops were open when it began
  is_recursive: Bool = false,
  conditions: Influences = Set(),  // of the recursive calls
  result: Value = Value {},
  errors: Map<ExitKind, Exit> = Map(),
  yielded: Value = Value {},  // a generator's iterator
}

// Returns whether that's more than the recursive calls were given.
fn Call.learn(edit self, result: Value, exits: Map<ExitKind, Exit>) -> Bool {
  var has_changed = @result.absorb(result)
  for kind, exit in exits {
    if not kind.is_error() { continue }
    edit known = @errors.get_or_insert(kind, Exit {})
    if not (known.guards.has_all(exit.guards) and known.value.covers(exit.value)) {
      has_changed = true
    }

    known.absorb(exit)
  }

  has_changed
}

fn Tracer.define(edit self, site: Site, function: Function) -> Value {
  definition = @definitions.get_or_insert_by(site, () => Frozen.of(Definition { site, function }))
  value = @make(site, :function)
  for id in value.objects() { @closures[id] = Closure { definition, parent: @frame.scope } }
  @scopes[@frame.scope].is_captured = true

  for parameter in function.parameters {
    if parameter.default is some(default) {
      @store(value, :named(parameter.name), @evaluate(default))
    }
  }

  value
}

fn Tracer.running_scope(self, definition: Site) -> Int? {
  if @scopes.get(@frame.scope)?.function?.site == definition { return @frame.scope }

  @callers.first_where(frame => @scopes.get(frame.scope)?.function?.site == definition)?.scope
}

// `chosen_by` is what decided that this is the function to call.
fn Tracer.call_function(
  edit self,
  site: Site,
  id: Int,
  chosen_by: Influences,
  arguments: Arguments,
) -> Value {
  definition = copy @closures[id].definition
  parent = @closures[id].parent
  function = definition.function
  bound = @bind(site, function.parameters, values.of(:object(id)), arguments)
  @called.add(definition.site)

  result = if @running_scope(definition.site) is some(scope) {
    if @scopes[scope].parents.add(parent) { @changes += 1 }
    @recurse(site, scope, function.parameters, bound, chosen_by)
  } else {
    key = ObjectKey.call(@frame.scope, site, definition.site)
    scope = @add_scope(key, Scope { script: definition.site.script, function: copy definition })
    @scopes[scope].parents.add(parent)
    @run_call(site, scope, function, bound, chosen_by)
  }

  if @policy.decisions.any(decision => decision == function.name) {
    // If a decision's function returns nothing, then its work is what it does to its arguments.
    var decided = if result.shapes.is_empty() { arguments.any_value() } else { Value {} }
    decided.absorb(result)
    decided.influences.add(@effect(site, :calls(function.name), chosen_by))
    @decide(site, function.name, decided)
  }

  result
}

fn Tracer.receive(edit self, scope: Int, parameter: Parameter, value: Value) -> Value {
  node = @graph.step_node(scope, Step { site: parameter.site, action: :receives(parameter.name) })
  @graph.link_all(value.influences, node)
  @decide(parameter.site, parameter.name, value.after(node))
  value.after(node)
}

fn Tracer.run_call(
  edit self,
  site: Site,
  scope: Int,
  function: Function,
  bound: [Value],
  chosen_by: Influences,
) -> Value {
  var variables = Variables()
  for position, parameter in function.parameters {
    variables[parameter.name] = Frozen.of(@receive(scope, parameter, bound[position]))
  }

  yielded = if function.is_generator { @make_in(scope, site, :iterator) } else { Value {} }
  @calls.get_or_insert(scope, Call { loop_depth: 0, yielded }).loop_depth = @open_loops.size

  loop {
    changes = @changes
    conditions = chosen_by.union(@calls[scope].conditions)
    var result = copy @calls[scope].yielded
    outcome = @enter(Frame { scope, variables, conditions }, function.body)
    if not function.is_generator and outcome.exits.get(:returned) is some(exit) {
      result.absorb(exit.value)
    }

    if @calls[scope].is_recursive {
      result.item_of = none
      if @calls[scope].learn(result, outcome.exits) or @changes != changes { continue }
    }

    @rethrow(outcome.exits)
    return result
  }
}

fn Tracer.recurse(
  edit self,
  site: Site,
  scope: Int,
  parameters: [Parameter],
  bound: [Value],
  chosen_by: Influences,
) -> Value {
  for position, parameter in parameters {
    received = @receive(scope, parameter, bound[position])
    @store(values.of(:object(scope)), :named(parameter.name), received)
  }

  // The body isn't traced inside the loops around this call, so all of it depends on their order.
  orders = Set.of(@open_loops[@calls[scope].loop_depth..])
  node = @effect(site, :recurses, chosen_by.union(orders))
  edit call = @calls[scope]
  call.is_recursive = true
  if call.conditions.add(node) { @changes += 1 }
  @rethrow(copy @calls[scope].errors)
  @calls[scope].result
}

fn Tracer.run_return(edit self, site: Site, source: Expression) {
  value = @evaluate(source)
  @leave(site, :returned, value.after(@effect(site, :returns, value.influences)))
}
