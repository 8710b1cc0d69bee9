// The scripts' own functions. Each call is traced afresh, so a helper that tidies up a surname in
// one place and a grade in another doesn't mix the two.
part of tracer

type Calls {
  definitions: Map<Site, Frozen<Definition>> = Map(),
  scope_counts: Map<Site, Int> = Map(),  // by where the function is defined
  summaries: Map<Int, Summary> = Map(),  // by the id of a shared scope
  is_shared: Bool = false,  // whether the present step is inside a call with such a scope
  open: Set<(Site, Shape)> = Set(),  // the calls that the present step is in, with their callees
  partials: Map<Int, Arguments> = Map(),  // the function, and then the arguments that it has so far
  cached_arguments: Map<Int, Value> = Map(),  // by the id of the function
}

type Definition { site: Site, function: Function }

// A function's object. Its named slots hold its parameters' defaults.
type Closure { definition: Frozen<Definition>, parent: Int, role: Role = :method }

type FunctionCall {
  site: Site,
  definition: Frozen<Definition>,
  node: Int,  // the step that makes the call, which stands for all that decides whether it's made
  bound: List<Value>,  // a value for each parameter
}

fn Tracer.define(edit self, site: Site, function: Function) -> Value {
  definition =
    @calls.definitions.get_or_insert_by(site, () => Frozen.of(Definition { site, function }))
  value = @make(site, :function)
  for id in value.objects() { @closures[id] = Closure { definition, parent: @frame.scope } }
  @scopes[@frame.scope].is_captured = true

  for parameter in function.parameters {
    if parameter.default is some(default) {
      @store(value, :named(parameter.name), @evaluate(default))
    }
  }

  value
}

fn Tracer.running_scope(self, definition: Site) -> Int? {
  if @scopes.get(@frame.scope)?.function?.site == definition { return @frame.scope }

  @callers.first_where(frame => @scopes.get(frame.scope)?.function?.site == definition)?.scope
}

// The scope for a call that isn't recursive, and whether it's shared with calls from other places.
fn Tracer.scope_for(edit self, call: FunctionCall) -> (Int, Bool) {
  defined_at = call.definition.site
  key = ObjectKey.call(@frame.scope, call.site, defined_at)
  if not @objects.has(key) { @calls.scope_counts.increment(defined_at) }

  is_shared = not @objects.has(key) and @calls.scope_counts[defined_at] > max_scopes_per_function
  scope = Scope { script: defined_at.script, function: copy call.definition }
  (@add_scope(if is_shared { :shared_call(defined_at) } else { key }, scope), is_shared)
}

// `chosen_by` is what decided that this is the function to call.
fn Tracer.call_function(
  edit self,
  site: Site,
  id: Int,
  chosen_by: Influences,
  arguments: Arguments,
) -> Value {
  definition = copy @closures[id].definition
  function = definition.function
  bound = @bind(site, function.parameters, values.of(:object(id)), arguments)
  var causes = copy chosen_by
  if function.is_cached() and @closures[id].role is not :property {
    causes.add_all(@as_cache_key(site, id, arguments.any_value()))
  }

  node = @effect(site, :calls(function.name), causes)
  call = FunctionCall { site, definition: copy definition, node, bound }

  (began, event_count) = (@time, @events.size)
  decision = @decision_named(function.name)
  if decision is some(own) { @deciding.push(own) }
  running = @running_scope(definition.site)
  (scope, is_shared) = if running is some(own) { (own, true) } else { @scope_for(call) }
  if @scopes[scope].parents.add(@closures[id].parent) and is_shared { @changes += 1 }

  printing = if function.is_comprehension() { @printing } else { @printing.in_function() }
  result = @with_printing(printing, tracer => {
    if running is not none {
      tracer.recurse(scope, call)
    } else if is_shared {
      tracer.call_shared(scope, call)
    } else {
      tracer.call_alone(scope, call)
    }
  })

  if decision is some(own) {
    _ = @deciding.pop()

    // If a decision's function returns nothing, then its arguments are part of its work.
    var decided = if result.shapes.is_empty() { arguments.any_value() } else { Value {} }
    decided.absorb(result)
    decided.influences.add(node)
    @decide(site, function.name, decided, began)
    if result.shapes.is_empty() { @note_work(own, began, event_count) }
    @note_handling(own, values.any_of(call.bound), began, event_count)
  }

  result
}

fn Tracer.receive(edit self, scope: Int, parameter: Parameter, value: Value) -> Value {
  node = @graph.step_node(scope, Step { site: parameter.site, action: :receives(parameter.name) })
  @graph.link_all(value.influences, node)
  @cells.pass_on(value.influences, node)
  @pass_on_walks(value.influences, node)
  @decide(parameter.site, parameter.name, value.after(node))
  value.after(node)
}

fn Tracer.call_alone(edit self, scope: Int, call: FunctionCall) -> Value {
  var variables = Variables()
  for position, parameter in call.definition.function.parameters {
    variables[parameter.name] = Frozen.of(@receive(scope, parameter, call.bound[position]))
  }

  @run_body(scope, call, variables)
}

fn Tracer.run_body(edit self, scope: Int, call: FunctionCall, variables: Variables) -> Value {
  function = call.definition.function
  yielded = if function.is_generator {
    @make_in(scope, call.definition.site, :iterator)
  } else {
    Value {}
  }

  @scopes[scope].yielded = copy yielded
  @scopes[scope].loop_depth = @open_loops.size

  loop {
    (changes, draw_count) = (@changes, @generators.draws.size)
    conditions = Set.of([@calls.summaries.get(scope)?.entry else call.node])
    outcome = @enter(Frame { scope, variables, conditions }, function.body)
    var result = copy yielded
    if not function.is_generator and outcome.exits.get(:returned) is some(exit) {
      result.absorb(exit.value)
      if outcome.variables is not none { result.may_be_none = true }
    }

    if edit @calls.summaries.get(scope) is some(summary) {
      @graph.link(call.node, summary.entry)
      if summary.learn(result, outcome.exits, @generators.draws[draw_count..]) { @changes += 1 }
      if @changes != changes { continue }
    }

    @rethrow(call.site, outcome.exits)
    return result
  }
}

fn Tracer.run_return(edit self, site: Site, source: Expression) {
  value = @evaluate(source)
  returned = value.after(@effect(site, :returns, value.influences))
  definition = @scopes[@frame.scope].function else panic("Python only returns from a function")
  if not definition.function.is_generator { @decide(site, definition.function.name, returned) }
  @leave(site, :returned, returned)
}
