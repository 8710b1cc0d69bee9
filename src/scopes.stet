// Variables, and the scopes that own them.
//
// Each call of a function from a different place has a scope of its own. While it runs, its frame
// holds its variables, and an assignment replaces the old value. Each scope is also an object,
// whose slots take the assignments that other frames make by `global` or `nonlocal`.
part of tracer

type Scope {
  script: Int,
  function: Frozen<Definition>? = none,  // none for a script's top level
  parents: Set<Int> = Set(),             // the scopes that the function was defined in
  is_captured: Bool = false,
  left: Variables = Map(),    // its variables when it ended, which its closures can still read
  loop_depth: Int = 0,        // how many loops were open when it began
  yielded: Value = Value {},  // a generator's iterator
}

fn Tracer.add_scope(edit self, key: ObjectKey, take scope: Scope) -> Int {
  id = @objects.position_or_insert(key, Object { kind: :scope })
  _ = @scopes.get_or_insert(id, scope)
  @note_made(id)
  id
}

// Runs a body in a frame of its own, whose variables aren't passed back.
fn Tracer.enter(edit self, take frame: Frame, body: [Statement]) -> Outcome {
  @callers.push(replace(edit @frame, frame))
  @run(body)
  ended = replace(edit @frame, @callers.pop() else panic("the caller was pushed above"))

  edit scope = @scopes[ended.scope]
  if scope.is_captured {
    merge(edit scope.left, ended.variables)
    for _, exit in ended.exits { merge(edit scope.left, exit.variables) }
  }

  Outcome { variables: if ended.is_reachable { Map() } else { none }, exits: take ended.exits }
}

// Makes the variables of a module or a class its attributes, once its body has run.
fn Tracer.publish(edit self, scope: Int) -> Value {
  value = values.of(:object(scope))
  for name, held in copy @scopes[scope].left { @store(value, :named(name), held.value) }

  value
}

// The scopes whose variable a name refers to.
fn Tracer.owners(self, id: Int, name: Str) -> List<Int> {
  Effort.note(:scan, 1)
  scope = @scopes[id]
  definition = scope.function else return [id]

  // A class's variables can't be seen from its methods.
  is_visible = @object(id).kind is not :class or id == @frame.scope
  if is_visible and definition.function.locals.has(name) { return [id] }
  if definition.function.globals.has(name) { return @top_levels(id) }

  scope.parents.keys().flat_map(parent => @owners(parent, name))
}

fn Tracer.top_levels(self, id: Int) -> List<Int> {
  if @scopes[id].function is none { return [id] }

  @scopes[id].parents.keys().flat_map(parent => @top_levels(parent))
}

fn Tracer.variables_of(self, scope: Int) -> read Variables {
  if @frame.scope == scope { return @frame.variables }
  if @callers.last_where(frame => frame.scope == scope) is some(frame) { return frame.variables }

  @scopes[scope].left
}

fn Tracer.variable_in(self, scope: Int, name: Str) -> Value? {
  held = @variables_of(scope).get(name)
  if held is none and not @object(scope).slots.has(:named(name)) { return none }

  var value = @load(values.of(:object(scope)), :named(name))
  if held is some(own) { value.absorb(own.value) }
  if @calls.is_shared and @scopes[scope].left.get(name) is some(earlier) {
    value.absorb(earlier.value)
  }

  value
}

fn Tracer.read_variable(edit self, site: Site, name: Str) -> Value {
  var value = Value {}
  var owners = @owners(@frame.scope, name)
  if @object(@frame.scope).kind is :class and not @frame.variables.has(name) {
    owners = @scopes[@frame.scope].parents.keys().flat_map(parent => @owners(parent, name))
  }

  for owner in owners {
    if @variable_in(owner, name) is some(held) {
      value.absorb(held)
    } else if @scopes[owner].function is none {
      value.absorb(@given(name))
    }
  }

  @observe(site, name, value)
  @may_be_unset(site, value)
  value.influenced_by(@field_reads(site, field => field == name))
}

fn Tracer.assign_variable(edit self, site: Site, name: Str, value: Value) {
  for owner in @owners(@frame.scope, name) {
    if owner == @frame.scope {
      assigned = value.after(@effect(site, :assigns(name), value.influences))
      @decide(site, name, assigned)
      @note_assigned(name, assigned)
      @frame.variables[name] = Frozen.of(assigned)
    } else {
      @write_named(site, values.of(:object(owner)), name, value)
    }
  }
}
