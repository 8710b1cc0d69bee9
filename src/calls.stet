// Works out what's being called, and what an attribute is.
part of tracer

// Calls each thing that a value may be.
fn Tracer.call(edit self, site: Site, callee: Value, arguments: Arguments) -> Value {
  var result = callee.without_shapes()
  for shape in callee.shapes {
    result.absorb(match shape {
      :object(id) if @object(id).kind is :function => {
        value = @call_function(site, id, callee.influences, arguments)
        is_lazy = @closures[id].definition.function.is_generator
        if is_lazy { @deferred(value, :generator(id, copy arguments)) } else { value }
      }
      :object(id) if @object(id).kind is :getter => {
        @getattr(site, arguments.at(0) else Value {}, @load(callee.narrowed_to(id), :keys))
      }
      :method(id, name) => @call_method(site, callee.narrowed_to(id), name, arguments)
      else => @call_outside(site, callee, shape, arguments)
    })
  }

  result
}

fn Tracer.call_outside(
  edit self,
  site: Site,
  callee: Value,
  shape: Shape,
  arguments: Arguments,
) -> Value {
  outer = copy @frame.conditions
  @frame.conditions.add_all(callee.influences)
  result = if shape is :object(id) and @inputs.get(id)?.name is some(name) {
    @call_library(site, copy name, arguments)
  } else {
    receiver = Value { shapes: Set.of([shape]) }
    @apply(:unknown, LibraryCall {
      site,
      name: "a function",
      receiver,
      arguments,
      is_method: false,
    })
  }

  @frame.conditions = outer
  result
}

// Whether an object's attributes are looked up, instead of being data or a built-in type's methods.
fn Tracer.is_namespace(self, shape: Shape) -> Bool {
  :object(id) = shape else return false
  @object(id).kind is :scope or @library_name(id) is not none
}

fn Tracer.library_name(self, id: Int) -> Text? {
  input = try @inputs.get(id)
  if input.origin is :library { input.name } else { none }
}

// Splits a value into its namespaces and the rest.
fn Tracer.split_namespaces(self, value: Value) -> (Value, Value) {
  namespaces = value.shapes.filter(shape => @is_namespace(shape))
  (value.with_shapes(copy namespaces), value.with_shapes(value.shapes.difference(namespaces)))
}

fn Tracer.call_method(
  edit self,
  site: Site,
  receiver: Value,
  name: Str,
  arguments: Arguments,
) -> Value {
  (namespaces, rest) = @split_namespaces(receiver)
  var callee = @load(rest, :named(name)).influenced_by(receiver.influences)
  callee.absorb(@look_up(site, namespaces, name))

  var result = @call(site, callee, arguments)
  if not rest.shapes.is_empty() {
    call = LibraryCall { site, name, receiver: rest, arguments, is_method: true }
    result.absorb(@call_model(models.of_method(name), call))
  }

  result.influenced_by(@key_read(site, name))
}

fn Tracer.look_up(edit self, site: Site, namespaces: Value, name: Str) -> Value {
  var value = namespaces.without_shapes()
  for id in namespaces.objects() { value.absorb(@module_member(id, name)) }
  @observe(site, name, value)

  value.influenced_by(@key_read(site, name))
}

fn Tracer.read_attribute(edit self, site: Site, holder: Value, name: Str) -> Value {
  // These give access to the object itself by key.
  if name is "__dict__" | "loc" | "iloc" | "at" | "iat" { return holder }

  (namespaces, rest) = @split_namespaces(holder)
  var value = @look_up(site, namespaces, name)
  value.absorb(@read_named(site, rest, name))

  // It may be a method that's kept for later, as in `key=marks.get`.
  if models.of_method(name) is not :unknown {
    for id in rest.objects() { value.shapes.add(:method(id, name)) }
  }

  value
}

fn Tracer.evaluate_call(
  edit self,
  site: Site,
  callee: Expression,
  list: [Argument],
  is_result_unused: Bool,
) -> Value {
  (subject, model) = match callee.form {
    :attribute(holder, name) => (@evaluate(holder), models.of_method(name))
    :variable(name) => (@evaluate(callee), models.of_function(name))
    else => (@evaluate(callee), Model.unknown)
  }

  was_printing = @is_printing
  if model is :output { @is_printing = true }
  arguments = Arguments { ..@evaluate_arguments(list), is_result_unused }
  @is_printing = was_printing

  if callee.form is :attribute(_, name) {
    @call_method(site, subject, name, arguments)
  } else {
    @call(site, subject, arguments)
  }
}
