// Works out what's being called, and what an attribute is.
part of tracer

// Calls each thing that a value may be.
fn Tracer.call(edit self, site: Site, callee: Value, arguments: Arguments) -> Value {
  var result = callee.without_shapes()
  for shape in callee.shapes {
    // A method that's been stored under its own name would otherwise be looked up forever.
    if not @calls.open.add((site, shape)) { continue }

    result.absorb(match shape {
      :object(id) if @object(id).kind is :function => {
        began = @progress()
        value = @call_function(site, id, callee.influences, arguments)
        is_lazy = @closures[id].definition.function.is_generator
        if is_lazy {
          @deferred(value, :generator(site, id, copy arguments), began)
        } else {
          value
        }
      }
      :object(id) if @object(id).kind is :getter => {
        (holder, keys) = (arguments.at(0) else Value {}, @load(callee.narrowed_to(id), :keys))
        @may_miss(site, holder, keys)
        @getattr(site, holder, keys)
      }
      :object(id) if @object(id).kind is :partial => @call_partial(site, callee, id, arguments)
      :object(id) if @object(id).kind is :class => @instantiate(site, callee, id, arguments)
      :object(id) if @object(id).kind is :instance => {
        @call_method(site, callee.narrowed_to(id), "__call__", arguments)
      }
      :method(id, name) => {
        var receiver = callee.narrowed_to(id)
        receiver.shapes.add_all(callee.file_shapes())
        @call_method(site, receiver, name, arguments)
      }
      :file(_, :reads | :writes) => Value {}
      else => @call_outside(site, callee, shape, arguments)
    })

    @calls.open.swap_remove((site, shape))
  }

  result
}

fn Tracer.make_partial(edit self, call: LibraryCall) -> Value {
  partial = @make(call.site, :partial)
  for id in partial.objects() { @calls.partials[id] = copy call.arguments }

  // Like any write, this has a loop take another turn if the arguments have grown.
  @store(partial, :other, call.operands())
  partial
}

fn Tracer.call_partial(edit self, site: Site, callee: Value, id: Int, later: Arguments) -> Value {
  earlier = copy @calls.partials[id]
  var arguments = Arguments {
    ..earlier,
    positional: earlier.after(1),
    is_result_unused: later.is_result_unused,
    has_one_callee: false,
  }

  for value in later.positional { arguments.push(copy value) }
  for name, value in later.keywords { arguments.keywords[name] = copy value }
  if later.spread is some(value) { widen(edit arguments.spread, value) }
  if later.spread_keywords is some(value) { widen(edit arguments.spread_keywords, value) }

  function = earlier.at(0) else Value {}
  @call(site, function.influenced_by(callee.influences), arguments)
}

fn Tracer.call_outside(
  edit self,
  site: Site,
  callee: Value,
  shape: Shape,
  arguments: Arguments,
) -> Value {
  outer = copy @frame.conditions
  @frame.conditions.add_all(callee.influences)
  result = if shape is :object(id) and @inputs.get(id)?.name is some(name) {
    @call_library(site, copy name, arguments)
  } else {
    receiver = Value { shapes: Set.of([shape]) }
    key = if shape is :object(id) { @inputs.get(id)?.key } else { none }
    is_draw = key is some(verb) and models.is_draw(verb) and callee.generators().is_empty()
    call = LibraryCall {
      site,
      name: if is_draw { "random" } else { unnamed_function },
      receiver,
      arguments,
      is_method: false,
    }

    @draw_and_apply(:unknown, call).influenced_by(@call_on_sheet(:unknown, call))
  }

  @frame.conditions = outer
  result
}

// Whether an object's attributes are looked up, instead of being data or a built-in type's methods.
fn Tracer.is_namespace(self, shape: Shape) -> Bool {
  :object(id) = shape else return false
  @object(id).kind is :scope or @library_name(id) is not none
}

fn Tracer.library_name(self, id: Int) -> Text? {
  input = try @inputs.get(id)
  if input.origin is :library { input.name } else { none }
}

// Splits a value into its namespaces and the rest.
fn Tracer.split_namespaces(self, value: Value) -> (Value, Value) {
  namespaces = value.shapes.filter(shape => @is_namespace(shape))
  (value.with_shapes(copy namespaces), value.with_shapes(value.shapes.difference(namespaces)))
}

fn Tracer.call_method(
  edit self,
  site: Site,
  receiver: Value,
  name: Str,
  arguments: Arguments,
) -> Value {
  if name == "_make" and @make_from_row(site, receiver, arguments) is some(made) { return made }

  var (namespaces, rest) = @split_namespaces(receiver)
  var callee = @load(@only(rest, kind => kind is not :class | :dict), :named(name))
    .influenced_by(receiver.influences)
  callee.absorb(@look_up(site, namespaces, name))

  var result = @call(site, callee, arguments)
  for family in @families(rest) {
    member = @class_member(family.classes, name)
    result.absorb(@call_member(site, family, member, arguments))

    // An input may still be a list, though a class has a method that's named like one of a list's.
    may_be_builtin = family.kind is :input and models.of_method(name) is not :unknown
    is_found = not member.shapes.is_empty()
      or (family.kind is :instance and @slots_of(family.value).has(:named(name)))
    if is_found and not may_be_builtin { rest.shapes.remove_all(family.value.shapes) }
  }

  if not rest.shapes.is_empty() {
    result.absorb(@call_builtin_method(site, rest, name, arguments))
  }

  result.influenced_by(@key_read(site, name))
}

fn Tracer.call_builtin_method(
  edit self,
  site: Site,
  receiver: Value,
  name: Str,
  arguments: Arguments,
) -> Value {
  // `list.sort(items)` is `items.sort()`.
  is_type =
    receiver.objects() is [id] and @inputs.get(id)?.name is some("list" | "dict" | "set" | "str")
  if is_type and arguments.at(0) is some(first) and name != "fromkeys" {
    rest = Arguments { ..arguments, positional: arguments.after(1) }
    return @call_model(models.of_method(name), LibraryCall {
      site,
      name,
      receiver: first,
      arguments: rest,
      is_method: true,
    })
  }

  call = LibraryCall { site, name, receiver, arguments, is_method: true }
  is_own = (frames.has_own_method(name) and not @only_loaded_frames(receiver).shapes.is_empty())
    or (name == "insert" and @inserted_column(call) is not none)
    or (name == "join"
      and @may_come_from_frame(receiver)
      and @may_come_from_frame(call.argument(0))
      and not receiver.has_scalar())
  @call_model(if is_own { :unknown } else { models.of_method(name) }, call)
}

fn Tracer.look_up(edit self, site: Site, namespaces: Value, name: Str) -> Value {
  var value = namespaces.without_shapes()
  for id in namespaces.objects() {
    if name == "modules" and @library_name(id) == "sys" { return @refuse(site, "sys.modules") }
    value.absorb(@module_member(id, name))
  }

  @observe(site, name, value)

  value.influenced_by(@key_read(site, name))
}

fn Tracer.read_attribute(edit self, site: Site, holder: Value, name: Str) -> Value {
  if name == "__dict__" { return holder }
  if name == "__class__" { return @type_of(holder) }

  var (namespaces, rest) = @split_namespaces(holder)
  var value = if namespaces.shapes.is_empty() { Value {} } else { @look_up(site, namespaces, name) }

  // That's taken for a plain value, so that styling it doesn't change the frame.
  used = @frames_behind(rest, name)
  if not used.shapes.is_empty() {
    value.absorb(values.scalar(@whole(site, used)))
    rest.shapes.remove_all(used.shapes)
  }

  value.absorb(@read_named(site, rest, name, is_attribute: true))
  value.absorb(@read_members(site, rest, name))
  value.influences.add_all(@read_workbook_attribute(site, rest, name))
  if name == "fieldnames" { @read_fieldnames(rest) }
  value.absorb(@read_sheet_attribute(site, rest, name))
  value.influences.add_all(@read_table_attribute(site, rest, name))

  // A generator's method may be kept for later.
  value.shapes.extend(holder.generators().map(id => Shape.generator(id)))

  value.absorb(@read_indexer(rest, name))
  if frames.counts_rows(name) {
    value.influences.add_all(
      @load(@only(rest, kind => kind is :input | :opaque), :members).influences
    )
  }

  // It may be a method that's kept for later, as in `key=marks.get`.
  if models.of_method(name) is not :unknown {
    for id in @only(rest, kind => kind is not :instance | :class).objects() {
      value.shapes.add(:method(id, name))
      value.shapes.add_all(rest.file_shapes())
    }
  }

  value
}

fn Tracer.evaluate_call(
  edit self,
  site: Site,
  callee: Expression,
  list: [Argument],
  is_result_unused: Bool,
) -> Value {
  (subject, model) = match callee.form {
    :attribute(holder, name) => (@evaluate(holder), models.of_method(name))
    :variable(name) => (@evaluate(callee), models.of_function(name))
    else => (@evaluate(callee), Model.unknown)
  }

  printing = if model.is_output() { in_print } else { @printing }
  given = @with_printing(printing, tracer => tracer.evaluate_arguments(list))
  has_one_callee = subject.objects().size == 1
  arguments = Arguments { ..given, is_result_unused, has_one_callee }

  if callee.form is :attribute(_, name) {
    @call_method(site, subject, name, arguments)
  } else {
    @call(site, subject, arguments)
  }
}
