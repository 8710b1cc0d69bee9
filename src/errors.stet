// Exceptions, which are early exits too.
//
// A `raise`, an `assert` or an `exit()` always counts. Almost any operation may raise as well, but
// that's only followed inside a `try` that carries on afterwards, since otherwise it's just a
// crash.
part of tracer

// A `try` that the present step is inside.
type Attempt {
  scope: Int,
  variables: Variables,  // each value that they've had since it began, as it may stop anywhere
  recovers_from: List<Text> = [],
}

const lookup_errors: List<Text> = ["KeyError", "IndexError", "LookupError", "AttributeError"]

fn ExitKind.is_error(self) -> Bool { self is :raised(_) | :failed }

fn catches(names: [Text], name: Str) -> Bool {
  names.any(
    each => each == name
      or each == "BaseException"
      or (each == "Exception" and name != "SystemExit")
  )
}

// Notes that an operation may raise, depending on these causes.
fn Tracer.may_fail(edit self, site: Site, causes: Influences) {
  if @attempts.any(attempt => not attempt.recovers_from.is_empty()) {
    @may_exit(:failed, @effect(site, :may_fail, causes))
  }
}

// A lookup fails if the key is missing, and whether a record has a field can give the field away.
fn Tracer.may_miss(edit self, site: Site, holder: Value, key: Value) {
  is_caught =
    @attempts.any(attempt => lookup_errors.any(name => catches(attempt.recovers_from, name)))
  is_printed_field = @printing.at_any_depth
    and key.influences.is_empty()
    and key.shapes.all(shape => shape is :text(_))
  if not is_caught or is_printed_field { return }

  var causes = @presence(site, holder, key).union(@as_key(site, holder, key))
  for shape in key.shapes {
    if shape is :text(name) { causes.add_all(@key_read(site, name)) }
  }

  @may_fail(site, causes)
}

// Setting a list's item fails if the list is too short.
fn Tracer.may_overrun(edit self, site: Site, holder: Value, key: Value) {
  if @attempts.is_empty() { return }

  lists = @only(holder, kind => kind is :list)
  if not lists.shapes.is_empty() { @may_miss(site, lists, key) }
}

// Reading a variable fails if it was never set, which only counts if a handler names that error.
fn Tracer.may_be_unset(edit self, site: Site, value: Value) {
  if @attempts.any(
    attempt => attempt.recovers_from.any(name => name is "NameError" | "UnboundLocalError")
  ) {
    @may_fail(site, value.influences)
  }
}

// A call fails if the keys of the dict after its `**` aren't the ones that it takes.
fn Tracer.may_mismatch(edit self, site: Site, dict: Value) {
  if not @printing.at_any_depth
      and @attempts.any(attempt => catches(attempt.recovers_from, "TypeError")) {
    @may_fail(site, @count(site, dict))
  }
}

// `csv.DictWriter(file, names)` refuses any other key, unless it's told to ignore those.
fn Tracer.note_heading(edit self, call: LibraryCall, writer: Value) {
  if @parameter(call, 3, ["extrasaction"])?.shapes.keys() is some([:text("ignore")]) { return }

  names = @parameter(call, 1, ["fieldnames"]) else return
  for id in writer.objects() { @files.headings.get_or_insert(id, Value {}).absorb(names) }
}

// So its `writerow` and `writerows` fail if the scripts have given a record such a key.
fn Tracer.may_refuse_rows(edit self, call: LibraryCall) {
  if not @attempts.any(attempt => catches(attempt.recovers_from, "ValueError")) { return }

  site = beside(call.site)
  writer = if call.is_method { copy call.receiver } else { @library(call.name.cut_last('.').0) }
  heading = values.any_of(writer.objects().filter_map(id => copy @files.headings.get(id)))
  if heading.shapes.is_empty() { return }

  given = call.arguments.any_value()
  rows = if call.name.ends_with("s") { @listing(site, given) } else { Listing { items: given } }
  records = @only(rows.items, kind => kind is not :list | :tuple)
  extra = @slots_of(values.any_of([records, @aliases(records)])).filter_map(slot => match slot {
    :key(name) | :presence(name) if not @is_sure_item(heading, name) => some(values.of(:text(name)))
    :keys => some(values.of(:scalar))
    else => none
  })

  if extra.is_empty() { return }

  var causes = rows.members.union(@members(heading))
  for key in extra { causes.add_all(@presence(site, records, key)) }
  @may_fail(call.site, causes)
}

// Whether each list that it may be has been given this text, and can't have lost or skipped it.
fn Tracer.is_sure_item(self, lists: Value, text: Str) -> Bool {
  // What's joined to an input's list may also be taken for that list.
  var own = lists.objects().filter(id => not @inputs.has(id))
  if own.is_empty() { own = lists.objects() }

  not own.is_empty() and own.all(id => {
    list = values.of(:object(id))
    is_appended = @object(id).writes.get(:other)?.all((_, write) => write.value.shapes.size == 1)
    is_whole = @load(list, :members).influences.all(step => match @graph.step_at(step)?.action {
      some(:removes | :cuts | :tests) => false
      some(:lengthens) => is_appended == true
      else => true
    })

    items = values.any_of(@object(id).items + [@items_given(list), @load(list, :other)])
    is_whole and items.shapes.has(:text(text))
  })
}

// What picks the error picks its handler. A library's error is influenced by its message too, so
// that's only counted if it's one of several that were made earlier.
fn Tracer.run_raise(edit self, site: Site, class: Str, error: Expression, cause: Expression) {
  var value = @evaluate(error)
  is_picked = not @only(value, kind => kind is :instance).shapes.is_empty()
    or (error.form is not :call(_, _) and value.objects().size > 1)
  causes = if is_picked { copy value.influences } else { Influences() }
  value.absorb(@evaluate(cause))
  @leave(site, :raised(class), value, causes)
}

// Passes on the errors that have left a function.
fn Tracer.rethrow(edit self, site: Site, exits: Map<ExitKind, Exit>) {
  for kind, exit in exits {
    if not kind.is_error() { continue }
    guard = @step(site, :passes_on(if kind is :raised(class) { class } else { "" }), exit.guards)
    @frame.exits.get_or_insert(kind, Exit {})
      .absorb(Exit { guards: Set.of([guard]), value: exit.value })
  }
}

fn Tracer.note_assigned(edit self, name: Str, value: Value) {
  for edit attempt in @attempts {
    if attempt.scope == @frame.scope {
      merge_variable(edit attempt.variables, name, Frozen.of(copy value))
    }
  }
}

// Explores code that may stop at any point, and also returns what the variables may be if it does.
fn Tracer.attempt(
  edit self,
  take recovers_from: List<Text>,
  code: fn(edit Tracer) fails TooComplex,
) -> (Outcome, Variables) {
  @attempts.push(Attempt { scope: @frame.scope, variables: @frame.variables, recovers_from })
  outcome =
    @with_printing(@printing.in_try_or_shared_scope(), tracer => tracer.explore(Set(), code))
  (outcome, (@attempts.pop() else panic("it was pushed above")).variables)
}

// The names of the built-in classes that a value may be, or may list.
fn Tracer.class_names(edit self, site: Site, take classes: Value) -> List<Text> {
  classes.absorb(@stored_values(site, @only(classes, kind => kind is :tuple | :list)))
  classes.objects().filter_map(id => @inputs.get(id)?.name)
}

fn Tracer.run_try(edit self, body: [Statement], handlers: [Handler], otherwise: [Statement]) {
  var recovers_from = List<Text>(), guards = Influences()
  for handler in handlers {
    classes = @evaluate(handler.classes)
    guards.add_all(classes.influences)
    if not handler.gives_up {
      recovers_from += handler.names + @class_names(handler.classes.site, classes)
    }
  }

  (tried, at_error) = @attempt(recovers_from, tracer => tracer.run(body))

  var error = values.of(:scalar), outcome = Outcome {}
  names = handlers.flat_map(handler => handler.names)
  for kind, exit in tried.exits {
    guards.add_all(exit.guards)
    if kind.is_error() { error.absorb(exit.value) }
    is_over = match kind {
      :raised(name) => catches(names, name)
      :failed => catches(names, "") or @attempts.all(attempt => attempt.recovers_from.is_empty())
      else => false
    }

    if not is_over { outcome.exits[kind] = copy exit }
  }

  if take tried.variables is some(variables) {
    @frame.variables = variables
    outcome.absorb(@explore(guards, tracer => tracer.run(otherwise)))
  }

  @frame.variables = at_error
  for handler in handlers {
    outcome.absorb(@explore(guards, tracer => {
      if handler.target is some(target) { tracer.assign(target, error) }
      tracer.run(handler.body)
    }))
  }

  @resume(outcome)
}

// The cleanup runs however the body ends, so the body's exits don't decide whether it does.
fn Tracer.run_finally(edit self, body: [Statement], cleanup: [Statement], may_drop_error: Bool) {
  recovers_from: List<Text> = if may_drop_error { ["BaseException"] } else { [] }
  (ended, at_exit) = @attempt(recovers_from, tracer => tracer.run(body))
  var outcome = Outcome { exits: take ended.exits }

  @frame.variables = at_exit
  leaving = @explore(Set(), tracer => tracer.run(cleanup))
  for _, edit exit in outcome.exits { merge(edit exit.variables, leaving.variables else Map()) }
  outcome.absorb(Outcome { exits: take leaving.exits })

  if take ended.variables is some(variables) {
    @frame.variables = variables
    outcome.absorb(@explore(Set(), tracer => tracer.run(cleanup)))
  }

  @resume(outcome)
}
