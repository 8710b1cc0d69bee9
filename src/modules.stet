// Imports, of one another's scripts and of libraries.
part of tracer

// A longer name is cut short, so that a loop such as `folder = folder.parent` comes to an end.
const max_dots = 3

// Turns "office/marks.py" into ".office.marks".
fn Script.dotted_name(self) -> Text {
  ".{@path.trim_suffix(".py").trim_suffix("/__init__").replace("/", ".")}"
}

// Runs a script, unless that's been done, and returns its module.
fn Tracer.run_script(edit self, position: Int) -> Value {
  if @objects.position(:script(position)) is some(scope) {
    for draw in @put_off_draws(values.of(:object(scope))) { @move_on(draw, :fixed) }
    return values.of(:object(scope))
  }

  scope = @add_scope(:script(position), Scope { script: position, is_captured: true })
  script = copy @scripts[position]
  draw_count = @draws.size
  outcome = @enter(Frame { scope, conditions: @control() }, script.module.body)
  if @draws.size > draw_count { @put_off[scope] = Set.of(@draws[draw_count..]) }
  @resume(Outcome { variables: @frame.variables, exits: take outcome.exits })
  @publish(scope)
}

// Python's search path isn't known, so this is each script whose path ends with the name.
fn Tracer.import_module(edit self, name: Str) -> Value {
  var module = Value {}
  for position in 0..@scripts.size {
    if @scripts[position].dotted_name().ends_with(".{name}") {
      module.absorb(@run_script(position))
    }
  }

  if module.shapes.is_empty() { @library(name) } else { module }
}

fn Tracer.module_member(edit self, id: Int, name: Str) -> Value {
  if @library_name(id) is some(library) {
    var member =
      @import_module(if library.count(".") < max_dots { "{library}.{name}" } else { library })
    member.absorb(@load(values.of(:object(id)), :named(name)))
    return member
  }

  @variable_in(id, name) else {
    dotted = @scripts[@scopes[id].script].dotted_name()
    @import_module("{dotted.cut_last('.').1 else ""}.{name}")
  }
}

// `from module import *`. A library's names needn't be bound, since an unbound name is unknown too.
fn Tracer.import_all(edit self, site: Site, name: Str) {
  module = @only(@import_module(name), kind => kind is :scope)
  for slot in @slots_of(module) {
    if slot is :named(variable) { @assign_variable(site, variable, @load(module, slot)) }
  }
}

// A function that nothing here calls may be called from elsewhere, on any input and in any order.
// Those that no script names go first, since they may call the rest with something more exact.
fn Tracer.run_uncalled(edit self) {
  var entries = List<Int>()
  loop {
    uncalled = @closures.filter((_, closure) => not @scope_counts.has(closure.definition.site))
    unnamed = uncalled.filter((_, closure) => {
      not @scripts.any(script => script.module.names_used.has(closure.definition.function.name))
    })

    entries.append(if unnamed.is_empty() { uncalled.keys() } else { unnamed.keys() })

    changes = @changes
    for id in entries { @run_entry(id) }
    if uncalled.is_empty() and @changes == changes { return }
  }
}

fn Tracer.run_entry(edit self, id: Int) {
  definition = copy @closures[id].definition
  var arguments = Arguments {}
  for parameter in definition.function.parameters {
    var given = @given(parameter.name)
    given.absorb(@load(values.of(:object(id)), :named(parameter.name)))
    if arguments.positional.is_empty() and @closures[id].role is :method | :property {
      instances = @instances_of(@closures[id].parent)
      if not instances.shapes.is_empty() { given = instances }
    }

    match parameter.kind {
      :positional => arguments.push(given)
      :keyword_only => arguments.keywords[parameter.name] = given
      :rest => arguments.spread = given
      :keywords => arguments.spread_keywords = given
    }
  }

  _ = @explore(Set(), tracer => _ = tracer.call_function(definition.site, id, Set(), arguments))
}
