// Imports, of one another's scripts and of libraries.
part of tracer

// A longer name is cut short, so that a loop such as `folder = folder.parent` comes to an end.
const max_dots = 3

// Turns "office/marks.py" into ".office.marks".
fn dotted(path: Str) -> Text {
  ".{path.trim_suffix(".py").trim_suffix("/__init__").replace("/", ".")}"
}

fn Script.full_path(self) -> Text { @real_path else @path }

// The path as it was written counts too, since it may be a link.
fn Script.is_module(self, name: Str) -> Bool {
  dotted(@path).ends_with(".{name}") or dotted(@full_path()).ends_with(".{name}")
}

fn Script.is_package_of(self, other: Script) -> Bool {
  @full_path().strip_suffix("/__init__.py") is some(folder)
    and other.full_path().starts_with("{folder}/")
}

// Each script has a turn, in which it's run as a program, and imports its modules afresh. A module
// is only traced again if it may then find something new in a file.
type Runs {
  scopes: List<Int> = [],
  turn: Int = 0,   // the last in which it was run or imported
  began: Int = 0,  // how many writes to files had been traced when it last began
  ended: Int = 0,  // and when it last ended
  reads_files: Bool = false,
  is_imported: Bool = false,
}

// A module is named among the scripts too, so it's only sure to run twice if it's imported twice.
fn Tracer.needs_run(self, position: Int, is_import: Bool) -> Bool {
  runs = @runs[position]
  seen = if is_import and runs.is_imported { runs.began } else { runs.ended }
  runs.scopes.is_empty() or (runs.turn != @turn and runs.reads_files and seen != @files.write_count)
}

fn Tracer.run_script(edit self, position: Int) {
  scope = @add_scope(:script(position, @turn), Scope { script: position, is_captured: true })
  @runs[position].scopes.push(scope)
  @runs[position].turn = @turn
  @runs[position].began = @files.write_count

  script = copy @scripts[position]
  (draw_count, file_reads) = (@generators.draws.size, @files.read_count)
  outcome = @enter(Frame { scope, conditions: @control() }, script.module.body)
  if @generators.draws.size > draw_count {
    @generators.put_off[scope] = Set.of(@generators.draws[draw_count..])
  }

  @runs[position].ended = @files.write_count
  if @files.read_count > file_reads { @runs[position].reads_files = true }

  @resume(Outcome { variables: @frame.variables, exits: take outcome.exits })
  _ = @publish(scope)
}

fn Tracer.take_turn(edit self, position: Int, is_launched: Bool) {
  @turn = position
  has_main_block = @scripts[position].module.body.any(each => each.form is :main_block(_))
  if has_main_block or @needs_run(position, is_import: false) { @run_script(position) }

  @frame = Frame { scope: outside }
  if is_launched {
    for id in @mains(position) { @run_entry(id) }
  }

  @forget_draws()
}

// The functions that `main` may be, in the script's latest run.
fn Tracer.mains(self, position: Int) -> List<Int> {
  scope = @runs[position].scopes.last() else panic("the script has had its turn")
  @only(@variable_in(scope, "main") else Value {}, kind => kind is :function).objects()
}

// A `main` that nothing calls is its script's entry point, as in a package.
fn Tracer.scripts_to_launch(self) -> List<Int> {
  var positions = List<Int>()
  for position in 0..@scripts.size {
    is_uncalled = @mains(position).any(id => {
      defined_at = @closures[id].definition.site
      defined_at.script == position and not @calls.scope_counts.has(defined_at)
    })

    if is_uncalled and not @scripts[position].module.names_used.has("main") {
      positions.push(position)
    }
  }

  positions
}

// The module may be any of its runs, since one that wasn't traced again still holds an earlier one.
fn Tracer.import_script(edit self, position: Int) -> Value {
  if @needs_run(position, is_import: true) {
    @run_script(position)
  } else {
    @runs[position].turn = @turn
    if @runs[position].reads_files { @files.read_count += 1 }
    for draw in @put_off_draws(values.of_objects(@runs[position].scopes)) { @move_on(draw, :fixed) }
  }

  @runs[position].is_imported = true
  values.of_objects(@runs[position].scopes)
}

fn Tracer.import_scripts(edit self, is_wanted: fn(Script) -> Bool) -> Value {
  var modules = Value {}
  for position in 0..@scripts.size {
    if is_wanted(@scripts[position].value) { modules.absorb(@import_script(position)) }
  }

  modules
}

// Python's search path isn't known, so this is each script whose path ends with the name.
fn Tracer.import_module(edit self, name: Str) -> Value {
  module = @import_scripts(script => script.is_module(name))
  if module.shapes.is_empty() { @library(name) } else { module }
}

// The `__init__.py` of each package that this script is in.
fn Tracer.import_packages(edit self, position: Int) -> Value {
  own = copy @scripts[position]
  @import_scripts(script => script.is_package_of(own.value))
}

// `from . import name`, which may be a module or a variable of the package.
fn Tracer.import_sibling(edit self, site: Site, name: Str) -> Value {
  var value = @import_scripts(script => script.is_module(name))
  for id in @import_packages(site.script).objects() {
    if @variable_in(id, name) is some(held) { value.absorb(held) }
  }

  if value.shapes.is_empty() { value.absorb(@library(name)) }
  value
}

fn Tracer.module_member(edit self, id: Int, name: Str) -> Value {
  if @library_name(id) is some(library) {
    var member =
      @import_module(if library.count(".") < max_dots { "{library}.{name}" } else { library })
    member.absorb(@load(values.of(:object(id)), :named(name)))
    return member
  }

  @variable_in(id, name) else {
    package = dotted(@scripts[@scopes[id].script].full_path())
    @import_module("{package.cut_last('.').1 else ""}.{name}")
  }
}

// `from module import *`. A library's names needn't be bound, since an unbound name is unknown too.
fn Tracer.import_all(edit self, site: Site, name: Text?) {
  found = if name is some(known) { @import_module(known) } else { @import_packages(site.script) }
  module = @only(found, kind => kind is :scope)
  for slot in @slots_of(module) {
    if slot is :named(variable) { @assign_variable(site, variable, @load(module, slot)) }
  }
}

// A function that nothing here calls may be called from elsewhere, on any input and in any order.
// Those that no script names go first, since they may call the rest with something more exact.
// The `mains` have been run already, but may see what any of these does.
fn Tracer.run_uncalled(edit self, mains: [Int]) {
  if @closures.all((_, closure) => @calls.scope_counts.has(closure.definition.site)) { return }

  var entries = copy mains
  loop {
    Effort.note(:scan, @closures.size * @scripts.size)
    uncalled =
      @closures.filter((_, closure) => not @calls.scope_counts.has(closure.definition.site))
    unnamed = uncalled.filter((_, closure) => {
      not @scripts.any(script => script.module.names_used.has(closure.definition.function.name))
    })

    entries.append(if unnamed.is_empty() { uncalled.keys() } else { unnamed.keys() })

    changes = @changes
    for id in entries { @run_entry(id) }
    if uncalled.is_empty() and @changes == changes { return }
  }
}

fn Tracer.run_entry(edit self, id: Int) {
  definition = copy @closures[id].definition
  var arguments = Arguments {}
  for parameter in definition.function.parameters {
    var given = @given(parameter.name)
    given.absorb(@load(values.of(:object(id)), :named(parameter.name)))
    if arguments.positional.is_empty() and @closures[id].role is :method | :property {
      instances = @instances_of(@closures[id].parent)
      if not instances.shapes.is_empty() { given = instances }
    }

    match parameter.kind {
      :positional => arguments.push(given)
      :keyword_only => arguments.keywords[parameter.name] = given
      :rest => arguments.spread = given
      :keywords => arguments.spread_keywords = given
    }
  }

  // Its caller may keep what it returns.
  _ = @explore(Set(), tracer => {
    tracer.keep(definition.site, tracer.call_function(definition.site, id, Set(), arguments))
  })
}
