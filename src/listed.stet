// Files whose columns the policy lists.
//
// Reading one gives the usual input, which holds what the scripts have written to the file, and
// beside it one for what the file held before. That has views, which say what part of the file it
// is. They take the place of the guesses that are made about other inputs.
part of tracer

type ListedFiles {
  viewed: Map<Part, Set<Int>> = Map(),  // the inputs that may be each part of a listed file
  walks: Map<Int, Walk> = Map(),        // by their steps
  // by a step, the walks in line that have been seen to influence it
  walks_behind: Map<Int, Set<Int>> = Map(),
  rearranged: Set<Int?> = Set(),  // the listed files whose columns the scripts may have moved
}

fn Tracer.views(self, value: Value) -> Set<View> {
  var views = Set<View>()
  if @listed.viewed.is_empty() { return views }

  for id in @inputs_in(value) {
    for view in @inputs[id].views {
      Effort.note(:copied, view.columns.size)
      views.add(view)
    }
  }

  views
}

fn Tracer.add_view(edit self, id: Int, view: View) {
  if @inputs[id].views.add(view) { @changes += 1 }
  @listed.viewed.get_or_insert(view.part, Set()).add(id)
}

// Narrows a value to its objects that may be such a part.
fn Tracer.only_parts(self, value: Value, is_wanted: fn(Part) -> Bool) -> Value {
  var found = value.with_shapes(Set())
  for part, inputs in @listed.viewed {
    if not is_wanted(part) { continue }
    for id in value.objects() {
      own = @object(id).inputs
      Effort.note(:input, min(own.size, inputs.size))
      is_part = if own.size < inputs.size {
        own.any(each => inputs.has(each))
      } else {
        inputs.any(each => own.has(each))
      }

      if is_part { found.shapes.add(:object(id)) }
    }
  }

  found
}

// This part of each listed file that may have one of these names.
fn Tracer.listed_views(self, names: Names, part: Part) -> Set<View> {
  var views = Set<View>()
  sources = @with_sources(copy names)
  for file, input in @policy.inputs {
    if sources.any(name => file_names.may_be_same(name, input.file)) {
      views.add(@as_left(View { part, file, columns: input.columns }))
    }
  }

  views
}

fn Tracer.file_name(self, view: View) -> Text? { @policy.inputs[try view.file].file }

fn Tracer.is_listed_name(self, name: Text?) -> Bool {
  @policy.inputs.any(input => name == input.file)
}

// Notes that an input is read from a file with one of these names.
fn Tracer.note_source(edit self, root: Value, names: Names) {
  if @policy.inputs.is_empty() or names.is_empty() { return }

  is_listed = @with_sources(copy names).all(name => @is_listed_name(name))
  for id in root.objects() { @note_listed(id, is_listed) }
}

fn Tracer.note_listed(edit self, root: Int, is_listed: Bool) {
  was_listed = @inputs[root].is_listed
  @inputs[root].is_listed = is_listed and was_listed != false
  if was_listed == true and not is_listed { @changes += 1 }
}

// Whether it's sure to come from a listed file, or from columns that have been picked by name.
fn Tracer.is_listed(self, id: Int) -> Bool { @inputs[@inputs[id].root].is_listed == true }

// Whether it only holds what's been put in it, as by the scripts' writes to a listed file.
fn Tracer.is_blank(self, id: Int) -> Bool {
  input = @inputs[id]
  input.is_listed == true and input.views.is_empty() and (input.origin is :file or input.hands_on)
}

// The input for what these files held before the scripts ran.
fn Tracer.listed_input(edit self, site: Site, views: Set<View>) -> Value {
  input = @root_input(:listed(@frame.scope, site), :file)
  for id in input.objects() {
    @note_made(id)
    @inputs[id].is_listed = true
    for view in views {
      @add_view(id, view)
      @inputs[id].source_files.add(@file_name(view))
    }
  }

  input
}

// A file that's been opened to read, with the lines of each listed one that it may be.
fn Tracer.with_lines(edit self, site: Site, take file: Value, names: Names) -> Value {
  @note_source(file, names)
  views = @listed_views(names, :lines)
  if views.is_empty() { return file }

  lines = @listed_input(site, views)
  @add_written_lines(site, lines, file)
  file.absorb(lines)
  file
}

// Any line may be one that the scripts have written, and then its parts aren't kept apart.
fn Tracer.add_written_lines(edit self, site: Site, lines: Value, file: Value) {
  is_written = file.objects().any(id => @is_blank(id) and not @object(id).slots.is_empty())
  if is_written and not lines.shapes.is_empty() {
    @store(lines, :other, values.scalar(@whole(site, file.without_influences())))
  }
}

// Gives this part of each listed file in place of its lines, which may have been put in a list.
fn Tracer.parse_lines(edit self, call: LibraryCall, take reader: Value, part: Part) -> Value {
  if @policy.inputs.is_empty() { return reader }

  lists = @only(reader, kind => kind is :list | :iterator)
  candidates =
    @only_parts(values.any_of([reader, @load(lists, :other)]), each => each is :lines | :text)
  lines = @only(candidates, kind => kind is :input)
  var views = Set.of(@views(lines).map(view => View { ..view, part }))

  // Standard input, or what a library or a caller has opened
  var names = reader.files(_ => true).filter(name => name is none)
  if @is_foreign_file(@without_text(@file_subject(call))) { names.add(none) }
  views.add_all(@listed_views(names, part))
  if views.is_empty() { return reader }

  if part is :parsed { views = @as_parsed(reader, views) }
  if part is :records and @parameter(call, 1, ["fieldnames"]) is some(given) {
    views = @renamed(views, given)
  }

  parsed = @listed_input(call.site, views)
  if not lists.shapes.is_empty() {
    var listing = @listing(call.site, lists)
    listing.items.shapes.remove_all(lines.shapes)
    @fill(parsed, listing)
  }

  reader.shapes.remove_all(lines.shapes.union(lists.shapes))
  reader.absorb(parsed)
  reader
}

// Returns a step that may read every column of these views.
fn Tracer.read_all_columns(edit self, site: Site, action: Action, views: Set<View>) -> Influences {
  if views.is_empty() { return Set() }

  step = @read_fields(site, action, field => views.any(view => view.has(field)))
  @cells.reads.add_all(step)
  step
}

// A use of all that's in the value, as by `str`.
fn Tracer.use_views(edit self, site: Site, value: Value) -> Influences {
  @read_all_columns(site, :uses_cells, @views(value))
}

// Whether this use of an input, short of a whole one, may read a listed column that holds the
// field.
fn Input.reads_listed_column(self, use: Use, field: Str) -> Bool {
  use is not :whole and @views.any(view => {
    is_searched = view.part is :sheet | :rows | :row | :parsed and use is :compared | :matched
    view.has(field) and (view.part is :text or (is_searched and not @has_keys))
  })
}

// Whether an unknown call only hands on a listed file's rows, as `itertools.islice` does.
fn Tracer.hands_on_listed(self, call: LibraryCall, items: Value) -> Bool {
  name = call.verb()
  has_test = name is "takewhile" | "dropwhile" | "filterfalse"
  grids.hands_on_items(name)
    and (not has_test or call.argument(0).shapes.all(shape => @is_callback(shape)))
    and @views(call.operands())
      .all(view => view.part is :lines | :sheet | :rows | :records | :parsed)
    and @only_parts(items, _ => true).shapes.size > 0
}

// If those are all the result's items, it needs none of its own.
fn Tracer.hand_on(edit self, result: Value, items: Value) {
  listed = @only_parts(items, _ => true).without_influences()
  @store(result, :other, listed)
  is_all = listed.shapes == items.shapes and @inputs_in(listed).all(id => @is_listed(id))
  for id in result.objects() {
    @note_listed(id, is_all)
    @inputs[id].hands_on = true
  }
}

// A library may pick any column of the rows that it's given, even where it only converts them.
fn Tracer.use_given_views(edit self, call: LibraryCall) -> Influences {
  given = if @is_on_workbook(call) { call.arguments.any_value() } else { call.operands() }
  views = @views(@with_items(given))
  @read_all_columns(call.site, :uses_record, views)
}
