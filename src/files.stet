// Files. Each time one is read it's a new input, which also holds what the scripts have written to
// any file that it may be. So one script's order reaches another that reads its output.
//
// A value has a `:file` shape for as long as it's an open file, and loses that once it's loaded.
part of tracer

type Files {
  // by name, the objects that hold what's been written
  contents: Map<(Text?, Trial?), Int> = Map(),
  headings: Map<Int, Value> = Map(),  // by the id of an open file, those of its `DictWriter`s
  copied_from: Map<Text?, Names> = Map(),  // by a file's name, those that have been copied to it
  made: Names = Set(),  // those that the scripts have opened to write afresh
  trial: Trial? = none,  // the one that the present step is in
  redirected: Value = Value {},  // the file of the `redirect_stdout` that the present step is in
  write_count: Int = 0,  // how many have been traced
  read_count: Int = 0,
}

// The objects that take what's written under these names.
fn Tracer.files_named(edit self, names: Names) -> Value {
  for name in names {
    @files.write_count += 1
    id = @objects.position_or_insert(:file_contents(name, @files.trial), Object { kind: :opaque })
    @files.contents[(name, @files.trial)] = id
  }

  values.of_objects(names.map(name => @files.contents[(name, @files.trial)]))
}

// A command is traced for each of its decorators, and again when it's called, but it only runs
// once. So what it writes in such a trial is hidden from its other calls.
type Trial { command: Site, site: Site }

fn Tracer.is_hidden(self, written_in: Trial?) -> Bool {
  written_in is some(trial)
    and written_in != @files.trial
    and @running_scope(trial.command) is not none
}

// All that a read of a file with one of these names may find.
fn Tracer.written_to(edit self, names: Names) -> Value {
  // A loop reads its file as it begins, even through an iterator.
  if @iterators.fetch is not none { return Value {} }

  @files.read_count += names.size
  Effort.note(:scan, @files.contents.size)
  found = @files.contents.filter(((written, trial), _) => {
    names.any(name => file_names.may_be_same(written, name)) and not @is_hidden(trial)
  })

  values.of_objects(found.values())
}

// What's in a slot of those files. Each slot has its own step, so that they aren't mixed up.
fn Tracer.read_slot(edit self, site: Site, written: Value, slot: Slot) -> Value {
  held = @load(written, slot)
  held.after(@step(site, :reads_file("{slot}"), held.influences))
}

fn Tracer.read_file(edit self, site: Site, names: Names) -> Value {
  var file = @root_input(:made(@frame.scope, site, :input), :file)
  for id in file.objects() { @note_made(id) }

  written = @written_to(names)
  has_records = not @inputs_in(written).is_empty()
    or written.objects().any(id => not @object(id).held_objects().is_empty())
  for id in file.objects() {
    @inputs[id].source_files = if has_records { Set() } else { copy names }
  }

  @copy_inputs(file, written)
  for slot in @slots_of(written) {
    held = @read_slot(site, written, slot)
    if slot is :version { file.absorb(held) } else { @store(file, slot, held) }
  }

  file
}

fn Tracer.read_path(edit self, site: Site, path: Value) -> Value {
  @read_file(site, file_names.of(path)).influenced_by(path.influences)
}

// What's been read from a file as text. Any use of that may read every field, so it's an input of
// its own, which parsing leaves behind.
fn Tracer.as_text(edit self, site: Site, take contents: Value) -> Value {
  for id in contents.objects() {
    if @inputs.get(id)?.origin is not some(:file) { continue }
    text = @input_part(id, text_key, 0)
    @inputs[text].is_text = true
    for view in copy @inputs[id].views { @add_view(text, View { ..view, part: :text }) }
    if not @inputs[text].views.is_empty() {
      @mark(
        values.of(:object(text)),
        :columns,
        @read_all_columns(site, :holds_cells, copy @inputs[text].views),
      )
    }

    contents.shapes.add(:object(text))
  }

  contents
}

fn Tracer.without_text(self, take value: Value) -> Value {
  value.shapes.retain(shape => not (shape is :object(id) and @inputs.get(id)?.is_text == true))
  value
}

// An open file may be read wherever it's used, and more may have been written since it was opened.
fn Tracer.reread(edit self, site: Site, take value: Value) -> Value {
  names = value.files(access => access is :reads)
  if not names.is_empty() and not @written_to(names).shapes.is_empty() {
    file = @read_again(site, names)
    @add_written_lines(site, @only_parts(value, part => part is :lines), file)
    value.absorb(file)
  }

  value
}

fn Tracer.read_again(edit self, site: Site, names: Names) -> Value {
  file = @read_file(site, names)
  for id in file.objects() { @inputs[id].is_reread = true }
  @note_source(file, names)

  file
}

// Notes that these files are made, emptied or removed.
fn Tracer.replace_files(edit self, site: Site, files: Value) {
  @mark(files, :version, Set.of([@change(site, :replaces_file, files, Set())]))
}

// The argument at this position, or with one of these names.
fn Tracer.parameter(edit self, call: LibraryCall, position: Int, names: [Str]) -> Value? {
  if call.arguments.at(position) is some(value) { return value }

  var found: Value? = none
  for name in names {
    if @keyword(call.site, call.arguments, name) is some(value) { widen(edit found, value) }
  }

  found
}

fn Tracer.file_argument(edit self, call: LibraryCall, position: Int) -> Value {
  @parameter(call, position, models.file_keywords.words().list()) else Value {}
}

fn Tracer.file_subject(edit self, call: LibraryCall) -> Value {
  if call.is_method { call.receiver } else { @file_argument(call, 0) }
}

fn is_mode(text: Str) -> Bool { text.bytes.all(letter => "rwxabt+".has(letter)) }

// Whether a mode may have one of these letters.
fn may_allow(mode: Value, letters: Str) -> Bool {
  mode.shapes.any(shape => {
    :text(text) = shape else return true
    not is_mode(text) or text.bytes.any(letter => letters.has(letter))
  })
}

fn Tracer.open_path(edit self, site: Site, path: Value, mode: Value) -> Value {
  // What a library has made of a file's name isn't its contents, if it's used as a path.
  @note_read_by_name(path)
  names = file_names.of(path)
  is_read = may_allow(mode, "r+")
  var file = @read_file(site, if is_read { names } else { Set() }).influenced_by(path.influences)
  if is_read {
    file = @with_lines(site, file, names)
    file.shapes.extend(names.map(name => Shape.file(name, :reads)))
  }

  if may_allow(mode, "wxa+") {
    file.shapes.extend(names.map(name => Shape.file(name, :writes)))
    if not may_allow(mode, "ra") { @files.made.add_all(names) }
    @replace_files(site, @files_at(path).influenced_by(mode.influences))
  }

  file
}

fn Tracer.open_file(edit self, call: LibraryCall) -> Value {
  position = if call.is_method { 0 } else { 1 }
  var mode = @parameter(call, position, ["mode"]) else Value {}

  // A `*` or a `**` may not hold a mode.
  if call.arguments.positional.size <= position and not call.arguments.keywords.has("mode") {
    mode.shapes.add(:text("r"))
  }

  @open_path(call.site, @file_subject(call), mode)
}

// Whether the value may be a file that a library or a caller has opened, under any name.
fn Tracer.is_foreign_file(self, value: Value) -> Bool {
  if not value.files(access => access is :either).is_empty() { return false }

  value.objects().any(id => {
    input = @inputs.get(id) else return false
    not (input.is_console() or input.is_in_memory or (input.origin is :file and input.key is none))
  })
}

// Where a write goes. What wasn't opened as a file, such as a `StringIO`, holds its own contents.
fn Tracer.contents_of(edit self, file: Value) -> Value {
  var names = file.files(access => access is not :reads)
  if @is_foreign_file(file) { names.add(none) }

  var contents = @files_named(names).influenced_by(file.influences)
  for id in file.objects() {
    if @inputs.get(id)?.origin is not some(:file) { contents.shapes.add(:object(id)) }
  }

  contents
}

// `csv.DictReader` and the like only parse the file, so they give the same input.
fn Tracer.parse_file(edit self, call: LibraryCall) -> Value {
  var parsed = @without_text(@file_subject(call)).influenced_by(call.operands().influences)
  if parsed.has_scalar() { parsed.absorb(@library_result(call.site)) }
  for name in ["object_hook", "object_pairs_hook"] {
    if call.arguments.keywords.get(name) is some(hook) {
      parsed.influences.add_all(@call_hook(call.site, hook, parsed))
    }
  }

  parsed
}

// What a hook returns stands in for a record at any depth, so its fields are written to the input.
// Returns what else influences it.
fn Tracer.call_hook(edit self, site: Site, hook: Value, parsed: Value) -> Influences {
  records = @only(@read_input_values(site, parsed), kind => kind is :input).without_influences()
  made = @call(site, hook, Arguments.of([records]))
  var causes = copy made.influences
  for slot in @slots_of(made) {
    if slot is :named(name) {
      @write_input_field(records, name, @load(made, slot))
    } else {
      causes.add_all(@whole(site, @load(made, slot)))
    }
  }

  causes
}

fn Tracer.make_reader(edit self, call: LibraryCall) -> Value {
  site = call.site
  var reader = @parse_file(call)
  var names = reader.files(access => access is :either)
  if @is_foreign_file(@without_text(@file_subject(call))) { names.add(none) }
  if not @written_to(names).shapes.is_empty() { reader.absorb(@read_again(site, names)) }

  if call.name == "csv.reader" { return @parse_lines(call, reader, :rows) }
  if call.name != "csv.DictReader" { return reader }

  reader = @parse_lines(call, reader, :records)
  for id in @only(reader, kind => kind is :input).objects() { @inputs[id].is_dict_reader = true }

  // Columns that are named afresh may each be any of those that a script made.
  if @parameter(call, 1, ["fieldnames"]) is not none {
    rows = @load(reader, :other).without_influences()
    reader.influences.add_all(@stored_values(site, rows).influences)
    reader.influences.add_all(@use_views(site, rows))
  }

  reader
}

// `json.load`, `read` and the like, which no later write can reach. Each moves on through the file.
fn Tracer.load_file(edit self, call: LibraryCall) -> Value {
  // `settings.read(path)` is how a library's object fills itself from a file.
  if call.is_method and @is_foreign_file(call.receiver) and call.arguments.is_result_unused {
    return @call_unknown(call, may_change_arguments: false)
  }

  var loaded = @make_reader(call)
  if call.name is not "read" | "readlines" { loaded = @parse_lines(call, loaded, :parsed) }
  if not loaded.files(_ => true).is_empty() { @remove_items(call.site, loaded, Set()) }
  loaded.shapes.retain(shape => shape is not :file(_, _))
  match call.name {
    "read" => @as_text(call.site, loaded)
    "readlines" => @make_list(call.site, @listing(call.site, loaded))
    else => loaded
  }
}

fn Tracer.write_file(edit self, site: Site, file: Value, rows: Listing) -> Value {
  @extend(site, @contents_of(file), rows)
  Value {}
}

// A tuple's items become columns, which may be read back by name.
fn Tracer.write_rows(edit self, call: LibraryCall, take rows: Listing) -> Value {
  tuples = @only(rows.items, kind => kind is :tuple)
  if not tuples.shapes.is_empty() {
    columns = @make(call.site, :list)
    @copy_into(columns, tuples)
    rows.items.absorb(columns)
  }

  @write_file(call.site, call.receiver, rows)
}

// `print`, `write` and the like
fn Tracer.write_text(edit self, call: LibraryCall, file: Value) -> Value {
  keywords = call.arguments.keywords.filter((name, _) => name != "file")
  text = values.scalar(@whole(call.site, Arguments { ..call.arguments, keywords }.any_value()))
  @write_file(call.site, file, Listing { items: text })
}

// Writes a value in a way that keeps its parts apart.
fn Tracer.write_value(edit self, site: Site, file: Value, value: Value) {
  @copy_into(@contents_of(file), value)
  _ = @write_file(site, file, Listing { items: part_of_scalar(value), members: value.influences })
}

// `json.dump(value, file)`
fn Tracer.dump(edit self, call: LibraryCall) -> Value {
  file = @file_argument(call, 1)
  value = @parameter(call, 0, ["obj", "data"]) else Value {}
  @keep_in(call.site, @contents_of(file), :other, value)
  @write_value(call.site, file, value)

  // A file may hold many pickles, which are loaded in the order that they were dumped.
  if call.name == "pickle.dump" { @replace_files(call.site, @contents_of(file)) }
  Value {}
}
