// Files that a library reads or writes for the scripts.
part of tracer

// The file that a library writes to, when it may be given either an open one or a path.
fn Tracer.destination(edit self, site: Site, target: Value) -> Value {
  var file = copy target
  if target.has_scalar() { file.absorb(@open_path(site, target, values.of(:text("w")))) }

  file
}

// `table.to_csv(path)` and the like, which give the text if there's no path.
fn Tracer.save_table(edit self, call: LibraryCall) -> Value {
  @write_value(call.site, @destination(call.site, @file_argument(call, 0)), call.receiver)
  values.scalar(@whole(call.site, call.operands()))
}

fn Tracer.run_redirected(edit self, file: Expression, body: [Statement]) {
  outer = replace(edit @files.redirected, @evaluate(file))
  @run(body)
  @files.redirected = outer
}

// Where printing goes, apart from the console.
fn Tracer.standard_output(edit self) -> Value {
  var file = @load(@library("sys"), :named("stdout"))
  file.absorb(@files.redirected)
  file
}

// Its items are the files that logging goes to.
fn Tracer.logs(edit self) -> Value {
  values.of(:object(@objects.position_or_insert(:logs, Object { kind: :list })))
}

fn Tracer.add_log(edit self, call: LibraryCall) -> Value {
  @store(@logs(), :other, @destination(call.site, @file_argument(call, 0)))
  @library_result(call.site)
}

// Printing or logging, which goes to the `usual` files unless the call is given one.
fn Tracer.output(edit self, call: LibraryCall, usual: Value) -> Value {
  site = call.site
  var file =
    @keyword(site, call.arguments, "file") else @keyword(site, call.arguments, "stream") else usual
  for each in call.arguments.positional {
    if not each.files(access => access is :writes).is_empty() { file = copy each }
  }

  if not file.shapes.is_empty() { _ = @write_text(call, file) }

  values.scalar(@whole(site, call.operands()))
}

// Whether it's neither a record nor a collection, as far as is known.
fn Tracer.may_be_path(self, value: Value) -> Bool {
  value.has_scalar() or value.objects().any(id => {
    @inputs.get(id) is some(input)
      and not (input.has_keys or input.is_in_memory or input.is_console())
  })
}

// The files that an unknown call is given, whether they're open or are named in its arguments.
fn Tracer.files_given(edit self, call: LibraryCall, use: FileUse) -> Names {
  var names = call.operands().files(_ => true)
  var given = call.arguments.any_value()
  given.absorb(@load(@only(given, kind => kind is :list), :other))
  for shape in given.shapes {
    names.extend(file_names.mentioned(shape, name => {
      @files.contents.any((written, _) => written.0 == name) or @is_listed_name(name)
    }))
  }

  if use is :unsure { return names }

  // Its name says that it uses a file, so a path needn't look like one.
  path = call.arguments.positional.first_where(each => @may_be_path(each))
    else @file_argument(call, call.arguments.positional.size)
  if @may_be_path(path) and (names.is_empty() or names.has_any(file_names.of(path))) {
    names.add_all(file_names.of(path))
  }

  // In `settings.OUTPUT.open("w")`, the path isn't an argument at all.
  if names.any(name => name is some(text) and is_mode(text)) { names.add(none) }

  names
}

// What an unknown call may learn from files. `names` are those that it's given.
fn Tracer.library_reads(edit self, call: LibraryCall, use: FileUse, names: Names) -> Influences {
  site = call.site
  written = @written_to(match use {
    :unsure | :opens | :reads => copy names
    :finds | :measures => file_names.of(call.subject())
    :lists => file_names.unknown()
    :nothing | :writes | :copies | :removes => return Set()
  })

  var found = Value {}
  for slot in @slots_of(written) {
    if slot is :version or use is not :finds | :lists {
      found.absorb(@read_slot(site, written, slot))
    }
  }

  @whole(site, found)
}

// Writes what an unknown call may write. `node` is its step, which stands for all that it's given.
fn Tracer.library_writes(edit self, call: LibraryCall, use: FileUse, names: Names, node: Int) {
  site = call.site
  is_query = call.argument(0).shapes.keys() is [:text(text)] and sql.is_select(text)
  is_write = use is :writes or (use is :unsure and call.arguments.is_result_unused and not is_query)
  written = if is_write {
    copy names
  } else {
    call.arguments.any_value().files(access => access is :writes)
  }

  if not written.is_empty() {
    var causes = Set.of([node])
    if use is :writes { causes.add_all(@changes_to_parts(site, call.operands())) }
    @extend(site, @files_named(written), Listing { items: values.scalar(causes), members: causes })
  }

  if is_write { @library_copies(call, use, names) }
  if use is :copies { @copy_file(call) }
  if use is :removes { @replace_files(site, @files_at(call.subject())) }
}

// A library's own objects, such as a workbook, but not its modules.
fn Tracer.library_objects(self, value: Value) -> List<Int> {
  value.objects().filter(id => {
    @inputs.get(id) is some(input) and input.origin is :library and @inputs[input.root].name is none
  })
}

// Notes that a call's result may be a part of what it was given, as a sheet is, or may hold that.
fn Tracer.relate(edit self, result: Value, operands: Value) {
  for made in result.objects() {
    for given in @library_objects(operands) {
      if @inputs[made].relatives.add(given) { @changes += 1 }
      @inputs[given].relatives.add(made)
    }
  }
}

// An object that's saved takes along all that's been put in its parts.
fn Tracer.changes_to_parts(edit self, site: Site, saved: Value) -> Influences {
  parts = graph.reachable(
    @library_objects(saved),
    id => @inputs[id].parts() + @inputs[id].relatives.keys(),
  )
  changed = values.of_objects(parts.keys().filter(id => not @object(id).writes.is_empty()))
  @without_row_uses(site, @whole(site, changed))
}

fn Tracer.files_at(edit self, path: Value) -> Value {
  @files_named(file_names.of(path)).influenced_by(path.influences)
}

// `shutil.copy(source, target)`, `source.rename(target)` and the like
fn Tracer.copy_file(edit self, call: LibraryCall) {
  site = call.site
  source = if call.is_method { call.receiver } else { @parameter(call, 0, ["src"]) else return }
  target = @parameter(call, if call.is_method { 0 } else { 1 }, ["dst", "target"]) else return

  // A text's `replace` has two arguments, and a table's has a dict.
  has_dict = not @only(target, kind => kind is :dict).shapes.is_empty()
  if call.is_method and (call.arguments.positional.size > 1 or has_dict) { return }

  written = @written_to(file_names.of(source))
  copies = @files_at(target).influenced_by(source.influences)
  @note_copy(file_names.of(source), file_names.of(target))
  @copy_inputs(copies, written)
  for slot in @slots_of(written) { @store(copies, slot, @read_slot(site, written, slot)) }
  @replace_files(site, copies)
  if not call.name.contains("copy") { @replace_files(site, @files_at(source)) }
}

// `write` is a file's method, but it's also how a library's object saves itself to one.
fn Tracer.write_method(edit self, call: LibraryCall) -> Value {
  if call.is_method and @is_foreign_file(call.receiver) {
    if not @files_given(call, :unsure).is_empty() {
      return @call_unknown(call, may_change_arguments: false)
    }

    text = values.scalar(@whole(call.site, call.receiver))
    _ = @write_file(call.site, call.receiver, Listing { items: text })
  }

  // An archive's takes in the file that it names.
  if not call.receiver.files(access => access is :either).is_empty() {
    text = values.scalar(@library_reads(call, :unsure, @files_given(call, :unsure)))
    _ = @write_file(call.site, call.receiver, Listing { items: text })
  }

  @write_text(call, call.subject())
}

// An option whose type is a `FileType` gives an open file, under a name from the command line.
fn Tracer.add_argument(edit self, call: LibraryCall) -> Value {
  file = call.arguments.keywords.get("type") else return Value {}
  if file.files(_ => true).is_empty() { return Value {} }

  for shape in call.arguments.any_value().shapes {
    :text(option) = shape else continue
    @store(@shared_fields(Value {}), :named(option.trim_chars("-").replace("-", "_")), file)
  }

  Value {}
}

// `Path.read_text`
fn Tracer.read_text(edit self, call: LibraryCall) -> Value {
  file = @read_path(call.site, call.receiver)
  @as_text(call.site, @with_lines(call.site, file, file_names.of(call.receiver)))
}

// A change to a shelf is a change to its file.
fn Tracer.open_shelf(edit self, call: LibraryCall) -> Value {
  var shelf = @read_path(call.site, @file_subject(call))
  shelf.absorb(@files_at(@file_subject(call)))
  shelf
}

// `io.StringIO` and the like
fn Tracer.make_buffer(edit self, call: LibraryCall) -> Value {
  buffer = @call_unknown(call, may_change_arguments: false)
  for id in @library_result(call.site).objects() { @inputs[id].is_in_memory = true }
  buffer
}

fn Tracer.seek(edit self, call: LibraryCall) -> Value {
  @remove_items(call.site, call.receiver, @whole(call.site, call.arguments.any_value()))
  @write_text(call, call.receiver)
}
