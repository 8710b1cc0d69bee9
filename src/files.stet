// Files. Each time one is opened it's a new input, which also holds what the scripts have written
// to any file that it may be. So one script's order reaches another that reads its output.
part of tracer

fn Tracer.open_file(edit self, call: LibraryCall) -> Value {
  site = call.site
  path = call.subject()
  file = @root_input(:made(@frame.scope, site, :input), :file)

  names = file_names.of(path)
  for name in names {
    contents = @objects.position_or_insert(:file_contents(name), Object { kind: :list })
    @files[name] = contents
    for id in file.objects() { @inputs[id].contents.add(contents) }
  }

  @copy_into(file, @written_to(names))
  file.influenced_by(path.influences)
}

// All that a read of a file with one of these names may find.
fn Tracer.written_to(self, names: Names) -> Value {
  found = @files.filter((written, _) => names.any(name => file_names.may_be_same(written, name)))
  values.of_objects(found.values())
}

// Where a write goes. What wasn't opened as a file, such as a `StringIO`, holds its own contents.
fn Tracer.contents_of(self, file: Value) -> Value {
  var contents = file.without_shapes()
  for id in file.objects() {
    if @inputs.get(id) is some(input) and input.origin is :file {
      for each in input.contents { contents.shapes.add(:object(each)) }
    } else {
      contents.shapes.add(:object(id))
    }
  }

  contents
}

// `json.load`, `csv.DictReader` and the like only parse the file, so they give the same input.
fn Tracer.parse_file(edit self, call: LibraryCall) -> Value {
  var parsed = call.subject().influenced_by(call.operands().influences)
  if parsed.has_scalar() { parsed.absorb(@library_result(call.site)) }

  parsed
}

fn Tracer.write_file(edit self, site: Site, file: Value, rows: Listing) -> Value {
  @extend(site, @contents_of(file), rows)
  Value {}
}

// `print`, `write` and the like
fn Tracer.write_text(edit self, call: LibraryCall, file: Value) -> Value {
  text =
    values.scalar(@whole(call.site, Arguments { ..call.arguments, keywords: Map() }.any_value()))
  @write_file(call.site, file, Listing { items: text })
}

// `json.dump(value, file)`
fn Tracer.dump(edit self, call: LibraryCall) -> Value {
  value = call.argument(0)
  file = call.arguments.at(1) else call.arguments.keywords.get("fp") else Value {}
  @copy_into(@contents_of(file), value)
  @write_file(call.site, file, Listing { items: part_of_scalar(value), members: value.influences })
}
