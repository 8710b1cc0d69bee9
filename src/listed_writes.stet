// What takes a file's earlier contents to another file, without the scripts reading them.
part of tracer

// These names, and those of the files whose earlier contents they may now have.
fn Tracer.with_sources(self, take names: Names) -> Names {
  var size = 0
  while size < names.size {
    size = names.size
    Effort.note(:scan, @files.copied_from.size)
    for target, sources in @files.copied_from {
      if names.any(name => file_names.may_be_same(name, target)) { names.add_all(sources) }
    }
  }

  names
}

fn Tracer.note_copy(edit self, sources: Names, targets: Names) {
  if @policy.inputs.is_empty() { return }

  // A file that the scripts have made, such as a temporary one, has only what they wrote.
  for source in sources {
    if source is not none and @files.made.has(source) and not @is_listed_name(source) { continue }
    for target in targets {
      if @files.copied_from.get_or_insert(target, Set()).add(source) { @changes += 1 }
    }
  }
}

// What an unknown call that writes these files may put in them from the files that it's given.
fn Tracer.library_copies(edit self, call: LibraryCall, use: FileUse, names: Names) {
  if @policy.inputs.is_empty() { return }

  site = call.site
  if use is :writes {
    var sources = Names()
    for view in @sheet_views(call.receiver) { sources.add(@file_name(view)) }
    if not @levels(call.receiver).is_empty() { sources.add(none) }
    return @note_copy(sources, names)
  }

  // What's already open is used whole.
  if not call.operands().files(_ => true).is_empty() { return }

  // Another program may well put a file's lines in another order.
  is_program = call.package() is "os" | "subprocess"

  // A whole command may look like a file's name.
  files = names.filter(name => @is_listed_name(name) or name?.has(' ') != true)
  for target in files {
    for view in @listed_views(Set.of([copy target]), :rows) { @rearrange(view.file) }
    sources = files.filter(name => is_program or name != target)
    views = @listed_views(sources, :rows)
    has_unlisted = @is_listed_name(target) and not sources.all(name => @is_listed_name(name))
    if views.is_empty() and not has_unlisted { continue }

    causes =
      @read_fields(site, :reads_cells, field => has_unlisted or views.any(view => view.has(field)))
    added = Listing { items: values.scalar(copy causes), members: causes }
    @extend(site, @files_named(Set.of([copy target])), added)
  }
}
