// The names by which a script reads a listed file's columns.
part of tracer

// Notes the items of a list or a tuple that's written out, in case they name some columns.
fn Tracer.spell_out(edit self, list: Value, items: [Value]) {
  if @policy.inputs.is_empty() { return }

  names = items.filter_map(item => {
    if item.shapes.keys() is [:text(name)] and not item.may_be_none {
      some(copy name)
    } else {
      none
    }
  })

  spelling: Naming = if names.size == items.size { :given(names) } else { :unknown }
  for id in list.objects() {
    if @object(id).spellings.add(spelling) and @object(id).spellings.size > 1 { @changes += 1 }
  }
}

// `"id name grade".split()`
fn Tracer.spell_split(edit self, call: LibraryCall, list: Value) {
  words = match (call.receiver.shapes.keys(), call.arguments.any_value().shapes.keys()) {
    ([:text(text)], []) => text.words().map(word => values.of(:text(word)))
    ([:text(text)], [:text(mark)]) if not mark.is_empty() =>
      text.split_text(mark).map(word => values.of(:text(word)))
    else => [Value {}]
  }

  if call.name != "split" { return }

  @spell_out(list, words)
  for id in list.objects() {
    @object(id).items = words.filter(word => not word.shapes.is_empty())
  }
}

// Each list of names that it may be, if they're all written out.
fn Tracer.spellings(self, names: Value) -> Set<Naming> {
  var found = Set<Naming>()
  for shape in names.shapes {
    if shape is :object(id)
        and @object(id).writes.is_empty()
        and not @object(id).spellings.is_empty() {
      found.add_all(@object(id).spellings)
    } else {
      found.add(:unknown)
    }
  }

  found
}

// The rows that it is, if it may be a heading in which no name has been moved or replaced.
fn Tracer.heading_views(self, heading: Value) -> Set<View> {
  rows = @rows_among(heading)
  views = @row_views(rows)
  is_plain = heading.shapes.difference(rows.shapes)
      .all(shape => shape is :object(id) and @inputs.has(id))
    and views.all(view => view.shift is not :moved)
  if is_plain { views } else { Set() }
}

// Whether the scripts have put a text of their own among its cells.
fn Tracer.has_own_text(self, row: Value) -> Bool {
  @slots_of(row).any(slot => {
    slot is :other | :position(_)
      and @load(row, slot).shapes.any(shape => shape is :text(text) and not text.is_empty())
  })
}

// These rows or records, once their columns have been given those names in order. A text that
// the scripts have put in a heading may stand for any column, unless the caller sees to that.
fn Tracer.renamed(
  self,
  views: Set<View>,
  names: Value,
  are_texts_traced: Bool = false,
) -> Set<View> {
  headings = @heading_views(names)
  if not headings.is_empty()
      and (are_texts_traced or not @has_own_text(names))
      and views.all(view => headings.any(heading => heading.columns == view.columns))
      and headings.all(heading => views.any(view => heading.columns == view.columns)) {
    return Set.of(views.keys().flat_map(view => {
      headings
        .filter(heading => heading.columns == view.columns)
        .map(heading => View { ..view, naming: heading.naming, may_be_renamed: true })
    }))
  }

  var spellings = @spellings(names)
  if names.may_be_none or names.shapes.is_empty() { spellings.add(:heading) }
  Set.of(views.keys().flat_map(view => spellings.map(naming => View {
    ..view,
    naming: if view.shift is :moved { :unknown } else { naming },
  })))
}

// `reader.fieldnames`
fn Tracer.read_fieldnames(edit self, reader: Value) {
  for id in @inputs_in(reader) {
    for view in copy @inputs[id].views {
      if view.part is not :records { continue }
      @add_view(@input_part(id, "fieldnames", 0), View { ..view, part: :row, is_heading: true })
    }
  }
}

// `reader.fieldnames = names`
fn Tracer.write_fieldnames(edit self, reader: Value, names: Value) {
  for id in @inputs_in(reader) {
    records = @inputs[id].views.filter(view => view.part is :records)
    for view in @renamed(records, names) { @add_view(id, view) }
  }
}

// The views of an input's items. A reader's names may have been changed in place.
fn Tracer.item_views(self, id: Int) -> List<View> {
  if @inputs[id].views.is_empty() { return [] }

  is_changed = @objects.get(:input_part(id, "fieldnames", 0)) is some(names)
    and not names.writes.is_empty()
    and names.shift is not :longer
  @inputs[id].views
    .filter_map(view => if view.library is none { view.item() } else { @as_left(view).item() })
    .map(view => if is_changed { View { ..view, naming: :unknown } } else { view })
}

fn Tracer.record_views(self, id: Int) -> Set<View> {
  @views(values.of(:object(id))).filter(view => view.part is :record | :table)
}

// `is_own` is whether the record has something else of that name.
fn Tracer.read_named_columns(
  edit self,
  site: Site,
  views: Set<View>,
  name: Str,
  is_own: Bool,
) -> Influences {
  var causes = Influences()

  // A record may have been merged from several files.
  is_known = is_own or views.any(view => not view.positions_of(name).is_empty())
  for view in views {
    positions = view.positions_of(name)
    causes.add_all(@read_columns(site, positions.map(at => view.columns[at])))
    others = view.unnamed()
    if (view.naming is :unknown or not is_known) and not others.columns.is_empty() {
      causes.add_all(@read_all_columns(site, :reads_unknown_key, Set.of([others])))
    }
  }

  causes
}

// Reads the columns that a record's key or attribute stands for.
fn Tracer.read_listed_name(edit self, site: Site, holder: Value, name: Str) -> Influences {
  var causes = Influences()

  // A slice of a table is traced as a list of its items.
  var records = @only_parts(holder, part => part is :record | :table)
  if @tables.are_loaded {
    records.absorb(@only_parts(@items_given(holder), part => part is :table))
  }

  for id in records.objects() {
    is_own = @object(id).slots.has(:named(name))
      or @object(id).inputs.any(each => @inputs[@inputs[each].root].added_columns.has(name))
      or models.of_method(name) is not :unknown
      or not @class_member(@object(id).classes.keys(), name).shapes.is_empty()
    causes.add_all(@read_named_columns(site, @record_views(id), name, is_own))
  }

  causes
}

// A row has keys if it's been written to a file and read back by name. Any list of texts that was
// written beside it may be its heading.
fn Tracer.read_row_by_name(edit self, site: Site, holder: Value, name: Str) -> Influences {
  views = @row_views(holder).filter(view => not view.is_parsed)
  if views.is_empty() { return Set() }

  var namings = @spellings(@only(holder, kind => kind is :list)).filter(each => each is :given(_))
  if namings.is_empty() { namings.add(:heading) }
  records = views.keys().flat_map(view => namings.map(naming => View {
    ..view,
    naming: if view.shift is :moved { :unknown } else { naming },
    may_be_renamed: true,
  }))

  @read_named_columns(site, Set.of(records), name, is_own: @slots_of(holder).has(:named(name)))
}

// Whether that's only a record's own name for the field.
fn Tracer.stands_for(self, id: Int, name: Str, field: Str) -> Bool {
  views = @record_views(id)
  not views.is_empty() and views.all(view => {
    view.positions_of(name) is [at] and view.columns[at].equals_no_case_ascii(field)
  })
}

// `Applicant(*row)`, whose fields then stand for the row's columns.
fn Tracer.name_by_fields(edit self, site: Site, instance: Value, row: Value, names: List<Text>) {
  views = @row_views(row).map(view => {
    View { ..view, part: :record, naming: :given(names), may_be_renamed: true }
  })

  @add_columns(site, instance, row, Set.of(views))
}

// `Applicant._make(row)`. It's none for any other call.
fn Tracer.make_from_row(edit self, site: Site, class: Value, arguments: Arguments) -> Value? {
  [row] = arguments.positional else return none
  if @width_of(row) is none or @only(class, kind => kind is :class).shapes != class.shapes {
    return none
  }

  var cells = Arguments {}
  @spread(site, row, edit cells)
  @call(site, class, cells)
}

// The fields of `namedtuple(name, names)`, if they're a listed file's heading or are written out.
fn Tracer.field_names(self, names: Value) -> List<Text>? {
  if @policy.inputs.is_empty() { return none }
  if @spellings(names).keys() is [:given(given)] { return copy given }

  [view] = @heading_views(names).keys() else return none
  is_sure = @width_of(@rows_among(names)) is not none and not @has_own_text(names)
  if is_sure and view.naming is :heading { copy view.columns } else { none }
}
