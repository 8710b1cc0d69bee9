// The keys of a data frame that pick rows, columns or both, as in `table.loc[rows, "score"]`.
part of tracer

// What a key picks from. `rows` is none if it only picks columns.
type Selection { frame: Value, rows: Value?, columns: Value }

// The names that a key gives for columns. Unless those are all known, it may pick others too.
type ColumnNames { names: List<Text> = [], are_all_known: Bool = false, has_number: Bool = false }

// `table.loc` and the like give access to the table itself by key.
fn Tracer.read_indexer(self, holder: Value, name: Str) -> Value {
  shape = frames.indexer(name) else return Value {}
  var table = @only_possible_tables(holder)
  if not table.shapes.is_empty() { table.shapes.add(shape) }
  table
}

// The table that an indexer is of. One input stands for the `loc` of all its copies and columns.
fn Tracer.without_indexer(self, holder: Value) -> Value {
  if not holder.shapes.has(:by_label) and not holder.shapes.has(:by_position) { return holder }

  holder.with_shapes(holder.shapes.filter(shape => match shape {
    :by_label | :by_position => false
    :object(id) => frames.indexer(@inputs.get(id)?.key else "") is none
    else => true
  }))
}

fn Tracer.is_list(self, key: Value) -> Bool {
  not key.shapes.is_empty()
    and @only(key, kind => kind is :list | :iterator).shapes.size == key.shapes.size
}

fn Tracer.is_pair(self, key: Value) -> Bool {
  not key.shapes.is_empty() and @only(key, kind => kind is :tuple).shapes.size == key.shapes.size
}

// A frame calls a function that's its key, or is either of a pair, and goes by what that returns.
fn Tracer.evaluate_key(edit self, site: Site, holder: Value, source: Expression) -> Value {
  key = @evaluate(source)
  if key.objects().is_empty() and @functions_in(key).shapes.is_empty() { return key }

  may_be_frame = holder.is_scalar()
    or @may_come_from_frame(holder)
    or @inputs_in(holder).any(id => @is_filled(id))
  if not may_be_frame { return key }

  frame = @without_indexer(holder)
  is_pair = @is_pair(key)
  (rows, columns) = (@load(key, :position(0)), @load(key, :position(1)))
  var picked = if is_pair and not @functions_in(values.any_of([rows, columns])).shapes.is_empty() {
    @make_tuple(site, [@applied(site, rows, frame), @applied(site, columns, frame)])
      .influenced_by(key.influences)
  } else {
    @applied(site, key, frame)
  }

  if holder.shapes.has(:by_label) {
    picked.influences.add_all(@use_by_library(site, if is_pair { rows } else { key }, frame))
  }

  picked
}

// It's none for any other key, or if the holder may as well be a dict whose keys are pairs.
fn Tracer.selection(self, holder: Value, key: Value) -> Selection? {
  if holder.shapes.has(:by_position) { return none }

  is_by_label = holder.shapes.has(:by_label)
  if @is_list(key) and not is_by_label and not @only_possible_tables(holder).shapes.is_empty() {
    return Selection { frame: holder, rows: none, columns: key }
  }

  if not @is_pair(key) or not (is_by_label or not @loaded_tables_in(holder).is_empty()) {
    return none
  }

  Selection {
    frame: @without_indexer(holder),
    rows: @load(key, :position(0)),
    columns: @load(key, :position(1)),
  }
}

fn Tracer.column_names(self, columns: Value) -> ColumnNames {
  lists = @only(columns, kind => kind is :list | :tuple | :iterator)
  var given = values.any_of([columns, @items_given(lists), @load(lists, :other)])
  given.shapes.remove_all(lists.shapes)
  ColumnNames {
    names: given.shapes.filter_map(shape => {
      if shape is :text(name) { some(copy name) } else { none }
    }),
    are_all_known: given.is_known_text(),
    has_number: given.shapes.any(shape => shape is :number(_) | :index(_)),
  }
}

// What decides which cells a key picks. That includes any labels that the scripts have given the
// rows.
fn Tracer.picked_by(edit self, site: Site, frame: Value, key: Value) -> Influences {
  @as_key(site, frame, key).union(@load(frame, :named("index")).influences)
}

// `table[condition]` is a copy whose rows that has picked, and so is a part of its heading. It's
// none for any other key.
fn Tracer.read_rows(edit self, site: Site, holder: Value, key: Value) -> Value? {
  if not @tables.has_frames or not @is_mask(key) { return none }

  frame = @without_indexer(holder)
  is_frame = @may_come_from_frame(frame)
    and frame.objects().all(id => @object(id).kind is :input | :opaque)
    and (@loaded_tables_in(frame).all(each => each.is_frame) or not @headings_in(frame).is_empty())
  if not is_frame { return none }

  rows = @copy_frame(site, frame)
  for id in rows.objects() { @object(id).is_filtered = true }
  rows.influenced_by(@as_key(site, frame, key))
}

// `table.loc[rows, "grade"]` or `table[["id", "grade"]]`. It's none for any other key.
fn Tracer.read_selection(edit self, site: Site, holder: Value, key: Value) -> Value? {
  Selection { frame, rows, columns } = try @selection(holder, key)
  picked = @column_names(columns)
  if columns.is_known_text() {
    cells = picked.names.map(name => @read_named(site, frame, name))
    return values.any_of(cells).influenced_by(@picked_by(site, frame, key))
  }

  are_names = picked.are_all_known
    or (not picked.has_number and (holder.shapes.has(:by_label) or @has_named_columns(frame)))
  if not are_names or not (@is_list(columns) or @is_pair(columns)) { return none }

  table = @pick_columns(site, frame, picked)

  for id in table.objects() {
    @inputs[id].has_default_labels = rows is none and @has_default_labels(frame)
  }

  // One label gives a row, and going through that gives its cells.
  if rows is some(labels) and not @is_mask(labels) and not @is_list(labels) {
    for id in table.objects() { @inputs[id].has_keys = true }
  }

  table.influenced_by(@picked_by(site, frame, key))
}

// What's written to by key. A write to a column's `values` is a write to the column.
fn Tracer.evaluate_written(edit self, holder: Expression) -> Value {
  :attribute(source, "values") = holder.form else return @evaluate(holder)
  column = @evaluate(source)
  if @may_come_from_frame(column) { column } else { @evaluate(holder) }
}

// `holder[key] = value`, which sets each column that the key names.
fn Tracer.write_subscript(
  edit self,
  site: Site,
  holder: Value,
  key: Value,
  value: Value,
  are_rows_own: Bool,
) {
  Selection { frame, rows, columns } = @selection(holder, key) else {
    var widened = copy key
    if @is_label(holder, key) { widened.shapes.add(:scalar) }
    return @write_key(site, @without_indexer(holder), widened, value)
  }

  picked = @column_names(columns)
  causes = @picked_by(site, frame, key)
  placed = value.influenced_by(causes.union(@use_frames(site, value)))
  for name in picked.names { @write_key(site, frame, values.of(:text(name)), placed) }

  if not picked.are_all_known {
    @write_key(site, frame, key, value)
  } else if rows is some(labels) and @may_be_label(labels) {
    @add_row(site, frame, labels, causes, are_rows_own)
  }
}

// Whether it's `table.loc["A1"]`, whose key may look like a column's name but picks a whole row.
fn Tracer.is_label(self, holder: Value, key: Value) -> Bool {
  if not holder.shapes.has(:by_label) or not key.is_known_text() { return false }

  tables = @inputs_in(@only_loaded_frames(holder))
  not tables.is_empty() and tables.all(id => @inputs[id].depth == 0)
}

// Only an array or a column can be written to by key, so that's what a plain value must be if it
// is. It has no object, so the change goes to the place that it was read from.
fn Tracer.write_to_scalar(edit self, place: Expression, changed: Value) {
  match place.form {
    :attribute(table, name) if frames.indexer(name) is not none => @write_to_scalar(table, changed)
    :variable(_) | :attribute(_, _) | :subscript(_, _) => @assign(place, changed)
    else => {}
  }
}
