// Tables that a library has loaded, such as data frames and arrays.
//
// `table[0]` may be a row that's then read by name, or it may be a column. So most reads by
// position are judged at the end, by what was done with the item.
part of tracer

type Tables {
  are_loaded: Bool = false,  // whether any input is part of a table that a library has loaded
  has_frames: Bool = false,  // whether any comes from a data frame
  row_keys: Map<Site, RowKey> = Map(),  // by where a variable is set to one
  merges: Map<Int, Merge> = Map(),  // by the frame that each gives
}

fn Tracer.add_tables(edit self, id: Int, tables: Set<Table>) {
  for each in tables {
    if not @inputs[id].tables.add(each) { continue }
    @tables.are_loaded = true
    @changes += 1
  }
}

fn as_arrays(tables: Set<Table>) -> Set<Table> {
  Set.of(tables.map(each => Table { ..each, is_frame: false }))
}

// A read that may be of any of these tables' cells.
fn Tracer.read_table_cells(edit self, site: Site, tables: Set<Table>, pick: Pick) -> Influences {
  if tables.is_empty() { return Set() }

  if tables.any(each => each.columns is none) {
    @has_sheets = true
    return @read_cells(site, pick)
  }

  @read_fields(site, :reads_unknown_key, field => tables.any(each => each.may_hold(field)))
}

// Notes that a call's result is a table from one of these files. Returns the cells that it picks by
// position.
fn Tracer.load_table(edit self, call: LibraryCall, files: Names, result: Value) -> Influences {
  package = call.package()
  is_frame = frames.makes_frames(package)
  @load_listed_table(call, files, result, is_frame)
  for id in result.objects() {
    if not @is_listed(id) { @add_tables(id, Set.of([Table { is_frame }])) }
    @inputs[id].has_default_labels = is_frame
      and not call.arguments.keywords.has("index_col")
      and call.arguments.spread_keywords is none
  }

  // What another library gives may be no table, but something that it's worked out from one.
  if not frames.makes_tables(package) and not @table_views(result).is_empty() {
    return @note_use(call.site, @inputs_in(result), :loaded)
  }

  tables = @loaded_tables_in(result)
  option = if is_frame { "index_col" } else { "usecols" }
  picked = @with_items(call.arguments.keywords.get(option) else return Set())
  is_seen =
    not is_frame or @scripts.any(script => script.module.names_used.any(frames.may_use_index))
  is_by_position = picked.shapes.any(shape => shape is :number(_) | :scalar)
  if is_seen and is_by_position { @read_table_cells(call.site, tables, :fixed) } else { Set() }
}

// `pandas.read_csv` and the like, which read no column but those that they're told to pick or index
// by.
fn Tracer.read_csv(edit self, call: LibraryCall) -> Value {
  index = Arguments.of([@keyword(call.site, call.arguments, "index_col") else Value {}])
  path = @file_subject(call)
  (files, frame) = (file_names.of(path), @read_path(call.site, path))
  @note_from_frame(frame)
  for id in frame.objects() { @inputs[id].is_whole_frame = true }
  causes = @mentioned_fields(call.site, index).union(@load_table(call, files, frame))
  if not causes.is_empty() { @mark(frame, :presence("index"), causes) }
  used = call.arguments.keywords.get("usecols") else Value {}
  (@pick_by_names(call.site, frame, used) else frame).influenced_by(causes)
}

// A loader that isn't modeled gives a frame with any columns, unless a query or a list picks them.
// Picking them that way has read them.
fn Tracer.note_whole_frame(edit self, call: LibraryCall, use: FileUse, result: Value) {
  is_loader = (use is :reads and frames.makes_frames(call.package()))
    or (call.name == "parse" and @may_come_from_frame(call.receiver))
  are_named = ["usecols", "columns"].any(option => {
    call.arguments.keywords.get(option) is some(names) and @column_names(names).are_all_known
  })

  if not is_loader or are_named { return }

  for id in result.objects() { @inputs[id].is_whole_frame = @inputs[id].queries.is_empty() }
}

// Whether it's such a frame, or one of its rows, and so may hold any field if it isn't listed.
fn Tracer.has_every_column(self, id: Int) -> Bool {
  @inputs[id].key is none and @inputs[@inputs[id].root].is_whole_frame
}

// `table[name]` or `table.loc[rows, name]`, for a name that can't be worked out.
fn Tracer.read_any_column(edit self, site: Site, holder: Value, key: Value) -> Influences {
  picks_rows =
    holder.shapes.has(:by_position) or (holder.shapes.has(:by_label) and not @is_pair(key))
  if not (@tables.has_frames or @tables.are_loaded) or picks_rows or key.is_literal() {
    return Set()
  }

  // A heading also shows a frame, such as a workbook's sheet or one from another library.
  may_have_any = @inputs_in(holder).any(id => {
    has_heading = @inputs[id].names_used.has("columns")
      and @inputs[@inputs[id].root].tables.any(each => each.columns is none)
    not @is_listed(id) and (has_heading or @has_every_column(id))
  })

  if may_have_any { @read_fields(site, :reads_unknown_key, _ => true) } else { Set() }
}

// An unknown call may load a table from these files, or make one from another.
fn Tracer.call_on_table(
  edit self,
  call: LibraryCall,
  use: FileUse,
  files: Names,
  result: Value,
) -> Influences {
  (package, name) = (call.package(), call.verb().lower_ascii())
  is_listed = use is :unsure | :opens | :reads and files.any(file => @is_listed_name(file))
  is_other_kind = grids.opens_book(package, name)
    or (grids.of_own_call(name) is not none and not (is_listed and package == "pandas"))
    or result.objects().any(id => not @inputs[id].queries.is_empty())
  if (is_listed or frames.loads_table(package, use, files))
      and not is_other_kind
      and not frames.only_names_file(package, name)
      and not call.arguments.is_result_unused
      and call.operands().files(_ => true).is_empty() {
    return @load_table(call, files, result)
  }

  for view in @paired_table(call).union(@kept_table(call)) {
    for id in result.objects() { @add_table_view(id, view, is_frame: true) }
  }

  if not @tables.are_loaded { return Set() }

  given = call.arguments.any_value()
  var tables = @loaded_tables_in(call.receiver)
  if frames.makes_tables(package) or grids.hands_on(name) {
    tables.add_all(@loaded_tables_in(@with_items(given)))
  }

  if frames.gives_rows(name) or package == "numpy" { tables = as_arrays(tables) }
  for id in result.objects() { @add_tables(id, tables) }
  if not tables.is_empty() and @may_come_from_frame(result) { @keep_columns_known(call, result) }

  is_picking =
    frames.picks_column(name) and not given.is_known_text() and not given.shapes.is_empty()
  if is_picking { @read_table_cells(call.site, tables, :fixed) } else { Set() }
}

// Notes that a table, or a row of one, is read by a column's name. To have picked such a row by
// position is then no read of a column.
fn Tracer.note_read_by_name(edit self, holder: Value) {
  if not @tables.are_loaded { return }

  for id in @inputs_in(@with_items(holder)) { @inputs[id].is_read_by_name = true }
}

fn Tracer.read_table_attribute(edit self, site: Site, holder: Value, name: Str) -> Influences {
  var causes = Influences()
  if not @tables.are_loaded { return causes }

  attribute = frames.of_attribute(name)
  if attribute is :column { @note_read_by_name(holder) }
  if attribute is :column | :other { return causes }

  // The columns that the scripts have added are among its cells.
  if attribute is :cells and @loaded_tables_in(holder).any(each => each.is_frame) {
    causes.add_all(@stored_values(site, holder).influences)
  }

  for id in @inputs_in(holder) {
    (tables, part) = (copy @inputs[id].tables, @input_part(id, name, 0))
    @add_tables(part, as_arrays(tables))
    for view in @inputs[id].views.filter(view => view.part is :table and attribute is :indexer) {
      @add_view(part, view)
    }

    from_frames = tables.filter(each => each.is_frame)
    if from_frames.is_empty() { continue }

    if attribute is :heading {
      step = @step(site, :reads_cells, Set())
      @cells.headed.add(step)
      causes.add(step)
    } else if name == "T" or (name == "values" and tables.any(each => each.columns is not none)) {
      causes.add_all(@read_table_cells(site, from_frames, :fixed))
    } else if name == "values" {
      @add_level(part, :rows)
    }
  }

  causes
}

// `table[:, 1]`, `table[[0, 1]]` and the like
fn Tracer.read_table_key(edit self, site: Site, holder: Value, key: Value) -> Influences {
  if key.shapes.any(shape => shape is :text(_)) { @note_read_by_name(holder) }
  if not @tables.are_loaded { return Set() }

  // As in `table[-1]`
  is_constant = key.influences.is_empty() and key.shapes.has(:scalar)
  if is_constant or key.shapes.any(shape => shape is :number(_)) {
    // Going through a data frame gives the names of its columns, too.
    items = @items_given(holder)
    headings = @headings_in(items).union(@loaded_tables_in(items).filter(each => each.is_frame))
    if not headings.is_empty() { return @read_table_cells(site, headings, :fixed) }
  }

  tables = @loaded_tables_in(holder)
  if tables.is_empty() { return Set() }
  if is_constant { return @note_use(site, @inputs_in(holder), :position(-1)) }

  var column = @load(@only(key, kind => kind is :tuple), :position(1))
  has_array = tables.any(each => not each.is_frame)
  is_by_position = has_array and not column.shapes.is_empty() and not column.is_known_text()
  column.absorb(@items_given(values.any_of([column, @only(key, kind => kind is :list)])))

  if is_by_position or column.shapes.any(shape => shape is :number(_)) {
    return @read_table_cells(site, tables, :fixed)
  }

  Set()
}

// Going through an array's row, which may be on the way to pairing it with a heading.
fn Tracer.walk_table_row(edit self, site: Site, holder: Value) -> Influences {
  if not @tables.are_loaded { return Set() }

  rows = @inputs_in(holder).filter(id => @inputs[id].depth > 0 and not @inputs[id].is_read_by_name)
  arrays = @loaded_tables_in(values.of_objects(rows.keys())).filter(each => not each.is_frame)
  walk = @read_table_cells(site, arrays, :walking)
  for step in walk { @cells.table_rows.get_or_insert(step, Set()).add_all(rows) }
  walk
}

// Whether a walk turned out to be through lists of records, and not through rows.
fn Tracer.walks_records(self, step: Int) -> Bool {
  @cells.table_rows.get(step)?.all(id => {
    @inputs[id].levels.is_empty()
      and @inputs[id].item is some(item)
      and @inputs[item].is_read_by_name
  }) else false
}

// The tables whose `columns` it may be, or be one of.
fn Tracer.headings_in(self, value: Value) -> Set<Table> {
  headings = @inputs_in(value).filter(id => @inputs[id].key == "columns")
  @loaded_tables_in(values.of_objects(headings.keys()))
}

// `table.columns[1:]`
fn Tracer.cut_heading(edit self, site: Site, holder: Value) -> Influences {
  @read_table_cells(site, @headings_in(@with_items(holder)), :fixed)
}

// Whether this use of a table may pick a column that holds the field.
fn Tracer.picks_table_column(self, input: Input, use: Use, field: Str) -> Bool {
  if use is not :position(_) { return false }

  id = input.item else return false
  item = @inputs[id]

  // An array's row is judged where its own items are read, unless a library is given it.
  is_row = input.depth == 0 and item.item is not none and @object(id).passed_to.is_empty()
  not item.is_read_by_name
    and input.tables.any(each => each.may_hold(field) and (each.is_frame or not is_row))
}
