// Tables that have been narrowed to some of their columns, as in `table[["id", "grade"]]`.
//
// Each is an input of its own. If its columns are known, it's traced as a listed file's table that
// only has those.
part of tracer

// The table that's left. Picking reads no column, unless there's only one.
fn Tracer.pick_columns(edit self, site: Site, frame: Value, picked: ColumnNames) -> Value {
  source = @with_items(frame)
  (inputs, views) = (@inputs_in(source), @table_views(source))

  // It only keeps its rows through a method if the whole table would.
  is_kept = not views.is_empty() and inputs.all(id => @inputs[id].origin is :library)
  table = @root_input(:picked(@frame.scope, site), if is_kept { :library } else { :picked })
  @note_from_frame(table)
  @note_read_by_name(frame)

  is_listed = picked.are_all_known
    or (inputs.any(id => @is_listed(id)) and not inputs.any(id => @may_add_columns(id)))
  slots = @slots_of(frame)
  left = if picked.are_all_known {
    Set.of([columns.picked(views, picked.names, name => slots.has(:named(name)))])
  } else {
    views
  }

  for id in table.objects() {
    @note_made(id)
    @note_listed(id, is_listed)
    for view in left { @add_table_view(id, view, is_frame: true) }
    if not is_listed {
      @inputs[id].has_keys = true
      @add_tables(id, Set.of([Table { is_frame: true }]))
    }
  }

  @copy_written(table, frame, picked)

  // The step shows that the scripts name the field, even if nothing follows from it.
  for name in picked.names { _ = @key_read(site, name) }

  if picked.are_all_known and picked.names is [name] {
    return table.influenced_by(@read_named(site, frame, name).influences)
  }

  table.influenced_by(frame.influences)
}

// Gives the table all that the scripts have written to the picked columns, or may have.
fn Tracer.copy_written(edit self, table: Value, frame: Value, picked: ColumnNames) {
  var names = Set.of(picked.names)
  if not picked.are_all_known {
    for id in @inputs_in(frame) { names.add_all(@inputs[id].names_used) }
    for slot in @slots_of(frame) {
      if slot is :named(name) | :presence(name) { names.add(name) }
    }
  }

  Effort.note(:column, names.size)
  for name in names {
    column = values.any_of([@load(frame, :named(name)), @read_input_field(frame, name)])
    if not column.influences.is_empty() or not @slots_of(column).is_empty() {
      @store(table, :named(name), column)
    }
  }

  for slot in @slots_of(frame) {
    if slot is :other | :members | :order or (slot is :presence(name) and names.has(name)) {
      // An input there is a row that the frame was made from, which has every column.
      held = @load(frame, slot)
      @store(table, slot, @only(held, kind => kind is not :input))
    }
  }
}

// A key that can't be worked out may be a list of names, and a label's row has all the columns.
fn Tracer.may_pick_columns(edit self, site: Site, holder: Value, key: Value) -> Value {
  if not @tables.has_frames or holder.shapes.has(:by_position) or not @has_named_columns(holder) {
    return Value {}
  }

  // What's been worked out from known columns has counted them all already.
  tables = @loaded_tables_in(holder)
  is_worked_out = not tables.is_empty() and tables.all(each => each.columns is not none)
  if is_worked_out and @table_views(holder).is_empty() { return Value {} }

  selected = @selection(holder, key)
  is_row = holder.shapes.has(:by_label)
    and selected is none
    and (not key.is_known_text() or @is_label(holder, key))
  given = selected?.columns else key
  may_be_list = @inputs_in(given).any(id => not @is_column_name(id))
  if not is_row and not may_be_list { return Value {} }

  names = @column_names(@load(given, :other)).names
  @pick_columns(site, @without_indexer(holder), ColumnNames { names })
}

// Whether it's got by going through a frame or its heading.
fn Tracer.is_column_name(self, id: Int) -> Bool {
  @inputs[id].depth > 0 and not @inputs[id].tables.is_empty()
}

// What a library makes from tables whose columns are known has no others, unless it's given more.
fn Tracer.keep_columns_known(edit self, call: LibraryCall, result: Value) {
  operands = @with_items(call.operands())
  is_known = not @inputs_in(operands).any(id => @may_add_columns(id))
  for id in result.objects() { @note_listed(id, is_known) }
}

// Whether it may have columns that aren't known. A lone column doesn't, and nor does `int`.
fn Tracer.may_add_columns(self, id: Int) -> Bool {
  input = @inputs[id]
  if input.name is some(name) {
    return models.of_function(name) is :unknown and not frames.makes_tables(models.package_of(name))
  }

  is_column =
    input.is_field_value() and input.tables.is_empty() and @inputs[input.root].is_from_frame
  not (@is_listed(id) or is_column or input.is_mask)
}

// An operator works on all of a frame's cells.
fn Tracer.use_frames(edit self, site: Site, operands: Value) -> Influences {
  frames_used = @only_loaded_frames(operands)
  if frames_used.shapes.is_empty() { Set() } else { @whole(site, frames_used) }
}

// Narrows a value to the frames whose attribute of this name may lead to all their cells, as
// `style` does. So may any that isn't known, if it's none of the columns that have been picked.
fn Tracer.frames_behind(self, holder: Value, name: Str) -> Value {
  if not @tables.has_frames
      or frames.of_attribute(name) is not :column
      or frames.only_shows(name)
      or models.of_method(name) is not :unknown {
    return Value {}
  }

  holder.with_shapes(@only_loaded_frames(holder).shapes.filter(shape => {
    frame = values.of(shape)
    views = @table_views(frame)
    is_no_column = not views.is_empty()
      and views.all(
        view => view.file is none
          and view.naming is not :unknown
          and view.positions_of(name).is_empty()
      )
      and not @slots_of(frame).has(:named(name))
      and @inputs_in(frame).all(id => @is_listed(id))
    (name == "style" or is_no_column) and @inputs_in(frame).all(id => @inputs[id].depth == 0)
  }))
}

fn Tracer.written_columns(self, frame: Value) -> Value {
  values.any_of(@slots_of(frame).filter(slot => slot is :named(_)).map(slot => @load(frame, slot)))
}
