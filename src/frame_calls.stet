// The data frames and columns that the scripts make from others.
part of tracer

// Whether it's sure to be a condition on a frame's rows.
fn Tracer.is_mask(self, value: Value) -> Bool {
  objects = value.objects()
  not objects.is_empty()
    and objects.all(id => @object(id).inputs.any(each => @inputs[each].is_mask))
}

fn Tracer.note_from_frame(edit self, result: Value, is_mask: Bool = false) {
  @tables.has_frames = true
  for id in result.objects() {
    if not replace(edit @inputs[id].is_from_frame, true) { @changes += 1 }
    @inputs[id].is_mask = is_mask
  }
}

// Each frame keeps its own note of the columns that have been added, which takes memory.
fn Tracer.slots_to_copy(self, frame: Value) -> Set<Slot> {
  slots = @slots_of(frame)
  Effort.note(:column, slots.size)
  slots
}

fn Tracer.copy_frame(edit self, site: Site, frame: Value) -> Value {
  Effort.note(:column, @slots_of(frame).size)
  @duplicate(site, frame)
}

// What's worked out from a column is a column too, which can be changed in place.
fn Tracer.as_series(edit self, site: Site, operands: Value, is_mask: Bool) -> Value {
  if not @may_come_from_frame(operands) { return Value {} }

  (series, source) = (@make(site, :opaque), @library_result(site))
  @note_from_frame(source, is_mask)
  for id in source.objects() { @note_listed(id, true) }
  @copy_inputs(series, source)
  series
}

// The column that `round(table["grade"])` and the like give.
fn Tracer.call_on_series(edit self, model: Model, call: LibraryCall) -> Value {
  is_by_cell = frames.works_by_cell(call.name) or (model is :formatting and call.is_method)
  if not @tables.has_frames or model is :unknown or not is_by_cell { return Value {} }

  operands = values.any_of([call.operands(), @load(call.subject(), :other)])
  @as_series(call.site, operands, frames.gives_mask(call.name))
}

// An unknown call may make a frame, which then has the columns that were added to those it's given.
fn Tracer.pass_on_frame(edit self, call: LibraryCall, result: Value) {
  package = call.package()
  source = if package == "numpy" { call.arguments.any_value() } else { call.receiver }
  is_assigned = call.name == "assign" and call.arguments.at(0) is none
  if not (frames.makes_frames(package) or is_assigned or @may_come_from_frame(source)) { return }

  @note_from_frame(result, frames.gives_mask(call.verb()))
  if is_assigned {
    for name, _ in call.arguments.keywords { @mark(result, :presence(name), Set()) }
  }

  given = @with_items(call.operands())
  dropped = @column_names(if call.name == "drop" { call.arguments.any_value() } else { Value {} })
  for slot in @slots_to_copy(given) {
    if slot is :named(name) | :presence(name) and not dropped.names.has(name) {
      @mark(result, :presence(name), @load(given, slot).influences)
    }
  }
}

// A method such as `merge` has used all of a frame, so a later use of its result adds nothing. But
// an exception may only approve this script's use, and the result still has the columns.
fn Tracer.keep_columns_readable(edit self, call: LibraryCall, result: Value) {
  if not @may_come_from_frame(result) or frames.sums_up(call.name) { return }

  script = @scripts[call.site.script].name()
  if not @policy.exceptions.any(exception => exception.names(script)) { return }

  given = @with_items(call.operands())
  has_any = @inputs_in(given).any(id => {
    (@has_every_column(id) or @objects.key_at(id) is :picked(_, _)) and not @is_listed(id)
  })

  for id in result.objects() {
    if has_any and not replace(edit @inputs[id].is_whole_frame, true) { @changes += 1 }
    for view in @table_views(given) {
      @add_table_view(id, View { ..view, may_be_renamed: false }, is_frame: true)
    }
  }
}

// A write to whole rows, or to a column that isn't known, may be to any decision among those.
fn Tracer.expose_decisions(edit self, holder: Value) {
  if not @may_come_from_frame(holder) { return }

  var names = @slots_of(holder).filter_map(slot => {
    if slot is :named(name) | :presence(name) { some(copy name) } else { none }
  })

  // A copy of a column is still that column.
  copies = values.of_objects(holder.objects().filter(id => @object(id).is_copy))
  names.extend(@inputs_in(copies).filter_map(id => copy @inputs[id].key))
  for name in names.filter(each => @decision_named(each) is not none) {
    for slot in [Slot.named(name), :key(name)] { @mark(holder, slot, Set()) }
  }
}

// Whether any change to the object under a key that isn't known may be to this decision. A frame
// that only got its column from `assign`, or by picking, may be sorted in place all the same.
fn Tracer.exposes(self, id: Int, decision: Str) -> Bool {
  slots = @object(id).slots
  slots.has(:named(decision))
    and (slots.has(:key(decision))
      or slots.has(:presence(decision))
      or not @may_come_from_frame(values.of(:object(id))))
}

// The methods of a frame that keep its columns apart. It's none for any other call.
fn Tracer.call_on_frame(edit self, call: LibraryCall) -> Value? {
  if call.is_method and call.name == "insert" { return @insert_column(call) }
  if not call.is_method or not @may_come_from_frame(call.receiver) { return none }

  spread = call.arguments.spread_keywords else Value {}
  match call.name {
    "assign" if @inputs_in(spread).is_empty() => @assign_columns(call)
    // These only fetch a frame's rows.
    "collect" | "compute" | "to_pandas"
      if @inputs_in(call.receiver).all(id => @has_every_column(id) and not @is_listed(id)) =>
        @copy_frame(call.site, call.receiver).influenced_by(call.arguments.any_value().influences)
    "eval" => @evaluate_columns(call)
    "groupby" => @group_rows(call)
    "filter" | "select" => @pick_by_method(call, "items")
    "reindex" if call.arguments.at(0) is none => @pick_by_method(call, "columns")
    else => none
  }
}

// Each function is given the copy as the keywords before it have left that.
fn Tracer.assign_columns(edit self, call: LibraryCall) -> Value {
  (site, frame) = (call.site, @copy_frame(call.site, call.receiver))
  for (keyword, value) in @keywords_of(call.arguments) {
    column = @column_from(site, value, frame)
    if keyword is some(name) {
      @note_keys(frame, values.of(:text(name)))
      @write_named(site, frame, name, column)
    } else {
      @write_key(site, frame, values.of(:scalar), column)
    }
  }

  frame
}

// `table.filter(["id", "grade"])` and the like, if they're given nothing else.
fn Tracer.pick_by_method(edit self, call: LibraryCall, keyword: Str) -> Value? {
  names = try @parameter(call, 0, [keyword])
  is_alone = names.shapes == call.arguments.any_value().shapes
  if is_alone { @pick_by_names(call.site, call.receiver, names) } else { none }
}

// It's none unless they're a list of names that are all known.
fn Tracer.pick_by_names(edit self, site: Site, frame: Value, names: Value) -> Value? {
  if @column_names(names).are_all_known { @read_selection(site, frame, names) } else { none }
}

// `table.groupby("course")` is traced as a copy whose rows those columns have picked.
fn Tracer.group_rows(edit self, call: LibraryCall) -> Value? {
  (site, frame) = (call.site, call.receiver)
  by = @column_names(try @parameter(call, 0, ["by"]))
  if not by.are_all_known { return none }

  var causes = @as_key(site, frame, call.arguments.any_value())
  for name in by.names {
    causes.add_all(@whole(site, @read_named(site, frame.without_influences(), name)))
  }

  // Its methods can't change the frame, so it has none of the keys that would expose a decision.
  groups = @make(site, :opaque)
  @copy_inputs(groups, frame)
  for slot in @slots_to_copy(frame) {
    if slot is not :key(_) { @store(groups, slot, @load(frame, slot)) }
  }

  @mark(groups, :members, causes)
  groups.influenced_by(frame.influences.union(causes))
}
