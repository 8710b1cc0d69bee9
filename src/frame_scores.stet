// The methods of a data frame that make a decision's column, by changing it, naming it or looking
// it up in another table.
part of tracer

// A merge that may have looked up a column which no script sets.
type Merge { site: Site, causes: Influences }

// What a merge's frame is seen to be, in the order that shows which one is the applicants'.
type Side { is_loaded: Bool, has_id: Bool, is_first: Bool }

Side is Ordered

fn Tracer.make_column(edit self, site: Site, name: Str, causes: Influences) {
  @decide(site, name, Value {}.after(@step(site, :assigns(name), causes)))
}

// Whether the scripts have put this column in the frame, or its file is listed with it.
fn Tracer.has_frame_column(self, frame: Value, name: Str) -> Bool {
  @slots_of(frame).any(slot => slot is :named(each) | :presence(each) and each == name)
    or @table_views(frame).any(view => not view.positions_of(name).is_empty())
}

fn Tracer.column_steps(self, frame: Value, name: Str) -> Influences {
  @load(frame, :named(name)).influences.union(@load(frame, :presence(name)).influences)
}

// `table.insert(0, "score", marks)`. It's none unless it's given a column's name and its value.
fn Tracer.inserted_column(edit self, call: LibraryCall) -> (Value, Value)? {
  (name, value) = (try @parameter(call, 1, ["column"]), try @parameter(call, 2, ["value"]))
  is_frame = @may_come_from_frame(call.receiver)
    or name.shapes.any(shape => shape is :text(text) and @decision_named(text) is not none)
  if is_frame { (name, value) } else { none }
}

fn Tracer.insert_column(edit self, call: LibraryCall) -> Value? {
  (name, value) = try @inserted_column(call)
  position = @parameter(call, 0, ["loc"]) else Value {}
  @write_key(call.site, call.receiver, name, value.influenced_by(position.influences))
  Value {}
}

// `table.eval("score = grade * 2")`. It's none unless each of its lines is sure to set a column.
fn Tracer.evaluate_columns(edit self, call: LibraryCall) -> Value? {
  (site, text) = (call.site, try @parameter(call, 0, ["expr"]))
  if not text.is_known_text() { return none }

  formulas = @texts_in(site, copy text).flat_map(each => frames.formulas(each))
  if formulas.is_empty() or formulas.any(formula => formula.column is none) { return none }

  var frame = @copy_frame(site, call.receiver)
  if @may_be_on(call, "inplace") { frame.absorb(call.receiver) }

  given = call.arguments.any_value()
  for formula in formulas {
    var used = copy given
    for name in formula.columns { used.absorb(@read_named(site, frame, name)) }
    for name in formula.variables { used.absorb(@read_variable(site, name)) }

    var column = values.scalar(@whole(site, used))
    column.absorb(@as_series(beside(site), frame, is_mask: false))
    @write_key(site, frame, values.of(:text(formula.column else continue)), column)
  }

  frame
}

// An unknown call may make a decision's column. `node` is its step.
fn Tracer.decide_columns(edit self, call: LibraryCall, result: Value, node: Int) {
  if not call.is_method and not frames.makes_frames(call.package()) { return }

  // The call itself has used all of its frame.
  aside = LibraryCall { ..call, site: beside(call.site) }
  match call.verb() {
    "merge" | "merge_asof" | "merge_ordered" | "join" | "join_asof" => @merge_frames(aside, result)
    "set_index" => @note_index(aside.site, result, call.receiver, call.arguments.any_value())
    "eval" => for text in @texts_in(aside.site, call.arguments.any_value()) {
      for formula in frames.formulas(text) {
        @make_column(aside.site, formula.column else continue, Set.of([node]))
      }
    }
    "rename" | "to_frame" | "reset_index" | "alias" | "Series" => @name_column(aside, result)
    "reindex" if not @is_loaded(call.receiver) => @change_columns(aside, :by_arguments)
    "set_axis" => @name_columns(aside.site, result, call.receiver, call.argument(0))
    "DataFrame" | "from_records" => if @parameter(aside, 2, ["columns"]) is some(names) {
      @name_columns(aside.site, result, @parameter(aside, 0, ["data"]) else Value {}, names)
    }
    name => if frames.of_change(name) is some(change) { @change_columns(aside, change) }
  }
}

// `table.mask(rows, 0)` and the like change each decision that's among its columns.
fn Tracer.change_columns(edit self, call: LibraryCall, change: frames.Change) {
  (site, frame) = (call.site, call.receiver)
  if not @may_come_from_frame(frame) and not frames.overwrites_rows(call.name) { return }

  for name in @policy.decisions.filter(each => @has_frame_column(frame, each)) {
    given = @applied(site, call.arguments.any_value(), frame)

    // A dict says what each column gets.
    dicts = @only(given, kind => kind is :dict)
    var used = given.with_shapes(given.shapes.difference(dicts.shapes))
    for slot in [Slot.named(name), :other] { used.absorb(@load(dicts, slot)) }

    var causes = @whole(site, used).union(@use_by_library(site, given, frame))
    if change is :across_rows { causes.add_all(@unnamed_members(frame)) }
    if change is not :tidies and not @printing.directly { causes.add_all(@control()) }
    @make_column(site, name, causes)
  }
}

// The decisions that a text may name.
fn Tracer.decisions_in(self, text: Value) -> List<Name> {
  @policy.decisions.filter(decision => text.shapes.has(:text(decision)))
}

fn Tracer.add_column(edit self, site: Site, result: Value, name: Str, causes: Influences) {
  @mark(result, :presence(name), Set())
  @make_column(site, name, causes.union(if @printing.directly { Set() } else { @control() }))
}

// `table.rename(columns={"total": "score"})`, or `total.to_frame("score")` and the like.
fn Tracer.name_column(edit self, call: LibraryCall, result: Value) {
  (site, source) = (call.site, call.subject())
  given = if call.is_method and call.name != "reset_index" {
    call.arguments.any_value()
  } else {
    call.arguments.keywords.get("name") else return
  }

  dicts = @only(given, kind => kind is :dict)
  for slot in @slots_of(dicts) {
    if slot is not :named(_) | :other { continue }

    for name in @decisions_in(@load(dicts, slot)) {
      if slot == :named(name) { continue }

      old_name = values.of(if slot is :named(each) { :text(each) } else { :scalar })
      causes = @whole(site, @read_key(site, source, old_name)).union(@load(dicts, slot).influences)
      @add_column(site, result, name, causes.union(given.influences))
    }
  }

  for name in @decisions_in(given) {
    is_own_name = source.objects().any(id => @inputs.get(id)?.key == name)
    if not is_own_name { @add_column(site, result, name, @whole(site, source)) }
  }
}

// `table.columns = names` and the like, which name a frame's columns or some rows' cells in order.
fn Tracer.name_columns(edit self, site: Site, result: Value, source: Value, names: Value) {
  for name in @decisions_in(@items_given(names)) {
    if @has_frame_column(source, name) or @has_frame_column(@items_given(source), name) { continue }

    written = List.filled_by(@width_written(names), each => @item_at(site, names, each))
    at = written.find_where(each => each.shapes.has(:text(name))) else 0
    if @may_come_from_frame(source) {
      @add_column(site, result, name, @whole(site, @column_at(site, source, at)))
      continue
    }

    // An input's rows are only being named, and a score that's been made is only carried.
    rows = @listing(site, source).items
    cells = @item_at(site, rows, at)
    is_score = cells.influences.any(step => @graph.step_at(step)?.action == :assigns(name))
    if is_score or (written.size > 1 and not @inputs_in(rows).is_empty()) {
      @mark(result, :presence(name), Set())
    } else {
      @add_column(site, result, name, @whole(site, cells))
    }
  }
}

// How many items a list or a tuple is written out with.
fn Tracer.width_written(self, list: Value) -> Int {
  widths = list.objects().map(id => {
    @object(id).items.size + @object(id).slots.count((slot, _) => slot is :position(_))
  })

  widths.max() else 0
}

// Unless a frame's columns have been picked, that's any that the scripts have added.
fn Tracer.column_at(edit self, site: Site, frame: Value, at: Int) -> Value {
  if @table_views(frame).keys() is [view] and view.file is none and view.naming is :heading {
    if view.columns.get(at) is some(name) { return @read_named(site, frame, copy name) }
  }

  var added = frame.without_shapes()
  for slot in @slots_of(frame) {
    if slot is :named(_) | :presence(_) { added.influences.add_all(@load(frame, slot).influences) }
  }

  added
}

// What these columns of a frame go by. An id only tells which applicant a row is.
fn Tracer.key_columns(edit self, site: Site, frame: Value, keys: Value) -> Influences {
  var causes = @whole(site, keys)
  for name in @column_names(keys).names.filter(name => name != "id") {
    // One of a merge's frames may not have it.
    holders = frame.with_shapes(frame.shapes.filter(shape => {
      views = @table_views(values.of(shape))
      views.is_empty()
        or views.any(view => view.naming is not :heading)
        or @has_frame_column(values.of(shape), name)
    }))

    causes.add_all(@whole(site, @read_named(site, holders, name)))
    causes.add_all(@load(frame, :presence(name)).influences)
  }

  causes
}

fn Tracer.note_index(edit self, site: Site, result: Value, frame: Value, keys: Value) {
  if @may_come_from_frame(result) {
    @mark(result, :presence("index"), @key_columns(site, frame, keys))
  }
}

// Whether it holds anything from an input, and isn't just written out in the scripts.
fn Tracer.is_loaded(self, frame: Value) -> Bool {
  parts = graph.reachable(frame.objects(), id => @object(id).held_objects())
  @inputs_in(values.of_objects(parts.keys())).any(id => {
    input = @inputs[id]
    input.origin is not :library or not input.tables.is_empty() or not input.queries.is_empty()
  })
}

fn Tracer.side(self, frame: Value, is_first: Bool) -> Side {
  has_id = @has_frame_column(frame, "id") or frame.objects().any(id => @has_name(id, "id"))
  Side { is_loaded: @is_loaded(frame), has_id, is_first }
}

// A merge carries the applicants' own score along, and looks up one that's in the other frame.
fn Tracer.merge_frames(edit self, call: LibraryCall, result: Value) {
  left = if call.is_method { copy call.receiver } else { @parameter(call, 0, ["left"]) else return }
  right = @parameter(call, if call.is_method { 0 } else { 1 }, ["right", "other"]) else return
  if not @may_come_from_frame(left) and not @may_come_from_frame(right) { return }

  is_reversed = call.arguments.keywords.get("how")?.shapes.has(:text("right")) == true
  is_left_theirs = @side(left, not is_reversed) > @side(right, is_reversed)
  (applicants, other) = if is_left_theirs { (left, right) } else { (right, left) }
  causes = @merge_keys(call, applicants, other) else return
  for name in @policy.decisions.filter(each => @has_frame_column(other, each)) {
    // What's been worked out from the applicants' frame is taken to have all of its columns.
    steps = @column_steps(other, name)
    is_theirs = not steps.is_empty() and @column_steps(applicants, name).has_all(steps)
    if not is_theirs { @add_column(call.site, result, name, causes) }
  }

  if @inputs_in(other).any(id => @has_every_column(id) and not @is_listed(id)) {
    for id in result.objects() {
      @tables.merges.get_or_insert(id, Merge { site: call.site, causes: Set() }).causes
        .add_all(causes)
    }
  }
}

// What decides which rows meet. It's none if they're matched by their ids.
fn Tracer.merge_keys(edit self, call: LibraryCall, applicants: Value, other: Value) -> Influences? {
  (site, is_join) = (call.site, call.name == "join")
  var keys = values.any_of(call.arguments.after(if call.is_method { 1 } else { 2 }))
  keys.shapes.retain(shape => shape is not :text("left" | "right" | "inner" | "outer"))
  for name in ["on", "left_on", "right_on", "by"] {
    keys.absorb(@keyword(site, call.arguments, name) else continue)
  }

  both = values.any_of([applicants, other])
  var causes = Influences()
  if is_join or call.arguments.keywords.any((name, _) => name.ends_with("_index")) {
    causes = @column_steps(both, "index")
  } else if keys.shapes.is_empty() {
    // It goes by the columns that both have.
    names = @written_names(other) else return @whole(site, both)
    keys.shapes.extend(
      names.filter(name => @decision_named(name) is none).map(name => Shape.text(name))
    )
  }

  named = @column_names(keys)
  if named.names.has("id") and @is_loaded(other) { return none }
  if not keys.shapes.is_empty() and not named.are_all_known { return @whole(site, both) }

  causes.union(@key_columns(site, both, keys))
}

// Names that include all of a frame's columns, if those are known. One that's written out holds the
// lists and dicts that have named them.
fn Tracer.written_names(self, frame: Value) -> List<Text>? {
  views = @table_views(frame)
  if views.is_empty() and @is_loaded(frame) { return none }

  var names = views.keys().flat_map(view => copy view.columns)
  for slot in @slots_of(frame) {
    if slot is :named(name) | :presence(name) { names.push(name) }
    for shape in @load(frame, slot).shapes {
      if shape is :text(name) { names.push(name) }
    }
  }

  names
}

// If no script sets a decision that's read from a merged frame, it may be from the other file.
fn Tracer.link_merges(edit self, edit linking: Linking, decided: Decided) {
  if not decided.settings.is_empty() { return }

  for id in @inputs_in(values.of_objects(decided.holders.keys())) {
    merge = copy (@tables.merges.get(id) else continue)
    @link_held(edit linking, [
      (linking.change_at(merge.site, 0), Value { influences: merge.causes }),
    ])
  }
}
