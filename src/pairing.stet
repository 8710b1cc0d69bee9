// Pairing a listed file's row with its heading, or with names that a script gives the columns.
//
// Two walks are in line if one `zip` makes them, or they go by the same index. A write whose key
// and value come from walks in line ends those, and makes a record that's read by name.
part of tracer

// Without this limit, a loop that keeps adding to an index would be traced forever.
const max_offset = 3

fn Tracer.behind(self, causes: Influences) -> Set<Int> {
  var walks = Set<Int>()
  if @listed.walks_behind.is_empty() { return walks }

  for cause in causes { walks.add_all(@listed.walks_behind.get(cause) else continue) }
  Effort.note(:copied, causes.size + walks.size)
  walks
}

fn Tracer.pass_on_walks(edit self, causes: Influences, step: Int) {
  for walk in @behind(causes) {
    if not @listed.walks[walk].ends.has(step) {
      @listed.walks_behind.get_or_insert(step, Set()).add(walk)
    }
  }
}

fn Tracer.end_walk(edit self, walk: Int, step: Int) {
  @listed.walks[walk].ends.add(step)
  if edit @listed.walks_behind.get(step) is some(walks) { walks.swap_remove(walk) }
}

// The line of the iterator that a call makes, which is the same however often that's traced.
fn Tracer.line_of(edit self, call: LibraryCall) -> Index {
  counter = call.retraces else @make(call.site, :iterator).objects()[0]
  Index { counter, offset: 0 }
}

// Returns the step of the walk that's made here.
fn Tracer.walk_in_line(edit self, site: Site, views: Set<View>, rows: Value, line: Index) -> Int {
  walk = @walk_columns(site, views)
  if replace(edit @listed.walks[walk].line, line) is some(earlier) and earlier != line {
    @expose_walk(walk)
  }

  @listed.walks[walk].rows.absorb(rows.without_influences())
  @listed.walks_behind.get_or_insert(walk, Set()).add(walk)
  walk
}

fn Tracer.are_names(self, value: Value) -> Bool {
  not @policy.inputs.is_empty() and @spellings(value).any(naming => naming is :given(_))
}

// What a `range` or an `enumerate` counts with. Indexes are only of use for listed files.
fn Tracer.counted(edit self, call: LibraryCall, start: Value, take causes: Influences) -> Value {
  if @policy.inputs.is_empty() { return values.scalar(causes) }

  offset = if start.shapes.keys() is [:number(first)] { first } else { 0 }
  Value { influences: causes, shapes: Set.of([Shape.index(Index { ..@line_of(call), offset })]) }
}

fn is_written_start(start: Value) -> Bool { start.shapes.keys() is [] | [:number(_)] }

// The shapes of `index + 1`.
fn added_index(operands: [Value]) -> Set<Shape>? {
  [left, right] = operands else return none
  match (left.shapes.keys(), right.shapes.keys()) {
    ([:index(index)], [:number(more)])
      if 0 <= more <= max_offset and index.offset <= max_offset - more =>
        Set.of([Shape.index(Index { ..index, offset: index.offset + more })])
    else => none
  }
}

// `zip(heading, row)`
fn Tracer.zip_in_line(edit self, call: LibraryCall, edit items: Arguments) {
  [first, second] = call.arguments.positional else return
  views = @row_views(call.operands())
  if views.is_empty() or call.arguments.spread is not none { return }

  (names, row) = if @rows_among(second).shapes.is_empty() {
    (second, first)
  } else {
    (first, second)
  }

  walk = @walk_in_line(call.site, views, row, @line_of(call))
  @listed.walks[walk].beside.absorb(names.without_influences())
  @listed.walks[walk].has_heading = first.item_of is none
  if names.shapes.is_empty() or @heading_views(row).is_empty() { @expose_walk(walk) }
  for edit item in items.positional { item.influences.add(walk) }
}

// `enumerate(heading)`, which has to count from a number that's written out. Returns its walk.
fn Tracer.enumerate_in_line(edit self, call: LibraryCall, start: Value) -> Influences {
  source = call.subject()
  views = @row_views(source)
  if (views.is_empty() and not @are_names(source)) or not is_written_start(start) { return Set() }

  Set.of([@walk_in_line(call.site, views, source, @line_of(call))])
}

// `row[key]` or `names[key]`, for a key that isn't written out. Returns its walk, if it's in line.
fn Tracer.index_in_line(edit self, site: Site, holder: Value, key: Value) -> Influences {
  views = @row_views(holder)
  if key.shapes.keys() is [:index(index)] and (not views.is_empty() or @are_names(holder)) {
    return Set.of([@walk_in_line(site, views, holder, index)])
  }

  if not views.is_empty() { @expose_walk(@walk_columns(site, views)) }
  Set()
}

// `record.items()`. Returns its walk.
fn Tracer.items_in_line(edit self, call: LibraryCall) -> Influences {
  views = @views(call.receiver).filter(view => view.part is :record)
  if views.is_empty() { return Set() }

  Set.of([@walk_in_line(call.site, views, call.receiver, @line_of(call))])
}

// The records that these walks make, if the keys come from the first. It's none if a cell may get
// another's name.
fn Tracer.paired_views(self, keyed: Int, walks: Set<Int>) -> Set<View>? {
  var views = Set<View>()
  for walk in walks { views.add_all(@listed.walks[walk].views) }
  if views.all(view => view.part is :record) { return views }
  if views.any(view => view.part is :record or view.shift is :moved) { return none }

  rows = views.filter(view => not view.is_heading).map(view => View { ..view, part: :record })
  names = if @listed.walks[keyed].beside.shapes.is_empty() {
    @listed.walks[keyed].rows
  } else {
    @listed.walks[keyed].beside
  }

  records = @renamed(Set.of(rows), names, are_texts_traced: true)
  if records.any(view => view.naming is :unknown) { none } else { records }
}

// After `holder[key] = …`, which began when there were this many events.
fn Tracer.pair_columns(edit self, site: Site, holder: Value, key: Value, event_count: Int) {
  keyed = @behind(key.influences).keys().max() else return
  if @only(holder, kind => kind is :dict | :instance).shapes != holder.shapes { return }

  steps = Set.of(@side_effects(event_count).map(((step, _)) => step))
  line = @listed.walks[keyed].line
  walks = @behind(steps).union(Set.of([keyed])).filter(walk => @listed.walks[walk].line == line)
  views = @paired_views(keyed, walks) else {
    for walk in walks { @expose_walk(walk) }
    return
  }

  if views.is_empty() { return }

  for step in steps {
    // A text that isn't one of the names may be beside any cell.
    if @graph.step_at(step)?.action is some(:assigns(name) | :adds_key(some(name)))
        and not name.is_empty()
        and not views.all(view => view.naming is :given(names) and names.has(name)) {
      continue
    }

    for walk in walks { @end_walk(walk, step) }
  }

  // Only a pair that comes straight from `zip` is sure to have the heading's own name.
  may_be_renamed = not (@listed.walks[keyed].has_heading and key.influences.has(keyed))
    or @are_worked_out(key, @listed.walks[keyed].beside)
  records = Set.of(views.map(view => View { ..view, may_be_renamed }))
  @add_columns(
    site,
    holder,
    values.any_of(walks.map(walk => copy @listed.walks[walk].rows)),
    records,
  )
  @mark(holder, :whole_row, @read_all_columns(site, :holds_cells, records))
}

// A paired record may have only some of the keys, by what its cells hold.
fn Tracer.count_paired(edit self, site: Site, holder: Value) -> Influences {
  var views = Set<View>()
  if @listed.walks.is_empty() { return Set() }

  for id in @inputs_in(holder).filter(id => @inputs[id].is_marker) {
    views.add_all(@inputs[id].views.filter(view => view.part is :record))
  }

  if views.is_empty() { Set() } else { Set.of([@walk_columns(site, views)]) }
}

// What one turn of a loop leaves in a variable for the next is no longer in line.
fn Tracer.carried_columns(edit self, site: Site, collection: Value) -> Influences {
  var views = Set<View>()
  for walk in @behind(@items_given(@load(collection, :other)).influences) {
    views.add_all(@listed.walks[walk].views)
  }

  @read_all_columns(site, :reads_cells, views)
}

// The heading that it may be, if that has a column for each text that the needle may be.
fn Tracer.headings_with(self, heading: Value, needle: Value) -> Set<View>? {
  views = @heading_views(heading)
  if views.is_empty() or @inputs_in(heading).any(id => @inputs[id].has_keys) { return none }

  has_all = needle.shapes.all(shape => {
    shape is :text(name) and views.any(view => not view.positions_of(name).is_empty())
  })

  if needle.is_known_text() and has_all and not @has_own_text(heading) { views } else { none }
}

// What decides whether and where a heading has such a name. That's no applicant's cell.
fn Tracer.find_name(edit self, site: Site, heading: Value, needle: Value) -> Influences {
  var causes = @stored_values(site, heading).influences.union(@members(heading))
  causes.add_all(needle.influences.union(@order_of(heading)))
  for shape in needle.shapes {
    if shape is :text(name) { causes.add_all(@key_read(site, name)) }
  }

  causes
}

// `heading.index("grade")`, or the same in a script's own names. It's none for any other call.
fn Tracer.find_column(edit self, call: LibraryCall) -> Value? {
  (heading, needle) = (call.receiver, call.argument(0))
  if call.arguments.positional.size != 1 or not needle.is_known_text() { return none }

  var shapes = Set<Shape>()
  if @are_names(heading) {
    for naming in @spellings(heading) {
      :given(names) = naming else return none
      for at, name in names {
        if needle.shapes.has(:text(name)) { shapes.add(:number(at)) }
      }
    }
  } else {
    views = try @headings_with(heading, needle)
    if views.size == 1 and @width_of(@rows_among(heading)) is not none {
      for shape in needle.shapes {
        :text(name) = shape else continue
        shapes.extend(views.key_at(0).positions_of(name).map(at => Shape.number(at)))
      }
    } else if views.all(view => @is_whole(view) and view.naming is :heading) {
      shapes.add(:column)
    }
  }

  if shapes.is_empty() { return none }

  Value { influences: @find_name(call.site, heading, needle), shapes }
}

// Whether it's the position of the heading's name that the key is, as in
// `{name: position for position, name in enumerate(heading)}`.
fn Tracer.is_place_of(self, key: Value, value: Value) -> Bool {
  [:index(index)] = value.shapes.keys() else return false
  @behind(key.influences).any(walk => {
    views = @heading_views(@listed.walks[walk].rows)
    @listed.walks[walk].line == index
      and not views.is_empty()
      and views.all(view => @is_whole(view) and view.naming is :heading)
  })
}

// A cell that's read at such a position was read by name when that was looked up.
fn Tracer.without_walk(edit self, site: Site, row: Value, take cell: Value) -> Value {
  views = @row_views(row)
  if not views.is_empty() and views.all(view => @is_whole(view) and view.shift is not :moved) {
    cell.influences.swap_remove(@walk_columns(site, views))
  }

  cell
}
