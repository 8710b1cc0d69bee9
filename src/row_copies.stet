// The lists that a script makes from a listed file's row, which are rows too if they keep its cells
// in their places.
part of tracer

// An input that stands for the columns that something made here has got from this source.
fn Tracer.add_columns(edit self, site: Site, made: Value, source: Value, views: Set<View>) {
  from = @inputs_in(source).keys().first_where(id => not @inputs[id].views.is_empty()) else return
  marker = @input_part(from, marker_key(@frame.scope, site), 1)
  @inputs[marker].is_marker = true
  for view in views { @add_view(marker, view) }
  for id in made.objects() {
    if @object(id).inputs.add(marker) { @changes += 1 }
  }
}

fn Tracer.is_whole(self, view: View) -> Bool {
  view.file is some(file) and view.columns.size == @policy.inputs[file].columns.size
}

// Whether these have been worked out from a row's cells, as against being just what those hold.
fn Tracer.are_worked_out(self, cells: Value, row: Value) -> Bool {
  roots = @inputs_in(row).map(id => @inputs[id].root)
  shapes = cells.shapes.filter(shape => shape != :text(""))
  shapes.is_empty() or shapes.any(shape => {
    not (shape is :object(id)
      and @inputs.get(id) is some(input)
      and (roots.has(input.root) or @is_listed(id)))
  })
}

// Makes a list a row with these views. Only a whole row of the same cells merely carries them.
// `results` are what's been made of each cell, if anything.
fn Tracer.make_row(
  edit self,
  site: Site,
  list: Value,
  source: Value,
  views: Set<View>,
  results: Value? = none,
) {
  @add_columns(site, list, source, views)

  is_changed =
    @slots_of(source).has(:columns) or (results is some(cells) and @are_worked_out(cells, source))
  held = views.filter(view => not view.is_heading and (is_changed or not @is_whole(view)))
  if not held.is_empty() {
    @mark(list, :columns, @read_columns(site, held.keys().flat_map(view => copy view.columns)))
  }

  @mark(list, :whole_row, @read_all_columns(site, :holds_cells, views))
}

// A list of the items that have been listed here from the source, or a slice of those.
fn Tracer.copy_items(
  edit self,
  site: Site,
  source: Value,
  take listing: Listing,
  bounds: Bounds? = Bounds {},
) -> Value {
  views = @row_views(source)
  if views.is_empty() or bounds is none or @views(source).any(view => view.part is not :row) {
    return @make_list(site, listing)
  }

  listing.items.influences.swap_remove(@walk_columns(site, views))
  list = @make_list(site, listing)
  cut = bounds else Bounds {}
  sliced = Set.of(views.map(view => view.sliced(cut)))
  @make_row(site, list, source, sliced)

  // It's no longer a whole row, though it may have any of the cells.
  moved = sliced.filter(view => view.shift is :moved and cut != Bounds {})
  if not moved.is_empty() {
    @mark(list, :columns, @read_all_columns(site, :holds_cells, moved))
  }

  list
}

// Whether all that's been traced since then only changed these objects, so that no cell has been
// passed on to the turn for another.
fn Tracer.only_changes(self, began: Progress, changed: Value) -> Bool {
  @generators.draws.size == began.draws
    and @side_effects(began.events).all(((_, id)) => changed.shapes.has(:object(id)))
}

// After a loop that adds an item to an empty list on each turn, as `[cell.value for cell in row]`
// does.
fn Tracer.keep_places(edit self, site: Site, source: Value, began: Progress) {
  if @policy.inputs.is_empty() { return }

  additions = Set.of(
    @side_effects(began.events)
      .filter(((step, _)) => @graph.step_at(step)?.action is some(:adds_item))
  )
  var views = @row_views(source), rows = copy source, walks = Set<Int>()
  if not views.is_empty() {
    walks.add(@walk_columns(site, views))
  } else if source.shapes.keys() is [:object(range)]
      and @object(range).counts is some(line)
      and @object(range).writes.is_empty() {
    // As in `[row[i] for i in range(3)]`
    walks = @behind(Set.of(additions.map(((step, _)) => step)))
      .filter(walk => @listed.walks[walk].line == line)
    rows = values.any_of(walks.map(walk => copy @listed.walks[walk].rows))
    for walk in walks {
      views.extend(@listed.walks[walk].views.map(view => View {
        ..view,
        shift: view.shift.or_more(:uneven),
      }))
    }
  }

  if additions.keys() is [(addition, id)]
      and not views.is_empty()
      and @only_changes(began, values.of(:object(id))) {
    added_at = (@graph.step_at(addition) else panic("it has an action")).site
    @object(id).filled_at = added_at
    for walk in walks { @end_walk(walk, addition) }
    results = copy @object(id).writes[:other][added_at].value
    @make_row(site, values.of(:object(id)), rows, views, results)
  } else {
    for walk in walks { @expose_walk(walk) }
  }
}

// What `map` gives, from these results of its function.
fn Tracer.mapped(edit self, call: LibraryCall, take results: Listing, began: Progress) -> Value {
  (site, source) = (call.site, call.argument(1))
  views = @row_views(source)
  if views.is_empty() or call.arguments.at(2) is not none { return @make_iterator(site, results) }

  walk = @walk_columns(site, views)
  if not @only_changes(began, Value {}) { @expose_walk(walk) }
  addition = @step(site, :adds_item, results.items.influences)
  @end_walk(walk, addition)
  row = @make_iterator(site, Listing { ..results, items: results.items.after(addition) })
  @make_row(site, row, source, views, results.items)
  row
}

// How many cells it has, if it's sure to be a listed row that has them all in place.
fn Tracer.width_of(self, row: Value) -> Int? {
  views = @row_views(row)
  [width] = Set.of(views.map(view => view.columns.size)).keys() else return none
  is_sure = @rows_among(row).shapes == row.shapes
    and @inputs_in(row).all(id => @is_listed(id))
    and views.all(view => view.shift is :in_place)
  if is_sure { width } else { none }
}

// A decision that holds a line of text holds its cells, as it does those of a row that's been
// copied.
fn Tracer.note_line(edit self, site: Site, id: Int) {
  (line, views) = (values.of(:object(id)), copy @inputs[id].views)
  @mark(line, :whole_row, @read_all_columns(site, :holds_cells, views))
  bare = views.filter(view => view.columns.size == 1)
  if not bare.is_empty() {
    @mark(line, :columns, @read_all_columns(site, :holds_cells, bare))
  }
}
