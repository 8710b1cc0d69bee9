// Reading and writing the parts of a value, by name, by key or by position.
part of tracer

// A collection as a loop sees it. Its order is kept apart from its items, since sorting a list
// changes no item, and only matters to what uses their positions.
type Listing { items: Value = Value {}, members: Influences = Set(), order: Influences = Set() }

// The item at some position.
fn Listing.pick(self) -> Value { @items.influenced_by(@members).influenced_by(@order) }

// A part of a text is influenced by all that the text is.
fn part_of_scalar(holder: Value) -> Value {
  if holder.has_scalar() { values.scalar(holder.influences) } else { holder.without_shapes() }
}

fn Tracer.read_named(
  edit self,
  site: Site,
  holder: Value,
  name: Str,
  is_attribute: Bool = false,
) -> Value {
  var value = @load(holder, :named(name))
  value.absorb(@as_items(site, holder, @load(holder, :other)))
  value.absorb(@read_input_field(holder, name))
  is_about_table = is_attribute
    and frames.of_attribute(name) is not :column
    and not @loaded_tables_in(@with_items(holder)).is_empty()
  if not is_about_table {
    value.influences.add_all(@read_listed_name(site, holder, name))
  }

  @observe(site, name, value, holder)
  if @decision_named(name) is some(decision) {
    value.choices.add_all(@choose_score(site, holder, decision, is_attribute))
  }

  value.absorb(part_of_scalar(holder))
  @as_held(site, value, holder, :named(name)).influenced_by(@key_read(site, name))
}

// Returns any of the values that the scripts have put in, whatever their keys or positions. If only
// one position is wanted, that leaves out a listed row's other cells.
fn Tracer.stored_values(edit self, site: Site, holder: Value, position: Int? = none) -> Value {
  var value = part_of_scalar(holder)
  for slot in @slots_of(holder) {
    if slot is :position(at) and position is some(wanted) and 0 <= wanted and wanted != at {
      others = holder.shapes.difference(@steady_rows(holder).shapes)
      value.absorb(@load(holder.with_shapes(others), slot))
    } else if slot is :named(_) | :position(_) | :other | :cells {
      value.absorb(@load(holder, slot))
    }

    if slot is :named(name) { value.influences.add_all(@key_read(site, name)) }
  }

  value
}

// What's in a list or a tuple that a call is given.
fn Tracer.items_given(self, value: Value) -> Value {
  lists = @only(value, kind => kind is :list | :tuple)
  slots = @slots_of(lists).filter(slot => slot is :other | :position(_))
  values.any_of(slots.map(slot => @load(lists, slot)))
}

// The value itself, and what's in it if it's a list or a tuple. A call may be given its tables in a
// list, and a slice of a table is traced as a list of its items, so a table may be either.
fn Tracer.with_items(self, value: Value) -> Value { values.any_of([value, @items_given(value)]) }

fn Tracer.read_values(
  edit self,
  site: Site,
  holder: Value,
  position: Int? = none,
  key: Value = Value {},
) -> Value {
  var value = @stored_values(site, holder, position)
  value.absorb(@read_input_values(site, holder, position, key))
  value.absorb(@read_listed_cells(site, holder, position))
  if position is none { value.influences.add_all(@walk_table_row(site, holder)) }
  @as_items(site, holder, value)
    .chosen_by(@choose_list(site, holder))
    .influenced_by(@read_row(site, holder, position))
}

// What decides which items or keys it has.
fn Tracer.members(self, holder: Value) -> Influences {
  @unnamed_members(holder).union(@known_keys(holder).influences)
}

fn Tracer.order_of(self, holder: Value) -> Influences {
  @load(holder, :order).influences
    .union(@load(holder, :hashes).influences)
    .union(@known_keys(holder).influences)
}

fn Tracer.listing(edit self, site: Site, collection: Value, position: Int? = none) -> Listing {
  var items = part_of_scalar(collection)
  items.absorb(@read_values(site, @only(collection, kind => kind is not :dict), position))
  items.absorb(@keys_of(@only(collection, kind => kind is :dict)))
  items.absorb(@stored_keys(@only(collection, kind => kind is :input | :opaque)))
  for id in @inputs_in(collection) { @inputs[id].is_looped_over = true }

  Listing { items, members: @count(site, collection), order: @order_of(collection) }
}

// Adds a listing's items to a collection that's being made.
fn Tracer.fill(edit self, collection: Value, listing: Listing) {
  @store(collection, :other, listing.items)

  // Whatever decides which options are left picks among them.
  if listing.items.reads.size > 1 {
    @note_options(collection)
    @mark(collection, :other, listing.members)
  }

  @mark(collection, :members, listing.members)
  @mark(collection, :order, listing.order)
}

fn Tracer.make_list(edit self, site: Site, listing: Listing) -> Value {
  list = @make(site, :list)
  @fill(list, listing)
  list
}

// Reads the tuples that a value may be at a position, and gives the rest of it to `read_rest`.
fn Tracer.read_position(
  edit self,
  site: Site,
  holder: Value,
  position: Int,
  read_rest: fn(edit Tracer, Value) -> Value fails TooComplex,
) -> Value {
  tuples = @only(holder, kind => kind is :tuple and position >= 0)
  var value = read_rest(edit self, holder.with_shapes(holder.shapes.difference(tuples.shapes)))
  value.absorb(@as_held(site, @load(tuples, :position(position)), tuples, :position(position)))

  // A loop over numbered items still has a different item on each turn.
  is_enumerated = holder.shapes.all(shape => shape is :object(id) and @object(id).is_enumerated)
  if is_enumerated and position == 1 { value.item_of = holder.item_of }

  value
}

fn Tracer.read_unknown_key(
  edit self,
  site: Site,
  holder: Value,
  position: Int? = none,
  key: Value = Value {},
) -> Value {
  order = @order_of(@only(holder, kind => kind is not :dict))
  Listing {
    items: @read_values(site, holder, position, key),
    members: @members(holder),
    order,
  }.pick()
}

fn Tracer.read_key(edit self, site: Site, holder: Value, key: Value) -> Value {
  if key.shapes.keys() is [:column]
      and (@is_from_row(holder) or not @rows_among(holder).shapes.is_empty()) {
    return @read_column(site, holder, key)
  }

  if @read_rows(site, holder, key) is some(rows) { return rows }
  if @read_selection(site, holder, key) is some(selected) { return selected }

  var value = holder.without_shapes().influenced_by(@as_key(site, holder, key))
  @note_keys(holder, key)
  for id in holder.objects() {
    if @object(id).adds_missing_keys { @add_missing_key(site, holder, id, key) }
  }

  if key.shapes.is_empty() { value.absorb(@load(holder, :other)) }
  value.influences.add_all(@read_listed_table(site, holder, key))
  value.influences.add_all(@read_any_column(site, holder, key))
  if key.may_be_none {
    value.influences.add_all(@read_listed_name(site, holder, none_key))
  }

  for shape in key.shapes {
    value.absorb(match shape {
      :text(name) =>
        @read_named(site, holder, name).influenced_by(@read_row_by_name(site, holder, name))
      :address(text) => @read_computed_address(site, holder, text)
      :number(at) =>
        @read_position(site, holder, at, (tracer, rest) => tracer.read_unknown_key(site, rest, at))
      else =>
        @read_unknown_key(site, holder, key: key).influenced_by(@index_in_line(site, holder, key))
    })

    value.influences.add_all(@read_workbook_key(site, holder, shape))
  }

  value.choices.add_all(@look_up_record(site, holder, key, value))
  value.absorb(@may_pick_columns(site, holder, key))
  value.influenced_by(@read_sheet_key(site, holder, key).union(@read_table_key(site, holder, key)))
}

fn Tracer.write_named(edit self, site: Site, holder: Value, name: Str, value: Value) {
  written = value.after(@change(site, :assigns(name), holder, value.influences))
  @decide(site, name, written)
  @alter(site, holder, :named(name), written)
  @write_input_field(holder, name, written)
  if name == "id" and not @only(holder, kind => kind is :dict | :instance).shapes.is_empty() {
    @searches.has_ids = true
  }
}

fn Tracer.write_attribute(edit self, site: Site, holder: Value, name: Str, value: Value) {
  if name == "__dict__" { return @merge_into(site, holder, value) }

  @keep_under(site, holder, values.of(:text(name)), value)
  if name == "columns" {
    if @may_come_from_frame(holder) { @name_columns(site, holder, holder, value) }
    @rename_table(holder, value)
  }

  if name == "fieldnames" { @write_fieldnames(holder, value) }
  @write_named(site, holder, name, value)
  @note_presence(site, @only(holder, kind => kind is not :list), name, Set())
}

fn Tracer.write_key(edit self, site: Site, holder: Value, key: Value, value: Value) {
  @note_keys(holder, key)
  event_count = @events.size
  placed = @as_numbered(key, value).influenced_by(@as_key(site, holder, key))
  if @cell_slot(holder, key) is some(slot) {
    return @alter(
      site,
      holder,
      slot,
      placed.after(@change(site, :stores, holder, placed.influences)),
    )
  }

  for shape in key.shapes {
    if shape is :text(name) { @write_named(site, holder, name, placed) }
  }

  if key.shapes.is_empty() or key.shapes.any(shape => shape is not :text(_)) {
    @expose_decisions(holder)
    @alter(site, holder, :other, placed.after(@change(site, :stores, holder, placed.influences)))
  }

  // A list's length stays the same, but a dict may gain a key.
  @add_key(site, @only(holder, kind => kind is not :list), key)
  if @has_sheets { @note_pairing(site, holder, key, event_count) }
  @pair_columns(site, holder, key, event_count)
}

// Adds items to the end of a collection. A loop's order only decides where they go.
fn Tracer.extend(edit self, site: Site, holder: Value, added: Listing) {
  @keep_in(site, holder, :other, added.items)
  item = @effect(site, :adds_item, added.items.influences.union(holder.influences))
  @alter(site, holder, :other, added.items.after(item))
  length = @effect(site, :lengthens, added.members.union(holder.influences))
  @alter(site, holder, :members, Value {}.after(length))
  @reorder(site, :places_item, holder, added.order)
  others = holder.shapes.filter(shape => shape is :object(id) and @object(id).filled_at != site)
  @shift_cells(Value { shapes: others }, :longer)
  if holder.objects().any(id => @object(id).is_bounded) {
    @remove_items(site, holder, @order_of(holder))
  }
}

fn Tracer.reorder(edit self, site: Site, action: Action, holder: Value, causes: Influences) {
  @alter(site, holder, :order, Value {}.after(@change(site, action, holder, causes)))
  if action is not :places_item { @shift_cells(holder, :moved) }
}

// `causes` are what decide a slice's bounds, unless it has none. `bounds` are none if those aren't
// written out.
type Cut {
  causes: Influences?,
  bounds: Bounds? = none,
  corners: List<Text> = [],  // its ends, if they may be addresses. One that isn't known is empty
}

// The bounds and the order decide which items are in a slice, unless it has no bounds.
fn Tracer.read_slice(edit self, site: Site, holder: Value, cut: Cut) -> Value {
  // As in `sheet["A2":"C9"]`
  if cut.corners.any(corner => not corner.is_empty())
      and @views(holder).any(view => view.part is :sheet) {
    address = values.of(:address(cut.corners.join(":"))).influenced_by(cut.causes else Set())
    return @read_key(site, holder, address)
  }

  var listing = @listing(site, holder)
  if cut.causes is some(causes) {
    listing.members.add(@step(site, :cuts, causes.union(listing.order)))
    if @tables.are_loaded { listing.members.add_all(@cut_heading(site, holder)) }
  }

  @copy_items(site, holder, listing, cut.bounds)
}

fn Tracer.write_slice(edit self, site: Site, holder: Value, bounds: Influences?, value: Value) {
  var added = @listing(site, value)
  if bounds is some(causes) {
    added.members.add_all(causes.union(@load(holder, :order).influences))
  }

  // A frame keeps its rows, and the bounds decide which of them change.
  if holder.shapes.has(:by_label) or @may_come_from_frame(holder) {
    added.items.influences.add_all(added.members)
  }

  @expose_decisions(holder)
  @extend(site, @without_indexer(holder), added)
  @shift_cells(holder, :moved)
}

fn Tracer.unpacked(edit self, site: Site, value: Value, position: Int) -> Value {
  @read_position(
    site,
    value,
    position,
    (tracer, rest) => tracer.listing(site, rest, position).pick(),
  )
}

// The same, but it also tells apart the items of a list that's still as it was written.
fn Tracer.item_at(edit self, site: Site, value: Value, position: Int) -> Value {
  var item = value.without_shapes(), rest = copy value
  for id in value.objects() {
    if @object(id).writes.is_empty() and @object(id).items.get(position) is some(written) {
      item.absorb(written)
      rest.shapes.swap_remove(:object(id))
    }
  }

  item.absorb(@unpacked(site, rest, position))
  item
}

fn Tracer.unpack(edit self, site: Site, targets: [Expression], value: Value) {
  @may_fail(site, @members(value))
  star = targets.find_where(target => target.form is :starred(_))
  for position, target in targets {
    if target.form is :starred(rest) {
      after = targets.size - position - 1
      bounds = Bounds { start: position, end: if after > 0 { some(-after) } else { none } }
      @assign(rest, @read_slice(target.site, value, Cut { causes: Influences(), bounds }))
    } else if star is some(at) {
      rows = @rows_among(value)
      var item = @listing(site, value.with_shapes(value.shapes.difference(rows.shapes))).pick()
      if not rows.shapes.is_empty() {
        item.absorb(
          @unpacked(
            target.site,
            rows,
            if position < at { position } else { position - targets.size },
          )
        )
      }

      @assign(target, item)
    } else {
      @assign(target, @unpacked(target.site, value, position))
    }
  }
}
