// Spreadsheets, whose cells may be any field until they're paired with their headings.
//
// A read at a position that's written out reads every field. So does a walk through a row, but
// that's also how rows are paired, so its influence stops at a step that pairs them. A paired
// record's fields then count as they're read by name.
part of tracer

// The steps that have to do with cells.
type Cells {
  reads: Influences = Set(),  // that read cells, in either way
  walks: Influences = Set(),
  walked: Influences = Set(),  // that a walk has been seen to influence, short of a pairing
  headed: Influences = Set(),  // that a data frame's `columns` has, which holds no cell
  // by a walk, the items of loaded tables that it's through
  table_rows: Map<Int, Set<Int>> = Map(),
  pairings: Map<Int, Set<Int>> = Map(),  // with the positions of the fields that each tells apart
  choices: Influences = Set(),  // that pick a row, which still matters once that's paired
  searches: Map<Int, Set<Shape>> = Map(),  // of a row, for these texts
  names_read: Set<Shape> = Set(),  // the keys that are read from paired records
}

fn Cells.pass_on(edit self, causes: Influences, step: Int) {
  if not @walked.is_empty()
      and causes.any(cause => @walked.has(cause))
      and not @pairings.has(step) {
    @walked.add(step)
  }

  if not @headed.is_empty() and causes.any(cause => @headed.has(cause)) { @headed.add(step) }
}

fn Tracer.levels(self, value: Value) -> Set<Level> {
  var levels = Set<Level>()
  if not @has_sheets { return levels }

  for id in @inputs_in(value) { levels.add_all(@inputs[id].levels) }
  levels
}

fn Tracer.add_level(edit self, id: Int, level: Level?) {
  if not @inputs[id].levels.add(level else return) { return }

  @has_sheets = true
  @changes += 1
}

fn Tracer.read_cells(
  edit self,
  site: Site,
  pick: Pick,
  action: Action = :reads_cells,
) -> Influences {
  if pick is :nothing | :pairing { return Set() }

  step = @step(site, action, Set())
  @cells.reads.add(step)
  if pick is :fixed {
    for field in 0..@policy.forbidden.size { @graph.link(@graph.field_node(field), step) }
  } else {
    @cells.walks.add(step)
    @cells.walked.add(step)
  }

  Set.of([step])
}

// Reading the items of what may be a row, or a list that a script has put a row's cells in.
fn Tracer.read_row(edit self, site: Site, holder: Value, position: Int?) -> Influences {
  if not @has_sheets { return Set() }

  is_row = @levels(holder).has(:row)
  lists = @only(holder, kind => kind is :list | :iterator)
  has_cells = @is_from_row(lists)
  if is_row or has_cells { @cells.choices.add_all(holder.influences) }

  // The words of one heading are no row, and their number depends on it.
  is_split = @load(lists, :members).influences.has_any(@cells.walked)
  if position is not none and (is_row or (has_cells and not is_split)) {
    return @read_cells(site, :fixed)
  }

  if is_row { @read_cells(site, :walking) } else { Set() }
}

// A use of whole rows, such as a search or a comparison.
fn Tracer.use_rows(edit self, site: Site, value: Value, pick: Pick) -> Influences {
  if not @levels(value).any(level => level is :rows | :row) { return Set() }

  @read_cells(site, pick, :uses_cells)
}

// Whether an unknown call only hands on the rows that it's given, or pairs them with a heading.
fn Tracer.hands_on_rows(self, call: LibraryCall) -> Bool {
  if not @has_sheets { return false }

  name = call.verb().lower_ascii()
  grids.hands_on(name) or @levels(call.receiver).has(:heading) or @pairs_rows(call, name)
}

// Leaves out the uses of whole rows and paired records that a call makes, if it only hands them on.
fn Tracer.without_row_uses(self, site: Site, causes: Influences) -> Influences {
  causes.filter(cause => {
    not (@cells.reads.has(cause)
      and @graph.step_at(cause) is some(step)
      and step.action is :uses_cells
      and (step.site == site or @cells.walks.has(cause)))
  })
}

// What's written to, as in `sheet["D2"].value = …`. Picking that cell doesn't read it.
fn Tracer.evaluate_holder(edit self, holder: Expression) -> Value {
  var value = @evaluate(holder)
  value.influences.retain(cause => {
    not (@cells.reads.has(cause) and @graph.step_at(cause)?.site == holder.site)
  })

  value
}

// `read` says what a key or an attribute of this name is, at each level.
fn Tracer.read_sheet_part(
  edit self,
  site: Site,
  holder: Value,
  name: Str,
  read: fn(Level) -> Reading,
) -> Influences {
  var causes = Influences()
  if not @has_sheets { return causes }

  for id in @inputs_in(holder) {
    for level in copy @inputs[id].levels {
      reading = read(level)
      @add_level(@input_part(id, name, 0), reading.gives)
      causes.add_all(@read_cells(site, reading.pick))
    }
  }

  causes
}

fn Tracer.read_sheet_attribute(edit self, site: Site, holder: Value, name: Str) -> Value {
  lower = name.lower_ascii()
  var value = Value {
    influences: @read_sheet_part(site, holder, name, level => grids.of_attribute(level, lower)),
  }

  // It may be a sheet that comes from a caller, or from a library that isn't known.
  for id in @inputs_in(holder).filter(id => not @is_listed(id)) {
    if grids.of_name(lower) is some(level) { @add_level(@input_part(id, name, 0), level) }
    if name == "value" and @inputs[id].key is some(key) and grids.is_cell(key) {
      value.influences.add_all(@read_cells(site, :fixed))
    }
  }

  // As in `map(Row._make, rows)`
  if name == "_make" {
    value.shapes.extend(
      @only(holder, kind => kind is :class).objects().map(id => Shape.method(id, name))
    )
  }

  value
}

fn Tracer.read_sheet_key(edit self, site: Site, holder: Value, key: Value) -> Influences {
  if holder.objects().any(id => @object(id).slots.has(:cells)) {
    @cells.names_read.add_all(key.shapes)
  }

  levels = @levels(holder)
  var causes = Influences()
  if levels.is_empty() { return causes }

  // A data frame with no heading has numbers for its columns.
  var column = copy key
  for slot in [Slot.position(1), :other] {
    column.absorb(@load(@only(key, kind => kind is :tuple | :list), slot))
  }

  is_pair = not @only(key, kind => kind is :tuple).shapes.is_empty()
  is_address =
    key.shapes.any(shape => shape is :piece(text) | :address(text) and grids.is_column(text))
  is_constant = key.influences.is_empty() and key.shapes.has(:scalar)  // as in `row[-1]`
  if (levels.has(:row) and is_constant)
      or (levels.has(:named) and column.shapes.any(shape => shape is :number(_)))
      or (levels.has(:rows) and is_pair)
      or (levels.has(:sheet) and (is_pair or is_address)) {
    causes.add_all(@read_cells(site, :fixed))
  }

  for shape in key.shapes {
    :text(name) = shape else continue
    causes.add_all(@read_sheet_part(site, holder, name, level => grids.of_key(level, name)))
  }

  causes
}

// What a library's call does with a spreadsheet, for each level that it may be made on.
fn Tracer.sheet_readings(edit self, model: Model, call: LibraryCall, name: Str) -> List<Reading> {
  keywords = call.arguments.keywords
  if keywords.get("min_col") is some(first) and keywords.get("max_col")?.shapes == first.shapes {
    return [Reading { gives: :rows, pick: :fixed }]
  }

  if grids.of_own_call(name) is some(reading) { return [reading] }

  package = call.package()
  texts = call.arguments.any_value().shapes.filter_map(shape => {
    if shape is :text(text) | :piece(text) | :address(text) { some(copy text) } else { none }
  })

  if not call.is_method and grids.opens_book(package, name) {
    return [grids.of_method(:book, name, texts)]
  }

  if keywords.has("spreadsheetId") { return [Reading { gives: :book }] }

  var receivers = @levels(call.receiver)
  if name == "cell" and call.receiver.objects().any(id => @inputs.get(id)?.origin == :caller) {
    receivers.add(:sheet)
  }

  // The other models have read what they need by key or by position.
  if model is :values | :items and receivers.has(:named) { return [Reading { pick: :walking }] }
  if model is :unknown | :query | :open or name is "find" | "index" {
    if not receivers.is_empty() {
      return receivers.map(level => grids.of_method(level, name, texts))
    }
  } else if model is not :read_csv | :string_io | :namedtuple {
    return []
  }

  if texts.any(text => grids.is_link(text)) {
    return [Reading { gives: if package == "pandas" { :named } else { :sheet } }]
  }

  if @has_sheets { @readings_of_arguments(call, package, name) } else { [] }
}

fn Tracer.readings_of_arguments(self, call: LibraryCall, package: Str, name: Str) -> List<Reading> {
  given = call.arguments.any_value()
  listed = @load(@only(given, kind => kind is :list | :iterator), :other)
  var levels = @levels(given)
  if @levels(listed).has(:row) { levels.add(:rows) }
  if @levels(listed).has(:named) { levels.add(:named) }

  if @pairs_rows(call, name) {
    return [Reading { gives: if name == "dataframe" { :named } else { :heading }, pick: :pairing }]
  }

  levels.map(level => Reading {
    gives: match level {
      :records | :named if package == "pandas" => :named
      :sheet => :rows
      :book => :book
      _ if grids.hands_on(name) => level
      else => none
    },
  })
}

fn Tracer.pairs_rows(self, call: LibraryCall, name: Str) -> Bool {
  heading = call.arguments.keywords.get("columns") else call.argument(1)
  name is "dataframe" | "namedtuple" and @is_from_row(heading)
}

fn Tracer.is_from_row(self, list: Value) -> Bool {
  @has_sheets and (@levels(list).has(:row) or @load(list, :other).influences.has_any(@cells.walked))
}

// Notes what part of a spreadsheet a library's call gives, and returns the cells that it reads.
fn Tracer.call_on_sheet(edit self, model: Model, call: LibraryCall) -> Influences {
  site = call.site
  if @is_listed_call(call) { return Set() }

  // A method may have been kept for later.
  kept = call.receiver.objects().first_where(id => @inputs.get(id)?.key is not none)
  name = if call.name == unnamed_function and kept is some(id) {
    (@inputs[id].key else "").lower_ascii()
  } else {
    call.verb().lower_ascii()
  }

  var causes = Influences()
  for reading in @sheet_readings(model, call, name) {
    if @objects.position(:made(@frame.scope, site, :input)) is some(result) {
      @add_level(result, reading.gives)
      if reading.gives is some(:sheet | :rows | :row | :cell) {
        @inputs[result].may_be_argument = true
      }
    }

    var pick = reading.pick
    if pick is :pairing {
      // Which rows there are isn't a matter of any one column.
      rows = call.argument(0)
      if reading.gives is some(:named) { causes.add_all(@members(rows).union(@order_of(rows))) }
      @pair(@step(site, :calls(call.name), Set()), _ => true)
    } else if reading.gives is some(:row | :cell) {
      @cells.choices.add_all(call.arguments.any_value().influences)
      column = @parameter(call, 1, ["column", "col", "colx"]) else Value {}
      if pick is :walking and column.shapes.any(shape => shape is :number(_)) { pick = :fixed }
    }

    causes.add_all(@read_cells(site, pick))
  }

  causes
}

fn Tracer.pair(edit self, step: Int, is_told_apart: fn(Str) -> Bool) {
  @cells.walked.swap_remove(step)
  for position, field in @policy.forbidden {
    if is_told_apart(field) { @cells.pairings.get_or_insert(step, Set()).add(position) }
  }
}

// A write to a record pairs a cell with its heading if the key comes from a walk too, or is any of
// some names that include the field. It began when there were this many events.
fn Tracer.note_pairing(edit self, site: Site, holder: Value, key: Value, event_count: Int) {
  if @only(holder, kind => kind is :dict | :instance).shapes != holder.shapes { return }

  names = key.shapes.filter_map(shape => if shape is :text(name) { some(copy name) } else { none })
  steps = @side_effects(event_count).map(((step, _)) => step)
  has_cell = steps.any(step => @cells.walked.has(step))
  has_heading = not key.is_known_text()
    and (key.influences.has_any(@cells.walked)
      or (has_cell and key.influences.has_any(@cells.headed)))
  if not has_heading and not (names.size > 1 and has_cell) { return }

  for step in steps {
    @pair(step, field => has_heading or names.any(name => name.equals_no_case_ascii(field)))
  }

  if has_heading {
    @mark(holder, :cells, @read_cells(site, :walking, :uses_cells))
  }
}

// `heading.index("grade")`
fn Tracer.as_column(self, call: LibraryCall, take position: Value) -> Value {
  is_heading =
    @is_from_row(call.receiver) or not @headings_in(@items_given(call.receiver)).is_empty()
  if call.argument(0).is_known_text() and is_heading { position.shapes = Set.of([Shape.column]) }

  position
}

// What's stored by `{name: position for position, name in enumerate(heading)}`
fn Tracer.as_numbered(self, key: Value, take value: Value) -> Value {
  if @is_place_of(key, value) { return value.with_shapes(Set.of([Shape.column])) }
  if not @has_sheets and not @tables.are_loaded { return value }

  is_number =
    value.shapes.keys() is [:scalar | :index(_)] and not value.influences.has_any(@cells.walked)
  if is_number and (key.influences.has_any(@cells.walked) or not @headings_in(key).is_empty()) {
    value.shapes = Set.of([Shape.column])
  }

  value
}

// A read at such a position is a read by name.
fn Tracer.read_column(edit self, site: Site, holder: Value, key: Value) -> Value {
  cell = @without_walk(site, holder, @read_key(site, holder, values.scalar(copy key.influences)))
  step = @step(site, :picks, cell.influences)
  @pair(step, _ => true)
  cell.after(step)
}

// `needle in haystack`. A search for a column's name, as in `"grade" in heading`, doesn't go by any
// applicant's cell. Which texts are such names is only known at the end.
fn Tracer.contains(edit self, site: Site, needle: Value, haystack: Value) -> Value {
  if @headings_with(haystack, needle) is not none {
    return values.scalar(@find_name(site, haystack, needle))
  }

  found = values.scalar(@search(site, needle, haystack, :membership))
  if not (needle.is_known_text() and @is_from_row(haystack)) { return found }

  step = @step(site, :tests, found.influences)
  @cells.searches.get_or_insert(step, Set()).add_all(needle.shapes)
  found.after(step)
}

// Links each field to a copy of all that the walks influence, which leaves out the pairings. A step
// that picks a row leads back to the steps themselves.
fn Tracer.link_walks(edit self) {
  for step, texts in copy @cells.searches {
    if @cells.names_read.has_all(texts) { @pair(step, _ => true) }
  }

  walks = @cells.walks.filter(step => not @walks_records(step))
  for field in 0..@policy.forbidden.size {
    var from = walks.map(step => (@graph.field_node(field), step)), twins = Map<Int, Int>()
    while from.pop() is some((cause, node)) {
      if @cells.pairings.get(node)?.has(field) == true { continue }
      if @graph.step_at(node) is some(step) and not @cells.choices.has(node) {
        is_new = not twins.has(node)
        twin = twins.get_or_insert_by(node, () => @add_twin(step))
        @graph.link(cause, twin)
        @check_effort(step.site)
        if is_new { from.extend(@graph.links[node].map(next => (twin, next))) }
      } else {
        @graph.link(cause, node)
      }
    }
  }
}
