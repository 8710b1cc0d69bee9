// A listed file's rows, in which a position stands for a column for as long as no cell has moved.
part of tracer

fn Tracer.rows_among(self, value: Value) -> Value { @only_parts(value, part => part is :row) }

// The rows that it may be, as the scripts have left them.
fn Tracer.row_views(self, value: Value) -> Set<View> {
  var views = Set<View>()
  for id in @rows_among(value).objects() {
    for view in @views(values.of(:object(id))) {
      if view.part is :row {
        views.add(View { ..view, shift: view.shift.or_more(@object(id).shift) })
      }
    }
  }

  views
}

fn Tracer.shift_cells(edit self, holder: Value, shift: Shift) {
  for id in @rows_among(holder).objects() {
    edit known = @object(id).shift
    if known.or_more(shift) == known { continue }
    known = shift
    @changes += 1
  }
}

// Each of these is read as if by its name.
fn Tracer.read_columns(edit self, site: Site, columns: [Text]) -> Influences {
  @field_reads(site, field => columns.any(column => column.equals_no_case_ascii(field)))
}

// Reads the cell at a position, or else any of them.
fn Tracer.read_listed_cells(edit self, site: Site, holder: Value, position: Int?) -> Value {
  views = @row_views(holder)

  // A record's cells have no positions.
  walked = @views(holder)
    .filter(view => view.part is :record)
    .union(if position is none { copy views } else { Set() })
  var cell = Value { influences: @read_cells_written(holder) }
  if not walked.is_empty() { cell.influences.add(@walk_columns(site, walked)) }

  at = position else return cell
  moved = views.filter(view => view.shift is :moved)
  columns = views
    .filter(view => view.shift is not :moved and not view.is_heading)
    .keys()
    .flat_map(view => copy view.columns_at(at))
  cell.influences.add_all(@read_columns(site, columns))
  cell.influences.add_all(@read_all_columns(site, :reads_unknown_key, moved))

  // A list of bare ids stands for the applicants.
  if columns.any(column => column.equals_no_case_ascii("id")) {
    for id in @inputs_in(@rows_among(holder)) { cell.shapes.add(:object(@input_part(id, "id", 0))) }
  }

  cell
}

// Narrows a value to the rows in which a position from the start is sure to be one cell.
fn Tracer.steady_rows(self, value: Value) -> Value {
  rows = @rows_among(value)
  rows.with_shapes(rows.shapes.filter(shape => {
    @row_views(values.of(shape)).all(view => view.shift is not :moved)
  }))
}

// The slot for a write that's sure to be to one cell of a row.
fn Tracer.cell_slot(self, holder: Value, key: Value) -> Slot? {
  [:number(at)] = key.shapes.keys() else return none
  is_row = not holder.shapes.is_empty() and @steady_rows(holder).shapes == holder.shapes
  if is_row and at >= 0 { :position(at) } else { none }
}

// Whether the row only holds the field at this position, which is to carry it.
fn Tracer.is_field_cell(self, id: Int, position: Int, field: Str) -> Bool {
  views = @row_views(values.of(:object(id)))
  not views.is_empty() and views.all(view => {
    view.columns_at(position) is [column] and column.equals_no_case_ascii(field)
  })
}

// Whether a row with an id is looked for among the same rows, so that it only equals itself.
fn Tracer.is_own_row(self, needle: Value, items: Value) -> Bool {
  if @policy.inputs.is_empty() or not needle.shapes.has_all(items.shapes) { return false }

  [:object(id)] = needle.shapes.keys() else return false
  [view] = @row_views(needle).keys() else return false
  at = view.columns.find_where(column => column.equals_no_case_ascii("id")) else return false
  view.shift is not :moved and not @object(id).slots.has(:position(at))
}

// Such a search only goes by these causes, and by which rows there are.
fn Tracer.search_own_rows(edit self, site: Site, causes: Influences, rows: Value) -> Influences {
  found = causes.union(@count(site, rows))
  @read_until(rows, found.union(@load(rows, :order).influences))
  found
}
