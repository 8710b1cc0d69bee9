// Workbooks whose columns the policy lists.
part of tracer

// The parts of listed workbooks that it may be, as the scripts have left their sheets.
fn Tracer.sheet_views(self, value: Value) -> Set<View> {
  Set.of(@views(value).filter(view => view.library is not none).map(view => @as_left(view)))
}

fn Tracer.as_left(self, view: View) -> View {
  if @listed.rearranged.has(view.file) { View { ..view, shift: :moved } } else { view }
}

fn Tracer.rearrange(edit self, file: Int?) {
  if @listed.rearranged.add(file) { @changes += 1 }
}

// Holds all that's been written to a workbook's cells, since a sheet may be got in several ways.
// What's in its `keys` went to the sheets that were added.
fn Tracer.cells_written(edit self, file: Int?) -> Value {
  values.of(:object(@objects.position_or_insert(:cells_written(file), Object { kind: :opaque })))
}

fn Tracer.note_cells_written(edit self, holder: Value, slot: Slot, causes: Influences) {
  for view in @sheet_views(holder) {
    if view.part is :new_sheet {
      @mark(@cells_written(view.file), :keys, causes)
    } else if view.part is :sheet or (view.part is :cell and slot is :named("value")) {
      @mark(@cells_written(view.file), :other, causes)
    }
  }
}

fn Tracer.read_cells_written(edit self, holder: Value) -> Influences {
  var causes = Influences()
  for view in @sheet_views(holder) {
    if view.part is not :book | :sheet | :rows { continue }
    written = @cells_written(view.file)
    causes.add_all(@load(written, if view.part is :book { :keys } else { :other }).influences)
  }

  causes
}

// Gives an input this view. Rows that have only some columns have been picked for those.
fn Tracer.give_view(edit self, site: Site, id: Int, view: View) {
  @add_view(id, view)
  if view.part is :rows | :row and not @is_whole(view) {
    @mark(values.of(:object(id)), :columns, @read_columns(site, view.columns))
  }
}

fn Tracer.read_any_cell(edit self, site: Site, view: View) -> Influences {
  @read_all_columns(site, :reads_cells, Set.of([View { ..view, part: :row }]))
}

// Reads the cells at an address of this sheet, which become the input `part`.
fn Tracer.read_address(edit self, site: Site, sheet: View, text: Str, part: Int) -> Influences {
  match grids.address_of(text) {
    some(:row) => @give_view(site, part, View { ..sheet, part: :row })
    some(:rows) => @give_view(site, part, View { ..sheet, part: :rows })
    some(:block(first, end)) if sheet.library == :openpyxl =>
      @give_view(site, part, View { ..sheet.between(first, end), part: :rows })
    some(:cells(first, end) | :block(first, end)) if sheet.shift is not :moved => {
      @add_view(part, View { ..sheet, part: :cell })
      return @read_columns(site, sheet.between(first, end).columns)
    }
    else => return @read_any_cell(site, sheet)
  }

  Set()
}

// `holder[key]`, for one shape of key. The input that a text leads to has been made already.
fn Tracer.read_workbook_key(edit self, site: Site, holder: Value, key: Shape) -> Influences {
  var causes = Influences()
  if @policy.inputs.is_empty() { return causes }

  for id in @inputs_in(holder) {
    for view in @sheet_views(values.of(:object(id))) {
      match (view.part, key) {
        (:book | :new_sheet, :text(name)) =>
          @add_view(@input_part(id, name, 0), view.item() else panic("it has items"))
        (:sheet, :text(name) | :address(name)) =>
          causes.add_all(@read_address(site, view, name, @input_part(id, name, 0)))
        (:sheet, :number(_) | :index(_)) => {}
        // It may be an address, as well as a row's number.
        (:sheet, _) => causes.add_all(@read_any_cell(site, view))
        else => {}
      }
    }
  }

  causes.union(@read_cells_written(holder))
}

// `sheet[f"B{row}"]` is read as if that were the name of a part.
fn Tracer.read_computed_address(edit self, site: Site, holder: Value, text: Str) -> Value {
  sheets = @only_parts(holder, part => part is :sheet)
  listed =
    sheets.shapes.filter(shape => shape is :object(id) and @inputs.has(id) and @is_listed(id))
  var value = @read_unknown_key(site, holder.with_shapes(holder.shapes.difference(listed)))
  value.absorb(@read_named(site, holder.with_shapes(listed), text))
  value
}

// A text that's put together is known to be an address if only its rows are left open.
fn Tracer.as_address(self, expression: Expression, take text: Value) -> Value {
  if @policy.inputs.is_empty() { return text }

  template = match expression.form {
    :concatenation(parts) | :operation(:joins, parts) =>
      parts.map(each => if each.form is :text(piece) { copy piece } else { "\{}" }).join("")
    :formatted(pattern, _) => pattern.replace("%s", "\{}")
    :call(
      Expression { form: :attribute(Expression { form: :text(pattern), .. }, "format"), .. },
      _,
    ) => copy pattern
    else => return text
  }

  if grids.address_of(template) is some(:cells(_, _) | :block(_, _)) and text.objects().is_empty() {
    text.shapes.retain(shape => shape is :piece(piece) and not grids.is_column(piece))
    text.shapes.add(:address(template))
  }

  text
}

fn Tracer.read_workbook_attribute(edit self, site: Site, holder: Value, name: Str) -> Influences {
  var causes = Influences()
  if @policy.inputs.is_empty() { return causes }

  lower = name.lower_ascii()
  for id in @inputs_in(holder) {
    for view in @sheet_views(values.of(:object(id))) {
      part: Part = match (view.part, lower) {
        (:new_sheet, _) => :new_sheet
        (:cell, _) if not grids.leaves_cell(lower) => continue
        (:book | :sheet, _) if grids.is_about_sheet(lower) => continue
        (:book, _) if grids.names_sheet(lower) => :sheet
        (:book, _) if lower.ends_with("sheets") => :book
        (:book | :record, _) => continue
        (:sheet, "rows" | "values") => :rows
        // It's like a row that has a whole column in each place.
        (:sheet, "columns") => :row
        else => {
          causes.add_all(@read_any_cell(site, view))
          continue
        }
      }

      @add_view(@input_part(id, name, 0), View { ..view, part })
    }
  }

  causes.union(@read_cells_written(holder))
}

// The listed workbooks that an unknown call opens, if it's given these files.
fn Tracer.opened_books(self, call: LibraryCall, files: Names) -> Set<View> {
  (package, name) = (call.package(), call.verb().lower_ascii())
  library: Library = match name {
    "load_workbook" => :openpyxl
    "open_workbook" if package == "xlrd" => :xlrd
    _ if not call.is_method and grids.opens_book(package, name) => :other
    else => return Set()
  }

  part: Part = match grids.of_method(:book, name, []).gives {
    some(:sheet) => :sheet
    some(:rows) => :rows
    some(:records) => :records
    else => :book
  }

  // Another library's options may leave out some columns.
  has_options =
    library is :other and call.arguments.keywords.any((key, _) => not key.contains("name"))
  Set.of(@listed_views(files, part).map(view => {
    View { ..view, library, shift: if has_options { :moved } else { view.shift } }
  }))
}

fn Tracer.is_on_workbook(self, call: LibraryCall) -> Bool {
  call.is_method and @views(call.receiver).any(view => view.part is :book | :sheet)
}

// Whether the call is sure to have been on a listed workbook, or to have opened one.
fn Tracer.is_listed_call(self, call: LibraryCall) -> Bool {
  result = @objects.position(:made(@frame.scope, call.site, :input)) else return false
  @inputs[result].is_listed == true
}

// Notes what part of a listed workbook an unknown call gives, and returns the cells that it reads.
fn Tracer.call_on_workbook(edit self, call: LibraryCall, files: Names, result: Int) -> Influences {
  var causes = Influences()
  if @policy.inputs.is_empty() { return causes }

  opened = @opened_books(call, files)
  for view in opened { @add_view(result, view) }
  if not opened.is_empty() { @note_source(values.of(:object(result)), files) }
  if not call.is_method { return causes }

  name = call.name.lower_ascii()
  for id in @inputs_in(call.receiver) {
    for view in @sheet_views(values.of(:object(id))) {
      if call.arguments.is_result_unused
          and view.part is :sheet | :cell
          and grids.moves_cells(name) {
        @rearrange(view.file)
      }

      causes.add_all(match view.part {
        :book | :new_sheet => @call_on_book(call, name, view, result)
        :sheet => @call_on_listed_sheet(call, name, id, view, result)
        :cell if grids.leaves_cell(name) => @read_any_cell(call.site, view)
        else => Set()
      })
    }
  }

  if @is_on_workbook(call) {
    @note_listed(result, @inputs_in(call.receiver).all(id => @is_listed(id)))
  }

  causes.union(@read_cells_written(call.receiver))
}

fn Tracer.call_on_book(
  edit self,
  call: LibraryCall,
  name: Str,
  book: View,
  result: Int,
) -> Influences {
  is_new = book.part is :new_sheet or ["create", "add", "copy"].any(verb => name.starts_with(verb))
  part: Part = match name {
    _ if is_new => :new_sheet
    _ if name.contains("names") => return Set()
    _ if grids.names_sheet(name) => :sheet
    _ if name.ends_with("sheets") => :book
    else => return @read_any_cell(call.site, book)
  }

  @add_view(result, View { ..book, part })
  Set()
}

// The argument that's the number of a column, counted from 0. It's the default if it's left out,
// and none if it can't be worked out.
fn Tracer.column_argument(
  edit self,
  call: LibraryCall,
  position: Int,
  name: Str,
  less: Int,
  default: Size,
) -> Size? {
  given = @parameter(call, position, [name]) else return default
  if given.shapes.is_empty() and given.may_be_none { return default }

  [:number(number)] = given.shapes.keys() else return none
  if given.may_be_none or number < less { none } else { Size.of(number - less) }
}

// `id` is the sheet's input.
fn Tracer.call_on_listed_sheet(
  edit self,
  call: LibraryCall,
  name: Str,
  id: Int,
  sheet: View,
  result: Int,
) -> Influences {
  (site, width) = (call.site, sheet.columns.size)
  given = call.arguments.any_value()
  rows = View { ..sheet, part: :rows }
  var view = copy rows
  match (sheet.library else :other, name) {
    (:openpyxl, "iter_rows" | "iter_cols") => {
      at = if name == "iter_rows" { 2 } else { 0 }
      first = @column_argument(call, at, "min_col", less: 1, default: 0)
      view = rows.between(first, @column_argument(call, at + 1, "max_col", less: 0, default: width))
      if name == "iter_cols" { view.part = :row }
    }
    (:xlrd, "row" | "row_values" | "row_slice") => {
      first = @column_argument(call, 1, "start_colx", less: 0, default: 0)
      view = rows.between(first, @column_argument(call, 2, "end_colx", less: 0, default: width))
      view.part = :row
    }
    (:openpyxl, "cell") => {
      if @parameter(call, 2, ["value"]) is some(value) {
        @note_cells_written(call.receiver, :other, Set.of([
          @change(site, :stores, call.receiver, @whole(site, value)),
        ]))
      }

      return @read_numbered_column(call, id, sheet, result, @parameter(call, 1, ["column"]), 1)
    }
    (:xlrd, "cell" | "cell_value" | "cell_type") =>
      return @read_numbered_column(call, id, sheet, result, @parameter(call, 1, ["colx"]), 0)
    (:xlrd, "col" | "col_values" | "col_slice") =>
      return @read_numbered_column(call, id, sheet, result, @parameter(call, 0, ["colx"]), 0)
    (:other, "range" | "acell") if call.arguments.positional.size == 1 => {
      var causes = Influences()
      for shape in given.shapes {
        text = if shape is :text(address) | :address(address) { copy address } else { "" }
        causes.add_all(@read_address(site, sheet, text, result))
      }

      return causes
    }
    (_, "get_rows" | "rows" | "to_python" | "to_array") if given.shapes.is_empty() => {}
    _ if grids.is_about_sheet(name) => return Set()
    else => return @read_any_cell(site, sheet)
  }

  @give_view(site, result, view)
  Set()
}

// `sheet.cell(row, column)` and the like read a row of the sheet, whose columns count from `first`.
fn Tracer.read_numbered_column(
  edit self,
  call: LibraryCall,
  id: Int,
  sheet: View,
  result: Int,
  column: Value?,
  first: Int,
) -> Influences {
  row = @input_part(id, row_key, 1)
  @add_view(row, View { ..sheet, part: :row })
  @add_view(result, View { ..sheet, part: :cell })

  var key = Value {}
  for shape in column?.shapes else Set() {
    key.shapes.add(match shape {
      :number(number) if number >= first or first == 0 => :number(number - first)
      :index(index) if index.offset >= first =>
        :index(Index { ..index, offset: index.offset - first })
      :column if first == 0 => :column
      else => :scalar
    })
  }

  if key.shapes.is_empty() { key.shapes.add(:scalar) }
  @read_key(call.site, values.of(:object(row)), key).influences
}
