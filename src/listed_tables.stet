// Listed files that a library has loaded as tables. Only a column's listed name tells it apart
// there.
part of tracer

fn Tracer.table_views(self, value: Value) -> Set<View> {
  @views(value).filter(view => view.part is :table)
}

fn Tracer.add_table_view(edit self, id: Int, view: View, is_frame: Bool) {
  @add_view(id, view)
  @add_tables(id, Set.of([Table { is_frame, columns: view.columns }]))
}

// Whether a loader is given something that may be names for the columns.
fn Tracer.may_name_columns(self, call: LibraryCall) -> Bool {
  arguments = call.arguments
  arguments.spread_keywords is not none
    or arguments.after(1)
      .any(given => not @only(given, kind => kind is :list | :tuple).shapes.is_empty())
    or arguments.keywords.any((option, given) => {
      lists = @only(given, kind => kind is :list | :tuple or (kind is :dict and option != "dtype"))
      is_for_names = ["names", "columns", "header"].any(word => option.contains(word))
      is_names = is_for_names and not given.shapes.all(shape => shape is :number(_))
      is_names or not (lists.shapes.is_empty() or frames.takes_other_list(option))
    })
}

// Notes that the result is a table from each listed file that may have one of these names.
fn Tracer.load_listed_table(
  edit self,
  call: LibraryCall,
  files: Names,
  result: Value,
  is_frame: Bool,
) {
  views = @listed_views(files, :table)
  if views.is_empty() { return }

  @note_source(result, files)
  naming: Naming = if @may_name_columns(call) { :unknown } else { :heading }

  // If the name is computed, a key that isn't listed may be some other file's.
  may_be_renamed = files.keys() is [some(_)]
  for view in views.map(each => View { ..each, naming: copy naming, may_be_renamed }) {
    for id in result.objects() { @add_table_view(id, view, is_frame) }
  }
}

// The table that `DataFrame(rows, columns=heading)` makes from a listed file's rows.
fn Tracer.paired_table(self, call: LibraryCall) -> Set<View> {
  if @policy.inputs.is_empty() or call.name != "pandas.DataFrame" { return Set() }

  (given, heading) = (call.argument(0), call.arguments.keywords.get("columns") else return Set())
  var rows = @row_views(@items_given(given))
  rows.extend(@views(given)
    .filter(view => view.part is :rows)
    .map(view => View { ..view, part: :row }))
  tables = @renamed(Set.of(rows.map(view => View { ..view, part: :table })), heading)
  is_paired =
    tables.all(view => view.naming is :heading and view.may_be_renamed and view.shift is not :moved)
  if is_paired { tables } else { Set() }
}

// The listed tables whose rows a method gives as they are. A frame that pandas has read from a file
// is used whole by any method, as it is if the file isn't listed.
fn Tracer.kept_table(self, call: LibraryCall) -> Set<View> {
  views = @table_views(call.receiver)
  if call.name == "parse" and not @may_name_columns(call) { return views }

  given = @with_items(call.arguments.any_value())
  is_kept = call.is_method
    and frames.keeps_rows(call.name)
    and @inputs_in(call.receiver).all(id => @inputs[id].origin is :library)
    and not call.arguments.keywords.has("axis")
    and views.all(
      view => view.naming is :heading and given.shapes.all(shape => match shape {
        :text(name) => name == "records" or not view.positions_of(name).is_empty()
        :object(id) => @object(id).kind is :list
        else => shape is :number(_)
      })
    )
  if is_kept { views } else { Set() }
}

// `table[key]`, for a key that isn't just a name or a number.
fn Tracer.read_listed_table(edit self, site: Site, holder: Value, key: Value) -> Influences {
  views = @table_views(holder)
  if views.is_empty() or key.is_literal() { return Set() }

  @note_use(site, @inputs_in(holder), :position(-1))
}

// `table.columns = names`, which may only tidy the heading.
fn Tracer.rename_table(edit self, table: Value, names: Value) {
  all = @with_items(names)
  is_tidied = all.influences.has_any(@cells.headed) and not @has_own_text(names)
  for id in @inputs_in(table) {
    for view in @inputs[id].views.filter(view => view.part is :table) {
      @add_view(id, View {
        ..view,
        naming: if is_tidied { view.naming } else { :unknown },
        may_be_renamed: true,
      })
    }
  }
}

// Whether this use of a listed table may read a column that holds the field.
fn Tracer.reads_table(self, id: Int, use: Use, field: Str) -> Bool {
  input = @inputs[id]
  is_table = input.views.any(view => view.part is :table and view.has(field))

  // What's nested in a parsed file is judged as any input is, but only for its columns.
  is_nested = not input.views.any(view => view.part is :row)
    and @inputs[input.root].views.any(view => view.is_parsed and view.has(field))
    and not input.is_marker
  if (is_table or is_nested) and @may_read_field(id, use, field) { return true }
  if not is_table { return false }

  has_names = input.is_read_by_name or (input.item is some(item) and @inputs[item].is_read_by_name)
  match use {
    :loaded => not has_names
    :unknown_key => input.depth > 0 and not has_names
    :compared | :matched => not input.is_read_by_name
    else => false
  }
}

// What JSON or the like is parsed into. A computed name isn't taken for a file in another format.
fn Tracer.as_parsed(self, source: Value, views: Set<View>) -> Set<View> {
  is_sure = @inputs_in(source).all(id => @is_listed(id))
  is_one_line = is_sure and not @views(source).any(view => view.part is :lines)
  part: Part = if is_one_line { :row } else { :parsed }
  parsed = views.filter(view => is_sure or not frames.is_table_file(@file_name(view) else ""))
  Set.of(parsed.map(view => View { ..view, part, is_parsed: true }))
}

// A parsed file's items are rows if it's a list. What's under any key but a column's name may hold
// the columns in any layout, so that `part` is taken for a table.
fn Tracer.note_parsed_part(edit self, id: Int, part: Int, key: Str?) {
  if @inputs[id].depth > 0 { return }

  for view in @inputs[id].views.filter(view => view.is_parsed and view.part is :parsed | :table) {
    is_plain = key is some(name)
      and (not view.positions_of(name).is_empty() or @object(id).slots.has(:named(name)))
    if not is_plain {
      @add_table_view(part, View { ..view, part: :table }, is_frame: true)
    }
  }
}
