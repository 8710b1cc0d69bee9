// What counts as a table or a data frame.
//
// A *table* is what a library has loaded from a file, or made from another table. It's either a
// data frame, whose keys name its columns, or an array. A script doesn't declare which it has, so
// each test below goes by different evidence:
// - `only_possible_tables` only goes by the kind of object, and is the loosest.
// - `may_come_from_frame` also passes a column, or a frame that a script writes out.
// - `loaded_tables_in` only finds what's been loaded, but that includes arrays.
// - `only_loaded_frames` needs both of those last two.
// - `has_named_columns` also passes a frame that's made from a query or from a sheet's records.
part of tracer

type Table {
  is_frame: Bool,               // whether its keys name columns, or are conditions on its rows
  columns: List<Text>? = none,  // all that it may hold, if that's known
}

fn Table.may_hold(self, field: Str) -> Bool {
  @columns?.any(column => column.equals_no_case_ascii(field)) else true
}

// Narrows a value to the kinds of object that a table may be traced as. Those include a list, since
// a slice of a table is traced as a list of its items.
fn Tracer.only_possible_tables(self, value: Value) -> Value {
  @only(value, kind => kind is :input | :opaque | :list)
}

// Whether it may be a data frame, or a column or the like that's been got from one.
fn Tracer.may_come_from_frame(self, value: Value) -> Bool {
  @tables.has_frames
    and @inputs_in(@with_items(value)).any(id => @inputs[@inputs[id].root].is_from_frame)
}

// The loaded tables that it may be, or be an item of.
fn Tracer.loaded_tables_in(self, value: Value) -> Set<Table> {
  var tables = Set<Table>()
  if not @tables.are_loaded { return tables }

  for id in @inputs_in(value) { tables.add_all(@inputs[id].tables) }
  tables
}

// Narrows a value to the data frames that have been loaded, or made from one that has.
fn Tracer.only_loaded_frames(self, value: Value) -> Value {
  if not @tables.has_frames { return value.without_shapes() }

  value.with_shapes(value.shapes.filter(shape => {
    @loaded_tables_in(values.of(shape)).any(each => each.is_frame)
      and @may_come_from_frame(values.of(shape))
  }))
}

// Whether it's a table whose columns have names. A list that it's given as a key then picks
// columns, even if that isn't seen to hold names.
fn Tracer.has_named_columns(self, value: Value) -> Bool {
  @inputs_in(@with_items(value)).any(id => {
    input = @inputs[id]
    if not @inputs[input.root].is_from_frame {
      return not input.tables.is_empty() and input.names_used.has("columns")
    }

    input.tables.any(each => each.is_frame)
      or input.levels.has(:named)
      or not input.queries.is_empty()
  })
}
