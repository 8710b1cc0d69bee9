// The keywords of a library's call, which may each make a column from a value, a function or a
// text, as in `table.assign(score=lambda t: t["grade"])` or `groups.agg(score=("grade", "max"))`.
part of tracer

// Those that it may be given, in order. One that isn't known has no name.
fn Tracer.keywords_of(self, arguments: Arguments) -> List<(Text?, Value)> {
  written: List<(Text?, Value)> = arguments.keywords.map((name, value) => (name, copy value))
  dict = arguments.spread_keywords else return written
  var spread = List<(Text?, Value)>()
  for slot in @slots_of(dict) {
    value = @load(dict, slot).influenced_by(@members(dict))
    if slot is :named(name) { spread.push((name, value)) }
    if slot is :other { spread.push((none, value)) }
  }

  // The `**` may come before the others or after them.
  spread + written + spread
}

// An unknown call's keyword may be a decision.
fn Tracer.decide_keywords(edit self, call: LibraryCall) {
  (site, keywords) = (call.site, @keywords_of(call.arguments))
  if not keywords.any(((name, _)) => name is some(text) and @decision_named(text) is not none) {
    return
  }

  added = @make(site, :opaque)
  var table =
    @only(values.any_of([call.subject()] + call.arguments.positional), kind => kind.is_data())
  table.absorb(added)

  rows = @rows_picked(call)
  for (keyword, value) in keywords {
    column = @column_from(site, value, table).influenced_by(rows)
    @store(added, if keyword is some(name) { :named(name) } else { :other }, column)
    name = keyword else continue
    @decide(site, name, column.after(@effect(site, :assigns(name), column.influences)))
  }
}

// What has picked the rows that a call makes its columns from, or has put them in order. In
// `column.agg(score="max")`, that includes the column itself.
fn Tracer.rows_picked(self, call: LibraryCall) -> Influences {
  var sources = values.any_of(call.arguments.positional.filter(given => @has_named_columns(given)))
  if call.name is "assign" | "agg" | "aggregate" or @may_come_from_frame(call.receiver) {
    sources.absorb(call.receiver)
  }

  @unnamed_members(sources)
}

// What a keyword with this value makes from a table.
fn Tracer.column_from(edit self, site: Site, value: Value, table: Value) -> Value {
  var column = @applied(site, value, table)
  column.influences.add_all(@use_by_library(site, value, table))
  column.influences.add_all(@columns_mentioned(site, value, table))

  // A function that's beside a column's name is only given that column.
  functions = @functions_in(@items_given(value))
  column.absorb(@call(site, functions, Arguments.of([@library_result(site)])))
  column
}

// Reads the fields that its texts name, and the columns that the scripts have added to the table.
fn Tracer.columns_mentioned(edit self, site: Site, value: Value, table: Value) -> Influences {
  var causes = @mentioned_fields(site, Arguments.of([copy value]))
  texts = @texts_in(site, copy value)
  if texts.is_empty() { return causes }

  for slot in @slots_of(table) {
    if slot is :named(name) | :presence(name) and texts.any(text => sql.mentions(text, name)) {
      causes.add_all(@load(table, slot).influences)
    }
  }

  causes
}

// Narrows a value to what's sure to be called. A column's `values` only looks like a method.
fn Tracer.functions_in(self, value: Value) -> Value {
  value.with_shapes(value.shapes.filter(shape => match shape {
    :method(id, name) =>
      models.of_method(name) is :unknown or @object(id).kind is :instance | :class | :dict
    :object(id) if @object(id).kind is :instance =>
      not @class_member(@classes_of(id), "__call__").shapes.is_empty()
    else => @is_callback(shape)
  }))
}

// The value, with what each function returns for the table in that function's place.
fn Tracer.applied(edit self, site: Site, value: Value, table: Value) -> Value {
  functions = @functions_in(value)
  if functions.shapes.is_empty() { return value }

  var result = @call(site, functions, Arguments.of([copy table]))
  result.absorb(value.with_shapes(value.shapes.difference(functions.shapes)))
  result
}

// If the value may be a library's function, such as `model.predict`, that may use all of the frame.
fn Tracer.use_by_library(edit self, site: Site, value: Value, frame: Value) -> Influences {
  may_be_function = value.objects().any(id => {
    if @library_name(id) is some(name) {
      frames.may_be_function(models.verb_of(name))
    } else {
      frames.is_model_method(@inputs.get(id)?.key else "")
    }
  })

  if may_be_function and @may_come_from_frame(frame) { @whole(site, frame) } else { Set() }
}
