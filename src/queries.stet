// The fields that a script names in a text that it gives to a library, such as a query, and the
// rows that come back.
part of tracer

// What an input is to the queries that it comes from.
type Fetched =
  | cursor  // or anything else that rows may be taken from
  | rows
  | row
  | paired_row  // one that a row factory is given, if that asks for the columns' names

// The texts that it may be or be made of, or that it lists.
fn Tracer.texts_in(edit self, site: Site, take value: Value) -> List<Text> {
  value.absorb(@stored_values(site, @only(value, kind => kind is :list | :tuple)))
  texts = value.shapes.filter_map(shape => {
    if shape is :text(text) | :piece(text) { some(copy text) } else { none }
  })

  Effort.note(:letter, texts.sum(text => text.size) * (1 + @policy.forbidden.size))
  texts
}

// The pieces that a text keeps when it's made of these parts. The rest can't matter to a library.
fn Tracer.pieces_of(edit self, site: Site, parts: Value) -> List<Shape> {
  texts = @texts_in(site, copy parts)
  is_sql = texts.any(sql_settings.is_statement)
  texts
    .filter(text => {
      is_sql
        or sql.is_star_piece(text)
        or sql.compares_columns(text)
        or grids.is_link(text)
        or (@has_sheets and grids.is_column(text))
        or @policy.forbidden.any(field => sql.mentions(text, field))
        or @policy.decisions.any(decision => sql.names(text, decision))
    })
    .map(text => Shape.piece(text))
}

fn Tracer.queries_in(edit self, site: Site, value: Value) -> List<Text> {
  @statements_in(site, value).filter(sql.is_select)
}

// Reads the fields that the arguments name, as in `table.sort_values(["surname"])`.
fn Tracer.mentioned_fields(edit self, site: Site, arguments: Arguments) -> Influences {
  texts = @texts_in(site, arguments.any_value()) + arguments.keywords.keys()
  compared = if texts.any(sql.compares_columns) {
    @queries_in(site, arguments.any_value())
  } else {
    []
  }

  @field_reads(site, field => {
    texts.any(text => sql.mentions(text, field)) or compared.any(query => sql.fetches(query, field))
  })
}

fn Tracer.add_queries(edit self, id: Int, queries: Set<Text>) {
  for query in queries {
    if @inputs[id].queries.add(query) { @changes += 1 }
  }
}

// An unknown call may give the rows of a query that it's given, or of one that's been run already.
fn Tracer.pass_on_queries(edit self, call: LibraryCall, result: Value) {
  var queries = Set.of(@queries_in(call.site, call.arguments.any_value()))
  if queries.is_empty() {
    for id in @inputs_in(call.operands()) { queries.add_all(@inputs[id].queries) }
  } else if call.is_method and call.arguments.is_result_unused {
    for id in @inputs_in(call.receiver) { @add_queries(id, queries) }
  }

  for id in result.objects() {
    @add_queries(id, queries)
    @inputs[id].fetched = match call.name {
      "fetchone" | "first" | "one" => :row
      "fetchall" | "fetchmany" | "all" => :rows
      else => :cursor
    }
  }
}

fn Tracer.pass_on_to_item(edit self, id: Int, item: Int) {
  if item != id and @inputs[id].gives_rows() {
    @add_queries(item, copy @inputs[id].queries)
    @inputs[item].fetched = :row
  }
}

fn Input.gives_rows(self) -> Bool { @fetched is :cursor | :rows and not @queries.is_empty() }

// What the scripts' row factories make of a row from this input's queries.
fn Tracer.made_by_factory(edit self, site: Site, id: Int) -> Value {
  given = @load(@shared_fields(Value {}), :named("row_factory"))
  var factories = @functions_in(given)
  factories.absorb(@only(given, kind => kind is :class))
  if factories.shapes.is_empty() { return Value {} }

  (cursor, row) = (@input_part(id, cursor_key, 0), @input_part(id, row_key, 1))
  @add_queries(row, copy @inputs[id].queries)
  @inputs[row].fetched = :row
  made = @call(site, factories, Arguments.of([values.of(:object(cursor)), values.of(:object(row))]))
  if @inputs[cursor].names_used.has("description") { @inputs[row].fetched = :paired_row }
  made
}

// The same for the unknown call at this site, if it fetches one row.
fn Tracer.one_row_made(edit self, site: Site) -> Value {
  id = @objects.position(:made(@frame.scope, site, :input)) else return Value {}
  is_row = @inputs[id].fetched is :row and not @inputs[id].queries.is_empty()
  if is_row { @made_by_factory(site, id) } else { Value {} }
}

// Whether this use of it may read a column that holds the field.
fn Input.reads_column(self, use: Use, field: Str) -> Bool {
  is_read = match (@fetched, use) {
    (:rows, :whole) | (:row, :whole | :unknown_key | :position(_)) => true
    (:paired_row, :position(_)) => true
    (:rows, :counted) => @queries.any(sql.drops_copies)
    (:row, :compared | :matched | :counted) => @names_used.is_empty()
    else => false
  }

  position = if use is :position(at) { some(at) } else { none }
  is_read and @queries.any(query => sql.fetches(query, field, position))
}

// A picked score is kept if it's among a query's parameters.
fn Tracer.run_query(edit self, call: LibraryCall) -> Value {
  @keep_choices(call.site, call.argument(1).choices)
  @call_unknown(call, may_change_arguments: false)
}
