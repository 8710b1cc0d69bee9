// What the scripts' SQL puts in each column of a database, which may be a decision.
//
// A table is known by its name alone. A write adds to what a column may hold.
part of tracer

type Databases {
  schemas: Schemas = Map(),
  stored_columns: Map<Column, Influences> = Map(),  // the steps that set each
}

// The column is none for what decides which rows the table has, or is put in a column that isn't
// known.
type Column { table: Text, name: Text? }

// What a call gives for its statements' parameters.
type Parameters { site: Site, given: Value, by_name: Value }

// The statements that it may be, each with all the other pieces that it may be made of.
fn Tracer.statements_in(edit self, site: Site, value: Value) -> List<Text> {
  pieces = value.shapes.filter_map(shape => {
    if shape is :piece(text) { some(copy text) } else { none }
  })

  others = pieces.filter(piece => not sql_settings.is_statement(piece))
  @texts_in(site, copy value)
    .filter(sql_settings.is_statement)
    .map(text => if pieces.has(text) { sql.assembled(text, others) } else { copy text })
}

// Traces any SQL that an unknown call is given. Returns what else decides which rows it gives.
fn Tracer.run_sql(edit self, call: LibraryCall) -> Influences {
  (site, arguments) = (call.site, call.arguments)
  var causes = Influences()
  for at, source in arguments.positional + arguments.keywords.values() {
    if not source.shapes.any(shape => shape is :text(_) | :piece(_)) { continue }

    for text in @statements_in(site, source) {
      (parameters, repeats) = @parameters_after(call, at)
      Effort.note(:token, text.size)
      for statement in sql_settings.parse(text, edit @databases.schemas) {
        @run_statement(statement, parameters, source.influences.union(repeats))
      }

      causes.add_all(@columns_read(Set.of([text]), (query, column) => {
        column is not some(name) or sql.mentions(query, name)
      }))
    }
  }

  causes
}

// Those that follow the argument at this position, and what decides how many sets there are.
fn Tracer.parameters_after(edit self, call: LibraryCall, at: Int) -> (Parameters, Influences) {
  (site, rest) = (call.site, call.arguments.after(at + 1))
  var given = call.arguments.keywords.get("params")
    else if rest is [value] and call.arguments.spread is none {
      copy value
    } else {
      @rest(site, call.arguments, at + 1)
    }

  var repeats = Influences()
  if call.name == "executemany" {
    sets = @listing(site, given)
    (given, repeats) = (sets.items, sets.members)
  }

  by_name = values.any_of(call.arguments.keywords.values())
  (Parameters { site, given, by_name }, repeats)
}

// `label` is its name, or its number from 1.
fn Tracer.parameter_value(edit self, parameters: Parameters, label: Str) -> Value {
  if label.to_int() is some(number) {
    return @item_at(parameters.site, parameters.given, number - 1)
  }

  var value = @read_named(parameters.site, parameters.given, label)
  value.absorb(
    @read_named(parameters.site, @only(parameters.by_name, kind => kind is :dict), label)
  )
  value
}

// The fields, the parameters and the columns that a part of the statement uses.
fn Tracer.sql_sources(
  edit self,
  statement: sql_settings.Statement,
  parameters: Parameters,
  part: [Token],
) -> Influences {
  tokens = statement.expanded(part)
  Effort.note(:token, tokens.size)
  text = sql_tokens.text_of(tokens.filter(token => token.kind is not :parameter))
  var causes = @field_reads(parameters.site, field => sql.names(text, field))
  for token in tokens {
    if token.kind is :parameter {
      causes.add_all(@parameter_value(parameters, token.written).influences)
    }
  }

  words = Set.of(tokens.map(token => copy token.word))
  Effort.note(:scan, @databases.stored_columns.size)
  for column, held in @databases.stored_columns {
    if statement.words.has(column.table) and words.has(column.name else column.table) {
      causes.add_all(held)
    }
  }

  causes
}

// `chosen_by` is what decides its text, and how often it's run.
fn Tracer.run_statement(
  edit self,
  statement: sql_settings.Statement,
  parameters: Parameters,
  chosen_by: Influences,
) {
  site = parameters.site
  conditions =
    @sql_sources(statement, parameters, statement.conditions).union(chosen_by).union(@control())
  if statement.table is some(table) and not (statement.is_update and statement.settings.size > 0) {
    @set_column(site, Column { table, name: none }, conditions)
  }

  for setting in statement.settings {
    name = setting.column else @carried_name(parameters, setting.sources)
    decisions = @policy.decisions.filter(each => name?.equals_no_case_ascii(each) == true)
    if decisions.is_empty() and statement.table is none { continue }

    causes = @sql_sources(statement, parameters, setting.sources)
    picked = causes.union(conditions)
    for decision in decisions {
      match setting.effect {
        :sets | :names => {
          made = @step(site, :assigns(decision), picked)
          @decide(site, decision, Value {}.after(made))
        }
        :looks_up => @observe(site, decision, Value { influences: copy causes })
        :copies => {}
      }
    }

    table = statement.table else continue
    if name == "*" {
      for column, held in @databases.stored_columns.filter(
        (column, _) => statement.words.has(column.table)
      ) {
        @set_column(site, Column { ..column, table }, held)
      }
    } else if setting.effect is :sets | :copies {
      @set_column(site, Column { table, name }, if statement.is_update { picked } else { causes })
    }
  }
}

// A field's own value is taken to go in the column of its name, if that isn't known.
fn Tracer.carried_name(edit self, parameters: Parameters, sources: [Token]) -> Text? {
  [token] = sources else return none
  if token.kind is not :parameter { return none }

  value = @parameter_value(parameters, token.written)
  [:object(id)] = value.shapes.keys() else return none
  input = try @inputs.get(id)
  if input.is_field_value() { input.key?.lower_ascii() } else { none }
}

fn Tracer.set_column(edit self, site: Site, column: Column, causes: Influences) {
  step = @step(site, if column.name is some(name) { :assigns(name) } else { :stores }, causes)
  if @databases.stored_columns.get_or_insert(column, Set()).add(step) { @changes += 1 }
}

// What's been put in those columns of these queries' tables that pass the test.
fn Tracer.columns_read(self, queries: Set<Text>, is_read: fn(Str, Text?) -> Bool) -> Influences {
  var causes = Influences()
  if @databases.stored_columns.is_empty() { return causes }

  for query in queries {
    tokens = sql_tokens.of(query)
    words = Set.of(tokens.map(token => copy token.word))
    Effort.note(:token, tokens.size)
    Effort.note(:scan, @databases.stored_columns.size)
    for column, held in @databases.stored_columns {
      may_be_read = words.has(column.name else column.table) or words.has("*")
      if not may_be_read or not words.has(column.table) { continue }

      Effort.note(:token, tokens.size)
      if is_read(query, column.name) { causes.add_all(held) }
    }
  }

  causes
}
