// Which columns a statement of SQL sets or names, and what from.
import ./sql
import ./sql_tokens { Token, find, split }

// By each table's name, its columns in order.
pub type Schemas = Map<Text, List<Text>>

pub type Effect =
  | sets      // it makes or changes the column
  | names     // the same, but only in the rows that it gives
  | looks_up  // it takes the column from a table that it's joined to
  | copies    // to a new table, as it is. The column may be `*`

// The column is none if it isn't known.
pub data Setting { effect: Effect, column: Text?, sources: List<Token> }

pub data Statement {
  words: Set<Text>,     // which include the tables that it uses
  table: Text? = none,  // the one that it writes to
  is_update: Bool = false,
  settings: List<Setting> = [],
  aliases: Map<Text, List<Token>> = Map(),
  conditions: List<Token> = [],  // what picks its rows
}

// A column's name, and the value that it's given.
type Item { name: Text, value: List<Token> }

pub fn is_statement(text: Str) -> Bool {
  sql_tokens.first_word(text) is "select" | "with" | "insert" | "replace" | "update" | "delete"
    | "create" | "alter" | "drop" | "begin" | "pragma"
}

// The statements in a text. `schemas` learns the tables that they create.
pub fn parse(text: Str, edit schemas: Schemas) -> List<Statement> {
  var statements = List<Statement>(), trigger = List<Token>()
  for tokens in sql_tokens.of(text).split_where(token => token.word == ";") {
    if tokens.first()?.word == "end" { trigger.clear() }

    // What comes before a trigger's body is a condition of all that's in it.
    begin = find(tokens, 0, ["begin"])
    if begin < tokens.size { trigger = copy tokens[..begin] }

    var statement =
      parse_one(if begin < tokens.size { tokens[begin + 1..] } else { tokens }, edit schemas)
    statement.conditions += trigger
    statement.words.extend(names_in(trigger))
    statements.push(statement)
  }

  statements
}

fn names_in(tokens: [Token]) -> List<Text> {
  tokens.filter_map(token => if token.kind is :name { some(copy token.word) } else { none })
}

fn parse_one(tokens: [Token], edit schemas: Schemas) -> Statement {
  var statement = Statement { words: Set.of(names_in(tokens)) }
  if tokens.first()?.word is some("create" | "alter") {
    define(tokens, edit statement, edit schemas)
  } else if sql.main_clause(tokens) is some(start) {
    (before, rest) = (tokens[..start], tokens[start..])
    match rest[0].word {
      "select" => select(tokens, schemas, edit statement)
      "update" => update(before, rest, edit statement)
      "delete" => {
        statement.table = table_after(rest, ["from"]).0
        statement.conditions = conditions_in(tokens)
      }
      else => insert(before, rest, schemas, edit statement)
    }
  }

  statement
}

// The table that's named after the first of these words, and all that follows it.
fn table_after(tokens: [Token], words: [Str]) -> (Text?, List<Token>) {
  var at = find(tokens, 0, words) + 1
  while tokens.get(at)?.word is some(
    "if" | "not" | "exists" | "or" | "ignore" | "replace" | "abort" | "fail" | "rollback" | "only"
  ) {
    at += 1
  }

  // A name that's computed leaves a gap or a hole.
  if tokens.get(at)?.word is some("(" | "values") { return ("", copy tokens[at..]) }
  if tokens.get(at)?.word == "\{" { at += find(tokens[at..], 0, ["}"]) }
  if tokens.get(at + 1)?.word == "." { at += 2 }
  if at < tokens.size { (copy tokens[at].word, copy tokens[at + 1..]) } else { (none, []) }
}

// The items in the parentheses that these begin with, and all that follows those.
fn listed(tokens: [Token]) -> (List<List<Token>>, List<Token>) {
  if tokens.first()?.word != "(" { return ([], copy tokens) }

  end = find(tokens, tokens[0].depth, [")"])
  (split(tokens[1..end], tokens[0].depth + 1), copy tokens[min(end + 1, tokens.size)..])
}

// A `SELECT`'s column, if it's given a name that it didn't have.
fn aliased(column: [Token], has_table: Bool) -> Item? {
  [.., before, last] = column else return none
  if last.kind is :mark | :parameter { return none }

  is_bare = has_table
    and (before.kind is not :mark or before.word == ")")
    and before.word is not "and" | "or" | "not" | "is" | "like"
    and last.word is not "end" | "null"
  if before.word != "as" and not is_bare { return none }

  name = last.word.trim_chars("'")
  value = column[..column.size - if before.word == "as" { 2 } else { 1 }]
  if sql.is_plain(value) and value.last()?.word == name { return none }

  Item { name, value: copy value }
}

// The name that a `SELECT`'s column has, if it's plain.
fn plain_name(column: [Token]) -> Text? {
  if column.get(1)?.word == "as" or column.get(3)?.word == "as" {
    if aliased(column, has_table: true) is none { return copy column.last()?.word }
  }

  if sql.is_plain(column) { copy column.last()?.word } else { none }
}

// Whether the `SELECT` at this position gives a table, and not a value in some expression.
fn gives_table(tokens: [Token], at: Int) -> Bool {
  tokens[at].depth == 0 or tokens.get(at - 2)?.word is some("from" | "join" | "as")
}

// All of it but the columns that its tables pass on, and the order of rows that aren't cut short.
fn conditions_in(tokens: [Token]) -> List<Token> {
  is_cut = tokens.any(token => token.word is "limit" | "fetch" | "top" | "rowid")
  var end = find(tokens, 0, ["returning"])
  if not is_cut { end = min(end, find(tokens, 0, ["order"])) }
  if sql.compares_columns(sql_tokens.text_of(tokens[..end])) { return copy tokens[..end] }

  var conditions = List<Token>(), at = 0
  while at < end {
    if tokens[at].word == "select" and gives_table(tokens, at) {
      at += sql.columns_of(tokens[at..]).1
    } else {
      conditions.push(tokens[at])
      at += 1
    }
  }

  conditions
}

// Each column that it names in a table of its own, or in the rows that it gives.
fn aliases_in(tokens: [Token]) -> List<Item> {
  has_table = tokens.any(token => token.word == "from")
  var aliases = List<Item>()
  for at, token in tokens {
    if token.word != "select" or not gives_table(tokens, at) { continue }
    aliases.extend(sql.columns_of(tokens[at..]).0.filter_map(column => aliased(column, has_table)))
  }

  aliases
}

// These, and the value of each alias that they use, directly or through another.
pub fn Statement.expanded(self, tokens: [Token]) -> List<Token> {
  var found = copy tokens, used = Set<Text>(), at = 0
  while at < found.size {
    word = copy found[at].word
    if @aliases.get(word) is some(value) and used.add(word) { found += value }
    at += 1
  }

  found
}

// Takes the statement's aliases, and what picks its rows, from these.
fn settle(tokens: [Token], edit statement: Statement) {
  statement.conditions = conditions_in(tokens)
  for alias in aliases_in(tokens) {
    statement.aliases.get_or_insert(alias.name, []) += alias.value
  }
}

fn select(tokens: [Token], schemas: Schemas, edit statement: Statement) {
  for alias in aliases_in(tokens) {
    statement.settings.push(Setting { effect: :names, column: alias.name, sources: alias.value })
  }

  statement.settings += looked_up(tokens, schemas)
  settle(tokens, edit statement)
}

// The plain columns that may be from another table than the first, with what joins that to it.
fn looked_up(tokens: [Token], schemas: Schemas) -> List<Setting> {
  start = find(tokens, 0, ["select"])
  if start == tokens.size { return [] }

  (columns, size) = sql.columns_of(tokens[start..])
  rest = tokens[start + size..]
  end = find(rest, 0, ["where", "group", "order", "limit"])
  joined = find(rest[..end], 0, ["join", ","])
  if joined == end { return [] }

  is_by_where = rest[joined].word == ","
  sources = rest[joined..if is_by_where { find(rest, 0, ["group", "order", "limit"]) } else { end }]
  (first, others) = (names_in(rest[..joined]), names_in(rest[joined..end]))
  own = first.flat_map(table => copy (schemas.get(table) else []))
  names = columns.filter(column => sql.is_plain(column)).flat_map(column => {
    is_named = column.size > 1
    if is_named and first.has(column[0].word) { return List<Text>() }

    name = column[column.size - 1].word
    all: List<Text> = if name == "*" {
      others.flat_map(table => copy (schemas.get(table) else []))
    } else {
      [name]
    }

    all.filter(each => is_named or not own.has(each))
  })

  names.map(name => Setting { effect: :looks_up, column: name, sources: copy sources })
}

// `a = 1, (b, c) = (2, 3)`. Returns what comes after those.
fn assign(tokens: [Token], edit statement: Statement) -> List<Token> {
  end = find(tokens, 0, ["from", "where", "returning", "order", "limit"])
  for item in split(tokens[..end], 0) {
    equals = find(item, 0, ["="])
    if equals == item.size { continue }

    var columns: List<Text?> = names_in(item[..equals]).map(name => some(name))
    if columns.is_empty() { columns.push(none) }
    for column in columns {
      statement.settings.push(Setting { effect: :sets, column, sources: copy item[equals + 1..] })
    }
  }

  copy tokens[end..]
}

fn update(before: [Token], tokens: [Token], edit statement: Statement) {
  at = find(tokens, 0, ["set"])
  if at == tokens.size { return }

  statement.table = table_after(tokens, ["update"]).0
  statement.is_update = true
  after = assign(tokens[at + 1..], edit statement)
  settle(before + tokens[..at] + after, edit statement)
}

fn insert(before: [Token], tokens: [Token], schemas: Schemas, edit statement: Statement) {
  (some(table), after) = table_after(tokens, ["into"]) else return
  (given, body) = listed(
    if after.first()?.word == "as" { after.last_items(max(after.size - 2, 0)) } else { after }
  )
  columns: List<List<Text>> = if given.is_empty() {
    (schemas.get(table) else []).map(name => [name])
  } else {
    given.map(column => names_in(column))
  }

  statement.table = table
  end = find(body, 0, ["conflict", "duplicate", "set", "returning"])
  var rest = copy before
  if body.first()?.word == "values" {
    for row in split(body[1..end], 0) { fill(columns, listed(row).0, edit statement) }
  } else {
    rest += body[..end]
    for at, token in body[..end] {
      if token.word == "select" and token.depth == 0 {
        fill(columns, sql.columns_of(body[at..end]).0, edit statement)
      }
    }
  }

  // A row that's there already may be updated instead.
  at = find(body, 0, ["set", "update"])
  if at < body.size {
    statement.is_update = true
    rest += body[end..max(at, end)]
    rest += assign(body[at + 1..].filter(token => token.word != "set"), edit statement)
  }

  settle(rest, edit statement)
}

// Gives each column the value at its position. A column has several names if it's from pieces.
fn fill(columns: [List<Text>], values: [List<Token>], edit statement: Statement) {
  // A script may join as many question marks as there are columns.
  are_marks = values.all(value => value.all(token => token.kind is :parameter))
  for at, names in columns {
    sources: List<Token> = if values.size == columns.size and names.size == 1 {
      values[at]
    } else if are_marks and names.size == 1 {
      sql_tokens.of("?{at + 1}")
    } else {
      values.flat_map(value => copy value) + sql_tokens.of("?")
    }

    for name in names {
      statement.settings.push(Setting { effect: :sets, column: name, sources })
    }
  }

  if columns.any(names => not names.is_empty()) { return }

  for value in values {
    column = if value is [token] and token.kind is :parameter {
      if token.written.to_int() is none { some(token.written.lower_ascii()) } else { none }
    } else {
      aliased(value, has_table: true)?.name else plain_name(value)
    }

    statement.settings.push(Setting { effect: :sets, column, sources: value })
  }
}

// A table or a view that's created, or a column that's added.
fn define(tokens: [Token], edit statement: Statement, edit schemas: Schemas) {
  (some(table), after) = table_after(tokens, ["table", "view"]) else return
  statement.table = table
  var (definitions, rest) = listed(after)
  if tokens[0].word == "alter" {
    if after.first()?.word != "add" { return }

    definitions = [after[1..].filter(token => token.word != "column")]
  } else {
    schemas[table] = []
  }

  if rest.first()?.word == "as" {
    query = rest[1..]
    select(query, schemas, edit statement)
    start = find(query, 0, ["select"])
    if start == query.size { return }

    var own = Statement { words: Set() }
    fill(definitions.map(each => names_in(each)), sql.columns_of(query[start..]).0, edit own)
    for edit setting in own.settings {
      if plain_name(setting.sources) == setting.column { setting.effect = :copies }
    }

    statement.settings += own.settings
    return
  }

  for definition in definitions {
    name = definition.first()?.word else continue
    if name is "primary" | "unique" | "check" | "foreign" | "constraint" { continue }

    if edit schemas.get(table) is some(known) { known.push_unique(name) }
    if definition.any(token => token.word == "as") {
      statement.settings.push(Setting {
        effect: :sets,
        column: name,
        sources: copy definition[1..],
      })
    }
  }
}

// Each setting as "effect column: sources", and then the conditions.
fn summary(text: Str) -> Text {
  var schemas = Schemas()
  parse(text, edit schemas)
    .flat_map(statement => {
      settings = statement.settings.map(each => {
        "{each.effect.name} {each.column else "?"}: {sql_tokens.text_of(each.sources)}"
      })

      if statement.conditions.is_empty() {
        settings
      } else {
        settings + ["if {sql_tokens.text_of(statement.conditions)}"]
      }
    })
    .join("; ")
}

test summary {
  "UPDATE t SET a = ?, b = f(c, ?) WHERE d"       => "sets a: :1; sets b: f ( c , :2 ); if update t where d"
  "CREATE TABLE t (a, b AS (c)); INSERT INTO t VALUES (1, 2)" => "sets b: as ( c ); sets a: 1; sets b: 2"
  "INSERT INTO t VALUES (:a, ?)"                  => "sets a: :a; sets ?: :1"
  "INSERT INTO t (a, b) VALUES (?)"               => "sets a: :1; sets b: :2"
  "SELECT a, t.b AS b, c + 1 d FROM t ORDER BY a" => "names d: c + 1; if from t"
  "SELECT 1 AS a FROM t ORDER BY b LIMIT 3"       => "names a: 1; if from t order by b limit 3"
  "INSERT INTO \{} (a) VALUES (1)"                => "sets a: 1"
  "SELECT a, 1 AS b FROM t ORDER BY 1"            => "names b: 1; if from t"
  "DELETE FROM t WHERE a"                         => "if delete from t where a"
  "Update the score"                              => ""
  "Select a score"                                => ""
}

type Word =
  | select
  | from
  | insert
  | into
  | values
  | update
  | set
  | create
  | table
  | alter
  | add
  | as
  | with
  | begin
  | join
  | conflict
  | order
  | open
  | close
  | comma
  | equals
  | dot
  | star
  | mark
  | end

test "any run of SQL's words can be parsed" (words: List<Word>) {
  text = words
    .map(word => match word {
      :open => "("
      :close => ")"
      :comma => ","
      :equals => "="
      :dot => "."
      :star => "*"
      :mark => "?"
      :end => ";"
      else => word.name
    })
    .join(" ")

  var schemas = Schemas()
  expect parse(text, edit schemas).size <= words.size + 1
}
