// What can be told from the text of a query, or from a piece of one.
import ./sql_tokens { Token, find, text_of }

const punctuation = ascii_set_where(c => not (c.is_letter() or c.is_digit() or c == '_'))

// Django joins names with two underscores, as in `surname__startswith`.
fn words_of(text: Str) -> List<Text> {
  spaced = text.lower_ascii().replace("__", " ")
  spaced.split_in(punctuation).filter(word => not word.is_empty()).map(word => copy word)
}

pub fn names(text: Str, field: Str) -> Bool {
  " {words_of(text).join(" ")} ".contains(" {words_of(field).join(" ")} ")
}

// Where its main clause begins, after any `WITH`. In a piece, that may only be an inner one.
pub fn main_clause(tokens: [Token]) -> Int? {
  depths = tokens.map(token => {
    is_verb = token.word is "select" | "insert" | "replace" | "update" | "delete"
    if is_verb { some(token.depth) } else { none }
  })

  depths.find(try depths.filter_map(depth => depth).min())
}

// Its tokens, and the position of its `SELECT`.
fn as_select(text: Str) -> (List<Token>, Int)? {
  if sql_tokens.first_word(text) is not "select" | "with" { return none }

  tokens = sql_tokens.of(text)
  start = try main_clause(tokens)
  if tokens[start].word == "select" { (tokens, start) } else { none }
}

pub fn is_select(text: Str) -> Bool { as_select(text) is not none }

// The columns of the `SELECT` that these begin with, and the position after them.
pub fn columns_of(tokens: [Token]) -> (List<List<Token>>, Int) {
  depth = tokens[0].depth
  start = if tokens.get(1)?.word is some("distinct" | "all") { 2 } else { 1 }
  end = tokens.find_where(token => {
    token.depth < depth
      or (token.depth == depth and token.word is "from" | "where" | "union" | "order" | ";")
  }) else tokens.size

  (sql_tokens.split(tokens[start..end], depth), end)
}

// A query's columns, and all the rest of it.
fn split_select(text: Str) -> (List<List<Token>>, List<Token>)? {
  (tokens, start) = try as_select(text)
  (columns, size) = columns_of(tokens[start..])
  rest = tokens[start + size..]
  if rest.first()?.word == "from" { (columns, tokens[..start] + rest) } else { none }
}

fn is_star(column: [Token]) -> Bool { column.last()?.word == "*" }

// Whether it's only a name, which may come after its table's.
pub fn is_plain(column: [Token]) -> Bool {
  is_star(column)
    or column.size == 1
    or (column.size > 2 and column[1].word == "." and is_plain(column[2..]))
}

// Whether it may be all the columns, in a query that's put together from pieces.
pub fn is_star_piece(text: Str) -> Bool {
  if not text.has('*') { return false }

  tokens = sql_tokens.of(text)
  sql_tokens.split(tokens[..find(tokens, 0, ["from"])], 0).any(column => is_star(column))
}

// The statement that begins with this piece, if the others fill its holes and then follow it.
pub fn assembled(head: Str, others: [Text]) -> Text {
  var text = "", rest = head, used = 0
  while used < others.size {
    (before, after) = match (rest.cut('{'), rest.cut_text("%s")) {
      ((start, some(hole)), _) if hole.cut('}').1 is some(end) => (start, end)
      // That may also be a parameter, in a piece that a longer one follows.
      (_, (start, some(end))) if not others[used].has(' ') => (start, end)
      else => break
    }

    text += before + others[used]
    (rest, used) = (after, used + 1)
  }

  ([text + rest] + others[used..]).join(" ")
}

// Whether a text that's given to a library names a field, as "name ORDER BY surname" does. A
// query's plain columns only fetch fields, which count once the script reads them.
pub fn mentions(text: Str, field: Str) -> Bool {
  (columns, rest) = split_select(text) else return names(without_comments(text), field)
  names(text_of(rest), field)
    or columns.any(column => not is_plain(column) and names(text_of(column), field))
}

fn without_comments(text: Str) -> Text { text_of((as_select(text) else return text).0) }

// Whether the query's rows may have the field at this position, or else at any.
pub fn fetches(text: Str, field: Str, position: Int? = none) -> Bool {
  (columns, _) = split_select(text) else return false

  // A star stands for several columns.
  if columns.any(column => is_star(column)) { return true }
  if position is some(at) and columns.get(at) is some(column) {
    return names(text_of(column), field)
  }

  columns.any(column => names(text_of(column), field))
}

// Whether it only drops the rows that are repeated in every column, which the rows of one input are
// trusted not to be.
pub fn drops_copies(text: Str) -> Bool { without_comments(text).contains("distinct * from") }

// Whether it has the database go by the columns that it fetches, without naming them again.
pub fn compares_columns(text: Str) -> Bool {
  var previous = "", is_in_order = false
  for word in words_of(without_comments(text).replace("select distinct *", "")) {
    if word is "distinct" | "union" | "intersect" | "except" { return true }
    if word is "limit" | "offset" | "having" { is_in_order = false }
    if is_in_order and word.parse_digits(10) is not none { return true }
    if word == "by" and previous is "order" | "group" { is_in_order = true }
    previous = word
  }

  false
}

test mentions {
  "Surname > 'M'", "surname"                              => true
  "average", "age"                                        => false
  "by date-of-birth", "date of birth"                     => true
  "SELECT id, a.surname\nFROM a", "surname"               => false
  "SELECT surname FROM a ORDER BY surname", "surname"     => true
  "SELECT id, surname AS bonus FROM a", "surname"         => true
  "SELECT surname<'M' FROM a", "surname"                  => true
  "SELECT surname FROM ", "surname"                       => false
  "-- by surname\nSELECT * FROM a", "surname"             => false
  "WITH b AS (SELECT 1) SELECT surname FROM a", "surname" => false
  "WITH b AS (SELECT surname FROM a) SELECT 1 FROM b", "surname" => true
  "applicant__surname", "surname"                         => true
}

test fetches {
  "SELECT id, surname FROM a", "surname", 0               => false
  "SELECT id, surname FROM a", "surname", 1               => true
  "SELECT max(a, b), surname, grade FROM a", "surname", 1 => true
  "SELECT a.*, grade FROM a", "surname", 1                => true
  "SELECT count(*) FROM a", "surname", 0                  => false
  "Select a surname", "surname", none                     => false
}

test compares_columns {
  "ORDER BY grade DESC, 2"              => true
  "ORDER BY grade LIMIT 10"             => false
  "SELECT DISTINCT * FROM a"            => false
  "SELECT DISTINCT * FROM a ORDER BY 2" => true
}

test assembled {
  "select", ["*", "from a"]                => "select * from a"
  "select \{} from \{t}", ["*", "a"]       => "select * from a"
  "delete from a where id = %s", [" or 1"] => "delete from a where id = %s  or 1"
  "select %s from %s", ["*"]               => "select * from %s"
}
