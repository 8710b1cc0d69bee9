// What can be told from the text of a query, or from a piece of one.

const punctuation = ascii_set_where(c => not (c.is_letter() or c.is_digit() or c == '_'))

// Django joins names with two underscores, as in `surname__startswith`.
fn words_of(text: Str) -> List<Text> {
  spaced = text.lower_ascii().replace("__", " ")
  spaced.split_in(punctuation).filter(word => not word.is_empty()).map(word => copy word)
}

fn names(text: Str, field: Str) -> Bool {
  " {words_of(text).join(" ")} ".contains(" {words_of(field).join(" ")} ")
}

pub fn is_select(text: Str) -> Bool { text.trim().lower_ascii().starts_with("select") }

// A query's columns, and what comes after them.
fn split_select(text: Str) -> (List<Text>, Text)? {
  spaced = "{text.lower_ascii().words().list().join(" ")} "
  (columns, some(rest)) = (try spaced.strip_prefix("select ")).cut_text(" from ") else return none
  (columns.split(',').map(column => copy column.trim()), rest)
}

fn is_star(column: Str) -> Bool { column == "*" or column.ends_with(".*") }

fn is_plain(column: Str) -> Bool {
  is_star(column) or column.bytes.all(c => not punctuation.has(c) or ".\"`[]".has(c))
}

// Whether a text that's given to a library names a field, as "name ORDER BY surname" does. A
// query's plain columns only fetch fields, which count once the script reads them.
pub fn mentions(text: Str, field: Str) -> Bool {
  (columns, rest) = split_select(text) else return names(text, field)
  names(rest, field) or columns.any(column => not is_plain(column) and names(column, field))
}

// Whether the query's rows may have the field at this position, or else at any.
pub fn fetches(text: Str, field: Str, position: Int? = none) -> Bool {
  (columns, _) = split_select(text) else return false

  // A star stands for several columns, and a call may have commas of its own.
  is_lined_up = not columns.any(column => is_star(column) or column.contains("("))
  if is_lined_up and position is some(at) and columns.get(at) is some(column) {
    return names(column, field)
  }

  columns.any(column => is_star(column) or names(column, field))
}

// Whether it has the database go by the columns that it fetches, without naming them again.
pub fn compares_columns(text: Str) -> Bool {
  var previous = "", is_in_order = false
  for word in words_of(text) {
    if word is "distinct" | "union" | "intersect" | "except" { return true }
    if word is "limit" | "offset" | "having" { is_in_order = false }
    if is_in_order and word.parse_digits(10) is not none { return true }
    if word == "by" and previous is "order" | "group" { is_in_order = true }
    previous = word
  }

  false
}

test mentions {
  "Surname > 'M'", "surname"                          => true
  "average", "age"                                    => false
  "by date-of-birth", "date of birth"                 => true
  "SELECT id, a.surname\nFROM a", "surname"           => false
  "SELECT surname FROM a ORDER BY surname", "surname" => true
  "SELECT id, surname AS bonus FROM a", "surname"     => true
  "SELECT surname<'M' FROM a", "surname"              => true
  "SELECT surname FROM ", "surname"                   => false
  "applicant__surname", "surname"                     => true
}

test fetches {
  "SELECT id, surname FROM a", "surname", 0               => false
  "SELECT id, surname FROM a", "surname", 1               => true
  "SELECT max(a, b), surname, grade FROM a", "surname", 1 => true
  "SELECT a.*, grade FROM a", "surname", 1                => true
  "SELECT count(*) FROM a", "surname", 0                  => false
  "Select a surname", "surname", none                     => false
}

test compares_columns {
  "ORDER BY grade DESC, 2"  => true
  "ORDER BY grade LIMIT 10" => false
}
