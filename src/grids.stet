// What the checker knows about libraries for workbooks and online sheets. As with other methods,
// most go by name alone.

// What part of a spreadsheet a value is.
pub type Level =
  | book  // or whatever else sheets are got from, such as a client or a list of them
  | sheet
  | rows
  | row
  | cell
  | records  // rows that a library has paired with the heading
  | named    // one of those, or a data frame
  | heading  // a named tuple's class that's been made from one

pub fn Level.item(self) -> Level? {
  match self {
    :book => :sheet
    :sheet | :rows => :row
    :row => :cell
    :records | :named => :named
    :cell | :heading => none
  }
}

// How a read picks its cells.
pub type Pick =
  | nothing
  | fixed    // by a position or an address that's written out
  | walking  // by any other, which may be a step on the way to pairing each with its heading
  | pairing  // it pairs them itself

pub data Reading { gives: Level? = none, pick: Pick = :nothing }

const packages =
  "openpyxl xlrd xlwings pyxlsb pylightxl python_calamine pyexcel ezodf odf numbers_parser "
    + "gspread pygsheets gsheets ezsheets smartsheet"

const letters = ascii_set_where(c => c is 'A'..='Z' | 'a'..='z')
const row_marks = ascii_set("0123456789\{}")

// Whether it's the address of one cell or of one column's, such as "B2", "B" or "UG!B2:B9". It may
// have holes for the rows, as in "B{}".
pub fn is_column(address: Str) -> Bool {
  corners = (address.cut_last('!').1 else address).replace("$", "").replace("%d", "0")
  columns = corners.split(':').map(corner => Text(corner.trim_chars(row_marks)))
  column = columns[0]
  columns.all(each => each == column)
    and 1 <= column.size <= 3
    and column.bytes.all(c => letters.has(c))
    and (column != corners or column == column.upper_ascii())
}

pub fn is_cell(address: Str) -> Bool {
  is_column(address) and address.bytes.any(c => c.is_digit()) and address == address.upper_ascii()
}

// Whether it's a range that's sure to have several rows, such as "A2:C9" or "A:C".
fn is_block(address: Str) -> Bool {
  (first, some(last)) = address.cut(':') else return false
  top = first.trim_chars(letters)
  top.is_empty() or top != last.trim_chars(letters)
}

// The columns of an address, from `first` up to `end`, counted from 0.
pub type Address =
  | row                            // "2"
  | rows                           // "2:9"
  | cells(first: Size, end: Size)  // "B2", "B" or "B:C"
  | block(first: Size, end: Size)  // "A2:C9"

// A corner's column, counted from 1, and whether it has a row. The column is 0 if it has none.
fn corner_of(corner: Str) -> (Size, Bool)? {
  name = corner.trim_chars(row_marks)
  is_valid = name.size <= 3 and name.bytes.all(c => letters.has(c)) and corner.starts_with(name)
  if corner.is_empty() or not is_valid { return none }

  var column = 0
  for c in name.upper_ascii().bytes { column = column * 26 + Int(c) - Int('A') + 1 }
  (try Size.of(column), name != corner)
}

// It may have holes for the rows.
pub fn address_of(text: Str) -> Address? {
  (left, right) = (text.cut_last('!').1 else text).replace("$", "").replace("%d", "0").cut(':')
  (first, has_top) = try corner_of(left)
  other = right else return if first == 0 { :row } else { :cells(first - 1, first) }
  (last, has_bottom) = try corner_of(other)
  if first == 0 and last == 0 { return :rows }
  if first == 0 or last < first { return none }

  if has_top and has_bottom { :block(first - 1, last) } else { :cells(first - 1, last) }
}

pub fn is_link(text: Str) -> Bool {
  text.contains("docs.google.com/spreadsheets") or text.contains("sheets.googleapis.com")
}

// What a caller's argument, or any input's attribute, is taken for by its name.
pub fn of_name(name: Str) -> Level? {
  match name {
    "wb" | "book" | "workbook" | "workbooks" | "worksheets" | "spreadsheet" => :book
    "ws" | "sheet" | "worksheet" => :sheet
    else => none
  }
}

pub fn names_sheet(name: Str) -> Bool {
  name is "active" | "ws" or (name.contains("sheet") and not name.ends_with("s"))
}

// `holder[key]`, for a text.
pub fn of_key(holder: Level, key: Str) -> Reading {
  match holder {
    :book if key == "values" => Reading { gives: :rows }
    :book if key == "valueRanges" => Reading { gives: :book }
    :book => Reading { gives: :sheet }
    :sheet if is_column(key) => Reading { gives: :cell, pick: :fixed }
    :sheet => Reading { gives: :rows }
    else => Reading {}
  }
}

// `name` is in lower case, here and below.
pub fn of_attribute(holder: Level, name: Str) -> Reading {
  if name.contains("name") or name.contains("title") { return Reading {} }

  match (holder, name) {
    (:book | :sheet, _) if names_sheet(name) or name == "cell" => Reading { gives: :sheet }
    (:book | :heading, _) | (:rows | :cell, "value") | (:row, "values" | "cells") => Reading {
      gives: holder,
    }
    (:cell, "coordinate" | "column_letter" | "address") => Reading { pick: :fixed }
    (:row, "value") => Reading { gives: :cell, pick: :walking }
    (:sheet | :rows, "columns" | "column" | "cols" | "cells" | "t") => Reading {
      gives: :rows,
      pick: :walking,
    }
    (:sheet, "rows" | "row" | "values" | "array" | "used_range" | "usedrange" | "text" | "content")
      | (:named, "values" | "iloc" | "iat") => Reading { gives: :rows }
    else => Reading {}
  }
}

// Whether a sheet's attribute or method is sure to give none of its cells.
pub fn is_about_sheet(name: Str) -> Bool {
  ["name", "title", "dimension", "max_", "min_", "count"].any(word => name.contains(word))
    or name is "nrows" | "ncols" | "row_len" | "sheet_state" | "number" | "freeze_panes"
}

// Whether a cell's attribute or method leads to other cells.
pub fn leaves_cell(name: Str) -> Bool {
  name is "offset" | "parent" | "sheet" | "expand" | "end" | "resize" | "options" | "current_region"
    | "neighbour" | "entirerow" | "api"
}

// Whether a method whose result is thrown away may move a sheet's cells sideways.
pub fn moves_cells(name: Str) -> Bool {
  name.contains("col") or name.contains("move") or name is "insert" | "delete" | "transpose"
}

// The calls that only a spreadsheet has, so that it doesn't matter what they're made on.
pub fn of_own_call(name: Str) -> Reading? {
  match name {
    "load_workbook" | "open_workbook" => Reading { gives: :book }
    "sheet_by_index" | "sheet_by_name" | "worksheet" | "get_worksheet" => Reading { gives: :sheet }
    "iter_rows" | "get_all_values" | "get_rows" => Reading { gives: :rows }
    "row_values" | "row_slice" => Reading { gives: :row }
    "get_all_records" => Reading { gives: :records }
    "read_excel" | "excelfile" | "get_as_dataframe" | "get_as_df" => Reading { gives: :named }
    "iter_cols" => Reading { gives: :rows, pick: :walking }
    "cell_value" => Reading { gives: :cell, pick: :walking }
    "acell" | "col_values" | "col_slice" => Reading { gives: :cell, pick: :fixed }
    else => none
  }
}

// Whether a function of this package gives a spreadsheet that may hold input.
pub fn opens_book(package: Str, name: Str) -> Bool {
  packages.words().any(each => package == each or package.starts_with("{each}_"))
    and name != "workbook"
}

// `texts` are the arguments that are written out.
pub fn of_method(receiver: Level, name: Str, texts: [Text]) -> Reading {
  match (receiver, name) {
    (:book | :sheet, _) if names_sheet(name) => Reading { gives: :sheet }
    (:book | :sheet, "get_records" | "iget_records" | "to_records") => Reading { gives: :records }
    (:book, "get_array" | "iget_array") => Reading { gives: :rows }
    (:sheet, "json" | "execute") => Reading { gives: :book }
    (:book, "range") => of_method(:sheet, name, texts)
    (:book | :sheet, "cell" | "cells") => Reading { gives: :cell, pick: :walking }
    (:sheet, "row" | "get_row") => Reading { gives: :row }
    (:sheet, _) if texts.any(text => is_column(text)) => Reading { gives: :cell, pick: :fixed }
    (:sheet, "rows" | "get_values" | "to_python" | "to_array" | "iter_lines")
      | (:named, "to_numpy" | "itertuples" | "to_records") => Reading { gives: :rows }
    (:sheet, _) if texts.any(text => is_block(text)) => Reading { gives: :rows }
    (:sheet, _) => Reading { gives: :rows, pick: :walking }
    (:book | :named, _) | (:rows | :row, "tolist") => Reading { gives: receiver }
    (:heading, _) => Reading { gives: :row, pick: :pairing }
    else => Reading {}
  }
}

// Whether a call only hands on the rows or the cells that it's given, without looking at them.
pub fn hands_on(name: Str) -> Bool {
  hands_on_items(name) or name is "array" | "asarray" | "tolist" | "stringio"
}

// Whether those are still the same objects, too.
pub fn hands_on_items(name: Str) -> Bool {
  name is "islice" | "chain" | "takewhile" | "dropwhile" | "filterfalse" | "tqdm" | "track"
    | "deque"
}

test is_column {
  "B2"           => true
  "AB"           => true
  "UG!$B$2:$B$9" => true
  "B\{}"         => true
  "B%d"          => true
  "A2:C9"        => false
  "2"            => false
  "b2"           => true
  "law"          => false
  "values"       => false
  ""             => false
}

test address_of {
  "b2"       => :cells(1, 2)
  "UG!$AA$2" => :cells(26, 27)
  "B:C"      => :cells(1, 3)
  "A\{}:C%d" => :block(0, 3)
  "7"        => :row
  "2:\{}"    => :rows
  "C1:A1"    => none
  "\{}B"     => none
  "marks"    => none
  ""         => none
}

test is_block {
  "A2:C9" => true
  "A:C"   => true
  "A2:C2" => false
  "B2"    => false
}
