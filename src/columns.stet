// The parts of a file whose columns the policy lists.

pub type Part =
  | lines  // the file when it's open
  | text   // all of it, or one line
  | book
  | sheet
  | new_sheet  // one that the scripts have added, or any part of that
  | rows
  | row      // its cells are read by position
  | cell     // of a sheet. It was read when it was picked
  | records  // rows that have been paired with names
  | record
  | parsed  // from JSON or the like, which may be a list of rows or of records
  | table   // one that a library has loaded, or any item of that

// What a workbook was opened with. The first two count its columns from 1 and from 0.
pub type Library = openpyxl | xlrd | other

// What may have become of a row's cells, from the least change to the most.
pub type Shift =
  | in_place
  | longer  // more have been added at the end
  | uneven  // or some may have been left off there
  | moved

pub fn Shift.or_more(self, other: Shift) -> Shift {
  if Int(self) < Int(other) { other } else { self }
}

// What a record calls its columns.
pub type Naming =
  | heading  // as the list does
  | given(List<Text>)
  | unknown

// What a value may be. `file` is a position in the policy's inputs, or none for picked columns.
pub data View {
  part: Part,
  file: Int?,
  columns: List<Text>,
  library: Library? = none,
  shift: Shift = :in_place,
  naming: Naming = :heading,
  may_be_renamed: Bool = false,  // whether the script may have changed those names
  is_parsed: Bool = false,  // whether it's from JSON or the like, so that a row may be a record
  is_heading: Bool = false,  // whether it's a row that's sure to hold only names
}

pub fn View.item(self) -> View? {
  part: Part = match @part {
    :lines => :text
    :book => :sheet
    :sheet | :rows | :parsed => :row
    :row if @library is not none => :cell
    :records => :record
    :cell | :new_sheet | :table => @part
    :text | :row | :record => return none
  }

  View { ..self, part }
}

// Whether a use of all of it reads the field.
pub fn View.has(self, field: Str) -> Bool {
  @part is not :cell | :new_sheet
    and not @is_heading
    and @columns.any(column => column.equals_no_case_ascii(field))
}

// As scripts tidy a heading, so that "Panel Mark" becomes "panel_mark"
fn tidied(name: Str) -> List<u8> {
  name.lower_ascii().bytes.filter(c => c >= 128 or c.is_letter() or c.is_digit())
}

fn View.names(self) -> [Text] {
  match @naming {
    :heading => @columns
    :given(names) => names.first_items(@columns.size)
    :unknown => @columns[..0]
  }
}

// The positions of the columns that have this name.
pub fn View.positions_of(self, name: Str) -> List<Int> {
  var positions = List<Int>()
  for at, each in @names() {
    if each == name { positions.push(at) }
  }

  if not positions.is_empty() { return positions }

  wanted = tidied(name)
  for at, each in @names() {
    if tidied(each) == wanted { positions.push(at) }
  }

  positions
}

// The columns that some other name may stand for. `csv.DictReader` has a key for those left over.
pub fn View.unnamed(self) -> View {
  if @may_be_renamed { self } else { View { ..self, columns: @columns[@names().size..] } }
}

// The table that these names pick from one with those views. Each name stands for itself, and for
// the columns that reading it would. `is_own` is whether the scripts have added one of that name.
pub fn picked(views: Set<View>, names: [Text], is_own: fn(Str) -> Bool) -> View {
  var given = List<Text>(), columns = List<Text>()
  for name in names {
    is_known = is_own(name) or views.any(view => not view.positions_of(name).is_empty())
    var meant = List<Text>()
    for view in views {
      meant.extend(view.positions_of(name).map(at => view.columns[at]))
      if view.naming is :unknown or not is_known { meant.extend(view.unnamed().columns) }
    }

    for column in [copy name] + meant.filter(each => not each.equals_no_case_ascii(name)) {
      given.push(name)
      columns.push(column)
    }
  }

  View {
    part: :table,
    file: none,
    columns,
    naming: if given == columns { :heading } else { :given(given) },
  }
}

// The columns that `row[position]` may be, as the first one's position and the one after the last.
pub fn span_at(width: Size, shift: Shift, position: Int) -> (Int, Int) {
  claim 0 <= result.0 <= result.1 <= width

  // However many cells have been added, the one that Python picks is never left out.
  claim every added: Size {
    picked = if position < 0 { width + added + position } else { position }
    if (added == 0 or shift is not :in_place) and 0 <= picked < width {
      result.0 <= picked < result.1
    }
  }

  claim if shift is :moved or (shift is :uneven and position < 0) { result == (0, width) }

  // If the row is as the file has it, no other column is taken in.
  claim if shift is :in_place { result.1 - result.0 <= 1 }

  if shift is :moved or (shift is :uneven and position < 0) { return (0, width) }
  if position >= width { return (width, width) }
  if position >= 0 { return (position, position + 1) }

  first = max(width + position, 0)
  (first, if shift is :in_place { max(width + position + 1, 0) } else { width })
}

pub fn View.columns_at(self, position: Int) -> [Text] {
  (first, end) = span_at(@columns.size, @shift, position)
  @columns[first..end]
}

// A slice's bounds, all of which are written out or left out.
pub data Bounds { start: Int? = none, end: Int? = none, step: Int? = none }

fn place(bound: Int, width: Size) -> Int {
  if bound < 0 { max(width + bound, 0) } else { min(bound, width) }
}

// The row that a slice of this one is.
pub fn View.sliced(self, bounds: Bounds) -> View {
  step = bounds.step else 1
  is_from_end = (bounds.start else 0) < 0 or (bounds.end else 0) < 0
  if @shift is :moved or step < 1 or (is_from_end and @shift is not :in_place) {
    return View { ..self, shift: :moved }
  }

  width = @columns.size
  (first, end) = (place(bounds.start else 0, width), place(bounds.end else width, width))
  var columns = List<Text>()
  for at in first..end {
    if (at - first) % step == 0 { columns.push(@columns[at]) }
  }

  has_own_end = @shift is :longer and bounds.end is some(last) and last <= width
  View { ..self, columns, shift: if has_own_end { :in_place } else { @shift } }
}

// A sheet's columns from `first` up to `end`, which a library fills out with empty cells. Either is
// none if it can't be worked out.
pub fn View.between(self, first: Size?, end: Size?) -> View {
  start = first else return View { ..self, shift: :moved }
  row = @sliced(Bounds { start, end })
  is_even = end is some(last) and last <= @columns.size
  if is_even { row } else { View { ..row, shift: row.shift.or_more(:uneven) } }
}

fn letters_sliced(shift: Shift, start: Int?, end: Int?, step: Int?) -> Text {
  row = View { part: :row, file: 0, columns: ["a", "b", "c", "d"], shift }
  sliced = row.sliced(Bounds { start, end, step })
  "{sliced.columns.join("")} {sliced.shift.name}"
}

test letters_sliced {
  :in_place, 1, 3, none     => "bc in_place"
  :in_place, -9, -1, none   => "abc in_place"
  :in_place, 3, 1, none     => " in_place"
  :in_place, 1, 9, 2        => "bd in_place"
  :in_place, none, none, -1 => "abcd moved"
  :longer, 2, none, none    => "cd longer"
  :longer, 2, 4, none       => "cd in_place"
  :longer, -1, none, none   => "abcd moved"
  :moved, 3, 4, none        => "abcd moved"
}
