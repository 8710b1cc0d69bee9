// The parts of a file whose columns the policy lists.

pub type Part =
  | lines  // the file when it's open
  | text   // all of it, or one line
  | rows
  | row      // its cells are read by position
  | records  // rows that have been paired with names
  | record

pub fn Part.item(self) -> Part? {
  match self {
    :lines => :text
    :rows => :row
    :records => :record
    :text | :row | :record => none
  }
}

// What may have become of a row's cells, from the least change to the most.
pub type Shift =
  | in_place
  | longer  // more have been added at the end
  | moved

pub fn Shift.or_more(self, other: Shift) -> Shift {
  if Int(self) < Int(other) { other } else { self }
}

// What a value may be. `file` is a position in the policy's inputs.
pub data View { part: Part, file: Int, columns: List<Text>, shift: Shift = :in_place }

pub fn View.item(self) -> View? { View { ..self, part: try @part.item() } }

pub fn View.has(self, field: Str) -> Bool {
  @columns.any(column => column.equals_no_case_ascii(field))
}

// The columns that `row[position]` may be, as the first one's position and the one after the last.
pub fn span_at(width: Size, shift: Shift, position: Int) -> (Int, Int) {
  claim 0 <= result.0 <= result.1 <= width

  // However many cells have been added, the one that Python picks is never left out.
  claim every added: Size {
    picked = if position < 0 { width + added + position } else { position }
    if (added == 0 or shift is not :in_place) and 0 <= picked < width {
      result.0 <= picked < result.1
    }
  }

  claim if shift is :moved { result == (0, width) }

  // If the row is as the file has it, no other column is taken in.
  claim if shift is :in_place { result.1 - result.0 <= 1 }

  if shift is :moved { return (0, width) }
  if position >= width { return (width, width) }
  if position >= 0 { return (position, position + 1) }

  first = max(width + position, 0)
  (first, if shift is :in_place { max(width + position + 1, 0) } else { width })
}

pub fn View.columns_at(self, position: Int) -> [Text] {
  (first, end) = span_at(@columns.size, @shift, position)
  @columns[first..end]
}
