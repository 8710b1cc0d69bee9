// The parts of a file whose columns the policy lists.

pub type Part =
  | lines  // the file when it's open
  | text   // all of it, or one line
  | rows
  | row      // its cells are read by position
  | records  // rows that have been paired with names
  | record

pub fn Part.item(self) -> Part? {
  match self {
    :lines => :text
    :rows => :row
    :records => :record
    :text | :row | :record => none
  }
}

// What a value may be. `file` is a position in the policy's inputs.
pub data View { part: Part, file: Int, columns: List<Text> }

pub fn View.item(self) -> View? { View { ..self, part: try @part.item() } }

pub fn View.has(self, field: Str) -> Bool {
  @columns.any(column => column.equals_no_case_ascii(field))
}
