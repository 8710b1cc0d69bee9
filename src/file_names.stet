// Which file a path may lead to. Only its last part matters, and only if the scripts write that
// out. A name that they compute is `none`.
import ./values { Shape, Value }

pub type Names = Set<Text?>

const separators = ascii_set("/\\")

pub fn may_be_same(a: Text?, b: Text?) -> Bool { a is none or b is none or a == b }

pub fn last_part(path: Str) -> Text { path.split_in(separators).last() else "" }

fn name_of(shape: Shape) -> Text? {
  name = match shape {
    :text(path) | :path(path) => last_part(path)
    else => return none
  }

  if name is "" | "." | ".." { none } else { name }
}

// The pieces of a text say nothing of how it ends.
fn whole_shapes(path: Value) -> Set<Shape> { path.shapes.filter(shape => shape is not :piece(_)) }

// An open file may stand in for its path.
pub fn of(path: Value) -> Names {
  opened = path.files(_ => true)
  if not opened.is_empty() and not path.has_scalar() { return opened }

  if path.shapes.is_empty() { unknown() } else { Set.of(whole_shapes(path).map(name_of)) }
}

pub fn unknown() -> Names { Set.of([name_of(:scalar)]) }

const data_extensions =
  "csv tsv txt dat json jsonl xml yaml yml toml ini cfg xls xlsx ods pkl pickle "
    + "joblib npy npz parquet feather h5 db sqlite sqlite3 gz zip"

// The files that a text names, perhaps among other words, as a command may.
pub fn mentioned(shape: Shape, is_known: fn(Text?) -> Bool) -> List<Text?> {
  words = match shape {
    :text(text) => [copy text] + text.words().map(word => copy word)
    :path(name) => [copy name]
    else => return []
  }

  words.map(word => name_of(:text(word))).filter(each => {
    (stem, some(extension)) = (each else return false).cut_last('.') else return false
    not stem.is_empty() and (is_known(each) or data_extensions.words().has(extension))
  })
}

// The shapes of a path that ends with this one.
pub fn ending_with(path: Value) -> Set<Shape> {
  Set.of(of(path).map(name => if name is some(known) { Shape.path(known) } else { Shape.scalar }))
}

// The shapes of these texts when they're joined. A name that's made of two of them is computed.
pub fn concatenated(parts: [Value]) -> Set<Shape> {
  at_folder = Set.of([Shape.path("")])
  var shapes = copy at_folder
  for part in parts {
    starts_name = shapes == at_folder
    shapes = Set.of(whole_shapes(part).map(shape => match shape {
      :text(text) if starts_name or text.find_in(separators) is not none =>
        Shape.path(last_part(text))
      :path(name) if starts_name => Shape.path(name)
      else => Shape.scalar
    }))

    if shapes.is_empty() { shapes.add(:scalar) }
  }

  shapes
}

// The shapes of a template once `%` or `format` has filled it. `filler` gives what goes in a hole,
// from its label. A hole with no label is the last one.
pub fn filled(template: Value, filler: fn(Str) -> Value) -> Set<Shape> {
  var shapes = Set<Shape>()
  for each in of(template) {
    name = each else return Set.of([Shape.scalar])
    if name == "%s" {
      shapes.add_all(ending_with(filler("")))
    } else if name.strip_prefix("\{")?.strip_suffix("}") is some(label) {
      shapes.add_all(ending_with(filler(label)))
    } else {
      shapes.add(if name.has('%') or name.has('{') { :scalar } else { :path(name) })
    }
  }

  shapes
}
