// What's known about a Python value without running the script.
import ./effort { Effort }
import ./influence { Influences }

pub type Access =
  | reads
  | writes
  | either  // by a library's object, such as a workbook, in any of its calls

// A number that's `offset` more than the count of the `range` or `enumerate` that has this counter.
pub data Index { counter: Int, offset: Int }

// One thing that a value may be. Literals are kept, since they may be used as keys.
pub type Shape =
  | scalar  // any number, text or Bool
  | text(Text)
  | number(Int)
  | path(name: Text)  // a text or a `Path`, of which only the last part is known
  | piece(Text)       // a text that's been made from this one. It always has another shape too
  | column            // a position that's been looked up by name in a sheet's heading
  | index(Index)
  | address(Text)  // of a sheet's cells, with holes for the rows
  | by_label       // it's a table's `loc` or `at`. It always has the table's shapes too
  | by_position    // the same, for `iloc` or `iat`
  | object(id: Int)
  | file(name: Text?, Access)   // it's open on a file, whose name may not be known
  | generator(id: Int)          // it draws from that random generator
  | method(id: Int, key: Text)  // a method of that object

// A value with no shapes is None, or comes from code that nothing has been seen to reach yet.
pub data Value {
  influences: Influences = Set(),
  shapes: Set<Shape> = Set(),
  item_of: Int? = none,  // the loop whose present item this is sure to be
  may_be_none: Bool = false,  // which matters where None stands in for a function
  holding: Int? = none,  // the slot that it's sure to be from, if it's a scored part of a record
  choices: Set<Int> = Set(),  // those that have picked the score that it is or holds
  reads: Set<Int> = Set(),  // the reads of lists that it may be an item from
}

pub fn nothing() -> Value { Value { may_be_none: true } }

pub fn of(shape: Shape) -> Value { Value { shapes: Set.of([shape]) } }

pub fn of_objects(ids: [Int]) -> Value { Value { shapes: Set.of(ids.map(id => Shape.object(id))) } }

pub fn any_of(choices: [Value]) -> Value {
  var value = Value {}
  for choice in choices { value.absorb(choice) }

  value
}

pub fn scalar(take influences: Influences) -> Value { Value { ..of(:scalar), influences } }

// Returns the value as it is after the step with this node, which stands for all that came before.
pub fn Value.after(self, node: Int) -> Value { Value { ..self, influences: Set.of([node]) } }

// Widens the value to cover `other` as well, and returns whether that changed it.
pub fn Value.absorb(edit self, other: Value) -> ignorable Bool {
  if @covers(other) { return false }

  if not @is_same_item(other) {
    @item_of = if @shapes.is_empty() { other.item_of } else { none }
  }

  if not @is_same_holding(other) {
    @holding = if @shapes.is_empty() { other.holding } else { none }
  }

  size = @influences.size + @shapes.size
  add_or_copy(edit @influences, other.influences)
  add_or_copy(edit @shapes, other.shapes)
  @choices.add_all(other.choices)
  @reads.add_all(other.reads)
  Effort.note(:copied, @influences.size + @shapes.size - size)
  if other.may_be_none { @may_be_none = true }
  true
}

// Most values are gathered into an empty one, and a copy is quicker than adding each member.
fn add_or_copy<T: Key + Copy + Owned>(edit set: Set<T>, other: Set<T>) {
  if set.is_empty() { set = copy other } else { set.add_all(other) }
}

// Removes and returns what it has in common with `other`.
pub fn Value.take_shared(edit self, other: Value) -> Value {
  var shared = Value {}
  for node in other.influences {
    if @influences.swap_remove(node) { shared.influences.add(node) }
  }

  for shape in other.shapes {
    if @shapes.swap_remove(shape) { shared.shapes.add(shape) }
  }

  shared
}

pub fn Value.influenced_by(take self, causes: Influences) -> Value {
  @influences.add_all(causes)
  self
}

pub fn Value.chosen_by(take self, choices: Set<Int>) -> Value {
  @choices.add_all(choices)
  self
}

fn Value.is_same_item(self, other: Value) -> Bool {
  other.shapes.is_empty() or @item_of == other.item_of
}

fn Value.is_same_holding(self, other: Value) -> Bool {
  other.shapes.is_empty() or @holding == other.holding
}

pub fn Value.covers(self, other: Value) -> Bool {
  Effort.note(:influence, other.influences.size + other.choices.size + other.reads.size)
  Effort.note(:shape, other.shapes.size)
  @influences.has_all(other.influences)
    and @shapes.has_all(other.shapes)
    and @choices.has_all(other.choices)
    and @reads.has_all(other.reads)
    and (@may_be_none or not other.may_be_none)
    and (@item_of is none or @is_same_item(other))
    and (@holding is none or @is_same_holding(other))
}

pub fn Value.without_shapes(self) -> Value { Value { influences: @influences } }

pub fn Value.without_influences(self) -> Value { Value { ..self, influences: Set() } }

pub fn Value.with_shapes(self, take shapes: Set<Shape>) -> Value {
  reads = if shapes.is_empty() { Set<Int>() } else { copy @reads }
  Value {
    influences: copy @influences,
    shapes,
    item_of: @item_of,
    holding: @holding,
    choices: copy @choices,
    reads,
  }
}

pub fn Value.with_pieces(take self, pieces: [Shape]) -> Value {
  @shapes.extend(pieces)
  self
}

pub fn Value.narrowed_to(self, id: Int) -> Value { @with_shapes(Set.of([Shape.object(id)])) }

pub fn Value.objects(self) -> List<Int> {
  Effort.note(:object, 1 + @shapes.size)
  var ids = List<Int>()
  ids.reserve(@shapes.size)
  for shape in @shapes {
    if shape is :object(id) { ids.push(id) }
  }

  ids
}

// The names of the files that it's open on, with an access that passes the test.
pub fn Value.files(self, is_wanted: fn(Access) -> Bool) -> Set<Text?> {
  var names = Set<Text?>()
  for shape in @shapes {
    if shape is :file(name, access) and is_wanted(access) { names.add(name) }
  }

  names
}

pub fn Value.file_shapes(self) -> Set<Shape> { @shapes.filter(shape => shape is :file(_, _)) }

pub fn Value.generators(self) -> Set<Int> {
  Set.of(@shapes.filter_map(shape => if shape is :generator(id) { some(id) } else { none }))
}

// Whether it's sure to be one of some texts that are written out.
pub fn Value.is_known_text(self) -> Bool {
  not @shapes.is_empty() and @shapes.all(shape => shape is :text(_))
}

// Whether it's sure to be None, or a text or a number that's written out.
pub fn Value.is_literal(self) -> Bool { @shapes.all(shape => shape is :text(_) | :number(_)) }

// Whether it's been worked out, and is sure to be no object.
pub fn Value.is_scalar(self) -> Bool { @shapes.has(:scalar) and @objects().is_empty() }

pub fn Value.has_scalar(self) -> Bool {
  @shapes.any(
    shape => shape is :scalar | :text(_) | :number(_) | :path(_) | :column | :index(_) | :address(_)
  )
}
