// The things that can be changed in place, such as lists and records.
//
// An object stands for all that are made at one site in one scope. So a write adds to what a slot
// may hold, and never replaces it. A read only sees the writes that were traced before it.
part of tracer

// An `opaque` object is of a type that isn't known.
type Kind =
  | list
  | tuple
  | iterator
  | dict
  | opaque
  | input
  | scope
  | function
  | getter
  | partial
  | class
  | instance
  | generator

fn Kind.is_data(self) -> Bool { self is not :scope | :function | :getter | :partial | :class }

type Slot =
  | named(Text)     // a text key or an attribute, which aren't told apart
  | position(Int)   // of a tuple
  | other           // a list's items, and whatever was stored under a key that isn't known
  | keys            // those that aren't known
  | key(Text)       // one that is, after the steps that add or remove it
  | presence(Text)  // whatever else decides whether it has that name, which `named` covers too
  | members         // what decides which items there are
  | order           // what decides the order that they're in
  | hashes          // of a set: what else decides that, but only shows if it's gone through
  | cells           // of a row that's been paired with its heading: a read of any of them
  | columns         // of a part of a listed file: those that a decision holds by holding it
  | whole_row       // the same, but only for a decision that is that row
  | version         // of a file: what decides whether it's there, and which write it holds

type Object {
  kind: Kind,
  slots: Map<Slot, Value> = Map(),
  writes: Map<Slot, Map<Site, Write>> = Map(),  // the changes that have been made to it in place
  inputs: Set<Int> = Set(),  // the input that it is, or those that it's a copy of
  classes: Set<Int> = Set(),  // an instance's class, or a class's bases
  passed_to: Set<Int> = Set(),  // the results of the unknown calls that it's been given to
  adds_missing_keys: Bool = false,
  // whether it's a dict that's written out with a key that isn't a decision
  starts_with_key: Bool = false,
  may_lose_key: Bool = false,    // whether such a key may be removed
  starts_with_id: Bool = false,  // whether it's a dict that's written out with an id, and no `**`
  is_written_out: Bool = false,  // whether it's a list or a tuple whose items are spelled out
  is_assorted: Bool = false,     // whether it's such a list, and those are different objects
  has_options: Bool = false,     // whether its items are put side by side, and not gathered
  is_retraced: Bool = false,     // whether it was made as an iterator's work was traced again
  is_bounded: Bool = false,      // whether it's a deque that drops its oldest items
  is_copy: Bool = false,
  is_filtered: Bool = false,       // whether it's a copy of only some of a data frame's rows
  is_arithmetic: Bool = false,     // whether an operator has made it with a written-out number
  is_deep_copied: Bool = false,    // whether it stands for its deep copies too
  is_enumerated: Bool = false,     // whether it's a pair from `enumerate`
  items: List<Value> = [],         // if it's a list that's written out with no `*`, or as one text
  made_in: Int? = none,            // the innermost loop that it's made in
  counts: Index? = none,           // if it's a `range` that goes up by one from a known number
  shift: Shift = :in_place,        // if it's a listed file's row
  spellings: Set<Naming> = Set(),  // if it's written out, as names for columns
  filled_at: Site? = none,         // where such a row's own cells are added
}

fn Object.held_objects(self) -> List<Int> {
  var held = List<Int>()
  for _, value in @slots { held.append(value.objects()) }

  held
}

type ObjectKey =
  | made(scope: Int, site: Site, kind: Kind)
  | listed(scope: Int, site: Site)
  | picked(scope: Int, site: Site)
  | cells_written(file: Int?)
  | given(name: Text)
  | library(name: Text)
  | input_part(root: Int, key: Text?, depth: Int)
  | shared_fields
  | file_contents(name: Text?, trial: Trial?)
  | logs
  | shared_generator(owner: Text)
  | script(position: Int, turn: Int)
  | call(scope: Int, site: Site, definition: Site)
  | shared_call(definition: Site)

type Event = made(id: Int) | altered(id: Int, step: Int)

// The steps that have changed objects since there were this many events, each with its object. It
// leaves out the objects that were made meanwhile.
fn Tracer.side_effects(self, event_count: Int) -> List<(Int, Int)> {
  Effort.note(:scan, @events.size - event_count)
  var made = Set<Int>(), effects = List<(Int, Int)>()
  for event in @events[event_count..] {
    match event {
      :made(id) => _ = made.add(id)
      :altered(id, step) => if not made.has(id) { effects.push((step, id)) }
    }
  }

  effects
}

// An object's id is its position in the map.
fn Tracer.object(self, id: Int) -> edit Object { @objects.value_at(id) }

fn Tracer.make_in(edit self, scope: Int, site: Site, kind: Kind) -> Value {
  id = @objects.position_or_insert(:made(scope, site, kind), Object {
    kind,
    is_retraced: @iterators.is_retracing,
  })

  @note_made(id)
  values.of(:object(id))
}

fn Tracer.make(edit self, site: Site, kind: Kind) -> Value { @make_in(@frame.scope, site, kind) }

// Narrows a value to those of its objects whose kind passes the test.
fn Tracer.only(self, value: Value, is_wanted: fn(Kind) -> Bool) -> Value {
  shapes = value.shapes.filter(shape => shape is :object(id) and is_wanted(@object(id).kind))
  value.with_shapes(shapes)
}

fn Tracer.load(self, holder: Value, slot: Slot) -> Value {
  var value = Value {}
  for id in holder.objects() {
    if @object(id).slots.get(slot) is some(held) { value.absorb(held) }
    value.influences.extend(@orders_read(holder, id, slot))
  }

  value
}

fn Tracer.store(edit self, holder: Value, slot: Slot, value: Value) {
  stored = Value { ..value, item_of: none }
  for id in holder.objects() {
    if @object(id).slots.get_or_insert(slot, Value {}).absorb(stored) { @changes += 1 }
    @note_written(id, slot)
  }
}

fn Tracer.mark(edit self, holder: Value, slot: Slot, causes: Influences) {
  @store(holder, slot, Value { influences: causes })
}

fn Tracer.slots_of(self, holder: Value) -> Set<Slot> {
  var slots = Set<Slot>()
  for id in holder.objects() { slots.extend(@object(id).slots.keys()) }

  slots
}

// Returns the node for a step that changes an object. What picked the object influences it too.
fn Tracer.change(edit self, site: Site, action: Action, holder: Value, causes: Influences) -> Int {
  @effect(site, action, causes.union(holder.influences).union(@orders_written(holder)))
}

fn Tracer.copy_inputs(edit self, target: Value, source: Value) {
  for input in @inputs_in(source) {
    for id in target.objects() {
      if @object(id).inputs.add(input) { @changes += 1 }
    }
  }
}

// Copies all that `source` holds into an object that's being made.
fn Tracer.copy_into(edit self, target: Value, source: Value) {
  @copy_inputs(target, source)
  for id in @rows_among(source).objects() { @shift_cells(target, @object(id).shift) }
  for slot in @slots_of(source) {
    // A tuple's items move when it's joined to another.
    @store(target, if slot is :position(_) { :other } else { slot }, @load(source, slot))
  }
}

// How much of a value a use of it depends on.
type Depth =
  | whole     // all that it holds, as for `str(x)`
  | contents  // what tells it from a copy, whose decisions may differ
  | compared  // what tells it from other keys, or from a list's other items
  | identity  // what tells it from the other records of its own source

fn Depth.special_methods(self) -> List<Text> {
  match self {
    :whole => [
      "__eq__", "__ne__", "__hash__", "__lt__", "__le__", "__gt__", "__ge__", "__str__", "__repr__",
      "__format__",
    ]
    :contents | :compared | :identity => ["__eq__", "__hash__"]
  }
}

fn Tracer.gather(
  edit self,
  site: Site,
  value: Value,
  depth: Depth,
  matching: Matching,
) -> Influences {
  var found = Value { influences: value.influences }, next = value.objects()
  while not next.is_empty() {
    level = values.of_objects(next)
    found.absorb(level)
    held = @held_by(site, level, depth, matching)
    found.influences.add_all(held.influences)
    next = held.objects().filter(id => not found.shapes.has(:object(id)))
  }

  use = if depth is :whole {
    Use.whole
  } else if matching.methods.is_empty() {
    Use.compared
  } else {
    Use.matched
  }

  found.influences.add_all(@note_use(site, @inputs_in(found), use))
  found.influences.add_all(@use_rows(site, found, :fixed))
  if depth is :whole { found.influences.add_all(@use_views(site, found)) }
  take found.influences
}

// `fields` are those that it's matched by. An input or an instance with none is told from the
// others by which one it is.
fn Tracer.is_used(self, depth: Depth, kind: Kind, fields: Set<Text>, slot: Slot) -> Bool {
  if slot is :presence(_) | :hashes | :whole_row or (slot is :cells and depth is not :whole) {
    return false
  }

  if not fields.is_empty() and slot is :named(name) | :key(name) { return fields.has(name) }
  if depth is :whole or kind is not :input | :instance { return true }

  match slot {
    :named(name) => depth is :contents and @decision_named(name) is not none
    :key(_) => depth is not :identity
    else => true
  }
}

fn Tracer.held_by(
  edit self,
  site: Site,
  holders: Value,
  depth: Depth,
  matching: Matching,
) -> Value {
  var held = Value {}, names = Set<Text>()
  for id in holders.objects() {
    // A field may be left with its class's default.
    fields = @matched_fields(id, matching)
    for name in fields { held.absorb(@class_member(@classes_of(id), name)) }

    for slot, value in @object(id).slots {
      kind = @object(id).kind
      is_used = @is_used(depth, kind, fields, slot)

      // A forbidden field that the scripts have rewritten may differ from a copy's too.
      if slot is :named(name) and (is_used or (depth is :contents and kind is :input)) {
        names.add(name)
      }

      if not is_used { continue }
      held.absorb(value)
      held.influences.extend(@orders_read(holders, id, slot))
    }
  }

  for name in names { held.influences.add_all(@key_read(site, name)) }

  instances = @only(holders, kind => kind is :instance)
  if not instances.shapes.is_empty() {
    held.absorb(@call_special(site, instances, depth.special_methods()))
  }

  held
}

fn Tracer.whole(edit self, site: Site, value: Value) -> Influences {
  @gather(site, value, :whole, Matching {})
}
