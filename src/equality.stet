// What tells one record from another, when it's looked for, put in a set or used as a key.
//
// A named tuple or a data class is told by each field that it compares. The one exception is for
// records with an `id`, as long as they only meet others from the same place.
part of tracer

const equality: List<Text> = ["__eq__"]
const hashing: List<Text> = ["__hash__"]

// How the records in one comparison are told apart.
type Matching {
  methods: List<Text> = [],  // the special methods that it goes by
  with_id: Set<Int> = Set(),
  is_by_id: Bool = false,  // whether each of those only equals itself
}

// The fields that an instance's method goes by, unless the scripts have written that method.
fn Tracer.fields_behind(self, id: Int, method: Str) -> Set<Text> {
  if @object(id).kind is not :instance { return Set() }

  attributes = @object(id).slots
    .keys()
    .filter_map(slot => if slot is :named(name) { some(copy name) } else { none })
  @class_fields_behind(@classes_of(id), method, attributes)
}

// A library's class may go by any of the instance's `attributes`.
fn Tracer.class_fields_behind(self, classes: [Int], method: Str, attributes: [Text]) -> Set<Text> {
  var names = Set<Text>()
  for class in @lineage(classes, each => @has_method(each, method)) {
    layout = @layouts[class]
    if @object(class).slots.has(:named(method)) { continue }
    if layout.generated.has(method) {
      for field in @fields_of(class) {
        is_used = if method == "__hash__" { field.is_hashed } else { field.is_compared }
        if is_used { names.add(field.name) }
      }
    } else if layout.base is :tuple {
      names.extend(layout.fields.map(field => field.name))
    } else if layout.base is :value | :unknown {
      names.extend(attributes)
    }
  }

  names
}

fn Tracer.has_method(self, class: Int, method: Str) -> Bool {
  @object(class).slots.has(:named(method)) or @layouts[class].generated.has(method)
}

fn Tracer.matched_fields(self, id: Int, matching: Matching) -> Set<Text> {
  if matching.is_by_id and matching.with_id.has(id) { return Set.of([Text("id")]) }

  Set.of(matching.methods.flat_map(method => @fields_behind(id, method).keys()))
}

fn Tracer.has_id(self, id: Int) -> Bool {
  is_dict_with_id = @object(id).starts_with_id and not @object(id).slots.has(:members)
  (is_dict_with_id or @fields_behind(id, "__eq__").has("id")) and not @is_id_blanked(id, kept: 1)
}

// Whether its id is removed, or set to a constant, after this many writes that make it.
fn Tracer.is_id_blanked(self, id: Int, kept: Int) -> Bool {
  writes = (@object(id).writes.get(:named("id")) else return false).values()
  writes[min(kept, writes.size)..].any(write => write.value.is_literal())
}

// The objects that comparing the value may come to, short of what's inside a record with an id.
fn Tracer.compared_objects(self, value: Value) -> Set<Int> {
  graph.reachable(value.objects(), id => {
    object = @object(id)
    if @has_id(id) or not object.kind.is_data() { return [] }

    fields = @fields_behind(id, "__eq__")
    object.slots
      .filter((slot, _) => @is_used(:compared, object.kind, fields, slot))
      .values()
      .flat_map(held => held.objects())
  })
}

// How these values are told from one another. `holders` are the collections that they're in, which
// may have more if they're input.
fn Tracer.matching(self, methods: List<Text>, choices: [Value], holders: Value) -> Matching {
  // This saves going through all the keys of a large table at each lookup.
  if not @searches.has_ids { return Matching { methods } }

  reached = @compared_objects(values.any_of(choices))
  with_id = reached.filter(id => @has_id(id))
  is_by_id = not @inputs_in(holders).any(id => @is_filled(id))
    and with_id.all(record => @are_from_one_place(reached.filter(id => @may_equal(record, id))))

  Matching { methods, with_id, is_by_id }
}

// A data class only equals its own instances, but a named tuple may equal any tuple.
fn Tracer.may_equal(self, record: Int, other: Int) -> Bool {
  object = @object(other)
  match object.kind {
    :input => @is_filled(other)
      and (not @inputs[other].is_field_value() or not @inputs[other].names_used.is_empty())
    :opaque => true
    :instance if object.classes.has_any(@object(record).classes) => true
    :instance | :tuple | :list | :dict => not @is_tied_to_class(record)
      and not @is_tied_to_class(other)
      and not object.held_objects().any(held => @made_at(held) == @made_at(record))
    else => false
  }
}

// Narrows a value to the instances whose fields may be their items too.
fn Tracer.named_tuples(self, value: Value) -> Value {
  value.with_shapes(value.shapes.filter(shape => {
    shape is :object(id)
      and @object(id).kind is :instance
      and @lineage(@classes_of(id), _ => false).any(class => @layouts[class].base is :tuple)
  }))
}

fn Tracer.is_tied_to_class(self, id: Int) -> Bool {
  @object(id).kind is :instance
    and @lineage(@classes_of(id), _ => false).all(class => @layouts[class].base is :object)
}

// Each place that a function is called from makes records of its own, but an iterator's are the
// same however often its work is traced.
fn Tracer.are_from_one_place(self, records: Set<Int>) -> Bool {
  records.all(id => not @object(id).is_copy and not @object(id).is_deep_copied)
    and Set.of(records.map(id => @made_at(id))).size == 1
    and records.count(id => not @object(id).is_retraced) <= 1
}

fn Tracer.made_at(self, id: Int) -> Site? {
  if @objects.key_at(id) is :made(_, site, _) { site } else { none }
}

// What tells the value from others. If an id doesn't, that includes the fields of those with one.
fn Tracer.matched(
  edit self,
  site: Site,
  take value: Value,
  depth: Depth,
  matching: Matching,
) -> Influences {
  if not matching.is_by_id {
    value.shapes.extend(matching.with_id.map(id => Shape.object(id)))
  }

  @gather(site, value, depth, matching)
}

// What decides which of the holder's keys this is.
fn Tracer.as_key(edit self, site: Site, holder: Value, key: Value) -> Influences {
  if key.is_literal() { return key.influences }

  @matched(site, key, :compared, @matching(equality + hashing, [key, @load(holder, :keys)], holder))
}

// What decides which keys these dicts share, beyond what told each one's own keys apart.
fn Tracer.shared_keys(edit self, site: Site, dicts: Value) -> Influences {
  @matched(site, Value {}, :compared, @matching(equality + hashing, [@load(dicts, :keys)], dicts))
}

// A cache skips the call if it's seen the same arguments before.
fn Tracer.as_cache_key(edit self, site: Site, function: Int, arguments: Value) -> Influences {
  edit seen = @calls.cached_arguments.get_or_insert(function, Value {})
  if seen.absorb(values.of_objects(arguments.objects())) { @changes += 1 }

  matching = @matching(equality + hashing, [@calls.cached_arguments[function]], Value {})
  @matched(site, arguments, :compared, matching)
}

// Whether it may be a set, or a dict's view. Sets are otherwise traced as lists.
fn Tracer.is_set(self, value: Value) -> Bool {
  value.objects().any(id => {
    @object(id).slots.has(:hashes)
      or @iterators.producers.get(id) is some(:library(:keys | :items, _))
  })
}

// A set's order goes by all that its items hash, even where an id tells them apart.
fn Tracer.note_hashes(edit self, site: Site, set: Value, matching: Matching) {
  var order = Influences()
  if not matching.with_id.is_empty() {
    records = values.of_objects(matching.with_id.keys())
    hashed = @gather(site, records, :compared, Matching { methods: hashing })
    order.add(@step(site, :hashes, hashed))
  }

  @mark(set, :hashes, order)
}

// Items on their way into a set, which drops its duplicates, and is in an order that depends on
// their values.
fn Tracer.as_set(edit self, site: Site, set: Value, take listing: Listing) -> Listing {
  matching = @matching(equality + hashing, [listing.items, @load(set, :other)], set)
  identities = @matched(site, listing.items, :compared, matching)
  @note_hashes(site, set, matching)
  listing.members.add_all(identities)
  listing.order = @without_hashes(listing.order).union(identities)
  listing
}

fn Tracer.without_hashes(self, order: Influences) -> Influences {
  order.filter(node => @graph.step_at(node)?.action is not some(:hashes))
}

// Whether a sort's key is sure to give each of these records' ids, alone or in a tuple.
fn Tracer.gives_id(self, key: Value, records: Value) -> Bool {
  [:object(id)] = key.shapes.keys() else return false
  if not records.shapes.all(shape => shape is :object(each) and @has_id(each)) { return false }
  if @object(id).kind is :getter { return @load(key, :keys).shapes.keys() is [:text("id")] }

  function = (@closures.get(id) else return false).definition.function
  [Statement { form: :return_value(returned), .. }] = function.body else return false
  parts = if returned.form is :tuple(items) { items } else { [returned] }
  parts.any(each => {
    each.form is :attribute(Expression { form: :variable(name), .. }, "id")
      and function.parameters.first()?.name == name
  })
}
