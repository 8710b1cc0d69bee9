// Which keys a record has.
//
// Each key that's written out has slots of its own. So giving a record a bursary affects how many
// fields it has, but not whether it has an interview, and a decision can leave that one key out.
part of tracer

fn Tracer.add_key(edit self, site: Site, keyed: Value, key: Value) {
  causes = @as_key(site, keyed, key)
  for shape in key.shapes {
    :text(name) = shape else continue
    added = values.of(:text(name)).after(@change(site, :adds_key(name), keyed, causes))
    @alter(site, keyed, :key(name), added)
  }

  if key.is_known_text() { return }

  unknown = key.with_shapes(key.shapes.filter(shape => shape is not :text(_)))
  added = unknown.after(@change(site, :adds_key(none), keyed, causes))
  @alter(site, keyed, :keys, added)
  for slot in [Slot.members, :order] { @alter(site, keyed, slot, added.without_shapes()) }
}

fn Tracer.note_presence(edit self, site: Site, holder: Value, name: Str, causes: Influences) {
  noted = Value {}.after(@change(site, :adds_field(name), holder, causes))
  @alter(site, holder, :presence(name), noted)
}

// The keys that are written out, with all that decides whether it has them.
fn Tracer.known_keys(self, holder: Value) -> Value {
  var keys = Value {}
  for id in holder.objects() {
    for slot, held in @object(id).slots {
      if slot is not :key(_) | :presence(_) { continue }
      keys.absorb(held)
      keys.influences.extend(@orders_read(holder, id, slot))
    }
  }

  keys
}

fn Tracer.stored_keys(self, holder: Value) -> Value {
  var keys = @load(holder, :keys)
  keys.absorb(@known_keys(holder))
  keys
}

// What decides which items it has, apart from the keys that are written out.
fn Tracer.unnamed_members(self, holder: Value) -> Influences {
  @load(holder, :members).influences.union(holder.influences)
}

// The other inputs that have been written to by name, and may be the same record. Each read of a
// file makes records of its own.
fn Tracer.aliases(self, holder: Value) -> Value {
  Effort.note(:scan, @written_inputs.size)
  own = @inputs_in(holder)
  is_loaded = own.all(id => @inputs[id].origin is :file)
  others = @written_inputs.filter(id => {
    not own.is_empty() and not own.has(id) and not (is_loaded and @inputs[id].origin is :file)
  })

  holder.with_shapes(Set.of(others.map(id => Shape.object(id))))
}

// What decides how many items or fields it has. Its aliases only matter if it's a record, which
// isn't known until the end.
fn Tracer.count(edit self, site: Site, holder: Value) -> Influences {
  var causes = @members(holder).union(@load(holder, :cells).influences)
  causes.add_all(@count_paired(site, holder))
  aliased = @known_keys(@aliases(holder)).influences
  if aliased.is_empty() { return causes }

  node = @step(site, :counts_fields, Set())
  for id in @inputs_in(holder) {
    if not @inputs[id].is_field_value() {
      @input_counts.get_or_insert((id, node), Set()).add_all(aliased)
    }
  }

  causes.add(node)
  causes
}

// What decides whether it has this key.
fn Tracer.presence(edit self, site: Site, holder: Value, key: Value) -> Influences {
  if not key.is_known_text() { return @count(site, holder) }

  var records = copy holder
  records.absorb(@aliases(holder))

  var causes = @unnamed_members(holder)
  for shape in key.shapes {
    :text(name) = shape else continue
    causes.add_all(@read_listed_name(site, holder, name))
    for slot in [Slot.key(name), :presence(name)] {
      causes.add_all(@load(records, slot).influences)
    }
  }

  causes
}

// What decides whether it's true. An input or an instance isn't made so by a field that it's given
// in some other way than by key.
fn Tracer.truth(self, value: Value) -> Influences {
  var causes = @unnamed_members(value)
  causes.add_all(@load(@only_parts(value, part => part is :text), :columns).influences)
  for id in value.objects() {
    if @is_never_empty(id) { continue }
    for slot, _ in @object(id).slots {
      if slot is :key(_) or (slot is :presence(_) and @object(id).kind is not :input | :instance) {
        causes.add_all(@load(value.narrowed_to(id), slot).influences)
      }
    }
  }

  causes
}

// Whether it's sure to have a key that isn't a decision, as a row from `csv.DictReader` does.
fn Tracer.is_never_empty(self, id: Int) -> Bool {
  is_row = @inputs.get(id) is some(input)
    and input.key is none
    and input.depth == 1
    and @inputs[input.root].is_dict_reader
  object = @object(id)
  (is_row or object.starts_with_key) and not object.may_lose_key and not object.slots.has(:members)
}

// The dicts that the value is the `keys()` of, if it's sure to be nothing else.
fn Tracer.viewed_dicts(self, views: Value) -> Value? {
  var dicts = views.without_shapes()
  for shape in views.shapes {
    :object(id) = shape else return none
    :library(:keys, call) = try @iterators.producers.get(id) else return none
    dicts.absorb(call.receiver)
  }

  dicts
}

fn Tracer.is_dict(self, value: Value) -> Bool {
  not value.shapes.is_empty() and @only(value, kind => kind is :dict).shapes == value.shapes
}

// A dict that's being merged with something else. If it only has decisions, then whatever picked it
// sets those, and doesn't pick the record that it's added to.
fn Tracer.as_addition(edit self, site: Site, dict: Value) -> Value {
  if @printing.at_any_depth or dict.influences.is_empty() { return dict }
  if not @is_dict(dict) or not @inputs_in(dict).is_empty() { return dict }

  var names = Set<Text>()
  for slot in @slots_of(dict) {
    :named(name) | :key(name) | :presence(name) = slot else return dict
    if @decision_named(name) is none { return dict }
    names.add(name)
  }

  addition = @make(site, :dict)
  @copy_into(addition, dict)
  for name in names {
    picked = Set.of([@step(site, :assigns(name), dict.influences)])
    @decide(site, name, Value { influences: picked })
    for slot in [Slot.named(name), :key(name)] { @mark(addition, slot, picked) }
  }

  addition
}
