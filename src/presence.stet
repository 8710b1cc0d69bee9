// Which keys a record has.
//
// Each key that's written out has slots of its own. So giving a record a bursary affects how many
// fields it has, but not whether it has an interview, and a decision can leave that one key out.
part of tracer

fn Tracer.add_key(edit self, site: Site, keyed: Value, key: Value) {
  causes = @compared(site, key)
  for shape in key.shapes {
    :text(name) = shape else continue
    added = values.of(:text(name)).after(@change(site, :adds_key(name), keyed, causes))
    @alter(site, keyed, :key(name), added)
  }

  if key.is_known_text() { return }

  unknown = key.with_shapes(key.shapes.filter(shape => shape is not :text(_)))
  added = unknown.after(@change(site, :adds_key(none), keyed, causes))
  @alter(site, keyed, :keys, added)
  for slot in [Slot.members, :order] { @alter(site, keyed, slot, added.without_shapes()) }
}

fn Tracer.note_presence(edit self, site: Site, holder: Value, name: Str, causes: Influences) {
  noted = Value {}.after(@change(site, :adds_field(name), holder, causes))
  @alter(site, holder, :presence(name), noted)
}

// The keys that are written out, with all that decides whether it has them.
fn Tracer.known_keys(self, holder: Value) -> Value {
  var keys = Value {}
  for id in holder.objects() {
    for slot, held in @object(id).slots {
      if slot is not :key(_) | :presence(_) { continue }
      keys.absorb(held)
      keys.influences.extend(@orders_read(holder, id, slot))
    }
  }

  keys
}

fn Tracer.stored_keys(self, holder: Value) -> Value {
  var keys = @load(holder, :keys)
  keys.absorb(@known_keys(holder))
  keys
}

// What decides which items it has, apart from the keys that are written out.
fn Tracer.unnamed_members(self, holder: Value) -> Influences {
  @load(holder, :members).influences.union(holder.influences)
}

// What decides whether it has this key.
fn Tracer.presence(self, holder: Value, key: Value) -> Influences {
  if not key.is_known_text() { return @members(holder) }

  var causes = @unnamed_members(holder)
  for shape in key.shapes {
    :text(name) = shape else continue
    for slot in [Slot.key(name), :presence(name)] { causes.add_all(@load(holder, slot).influences) }
  }

  causes
}

// What decides whether it's true. An input or an instance isn't made so by a field that it's given
// in some other way than by key.
fn Tracer.truth(self, value: Value) -> Influences {
  var causes = @unnamed_members(value)
  for id in value.objects() {
    for slot, _ in @object(id).slots {
      if slot is :key(_) or (slot is :presence(_) and @object(id).kind is not :input | :instance) {
        causes.add_all(@load(value.narrowed_to(id), slot).influences)
      }
    }
  }

  causes
}

// The dicts that the value is the `keys()` of, if it's sure to be nothing else.
fn Tracer.viewed_dicts(self, views: Value) -> Value? {
  var dicts = views.without_shapes()
  for shape in views.shapes {
    :object(id) = shape else return none
    :library(:keys, call) = try @producers.get(id) else return none
    dicts.absorb(call.receiver)
  }

  dicts
}
