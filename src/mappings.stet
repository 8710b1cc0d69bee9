// The built-in functions and methods that work with keys, and those that copy.
part of tracer

// `dict(source, **keywords)`
fn Tracer.make_dict(edit self, site: Site, source: Value, arguments: Arguments) -> Value {
  var keywords = copy arguments
  if not source.shapes.is_empty() and arguments.spread_keywords is some(spread) {
    keywords.spread_keywords = @as_addition(site, spread)
  }

  for _, value in arguments.keywords { @keep(site, value) }
  dict = @keyword_dict(site, keywords, _ => false).chosen_by(@choices_of(site, source))
  @copy_into(dict, @only(source, kind => kind is not :list | :tuple | :iterator))

  if source.shapes.is_empty()
      and arguments.keywords.has("id")
      and arguments.spread_keywords is none {
    for id in dict.objects() { @object(id).starts_with_id = true }
  }

  // A list holds pairs, and where two have the same key, the later one wins.
  pairs = @only(source, kind => kind is :list | :tuple | :iterator)
  if not pairs.shapes.is_empty() {
    pair = @listing(site, pairs).pick()
    @write_key(site, dict, @unpacked(site, pair, 0), @unpacked(site, pair, 1))
  }

  // So do a sheet's rows, if they have two cells.
  if @levels(source).has(:rows) or @views(source).any(view => view.part is :rows) {
    return dict.influenced_by(@whole(site, source))
  }

  dict.influenced_by(source.influences)
}

fn Tracer.make_defaultdict(edit self, call: LibraryCall) -> Value {
  dict = @make_dict(call.site, call.argument(1), call.arguments)
  draw_count = @generators.draws.size
  @store(dict, :other, @call(call.site, call.argument(0), Arguments {}))
  @keep_factory(dict, call.argument(0))
  for id in dict.objects() {
    @object(id).adds_missing_keys = true
    if @generators.draws.size > draw_count { @factories[id] = call.argument(0) }
  }

  dict
}

// A factory that runs the scripts' code may give something else each time that it's called.
fn Tracer.keep_factory(edit self, holder: Value, factory: Value) {
  if factory.shapes.any(shape => @is_callback(shape)) {
    for id in holder.objects() { @factories.get_or_insert(id, Value {}).absorb(factory) }
  }
}

fn Tracer.add_missing_key(edit self, site: Site, holder: Value, id: Int, key: Value) {
  dict = holder.narrowed_to(id)
  @add_key(site, dict, key)
  factory = @factories.get(id) else return
  @store(dict, :other, @call(site, factory.influenced_by(@members(dict)), Arguments {}))
}

// `update` is a set's method too, and sets are traced as lists.
fn Tracer.update_method(edit self, call: LibraryCall) -> Value {
  site = call.site
  sets = @only(call.receiver, kind => kind is :list)
  if not sets.shapes.is_empty() {
    @extend(site, sets, @as_set(site, sets, @listing(site, call.arguments.any_value())))
  }

  dicts = @only(call.receiver, kind => kind is not :list)
  if not dicts.shapes.is_empty() {
    @merge_into(site, dicts, @make_dict(site, call.argument(0), call.arguments))
  }

  // A library's object may take a text, as a hash or a counter does.
  if call.argument(0).has_scalar() {
    fed = call.receiver.with_shapes(values.of_objects(@library_objects(call.receiver)).shapes)
    @may_change(call, fed, @step(site, :calls(call.name), call.argument(0).influences))
  }

  Value {}
}

fn Tracer.get(edit self, call: LibraryCall) -> Value {
  // With no key, it takes a queue's next item.
  if call.arguments.at(0) is none { return @next(call) }

  var value = @read_key(call.site, call.receiver, call.argument(0))
  value.absorb(call.arguments.at(1) else values.nothing())
  value
}

fn Tracer.setdefault(edit self, call: LibraryCall) -> Value {
  @keep_under(call.site, call.receiver, call.argument(0), call.argument(1))
  @write_key(call.site, call.receiver, call.argument(0), call.argument(1))
  @read_key(call.site, call.receiver, call.argument(0))
}

fn Tracer.pop(edit self, call: LibraryCall) -> Value {
  site = call.site
  key = call.arguments.at(0) else values.of(:scalar)
  var value = @read_key(site, call.receiver, key)
  value.absorb(call.argument(1))

  if key.shapes.all(shape => shape is :text(_)) {
    @write_key(site, call.receiver, key, Value {})
    if key.shapes.any(shape => shape is :text(name) and @decision_named(name) is none) {
      for id in call.receiver.objects() {
        if not replace(edit @object(id).may_lose_key, true) { @changes += 1 }
      }
    }
  } else {
    order = @order_of(call.receiver)
    is_by_position = call.arguments.at(0) is none
      or not @only(call.receiver, kind => kind is not :dict).shapes.is_empty()
    if is_by_position { value.influences.add_all(order) }
    @remove_items(
      site,
      call.receiver,
      @as_key(site, call.receiver, key).union(if is_by_position { order } else { Set() }),
    )
  }

  value
}

// An input's keys aren't known, and aren't its fields' values.
fn Tracer.keys_of(self, dict: Value) -> Value {
  var keys = @stored_keys(dict).influenced_by(dict.influences)
  if not @inputs_in(dict).is_empty() { keys.shapes.add(:scalar) }

  keys
}

// `keys()`, `values()` or `items()`
fn Tracer.view(edit self, call: LibraryCall, items: Value) -> Value {
  order = @order_of(call.receiver)
  @make_iterator(call.site, Listing { items, members: @count(call.site, call.receiver), order })
}

fn Tracer.entry_of(edit self, call: LibraryCall) -> Value {
  (site, dict) = (call.site, call.receiver)
  keys = @keys_of(dict).influenced_by(@items_in_line(call))
  @make_tuple(site, [keys, @read_values(site, dict, key: values.of(:scalar))])
}

// `copy`, `copy.copy` and `copy.deepcopy`
fn Tracer.call_copy(edit self, call: LibraryCall) -> Value {
  copying = if call.name == "copy.deepcopy" {
    @note_deep_copy(call.site, call.subject())
  } else {
    Influences()
  }

  @duplicate(call.site, call.subject()).influenced_by(copying)
}

// A deep copy is traced as a shallow one, which can only add influence.
fn Tracer.duplicate(edit self, site: Site, original: Value) -> Value {
  var result = Value { influences: original.influences, choices: @choices_of(site, original) }
  for shape in original.shapes {
    if shape is :object(id) and @object(id).kind.is_data() and @object(id).kind is not :tuple {
      kind = @object(id).kind
      duplicate = @make(site, if kind is :input { :opaque } else { kind })
      @copy_into(duplicate, original.narrowed_to(id))
      classes = copy @object(id).classes
      for each in duplicate.objects() {
        @object(each).classes.add_all(classes)
        @object(each).is_copy = true
        if @object(id).is_filtered { @object(each).is_filtered = true }
      }

      result.absorb(duplicate)
    } else {
      result.shapes.add(shape)
    }
  }

  result
}

// An input's parts are made up as they're read, so its root is marked for them all. Returns a step
// with no causes, which leads to all that comes from the copy.
fn Tracer.note_deep_copy(edit self, site: Site, original: Value) -> Influences {
  parts = graph.reachable(original.objects(), id => {
    @object(id).held_objects() + @object(id).inputs.map(input => @inputs[input].root)
  })

  for id in parts.keys() {
    if not replace(edit @object(id).is_deep_copied, true) { @changes += 1 }
  }

  node = @step(site, :calls("copy.deepcopy"), Set())
  @searches.deep_copies.add(node)
  Set.of([node])
}

fn Tracer.getattr(edit self, site: Site, holder: Value, key: Value) -> Value {
  var value = @read_key(site, holder, key)
  for shape in key.shapes {
    if shape is :text(path) {
      var attribute = copy holder
      for name in path.split('.') { attribute = @read_attribute(site, attribute, name) }
      value.absorb(attribute)
    }
  }

  value
}

fn Tracer.call_getattr(edit self, call: LibraryCall) -> Value {
  var value = @getattr(call.site, call.argument(0), call.argument(1))
  value.absorb(call.argument(2))
  value
}

fn Tracer.call_setattr(edit self, call: LibraryCall) -> Value {
  @keep_under(call.site, call.argument(0), call.argument(1), call.argument(2))
  @write_key(call.site, call.argument(0), call.argument(1), call.argument(2))
  Value {}
}

// `itemgetter` and `attrgetter` give a function, which holds its keys. With several keys it gives a
// tuple, whose items aren't told apart here.
fn Tracer.make_getter(edit self, call: LibraryCall) -> Value {
  getter = @make(call.site, :getter)
  @store(getter, :keys, call.operands())
  getter
}
