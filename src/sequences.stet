// The built-in functions that sort, pick from, count or pair up a collection's items.
part of tracer

fn Tracer.subject_listing(edit self, call: LibraryCall) -> Listing {
  @listing(call.site, call.subject())
}

fn Tracer.make_iterator(edit self, site: Site, listing: Listing) -> Value {
  iterator = @make(site, :iterator)
  @fill(iterator, listing)
  iterator
}

fn Tracer.make_set(edit self, call: LibraryCall) -> Value {
  set = @make(call.site, :list)
  @fill(set, @as_set(call.site, set, @subject_listing(call)))
  set
}

// What decides how two items compare, given the call's `key` and `reverse`.
fn Tracer.comparison(edit self, call: LibraryCall, listing: Listing) -> Influences {
  site = call.site
  key = @keyword(site, call.arguments, "key") else Value {}
  var keys = @call_on_each(site, key, Arguments.of([listing.items]), listing)
  if key.shapes.is_empty() { keys.absorb(listing.items) }
  if key.may_be_none { keys.absorb(@orderable(listing.items)) }

  // An instance that says how it compares isn't compared by all of its fields.
  for family in @families(@only(keys, kind => kind is :instance)) {
    if not @class_member(family.classes, "__lt__").shapes.is_empty() {
      keys.shapes.remove_all(family.value.shapes)
      keys.absorb(@call_special(site, family.value, ["__lt__", "__gt__"]))
    }
  }

  direction = @keyword(site, call.arguments, "reverse") else Value {}
  @whole(site, keys).union(direction.influences)
}

// Narrows items to those that Python could sort with no key, which it can't do for most records.
fn Tracer.orderable(self, items: Value) -> Value {
  var found = @only(items, kind => kind is :tuple | :list)
  found.absorb(@named_tuples(items))
  found
}

// A sort is stable, so the earlier order still decides the ties.
fn Tracer.sorted(edit self, call: LibraryCall, collection: Value) -> Listing {
  var listing = @listing(call.site, collection)
  if call.arguments.keywords.get("key") is some(key) and @gives_id(key, listing.items) {
    listing.order = @without_hashes(listing.order)
  }

  listing.order.add(@step(call.site, :sorts, @comparison(call, listing)))
  listing
}

// `heapq.nlargest(count, items)`
fn Tracer.best_few(edit self, call: LibraryCall) -> Value {
  sorted = @make_list(call.site, @sorted(call, call.argument(1)))
  @read_slice(call.site, sorted, Cut { causes: @whole(call.site, call.argument(0)) })
}

// `min` and `max`. The first of a tie wins, which only shows if items can tie without being equal.
fn Tracer.extreme(edit self, call: LibraryCall) -> Value {
  site = call.site
  var listing = Listing {}
  if call.arguments.positional.size <= 1 { listing = @subject_listing(call) }
  if call.arguments.positional.size != 1 or call.arguments.spread is not none {
    listing.items.absorb(Arguments { ..call.arguments, keywords: Map() }.any_value())
  }

  var causes = @comparison(call, listing).union(listing.members)
  has_key = @keyword(site, call.arguments, "key") is not none
  has_instances = not @only(listing.items, kind => kind is :instance).shapes.is_empty()
  if has_key or has_instances { causes.add_all(listing.order) }

  var result = listing.items.after(@step(site, :picks, causes.union(listing.items.influences)))
  if @keyword(site, call.arguments, "default") is some(default) { result.absorb(default) }
  result
}

// `sum`, `any` and the like, which don't depend on the order unless they join lists.
fn Tracer.total(edit self, call: LibraryCall) -> Value {
  site = call.site
  start = call.arguments.at(1) else call.arguments.keywords.get("start") else Value {}
  if not @only(start, kind => kind is :list | :tuple).shapes.is_empty() {
    return @operate(site, :joins, [start, @subject_listing(call).pick()])
  }

  listing = @subject_listing(call)
  values.scalar(@whole(site, listing.items).union(listing.members).union(@whole(site, start)))
    .chosen_by(listing.items.choices)
}

// `len` and `bool`
fn Tracer.length(edit self, call: LibraryCall) -> Value {
  raw_text = @note_use(call.site, @inputs_in(call.subject()), :counted)
  size = if call.verb() == "bool" {
    @truth(call.subject())
  } else {
    @count(call.site, call.subject())
  }

  values.scalar(size.union(raw_text))
}

// `range` and `split`, whose length and items depend on all that they're given.
fn Tracer.list_of_scalars(edit self, call: LibraryCall) -> Value {
  causes = @whole(call.site, call.operands())
  list = @make(call.site, :list)
  var items = values.scalar(copy causes)
  if call.name == "range" {
    start = if call.arguments.at(1) is none { Value {} } else { call.argument(0) }
    items = @counted(call, start, copy causes)
    if is_written_start(start) and call.arguments.at(2) is none and not @policy.inputs.is_empty() {
      line = @line_of(call)
      for id in list.objects() { @object(id).counts = line }
    }
  } else {
    @spell_split(call, list)
  }

  @fill(list, Listing { items, members: causes })
  list
}

fn Tracer.enumerate(edit self, call: LibraryCall) -> Value {
  site = call.site
  listing = @subject_listing(call)
  start = call.arguments.at(1) else @keyword(site, call.arguments, "start") else Value {}
  position = @step(site, :numbers, listing.order.union(listing.members).union(start.influences))
  items = listing.items.influenced_by(@enumerate_in_line(call, start))
  pair = @make_tuple(site, [@counted(call, start, Set.of([position])), items])
  for id in pair.objects() { @object(id).is_enumerated = true }

  @make_iterator(site, Listing { ..listing, items: pair })
}

// Lines up the collections from argument `first` on, and returns an item of each. Which items meet
// depends on every collection's order.
fn Tracer.line_up(edit self, call: LibraryCall, first: Int) -> (Arguments, Listing) {
  var together = Listing {}, items = Arguments {}
  is_alone = call.arguments.positional.size == first + 1 and call.arguments.spread is none
  for position in first..call.arguments.positional.size + 1 {
    collection = call.arguments.at(position) else break
    var listing = @listing(call.site, collection)
    listing.items = @as_items(call.site, collection, listing.items, :argument(position))
    together.members.add_all(listing.members)
    together.order.add_all(listing.order)
    item = if is_alone { listing.items } else { listing.pick() }
    if position < call.arguments.positional.size {
      items.push(item)
    } else {
      items.spread = @as_spread_items(call.site, item)
    }
  }

  (items, together)
}

fn Tracer.zip(edit self, call: LibraryCall) -> Value {
  // `zip(*rows)` is one row, with a whole column in each place.
  if call.arguments.positional.is_empty() and @width_of(call.argument(0)) is not none {
    return @copy_items(call.site, call.argument(0), @subject_listing(call))
  }

  var (items, together) = @line_up(call, 0)
  @zip_in_line(call, edit items)
  @make_iterator(call.site, Listing { ..together, items: @rest(call.site, items, 0) })
}

fn Tracer.map(edit self, call: LibraryCall) -> Value {
  (items, together) = @line_up(call, 1)
  function = call.subject().influenced_by(together.members)
  began = @progress()
  results = @call_on_each(call.site, function, items, together)
  @keep(call.site, results)
  @mapped(call, Listing { ..together, items: results }, began)
}

fn Tracer.filter(edit self, call: LibraryCall) -> Value {
  site = call.site
  var listing = @listing(site, call.argument(1))
  function = call.subject().influenced_by(listing.members)
  var verdict = @call_on_each(site, function, Arguments.of([listing.items]), listing)
  if function.shapes.is_empty() or function.may_be_none { verdict.absorb(listing.items) }
  listing.members.add(@test(site, verdict))
  @make_iterator(site, listing)
}

fn Tracer.next(edit self, call: LibraryCall) -> Value {
  var item = @pick(call.site, @subject_listing(call))
  @remove_items(call.site, call.subject(), Set())
  item.absorb(call.argument(1))
  item
}

fn Tracer.pick(edit self, site: Site, listing: Listing) -> Value {
  picked = listing.pick()
  picked.after(@step(site, :picks, picked.influences))
}

// `random.sample`, `random.choice` and the like. With a given seed, they go by position.
fn Tracer.sample(edit self, call: LibraryCall) -> Listing {
  site = call.site
  var listing = @listing(site, call.argument(0))
  var settings = Arguments { ..call.arguments, positional: call.arguments.after(1) }.any_value()
  settings.absorb(call.receiver)
  listing.members.add(@step(site, :cuts, @whole(site, settings).union(listing.order)))
  listing
}

fn Tracer.shuffle(edit self, call: LibraryCall) -> Value {
  list = call.argument(0)
  @reorder(call.site, :sorts, list, @whole(call.site, call.receiver).union(@members(list)))
  Value {}
}

fn Tracer.sort(edit self, call: LibraryCall) -> Value {
  @reorder(call.site, :sorts, call.receiver, @comparison(call, @subject_listing(call)))
  Value {}
}

fn Tracer.reverse(edit self, call: LibraryCall) -> Value {
  @reorder(call.site, :sorts, call.receiver, Set())
  Value {}
}

fn Tracer.add_items(edit self, call: LibraryCall, added: Listing) -> Value {
  @extend(call.site, call.receiver, added)
  if call.name is "insert" | "appendleft" | "extendleft" { @shift_cells(call.receiver, :moved) }
  Value {}
}

fn Tracer.remove_items(edit self, site: Site, holder: Value, causes: Influences) {
  removal = Value {}.after(@change(site, :removes, holder, causes))
  @alter(site, holder, :members, removal)
  @shift_cells(holder, :moved)
  @alter(site, @only(holder, kind => kind is not :list | :iterator), :other, removal)
}

fn Tracer.remove(edit self, call: LibraryCall) -> Value {
  found = @find(call)
  @remove_items(call.site, call.receiver, found)
  Value { influences: found }
}

// `index`, `count` and `remove` look for their argument among the items.
fn Tracer.find(edit self, call: LibraryCall) -> Influences {
  @search(call.site, call.arguments.any_value(), call.receiver, :method)
}
