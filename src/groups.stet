// The functions of `itertools` that hand a collection's items back in groups or pairs.
part of tracer

// Where each group ends depends on the items' keys, and on their order.
fn Tracer.groupby(edit self, call: LibraryCall) -> Value {
  site = call.site
  listing = @listing(site, @parameter(call, 0, ["iterable"]) else Value {})
  key = @parameter(call, 1, ["key"]) else values.nothing()
  var keys = @call_on_each(site, key, Arguments.of([listing.items]), listing)
  if key.shapes.is_empty() or key.may_be_none { keys.absorb(listing.items) }

  ends = @step(site, :cuts, @whole(site, keys).union(listing.members).union(listing.order))
  grouped = Listing { ..listing, members: Set.of([ends]) }
  pair = @make_tuple(site, [keys.after(ends), @make_iterator(beside(site), grouped)])
  @make_iterator(site, Listing { ..grouped, items: pair })
}

// `combinations`, `pairwise` and the like, whose items meet by their positions.
fn Tracer.combinations(edit self, call: LibraryCall) -> Value {
  site = call.site
  var listing = @listing(site, @parameter(call, 0, ["iterable"]) else Value {})
  listing.members.add_all(@parameter(call, 1, ["r", "n"])?.influences else Set())
  group = @make_list(site, Listing { ..listing, members: listing.members.union(listing.order) })
  @make_iterator(site, Listing { ..listing, items: group })
}

// `product` and `zip_longest`, which take an item from each of their arguments.
fn Tracer.product(edit self, call: LibraryCall) -> Value {
  site = call.site
  var (items, together) = @line_up(call, 0)
  if @keyword(site, call.arguments, "fillvalue") is some(filler) {
    for edit item in items.positional { item.absorb(filler) }
    if edit items.spread is some(item) { item.absorb(filler) }
  }

  if @keyword(site, call.arguments, "repeat") is some(count) {
    together.members.add_all(count.influences)
    item = Listing { ..together, items: items.any_value() }.pick()
    items = Arguments { spread: item }
  }

  @make_iterator(site, Listing { ..together, items: @rest(site, items, 0) })
}

// Nothing is known of how far each of its iterators is read.
fn Tracer.tee(edit self, call: LibraryCall) -> Value {
  copies = @make_iterator(beside(call.site), @subject_listing(call))
  @make_list(call.site, Listing { items: copies, members: call.argument(1).influences })
}

// `chain.from_iterable`
fn Tracer.flatten(edit self, call: LibraryCall) -> Value {
  outer = @subject_listing(call)
  var listing = @listing(beside(call.site), outer.items)
  listing.members.add_all(outer.members)
  listing.order.add_all(outer.order)
  @make_iterator(call.site, listing)
}
