// `for` loops, and the ways that a list's order can leak out of one.
//
// The order influences nothing while each turn only deals with its own item, so a loop can print an
// alphabetical list and work out scores as it goes. It influences what one turn passes to another:
// a variable such as a counter, a change to an object or a generator that the turns share, or an
// early exit.
part of tracer

// A loop is known by the node of the step that takes its items in order.
type Turns {
  made: Set<Int> = Set(),             // the objects that each turn makes for itself
  written: Set<(Int, Slot)> = Set(),  // the slots of other objects that a turn may write
  paces: Map<Int, Pace> = Map(),      // of the first draw from each generator that the turns share
}

fn Tracer.run_for(edit self, site: Site, each: ForLoop) {
  collection = @evaluate(each.collection)
  order = @step(site, :loops_in_order, Set())
  _ = @turns.get_or_insert(order, Turns {})
  @open_loops.push(order)
  outcome = @repeat(site, Set.of([order]), tracer => {
    listing = tracer.listing(site, collection)
    tracer.graph.link_all(listing.order, order)
    tracer.may_exit(:finished, tracer.step(site, :loops, listing.members))
    tracer.assign(each.target, Value { ..listing.items, item_of: order })
    tracer.run(each.body)
  })

  _ = @open_loops.pop()
  for kind, exit in outcome.exits {
    if kind is not :finished { @use_up(site, collection, exit.guards) }
  }

  @draw_late(collection, Set())
  @end_loop(outcome, each.otherwise)
}

// Calls a function for each of a listing's items, as `map` does. If it draws, writes to a file or
// changes anything else, then those calls are traced as the turns of a loop.
fn Tracer.call_on_each(
  edit self,
  site: Site,
  function: Value,
  arguments: Arguments,
  listing: Listing,
) -> Value {
  before = (@draws.size, @file_writes)
  event_count = @events.size
  var result = @call(site, function, arguments)
  if (@draws.size, @file_writes) == before and @side_effects(event_count).is_empty() {
    return result
  }

  order = @step(site, :loops_in_order, listing.order)
  _ = @turns.get_or_insert(order, Turns {})
  @open_loops.push(order)
  callee = function.influenced_by(listing.members)
  var each = copy arguments
  if each.positional.size == 1 and each.spread is none { each.positional[0].item_of = order }

  loop {
    changes = @changes
    result.absorb(@call(site, callee, each))
    if @changes == changes { break }
  }

  _ = @open_loops.pop()
  result
}

fn Tracer.note_made(edit self, id: Int) {
  @events.push(:made(id))
  for order in @open_loops { @turns[order].made.add(id) }
}

fn Tracer.note_written(edit self, id: Int, slot: Slot) {
  for order in @open_loops {
    edit turns = @turns[order]
    if not turns.made.has(id) and turns.written.add((id, slot)) { @changes += 1 }
  }
}

// The loops in which another turn may have written this slot before it's read.
fn Tracer.orders_read(self, holder: Value, id: Int, slot: Slot) -> List<Int> {
  @open_loops.filter(order => holder.item_of != order and @turns[order].written.has((id, slot)))
}

// The loops in which another turn may change the same object.
fn Tracer.orders_written(self, holder: Value) -> Influences {
  objects = holder.objects()
  Set.of(@open_loops.filter(order => {
    holder.item_of != order and objects.any(id => not @turns[order].made.has(id))
  }))
}
