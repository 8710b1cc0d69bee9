// `for` loops, and the ways that a list's order can leak out of one.
//
// The order influences nothing while each turn only deals with its own item, so a loop can print an
// alphabetical list and work out scores as it goes. It influences what one turn passes to another:
// a variable such as a counter, a change to an object or a generator that the turns share, or an
// early exit.
part of tracer

// A loop is known by the node of the step that takes its items in order.
type Turns {
  made: Set<Int> = Set(),             // the objects that each turn makes for itself
  written: Set<(Int, Slot)> = Set(),  // the slots of other objects that a turn may write
  items: Set<Int> = Set(),            // the objects that it goes through, and those in them
  reads: Set<Int> = Set(),            // the lists that those are from, if there are several
  members: Influences = Set(),        // what decides which items there are
  has_branch: Bool = false,           // whether its body may pass over some of them
  paces: Map<Int, Pace> = Map(),      // of the first draw from each generator that the turns share
}

// The work that an iterator does between the turns of the loop with this `order`. `depth` is how
// many loops were open when that work began.
type Fetch { order: Int, depth: Int }

fn Tracer.run_for(edit self, site: Site, each: ForLoop) {
  var collection = @evaluate(each.collection)
  order = @step(site, :loops_in_order, Set())
  has_branch = each.body.any(statement => statement.form is :branch(_, _) | :try_except(_, _, _))
  _ = @turns.get_or_insert(order, Turns { has_branch })
  began = @progress()
  var outcome = @take_turns(site, each, collection, order)
  while @fetch_again(edit collection, order) {
    outcome = @take_turns(site, each, collection, order)
  }

  if each.keeps_places { @keep_places(site, collection, began) }
  for kind, exit in outcome.exits {
    if kind is not :finished { @use_up(site, collection, exit.guards) }
  }

  @draw_late(collection, Set())
  @end_loop(outcome, each.otherwise)
}

fn Tracer.take_turns(
  edit self,
  site: Site,
  each: ForLoop,
  collection: Value,
  order: Int,
) -> Outcome {
  @note_label_loop(each.target, each.collection)
  @open_loops.push(order)
  carried = Set.of([order]).union(@carried_columns(site, collection))
  outcome = @repeat(site, carried, tracer => {
    listing = tracer.listing(site, collection)
    tracer.graph.link_all(listing.order, order)
    items = listing.items.objects() + tracer.items_given(listing.items).objects()
    tracer.turns[order].items.extend(items)
    tracer.turns[order].reads.add_all(tracer.reads_gone_through(listing.items))
    tracer.turns[order].members.add_all(listing.members)
    tracer.may_exit(:finished, tracer.step(site, :loops, listing.members))
    tracer.assign(each.target, Value { ..listing.items, item_of: order })
    tracer.run(each.body)
  })

  _ = @open_loops.pop()
  outcome
}

// An iterator works out each item after the turns before it, so it sees what they've changed.
// Returns whether anything was learned from that.
fn Tracer.fetch_again(edit self, edit collection: Value, order: Int) -> Bool {
  // Inside a fetch this has been done already, and each stage of a pipeline would double the work.
  if @iterators.fetch is not none
      or not collection.objects().any(id => @iterators.lazy_code.has(id)) {
    return false
  }

  may_be_seen = @scopes[@frame.scope].is_captured
    or @turns[order].written.any(written => @object(written.0).kind is not :iterator)
  if not may_be_seen { return false }

  changes = @changes
  @iterators.fetch = Fetch { order, depth: @open_loops.size }
  has_grown = collection.absorb(@refreshed(none, copy collection))
  @iterators.fetch = none
  has_grown or @changes != changes
}

// Calls a function for each of a listing's items, as `map` does. If it draws, writes to a file or
// changes anything else, then those calls are traced as the turns of a loop.
fn Tracer.call_on_each(
  edit self,
  site: Site,
  function: Value,
  arguments: Arguments,
  listing: Listing,
) -> Value {
  before = (@generators.draws.size, @files.write_count)
  event_count = @events.size
  var result = @call(site, function, arguments.for_item_of(@iterators.fetch?.order))
  if (@generators.draws.size, @files.write_count) == before
      and @side_effects(event_count).is_empty() {
    return result
  }

  order = @step(site, :loops_in_order, listing.order)
  _ = @turns.get_or_insert(order, Turns {})
  @open_loops.push(order)
  callee = function.influenced_by(listing.members)
  for_turn = arguments.for_item_of(order)
  loop {
    changes = @changes
    result.absorb(@call(site, callee, for_turn))
    if @changes == changes { break }
  }

  _ = @open_loops.pop()
  result
}

fn Tracer.note_made(edit self, id: Int) {
  @events.push(:made(id))
  @object(id).made_in = @object(id).made_in else @open_loops.last()
  for order in @open_loops { @turns[order].made.add(id) }
}

// Whether it's been made for the present turn of a loop.
fn Tracer.is_fresh(self, id: Int) -> Bool {
  @object(id).made_in is some(order) and @open_loops.has(order)
}

// Whether it stands for the items of an input, or for all that a finished loop has made.
fn Tracer.is_one_of_many(self, id: Int) -> Bool {
  if @inputs.get(id) is some(input) { return input.depth > 0 }

  @object(id).made_in is not none and not @is_fresh(id)
}

fn Tracer.note_written(edit self, id: Int, slot: Slot) {
  for order in @open_loops {
    edit turns = @turns[order]
    if not turns.made.has(id) and turns.written.add((id, slot)) { @changes += 1 }
  }
}

// The loops in which another turn may have written this slot before it's read.
fn Tracer.orders_read(self, holder: Value, id: Int, slot: Slot) -> List<Int> {
  var orders =
    @open_loops.filter(order => holder.item_of != order and @turns[order].written.has((id, slot)))

  // What an iterator has got to in a loop of its own is the item that it's about to give.
  if @iterators.fetch is some(fetch) and @turns[fetch.order].written.has((id, slot)) {
    is_next_item =
      holder.item_of is some(own) and (own == fetch.order or @open_loops[fetch.depth..].has(own))
    if not is_next_item { orders.push(fetch.order) }
  }

  orders
}

// The loops in which another turn may change the same object.
fn Tracer.orders_written(self, holder: Value) -> Influences {
  objects = holder.objects()
  Set.of(@open_loops.filter(order => {
    holder.item_of != order and objects.any(id => not @turns[order].made.has(id))
  }))
}
