// Generators, comprehensions and other iterators.
//
// An iterator's work is traced where it's made, as if it were a list. Python puts that work off, so
// it's traced again wherever the iterator is read from a variable, when more may have changed.
part of tracer

type Iterators {
  producers: Map<Int, Producer> = Map(),  // by the id of the iterator
  // by the same id, the steps by which it changes things
  late_effects: Map<Int, Influences> = Map(),
  lazy_code: Set<Int> = Set(),  // the iterators that may run the scripts' code for each item
  fetch: Fetch? = none,         // the one that the present step is in
  is_retracing: Bool = false,   // whether an iterator's work is being traced again
}

// The call that made an iterator.
type Producer = generator(Site, function: Int, Arguments) | library(Model, LibraryCall)

fn Tracer.run_yield(edit self, site: Site, source: Expression) {
  items = @evaluate(source)
  @extend(site, copy @scopes[@frame.scope].yielded, Listing { items })
}

// How much had been traced when a call began.
type Progress { draws: Int, events: Int }

fn Tracer.progress(self) -> Progress {
  Progress { draws: @generators.draws.size, events: @events.size }
}

// Remembers how the value was made, if it's an iterator.
fn Tracer.deferred(edit self, take value: Value, producer: Producer, began: Progress) -> Value {
  for id in @only(value, kind => kind is :iterator).objects() { @defer(id, producer, began) }

  value
}

fn Tracer.defer(edit self, id: Int, producer: Producer, began: Progress) {
  @iterators.producers[id] = producer
  calls_back = match producer {
    :generator(_, _, _) | :library(:map | :filter | :groupby, _) => true
    :library(_, call) => call.operands().objects().any(each => @iterators.lazy_code.has(each))
  }

  if calls_back { @iterators.lazy_code.add(id) }

  var draws = Set.of(@generators.draws[began.draws..])
  if producer is :library(_, call) { draws.add_all(@put_off_draws(call.operands())) }
  if not draws.is_empty() { @generators.put_off.get_or_insert(id, Set()).add_all(draws) }

  // Using up the iterators that it reads is left out, or where it stops would affect what it gives.
  var effects = Influences()
  for (step, changed) in @side_effects(began.events) {
    if @object(changed).kind is not :iterator { effects.add(step) }
  }

  if producer is :library(_, call) { effects.add_all(@late_effects_of(call.operands())) }
  if not effects.is_empty() {
    @iterators.late_effects.get_or_insert(id, Set()).add_all(effects)
  }
}

fn Tracer.late_effects_of(self, iterators: Value) -> Influences {
  var effects = Influences()
  for id in iterators.objects() {
    effects.add_all(@iterators.late_effects.get(id) else continue)
  }

  effects
}

// An iterator only does its work as far as it's read, which these causes decide.
fn Tracer.read_until(edit self, iterators: Value, causes: Influences) {
  for step in @late_effects_of(iterators) { @graph.link_all(causes, step) }
  @draw_late(iterators, causes)
}

// If an iterator isn't read to its end, its own order decides which items it does its work on.
fn Tracer.cut_short(edit self, iterators: Value) {
  for id in iterators.objects() {
    iterator = iterators.narrowed_to(id)
    order = @load(iterator, :order).influences
    for step in @late_effects_of(iterator) { @graph.link_all(order, step) }
  }
}

// `zip` stops with the shortest of its arguments, and `any`, `next` and the like at some item.
fn Tracer.read_by_library(edit self, model: Model, call: LibraryCall) {
  if @generators.put_off.is_empty() and @iterators.late_effects.is_empty() { return }

  operands = call.operands()
  if @put_off_draws(operands).is_empty() and @late_effects_of(operands).is_empty() { return }

  listing = @listing(call.site, operands)
  stops_at_item = model is :next | :tee | :unknown or call.verb() is "any" | "all"
  has_two = call.arguments.at(2) is not none
  @read_until(operands, match model {
    :zip | :map if model is :zip or has_two => {
      @cut_short(operands)
      listing.members
    }
    _ if stops_at_item => listing.pick().influences
    :map | :filter | :max | :groupby => Set()
    else => return
  })
}

// Traces the work of its iterators again, as a call at this site, or else as the call that made
// each. One that's inside another keeps its own serial, or the two would be taken for one object.
fn Tracer.refreshed(edit self, site: Site?, take value: Value, is_inner: Bool = false) -> Value {
  for id in value.objects() {
    // It's left out of the map meanwhile, in case it was made from itself.
    producer = @iterators.producers.swap_remove(id) else continue
    began = @progress()
    was_retracing = replace(edit @iterators.is_retracing, true)
    value.absorb(match producer {
      :generator(made_at, function, arguments) =>
        @call_function(site else made_at, function, Set(), arguments)
      :library(model, call) => {
        positional =
          call.arguments.positional.map(argument => @refreshed(site, copy argument, is_inner: true))
        at = site else call.site
        @apply(model, LibraryCall {
          ..call,
          site: if is_inner { Site { ..at, serial: call.site.serial } } else { at },
          retraces: call.retraces else id,
          arguments: Arguments { ..call.arguments, positional },
        })
      }
    })

    @iterators.is_retracing = was_retracing
    @defer(id, producer, began)
  }

  value
}

// Whatever reads an iterator may use some of it up, which decides what's left for the next reader.
fn Tracer.use_up(edit self, site: Site, value: Value, causes: Influences) {
  iterators = @only(value, kind => kind is :iterator)
  if not iterators.shapes.is_empty() {
    @remove_items(site, iterators, causes)
    @read_until(iterators, causes)
  }
}

fn Tracer.fetched(edit self, site: Site, take value: Value) -> Value {
  @use_up(site, value, Set())
  @reread(site, @refreshed(site, value))
}
