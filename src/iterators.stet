// Generators, comprehensions and other iterators.
//
// An iterator's work is traced where it's made, as if it were a list. Python puts that work off, so
// it's traced again wherever the iterator is read from a variable, when more may have changed.
part of tracer

// The call that made an iterator.
type Producer = generator(function: Int, Arguments) | library(Model, LibraryCall)

fn Tracer.run_yield(edit self, site: Site, source: Expression) {
  items = @evaluate(source)
  @extend(site, copy @scopes[@frame.scope].yielded, Listing { items })
}

// Remembers how the value was made, if it's an iterator. That began after `draw_count` draws.
fn Tracer.deferred(edit self, take value: Value, producer: Producer, draw_count: Int) -> Value {
  for id in @only(value, kind => kind is :iterator).objects() { @defer(id, producer, draw_count) }

  value
}

fn Tracer.defer(edit self, id: Int, producer: Producer, draw_count: Int) {
  @producers[id] = producer
  var draws = Set.of(@draws[draw_count..])
  if producer is :library(_, call) { draws.add_all(@put_off_draws(call.operands())) }
  if not draws.is_empty() { @put_off.get_or_insert(id, Set()).add_all(draws) }
}

fn Tracer.refreshed(edit self, site: Site, take value: Value) -> Value {
  for id in value.objects() {
    // It's left out of the map meanwhile, in case it was made from itself.
    producer = @producers.swap_remove(id) else continue
    draw_count = @draws.size
    value.absorb(match producer {
      :generator(function, arguments) => @call_function(site, function, Set(), arguments)
      :library(model, call) => {
        positional = call.arguments.positional.map(argument => @refreshed(site, copy argument))
        @apply(model, LibraryCall {
          ..call,
          site,
          arguments: Arguments { ..call.arguments, positional },
        })
      }
    })

    @defer(id, producer, draw_count)
  }

  value
}

// Whatever reads an iterator may use some of it up, which decides what's left for the next reader.
fn Tracer.use_up(edit self, site: Site, value: Value, causes: Influences) {
  iterators = @only(value, kind => kind is :iterator)
  if not iterators.shapes.is_empty() {
    @remove_items(site, iterators, causes)
    @draw_late(iterators, causes)
  }
}

fn Tracer.fetched(edit self, site: Site, take value: Value) -> Value {
  @use_up(site, value, Set())
  @reread(site, @refreshed(site, value))
}
