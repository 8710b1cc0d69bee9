// Generators, comprehensions and other iterators.
//
// An iterator's work is traced where it's made, as if it were a list. Python puts that work off, so
// it's traced again wherever the iterator is read from a variable, when more may have changed.
part of tracer

// The call that made an iterator.
type Producer = generator(function: Int, Arguments) | library(Model, LibraryCall)

fn Tracer.run_yield(edit self, site: Site, source: Expression) {
  items = @evaluate(source)
  @extend(site, copy @scopes[@frame.scope].yielded, Listing { items })
}

// Remembers how the value was made, if it's an iterator.
fn Tracer.deferred(edit self, take value: Value, producer: Producer) -> Value {
  for id in @only(value, kind => kind is :iterator).objects() { @producers[id] = producer }

  value
}

fn Tracer.refreshed(edit self, site: Site, take value: Value) -> Value {
  for id in value.objects() {
    // It's left out of the map meanwhile, in case it was made from itself.
    producer = @producers.swap_remove(id) else continue
    value.absorb(match producer {
      :generator(function, arguments) => @call_function(site, function, Set(), arguments)
      :library(model, call) => {
        positional = call.arguments.positional.map(argument => @refreshed(site, copy argument))
        @apply(model, LibraryCall {
          ..call,
          site,
          arguments: Arguments { ..call.arguments, positional },
        })
      }
    })

    @producers[id] = producer
  }

  value
}

// Whatever reads an iterator may use some of it up, which decides what's left for the next reader.
fn Tracer.use_up(edit self, site: Site, value: Value, causes: Influences) {
  iterators = @only(value, kind => kind is :iterator)
  if not iterators.shapes.is_empty() { @remove_items(site, iterators, causes) }
}

fn Tracer.fetched(edit self, site: Site, take value: Value) -> Value {
  @use_up(site, value, Set())
  @reread(site, @refreshed(site, value))
}
