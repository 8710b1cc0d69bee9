// The arguments of a call, and how they're matched to a function's parameters.
part of tracer

type Arguments {
  positional: List<Value> = [],
  spread: Value? = none,  // any of those from a `*` onward, whose positions aren't known
  keywords: Map<Text, Value> = Map(),
  spread_keywords: Value? = none,  // the dict after a `**`
  row: Value? = none,              // a listed file's, if the positional ones begin with its cells
  is_result_unused: Bool = false,
  has_one_callee: Bool = false,  // whether it's sure which function gets them
}

fn Arguments.of(take positional: List<Value>) -> Arguments { Arguments { positional } }

fn Arguments.at(self, position: Int) -> Value? { @positional.get(position) else @spread }

// The last positional argument, or nothing if that isn't known.
fn Arguments.last(self) -> Value {
  if @spread is none { @positional.last() else Value {} } else { Value {} }
}

fn Arguments.after(self, count: Int) -> [Value] { @positional[min(count, @positional.size)..] }

fn Arguments.with_first(self, first: Value) -> Arguments {
  Arguments { ..self, positional: [first] + @positional, row: none }
}

// Marks a lone argument as the present item of this loop, if there is one.
fn Arguments.for_item_of(take self, order: Int?) -> Arguments {
  if order is not none and @positional.size == 1 and @spread is none {
    @positional[0].item_of = order
  }

  self
}

// Any of the arguments.
fn Arguments.any_value(self) -> Value {
  var value = @spread else Value {}
  for argument in @positional { value.absorb(argument) }
  for _, argument in @keywords { value.absorb(argument) }
  if @spread_keywords is some(dict) { value.absorb(dict) }

  value
}

fn widen(edit held: Value?, value: Value) {
  if edit held is some(known) { known.absorb(value) } else { held = value }
}

fn Arguments.push(edit self, take value: Value) {
  if @spread is none { @positional.push(value) } else { widen(edit @spread, value) }
}

fn Tracer.spread(edit self, site: Site, collection: Value, edit arguments: Arguments) {
  // A decorator's `*args` are passed on one by one, so that they aren't mixed up.
  if collection.shapes.keys() is [:object(id)] and @object(id).kind is :tuple {
    for position in 0..@object(id).slots.count((slot, _) => slot is :position(_)) {
      arguments.push(@load(collection, :position(position)).influenced_by(collection.influences))
    }
  } else if @width_of(collection) is some(width) {
    if arguments.positional.is_empty() and arguments.spread is none {
      arguments.row = copy collection
    }

    for position in 0..width { arguments.push(@unpacked(site, collection, position)) }
  } else {
    widen(edit arguments.spread, @listing(site, collection).pick())
  }
}

fn Tracer.evaluate_arguments(edit self, list: [Argument]) -> Arguments {
  var arguments = Arguments {}
  for argument in list {
    match argument {
      :positional(value) => arguments.push(@evaluate(value))
      :spread(value) => @spread(value.site, @evaluate(value), edit arguments)
      :keyword(name, value) => arguments.keywords[name] = @evaluate(value)
      :spread_keywords(value) => {
        dict = @evaluate(value)
        @may_mismatch(value.site, dict)
        widen(edit arguments.spread_keywords, dict)
      }
    }
  }

  arguments
}

// Returns none if the argument is sure not to have been given.
fn Tracer.keyword(edit self, site: Site, arguments: Arguments, name: Str) -> Value? {
  if arguments.keywords.get(name) is some(value) { return value }

  @read_key(site, try arguments.spread_keywords, values.of(:text(name)))
}

// Builds a dict of the keyword arguments, apart from those that `is_taken`.
fn Tracer.keyword_dict(
  edit self,
  site: Site,
  arguments: Arguments,
  is_taken: fn(Str) -> Bool,
) -> Value {
  dict = @make(site, :dict)
  for name, value in arguments.keywords {
    if not is_taken(name) { @write_key(site, dict, values.of(:text(name)), value) }
  }

  spread = arguments.spread_keywords else return dict
  @copy_into(dict, spread)
  dict.influenced_by(spread.influences)
}

// Returns a value for each parameter. `defaults` is the function's object.
fn Tracer.bind(
  edit self,
  site: Site,
  parameters: [Parameter],
  defaults: Value,
  arguments: Arguments,
) -> List<Value> {
  var bound = List<Value>()
  for position, parameter in parameters {
    bound.push(match parameter.kind {
      :positional if position < arguments.positional.size => arguments.positional[position]
      :positional | :keyword_only => arguments.keywords.get(parameter.name) else {
        var value = @load(defaults, :named(parameter.name))
        if @keyword(site, arguments, parameter.name) is some(given) { value.absorb(given) }
        if parameter.kind is :positional and arguments.spread is some(given) { value.absorb(given) }
        value
      }
      :rest => @rest(site, arguments, position)
      :keywords => @keyword_dict(site, arguments, name => parameters.any(each => each.name == name))
    })
  }

  bound
}

fn Tracer.rest(edit self, site: Site, arguments: Arguments, position: Int) -> Value {
  rest = arguments.after(position)
  spread = arguments.spread else return @make_tuple(site, rest)
  var items = copy spread
  for item in rest { items.absorb(item) }

  @make_list(site, Listing { items, members: spread.influences })
}
