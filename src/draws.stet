// Random draws. Each takes the next number from a generator, so it depends on whatever decided how
// many were taken before it, and on the order of any loop whose turns share that generator.
//
// A generator is an object, whose `other` slot holds the steps that have moved it on.
part of tracer

// How far a draw moves its generator. If all of a loop's draws have the same pace, then its order
// decides who gets which number, but not where the generator is left.
type Pace =
  | fixed                     // by the same amount, wherever it starts
  | alike(Text, List<Shape>)  // as far as any other call of this name with these arguments would
  | uneven

// `taken` is the step that moves the generator on, and `drawn` is the one that gets its numbers.
type Draw { generator: Int, taken: Int, drawn: Int }

fn Tracer.shared_generator(edit self, name: Str) -> Int {
  @objects.position_or_insert(:shared_generator(name), Object { kind: :generator })
}

// Those that it holds, and those of the libraries that it's a part of, as `random.random` is.
fn Tracer.generators_in(edit self, value: Value) -> Set<Int> {
  var generators = value.generators()
  for id in value.objects() {
    name = models.shared_generator(@library_name(id) else continue) else continue
    generators.add(@shared_generator(name))
  }

  generators
}

fn Tracer.make_generator(edit self, call: LibraryCall) -> Value {
  site = call.site
  var made = @library_result(site)
  for id in made.objects() { @inputs[id].is_generator = true }

  // One that's made from another may share its state.
  var generators = call.operands().generators()

  // A function whose result is cached may give each of its callers the same one.
  if @scopes.get(@frame.scope)?.function?.function.is_cached == true {
    generators.add(@shared_generator("{site}"))
  } else {
    generators.extend(@make(site, :generator).objects())
  }

  made.shapes.extend(generators.map(id => Shape.generator(id)))
  made.after(@step(site, :calls(call.name), @whole(site, call.operands())))
}

fn Tracer.move_on(edit self, generator: Int, node: Int, pace: Pace) {
  state = values.of(:object(generator))
  var causes = Set.of([node])
  for order in @orders_written(state) {
    first = @turns[order].paces.get_or_insert(generator, pace)
    if pace is :uneven or pace != first { causes.add(order) }
  }

  @mark(state, :other, causes)
}

// Returns the step that gets the numbers. `amount` is what decides how many it takes.
fn Tracer.draw(edit self, site: Site, generators: Set<Int>, amount: Influences, pace: Pace) -> Int {
  taken = @effect(site, :moves_generator, amount)
  drawn = @step(site, :draws, Set())
  for generator in generators { @run_draw(Draw { generator, taken, drawn }, pace) }

  drawn
}

fn Tracer.run_draw(edit self, draw: Draw, pace: Pace) {
  @draws.push(draw)
  @move_on(draw.generator, draw.taken, pace)
  @graph.link_all(@state_of(draw.generator), draw.drawn)
}

fn Tracer.state_of(self, generator: Int) -> Influences {
  @load(values.of(:object(generator)), :other).influences
}

// An iterator makes its draws as it's read, so they may come after all the draws so far. `causes`
// decide how much of it is read.
fn Tracer.draw_late(edit self, iterators: Value, causes: Influences) {
  for draw in @put_off_draws(iterators) {
    @graph.link_all(causes, draw.taken)
    @graph.link_all(@state_of(draw.generator), draw.drawn)
  }
}

fn Tracer.put_off_draws(self, iterators: Value) -> Set<Draw> {
  var draws = Set<Draw>()
  for id in iterators.objects() { draws.add_all(@put_off.get(id) else continue) }

  draws
}

// `zip` stops with the shortest of its arguments, and `any`, `next` and the like at some item.
fn Tracer.draw_late_for(edit self, model: Model, call: LibraryCall) {
  if @put_off.is_empty() or @put_off_draws(call.operands()).is_empty() { return }

  listing = @listing(call.site, call.operands())
  stops_at_item = model is :next | :unknown or models.verb_of(call.name) is "any" | "all"
  @draw_late(call.operands(), match model {
    :zip | :map => listing.members
    _ if stops_at_item => listing.pick().influences
    else => Set()
  })
}

// The generators that have been drawn from since there were this many draws.
fn Tracer.generators_since(self, count: Int) -> Set<Int> {
  Set.of(@draws[count..].map(draw => draw.generator))
}

fn Tracer.pace(self, call: LibraryCall, verb: Str) -> Pace {
  if verb is "random" | "uniform" { return :fixed }

  arguments = call.arguments
  if arguments.spread is not none or arguments.spread_keywords is not none { return :uneven }

  var shapes = arguments.keywords.keys().map(name => Shape.text(name))
  for argument in arguments.positional + arguments.keywords.values() {
    [shape] = argument.shapes.keys() else return :uneven
    is_constant = match shape {
      :text(_) | :number(_) => true
      :object(id) => @object(id).is_written_out and not @object(id).slots.has(:members)
      else => false
    }

    if not is_constant { return :uneven }
    shapes.push(shape)
  }

  :alike(verb, shapes)
}

// Applies a call's model, after any draw that the call makes.
fn Tracer.draw_and_apply(edit self, model: Model, call: LibraryCall) -> Value {
  site = call.site
  verb = models.verb_of(call.name)
  if models.makes_generator(verb) { return @make_generator(call) }

  var generators = call.receiver.generators()
  shared = if verb == call.name { none } else { models.shared_generator(call.name) }
  if shared is some(name) { generators.add(@shared_generator(name)) }

  receivers = call.receiver.objects()
  is_known = shared is not none
    or (not receivers.is_empty() and receivers.all(id => @inputs.get(id)?.is_generator == true))

  // A generator that the scripts weren't seen to make may be a shared one.
  if not is_known and models.is_draw(verb) {
    generators.extend(["random", "numpy.random"].map(name => @shared_generator(name)))
  }

  if generators.is_empty() or model is not :unknown | :shuffle { return @apply(model, call) }

  // How much a pick takes depends on how many items there are, and not on what they are.
  picking = models.of_draw(verb, call.arguments.positional.size + call.arguments.keywords.size)
  settings = Arguments { ..call.arguments, positional: call.arguments.after(1) }.any_value()
  first = call.argument(0)
  var amount = if picking is :unknown { @whole(site, first) } else { @members(first) }
  amount.add_all(@whole(site, settings).union(call.receiver.influences))

  drawn = @draw(site, generators, amount, if is_known { @pace(call, verb) } else { :uneven })
  receiver = call.receiver.influenced_by(Set.of([drawn]))
  if not is_known { return @apply(model, LibraryCall { ..call, receiver }) }

  // It changes nothing else, and gives something new.
  for id in @library_result(site).objects() { @note_made(id) }
  arguments = Arguments { ..call.arguments, is_result_unused: false }
  @apply(picking, LibraryCall { ..call, receiver, arguments })
}

// Whatever is given a generator may draw from it.
fn Tracer.may_draw(edit self, site: Site, generators: Set<Int>, causes: Influences) -> Influences {
  if generators.is_empty() { Set() } else { Set.of([@draw(site, generators, causes, :uneven)]) }
}
