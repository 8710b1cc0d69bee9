// Random draws. Each takes the next number from a generator, so it depends on whatever decided how
// many were taken before it, and on the order of any loop whose turns share that generator.
//
// A generator is an object, whose `other` slot holds the steps that have moved it on.
part of tracer

type Generators {
  draws: List<Draw> = [],                // each time that one has been traced
  put_off: Map<Int, Set<Draw>> = Map(),  // by its id, the draws that an iterator or an import makes
  times_made: Map<Int, Int> = Map(),     // how often the making of each generator has been traced
}

// How far a draw moves its generator. If all of a loop's draws have the same pace, then its order
// decides who gets which number, but not where the generator is left.
type Pace =
  | fixed                     // by the same amount, wherever it starts
  | alike(Text, List<Shape>)  // as far as any other call of this name with these arguments would
  | uneven

type Draw {
  generator: Int,
  taken: Int,       // the step that moves the generator on
  drawn: Int,       // the step that gets its numbers
  is_direct: Bool,  // whether it's sure to use that generator, and not a copy of it
}

// A generator that's sure to have been seeded. `since` is a generator that has had only the draws
// from then on.
type Seeding { generator: Int, since: Int }

fn Tracer.shared_generator(edit self, name: Str) -> Int {
  @objects.position_or_insert(:shared_generator(name), Object { kind: :generator })
}

// Those that it holds, and those of the libraries that it's a part of, as `random.random` is.
fn Tracer.generators_in(edit self, value: Value) -> Set<Int> {
  var generators = value.generators()
  for id in value.objects() {
    name = models.shared_generator(@library_name(id) else continue) else continue
    generators.add(@shared_generator(name))
  }

  generators
}

fn Tracer.make_generator(edit self, call: LibraryCall) -> Value {
  site = call.site
  var made = @library_result(site)
  for id in made.objects() { @inputs[id].is_generator = true }

  // One that's made from another may share its state.
  var generators = call.operands().generators()

  // A function whose result is cached may give each of its callers the same one.
  if @scopes.get(@frame.scope)?.function?.function.is_cached() == true {
    generators.add(@shared_generator("{site}"))
  } else if call.operands().shapes.is_empty() {
    // With no seed it draws from the system, as do the others that are made here.
    generators.add(@shared_generator("{site} in {@frame.scope}"))
  } else {
    generators.extend(@make(site, :generator).objects())
  }

  for id in generators { @generators.times_made.increment(id) }
  made.shapes.extend(generators.map(id => Shape.generator(id)))
  made.after(@step(site, :calls(call.name), @whole(site, call.operands())))
}

fn Tracer.move_on(edit self, draw: Draw, pace: Pace) {
  for id in @states(draw.generator) {
    state = values.of(:object(id))
    var causes = Set.of([draw.taken])
    for order in @orders_written(state) {
      first = @turns[order].paces.get_or_insert(id, pace)
      if pace is :uneven or pace != first { causes.add(order) }
    }

    @mark(state, :other, causes)
  }
}

// Returns the step that gets the numbers. `amount` is what decides how many it takes. `pace` is
// none if the call isn't known to be one of the generator's own.
fn Tracer.draw(
  edit self,
  site: Site,
  generators: Set<Int>,
  amount: Influences,
  pace: Pace?,
) -> Int {
  taken = @effect(site, :moves_generator, amount)
  drawn = @step(site, :draws, Set())
  for generator in generators {
    @run_draw(Draw { generator, taken, drawn, is_direct: pace is not none }, pace else :uneven)
  }

  drawn
}

fn Tracer.run_draw(edit self, draw: Draw, pace: Pace) {
  @generators.draws.push(draw)
  @move_on(draw, pace)
  @graph.link_all(@state_of(draw), draw.drawn)
}

// The generator, and then what it's been since each seeding that leads to the present step.
fn Tracer.states(self, generator: Int) -> List<Int> {
  seedings = @callers.flat_map(frame => frame.seedings) + @frame.seedings
  [generator] + seedings.filter(each => each.generator == generator).map(each => each.since)
}

// A seed undoes the earlier draws for the rest of its block. That isn't sure if the generator
// stands for several, or if a `yield` may let other code draw meanwhile.
fn Tracer.seed(edit self, site: Site, generator: Int, causes: Influences) {
  may_yield = @scopes.get(@frame.scope)?.function?.function.is_generator == true
  if may_yield or (@generators.times_made.get(generator) else 0) > 1 { return }

  seeded = @make(site, :generator)
  @mark(seeded, :other, Set.of([@effect(site, :moves_generator, causes)]))
  for since in seeded.objects() { @frame.seedings.push(Seeding { generator, since }) }
}

// Each script is a run of its own, which starts its generators afresh.
fn Tracer.forget_draws(edit self) {
  for id in @generators_since(0) { @object(id).slots.clear() }
}

fn Tracer.state_of(self, draw: Draw) -> Influences {
  states = @states(draw.generator)
  state = if draw.is_direct { states[states.size - 1] } else { draw.generator }
  @load(values.of(:object(state)), :other).influences
}

// An iterator makes its draws as it's read, so they may come after all the draws so far. `causes`
// decide how much of it is read.
fn Tracer.draw_late(edit self, iterators: Value, causes: Influences) {
  for draw in @put_off_draws(iterators) {
    @graph.link_all(causes, draw.taken)
    @graph.link_all(@state_of(draw), draw.drawn)
  }
}

fn Tracer.put_off_draws(self, iterators: Value) -> Set<Draw> {
  var draws = Set<Draw>()
  for id in iterators.objects() { draws.add_all(@generators.put_off.get(id) else continue) }

  draws
}

// The generators that have been drawn from since there were this many draws.
fn Tracer.generators_since(self, count: Int) -> Set<Int> {
  Set.of(@generators.draws[count..].map(draw => draw.generator))
}

fn Tracer.pace(self, call: LibraryCall, verb: Str) -> Pace {
  if verb is "random" | "uniform" { return :fixed }

  arguments = call.arguments
  if arguments.spread is not none or arguments.spread_keywords is not none { return :uneven }

  var shapes = arguments.keywords.keys().map(name => Shape.text(name))
  for argument in arguments.positional + arguments.keywords.values() {
    [shape] = argument.shapes.keys() else return :uneven
    is_constant = match shape {
      :text(_) | :number(_) => true
      :object(id) => @object(id).is_written_out and not @object(id).slots.has(:members)
      else => false
    }

    if not is_constant { return :uneven }
    shapes.push(shape)
  }

  :alike(verb, shapes)
}

// Applies a call's model, after any draw that the call makes.
fn Tracer.draw_and_apply(edit self, model: Model, call: LibraryCall) -> Value {
  site = call.site
  verb = call.verb()
  if models.makes_generator(verb) { return @make_generator(call) }

  var generators = call.receiver.generators()
  shared = if verb == call.name { none } else { models.shared_generator(call.name) }
  if shared is some(name) { generators.add(@shared_generator(name)) }

  receivers = call.receiver.objects()
  is_known = shared is not none
    or (not receivers.is_empty() and receivers.all(id => @inputs.get(id)?.is_generator == true))

  // A generator that the scripts weren't seen to make may be a shared one.
  if not is_known and models.is_draw(verb) {
    generators.extend(["random", "numpy.random"].map(name => @shared_generator(name)))
  }

  if generators.is_empty() or model is not :unknown | :shuffle { return @apply(model, call) }

  // How much a pick takes depends on how many items there are, and not on what they are.
  picking = models.of_draw(verb, call.arguments.positional.size + call.arguments.keywords.size)
  settings = Arguments { ..call.arguments, positional: call.arguments.after(1) }.any_value()
  first = call.argument(0)
  var amount = if picking is :unknown { @whole(site, first) } else { @members(first) }
  amount.add_all(@whole(site, settings).union(call.receiver.influences))

  drawn = @draw(site, generators, amount, if is_known { @pace(call, verb) } else { none })
  receiver = call.receiver.influenced_by(Set.of([drawn]))
  if not is_known { return @apply(model, LibraryCall { ..call, receiver }) }

  if models.is_seed(verb) and call.arguments.has_one_callee and generators.keys() is [generator] {
    @seed(site, generator, amount)
  }

  // It changes nothing else, and gives something new.
  for id in @library_result(site).objects() { @note_made(id) }
  arguments = Arguments { ..call.arguments, is_result_unused: false }
  @apply(picking, LibraryCall { ..call, receiver, arguments })
}

// Whatever is given a generator may draw from it.
fn Tracer.may_draw(edit self, site: Site, generators: Set<Int>, causes: Influences) -> Influences {
  if generators.is_empty() { Set() } else { Set.of([@draw(site, generators, causes, none)]) }
}
