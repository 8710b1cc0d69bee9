// A score that's read from a record which a field may have picked, by key or as an attribute.
//
// Reading it decides nothing, so the pick only counts for what's then done with it.
part of tracer

// A score that's put in an applicant's record, or with an id. `owner` is what picks that applicant.
type Handover { choices: Set<Int> = Set(), owner: Influences = Set(), control: Influences = Set() }

// The choices that have picked the score that's read from this holder. One band is a choice too,
// since there may be none. So is an object that the scripts haven't scored, such as a library's.
fn Tracer.choose_score(
  edit self,
  site: Site,
  holder: Value,
  decision: Int,
  is_attribute: Bool,
) -> Set<Int> {
  var choices =
    @choices_of(site, holder).filter(id => @picks.choices.value_at(id).decision == decision)
  name = copy @policy.decisions[decision]
  var records = Set.of(holder.objects().filter(id => not @score_in(id, name).is_empty()))
  if records.is_empty() and is_attribute { records = Set.of(holder.objects()) }
  if not records.is_empty() and @rivals(holder, name).is_empty() {
    among = @holder_of(holder) else Among.gathered
    found = Choice { decision, between: :records(among), records, causes: holder.influences }
    choices.add(@note_choice(site, :score_read, found))
  }

  choices
}

// The value is given to the applicant whose record or id is `owner`. A record that's a copy, or is
// from one of two lists, may be that applicant's own whichever is picked.
fn Tracer.hand_over(edit self, site: Site, owner: Value, value: Value) {
  if @printing.directly or value.reads.size > 1 or value.objects().any(id => @is_fresh(id)) {
    return
  }

  // If it's one of the scored records itself, then this only sets another of its fields.
  owners = owner.objects()
  choices = @choices_of(site, value).filter(id => {
    not owners.any(each => @picks.choices.value_at(id).records.has(each))
  })

  if choices.is_empty() { return }

  control = @control()
  edit handover = @picks.handovers.get_or_insert((@frame.scope, site), Handover {})
  handover.choices.add_all(choices)
  handover.owner.add_all(owner.influences)
  handover.control.add_all(control)
}

// The same, for what's beside an id in a row that's just been made.
fn Tracer.hand_over_row(edit self, site: Site, row: Value) {
  for id in row.objects() {
    if not @is_fresh(id) { continue }

    owner = @ids_in_row(id)
    if owner.shapes.is_empty() { continue }

    object = @object(id)
    cells = if object.items.is_empty() { object.slots.values() } else { copy object.items }
    for cell in cells { @hand_over(site, owner, cell) }
  }
}

// Most rows have no id, so this looks through the cells without copying them.
fn Tracer.ids_in_row(self, row: Int) -> Value {
  object = @object(row)
  if not object.items.is_empty() {
    return values.any_of(object.items.filter(cell => @is_id(cell)))
  }

  var ids = Value {}
  for _, cell in object.slots {
    if @is_id(cell) { ids.absorb(cell) }
  }

  ids
}

// The steps that the field leads to, without going through any of these.
fn Tracer.reached_from(self, field: Int, avoided: Influences = Set()) -> Influences {
  Effort.note(:scan, @graph.size())
  graph.reachable([@graph.field_node(field)], node => {
    @graph.links[node].filter(next => not avoided.has(next))
  })
}

// If the field picks a score, and not who it's for, then that may be someone else's. Deciding
// whether the line is run isn't such a pick.
fn Tracer.link_handovers(edit self, edit linking: Linking) {
  if @picks.handovers.is_empty() { return }

  reached = @reached_from(linking.field)
  for (_, site), handover in copy @picks.handovers {
    @check_effort(site)
    Effort.note(:scan, handover.choices.size)
    var causes = Influences()
    for id in handover.choices {
      choice = @picks.choices.value_at(id)
      if choice.decision == linking.decision
          and choice.causes.has_any(reached)
          and choice.records.any(each => @has_score(linking, each)) {
        causes.add_all(choice.causes)
      }
    }

    if handover.owner.has_all(causes) { continue }

    picked = @reached_from(linking.field, handover.control)
    if not handover.owner.has_any(picked) {
      picks = Value { influences: causes.intersection(picked) }
      @link_held(edit linking, [(linking.change_at(site, 0), picks)])
    }
  }
}

// A decision that's a property is read as if it were stored, so neither what picks the holder nor
// what leads to the read is part of it. That's unless reading it changes something.
fn Tracer.read_score_property(
  edit self,
  site: Site,
  decision: Int,
  getter: Value,
  holder: Value,
) -> Value {
  (control, event_count) = (@control(), @events.size)
  before = (@generators.draws.size, @files.write_count)
  outer = (replace(edit @frame.conditions, Set()), replace(edit @frame.exits, Map()))
  var value = @call(site, getter.without_influences(), Arguments.of([holder.without_influences()]))
  errors = replace(edit @frame.exits, outer.1)
  @frame.conditions = outer.0

  has_effects = (@generators.draws.size, @files.write_count) != before
    or @side_effects(event_count).any(((_, id)) => not @is_output(id))
  if has_effects { return @call(site, getter, Arguments.of([copy holder])) }

  for kind, error in errors {
    guard = @step(site, :may_fail, error.guards.union(control).union(holder.influences))
    @frame.exits.get_or_insert(kind, Exit {})
      .absorb(Exit { guards: Set.of([guard]), value: copy error.value })
  }

  if getter.objects().any(id => @closures[id].definition.function.is_cached()) {
    edit read = @decided
      .get_or_insert(decision, Decided { site }).cached_reads
      .get_or_insert((@frame.scope, site), Write {})
    read.value.absorb(holder.influenced_by(control))
    read.time = @time
  }

  value.influenced_by(holder.influences)
}

// A cached score is fixed when it's first read, which matters if its holder is changed afterwards.
fn Tracer.link_cached_reads(edit self, edit linking: Linking, decided: Decided) {
  for (_, site), read in decided.cached_reads {
    parts = graph.reachable(read.value.objects(), id => @object(id).held_objects())
    Effort.note(:scan, parts.size)
    is_changed = parts.any(id => @object(id).writes.any((slot, writes) => {
      is_new = slot is :key(_) | :presence(_) or (slot is :named(_) and writes.size == 1)
      not is_new and writes.any((_, write) => write.time > read.time)
    }))

    if is_changed {
      @link_held(edit linking, [(linking.change_at(site, 0), read.value.without_shapes())])
    }
  }
}
