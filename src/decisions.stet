// What the decisions hold, and the line at which each chain ends.
//
// A decision may be set, or what it holds may be changed in place. An influence becomes part of it
// at whichever of those is traced last, on the way from the decision to where the influence is
// held.
part of tracer

// A value that's put somewhere. `time` is when that was last traced, inside these loops.
type Write { value: Value = Value {}, time: Int = 0, loops: List<Int> = [] }

type Decided {
  site: Site,                                 // where it's first named
  value: Value = Value {},                    // all that it's been seen to hold
  settings: Map<(Int, Site), Write> = Map(),  // by scope and site
  holders: Set<Int> = Set(),                  // the objects that it's been read from
}

// The last step of a chain, unless what it leads to is changed after this time.
type Ending { step: Step, time: Int }

// The linking of one decision, for one field. `reached` is all that has an ending already.
type Linking { field: Int, decision: Int, name: Text, reached: Value = Value {} }

fn Linking.change_at(self, site: Site, time: Int) -> Ending {
  Ending { step: Step { site, action: :changes_decision(@name) }, time }
}

fn Tracer.decision_named(self, name: Str) -> Int? {
  @policy.decisions.find_where(decision => decision == name)
}

// Records that something with this name holds this value, in case it's a decision.
fn Tracer.observe(edit self, site: Site, name: Str, value: Value, holder: Value = Value {}) {
  edit decided = @decided.get_or_insert(@decision_named(name) else return, Decided { site })
  decided.value.absorb(value)
  decided.holders.extend(holder.objects())
}

// The same, where it's being set. A call gives the time that it began.
fn Tracer.decide(edit self, site: Site, name: Str, value: Value, time: Int? = none) {
  decision = @decision_named(name) else return
  @observe(site, name, value)
  edit setting = @decided[decision].settings.get_or_insert((@frame.scope, site), Write {})
  setting.value.absorb(value)
  (setting.time, setting.loops) = (time else @time, @open_loops)
}

// Stores a value in objects that already exist, and so may be part of a decision.
fn Tracer.alter(edit self, site: Site, holder: Value, slot: Slot, value: Value) {
  @store(holder, slot, value)
  @time += 1
  for id in holder.objects() {
    for step in value.influences { @events.push(:altered(id, step)) }
    edit write = @object(id).writes.get_or_insert(slot, Map()).get_or_insert(site, Write {})
    write.value.absorb(value)
    write.time = @time
  }
}

// This comes last, so that it covers each change that was made to a decision in place. Returns
// whether the scripts make the decision.
fn Tracer.link_decision(edit self, decision: Int) -> Bool {
  var is_made = false
  for field in 0..@policy.forbidden.size {
    if @link_pair(field, decision) { is_made = true }
  }

  is_made
}

fn Tracer.link_pair(edit self, field: Int, decision: Int) -> Bool {
  decided = copy @decided[decision]
  name = copy @policy.decisions[decision]
  var linking = Linking { field, decision, name }
  for (_, site), setting in decided.settings {
    ending = Ending { step: Step { site, action: :decides(name) }, time: setting.time }
    @link_held(edit linking, [(ending, setting.value)])
  }

  // A write under a key that isn't known may be to this decision.
  first_site = decided.settings.keys().first()?.1 else decided.site
  for id in 0..@objects.size {
    var held = copy (@object(id).slots.get(:other) else continue)
    if not @object(id).slots.has(:named(name)) {
      if not decided.holders.has(id) { continue }
      held.influences.retain_all(decided.value.influences)
      held.shapes.retain_all(decided.value.shapes)
    }

    site = @object(id).writes.get(:named(name))?.key_at(0) else first_site
    @link_held(edit linking, @endings(linking, linking.change_at(site, 0), id, :other, held))
  }

  // A loop's order decides which turn's value is left in a variable.
  for (_, site), setting in decided.settings {
    orders = Set.of(setting.loops).intersection(decided.value.influences)
    ending = Ending { step: Step { site, action: :decides(name) }, time: setting.time }
    @link_held(edit linking, [(ending, Value { influences: orders })])
  }

  // What's left was never set by the scripts, such as a list in the input.
  @link_held(edit linking, [(linking.change_at(first_site, 0), decided.value)])
  not (decided.settings.is_empty() and linking.reached.influences.is_empty())
}

// Splits what a slot holds by the ending that each part gets.
fn Tracer.endings(
  self,
  linking: Linking,
  ending: Ending,
  id: Int,
  slot: Slot,
  take held: Value,
) -> List<(Ending, Value)> {
  var parts = List<(Ending, Value)>()
  if @object(id).writes.get(slot) is some(writes) {
    for site, write in writes {
      if write.time > ending.time {
        parts.push((linking.change_at(site, write.time), held.take_shared(write.value)))
      }
    }
  }

  parts.push((ending, held))
  parts
}

// A record may carry the field itself, and the other decisions are checked separately.
fn Tracer.is_carried(self, linking: Linking, name: Str) -> Bool {
  @policy.forbidden[linking.field].equals_no_case_ascii(name) or @decision_named(name) is not none
}

// Whether a slot is no part of a decision that holds its object. For a name that's only carried,
// that goes both for what the record holds there and for whether it has it.
fn Tracer.is_left_out(self, linking: Linking, id: Int, slot: Slot) -> Bool {
  match slot {
    :named(name) => @object(id).kind is :input or @is_carried(linking, name)
    // A dict that the script builds as the decision isn't an applicant, so the field isn't its own.
    :key(name)
      if @object(id).inputs.is_empty()
        and @decided[linking.decision].value.shapes.has(:object(id)) =>
          @decision_named(name) is not none
    :key(name) => @is_carried(linking, name)
    :presence(_) | :hashes => true
    else => false
  }
}

// Links all that these values hold, but for what their records only carry.
fn Tracer.link_held(edit self, edit linking: Linking, take parts: List<(Ending, Value)>) {
  while not parts.is_empty() {
    for (ending, value) in replace(edit parts, []) {
      for cause in value.influences {
        if linking.reached.influences.add(cause) { @end_chain(linking, cause, ending.step) }
      }

      for id in value.objects() {
        if not linking.reached.shapes.add(:object(id)) { continue }
        for slot, held in @object(id).slots {
          if @is_left_out(linking, id, slot) { continue }
          parts.append(@endings(linking, ending, id, slot, copy held))
        }
      }
    }
  }
}

// Only a step that names a decision is ever linked to it.
fn Tracer.end_chain(edit self, linking: Linking, cause: Int, ending: Step) {
  var last = cause
  if not (@graph.step_at(cause)?.action is some(:assigns(name) | :receives(name))
      and name == linking.name) {
    // Each field's endings have a scope of their own, or its chains could leave by another's.
    last = @graph.step_node(outside - linking.field, ending)
    @graph.link(cause, last)
  }

  @graph.link(last, @graph.decision_node(linking.field, linking.decision))
}
