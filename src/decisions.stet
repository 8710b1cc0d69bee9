// What the decisions hold, and the line at which each chain ends.
//
// A decision may be set, or what it holds may be changed in place. An influence becomes part of it
// at whichever of those is traced last, on the way from the decision to where the influence is
// held.
part of tracer

// A value that's put somewhere. `time` is when that was last traced, inside these loops.
type Write { value: Value = Value {}, time: Int = 0, loops: List<Int> = [] }

type Decided {
  site: Site,                                     // where it's first named
  value: Value = Value {},                        // all that it's been seen to hold
  settings: Map<(Int, Site), Write> = Map(),      // by scope and site
  work: Set<(Int, Slot, Site)> = Set(),           // the writes that its function makes to objects
  holders: Set<Int> = Set(),                      // the objects that it's been read from
  cached_reads: Map<(Int, Site), Write> = Map(),  // of its property, with their holders
  handling: Handling = Handling {},
}

// Where it's first set, or else first named.
fn Decided.first_site(self) -> Site { @settings.keys().first()?.1 else @site }

// The last step of a chain, unless what it leads to is changed after this time.
type Ending { step: Step, time: Int }

// The linking of one decision, for one field. `reached` is all that has an ending already.
type Linking {
  field: Int,
  decision: Int,
  name: Text,
  // of its endings. If fields shared one, a chain could leave by another field's ending
  scope: Int,
  own_inputs: Set<Int> = Set(),  // the inputs that the decision itself is, and their parts
  reached: Value = Value {},
}

fn Linking.setting_at(self, site: Site, time: Int) -> Ending {
  Ending { step: Step { site, action: :decides(@name) }, time }
}

fn Linking.change_at(self, site: Site, time: Int) -> Ending {
  Ending { step: Step { site, action: :changes_decision(@name) }, time }
}

fn Tracer.decision_named(self, name: Str) -> Int? {
  @policy.decisions.find_where(decision => decision == name)
}

// Records that something with this name holds this value, in case it's a decision.
fn Tracer.observe(edit self, site: Site, name: Str, value: Value, holder: Value = Value {}) {
  edit decided = @decided.get_or_insert(@decision_named(name) else return, Decided { site })
  decided.value.absorb(value)
  decided.holders.extend(holder.objects())
}

// The same, where it's being set. A call gives the time that it began.
fn Tracer.decide(edit self, site: Site, name: Str, value: Value, time: Int? = none) {
  decision = @decision_named(name) else return
  @observe(site, name, value)
  edit setting = @decided[decision].settings.get_or_insert((@frame.scope, site), Write {})
  setting.value.absorb(value)
  (setting.time, setting.loops) = (time else @time, @open_loops)
}

// A decision's function that returns nothing does its work by changing things. The call began at
// this time, when there were this many events.
fn Tracer.note_work(edit self, decision: Int, began: Int, event_count: Int) {
  // A library that's given a field's value, such as a name to show, is unlikely to change that.
  effects = @side_effects(event_count).filter(((step, id)) => {
    @inputs.get(id)?.key is none or @graph.step_at(step)?.action is not some(:may_change(_))
  })

  for id in Set.of(effects.map(((_, id)) => id)) {
    is_own = @inputs.get(id) is some(input) and @inputs[input.root].returned_at >= event_count
    if is_own or @is_output(id) or @object(id).kind is :iterator { continue }
    for slot, writes in @object(id).writes {
      for site, write in writes {
        if write.time > began { @decided[decision].work.add((id, slot, site)) }
      }
    }
  }
}

// Whether a change to it may be merely printing, as for a file, the console or a library's module.
fn Tracer.is_output(self, id: Int) -> Bool {
  @objects.key_at(id) is :file_contents(_, _) or @library_name(id) is not none
}

// Stores a value in objects that already exist, and so may be part of a decision.
fn Tracer.alter(edit self, site: Site, holder: Value, slot: Slot, value: Value) {
  @store(holder, slot, value)
  @note_cells_written(holder, slot, value.influences)
  @time += 1
  for id in holder.objects() {
    for step in value.influences { @events.push(:altered(id, step)) }
    edit write = @object(id).writes.get_or_insert(slot, Map()).get_or_insert(site, Write {})
    write.value.absorb(value)
    write.time = @time
  }
}

// This comes last, so that it covers each change that was made to a decision in place. Returns
// whether the scripts make the decision.
fn Tracer.link_decision(edit self, decision: Int) -> Bool {
  var is_made = false
  for field in 0..@policy.forbidden.size {
    if @link_pair(field, decision) { is_made = true }
  }

  is_made
}

// An influence gets the ending of whichever stage reaches it first. So the lines that set the
// decision come first, and those that only may change it come later.
fn Tracer.link_pair(edit self, field: Int, decision: Int) -> Bool {
  decided = copy @decided[decision]
  name = copy @policy.decisions[decision]
  var linking = Linking { field, decision, name, scope: @new_scope() }
  linking.own_inputs = @own_inputs_of(linking)

  @link_settings(edit linking, decided)
  @link_work(edit linking, decided)
  @link_unknown_keys(edit linking, decided)
  @link_last_turns(edit linking, decided)
  @link_unset(edit linking, decided)
  @link_choices(edit linking)
  @link_handovers(edit linking)
  @link_cached_reads(edit linking, decided)
  @link_merges(edit linking, decided)
  @link_handling(edit linking, decided.handling)
  not (decided.settings.is_empty() and linking.reached.influences.is_empty())
}

fn Tracer.link_settings(edit self, edit linking: Linking, decided: Decided) {
  for (_, site), setting in decided.settings {
    @link_held(edit linking, [(linking.setting_at(site, setting.time), setting.value)])
  }
}

// The changes that the decision's function makes, if it returns nothing.
fn Tracer.link_work(edit self, edit linking: Linking, decided: Decided) {
  for (id, slot, site) in decided.work {
    if slot is :named(key) | :key(key) | :presence(key) and @is_carried_by(linking, id, key) {
      continue
    }

    write = copy @object(id).writes[slot][site]
    @link_held(edit linking, [(linking.change_at(site, write.time), write.value)])
  }
}

// A write under a key that isn't known may be to this decision.
fn Tracer.link_unknown_keys(edit self, edit linking: Linking, decided: Decided) {
  first_site = decided.first_site()
  Effort.note(:scan, @objects.size)
  for id in 0..@objects.size {
    var held = copy (@object(id).slots.get(:other) else continue)
    if not @exposes(id, linking.name) {
      if not decided.holders.has(id) { continue }
      held.influences.retain_all(decided.value.influences)
      held.shapes.retain_all(decided.value.shapes)
    }

    site = @object(id).writes.get(:named(linking.name))?.key_at(0) else first_site
    @link_held(edit linking, @endings(linking, linking.change_at(site, 0), id, :other, held))
  }
}

// A loop's order decides which turn's value is left in a variable.
fn Tracer.link_last_turns(edit self, edit linking: Linking, decided: Decided) {
  for (_, site), setting in decided.settings {
    orders = Value { influences: Set.of(setting.loops).intersection(decided.value.influences) }
    @link_held(edit linking, [(linking.setting_at(site, setting.time), orders)])
  }
}

// What the decision holds that the scripts never set, such as a list in the input.
fn Tracer.link_unset(edit self, edit linking: Linking, decided: Decided) {
  site = decided.first_site()
  @link_held(edit linking, [(linking.change_at(site, 0), decided.value)])
  parts = values.of_objects(linking.own_inputs.keys())
  @link_held(edit linking, [(linking.change_at(site, 0), parts)])
}

// Splits what a slot holds by the ending that each part gets.
fn Tracer.endings(
  self,
  linking: Linking,
  ending: Ending,
  id: Int,
  slot: Slot,
  take held: Value,
) -> List<(Ending, Value)> {
  var parts = List<(Ending, Value)>()
  if @object(id).writes.get(slot) is some(writes) {
    Effort.note(:scan, writes.size)
    for site, write in writes {
      if write.time > ending.time {
        parts.push((linking.change_at(site, write.time), held.take_shared(write.value)))
      }
    }
  }

  parts.push((ending, held))
  parts
}

// A record may carry the field itself, and the other decisions are checked separately.
fn Tracer.is_carried(self, linking: Linking, name: Str) -> Bool {
  @policy.forbidden[linking.field].equals_no_case_ascii(name) or @decision_named(name) is not none
}

// The same, for this record, which may have its own name for a listed column.
fn Tracer.is_carried_by(self, linking: Linking, id: Int, name: Str) -> Bool {
  @is_carried(linking, name) or @stands_for(id, name, @policy.forbidden[linking.field])
}

// Whether an input is the decision itself or a named part of that, and not a record in a list.
fn Tracer.is_own_input(self, linking: Linking, id: Int) -> Bool {
  @inputs.get(id)?.depth == 0 and linking.own_inputs.has(id)
}

// The inputs that a decision is, and their parts, short of what's inside the items of a list.
fn Tracer.own_inputs_of(self, linking: Linking) -> Set<Int> {
  own = @only(@decided[linking.decision].value, kind => kind is :input).objects()
  graph.reachable(own, id => {
    input = @inputs[id]
    if input.depth > 0 { return [] }

    input.parts().filter(each => {
      not (@inputs[each].depth == 0
        and @inputs[each].key is some(key)
        and @is_carried(linking, key))
    })
  })
}

// Whether a slot is no part of a decision that holds its object. For a name that's only carried,
// that goes both for what the record holds there and for whether it has it.
fn Tracer.is_left_out(self, linking: Linking, id: Int, slot: Slot) -> Bool {
  match slot {
    :named(name) => @is_carried_by(linking, id, name)
      or (@object(id).kind is :input and not @is_own_input(linking, id))
    // A dict that the script builds as the decision isn't an applicant, so the field isn't its own.
    :key(name)
      if @object(id).inputs.is_empty()
        and @decided[linking.decision].value.shapes.has(:object(id)) =>
          @decision_named(name) is not none
    :key(name) => @is_carried_by(linking, id, name)
    :presence(_) | :hashes => true
    :position(at) => @is_field_cell(id, at, @policy.forbidden[linking.field])
    :cells => not @decided[linking.decision].value.shapes.has(:object(id))
    :whole_row => {
      decided = @decided[linking.decision]
      not decided.value.shapes.has(:object(id)) or decided.handling.given.has(id)
    }
    else => false
  }
}

// Links all that these values hold, but for what their records only carry.
fn Tracer.link_held(edit self, edit linking: Linking, take parts: List<(Ending, Value)>) {
  while not parts.is_empty() {
    for (ending, value) in replace(edit parts, []) {
      Effort.note(:link, value.influences.size)
      @check_effort(ending.step.site)
      for cause in value.influences {
        if linking.reached.influences.add(cause) { @end_chain(linking, cause, ending.step) }
      }

      for id in value.objects() {
        if not linking.reached.shapes.add(:object(id)) { continue }
        for slot, held in @object(id).slots {
          if @is_left_out(linking, id, slot) { continue }
          parts.append(@endings(linking, ending, id, slot, copy held))
        }
      }
    }
  }
}

// Only a step that names a decision is ever linked to it.
fn Tracer.end_chain(edit self, linking: Linking, cause: Int, ending: Step) {
  var last = cause
  if not (@graph.step_at(cause)?.action is some(:assigns(name) | :receives(name))
      and name == linking.name) {
    last = @graph.step_node(linking.scope, ending)
    @graph.link(cause, last)
  }

  @graph.link(last, @graph.decision_node(linking.field, linking.decision))
}
