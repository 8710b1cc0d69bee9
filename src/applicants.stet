// What a decision's function does to the applicants that it's given, whatever it returns.
//
// It may be given other things too, such as lines for printing. Which are applicants is only known
// from all that the scripts do with them, so its changes are noted as they're met, and sorted out
// at the end.
part of tracer

// Of all the calls of one decision's function.
type Handling {
  given: Set<Int> = Set(),  // its arguments' objects, including `self`
  made: Set<Int> = Set(),
  added_to: Set<Int> = Set(),
  steps: Influences = Set(),  // those that change something
  changes: Map<(Int, Slot, Site), Write> = Map(),
}

// What the function can get at, as seen for one field.
type Reach {
  given: Set<Int>,
  records: Set<Int>,
  in_records: Set<Int>,  // those and their parts, apart from what they only carry
  holders: Set<Int>,     // those, their ids, and all that lead to either
}

// The call began at this time, when there were this many events.
fn Tracer.note_handling(edit self, decision: Int, given: Value, began: Int, event_count: Int) {
  effects = @side_effects(event_count)
  steps = Set.of(effects.map(((step, _)) => step))
  var changes = List<((Int, Slot, Site), Write)>()
  for id in Set.of(effects.map(((_, id)) => id)) {
    for slot, writes in @object(id).writes {
      Effort.note(:scan, writes.size)
      for site, write in writes {
        if write.time <= began { continue }

        // The same line may also be run from outside the call.
        var value = Value { ..write.value, influences: write.value.influences.intersection(steps) }

        // What a sort leaves depends on what it found, and on the order that breaks its ties.
        if value.influences.any(step => @graph.step_at(step)?.action is some(:sorts)) {
          for each in [Slot.other, :members, :order] {
            value.influences.add_all(@load(values.of(:object(id)), each).influences)
          }
        }

        changes.push(((id, slot, site), Write { value, time: write.time }))
      }
    }
  }

  additions = effects.filter(((step, _)) => @graph.step_at(step)?.action is some(:adds_item))
  edit handling = @decided[decision].handling
  handling.added_to.extend(additions.map(((_, id)) => id))
  handling.given.extend(given.objects())
  handling.steps.add_all(steps)
  for event in @events[event_count..] {
    if event is :made(id) { handling.made.add(id) }
  }

  for (key, write) in changes {
    edit known = handling.changes.get_or_insert(key, Write {})
    known.value.absorb(write.value)
    known.time = write.time
  }
}

fn Tracer.link_handling(edit self, edit linking: Linking, handling: Handling) {
  if handling.changes.is_empty() { return }

  reach = @reach(linking, handling)

  // Moving a record doesn't make the function answer for all that's in it.
  for id in reach.records.difference(handling.made) { linking.reached.shapes.add(:object(id)) }

  for (id, slot, site), write in handling.changes {
    if slot is :named(key) | :key(key) | :presence(key) and @is_carried_by(linking, id, key) {
      continue
    }

    if reach.given.has(id) and @changes_applicants(handling, reach, id, slot, write.value) {
      @link_held(edit linking, [(linking.change_at(site, write.time), write.value)])
    }
  }
}

fn Tracer.changes_applicants(
  self,
  handling: Handling,
  reach: Reach,
  id: Int,
  slot: Slot,
  written: Value,
) -> Bool {
  if @object(id).kind is :iterator or @is_output(id) { return false }

  actions = written.influences.filter_map(step => @graph.step_at(step)?.action)
  if slot is :named(name) | :key(name) | :presence(name) {
    // If it's given nothing that looks like a record, then whatever it writes to may be one.
    return reach.in_records.has(id)
      or reach.records.is_empty()
      or @parts_named(id, each => each == name).any(each => reach.holders.has(each))
  }

  if @items_of(id).any(each => reach.holders.has(each)) { return true }

  // A library that's given a field's value, such as a name to show, is unlikely to change that.
  if reach.in_records.has(id) {
    return @inputs.get(id)?.key is none
      or reach.records.has(id)
      or actions.any(action => action is not :may_change(_))
  }

  // Any other list may stand for the applicants, if it's rearranged and nothing is gathered in it.
  is_input = @inputs.has(id) and @is_filled(id)
  is_list = is_input or @object(id).kind is :list
  is_list and not handling.added_to.has(id) and actions.any(action => match action {
    :sorts | :removes => true
    :stores => is_input
    :may_change(name) => models.rearranges(name)
    else => false
  })
}

fn Tracer.reach(self, linking: Linking, handling: Handling) -> Reach {
  given = graph.reachable(handling.given.keys(), id => @leads_to(id) + @handed_back(id))
  records = @records_among(linking, handling, given)
  in_records = graph.reachable(records.keys(), id => {
    @items_of(id) + @parts_named(id, name => not @is_carried(linking, name))
  })

  var held_by = Map<Int, List<Int>>()
  for id in given {
    for each in @leads_to(id) { held_by.get_or_insert(each, []).push(id) }
  }

  ids = given.filter(id => @inputs.get(id)?.key?.equals_no_case_ascii("id") == true)
  holders = graph.reachable(records.union(ids).keys(), id => held_by.get(id) else [])
  Reach { given, records, in_records, holders }
}

// What it holds under a key that isn't known, or at a position.
fn Tracer.items_of(self, id: Int) -> List<Int> {
  var items = List<Int>()
  for slot, held in @object(id).slots {
    if slot is :other | :position(_) { items.append(held.objects()) }
  }

  items + @object(id).inputs.filter_map(input => @inputs[input].item)
}

fn Tracer.parts_named(self, id: Int, is_wanted: fn(Str) -> Bool) -> List<Int> {
  var parts = List<Int>()
  for slot, held in @object(id).slots {
    if slot is :named(name) and is_wanted(name) { parts.append(held.objects()) }
  }

  for input in @object(id).inputs {
    parts.extend(@inputs[input].named_parts.keys()
      .filter(each => { @inputs[each].key is some(name) and is_wanted(name) }))
  }

  parts
}

fn Tracer.leads_to(self, id: Int) -> List<Int> {
  if @object(id).kind is :function | :getter | :partial { return [] }

  @items_of(id) + @parts_named(id, _ => true) + @object(id).classes.keys()
}

// What libraries have made of it that may be its own items, as those of `itertools.chain` are.
fn Tracer.handed_back(self, id: Int) -> List<Int> {
  is_plain = @inputs.get(id) is some(input)
    and input.is_field_value()
    and input.levels.is_empty()
    and not @items_of(id).any(each => @inputs.get(each)?.is_record() != false)
  if is_plain { return [] }

  @object(id).passed_to.keys().flat_map(result => {
    own: List<Int> = if @inputs[result].may_be_argument { [result] } else { [] }
    own + @items_of(result)
  })
}

// Those of these objects that are applicants' records.
fn Tracer.records_among(self, linking: Linking, handling: Handling, given: Set<Int>) -> Set<Int> {
  field = @policy.forbidden[linking.field]
  sure = given.filter(id => @has_name(id, field))
  listed = Set.of(given.keys().flat_map(id => @items_of(id)))
  from_field = graph.reachable(
    [@graph.field_node(linking.field)] + @cells.walks.keys() + @listed.walks.keys(),
    node => @graph.links[node],
  )

  given.filter(id => {
    if sure.has(id) { return true }

    // What holds a list of them, as an admission round does, isn't one itself.
    lists = @parts_named(id, _ => true) + [id]
    if lists.any(list => @items_of(list).any(each => sure.has(each))) { return false }
    if @has_name(id, "id")
        or @object(id).slots.has(:cells)
        or @object(id).inputs.any(each => @is_input_record(each, field)) {
      return true
    }

    // Those that the function makes may be rows for printing.
    if handling.made.has(id) { return false }

    holds_field = @object(id).slots.any((slot, held) => {
      slot is :named(_) | :position(_) | :other
        and held.influences.any(step => from_field.has(step) and not handling.steps.has(step))
    })

    match @object(id).kind {
      :list => {
        is_heading = @object(id).slots.get(:other)?.is_known_text() != false
        listed.has(id) and (holds_field or not (is_heading or handling.added_to.has(id)))
      }
      :tuple => holds_field
      :dict | :instance | :input => holds_field
        or (listed.has(id) and @object(id).slots.any((slot, _) => slot is :named(_)))
        or @parts_named(id, _ => true).any(each => sure.has(each))
      else => false
    }
  })
}

// Whether a script reads or writes it by this name.
fn Tracer.has_name(self, id: Int, name: Str) -> Bool {
  object = @object(id)
  object.kind.is_data()
    and (object.slots.any((slot, _) => slot is :named(each) and each.equals_no_case_ascii(name))
      or object.inputs.any(input => {
        @inputs[input].names_used.any(each => each.equals_no_case_ascii(name))
      }))
}

// The `self` of a method that nothing calls is judged as an instance is.
fn Tracer.is_input_record(self, id: Int, field: Str) -> Bool {
  input = @inputs[id]
  is_row = input.key is none
    and input.depth == 1
    and (input.item is not none or not @object(id).writes.is_empty())
  @is_filled(id)
    and input.name != "self"
    and (@may_have_field(input, field)
      or is_row
      or input.fetched is :row
      or input.views.any(view => view.part is :row | :record)
      or input.levels.any(level => level is not :book))
}
