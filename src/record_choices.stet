// A pick among scored records, by a condition or a lookup.
//
// It counts unless the records are only the applicants' own, since picking one of the applicants
// changes nobody's score. `is_own_record` tells that from where they were found.
part of tracer

// How the records of a choice are found.
type Among =
  | apart         // in no one collection, or made for the present turn of a loop
  | written_out   // side by side in a list that's spelled out
  | gathered      // in some other collection
  | held_by(Int)  // in one slot of this record
  | by_key        // under the keys of a table
  | by_own_field  // the same, if the key is from where the table's own came from

// The scored records that a value may be or hold, if their scores may differ.
fn Tracer.rivals(self, value: Value, name: Str) -> Set<Int> {
  objects = value.objects()
  var scored = objects.filter(id => not @scored_records(id, name).is_empty())
  if scored.is_empty() { return Set() }

  // An applicant may also be left with no score.
  copied = @inputs_in(values.of_objects(scored))
  may_lack = objects.size > scored.size and objects.any(id => {
    (@has_name(id, "id") or copied.has(id)) and @scored_records(id, name).is_empty()
  })

  // A copy of one of the others is no further choice. But a property may go by a deep copy's parts.
  originals = @scores_of(scored.filter(id => not @is_fresh(id)), name)
  is_deep = scored.any(id => @object(id).is_deep_copied and not @has_name(id, name))
  scored.retain(id => is_deep or not (@is_fresh(id) and originals.has_all(@scores_of([id], name))))

  may_differ = may_lack or scored.any(id => {
    @do_scores_differ(name, Set(), scored.first_items(1), [id])
      or (@is_one_of_many(id) and not @score_in(id, name).is_empty())
  })

  if may_differ { Set.of(scored.flat_map(id => @scored_records(id, name))) } else { Set() }
}

// Whether it's one of several that the present turn has made, by a loop over plain values.
fn Tracer.is_option(self, id: Int) -> Bool {
  @is_made_for_each_value(id) and @open_loops.any(order => @turns[order].made.has(id))
}

// The same, if an earlier loop has made this table of one applicant's records.
fn Tracer.is_option_in(self, table: Value, id: Int) -> Bool {
  table.objects().any(each => {
    order = @object(each).made_in else return false
    is_listed =
      @is_made_for_each_value(id) and @object(id).made_in != order and @turns[order].made.has(id)
    is_listed or (@object(each).kind is :tuple and @is_one_of_many(each))
  })
}

fn Tracer.among(self, records: Set<Int>) -> Among {
  if records.any(id => @is_fresh(id) or @is_option(id)) { return :apart }
  if records.size == 1 { return :gathered }

  Effort.note(:scan, @objects.size)
  var found: Among = if @are_gone_through(records) { :gathered } else { :apart }
  for _, object in @objects {
    items = object.slots.get(:other) else continue
    if not records.all(id => items.shapes.has(:object(id))) { continue }

    // Records from other lists are a choice of their own, where they're picked.
    if object.has_options and items.reads.size > 1 { continue }

    if not object.is_assorted {
      found = :gathered
      continue
    }

    is_for_each = @open_loops.any(order => {
      @turns[order].items.any(id => not records.has(id) and @inputs.get(id)?.has_keys == true)
    })

    return if is_for_each { :apart } else { :written_out }
  }

  found
}

// The value that's been read from this slot. If that's an applicant's, so is the score in it.
fn Tracer.as_held(edit self, site: Site, take value: Value, holder: Value, slot: Slot) -> Value {
  if holder.reads.size > 1 and @is_scored(value) {
    value.choices.add_all(@choose_item(site, holder))
  }

  id = holder.objects().first_where(each => @is_one_of_many(each)) else return value
  @held_for(value, id, id, slot)
}

// The same for one that's been looked up, and is put in a table under a key from a record.
fn Tracer.as_filed(edit self, take value: Value, table: Value, key: Value) -> Value {
  (some(owner), some(id)) =
    (@inputs_in(key).keys().first(), table.objects().first()) else return value

  if value.choices.is_empty() { value } else { @held_for(value, owner, id, :other) }
}

fn Tracer.held_for(edit self, take value: Value, owner: Int, id: Int, slot: Slot) -> Value {
  if @is_scored(value) and value.holding is none {
    @picks.holdings.add((owner, id, slot))
    value.holding = @picks.holdings.position((owner, id, slot))
  }

  value
}

fn Tracer.holder_of(self, value: Value) -> Among? {
  Among.held_by(@picks.holdings.key_at(try value.holding).0)
}

// Whether the present step is in a loop over them.
fn Tracer.are_gone_through(self, records: Set<Int>) -> Bool {
  @open_loops.any(order => @turns[order].items.has_all(records))
}

// The choices that decide which score a value is or holds. That includes the one between all that
// it may be, which a condition makes too if it's the item of a loop.
fn Tracer.choices_of(edit self, site: Site, value: Value) -> Set<Int> {
  var choices = value.choices.union(@choose_item(site, value))
  for decision in @decided.keys() {
    records = @rivals(value, @policy.decisions[decision])
    if records.is_empty() { continue }

    conditions = if @are_gone_through(records) { @control() } else { Influences() }
    choices.add(@note_choice(site, :either_record, Choice {
      decision,
      between: :records(@holder_of(value) else @among(records)),
      records,
      causes: copy value.influences,
      conditions,
    }))
  }

  choices
}

// Notes a choice among the records that a value may be. An input's score may only be read later.
fn Tracer.choose_record(
  edit self,
  site: Site,
  occasion: Occasion,
  among: Among,
  value: Value,
  causes: Influences,
) -> Set<Int> {
  var choices = Set<Int>()
  for decision, name in copy @policy.decisions {
    records = Set.of(value.objects().flat_map(id => {
      if @inputs.has(id) { [id] } else { @scored_records(id, name) }
    }))

    if records.is_empty() { continue }
    found = Choice { decision, between: :records(among), records, causes: copy causes }
    choices.add(@note_choice(site, occasion, found))
  }

  choices
}

// Whether all of the inputs that the key is made from are fields of these records.
fn Tracer.is_from(self, key: Value, records: Value) -> Bool {
  owners = @inputs_in(records)
  @inputs_in(key).all(part => {
    Effort.note(:input, owners.size)
    owners.any(id => @inputs[id].named_parts.has(part))
  })
}

// `table[key]`, which has given this value. Going through a table's own keys picks nothing.
fn Tracer.look_up_record(
  edit self,
  site: Site,
  table: Value,
  key: Value,
  found: Value,
) -> Set<Int> {
  records = found.with_shapes(found.shapes.filter(shape => {
    shape is :object(id) and @inputs.get(id)?.depth != 0
  }))

  is_own_key =
    key.item_of is some(order) and @turns[order].members.has_any(@load(table, :members).influences)
  if key.influences.is_empty() or is_own_key or @may_come_from_frame(table) { return Set() }

  among: Among = if records.objects().any(id => @is_option(id) or @is_option_in(table, id)) {
    :apart
  } else if @inputs_in(key).has_any(@inputs_in(@load(table, :keys))) {
    :by_own_field
  } else if @is_from(key, records) and @only(table, kind => kind is :dict).shapes.is_empty() {
    :gathered
  } else {
    :by_key
  }

  @choose_record(site, :lookup, among, records, key.influences)
}

// Whether it has the field or an id, holds what does, or was made in a loop over such records.
fn Tracer.is_applicant(self, id: Int, field: Str) -> Bool {
  related = graph.reachable([id], each => {
    if @inputs.has(each) or not @object(each).kind.is_data() { return [] }

    sources = if @object(each).made_in is some(order) { @turns[order].items.keys() } else { [] }
    sources + @object(each).held_objects()
  })

  Effort.note(:scan, related.size)
  related.any(each => {
    key = @inputs.get(each)?.key else ""
    ["id", field].any(name => @has_column(each, name) or key.equals_no_case_ascii(name))
  })
}

fn Tracer.has_column(self, id: Int, name: Str) -> Bool {
  @has_name(id, name) or @record_views(id).any(view => view.has(name))
}

// Whether the script spells out what it has under this name.
fn Tracer.is_written_with(self, id: Int, name: Str) -> Bool {
  not @inputs.has(id) and @object(id).slots.any((slot, held) => {
    slot is :named(each) and each.equals_no_case_ascii(name) and held.is_literal()
  })
}

// Whether to pick this record is only to pick one of the applicants.
fn Tracer.is_own_record(self, id: Int, among: Among, field: Str) -> Bool {
  match among {
    :apart => false
    :written_out => @is_written_with(id, field)
    :gathered => @is_applicant(id, field)
    :held_by(holder) => @is_applicant(holder, field)
    :by_key => @has_column(id, "id") and not @is_written_with(id, "id")
    :by_own_field => @has_column(id, "id") or @has_column(id, field)
  }
}
