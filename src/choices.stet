// A score that's picked along with the record that holds it.
//
// Picking one of the applicants changes nobody's score, but picking among the scores that one of
// them could have does. Which it is can only be told from all that the scripts do with the records,
// so choices are noted as they're met, and sorted out at the end. One only counts if what it picks
// is kept, since it may just be printed.
part of tracer

type Picks {
  choices: Map<(Int, Site, Way, Int), Choice> = Map(),  // by scope and site, way and decision
  list_reads: Map<(Int, Site, Lists), ListRead> = Map(),  // by scope and site
  handovers: Map<(Int, Site), Handover> = Map(),  // the same
  placed: Map<Place, Placing> = Map(),  // the latest in each
  holdings: Set<(Int, Int, Slot)> = Set(),  // whose a scored part is, and its object and slot
}

// How the records of a choice are found.
type Among =
  | apart         // in no one collection, or made for the present turn of a loop
  | written_out   // side by side in a list that's spelled out
  | gathered      // in some other collection
  | held_by(Int)  // in one slot of this record
  | by_key        // under the keys of a table
  | by_own_field  // the same, if the key is from where the table's own came from
  | lists         // in the lists that the choice's reads are of
  | joined        // the same, if those may hold different applicants

type Way = between | lookup | gift | item | list | line | join | read

type Choice {
  decision: Int,
  among: Among,
  records: Set<Int> = Set(),
  reads: Set<Int> = Set(),
  causes: Influences = Set(),
  conditions: Influences = Set(),  // on a loop's item, which pick it as well
  kept_at: Site? = none,
}

// Where writes may stand in for one another: an object's slot, in the turns of one loop. It has no
// decision if they're items of lists, which may be scored later.
type Place { decision: Int?, id: Int, slot: Slot, order: Int? }

// The scored records that a line puts in a place, with what decides whether it's run.
type Placing { scope: Int, site: Site, value: Value }

// Returns the choice's id, which is its position in the map.
fn Tracer.note_choice(edit self, site: Site, way: Way, found: Choice) -> Int {
  id = @picks.choices.position_or_insert((@frame.scope, site, way, found.decision), found)
  edit choice = @picks.choices.value_at(id)
  if found.among is :apart or choice.among is :held_by(_) { choice.among = found.among }
  choice.records.add_all(found.records)
  choice.reads.add_all(found.reads)
  choice.causes.add_all(found.causes)
  choice.conditions.add_all(found.conditions)
  id
}

// The steps that have set this decision in the object, or in its class. A property may go by any of
// their attributes.
fn Tracer.score_in(self, id: Int, name: Str) -> Influences {
  if @object(id).slots.get(:named(name)) is some(score) { return score.influences }
  if @object(id).kind is not :instance | :class { return Set() }

  member = @class_member(@classes_of(id), name)
  var steps = copy member.influences
  if member.shapes.any(shape => @role_of(shape) is :property) {
    for each in [id] + @lineage(@classes_of(id), _ => false) {
      Effort.note(:scan, @object(each).slots.size)
      for slot, held in @object(each).slots {
        if slot is :named(_) { steps.add_all(held.influences) }
      }
    }
  }

  steps
}

// The object if it has this decision, or else those that it holds which do.
fn Tracer.scored_records(self, id: Int, name: Str) -> List<Int> {
  if not @score_in(id, name).is_empty() { return [id] }
  if @object(id).kind is not :list | :tuple | :dict | :instance { return [] }

  held = @object(id).held_objects()
  Effort.note(:scan, @object(id).slots.size + held.size)
  held.filter(each => not @score_in(each, name).is_empty())
}

// Whether it's been made for the present turn of a loop.
fn Tracer.is_fresh(self, id: Int) -> Bool {
  @object(id).made_in is some(order) and @open_loops.has(order)
}

// Whether it stands for the items of an input, or for all that a finished loop has made.
fn Tracer.is_one_of_many(self, id: Int) -> Bool {
  if @inputs.get(id) is some(input) { return input.depth > 0 }

  @object(id).made_in is not none and not @is_fresh(id)
}

// The steps that have set the decision in any of these objects, or in what they hold.
fn Tracer.scores_of(self, ids: [Int], name: Str) -> Influences {
  var steps = Influences()
  for id in ids {
    for record in @scored_records(id, name) { steps.add_all(@score_in(record, name)) }
  }

  steps
}

// The scored records that a value may be or hold, if their scores may differ.
fn Tracer.rivals(self, value: Value, name: Str) -> Set<Int> {
  objects = value.objects()
  var scored = objects.filter(id => not @scored_records(id, name).is_empty())
  if scored.is_empty() { return Set() }

  // An applicant may also be left with no score.
  copied = @inputs_in(values.of_objects(scored))
  may_lack = objects.size > scored.size and objects.any(id => {
    (@has_name(id, "id") or copied.has(id)) and @scored_records(id, name).is_empty()
  })

  // A copy of one of the others is no further choice. But a property may go by a deep copy's parts.
  originals = @scores_of(scored.filter(id => not @is_fresh(id)), name)
  is_deep = scored.any(id => @object(id).is_deep_copied and not @has_name(id, name))
  scored.retain(id => is_deep or not (@is_fresh(id) and originals.has_all(@scores_of([id], name))))

  may_differ = may_lack or scored.any(id => {
    @do_scores_differ(name, Set(), scored.first_items(1), [id])
      or (@is_one_of_many(id) and not @score_in(id, name).is_empty())
  })

  if may_differ { Set.of(scored.flat_map(id => @scored_records(id, name))) } else { Set() }
}

// Whether it's one of several that the present turn has made, by a loop over plain values.
fn Tracer.is_option(self, id: Int) -> Bool {
  @is_made_for_each_value(id) and @open_loops.any(order => @turns[order].made.has(id))
}

// The same, if an earlier loop has made this table of one applicant's records.
fn Tracer.is_option_in(self, table: Value, id: Int) -> Bool {
  table.objects().any(each => {
    order = @object(each).made_in else return false
    is_listed =
      @is_made_for_each_value(id) and @object(id).made_in != order and @turns[order].made.has(id)
    is_listed or (@object(each).kind is :tuple and @is_one_of_many(each))
  })
}

fn Tracer.among(self, records: Set<Int>) -> Among {
  if records.any(id => @is_fresh(id) or @is_option(id)) { return :apart }
  if records.size == 1 { return :gathered }

  Effort.note(:scan, @objects.size)
  var found: Among = if @are_gone_through(records) { :gathered } else { :apart }
  for _, object in @objects {
    items = object.slots.get(:other) else continue
    if not records.all(id => items.shapes.has(:object(id))) { continue }

    // Records from other lists are a choice of their own, where they're picked.
    if object.has_options and items.reads.size > 1 { continue }

    if not object.is_assorted {
      found = :gathered
      continue
    }

    is_for_each = @open_loops.any(order => {
      @turns[order].items.any(id => not records.has(id) and @inputs.get(id)?.has_keys == true)
    })

    return if is_for_each { :apart } else { :written_out }
  }

  found
}

// The value that's been read from this slot. If that's an applicant's, so is the score in it.
fn Tracer.as_held(edit self, site: Site, take value: Value, holder: Value, slot: Slot) -> Value {
  if holder.reads.size > 1 and @is_scored(value) {
    value.choices.add_all(@choose_item(site, holder))
  }

  id = holder.objects().first_where(each => @is_one_of_many(each)) else return value
  @held_for(value, id, id, slot)
}

// The same for one that's been looked up, and is put in a table under a key from a record.
fn Tracer.as_filed(edit self, take value: Value, table: Value, key: Value) -> Value {
  (some(owner), some(id)) =
    (@inputs_in(key).keys().first(), table.objects().first()) else return value

  if value.choices.is_empty() { value } else { @held_for(value, owner, id, :other) }
}

fn Tracer.is_scored(self, value: Value) -> Bool {
  @policy.decisions.any(name => value.objects().any(id => not @score_in(id, name).is_empty()))
}

fn Tracer.held_for(edit self, take value: Value, owner: Int, id: Int, slot: Slot) -> Value {
  if @is_scored(value) and value.holding is none {
    @picks.holdings.add((owner, id, slot))
    value.holding = @picks.holdings.position((owner, id, slot))
  }

  value
}

fn Tracer.holder_of(self, value: Value) -> Among? {
  Among.held_by(@picks.holdings.key_at(try value.holding).0)
}

// Whether the present step is in a loop over them.
fn Tracer.are_gone_through(self, records: Set<Int>) -> Bool {
  @open_loops.any(order => @turns[order].items.has_all(records))
}

// The choices that decide which score a value is or holds. That includes the one between all that
// it may be, which a condition makes too if it's the item of a loop.
fn Tracer.choices_of(edit self, site: Site, value: Value) -> Set<Int> {
  var choices = value.choices.union(@choose_item(site, value))
  for decision in @decided.keys() {
    records = @rivals(value, @policy.decisions[decision])
    if records.is_empty() { continue }

    conditions = if @are_gone_through(records) { @control() } else { Influences() }
    choices.add(@note_choice(site, :between, Choice {
      decision,
      among: @holder_of(value) else @among(records),
      records,
      causes: copy value.influences,
      conditions,
    }))
  }

  choices
}

// Notes a choice among the records that a value may be. An input's score may only be read later.
fn Tracer.choose_record(
  edit self,
  site: Site,
  way: Way,
  among: Among,
  value: Value,
  causes: Influences,
) -> Set<Int> {
  var choices = Set<Int>()
  for decision, name in copy @policy.decisions {
    records = Set.of(value.objects().flat_map(id => {
      if @inputs.has(id) { [id] } else { @scored_records(id, name) }
    }))

    if records.is_empty() { continue }
    choices.add(@note_choice(site, way, Choice { decision, among, records, causes: copy causes }))
  }

  choices
}

// Whether all of the inputs that the key is made from are fields of these records.
fn Tracer.is_from(self, key: Value, records: Value) -> Bool {
  owners = @inputs_in(records)
  @inputs_in(key).all(part => {
    Effort.note(:input, owners.size)
    owners.any(id => @inputs[id].named_parts.has(part))
  })
}

// `table[key]`, which has given this value. Going through a table's own keys picks nothing.
fn Tracer.look_up_record(
  edit self,
  site: Site,
  table: Value,
  key: Value,
  found: Value,
) -> Set<Int> {
  records = found.with_shapes(found.shapes.filter(shape => {
    shape is :object(id) and @inputs.get(id)?.depth != 0
  }))

  is_own_key =
    key.item_of is some(order) and @turns[order].members.has_any(@load(table, :members).influences)
  if key.influences.is_empty() or is_own_key or @may_come_from_frame(table) { return Set() }

  among: Among = if records.objects().any(id => @is_option(id) or @is_option_in(table, id)) {
    :apart
  } else if @inputs_in(key).has_any(@inputs_in(@load(table, :keys))) {
    :by_own_field
  } else if @is_from(key, records) and @only(table, kind => kind is :dict).shapes.is_empty() {
    :gathered
  } else {
    :by_key
  }

  @choose_record(site, :lookup, among, records, key.influences)
}

fn Tracer.keep_choices(edit self, site: Site, choices: Set<Int>) {
  if @printing.directly { return }

  for id in choices {
    edit choice = @picks.choices.value_at(id)
    choice.kept_at = choice.kept_at else site
  }
}

// The value is put in a collection or a record.
fn Tracer.keep(edit self, site: Site, value: Value) {
  @keep_choices(site, @choices_of(site, value))
}

// Notes that this line puts the value in a slot. Returns what was last put there, with what decided
// whether that was done, if it was by another line.
fn Tracer.replace_placing(
  edit self,
  site: Site,
  decision: Int?,
  id: Int,
  slot: Slot,
  value: Value,
) -> Value? {
  written = Value { influences: @control(), shapes: value.shapes, reads: value.reads }
  place = Place { decision, id, slot, order: @open_loops.last() }
  placing = Placing { scope: @frame.scope, site, value: written }
  last = replace(edit @picks.placed.get_or_insert(place, copy placing), placing)
  if (last.scope, last.site) == (@frame.scope, site) { none } else { last.value }
}

// Keeps a value in a collection or a record that already exists. If another line has put other
// scores in that slot, then whatever decides which of them is run is a choice too.
fn Tracer.keep_in(edit self, site: Site, holder: Value, slot: Slot, value: Value) {
  ids = holder.objects().filter(id => not (@inputs.get(id) is some(input) and input.is_console()))
  if ids.is_empty() { return }

  @keep(site, value)
  if slot is :other {
    @add_option(ids, value)
    @join_items(site, holder, value)
    @hand_over_row(site, value)
  }

  @keep_choices(site, @choose_line(site, ids, slot, value))
  for decision in @decided.keys() {
    name = copy @policy.decisions[decision]
    if value.objects().all(id => @scored_records(id, name).is_empty()) { continue }

    for id in ids {
      last = @replace_placing(site, decision, id, slot, value) else continue
      both = values.any_of([last, value.without_influences()]).influenced_by(@control())
      records = @rivals(both, name)
      if records.is_empty() { continue }

      are_alike = @scores_of(last.objects(), name) == @scores_of(value.objects(), name)
      among: Among = if are_alike { @among(records) } else { :apart }
      found = Choice { decision, among, records, causes: both.influences }
      @keep_choices(site, Set.of([@note_choice(site, :between, found)]))
    }
  }
}

fn Tracer.is_id(self, key: Value) -> Bool {
  @inputs_in(key).any(id => @inputs[id].key == "id")
    or (key.has_scalar()
      and key.influences.any(step => @graph.step_at(step)?.action == :assigns("id")))
}

// `holder[key] = value`. A score that's put in an applicant's record, or under an id, is given to
// that applicant, if the line is run.
fn Tracer.keep_under(edit self, site: Site, holder: Value, key: Value, value: Value) {
  name = if key.shapes.keys() is [:text(text)] { some(copy text) } else { none }
  @keep_in(site, holder, if name is some(text) { :named(text) } else { :other }, value)

  is_in_record = name is some(text)
    and @decision_named(text) is none
    and not value.shapes.has_any(holder.shapes)
    and holder.objects().any(id => @is_one_of_many(id) or @inputs.get(id)?.has_keys == true)
  if is_in_record or @is_id(key) {
    among: Among = if is_in_record { :apart } else { :gathered }
    causes = @control().union(value.influences)
    @keep_choices(site, @choose_record(site, :gift, among, value, causes))
    @hand_over(site, values.any_of([holder, key]), value)
  }
}

// Whether it has the field or an id, holds what does, or was made in a loop over such records.
fn Tracer.is_applicant(self, id: Int, field: Str) -> Bool {
  related = graph.reachable([id], each => {
    if @inputs.has(each) or not @object(each).kind.is_data() { return [] }

    sources = if @object(each).made_in is some(order) { @turns[order].items.keys() } else { [] }
    sources + @object(each).held_objects()
  })

  Effort.note(:scan, related.size)
  related.any(each => {
    key = @inputs.get(each)?.key else ""
    ["id", field].any(name => @has_column(each, name) or key.equals_no_case_ascii(name))
  })
}

fn Tracer.has_column(self, id: Int, name: Str) -> Bool {
  @has_name(id, name) or @record_views(id).any(view => view.has(name))
}

// Whether the script spells out what it has under this name.
fn Tracer.is_written_with(self, id: Int, name: Str) -> Bool {
  not @inputs.has(id) and @object(id).slots.any((slot, held) => {
    slot is :named(each) and each.equals_no_case_ascii(name) and held.is_literal()
  })
}

// Whether to pick this record is only to pick one of the applicants.
fn Tracer.is_own_record(self, id: Int, among: Among, field: Str) -> Bool {
  match among {
    :apart | :lists | :joined => false
    :written_out => @is_written_with(id, field)
    :gathered => @is_applicant(id, field)
    :held_by(holder) => @is_applicant(holder, field)
    :by_key => @has_column(id, "id") and not @is_written_with(id, "id")
    :by_own_field => @has_column(id, "id") or @has_column(id, field)
  }
}

fn Tracer.has_score(self, linking: Linking, id: Int) -> Bool {
  not @score_in(id, linking.name).is_empty() or @decided[linking.decision].holders.has(id)
}

fn Tracer.link_choices(edit self, edit linking: Linking) {
  Effort.note(:scan, @picks.choices.size)
  field = copy @policy.forbidden[linking.field]
  has_lists =
    @picks.choices.any((_, choice) => choice.among is :lists and choice.kept_at is not none)
  inputs = if has_lists { @scored_inputs(linking.decision) } else { Set<Int>() }
  var are_own = Map<(Int, Among), Bool>()
  for id in 0..@picks.choices.size {
    choice = @picks.choices.value_at(id)
    site = choice.kept_at else continue
    @check_effort(site)
    Effort.note(:scan, choice.records.size)
    if choice.decision != linking.decision { continue }

    is_of_scores = if choice.among is :lists {
      @do_lists_differ(linking.name, inputs, choice)
    } else if choice.among is :joined {
      @has_two_scores_for_one(linking.name, choice)
    } else {
      choice.records.any(each => {
        @has_score(linking, each) and not are_own.get_or_insert_by((each, choice.among), () => {
          @is_own_record(each, choice.among, field)
        })
      })
    }

    if is_of_scores {
      picks = Value { influences: choice.conditions.union(choice.causes) }
      @link_held(edit linking, [(linking.change_at(site, 0), picks)])
    }
  }
}
