// A pick between records from two lists of scores.
//
// Both lists may hold the same applicants, so what picks between them picks a score. A value knows
// which reads of a list it may have come from, until it's put in one list and read from that.
// Whether the lists' scores differ is only known at the end.
part of tracer

// Which of the lists that an expression reads.
type Lists =
  | together        // all that its holder may be
  | argument(Int)   // those at this position in a call such as `zip`
  | alone(id: Int)  // just this one, where a script picks which list to read
  | held            // the collection that's added to, in a join
  | added           // what's added to it

type ListRead {
  items: Set<Int> = Set(),
  is_sure: Bool = true,  // whether it's of one list, which isn't lined up with another
}

// Returns the read's id, which is its position in the map.
fn Tracer.note_read(edit self, site: Site, lists: Lists, items: [Int], is_sure: Bool) -> Int {
  id = @picks.list_reads.position_or_insert((@frame.scope, site, lists), ListRead {})
  @picks.list_reads.value_at(id).items.extend(items)
  if not is_sure { @picks.list_reads.value_at(id).is_sure = false }
  id
}

// Whether it holds a few things side by side, each of which is still from its own list.
fn Tracer.has_options(self, id: Int) -> Bool {
  object = @object(id)
  object.has_options or (object.inputs.is_empty() and not object.slots.has(:other))
}

fn Tracer.note_options(edit self, holder: Value) {
  for id in holder.objects() { @object(id).has_options = true }
}

// A list that the present turn has made has options once it's given items from different reads.
fn Tracer.add_option(edit self, lists: [Int], item: Value) {
  for id in lists {
    is_for_turn = @object(id).made_in is some(order) and @open_loops.last() == order
    held = @object(id).slots.get(:other) else continue
    if is_for_turn and not item.reads.has_all(held.reads) { @object(id).has_options = true }
  }
}

// The items that have been read from this holder. An iterator's second trace is no other list.
fn Tracer.as_items(
  edit self,
  site: Site,
  holder: Value,
  take items: Value,
  lists: Lists = :together,
) -> Value {
  (objects, holders) = (items.objects(), holder.objects())
  if objects.is_empty() or holders.all(id => @has_options(id)) { return items }
  if @iterators.is_retracing { return Value { ..items, reads: Set() } }

  is_sure = lists is :together and holders is [id] and not @inputs.has(id)
  Value { ..items, reads: Set.of([@note_read(site, lists, objects, is_sure)]) }
}

// Items that may be from any of a call's arguments, as in `zip(*lists)`. The `*` stands for any
// number of lists, and it takes two reads for a pick among their items to be a choice. So this
// makes up two, each of which may have any of the items. `do_lists_differ` then compares the items
// themselves.
fn Tracer.as_spread_items(edit self, site: Site, take items: Value) -> Value {
  for position in 0..2 {
    items.reads.add(@note_read(beside(site), :argument(position), items.objects(), is_sure: false))
  }

  items
}

// The choice of which list to read, as in `(raised if early else plain)[n]`.
fn Tracer.choose_list(edit self, site: Site, holder: Value) -> Set<Int> {
  lists = holder.objects().filter(id => {
    not (@has_options(id) or @object(id).is_retraced or @inputs.get(id)?.is_reread == true)
  })

  // A library's result is taken to be any of its arguments, though nothing has picked one.
  if holder.influences.is_empty()
      or lists.any(id => @inputs.get(id)?.origin is some(:library))
      or (lists.size < 2 and not lists.any(id => @is_made_for_each_value(id))) {
    return Set()
  }

  var items =
    values.of_objects(lists.flat_map(id => @items_of(id))).influenced_by(holder.influences)
  for id in lists {
    items.reads.add(@note_read(site, :alone(id), @items_of(id), is_sure: true))
  }

  // This object stands for several lists, so it needs a second read, as a `*` does.
  if lists.size == 1 {
    items.reads.add(@note_read(site, :together, items.objects(), is_sure: true))
  }

  @choose_between_lists(site, :either_list, items)
}

// The choice among all that a value may be, which a condition makes too if a loop goes over them.
fn Tracer.choose_item(edit self, site: Site, value: Value) -> Set<Int> {
  if value.reads.size < 2 or value.holding is not none { return Set() }

  are_gone_through = @open_loops.any(order => @turns[order].reads.has_all(value.reads))
  causes = if are_gone_through { @control() } else { Influences() }
  @choose_between_lists(site, :either_item, value.influenced_by(causes))
}

fn Tracer.choose_between_lists(
  edit self,
  site: Site,
  occasion: Occasion,
  items: Value,
) -> Set<Int> {
  @choose_for_each_decision(site, occasion, :lists(copy items.reads), items)
}

// A list may only be scored later, so a choice among its items is noted for every decision.
fn Tracer.choose_for_each_decision(
  edit self,
  site: Site,
  occasion: Occasion,
  take between: Between,
  items: Value,
) -> Set<Int> {
  records = Set.of(items.objects())
  var choices = Set<Int>()
  if records.is_empty() { return choices }

  var found = Choice { decision: 0, between, records, causes: items.influences }
  for decision in 0..@policy.decisions.size {
    found.decision = decision
    choices.add(@note_choice(site, occasion, found))
  }

  choices
}

// The reads that a loop's item, or one of its positions, may be any of.
fn Tracer.reads_gone_through(self, items: Value) -> Set<Int> {
  tuples = @only(items, kind => kind is :tuple)
  var reads = Set<Int>()
  for each in [copy items] + @slots_of(tuples).map(slot => @load(tuples, slot)) {
    if each.reads.size > 1 { reads.add_all(each.reads) }
  }

  reads
}

fn Tracer.is_over_plain_values(self, order: Int) -> Bool {
  @turns[order].items.all(item => @object(item).kind is :list | :tuple)
}

// Whether it stands for all that a finished loop over plain values has made.
fn Tracer.is_made_for_each_value(self, id: Int) -> Bool {
  @is_one_of_many(id) and @object(id).made_in is some(order) and @is_over_plain_values(order)
}

// Whether it may stand for one applicant's record in each of several lists. That's so if a deep
// copy's score is changed, or if a loop over plain values makes a list on each turn.
fn Tracer.is_in_several_lists(self, id: Int, name: Str) -> Bool {
  if @object(id).is_deep_copied and @score_in(id, name).size > 1 { return true }

  Effort.note(:scan, @turns.size)
  loops = @turns.keys().filter(order => @turns[order].made.has(id))
  loops.size > 1 and loops.any(order => @is_over_plain_values(order))
}

// The inputs that may come with this decision: those that it's read from, and the rows of a file
// that it's been written to.
fn Tracer.scored_inputs(self, decision: Int) -> Set<Int> {
  decided = @decided[decision]
  Effort.note(:scan, @graph.size() + @inputs.size)
  from_scores = graph.reachable(decided.value.influences.keys(), node => @graph.links[node])
  Set.of(@inputs.keys().filter(id => {
    input = @inputs[id]
    written = @load(values.of(:object(input.root)), :other).influences
    decided.holders.has(id)
      or (input.origin is :file and input.depth > 0 and written.has_any(from_scores))
  }))
}

// The scored records that an object is or holds, or else the applicants that have no score. A lone
// record from a caller may be any list's own, so it shows no difference.
fn Tracer.candidates(self, name: Str, inputs: Set<Int>, id: Int) -> List<Int> {
  if @inputs.get(id) is some(input) and input.origin is :caller and input.root == id { return [] }

  records = @scored_records(id, name)
  if not records.is_empty() { return records }

  held = if @object(id).kind is :tuple { @object(id).held_objects() } else { [id] }
  held.filter(each => inputs.has(each) or @has_name(each, "id"))
}

// Whether it's a file's row that's only another look at the records that were saved there.
fn Tracer.stands_for_saved(self, id: Int) -> Bool {
  root = @inputs.get(id)?.root else return false
  @inputs[root].is_reread
    or (@inputs[root].origin is :file and not @object(root).held_objects().is_empty())
}

// Whether two of the lists that were read may give an applicant different scores, among the records
// that may be picked.
fn Tracer.do_lists_differ(
  self,
  name: Str,
  inputs: Set<Int>,
  reads: Set<Int>,
  pickable: Set<Int>,
) -> Bool {
  var lists = List<List<Int>>(), unsure_count = 0
  for at in reads {
    listed = @picks.list_reads.value_at(at)
    Effort.note(:scan, listed.items.size + lists.size)
    items = listed.items.intersection(pickable).keys()
    records = items.flat_map(id => @candidates(name, inputs, id))
    if records.is_empty() { continue }
    if lists.any(other => @do_scores_differ(name, inputs, records, other)) { return true }

    lists.push(records)
    if not listed.is_sure { unsure_count += 1 }
  }

  // They look the same, but each may really have just some of those records.
  [first, _, ..] = lists else return false
  records = first.filter(id => not @stands_for_saved(id))
  records.any(id => {
    (not @score_in(id, name).is_empty() and @is_in_several_lists(id, name))
      or (unsure_count > 1 and @do_scores_differ(name, inputs, [records[0]], [id]))
  })
}
