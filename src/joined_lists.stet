// Two lists of scores whose records are put in one collection.
//
// Whatever has filtered either list then picks a score, if they hold the same applicants. But they
// may be different people, as home and overseas applicants are. So it only counts if the records
// are filed by id, or the scripts are seen to make both for each applicant.
part of tracer

// The reads of what the collection held, and of what's added to it.
type Join { held: Int, added: Int }

// These items are about to join those that the collection has.
fn Tracer.join_items(edit self, site: Site, collection: Value, added: Value) {
  if not @is_scored(added) or added.objects().all(id => @is_fresh(id)) { return }

  held = @load(collection, :other)
  others = held.objects().filter(id => not added.shapes.has(:object(id)))
  if others.is_empty() { return }

  both = values.any_of([held, added]).influenced_by(@control())
  join = Join {
    held: @note_read(site, :held, others, is_sure: true),
    added: @note_read(site, :added, added.objects(), is_sure: true),
  }

  // Records that are filed by id overwrite the same applicant's, so that's a pick between lists.
  is_by_id = @is_id(@load(collection, :keys))
  between: Between = if is_by_id { :lists(Set.of([join.held, join.added])) } else { :join(join) }
  @keep_choices(site, @choose_for_each_decision(site, :joining, between, both))
}

// The same, for all that the source holds.
fn Tracer.join_collections(edit self, site: Site, collection: Value, source: Value) {
  @join_items(site, collection, @load(source, :other).influenced_by(source.influences))
}

fn Tracer.join_all(edit self, site: Site, collections: [Value]) {
  var earlier = Value {}
  for collection in collections {
    @join_collections(site, earlier, collection)
    earlier.absorb(collection)
  }
}

// The steps that have added, cut or removed the items that a loop goes through.
fn Tracer.selection_of(self, order: Int) -> Influences {
  @turns[order].members.filter(step => {
    @graph.step_at(step)?.action is some(:lengthens | :cuts | :tests | :removes)
  })
}

// Whether one record is made from the other, or both are made for each item of the same list.
fn Tracer.are_for_same_applicants(self, one: Int, other: Int) -> Bool {
  if [(one, other), (other, one)].any(((made, source)) => {
    @object(made).made_in is some(order) and @turns[order].items.has(source)
  }) {
    return true
  }

  (some(first), some(second)) = (@object(one).made_in, @object(other).made_in) else return false
  not (@turns[first].has_branch or @turns[second].has_branch)
    and @turns[first].items.has_any(@turns[second].items)
    and @selection_of(first) == @selection_of(second)
}

fn Tracer.scored_records_read(self, list_read: Int, name: Str) -> List<Int> {
  @picks.list_reads.value_at(list_read).items.keys().flat_map(id => @scored_records(id, name))
}

fn Tracer.has_two_scores_for_one(self, name: Str, join: Join) -> Bool {
  (held, added) = (@scored_records_read(join.held, name), @scored_records_read(join.added, name))
  Effort.note(:scan, held.size * added.size)
  held.any(one => added.any(other => {
    @are_for_same_applicants(one, other) and @do_scores_differ(name, Set(), [one], [other])
  }))
}
