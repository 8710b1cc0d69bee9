// Which records hold a decision, and whether two of them may hold different values for it. Any
// decision is called a score here, since that's the usual one.
part of tracer

// The steps that have set this decision in the object, or in its class. A property may go by any of
// their attributes.
fn Tracer.score_in(self, id: Int, name: Str) -> Influences {
  if @object(id).slots.get(:named(name)) is some(score) { return score.influences }
  if @object(id).kind is not :instance | :class { return Set() }

  member = @class_member(@classes_of(id), name)
  var steps = copy member.influences
  if member.shapes.any(shape => @role_of(shape) is :property) {
    for each in [id] + @lineage(@classes_of(id), _ => false) {
      Effort.note(:scan, @object(each).slots.size)
      for slot, held in @object(each).slots {
        if slot is :named(_) { steps.add_all(held.influences) }
      }
    }
  }

  steps
}

// The object if it has this decision, or else those that it holds which do.
fn Tracer.scored_records(self, id: Int, name: Str) -> List<Int> {
  if not @score_in(id, name).is_empty() { return [id] }
  if @object(id).kind is not :list | :tuple | :dict | :instance { return [] }

  held = @object(id).held_objects()
  Effort.note(:scan, @object(id).slots.size + held.size)
  held.filter(each => not @score_in(each, name).is_empty())
}

// The steps that have set the decision in any of these objects, or in what they hold.
fn Tracer.scores_of(self, ids: [Int], name: Str) -> Influences {
  var steps = Influences()
  for id in ids {
    for record in @scored_records(id, name) { steps.add_all(@score_in(record, name)) }
  }

  steps
}

fn Tracer.is_scored(self, value: Value) -> Bool {
  @policy.decisions.any(name => value.objects().any(id => not @score_in(id, name).is_empty()))
}

fn Tracer.has_score(self, linking: Linking, id: Int) -> Bool {
  not @score_in(id, linking.name).is_empty() or @decided[linking.decision].holders.has(id)
}

// Whether these objects may have other scores than those. One line may score several records, but
// a copy only has its original's score.
fn Tracer.do_scores_differ(self, name: Str, inputs: Set<Int>, these: [Int], those: [Int]) -> Bool {
  if @scores_of(these, name) != @scores_of(those, name) { return true }

  (own, others) = (@scored_originals(name, inputs, these), @scored_originals(name, inputs, those))
  not own.is_empty() and not others.is_empty() and own != others
}

fn Tracer.scored_originals(self, name: Str, inputs: Set<Int>, ids: [Int]) -> Set<Int> {
  records = ids.flat_map(id => @scored_records(id, name))
  written = records.filter(id => @object(id).writes.has(:named(name)))
  Set.of(if records.is_empty() { ids.filter(id => inputs.has(id)) } else { written })
}
