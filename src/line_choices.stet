// Two lines that fill the same place, as the branches of an `if` may each append a record. Whatever
// decides which of them is run picks between what they put there.
part of tracer

// What a line puts in a place. A value may be several of these, and each is compared with the last
// of its own kind.
type Filling =
  | list_item  // which may only be scored later
  | scored_record(decision: Int)

// Where writes may stand in for one another: an object's slot, in the turns of one loop.
type Place { id: Int, slot: Slot, order: Int? }

// What a line has put in a place, influenced by what decides whether it's run.
type Placing { scope: Int, site: Site, value: Value }

fn Tracer.fillings_of(self, value: Value) -> List<Filling> {
  var fillings = List<Filling>()
  if not value.reads.is_empty() { fillings.push(:list_item) }
  for decision, _ in @decided {
    name = @policy.decisions[decision]
    if value.objects().any(id => not @scored_records(id, name).is_empty()) {
      fillings.push(:scored_record(decision))
    }
  }

  fillings
}

// This line puts the value in a slot of these objects. Returns its choices with the earlier lines.
fn Tracer.choose_line(edit self, site: Site, ids: [Int], slot: Slot, value: Value) -> Set<Int> {
  var choices = Set<Int>()
  for filling in @fillings_of(value) {
    for id in ids {
      place = Place { id, slot, order: @open_loops.last() }
      earlier = @replace_placing(site, place, filling, value) else continue
      if filling is :list_item and earlier.reads == value.reads { continue }

      either = values.any_of([earlier, value.without_influences()]).influenced_by(@control())
      choices.add_all(match filling {
        :list_item => @choose_between_lists(site, :either_line, either)
        :scored_record(decision) => @choose_placed_record(site, decision, earlier, value, either)
      })
    }
  }

  choices
}

// Notes that this line fills the place. Returns what was last put there, if that was by another
// line.
fn Tracer.replace_placing(
  edit self,
  site: Site,
  place: Place,
  filling: Filling,
  value: Value,
) -> Value? {
  written = Value { influences: @control(), shapes: value.shapes, reads: value.reads }
  empty = Placing { scope: @frame.scope, site, value: Value {} }
  placing = Placing { ..empty, value: written }
  last = replace(edit @picks.placed.get_or_insert((place, filling), empty), placing)
  if (last.scope, last.site) == (@frame.scope, site) { none } else { last.value }
}

// The choice between two lines' records, if their scores may differ. `either` covers them both.
fn Tracer.choose_placed_record(
  edit self,
  site: Site,
  decision: Int,
  earlier: Value,
  later: Value,
  either: Value,
) -> Set<Int> {
  name = copy @policy.decisions[decision]
  records = @rivals(either, name)
  if records.is_empty() { return Set() }

  are_alike = @scores_of(earlier.objects(), name) == @scores_of(later.objects(), name)
  among: Among = if are_alike { @among(records) } else { :apart }
  found = Choice { decision, between: :records(among), records, causes: either.influences }
  Set.of([@note_choice(site, :either_record, found)])
}
