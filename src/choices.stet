// A score that's picked along with the record that holds it.
//
// Picking one of the applicants changes nobody's score, but picking among the scores that one of
// them could have does. Which it is can only be told from all that the scripts do with the records,
// so choices are noted as they're met, and sorted out at the end. `Occasion` lists the ways that a
// script makes one, and `Between` says when each counts. Even then it has to be kept, since what it
// picks may just be printed.
//
// read_scores.stet has two more cases: a score that's given to another applicant, and a cached one.
part of tracer

type Picks {
  // by scope, site, occasion and decision
  choices: Map<(Int, Site, Occasion, Int), Choice> = Map(),
  list_reads: Map<(Int, Site, Lists), ListRead> = Map(),  // by scope and site
  handovers: Map<(Int, Site), Handover> = Map(),  // the same
  placed: Map<(Place, Filling), Placing> = Map(),  // the latest in each
  holdings: Set<(Int, Int, Slot)> = Set(),  // whose a scored part is, and its object and slot
}

// How a script comes to make a choice. One expression may make a choice on several occasions.
type Occasion =
  // Between records
  | either_record  // `raised if early else plain`, or two lines that each put one in the same place
  | lookup  // `BANDS[surname]`
  | given_to_applicant  // `a["band"] = band` or `bands[a["id"]] = band`, if the line is run
  | score_read  // `band["score"]`, where something may decide whether there's a band at all
  // Between lists
  | either_item  // `r if early else p`, where those are items of two lists
  | either_list  // `(raised if early else plain)[n]`
  | either_line  // two lines that put items of different lists in the same place
  // Between lists if the records are filed by id, and otherwise a join
  | joining  // `early + late`, `extend`, `update` and the like

// What a choice is between, which decides whether it counts. Reads are of lists, and go by their
// ids.
type Between =
  // It counts if one of them is scored, and isn't just an applicant's own (record_choices.stet).
  | records(Among)
  // It counts if two of those lists may score an applicant differently (score_lists.stet).
  | lists(reads: Set<Int>)
  // The same, but they also have to be seen to hold the same applicants (joined_lists.stet).
  | join(Join)

// Takes in what's been found on another visit to the same choice.
fn Between.widen(edit self, found: Between) {
  match found {
    // Records that are ever apart stay so, and whose slot they're in may yet change.
    :records(among) => if among is :apart or self is :records(:held_by(_)) { self = copy found }
    :lists(reads) => if edit self is :lists(known) { known.add_all(reads) }
    // It's of the same two reads each time.
    :join(_) => {}
  }
}

type Choice {
  decision: Int,
  between: Between,
  records: Set<Int> = Set(),       // all that it may pick
  causes: Influences = Set(),      // what picks one
  conditions: Influences = Set(),  // on a loop's item, which pick it as well
  kept_at: Site? = none,
}

// Returns the choice's id, which is its position in the map.
fn Tracer.note_choice(edit self, site: Site, occasion: Occasion, found: Choice) -> Int {
  id = @picks.choices.position_or_insert((@frame.scope, site, occasion, found.decision), found)
  edit choice = @picks.choices.value_at(id)
  choice.between.widen(found.between)
  choice.records.add_all(found.records)
  choice.causes.add_all(found.causes)
  choice.conditions.add_all(found.conditions)
  id
}

fn Tracer.keep_choices(edit self, site: Site, choices: Set<Int>) {
  if @printing.directly { return }

  for id in choices {
    edit choice = @picks.choices.value_at(id)
    choice.kept_at = choice.kept_at else site
  }
}

// The value is put in a collection or a record.
fn Tracer.keep(edit self, site: Site, value: Value) {
  @keep_choices(site, @choices_of(site, value))
}

// Keeps a value in a collection or a record that already exists. If another line has put other
// scores in that slot, then whatever decides which of them is run is a choice too.
fn Tracer.keep_in(edit self, site: Site, holder: Value, slot: Slot, value: Value) {
  ids = holder.objects().filter(id => not (@inputs.get(id) is some(input) and input.is_console()))
  if ids.is_empty() { return }

  @keep(site, value)
  if slot is :other {
    @add_option(ids, value)
    @join_items(site, holder, value)
    @hand_over_row(site, value)
  }

  @keep_choices(site, @choose_line(site, ids, slot, value))
}

fn Tracer.is_id(self, key: Value) -> Bool {
  @inputs_in(key).any(id => @inputs[id].key == "id")
    or (key.has_scalar()
      and key.influences.any(step => @graph.step_at(step)?.action == :assigns("id")))
}

// `holder[key] = value`. A score that's put in an applicant's record, or under an id, is given to
// that applicant, if the line is run.
fn Tracer.keep_under(edit self, site: Site, holder: Value, key: Value, value: Value) {
  name = if key.shapes.keys() is [:text(text)] { some(copy text) } else { none }
  @keep_in(site, holder, if name is some(text) { :named(text) } else { :other }, value)

  is_in_record = name is some(text)
    and @decision_named(text) is none
    and not value.shapes.has_any(holder.shapes)
    and holder.objects().any(id => @is_one_of_many(id) or @inputs.get(id)?.has_keys == true)
  if is_in_record or @is_id(key) {
    among: Among = if is_in_record { :apart } else { :gathered }
    causes = @control().union(value.influences)
    @keep_choices(site, @choose_record(site, :given_to_applicant, among, value, causes))
    @hand_over(site, values.any_of([holder, key]), value)
  }
}

// Links what makes each choice to the decision, if the choice is kept and counts.
fn Tracer.link_choices(edit self, edit linking: Linking) {
  Effort.note(:scan, @picks.choices.size)
  field = copy @policy.forbidden[linking.field]
  has_lists =
    @picks.choices.any((_, choice) => choice.between is :lists(_) and choice.kept_at is not none)
  inputs = if has_lists { @scored_inputs(linking.decision) } else { Set<Int>() }
  var are_own = Map<(Int, Among), Bool>()
  for id in 0..@picks.choices.size {
    choice = @picks.choices.value_at(id)
    site = choice.kept_at else continue
    @check_effort(site)
    Effort.note(:scan, choice.records.size)
    if choice.decision != linking.decision { continue }

    counts = match choice.between {
      :records(among) => choice.records.any(each => {
        @has_score(linking, each)
          and not are_own.get_or_insert_by((each, among), () => @is_own_record(each, among, field))
      })
      :lists(reads) => @do_lists_differ(linking.name, inputs, reads, choice.records)
      :join(join) => @has_two_scores_for_one(linking.name, join)
    }

    if counts {
      picks = Value { influences: choice.conditions.union(choice.causes) }
      @link_held(edit linking, [(linking.change_at(site, 0), picks)])
    }
  }
}
