// Searches for input records, whose fields aren't all known.
//
// Among those of its own source, such a record only equals itself. These are the cases in which its
// fields count all the same.
part of tracer

type Searches {
  has_ids: Bool = false,  // whether a record that the scripts make has been given an `id`
  deep_copies: Influences = Set(),  // the steps that make them
  of_copies: Map<Int, CopySearch> = Map(),  // by the step that makes each
}

// A search for records that may have been deep-copied. Their `differences` only count if its
// `operands` come from a copy, which isn't known until the end.
type CopySearch { operands: Influences = Set(), differences: Influences = Set() }

// A file's name, or else the root of an input.
type Source = named(Text) | root(Int)

// The inputs that a search compares, and the copies that have been made of them.
fn Tracer.compared_inputs(self, value: Value) -> Value {
  found = @compared_objects(value).filter(id => @object(id).inputs.any(each => @is_filled(each)))
  values.of_objects(found.keys())
}

// A file that the scripts have saved records in isn't a source, since it holds those records.
fn Tracer.sources_of(self, records: Value) -> Set<Source> {
  var sources = Set<Source>()
  for id in @inputs_in(records).filter(each => @is_filled(each)) {
    root = @inputs[id].root
    if @inputs[root].origin is not :file { sources.add(:root(root)) }
    for file in @inputs[root].source_files {
      sources.add(if file is some(name) { :named(name) } else { :root(root) })
    }
  }

  sources
}

// Whether a file's records may meet those of another source. A waiting list may be made of several
// sources, but it only asks whether each is `in` a part of them that's already been chosen.
fn Tracer.meets_other_source(self, sought: Value, held: Value, may_be_waiting_list: Bool) -> Bool {
  (own, others) = (@sources_of(sought), @sources_of(held))
  has_file = @inputs_in(sought).union(@inputs_in(held)).any(id => @inputs[id].origin is :file)
  has_file
    and ((not own.is_empty() and not own.has_all(others))
      or (others.size > 1 and not may_be_waiting_list))
}

// All of a record's fields count if it meets another source's, or has lost its id.
fn Tracer.unknown_fields(
  edit self,
  site: Site,
  needle: Value,
  items: Value,
  haystack: Value,
  search: Search,
) -> Influences {
  sought = @compared_inputs(needle)
  held = values.of_objects(@records_in(items).union(@inputs_in(haystack)).keys())
  is_growing = haystack.objects().any(id => not @orders_read(haystack, id, :other).is_empty())
  is_apart = @meets_other_source(sought, held, search is :membership and not is_growing)
  exposed = sought.objects().filter(id => is_apart or @has_lost_id(id))
  records = values.of_objects(exposed)
  @note_use(site, @inputs_in(records), :unknown_key).union(@use_views(site, records))
}

// That may have been before it was copied.
fn Tracer.has_lost_id(self, id: Int) -> Bool {
  @is_id_blanked(id, kept: 0) or @object(id).slots.get(:named("id"))?.is_literal() == true
}

// Whatever the scripts have written to input records may tell them from their copies. Unless they
// meet a stranger or a shallow copy, that's only so if they come from a deep one.
fn Tracer.differences(edit self, site: Site, records: Value, has_stranger: Bool) -> Influences {
  compared = @compared_inputs(records)
  inputs = @only(compared, kind => kind is :input)
  copied = @inputs_in(@only(compared, kind => kind is not :input))
  has_copy = has_stranger or inputs.objects().any(id => copied.has(id))
  if not has_copy and @searches.deep_copies.is_empty() { return Set() }

  var written = Value {}
  for slot in @slots_of(inputs) {
    if slot is :named(_) | :presence(_) { written.absorb(@load(inputs, slot)) }
  }

  differences = @gather(site, written, :contents, Matching { methods: equality })
  if has_copy or differences.is_empty() { return differences }

  node = @step(site, :meets_copy, Set())
  operands = @gather(site, records, :identity, Matching { methods: equality })
  edit search = @searches.of_copies.get_or_insert(node, CopySearch {})
  search.operands.add_all(operands)
  search.differences.add_all(differences)
  Set.of([node])
}

fn Tracer.link_copy_searches(edit self) {
  // A key that's written out is only a text, whatever it's added to.
  copied = graph.reachable(@searches.deep_copies.keys(), node => {
    @graph.links[node].filter(next => @graph.step_at(next)?.action is not some(:adds_key(some(_))))
  })

  for node, search in @searches.of_copies {
    if search.operands.has_any(copied) { @graph.link_all(search.differences, node) }
  }
}

// Whether an input may be an instance of a class that compares this field, and has no id. That's
// judged by the attributes that are read from it.
fn Tracer.may_compare_field(self, id: Int, field: Str) -> Bool {
  read = @inputs[id].names_used.filter(name => not @object(id).slots.has(:named(name)))
  if @inputs[id].has_keys or read.is_empty() or not @is_filled(id) { return false }

  @classes_of(id).any(class => {
    fields = @fields_of(class).map(each => each.name)
    compared = @class_fields_behind([class], "__eq__", fields)
    not compared.has("id")
      and compared.any(name => name.equals_no_case_ascii(field))
      and read.all(name => fields.has(name) or not @class_member([class], name).shapes.is_empty())
  })
}
