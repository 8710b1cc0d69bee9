// Python's operators, whose operands may be numbers, texts or collections.
part of tracer

// The result may be a collection, so it holds what the operands do. For `+` and `|` that's all, and
// joining two lists of applicants reads none of their fields.
fn Tracer.operate(edit self, site: Site, operator: Operator, operands: [Value]) -> Value {
  var all = Value {}
  for operand in operands {
    all.absorb(if operator is :joins { @as_addition(site, operand) } else { operand })
  }

  var result = values.scalar(match operator {
    :joins => all.influences
    :combines => @gather(site, all, :compared, Matching {})
    :divides | :formats => @whole(site, all)
  })

  result.influences.add_all(@use_frames(site, all))
  if operator is not :formats {
    for operand in operands { result.choices.add_all(@choices_of(site, operand)) }
  }

  // Sets and dicts drop their duplicates.
  var matching: Matching? = none
  if operator is :joins | :combines and @is_set(all) {
    var items = @stored_values(site, @only(all, kind => kind is not :dict))
    items.absorb(@load(all, :keys))
    found = @matching(equality + hashing, [items], all)
    result.influences.add_all(@matched(site, items, :compared, found))
    matching = found
  } else if operator is :joins {
    result.influences.add_all(@shared_keys(site, all))
  }

  if operator is :joins and added_index(operands) is some(shapes) {
    return result.with_shapes(shapes)
  }

  if operator is :divides | :formats { @may_fail(site, result.influences) }

  shapes = match (operator, operands) {
    (:joins, _) => file_names.concatenated(operands)
    (:divides, [.., last]) => file_names.ending_with(last)
    (:formats, [template, fillers]) => @percent_filled(template, fillers)
    else => result.shapes
  }

  pieces = if all.has_scalar() { @pieces_of(site, all) } else { [] }
  if not shapes.has(:scalar) {
    return Value { influences: @whole(site, all), shapes }.with_pieces(pieces)
  }

  result.shapes.extend(pieces)
  objects = all.objects()
  if objects.is_empty() { return result }

  kinds = objects.map(id => @object(id).kind)
  kind: Kind = if kinds.all(each => each is :dict) {
    :dict
  } else if kinds.all(each => each is :list | :tuple) {
    :list
  } else {
    :opaque
  }

  collection = @make(site, kind)
  if operator is :joins and kind is not :opaque { @join_all(site, operands) }
  @copy_into(collection, all)
  if all.shapes.any(shape => shape is :number(_)) {
    for id in collection.objects() { @object(id).is_arithmetic = true }
  }

  is_added_to =
    operator is :joins and operands[1..].all(each => @rows_among(each).shapes.is_empty())
  @shift_cells(collection, if is_added_to { :longer } else { :moved })
  if matching is some(found) { @note_hashes(site, collection, found) }
  if kind is :list { @keep_choices(site, result.choices) }
  if kind is not :opaque { return result.with_shapes(collection.shapes) }

  result.absorb(collection)
  result
}

// The shapes of `template % fillers`.
fn Tracer.percent_filled(self, template: Value, fillers: Value) -> Set<Shape> {
  var last = copy fillers
  if fillers.shapes.keys() is [:object(id)] and @object(id).kind is :tuple {
    last = @load(fillers, :position(@object(id).slots.count((slot, _) => slot is :position(_)) - 1))
  }

  file_names.filled(template, _ => copy last)
}

// `target += operand` changes a list or a dict in place, and replaces anything else.
fn Tracer.update(
  edit self,
  site: Site,
  target: Expression,
  operator: Operator,
  operand: Expression,
) {
  before = @evaluate(target)
  value = @evaluate(operand)
  result = @operate(site, operator, [before, value])

  // Input is only taken for a collection if that's what is added to it.
  is_collection = not @only(value, kind => kind is :list | :tuple | :iterator).objects().is_empty()
  list = @only(before, kind => kind is :list or (is_collection and kind is :input | :opaque))
  is_merge =
    operator is :joins and (@is_dict(value) or @inputs_in(before).any(id => @inputs[id].has_keys))
  dict = @only(before, kind => kind is :dict or (is_merge and kind is :input | :opaque))
  if not list.shapes.is_empty() {
    var added = @listing(site, value)
    if operator is not :joins { added.members.add_all(result.influences) }
    @extend(site, list, if @is_set(list) { @as_set(site, list, added) } else { added })
    if operator is not :joins { @shift_cells(list, :moved) }
  }

  if not dict.shapes.is_empty() { @merge_into(site, dict, value) }
  if @only(before, kind => kind is :list | :dict).shapes == before.shapes { return }

  // A variable names the same record after a dict is merged into it, whether or not that happens.
  if target.form is :variable(name)
      and @frame.variables.has(name)
      and @decision_named(name) is none
      and @is_dict(value) {
    var merged = Value { ..result, item_of: before.item_of }
    merged.absorb(before)
    @note_assigned(name, merged)
    @frame.variables[name] = Frozen.of(merged)
  } else {
    @assign(target, result)
  }
}

// Writes each of the source's entries, as `dict.update` does.
fn Tracer.merge_into(edit self, site: Site, holder: Value, source: Value) {
  @join_collections(site, holder, source)
  for slot in @slots_of(source) {
    if slot is :named(name) {
      key = values.of(:text(name))
      @write_key(site, holder, key, @load(source, slot).influenced_by(source.influences))
      @note_presence(site, holder, name, @presence(site, source, key))
    }
  }

  if @slots_of(source).has(:other) or not @inputs_in(source).is_empty() {
    var keys = @load(source, :keys).influenced_by(@unnamed_members(source))
    keys.shapes.add(:scalar)
    @write_key(site, holder, keys, @load(source, :other))
    @copy_inputs(holder, source)
  }

  if @slots_of(source).has(:cells) { @store(holder, :cells, @load(source, :cells)) }
}

type Search =
  | membership  // `in`
  | method      // `index`, `count` or `remove`
  | attribute   // `hasattr`

// `needle in haystack`, which doesn't depend on the order, or on the values of a dict.
fn Tracer.search(
  edit self,
  site: Site,
  needle: Value,
  haystack: Value,
  search: Search,
) -> Influences {
  viewed = if needle.is_known_text() { @viewed_dicts(haystack) } else { none }
  searched = if viewed is none { haystack } else { haystack.without_shapes() }
  var items = @stored_values(site, @only(searched, kind => kind is :list | :tuple | :iterator))
  items.absorb(@load(@only(searched, kind => kind is not :dict), :other))
  if search is not :attribute { items.absorb(@stored_values(site, @named_tuples(searched))) }
  items.absorb(@stored_values(site, @rows_among(searched).without_influences()))
  if @is_own_row(needle, items) and @inputs_in(haystack).is_empty() {
    return @search_own_rows(site, needle.influences.union(items.influences), haystack)
  }

  matching = @search_matching(needle, items, searched)
  (depth, has_stranger) = @search_depth(needle, items, searched)
  input_items = values.of_objects(@inputs_in(searched).filter_map(id => @inputs[id].item))

  var causes = Influences()
  if not needle.is_literal() {
    causes.add_all(@unknown_fields(site, needle, items, searched, search))
    if depth is not :identity {
      causes.add_all(@differences(site, values.any_of([needle, items, input_items]), has_stranger))
    }
  }

  if depth is :contents {
    items.absorb(input_items)
    if not needle.is_known_text() {
      for side in [copy needle, copy searched, copy items] { items.absorb(@aliases(side)) }
    }
  }

  items.absorb(needle)
  causes.add_all(@matched(site, items, depth, matching))
  causes.add_all(@presence(site, viewed else haystack, needle))
  causes.add_all(@note_use(site, @inputs_in(haystack), :compared))
  causes.add_all(@use_rows(site, haystack, :walking))

  // A file or a query is searched a row at a time.
  has_rows = not haystack.files(access => access is :reads).is_empty()
    or @inputs_in(haystack).any(id => not @inputs[id].queries.is_empty())
  if has_rows {
    causes.add_all(@note_use(site, @inputs_in(@listing(site, haystack).items), :compared))
  }

  @read_until(haystack, causes.union(@load(haystack, :order).influences))

  // Whether a record has a field at all can give the field away.
  if not haystack.objects().is_empty() {
    for shape in needle.shapes {
      if shape is :text(name) {
        causes.add_all(@key_read(site, name))
        causes.add_all(@load(@shared_fields(haystack), :named(name)).influences)
      }
    }
  }

  causes
}

fn Tracer.search_matching(self, needle: Value, items: Value, haystack: Value) -> Matching {
  if needle.is_literal() { return Matching {} }

  is_hashed = @is_set(haystack)
    or haystack.objects().any(id => @object(id).kind is not :list | :tuple | :iterator)
  methods = if is_hashed { equality + hashing } else { equality }
  @matching(methods, [needle, items, @load(haystack, :keys)], haystack)
}

fn Tracer.is_record(self, id: Int) -> Bool {
  match @object(id).kind {
    :list | :tuple => false
    :input | :opaque =>
      @object(id).inputs.any(each => not @inputs[each].is_field_value() or @inputs[each].has_keys)
    else => true
  }
}

// Whether it's a list or a tuple, or a data class that's wrapped around a record.
fn Tracer.is_wrapper(self, id: Int) -> Bool {
  if @object(id).kind is :list | :tuple { return true }

  not @has_id(id) and @fields_behind(id, "__eq__").any(name => {
    @load(values.of(:object(id)), :named(name)).objects().any(held => @is_record(held))
  })
}

// The records that it may be, or may hold in wrappers.
fn Tracer.records_in(self, value: Value) -> Set<Int> {
  parts = graph.reachable(value.objects(), id => if @is_wrapper(id) {
    @object(id).held_objects()
  } else {
    []
  })

  parts.filter(id => @is_record(id) and not @is_wrapper(id))
}

// A record that's looked for among items from somewhere else may meet a copy of itself. Also
// returns whether one side has a record that the other doesn't.
fn Tracer.search_depth(self, needle: Value, items: Value, haystack: Value) -> (Depth, Bool) {
  // A text may be a piece of a file that records were saved in.
  is_file = @inputs_in(haystack).any(id => @inputs[id].origin is :file and @inputs[id].root == id)
  if is_file and needle.is_known_text() { return (:contents, false) }

  sought = @records_in(needle)
  var held = @records_in(items)
  for id in @inputs_in(haystack) { held.add(@inputs[id].item else id) }
  if sought.is_empty() or held.is_empty() { return (:identity, false) }

  records = sought.union(held)
  has_stranger = records.any(id => {
    sought.has(id) != held.has(id) and @inputs.get(id)?.origin is not some(:caller)
  })

  if has_stranger or records.any(id => @object(@inputs.get(id)?.root else id).is_deep_copied) {
    return (:contents, has_stranger)
  }

  is_own = sought == held and sought.all(id => @object(id).kind is :input | :instance)
  (if is_own and @source_count(sought) <= 1 { :identity } else { :compared }, false)
}

// How many inputs the present script may have got these records from. Those that an earlier script
// made only stand for what it saved.
fn Tracer.source_count(self, records: Set<Int>) -> Int {
  began = @runs[@turn].scopes.last() else panic("the script is running, or has been run")
  roots = Set.of(records.filter_map(id => @inputs.get(id)?.root))
  roots.count(root => root > began and not @inputs[root].is_reread)
}
