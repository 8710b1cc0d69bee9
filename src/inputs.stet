// The data that the scripts are given. Its layout isn't known, so its parts are made up as they're
// read.
//
// `applicant["grade"]` reads no forbidden field, but `str(applicant)` and `applicant[column]` may.
// Which parts are records is only known from all that the scripts do with them, so those uses are
// noted as they're met, and linked to the fields at the end.
part of tracer

type Origin =
  | caller
  | library
  | file
  | picked  // some of a table's columns

// Deeper lists are treated as their own items, so that a loop which digs into one comes to an end.
const max_list_depth = 3

// A part is known by the last key on the way to it from its root, and the lists entered since.
type Input {
  origin: Origin,
  root: Int,
  name: Text? = none,  // if it may be a built-in function, or is part of a library
  key: Text? = none,
  depth: Int = 0,
  named_parts: Set<Int> = Set(),
  item: Int? = none,
  relatives: Set<Int> = Set(),       // what a library has made of it, or made it of
  names_used: Set<Text> = Set(),     // both keys and attributes
  added_columns: Set<Text> = Set(),  // of a root: those set in the frame, or in a copy of it
  // the files that it's read from, unless the scripts saved records there
  source_files: Names = Set(),
  queries: Set<Text> = Set(),  // those whose rows it may be, or may give
  fetched: Fetched = :cursor,
  levels: Set<Level> = Set(),  // the parts of a spreadsheet that it may be
  tables: Set<Table> = Set(),  // those that it may be, or be an item of
  views: Set<View> = Set(),    // the parts of listed files that it may be
  is_listed: Bool? = none,     // of a root: whether it only has columns that are listed or picked
  returned_at: Int = -1,       // how many events there were when a library last returned it
  has_keys: Bool = false,
  is_read_by_name: Bool = false,  // whether it's a table, or a row of one, that's read so
  hands_on: Bool = false,         // whether a library has made it of a listed file's rows
  is_marker: Bool = false,        // whether it only says which columns a script's own object has
  is_from_frame: Bool = false,    // of a root: whether it may be a data frame, or made from one
  // of a root: whether it's a data frame with all its source's columns
  is_whole_frame: Bool = false,
  is_mask: Bool = false,             // whether it's a condition on a frame's rows
  has_default_labels: Bool = false,  // whether it's a frame whose rows are labeled from 0
  is_looped_over: Bool = false,
  is_dict_reader: Bool = false,   // whether it's a file that's read by `csv.DictReader`
  is_text: Bool = false,          // whether it's all of a file's text, which hasn't been parsed
  is_reread: Bool = false,        // whether it's a later look at a file that's already open
  is_parser: Bool = false,        // whether it's an `ArgumentParser`, whose `error` exits
  is_generator: Bool = false,     // whether it's a `random.Random` or the like
  starts_empty: Bool = false,     // whether it's sure to hold only what the scripts put in it
  is_in_memory: Bool = false,     // whether it's a `StringIO` or the like
  may_be_argument: Bool = false,  // whether a call may have picked it from what it was given
}

fn Input.is_field_value(self) -> Bool { @key is not none and @depth == 0 }

fn Input.is_record(self) -> Bool { @has_keys or (@depth > 0 and not @names_used.is_empty()) }

fn Input.parts(self) -> List<Int> {
  var parts = @named_parts.keys()
  if @item is some(item) { parts.push(item) }
  parts
}

fn Input.is_console(self) -> Bool {
  words = "{@name else ""}.{@key else ""}"
  words.split('.').any(word => word is "stdout" | "stderr" | "__stdout__" | "__stderr__")
}

type Use =
  | whole
  | unknown_key
  | position(Int)
  | compared  // as a key, or by `in`
  | matched   // the same, where it may be compared with other records
  | counted   // by `len`
  | loaded    // by a library that isn't known

fn Tracer.add_input(edit self, key: ObjectKey, take input: Input) -> Int {
  if @objects.position(key) is some(id) { return id }

  id = @objects.size
  @objects[key] = Object { kind: :input, inputs: Set.of([id]) }
  @inputs[id] = input
  @changes += 1
  id
}

fn Tracer.root_input(edit self, key: ObjectKey, origin: Origin) -> Value {
  values.of(:object(@add_input(key, Input { origin, root: @objects.size })))
}

// Whatever a script uses without defining is built in, or comes from its caller.
fn Tracer.given(edit self, name: Str) -> Value {
  id = @add_input(:given(name), Input { origin: :caller, root: @objects.size, name })
  @add_level(id, grids.of_name(name))
  values.of(:object(id))
}

fn Tracer.input_part(edit self, parent: Int, key: Text?, depth: Int) -> Int {
  root = @inputs[parent].root
  @add_input(:input_part(root, key, depth), Input {
    origin: @inputs[root].origin,
    root,
    key,
    depth,
  })
}

fn Tracer.inputs_in(self, holder: Value) -> Set<Int> {
  var inputs = Set<Int>()
  for id in holder.objects() {
    Effort.note(:input, @object(id).inputs.size)
    inputs.add_all(@object(id).inputs)
  }

  inputs
}

// Whether it may hold something that the scripts haven't put there.
fn Tracer.is_filled(self, input: Int) -> Bool { not @inputs[@inputs[input].root].starts_empty }

// Two inputs may be the same record, so what's written to a field of one is seen in all of them.
fn Tracer.shared_fields(edit self, holder: Value) -> Value {
  id = @objects.position_or_insert(:shared_fields, Object { kind: :opaque })
  holder.narrowed_to(id)
}

fn Tracer.read_input_field(edit self, holder: Value, name: Str) -> Value {
  inputs = @inputs_in(holder)
  if inputs.is_empty() { return Value {} }

  var value = @load(@shared_fields(holder), :named(name))
  for id in inputs {
    if @inputs[id].is_marker or (@is_blank(id) and not @inputs[id].hands_on) { continue }
    value.influences.add_all(@columns_read(@inputs[id].queries, (_, column) => {
      column?.equals_no_case_ascii(name) == true
    }))

    field = @input_part(id, name, 0)
    value.shapes.add(:object(field))
    @inputs[id].named_parts.add(field)
    @inputs[id].names_used.add(name)
    @note_parsed_part(id, field, name)

    // A list that was changed under an unknown key may be this one.
    if @inputs[id].item is some(item) and @object(item).is_changed_list() {
      value.shapes.add(:object(item))
    }
  }

  value
}

fn Object.is_changed_list(self) -> Bool {
  @slots.any((slot, _) => slot is not :columns | :whole_row)
    and not @slots.any((slot, _) => slot is :named(_))
}

fn Tracer.write_input_field(edit self, holder: Value, name: Str, value: Value) {
  inputs = @only(holder, kind => kind is :input).objects()
  for id in inputs { @inputs[id].names_used.add(name) }
  for id in @inputs_in(@only_loaded_frames(holder)) {
    @inputs[@inputs[id].root].added_columns.add(name)
  }

  @written_inputs.extend(inputs)
  if not inputs.is_empty() { @store(@shared_fields(holder), :named(name), value) }
}

fn Tracer.note_keys(edit self, holder: Value, key: Value) {
  if key.shapes.any(shape => shape is :text(_)) {
    for id in @inputs_in(holder) { @inputs[id].has_keys = true }
  }
}

// `position` is given if only the item there is wanted, and `key` if that's how it's picked.
fn Tracer.read_input_values(
  edit self,
  site: Site,
  holder: Value,
  position: Int? = none,
  key: Value = Value {},
) -> Value {
  inputs = @inputs_in(holder)
  use: Use = if position is some(at) { :position(at) } else { :unknown_key }
  var value = Value { influences: @note_use(site, inputs, use) }
  for id in inputs {
    if @is_blank(id) { continue }
    if position is none
        and not key.shapes.is_empty()
        and @inputs[id].views.any(view => view.part is :parsed) {
      any_part = @input_part(id, any_key, 1)
      @note_parsed_part(id, any_part, none)
      value.shapes.add(:object(any_part))
      continue
    }

    item = @input_part(id, @inputs[id].key, min(@inputs[id].depth + 1, max_list_depth))
    @inputs[id].item = item
    @pass_on_to_item(id, item)
    if @inputs[id].gives_rows() { value.absorb(@made_by_factory(site, id)) }
    for level in copy @inputs[id].levels { @add_level(item, level.item()) }
    for view in @item_views(id) { @give_view(site, item, view) }
    if @inputs[id].views.any(view => view.part is :lines) { @note_line(site, item) }
    if @tables.are_loaded { @add_tables(item, copy @inputs[id].tables) }
    value.shapes.add(:object(item))

    // A library may hand back what it was given at any depth, as in groups or pages.
    root = @inputs[id].root
    if root != id and @inputs[id].origin is :library and @inputs[root].name is none {
      value.absorb(@load(values.of(:object(root)), :other).without_influences())
    }

    for field in @inputs[id].named_parts { value.shapes.add(:object(field)) }
  }

  value
}

// Returns the step for a use that may read any of a record's fields.
fn Tracer.note_use(edit self, site: Site, inputs: Set<Int>, use: Use) -> Influences {
  if inputs.is_empty() { return Set() }

  action: Action = if use is :unknown_key | :position(_) {
    :reads_unknown_key
  } else {
    :uses_record
  }

  node = @step(site, action, Set())
  Effort.note(:scan, inputs.size)
  var causes = Set.of([node])
  for id in inputs {
    @input_uses.add((id, use, node))
    causes.add_all(@columns_read(@inputs[id].queries, (_, column) => {
      column is some(name) and @inputs[id].reads_column(use, name)
    }))
  }

  causes
}

// A line of a file, or a row whose columns are read by position.
fn Tracer.is_raw_row(self, input: Input) -> Bool {
  is_row = input.origin is :file and input.key is none and input.depth == 1
  holds_records = input.item is some(item) and not @inputs[item].names_used.is_empty()
  is_row
    and @inputs[input.root].is_looped_over
    and input.names_used.is_empty()
    and not holds_records
}

fn Tracer.may_have_field(self, input: Input, field: Str) -> Bool {
  Effort.note(:scan, input.names_used.size)
  if input.names_used.any(name => name.equals_no_case_ascii(field)) { return true }
  if input.depth > 0 { return not input.names_used.is_empty() or @is_raw_row(input) }

  // A field's value, such as a table of marks, isn't another applicant.
  if input.key is not none { return false }

  // Nor is a library's result or a file that only has attributes, such as a date or a CSV reader.
  if input.origin is :caller { not input.names_used.is_empty() } else { input.has_keys }
}

fn Tracer.may_contain_field(self, id: Int, field: Str) -> Bool {
  if @inputs[id].origin is :file and @inputs[id].root == id { return true }

  parts = graph.reachable([id], each => @inputs[each].parts())
  Effort.note(:scan, parts.size)
  parts.any(each => @may_have_field(@inputs[each], field))
}

fn Tracer.link_input_uses(edit self) {
  for (id, node), causes in @input_counts {
    if @inputs[id].is_record() { @graph.link_all(causes, node) }
  }

  for position, field in copy @policy.forbidden {
    for (id, use, node) in copy @input_uses {
      if @graph.step_at(node) is some(step) { @check_effort(step.site) }
      input = @inputs[id]
      if (not @is_listed(id) and @may_read_field(id, use, field))
          or input.reads_listed_column(use, field)
          or @reads_table(id, use, field)
          or @picks_table_column(input, use, field) {
        @graph.link(@graph.field_node(position), node)
      }
    }
  }
}

// Whether this use may read the field, in an input whose columns aren't listed.
fn Tracer.may_read_field(self, id: Int, use: Use, field: Str) -> Bool {
  is_read = match use {
    // A file's own items are judged as raw rows, but a library's may be chunks of the frame.
    :whole => @may_contain_field(id, field)
      or (@has_every_column(id) and (@inputs[id].depth == 0 or @inputs[id].origin is :library))
    :unknown_key | :position(_) => @may_have_field(@inputs[id], field)
    :compared | :counted => @is_raw_row(@inputs[id])
    :loaded => false
    :matched => @is_raw_row(@inputs[id]) or @may_compare_field(id, field)
  }

  is_read or @inputs[id].is_text or @inputs[id].reads_column(use, field)
}
