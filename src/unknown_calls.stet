// Calls of a library that have no model. Nothing is known about such a call, so its result depends
// on all that it's given, and may be any of it. If the result is thrown away, the call must be
// there to change something.
part of tracer

// What such a call is given.
type Operands {
  all: Value,
  data: Value,       // leaving out functions, classes and modules
  listing: Listing,  // of that data
  items: Value,      // the data among the listing's items, with no influences
}

// What's been learned of such a call by the time that its step is made.
type UnknownCall {
  node: Int,  // the step, which stands for all that the call reads
  use: FileUse,
  files: Names,
  hands_on_listed: Bool,  // whether it only hands on a listed file's rows
  is_paired: Bool,        // whether it makes a table of such rows and their heading
  earlier_draws: Int,     // how many draws came before its own, and those of its callbacks
}

// The stages have to go in this order. The call reads before it writes, or it would see its own
// changes. And what its result may be can only be gathered once that's been classified.
fn Tracer.call_unknown(edit self, call: LibraryCall, may_change_arguments: Bool) -> Value {
  operands = @operands_of(call)
  unknown = @read_for_unknown(call, operands)
  @write_for_unknown(call, unknown, may_change_arguments)
  result = @make_unknown_result(call, operands.all)
  picked = @classify_result(call, unknown, operands.all, result)
  if unknown.is_paired { return result.after(unknown.node) }

  value = @with_handed_back(call, unknown, operands, result).after(unknown.node)
  values.any_of([value.influenced_by(picked), @one_row_made(call.site)])
}

fn Tracer.operands_of(edit self, call: LibraryCall) -> Operands {
  all = call.operands()
  data = @only(all, kind => kind.is_data())
  event_count = @events.size
  listing = @listing(call.site, data)
  var items = @only(listing.items, kind => kind.is_data()).without_influences()

  // A row factory is traced again wherever the result's rows are read.
  for event in @events[event_count..] {
    if event is :made(id) { items.shapes.swap_remove(:object(id)) }
  }

  Operands { all, data, listing, items }
}

// Gathers all that the call may read, and makes its step from that.
fn Tracer.read_for_unknown(edit self, call: LibraryCall, operands: Operands) -> UnknownCall {
  site = call.site
  var causes = @whole(site, operands.all).union(@whole(site, call.receiver))
  causes.add_all(@mentioned_fields(site, call.arguments))
  causes.add_all(@run_sql(call))

  earlier_draws = @generators.draws.size
  hands_on_listed = @hands_on_listed(call, operands.items)
  passed = if hands_on_listed { Value {} } else { operands.data.without_influences() }
  causes.add_all(@call_back(call, passed, Listing { ..operands.listing, items: operands.items }))

  is_on_text = call.is_method and call.receiver.objects().is_empty()
  use = models.file_use(call.name, is_on_text)
  files = if use is :unsure | :opens | :reads | :writes { @files_given(call, use) } else { Names() }

  // A call that keeps the columns apart doesn't use whole rows. That takes back some of the causes
  // above, so it has to come after them.
  is_paired = not @paired_table(call).is_empty()
  keeps_columns = hands_on_listed
    or is_paired
    or not @opened_books(call, files).is_empty()
    or not @kept_table(call).is_empty()
  if keeps_columns or @is_on_workbook(call) or @hands_on_rows(call) {
    causes = @without_row_uses(site, causes)
  }

  if not keeps_columns { causes.add_all(@use_given_views(call)) }
  causes.add_all(@library_reads(call, use, files))

  // This comes last, since how much the call draws may go by any of the other causes.
  causes.add_all(@may_draw(site, @generators_in(call.arguments.any_value()), causes))
  node = @step(site, :calls(call.name), causes)
  UnknownCall { node, use, files, hands_on_listed, is_paired, earlier_draws }
}

// Traces what the call may do to files, to decisions and to what it's given.
fn Tracer.write_for_unknown(
  edit self,
  call: LibraryCall,
  unknown: UnknownCall,
  may_change_arguments: Bool,
) {
  @library_writes(call, unknown.use, unknown.files, unknown.node)
  @decide_keywords(call)
  if models.joins_arguments(call.name) { @join_all(call.site, call.arguments.positional) }

  // A function that saves a file has done its work by that.
  is_saving =
    unknown.use is :writes and not call.is_method and not @files_given(call, :unsure).is_empty()
  changes_subject = models.changes_subject(call.name)
  if changes_subject or (call.arguments.is_result_unused and not is_saving) {
    is_shown = frames.only_shows(call.name) and @may_come_from_frame(call.receiver)
    var changed = if is_shown { Value {} } else { copy call.receiver }
    if may_change_arguments { changed.absorb(@changeable(call.site, call.arguments)) }
    @may_change(call, changed, unknown.node)
  }

  // What's pushed or put can be got back, and is still the same object.
  if changes_subject {
    item = call.argument(if call.is_method { 0 } else { 1 })
    @keep_in(call.site, call.subject(), :other, item)
    @store(call.subject(), :other, item.without_influences())
  }
}

// The collections and records among the arguments, and their items. A field's value is taken to be
// a number or a text, unless it's the first argument.
fn Tracer.changeable(edit self, site: Site, arguments: Arguments) -> Value {
  var changed =
    @only(arguments.any_value(), kind => kind.is_data() and kind is not :tuple | :opaque)
  changed.shapes.retain(
    shape => not (shape is :object(id)
      and @inputs.get(id) is some(input)
      and input.is_field_value())
  )
  changed.absorb(@only(arguments.at(0) else Value {}, kind => kind is :input))

  // A frame may be a copy, and a change to it leaves the columns that it was made from alone.
  frame = @only_loaded_frames(arguments.at(0) else Value {})
  items = @listing(site, changed.with_shapes(changed.shapes.difference(frame.shapes))).items
  changed.absorb(frame)
  for id in items.objects() {
    if not (@inputs.get(id) is some(input) and input.is_field_value()) {
      changed.shapes.add(:object(id))
    }
  }

  changed.without_influences()
}

// The input that stands for whatever the call makes.
fn Tracer.make_unknown_result(edit self, call: LibraryCall, operands: Value) -> Value {
  result = @library_result(call.site)
  starts_empty = models.makes_container(call.name)
    and operands.objects().all(id => models.makes_container(@inputs.get(id)?.name else ""))
  is_bounded = models.size_limit(call.name) is some((position, keyword))
    and @parameter(call, position, [keyword]) is not none
  for id in result.objects() {
    @inputs[id].starts_empty = starts_empty
    @object(id).is_bounded = is_bounded
    @inputs[id].may_be_argument = operands.shapes.any(shape => @is_callback(shape))
    for given in operands.objects() { @object(given).passed_to.add(id) }
  }

  result
}

// Notes whether the result is a query's rows, a frame, a table or a part of a workbook. Returns the
// cells that the call picks by position.
fn Tracer.classify_result(
  edit self,
  call: LibraryCall,
  unknown: UnknownCall,
  operands: Value,
  result: Value,
) -> Influences {
  @relate(result, operands)

  // These two come first, since the rules for tables ask whether it's from a query or a frame.
  @pass_on_queries(call, result)
  @pass_on_frame(call, result)

  // `note_whole_frame` sets a flag afresh, and `keep_columns_readable` may then turn that on.
  @note_whole_frame(call, unknown.use, result)
  var picked = @call_on_table(call, unknown.use, unknown.files, result)
  @keep_columns_readable(call, result)
  @decide_columns(call, result, unknown.node)

  for id in result.objects() { picked.add_all(@call_on_workbook(call, unknown.files, id)) }
  if call.arguments.keywords.get("default_factory") is some(factory) {
    @keep_factory(result, factory)
  }

  picked
}

// Widens the result to cover what the call may hand back: its operands, their items, and the files
// and generators that it has used.
fn Tracer.with_handed_back(
  edit self,
  call: LibraryCall,
  unknown: UnknownCall,
  operands: Operands,
  take result: Value,
) -> Value {
  // What's made from a frame has columns of its own.
  var own_items = @only(operands.items, kind => kind is not :input)
  own_items.shapes.remove_all(@written_columns(@only_loaded_frames(operands.data)).shapes)
  @store(result, :other, own_items)
  if unknown.hands_on_listed { @hand_on(result, operands.listing.items) }

  result.absorb(own_items)
  result.absorb(@only(operands.all, kind => kind is not :input | :opaque))
  if unknown.use is :unsure | :opens and not @is_on_workbook(call) {
    result.shapes.extend(unknown.files.map(name => Shape.file(name, :either)))
  }

  result.shapes.extend(@generators_since(unknown.earlier_draws).map(id => Shape.generator(id)))
  result
}
