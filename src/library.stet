// Calls of code that isn't in the scripts.
part of tracer

// `receiver` is what a method is called on. For a function it's the package, which stands for the
// state that it keeps, such as a random seed.
type LibraryCall {
  site: Site,
  name: Text,
  receiver: Value,
  arguments: Arguments,
  is_method: Bool,
  retraces: Int? = none,  // the iterator that it first made, if its work is being traced again
}

// A site for the steps and objects that mustn't be taken for a call's own.
fn beside(site: Site) -> Site { Site { ..site, serial: -1 - site.serial } }

fn LibraryCall.package(self) -> Str { models.package_of(@name) }

fn LibraryCall.verb(self) -> Str { models.verb_of(@name) }

fn LibraryCall.argument(self, position: Int) -> Value { @arguments.at(position) else Value {} }

// What the call works on: a method's receiver, or a function's first argument.
fn LibraryCall.subject(self) -> Value {
  if @is_method { @receiver } else { @argument(0) }
}

fn LibraryCall.operands(self) -> Value {
  var operands = @arguments.any_value()
  if @is_method { operands.absorb(@receiver) }

  operands
}

// Some calls differ in this from the others that have their model.
fn LibraryCall.may_raise(self, model: Model) -> Bool {
  match @name {
    "replace" if @argument(1).has_scalar() => false  // a text's
    "zip" => @arguments.keywords.has("strict")
    "encode" => @argument(0).shapes.any(shape => shape is not :text("utf-8" | "utf8" | "UTF-8"))
    else => model.may_raise() or @name.starts_with("statistics.")
  }
}

// What `format` puts in the hole with this label.
fn LibraryCall.filler(self, label: Str) -> Value {
  if label.is_empty() { return @arguments.last() }
  if label.to_int() is some(position) { return @argument(position) }

  @arguments.keywords.get(label) else Value {}
}

fn Tracer.library(edit self, name: Str) -> Value {
  if name == "sys.stdin" {
    var file = @root_input(:library(name), :file)
    file.shapes.add(:file(none, :reads))
    return file
  }

  if name is "os.sep" | "os.path.sep" { return values.of(:text("/")) }

  var value = @root_input(:library(name), :library)
  for id in value.objects() {
    @inputs[id].name = name
    @inputs[id].starts_empty = name is "typing.NamedTuple" | "typing.Generic" | "abc.ABC"
  }

  if name == "sys.stdout" { value.absorb(@files.redirected) }

  value
}

fn Tracer.call_library(edit self, site: Site, name: Str, arguments: Arguments) -> Value {
  receiver = @library(models.package_of(name))
  call = LibraryCall { site, name, receiver, arguments, is_method: false }

  // `zip_longest` pairs a sheet's short rows with its heading, as `zip` does its full ones. The
  // others like it would lose track of the columns.
  model = models.of_function(name.trim_prefix("builtins."))
  if model.regroups()
      and (@is_from_row(call.operands()) or not @rows_among(call.operands()).shapes.is_empty()) {
    return @call_model(if name == "itertools.zip_longest" { :zip } else { :unknown }, call)
  }

  @call_model(model, call)
}

fn Tracer.call_model(edit self, model: Model, call: LibraryCall) -> Value {
  began = @progress()
  var result = @draw_and_apply(model, call)
  if @is_beyond(model, call) { result.absorb(@call_beyond(model, call)) }
  @read_by_library(model, call)
  result.influences.add_all(@call_on_sheet(model, call))
  result.absorb(@call_on_series(model, call))

  may_give_text = model is :formatting | :format | :strip
    or (model is :unknown and call.operands().objects().is_empty())
  if may_give_text { result.shapes.extend(@pieces_of(call.site, call.operands())) }

  // A template's holes are looked up in the dict that fills them.
  fillers = match call.name {
    "format" => call.arguments.spread_keywords
    "format_map" => call.arguments.at(0)
    else => none
  }

  if fillers is some(dict) { @may_miss(call.site, dict, Value {}) }
  if call.name == "csv.DictWriter" { @note_heading(call, result) }
  if call.verb() is "writerow" | "writerows" { @may_refuse_rows(call) }
  if call.may_raise(model) {
    lengths = if model is :zip { @members(result) } else { Influences() }
    @may_fail(call.site, result.influences.union(call.operands().influences).union(lengths))
  }

  if model.is_lazy() { @deferred(result, :library(model, call), began) } else { result }
}

// Whether the call has more to it than its model knows of. A method is only modeled by its name, so
// it may be a library's own, as in `table.sort("surname")` or `total = marks.add(bonus)`.
fn Tracer.is_beyond(self, model: Model, call: LibraryCall) -> Bool {
  arguments = call.arguments
  may_be_library = not @only(call.receiver, kind => kind is :input | :opaque).shapes.is_empty()
  if model.returns_none() and may_be_library and not arguments.is_result_unused { return true }

  (count, keywords) = model.parameters(call.is_method) else return false
  arguments.positional.size > count
    or arguments.keywords.any((name, _) => not keywords.words().has(name))
}

// What such a call gives or changes depends on all of its arguments.
fn Tracer.call_beyond(edit self, model: Model, call: LibraryCall) -> Value {
  site = call.site
  var causes = @whole(site, call.arguments.any_value())
  causes.add_all(@mentioned_fields(site, call.arguments))
  causes.add_all(@call_back(call, Value {}, Listing {}))
  node = @step(site, :calls(call.name), causes)
  if call.is_method and (call.arguments.is_result_unused or model is :pop | :popitem) {
    @may_change(call, call.receiver, node)
  }

  var result = @library_result(site).after(node)
  if model.returns_none() { result.absorb(call.receiver) }
  result
}

fn Tracer.may_change(edit self, call: LibraryCall, changed: Value, node: Int) {
  change = Value {}.after(@change(call.site, :may_change(call.name), changed, Set.of([node])))
  for slot in [Slot.other, :members, :order] { @alter(call.site, changed, slot, change) }
  @shift_cells(changed, :moved)
  if frames.overwrites_rows(call.name) { @expose_decisions(changed) }
}

// Says which code traces each model. One that takes more than an expression has its own function.
fn Tracer.apply(edit self, model: Model, call: LibraryCall) -> Value {
  site = call.site
  match model {
    :output => @output(call, @standard_output())
    :log if call.name == "error" and @is_parser(call.receiver) => @exit(site)
    :log => @output(call, @load(@logs(), :other))
    :log_handler => @add_log(call)
    :to_csv => @save_table(call)
    :file_type =>
      @open_path(site, Value {}, @parameter(call, 0, ["mode"]) else values.of(:text("r")))
    :add_argument => @add_argument(call)
    :calculation => values.scalar(@whole(site, call.operands())).chosen_by(call.operands().choices)
    :formatting => values.scalar(@whole(site, call.operands()))
    :unchanged => call.subject().influenced_by(call.arguments.any_value().influences)
    :settings => @make_parser(call)
    :query => @run_query(call)
    :unfollowable => @refuse(site, call.name)
    :len => @length(call)
    :isinstance if call.name == "type" => @type_of(call.operands())
    :isinstance => values.scalar(call.operands().influences)
    :sum => @total(call)
    :max => @extreme(call)
    :next => @next(call)
    :range => @list_of_scalars(call)
    :list => @copy_items(site, call.subject(), @subject_listing(call))
    :set => @make_set(call)
    :sorted => @make_list(site, @sorted(call, call.subject()))
    :nlargest => @best_few(call)
    :iter if call.arguments.positional.size == 2 => @call_unknown(call, may_change_arguments: false)
    :iter => @make_iterator(site, @subject_listing(call))
    :enumerate => @enumerate(call)
    :zip => @zip(call)
    :map => @map(call)
    :filter => @filter(call)
    :groupby => @groupby(call)
    :combinations => @combinations(call)
    :product => @product(call)
    :tee => @tee(call)
    :flatten => @flatten(call)
    :choice => @pick(site, @sample(call))
    :sample => @make_list(site, @sample(call))
    :shuffle => @shuffle(call)
    :sort => @sort(call)
    :reverse => @reverse(call)
    :append => @add_items(call, Listing { items: call.argument(0) })
    :insert =>
      @add_items(call, Listing { items: call.argument(1), order: @whole(site, call.argument(0)) })
    :extend => @add_items(call, @listing(site, call.argument(0)))
    :add => @add_items(call, @as_set(site, call.receiver, Listing { items: call.argument(0) }))
    :remove => @remove(call)
    :index => @find_column(call)
      else @as_column(call, values.scalar(@find(call).union(@order_of(call.receiver))))
    :count => values.scalar(@find(call))
    :dict => @make_dict(site, call.subject(), call.arguments)
    :defaultdict => @make_defaultdict(call)
    :update => @update_method(call)
    :get => @get(call)
    :setdefault => @setdefault(call)
    :pop => @pop(call)
    :popitem => @entry_of(call).influenced_by(@pop(call).influences)
    :keys => @view(call, @keys_of(call.receiver))
    :values => @view(call, @read_values(site, call.receiver, key: values.of(:scalar)))
    :items => @view(call, @entry_of(call))
    :duplicate => @call_copy(call)
    :getattr => @call_getattr(call)
    :setattr => @call_setattr(call)
    :hasattr => values.scalar(@search(site, call.argument(1), call.argument(0), :attribute))
    :vars => call.arguments.at(0) else @refuse(site, "vars")
    :itemgetter => @make_getter(call)
    :exit => @exit(site)
    :dataclass => @define_dataclass(call)
    :decorator if not @only(call.subject(), kind => not kind.is_data()).shapes.is_empty() =>
      call.subject()
    :decorator | :wraps => @library("functools.cache")  // a decorator that changes nothing
    :staticmethod => @set_role(call, :static_method)
    :classmethod => @set_role(call, :class_method)
    :property => @set_role(call, :property)
    :namedtuple => @define_namedtuple(call)
    :replace => @replace_fields(call)
    // An object that isn't a `Path` may have a method of the same name.
    :abspath if call.is_method and not call.receiver.objects().is_empty() =>
      @call_unknown(call, may_change_arguments: true)
    :joinpath => @text_result(call, file_names.ending_with(call.arguments.last()))
    :abspath => @text_result(call, file_names.ending_with(call.subject()))
    :format => @text_result(call, file_names.filled(call.receiver, label => call.filler(label)))
    :strip => stripped(call)
    :open => @open_file(call)
    :read_csv => @read_csv(call)
    :read_text => @read_text(call)
    :splitlines => @make_list(site, @listing(site, @without_text(call.receiver)))
    :write_text => @write_text(call, @open_path(site, call.receiver, values.of(:text("w"))))
    :shelve => @open_shelf(call)
    :string_io => @make_buffer(call)
    :loads if call.name == "json.loads" => @parse_lines(call, @parse_file(call), :parsed)
    :loads => @parse_file(call)
    :reader => @make_reader(call)
    :load => @load_file(call)
    :seek => @seek(call)
    :print => @write_text(call, @keyword(site, call.arguments, "file") else @standard_output())
    :write => @write_method(call)
    :writerow => @write_rows(call, Listing { items: call.argument(0) })
    :writerows => @write_rows(call, @listing(site, call.argument(0)))
    :dump => @dump(call)
    :partial => @make_partial(call)
    :unknown => @call_on_frame(call) else @call_unknown(call, may_change_arguments: true)
  }
}

fn Tracer.exit(edit self, site: Site) -> Value {
  @may_exit(:raised("SystemExit"), @effect(site, :exits, Set()))
  Value {}
}

fn Tracer.make_parser(edit self, call: LibraryCall) -> Value {
  parser = @library_result(call.site)
  for id in parser.objects() { @inputs[id].is_parser = true }
  parser
}

fn Tracer.is_parser(self, value: Value) -> Bool {
  value.objects().any(id => @inputs.get(id)?.is_parser == true)
}

fn Tracer.text_result(edit self, call: LibraryCall, take shapes: Set<Shape>) -> Value {
  Value { influences: @whole(call.site, call.operands()), shapes }
}

// A text is still known after `strip` if that can't have taken anything off.
fn stripped(call: LibraryCall) -> Value {
  removed = call.arguments.at(0) else values.of(:text(" \t\r\n"))
  shapes = call.receiver.shapes.map(shape => match shape {
    :text(text) | :path(text) if removed.shapes.any(each => may_strip(text, each)) => Shape.scalar
    else => copy shape
  })

  call.receiver.with_shapes(Set.of(shapes)).influenced_by(removed.influences)
}

fn may_strip(text: Str, removed: Shape) -> Bool {
  :text(set) = removed else return true
  set.char_list().any(each => text.starts_with("{each}") or text.ends_with("{each}"))
}

fn Tracer.refuse(edit self, site: Site, what: Str) -> Value {
  if @refusal is none { @refusal = Unfollowable { site, what } }

  Value {}
}

fn Tracer.library_result(edit self, site: Site) -> Value {
  result = @root_input(:made(@frame.scope, site, :input), :library)
  for id in result.objects() { @inputs[id].returned_at = @events.size }

  result
}

// A library may call a function that it's given, on the other arguments or their items.
fn Tracer.call_back(edit self, call: LibraryCall, data: Value, listing: Listing) -> Influences {
  site = call.site
  given = call.arguments.any_value()
  callbacks = Value { shapes: given.shapes.filter(shape => @is_callback(shape)) }
  if callbacks.shapes.is_empty() { return Set() }

  var passed = @library_result(site).influenced_by(given.influences)
  passed.absorb(data)
  passed.absorb(listing.items)
  arguments = @side_by_side(call, listing.items) else Arguments { spread: passed }

  outer = copy @files.trial
  command = @command_given(call)
  if command is some(defined_at) { @files.trial = Trial { command: defined_at, site } }
  result = if command is not none or models.runs_once(call.name) {
    @call(site, callbacks, arguments)
  } else {
    @call_on_each(site, callbacks, arguments, listing)
  }

  @files.trial = outer
  @keep_choices(site, @choose_item(site, result))
  @whole(site, result)
}

// What a function gets from `starmap`, or from a pool's `map` over several lists.
fn Tracer.side_by_side(edit self, call: LibraryCall, items: Value) -> Arguments? {
  if not call.argument(0).shapes.any(shape => @is_callback(shape)) { return none }

  match call.verb() {
    "map" if call.arguments.positional.size > 2 => @line_up(call, 1).0
    "starmap" if items.objects() is [id] and @object(id).kind is :tuple => {
      var arguments = Arguments {}
      @spread(call.site, items, edit arguments)
      arguments
    }
    else => none
  }
}

// Where it's defined, if the call is only given a command, as a decorator is.
fn Tracer.command_given(self, call: LibraryCall) -> Site? {
  [argument] = call.arguments.positional else return none
  [id] = @only(argument, kind => kind is :function).objects() else return none
  definition = @closures[id].definition
  if definition.function.is_command() { definition.site } else { none }
}

fn Tracer.is_callback(self, shape: Shape) -> Bool {
  shape is :method(_, _)
    or (shape is :object(id) and @object(id).kind is :function | :getter | :partial)
}
