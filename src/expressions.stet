part of tracer

fn Tracer.evaluate(edit self, expression: Expression) -> Value {
  @as_address(expression, @evaluate_form(expression))
}

fn Tracer.evaluate_form(edit self, expression: Expression) -> Value {
  site = expression.site
  match expression.form {
    :nothing => values.nothing()
    :text(text) => values.of(:text(text))
    :number(number) => values.of(:number(number))
    // It's only of use as a position in a listed file's row.
    :negative(number) =>
      values.of(if @policy.inputs.is_empty() { :scalar } else { :number(-number) })
    :variable(name) => @fetched(site, @read_variable(site, name))
    :computed(parts) => @compute(site, parts)
    :concatenation(parts) => @concatenate(site, parts)
    :formatted(template, source) => {
      fillers = @evaluate(source)
      text = values.of(:text(template))
      Value {
        influences: @whole(site, fillers),
        shapes: @percent_filled(text, fillers),
      }.with_pieces(@pieces_of(site, values.any_of([text, fillers])))
    }
    :named(target, source) => {
      value = @evaluate(source)
      @assign(target, value)
      value
    }
    :choice(test, choices) => @choose(test, choices)
    :short_circuit(operands) => @short_circuit(operands)
    :attribute(holder, name) => {
      value = @evaluate(holder)
      @may_miss(site, value, values.of(:text(name)))
      @fetched(site, @read_attribute(site, value, name))
    }
    :subscript(holder, key) => {
      value = @evaluate(holder)
      index = @evaluate_key(site, value, key)
      @may_miss(site, value, index)
      @fetched(site, @read_key(site, value, index))
    }
    :slice(holder, bounds) => @read_slice(site, @evaluate(holder), @cut(site, bounds))
    :list(items) => @build_list(site, items)
    :tuple(items) => @build_tuple(site, items)
    :dict(entries) => @build_dict(site, entries)
    :starred(_) => panic("a star is handled by what it's in")
    :operation(operator, operands) =>
      @operate(site, operator, operands.map(each => @evaluate(each)))
    :identical(left, right) =>
      values.scalar(@evaluate(left).influences.union(@evaluate(right).influences))
    :contains(needle, haystack) => @contains(site, @evaluate(needle), @evaluate(haystack))
    :function(function) => @define(site, function)
    :call(callee, arguments) => @evaluate_call(site, callee, arguments, is_result_unused: false)
    :module(name) => @import_module(name)
    :sibling(name) => @import_sibling(site, name)
    :class(class) => @define_class(site, class)
    :inherited_call(receiver, name, arguments) => {
      @call_inherited(site, @evaluate(receiver), name, @evaluate_arguments(arguments))
    }
  }
}

fn Tracer.compute(edit self, site: Site, parts: [Expression]) -> Value {
  var result = values.of(:scalar)
  for each in parts {
    operand = @evaluate(each)
    result.influences.add_all(@whole(site, operand))
    if parts.size == 1 { result.choices.add_all(operand.choices) }
    result.absorb(@as_series(site, operand, is_mask: parts.size > 1 or @is_mask(operand)))
  }

  result
}

fn Tracer.concatenate(edit self, site: Site, parts: [Expression]) -> Value {
  var influences = Influences(), texts = List<Value>()
  for each in parts {
    text = @evaluate(each)
    influences.add_all(@whole(site, text))
    texts.push(text)
  }

  Value { influences, shapes: file_names.concatenated(texts) }.with_pieces(
    @pieces_of(site, values.any_of(texts))
  )
}

fn Tracer.cut(edit self, site: Site, bounds: [Expression?]) -> Cut {
  var causes: Influences? = none, numbers = List<Int?>(), corners = List<Text>()
  for bound in bounds {
    var value = values.nothing()
    if bound is some(expression) {
      value = @evaluate(expression)
      causes = @whole(site, value).union(causes else Set())
      corners.push(
        if value.shapes.keys() is [:text(text) | :address(text)] { copy text } else { "" }
      )
    }

    if value.shapes.is_empty() and value.may_be_none { numbers.push(none) }
    if value.shapes.keys() is [:number(number)] and not value.may_be_none { numbers.push(number) }
  }

  [start, end, step] = numbers else return Cut { causes, corners }
  Cut { causes, bounds: Bounds { start, end, step } }
}

fn Tracer.build_list(edit self, site: Site, items: [Expression]) -> Value {
  list = @make(site, :list)
  for id in list.objects() { @object(id).is_written_out = true }
  var spelled = List<Value>(), choices = Set<Int>()
  for item in items {
    var value = Value {}
    if item.form is :starred(collection) {
      listing = @listing(item.site, @evaluate(collection))
      @join_items(item.site, list, listing.items)
      @fill(list, listing)
    } else {
      value = @evaluate(item)
      choices.add_all(@choices_of(item.site, value))
      @store(list, :other, value)
    }

    spelled.push(value)
  }

  held = spelled.map(item => item.objects()).filter(objects => not objects.is_empty())
  for id in list.objects() {
    @object(id).is_assorted = held.any(objects => objects != held[0])
    if items.any(item => item.form is :starred(_)) { continue }

    if items.size > 1 { @object(id).has_options = true }
    edit known = @object(id).items
    known.grow_to(spelled.size, Value {})
    for at, item in spelled { known[at].absorb(item) }
  }

  @spell_out(list, spelled)
  @keep_choices(site, choices)
  list.chosen_by(choices)
}

fn Tracer.make_tuple(edit self, site: Site, items: [Value]) -> Value {
  tuple = @make(site, :tuple)
  for id in tuple.objects() { @object(id).is_written_out = true }
  for position, item in items { @store(tuple, :position(position), item) }

  @spell_out(tuple, items)
  tuple
}

fn Tracer.build_tuple(edit self, site: Site, items: [Expression]) -> Value {
  if items.any(item => item.form is :starred(_)) { return @build_list(site, items) }

  // A tuple may only be on its way to being unpacked, or to filling a text.
  parts = items.map(item => @evaluate(item))
  var tuple = @make_tuple(site, parts)
  for at, part in parts { tuple.choices.add_all(@choices_of(items[at].site, part)) }

  tuple
}

fn Tracer.build_dict(edit self, site: Site, entries: [Entry]) -> Value {
  var dict = @make(site, :dict)
  for entry in entries {
    if entry.key is some(key) {
      (index, value) = (@evaluate(key), @evaluate(entry.value))
      @keep(key.site, value)
      @write_key(key.site, dict, index, value)
      if key.form is :text(name) and @decision_named(name) is none {
        for id in dict.objects() { @object(id).starts_with_key = true }
      }
    } else {
      var source = @evaluate(entry.value)
      if entries.size > 1 { source = @as_addition(entry.value.site, source) }
      @join_collections(entry.value.site, dict, source)
      @copy_into(dict, source)
      dict.influences.add_all(source.influences)
      dict.choices.add_all(@choices_of(entry.value.site, source))
      if entries.size > 1 { dict.influences.add_all(@shared_keys(site, dict)) }
    }
  }

  if entries.size > 1 and entries.all(entry => entry.key is not none) { @note_options(dict) }
  if entries.all(entry => entry.key is not none)
      and entries.any(entry => entry.key?.form is some(:text("id"))) {
    for id in dict.objects() { @object(id).starts_with_id = true }
  }

  dict
}
