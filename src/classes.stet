// The scripts' own classes. A class is the scope of its body, and its slots are its attributes.
part of tracer

// What Python passes first to a function that's looked up in a class.
type Role = method | static_method | class_method | property

// What a class extends, apart from the scripts' own classes.
type Base =
  | object
  | tuple
  | value  // an enum, a number or a text
  | unknown

type Layout {
  fields: List<Field>,
  base: Base,
  has_other_fields: Bool = false,  // whether it's a named tuple with some that aren't written out
  is_in_order: Bool = true,        // whether it's sure which field takes each cell of a listed row
  is_dataclass: Bool = false,
  generated: Set<Text> = Set(),  // the special methods that `dataclass` has given it
}

fn Tracer.add_class(edit self, site: Site, take scope: Scope, take layout: Layout) -> Int {
  id = @add_scope(:made(@frame.scope, site, :class), scope)
  @object(id).kind = :class
  @layouts[id] = layout
  id
}

fn Tracer.define_class(edit self, site: Site, class: Class) -> Value {
  var bases = Value {}
  for base in class.bases { bases.absorb(@evaluate(base)) }

  definition = Frozen.of(Definition { site, function: class.body })
  scope = Scope { script: site.script, function: definition, is_captured: true }
  id = @add_class(site, scope, Layout { fields: class.fields, base: @library_base(bases) })
  @scopes[id].parents.add(@frame.scope)
  @scopes[@frame.scope].is_captured = true
  @rethrow(site, @enter(Frame { scope: id, conditions: @control() }, class.body.body).exits)

  value = @publish(id)
  own_bases = @only(bases, kind => kind is :class).objects()
  @object(id).classes.extend(own_bases)

  // A library's base class may have any attribute, as an input may, but `str` and the like don't.
  @copy_inputs(value, bases.with_shapes(bases.shapes.filter(shape => {
    not (shape is :object(base) and @inputs.get(base)?.name is some("int" | "float" | "str"))
  })))

  value.influenced_by(bases.influences)
}

fn Tracer.library_base(self, bases: Value) -> Base {
  names = @only(bases, kind => kind is :input)
    .objects()
    .map(id => Text(models.verb_of(@inputs[@inputs[id].root].name else "")))
  if names.all(name => models.is_plain_base(name)) { return :object }

  if names.any(name => models.is_value_base(name)) { return :value }

  if names.has("NamedTuple") { :tuple } else { :unknown }
}

// `dataclass(cls, …)`, or with no class a decorator that keeps the options.
fn Tracer.define_dataclass(edit self, call: LibraryCall) -> Value {
  if call.arguments.at(0) is none {
    arguments = call.arguments.with_first(@library(call.name))
    return @make_partial(LibraryCall { ..call, arguments })
  }

  is_equal = @may_be_on(call, "eq", default: true)
  is_hashed = (is_equal and @may_be_on(call, "frozen")) or @may_be_on(call, "unsafe_hash")
  has_position = not @may_be_on(call, "kw_only")
  for id in @only(call.subject(), kind => kind is :class).objects() {
    edit layout = @layouts[id]
    for edit field in layout.fields { field.has_position = field.has_position else has_position }
    layout.is_dataclass = true
    if is_equal { layout.generated.extend(equality) }
    if is_hashed { layout.generated.extend(hashing) }
  }

  call.subject()
}

fn Tracer.may_be_on(edit self, call: LibraryCall, option: Str, default: Bool = false) -> Bool {
  value = @keyword(call.site, call.arguments, option) else return default
  value.shapes.keys() is not [:number(0)] or (default and not call.arguments.keywords.has(option))
}

// Its ancestors' come first, and keep their places if it has them too. A data class only inherits
// those of other data classes.
fn Tracer.fields_of(self, class: Int) -> List<Field> {
  ancestors = @lineage([class], _ => false)
  is_dataclass = ancestors.any(ancestor => @layouts[ancestor].is_dataclass)
  var fields = Map<Text, Field>()
  for ancestor in reverse ancestors {
    if is_dataclass and not @layouts[ancestor].is_dataclass { continue }
    for field in @layouts[ancestor].fields { fields[field.name] = field }
  }

  fields.values()
}

// `collections.namedtuple(name, fields)`
fn Tracer.define_namedtuple(edit self, call: LibraryCall) -> Value {
  var names = call.argument(1), fields = List<Field>()
  names.absorb(@load(names, :other))
  for shape in names.shapes {
    if shape is :text(text) {
      fields.extend(text.replace(",", " ").words().map(name => Field { name }))
    }
  }

  in_order = @field_names(call.argument(1))
  if in_order is some(known) { fields = known.map(name => Field { name }) }
  if fields.is_empty() { return @call_unknown(call, may_change_arguments: false) }

  has_other_fields = names.shapes.has(:scalar) or not @inputs_in(names).is_empty()
  is_in_order = in_order is not none or names.shapes.keys() is [:text(_)]
  layout = Layout { fields, base: :tuple, has_other_fields, is_in_order }
  class = values.of(:object(@add_class(call.site, Scope { script: call.site.script }, layout)))

  // Any of the fields may have any of the defaults.
  if @keyword(call.site, call.arguments, "defaults") is some(defaults) {
    for field in fields {
      @store(class, :named(field.name), @listing(call.site, defaults).pick())
    }
  }

  class
}

// A class and its ancestors, nearest first. The search doesn't go past a class that's `is_last`.
fn Tracer.lineage(self, classes: [Int], is_last: fn(Int) -> Bool) -> List<Int> {
  found = graph.reachable(classes, id => if is_last(id) { [] } else { @object(id).classes.keys() })
  Effort.note(:scan, found.size)
  found.keys()
}

fn Tracer.class_member(self, classes: [Int], name: Str) -> Value {
  var member = Value {}
  for id in @lineage(classes, id => @object(id).slots.has(:named(name))) {
    member.absorb(@load(values.of(:object(id)), :named(name)))
  }

  member
}

// An input may be an instance of any of the scripts' classes. A library only makes instances of
// those that extend its own, as a database's models do.
fn Tracer.classes_of(self, id: Int) -> List<Int> {
  match @object(id).kind {
    :class => [id]
    :input if @inputs[id].origin is :library => {
      @layouts.keys().filter(class => not @object(class).inputs.is_empty())
    }
    :input => @layouts.keys()
    else => @object(id).classes.keys()
  }
}

// Objects whose attributes are looked up in the same classes. A method is traced once for them all.
type Family { kind: Kind, classes: List<Int>, value: Value }

fn Tracer.families(self, value: Value) -> List<Family> {
  var shapes = Map<(Kind, List<Int>), Set<Shape>>()
  for id in value.objects() {
    classes = @classes_of(id)
    if not classes.is_empty() {
      shapes.get_or_insert((@object(id).kind, classes), Set()).add(:object(id))
    }
  }

  shapes.into_list()
    .map((((kind, classes), each)) => Family { kind, classes, value: value.with_shapes(each) })
}

// Calls what was found in a family's classes.
fn Tracer.call_member(
  edit self,
  site: Site,
  family: Family,
  member: Value,
  arguments: Arguments,
) -> Value {
  chosen = member.influenced_by(family.value.influences)
  var result = member.without_shapes()
  for shape in member.shapes {
    callee = chosen.with_shapes(Set.of([shape]))
    result.absorb(match @role_of(shape) {
      :method if family.kind is not :class =>
        @call(site, callee, arguments.with_first(family.value))
      :method | :static_method => @call(site, callee, arguments)
      :class_method => @call(site, callee, arguments.with_first(values.of_objects(family.classes)))
      :property =>
        @call(site, @call(site, callee, Arguments {}.with_first(family.value)), arguments)
    })
  }

  result
}

fn Tracer.role_of(self, shape: Shape) -> Role {
  if shape is :object(id) and @closures.get(id) is some(closure) {
    closure.role
  } else {
    :static_method
  }
}

// `staticmethod`, `classmethod` or `property`
fn Tracer.set_role(edit self, call: LibraryCall, role: Role) -> Value {
  if call.arguments.positional.size != 1 { return @refuse(call.site, "a property's setter") }

  for id in @only(call.argument(0), kind => kind is :function).objects() {
    @closures[id].role = role
  }

  call.argument(0)
}

fn Tracer.read_members(edit self, site: Site, holder: Value, name: Str) -> Value {
  var value = Value {}
  for family in @families(holder) {
    member = @class_member(family.classes, name)
    value.influences.add_all(member.influences)
    for shape in member.shapes {
      match @role_of(shape) {
        :static_method => _ = value.shapes.add(shape)
        :method | :class_method => for id in family.value.objects() {
          value.shapes.add(:method(id, name))
        }
        :property => {
          getter = holder.with_shapes(Set.of([shape]))
          value.absorb(
            if @decision_named(name) is some(decision) {
              @read_score_property(site, decision, getter, family.value)
            } else {
              @call(site, getter, Arguments {}.with_first(family.value))
            }
          )
        }
      }
    }
  }

  value
}

// Calls those of these special methods that the instances have, with one another as the operands.
fn Tracer.call_special(edit self, site: Site, instances: Value, names: [Text]) -> Value {
  other = Arguments.of([instances])
  var result = Value {}
  for family in @families(instances) {
    for name in names {
      result.absorb(@call_member(site, family, @class_member(family.classes, name), other))
    }
  }

  result
}

fn Tracer.instantiate(edit self, site: Site, class: Value, id: Int, arguments: Arguments) -> Value {
  instance =
    @make(site, :instance).influenced_by(class.influences).chosen_by(@choices_of(site, class))
  for each in instance.objects() { @object(each).classes.add(id) }
  @copy_inputs(instance, class.narrowed_to(id))

  // A dataclass or a named tuple takes its fields in order.
  var fields = List<Field>()
  if not @object(id).slots.has(:named("__init__")) { fields = @fields_of(id) }

  parameters = fields
    .sorted_by(field => field.has_position == false)
    .map(field => Parameter { site, name: field.name, kind: :positional, default: none })
  for position, value in @bind(site, parameters, Value {}, arguments) {
    // A field's `default_factory` may draw.
    name = parameters[position].name
    drawn = @may_draw(site, @class_member([id], name).generators(), Set())
    var given = value.influenced_by(drawn)
    for default in @class_member([id], name).objects() {
      given.absorb(@call(site, copy (@factories.get(default) else continue), Arguments {}))
    }

    @keep(site, given)
    @write_named(site, instance, name, given)
  }

  is_in_order = @lineage([id], _ => false).all(each => @layouts[each].is_in_order)
  is_named_row = arguments.row is not none and not fields.is_empty() and is_in_order
  if is_named_row and arguments.row is some(row) {
    @name_by_fields(site, instance, row, parameters.map(parameter => parameter.name))
  }

  init_vars = fields.filter(field => field.is_init_var).map(field => values.any_of([
    @load(instance, :named(field.name)),
    @class_member([id], field.name),
  ]))
  initializer = @class_member([id], "__init__")
  has_other_fields = @lineage([id], _ => false).any(each => @layouts[each].has_other_fields)
  is_unsure = if arguments.row is none { has_other_fields } else { not is_in_order }
  if is_unsure or (initializer.shapes.is_empty() and fields.is_empty()) {
    @initialize_base(instance, arguments)
  }

  // A library's base class may refuse what it's given, as an enum or a validating model does.
  bases = @lineage([id], _ => false).map(each => @layouts[each].base)
  if bases.any(base => base is :value | :unknown) and not @attempts.is_empty() {
    @may_fail(site, @whole(site, arguments.any_value()))
  }

  family = Family { kind: :instance, classes: [id], value: instance }
  _ = @call_member(site, family, initializer, arguments)
  _ = @call_member(site, family, @class_member([id], "__post_init__"), Arguments.of(init_vars))
  if bases.has(:value) {
    instance.influenced_by(@whole(site, arguments.any_value()))
  } else {
    instance
  }
}

// `dataclasses.replace`, which makes an instance afresh, or a named tuple's `_replace`.
fn Tracer.replace_fields(edit self, call: LibraryCall) -> Value {
  result = @duplicate(call.site, call.subject())
  @merge_into(call.site, result, @keyword_dict(call.site, call.arguments, _ => false))
  for family in @families(@only(result, kind => kind is :instance)) {
    member = @class_member(family.classes, "__post_init__")
    _ = @call_member(call.site, family, member, Arguments {
      keywords: copy call.arguments.keywords,
    })
  }

  result
}

// A library's base class, such as `Exception` or `list`, may keep its arguments anywhere.
fn Tracer.initialize_base(edit self, instance: Value, arguments: Arguments) {
  given = arguments.any_value()
  @store(instance, :other, given)
  @copy_into(instance, given)
}

// `super().name(…)`. Next in line is a base of the method's class, or a class that's mixed in with
// it.
fn Tracer.call_inherited(
  edit self,
  site: Site,
  receiver: Value,
  name: Str,
  arguments: Arguments,
) -> Value {
  own = @scopes[@frame.scope].parents.keys().filter(id => @object(id).kind is :class)
  if own.is_empty() { return @refuse(site, "super outside a method") }

  ancestors = @lineage(own, _ => false)
  var result = Value {}
  for family in @families(receiver) {
    mixed_in = @lineage(family.classes, _ => false).filter(class => {
      not ancestors.has(class) and not @lineage([class], _ => false).any(each => own.has(each))
    })

    member = @class_member(own.flat_map(class => @object(class).classes.keys()) + mixed_in, name)
    if not member.shapes.is_empty() {
      result.absorb(@call_member(site, family, member, arguments))
    } else if name == "__init__" {
      @initialize_base(family.value, arguments)
    } else {
      result.absorb(@call_builtin_method(site, family.value, name, arguments))
    }
  }

  result
}

// `type(value)`, which is only followed for the scripts' own instances.
fn Tracer.type_of(self, value: Value) -> Value {
  var class = values.scalar(copy value.influences)
  for id in @only(value, kind => kind is :instance).objects() {
    class.absorb(values.of_objects(@classes_of(id)))
  }

  class
}

fn Tracer.instances_of(self, class: Int) -> Value {
  var instances = Value {}
  if @object(class).kind is not :class { return instances }

  for id in 0..@objects.size {
    if @object(id).kind is :instance and @lineage(@classes_of(id), _ => false).has(class) {
      instances.shapes.add(:object(id))
    }
  }

  instances
}
