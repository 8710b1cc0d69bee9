// A write under a new label adds a row to a data frame, which is blank in its other columns.
//
// One cell is traced just as its whole column is, and a count as any number is. So the keys that
// can't be new labels are known by how the scripts write them.
part of tracer

type RowKey =
  | several                    // a condition or an index, which can't add a row
  | label(frames: List<Text>)  // one that these frames have. Each is a place, such as `self.table`
  | count(frames: List<Text>)  // the position of one of their rows

fn place_of(expression: Expression) -> Text? {
  match expression.form {
    :variable(name) => copy name
    :attribute(holder, name) => "{try place_of(holder)}.{name}"
    else => none
  }
}

// The frames that have all of its labels.
fn label_sources(expression: Expression) -> List<Text> {
  var places: List<Text> = match expression.form {
    :attribute(holder, _) | :subscript(holder, _) | :slice(holder, _) => label_sources(holder)
    :call(callee, _) if callee.form is :attribute(holder, name) and frames.keeps_labels(name) =>
      label_sources(holder)
    else => []
  }

  if place_of(expression) is some(place) { places.push(place) }
  places
}

// It's none if it may be any label.
fn Tracer.row_key(self, expression: Expression) -> RowKey? {
  match expression.form {
    :variable(name) => {
      [step] = (try @frame.variables.get(name)).influences.keys() else return none
      @tables.row_keys.get((try @graph.step_at(step)).site)
    }
    :computed([_, _]) | :attribute(_, "index") => :several
    :subscript(holder, _) if holder.form is :attribute(table, "index") =>
      :label(label_sources(table))
    :operation(_, operands) if operands.all(each => @row_key(each) is some(:several)) => :several
    :attribute(holder, "values" | "Index") => @row_key(holder)
    :call(callee, arguments) => {
      :attribute(holder, name) = callee.form else return none
      if name is "idxmax" | "idxmin" { return :label(label_sources(holder)) }
      if name is "tolist" | "to_list" | "to_numpy" { return @row_key(holder) }
      is_to_bool =
        name == "astype" and arguments is [:positional(to)] and to.form is :variable("bool")
      if is_to_bool or frames.may_give_mask(name) { :several } else { none }
    }
    else => none
  }
}

fn Tracer.note_row_key(edit self, target: Expression, source: Expression) {
  if target.form is :variable(_) and @row_key(source) is some(key) {
    @tables.row_keys[target.site] = key
  }
}

// What `len(table)` or `table.shape[0]` counts the rows of.
fn counted_table(count: Expression) -> Expression? {
  match count.form {
    :call(callee, [:positional(table)]) if callee.form is :variable("len") => table
    :subscript(shape, axis)
      if shape.form is :attribute(table, "shape") and axis.form is :number(0) => table
    else => none
  }
}

// A loop that goes through a frame's labels, or counts its rows.
fn Tracer.note_label_loop(edit self, target: Expression, collection: Expression) {
  first = if target.form is :tuple([item, ..]) | :list([item, ..]) { item } else { target }
  table = match collection.form {
    :attribute(holder, "index") => holder
    :call(callee, arguments) => match (callee.form, arguments) {
      (:attribute(holder, "iterrows" | "itertuples" | "items"), []) => holder
      (:attribute(index, "tolist" | "to_list"), []) => return @note_label_loop(target, index)
      (:variable("enumerate"), [:positional(column)]) => column
      (:variable("range"), [:positional(count)]) => counted_table(count) else return
      else => return
    }
    else => return
  }

  sources = label_sources(table)
  if sources.is_empty() { return }

  is_count = collection.form is :call(callee, _) and callee.form is :variable(_)
  @tables.row_keys[first.site] = if is_count { :count(sources) } else { :label(sources) }
}

// Whether `table.loc[rows, "room"]` is written so that it only picks rows that the table has.
fn Tracer.picks_own_rows(self, holder: Expression, key: Expression, frame: Value) -> Bool {
  :tuple([rows, _]) = key.form else return false
  table = if holder.form is :attribute(each, "loc" | "at") { place_of(each) } else { none }
  match @row_key(rows) {
    some(:several) => true
    some(:label(sources)) => table is some(place) and sources.has(place)
    some(:count(sources)) =>
      table is some(place) and sources.has(place) and @has_default_labels(@without_indexer(frame))
    // A column of its own is a condition.
    none => match rows.form {
      :attribute(each, name) if frames.of_attribute(name) is :column =>
        table is not none and place_of(each) == table
      :subscript(each, name) if name.form is :text(_) =>
        table is not none and place_of(each) == table
      else => false
    }
  }
}

fn Tracer.is_filtered(self, frame: Value) -> Bool {
  frame.objects().any(id => @object(id).is_filtered)
}

// Whether its labels are sure to be its rows' positions.
fn Tracer.has_default_labels(self, frame: Value) -> Bool {
  inputs = @inputs_in(frame)
  not inputs.is_empty()
    and inputs.all(id => @inputs[id].has_default_labels)
    and not @is_filtered(frame)
    and not @slots_of(frame).has(:named("index"))
}

// `100 + (age > 21)` has a condition in it, but isn't one.
fn Tracer.may_be_label(self, rows: Value) -> Bool {
  not (@is_mask(rows) or @is_list(rows))
    or rows.objects().any(id => @object(id).is_arithmetic and @object(id).kind is :opaque)
}

// A write by a label may add a row, unless that's from the frame's `index`.
fn Tracer.add_row(
  edit self,
  site: Site,
  frame: Value,
  label: Value,
  causes: Influences,
  is_own: Bool,
) {
  (roots, inputs) = (@inputs_in(frame).map(id => @inputs[id].root), @inputs_in(label))
  is_from_index = not inputs.is_empty()
    and not label.has_scalar()
    and inputs.all(id => @inputs[id].key == "index" and roots.has(@inputs[id].root))

  // The index of some of a frame's rows isn't told apart from the whole one's.
  leaves_blanks = not is_own and (not is_from_index or @is_filtered(frame))
  if is_from_index and not leaves_blanks { return }

  added = Value {}.after(@change(site, :lengthens, frame, causes))
  @alter(site, frame, :members, added)
  if leaves_blanks { @alter(site, frame, :other, added) }
}
