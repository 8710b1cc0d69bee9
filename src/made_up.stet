// The names and scopes that the tracer makes up, for things that have none in the scripts.
part of tracer

// The name of a call whose callee isn't known by one, such as a method that's been kept for later.
// No model has it, and it's printed in a chain as "calls a function".
const unnamed_function = "a function"

// An input's parts are known by their keys. These are the keys of parts that a script reaches in
// some other way. Their brackets keep them apart from any attribute, and any likely column.
const text_key = "<text>"      // all of a file's text, before it's parsed
const any_key = "<any>"        // whatever a listed JSON file has under a key that isn't known
const cursor_key = "<cursor>"  // the cursor that a row factory is given

// the row that a row factory is given, or that a sheet's cell is picked from
const row_key = "<row>"

// The key of a part that only stands for the columns of an object that's made here.
fn marker_key(scope: Int, site: Site) -> Text { "<{site} in {scope}>" }

// The name that `record[None]` reads, where `csv.DictReader` puts the cells that it has no names
// for.
const none_key = "<None>"

// The graph tells two steps at one line apart by their scopes. A script's or a function's scope is
// the id of an object, so it's never negative. This one is that of whoever runs the scripts.
const outside = -1

// A scope that no step has yet, for one that's added to the graph after the tracing. They count
// down from `outside`, so none is handed out twice or is also an object's id.
fn Tracer.new_scope(edit self) -> Int {
  @last_new_scope -= 1
  @last_new_scope
}

// Adds a second node for a step, with no links. A chain can then pass through that, without being
// able to leave by the original's links.
fn Tracer.add_twin(edit self, step: Step) -> Int { @graph.step_node(@new_scope(), step) }
