// Walks through a listed file's row, which may read any of its columns.
//
// A walk's influence ends at a step that puts each cell where it can be told from the others again.
// So the fields are only linked to it at the end, once all those steps are known.
part of tracer

type Walk {
  views: Set<View> = Set(),
  ends: Influences = Set(),
  line: Index? = none,        // walks with the same one are always at the same column
  rows: Value = Value {},     // what it goes through, if it's in line
  has_heading: Bool = false,  // whether `zip` is first given what isn't one of a loop's rows
  beside: Value = Value {},   // what `zip` goes through beside that
}

// Returns the walk's step.
fn Tracer.walk_columns(edit self, site: Site, views: Set<View>) -> Int {
  step = @step(site, :walks_columns, Set())
  @cells.reads.add(step)
  @listed.walks.get_or_insert(step, Walk {}).views.add_all(views)
  step
}

fn Tracer.link_columns(edit self, walk: Int, step: Int) {
  for position, field in @policy.forbidden {
    if @listed.walks[walk].views.any(view => view.has(field)) {
      @graph.link(@graph.field_node(position), step)
    }
  }
}

// Its influence goes on past its ends, since the cells may have been mixed up.
fn Tracer.expose_walk(edit self, walk: Int) { @link_columns(walk, walk) }

// Links the columns to a copy of all that each walk influences, which leaves out its ends. An error
// leads back to the steps themselves, since it may skip another cell's turn.
fn Tracer.link_column_walks(edit self) {
  for walk in @listed.walks.keys() {
    ends = copy @listed.walks[walk].ends
    if ends.is_empty() {
      @expose_walk(walk)
      continue
    }

    var twins = Map<Int, Int>()
    twins[walk] = @add_twin(@graph.step_at(walk) else panic("a walk is a step"))
    @link_columns(walk, twins[walk])
    var at = 0
    while at < twins.size {
      (node, twin) = (twins.key_at(at), twins.value_at(at))
      for next in copy @graph.links[node] {
        if ends.has(next) { continue }
        if @graph.step_at(next) is some(step) and step.action is not :may_fail | :passes_on(_) {
          next_twin = twins.get_or_insert_by(next, () => @add_twin(step))
          @graph.link(twin, next_twin)
          @check_effort(step.site)
        } else {
          @graph.link(twin, next)
        }
      }

      at += 1
    }
  }
}
