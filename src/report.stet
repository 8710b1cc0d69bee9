// The text that's printed for a check.
import printf
import ./file_names
import ./findings { Finding }
import ./influence { Action, Graph }
import ./policy { Policy }
import ./tracer { Script }

fn describe(action: Action) -> Text {
  match action {
    :reads(field) => "reads {field}"
    :assigns(name) | :decides(name) => "sets {name}"
    :changes_decision(name) => "may change {name}"
    :tests => "branches on it"
    :exits => "may exit early"
    :stores => "stores it"
    :adds_key(_) | :adds_field(_) => "adds a key"
    :adds_item => "adds an item"
    :lengthens => "decides how many items there are"
    :places_item => "decides where an item goes"
    :cuts => "takes items by position"
    :reads_unknown_key | :reads_cells | :walks_columns => "may read any field"
    :uses_record | :uses_cells | :holds_cells | :counts_fields => "uses a whole record"
    :meets_copy => "compares it with a copy"
    :loops => "loops over those items"
    :loops_in_order => "loops in that order"
    :receives(name) => "passes it as {name}"
    :returns => "returns it"
    :calls(name) => "calls {name}"
    :may_change(name) => "may be changed by {name}"
    :sorts => "decides the order"
    :hashes => "decides a set's order"
    :picks => "picks an item"
    :numbers => "numbers them in that order"
    :removes => "removes an item"
    :may_fail => "may raise an error"
    :passes_on(class) => "may be cut short by {if class.is_empty() { "an error" } else { class }}"
    :runs(name) => "runs {name}"
    :reads_file(_) => "may read it from a file"
    :moves_generator => "decides which random numbers come next"
    :draws => "draws the next random number"
    :replaces_file => "makes, replaces or removes a file"
  }
}

// Scripts and policies are other people's text, which mustn't be able to redraw the terminal.
fn printable(text: Str) -> Text { printf.replace_control_chars(text.replace("\t", " ")) }

// What follows "approved". It's from the first exception that covers the chain's read.
fn reason_for(
  policy: Policy,
  scripts: [Script],
  graph: Graph,
  finding: Finding,
  chain: [Int],
) -> Text {
  script = scripts[graph.steps_along(chain)[0].site.script].name()
  reason = policy.exception_for(finding.field, finding.decision, script)?.reason else return ""
  " ({reason})"
}

fn heading(policy: Policy, scripts: [Script], graph: Graph, finding: Finding) -> Text {
  pair = "{finding.field} -> {finding.decision}"
  match finding.verdict {
    :clear => "clear: {pair}"
    :influenced => "INFLUENCED: {pair}"
    :approved => "approved: {pair}{reason_for(policy, scripts, graph, finding, finding.chain)}"
  }
}

// Writes a row for each step. The code is left out where it's the same as in the row above.
fn chain_table(scripts: [Script], graph: Graph, chain: [Int]) -> Text {
  steps = graph.steps_along(chain)
  places = steps.map(step => printable("{scripts[step.site.script].path}:{step.site.line}"))
  actions = steps.map(step => printable(describe(step.action)))
  place_width = places.map(place => place.char_count()).max() else return ""
  action_width = actions.map(action => action.char_count()).max() else return ""

  var rows = ""
  for at, step in steps {
    is_same_line = at > 0 and places[at - 1] == places[at]
    code = if is_same_line {
      ""
    } else {
      scripts[step.site.script].module.lines[step.site.line - 1]
    }

    row = "  {places[at].pad_end(place_width)}  {actions[at].pad_end(action_width)}  "
    rows.add((row + printable(code.trim())).trim_end())
    rows.add("\n")
  }

  rows
}

// Whether some step reads the field by its name. If none does, the policy may have misspelled it.
fn is_named(graph: Graph, field: Int) -> Bool {
  graph.links[graph.field_node(field)].any(node => graph.step_at(node)?.action is some(:reads(_)))
}

fn is_written_out(scripts: [Script], file: Str) -> Bool {
  scripts.any(script => script.module.texts.any(text => file_names.last_part(text) == file))
}

fn note(name: Str) -> Text {
  "note: no script reads {printable(name)} by name, so check how it's spelled\n"
}

pub fn render(policy: Policy, scripts: [Script], graph: Graph, found: [Finding]) -> Text {
  var text = ""
  for finding in found {
    text.add("{printable(heading(policy, scripts, graph, finding))}\n")
    text.add(chain_table(scripts, graph, finding.chain))
    if finding.shorter is some(chain) {
      reason = reason_for(policy, scripts, graph, finding, chain)
      text.add("  shortest chain, approved{printable(reason)}:\n")
      text.add(chain_table(scripts, graph, chain))
    }
  }

  for position, field in policy.forbidden {
    if not is_named(graph, position) and not policy.lists_column(field) { text.add(note(field)) }
  }

  for input in policy.inputs {
    if not is_written_out(scripts, input.file) { text.add(note(input.file)) }
  }

  influenced = found.count(finding => finding.verdict is :influenced)
  approved = found.count(finding => finding.verdict is :approved)
  clear = found.count(finding => finding.verdict is :clear)
  outcome = if findings.passes(found) { "Passed" } else { "Failed" }
  text + "\n{outcome}: {influenced} influenced, {approved} approved, {clear} clear.\n"
}
