// What the office has promised: the fields to ignore, the decisions to protect, and the exceptions.
// It may also say what its files hold.
import json { Json }

pub type Name = Text where not it.is_blank(), "can't be blank"
pub type Names = List<Name> where it.size > 0, "needs at least one name"

// With no `script`, it covers every script. That's optional twice so that a null can be refused.
pub data Exception { field: Name, decision: Name, script: Name?? = none, reason: Text? = none }

// `columns` are all that the file holds, from left to right.
pub data ListedFile { file: Name, columns: Names }

pub data Policy {
  forbidden: Names,
  decisions: Names,
  exceptions: List<Exception> = [],
  inputs: List<ListedFile> = [],
}

Policy is Json

pub data InvalidPolicy { message: Text }

// It has no spaces around it, and no folder.
spec fn is_file_name(name: Str) -> Bool {
  name == name.trim() and not (name.has('/') or name.has('\\') or name == "." or name == "..")
}

// The file has a plain name, and no column has spaces around it or is there twice in any case.
spec fn is_valid_input(input: ListedFile) -> Bool {
  is_file_name(input.file) and every at, column in input.columns {
    column == column.trim()
      and every earlier in 0..at { not input.columns[earlier].equals_no_case_ascii(column) }
  }
}

// Each is valid, and no file is listed twice.
spec fn are_valid_inputs(inputs: [ListedFile]) -> Bool {
  every at, input in inputs {
    is_valid_input(input) and every earlier in 0..at { inputs[earlier].file != input.file }
  }
}

// No name has spaces around it or is listed twice, and each exception is for a listed pair, and for
// a script's plain name if it has one.
spec fn is_valid(policy: Policy) -> Bool {
  names = policy.forbidden + policy.decisions
  every at, name in names { name == name.trim() and not names[..at].has(name) }
    and every exception in policy.exceptions {
      policy.forbidden.has(exception.field)
        and policy.decisions.has(exception.decision)
        and (exception.script is none
          or (exception.script is some(some(name)) and is_file_name(name)))
    }
    and are_valid_inputs(policy.inputs)
}

// A name that's misspelled here would go unchecked, so anything that's unexpected is refused.
pub fn parse(source: [u8]) -> Policy {
  claim if succeeds { is_valid(result) }
  claim if json.decode_strict<Policy>(source) returns decoded {
    if is_valid(decoded) { succeeds and result == decoded } else { fails }
  }

  policy = json.decode_strict<Policy>(source) catch e { fail InvalidPolicy { message: "{e}" } }
  if policy.problem() is some(message) { fail InvalidPolicy { message } }

  policy
}

fn Policy.problem(self) -> Text? {
  claim (result is none) == is_valid(self)

  var seen = Set<Text>()
  for name in @forbidden + @decisions {
    if name != name.trim() { return "{json.quote(name)} begins or ends with a space" }
    if not seen.add(name) { return "{json.quote(name)} is listed twice" }
  }

  for exception in @exceptions {
    if not @forbidden.has(exception.field) {
      return "an exception names {json.quote(exception.field)}, which isn't a forbidden field"
    }

    if not @decisions.has(exception.decision) {
      return "an exception names {json.quote(exception.decision)}, which isn't a decision"
    }

    if exception.script is some(script) {
      name = script else return "an exception's script can't be null"
      if problem_with_name("script", name) is some(message) { return message }
    }
  }

  problem_among(@inputs)
}

fn problem_among(inputs: [ListedFile]) -> Text? {
  claim (result is none) == are_valid_inputs(inputs)

  for at, input in inputs {
    if input.problem() is some(message) { return message }
    if inputs[..at].any(earlier => earlier.file == input.file) {
      return "the file {json.quote(input.file)} is listed twice"
    }
  }

  none
}

fn problem_with_name(kind: Str, name: Str) -> Text? {
  claim (result is none) == is_file_name(name)

  if name != name.trim() { return "{json.quote(name)} begins or ends with a space" }
  if name.has('/') or name.has('\\') or name == "." or name == ".." {
    return "the {kind} {json.quote(name)} has a folder in its name"
  }

  none
}

fn ListedFile.problem(self) -> Text? {
  claim (result is none) == is_valid_input(self)

  if problem_with_name("file", @file) is some(message) { return message }

  for at, column in @columns {
    if column != column.trim() { return "{json.quote(column)} begins or ends with a space" }
    if @columns[..at].any(earlier => earlier.equals_no_case_ascii(column)) {
      return "the column {json.quote(column)} of {json.quote(@file)} is listed twice"
    }
  }

  none
}

pub fn Policy.lists_column(self, name: Str) -> Bool {
  @inputs.any(input => input.columns.any(column => column.equals_no_case_ascii(name)))
}

pub spec fn Exception.covers(self, field: Str, decision: Str, script: Str) -> Bool {
  @field == field
    and @decision == decision
    and (@script is none or (@script is some(some(name)) and name == script))
}

// The first that lets the field reach the decision from a read in a script of this name.
pub fn Policy.exception_for(self, field: Str, decision: Str, script: Str) -> Exception? {
  claim (result is not none)
    == any exception in @exceptions { exception.covers(field, decision, script) }

  claim if result is some(found) {
    found.covers(field, decision, script) and any at in 0..@exceptions.size {
      @exceptions[at] == found
        and every earlier in 0..at { not @exceptions[earlier].covers(field, decision, script) }
    }
  }

  @exceptions.first_where(exception => {
    exception.field == field
      and exception.decision == decision
      and (exception.script is none or exception.names(script))
  })
}

pub fn Exception.names(self, script: Str) -> Bool { @script is some(some(name)) and name == script }
