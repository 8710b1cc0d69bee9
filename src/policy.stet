// What the office has promised: the fields to ignore, the decisions to protect, and the exceptions.
// It may also say what its files hold.
import json { Json }

pub type Name = Text where not it.is_blank(), "can't be blank"
pub type Names = List<Name> where it.size > 0, "needs at least one name"

pub data Exception { field: Name, decision: Name, reason: Text? = none }

// `columns` are all that the file holds, from left to right.
pub data ListedFile { file: Name, columns: Names }

pub data Policy {
  forbidden: Names,
  decisions: Names,
  exceptions: List<Exception> = [],
  inputs: List<ListedFile> = [],
}

Policy is Json

pub data InvalidPolicy { message: Text }

// No name has spaces around it, the file's has no folder, and no column is there twice in any case.
spec fn is_valid_input(input: ListedFile) -> Bool {
  input.file == input.file.trim()
    and not (input.file.has('/') or input.file.has('\\') or input.file == "." or input.file == "..")
    and every at, column in input.columns {
      column == column.trim()
        and every earlier in 0..at { not input.columns[earlier].equals_no_case_ascii(column) }
    }
}

// Each is valid, and no file is listed twice.
spec fn are_valid_inputs(inputs: [ListedFile]) -> Bool {
  every at, input in inputs {
    is_valid_input(input) and every earlier in 0..at { inputs[earlier].file != input.file }
  }
}

// No name has spaces around it or is listed twice, and each exception is for a listed pair.
spec fn is_valid(policy: Policy) -> Bool {
  names = policy.forbidden + policy.decisions
  every at, name in names { name == name.trim() and not names[..at].has(name) }
    and every exception in policy.exceptions {
      policy.forbidden.has(exception.field) and policy.decisions.has(exception.decision)
    }
    and are_valid_inputs(policy.inputs)
}

// A name that's misspelled here would go unchecked, so anything that's unexpected is refused.
pub fn parse(source: [u8]) -> Policy {
  claim if succeeds { is_valid(result) }
  claim if json.decode_strict<Policy>(source) returns decoded {
    if is_valid(decoded) { succeeds and result == decoded } else { fails }
  }

  policy = json.decode_strict<Policy>(source) catch e { fail InvalidPolicy { message: "{e}" } }
  if policy.problem() is some(message) { fail InvalidPolicy { message } }

  policy
}

fn Policy.problem(self) -> Text? {
  claim (result is none) == is_valid(self)

  var seen = Set<Text>()
  for name in @forbidden + @decisions {
    if name != name.trim() { return "{json.quote(name)} begins or ends with a space" }
    if not seen.add(name) { return "{json.quote(name)} is listed twice" }
  }

  for exception in @exceptions {
    if not @forbidden.has(exception.field) {
      return "an exception names {json.quote(exception.field)}, which isn't a forbidden field"
    }

    if not @decisions.has(exception.decision) {
      return "an exception names {json.quote(exception.decision)}, which isn't a decision"
    }
  }

  problem_among(@inputs)
}

fn problem_among(inputs: [ListedFile]) -> Text? {
  claim (result is none) == are_valid_inputs(inputs)

  for at, input in inputs {
    if input.problem() is some(message) { return message }
    if inputs[..at].any(earlier => earlier.file == input.file) {
      return "the file {json.quote(input.file)} is listed twice"
    }
  }

  none
}

fn ListedFile.problem(self) -> Text? {
  claim (result is none) == is_valid_input(self)

  file = json.quote(@file)
  if @file != @file.trim() { return "{file} begins or ends with a space" }
  if @file.has('/') or @file.has('\\') or @file == "." or @file == ".." {
    return "the file {file} has a folder in its name"
  }

  for at, column in @columns {
    if column != column.trim() { return "{json.quote(column)} begins or ends with a space" }
    if @columns[..at].any(earlier => earlier.equals_no_case_ascii(column)) {
      return "the column {json.quote(column)} of {file} is listed twice"
    }
  }

  none
}

pub fn Policy.lists_column(self, name: Str) -> Bool {
  @inputs.any(input => input.columns.any(column => column.equals_no_case_ascii(name)))
}

pub fn Policy.exception_for(self, field: Str, decision: Str) -> Exception? {
  claim (result is not none) == @exceptions.any(it => it.field == field and it.decision == decision)
  claim if result is some(found) {
    @exceptions.has(found) and found.field == field and found.decision == decision
  }

  @exceptions.first_where(exception => exception.field == field and exception.decision == decision)
}
