// What the office has promised: the fields to ignore, the decisions to protect, and the exceptions.
import json { Json }

pub type Name = Text where not it.is_blank(), "can't be blank"
pub type Names = List<Name> where it.size > 0, "needs at least one name"

pub data Exception { field: Name, decision: Name, reason: Text? = none }
pub data Policy { forbidden: Names, decisions: Names, exceptions: List<Exception> = [] }

Policy is Json

pub data InvalidPolicy { message: Text }

// No name has spaces around it or is listed twice, and each exception is for a listed pair.
spec fn is_valid(policy: Policy) -> Bool {
  names = policy.forbidden + policy.decisions
  every at, name in names { name == name.trim() and not names[..at].has(name) }
    and every exception in policy.exceptions {
      policy.forbidden.has(exception.field) and policy.decisions.has(exception.decision)
    }
}

// A name that's misspelled here would go unchecked, so anything that's unexpected is refused.
pub fn parse(source: [u8]) -> Policy {
  claim if succeeds { is_valid(result) }
  claim if json.decode_strict<Policy>(source) returns decoded {
    if is_valid(decoded) { succeeds and result == decoded } else { fails }
  }

  policy = json.decode_strict<Policy>(source) catch e { fail InvalidPolicy { message: "{e}" } }
  if policy.problem() is some(message) { fail InvalidPolicy { message } }

  policy
}

fn Policy.problem(self) -> Text? {
  claim (result is none) == is_valid(self)

  var seen = Set<Text>()
  for name in @forbidden + @decisions {
    if name != name.trim() { return "{json.quote(name)} begins or ends with a space" }
    if not seen.add(name) { return "{json.quote(name)} is listed twice" }
  }

  for exception in @exceptions {
    if not @forbidden.has(exception.field) {
      return "an exception names {json.quote(exception.field)}, which isn't a forbidden field"
    }

    if not @decisions.has(exception.decision) {
      return "an exception names {json.quote(exception.decision)}, which isn't a decision"
    }
  }

  none
}

pub fn Policy.exception_for(self, field: Str, decision: Str) -> Exception? {
  claim (result is not none) == @exceptions.any(it => it.field == field and it.decision == decision)
  claim if result is some(found) {
    @exceptions.has(found) and found.field == field and found.decision == decision
  }

  @exceptions.first_where(exception => exception.field == field and exception.decision == decision)
}
