// The part of Python's syntax that matters to influence. syntax.py builds it from Python's own ast,
// and rewrites the rest of the language in these terms.

// `script` is a position in the list of scripts. `serial` tells apart the things on one line.
pub data Site { script: Int, line: Int, serial: Int }

pub data Expression { site: Site, form: Form }

pub type Operator =
  | joins     // + and |
  | divides   // //, ** and /, which also joins paths
  | formats   // %, which also divides
  | combines  // the rest

// An entry with no key is `**value`.
pub data Entry { key: Expression?, value: Expression }

pub type Form =
  | nothing  // None
  | text(Text)
  | number(Int)    // a whole number
  | negative(Int)  // one that's written with a minus sign, which is left out here
  | variable(Text)
  | computed(List<Expression>)  // a plain value that depends on all of its parts, such as `a < b`
  | concatenation(List<Expression>)  // an f-string
  | formatted(template: Text, fillers: Expression)  // `"…" % fillers`
  | named(target: Expression, value: Expression)
  | choice(test: Expression, choices: List<Expression>)
  | short_circuit(List<Expression>)
  | attribute(holder: Expression, key: Text)
  | subscript(holder: Expression, key: Expression)
  | slice(holder: Expression, bounds: List<Expression?>)  // the start, the end and the step
  | list(List<Expression>)
  | tuple(List<Expression>)
  | dict(List<Entry>)
  | starred(Expression)
  | function(Function)
  | module(Text)
  | sibling(Text)  // what `from . import` gives for this name
  | class(Class)
  | inherited_call(receiver: Expression, method: Text, arguments: List<Argument>)
  | call(callee: Expression, arguments: List<Argument>)
  | operation(operator: Operator, operands: List<Expression>)
  | identical(left: Expression, right: Expression)
  | contains(needle: Expression, haystack: Expression)

pub type Argument =
  | positional(Expression)
  | spread(Expression)
  | keyword(key: Text, value: Expression)
  | spread_keywords(Expression)

pub type ParameterKind = positional | keyword_only | rest | keywords

pub data Parameter { site: Site, name: Text, kind: ParameterKind, default: Expression? }

pub data Function {
  name: Text,
  parameters: List<Parameter>,
  body: List<Statement>,
  is_generator: Bool,
  locals: Set<Text>,
  globals: Set<Text>,      // the names in its `global` statements
  decorators: List<Text>,  // the last part of each one's name
}

pub fn Function.is_cached(self) -> Bool { @decorators.any(name => name.contains("cache")) }

pub fn Function.is_comprehension(self) -> Bool { @name == "<comprehension>" }

// Whether it's a command of Click's or Typer's.
pub fn Function.is_command(self) -> Bool { @decorators.has("command") }

// A name that a class annotates, and what a data class would do with it.
pub data Field {
  name: Text,
  is_compared: Bool = true,
  is_hashed: Bool = true,
  has_position: Bool? = none,  // among the arguments. It's none if that's up to the class
  is_init_var: Bool = false,
}

pub data Class { bases: List<Expression>, fields: List<Field>, body: Function }

pub data Statement { site: Site, form: StatementForm }

pub data Branch { test: Expression, body: List<Statement> }

pub data ForLoop {
  target: Expression,
  collection: Expression,
  body: List<Statement>,
  otherwise: List<Statement>,
  keeps_places: Bool,  // whether each turn just adds one item to a collection that starts empty
}

pub data Handler {
  classes: Expression,
  names: List<Text>,  // of those classes, as they're written
  target: Expression?,
  body: List<Statement>,
  gives_up: Bool,  // whether it's sure to raise again or to exit
}

pub type StatementForm =
  | evaluate(Expression)
  | assign(targets: List<Expression>, value: Expression)
  | branch(branches: List<Branch>, otherwise: List<Statement>)
  | main_block(List<Statement>)  // what an import skips: `if __name__ == "__main__": …`
  | while_loop(branch: Branch, otherwise: List<Statement>)
  | for_loop(ForLoop)
  | break_loop
  | continue_loop
  | update(target: Expression, operator: Operator, operand: Expression)
  | return_value(Expression)
  | import_all(module: Text?)  // it's none for `from . import *`
  | yield_item(Expression)
  | raise_error(class_name: Text, error: Expression, cause: Expression)  // the name may be empty
  | try_except(body: List<Statement>, handlers: List<Handler>, otherwise: List<Statement>)
  | redirect_stdout(file: Expression, body: List<Statement>)
  | try_finally(body: List<Statement>, cleanup: List<Statement>, may_drop_error: Bool)

pub data Module {
  lines: List<Text>,
  body: List<Statement>,
  names_used: Set<Text>,  // each variable and attribute that's written out anywhere
  texts: Set<Text>,       // the same
}

// The script isn't Python, or uses a part of the language that influence can't be followed through.
pub data Unreadable { line: Int, reason: Text }

pub port Syntax {
  parse(script: Int, source: [u8]) readonly -> Module fails Unreadable
}
