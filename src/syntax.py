"""Translates Python's ast into the smaller language of syntax.stet. Nothing here runs a script.

Where it spells one construct out as others, it makes up variables and functions with names such as "<subject>". No
script can write such a name, so they never clash with its own.
"""

import ast
import itertools
import warnings
from dataclasses import dataclass, field
from importlib.util import decode_source

from stet import (
    Argument,
    Branch,
    Class,
    Entry,
    Expression,
    Field,
    ForLoop,
    Form,
    Function,
    Handler,
    Module,
    Operator,
    Parameter,
    ParameterKind,
    Site,
    Statement,
    StatementForm,
    Unreadable,
)

# A value that's passed to Stet can't have more than 256 levels of records and cases.
MAX_DEPTH = 250

# This many take some 30 seconds to translate and pass on, before the tracer counts any effort.
MAX_SITES = 2_000_000

# Python calls the other special methods where the tracer doesn't look for a call.
SPECIAL_NAMES = set(
    "__init__ __post_init__ __call__ __eq__ __ne__ __hash__ __lt__ __le__ __gt__ __ge__ "
    "__str__ __repr__ __format__ __slots__ __match_args__ __doc__".split()
)


def parse(script, source):
    warnings.simplefilter("ignore")
    try:
        tree = ast.parse(source)
        # The compiler finds mistakes that the parser doesn't, such as a break outside a loop.
        compile(source, "script", "exec", dont_inherit=True)
        lines = [valid_text(line) for line in decode_source(source).split("\n")]
        module = Module(lines, Translator(script).block(tree.body), names_used(tree), texts(tree))
        if depth(module) > MAX_DEPTH:
            raise RecursionError
        return module
    except SyntaxError as error:
        raise Unreadable(error.lineno or 1, f"this isn't valid Python: {valid_text(error.msg)}") from None
    except ValueError as error:
        raise Unreadable(1, f"this isn't valid Python: {valid_text(str(error))}") from None
    except (RecursionError, MemoryError):
        raise Unreadable(1, "this script is nested too deeply") from None


def depth(value):
    if isinstance(value, list):
        return max(map(depth, value), default=0)
    parts = getattr(value, "__match_args__", ())
    return 1 + max(depth(getattr(value, part)) for part in parts) if parts else 0


def names_used(tree):
    nodes = [node for node in ast.walk(tree) if isinstance(node, ast.Name | ast.Attribute)]
    return {node.id if isinstance(node, ast.Name) else node.attr for node in nodes}


def texts(tree):
    constants = [node.value for node in ast.walk(tree) if isinstance(node, ast.Constant)]
    return {valid_text(each) for each in constants if isinstance(each, str)}


def valid_text(text):
    """A Python string may hold half of a surrogate pair, which UTF-8 can't."""
    return text.encode("utf-8", "backslashreplace").decode()


def unsupported(node, what):
    return Unreadable(node.lineno, f"influence can't be followed through {what}")


def located(made, original):
    """Gives a node that was made here the line of the one that it stands for."""
    ast.copy_location(made, original)
    made.end_lineno = made.lineno
    return ast.fix_missing_locations(made)


def line_of(node):
    """Returns the line that has the node's own name or key, which may not be its first."""
    match node:
        case ast.Attribute():
            return node.end_lineno
        case ast.Call(ast.Attribute() as part) | ast.Subscript(_, part) | ast.FormattedValue(part):
            return line_of(part)
    return node.lineno


def deletion(target):
    """Returns a statement that has the same influence as `del target`."""
    match target:
        case ast.Tuple(items) | ast.List(items):
            made = ast.Delete(items)
        case ast.Subscript(holder, key):
            made = ast.Expr(ast.Call(ast.Attribute(holder, "pop", ast.Load()), [key], []))
        case _:
            made = ast.Assign([target], ast.Constant(None))
    return located(made, target)


def any_of(items):
    """Returns an expression that may be any of the items."""
    return located(ast.Subscript(items, ast.Constant(-1), ast.Load()), items)


def last_name(node):
    """Returns "exit" for `sys.exit(1)`, `sys.exit` or `exit`, and an empty text for anything unnamed."""
    match node:
        case ast.Call(inner) | ast.Expr(inner):
            return last_name(inner)
        case ast.Name(name) | ast.Attribute(attr=name):
            return name
    return ""


def may_jump(node, jumps=(ast.Return, ast.Break, ast.Continue)):
    """Whether a `return`, a `break` or a `continue` may leave it."""
    match node:
        case ast.expr() | ast.FunctionDef() | ast.AsyncFunctionDef():
            return False
        case ast.For() | ast.AsyncFor() | ast.While():
            inside = any(may_jump(each, ast.Return) for each in node.body)
            return inside or any(may_jump(each, jumps) for each in node.orelse)
    return isinstance(node, jumps) or any(may_jump(each, jumps) for each in ast.iter_child_nodes(node))


def fills_list(before, loop):
    """Whether they're `items = []`, and a loop that does nothing but append to that."""
    match before, loop:
        case (
            ast.Assign([ast.Name(name)], ast.List([])),
            ast.For(body=[ast.Expr(ast.Call(ast.Attribute(ast.Name(receiver), "append")))]),
        ):
            return name == receiver
    return False


class Redirect(ast.stmt):
    """`with redirect_stdout(file): body`"""

    _fields = __match_args__ = ("file", "body")


def without_with(node):
    """Returns statements that have the same influence as a `with`."""
    body = node.body
    for item in reversed(node.items):
        manager = item.context_expr
        targets = [item.optional_vars] if item.optional_vars else []
        if isinstance(manager, ast.Call) and last_name(manager) == "suppress":
            handler = ast.ExceptHandler(ast.Tuple(manager.args, ast.Load()), None, [ast.Pass()])
            body = [ast.copy_location(ast.Try(body, [located(handler, manager)], [], []), manager)]
        elif isinstance(manager, ast.Call) and last_name(manager) == "redirect_stdout":
            file = located(ast.Name("<stdout>", ast.Store()), manager)
            arguments = ast.Tuple(manager.args + [keyword.value for keyword in manager.keywords], ast.Load())
            opening = ast.Assign([file, *targets], ast.Subscript(arguments, ast.Constant(0), ast.Load()))
            body = [located(opening, manager), ast.copy_location(Redirect(file, body), manager)]
        else:
            body = [ast.copy_location(ast.Assign(targets, manager), manager), *body]
    return body


def without_match(node):
    """Returns an assignment and an `if` that have the same influence as a `match`."""
    subject = located(ast.Name("<subject>", ast.Load()), node)
    otherwise = []
    for case in reversed(node.cases):
        tests = [pattern_test(case.pattern, subject), *([case.guard] if case.guard else [])]
        test = located(ast.BoolOp(ast.And(), tests), case.pattern)
        otherwise = [ast.copy_location(ast.If(test, case.body, otherwise), case.pattern)]
    return [located(ast.Assign([ast.Name("<subject>", ast.Store())], node.subject), node), *otherwise]


def pattern_test(pattern, subject):
    """Returns an expression that reads and binds what the pattern does."""

    def item(key):
        return ast.Subscript(subject, key, ast.Load())

    def capture(name):
        # The list keeps the captured value out of the test.
        return [ast.List([ast.NamedExpr(ast.Name(name, ast.Store()), subject)], ast.Load())] if name else []

    any_item = item(ast.Constant(-1))
    match pattern:
        case ast.MatchValue(value):
            tests = [ast.Compare(subject, [ast.Eq()], [value])]
        case ast.MatchSingleton():
            tests = [subject]
        case ast.MatchOr(choices):
            tests = [pattern_test(choice, subject) for choice in choices]
        case ast.MatchAs(inner, name):
            tests = ([pattern_test(inner, subject)] if inner else []) + capture(name)
        case ast.MatchStar(name):
            tests = capture(name)
        case ast.MatchSequence(parts):
            tests, has_star = [subject], False
            for position, part in enumerate(parts):
                is_star = isinstance(part, ast.MatchStar)
                has_star = has_star or is_star
                from_end = position - len(parts)
                key = ast.Constant(from_end if has_star else position)
                if is_star:
                    key = ast.Slice(ast.Constant(position), ast.Constant(from_end + 1) if from_end < -1 else None)
                tests.append(pattern_test(part, item(key)))
        case ast.MatchMapping(keys, parts, rest):
            tests = [ast.Compare(key, [ast.In()], [subject]) for key in keys]
            tests += [pattern_test(part, item(key)) for key, part in zip(keys, parts)] + capture(rest)
        case ast.MatchClass(kind, parts, names, named_parts):
            # A positional pattern matches some attribute, or the subject itself, as in `str(text)`.
            tests = [ast.Compare(subject, [ast.Is()], [kind]), subject]
            tests += [pattern_test(part, ast.BoolOp(ast.Or(), [subject, any_item])) for part in parts]
            attributes = [ast.Attribute(subject, name, ast.Load()) for name in names]
            tests += [pattern_test(part, attribute) for attribute, part in zip(attributes, named_parts)]
    return located(ast.BoolOp(ast.And(), tests or [ast.Constant(True)]), pattern)


def operator(op):
    match op:
        case ast.Add() | ast.BitOr():
            return Operator.joins
        case ast.Div() | ast.FloorDiv() | ast.Pow():
            return Operator.divides
        case ast.Mod():
            return Operator.formats
    return Operator.combines


def class_fields(body):
    fields, has_position = [], None
    for node in body:
        if isinstance(node, ast.AnnAssign) and last_name(node.annotation) == "KW_ONLY":
            has_position = False
        elif isinstance(node, ast.AnnAssign) and "ClassVar" not in ast.unparse(node.annotation):
            fields.append(class_field(node, has_position))
    return fields


def class_field(node, has_position):
    """Reads the options of a line such as `note: str = field(compare=False)`."""
    options = {each.arg: each.value for each in node.value.keywords} if isinstance(node.value, ast.Call) else {}

    def may_be_on(name, default):
        match options.get(name):
            case None | ast.Constant(None):
                return default
            case ast.Constant(value):
                return bool(value)
        return True

    if "kw_only" in options or not may_be_on("init", True):
        has_position = may_be_on("init", True) and not may_be_on("kw_only", False)
    is_init_var = "InitVar" in ast.unparse(node.annotation)
    is_compared = may_be_on("compare", True) and not is_init_var
    return Field(last_name(node.target), is_compared, may_be_on("hash", is_compared), has_position, is_init_var)


@dataclass
class Scope:
    """The names that a function binds or declares, which are collected as its body is translated."""

    bound: set = field(default_factory=set)
    globals: set = field(default_factory=set)
    nonlocals: set = field(default_factory=set)
    is_generator: bool = False
    is_comprehension: bool = False
    first_parameter: str | None = None


class Translator:
    def __init__(self, script):
        self.script = script
        self.serials = itertools.count()
        self.scopes = [Scope()]
        self.fills = set()  # the loops that keep their items' places

    def site(self, node):
        serial = next(self.serials)
        if serial > MAX_SITES:
            raise Unreadable(line_of(node), "the scripts are too complex to trace")
        return Site(self.script, line_of(node), serial)

    def at(self, node, form):
        return Expression(self.site(node), form)

    def block(self, nodes):
        self.fills.update(loop for before, loop in zip(nodes, nodes[1:]) if fills_list(before, loop))
        return [Statement(self.site(node), form) for node in nodes for form in self.statement(node)]

    def statement(self, node):
        """Returns the forms of the statements that do what this one does."""
        match node:
            case ast.Pass() | ast.AnnAssign(value=None):
                return []
            case ast.Expr(ast.Yield(value)):
                self.scopes[-1].is_generator = True
                return [StatementForm.yield_item(self.optional(value) or self.at(node, Form.nothing))]
            case ast.Expr(ast.YieldFrom(items)):
                item = located(ast.Expr(ast.Yield(ast.Name("<item>", ast.Load()))), node)
                return self.statement(located(ast.For(ast.Name("<item>", ast.Store()), items, [item], []), node))
            case ast.Expr(value):
                return [StatementForm.evaluate(self.expression(value))]
            case ast.Assign([ast.Name(name)], ast.Lambda() as function):
                return [self.bind(node, name, self.at(node, self.lambda_function(function, name)))]
            case ast.Assign(targets, value):
                return [StatementForm.assign(self.expressions(targets), self.expression(value))]
            case ast.AnnAssign(target=target, value=value):
                return [StatementForm.assign([self.expression(target)], self.expression(value))]
            case ast.AugAssign(target, op, value):
                return [StatementForm.update(self.expression(target), operator(op), self.expression(value))]
            case ast.If(ast.Compare(ast.Name("__name__"), [ast.Eq()], [ast.Constant("__main__")]), _, []) if (
                node.col_offset == 0
            ):
                return [StatementForm.main_block([Statement(self.site(node), self.if_chain(node))])]
            case ast.If():
                return [self.if_chain(node)]
            case ast.While(orelse=otherwise):
                return [StatementForm.while_loop(self.branch(node), self.block(otherwise))]
            case ast.For(target, collection, body, otherwise) | ast.AsyncFor(target, collection, body, otherwise):
                each = self.expressions([target, collection])
                return [StatementForm.for_loop(ForLoop(*each, self.block(body), self.block(otherwise), node in self.fills))]
            case ast.Break():
                return [StatementForm.break_loop]
            case ast.Continue():
                return [StatementForm.continue_loop]
            case ast.FunctionDef(name) | ast.AsyncFunctionDef(name):
                function = self.at(node, Form.function(self.function(name, node.args, node.body, node.decorator_list)))
                return [self.bind(node, name, self.decorated(function, node.decorator_list))]
            case ast.Return(value):
                return [StatementForm.return_value(self.optional(value) or self.at(node, Form.nothing))]
            case ast.Global(names):
                self.scopes[-1].globals.update(names)
                return []
            case ast.Nonlocal(names):
                self.scopes[-1].nonlocals.update(names)
                return []
            case ast.Import(aliases):
                return [form for alias in aliases for form in self.plain_import(alias)]
            case ast.ImportFrom(module, aliases):
                return [self.import_from(module, alias) for alias in aliases]
            case ast.Delete(targets):
                return [form for target in targets for form in self.statement(deletion(target))]
            case ast.Raise(error, cause):
                parts = [self.optional(part) or self.at(node, Form.nothing) for part in (error, cause)]
                return [StatementForm.raise_error(last_name(error), *parts)]
            case ast.Assert(test, message):
                error = ast.Call(ast.Name("AssertionError", ast.Load()), [message] if message else [], [])
                return self.statement(located(ast.If(test, [], [ast.Raise(error, None)]), node))
            case ast.Try() | ast.TryStar():
                return self.try_statement(node)
            case ast.With() | ast.AsyncWith():
                return [form for part in without_with(node) for form in self.statement(part)]
            case Redirect(file, body):
                return [StatementForm.redirect_stdout(self.expression(file), self.block(body))]
            case ast.ClassDef(name):
                made = self.at(node, Form.class_(self.class_definition(node)))
                return [self.bind(node, name, self.decorated(made, node.decorator_list))]
            case ast.Match():
                return [form for part in without_match(node) for form in self.statement(part)]
        raise unsupported(node, type(node).__name__)

    def expressions(self, nodes):
        return [self.expression(node) for node in nodes if node is not None]

    def optional(self, node):
        return None if node is None else self.expression(node)

    def expression(self, node):
        return self.at(node, self.form(node))

    def form(self, node):
        match node:
            case ast.Constant(None):
                return Form.nothing
            case ast.Constant(str(text)):
                return Form.text(valid_text(text))
            case ast.Constant(int(number)) if number.bit_length() < 64:
                return Form.number(int(number))
            case ast.Constant():
                return Form.computed([])
            case ast.Name(name, context):
                if not isinstance(context, ast.Load):
                    self.scopes[-1].bound.add(name)
                return Form.variable(name)
            case ast.NamedExpr(ast.Name(name), value):
                next(scope for scope in reversed(self.scopes) if not scope.is_comprehension).bound.add(name)
                return Form.named(self.at(node, Form.variable(name)), self.expression(value))
            case ast.BinOp(ast.Constant(str(template)), ast.Mod(), fillers):
                return Form.formatted(valid_text(template), self.expression(fillers))
            case ast.BinOp():
                return self.operation(node)
            case ast.UnaryOp(ast.Not(), operand):
                return Form.choice(self.expression(operand), [self.at(node, Form.computed([]))])
            case ast.UnaryOp(ast.USub(), ast.Constant(int(number))) if number.bit_length() < 64:
                return Form.negative(int(number))
            case ast.UnaryOp(ast.Invert(), operand):
                # It's like a comparison with False.
                return Form.computed([self.expression(operand), self.at(node, Form.computed([]))])
            case ast.UnaryOp(_, operand):
                return Form.computed([self.expression(operand)])
            case ast.JoinedStr(values):
                return Form.concatenation(self.expressions(values))
            case ast.FormattedValue(value, -1, None):
                return self.form(value)
            case ast.FormattedValue(value, _, format_spec):
                options = self.at(node, Form.computed(self.expressions([format_spec])))
                return Form.concatenation([self.expression(value), options])
            case ast.IfExp(test, body, otherwise):
                return Form.choice(self.expression(test), self.expressions([body, otherwise]))
            case ast.BoolOp(_, values):
                return Form.short_circuit(self.expressions(values))
            case ast.Compare(left, [op], [right]):
                return self.comparison(left, op, right)
            case ast.Compare(left, ops, rights):
                pairs = zip([left, *rights], ops, rights)
                return Form.short_circuit([self.at(node, self.comparison(*pair)) for pair in pairs])
            case ast.Attribute(holder, name):
                return Form.attribute(self.expression(holder), name)
            case ast.Subscript(holder, ast.Slice(lower, upper, step)):
                return Form.slice(self.expression(holder), [self.optional(each) for each in (lower, upper, step)])
            case ast.Subscript(holder, key):
                return Form.subscript(self.expression(holder), self.expression(key))
            case ast.Slice(lower, upper, step):
                # Beside another key, it's like a list that has its named ends and whatever is between them.
                between = self.at(node, Form.computed(self.expressions([lower, upper, step])))
                ends = [each for each in (lower, upper) if isinstance(getattr(each, "value", None), str)]
                return Form.list([between, *self.expressions(ends)])
            case ast.List(items):
                return Form.list(self.expressions(items))
            case ast.Tuple(items):
                return Form.tuple(self.expressions(items))
            case ast.Dict(keys, values):
                entries = zip(keys, values)
                return Form.dict([Entry(self.optional(key), self.expression(value)) for key, value in entries])
            case ast.Starred(value):
                return Form.starred(self.expression(value))
            case ast.Lambda():
                return self.lambda_function(node, "<lambda>")
            case ast.Call(ast.Attribute(ast.Call(ast.Name("super")), name)) if self.scopes[-1].first_parameter:
                receiver = self.at(node, Form.variable(self.scopes[-1].first_parameter))
                return Form.inherited_call(receiver, name, self.arguments(node))
            case ast.Call(
                ast.Attribute(ast.Constant("/" | "\\") | ast.Attribute(ast.Name("os"), "sep") as slash, "join"),
                [ast.List(parts) | ast.Tuple(parts)],
            ) if not any(isinstance(part, ast.Starred) for part in parts):
                return Form.concatenation(self.expressions([each for part in parts for each in (slash, part)]))
            case ast.Call(callee):
                return Form.call(self.expression(callee), self.arguments(node))
            case ast.Await(value):
                return self.form(value)
            case ast.Set(items):
                return self.builtin(node, "set", self.at(node, Form.list(self.expressions(items))))
            case ast.GeneratorExp(item):
                return self.comprehension(node, item).form
            case ast.ListComp(item):
                return self.builtin(node, "list", self.comprehension(node, item))
            case ast.SetComp(item):
                return self.builtin(node, "set", self.comprehension(node, item))
            case ast.Yield() | ast.YieldFrom():
                raise unsupported(node, "a yield whose value is used")
            case ast.DictComp(key, value):
                pair = ast.copy_location(ast.Tuple([key, value], ast.Load()), key)
                return self.builtin(node, "dict", self.comprehension(node, pair))
        raise unsupported(node, type(node).__name__)

    def operation(self, node):
        """Flattens `a + b + c`, since a long sum could be too deep to pass on."""
        kind, rights = operator(node.op), []
        while isinstance(node, ast.BinOp) and operator(node.op) == kind:
            rights.append(node.right)
            node = node.left
        return Form.operation(kind, self.expressions([node, *reversed(rights)]))

    def comparison(self, left, op, right):
        operands = self.expressions([left, right])
        match op:
            case ast.Is() | ast.IsNot():
                return Form.identical(*operands)
            case ast.In() | ast.NotIn():
                return Form.contains(*operands)
        return Form.computed(operands)

    def branch(self, node):
        return Branch(self.expression(node.test), self.block(node.body))

    def if_chain(self, node):
        """Python nests each elif in the one before, which could be too deep to pass on."""
        branches = [self.branch(node)]
        while len(node.orelse) == 1 and isinstance(node.orelse[0], ast.If):
            node = node.orelse[0]
            branches.append(self.branch(node))
        return StatementForm.branch(branches, self.block(node.orelse))

    def bind(self, node, name, value):
        self.scopes[-1].bound.add(name)
        return StatementForm.assign([self.at(node, Form.variable(name))], value)

    def arguments(self, call):
        arguments = []
        for value in call.args:
            if isinstance(value, ast.Starred):
                arguments.append(Argument.spread(self.expression(value.value)))
            else:
                arguments.append(Argument.positional(self.expression(value)))
        for keyword in call.keywords:
            value = self.expression(keyword.value)
            arguments.append(Argument.keyword(keyword.arg, value) if keyword.arg else Argument.spread_keywords(value))
        return arguments

    def parameters(self, signature):
        positional = signature.posonlyargs + signature.args
        defaults = [None] * (len(positional) - len(signature.defaults)) + signature.defaults
        groups = [
            (ParameterKind.positional, positional, defaults),
            (ParameterKind.rest, [signature.vararg], [None]),
            (ParameterKind.keyword_only, signature.kwonlyargs, signature.kw_defaults),
            (ParameterKind.keywords, [signature.kwarg], [None]),
        ]
        return [
            Parameter(self.site(node), node.arg, kind, self.optional(default))
            for kind, nodes, defaults in groups
            for node, default in zip(nodes, defaults)
            if node is not None
        ]

    def function(self, name, signature, nodes, decorators=(), is_comprehension=False):
        parameters = self.parameters(signature)
        scope = Scope(bound={parameter.name for parameter in parameters}, is_comprehension=is_comprehension)
        scope.first_parameter = parameters[0].name if parameters else None
        self.scopes.append(scope)
        body = self.block(nodes)
        self.scopes.pop()
        local_names = scope.bound - scope.globals - scope.nonlocals
        decorator_names = [last_name(decorator) for decorator in decorators]
        return Function(name, parameters, body, scope.is_generator, local_names, scope.globals, decorator_names)

    def lambda_function(self, node, name):
        body = ast.copy_location(ast.Return(node.body), node.body)
        return Form.function(self.function(name, node.args, [body]))

    def decorated(self, value, decorators):
        for decorator in reversed(decorators):
            value = self.at(decorator, Form.call(self.expression(decorator), [Argument.positional(value)]))
        return value

    def plain_import(self, alias):
        module = self.at(alias, Form.module(alias.name))
        if alias.asname:
            return [self.bind(alias, alias.asname, module)]
        package = alias.name.partition(".")[0]
        return [StatementForm.evaluate(module), self.bind(alias, package, self.at(alias, Form.module(package)))]

    def import_from(self, module, alias):
        """The dots of a relative import are ignored, since a module is found by the end of its path."""
        if alias.name == "*":
            return StatementForm.import_all(module)
        form = Form.attribute(self.at(alias, Form.module(module)), alias.name) if module else Form.sibling(alias.name)
        return self.bind(alias, alias.asname or alias.name, self.at(alias, form))

    def builtin(self, node, name, argument):
        """Calls a built-in function, even if the script has a variable of the same name."""
        function = self.at(node, Form.attribute(self.at(node, Form.module("builtins")), name))
        return Form.call(function, [Argument.positional(argument)])

    def comprehension(self, node, item):
        """Makes a generator function of it, and calls that on its first collection, as Python does."""
        body = located(ast.Expr(ast.Yield(item)), item)
        for clause in reversed(node.generators):
            for test in reversed(clause.ifs):
                body = ast.copy_location(ast.If(test, [body], []), test)
            body = ast.copy_location(ast.For(clause.target, clause.iter, [body], []), clause.iter)
        first, body.iter = body.iter, located(ast.Name("<items>", ast.Load()), body)
        if len(node.generators) == 1 and not node.generators[0].ifs:
            self.fills.add(body)
        signature = ast.arguments([], [located(ast.arg("<items>"), body)], None, [], [], None, [])
        function = self.function("<comprehension>", signature, [body], is_comprehension=True)
        arguments = [Argument.positional(self.expression(first))]
        return self.at(node, Form.call(self.at(node, Form.function(function)), arguments))

    def try_statement(self, node):
        body = self.block(node.body)
        if node.handlers:
            handlers = [self.handler(handler) for handler in node.handlers]
            form = StatementForm.try_except(body, handlers, self.block(node.orelse))
            if not node.finalbody:
                return [form]
            body = [Statement(self.site(node), form)]
        may_drop_error = any(map(may_jump, node.finalbody))
        return [StatementForm.try_finally(body, self.block(node.finalbody), may_drop_error)]

    def handler(self, node):
        classes = node.type.elts if isinstance(node.type, ast.Tuple) else [node.type]
        names = [last_name(each) or "BaseException" for each in classes]
        target = self.expression(located(ast.Name(node.name, ast.Store()), node)) if node.name else None
        last = node.body[-1]
        gives_up = (isinstance(last, ast.Raise) or last_name(last) in ("exit", "quit")) and not may_jump(node)
        caught = self.optional(node.type) or self.at(node, Form.nothing)
        return Handler(caught, names, target, self.block(node.body), gives_up)

    def class_definition(self, node):
        if any(keyword.arg == "metaclass" and last_name(keyword.value) != "ABCMeta" for keyword in node.keywords):
            raise unsupported(node, "a metaclass")
        body = self.function(node.name, ast.arguments([], [], None, [], [], None, []), node.body)
        for name in sorted(body.locals - SPECIAL_NAMES):
            if name.startswith("__") and name.endswith("__"):
                raise unsupported(node, f"a class with {name}")
        bases = [any_of(base.value) if isinstance(base, ast.Starred) else base for base in node.bases]
        return Class(self.expressions(bases), class_fields(node.body), body)
