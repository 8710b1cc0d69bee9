"""Translates Python's ast into the smaller language of syntax.stet. Nothing here runs a script."""

import ast
import itertools
import warnings
from importlib.util import decode_source

from stet import Expression, Form, Module, Site, Statement, StatementForm, Unreadable


def parse(script, source):
    warnings.simplefilter("ignore")
    try:
        tree = ast.parse(source)
        # The compiler finds mistakes that the parser doesn't, such as a break outside a loop.
        compile(source, "script", "exec", dont_inherit=True)
        lines = [valid_text(line) for line in decode_source(source).split("\n")]
        return Module(lines, Translator(script).block(tree.body))
    except SyntaxError as error:
        raise Unreadable(error.lineno or 1, f"this isn't valid Python: {valid_text(error.msg)}") from None
    except ValueError as error:
        raise Unreadable(1, f"this isn't valid Python: {valid_text(str(error))}") from None
    except (RecursionError, MemoryError):
        raise Unreadable(1, "this script is nested too deeply") from None


def valid_text(text):
    """A Python string may hold half of a surrogate pair, which UTF-8 can't."""
    return text.encode("utf-8", "backslashreplace").decode()


def unsupported(node, what):
    return Unreadable(node.lineno, f"influence can't be followed through {what}")


class Translator:
    def __init__(self, script):
        self.script = script
        self.serials = itertools.count()

    def site(self, node):
        return Site(self.script, node.lineno, next(self.serials))

    def at(self, node, form):
        return Expression(self.site(node), form)

    def block(self, nodes):
        return [Statement(self.site(node), form) for node in nodes for form in self.statement(node)]

    def statement(self, node):
        """Returns the forms of the statements that do what this one does."""
        match node:
            case ast.Pass() | ast.AnnAssign(value=None):
                return []
            case ast.Expr(value):
                return [StatementForm.evaluate(self.expression(value))]
            case ast.Assign(targets, value):
                return [StatementForm.assign(self.expressions(targets), self.expression(value))]
            case ast.AnnAssign(target=target, value=value):
                return [StatementForm.assign([self.expression(target)], self.expression(value))]
        raise unsupported(node, type(node).__name__)

    def expressions(self, nodes):
        return [self.expression(node) for node in nodes if node is not None]

    def expression(self, node):
        return self.at(node, self.form(node))

    def form(self, node):
        match node:
            case ast.Constant(None):
                return Form.nothing
            case ast.Constant(str(text)):
                return Form.text(valid_text(text))
            case ast.Constant(int(number)) if number.bit_length() < 64:
                return Form.number(int(number))
            case ast.Constant():
                return Form.computed([])
            case ast.Name(name):
                return Form.variable(name)
            case ast.NamedExpr(target, value):
                return Form.named(self.expression(target), self.expression(value))
            case ast.BinOp(left, _, right):
                return Form.computed(self.expressions([left, right]))
            case ast.UnaryOp(_, operand):
                return Form.computed([self.expression(operand)])
            case ast.JoinedStr(values):
                return Form.computed(self.expressions(values))
            case ast.FormattedValue(value, _, format_spec):
                return Form.computed(self.expressions([value, format_spec]))
        raise unsupported(node, type(node).__name__)
