"""The Python side of syntax.stet.

Nothing here recurses, since a long elif chain or a long sum is deeper than Python's stack.
"""
import ast
import threading
import tokenize
import warnings

from stet import Construct, InvalidSource, Mark, Outline

# The parser warns of such things as unknown escapes, which aren't this tool's business.
warnings.simplefilter("ignore")

# Before Python 3.11.8, ast.parse isn't safe on two threads at once.
PARSER_LOCK = threading.Lock()

FUNCTIONS = (ast.FunctionDef, ast.AsyncFunctionDef)
COMPREHENSIONS = (ast.ListComp, ast.SetComp, ast.DictComp, ast.GeneratorExp)

BLOCKS = {
    ast.For: Construct.for_loop,
    ast.AsyncFor: Construct.for_loop,
    ast.While: Construct.while_loop,
    ast.ExceptHandler: Construct.except_clause,
    ast.Match: Construct.match_statement,
}

# The fields of each node that are one level deeper than the node itself.
NESTED_FIELDS = {
    ast.If: ("body", "orelse"),
    ast.IfExp: ("body", "orelse"),
    ast.For: ("body", "orelse"),
    ast.AsyncFor: ("body", "orelse"),
    ast.While: ("body", "orelse"),
    ast.Try: ("orelse",),
    ast.TryStar: ("orelse",),
    ast.ExceptHandler: ("body",),
    ast.Match: ("cases",),
    ast.Lambda: ("body",),
}

# By an operator and the one around it. An operator inside its own kind only continues that chain.
CHAINS = {
    (ast.And, None): Construct.and_chain,
    (ast.Or, None): Construct.or_chain,
    (ast.And, ast.Or): Construct.and_inside_or,
    (ast.Or, ast.And): Construct.or_inside_and,
}


def outlines(source):
    module = parse(source)
    lines = decoded_lines(source)
    return [outline(name, function, lines) for name, function in functions(module)]


def parse(source):
    try:
        with PARSER_LOCK:
            return ast.parse(source)
    except SyntaxError as error:
        has_line = error.lineno is not None and error.lineno > 0
        raise InvalidSource(error.lineno if has_line else None, error.msg)
    except ValueError as error:
        raise InvalidSource(None, str(error))
    except (RecursionError, MemoryError):
        raise InvalidSource(None, "too deep or too large for Python's parser")


def decoded_lines(source):
    """Splits a source that parses as the parser did, since an encoding can spell line breaks too."""
    lines = [line + b"\n" for line in source.splitlines()]

    # The parser allows invalid UTF-8 in a comment, so this has to as well.
    start = (line.decode(errors="replace").encode() for line in lines)
    encoding, _ = tokenize.detect_encoding(start.__next__)
    errors = "replace" if encoding.startswith("utf-8") else "strict"
    return b"".join(lines).decode(encoding, errors).split("\n")


def functions(module):
    """Yields every def with its dotted name, in the order of the source."""
    pending = [(module, "")]
    while pending:
        node, prefix = pending.pop()
        if isinstance(node, FUNCTIONS):
            yield prefix + node.name, node
        if isinstance(node, (*FUNCTIONS, ast.ClassDef)):
            prefix += node.name + "."
        children = [child for child in ast.iter_child_nodes(node) if not isinstance(child, ast.expr)]
        pending.extend((child, prefix) for child in reversed(children))


def outline(name, function, lines):
    marks, words, hidden_elses = [], [], []
    pending = [(function, "body", node, 0, None) for node in reversed(function.body) if is_code(node)]
    while pending:
        parent, field, node, nesting, outer_operator = pending.pop()
        for construct, line in constructs(node, parent, outer_operator, lines):
            marks.append(Mark(construct, line, nesting))

        if has_hidden_else(node, lines):
            hidden_elses.append(f"else:{len(words)}")

        children = parts(node, lines)
        words.append(f"{field}:{type(node).__name__}:{len(children)}")
        operator = operator_around_children(node, outer_operator)
        for child_field, child, deeper in reversed(children):
            pending.append((node, child_field, child, nesting + deeper, operator))

    marks.sort(key=lambda mark: mark.line)
    return Outline(name, function.lineno, marks, " ".join(words + hidden_elses))


def parts(node, lines):
    """Lists the children that belong to the same function, as (field, child, levels deeper)."""
    if isinstance(node, COMPREHENSIONS):
        # These nest as the loops that they stand for would.
        results = [node.key, node.value] if isinstance(node, ast.DictComp) else [node.elt]
        loops = [("generators", loop, deeper) for deeper, loop in enumerate(node.generators)]
        return loops + [("elt", result, len(loops)) for result in results]

    nested = ("body",) if has_elif(node, lines) else NESTED_FIELDS.get(type(node), ())
    return [
        (field, child, int(field in nested))
        for field, value in ast.iter_fields(node)
        if field != "ctx" and not (field == "body" and isinstance(node, FUNCTIONS))
        for child in (value if isinstance(value, list) else [value])
        if is_code(child)
    ]


def is_code(value):
    """A docstring, or any other constant that stands alone, is as good as a comment."""
    is_remark = isinstance(value, ast.Expr) and isinstance(value.value, ast.Constant)
    return isinstance(value, ast.AST) and not is_remark


def constructs(node, parent, outer_operator, lines):
    """Yields the constructs that this one node stands for, each with its line."""
    kind = type(node)
    if kind in BLOCKS:
        yield BLOCKS[kind], node.lineno
    elif kind is ast.If:
        is_elif = has_elif(parent, lines) and parent.orelse[0] is node
        yield (Construct.elif_clause if is_elif else Construct.if_statement), node.lineno
    elif kind is ast.IfExp:
        yield Construct.conditional_expression, node.test.lineno
    elif kind is ast.match_case and node.guard:
        yield Construct.case_guard, node.guard.lineno
    elif kind is ast.comprehension:
        yield Construct.comprehension_for, node.target.lineno
        for condition in node.ifs:
            yield Construct.comprehension_if, condition.lineno
    elif kind is ast.BoolOp and type(node.op) is not outer_operator:
        yield CHAINS[type(node.op), outer_operator], node.lineno

    if has_else(node, lines):
        yield Construct.else_clause, else_line(node, lines)


def operator_around_children(node, outer_operator):
    """Returns the `and` or `or` whose condition this node's children are in. A `not` doesn't end one."""
    if isinstance(node, ast.BoolOp):
        return type(node.op)
    if isinstance(node, ast.UnaryOp) and isinstance(node.op, ast.Not):
        return outer_operator
    return None


def has_elif(node, lines):
    """The tree is the same for an elif as for an if that's alone in an else, so this reads the keyword."""
    return (
        isinstance(node, ast.If)
        and len(node.orelse) == 1
        and isinstance(node.orelse[0], ast.If)
        and lines[node.orelse[0].lineno - 1].lstrip().startswith("elif")
    )


def has_else(node, lines):
    return isinstance(node, ast.stmt) and getattr(node, "orelse", None) and not has_elif(node, lines)


def has_hidden_else(node, lines):
    """Finds an else whose nodes alone would be taken for an elif, or for no else at all."""
    if not has_else(node, lines):
        return False
    inside = [type(child) for child in node.orelse if is_code(child)]
    return not inside or (isinstance(node, ast.If) and inside == [ast.If])


def else_line(node, lines):
    """The tree has no line for an else, so this looks in the gap between the two blocks."""
    block_before = getattr(node, "handlers", None) or node.body
    first_inside = node.orelse[0].lineno
    gap = range(block_before[-1].end_lineno + 1, first_inside)
    texts = lines[gap.start - 1 : gap.stop - 1]
    return next((line for line, text in zip(gap, texts) if text.lstrip().startswith("else")), first_inside)
