#!/usr/bin/env python3
"""Checks that an error is followed whatever raises it, and however the script carries on afterwards.

An operation fails for some values of x, which is worked out beforehand, and the score goes by whether it did. That
has to be reported if x is the surname, and clear if it's the grade. See trials.py.
"""

from itertools import product

from trials import APPS, compare

START = """\
class Known(enum.Enum): A = "Adams"
class Late(Exception): pass
class Early(Exception): pass
pathlib.Path("Adams.txt").touch()
parser, table, slots = argparse.ArgumentParser(), {"Adams": 1}, [0, 0, 0]
"""

# Each has the class of its error.
FAILING = [
    ("int(x)", "ValueError"),
    ("table[x]", "KeyError"),
    ("slots[len(x)] = 1", "IndexError"),
    ("slots[len(x)] += 1", "IndexError"),
    ("x.encode('ascii')", "UnicodeEncodeError"),
    ("json.loads(x)", "ValueError"),
    ("open(x + '.txt').close()", "FileNotFoundError"),
    ("pathlib.Path(x + '.txt').read_text()", "OSError"),
    ("statistics.mean([1 for letter in x])", "statistics.StatisticsError"),
    ("random.choice(x)", "IndexError"),
    ("list(zip(x, 'Li', strict=True))", "ValueError"),
    ("Known(x)", "ValueError"),
    ("x < 'M' and parser.error('no')", "SystemExit"),
    ("x < 'M' and parser.exit()", "SystemExit"),
]

HANDLING = [
    "try: OPERATION\n    except ERROR: return 0",
    "try: OPERATION\n    except BaseException: return 0",
    "caught = (ERROR, Late)\n    try: OPERATION\n    except caught: return 0",
    "caught = ERROR\n    try: OPERATION\n    except (Late, caught): return 0",
    "try: OPERATION\n    except ERROR:\n        if table: return 0\n        raise",
    "for _ in [0]:\n        try: OPERATION\n        except ERROR:\n            if table: break\n"
    "            sys.exit()\n    else: return 0",
    "done = 0\n    try:\n        OPERATION\n        done = 1\n    finally: return done",
    "done = 0\n    with contextlib.suppress(ERROR):\n        OPERATION\n        done = 1\n    return done",
]

# In these, x decides which error it is, or which is caught.
CHOOSING = [
    "error = Late() if x < 'M' else Early()\n    try: raise error\n    except Late: return 0\n    except Early: pass",
    "kind = Late if x < 'M' else Early\n    try: raise kind()\n    except Late: return 0\n    except Early: pass",
    "kind = Late if x < 'M' else Early\n    try: raise Late\n    except kind: return 0\n    except Late: pass",
    "if x < 'M': seen = 1\n    try: seen\n    except NameError: return 0",
    "try: raise Late from Early(x)\n    except Late as error: return str(error.__cause__)",
]


def scripts(field):
    bodies = [
        handling.replace("OPERATION", operation).replace("ERROR", error)
        for (operation, error), handling in product(FAILING, HANDLING)
    ]
    call = f'score = [mark(a["{field}"]) for a in apps]'
    return [f"{APPS}{START}def mark(x):\n    {body}\n    return 1\n{call}" for body in bodies + CHOOSING]


compare(real=scripts("surname"), blind=scripts("grade"))
