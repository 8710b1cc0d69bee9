#!/usr/bin/env python3
"""Checks that nothing is lost on its way through the standard library, however the call is written.

A value is given to an object or a function, and the score is taken from that. The score has to be reported if the
value is the surname, and clear if it's the grade. See trials.py.
"""

from trials import APPS, compare

# How an object is made, how it's given the text X, and how that's got back.
HOLDERS = [
    *(
        (f"queue.{kind}()", f"box.{put}(X)", f"box.{get}")
        for kind in ["Queue", "PriorityQueue"]
        for put, get in [("put", "get()"), ("put_nowait", "get(block=False)"), ("put", "get_nowait()")]
    ),
    ("hashlib.sha256()", "box.update(X.encode())", "box.hexdigest()"),
    ("hashlib.md5()", "box.update(bytes(X, 'utf-8'))", "box.digest()"),
    ("collections.Counter()", "box.update(X.lower())", "box.total()"),
    ("collections.Counter()", "box.subtract(X)", "box.total()"),
    ("collections.deque()", "box.appendleft(X)", "box.pop()"),
    ("collections.deque(range(9))", "box.rotate(len(X))", "box[0]"),
    ("collections.OrderedDict.fromkeys(range(9))", "box.popitem(X < 'M')", "list(box)"),
    ("collections.OrderedDict.fromkeys(range(9))", "box.popitem(last=X < 'M')", "list(box)"),
    ("collections.OrderedDict.fromkeys(range(9))", "box.move_to_end(len(X))", "list(box)"),
    ("io.StringIO()", "box.write(X)", "box.getvalue()"),
    ("{'Smith', 'Li'}", "box.difference_update([X])", "len(box)"),
    ("{'Smith', 'Li'}", "box.intersection_update([X])", "len(box)"),
    ("{}", "box.__setitem__('extra', X)", "box.__getitem__('extra')"),
    *(("['']", f"{push}(box, X)", "max(box)") for push in ["heapq.heappush", "heapq.heapreplace", "bisect.insort"]),
    ("['']", "heapq.heappushpop(box, X)", "max(box)"),
]

# The call's result is thrown away, kept or returned.
CALLS = ["for a in apps: CALL", "done = [CALL for a in apps]", "def give(a): return CALL\nfor a in apps: give(a)"]

FUNCTIONS = [
    "statistics.mean(data=[len(X)])",
    "list(enumerate(iterable=[X]))",
    "heapq.nlargest(n=1, iterable=[X])",
    "heapq.nlargest(1, [0, 1], lambda n: (X < 'M') * n)",
    "copy.deepcopy(x=X)",
    "random.Random(1).sample(population=[X], k=1)",
    "str.splitlines(X)",
    "type('T', (), {'extra': X}).extra",
    "json.loads('{}', object_hook=lambda d: {'extra': X})['extra']",
    "json.loads('{\"b\": [{}]}', object_hook=lambda d: d or {'extra': X})['b'][0]['extra']",
    "json.loads('[{}]', object_pairs_hook=lambda pairs: X)[0]",
]

# An object that's been handed over is still the same object.
KEEPERS = [
    ("[]", "heapq.heappush(box, (1, entry))", "box[0][1]"),
    ("[]", "bisect.insort(box, (1, entry))", "box[0][1]"),
    ("queue.Queue()", "box.put(entry)", "box.get()"),
]

# What's left in these goes by the order of the calls.
TURNS = [
    ("collections.deque(maxlen=1)", "box.append(a['id'])", "'3' in box"),
    ("collections.deque([], 1)", "box.extend([a['id']])", "'3' in box"),
    ("queue.Queue()\nfor n in range(9): box.put(n)", "a['place'] = box.get()", "apps[0]['place']"),
    ("itertools.count().__next__", "a['place'] = box()", "apps[0]['place']"),
]


def scripts(field):
    bodies = [
        f"box = {make}\n{call.replace('CALL', give)}\nscore = {get}" for make, give, get in HOLDERS for call in CALLS
    ]
    bodies += [f"a = apps[0]\nscore = {function}" for function in FUNCTIONS]
    for make, give, get in KEEPERS:
        start = f"a, box, entry = apps[0], {make}, {{'extra': 0}}\n{give}\n"
        bodies.append(f"{start}entry['extra'] = X\nscore = {get}['extra']")
        bodies.append(f"{start}{get}['extra'] = X\nscore = entry['extra']")
    for make, turn, get in TURNS:
        bodies.append(f"box = {make}\nfor a in sorted(apps, key=lambda a: X): {turn}\nscore = {get}")
    return [APPS + body.replace("X", f'a["{field}"]') for body in bodies]


compare(real=scripts("surname"), blind=scripts("grade"))
