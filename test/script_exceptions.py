#!/usr/bin/env python3
"""Checks exceptions that name a script, on the random scripts of two_fields.py.

Those read two fields, each in one place. Here both places read the postcode, one in the script itself and the other
in a module, so the two fields show what each script's read does.
- If a read that no exception covers really changes a decision in Python, the pair has to be INFLUENCED.
- With each choice of exceptions, the verdict, the reason and the chain's script and length follow from the chains that
  the two fields have. So does any second chain, and the last that's printed is always a shortest of all.

Usage: script_exceptions.py [COUNT [FIRST_SEED]], with the built checker in $PROGRAM.
"""

import json
import random
import re
import sys
import tempfile
from concurrent.futures import ProcessPoolExecutor, ThreadPoolExecutor
from pathlib import Path

from against_python import KINDS
from checker import run_checker
from two_fields import DECISIONS, READS, Trial

READERS = {"surname": "access.py", "postcode": "mark.py"}

REASON, ROWS = r"(?: \((.*)\))?", r"((?:  \w+\.py:.*\n)*)"
PAIR = rf"^(\w+): (\w+) -> (\w+){REASON}\n{ROWS}(?:  shortest chain, approved{REASON}:\n{ROWS})?"


def chain(verdict, reason, rows):
    return verdict, reason, rows.split(":")[0].strip(), rows.count("\n")


def check(script, field_in_module, policy):
    """Returns the exit code, and each pair's chains: their verdict, reason, first row's script and number of rows."""
    with tempfile.TemporaryDirectory(dir=".") as folder:
        Path(folder, "policy.json").write_text(json.dumps(policy | {"decisions": DECISIONS}))
        Path(folder, "access.py").write_text(f'def read(p):\n    return len(p["{field_in_module}"])\n')
        Path(folder, "mark.py").write_text("import access\n" + script.replace(READS["surname"], "access.read("))
        ran = run_checker("access.py", "mark.py", cwd=folder)
    found = re.findall(PAIR, ran.stdout, re.MULTILINE)
    return ran.returncode, {
        (field, name): [chain(verdict, reason, rows)] + [chain("approved", *second)] * bool(second[1])
        for verdict, field, name, reason, rows, *second in found
    }


def allowed(apart, exceptions, decision):
    """What may be printed for the decision. There's a choice if two chains tie."""
    outcomes = []
    for field, script in READERS.items():
        if row_count := apart[field, decision][0][3]:
            own = [each for each in exceptions if each["decision"] == decision and each.get("script", script) == script]
            outcomes.append(("approved", own[0]["reason"], script, row_count) if own else ("INFLUENCED", "", script, row_count))
    firsts = [each for each in outcomes if each[0] == "INFLUENCED"] or outcomes or [("clear", "", "", 0)]
    shortest = [each for each in firsts if each[3] == min(other[3] for other in firsts)]
    return [[first] + [each for each in outcomes if each[3] < first[3]] for first in shortest]


def fault(trial):
    chance = random.Random(trial.seed)
    # Without an id, one script's read may be all that shows the other's records to be applicants, and not bands.
    with_id = trial.script + '\nprint(applicants[0]["id"])\n'
    _, apart = check(with_id, "surname", {"forbidden": list(READS)})
    for _ in range(2):
        scripts = chance.choices(["access.py", "mark.py", "other.py", None], [4, 4, 1, 1], k=chance.randint(1, 5))
        exceptions = [
            {"field": "postcode", "decision": chance.choice(DECISIONS), "reason": str(at)} | ({"script": name} if name else {})
            for at, name in enumerate(scripts)
        ]
        covered = {(each.get("script"), each["decision"]) for each in exceptions}
        harmed = [name for field, name in trial.real if not covered & {(READERS[field], name), (None, name)}]
        for script in trial.script, with_id:
            code, found = check(script, "postcode", {"forbidden": ["postcode"], "exceptions": exceptions})
            if (
                any(found["postcode", name][0][0] != "INFLUENCED" for name in harmed)
                or (script == with_id and any(found["postcode", name] not in allowed(apart, exceptions, name) for name in DECISIONS))
                or code != any(verdict == "INFLUENCED" for (verdict, *_), *_ in found.values())
            ):
                return f"Seed {trial.seed} gives {found} with {exceptions}, where two fields give {apart}:\n{script}"
    return None


def main(count=1000, first_seed=0):
    seeds = range(first_seed, first_seed + count)
    with ProcessPoolExecutor(4) as pool:
        made = pool.map(Trial, *zip(*[(seed, *kind) for seed in seeds for kind in KINDS]), chunksize=100)
        trials = [trial for trial in made if trial.real]
    with ThreadPoolExecutor(4) as pool:
        faults = list(filter(None, pool.map(fault, trials)))

    with_both = sum(1 for trial in trials if {field for field, _ in trial.real} == set(READS))
    print(*faults, f"{len(faults)} wrong, of {len(trials)} scripts, and {with_both} with an influence from each read", sep="\n")
    assert with_both > count // 200, "too few scripts had both for this to show much"
    return 1 if faults else 0


if __name__ == "__main__":
    sys.exit(main(*map(int, sys.argv[1:])))
