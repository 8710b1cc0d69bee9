#!/usr/bin/env python3
"""Checks that two forbidden fields stay apart, on the random scripts of against_python.py.

Each script reads the surname in one place and the postcode in another, and has random exceptions. It's
run in Python with only one field changed at a time.
- A pair whose decision really differs has to have a chain.
- A pair with a chain is approved exactly if an exception names it, and the exit code follows.
- If one field's read is taken out, all its pairs have to be clear, and the other's chains as long as
  they were.

Usage: two_fields.py [COUNT [FIRST_SEED]], with the built checker in $PROGRAM.
"""

import itertools
import json
import random
import re
import sys
import tempfile
from concurrent.futures import ProcessPoolExecutor, ThreadPoolExecutor
from pathlib import Path

from against_python import KINDS, START, SURNAME, Writer, has_stray_chain, really_influenced
from checker import run_checker

READS = {"surname": SURNAME, "postcode": SURNAME.replace("surname", "postcode")}
OTHER_READ = SURNAME.replace("surname", "town")  # not the id, which would tell applicants from bands
DECISIONS = ["score", "admitted"]
PAIRS = list(itertools.product(READS, DECISIONS))


class Trial:
    def __init__(self, seed, grammar, endings):
        self.seed, chance = seed, random.Random(seed)
        self.script = Writer(seed, chance.sample(list(READS.values()), 2), grammar, endings).script()
        self.fields = chance.sample(list(READS), 2)
        self.exceptions = [pair for pair in PAIRS if chance.randrange(2)]
        has_both = all(read in self.script for read in READS.values())
        self.real = [(field, name) for field in READS if has_both for name in really_influenced(self.script, field)]

    def check(self, script):
        """Returns the checker's result, and each pair's verdict and number of rows."""
        exceptions = [{"field": field, "decision": decision} for field, decision in self.exceptions]
        policy = {"forbidden": self.fields, "decisions": DECISIONS, "exceptions": exceptions}
        with tempfile.TemporaryDirectory(dir=".") as folder:
            Path(folder, "policy.json").write_text(json.dumps(policy))
            Path(folder, "s.py").write_text(script)
            result = run_checker("s.py", cwd=folder)
        found = re.findall(r"^(\w+): (\w+) -> (\w+)\n((?:  .*\n)*)", result.stdout, re.MULTILINE)
        return result, [((field, name), verdict, rows.count("\n")) for verdict, field, name, rows in found]

    def fault(self):
        result, found = self.check(self.script)
        report = result.stdout + result.stderr
        if [pair for pair, _, _ in found] != list(itertools.product(self.fields, DECISIONS)):
            return f"each pair should be listed once:\n{report}"

        for pair, verdict, row_count in found:
            expected = "clear" if row_count == 0 else "approved" if pair in self.exceptions else "INFLUENCED"
            if verdict != expected or (verdict == "clear" and pair in self.real):
                return f"{pair} is wrong:\n{report}"

        if result.returncode != ("INFLUENCED" in result.stdout) or has_stray_chain(self.script, result.stdout):
            return f"the exit code or a chain is wrong:\n{report}"

        for field, read in READS.items():
            without, left = self.check(self.script.replace(read, OTHER_READ))
            if left != [(each[0], "clear", 0) if each[0][0] == field else each for each in found]:
                return f"it should only lose the chains of {field}:\n{report}\n{without.stdout}{without.stderr}"
        return None


def main(count=1500, first_seed=0):
    seeds = range(first_seed, first_seed + count)
    with ProcessPoolExecutor(4) as pool:
        made = pool.map(Trial, *zip(*[(seed, *kind) for seed in seeds for kind in KINDS]), chunksize=100)
        trials = [trial for trial in made if trial.real]
    with ThreadPoolExecutor(4) as pool:
        wrong = [(trial, fault) for trial, fault in zip(trials, pool.map(Trial.fault, trials)) if fault]

    for trial, fault in wrong:
        print(f"Seed {trial.seed} influences {trial.real}, with exceptions for {trial.exceptions}:")
        print(trial.script.removeprefix(START), fault, sep="\n")

    with_both = sum(1 for trial in trials if {field for field, _ in trial.real} == set(READS))
    print(f"{len(wrong)} wrong, of {len(trials)} scripts with an influence, and {with_both} with one from each field")
    assert with_both > count // 200, "too few scripts had both for this to show much"
    return 1 if wrong else 0


if __name__ == "__main__":
    sys.exit(main(*map(int, sys.argv[1:])))
