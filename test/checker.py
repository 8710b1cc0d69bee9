"""Runs the built checker in $PROGRAM, for the tests beside this one. Each of those works out its own right answers."""

import json
import os
import subprocess
from concurrent.futures import ThreadPoolExecutor
from pathlib import Path


def run_checker(*paths, policy="policy.json", cwd=None, timeout=60):
    command = [os.environ["PROGRAM"], "--policy", policy, *paths]
    return subprocess.run(command, cwd=cwd, capture_output=True, text=True, timeout=timeout)


def check_script(name, script, policy="policy.json"):
    """Saves the script as NAME.py, and checks it."""
    Path(f"{name}.py").write_text(script)
    return run_checker(f"{name}.py", policy=policy)


def check_lists(real, blind, policy, is_right, start):
    """Checks trials that each make a list, and returns the test's exit code.

    The real trials' lists have differed in Python, and the blind ones' shouldn't go by the field at all. `is_right`
    is given a trial and the checker's result. Each script begins with `start`, which isn't worth printing.
    """
    trials = real + blind
    Path("policy.json").write_text(json.dumps(policy))
    with ThreadPoolExecutor(4) as pool:
        results = list(pool.map(lambda trial: check_script(trial.seed, trial.script), trials))

    wrong = [(trial, result) for trial, result in zip(trials, results) if not is_right(trial, result)]
    for trial, result in wrong:
        print(f"Seed {trial.seed}:\n{trial.script.removeprefix(start)}\n{result.stdout}{result.stderr}")

    missed = sum(1 for trial, _ in wrong if not trial.is_blind)
    print(f"{missed} wrong of {len(real)} lists with an influence, and {len(wrong) - missed} of {len(blind)} without")
    assert not any(trial.is_blind for trial in real), "a list that should be blind isn't"
    return 1 if wrong else 0


def check_fields(trials):
    """Checks which fields are reported for each script's score, and fails if any is wrong.

    A trial is a script, the policies to check it with, the fields that change its score in Python, and all the fields
    that may be reported.
    """

    def problem(number, trial):
        script, policies, changing, allowed = trial
        for policy in policies:
            Path(f"{number}.json").write_text(json.dumps(policy))
            ran = check_script(number, script, f"{number}.json")
            found = {line.split()[1] for line in ran.stdout.splitlines() if line.startswith("INFLUENCED")}
            if ran.returncode != bool(found) or not changing <= found <= allowed:
                return f"With {policy}, {changing or 'nothing'} changes the score of\n{script}{ran.stdout}{ran.stderr}"

    count = len(trials)
    with ThreadPoolExecutor(4) as pool:
        problems = list(filter(None, pool.map(problem, range(count), trials)))

    influenced = sum(bool(changing) for _, _, changing, _ in trials)
    print(*problems, f"{len(problems)} wrong of {count} scripts, of which {influenced} have an influence", sep="\n")
    assert not problems and count / 4 < influenced < count * 3 / 4
