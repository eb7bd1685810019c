#!/usr/bin/env python3
"""Runs the built program on a large bestiary, for what a simulated machine can't show.

It compares searches, long lines of adjustments and moves with --keep-values against a model that
resolves each creature, one at a time. It also kills the program as it changes parents, loads a
large export, whole and cut short, and restores a backup while a script is being applied.
"""
import math
import operator
import os
import random
import subprocess
import time
from fractions import Fraction
from itertools import groupby

PROGRAM = os.environ["PROGRAM"]
CREATURES = 20_000
LONG_LINE = 5_000  # The last creatures form one line of descent.
FIELDS = ["armor", "hp", "speed"]
COMPARISONS = {">": operator.gt, "<=": operator.le, "=": operator.eq}

rng = random.Random(1)
parents = {}
settings = {}


def attempt(*arguments, folder="db", script=""):
    """Runs a command that may fail, and returns its exit code and both of its outputs."""
    return subprocess.run([PROGRAM, folder, *arguments], input=script, capture_output=True, text=True)


def run(*arguments, folder="db", script=""):
    """Runs a command that has to succeed, and returns its output."""
    result = attempt(*arguments, folder=folder, script=script)
    assert result.returncode == 0, (folder, arguments, result.stderr)
    return result.stdout


def start(*arguments, folder="db"):
    """Starts a command, and doesn't wait for it."""
    return subprocess.Popen([PROGRAM, folder, *arguments], stdin=subprocess.PIPE, text=True)


def add_creature(name, parent):
    """Adds a random creature to the model, and returns the command that adds it to the program."""
    parents[name], settings[name] = parent, {}
    words = ["add", name] + (["--parent", parent] if parent else [])
    for field in FIELDS:
        roll = rng.random()
        if parent is None or roll < 0.1:
            settings[name][field] = ("replace", rng.randint(1, 20))
            words.append(f"{field}={settings[name][field][1]}")
        elif roll < 0.3:
            amount = rng.choice([-3, -1, 1, 2, 40])
            settings[name][field] = ("adjust", amount)
            words.append(f"{field}{'-' if amount < 0 else '+'}={abs(amount)}")
        elif roll < 0.32:
            settings[name][field] = ("clear", None)
            words += ["--clear", field]

    # The challenge rating has fractions and scalings, and sometimes grows too large.
    roll = rng.random()
    number = Fraction(rng.randint(1, 9), rng.choice([1, 1, 2, 3, 8]))
    if parent is None or roll < 0.1:
        settings[name]["cr"] = ("replace", number * rng.choice([1, 1, -1, 2**59]))
        words.append(f"cr={settings[name]['cr'][1]}")
    elif roll < 0.6:
        kind, sign = rng.choice([("adjust", "+"), ("scale", "*")])
        settings[name]["cr"] = (kind, number)
        words.append(f"cr{sign}={number}")
    return " ".join(words) + "\n"


def work_out(steps):
    """Returns what the steps come to, one at a time from the top, or None if that's too large."""
    value = 0
    for kind, number, _ in steps:
        if kind != "scale":
            value += number
            continue
        value = value * number if number.denominator == 1 else math.floor(value * number)
        if not -(2**63) <= value < 2**63:
            return None
    return value


def resolve(name, field):
    """Returns the value or None, and its steps as (kind, number, creature) from the top down."""
    steps = []
    while name:
        kind, number = settings[name].get(field, ("inherit", None))
        if kind == "clear":
            break
        if kind != "inherit":
            steps.append((kind, number, name))
        if kind == "replace":
            return work_out(steps[::-1]), steps[::-1]
        name = parents[name]
    return None, None


def is_cleared(name, field):
    while name and settings[name].get(field, ("inherit",))[0] not in ["replace", "clear"]:
        name = parents[name]
    return name is not None and settings[name][field][0] == "clear"


def describe(name, field, is_brief):
    value, ((_, base, origin), *steps) = resolve(name, field)
    sources = [f"{base} from {origin}" if steps else f"from {origin}"]
    for kind, group in groupby(steps, key=lambda step: step[0]):
        run = [(number, by) for _, number, by in group]
        if kind == "scale":
            sources += [f"*{n}{' rounded down' * (n.denominator > 1)} from {by}" for n, by in run]
            continue
        if is_brief and len(run) > 1:
            run = [(sum(amount for amount, _ in run), f"{len(run)} adjustments down to {run[-1][1]}")]
        sources += [f"{'+' * (amount >= 0)}{amount} from {by}" for amount, by in run]
    return f"{field} = {value} ({', '.join(sources)})"


def meets(name, field, sign, bound):
    value, _ = resolve(name, field)
    return value is not None and COMPARISONS[sign](value, bound)


def compare_search(conditions):
    fields = sorted({field for field, _, _ in conditions})
    expected = [
        f"{name}: " + "; ".join(describe(name, field, is_brief=True) for field in fields)
        for name in sorted(parents)
        if all(meets(name, *condition) for condition in conditions)
    ]

    words = [f"{field}{sign}{bound}" for field, sign, bound in conditions]
    for plan in ["auto", "descend", "upward"]:
        assert run("find", *words, "--plan", plan).splitlines() == expected, (words, plan)


def compare_searches():
    assert run("check") == f"ok: {CREATURES:,} creatures\n"
    compare_search([("armor", ">", 15)])
    compare_search([("hp", ">", 1), ("hp", "<=", 90), ("armor", ">", 3), ("hp", "<=", 5)])
    compare_search([("cr", ">", Fraction(-1, 8)), ("cr", "<=", Fraction(3, 2))])
    compare_search([("cr", ">", 2**62), ("armor", "<=", 9)])
    compare_search([("cr", "=", Fraction(rng.randint(1, 40), 4))])
    for _ in range(4):
        fields = sorted(rng.sample(FIELDS, rng.randint(1, 3)))
        compare_search([(field, rng.choice(list(COMPARISONS)), rng.randint(0, 45)) for field in fields])


def compare_long_sum():
    """Has every creature of the long line lower one field, and checks the sources at its bottom."""
    top, *below = [f"c{number}" for number in range(CREATURES - LONG_LINE, CREATURES)]
    settings[top]["luck"] = ("replace", 7)
    for name in below:
        settings[name]["luck"] = ("adjust", -1)
    run("apply", script=f"set {top} luck=7\n" + "".join(f"set {name} luck-=1\n" for name in below))

    last = below[-1]
    assert "  " + describe(last, "luck", is_brief=False) in run("show", last).splitlines()
    for plan in ["descend", "upward"]:
        found = run("find", f"luck<={7 - len(below)}", "--plan", plan)
        assert found == f"{last}: {describe(last, 'luck', is_brief=True)}\n", plan


def compare_long_product():
    """Has the long line double and halve one field by turns, and searches for its last creature."""
    top, *below, last = [f"c{number}" for number in range(CREATURES - LONG_LINE, CREATURES)]
    settings[top]["size"], settings[last]["size"] = ("replace", 7), ("adjust", 100)
    script = f"set {top} size=7\nset {last} size+=100\n"
    for at, name in enumerate(below):
        settings[name]["size"] = ("scale", Fraction(1, 2) if at % 2 else 2)
        script += f"set {name} size*={settings[name]['size'][1]}\n"
    run("apply", script=script)

    assert "  " + describe(last, "size", is_brief=False) in run("show", last).splitlines()
    for plan in ["descend", "upward"]:
        found = run("find", "size>14", "--plan", plan)
        assert found == f"{last}: {describe(last, 'size', is_brief=True)}\n", plan


def move_keeping_values(name, parent):
    """Makes the move in both, unless a number that it has to set is too large for that."""
    had = {field: resolve(name, field)[0] for field in FIELDS + ["cr", "luck", "size"]}
    cleared = [field for field in had if is_cleared(name, field)]
    old_parent, parents[name] = parents[name], parent
    kept = {f: value for f, value in had.items() if value not in [None, resolve(name, f)[0]]}
    fits = all(-(2**63) <= value.numerator < 2**63 for value in kept.values())

    words = ["reparent", name, parent] if parent else ["detach", name]
    result = attempt(*words, "--keep-values")
    assert (result.returncode, result.stdout) == (0 if fits else 1, ""), words
    if not fits:
        parents[name] = old_parent
        return

    settings[name].update({field: ("replace", value) for field, value in kept.items()})
    settings[name].update({f: ("clear", None) for f in cleared if resolve(name, f)[0] is not None})
    shown = run("show", name).splitlines()
    assert not any(line.startswith(f"  {field} = ") for field in cleared for line in shown), words
    for field, value in had.items():
        assert value is None or "  " + describe(name, field, is_brief=False) in shown, words


def compare_kept_values():
    """Moves creatures of the long line, from the bottom up, and then some with large families."""
    for number in [CREATURES - 1, CREATURES - 10, CREATURES - 1000] + rng.sample(range(10, 500), 60):
        move_keeping_values(f"c{number}", rng.choice([None, f"c{rng.randrange(number)}", f"c{number - 2}"]))
    compare_searches()


def restore_backup():
    """Loads an export into another bestiary: first cut in several places, and then whole."""
    backup = run("export")
    run("init", folder="copy")
    for size in [len(backup) // 3, backup.rindex("#"), len(backup) - 2]:
        cut = attempt("apply", folder="copy", script=backup[:size])
        assert cut.returncode == 2 and "cut short" in cut.stderr, size

    run("apply", folder="copy", script=backup)
    assert run("export", folder="copy") == backup


def restore_during_change():
    """Moves a backup into place while a large script is being applied, with and without a snapshot."""
    script = "".join(f"add n{number} hp={number}\n" for number in range(50_000))
    for is_linked in [False, True]:
        folder, old, backup, snapshot = [f"{name}{is_linked}" for name in ["live", "old", "backup", "snap"]]
        run("init", folder=folder)
        run("init", folder=backup)
        run("add", "kraken", folder=backup)
        if is_linked:
            subprocess.run(["cp", "-al", folder, snapshot], check=True)

        change = start("apply", folder=folder)
        change.stdin.write(script)  # This is more than a pipe holds, so the program has started.
        change.stdin.flush()
        os.rename(folder, old)
        os.rename(backup, folder)
        change.stdin.close()

        assert change.wait() == 0
        assert run("find", folder=folder) == "kraken\n"
        assert run("check", folder=old) == "ok: 50,000 creatures\n"


def reparent_and_kill(delay):
    """Moves a family, kills the program after `delay` seconds, and sees which parent it has."""
    number = rng.randrange(10, 200)
    name, parent = f"c{number}", f"c{rng.randrange(number)}"
    process = start("reparent", name, parent)
    time.sleep(delay)
    process.kill()
    allowed = {0: [parent], -9: [parent, parents[name]]}[process.wait()]
    parents[name] = run("show", name).splitlines()[0].split(" < ")[1]
    assert parents[name] in allowed, name


def refuse_long_loop():
    """A creature at the top of the long line can't be based on the one at its bottom."""
    refused = attempt("reparent", f"c{CREATURES - LONG_LINE}", f"c{CREATURES - 1}")
    assert refused.returncode == 1 and "would form a loop" in refused.stderr


def parent_of(number):
    if number < 10:
        return None
    return f"c{rng.randrange(number) if number < CREATURES - LONG_LINE else number - 1}"


run("init")
run("apply", script="".join(add_creature(f"c{n}", parent_of(n)) for n in range(CREATURES)))
compare_searches()

for kill in range(150):
    reparent_and_kill(kill % 30 / 2000)
compare_searches()
compare_long_sum()
compare_long_product()
restore_backup()
restore_during_change()
refuse_long_loop()
compare_kept_values()
