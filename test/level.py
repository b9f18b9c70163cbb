#!/usr/bin/env python3
"""Compares the leveling and the corrected log of $PROGRAM with a slow model in exact fractions."""
import os
import random
import statistics
import subprocess
from fractions import Fraction


def text(thousandths):
    return "-" * (thousandths < 0) + "%d.%03d" % divmod(abs(thousandths), 1000)


def number(field):
    return int(Fraction(field) * 1000)


def run(options, log):
    """Returns the rows of both tables, and standard error."""
    command = [os.environ["PROGRAM"], "--max-gap", "1s"] + options
    result = subprocess.run(command, input=log, text=True, capture_output=True, check=True)
    return [[row.split(",") for row in table.splitlines()[1:]] for table in result.stdout.split("\n\n")] + [result.stderr]


def links_of(crossings, lines):
    differences = {line: {} for line in lines}
    for _, _, first, _, _, second, _, _, difference in crossings:
        if difference and first != second:
            differences[second].setdefault(first, []).append(Fraction(number(difference)))
            differences[first].setdefault(second, []).append(Fraction(-number(difference)))
    return {line: {other: round(statistics.median(own)) for other, own in differences[line].items()} for line in lines}


def networks_of(kept):
    networks = []
    for line in kept:
        if kept[line] and not any(line in network for network in networks):
            networks.append([line])
            for member in networks[-1]:
                networks[-1] += [other for other in kept[member] if other not in networks[-1]]
    return networks


def best_fit(network, kept, held):
    """Solves the normal equations by Gaussian elimination. A row ends with its right-hand side."""
    rows = [
        [int(other == line) for other in network] + [0] if line in held else
        [len(kept[line]) if other == line else -(other in kept[line]) for other in network] + [-sum(kept[line].values())]
        for line in network
    ]
    if not held & set(network):
        rows[0] = [1] * len(network) + [0]
    for n in range(len(network)):
        rows[n:] = sorted(rows[n:], key=lambda row: row[n] == 0)
        pivot = [Fraction(entry) / rows[n][n] for entry in rows[n]]
        rows = [pivot if k == n else [a - row[n] * b for a, b in zip(row, pivot)] for k, row in enumerate(rows)]
    return {line: row[-1] for line, row in zip(network, rows)}


def check(rng, has_skipped):
    reach, area = rng.choice([3, 2000, 10**13]), rng.choice([5, 40, 80])
    fixes = []
    for _ in range(rng.choice([4, 15, 40])):
        line, x, y = f"L{rng.randrange(25)}", rng.randrange(area), rng.randrange(area)
        for _ in range(rng.randrange(1, 6)):
            x, y = x + rng.randrange(-15, 16), y + rng.randrange(-15, 16)
            fixes.append((line, f"{line},{len(fixes)},{x},{y},", None if rng.random() < 0.1 else rng.randrange(-reach, reach)))
    log = "".join(f"{start}{'' if depth is None else text(depth) + '4'}\n" for _, start, depth in fixes)

    names = list(dict.fromkeys(line for line, _, _ in fixes))
    skipped = rng.sample(names, (len(names) + 3) // 4) if has_skipped else []
    skip = ["--skip", ",".join(skipped)] if skipped else []
    crossings, biases, summary = run(skip, log)
    lines = [row[0] for row in biases]
    assert lines == [line for line in names if line not in skipped]
    assert not any(row[2] in skipped or row[5] in skipped for row in crossings)

    limit, held = rng.randrange(2 * reach), set(rng.sample(lines, min(len(lines), rng.choice([0, 0, 1, 3]))))
    hold = ["--hold", ",".join(sorted(held))] if held else []
    same_crossings, table, messages = run(["--level", text(limit), "--corrected", "out"] + hold + skip, log)
    assert (same_crossings, [row[:3] for row in table]) == (crossings, biases)

    if skipped:
        # Other depths on the skipped lines change nothing.
        other_log = "".join(
            f"{start}{text(rng.randrange(-(10**14), 10**14))}\n" if line in skipped else row
            for (line, start, _), row in zip(fixes, log.splitlines(keepends=True))
        )
        assert run(["--level", text(limit)] + hold + skip, other_log) == [crossings, table, messages]

    links = links_of(crossings, lines)
    kept = {line: {other: value for other, value in links[line].items() if abs(value) <= limit} for line in lines}
    warning = 'crossings: warning: --hold: line "%s" has no kept link, so nothing is leveled to it\n'
    assert messages == "".join(warning % line for line in lines if line in held and not kept[line]) + summary

    printed = {row[0]: number(row[6]) for row in table if row[6]}
    expected = {line: ["", "0", str(len(links[line])), "", ""] for line in lines}
    for n, network in enumerate(networks_of(kept)):
        for line, exact in best_fit(network, kept, held).items():
            assert abs(printed[line] - exact) < 1
            residual = max(abs(value + printed[line] - printed[other]) for other, value in kept[line].items())
            counts = [n + 1, len(kept[line]), len(links[line]) - len(kept[line])]
            expected[line] = [str(count) for count in counts] + [text(printed[line]), text(residual)]
    assert {row[0]: row[3:] for row in table} == expected

    with open("out") as file:
        assert file.read() == "".join(
            start + ("" if depth is None else text(depth + printed[line]) if line in printed else text(depth) + "4") + "\n"
            for line, start, depth in fixes
        )
    os.remove("out")


for seed in range(300):
    try:
        check(random.Random(seed), has_skipped=False)
        check(random.Random(seed), has_skipped=True)
    except AssertionError:
        print(f"seed {seed} differs")
        raise
