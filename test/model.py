#!/usr/bin/env python3
"""Compares the whole output of $PROGRAM with a slow model in exact fractions, on random logs."""
import os
import random
import statistics
import subprocess
from collections import namedtuple
from fractions import Fraction
from math import gcd

MAX_GAP = 2000  # Times and depths are in thousandths.
Fix = namedtuple("Fix", "line time point depth")
Visit = namedtuple("Visit", "segment back ahead line time depth")


def text(thousandths):
    if thousandths is None:
        return ""
    return "-" * (thousandths < 0) + "%d.%03d" % divmod(abs(thousandths), 1000)


def random_log(rng):
    """Returns fixes, with None for a blank row. A small reach makes tracks touch and overlap."""
    reach = rng.choice([2, 3, 6, 50, 2**31])
    log, line, time, point = [], "A", 0, (0, 0)
    for _ in range(rng.choice([5, 20, 30] if reach > 6 else [20, 70])):
        if rng.random() < 0.04:
            log.append(None)
        if rng.random() < 0.1:
            line = rng.choice("ABCD")
        if rng.random() < 0.85:
            point = tuple(rng.choice([-reach, reach - 1] + [rng.randrange(-reach, reach)] * 18) for _ in "xy")
        time += rng.choice([0, 1000, 1500, MAX_GAP] * 5 + [MAX_GAP + 1])
        depth = rng.randrange(-(10**14), 10**14) if reach > 50 else rng.randrange(9000)
        log.append(Fix(line, time, point, None if rng.random() < 0.1 else depth))
    return log


def unbroken_runs(log, skipped):
    """Returns lists of segments, each a pair of fixes."""
    runs = []
    for a, b in zip([None] + log, log):
        if not a or not b or b.time - a.time > MAX_GAP or (a.line != b.line and a.point != b.point):
            runs.append([])
        elif a.point != b.point and a.line in skipped:
            runs.append([])
        elif a.point != b.point:
            runs[-1].append((a, b))
    return runs


def minus(p, q):
    return (p[0] - q[0], p[1] - q[1])


def cross(p, q):
    return p[0] * q[1] - p[1] * q[0]


def direction(a, b):
    x, y = minus(b.point, a.point)
    return (x // gcd(x, y), y // gcd(x, y))


def meeting_points(segments):
    points = {fix.point for segment in segments for fix in segment}
    for a, b in segments:
        for c, d in segments:
            u, v = minus(b.point, a.point), minus(d.point, c.point)
            if cross(u, v):
                k = Fraction(cross(minus(c.point, a.point), v), cross(u, v))
                if 0 < k < 1:
                    points.add((a.point[0] + k * u[0], a.point[1] + k * u[1]))
    return points


def between(low, high, k):
    if k in (0, 1):
        return high if k else low
    return None if None in (low, high) else round(low + k * (high - low))


def visits(runs, point):
    for run_number, run in enumerate(runs):
        for i, (a, b) in enumerate(run):
            step, offset = minus(b.point, a.point), minus(point, a.point)
            axis = 0 if step[0] else 1
            k = Fraction(offset[axis]) / step[axis]
            if cross(step, offset) or not 0 <= k <= 1 or (k == 0 and i > 0):
                continue
            back = direction(b, a) if k > 0 else None
            ahead = direction(a, b) if k < 1 else direction(*run[i + 1]) if i + 1 < len(run) else None
            yield Visit((run_number, i), back, ahead, a.line, between(a.time, b.time, k), between(a.depth, b.depth, k))


def expected_output(log, skipped):
    runs, rows = unbroken_runs(log, skipped), []
    differences = {fix.line: [] for fix in log if fix and fix.line not in skipped}
    for point in meeting_points(sum(runs, [])):
        passes = list(visits(runs, point))
        for i, second in enumerate(passes):
            for first in passes[:i]:
                if second.back and second.back in (first.back, first.ahead):
                    continue
                difference = None if None in (first.depth, second.depth) else second.depth - first.depth
                fields = [text(round(1000 * coordinate)) for coordinate in point]
                for visit in (first, second):
                    fields += [visit.line, text(visit.time), text(visit.depth)]
                rows.append((second.segment, first.segment, ",".join(fields + [text(difference)])))
                if difference is not None and first.line != second.line:
                    differences[first.line].append(Fraction(-difference))
                    differences[second.line].append(Fraction(difference))

    lines = ["x,y,line_1,time_1,depth_1,line_2,time_2,depth_2,difference"]
    lines += [row[2] for row in sorted(rows)] + ["", "line,comparisons,bias"]
    for line, own in differences.items():
        lines.append(f"{line},{len(own)},{text(round(statistics.median(own)) if own else None)}")
    return "\n".join(lines) + "\n"


def check(log, skipped):
    rows = [f"{f.line},{text(f.time)},{f.point[0]},{f.point[1]},{text(f.depth)}\n" if f else "\n" for f in log]
    command = [os.environ["PROGRAM"], "--max-gap", f"{MAX_GAP}ms"] + [f"--skip={line}" for line in skipped]
    result = subprocess.run(command, input="".join(rows), text=True, capture_output=True, check=True)
    assert result.stdout == expected_output(log, skipped), f"{command[1:]} differs, on this log:\n{''.join(rows)}"


for seed in range(200):
    rng = random.Random(seed)
    log = random_log(rng)
    check(log, [])
    lines = sorted({fix.line for fix in log if fix})
    check(log, rng.sample(lines, min(len(lines), rng.choice([1, 1, 2]))))
