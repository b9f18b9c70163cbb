#!/usr/bin/env python3
"""Cuts a large log at each byte near the places where $PROGRAM divides it for reading."""
import os
import subprocess

PIECE, SPAN = 1 << 17, 1 << 21  # These are the sizes in src/pieces.stet.
COMMAND = [os.environ["PROGRAM"], "--max-gap", "1s"]


def results(log):
    """Yields what happens to the log as a named file, as standard input and through a pipe."""
    with open("log", "wb") as file:
        file.write(log)
    with open("log", "rb") as file:
        for operands, source in [(["log"], {}), ([], {"stdin": file}), ([], {"input": log})]:
            run = subprocess.run(COMMAND + operands, capture_output=True, **source)
            yield run.returncode, run.stdout.decode(), run.stderr.decode()


def expected(log):
    rows = log.count(b"\n")
    if not log.endswith(b"\n"):
        return 1, "", f"crossings: row {rows + 1}: the last row has no newline, so the log may be cut short\n"
    tables = "x,y,line_1,time_1,depth_1,line_2,time_2,depth_2,difference\n\nline,comparisons,bias\nA,0,\n"
    return 0, tables, f"{rows:,} positions, {rows - 1:,} segments, 0 gaps, 0 crossings\n"


whole = b"".join(b"A,%d,%d,0,4000\r\n" % (n, n) for n in range(200_000))
for seam in [PIECE, SPAN, SPAN + PIECE, 2 * SPAN]:
    for size in range(seam - 25, seam + 25):
        log = whole[:size]
        for result in results(log):
            assert result == expected(log), f"cut to {size} bytes: {result}"

# The last row may be longer than a span, as when a power failure leaves a run of zeros.
log = whole + bytes(2 * SPAN)
assert list(results(log)) == [expected(log)] * 3
