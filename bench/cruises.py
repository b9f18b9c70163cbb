"""Prints the log of many cruises from one port, each with a stay at the berth, transits and a survey.

    python3 bench/cruises.py [CRUISES [LINES]] > tmp/log

By default it has 20 million positions, and is the log that README.md's timings are for.
"""
import math
import random
import sys

CRUISES = int(sys.argv[1]) if len(sys.argv) > 1 else 40
LINES = int(sys.argv[2]) if len(sys.argv) > 2 else 40
BERTH = (52_000_000, 610_000_000)  # Distances are in centimeters.
MOUTH = (BERTH[0] + 160_000, BERTH[1] - 120_000)

rng = random.Random(1)
time = 1_700_000_000


def log(line, points):
    global time
    rows, bias, skip = [], rng.gauss(0, 0.3), 0
    for x, y in points:
        time += 1
        if rng.random() < 1 / 50_000:
            skip = rng.randrange(10, 300)
        if skip:
            skip -= 1
            continue
        offshore = min(math.hypot(x - BERTH[0], y - BERTH[1]) / 4_000_000, 1)
        depth = 12 + offshore * (2500 + 900 * math.sin(x / 900_000) * math.cos(y / 700_000))
        reading = "" if rng.random() < 1 / 500 else "%.2f" % (depth + bias + rng.gauss(0, 0.15))
        rows.append("%s,%d,%d,%d,%s\n" % (line, time, x, y, reading))
    sys.stdout.write("".join(rows))


def moored(seconds):
    x = y = 0
    for _ in range(seconds):
        x, y = 0.98 * x + rng.gauss(0, 10), 0.98 * y + rng.gauss(0, 10)
        yield BERTH[0] + x, BERTH[1] + y


def sail(start, end, speed):
    length = math.dist(start, end)
    east, north = (end[0] - start[0]) / length, (end[1] - start[1]) / length
    aside = 0
    for step in range(int(length / speed)):
        aside = 0.99 * aside + rng.gauss(0, 20)
        ahead = step * speed + rng.gauss(0, 3)
        yield start[0] + ahead * east - aside * north, start[1] + ahead * north + aside * east


def cruise(name):
    bearing, distance = rng.uniform(-2.2, 0.9), rng.uniform(3e6, 25e6)
    corner = (MOUTH[0] + distance * math.cos(bearing), MOUTH[1] + distance * math.sin(bearing))
    heading = rng.uniform(0, 2 * math.pi)

    def at(along, across):
        return (corner[0] + along * math.cos(heading) - across * math.sin(heading),
                corner[1] + along * math.sin(heading) + across * math.cos(heading))

    lines = [(f"L{i:02}", at(i % 2 * 4e6, i * 5e4), at((1 - i % 2) * 4e6, i * 5e4)) for i in range(LINES)]
    for i in range(5):
        ends = [at(4e5 + i * 8e5, across) for across in (LINES * 5e4 - 25e3, -25e3)]
        lines.append((f"X{i:02}", ends[i % 2], ends[1 - i % 2]))

    log(name + "B", moored(900))
    log(name + "CO", sail(BERTH, MOUTH, 100))
    log(name + "SO", sail(MOUTH, corner, 550))
    here = corner
    for number, (line, start, end) in enumerate(lines):
        if start != here:
            log(f"{name}T{number:02}", sail(here, start, 400))
        log(name + line, sail(start, end, 400))
        here = end
    log(name + "R", sail(here, corner, 550))
    log(name + "SH", sail(corner, MOUTH, 550))
    log(name + "CH", sail(MOUTH, BERTH, 100))


print("line,time,x,y,depth")
for number in range(CRUISES):
    cruise(f"C{number:02}")
    time += 86_400
