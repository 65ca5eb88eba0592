#!/usr/bin/env python3
"""Prints the briefing for a very large sheet, and checks it against exact fractions."""
import json
import math
import os
import random
import re
import subprocess
from fractions import Fraction

AREAS, LEADERS, PARTIES, SEARCHES = 200, 20, 40, 2000
NOW = 6 * 60  # in minutes after midnight

rng = random.Random(1)
areas = [
    {
        "name": f"A{i}",
        "walk_there": rng.randint(0, 240),
        "search_time": rng.randint(1, 240),
        "walk_back": rng.randint(0, 240),
        "expected_detection": rng.randint(1, 100),
    }
    for i in range(AREAS)
]
leaders = [
    {"name": f"L{i}", "estimates": [rng.randint(1, 100) for _ in range(AREAS + 1)]}
    for i in range(LEADERS)
]
cutoffs = [rng.randint(NOW, 20 * 60) for _ in range(PARTIES)]
parties = [
    {"name": f"P{i}", "cutoff": f"2027-01-07T{t // 60:02}:{t % 60:02}:00+05:45", "pace": rng.randint(70, 150)}
    for i, t in enumerate(cutoffs)
]
searches = [
    {"area": rng.randrange(AREAS), "detection": rng.randint(0, 99), "recorded": "2027-01-06T06:00:00Z"}
    for _ in range(SEARCHES)
]


def print_briefing():
    with open("large/sheet.json", "w") as file:
        json.dump({"areas": areas, "leaders": leaders, "parties": parties, "searches": searches}, file)
    return subprocess.run(
        [os.environ["PROGRAM"], "large", "--briefing", "--at", "2027-01-07 06:00"],
        env={**os.environ, "TZ": "NPT-5:45"},
        stdout=subprocess.PIPE,
        text=True,
        check=True,
        timeout=60,
    ).stdout


os.mkdir("large")
briefing = print_briefing()

chances = [
    sum(Fraction(leader["estimates"][i], sum(leader["estimates"])) for leader in leaders)
    for i in range(AREAS + 1)
]
for search in searches:
    chances[search["area"]] *= 1 - Fraction(search["detection"], 100)
total = sum(chances)

rows = re.findall(r"^(?:A\d+|Off the map) +([\d.]+)% +([\d.]+)%$", briefing, re.M)
assert len(rows) == AREAS + 1
assert sum(Fraction(start) for start, _ in rows) == 100
assert sum(Fraction(now) for _, now in rows) == 100
for (_, now), chance in zip(rows, chances):
    assert Fraction(now) > 0 and abs(Fraction(now) - 100 * chance / total) < Fraction(1, 10)

orders = [(int(p), int(a)) for p, a in re.findall(r"^P(\d+): search A(\d+)$", briefing, re.M)]
assert len(orders) + briefing.count("no assignment") == PARTIES and len(orders) > PARTIES / 2
assert len({p for p, _ in orders}) == len({a for _, a in orders}) == len(orders)
for p, a in orders:
    listed = areas[a]["walk_there"] + areas[a]["search_time"] + areas[a]["walk_back"]
    assert NOW + Fraction(listed * parties[p]["pace"], 100) < cutoffs[p]

# Half of those parties left for their areas in the night, and are overdue.
sent = orders[::2]
for minute, (p, a) in enumerate(sent):
    times = [f"2027-01-07T0{hour}:{minute:02}:00+05:45" for hour in range(1, 5)]
    trip = dict(zip(["leave", "arrive", "start_back", "back"], times))
    parties[p]["outing"] = {"area": a, "trip": trip, "has_reported": False}

briefing = print_briefing()
late = re.findall(r"^P(\d+): out in A(\d+)\n  OVERDUE by", briefing, re.M)
assert [(int(p), int(a)) for p, a in late] == sent
offers = re.findall(r"^P(\d+)(?:: search)? +A(\d+)\b", briefing, re.M)
assert offers and not any(int(p) == who or int(a) == where for p, a in offers for who, where in sent)

# They aren't due until 09:00 now, and were sent with a minute's walk back, which the areas correct.
for p, _ in sent:
    parties[p]["outing"]["trip"].update(start_back="2027-01-07T08:59:00+05:45", back="2027-01-07T09:00:00+05:45")

briefing = print_briefing()
blocks = re.findall(r"^P\d+: out in A\d+\n(  RECALL\n)?.*\n.*\n  Start back before (\d\d):(\d\d),", briefing, re.M)
assert len(blocks) == len(sent)
for (p, a), (recall, hour, minute) in zip(sorted(sent), blocks):  # ties are in page 3's order
    deadline = cutoffs[p] - max(1, math.ceil(Fraction(areas[a]["walk_back"] * parties[p]["pace"], 100)))
    assert int(hour) * 60 + int(minute) == deadline and bool(recall) == (8 * 60 + 59 >= deadline)
assert 0 < briefing.count("RECALL") < len(sent)
