#!/usr/bin/env python3
"""Runs the built program, $PROGRAM, on long timelines, and checks the rules on what it prints."""
import heapq
import json
import os
import random
import re
import subprocess

EQUIPMENT = {"antenna": 2, "heater": 4, "console": 6, "watts": 200}
rng = random.Random(1)


def make_timeline(count):
    """Starts each activity once its equipment is free, so the timeline is workable and crowded."""
    free, running, now, activities = dict(EQUIPMENT), [], 0, []
    for number in range(count):
        now += rng.randint(0, 6)
        uses = {name: rng.randint(1, EQUIPMENT[name] // 2) for name in rng.sample(sorted(EQUIPMENT), 2)}
        while any(free[name] < units for name, units in uses.items()):
            end, finished = heapq.heappop(running)
            now = max(now, end)
            for name, units in activities[finished]["uses"].items():
                free[name] += units
        for name, units in uses.items():
            free[name] -= units
        duration = rng.randint(5, 40)
        heapq.heappush(running, (now + duration, number))
        activities.append(dict(name=f"a{number}", start=now, duration=duration, uses=uses, fixed=rng.random() < 0.05))
    return dict(horizon=now + 100, equipment=EQUIPMENT, activities=activities)


def run(timeline, *options):
    """Returns the printed tables, as rows of cells without their headings."""
    command = [os.environ["PROGRAM"], "-", *options]
    output = subprocess.run(command, input=json.dumps(timeline), stdout=subprocess.PIPE, text=True, check=True).stdout
    return [[re.split("  +", line) for line in table.splitlines()[1:]] for table in output.split("\n\n")]


def check_limits(activities, spans):
    for name, limit in EQUIPMENT.items():
        changes = []
        for activity, (start, end) in zip(activities, spans):
            units = activity["uses"].get(name, 0)
            changes += [(start, units), (end, -units)]
        used = 0
        for minute, change in sorted(changes):
            used += change
            assert used <= limit, (name, minute)


def check_windows(timeline, rows):
    activities = timeline["activities"]
    assert [row[0] for row in rows] == [activity["name"] for activity in activities]
    waits = [[int(name[1:]) for name in row[5].split(", ")] if len(row) > 5 else [] for row in rows]

    for column in (1, 2, 3):  # The planned, earliest and latest starts are each an allowed timing.
        spans = [(int(row[column]), int(row[column]) + each["duration"]) for row, each in zip(rows, activities)]
        check_limits(activities, spans)
        for activity, others, (start, end) in zip(activities, waits, spans):
            assert 0 <= start and end <= timeline["horizon"]
            assert all(spans[other][1] <= start for other in others)
            assert start == activity["start"] or not activity["fixed"]

    slipped = []
    for others in waits:
        start = max((slipped[other][1] for other in others), default=0) + rng.randint(0, 30)
        slipped.append((start, start + rng.randint(1, 200)))
    check_limits(activities, slipped)


timeline = make_timeline(3_000)
windows, _, (waits, slip), _ = run(timeline)
check_windows(timeline, windows)
assert int(waits[1]) * 100 < int(waits[2]), waits
assert int(slip[1]) > int(slip[2]), slip

timeline = make_timeline(100_000)
check_windows(timeline, run(timeline, "--no-compare")[0])
