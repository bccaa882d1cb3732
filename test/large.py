#!/usr/bin/env python3
"""Runs the built program, $PROGRAM, on long timelines, and checks the rules on what it prints."""
import json
import os
import random
import re
import subprocess
from collections import Counter

from harness import Schedule, progress_options

EQUIPMENT = {"antenna": 2, "heater": 4, "console": 6, "watts": 200}
rng = random.Random(1)


def make_timeline(count):
    """A crowded timeline, in which each activity uses two kinds of equipment."""
    schedule = Schedule(EQUIPMENT)
    for _ in range(count):
        not_before = schedule.now + rng.randint(0, 6)
        uses = {name: rng.randint(1, EQUIPMENT[name] // 2) for name in rng.sample(sorted(EQUIPMENT), 2)}
        schedule.add(dict(duration=rng.randint(5, 40), uses=uses, fixed=rng.random() < 0.05), not_before)
    return schedule.timeline()


def run(timeline, *options, exit_code=0):
    """Returns the printed tables, as rows of cells without their headings."""
    command = [os.environ["PROGRAM"], "-", *options]
    finished = subprocess.run(command, input=json.dumps(timeline), stdout=subprocess.PIPE, text=True)
    assert finished.returncode == exit_code, finished.returncode
    return [[re.split("  +", line) for line in table.splitlines()[1:]] for table in finished.stdout.split("\n\n")]


def check_limits(activities, spans):
    for name, limit in EQUIPMENT.items():
        changes = []
        for activity, (start, end) in zip(activities, spans):
            units = activity["uses"].get(name, 0)
            changes += [(start, units), (end, -units)]
        used = 0
        for minute, change in sorted(changes):
            used += change
            assert used <= limit, (name, minute)


def position(name):
    return int(name[1:])


def read_waits(rows):
    return [[position(name) for name in row[5].split(", ")] if len(row) > 5 else [] for row in rows]


def check_windows(timeline, rows):
    activities = timeline["activities"]
    assert [row[0] for row in rows] == [activity["name"] for activity in activities]
    waits = read_waits(rows)

    for column in (1, 2, 3):  # The planned, earliest and latest starts are each an allowed timing.
        spans = [(int(row[column]), int(row[column]) + each["duration"]) for row, each in zip(rows, activities)]
        check_limits(activities, spans)
        for activity, others, (start, end) in zip(activities, waits, spans):
            assert 0 <= start and end <= timeline["horizon"]
            assert all(spans[other][1] <= start for other in others)
            assert start == activity["start"] or not activity["fixed"]

    slipped = []
    for others in waits:
        start = max((slipped[other][1] for other in others), default=0) + rng.randint(0, 30)
        slipped.append((start, start + rng.randint(1, 200)))
    check_limits(activities, slipped)


def follows(waits, at, earlier):
    seen, unvisited = set(), [at]
    while unvisited and earlier not in seen:
        found = {other for other in waits[unvisited.pop()] if other >= earlier} - seen
        seen |= found
        unvisited += found
    return earlier in seen


def check_threads(timeline, waits, rows):
    listed, given, handovers = Counter(), [Counter() for _ in waits], set()
    for name, units, users in rows:
        ends = [int(end) for end in units.split("-")]
        assert ends[0] == listed[name] + 1, (name, units)
        listed[name] = ends[-1]
        line = [] if users == "(spare)" else [position(user) for user in users.split(" > ")]
        handovers.update(zip(line, line[1:]))
        for at in line:
            given[at][name] += ends[-1] - ends[0] + 1

    assert listed == EQUIPMENT
    assert given == [activity["uses"] for activity in timeline["activities"]]
    assert all(follows(waits, taker, giver) for giver, taker in handovers)


def old_waits(activities):
    """All earlier users of each activity's equipment."""
    return [
        [at for at, other in enumerate(activities[:count])
         if other["start"] + other["duration"] <= activity["start"] and other["uses"].keys() & activity["uses"]]
        for count, activity in enumerate(activities)
    ]


def outcome(timeline, waits, late, minutes):
    """What the report should say of a delay."""
    ends, moves = [], []
    for at, activity in enumerate(timeline["activities"]):
        floor = activity["start"] + (minutes if at == late else 0)
        start = max([floor] + [ends[other] for other in waits[at]])
        ends.append(start + activity["duration"])
        if start > activity["start"] and activity["fixed"]:
            return f"would miss {activity['name']}"
        if start > activity["start"] and at != late:
            moves.append(start - activity["start"])

    if max(ends) > timeline["horizon"]:
        return "would pass the horizon"
    if not moves:
        return "moves nothing else"
    return f"moves {len(moves):,} other{'s' * (len(moves) > 1)}, {sum(moves)} min in all"


def check_delays(timeline, columns, rows):
    """`columns` has the waits behind each column of outcomes."""
    assert len(rows) == 10
    for name, minutes, *cells in rows:
        assert int(minutes) == timeline["activities"][position(name)]["duration"]
        for waits, cell in zip(columns, cells, strict=True):
            assert cell == outcome(timeline, waits, position(name), int(minutes)), (name, cell)


def forecast(timeline, now, entries, exit_code):
    return run(timeline, *progress_options(now, entries), exit_code=exit_code)


def check_untouched_day(timeline, windows):
    rows, trouble = forecast(timeline, 0, [], exit_code=0)
    assert [(row[3], row[5]) for row in rows] == [(row[1], row[4]) for row in windows] and not trouble


def check_bad_day(timeline):
    """The first half goes as planned, and then some activities run long."""
    activities, now, entries = timeline["activities"], timeline["horizon"] // 2, []
    for activity in activities:
        entry, end = dict(name=activity["name"]), activity["start"] + activity["duration"]
        if activity["start"] <= now:
            entry["started"] = activity["start"]
        if end <= now:
            entry["ended"] = end
        if not activity["fixed"] and rng.random() < 0.1:
            entry["duration"] = 100
        entries.append(entry)

    rows, trouble = forecast(timeline, now, entries, exit_code=4)
    assert [row[0] for row in rows] == [activity["name"] for activity in activities]
    in_trouble = [row[0] for row in rows if row[1] == "missed" or int(row[4]) > timeline["horizon"]]
    assert [row[0] for row in trouble] == in_trouble
    assert all(row[3] == row[2] for row, activity in zip(rows, activities) if activity["fixed"])
    check_limits(activities, [(0, 0) if row[1] == "missed" else (int(row[3]), int(row[4])) for row in rows])
    check_cancelling(timeline, now, entries, rows)


def check_cancelling(timeline, now, entries, before):
    """A tenth of what hasn't started is cancelled. `before` has the forecast's rows without that."""
    entries = [dict(entry, cancelled="started" not in entry and rng.random() < 0.1) for entry in entries]
    cancelled = {entry["name"] for entry in entries if entry["cancelled"]}
    rows, trouble = forecast(timeline, now, entries, exit_code=4)
    for row, was in zip(rows, before, strict=True):
        if was[0] in cancelled:
            assert row == [was[0], "cancelled", was[2]]
        else:
            assert row[1] == was[1] or (was[1], row[1]) == ("missed", "waiting")
            assert int(row[3]) <= int(was[3]) and int(row[4]) <= int(was[4]) and row[-1] not in cancelled

    assert not any(cancelled.intersection(row) for row in trouble)
    spans = [(0, 0) if row[1] in ("missed", "cancelled") else (int(row[3]), int(row[4])) for row in rows]
    check_limits(timeline["activities"], spans)


timeline = make_timeline(3_000)
windows, threads, (waits, slip), delays = run(timeline)
threaded, frozen = read_waits(windows), old_waits(timeline["activities"])
check_windows(timeline, windows)
check_threads(timeline, threaded, threads)
check_delays(timeline, [threaded, frozen], delays)
assert waits[1:] == [str(sum(map(len, each))) for each in (threaded, frozen)], waits
assert int(waits[1]) * 100 < int(waits[2]), waits
assert int(slip[1]) > int(slip[2]), slip

timeline = make_timeline(100_000)
windows, threads, _, delays = run(timeline, "--no-compare")
threaded = read_waits(windows)
check_windows(timeline, windows)
check_threads(timeline, threaded, threads)
check_delays(timeline, [threaded], delays)
check_untouched_day(timeline, windows)
check_bad_day(timeline)
