#!/usr/bin/env python3
"""Checks that the time that the built program, $PROGRAM, takes grows in step with the timeline."""
import json
import os
import resource
import subprocess


def cpu_seconds(timeline):
    source = json.dumps(timeline)
    before = resource.getrusage(resource.RUSAGE_CHILDREN)
    command = [os.environ["PROGRAM"], "-", "--no-compare"]
    subprocess.run(command, input=source, stdout=subprocess.DEVNULL, text=True, check=True)
    after = resource.getrusage(resource.RUSAGE_CHILDREN)
    return after.ru_utime + after.ru_stime - before.ru_utime - before.ru_stime


def check_growth(label, make_timeline):
    """Ten times the activities should take 10 times as long. If it grew with the square, it'd be 100."""
    short, long = (cpu_seconds(make_timeline(count)) for count in (10_000, 100_000))
    assert long < 30 * short, f"{label}: {short:.2f} s for 10,000 activities, but {long:.2f} s for 100,000"


def with_idle_console(count):
    """The second console is used once, at the start."""
    activities = [dict(name="check", start=0, duration=5, uses={"console": 1})]
    for number in range(1, count):
        activities.append(dict(name=f"a{number}", start=10 * number, duration=8, uses={"antenna": 1, "console": 1}))
    return dict(horizon=10 * count, equipment={"antenna": 1, "console": 2}, activities=activities)


check_growth("an idle console", with_idle_console)
