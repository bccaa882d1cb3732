#!/usr/bin/env python3
"""Checks that the time that the built program, $PROGRAM, takes grows in step with the timeline."""
import json
import os
import random
import resource
import subprocess

from harness import Schedule, progress_options


def cpu_seconds(timeline, make_progress=None, exit_code=0):
    """Times the report, or else a forecast from the minute and the entries that `make_progress` returns."""
    options = progress_options(*make_progress(timeline)) if make_progress else ["--no-compare"]
    source = json.dumps(timeline)
    before = resource.getrusage(resource.RUSAGE_CHILDREN)
    command = [os.environ["PROGRAM"], "-", *options]
    assert subprocess.run(command, input=source, stdout=subprocess.DEVNULL, text=True).returncode == exit_code
    after = resource.getrusage(resource.RUSAGE_CHILDREN)
    return after.ru_utime + after.ru_stime - before.ru_utime - before.ru_stime


def check_growth(label, make_timeline, make_progress=None, exit_code=0):
    """Ten times the activities should take 10 times as long. If it grew with the square, it'd be 100."""
    short, long = (cpu_seconds(make_timeline(count), make_progress, exit_code) for count in (10_000, 100_000))
    assert long < 30 * short, f"{label}: {short:.2f} s for 10,000 activities, but {long:.2f} s for 100,000"


def with_idle_console(count):
    """The second console is used once, at the start."""
    activities = [dict(name="check", start=0, duration=5, uses={"console": 1})]
    for number in range(1, count):
        activities.append(dict(name=f"a{number}", start=10 * number, duration=8, uses={"antenna": 1, "console": 1}))
    return dict(horizon=10 * count, equipment={"antenna": 1, "console": 2}, activities=activities)


def with_idle_watts(fixed):
    """The last activity can wait for one that ends just in time, or for 3,000 that are listed long before."""
    activities = [dict(name=f"w{number}", start=0, duration=5, uses={"watts": 1}) for number in range(3_000)]
    activities.append(dict(name="bake", start=0, duration=50, uses={"watts": 3_000}))
    activities += [dict(name=f"a{number}", start=10, duration=5) for number in range(100_000)]
    activities.append(dict(name="last", start=50, duration=5, uses={"watts": 3_000}, fixed=fixed))
    return dict(horizon=100, equipment={"watts": 6_000}, activities=activities)


def line_of_contacts(count):
    """Each contact waits for the last, and for a task of its own. Once they're missed, each stands for more waits."""
    activities = []
    for number in range(0, count, 2):
        activities.append(dict(name=f"a{number}", start=number, duration=1))
        activities.append(dict(
            name=f"pass{number}", start=number + 1, duration=1, uses={"antenna": 1}, after=[f"a{number}"], fixed=True))
    return dict(horizon=count, equipment={"antenna": 1}, activities=activities)


def around_one_contact(count):
    """A contact waits for half of the tasks, and the other half wait for it."""
    before = [dict(name=f"a{number}", start=0, duration=1) for number in range(count // 2)]
    contact = dict(name="pass", start=1, duration=1, after=[each["name"] for each in before], fixed=True)
    after = [dict(name=f"b{number}", start=2, duration=1, after=["pass"]) for number in range(count // 2)]
    return dict(horizon=3, equipment={}, activities=before + [contact] + after)


def ladder_of_contacts(count):
    """Each contact is after the last two, and after a task that's after the last."""
    activities = []
    for number in range(0, count, 2):
        contacts = [f"pass{earlier}" for earlier in (number - 2, number - 4) if earlier >= 0]
        activities.append(dict(name=f"a{number}", start=number, duration=1, after=contacts[:1]))
        activities.append(dict(
            name=f"pass{number}", start=number + 1, duration=1, after=contacts + [f"a{number}"], fixed=True))
    return dict(horizon=count, equipment={}, activities=activities)


def line_of_tasks(count):
    """Each is held by the last, so all of the trouble is traced to the first."""
    activities = [dict(name=f"a{number}", start=number, duration=1, uses={"antenna": 1}) for number in range(count)]
    return dict(horizon=count, equipment={"antenna": 1}, activities=activities)


def nothing_started(timeline):
    """Nothing has started by the horizon, so every contact is missed."""
    return timeline["horizon"], [dict(name=each["name"]) for each in timeline["activities"]]


def middle_cancelled(timeline):
    """The first activity ends past the horizon, and all but the last of the others are cancelled."""
    first, *between, _ = timeline["activities"]
    overrun = dict(name=first["name"], duration=timeline["horizon"] + 1)
    return 0, [overrun] + [dict(name=each["name"], cancelled=True) for each in between]


def contacts_cancelled(timeline):
    """Every contact is cancelled, so each task that's after one is after all that it was."""
    return 0, [dict(name=each["name"], cancelled=True) for each in timeline["activities"] if each.get("fixed")]


def draw_jobs(rng, equipment):
    """What each kind of activity uses, and the series, if any, in which each has to follow the last."""
    jobs = []
    for job in range(rng.randint(1, 5)):
        names = rng.sample(sorted(equipment), rng.randint(1, min(3, len(equipment))))
        uses = {name: rng.randint(1, 1 + equipment[name] // 4) for name in names}
        jobs.append((uses, job if rng.random() < 0.5 else None))
    return jobs


def draw_timeline(seed, count):
    """A mission of common and rare jobs, which may be crowded or quiet. It may open by trying every unit."""
    rng = random.Random(seed)
    equipment = {f"kit{kind}": rng.choice([1, 2, 3, 6, 40]) for kind in range(rng.randint(1, 6))}
    jobs = draw_jobs(rng, equipment)
    weights = [rng.choice([1, 100, 10_000]) for _ in jobs]
    longest_gap = rng.choice([3, 20, 100])
    if rng.random() < 0.5:
        opening = [({name: 1}, None) for name, units in equipment.items() for _ in range(units)]
    else:
        opening = []

    schedule, latest = Schedule(equipment), {}
    for number, (uses, series) in enumerate(opening + rng.choices(jobs, weights, k=count - len(opening))):
        activity = dict(duration=rng.randint(5, 40), uses=uses, fixed=rng.random() < 0.05)
        not_before = schedule.now + (rng.randint(0, longest_gap) if number >= len(opening) else 0)
        if series is not None:
            if previous := latest.get(series):
                activity["after"] = [previous["name"]]
                not_before = max(not_before, previous["start"] + previous["duration"])
            latest[series] = activity
        schedule.add(activity, not_before)
    return schedule.timeline()


check_growth("an idle console", with_idle_console)
for seed in range(12):
    check_growth(f"mission {seed}", lambda count: draw_timeline(seed, count))

for shape in (line_of_contacts, around_one_contact, line_of_tasks):
    check_growth(f"a forecast of {shape.__name__}", shape, nothing_started, exit_code=4)
    check_growth(f"cancelling {shape.__name__}", shape, middle_cancelled, exit_code=4)

for shape in (around_one_contact, ladder_of_contacts):
    check_growth(f"cancelling the contacts in {shape.__name__}", shape, contacts_cancelled)

movable, contact = (cpu_seconds(with_idle_watts(fixed)) for fixed in (False, True))
assert contact < 6 * movable, f"{movable:.2f} s with one wait, but {contact:.2f} s with a contact's 3,000"
