"""The old way to protect a timeline: freeze the order in which its equipment is used."""
from collections import defaultdict


def freeze(activities):
    """Makes every activity wait for all earlier users of its equipment.

    Each activity has a `start`, an `end` and a list of `equipment`. An earlier user is one that has
    ended by the time it starts. Returns, for each activity, the positions of those it waits for.
    """
    users = defaultdict(list)
    for position, activity in enumerate(activities):
        for name in activity.equipment:
            users[name].append((position, activity.end))

    waits = []
    for activity in activities:
        start = activity.start
        earlier = {position for name in activity.equipment for position, end in users[name] if end <= start}
        waits.append(sorted(earlier))
    return waits
