"""What the scripts in this folder share."""
import heapq
import json


class Schedule:
    """Starts each activity once its equipment is free, so that the timeline is workable."""

    def __init__(self, equipment):
        self.equipment = equipment
        self.activities = []
        self.now = 0
        self.free = dict(equipment)
        self.running = []  # A heap of each activity's end and position.

    def add(self, activity, not_before):
        """Gives the activity a name and a start, which is no earlier than the last one's."""
        self.now = max(self.now, not_before)
        while any(self.free[name] < units for name, units in activity["uses"].items()):
            end, finished = heapq.heappop(self.running)
            self.now = max(self.now, end)
            for name, units in self.activities[finished]["uses"].items():
                self.free[name] += units
        for name, units in activity["uses"].items():
            self.free[name] -= units
        activity.update(name=f"a{len(self.activities)}", start=self.now)
        heapq.heappush(self.running, (self.now + activity["duration"], len(self.activities)))
        self.activities.append(activity)

    def timeline(self):
        return dict(horizon=self.now + 100, equipment=self.equipment, activities=self.activities)


def progress_options(now, entries):
    """Writes a progress file, and returns the options that ask for a forecast from it."""
    with open("progress.json", "w") as file:
        json.dump(dict(now=now, activities=entries), file)
    return ["--progress", "progress.json"]
