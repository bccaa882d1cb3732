{
  "horizon": 240,
  "equipment": {"antenna": 2, "heater": 2, "console": 3},
  "activities": [
    {"name": "warm-camera", "start": 0, "duration": 30, "uses": {"heater": 1, "console": 1}},
    {"name": "warm-tanks", "start": 0, "duration": 40, "uses": {"heater": 1}},
    {"name": "ranging", "start": 10, "duration": 25, "uses": {"antenna": 1, "console": 1}},
    {"name": "take-images", "start": 35, "duration": 30, "uses": {"console": 1}, "after": ["warm-camera"]},
    {"name": "load-commands", "start": 40, "duration": 20, "uses": {"antenna": 1, "console": 1}},
    {"name": "bake-sensor", "start": 45, "duration": 50, "uses": {"heater": 1}},
    {"name": "north-pass", "start": 70, "duration": 25, "uses": {"antenna": 1, "console": 1}, "fixed": true},
    {"name": "trim-burn", "start": 75, "duration": 20, "uses": {"heater": 1, "console": 1}, "after": ["warm-tanks", "load-commands"]},
    {"name": "send-images", "start": 100, "duration": 40, "uses": {"antenna": 1, "console": 1}, "after": ["take-images"]},
    {"name": "check-orbit", "start": 105, "duration": 25, "uses": {"antenna": 1, "console": 1}, "after": ["trim-burn"]},
    {"name": "warm-battery", "start": 110, "duration": 40, "uses": {"heater": 2}},
    {"name": "dump-logs", "start": 145, "duration": 20, "uses": {"console": 1}},
    {"name": "south-pass", "start": 180, "duration": 30, "uses": {"antenna": 2, "console": 1}, "fixed": true}
  ]
}
