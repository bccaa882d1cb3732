// Timelines that several of the owner's cases share.

pub const one_antenna = `
  {"horizon": 200, "equipment": {"antenna": 1}, "activities": [
    {"name": "ranging", "start": 0, "duration": 20, "uses": {"antenna": 1}},
    {"name": "upload", "start": 20, "duration": 20, "uses": {"antenna": 1}},
    {"name": "east-pass", "start": 50, "duration": 10, "uses": {"antenna": 1}, "fixed": true},
    {"name": "west-pass", "start": 60, "duration": 10, "uses": {"antenna": 1}, "fixed": true},
    {"name": "download", "start": 70, "duration": 30, "uses": {"antenna": 1}},
    {"name": "night-pass", "start": 150, "duration": 20, "uses": {"antenna": 1}, "fixed": true}
  ]}
  `

pub const antenna_and_heater = `
  {"horizon": 120, "equipment": {"antenna": 1, "heater": 1}, "activities": [
    {"name": "warm", "start": 0, "duration": 30, "uses": {"heater": 1}},
    {"name": "calibrate", "start": 10, "duration": 20, "uses": {"antenna": 1}},
    {"name": "image", "start": 35, "duration": 20, "after": ["warm"]},
    {"name": "pass", "start": 60, "duration": 20, "uses": {"antenna": 1}, "fixed": true},
    {"name": "bake", "start": 70, "duration": 30, "uses": {"heater": 1}}
  ]}
  `

pub const one_hour = `
  {"horizon": 60, "equipment": {"antenna": 1}, "activities": [
    {"name": "ranging", "start": 0, "duration": 20, "uses": {"antenna": 1}},
    {"name": "logs", "start": 0, "duration": 10},
    {"name": "pass", "start": 30, "duration": 10, "uses": {"antenna": 1}, "fixed": true},
    {"name": "review", "start": 40, "duration": 10, "after": ["pass"]}
  ]}
  `
