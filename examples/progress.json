{
  "now": 50,
  "activities": [
    {"name": "warm-camera", "started": 0, "ended": 42},
    {"name": "ranging", "started": 18, "duration": 60},
    {"name": "trim-burn", "not_before": 90}
  ]
}
