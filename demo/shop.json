{
  "machines": {
    "mill-1": {"url": "http://127.0.0.1:8701/mill-1", "model": "demo-mill"},
    "mill-2": {"url": "http://127.0.0.1:8701/mill-2", "model": "demo-mill"}
  },
  "models": {
    "demo-mill": {
      "routines": [
        {"name": "short", "after_idle_minutes": 240, "stages": [
          {"rpm": 3000, "seconds": 4}]},
        {"name": "after-heavy-use", "after_idle_minutes": 240, "after_travel_m": 5000, "stages": [
          {"rpm": 1500, "seconds": 4}, {"rpm": 4000, "seconds": 4}]},
        {"name": "long", "after_idle_minutes": 2880, "stages": [
          {"rpm": 500, "seconds": 4}, {"rpm": 2000, "seconds": 4}, {"rpm": 6000, "seconds": 4}]}
      ],
      "oil": {"every_m": {"X": 400, "Y": 300}, "pulse_seconds": 1, "confirm_kpa": 1200,
              "job_gap_seconds": 10}
    }
  }
}
