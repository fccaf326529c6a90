// The builder's tables that the tests share.
import json
import ./tables { Tables }

pub const mill_json = `
  {
    "routines": [
      {"name": "long", "after_idle_minutes": 600, "stages": [
        {"rpm": 500, "seconds": 20}, {"rpm": 2000, "seconds": 20}, {"rpm": 6000, "seconds": 20}]},
      {"name": "short", "after_idle_minutes": 60, "stages": [{"rpm": 3000, "seconds": 20}]},
      {"name": "worn", "after_idle_minutes": 60, "after_travel_m": 500, "stages": [
        {"rpm": 1000, "seconds": 20}, {"rpm": 4000, "seconds": 20}]}
    ],
    "oil": {"every_m": {"X": 100, "Y": 50}, "pulse_seconds": 2, "confirm_kpa": 1200},
    "lead_minutes": 1
  }
  `

pub fn mill() -> Tables {
  json.decode<Tables>(mill_json) catch e { panic("bad sample: {e}") }
}
