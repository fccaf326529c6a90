[
  {"machine": "mill-1", "job": "brackets", "start": "2020-01-01T06:00:00Z", "end": "2100-01-01T00:00:00Z"},
  {"machine": "mill-2", "job": "housings", "start": "2020-01-01T06:00:00Z", "end": "2100-01-01T00:00:00Z"}
]
