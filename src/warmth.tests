import ./samples { mill }

fn Warmth.next(self, ahead: Duration = 0s) -> Text {
  @next_step(mill(), ahead).map(step => "{step}") else "warm"
}

fn Warmth.stand(edit self, tables: Tables, time: Duration) {
  @pass_time(tables, time, warming: 0s, work: 0s)
}

fn after_stages(count: Int, ago: Duration = 0s) -> Warmth {
  var warmth = Warmth.new()
  for _ in 0..count {
    step = warmth.next_step(mill(), 0s) else panic("the routine has more stages")
    warmth.complete(mill(), step, ago)
  }

  warmth
}

test "stages follow in order, and only the last makes the spindle warm" {
  expect after_stages(0).next() == "stage 1/3 of long"
  expect after_stages(2).next() == "stage 3/3 of long"
  expect after_stages(3).next() == "warm"
}

test "the routine suits how long the machine will have stood when its job begins" {
  var warmth = after_stages(3)
  warmth.stand(mill(), 50m)
  expect warmth.next(9m) == "warm" and warmth.next(10m) == "stage 1/1 of short"
  warmth.add_travel(500_000)
  expect warmth.next(10m) == "stage 1/2 of worn"
}

test "credit runs out after a long pause, but not during a long stage" {
  var warmth = after_stages(1)
  warmth.stand(mill(), 10m)
  warmth.pass_time(mill(), 11m, warming: 11m, work: 0s)
  expect warmth.next() == "stage 2/3 of long"
  warmth.stand(mill(), 1s)
  expect warmth.next() == "stage 1/3 of long"
}

test "credit ends as a pause reaches the idle time of any routine, even one that's heard of late" {
  tables = Tables { ..mill(), max_pause_minutes: 480 }
  pause = each(1h - 1ms, 1h)
  var warmth = Warmth.new()
  first = Step { routine: tables.routines[0], index: 0 }
  if each(true, false) {
    warmth.complete(tables, first, ago: pause)
  } else {
    warmth.complete(tables, first, ago: 0s)
    warmth.stand(tables, pause)
  }

  expect warmth.next() == if pause < 1h { "stage 2/3 of long" } else { "stage 1/3 of long" }
}

test "a stage that's heard of late counts from when it ended" {
  expect after_stages(1, ago: 11m).next() == "stage 1/3 of long"
  expect after_stages(3, ago: 5m).stood == 5m
}

test "credit doesn't carry over to an edited routine" {
  var edited = mill()
  edited.routines[0].stages[0].rpm = 300
  expect after_stages(2).next_step(edited, 0s)?.index == 0
}

test "work warms a spindle only if it lasts" {
  var warmth = Warmth.new()
  warmth.add_work(mill(), 19m)
  warmth.stand(mill(), 11m)
  warmth.add_work(mill(), 19m)
  expect warmth.next() == "stage 1/3 of long"

  warmth.stand(mill(), 2m)  // A tool change doesn't start the count again.
  warmth.add_work(mill(), 1m)
  expect warmth.next() == "warm"
}

test "a moment's work doesn't warm a spindle that has cooled, however long a pause may be" {
  tables = Tables { ..mill(), max_pause_minutes: 120 }
  var warmth = Warmth.new()
  warmth.add_work(tables, 20m)
  warmth.stand(tables, 1h)
  warmth.add_work(tables, 1s)
  expect warmth.next() == "stage 1/1 of short"
}
