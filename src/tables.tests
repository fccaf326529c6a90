import ./samples { mill, mill_json }

fn chosen(stood: Duration?, moved: Millimeters) -> Text {
  mill().routine_for(stood, moved)?.name else "nothing"
}

test "standing time chooses the routine, whatever the order of the rows" {
  expect chosen(1h - 1s, 0) == "nothing"
  expect chosen(1h, 0) == "short"
  expect chosen(10h - 1s, 0) == "short"
  expect chosen(10h, 0) == "long"
  expect chosen(forever, 0) == "long"
}

test "a row with a distance needs both its time and its distance" {
  expect chosen(1h, 499_999) == "short"
  expect chosen(1h, 500_000) == "worn"
  expect chosen(59m, 500_000) == "nothing"
  expect chosen(10h, 500_000) == "long"
}

test "of two routines that take as long, a machine gets the one for how it has stood and moved" {
  var tables = mill()
  tables.routines[1].stages[0].seconds = 60
  tables.routines[2].stages[0].seconds = 40
  if each(false, true) { tables.routines.reverse() }
  expect tables.routine_for(1h, 500_000)?.name == "worn"
  expect tables.routine_for(10h, 500_000)?.name == "long"
  expect tables.routine_for(none, 0)?.name == "long"
}

test "a machine with no history gets the longest routine" { expect chosen(none, 0) == "long" }

test "tables that can't be followed are refused" {
  (good, bad) = each(
    (`[{"rpm": 3000, "seconds": 20}]`, "[]"),
    (`"rpm": 500`, `"rpm": 0`),
    (`"X": 100`, `"X": -1`),
    (`"lead_minutes": 1`, `"lead_minutes": 60`),
  )
  expect json.try_decode<Tables>(mill_json.replace(good, bad)) is none
}

test "a pause may be allowed to last longer than an idle time" {
  edited = mill_json.replace(`"lead_minutes": 1`, `"max_pause_minutes": 480`)
  expect json.try_decode<Tables>(edited)?.max_pause_minutes == 480
}
