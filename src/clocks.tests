import ./samples { noon }

test "the shorter measure counts, unless the uptime has started again" {
  earlier = Reading { date: noon, uptime: 100s }
  expect Reading { date: noon + 1h, uptime: 105s }.since(earlier) == 5s
  expect Reading { date: noon - 1h, uptime: 105s }.since(earlier) == 0s
  expect Reading { date: noon + 1h, uptime: 5s }.since(earlier) == 1h
}
