// Which routine a machine gets, and when.
import json
import server/scenarios { Peers, becomes_true, start_command, wait, write_file }
import ../fake_machines { FakeMachines }
import ../main { board_line, book, in_shop, set_tables, start_warming, wait_minutes }
import ../samples { mill_json, noon, oiled_ledger }

with Peers = FakeMachines.new(["a", "b"])

// Leaves machine a 5 minutes from cooling, with jobs at these times.
fn book_as_it_cools(times: [(Duration, Duration)]) {
  keeper = start_warming()
  wait(45s)
  keeper.signal(:kill)
  wait(55m)
  book(["a"], times)
  _ = start_command("shop run")
}

test "machines are oiled, and then warmed side by side just ahead of their jobs" with scenarios {
  in_shop(() => {
    book(["a", "b"], [(3m, 8h)])
    _ = start_command("shop run")
    wait(59s)
    expect Peers.history("a") == "X Y" and Peers.rpm("a") == 0
    wait(3s)
    expect Peers.rpm("a") == 500 and Peers.rpm("b") == 500
    wait(2m)
    for name in ["a", "b"] { expect Peers.history(name) == "X Y 500 2000 6000" }
  })
}

test "new bookings are picked up, and outlast a broken file" with scenarios {
  in_shop(() => {
    keeper = start_command("shop run")
    wait(10s)
    book(["b"], [(130s, 8h)])
    wait(3s)
    write_file("shop/bookings.json", "[")
    wait(10s)
    expect Peers.rpm("a") == 0 and Peers.rpm("b") == 500
    expect keeper.stderr().count("the bookings weren't updated") == 2
  })
}

test "a machine that has cooled gets a second warm-up, to suit how it has stood and moved"
    with scenarios {
  (stood, moved, expected) = each(
    (1h, u64(0), "3000"),
    (1h, u64(499_999), "X 3000"),
    (1h, u64(500_000), "X 1000 4000"),
    (10h, u64(0), "500 2000 6000"),
  )
  is_restarted = each(false, true)
  in_shop(() => {
    keeper = start_warming()
    wait(1m)
    book([])
    Peers.move_slide("a", "X", moved)
    wait(10s)
    expect board_line("a").starts_with("a ready")

    if is_restarted { keeper.signal(:kill) }
    wait(stood)
    if is_restarted { _ = start_command("shop run") }
    wait(2s)
    expect board_line("a").starts_with("a cold") and Peers.rpm("a") == 0

    book(["a"])
    wait(70s)
    expect Peers.history("a") == "X Y 500 2000 6000 {expected}"
    expect Peers.history("b") == "X Y 500 2000 6000" and board_line("a").starts_with("a ready")
  })
}

test "travel counts toward the next warm-up even if the keeper missed the end of the last"
    with scenarios {
  in_shop(() => {
    keeper = start_warming()
    expect becomes_true(30s, () => Peers.rpm("a") == 6000)
    keeper.signal(:kill)
    wait(1m)
    Peers.move_slide("a", "X", 600_000)
    wait(2h)
    _ = start_command("shop run")
    wait(1m)
    expect Peers.history("a") == "X Y 500 2000 6000 X 1000 4000"
  })
}

test "a job is warmed for during the idle end of the booking before it" with scenarios {
  in_shop(() => {
    book_as_it_cools([(-8h, 5m), (5m, 8h)])
    wait_minutes(5)
    expect Peers.history("a") == "X Y 500 2000 6000 3000" and board_line("a").starts_with("a ready")
  })
}

test "short bookings don't take away the warm-up of the job after them" with scenarios {
  earlier = each<List<(Duration, Duration)>>([], [(125s, 155s)], [(125s, 155s), (110s, 120s)])
  in_shop(() => {
    tables = mill_json
      .replace(`"after_idle_minutes": 60,`, `"after_idle_minutes": 240,`)
      .replace(`3000, "seconds": 20`, `3000, "seconds": 100`)
    set_tables(tables)
    saved = json.encode(oiled_ledger(stages: 3))
    warm_at = Clock.now() - 237m - 30s
    Peers.set_warm_at("a", warm_at)
    write_file("shop/state/a.ledger", saved.replace(json.encode(noon), json.encode(warm_at)))
    book(["a"], earlier + [(165s, 8h)])
    _ = start_command("shop run")
    wait(4900ms)
    expect Peers.rpm("a") == 0
    wait(1200ms)
    expect Peers.rpm("a") == 3000
  })
}

test "whatever else is booked, an idle machine is warmed once, in time for its job" with scenarios {
  times = [-8h, -1m, 2m, 5m, 6m, 9h]
  start = each(0..times.size - 1)
  other = (times[start], times[each(start + 1..times.size)])
  in_shop(() => {
    book_as_it_cools([other, (5m, 8h)])
    wait_minutes(5)
    expect Peers.is_warm_and_oiled("a") and Peers.history("a") == "X Y 500 2000 6000 3000"
  })
}
