// What the board shows.
import server/scenarios {
  Peers, becomes_true, run_command, set_disk_fault, set_peer, start_command, wait, write_file,
}
import ../fake_machines { FakeMachines }
import ../main { board_line, book, in_shop, set_tables, start_warming }
import ../samples { plain_json }

with Peers = FakeMachines.new(["a", "b"])

test "the board follows the machines" with scenarios {
  in_shop(() => {
    _ = start_warming()
    watcher = start_command("shop board --watch")
    _ = run_command("shop hold b")
    Peers.move_slide("b", "X", 130_000)
    wait(2s)
    expect run_command("shop board").stdout == """
      MACHINE  STATE    STOOD  NEXT JOB      OVERDUE                                            NOTES
      a        warming  -      brackets now  -                                                  stage 2/3 of long
      b        cold     -      brackets now  oil X (130 of 100 m); warm-up (stage 2/3 of long)  on hold

      """
    wait(2m)
    expect board_line("a") == "a ready 1m brackets now - -"
    expect watcher.stdout().contains("warming") and watcher.stdout().contains("ready")
  })
}

test "a machine isn't ready once its gateway or the keeper has gone quiet" with scenarios {
  in_shop(() => {
    keeper = start_warming()
    wait(1m)
    expect board_line("a").starts_with("a ready") and board_line("b").starts_with("b ready")
    set_peer("a", :down)
    Peers.set_grant("b", none)
    Peers.move_slide("b", "Y", 60_000)
    wait(2s)
    expect board_line("a").starts_with("a unknown - brackets now - the poll failed: ")

    keeper.signal(:kill)
    wait(6s)
    expect board_line("b") == "b unknown - brackets now oil Y (60 of 50 m) no word from the keeper"
  })
}

test "a board that's left up doesn't freeze on `ready` when the disk hangs" with scenarios {
  in_shop(() => {
    _ = start_warming()
    wait(1m)
    watcher = start_command("shop board --watch")
    expect becomes_true(2s, () => watcher.stdout().contains("ready"))
    set_disk_fault(:stalled("shop/state"))
    expect becomes_true(6s, () => watcher.stdout().contains("unknown"))
  })
}

test "a warm machine isn't ready while its oiler is dry" with scenarios {
  in_shop(() => {
    _ = start_warming()
    wait(1m)
    Peers.set_pump("a", 40)
    Peers.move_slide("a", "Y", 50_000)
    wait(1m)
    expect board_line("a") == "a needs oil 1m brackets now oil Y (50 of 50 m, PULSES FAILED) -"
  })
}

test "the board warns of files that it can't use" with scenarios {
  in_shop(() => {
    expect board_line("Warning:").starts_with("Warning: the bookings can't be read")
    book(["c"], [(1h, 8h)])
    expect board_line("Warning:") == "Warning: c is booked, but isn't in shop.json"
    write_file("shop/state/a.ledger", "?")
    expect board_line("a").contains("is damaged") and board_line("b").contains("no record")
  })
}

test "the next job is the machine's earliest booking that hasn't ended" with scenarios {
  booked = `
    [{"machine": "a", "job": "housings", "start": "2022<day>", "end": "2999<day>"},
     {"machine": "a", "job": "ended", "start": "2019<day>", "end": "2020<day>"},
     {"machine": "lathe-9", "job": "shafts", "start": "2020<day>", "end": "2999<day>"},
     {"machine": "a", "job": "brackets", "start": "2021<day>", "end": "2999<day>"}]
    `
  in_shop(() => {
    set_tables(plain_json(["X"]))
    write_file("shop/bookings.json", booked.replace("<day>", "-01-01T00:00:00Z"))
    expect board_line("a") == "a unknown - brackets now oil X (no record) no word from the keeper"
    expect board_line("Warning:") == "Warning: lathe-9 is booked, but isn't in shop.json"
  })
}
