// What makes the keeper cancel a command, and what mustn't delay that.
import server/scenarios {
  CommandResult, Peers, becomes_true, main_host, remove_file, run_command, set_disk_fault, set_peer,
  start_command, wait,
}
import ../fake_machines { FakeMachines }
import ../main { board_line, book, in_job_shop, in_shop, set_tables, start_warming }
import ../samples { job_mill_json }
import ./pulse_helpers { await_pulse, dry_both_slides, start_job, start_with_x_due }

with Peers = FakeMachines.new(["a", "b"])

test "taking a machine cancels its stage, and nothing starts until it's handed back"
    with scenarios {
  in_shop(() => {
    _ = start_warming()
    Peers.take_over("a", rpm: 0)
    wait(1200ms)
    expect Peers.history("a") == "X Y 500 (2000)" and Peers.rpm("b") == 2000

    Peers.move_slide("a", "Y", 60_000)
    wait(1m)
    expect Peers.history("a") == "X Y 500 (2000)"
    expect board_line("a")
      == "a in use - brackets now oil Y (60 of 50 m); warm-up (stage 2/3 of long) -"

    Peers.hand_back("a")
    wait(1m)
    expect Peers.history("a") == "X Y 500 (2000) Y 2000 6000"
  })
}

test "a stage outlasts a short loss of contact, and not a long one" with scenarios {
  in_shop(() => {
    _ = start_warming()
    Peers.garble_status("a")
    wait(3s)
    expect Peers.rpm("a") == 2000
    wait(3s)
    expect Peers.history("a") == "X Y 500 (2000)"
  })
}

test "what's running is canceled if the keeper can't look for a hold" with scenarios {
  is_known = each(true, false)
  in_shop(() => {
    start_warming().signal(:kill)
    if not is_known { remove_file("shop/state/a.ledger") }
    main_host().edit_disk(disk => { disk.denied = ["shop/state/a.hold"] })
    _ = start_command("shop run")
    wait(1200ms)
    expect Peers.rpm("a") == 0 and Peers.rpm("b") == 2000
    wait(1m)
    expect Peers.history("a") == "X Y 500 (2000)" and board_line("a").starts_with("a unknown")
  })
}

test "a job pulse is canceled at a hold, and after lost contact" with scenarios {
  is_held = each(true, false)
  in_job_shop(() => {
    keeper = start_job()
    keeper.signal(:kill)
    tables = job_mill_json().replace(`"pulse_seconds": 2`, `"pulse_seconds": 15`)
    set_tables(tables)
    _ = start_command("shop run")
    dry_both_slides()
    await_pulse()
    if is_held {
      expect run_command("shop hold a") == CommandResult {}
    } else {
      Peers.garble_status("a")
    }

    wait(30s)
    expect Peers.history("a") == "X Y (Y)" and not Peers.is_running("a")
  })
}

test "a gateway that hangs doesn't delay another machine's cancel" with scenarios {
  in_shop(() => {
    _ = start_warming()
    set_peer("a", :stall)
    wait(1s)
    Peers.set_grant("b", none)
    wait(1200ms)
    expect Peers.rpm("b") == 0
  })
}

test "bookings on a share that has hung don't delay a cancel" with scenarios {
  in_shop(() => {
    _ = start_warming()
    set_disk_fault(:stalled("shop/bookings.json"))
    wait(3s)
    Peers.set_grant("a", none)
    wait(1200ms)
    expect Peers.rpm("a") == 0
    wait(1m)
    expect Peers.history("b") == "X Y 500 2000 6000"
    expect board_line("Warning:").starts_with("Warning: the bookings can't be read")
  })
}

test "whichever file hangs, a cancel is sent, and work goes on once it answers" with scenarios {
  path = each(
    "shop",
    "shop/bookings.json",
    "shop/state",
    "shop/state/a.row",
    "shop/state/b.row",
    "shop/state/b.ledger",
  )
  in_shop(() => {
    book(["a"])
    _ = start_command("shop run")
    expect becomes_true(10s, () => Peers.rpm("a") == 500)
    set_disk_fault(:stalled(path))
    Peers.move_slide("b", "X", 1)
    wait(3s)
    Peers.set_grant("a", none)
    wait(3200ms)
    expect Peers.history("a") == "X Y (500)"

    set_disk_fault(:ok)
    Peers.set_grant("a", "second")
    wait(70s)
    expect board_line("a").starts_with("a ready") and board_line("b").starts_with("b cold")
  })
}

test "a full disk stops starts, and not cancels" with scenarios {
  in_shop(() => {
    _ = start_warming()
    set_disk_fault(:full)
    Peers.set_grant("a", "second")
    wait(10s)
    expect Peers.history("a") == "X Y 500 (2000)" and Peers.rpm("a") == 0
    set_disk_fault(:ok)
    expect becomes_true(2s, () => Peers.rpm("a") == 2000)
  })
}

test "a note that can't be written doesn't hold up its cancel" with scenarios {
  disk_fault: scenarios.DiskFault = each(:full, :stalled("shop/state"))
  in_job_shop(() => {
    _ = start_with_x_due(max_tries: 1)
    await_pulse()
    main_host().edit_disk(disk => { disk.denied = ["shop/state/a.hold"] })
    set_disk_fault(disk_fault)
    wait(3500ms)
    expect Peers.history("a") == "(X)"
  })
}
