// `hold` and `release`.
import tasks
import server/scenarios {
  Behavior, CommandResult, Peers, becomes_true, main_host, power_loss, read_file, run_command,
  set_disk_fault, set_peer, set_peer_behavior, start_command, wait, write_file,
}
import ../fake_machines { FakeMachines }
import ../main { board_line, book, in_engraving_shop, in_shop, shop_json, start_warming }

with Peers = FakeMachines.new(["a", "b"])

test "operators can hold machines at once, and a hold outlasts a restart" with scenarios {
  in_shop(() => {
    keeper = start_warming()
    outcomes = tasks.map(["a", "b", "a"], name => run_command("shop hold {name}"))
    expect outcomes.all(outcome => outcome == CommandResult {})
    wait(1200ms)
    expect Peers.rpm("a") == 0 and Peers.rpm("b") == 0

    keeper.signal(:kill)
    expect run_command("shop release b") == CommandResult {}
    _ = start_command("shop run")
    wait(1m)
    expect Peers.history("a") == "X Y 500 (2000)"
    expect Peers.history("b") == "X Y 500 (2000) 2000 6000"
  })
}

test "a hold cancels a stage while the keeper is down" with scenarios {
  in_engraving_shop(() => {
    start_warming(second_rpm: 6000).signal(:kill)
    expect run_command("shop hold a") == CommandResult {}
    expect Peers.history("a") == "X Y 500 (6000)" and Peers.is_running("b")
  })
}

test "a hold that can't reach its machine says so, and shows on the board" with scenarios {
  in_shop(() => {
    set_peer("a", :down)
    outcome = run_command("shop hold a")
    expect outcome.exit_code == 1 and outcome.stdout == ""
    expect outcome.stderr.contains("may still be running")

    row = "unknown - - oil X (no record); oil Y (no record)"
    expect board_line("a") == "a {row} on hold; no word from the keeper"
    expect board_line("b") == "b {row} no word from the keeper"
    expect run_command("shop release a") == CommandResult {}
    expect board_line("a") == "a {row} no word from the keeper"
  })
}

test "a hold stays, and warns within 5 s, however its gateway fails" with scenarios {
  behavior = each(
    Behavior { response: :stall },
    Behavior { response: :status(500) },
    Behavior { response: :status(200), body: "\{}" },
    Behavior { response: :slow(3s) },
    Behavior { response: :stall, path: "/cancel" },
    Behavior { response: :status(409), path: "/cancel" },
  )
  in_engraving_shop(() => {
    start_warming(second_rpm: 6000).signal(:kill)
    set_peer_behavior("a", behavior)
    command = start_command("shop hold a")
    expect command.wait_for_exit(5100ms) == 1 and read_file("shop/state/a.hold") == ""
    expect command.stderr().starts_with("keeper: a is on hold, but may still be running: ")
  })
}

test "a hold cancels by itself through a slow gateway, a lost odometer or a bad sync"
    with scenarios {
  (disk_fault, exit_code) = each((scenarios.DiskFault.ok, 0), (:slow(10s), 0), (:error, 1))
  in_engraving_shop(() => {
    start_warming(second_rpm: 6000).signal(:kill)
    write_file("shop/shop.json", shop_json().replace(`"Y"`, `"Z"`))
    set_peer("a", :slow(2200ms))
    set_disk_fault(disk_fault)
    command = start_command("shop hold a")
    wait(5s)
    expect Peers.history("a") == "X Y 500 (6000)" and command.wait_for_exit(1m) == exit_code
  })
}

test "a hold that can't be placed cancels nothing" with scenarios {
  in_engraving_shop(() => {
    start_warming(second_rpm: 6000).signal(:kill)
    main_host().edit_disk(disk => { disk.denied = ["shop/state/a.hold"] })
    expect run_command("shop hold a").exit_code == 1 and Peers.is_running("a")
  })
}

test "a hold is placed, and shown, though the machine's other files are bad" with scenarios {
  in_shop(() => {
    for path in ["shop/shop.json", "shop/state/a.ledger"] { write_file(path, "\{") }
    outcome = run_command("shop hold a")
    expect outcome.exit_code == 1 and outcome.stderr.contains("may still be running")

    write_file("shop/shop.json", shop_json())
    expect board_line("a").starts_with("a unknown - - ? on hold; the ledger of a is damaged")
    main_host().edit_disk(disk => { disk.denied = ["shop/state/a.row"] })
    expect board_line("a").starts_with(`a unknown - - ? on hold; "shop/state/a.row"`)
  })
}

test "a hold that's placed while a start is being saved keeps it from being sent" with scenarios {
  in_shop(() => {
    _ = start_warming()
    Peers.set_grant("a", none)
    wait(3s)
    set_disk_fault(:slow(3s))
    Peers.set_grant("a", "second")
    wait(1500ms)
    _ = start_command("shop hold a")
    wait(30s)
    expect Peers.history("a") == "X Y 500 (2000)"

    set_disk_fault(:ok)
    expect run_command("shop release a") == CommandResult {}
    expect becomes_true(2s, () => Peers.rpm("a") == 2000)
  })
}

test "a hold needs a real machine, but not a readable shop.json" with scenarios {
  in_shop(() => {
    _ = start_warming()
    expect run_command("shop hold c")
      == CommandResult { exit_code: 1, stderr: "keeper: no machine is named c\n" }
    write_file("shop/shop.json", "")
    outcome = run_command("shop hold a")
    expect outcome.exit_code == 1 and outcome.stderr.contains("may still be running")
    wait(1200ms)
    expect Peers.rpm("a") == 0
  })
}

test "a machine with no ledger can't be held while shop.json is broken" with scenarios {
  in_shop(() => {
    write_file("shop/shop.json", "\{")
    outcome = run_command("shop hold a")
    expect outcome.exit_code == 2 and outcome.stdout == "" and outcome.stderr.contains("shop.json")
    expect read_file("shop/state/a.hold") is none
  })
}

test "a hold on a machine's former name isn't reported as a success" with scenarios {
  is_restarted = each(true, false)
  in_shop(() => {
    keeper = start_warming()
    write_file("shop/shop.json", shop_json().replace(`"a":`, `"c":`))
    if is_restarted {
      keeper.signal(:term)
      expect keeper.wait_for_exit(1s) == 0
      book(["c"])
      _ = start_command("shop run")
      wait(10s)
    }

    outcome = run_command("shop hold a")
    expect outcome.exit_code == 1 and outcome.stderr.contains("no longer has a machine named a")

    // A keeper that still knows the machine by that name obeys.
    wait(1200ms)
    expect Peers.is_running("a") == is_restarted
  })
}

test "a hold can be placed and released while the disk is full" with scenarios {
  in_shop(() => {
    _ = start_warming()
    set_disk_fault(:full)
    wait(2s)
    expect run_command("shop hold a") == CommandResult {}
    expect run_command("shop hold b") == CommandResult {}
    wait(1200ms)
    expect Peers.rpm("a") == 0 and Peers.rpm("b") == 0
    expect run_command("shop release b") == CommandResult {}

    power_loss()
    set_disk_fault(:ok)
    _ = start_command("shop run")
    wait(1m)
    expect Peers.history("a") == "X Y 500 (2000)"
    expect Peers.history("b") == "X Y 500 (2000) 2000 6000"
  })
}

// Some disks only say that they're full when they're asked to sync.
test "a hold that can't be synced still stops the machine" with scenarios {
  in_shop(() => {
    _ = start_warming()
    set_disk_fault(:error)
    outcome = run_command("shop hold a")
    wait(1200ms)
    expect Peers.rpm("a") == 0 and Peers.rpm("b") == 2000
    expect outcome.exit_code == 1
    expect outcome.stderr.starts_with("keeper: the order was placed, but a power cut may undo it: ")
  })
}

test "whatever fails, a hold that's reported as placed outlasts a power cut" with scenarios {
  in_shop(() => {
    book(["a", "b"])
    outcome = simulate(() => run_command("shop hold a"))
    if outcome.exit_code != 0 { expect run_command("shop hold a") == CommandResult {} }
    power_loss()
    _ = start_command("shop run")
    wait(10s)
    expect Peers.history("a") == "" and Peers.history("b") == "X Y"
  })
}
