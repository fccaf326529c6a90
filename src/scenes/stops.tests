// A stop at the machine bars both permissions until they have new names.
import server/scenarios {
  CommandResult, Peers, becomes_true, main_host, power_loss, read_file, remove_file, run_command,
  set_disk_fault, start_command, wait, write_file,
}
import ../fake_machines { FakeMachines }
import ../main {
  board_line, damage_ledger, in_job_shop, in_shop, restart, saved_ledger, start_idle, start_warming,
}
import ./pulse_helpers { await_pulse, start_job_pulse }

with Peers = FakeMachines.new(["a", "b"])

// What happens between a stop that the keeper has seen and a power cut.
type AfterStop = nothing | new_names | new_names_and_restart | second_stop

test "after a stop at the machine, nothing starts until there's a new grant" with scenarios {
  in_shop(() => {
    _ = start_warming()
    Peers.press_stop("a")
    wait(1m)
    expect Peers.history("a") == "X Y 500 (2000)" and Peers.rpm("a") == 0
    Peers.set_grant("a", "second")
    expect becomes_true(2s, () => Peers.rpm("a") == 2000)
  })
}

test "a stop at the machine outlasts a restart of its gateway, and of the keeper" with scenarios {
  in_shop(() => {
    _ = start_warming()
    Peers.press_stop("a")
    wait(2s)
    Peers.restart_gateway("a")
    wait(5s)
    expect Peers.rpm("a") == 0

    power_loss()
    _ = start_command("shop run")
    wait(5s)
    expect Peers.rpm("a") == 0 and board_line("a").ends_with("needs a new grant")
    Peers.set_grant("a", "second")
    expect becomes_true(2s, () => Peers.rpm("a") == 2000)
  })
}

test "after a job pulse is stopped, each permission needs a new name" with scenarios {
  (is_restarted, is_forgotten) = each((false, false), (true, false), (true, true))
  in_job_shop(() => {
    _ = start_job_pulse()
    Peers.set_grant("a", "n1")
    Peers.press_stop("a")
    wait(2s)
    if is_forgotten { Peers.restart_gateway("a") }
    if is_restarted {
      power_loss()
      _ = start_command("shop run")
    }

    wait(2s)
    expect board_line("a").ends_with("400 m) stopped at the machine, needs a new oil grant")
    Peers.hand_back("a")
    wait(4s)
    expect Peers.history("a") == "X Y (X)" and board_line("a").ends_with("needs a new grant")
    Peers.set_grant("a", "n2")
    await_pulse()

    wait(3s)
    Peers.take_over("a", rpm: 4000)
    Peers.move_slide("a", "X", 400_000)
    wait(each(5s, 30s))
    expect Peers.history("a") == "X Y (X) X"
    Peers.set_oil_grant("a", "j2")
    await_pulse(limit: 13s)
  })
}

test "a stop that's seen while the ledger is damaged still bars its grant" with scenarios {
  is_mended = each(true, false)
  in_shop(() => {
    start_warming().signal(:kill)
    whole = damage_ledger("a", :last_byte_lost)
    Peers.press_stop("a")
    keeper = start_command("shop run")
    wait(3s)
    Peers.restart_gateway("a")
    keeper.signal(:term)
    expect keeper.wait_for_exit(1s) == 0
    expect read_file("shop/state/a.ledger") == whole[..whole.size - 1]

    if is_mended {
      write_file("shop/state/a.ledger", whole)
    } else {
      remove_file("shop/state/a.ledger")
    }

    _ = start_command("shop run")
    wait(40s)
    expect Peers.history("a") == "X Y 500 (2000)" and not Peers.is_running("a")
    expect board_line("a").ends_with("stopped at the machine, needs a new grant")
    Peers.set_grant("a", "n2")
    expect becomes_true(8s, () => Peers.rpm("a") == if is_mended { 2000 } else { 500 })
  })
}

test "a stop from when the ledger was damaged doesn't undo the bar of a later one" with scenarios {
  in_shop(() => {
    start_warming().signal(:kill)
    whole = damage_ledger("a", :last_byte_lost)
    Peers.press_stop("a")
    var keeper = start_command("shop run")
    wait(2s)
    write_file("shop/state/a.ledger", whole)
    Peers.set_grant("a", "n2")
    keeper = restart(keeper)
    wait(2s)
    Peers.press_stop("a")
    wait(2s)
    Peers.restart_gateway("a")
    _ = restart(keeper)
    wait(2s)
    expect not Peers.is_running("a") and board_line("a").ends_with("needs a new grant")
  })
}

test "with a damaged ledger, a stop that can't be saved is still owed at a shutdown"
    with scenarios {
  does_recover = each(true, false)
  in_shop(() => {
    start_warming().signal(:kill)
    for name in ["a", "b"] { write_file("shop/state/{name}.ledger", "?") }
    Peers.press_stop("a")
    set_disk_fault(:full)
    keeper = start_command("shop run")
    wait(1500ms)
    Peers.restart_gateway("a")
    wait(2s)
    if does_recover { set_disk_fault(:ok) }
    keeper.signal(:term)
    expect keeper.wait_for_exit(1s) == if does_recover { 0 } else { 1 }
    expect (read_file("shop/state/a.stops") is not none) == does_recover
  })
}

test "nothing starts on a machine whose list of stops is damaged" with scenarios {
  in_shop(() => {
    write_file("shop/state/a.stops", "?")
    start_idle()
    expect Peers.history("a") == "" and Peers.history("b") == "X Y"
    expect board_line("a").starts_with("a unknown - - ? the stops of a can't be read")
  })
}

// Both machines go through the same, but only a's file is out of reach.
test "whichever file is out of reach, a stop has the effect that it would have had" with scenarios {
  file = each("ledger", "hold", "retry_oil")
  is_job_pulse = each(false, true)
  after_stop = each(AfterStop.all)
  names = ["a", "b"]
  in_job_shop(() => {
    for name in names {
      Peers.set_oil_grant(name, "j1")
      if is_job_pulse { Peers.take_over(name, rpm: 4000) }
    }

    var keeper = start_command("shop run")
    wait(500ms)
    keeper.signal(:kill)
    for name in names {
      Peers.press_stop(name)
      expect run_command("shop hold {name}") == CommandResult {}  // New names then start nothing.
    }

    main_host().edit_disk(disk => { disk.denied = ["shop/state/a.{file}"] })
    keeper = start_command("shop run")
    wait(2s)
    for name in names {
      if after_stop is :nothing { break }
      Peers.set_grant(name, "n2")
      Peers.set_oil_grant(name, if after_stop is :second_stop { none } else { "j2" })
      if after_stop is :second_stop { Peers.report_stray_stop(name, "n2") }
    }

    if after_stop is :new_names_and_restart { _ = restart(keeper) }
    wait(2s)
    for name in names {
      Peers.restart_gateway(name)
      Peers.set_grant(name, none)
      Peers.set_oil_grant(name, none)
    }

    // The second time, the stop is already in the ledger.
    for _ in 0..2 {
      power_loss()
      main_host().edit_disk(disk => { disk.denied = [] })
      _ = start_command("shop run")
      wait(2s)
      (ledger, usual) = (saved_ledger("a"), saved_ledger("b"))
      expect usual.stopped_grant == (if after_stop is :second_stop { "n2" } else { "night" })
      expect ledger.stopped_grant == usual.stopped_grant
      expect ledger.stopped_oil_grant == "j1" and usual.stopped_oil_grant == "j1"
      expect ledger.slides == usual.slides and ledger.pulsed_at is not none
    }
  })
}
