// Starting and stopping the keeper.
import unix
import server/scenarios {
  Behavior, CommandResult, Peers, becomes_true, main_host, remove_file, run_command, set_peer,
  set_peer_behavior, start_command, wait, write_file,
}
import ../fake_machines { FakeMachines }
import ../main { book, damage_ledger, in_engraving_shop, in_shop, start_warming }
import ./pulse_helpers { ledger_with_last_try_pending }

with Peers = FakeMachines.new(["a", "b"])

// What the ledger has of a command that's running.
type Record = kept | removed | damaged | of_another_command

test "a second keeper refuses to start" with scenarios {
  in_shop(() => {
    _ = start_warming()
    expect run_command("shop run")
      == CommandResult { exit_code: 1, stderr: "keeper: another keeper is running in this shop\n" }
  })
}

test "a signal cancels what's running, and the next run keeps the credit" with scenarios {
  signal: unix.SignalKind = each(:int, :term, :hup, :quit)
  in_shop(() => {
    keeper = start_warming()
    keeper.signal(signal)
    expect keeper.wait_for_exit(1s) == 0 and Peers.rpm("a") == 0 and Peers.rpm("b") == 0
    _ = start_command("shop run")
    wait(1m)
    expect Peers.history("a") == "X Y 500 (2000) 2000 6000"
  })
}

test "no signal that can be caught lets a stage outlast its grant" with scenarios {
  signal = each(unix.SignalKind.all.filter(kind => kind.can_be_received))
  in_shop(() => {
    book(["a"])
    keeper = start_command("shop run")
    expect becomes_true(10s, () => Peers.rpm("a") == 500)
    keeper.signal(signal)
    wait(1s)
    Peers.set_grant("a", none)
    wait(1200ms)
    expect Peers.history("a") == "X Y (500)"
  })
}

test "a keeper that can't cancel as it stops says so" with scenarios {
  in_shop(() => {
    keeper = start_warming()
    set_peer("a", :stall)
    keeper.signal(:term)
    expect keeper.wait_for_exit(15s) == 1 and Peers.rpm("b") == 0
    expect keeper.stderr().contains("a: a command may still be running")
  })
}

test "a shutdown cancels a command whose cancels had been failing, or says that it couldn't"
    with scenarios {
  does_recover = each(true, false)
  record = each(Record.all)
  (is_hold_unknown, is_status_lost) = each((false, false), (true, false), (false, true))
  in_engraving_shop(() => {
    start_warming(second_rpm: 6000).signal(:kill)
    match record {
      :kept => {}
      :removed => remove_file("shop/state/a.ledger")
      :damaged => { _ = damage_ledger("a", :cut_short) }
      :of_another_command => write_file("shop/state/a.ledger", ledger_with_last_try_pending)
    }

    if is_hold_unknown {
      main_host().edit_disk(disk => { disk.denied = ["shop/state/a.hold"] })
    }

    Peers.set_grant("a", none)
    set_peer_behavior("a", Behavior { response: :status(503), path: "/cancel" })
    keeper = start_command("shop run")
    wait(3400ms)
    if is_status_lost {
      Peers.garble_status("a")
      wait(7s)
    }

    if does_recover { set_peer_behavior("a", Behavior { path: "/cancel" }) }
    keeper.signal(:term)
    expect keeper.wait_for_exit(15s) == if does_recover { 0 } else { 1 }
    expect Peers.is_running("a") != does_recover
    expect keeper.stderr().contains("a: a command may still be running") != does_recover
  })
}
