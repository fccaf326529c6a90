// The pulses that count as failed. refused_pulses.tests has the ones that never began.
import server/scenarios {
  Behavior, Peers, becomes_true, main_host, power_loss, set_peer_behavior, start_command, wait,
}
import ../fake_machines { FakeMachines }
import ../main { damage_ledger, in_job_shop, restart, saved_ledger }
import ./pulse_helpers {
  Interruption, await_pulse, interrupt, lose_cancel_replies, start_with_x_due, x_on_board,
}

with Peers = FakeMachines.new(["a", "b"])

type Fault = overrun | lost_contact | unknown_hold

// Returns just after the keeper has canceled X's pulse for this fault, which is then over.
fn cause_fault(fault: Fault) {
  await_pulse()
  match fault {
    :overrun => Peers.jam("a")
    :lost_contact => {
      Peers.jam("a")
      Peers.garble_status("a")
    }
    :unknown_hold => main_host().edit_disk(disk => { disk.denied = ["shop/state/a.hold"] })
  }

  expect becomes_true(25s, () => Peers.history("a") == "(X)")
  wait(100ms)
  Peers.mend_status("a")
  main_host().edit_disk(disk => { disk.denied = [] })
}

test "a pulse that's canceled for a fault counts, even if the cancel's reply is lost"
    with scenarios {
  fault = each(Fault.all)
  is_reply_lost = each(false, true)
  in_job_shop(() => {
    if is_reply_lost { lose_cancel_replies() }
    _ = start_with_x_due(max_tries: 1)
    cause_fault(fault)
    wait(40s)
    expect x_on_board() == :pulses_failed and Peers.history("a") == "(X)"
  })
}

test "a weak pulse counts if it completed just before an interruption's cancel" with scenarios {
  (interruption, delay) =
    each<(Interruption, Duration)>((:permission_replaced, 1500ms), (:shutdown, 900ms))
  in_job_shop(() => {
    Peers.set_pump("a", 1199)
    set_peer_behavior("a", Behavior { response: :slow(delay), path: "/cancel" })
    keeper = start_with_x_due(max_tries: 1)
    wait(5300ms - delay)
    _ = interrupt(keeper, interruption)
    wait(10s)
    expect Peers.history("a") == "X" and x_on_board() == :pulses_failed
  })
}

test "a fault counts though the keeper crashes before it hears of its cancel" with scenarios {
  fault = each(Fault.all)
  in_job_shop(() => {
    lose_cancel_replies()
    keeper = start_with_x_due(max_tries: 1)
    cause_fault(fault)
    expect saved_ledger().pending is not none
    _ = restart(keeper)
    wait(10s)
    expect x_on_board() == :pulses_failed and Peers.history("a") == "(X)"
  })
}

test "a pulse that's canceled for lost contact still counts after a power cut" with scenarios {
  in_job_shop(() => {
    _ = start_with_x_due(max_tries: 1)
    cause_fault(:lost_contact)
    power_loss()
    _ = start_command("shop run")
    wait(10s)
    expect x_on_board() == :pulses_failed and Peers.history("a") == "(X)"
  })
}

test "a pulse counts if it's canceled because its ledger can't be read" with scenarios {
  in_job_shop(() => {
    keeper = start_with_x_due(max_tries: 1)
    await_pulse()
    _ = damage_ledger("a", :denied)
    lookout = restart(keeper)
    wait(1s)
    main_host().edit_disk(disk => { disk.denied = [] })
    _ = restart(lookout)
    wait(10s)
    expect x_on_board() == :pulses_failed and Peers.history("a") == "(X)"
  })
}
