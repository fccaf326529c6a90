// The pulses that count as interrupted, and so use up no try.
import server/scenarios {
  Behavior, CommandResult, Peers, becomes_true, power_loss, run_command, set_disk_fault, set_peer,
  set_peer_behavior, start_command, wait,
}
import ../fake_machines { FakeMachines }
import ../main { board_line, in_job_shop, restart, saved_ledger }
import ./pulse_helpers {
  Interruption, await_pulse, interrupt, lose_cancel_replies, start_with_x_due, x_on_board,
}

with Peers = FakeMachines.new(["a", "b"])

// Removes every obstacle, and expects X's second pulse to be confirmed.
fn expect_second_pulse() {
  Peers.hand_back("a")
  if not Peers.is_running("a") { Peers.set_grant("a", "morning") }
  expect run_command("shop release a") == CommandResult {}
  expect becomes_true(1m, () => saved_ledger().slides["X"].travel == 0)
  expect Peers.history("a") == "(X) X"
}

type GatewayTrouble = restarted | garbled | down

test "no interruption uses up a slide's only try, for either kind of pulse" with scenarios {
  interruption = each(Interruption.all)
  is_job_pulse = interruption is not :in_use and each(false, true)
  in_job_shop(() => {
    if is_job_pulse {
      Peers.set_oil_grant("a", "j1")
      Peers.take_over("a", rpm: 4000)
    }

    keeper = start_with_x_due(max_tries: 1)
    await_pulse()
    _ = interrupt(keeper, interruption)
    wait(1500ms)
    expect x_on_board() == :due
    expect_second_pulse()
  })
}

test "a new oil grant for each short part doesn't cut off a slide's oil" with scenarios {
  in_job_shop(() => {
    Peers.set_oil_grant("a", "j1")
    Peers.take_over("a", rpm: 4000)
    Peers.set_pump("a", 600)
    _ = start_with_x_due(max_tries: 3)
    for oil_grant in ["j2", "j3", "j4"] {
      await_pulse(limit: 21s)
      Peers.set_oil_grant("a", oil_grant)
      wait(1500ms)
      expect board_line("a").starts_with("a in use - - oil X (400 of 400 m) next pulse in 1")
    }

    Peers.set_pump("a", 1500)
    await_pulse(limit: 21s)
    wait(7s)
    expect Peers.history("a") == "(X) (X) (X) X" and Peers.last_gap_seconds("a") == 20
    expect saved_ledger().slides["X"].travel == 0
  })
}

test "an interruption doesn't clear earlier failures, even at full pressure" with scenarios {
  in_job_shop(() => {
    Peers.set_pump("a", 1199)
    keeper = start_with_x_due(max_tries: 3)
    expect becomes_true(15s, () => Peers.history("a") == "X X" and Peers.is_running("a"))
    Peers.set_pump("a", 1500)
    Peers.set_grant("a", none)
    wait(2s)
    expect x_on_board() == :due
    _ = restart(keeper)
    wait(6s)
    expect x_on_board() == :due

    Peers.set_pump("a", 1199)
    Peers.set_grant("a", "second")
    wait(20s)
    expect x_on_board() == :pulses_failed and Peers.history("a") == "X X (X) X"
  })
}

test "an interruption doesn't count if its cancel's reply is lost, and then contact"
    with scenarios {
  is_contact_lost = each(false, true)
  in_job_shop(() => {
    lose_cancel_replies()
    _ = start_with_x_due(max_tries: 1)
    await_pulse()
    Peers.set_grant("a", none)
    expect becomes_true(2s, () => Peers.history("a") == "(X)")
    set_peer_behavior("a", Behavior { path: "/cancel" })
    if is_contact_lost { Peers.garble_status("a") }
    wait(7s)
    expect x_on_board() == :due
    Peers.mend_status("a")
    expect_second_pulse()
  })
}

test "a pulse that outlasts lost contact can still be interrupted" with scenarios {
  interruption = each(Interruption.all)
  in_job_shop(() => {
    keeper = start_with_x_due(max_tries: 1)
    await_pulse()
    Peers.jam("a")
    set_peer("a", :down)
    wait(7s)
    set_peer("a", :ok)
    wait(2s)
    _ = interrupt(keeper, interruption)
    wait(1500ms)
    expect_second_pulse()
  })
}

test "an interruption doesn't count though the power fails before it's saved" with scenarios {
  in_job_shop(() => {
    _ = start_with_x_due(max_tries: 1)
    await_pulse()
    set_disk_fault(:full)
    Peers.take_over("a", rpm: 0)
    wait(2s)
    Peers.hand_back("a")
    power_loss()
    set_disk_fault(:ok)
    expect x_on_board() == :due
    _ = start_command("shop run")
    expect_second_pulse()
  })
}

test "a shutdown that cuts short the look for a hold is still an interruption" with scenarios {
  in_job_shop(() => {
    keeper = start_with_x_due(max_tries: 1)
    wait(500ms)
    set_disk_fault(:stalled("shop/state"))
    wait(1s)
    keeper.signal(:term)
    wait(500ms)
    set_disk_fault(:ok)
    expect keeper.wait_for_exit(1s) == 0
    _ = start_command("shop run")
    await_pulse()
    expect_second_pulse()
  })
}

test "a pulse that `hold` canceled doesn't count, whatever its gateway does next" with scenarios {
  trouble = each(GatewayTrouble.all)
  is_keeper_down = each(true, false)
  in_job_shop(() => {
    keeper = start_with_x_due(max_tries: 1)
    await_pulse()
    if is_keeper_down { keeper.signal(:kill) }
    expect run_command("shop hold a") == CommandResult {}
    match trouble {
      :restarted => Peers.restart_gateway("a")
      :garbled => Peers.garble_status("a")
      :down => set_peer("a", :down)
    }

    if is_keeper_down { _ = start_command("shop run") }
    wait(8s)
    expect x_on_board() == :due
    Peers.mend_status("a")
    set_peer("a", :ok)
    expect_second_pulse()
  })
}
