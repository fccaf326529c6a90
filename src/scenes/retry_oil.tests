// When `retry-oil` takes effect. cut_offs.tests has the cut-offs that it lifts.
import server/scenarios {
  CommandResult, HostProcess, Peers, becomes_true, run_command, wait, write_file,
}
import ../fake_machines { FakeMachines }
import ../main { Halt, book, in_job_shop, restart }
import ./pulse_helpers { await_pulse, start_with_x_due, x_on_board }

with Peers = FakeMachines.new(["a", "b"])

// Returns 2 s into a warm-up. X has used up its tries, and its oiler has since been repaired.
fn start_warming_unoiled() -> HostProcess {
  Peers.set_pump("a", 0)
  book(["a"])
  keeper = start_with_x_due(max_tries: 3)
  expect becomes_true(20s, () => Peers.rpm("a") == 500)
  Peers.set_pump("a", 1500)
  wait(2s)
  expect x_on_board() == :pulses_failed
  keeper
}

test "`retry-oil` needs a real machine" with scenarios {
  in_job_shop(() => {
    expect run_command("shop retry-oil c")
      == CommandResult { exit_code: 1, stderr: "keeper: no machine is named c\n" }
  })
}

test "`retry-oil` during a stage shows at once, and the slide is oiled before the next"
    with scenarios {
  in_job_shop(() => {
    _ = start_warming_unoiled()
    expect run_command("shop retry-oil a") == CommandResult {}
    wait(3s)
    expect x_on_board() == :due
    wait(25s)
    expect Peers.history("a") == "X X X 500 X" and Peers.rpm("a") == 2000
  })
}

test "`retry-oil` during a pulse takes effect as that pulse ends" with scenarios {
  in_job_shop(() => {
    Peers.set_pump("a", 0)
    _ = start_with_x_due(max_tries: 3)
    await_pulse()
    expect run_command("shop retry-oil a") == CommandResult {}
    wait(40s)
    expect Peers.pulse_count("a") == 4 and x_on_board() == :pulses_failed
  })
}

test "whatever follows `retry-oil`, a broken line gets one more set of tries, before any stage"
    with scenarios {
  delay = each(0s, 14s, 25s, 45s)
  halt = each<Halt?>(none, :crash, :power_cut, :shutdown)
  are_polls_lost = halt is none and each(false, true)
  in_job_shop(() => {
    Peers.set_grant("b", none)
    keeper = start_warming_unoiled()
    Peers.set_pump("a", 0)
    wait(delay)
    stage = if halt == :shutdown { "({Peers.rpm("a")})" } else { "{Peers.rpm("a")}" }
    expected = "{Peers.history("a")} {stage} X X X"
    expect run_command("shop retry-oil a") == CommandResult {}
    if are_polls_lost { Peers.garble_status("a") }
    wait(2s)
    expect x_on_board() == :due
    Peers.mend_status("a")
    if halt is some(how) { _ = restart(keeper, how) }

    wait(80s - delay)
    expect Peers.history("a").starts_with(expected)
    expect Peers.pulse_count("a") == 6 and x_on_board() == :pulses_failed
  })
}

test "a `retry-oil` order that can't be removed allows no pulse, and stops no warm-up"
    with scenarios {
  in_job_shop(() => {
    _ = start_warming_unoiled()
    write_file("shop/state/a.retry_oil/inside", "")
    wait(70s)
    expect Peers.history("a") == "X X X 500 2000 6000" and x_on_board() == :pulses_failed
  })
}
