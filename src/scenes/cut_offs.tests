// A slide gets no more pulses once too many have failed or been interrupted.
import json
import server/scenarios {
  CommandResult, HostProcess, Peers, becomes_true, run_command, start_command, wait, write_file,
}
import ../fake_machines { FakeMachines }
import ../main { board_line, book, in_job_shop, in_shop, restart, saved_ledger }
import ../samples { oiled_ledger }
import ./pulse_helpers {
  Interruption, interrupt, set_max_tries, start_job, start_with_x_due, x_on_board,
}

with Peers = FakeMachines.new(["a", "b"])

fn await_pulse_number(number: Int) {
  expect becomes_true(40s, () => Peers.pulse_count("a") == number)
}

// Returns early in X's twelfth pulse, after two that failed and nine that were interrupted.
fn start_twelfth_pulse() -> HostProcess {
  Peers.set_pump("a", 0)
  var keeper = start_with_x_due(max_tries: 3)
  for number in 3..12 {
    await_pulse_number(number)
    Peers.set_grant("a", "n{number}")
    if number == 6 { keeper = restart(keeper) }
  }

  await_pulse_number(12)
  keeper
}

test "a dry oiler gets three pulses, even across a crash, until an operator allows more"
    with scenarios {
  in_shop(() => {
    keeper = start_command("shop run")
    wait(10s)
    Peers.set_pump("a", 40)
    Peers.move_slide("a", "X", 100_000)
    wait(2s)
    keeper.signal(:kill)
    wait(1s)
    _ = start_command("shop run")
    wait(1m)
    expect Peers.history("a") == "X Y X X X"

    Peers.set_pump("a", 1500)
    expect run_command("shop retry-oil a") == CommandResult {}
    wait(1m)
    expect Peers.history("a") == "X Y X X X X"
  })
}

test "a dry slide's job pulses use up its tries, and the next slide then gets its turn"
    with scenarios {
  in_job_shop(() => {
    _ = start_job()
    Peers.set_pump("a", 1199)
    Peers.move_slide("a", "X", 800_000)
    Peers.move_slide("a", "Y", 300_000)
    wait(50s)
    expect Peers.history("a") == "X Y X X X" and board_line("a").contains("400 m, PULSES FAILED")
    Peers.set_pump("a", 1500)
    wait(15s)
    expect Peers.history("a") == "X Y X X X Y" and Peers.last_gap_seconds("a") == 20

    Peers.hand_back("a")
    Peers.set_grant("a", "n1")
    wait(30s)
    expect Peers.history("a") == "X Y X X X Y"
    expect run_command("shop retry-oil a") == CommandResult {}
    wait(5s)
    expect Peers.history("a") == "X Y X X X Y X"
  })
}

test "whatever fails, a dry oiler completes no more pulses than it has tries" with scenarios {
  in_job_shop(() => {
    Peers.set_pump("a", 1199)
    for name in ["a", "b"] { Peers.set_grant(name, none) }
    start_with_x_due(max_tries: 2).signal(:kill)
    wait(1s)
    first = simulate(() => {
      Peers.set_grant("a", "first")
      keeper = start_command("shop run")
      wait(500ms)
      Peers.set_grant("a", "second")
      wait(2s)
      keeper
    })

    _ = restart(first)
    expect becomes_true(1m, () => board_line("a").contains("PULSES FAILED"))
    expect Peers.history("a").words().list().count(pulse => pulse == "X") <= 2
    expect saved_ledger().slides["X"].travel == 400_000
  })
}

test "ten interrupted pulses cut off a slide until `retry-oil`, and other care goes on"
    with scenarios {
  in_job_shop(() => {
    keeper = start_twelfth_pulse()
    Peers.set_grant("a", "n12")
    wait(5s)
    expect Peers.pulse_count("a") == 12 and x_on_board() == :pulses_interrupted

    keeper.signal(:kill)
    wait(6s)
    expect x_on_board() == :pulses_interrupted
    Peers.set_grant("a", "n13")
    Peers.set_pump("a", 1500)
    Peers.move_slide("a", "Y", 300_000)
    book(["a"])
    _ = start_command("shop run")
    wait(75s)
    expect Peers.history("a") == "X X {"(X) ".repeat(10)}Y 500 2000 6000"
    expect x_on_board() == :pulses_interrupted

    expect run_command("shop retry-oil a") == CommandResult {}
    wait(10s)
    expect Peers.history("a").ends_with("6000 X") and board_line("a").starts_with("a ready")
  })
}

test "a confirmed pulse clears both of a slide's counts" with scenarios {
  in_job_shop(() => {
    _ = start_twelfth_pulse()
    Peers.set_pump("a", 1500)
    wait(7s)
    slide = saved_ledger().slides["X"]
    expect slide.travel == 0 and slide.failed_pulses == 0 and slide.interrupted_pulses == 0
  })
}

test "every interruption goes toward the ten, for either kind of pulse" with scenarios {
  interruption = each(Interruption.all)
  is_job_pulse = interruption is not :in_use and each(false, true)
  in_job_shop(() => {
    Peers.set_oil_grant("a", "j1")
    if is_job_pulse { Peers.take_over("a", rpm: 4000) }
    var keeper = start_with_x_due(max_tries: 1)
    for number in 1..=10 {
      await_pulse_number(number)
      keeper = interrupt(keeper, interruption)
      expect becomes_true(2s, () => Peers.history("a").count("(X)") == number)
      wait(100ms)
      if interruption is :stop | :permission_ended | :permission_replaced {
        if interruption is :stop { wait(1s) }
        Peers.set_grant("a", "grant {number}")
        Peers.set_oil_grant("a", "grant {number}")
      }

      if not is_job_pulse { Peers.hand_back("a") }
      expect run_command("shop release a") == CommandResult {}
    }

    wait(25s)
    expect Peers.pulse_count("a") == 10 and x_on_board() == :pulses_interrupted
  })
}

test "whatever fails, a broken line gets no pulse beyond its last try and interruption"
    with scenarios {
  in_job_shop(() => {
    set_max_tries(1)
    saved = json.encode(oiled_ledger()).replace(`"interrupted_pulses":0`, `"interrupted_pulses":9`)
    write_file("shop/state/a.ledger", saved)
    Peers.move_slide("a", "X", 400_000)
    Peers.set_pump("a", 0)
    Peers.set_grant("b", none)
    first = simulate(() => {
      keeper = start_command("shop run")
      wait(500ms)
      Peers.set_grant("a", "second")
      wait(2s)
      keeper
    })

    _ = restart(first)
    wait(40s)
    expect Peers.pulse_count("a") <= 1 and board_line("a").contains("400 m, PULSES ")
  })
}
