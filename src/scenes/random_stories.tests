// The rules that have to hold through any series of events.
import server/scenarios { CommandResult, HostProcess, Peers, run_command, start_command, wait }
import ../fake_machines { FakeMachines }
import ../main { board_line, book, bring_down, in_job_shop, in_shop }
import ./pulse_helpers { await_pulse, start_with_x_due }

with Peers = FakeMachines.new(["a", "b"])

// What can happen to machine a, or to the keeper.
type Event =
  | wait_a_stage
  | end_grant
  | new_grant
  | end_oil_grant
  | new_oil_grant
  | hold
  | release
  | take_over
  | hand_back
  | press_stop
  | restart_gateway
  | move_far
  | pump_runs_dry
  | outage(Outage, is_power_cut: Bool)

table Outage | length: Duration {
  moment     | 1s
  long_pause | 11m
  shift      | 2h
  night      | 11h
}

type Story = List<Event> where it.size <= 12

// What the operators know about machine a.
type Floor {
  keeper: HostProcess,
  has_grant: Bool = true,
  has_oil_grant: Bool = false,
  is_held: Bool = false,
  is_in_use: Bool = false,
}

fn Floor.play(edit self, event: Event, number: Int) {
  match event {
    :wait_a_stage => wait(21s)
    :end_grant | :new_grant => {
      @has_grant = event is :new_grant
      Peers.set_grant("a", if @has_grant { "grant {number}" } else { none })
    }
    :end_oil_grant | :new_oil_grant => {
      @has_oil_grant = event is :new_oil_grant
      Peers.set_oil_grant("a", if @has_oil_grant { "grant {number}" } else { none })
    }
    :hold | :release => {
      @is_held = event is :hold
      expect run_command(if @is_held { "shop hold a" } else { "shop release a" })
        == CommandResult {}
    }
    :take_over | :hand_back => {
      @is_in_use = event is :take_over
      if @is_in_use { Peers.take_over("a", rpm: 4000) } else { Peers.hand_back("a") }
    }
    :press_stop => if Peers.is_running("a") {
      Peers.press_stop("a")
      @has_grant = false
      @has_oil_grant = false
    }
    :restart_gateway => Peers.restart_gateway("a")
    :move_far => Peers.move_slide("a", "X", 500_000)
    :pump_runs_dry => Peers.set_pump("a", 40)
    :outage(outage, is_power_cut) => {
      bring_down(@keeper, if is_power_cut { :power_cut } else { :crash })
      wait(outage.length)
      book(["a", "b"])
      @keeper = start_command("shop run")
    }
  }
}

// The pretend machines also check each start against what they've really been through.
test "whatever happens to a machine, nothing runs without leave, and `ready` is true" (
  story: Story,
  head_start: u8,
) with scenarios {
  in_shop(() => {
    book(["a", "b"])
    var floor = Floor { keeper: start_command("shop run") }
    wait(1s * Int(head_start % 80))
    for number, event in story {
      floor.play(event, number)
      wait(1200ms)
      if not floor.has_grant or floor.is_held or floor.is_in_use {
        expect not Peers.is_running("a")
      }

      if board_line("a").starts_with("a ready") { expect Peers.is_warm_and_oiled("a") }
    }

    for event in [Event.hand_back, :release, :new_grant] { floor.play(event, story.size) }
    Peers.set_pump("a", 1500)
    expect run_command("shop retry-oil a") == CommandResult {}
    wait(2m)
    for name in ["a", "b"] {
      expect board_line(name).starts_with("{name} ready") and Peers.is_warm_and_oiled(name)
    }

    expect not Peers.history("b").contains("(")  // Nothing was ever cut short there.
  })
}

test "whatever happens around a job, only a pulse with an oil grant runs during it" (story: Story)
    with scenarios {
  in_job_shop(() => {
    var floor = Floor { keeper: start_command("shop run") }
    for event in [Event.take_over, :new_grant, :new_oil_grant] { floor.play(event, -1) }
    await_pulse()
    for number, event in story {
      floor.play(event, number)
      wait(1200ms)
      if Peers.is_running("a") {
        expect not floor.is_held
        expect if Peers.is_job_pulse("a") {
          floor.has_oil_grant
        } else {
          floor.has_grant and not floor.is_in_use
        }
      }
    }

    for event in [Event.take_over, :release, :new_oil_grant] { floor.play(event, story.size) }
    Peers.set_pump("a", 1500)
    expect run_command("shop retry-oil a") == CommandResult {}
    wait(50s)
    expect board_line("a").starts_with("a in use") and not board_line("a").contains("oil")
  })
}

test "whatever interrupts a sound oiler, the board never says that it failed" (
  story: Story,
  is_job: Bool,
) with scenarios {
  in_job_shop(() => {
    var floor = Floor { keeper: start_with_x_due(max_tries: 1) }
    if is_job {
      for event in [Event.take_over, :new_oil_grant] { floor.play(event, -1) }
    }

    await_pulse(limit: 25s)
    for number, event in story {
      // These are faults, since a gateway that restarts may forget a pulse's end.
      if event is :pump_runs_dry | :restart_gateway { continue }
      floor.play(event, number)
      wait(1200ms)
      expect not board_line("a").contains("PULSES FAILED")
    }

    for event in [Event.hand_back, :release, :new_grant] { floor.play(event, story.size) }
    wait(15s)
    if Peers.has_refused_pulse("a") { wait(30s) }  // A refusal costs a rest.
    expect not board_line("a").contains("oil")
  })
}
