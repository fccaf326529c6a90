// These tests run the real main on a simulated computer.
import json
import server/scenarios {
  CommandResult, HostProcess, Peers, becomes_true, main_host, peer_address, power_loss, read_file,
  run_command, set_disk_fault, start_command, wait, write_file,
}
import ./bookings { Booking }
import ./fake_machines { FakeMachines }
import ./ledger { Ledger }
import ./samples { engraver_json, job_mill_json, mill_json, oiled_ledger }
import ./scenes/pulse_helpers {
  Interruption, await_pulse, interrupt, set_max_tries, start_job, start_with_x_due, x_on_board,
}

with Peers = FakeMachines.new(["a", "b"])

pub fn shop_json(tables: Str = mill_json) -> Text {
  `{"machines": {"a": {"url": "<a>", "model": "mill"}, "b": {"url": "<b>", "model": "mill"}}, `
      .replace("<a>", peer_address("a"))
      .replace("<b>", peer_address("b"))
    + `"models": {"mill": `
    + tables
    + "}}"
}

pub fn set_tables(tables: Str) { write_file("shop/shop.json", shop_json(tables)) }

pub fn in_shop(story: fn()) {
  scenarios.run(main, autostart: false, files: [("shop/shop.json", shop_json())], story)
}

pub fn in_engraving_shop(story: fn()) {
  Peers.set_model(:engraver)
  in_shop(() => {
    set_tables(engraver_json)
    story()
  })
}

pub fn in_job_shop(story: fn()) {
  Peers.set_model(:job_mill)
  in_shop(() => {
    set_tables(job_mill_json())
    story()
  })
}

// Books each of these machines, and no other, for jobs that start and end at these times from now.
pub fn book(names: [Str], times: [(Duration, Duration)] = [(0s, 8h)]) {
  now = Clock.now()
  booked = names.flat_map(machine => times.map(((start, end)) => {
    Booking { machine, job: "brackets", start: now + start, end: now + end }
  }))

  write_file("shop/bookings.json", json.encode(booked))
}

// Starts the keeper with nothing booked, and returns once the slides are oiled.
pub fn start_idle() {
  _ = start_command("shop run")
  wait(10s)
}

// Starts the keeper with both machines wanted at once, and returns early in their second stages.
pub fn start_warming(second_rpm: Int = 2000) -> HostProcess {
  book(["a", "b"])
  keeper = start_command("shop run")
  expect becomes_true(1m, () => Peers.rpm("a") == second_rpm and Peers.rpm("b") == second_rpm)
  keeper
}

// A long `wait` would skip polls.
pub fn wait_minutes(count: Int) {
  for _ in 0..count { wait(1m) }
}

// The ways that a keeper can go down, and how long `restart` leaves it so.
pub table Halt | downtime: Duration {
  crash        | 1s
  power_cut    | 0s
  shutdown     | 0s
}

pub fn bring_down(keeper: HostProcess, halt: Halt) {
  match halt {
    :crash => keeper.signal(:kill)
    :power_cut => power_loss()
    :shutdown => {
      keeper.signal(:term)
      expect keeper.wait_for_exit(1s) == 0
    }
  }
}

pub fn restart(keeper: HostProcess, halt: Halt = :crash) -> HostProcess {
  bring_down(keeper, halt)
  wait(halt.downtime)
  start_command("shop run")
}

pub type Damage = emptied | cut_short | last_byte_lost | not_text | impossible | denied | hung

// Returns what the ledger had held.
pub fn damage_ledger(name: Str, damage: Damage) -> Text {
  path = "shop/state/{name}.ledger"
  saved = read_file(path) else panic("there's no ledger to damage")
  match damage {
    :emptied => write_file(path, "")
    :cut_short => write_file(path, saved[..saved.size / 2])
    :last_byte_lost => write_file(path, saved[..saved.size - 1])
    :not_text => write_file(path, [0xff, 0, 0xfe])
    :impossible => write_file(path, saved.replace(`"rest":0`, `"rest":-1`))
    :denied => main_host().edit_disk(disk => { disk.denied = [path] })
    :hung => set_disk_fault(:stalled(path))
  }

  saved
}

pub fn saved_ledger(name: Str = "a") -> Ledger {
  json.try_decode<Ledger>(read_file("shop/state/{name}.ledger") else "")
    else panic("no good ledger")
}

// Returns a machine's line of the board, without the padding.
pub fn board_line(name: Str) -> Text {
  outcome = run_command("shop board")
  expect outcome.exit_code == 0
  line = outcome.stdout.lines().first_where(text => text.starts_with("{name} ")) else ""
  line.words().list().join(" ")
}

test "a dry oiler gets three pulses, even across a crash, until an operator allows more"
    with scenarios {
  in_shop(() => {
    keeper = start_command("shop run")
    wait(10s)
    Peers.set_pump("a", 40)
    Peers.move_slide("a", "X", 100_000)
    wait(2s)
    keeper.signal(:kill)
    wait(1s)
    _ = start_command("shop run")
    wait(1m)
    expect Peers.history("a") == "X Y X X X"

    Peers.set_pump("a", 1500)
    expect run_command("shop retry-oil a") == CommandResult {}
    wait(1m)
    expect Peers.history("a") == "X Y X X X X"
  })
}

test "a dry slide's job pulses use up its tries, and the next slide then gets its turn"
    with scenarios {
  in_job_shop(() => {
    _ = start_job()
    Peers.set_pump("a", 1199)
    Peers.move_slide("a", "X", 800_000)
    Peers.move_slide("a", "Y", 300_000)
    wait(50s)
    expect Peers.history("a") == "X Y X X X" and board_line("a").contains("400 m, PULSES FAILED")
    Peers.set_pump("a", 1500)
    wait(15s)
    expect Peers.history("a") == "X Y X X X Y" and Peers.last_gap_seconds("a") == 20

    Peers.hand_back("a")
    Peers.set_grant("a", "n1")
    wait(30s)
    expect Peers.history("a") == "X Y X X X Y"
    expect run_command("shop retry-oil a") == CommandResult {}
    wait(5s)
    expect Peers.history("a") == "X Y X X X Y X"
  })
}

test "whatever fails, a dry oiler completes no more pulses than it has tries" with scenarios {
  in_job_shop(() => {
    Peers.set_pump("a", 1199)
    for name in ["a", "b"] { Peers.set_grant(name, none) }
    start_with_x_due(max_tries: 2).signal(:kill)
    wait(1s)
    first = simulate(() => {
      Peers.set_grant("a", "first")
      keeper = start_command("shop run")
      wait(500ms)
      Peers.set_grant("a", "second")
      wait(2s)
      keeper
    })

    _ = restart(first)
    expect becomes_true(1m, () => board_line("a").contains("PULSES FAILED"))
    expect Peers.history("a").words().list().count(pulse => pulse == "X") <= 2
    expect saved_ledger().slides["X"].travel == 400_000
  })
}

fn await_pulse_number(number: Int) {
  expect becomes_true(40s, () => Peers.pulse_count("a") == number)
}

// Returns early in X's twelfth pulse, after two that failed and nine that were interrupted.
fn start_twelfth_pulse() -> HostProcess {
  Peers.set_pump("a", 0)
  var keeper = start_with_x_due(max_tries: 3)
  for number in 3..12 {
    await_pulse_number(number)
    Peers.set_grant("a", "n{number}")
    if number == 6 { keeper = restart(keeper) }
  }

  await_pulse_number(12)
  keeper
}

test "ten interrupted pulses cut off a slide until `retry-oil`, and other care goes on"
    with scenarios {
  in_job_shop(() => {
    keeper = start_twelfth_pulse()
    Peers.set_grant("a", "n12")
    wait(5s)
    expect Peers.pulse_count("a") == 12 and x_on_board() == :pulses_interrupted

    keeper.signal(:kill)
    wait(6s)
    expect x_on_board() == :pulses_interrupted
    Peers.set_grant("a", "n13")
    Peers.set_pump("a", 1500)
    Peers.move_slide("a", "Y", 300_000)
    book(["a"])
    _ = start_command("shop run")
    wait(75s)
    expect Peers.history("a") == "X X {"(X) ".repeat(10)}Y 500 2000 6000"
    expect x_on_board() == :pulses_interrupted

    expect run_command("shop retry-oil a") == CommandResult {}
    wait(10s)
    expect Peers.history("a").ends_with("6000 X") and board_line("a").starts_with("a ready")
  })
}

test "a confirmed pulse clears both of a slide's counts" with scenarios {
  in_job_shop(() => {
    _ = start_twelfth_pulse()
    Peers.set_pump("a", 1500)
    wait(7s)
    slide = saved_ledger().slides["X"]
    expect slide.travel == 0 and slide.unconfirmed_pulses == 0 and slide.interrupted_pulses == 0
  })
}

test "every interruption goes toward the ten, for either kind of pulse" with scenarios {
  interruption = each(Interruption.all)
  is_job_pulse = interruption is not :in_use and each(false, true)
  in_job_shop(() => {
    Peers.set_oil_grant("a", "j1")
    if is_job_pulse { Peers.take_over("a", rpm: 4000) }
    var keeper = start_with_x_due(max_tries: 1)
    for number in 1..=10 {
      await_pulse_number(number)
      keeper = interrupt(keeper, interruption)
      expect becomes_true(2s, () => Peers.history("a").count("(X)") == number)
      wait(100ms)
      if interruption is :stop | :permission_ended | :permission_replaced {
        if interruption is :stop { wait(1s) }
        Peers.set_grant("a", "grant {number}")
        Peers.set_oil_grant("a", "grant {number}")
      }

      if not is_job_pulse { Peers.hand_back("a") }
      expect run_command("shop release a") == CommandResult {}
    }

    wait(25s)
    expect Peers.pulse_count("a") == 10 and x_on_board() == :pulses_interrupted
  })
}

test "whatever fails, a broken line gets no pulse beyond its last try and interruption"
    with scenarios {
  in_job_shop(() => {
    set_max_tries(1)
    saved = json.encode(oiled_ledger()).replace(`"interrupted_pulses":0`, `"interrupted_pulses":9`)
    write_file("shop/state/a.ledger", saved)
    Peers.move_slide("a", "X", 400_000)
    Peers.set_pump("a", 0)
    Peers.set_grant("b", none)
    first = simulate(() => {
      keeper = start_command("shop run")
      wait(500ms)
      Peers.set_grant("a", "second")
      wait(2s)
      keeper
    })

    _ = restart(first)
    wait(40s)
    expect Peers.pulse_count("a") <= 1 and board_line("a").contains("400 m, PULSES ")
  })
}

// Returns 2 s into a warm-up. X has used up its tries, and its oiler has since been repaired.
fn start_warming_unoiled() -> HostProcess {
  Peers.set_pump("a", 0)
  book(["a"])
  keeper = start_with_x_due(max_tries: 3)
  expect becomes_true(20s, () => Peers.rpm("a") == 500)
  Peers.set_pump("a", 1500)
  wait(2s)
  expect x_on_board() == :pulses_failed
  keeper
}

test "`retry-oil` during a stage shows at once, and the slide is oiled before the next"
    with scenarios {
  in_job_shop(() => {
    _ = start_warming_unoiled()
    expect run_command("shop retry-oil a") == CommandResult {}
    wait(3s)
    expect x_on_board() == :due
    wait(25s)
    expect Peers.history("a") == "X X X 500 X" and Peers.rpm("a") == 2000
  })
}

test "`retry-oil` needs a real machine" with scenarios {
  in_job_shop(() => {
    expect run_command("shop retry-oil c")
      == CommandResult { exit_code: 1, stderr: "keeper: no machine is named c\n" }
  })
}

test "`retry-oil` during a pulse takes effect as that pulse ends" with scenarios {
  in_job_shop(() => {
    Peers.set_pump("a", 0)
    _ = start_with_x_due(max_tries: 3)
    await_pulse()
    expect run_command("shop retry-oil a") == CommandResult {}
    wait(40s)
    expect Peers.pulse_count("a") == 4 and x_on_board() == :pulses_failed
  })
}

test "whatever follows `retry-oil`, a broken line gets one more set of tries, before any stage"
    with scenarios {
  delay = each(0s, 14s, 25s, 45s)
  halt = each<Halt?>(none, :crash, :power_cut, :shutdown)
  are_polls_lost = halt is none and each(false, true)
  in_job_shop(() => {
    Peers.set_grant("b", none)
    keeper = start_warming_unoiled()
    Peers.set_pump("a", 0)
    wait(delay)
    stage = if halt == :shutdown { "({Peers.rpm("a")})" } else { "{Peers.rpm("a")}" }
    expected = "{Peers.history("a")} {stage} X X X"
    expect run_command("shop retry-oil a") == CommandResult {}
    if are_polls_lost { Peers.garble_status("a") }
    wait(2s)
    expect x_on_board() == :due
    Peers.mend_status("a")
    if halt is some(how) { _ = restart(keeper, how) }

    wait(80s - delay)
    expect Peers.history("a").starts_with(expected)
    expect Peers.pulse_count("a") == 6 and x_on_board() == :pulses_failed
  })
}

test "a `retry-oil` order that can't be removed allows no pulse, and stops no warm-up"
    with scenarios {
  in_job_shop(() => {
    _ = start_warming_unoiled()
    write_file("shop/state/a.retry_oil/inside", "")
    wait(70s)
    expect Peers.history("a") == "X X X 500 2000 6000" and x_on_board() == :pulses_failed
  })
}

// What can happen to machine a, or to the keeper.
type Event =
  | wait_a_stage
  | end_grant
  | new_grant
  | end_oil_grant
  | new_oil_grant
  | hold
  | release
  | take_over
  | hand_back
  | press_stop
  | restart_gateway
  | move_far
  | pump_runs_dry
  | outage(Outage, is_power_cut: Bool)

table Outage | length: Duration {
  moment     | 1s
  long_pause | 11m
  shift      | 2h
  night      | 11h
}

type Story = List<Event> where it.size <= 12

// What the operators know about machine a.
type Floor {
  keeper: HostProcess,
  has_grant: Bool = true,
  has_oil_grant: Bool = false,
  is_held: Bool = false,
  is_in_use: Bool = false,
}

fn Floor.play(edit self, event: Event, number: Int) {
  match event {
    :wait_a_stage => wait(21s)
    :end_grant | :new_grant => {
      @has_grant = event is :new_grant
      Peers.set_grant("a", if @has_grant { "grant {number}" } else { none })
    }
    :end_oil_grant | :new_oil_grant => {
      @has_oil_grant = event is :new_oil_grant
      Peers.set_oil_grant("a", if @has_oil_grant { "grant {number}" } else { none })
    }
    :hold | :release => {
      @is_held = event is :hold
      expect run_command(if @is_held { "shop hold a" } else { "shop release a" })
        == CommandResult {}
    }
    :take_over | :hand_back => {
      @is_in_use = event is :take_over
      if @is_in_use { Peers.take_over("a", rpm: 4000) } else { Peers.hand_back("a") }
    }
    :press_stop => if Peers.is_running("a") {
      Peers.press_stop("a")
      @has_grant = false
      @has_oil_grant = false
    }
    :restart_gateway => Peers.restart_gateway("a")
    :move_far => Peers.move_slide("a", "X", 500_000)
    :pump_runs_dry => Peers.set_pump("a", 40)
    :outage(outage, is_power_cut) => {
      bring_down(@keeper, if is_power_cut { :power_cut } else { :crash })
      wait(outage.length)
      book(["a", "b"])
      @keeper = start_command("shop run")
    }
  }
}

// The pretend machines also check each start against what they've really been through.
test "whatever happens to a machine, nothing runs without leave, and `ready` is true" (
  story: Story,
  head_start: u8,
) with scenarios {
  in_shop(() => {
    book(["a", "b"])
    var floor = Floor { keeper: start_command("shop run") }
    wait(1s * Int(head_start % 80))
    for number, event in story {
      floor.play(event, number)
      wait(1200ms)
      if not floor.has_grant or floor.is_held or floor.is_in_use {
        expect not Peers.is_running("a")
      }

      if board_line("a").starts_with("a ready") { expect Peers.is_warm_and_oiled("a") }
    }

    for event in [Event.hand_back, :release, :new_grant] { floor.play(event, story.size) }
    Peers.set_pump("a", 1500)
    expect run_command("shop retry-oil a") == CommandResult {}
    wait(2m)
    for name in ["a", "b"] {
      expect board_line(name).starts_with("{name} ready") and Peers.is_warm_and_oiled(name)
    }

    expect not Peers.history("b").contains("(")  // Nothing was ever cut short there.
  })
}

test "whatever happens around a job, only a pulse with an oil grant runs during it" (story: Story)
    with scenarios {
  in_job_shop(() => {
    var floor = Floor { keeper: start_command("shop run") }
    for event in [Event.take_over, :new_grant, :new_oil_grant] { floor.play(event, -1) }
    await_pulse()
    for number, event in story {
      floor.play(event, number)
      wait(1200ms)
      if Peers.is_running("a") {
        expect not floor.is_held
        expect if Peers.is_job_pulse("a") {
          floor.has_oil_grant
        } else {
          floor.has_grant and not floor.is_in_use
        }
      }
    }

    for event in [Event.take_over, :release, :new_oil_grant] { floor.play(event, story.size) }
    Peers.set_pump("a", 1500)
    expect run_command("shop retry-oil a") == CommandResult {}
    wait(50s)
    expect board_line("a").starts_with("a in use") and not board_line("a").contains("oil")
  })
}

test "whatever interrupts a sound oiler, the board never says that it failed" (
  story: Story,
  is_job: Bool,
) with scenarios {
  in_job_shop(() => {
    var floor = Floor { keeper: start_with_x_due(max_tries: 1) }
    if is_job {
      for event in [Event.take_over, :new_oil_grant] { floor.play(event, -1) }
    }

    await_pulse(limit: 25s)
    for number, event in story {
      // These are faults, since a gateway that restarts may forget a pulse's end.
      if event is :pump_runs_dry | :restart_gateway { continue }
      floor.play(event, number)
      wait(1200ms)
      expect not board_line("a").contains("PULSES FAILED")
    }

    for event in [Event.hand_back, :release, :new_grant] { floor.play(event, story.size) }
    wait(15s)
    if Peers.has_refused_pulse("a") { wait(30s) }  // A refusal costs a rest.
    expect not board_line("a").contains("oil")
  })
}
