// No job pulse follows another pulse sooner than the builder's gap.
import unix
import server/scenarios {
  Behavior, Peers, becomes_true, move_clock, remove_file, set_disk_fault, set_peer_behavior,
  start_command, wait,
}
import ../fake_machines { FakeMachines }
import ../main { Halt, board_line, bring_down, in_job_shop, saved_ledger, set_tables }
import ../samples { job_mill_json }
import ./pulse_helpers { await_pulse, dry_both_slides, start_job }

with Peers = FakeMachines.new(["a", "b"])

// What happens to the record of a pulse's time.
type TimeTrouble = nothing | lost_note | clock_ahead | clock_back

test "a pulse is dated by when it was sent, through a slow save and a crash" with scenarios {
  in_job_shop(() => {
    set_disk_fault(:slow(1s))
    keeper = start_command("shop run")
    expect becomes_true(20s, () => Peers.is_running("a"))
    seen_at = Clock.now()
    set_disk_fault(:ok)
    wait(1500ms)
    keeper.signal(:kill)
    Peers.set_grant("a", none)
    wait(10s)
    _ = start_command("shop run")
    wait(2s)
    expect saved_ledger().pulsed_at?.date is some(sent_at) and (sent_at - seen_at).abs() <= 1s
  })
}

test "a restart doesn't change the gap, whether it comes during the pulse or after it"
    with scenarios {
  signal: unix.SignalKind = each(:kill, :term)
  delay = each(500ms, 5s)
  in_job_shop(() => {
    keeper = start_job()
    dry_both_slides()
    await_pulse()
    wait(delay)
    keeper.signal(signal)
    wait(7500ms)
    _ = start_command("shop run")
    wait(1s)
    expect board_line("a").contains("m) next pulse in ")
    await_pulse(limit: 20s)
    expect Peers.last_gap_seconds("a") == 20
    wait(3s)
    expect Peers.history("a")
      == if signal is :term and delay < 2s { "X Y (Y) Y" } else { "X Y Y X" }
  })
}

// The fake also checks the gap at every job pulse.
test "nothing cuts the gap short, even after a pulse that was slow to save" with scenarios {
  (halt, trouble, gap_seconds) = each<(Halt?, TimeTrouble, Int)>(
    (none, :nothing, 20),
    (none, :clock_ahead, 20),
    (none, :clock_back, 20),
    (:crash, :nothing, 20),
    (:crash, :clock_ahead, 20),
    (:crash, :clock_back, 23),
    (:crash, :lost_note, 23),
    (:power_cut, :nothing, 23),
  )
  in_job_shop(() => {
    keeper = start_job()
    set_disk_fault(:slow(3s))
    dry_both_slides()
    await_pulse(limit: 10s)
    set_disk_fault(:ok)
    wait(500ms)
    if halt is some(how) { bring_down(keeper, how) }

    // The fake times its pulse by the date, so that has to end before the date is set.
    wait(3s)
    Peers.catch_up("a")
    match trouble {
      :nothing => {}
      :lost_note => remove_file("shop/state/a.pulse")
      :clock_ahead => move_clock(1h)
      :clock_back => move_clock(-1h)
    }

    if halt is not none { _ = start_command("shop run") }
    await_pulse(limit: 25s)
    expect Peers.last_gap_seconds("a") == gap_seconds
  })
}

test "a pulse that never began starts a gap too" with scenarios {
  in_job_shop(() => {
    tables = job_mill_json().replace(`gap_seconds": 20`, `gap_seconds": 45`)
    set_tables(tables)
    _ = start_job()
    wait(30s)
    set_peer_behavior("a", Behavior { response: :status(500), path: "/start" })
    dry_both_slides()
    wait(2s)
    set_peer_behavior("a", Behavior { path: "/start" })
    wait(42s)
    expect Peers.history("a") == "X Y" and not Peers.is_running("a")
    await_pulse(limit: 3s)
  })
}

test "whatever fails during a job, the gap is kept, and the slides end up oiled" with scenarios {
  in_job_shop(() => {
    Peers.set_oil_grant("a", "j1")
    Peers.take_over("a", rpm: 4000)
    Peers.set_grant("b", none)
    first = simulate(() => {
      keeper = start_command("shop run")
      wait(4s)
      keeper
    })

    first.signal(:kill)
    wait(1s)
    _ = start_command("shop run")
    expect becomes_true(3m, () => ["X", "Y"].all(slide => Peers.history("a").words().has(slide)))
  })
}
