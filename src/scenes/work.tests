// When ordinary work stands in for a warm-up.
import server/scenarios { Peers, start_command, wait }
import ../fake_machines { FakeMachines }
import ../main {
  board_line, book, in_engraving_shop, in_job_shop, in_shop, saved_ledger, start_idle, wait_minutes,
}
import ./pulse_helpers { dry_both_slides, start_job }

with Peers = FakeMachines.new(["a", "b"])

fn turn_spindle(rpm: u32, time: Duration) {
  Peers.take_over("a", rpm)
  wait(time)
  Peers.hand_back("a")
}

test "a job stands in for a warm-up only if its spindle turns for long enough" with scenarios {
  (rpm, length, expected) = each(
    (u32(4000), 21, "X Y"),
    (u32(4000), 19, "X Y 500 2000 6000"),
    (u32(0), 21, "X Y 500 2000 6000"),
  )
  in_shop(() => {
    book(["a"])
    Peers.take_over("a", rpm)
    _ = start_command("shop run")
    wait_minutes(length)
    expect Peers.history("a") == ""
    Peers.hand_back("a")
    wait(90s)
    expect Peers.history("a") == expected and board_line("a").starts_with("a ready")
  })
}

test "turning warms a cold spindle only at its slowest stage's speed, and after 10 s"
    with scenarios {
  (rpm, time, state) =
    each((u32(500), 75s, "ready"), (u32(499), 75s, "cold"), (u32(500), 65s, "cold"))
  in_engraving_shop(() => {
    start_idle()
    turn_spindle(rpm, time)
    wait(2s)
    expect board_line("a").starts_with("a {state}")
  })
}

test "jogging doesn't keep a spindle ready" with scenarios {
  (spell, state) = each((5s, "cold"), (15s, "ready"))
  in_engraving_shop(() => {
    start_idle()
    turn_spindle(4000, 75s)
    for _ in 0..3 {
      wait(30s - spell)
      turn_spindle(4000, spell)
    }

    wait(2s)
    expect board_line("a").starts_with("a {state}")
  })
}

test "job pulses don't change what counts as work" with scenarios {
  in_job_shop(() => {
    keeper = start_job()
    dry_both_slides()
    wait(40s)
    keeper.signal(:term)
    expect keeper.wait_for_exit(1s) == 0 and Peers.history("a") == "X Y Y X"

    // The first 10 s don't count, and the job may begin and end just after a poll.
    expect 48s < saved_ledger().warmth.worked <= 50s
  })
}
