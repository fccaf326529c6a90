// Oiling during a job, under an oil grant.
import server/scenarios { Peers, wait }
import ../fake_machines { FakeMachines }
import ../main { board_line, book, in_job_shop, in_shop, saved_ledger }
import ./pulse_helpers { start_job, start_job_pulse }

with Peers = FakeMachines.new(["a", "b"])

test "a slide is oiled during a job, and keeps what it travels meanwhile" with scenarios {
  in_job_shop(() => {
    _ = start_job_pulse()
    expect board_line("a") == "a in use - - oil X (400 of 400 m) oil pulse to X"
    Peers.move_slide("a", "X", 30_000)
    wait(3s)
    expect Peers.history("a") == "X Y X" and board_line("a") == "a in use - - - -"
    expect saved_ledger().slides["X"].travel == 30_000
  })
}

test "an oil grant starts nothing unless the builder gives a gap" with scenarios {
  in_shop(() => {
    _ = start_job()
    Peers.move_slide("a", "X", 400_000)
    wait(30s)
    expect Peers.history("a") == "X Y" and board_line("a") == "a in use - - oil X (400 of 100 m) -"
  })
}

test "a job pulse is canceled when its oil grant is replaced, and sent again after the gap"
    with scenarios {
  in_job_shop(() => {
    _ = start_job_pulse()
    Peers.set_oil_grant("a", "j2")
    wait(3s)
    expect Peers.history("a") == "X Y (X)" and saved_ledger().slides["X"].travel == 400_000
    wait(22s)
    expect Peers.history("a") == "X Y (X) X" and Peers.last_gap_seconds("a") == 20
  })
}

test "a job pulse outlasts its job, and a new grant" with scenarios {
  in_job_shop(() => {
    _ = start_job_pulse()
    Peers.hand_back("a")
    Peers.set_grant("a", "n1")
    wait(10s)
    expect Peers.history("a") == "X Y X" and saved_ledger().slides["X"].travel == 0
  })
}

test "neither kind of permission stands in for the other" with scenarios {
  in_job_shop(() => {
    _ = start_job()
    Peers.set_grant("a", "j1")
    Peers.set_oil_grant("a", none)
    Peers.move_slide("a", "X", 400_000)
    wait(5s)
    expect board_line("a") == "a in use - - oil X (400 of 400 m) no oil grant"

    Peers.set_grant("a", none)
    Peers.set_oil_grant("a", "j1")
    Peers.hand_back("a")
    book(["a"])
    wait(10s)
    expect Peers.history("a") == "X Y" and board_line("a").ends_with("1/3 of long) no grant")
  })
}
