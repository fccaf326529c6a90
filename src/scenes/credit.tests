// An interrupted warm-up keeps credit only for its completed stages, and only for a while.
import server/scenarios { Peers, becomes_true, set_peer, start_command, wait }
import ../fake_machines { FakeMachines }
import ../main { book, in_engraving_shop, in_shop, set_tables, start_warming, wait_minutes }
import ../samples { engraver_json }

with Peers = FakeMachines.new(["a", "b"])

test "a routine is canceled when the grant ends, and resumes at the stage that was cut"
    with scenarios {
  in_shop(() => {
    _ = start_warming()
    Peers.set_grant("a", none)
    wait(1200ms)
    expect Peers.rpm("a") == 0 and Peers.rpm("b") == 2000
    wait(30s)
    expect Peers.history("a") == "X Y 500 (2000)"
    Peers.set_grant("a", "second")
    wait(1m)
    expect Peers.history("a") == "X Y 500 (2000) 2000 6000"
  })
}

test "after a crash, a running stage is taken up again, or canceled if its grant is over"
    with scenarios {
  in_shop(() => {
    start_warming().signal(:kill)
    Peers.set_grant("b", none)
    wait(1s)
    _ = start_command("shop run")
    wait(1m)
    expect Peers.history("a") == "X Y 500 2000 6000" and Peers.history("b") == "X Y 500 (2000)"
  })
}

test "a warm-up that's interrupted for too long begins again" with scenarios {
  (pause, expected) = each((9, "2000 6000"), (11, "500 2000 6000"))
  in_shop(() => {
    _ = start_warming()
    Peers.set_grant("a", none)
    wait_minutes(pause)
    Peers.set_grant("a", "second")
    wait(70s)
    expect Peers.history("a") == "X Y 500 (2000) {expected}"
  })
}

test "a warm-up begins again once its spindle has cooled, however long a pause may be"
    with scenarios {
  (pause, rpm) = each((50s, 6000), (70s, 500))
  in_engraving_shop(() => {
    _ = start_warming(second_rpm: 6000)
    Peers.set_grant("a", none)
    wait(pause)
    Peers.set_grant("a", "second")
    expect becomes_true(2s, () => Peers.is_running("a")) and Peers.rpm("a") == rpm
  })
}

test "a stage that's seen running after a long silence doesn't keep a cooled spindle's credit"
    with scenarios {
  (silence, rpm) = each((5s, 6000), (90s, 500))
  is_keeper_down = each(true, false)
  in_engraving_shop(() => {
    tables = engraver_json.replace(`"seconds": 60`, `"seconds": 10`)
    set_tables(tables)
    keeper = start_warming(second_rpm: 6000)
    Peers.jam("a")
    wait(2s)
    if is_keeper_down { keeper.signal(:kill) } else { set_peer("a", :down) }
    wait(silence)
    if is_keeper_down { _ = start_command("shop run") } else { set_peer("a", :ok) }
    expect becomes_true(30s, () => Peers.history("a") == "X Y 500 (6000)")
    expect becomes_true(35s, () => Peers.is_running("a")) and Peers.rpm("a") == rpm
  })
}

test "a stage that's cut short doesn't renew the credit of the one before it" with scenarios {
  in_shop(() => {
    _ = start_warming()
    for grant in ["second", "third"] {
      Peers.set_grant("a", none)
      wait_minutes(6)
      Peers.set_grant("a", "{grant}")
      wait(3s)
    }

    wait(70s)
    expect Peers.history("a") == "X Y 500 (2000) (2000) 500 2000 6000"
  })
}

// The fake checks the order of the stages at every start.
test "whatever fails, no stage is skipped, and the machines end up oiled and warm" with scenarios {
  in_shop(() => {
    book(["a", "b"])
    first = simulate(() => {
      keeper = start_command("shop run")
      wait(28s)
      keeper
    })

    first.signal(:kill)
    wait(1s)

    book(["a", "b"])  // The date may have jumped.
    _ = start_command("shop run")
    for name in ["a", "b"] {
      expect becomes_true(3m, () => Peers.history(name).ends_with("6000"))
      for slide in ["X", "Y"] { expect Peers.history(name).words().has(slide) }
    }
  })
}
