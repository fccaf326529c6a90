// A ledger that can't be used gets its machine a lookout. stops.tests has the stops that it sees.
import server/scenarios {
  Behavior, Peers, becomes_true, read_file, read_file_bytes, remove_file, set_peer_behavior,
  start_command, wait, write_file,
}
import ../fake_machines { FakeMachines }
import ../main { Damage, board_line, damage_ledger, in_engraving_shop, in_shop, start_warming }

with Peers = FakeMachines.new(["a", "b"])

test "a damaged ledger isn't replaced by an empty one, until it's removed and the keeper restarted"
    with scenarios {
  in_shop(() => {
    write_file("shop/state/a.ledger", "?")
    keeper = start_command("shop run")
    wait(10s)
    expect keeper.stderr().contains("the ledger of a is damaged")
    expect read_file("shop/state/a.ledger") == "?"

    remove_file("shop/state/a.ledger")
    wait(10s)
    keeper.signal(:term)
    expect keeper.wait_for_exit(1s) == 0 and Peers.history("a") == ""
    _ = start_command("shop run")
    expect becomes_true(10s, () => Peers.history("a") == "X Y")
  })
}

test "after a crash, one damaged ledger doesn't leave the machines untended" with scenarios {
  in_engraving_shop(() => {
    start_warming(second_rpm: 6000).signal(:kill)
    write_file("shop/state/a.ledger", "\{")
    Peers.set_grant("b", none)
    keeper = start_command("shop run")
    wait(500ms)
    for name in ["a", "b"] { expect Peers.history(name) == "X Y 500 (6000)" }

    wait(5s)
    Peers.set_grant("b", "second")
    expect becomes_true(2s, () => Peers.rpm("b") == 6000)
    expect board_line("a").starts_with("a unknown - brackets now ? the ledger of a is damaged")

    keeper.signal(:term)
    expect keeper.wait_for_exit(1s) == 0 and read_file("shop/state/a.ledger") == "\{"
    expect keeper.stderr().count("the ledger of a is damaged") == 1
    expect Peers.history("a") == "X Y 500 (6000)" and not Peers.is_running("a")
  })
}

test "whatever is wrong with a ledger, it's kept, its machine is stopped and the other is tended"
    with scenarios {
  damage = each(Damage.all)
  (name, other) = each(("a", "b"), ("b", "a"))
  path = "shop/state/{name}.ledger"
  in_shop(() => {
    start_warming().signal(:kill)
    _ = damage_ledger(name, damage)
    damaged = read_file_bytes(path)
    Peers.set_grant(other, "second")
    keeper = start_command("shop run")
    wait(500ms)
    expect Peers.history(other) == "X Y 500 (2000)"
    if damage is :hung { wait(10s) }
    expect Peers.history(name) == "X Y 500 (2000)"

    Peers.set_grant(name, "second")
    Peers.move_slide(name, "X", 500_000)
    wait(70s)
    expect Peers.history(other) == "X Y 500 (2000) 2000 6000"
    expect board_line(other).starts_with("{other} ready")
    expect board_line(name).starts_with("{name} unknown") and board_line(name).contains("ledger")

    keeper.signal(:term)
    expect keeper.wait_for_exit(1s) == 0 and read_file_bytes(path) == damaged
    expect Peers.history(name) == "X Y 500 (2000)" and not Peers.is_running(name)
  })
}

test "with a damaged ledger, a cancel that fails is tried again, and is still owed at a stop"
    with scenarios {
  does_recover = each(true, false)
  in_engraving_shop(() => {
    start_warming(second_rpm: 6000).signal(:kill)
    write_file("shop/state/a.ledger", "?")
    set_peer_behavior("a", Behavior { response: :status(500), path: "/cancel" })
    keeper = start_command("shop run")
    wait(3s)
    expect board_line("a").contains("a cancel failed")

    Peers.garble_status("a")
    if does_recover { set_peer_behavior("a", Behavior { path: "/cancel" }) }
    wait(2s)
    expect Peers.is_running("a") != does_recover
    keeper.signal(:term)
    expect keeper.wait_for_exit(15s) == if does_recover { 0 } else { 1 }
  })
}

test "a keeper that's stopped while a ledger hangs still cancels there" with scenarios {
  in_shop(() => {
    start_warming().signal(:kill)
    _ = damage_ledger("a", :hung)
    keeper = start_command("shop run")
    wait(1s)
    keeper.signal(:term)
    expect keeper.wait_for_exit(1s) == 0 and Peers.rpm("a") == 0 and Peers.rpm("b") == 0
  })
}

test "a ledger whose pulse is for a slide that it lacks is damaged" with scenarios {
  in_shop(() => {
    keeper = start_command("shop run")
    wait(1s)
    keeper.signal(:kill)
    saved = read_file("shop/state/a.ledger") else panic("a pulse is saved before it's sent")
    write_file("shop/state/a.ledger", saved.replace(`"oil":"X"`, `"oil":"Z"`))
    restarted = start_command("shop run")
    expect restarted.wait_for_exit(5s) is none and board_line("a").starts_with("a unknown")
    expect restarted.stderr().contains("the ledger of a is damaged")
    expect board_line("a").ends_with(`breaks a rule on "slides" and "pending"`)
  })
}
