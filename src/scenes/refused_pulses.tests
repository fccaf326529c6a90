// How a pulse counts if its machine never began it.
import server/scenarios { Behavior, Peers, set_peer_behavior, wait }
import ../fake_machines { FakeMachines }
import ../main { Halt, board_line, in_job_shop, restart, saved_ledger }
import ../protocol { Grant }
import ./pulse_helpers { await_pulse, lose_cancel_replies, start_with_x_due, x_on_board }

with Peers = FakeMachines.new(["a", "b"])

// What changes between a poll and the start that follows it.
type Change = nothing | own_replaced | own_ended | other_replaced | use
type LinkTrouble = nothing | lost_contact | cancels_fail

fn x_counts() -> (u32, u32) {
  slide = saved_ledger().slides["X"]
  (slide.failed_pulses, slide.interrupted_pulses)
}

fn set_permission(is_oil_grant: Bool, take name: Grant?) {
  if is_oil_grant { Peers.set_oil_grant("a", name) } else { Peers.set_grant("a", name) }
}

test "a pulse that the gateway refuses counts" with scenarios {
  in_job_shop(() => {
    set_peer_behavior("a", Behavior { response: :status(409), path: "/start" })
    _ = start_with_x_due(max_tries: 1)
    wait(2s)
    expect x_on_board() == :pulses_failed
  })
}

test "a pulse that's refused because its grant has just ended is sent again after the rest"
    with scenarios {
  in_job_shop(() => {
    set_peer_behavior("a", Behavior { response: :slow(1s), path: "/start" })
    _ = start_with_x_due(max_tries: 1)
    wait(500ms)
    Peers.set_grant("a", "second")
    wait(3s)
    expect x_on_board() == :due
    wait(28s)
    expect Peers.pulse_count("a") == 0
    await_pulse(limit: 3s)
  })
}

test "a refused pulse is interrupted just if the next usable status wouldn't have allowed it"
    with scenarios {
  is_job_pulse = each(false, true)
  change = each(Change.all)
  (trouble, halt) = each<(LinkTrouble, Halt?)>(
    (:nothing, none),
    (:nothing, :crash),
    (:lost_contact, none),
    (:lost_contact, :crash),
    (:cancels_fail, none),
  )
  in_job_shop(() => {
    Peers.set_grant("b", none)
    Peers.set_oil_grant("a", "j1")
    if is_job_pulse { Peers.take_over("a", rpm: 4000) }
    set_peer_behavior("a", Behavior { response: :status(409), path: "/start" })
    keeper = start_with_x_due(max_tries: 1)
    wait(500ms)
    match change {
      :nothing => {}
      :own_replaced => set_permission(is_job_pulse, "second")
      :own_ended => set_permission(is_job_pulse, none)
      :other_replaced => set_permission(not is_job_pulse, "second")
      :use => if is_job_pulse { Peers.hand_back("a") } else { Peers.take_over("a", rpm: 0) }
    }

    if trouble is :lost_contact { Peers.garble_status("a") }
    if trouble is :cancels_fail { lose_cancel_replies() }

    // A halt has to come before the next usable status.
    if halt is none or trouble is :lost_contact { wait(7s) }
    if halt is some(how) { _ = restart(keeper, how) }
    Peers.mend_status("a")
    wait(1500ms)

    // A later status has no say.
    set_permission(is_job_pulse, "third")
    set_peer_behavior("a", Behavior { path: "/cancel" })
    wait(1500ms)
    is_interrupted = change is :own_replaced | :own_ended | :use
    expect x_counts() == if is_interrupted { (0, 1) } else { (1, 0) }
    expect x_on_board() == if is_interrupted { :due } else { :pulses_failed }
    if is_interrupted { expect board_line("a").contains("retrying in 2") }
  })
}

test "a pulse that's lost or forgotten wasn't refused, and counts though its grant changes"
    with scenarios {
  response: scenarios.PeerResponse = each(:drop, :status(200))
  in_job_shop(() => {
    set_peer_behavior("a", Behavior { response, path: "/start" })
    _ = start_with_x_due(max_tries: 1)
    wait(500ms)
    Peers.set_grant("a", "second")
    wait(2s)
    expect x_on_board() == :pulses_failed
  })
}
