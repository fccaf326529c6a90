// The files that earlier builds left in state/ still mean the same.
import json
import server/scenarios { CommandResult, Peers, run_command, start_command, wait, write_file }
import ../fake_machines { FakeMachines }
import ../main { board_line, in_job_shop, in_shop, saved_ledger, set_tables }
import ../samples { plain_json }
import ../verdicts { Verdict }
import ./pulse_helpers { ledger_with_last_try_pending, set_max_tries, x_on_board }

with Peers = FakeMachines.new(["a", "b"])

const ledger_from_before_job_pulses = `
  {"seen_at": "2027-01-08T01:54:50.400679Z",
   "warmth": {"moved": "5099999", "warm_up_paused": 0.001604, "worked": 0, "work_paused": 0.001604},
   "slides": {
     "X": {"odometer": 4800000, "travel": "4800000", "travel_at_pulse": "4800000",
           "unconfirmed_pulses": 1, "was_ever_oiled": true},
     "Y": {"odometer": 299999, "travel": "299999", "travel_at_pulse": "0",
           "unconfirmed_pulses": 0, "was_ever_oiled": true}},
   "pending": {"id": "c1", "grant": "night-2", "task": {"oil": "X"}, "age": 0},
   "rest": 0, "stopped_grant": "night-1"}
  `

const ledger_from_before_interruptions_counted = `
  {"seen_at": "2027-01-08T01:54:50.400679Z",
   "warmth": {"moved": "400000", "warm_up_paused": 0, "worked": 0, "work_paused": 0},
   "slides": {
     "X": {"odometer": 400000, "travel": "400000", "travel_at_pulse": "400000",
           "unconfirmed_pulses": 10, "was_ever_oiled": true}},
   "rest": 0}
  `

// A slide that's at 400 m, with these counts of pulses.
fn dry_slide(name: Str, failed: Int, interrupted: Int) -> Text {
  `
    "<name>": {"odometer": 400000, "travel": "400000", "travel_at_pulse": "400000",
      "unconfirmed_pulses": <failed>, "interrupted_pulses": <interrupted>, "was_ever_oiled": true}
    `
    .replace("<name>", name)
    .replace("<failed>", "{failed}")
    .replace("<interrupted>", "{interrupted}")
}

fn ledger_json(slides: [Text], other_fields: Str = "") -> Text {
  `
    {"seen_at": "2027-01-08T01:54:50.400679Z",
     "warmth": {"moved": "400000", "warm_up_paused": 0, "worked": 0, "work_paused": 0},
     "slides": {<slides>}, "rest": 0 <others>}
    `
    .replace("<slides>", slides.join(","))
    .replace("<others>", other_fields)
}

const stops_and_cancels = `
  , "stopped_grant": "n1", "stopped_oil_grant": "j1",
  "last_stop": {"id": "c1", "grant": "n1", "state": "stopped", "peak_kpa": 0},
  "last_recalled_stop": {"id": "c1", "grant": "n1", "state": "stopped", "peak_kpa": 0},
  "last_canceled": {"id": "c4", "permission": "grant"},
  "canceled_pulse": {"id": "c4", "slide": "X", "is_counted": true},
  "refused_pulse": {"id": "c4", "grant": "n2", "permission": "grant"},
  "pulsed_at": {"date": "2027-01-08T01:54:50.500Z", "uptime": 100}
  `

test "a ledger from before job pulses is shown, and its dry slide is oiled" with scenarios {
  in_job_shop(() => {
    write_file("shop/state/a.ledger", ledger_from_before_job_pulses)
    expect board_line("a") == "a unknown - - oil X (4800 of 400 m) no word from the keeper"

    Peers.set_oil_grant("a", "night-1")  // Only the other kind of permission was stopped.
    Peers.take_over("a", rpm: 4000)
    _ = start_command("shop run")
    wait(35s)
    expect Peers.history("a") == "X" and board_line("a") == "a in use - - - -"
  })
}

test "an older ledger's counts stand, whatever caused them" with scenarios {
  in_job_shop(() => {
    write_file("shop/state/a.ledger", ledger_with_last_try_pending)
    expect board_line("a").contains("oil X (400 of 400 m); oil Y (300 of 300 m, PULSES FAILED)")
    _ = start_command("shop run")
    wait(40s)
    expect x_on_board() == :pulses_failed and Peers.history("a") == ""
  })
}

test "an older ledger's tries aren't interruptions, and failure outranks those" with scenarios {
  max_tries = each(10, 11)
  in_job_shop(() => {
    set_max_tries(max_tries)
    saved = ledger_from_before_interruptions_counted
    write_file("shop/state/a.ledger", saved)
    expect x_on_board() == if max_tries == 10 { :pulses_failed } else { :due }

    write_file("shop/state/a.ledger", saved.replace(`: 10,`, `: 10, "interrupted_pulses": 10,`))
    expect x_on_board() == if max_tries == 10 { :pulses_failed } else { :pulses_interrupted }
    expect run_command("shop retry-oil a") == CommandResult {}
  })
}

test "each slide's saved counts decide whether it's cut off, and why" with scenarios {
  in_shop(() => {
    set_tables(plain_json(["X", "Y", "Z"]))
    slides = [dry_slide("X", 2, 10), dry_slide("Y", 3, 9), dry_slide("Z", 2, 9)]
    write_file("shop/state/a.ledger", ledger_json(slides))
    expect board_line("a")
      == "a unknown - - oil X (400 of 400 m, PULSES INTERRUPTED); "
        + "oil Y (400 of 400 m, PULSES FAILED); oil Z (400 of 400 m) no word from the keeper"
  })
}

test "a ledger's stops, cancels and refusal are read, and written back as they were"
    with scenarios {
  (is_counted, verdict) = each(("true", Verdict.failed), ("false", :interrupted))
  others = stops_and_cancels.replace("true", is_counted)
  in_shop(() => {
    set_tables(plain_json(["X"]))
    saved = ledger_json([dry_slide("X", 3, 1)], others)
    write_file("shop/state/a.ledger", saved)
    expect board_line("a")
      == "a unknown - - oil X (400 of 400 m, PULSES FAILED) no word from the keeper"
    expect saved_ledger().canceled_pulse is some(pulse) and pulse.verdict() == verdict
    expect json.encode(saved_ledger()) == saved.words().list().join("")
  })
}

test "an eleventh interruption is damage, and only to its own ledger" with scenarios {
  in_shop(() => {
    set_tables(plain_json(["X"]))
    write_file("shop/state/a.ledger", ledger_json([dry_slide("X", 0, 11)]))
    almost_due = dry_slide("X", 0, 0).replace("400000", "399999")
    write_file("shop/state/b.ledger", ledger_json([almost_due]))
    expect board_line("a")
      == "a unknown - - ? the ledger of a is damaged: a time or a total is impossible"
    expect board_line("b") == "b unknown - - - no word from the keeper"
  })
}

test "the board says which rule a damaged slide breaks" with scenarios {
  in_shop(() => {
    slide = dry_slide("X", 0, 0).replace(`"travel": "400000"`, `"travel": "1"`)
    write_file("shop/state/a.ledger", ledger_json([slide]))
    expect board_line("a").ends_with(`breaks a rule on "travel" and "travel_at_pulse"`)
  })
}

test "a row that an earlier keeper left isn't shown" with scenarios {
  in_shop(() => {
    set_tables(plain_json(["X"]))
    write_file(
      "shop/state/a.row",
      `{"as_of": "2020-01-01T00:00:00Z", "readiness": "ready", "stood": 10, "overdue": []}`,
    )
    expect board_line("a") == "a unknown - - oil X (no record) no word from the keeper"
  })
}
