import file_details
import system { FakeDisk }
import ./samples { mill, next_stage, noon, oiled_ledger, reporting }

with Fs, Disk, FileInfo, FileControl = FakeDisk.new()

fn load(saved: Str) -> Ledger? {
  io.make_folders("shop/state")
  io.save("shop/state/a.ledger", saved)
  StateFolder.new("shop").load_ledger("a")
}

test "a ledger with a time below 0, or a total that's about to overflow, is damaged" {
  saved = json.encode(oiled_ledger(stages: 3))
  expect load(saved) is not none
  (good, bad) = each(
    (`"stood":0`, `"stood":-86400`),
    (`"moved":"0"`, `"moved":"170141183460469231731687303715884105727"`),
  )
  expect load(saved.replace(good, bad)) fails error.Error { .. }
}

test "no field of a ledger may be below 0, and none can be large enough to cause a panic" {
  var ledger = oiled_ledger(stages: 3)
  ledger.begin("sent", "night", next_stage(oiled_ledger()), :grant)
  var parts = json.encode(ledger).split_text(`":`).map(part => "{part}")
  at = each(2..parts.size)  // The first field is a date, and any date will do.
  value = each(
    "-1",
    "4294967295",
    "9223372036854",
    "18446744073709551615",
    `"170141183460469231731687303715884105727"`,
  )
  value_end = parts[at].find_in(ascii_set(",}")) else return  // This field holds other fields.
  parts[at] = value + parts[at][value_end..]

  var loaded = (load(parts.join(`":`)) catch _ { return }) else panic("it was just saved")
  expect value != "-1"
  var status = reporting("sent", each(:running, :completed))
  for _, edit odometer in status.odometers_mm { odometer = 1000 }
  _ = loaded.observe(mill(), status, noon + 1m)
}

test "a link to a missing file is unreadable, and not missing" {
  io.make_folders("shop/state")
  folder = StateFolder.new("shop")
  expect folder.load_ledger("a") is none and folder.load_stops("a").is_empty()
  file_details.make_symlink("gone", "shop/state/a.ledger")
  file_details.make_symlink("gone", "shop/state/a.stops")
  expect folder.load_ledger("a") fails error.Error { .. }
  expect folder.load_stops("a") fails error.Error { .. }
}

test "a pulse's note dates only that pulse, and only if it's whole" {
  io.make_folders("shop/state")
  folder = StateFolder.new("shop")
  expect folder.pulse_sent_at("a", "sent") is none
  sent_at = clocks.read_both()
  folder.note_pulse("a", "sent", sent_at)
  expect folder.pulse_sent_at("a", "sent") == sent_at and folder.pulse_sent_at("a", "next") is none
  io.save("shop/state/a.pulse", "")
  expect folder.pulse_sent_at("a", "sent") is none
}

test "each note is in the file that earlier builds used, and is only about its own command" {
  (note, name) = each<(Note, Str)>(
    (:canceled_for_fault, "a.fault"),
    (:canceled_by_hold, "a.interruption"),
    (:refused, "a.refusal"),
  )
  io.make_folders("shop/state")
  folder = StateFolder.new("shop")
  folder.leave_note("a", "sent", note)
  expect io.read_text("shop/state/{name}") == "sent" and not folder.has_note("a", "next", note)
  expect Note.all.filter(kind => folder.has_note("a", "sent", kind)) == [note]
}
