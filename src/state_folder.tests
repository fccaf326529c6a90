import system { FakeDisk }
import ./samples { oiled_ledger }

with Fs, Disk, FileInfo, FileControl = FakeDisk.new()

fn load(saved: Str) -> Ledger? {
  io.make_folders("shop/state")
  io.save("shop/state/a.ledger", saved)
  StateFolder.new("shop").load_ledger("a")
}

test "a ledger with a time below 0, or a total that's about to overflow, is damaged" {
  saved = json.encode(oiled_ledger(stages: 3))
  expect load(saved) is not none
  (good, bad) = each(
    (`"stood":0`, `"stood":-86400`),
    (`"moved":"0"`, `"moved":"170141183460469231731687303715884105727"`),
  )
  expect load(saved.replace(good, bad)) fails error.Error { .. }
}
