// Follows an operator's `retry-oil` order from the disk to the ledger. One that's given during a
// command stays on the disk until that ends, so a crash can't lose it.
import ./ledger { Ledger }
import ./readiness
import ./station { Station }

pub type RetryOrder {
  is_stuck: Bool = false,  // it couldn't be removed, and so has no effect
}

pub fn RetryOrder.new() -> RetryOrder { RetryOrder {} }

// Whether the counts of pulses are to be cleared before anything else starts.
pub fn RetryOrder.is_waiting(self, station: Station, ledger: Ledger) -> Bool {
  if @is_stuck or ledger.pending?.task is some(:oil(_)) { return false }

  // `carry_out` reports the trouble, which mustn't hold up a warm-up.
  station.folder.has_order(station.machine.name, :retry_oil) catch _ { false }
}

// The oil that the board shows as overdue. An order that's waiting has already lifted its cut-offs.
pub fn RetryOrder.overdue_oil(self, station: Station, ledger: Ledger) -> List<Text> {
  oil = station.machine.tables.oil
  has_cut_off = ledger.slides.any((_, slide) => slide.is_cut_off(oil))
  if not has_cut_off or not @is_waiting(station, ledger) {
    return readiness.overdue_oil(oil, ledger.slides, ledger.pending)
  }

  var cleared = copy ledger.slides
  for _, edit slide in cleared { slide.allow_more_tries() }
  readiness.overdue_oil(oil, cleared, ledger.pending)
}

// Clears the counts if there's an order. No command may be pending.
pub fn RetryOrder.carry_out(edit self, station: Station, edit ledger: Ledger) {
  @is_stuck = false
  if not station.folder.has_order(station.machine.name, :retry_oil) { return }

  // The order is removed first, so that no failure can make it count twice.
  station.folder.remove_order(station.machine.name, :retry_oil) catch e {
    @is_stuck = true
    fail e
  }

  ledger.allow_more_pulses()
  station.log("an operator allowed more oil pulses")
}
