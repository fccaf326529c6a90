// One slide's travel since it was last oiled, and the pulses that have been tried on it.
import json { Json }
import ./tables { Millimeters, OilTable, Positive, meters }

// An interrupted pulse can't show that a line is broken, so a slide gets only this many.
pub const max_interruptions = 10

pub type Slide {
  pub readonly odometer: u64,
  pub readonly travel: Millimeters = 0,
  // The part of `travel` that came before the latest pulse, and that its oil makes up for.
  pub readonly travel_at_pulse: Millimeters = 0,
  // Each pulse since the last confirmed one is in one of these counts. It's in the first from when
  // it's sent, until something shows that it was interrupted.
  pub readonly failed_pulses: u32 = 0,
  pub readonly interrupted_pulses: u32 = 0,
  pub readonly was_ever_oiled: Bool = false,
}
  // This words the claim for the board, as JSON's reader doesn't once a field has an `as`.
  where travel_at_pulse <= travel, `breaks a rule on "travel" and "travel_at_pulse"`
  claim @travel_at_pulse <= @travel
  claim every method except [finish_pulse] {
    @travel >= old @travel and @was_ever_oiled == old @was_ever_oiled
  }
  claim every method except [finish_pulse, count_as_interrupted, allow_more_tries] {
    @failed_pulses >= old @failed_pulses
  }
  claim every method except [finish_pulse, allow_more_tries] {
    @failed_pulses + @interrupted_pulses >= old (@failed_pulses + @interrupted_pulses)
  }

pub Slide is Json { failed_pulses as "unconfirmed_pulses" }

pub fn Slide.new(odometer: u64) -> Slide { Slide { odometer } }

// Returns the distance since the last reading. An odometer that has gone down was restarted at 0.
pub fn Slide.read_odometer(edit self, odometer: u64) -> Millimeters {
  claim result == if odometer >= old @odometer { odometer - old @odometer } else { odometer }
  claim @travel == old @travel + result and @odometer == odometer

  distance = i128(if odometer >= @odometer { odometer - @odometer } else { odometer })
  @odometer = odometer
  @travel += distance
  distance
}

// Nobody knows how far a slide went before the keeper first saw it, so a new one is due.
pub fn Slide.is_due(self, every_m: u32) -> Bool {
  not @was_ever_oiled or @travel >= meters(every_m)
}

// A slide with no record is the driest. Any other goes by the multiple of its distance.
pub fn Slide.is_drier(self, every_m: Positive, other: Slide, other_every_m: Positive) -> Bool {
  claim result
    == (other.was_ever_oiled
      and (not @was_ever_oiled or @travel * other_every_m > other.travel * every_m))

  if not other.was_ever_oiled { return false }
  if not @was_ever_oiled { return true }

  // Only the remainders are cross-multiplied, since the totals could overflow.
  (@travel / every_m, @travel % every_m * other_every_m)
    > (other.travel / other_every_m, other.travel % other_every_m * every_m)
}

pub fn Slide.has_tries_left(self, oil: OilTable) -> Bool { @failed_pulses < oil.max_tries }

pub fn Slide.is_cut_off(self, oil: OilTable) -> Bool {
  not @has_tries_left(oil) or @interrupted_pulses >= max_interruptions
}

// A try counts from when it's sent, since a pulse that's never heard of again may still have run.
pub fn Slide.begin_pulse(edit self) {
  claim @failed_pulses == old @failed_pulses + 1 and @travel_at_pulse == old @travel

  @failed_pulses += 1
  @travel_at_pulse = @travel
}

// Takes the peak pressure of a pulse that ran to its end, and returns whether that confirms it.
pub fn Slide.finish_pulse(edit self, oil: OilTable, peak_kpa: Int?) -> Bool {
  claim result == (peak_kpa is some(peak) and peak >= oil.confirm_kpa)
  claim if result { @travel == old (@travel - @travel_at_pulse) } else { self == old self }

  if not oil.is_enough_pressure(peak_kpa) { return false }
  self = Slide {
    odometer: @odometer,
    travel: @travel - @travel_at_pulse,
    failed_pulses: 0,
    interrupted_pulses: 0,
    was_ever_oiled: true,
  }

  true
}

// Gives back a pulse's try. A ledger that was mended by hand may not have counted it.
pub fn Slide.count_as_interrupted(edit self) {
  claim @failed_pulses == max(old @failed_pulses - 1, 0)
  claim @interrupted_pulses == old @interrupted_pulses + 1

  if @failed_pulses > 0 { @failed_pulses -= 1 }
  @interrupted_pulses += 1
}

// Undoes `count_as_interrupted`. An older ledger may not have counted the interruption.
pub fn Slide.count_as_failed(edit self) {
  if @interrupted_pulses > 0 { @interrupted_pulses -= 1 }
  @failed_pulses += 1
}

pub fn Slide.allow_more_tries(edit self) {
  @failed_pulses = 0
  @interrupted_pulses = 0
}
