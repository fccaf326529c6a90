// How the odometers' readings become each slide's total.
part of ledger

// Returns how far all the slides have moved since the last reading.
fn read_odometers(edit slides: Map<Text, Slide>, odometers: Map<Text, u64>) -> Millimeters {
  claim every name: Text { keeps_travel(old slides, slides, name) }
  claim every name: Text { keeps_pulses(old slides, slides, name) }
  claim result == total_distance(old slides, odometers)
  claim every name, reading in odometers { has_read(old slides, slides, name, reading) }

  var moved: Millimeters = 0
  for name, odometer in odometers {
    invariant moved
        + _rest.entry_list().sum(entry => distance_to(old slides, entry.key, entry.value))
      == total_distance(old slides, odometers)
    invariant every other, reading in odometers {
      if _rest.has(other) {
        slides.get(other) == (old slides).get(other)
      } else {
        has_read(old slides, slides, other, reading)
      }
    }

    edit slide = slides.get_or_insert(name, Slide.new(odometer))
    moved += slide.read_odometer(odometer)
  }

  moved
}

spec fn keeps_travel(before: Map<Text, Slide>, after: Map<Text, Slide>, name: Text) -> Bool {
  was = before.get(name) else return true
  after.get(name) is some(now) and now.travel >= was.travel
}

pub spec fn keeps_readings(before: Map<Text, Slide>, after: Map<Text, Slide>, name: Text) -> Bool {
  before.get(name)?.odometer == after.get(name)?.odometer
    and before.get(name)?.travel == after.get(name)?.travel
    and was_ever_oiled(before, name) == was_ever_oiled(after, name)
}

spec fn travel_before_pulse(slides: Map<Text, Slide>, name: Text) -> Int {
  slides.get(name)?.travel_at_pulse else 0
}

// How far a slide has gone to reach this reading. One that's new hasn't been seen to move.
spec fn distance_to(slides: Map<Text, Slide>, name: Text, reading: Int) -> Int {
  slide = slides.get(name) else return 0
  if reading < slide.odometer { reading } else { reading - slide.odometer }
}

spec fn travel_at(slides: Map<Text, Slide>, name: Text, reading: Int) -> Int {
  (slides.get(name)?.travel else 0) + distance_to(slides, name, reading)
}

spec fn has_read(
  before: Map<Text, Slide>,
  after: Map<Text, Slide>,
  name: Text,
  reading: Int,
) -> Bool {
  after.get(name) is some(slide)
    and slide.odometer == reading
    and slide.travel == travel_at(before, name, reading)
    and slide.travel_at_pulse == travel_before_pulse(before, name)
}

spec fn total_distance(slides: Map<Text, Slide>, odometers: Map<Text, u64>) -> Int {
  odometers.entry_list().sum(entry => distance_to(slides, entry.key, entry.value))
}
