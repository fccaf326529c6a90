import ./samples { mill }

fn oiled_at(odometer: u64) -> Slide {
  var slide = Slide.new(odometer)
  slide.begin_pulse()
  _ = slide.finish_pulse(mill().oil, 1200)
  slide
}

test "a slide is due when it's new, and then at the builder's distance" {
  expect Slide.new(7).is_due(100)
  var slide = oiled_at(7)
  expect slide.read_odometer(100_006) == 99_999 and not slide.is_due(100)
  expect slide.read_odometer(100_007) == 1 and slide.is_due(100)
}

test "an odometer that restarts takes nothing off the total" {
  var slide = oiled_at(1000)
  for reading in [u64(1500), 20, 50] { _ = slide.read_odometer(reading) }
  expect slide.travel == 550
}

test "the largest readings don't overflow the total" {
  var slide = oiled_at(0)
  for reading in [u64.max_value(), 0, u64.max_value()] { _ = slide.read_odometer(reading) }
  expect slide.travel == 2 * i128(u64.max_value())
}

test "travel during a pulse stays on the total" {
  var slide = oiled_at(0)
  _ = slide.read_odometer(100_000)
  slide.begin_pulse()
  _ = slide.read_odometer(100_250)
  expect slide.finish_pulse(mill().oil, 1200) and slide.travel == 250
}

test "weak pulses reset nothing, and use up the tries" {
  var slide = oiled_at(0)
  _ = slide.read_odometer(100_000)
  for _ in 0..3 {
    expect slide.has_tries_left(mill().oil)
    slide.begin_pulse()
    expect not slide.finish_pulse(mill().oil, 1199)
  }

  expect not slide.has_tries_left(mill().oil)
  slide.allow_more_tries()
  expect slide.has_tries_left(mill().oil) and slide.travel == 100_000
}

test "the largest totals are compared to the millimeter" {
  longer = Slide { ..oiled_at(0), travel: (i128(1) << 126) - 1 }
  shorter = Slide { ..longer, travel: longer.travel - 1 }
  every_m = u32.max_value()
  expect longer.is_drier(every_m, shorter, every_m)
    and not shorter.is_drier(every_m, longer, every_m)
}
