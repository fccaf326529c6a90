fn at(hour: Int) -> Moment { Moment.epoch() + 1h * hour }

test "the next job is the machine's earliest that hasn't ended" {
  bookings = [
    Booking { machine: "mill", job: "second", start: at(13), end: at(15) },
    Booking { machine: "lathe", job: "other", start: at(1), end: at(20) },
    Booking { machine: "mill", job: "first", start: at(8), end: at(12) },
  ]
  expect next_job(bookings, "mill", at(0))?.job == "first"
  expect next_job(bookings, "mill", at(11))?.job == "first"
  expect next_job(bookings, "mill", at(12))?.job == "second"
  expect next_job(bookings, "mill", at(15)) is none
  expect next_job([], "mill", at(0)) is none
}

test "a booking that doesn't end after it starts is refused" {
  text = `{"machine":"m","job":"j","start":"2027-01-08T06:00:00Z","end":"2027-01-08T07:00:00Z"}`
  expect json.try_decode<Booking>(text) is not none
  expect json.try_decode<Booking>(text.replace("07:00:00Z", "07:00:00+01:00")) is none
}
