fn at(hour: Int) -> Moment { Moment.epoch() + 1h * hour }

test "the next jobs are all of the machine's that haven't ended, in order" {
  bookings = [
    Booking { machine: "mill", job: "second", start: at(13), end: at(15) },
    Booking { machine: "lathe", job: "other", start: at(1), end: at(20) },
    Booking { machine: "mill", job: "first", start: at(8), end: at(12) },
  ]
  (hour, expected) =
    each((0, "first second"), (8, "first second"), (11, "first second"), (12, "second"), (15, ""))
  expect next_jobs(bookings, "mill", at(hour)).map(booking => booking.job).join(" ") == expected
  expect next_jobs([], "mill", at(hour)).is_empty()
}

test "a booking that doesn't end after it starts is refused" {
  text = `{"machine":"m","job":"j","start":"2027-01-08T06:00:00Z","end":"2027-01-08T07:00:00Z"}`
  expect json.try_decode<Booking>(text) is not none
  expect json.try_decode<Booking>(text.replace("07:00:00Z", "07:00:00+01:00")) is none
}
