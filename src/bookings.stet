// The jobs that machines are booked for.
import json { Json }

pub data Booking is Json { machine: Text, job: Text, start: Moment, end: Moment }
  where start < end, "a job has to end after it starts"

// A job that's late still counts until its booking ends, since the machine is still wanted for it.
pub fn next_job(bookings: [Booking], machine: Str, now: Moment) -> Booking? {
  bookings
    .filter(booking => booking.machine == machine and booking.end > now)
    .min_by(booking => booking.start)
}
