// The jobs that machines are booked for.
import json { Json }

pub data Booking is Json { machine: Text, job: Text, start: Moment, end: Moment }
  where start < end, "a job has to end after it starts"

// Returns the machine's jobs, in the order that they begin.
// A job that's late still counts until its booking ends, since the machine is still wanted for it.
pub fn next_jobs(bookings: [Booking], machine: Str, now: Moment) -> List<Booking> {
  var open = bookings.filter(booking => booking.machine == machine and booking.end > now)
  open.sort_by(booking => booking.start)
  open
}
