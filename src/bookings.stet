// The jobs that machines are booked for.
import json { Json }

pub data Booking is Json { machine: Text, job: Text, start: Moment, end: Moment }
  where start < end, "a job has to end after it starts"

// Returns the machine's job whose booking has begun, and then its next to begin, if it has them.
// A job that's late still counts until its booking ends, since the machine is still wanted for it.
pub fn next_jobs(bookings: [Booking], machine: Str, now: Moment) -> List<Booking> {
  open = bookings.filter(booking => booking.machine == machine and booking.end > now)
  begun = open.filter(booking => booking.start <= now).min_by(booking => booking.start)
  upcoming = open.filter(booking => booking.start > now).min_by(booking => booking.start)
  [begun, upcoming].filter_map(job => job)
}
