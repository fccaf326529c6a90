// Follows bookings.json, and shares its bookings with the machines' tasks.
import error
import io
import json
import tasks
import ./bookings { Booking }
import ./disk
import ./logbook

const reread_interval = 2s

pub shared port Schedule = Diary { next_jobs, update, note_trouble }

pub type Diary { booked: List<Booking> = [], trouble: Text? = none }

pub fn Diary.new() -> Diary { Diary {} }

pub fn Diary.next_jobs(self, machine: Str, now: Moment) -> List<Booking> {
  bookings.next_jobs(@booked, machine, now)
}

pub fn Diary.update(edit self, take booked: List<Booking>) { self = Diary { booked } }

// Returns whether the trouble is news.
pub fn Diary.note_trouble(edit self, trouble: Str) -> Bool {
  replace(edit @trouble, trouble) != trouble
}

pub fn read_bookings(shop: Path, limit: Duration = disk.patience) -> List<Booking> {
  saved = disk.within(limit, () => io.read("{shop}/bookings.json"))
  json.decode<List<Booking>>(saved) catch json.Error(e) { fail error.other("bookings.json: {e}") }
}

// A file that can't be read may be half written, so the last good bookings stay in force.
pub fn reread(shop: Path, limit: Duration = disk.patience) {
  Schedule.update(read_bookings(shop, limit)) catch e {
    if Schedule.note_trouble("{e}") { logbook.note("the bookings weren't updated: {e}") }
  }
}

// Nothing waits for this task, so it waits out a hung disk.
pub fn follow(shop: Path) {
  while tasks.sleep(reread_interval) is :woke { reread(shop, limit: forever) }
}
