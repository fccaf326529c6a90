// Follows bookings.json, and shares its bookings with the machines' tasks.
import error
import io
import json
import tasks
import ./bookings { Booking }
import ./logbook

const reread_interval = 2s

pub shared port Schedule = Diary { next_jobs, update, note_trouble }

pub type Diary { booked: List<Booking> = [], trouble: Text? = none }

pub fn Diary.new() -> Diary { Diary {} }

pub fn Diary.next_jobs(self, machine: Str, now: Moment) -> List<Booking> {
  bookings.next_jobs(@booked, machine, now)
}

pub fn Diary.update(edit self, take booked: List<Booking>) { self = Diary { booked } }

// Returns whether the trouble is news.
pub fn Diary.note_trouble(edit self, trouble: Str) -> Bool {
  replace(edit @trouble, trouble) != trouble
}

pub fn read_bookings(shop: Path) -> List<Booking> {
  json.decode<List<Booking>>(io.read("{shop}/bookings.json")) catch json.Error(e) {
    fail error.other("bookings.json: {e}")
  }
}

// A file that can't be read may be half written, so the last good bookings stay in force.
pub fn reread(shop: Path) {
  Schedule.update(read_bookings(shop)) catch e {
    if Schedule.note_trouble("{e}") { logbook.note("the bookings weren't updated: {e}") }
  }
}

pub fn follow(shop: Path) {
  while tasks.sleep(reread_interval) is :woke { reread(shop) }
}
