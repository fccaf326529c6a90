// Measures a time that may span a restart, without relying on the date alone.
import json { Json }
import time { Seconds }

pub data Reading is Json { date: Moment, uptime: Seconds? }

pub fn read_both() -> Reading {
  Reading { date: Clock.now(), uptime: 1us * Clock.monotonic_micros() }
}

// The date can be set, so this takes the shorter measure. A reboot may leave only the date.
pub fn Reading.since(self, earlier: Reading) -> Duration {
  by_date = max(@date - earlier.date, 0s)
  if @uptime is some(now) and earlier.uptime is some(then) and then <= now {
    min(by_date, now - then)
  } else {
    by_date
  }
}
