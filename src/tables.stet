// A machine builder's tables: which warm-up suits which standstill, and when slides need oil.
import json { Json }

pub type Positive = u32 where it > 0, "must be above 0"

// A total of travel. It's wide enough that no series of odometer readings can overflow it.
pub type Millimeters = i128 where it >= 0

pub data Stage is Json { rpm: Positive, seconds: Positive }

// One row of the warm-up table. It applies once the machine has both stood and moved this much.
pub data Routine is Json {
  name: Text,
  after_idle_minutes: Positive,
  after_travel_m: u32 = 0,
  stages: List<Stage>,
} where stages.size > 0, "a routine needs a stage"

pub data OilTable {
  every_m: Map<Text, Positive>,  // each slide's travel between pulses
  pulse_seconds: Positive,
  confirm_kpa: Positive,
  max_tries: Positive = 3,
  job_gap_seconds: Positive? = none,  // the pump's rest before a pulse during a job
}

pub OilTable is Json { null_is_none = false }

pub fn OilTable.allows_job_pulses(self) -> Bool { @job_gap_seconds is not none }

pub fn OilTable.is_enough_pressure(self, peak_kpa: Int?) -> Bool {
  peak_kpa is some(peak) and peak >= @confirm_kpa
}

pub data Tables is Json {
  routines: List<Routine>,
  oil: OilTable,
  lead_minutes: u32 = 5,                // how long before its job a warm-up should end
  max_pause_minutes: Positive = 10,     // how long a partly warm spindle keeps what it has gained
  warming_work_minutes: Positive = 20,  // how much ordinary work warms a spindle through
}
  where routines.size > 0, "the tables need a routine",
    // Otherwise a machine would need another warm-up as soon as one had ended.
    routines.all(routine => routine.after_idle_minutes > lead_minutes),
    "each after_idle_minutes must be above lead_minutes",
    routines.any(routine => routine.after_travel_m == 0),
    "some routine's after_travel_m must be absent or 0"

pub fn minutes(count: u32) -> Duration { 1m * Int(count) }
pub fn meters(count: u32) -> Millimeters { i128(count) * 1000 }

pub fn Routine.seconds(self) -> Int { @stages.sum(stage => Int(stage.seconds)) }

// Whether this speed is at least that of the slowest stage.
pub fn Tables.is_working_speed(self, rpm: u32) -> Bool {
  @routines.any(routine => routine.stages.any(stage => rpm >= stage.rpm))
}

// Whether a partly warm spindle loses what it has gained. It may cool within `max_pause_minutes`.
pub fn Tables.is_pause_too_long(self, pause: Duration) -> Bool {
  pause > minutes(@max_pause_minutes)
    or @routines.any(routine => pause >= minutes(routine.after_idle_minutes))
}

// `stood` is none for a machine that has never been seen warm, which may need any routine.
pub fn Routine.applies(self, stood: Duration?, moved: Millimeters) -> Bool {
  known = stood else return true
  known >= minutes(@after_idle_minutes) and moved >= meters(@after_travel_m)
}

// Returns the longest routine that applies, or none if the machine needs no warm-up.
pub fn Tables.routine_for(self, stood: Duration?, moved: Millimeters) -> Routine? {
  claim (result is none) == every row in @routines { not row.applies(stood, moved) }
  claim if result is some(chosen) { @routines.has(chosen) and chosen.applies(stood, moved) }
  claim if result is some(chosen) {
    every row in @routines {
      if row.applies(stood, moved) { row.seconds() <= chosen.seconds() }
    }
  }

  // A row for a colder or more traveled machine is passed over only for one that takes longer.
  claim if result is some(chosen) {
    every row in @routines {
      is_for_worse = row.after_idle_minutes > chosen.after_idle_minutes
        or (row.after_idle_minutes == chosen.after_idle_minutes
          and row.after_travel_m > chosen.after_travel_m)
      if row.applies(stood, moved) and is_for_worse { row.seconds() < chosen.seconds() }
    }
  }

  @routines
    .filter(row => row.applies(stood, moved))
    .max_by(row => (row.seconds(), row.after_idle_minutes, row.after_travel_m))
}

// Standing longer or moving farther never gets a machine a shorter warm-up.
pub proof fn colder_never_gets_less(
  tables: Tables,
  stood: Duration,
  longer: Duration,
  moved: Millimeters,
  farther: Millimeters,
) {
  require stood <= longer and moved <= farther
  claim if tables.routine_for(stood, moved) is some(first) {
    tables.routine_for(longer, farther) is some(second) and second.seconds() >= first.seconds()
  }
}

// However little a machine has moved, it needs a warm-up once it has stood for long enough.
pub proof fn nothing_stays_warm(tables: Tables, stood: Duration, moved: Millimeters) {
  require every routine in tables.routines { stood >= 1m * Int(routine.after_idle_minutes) }
  claim tables.routine_for(stood, moved) is not none
}
