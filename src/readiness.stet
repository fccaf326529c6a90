// Works out one machine's row on the board.
import json { Json }
import time { Seconds }
import ./bookings { Booking }
import ./commands { Pending }
import ./decisions { Situation }
import ./ledger { Ledger }
import ./oil { Slide }
import ./protocol { contact_limit }
import ./tables { OilTable, Tables }

pub table Readiness | label: Str {
  ready             | "ready"
  cold              | "cold"
  needs_oil         | "needs oil"
  warming           | "warming"
  oiling            | "oiling"
  in_use            | "in use"
  unknown           | "unknown"
}

pub data Row is Json {
  as_of: Moment,
  readiness: Readiness,
  stood: Seconds? = none,
  job: Booking?,
  overdue: List<Text>,
  notes: List<Text> = [],
}

// Rows reach the board through a file.
pub proof fn row_reads_back(row: Row) {
  claim if json.try_decode<Row>(json.encode(row)) is some(back) {
    back.readiness == row.readiness and back.as_of == row.as_of
  }
}

pub fn Row.is_current(self, now: Moment) -> Bool { 0s <= now - @as_of <= contact_limit }

// Writes a length of time as briefly as a board needs, such as 45s, 12m, 3h05m or 2d04h.
pub fn brief(time: Duration) -> Text {
  if time < 1m { return "{time / 1s}s" }
  if time < 1h { return "{time / 1m}m" }
  if time < 24h { return "{time / 1h}h{(time / 1m % 60).zero_pad(2)}m" }
  "{time / 24h}d{(time / 1h % 24).zero_pad(2)}h"
}

fn is_oiled(tables: Tables, ledger: Ledger) -> Bool {
  every name, every_m in tables.oil.every_m {
    ledger.slides.get(name) is some(slide) and not slide.is_due(every_m)
  }
}

// By these records, no routine applies and no slide is due.
pub spec fn needs_no_care(tables: Tables, ledger: Ledger) -> Bool {
  stood = ledger.warmth.stood else return false
  is_warm = every routine in tables.routines {
    stood < 1m * Int(routine.after_idle_minutes)
      or ledger.warmth.moved < routine.after_travel_m * 1000
  }

  is_warm and every name, every_m in tables.oil.every_m {
    ledger.slides.get(name) is some(slide)
      and slide.was_ever_oiled
      and slide.travel < every_m * 1000
  }
}

fn readiness_of(tables: Tables, ledger: Ledger, situation: Situation) -> Readiness {
  claim if result is :ready { needs_no_care(tables, ledger) }

  if situation.status.in_use { return :in_use }
  if ledger.pending is some(sent) {
    return if sent.task is :warm(_) { :warming } else { :oiling }
  }

  if ledger.warmth.next_step(tables, ahead: 0s) is not none { return :cold }
  if is_oiled(tables, ledger) { :ready } else { :needs_oil }
}

pub fn overdue_oil(oil: OilTable, slides: Map<Text, Slide>, pending: Pending?) -> List<Text> {
  oil.every_m.filter_map((name, every_m) => {
    slide = slides.get(name) else return "oil {name} (no record)"
    if not slide.is_due(every_m) { return none }
    var detail = if slide.was_ever_oiled {
      "{slide.travel / 1000} of {every_m} m"
    } else {
      "no record"
    }

    is_being_oiled = pending?.task == :oil(name)
    if slide.is_cut_off(oil) and not is_being_oiled {
      detail += if slide.has_tries_left(oil) { ", PULSES INTERRUPTED" } else { ", PULSES FAILED" }
    }

    "oil {name} ({detail})"
  })
}

// During a job, only a hold is worth a note, unless a pulse is waiting.
fn reason_to_wait(tables: Tables, ledger: Ledger, situation: Situation) -> Text? {
  obstacle = situation.obstacle(tables, ledger)
  if situation.is_held or not situation.status.in_use { return (try obstacle).phrase }

  is_running = ledger.pending is not none
    or (situation.status.running_id() is some(id) and ledger.last_canceled?.id != id)
  is_pulse_waiting = tables.oil.allows_job_pulses()
    and not is_running
    and not decisions.slides_to_oil(tables, ledger).is_empty()
  if not is_pulse_waiting { return none }
  if obstacle is some(found) { return found.phrase }
  gap_left = situation.gap_left(tables)
  if gap_left > 0s { "next pulse in {brief(gap_left)}" } else { none }
}

// `overdue` is the overdue oil, which any warm-up is added to.
pub fn row_for(
  tables: Tables,
  ledger: Ledger,
  situation: Situation,
  take overdue: List<Text>,
) -> Row {
  claim result.as_of == situation.now
  claim if result.readiness is :ready {
    needs_no_care(tables, ledger) and not situation.status.in_use
  }

  readiness = readiness_of(tables, ledger, situation)
  var notes = List<Text>()
  if reason_to_wait(tables, ledger, situation) is some(reason) { notes.push(reason) }

  if ledger.pending is some(sent) {
    notes.push("{sent.task}")
  } else if not is_oiled(tables, ledger)
      and not decisions.is_line_relieved(tables, situation.status) {
    notes.push("the oil line is still under pressure")
  }

  if ledger.rest > 0s {
    notes.push("a command failed, retrying in {brief(ledger.rest)}")
  }

  if readiness is not :warming and decisions.plan_warm_up(tables, ledger, situation) is some(plan) {
    if plan.due_at <= situation.now {
      overdue.push("warm-up ({plan.step})")
    } else if readiness is not :in_use {
      notes.push("{plan.step.routine.name} warm-up in {brief(plan.due_at - situation.now)}")
    }
  }

  Row {
    as_of: situation.now,
    readiness,
    stood: ledger.warmth.stood,
    job: situation.jobs.first(),
    overdue,
    notes,
  }
}
