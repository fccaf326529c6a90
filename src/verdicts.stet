// Whether a pulse that wasn't confirmed has failed or was interrupted. Other modules gather the
// evidence, and only this one says what it shows.
import json { Json }
import ./protocol { Report }
import ./tables { OilTable }

// Only a failed pulse uses up one of its slide's tries. For a stage, this only shows in the log.
pub type Verdict = interrupted | failed

pub Verdict is Json { interrupted as "interruption", failed as "fault" }

pub type Evidence =
  // What the machine reports.
  | running
  | stopped
  | canceled
  | completed(has_pressure: Bool)
  // What it doesn't.
  | canceled_by_hold
  | refused_without_permission
  | cancel_sent(reason: Verdict, is_shutting_down: Bool)

pub fn evidence_in(report: Report, oil: OilTable) -> Evidence {
  match report.state {
    :running => :running
    :stopped => :stopped
    :canceled => :canceled
    :completed => :completed(oil.is_enough_pressure(report.peak_kpa))
  }
}

// Returns the verdict once this evidence is added. The first row that matches wins.
pub table weigh(evidence: Evidence, so_far: Verdict?) -> Verdict? {
  // The machine has the last word, since it accepts the cancel of a pulse that has already ended.
  :stopped                    | _             => :interrupted
  :completed(false)           | _             => :failed
  // No cancel has arrived, so the next one decides afresh.
  :running                    | _             => none
  // These explain what the keeper would take for a fault.
  :refused_without_permission | _             => :interrupted
  :canceled_by_hold           | some(:failed) => :interrupted
  // A shutdown makes calls fail, which is no fault. It sends its own cancel afterward.
  :cancel_sent(:failed, true) | _             => so_far
  // A cancel that fails may still have arrived, so the first outranks any later one.
  :cancel_sent(reason, _)     | none          => reason
  // A cancel that the keeper knows nothing of came from outside.
  :canceled                   | none          => :interrupted
  _                           | _             => so_far
}

pub fn Evidence.changes(self, so_far: Verdict?) -> Bool { weigh(self, so_far) != so_far }

// Once a pulse is over, it has failed unless something showed that it was interrupted.
pub fn conclude(verdict: Verdict?) -> Verdict { verdict else :failed }
