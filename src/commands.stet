// What the keeper records of a command, from before it's sent until it has ended.
import json { Json }
import time { Seconds }
import ./protocol { Grant, Permission, Report }
import ./verdicts { Verdict }
import ./warmth { Step }

pub type Task = warm(Step) | oil(slide: Text)

pub Task is Json

pub Task is Shown {
  fn text(self) -> Text {
    match self {
      :warm(step) => "{step}"
      :oil(slide) => "oil pulse to {slide}"
    }
  }
}

// A command that may have reached the machine, and whose end hasn't been seen.
pub data Pending {
  id: Text,
  grant: Grant,
  permission: Permission = :grant,
  task: Task,
  age: Seconds = 0s,
  verdict: Verdict? = none,  // of a cancel that may have arrived since it was last seen running
}

pub Pending is Json { verdict as "cancel_cause" }

// Whether the machine says that the pending command ran to its end.
pub spec fn is_completed(pending: Pending, report: Report?) -> Bool {
  report is some(latest) and latest.id == pending.id and latest.state is :completed
}

pub data Canceled { id: Text, permission: Permission }
pub data RefusedPulse { id: Text, grant: Grant, permission: Permission }

pub type CanceledPulse {
  pub readonly id: Text,
  pub readonly slide: Text,
  has_failed: Bool,  // its verdict, which the files in state/ have as a Bool
}

pub CanceledPulse is Json { has_failed as "is_counted" }

pub fn CanceledPulse.new(id: Str, slide: Str, verdict: Verdict) -> CanceledPulse {
  CanceledPulse { id, slide, has_failed: verdict is :failed }
}

pub fn CanceledPulse.verdict(self) -> Verdict {
  if @has_failed { :failed } else { :interrupted }
}

pub data Ended { task: Task, outcome: Outcome }

pub table Outcome | phrase: Str {
  completed       | "completed"
  confirmed       | "confirmed by pressure"
  unconfirmed     | "not confirmed by pressure"
  interrupted     | "interrupted"
  canceled        | "canceled after a fault"
}
