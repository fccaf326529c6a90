// What the keeper records of a command, from before it's sent until it has ended.
import json { Json }
import time { Seconds }
import ./protocol { Grant, Permission, Report }
import ./warmth { Step }

pub type Task = warm(Step) | oil(slide: Text)

pub Task is Json

pub Task is Shown {
  fn text(self) -> Text {
    match self {
      :warm(step) => "{step}"
      :oil(slide) => "oil pulse to {slide}"
    }
  }
}

// Why a command is canceled. Only a fault uses up a pulse's try.
pub type Cause = interruption | fault

pub Cause is Json

// A command that may have reached the machine, and whose end hasn't been seen.
pub data Pending {
  id: Text,
  grant: Grant,
  permission: Permission = :grant,
  task: Task,
  age: Seconds = 0s,
  cancel_cause: Cause? = none,  // of a cancel that may have arrived since it was last seen running
}

// Whether the machine says that the pending command ran to its end.
pub spec fn is_completed(pending: Pending, report: Report?) -> Bool {
  report is some(latest) and latest.id == pending.id and latest.state is :completed
}

pub data Canceled { id: Text, permission: Permission }
pub data CanceledPulse { id: Text, slide: Text, is_counted: Bool }
pub data RefusedPulse { id: Text, grant: Grant, permission: Permission }

pub data Ended { task: Task, outcome: Outcome }

pub table Outcome | phrase: Str {
  completed       | "completed"
  confirmed       | "confirmed by pressure"
  unconfirmed     | "not confirmed by pressure"
  interrupted     | "interrupted"
  canceled        | "canceled after a fault"
}
