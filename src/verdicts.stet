// Whether a pulse that wasn't confirmed has failed or was interrupted.
import json { Json }

// Only a failed pulse uses up one of its slide's tries. For a stage, this only shows in the log.
pub type Verdict = interrupted | failed

pub Verdict is Json { interrupted as "interruption", failed as "fault" }
