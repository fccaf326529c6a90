// What the keeper and a machine's gateway say to each other. GATEWAY.md has the gateway's duties.
import json { Json }
import ./tables { Stage }

// Names one unbroken period of either kind of permission. Each period has a new name, so one that
// ends and returns between two polls is still seen to have ended.
pub type Grant = Text where it.size > 0

// `grant` is for unattended motion while a machine is idle, and `oil_grant` for pulses during work.
// They're separate, even if their names match.
pub type Permission = grant | oil_grant

pub Permission is Json

// A machine that hasn't given its status for this long is out of contact.
pub const contact_limit = 5s

pub data Status is Json {
  grant: Grant?,
  oil_grant: Text? = none,  // `gateway.status` refuses an empty one, if the model has a use for it
  in_use: Bool,
  spindle_rpm: u32,
  oil_kpa: Int,
  odometers_mm: Map<Text, u64>,
  command: Report?,  // the latest one that the machine began
}

pub fn Status.name_of(self, permission: Permission) -> Grant? {
  match permission {
    :grant => @grant
    :oil_grant => Grant.of(try @oil_grant)
  }
}

// Whether a command could be started under that permission and name.
pub fn Status.offers(self, permission: Permission, name: Grant) -> Bool {
  @name_of(permission) == name and @in_use == (permission is :oil_grant)
}

pub fn Status.running_id(self) -> Text? {
  if @command is some(latest) and latest.state is :running { latest.id } else { none }
}

pub data Report is Json { id: Text, grant: Grant, state: State, peak_kpa: Int? = none }

pub fn Report.is_same_command(self, other: Report?) -> Bool {
  other?.id == @id and other?.grant == @grant
}

// A stop at the machine, with the names that were shown along with it.
pub data Stop is Json { report: Report, grant: Grant?, oil_grant: Grant? }
  where report.state is :stopped

pub fn Status.stop(self) -> Stop? {
  report = try @command
  if report.state is not :stopped { return none }
  Stop { report, grant: @grant, oil_grant: @name_of(:oil_grant) }
}

// A command is `canceled` by the keeper, and `stopped` by anything at the machine.
pub type State = running | completed | canceled | stopped

pub data Command is Json { id: Text, grant: Grant, motion: Motion }
pub type Motion = stage(Stage) | pulse(Pulse)
pub data Pulse { slide: Text, seconds: u32 }

pub Motion is Json { tag = :member("type") }

pub fn Motion.duration(self) -> Duration {
  match self {
    :stage(stage) => Duration.from_seconds(stage.seconds)
    :pulse(pulse) => Duration.from_seconds(pulse.seconds)
  }
}
