// Machines behind their gateways. Unlike real ones, they keep turning when a grant ends, so that
// tests can see the keeper's own cancel. Each keeps its own account of what it has been through,
// and fails the test at a start that would harm it.
import json
import server/scenarios { FakeResponse, PeerRequest, Peers }
import ./protocol { Command, Grant, Report, State, Status }
import ./samples { idle_status }

// The sample mill's limit on a pause, and 2 s for a start to arrive.
const max_pause = 10m + 2s

// The sample mill's routines, written out again so that a slip in reading them would show.
table speed_below(rpm: u32) -> u32? {
  2000 => 500
  6000 => 2000
  4000 => 1000
  else => none
}

type FakeMachine {
  status: Status,
  offered_grant: Grant? = none,        // what the latest poll was told that it could start under
  running: (Command, Moment)? = none,  // with the time that it ends
  canceled_ids: Set<Text> = Set(),
  pump_kpa: Int = 1500,
  is_garbled: Bool = false,
  // Each pulse's slide and each stage's speed, in parentheses if it was cut short.
  history: List<Text> = [],
  completed_speeds: Set<u32> = Set(),  // in the current warm-up
  stage_ended_at: Moment = Moment.epoch(),
}

pub shared type FakeMachines { machines: Map<Text, FakeMachine> }

pub fn FakeMachines.new(names: [Str]) -> FakeMachines {
  var machines = Map<Text, FakeMachine>()
  for name in names { machines[name] = FakeMachine { status: idle_status() } }
  FakeMachines { machines }
}

pub FakeMachines is Peers {
  fn respond(edit self, request: PeerRequest) -> FakeResponse {
    edit machine = @machines[request.peer]
    machine.catch_up(request.at)
    match request.route {
      ["GET", "status"] if machine.is_garbled => FakeResponse { body: "?" }
      ["GET", "status"] => machine.answer_poll()
      ["POST", "start"] => machine.start(request)
      ["POST", "cancel"] => machine.cancel(request.text_at("id"), request.at)
      else => FakeResponse { status: 404 }
    }
  }
}

fn FakeMachine.catch_up(edit self, now: Moment) {
  if @running is some((_, ends)) and now >= ends { @end(:completed, ends) }
}

fn FakeMachine.answer_poll(edit self) -> FakeResponse {
  @offered_grant = if @status.in_use { none } else { @status.grant }
  FakeResponse { body: json.encode(@status) }
}

fn FakeMachine.start(edit self, request: PeerRequest) -> FakeResponse {
  command = json.try_decode<Command>(request.body) else panic("a command is malformed")
  if @canceled_ids.has(command.id) { return FakeResponse { status: 409 } }

  // The keeper can't know what has changed since its poll. Any other wrong start is its fault.
  expect @offered_grant == command.grant
  if @status.grant != command.grant or @status.in_use { return FakeResponse { status: 409 } }

  expect @running is none
  if command.motion is :stage(stage) { @begin_stage(stage.rpm, request.at) }
  @status.command = Report { id: command.id, grant: command.grant, state: :running }
  @running = (command, request.at + command.motion.duration())
  FakeResponse {}
}

// No speed is reached without completing the stage below it, lately and in the same warm-up.
fn FakeMachine.begin_stage(edit self, rpm: u32, now: Moment) {
  if speed_below(rpm) is some(below) {
    expect @completed_speeds.has(below) and now - @stage_ended_at <= max_pause
  } else {
    @completed_speeds = Set()
  }

  @status.spindle_rpm = rpm
}

fn FakeMachine.cancel(edit self, id: Str, now: Moment) -> FakeResponse {
  @canceled_ids.add(id)
  if @running is some((command, _)) and command.id == id { @end(:canceled, now) }
  FakeResponse {}
}

fn FakeMachine.end(edit self, state: State, now: Moment) {
  (command, _) = @running.take() else panic("nothing is running")
  if command.motion is :stage(stage) {
    @stage_ended_at = now
    if state is :completed { _ = @completed_speeds.add(stage.rpm) }
  }

  label = match command.motion {
    :stage(stage) => "{stage.rpm}"
    :pulse(pulse) => pulse.slide
  }

  @history.push(if state is :completed { label } else { "({label})" })
  if not @status.in_use { @status.spindle_rpm = 0 }
  @status.command = Report { id: command.id, grant: command.grant, state, peak_kpa: @pump_kpa }
}

pub fn FakeMachines.rpm(self, name: Str) -> Int { @machines[name].status.spindle_rpm }
pub fn FakeMachines.history(self, name: Str) -> Text { @machines[name].history.join(" ") }
pub fn FakeMachines.garble_status(edit self, name: Str) { @machines[name].is_garbled = true }
pub fn FakeMachines.press_stop(edit self, name: Str) { @machines[name].end(:stopped, Clock.now()) }

pub fn FakeMachines.set_grant(edit self, name: Str, take grant: Grant?) {
  @machines[name].status.grant = grant
}

pub fn FakeMachines.set_pump(edit self, name: Str, kpa: Int) { @machines[name].pump_kpa = kpa }

pub fn FakeMachines.move_slide(edit self, name: Str, slide: Str, millimeters: u64) {
  @machines[name].status.odometers_mm[slide] += millimeters
}

// A person or a job takes the machine, and runs its spindle at this speed.
pub fn FakeMachines.take_over(edit self, name: Str, rpm: u32) {
  edit status = @machines[name].status
  status.in_use = true
  status.spindle_rpm = rpm
}

pub fn FakeMachines.hand_back(edit self, name: Str) {
  edit status = @machines[name].status
  status.in_use = false
  status.spindle_rpm = 0
}
