// Machines behind their gateways. Unlike real ones, they keep turning when a grant ends, so that
// tests can see the keeper's own cancel. Each keeps its own account of what it has been through,
// and fails the test at a start that would harm it.
import json
import server/scenarios { FakeResponse, PeerRequest, Peers }
import ./protocol { Command, Grant, Motion, Permission, Report, State, Status }
import ./samples { idle_status }

// The samples' tables, written out again so that a slip in reading them would show.
pub table Model | max_pause: Duration | warming_work: Duration | job_gap: Duration? | x_every_m: Int
    | y_every_m: Int {
  mill     | 10m | 20m | none | 100 | 50
  job_mill | 10m | 20m | 20s  | 400 | 300
  engraver | 1m  | 1m  | none | 100 | 50
}

fn Model.routine_with(self, rpm: u32) -> List<u32> {
  routines: List<List<u32>> = match self {
    :mill | :job_mill => [[3000], [1000, 4000], [500, 2000, 6000]]
    :engraver => [[500, 6000]]
  }

  routines.first_where(speeds => speeds.has(rpm)) else panic("no stage runs at {rpm} rpm")
}

// How long a start may take to arrive.
const start_delay = 2s

type FakeMachine {
  model: Model = :mill,
  status: Status,
  offered: (Permission, Grant)? = none,  // what the latest poll was told that it could start under
  running: (Command, Moment)? = none,    // with the time that it ends
  canceled_ids: Set<Text> = Set(),
  barred: List<(Permission, Grant)> = [],
  running_under: Permission = :grant,
  is_stop_unreported: Bool = false,
  pulse_times: List<MonotonicTime> = [],
  has_refused_pulse: Bool = false,
  pump_kpa: Int = 1500,
  is_garbled: Bool = false,
  // Each pulse's slide and each stage's speed, in parentheses if it was cut short.
  history: List<Text> = [],
  completed_speeds: Set<u32> = Set(),  // in the current warm-up
  stage_ended_at: Moment = Moment.epoch(),
  paused: Duration = 0s,  // in all, since a stage was last completed
  working_since: Moment? = none,
  warm_at: Moment? = none,
  moved_mm: Int = 0,                   // since the last warm-up
  unoiled_mm: Map<Text, Int> = Map(),  // for each slide that has been oiled
}

pub shared type FakeMachines { machines: Map<Text, FakeMachine> }

pub fn FakeMachines.new(names: [Str]) -> FakeMachines {
  var machines = Map<Text, FakeMachine>()
  for name in names { machines[name] = FakeMachine { status: idle_status() } }
  FakeMachines { machines }
}

pub FakeMachines is Peers {
  fn respond(edit self, request: PeerRequest) -> FakeResponse {
    edit machine = @machines[request.peer]
    machine.catch_up(request.at)
    match request.route {
      ["GET", "status"] if machine.is_garbled => FakeResponse { body: "?" }
      ["GET", "status"] => machine.answer_poll()
      ["POST", "start"] => machine.start(request)
      ["POST", "cancel"] => machine.cancel(request.text_at("id"), request.at)
      else => FakeResponse { status: 404 }
    }
  }
}

fn FakeMachine.catch_up(edit self, now: Moment) {
  if @running is some((_, ends)) and now >= ends { @end(:completed, ends) }
}

fn FakeMachine.named(self, permission: Permission) -> (Permission, Grant)? {
  (permission, try @status.name_of(permission))
}

fn FakeMachine.answer_poll(edit self) -> FakeResponse {
  @offered = @named(if @status.in_use { :oil_grant } else { :grant })
  if replace(edit @is_stop_unreported, false)
      and @named(if @running_under is :grant { :oil_grant } else { :grant }) is some(other) {
    @barred.push(other)
  }

  FakeResponse { body: json.encode(@status) }
}

fn FakeMachine.start(edit self, request: PeerRequest) -> FakeResponse {
  command = json.try_decode<Command>(request.body) else panic("a command is malformed")
  if @canceled_ids.has(command.id) { return FakeResponse { status: 409 } }

  // The keeper can't know what has changed since its poll. Any other wrong start is its fault.
  (permission, name) = @offered else panic("a start came with no permission")
  expect name == command.grant and not @barred.has((permission, name))
  if permission is :oil_grant {
    gap = @model.job_gap else panic("the builder allows no pulse during a job")
    expect command.motion is :pulse(_)
    expect @pulse_times.all(earlier => Clock.monotonic() - earlier >= gap)
  }

  is_ready = @status.in_use == (permission is :oil_grant)
  if @named(permission) != @offered or not is_ready {
    if command.motion is :pulse(_) { @has_refused_pulse = true }
    return FakeResponse { status: 409 }
  }

  expect @running is none
  match command.motion {
    :stage(stage) => @begin_stage(stage.rpm, request.at)
    :pulse(_) => @pulse_times.push(Clock.monotonic())
  }

  @running_under = permission
  @status.command = Report { id: command.id, grant: command.grant, state: :running }
  @running = (command, request.at + command.motion.duration())
  FakeResponse {}
}

fn FakeMachine.stages_needed(self, now: Moment) -> Int {
  if @model is :engraver {
    return if @warm_at is some(time) and now - time < 1m { 0 } else { 2 }
  }

  stood = now - (@warm_at else return 3)
  if stood >= 10h { return 3 }
  if stood < 1h { return 0 }
  if @moved_mm >= 500_000 { 2 } else { 1 }
}

fn FakeMachine.begin_stage(edit self, rpm: u32, now: Moment) {
  speeds = @model.routine_with(rpm)
  if speeds.last_where(speed => speed < rpm) is some(below) {
    // No speed is reached without completing the stage below it, lately and in the same warm-up.
    @paused += now - @stage_ended_at
    expect @completed_speeds.has(below) and @paused <= @model.max_pause + start_delay
  } else {
    expect speeds.size >= @stages_needed(now)
    @completed_speeds = Set()
  }

  @status.spindle_rpm = rpm
}

fn FakeMachine.cancel(edit self, id: Str, now: Moment) -> FakeResponse {
  @canceled_ids.add(id)
  if @running is some((command, _)) and command.id == id { @end(:canceled, now) }
  FakeResponse {}
}

fn FakeMachine.end(edit self, state: State, now: Moment) {
  (command, _) = @running.take() else panic("nothing is running")
  if command.motion is :stage(_) { @stage_ended_at = now }
  if state is :stopped {
    @barred.push((@running_under, command.grant))
    @is_stop_unreported = true
  }

  if state is :completed { @benefit_from(command.motion, now) }

  label = match command.motion {
    :stage(stage) => "{stage.rpm}"
    :pulse(pulse) => pulse.slide
  }

  @history.push(if state is :completed { label } else { "({label})" })
  if not @status.in_use { @status.spindle_rpm = 0 }
  @status.command = Report { id: command.id, grant: command.grant, state, peak_kpa: @pump_kpa }
}

fn FakeMachine.benefit_from(edit self, motion: Motion, now: Moment) {
  match motion {
    :stage(stage) => {
      _ = @completed_speeds.add(stage.rpm)
      @paused = 0s
      if @model.routine_with(stage.rpm).last() == stage.rpm {
        @warm_at = now
        @moved_mm = 0
      }
    }
    :pulse(pulse) => if @pump_kpa >= 1200 { @unoiled_mm[pulse.slide] = 0 }
  }
}

pub fn FakeMachines.is_running(self, name: Str) -> Bool {
  @machines[name].running is some((_, ends)) and Clock.now() < ends
}

// Whether the latest command was begun under an oil grant.
pub fn FakeMachines.is_job_pulse(self, name: Str) -> Bool {
  @machines[name].running_under is :oil_grant
}

pub fn FakeMachines.pulse_count(self, name: Str) -> Int { @machines[name].pulse_times.size }
pub fn FakeMachines.has_refused_pulse(self, name: Str) -> Bool { @machines[name].has_refused_pulse }

pub fn FakeMachines.is_warm_and_oiled(self, name: Str) -> Bool {
  machine = @machines[name]
  machine.stages_needed(Clock.now()) == 0
    and machine.unoiled_mm.get("X") is some(x)
    and x < machine.model.x_every_m * 1000
    and machine.unoiled_mm.get("Y") is some(y)
    and y < machine.model.y_every_m * 1000
}

pub fn FakeMachines.rpm(self, name: Str) -> Int { @machines[name].status.spindle_rpm }
pub fn FakeMachines.history(self, name: Str) -> Text { @machines[name].history.join(" ") }
pub fn FakeMachines.catch_up(edit self, name: Str) { @machines[name].catch_up(Clock.now()) }
pub fn FakeMachines.garble_status(edit self, name: Str) { @machines[name].is_garbled = true }
pub fn FakeMachines.press_stop(edit self, name: Str) { @machines[name].end(:stopped, Clock.now()) }

pub fn FakeMachines.mend_status(edit self, name: Str) { @machines[name].is_garbled = false }

// Someone else's command has been started, and stopped at the machine.
pub fn FakeMachines.report_stray_stop(edit self, name: Str, take grant: Grant) {
  @machines[name].status.command = Report { id: "stray", grant, state: :stopped }
}

// Keeps the running command from ending by itself.
pub fn FakeMachines.jam(edit self, name: Str) {
  if edit @machines[name].running is some(running) { running.1 += 24h }
}

// A gateway that restarts no longer knows of a command that has ended.
pub fn FakeMachines.restart_gateway(edit self, name: Str) {
  edit machine = @machines[name]
  if machine.running is none { machine.status.command = none }
}

pub fn FakeMachines.set_model(edit self, model: Model) {
  for _, edit machine in @machines { machine.model = model }
}

pub fn FakeMachines.set_warm_at(edit self, name: Str, time: Moment) {
  @machines[name].warm_at = time
}

pub fn FakeMachines.set_grant(edit self, name: Str, take grant: Grant?) {
  @machines[name].status.grant = grant
}

pub fn FakeMachines.set_oil_grant(edit self, name: Str, take oil_grant: Text?) {
  @machines[name].status.oil_grant = oil_grant
}

// The whole seconds between the starts of the last two pulses.
pub fn FakeMachines.last_gap_seconds(self, name: Str) -> Int {
  [earlier, later] = @machines[name].pulse_times.last_items(2) else panic("too few pulses")
  (later - earlier) / 1s
}

pub fn FakeMachines.set_pump(edit self, name: Str, kpa: Int) {
  @machines[name].catch_up(Clock.now())
  @machines[name].pump_kpa = kpa
}

pub fn FakeMachines.move_slide(edit self, name: Str, slide: Str, millimeters: u64) {
  edit machine = @machines[name]
  machine.catch_up(Clock.now())
  machine.status.odometers_mm[slide] += millimeters
  machine.moved_mm += Int(millimeters)
  if edit machine.unoiled_mm.get(slide) is some(total) { total += Int(millimeters) }
}

// A person or a job takes the machine, and runs its spindle at this speed.
pub fn FakeMachines.take_over(edit self, name: Str, rpm: u32) {
  edit machine = @machines[name]
  machine.status.in_use = true
  machine.status.spindle_rpm = rpm
  machine.working_since = if rpm > 0 { machine.working_since else Clock.now() } else { none }
}

pub fn FakeMachines.hand_back(edit self, name: Str) {
  edit machine = @machines[name]
  if not machine.status.in_use { return }
  machine.status.in_use = false
  machine.status.spindle_rpm = 0
  if machine.working_since.take() is some(since)
      and Clock.now() - since >= machine.model.warming_work {
    machine.warm_at = Clock.now()
  }
}
