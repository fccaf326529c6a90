// Machines behind their gateways. Unlike real ones, they keep turning when a grant ends, so that
// tests can see the keeper's own cancel.
import json
import server/scenarios { FakeResponse, PeerRequest, Peers }
import ./protocol { Command, Grant, Report, State, Status }
import ./samples { idle_status }

type FakeMachine {
  status: Status,
  running: (Command, Moment)? = none,  // with the time that it ends
  canceled_ids: Set<Text> = Set(),
  pump_kpa: Int = 1500,
  is_garbled: Bool = false,
  // Each pulse's slide and each stage's speed, in parentheses if it was cut short.
  history: List<Text> = [],
}

pub shared type FakeMachines { machines: Map<Text, FakeMachine> }

pub fn FakeMachines.new(names: [Str]) -> FakeMachines {
  var machines = Map<Text, FakeMachine>()
  for name in names { machines[name] = FakeMachine { status: idle_status() } }
  FakeMachines { machines }
}

pub FakeMachines is Peers {
  fn respond(edit self, request: PeerRequest) -> FakeResponse {
    edit machine = @machines[request.peer]
    if machine.running is some((_, ends)) and request.at >= ends { machine.end(:completed) }
    match request.route {
      ["GET", "status"] if machine.is_garbled => FakeResponse { body: "?" }
      ["GET", "status"] => FakeResponse { body: json.encode(machine.status) }
      ["POST", "start"] => machine.start(request)
      ["POST", "cancel"] => machine.cancel(request.text_at("id"))
      else => FakeResponse { status: 404 }
    }
  }
}

fn FakeMachine.start(edit self, request: PeerRequest) -> FakeResponse {
  command = json.try_decode<Command>(request.body) else panic("a command is malformed")
  if @canceled_ids.has(command.id) or @status.grant != command.grant {
    return FakeResponse { status: 409 }
  }

  expect @running is none
  if command.motion is :stage(stage) {
    // No speed is reached without completing the stage below it.
    if stage.rpm == 2000 { expect @history.has("500") }
    if stage.rpm == 6000 { expect @history.has("2000") }
    @status.spindle_rpm = stage.rpm
  }

  @status.command = Report { id: command.id, grant: command.grant, state: :running }
  @running = (command, request.at + command.motion.duration())
  FakeResponse {}
}

fn FakeMachine.cancel(edit self, id: Str) -> FakeResponse {
  @canceled_ids.add(id)
  if @running is some((command, _)) and command.id == id { @end(:canceled) }
  FakeResponse {}
}

fn FakeMachine.end(edit self, state: State) {
  (command, _) = @running.take() else panic("nothing is running")
  label = match command.motion {
    :stage(stage) => "{stage.rpm}"
    :pulse(pulse) => pulse.slide
  }

  @history.push(if state is :completed { label } else { "({label})" })
  @status.spindle_rpm = 0
  @status.command = Report { id: command.id, grant: command.grant, state, peak_kpa: @pump_kpa }
}

pub fn FakeMachines.rpm(self, name: Str) -> Int { @machines[name].status.spindle_rpm }
pub fn FakeMachines.history(self, name: Str) -> Text { @machines[name].history.join(" ") }
pub fn FakeMachines.garble_status(edit self, name: Str) { @machines[name].is_garbled = true }
pub fn FakeMachines.press_stop(edit self, name: Str) { @machines[name].end(:stopped) }

pub fn FakeMachines.set_grant(edit self, name: Str, take grant: Grant?) {
  @machines[name].status.grant = grant
}

pub fn FakeMachines.set_pump(edit self, name: Str, kpa: Int) { @machines[name].pump_kpa = kpa }

pub fn FakeMachines.move_slide(edit self, name: Str, slide: Str, millimeters: u64) {
  @machines[name].status.odometers_mm[slide] += millimeters
}
