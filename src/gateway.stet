// The calls to one machine's gateway. None is retried here, since the next poll decides afresh.
import error
import json
import web
import ./protocol { Command, Status }
import ./shop { Machine }

pub const call_timeout = 2s

fn client_for(machine: Machine, timeout: Duration = call_timeout) -> web.Client {
  web.Client { site: machine.site, timeout }
}

// This may lack an odometer or have an empty oil grant. Neither matters to a caller that cancels.
pub fn raw_status(machine: Machine, timeout: Duration = call_timeout) -> Status {
  claim if succeeds {
    last web.Client.get_json<Status>(client, _) returned answer
      and identical(client.site, machine.site)
      and identical(result, answer)
  }

  client_for(machine, timeout).get_json<Status>("/status") catch e {
    fail error.other("the poll failed: {e}")
  }
}

pub fn status(machine: Machine) -> Status {
  claim if succeeds {
    last web.Client.get_json<Status>(client, _) returned answer
      and identical(client.site, machine.site)
      and identical(result, answer)
  }

  latest = raw_status(machine)
  for slide, _ in machine.tables.oil.every_m {
    if not latest.odometers_mm.has(slide) { fail error.other("slide {slide} has no odometer") }
  }

  if machine.tables.oil.allows_job_pulses() and latest.oil_grant == "" {
    fail error.other("the oil grant's name is empty")
  }

  latest
}

// `was_refused` means that the gateway replied with an error status.
pub data StartFailed { reason: error.Error, was_refused: Bool }

pub StartFailed is Shown {
  fn text(self) -> LogLine { "a start failed: {@reason}" }
}

// If this fails, the command may still have begun, or may begin later.
pub fn start(machine: Machine, command: Command) {
  claim before web.Client.post(client, _, body, _) {
    identical(client.site, machine.site) and body is :json(text) and text == json.encode(command)
  }

  _ = client_for(machine).post("/start", :json(json.encode(command))) catch e {
    fail StartFailed { reason: e, was_refused: e.code.to_int() is some(400..=599) }
  }
}

// Once this succeeds, the command isn't running and never will be.
pub fn cancel(machine: Machine, id: Str, timeout: Duration = call_timeout) {
  claim before web.Client.post(client, _, _, _) { identical(client.site, machine.site) }
  claim if succeeds { web.Client.post returned _ }

  body = json.object().put("id", id).finish()
  _ = client_for(machine, timeout).post("/cancel", :json(body), effect: :repeatable) catch e {
    fail error.other("a cancel failed: {e}")
  }
}
