import ./protocol { Pulse }
import ./samples { job_mill, mill }
import ./tables { Stage, Tables }

const status_json =
  `{"grant":"g1","in_use":false,"spindle_rpm":0,"oil_kpa":3,"odometers_mm":{"X":1,"Y":2}}`

fn machine(take tables: Tables) -> Machine {
  Machine { name: "a", site: web.site("http://a.example"), tables }
}

fn read_status(body: Str, tables: Tables = mill()) -> Status {
  with Http = web.FakeHttp { replies: [web.reply(200, body)] } { status(machine(tables)) }
}

test "a grant that's null or missing is no grant" {
  expect read_status(status_json).grant == "g1"
  expect read_status(status_json.replace(`"grant":"g1",`, each("", `"grant":null,`))).grant is none
}

fn with_oil_grant(value: Str) -> Text {
  status_json.replace(`"in_use"`, `"oil_grant":` + value + `,"in_use"`)
}

test "an oil grant that's null or missing is none" {
  expect read_status(with_oil_grant(`"j1"`), job_mill()).oil_grant == "j1"
  expect read_status(with_oil_grant("null"), job_mill()).oil_grant is none
  expect read_status(status_json, job_mill()).oil_grant is none
}

test "an empty oil grant is refused, unless the model has no use for one" {
  expect read_status(with_oil_grant(`""`), job_mill()) fails error.Error { .. }
  expect read_status(with_oil_grant(`""`)).grant == "g1"
}

test "a status that leaves room for doubt is refused" {
  (good, bad) = each((`"g1"`, `""`), (`"in_use":false,`, ""), (`,"Y":2`, ""), (`"X":1`, `"X":-1`))
  expect read_status(status_json.replace(good, bad)) fails error.Error { .. }
}

test "commands are written as GATEWAY.md says" {
  stage = Command { id: "c1", grant: "g1", motion: :stage(Stage { rpm: 500, seconds: 60 }) }
  expect json.encode(stage)
    == `{"id":"c1","grant":"g1","motion":{"type":"stage","rpm":500,"seconds":60}}`
  pulse = Command { ..stage, motion: :pulse(Pulse { slide: "X", seconds: 2 }) }
  expect json.encode(pulse)
    == `{"id":"c1","grant":"g1","motion":{"type":"pulse","slide":"X","seconds":2}}`
}
