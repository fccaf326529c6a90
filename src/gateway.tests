import ./protocol { Pulse }
import ./samples { mill }
import ./tables { Stage }

const status_json =
  `{"grant":"g1","in_use":false,"spindle_rpm":0,"oil_kpa":3,"odometers_mm":{"X":1,"Y":2}}`

fn machine() -> Machine {
  Machine { name: "a", site: web.site("http://a.example"), tables: mill() }
}

fn read_status(body: Str) -> Status {
  with Http = web.FakeHttp { replies: [web.reply(200, body)] } { status(machine()) }
}

test "a grant that's null or missing is no grant" {
  expect read_status(status_json).grant == "g1"
  expect read_status(status_json.replace(`"grant":"g1",`, each("", `"grant":null,`))).grant is none
}

test "a status that leaves room for doubt is refused" {
  (good, bad) = each((`"g1"`, `""`), (`"in_use":false,`, ""), (`,"Y":2`, ""), (`"X":1`, `"X":-1`))
  expect read_status(status_json.replace(good, bad)) fails error.Error { .. }
}

test "commands are written as README.md says" {
  stage = Command { id: "c1", grant: "g1", motion: :stage(Stage { rpm: 500, seconds: 60 }) }
  expect json.encode(stage)
    == `{"id":"c1","grant":"g1","motion":{"type":"stage","rpm":500,"seconds":60}}`
  pulse = Command { ..stage, motion: :pulse(Pulse { slide: "X", seconds: 2 }) }
  expect json.encode(pulse)
    == `{"id":"c1","grant":"g1","motion":{"type":"pulse","slide":"X","seconds":2}}`
}
