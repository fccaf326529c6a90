// What shop.json may hold.
import server/scenarios { CommandResult, Peers, peer_address, run_command, write_file }
import ../fake_machines { FakeMachines }
import ../main { in_shop, shop_json }
import ../samples { job_mill_json }

with Peers = FakeMachines.new(["a", "b"])

test "a mistake in shop.json is named" with scenarios {
  in_shop(() => {
    expect run_command("shop verify") == CommandResult { stdout: "2 machines\n" }
    mistakes: List<(Text, Text, Text)> = [
      (`"a":`, `"../a":`, "a name may have only"),
      (`"model": "mill"`, `"model": "lathe"`, "no model is named lathe"),
      ("http:", "ftp:", "expected an http or https URL"),
      (peer_address("b"), peer_address("a"), "another has the same URL"),
      ("lead_minutes", "lead_minuets", "lead_minuets"),
      (`"rpm": 500`, `"rpm": 0`, "must be above 0"),
    ]
    for (good, bad, message) in mistakes {
      write_file("shop/shop.json", shop_json().replace(good, bad))
      outcome = run_command("shop verify")
      expect outcome.exit_code == 2 and outcome.stderr.contains(message)
    }
  })
}

test "a model is refused if all of its routines ask for a distance" with scenarios {
  in_shop(() => {
    text = shop_json().replace(`"name": "short",`, `"name": "short", "after_travel_m": 1,`)
    write_file("shop/shop.json", text.replace(`"long",`, `"long", "after_travel_m": 5000,`))
    outcome = run_command("shop verify")
    expect outcome.exit_code == 2 and outcome.stderr.contains("after_travel_m")

    write_file("shop/shop.json", text.replace(`"long",`, `"long", "after_travel_m": 0,`))
    expect run_command("shop verify") == CommandResult { stdout: "2 machines\n" }
  })
}

test "a job gap has to be a whole number above 0" with scenarios {
  in_shop(() => {
    text = shop_json(job_mill_json())
    for gap in ["20", "1", "0", "-20", "1.5", `"20"`, "null"] {
      write_file("shop/shop.json", text.replace(`gap_seconds": 20`, `gap_seconds": ` + gap))
      outcome = run_command("shop verify")
      if gap is "20" | "1" {
        expect outcome == CommandResult { stdout: "2 machines\n" }
      } else {
        expect outcome.exit_code == 2 and outcome.stderr.contains("job_gap_seconds")
      }
    }
  })
}

test "two machines can't have one URL, however it's written" with scenarios {
  in_shop(() => {
    others: List<(Text, Int)> = [
      ("http://MILL.example/a?unit=1", 2),
      ("HTTP://mill.example./a?unit=1", 2),
      ("http://mill.example:80/a?unit=1", 2),
      ("http://mill.example/a/?unit=1", 2),
      ("http://mill.example:80/a/?unit=1", 2),
      ("http://mill.example:81/a?unit=1", 0),
      ("http://mill.example/A?unit=1", 0),
      ("http://mill.example/a?unit=2", 0),
    ]
    first = shop_json().replace(peer_address("a"), "http://mill.example/a?unit=1")
    for (other, exit_code) in others {
      write_file("shop/shop.json", first.replace(peer_address("b"), other))
      outcome = run_command("shop verify")
      expect outcome.exit_code == exit_code and outcome.stderr.contains("URL") == (exit_code == 2)
    }
  })
}
