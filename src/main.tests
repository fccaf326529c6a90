// These tests run the real main on a simulated computer.
import server/scenarios { CommandResult, peer_address, run_command, write_file }
import ./samples { mill_json }

fn shop_json() -> Text {
  `{"machines": {"a": {"url": "<a>", "model": "mill"}, "b": {"url": "<b>", "model": "mill"}}, `
      .replace("<a>", peer_address("a"))
      .replace("<b>", peer_address("b"))
    + `"models": {"mill": `
    + mill_json
    + "}}"
}

fn in_shop(story: fn()) {
  scenarios.run(main, autostart: false, files: [("shop/shop.json", shop_json())], story)
}

test "a mistake in shop.json is named" with scenarios {
  in_shop(() => {
    expect run_command("shop verify") == CommandResult { stdout: "2 machines\n" }
    mistakes: List<(Text, Text, Text)> = [
      (`"a":`, `"../a":`, "a name may have only"),
      (`"model": "mill"`, `"model": "lathe"`, "no model is named lathe"),
      ("http:", "ftp:", "expected an http or https URL"),
      (peer_address("b"), peer_address("a"), "another has the same URL"),
      ("lead_minutes", "lead_minuets", "lead_minuets"),
      (`"rpm": 500`, `"rpm": 0`, "must be above 0"),
    ]
    for (good, bad, message) in mistakes {
      write_file("shop/shop.json", shop_json().replace(good, bad))
      outcome = run_command("shop verify")
      expect outcome.exit_code == 2 and outcome.stderr.contains(message)
    }
  })
}
