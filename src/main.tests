// Starts the real server on a simulated network, disk and clock. The tests that then call it are in
// scenes/, by topic.
import server/rules
import server/scenarios
import ./slip { Slip, start_and_stamp }
import ./state { Name, Visit }
import ./scenes/helpers/bodies { solo }
import ./scenes/helpers/clients { arrive, call, end_job, expect_refused }

fn token_list(names: [Str]) -> Text {
  names.map(name => "{name}:{name}-0123456789abcdef").join(",")
}

pub const usual_staff: List<Text> = [
  "RECEPTION_TOKENS={token_list(["rei"])}",
  "CLERK_TOKENS={token_list(["aoki", "baba", "chiba"])}",
]

pub fn with_server(scene: fn()) { scenarios.run(main, settings: usual_staff, scene) }

// The server starts on files that an earlier release wrote.
pub fn with_server_on(files: [(Str, [u8])], scene: fn()) {
  scenarios.run(main, settings: usual_staff, files: files, scene)
}

// Saves a visit before the server starts, with its first errands stamped.
pub fn save_old_visit(name: Name, unstamped: Slip, stamps: Size) {
  {
    with saved_state.Store = database.open() {
      database.change(rules.no_caller(), (state, tx) => {
        var slip = copy unstamped
        for at in 0..stamps { start_and_stamp(edit slip, at, "aoki") }
        _ = state.add_visit(Visit { name, opened: tx.now, slip })
      })
    }
  } catch _ {
    panic("the old visit couldn't be saved")
  }
}

// A scene's own main calls this once it has saved its old visits.
pub fn real_main() -> u8 { main() }

test "the server won't start if a clerk could be taken for reception" with scenarios {
  // The first has reception's token, and the second has reception's name.
  clash = each("aoki:rei-0123456789abcdef", "rei:aoki-0123456789abcdef")
  staff_settings: List<Text> = [
    "RECEPTION_TOKENS={token_list(["endo", "rei"])}",
    "CLERK_TOKENS={token_list(["baba"])},{clash}",
  ]
  scenarios.run(main, autostart: false, settings: staff_settings, () => {
    ended = scenarios.run_command("")
    expect ended.exit_code == 2 and ended.stderr.contains("is also in RECEPTION_TOKENS")
    expect not ended.stderr.contains("0123456789abcdef")
  })
}

test "a name that has two tokens is one clerk" with scenarios {
  staff_settings: List<Text> = [
    "RECEPTION_TOKENS={token_list(["rei"])}",
    "CLERK_TOKENS=aoki:first-0123456789abcdef,aoki:second-0123456789abcdef",
  ]
  scenarios.run(main, settings: staff_settings, () => {
    for _ in 0..2 { arrive(solo) }
    job = call("first", "residents")
    expect job.int_at("ticket") == 1
    expect_refused("already_working", () => call("second", "residents"))
    stamped = end_job("second", job, "stamp")
    expect stamped.status() == 200 and stamped.text_at("errands.0.stamp.clerk") == "aoki"
  })
}
