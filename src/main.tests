// Helpers for the tests in scenes/, which run the real main on a simulated machine.
//
// Most derived slots in those tests are written out, with a comment that names them. Keep them as
// numbers: a slot that the program works out for a test wouldn't check the mixing.
import server/scenarios { CommandResult, run_command }

pub const token = `module Token { owner: address, paused: bool, balances: map<address, u256> }`

pub fn with_tool(scene: fn()) {
  scenarios.run(main, autostart: false, files: [("token", token)], scene)
}

pub fn refusal(message: Str) -> CommandResult {
  CommandResult { exit_code: 2, stderr: "slotlens: {message}\n" }
}

// The slot that the locate command prints for a name.
pub fn located_slot(layout_file: Str, name: Str) -> Text {
  run_command("locate {layout_file} {name}").stdout.words().list()[4].trim_suffix(",")
}
