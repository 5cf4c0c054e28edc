// The examples in README.md.
import server/scenarios { CommandResult, run_command, write_file }
import ../main { with_tool }

const example_layout: [u8] = embed "../../examples/vault.layout"
const example_keys: [u8] = embed "../../examples/vault.keys"
const example_writes: [u8] = embed "../../examples/vault.writes"
const example_report: [u8] = embed "../../examples/vault.report"

test "the README's example" with scenarios {
  with_tool(() => {
    write_file("layout", example_layout)
    write_file("keys", example_keys)
    write_file("writes", example_writes)
    expect run_command("explain layout writes --keys keys")
      == CommandResult { exit_code: 1, stdout: example_report.utf8_lossy() }
  })
}

const readme: [u8] = embed "../../README.md"
const examples = embed "../../examples/"

test "each of the README's sessions prints what it shows" with scenarios {
  sessions = readme.utf8_lossy().split_text("```\n$ slotlens ").map(text => copy text)
  expect sessions.size > 1
  with_tool(() => {
    for (name, contents) in examples { write_file("examples/{name}", contents) }
    for session in sessions[1..] {
      (command, shown) = session.cut_text("```").0.cut('\n')
      expect run_command(command).stdout == shown
    }
  })
}
