// What the tests in end_to_end/ share. They run the real main on a simulated machine.
import server/scenarios { run_command }

pub fn with_tool(scene: fn()) { scenarios.run(main, autostart: false, scene) }

pub fn expect_error(arguments: Str, input: Str, exit_code: Int, message: Str) {
  outcome = run_command(arguments, input: input)
  expect outcome.exit_code == exit_code
  expect outcome.stderr.lines().first() == "mirrors: {message}"
}

// Plays a script on a network that loses nothing. With an error, it has to stop with 1.
pub fn expect_play(script: Str, output: Str, error: Str? = none, options: Str = "") {
  with_tool(() => {
    outcome = run_command("play - --loss 0 --late 0 --skew 0s {options}", input: script)
    expect outcome.stdout == "{output}\n"
    expect outcome.exit_code == if error is none { 0 } else { 1 }
    expect outcome.stderr == if error is some(message) { "mirrors: {message}\n" } else { "" }
  })
}
