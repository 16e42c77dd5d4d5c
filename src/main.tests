// What the tests in command/ share. They run the real main on a simulated machine.
import server/scenarios { CommandResult, run_command }

pub fn with_tool(scene: fn()) { scenarios.run(main, autostart: false, scene) }

// Plays a scenario from standard input, and expects it to succeed and print just this.
pub fn expect_played(input: Str, stdout: Str, options: Str = "") {
  with_tool(() => {
    expect run_command("play {options} -", input: input) == CommandResult { stdout }
  })
}

pub const one_cut_link = """
  regions east west south
  top 2
  score east mallory 9999
  score east ann 90
  settle
  score east bob 70
  score south cy 80
  cut east south
  disqualify east mallory 9999
  settle
  """
