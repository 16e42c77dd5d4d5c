// The command line: runs a simulation, and prints its leaderboards and its traffic.
import cli
import io
import system
import ./lines { ScriptError }
import ./reference
import ./report
import ./script
import ./season

// Simulates game regions that agree on a leaderboard without sending each other every score.
type Command =
  | simulate(season.Plan)  // run a random season, with lost messages and restarts
  | play(Scenario)         // run a written scenario

data Scenario {
  file: cli.FileOrDash,  // the scenario, or - for standard input
  seed: Int = 1,         // chooses which messages are lost, late or repeated
  relay: Bool,           // let regions pass on each other's news
  brief: Bool,           // leave out the number of rounds and the traffic
}

data NotText {}

Command is cli.Cli
Scenario is cli.Cli { file as "FILE" }

fn simulate_season(plan: season.Plan) -> Text {
  outcome = season.run(plan)
  region_names = List.filled_by(plan.regions, region => "region {region + 1}")
  expected = reference.top_list(outcome.cluster.history, outcome.cluster.top_size)
  boards = report.leaderboards(outcome, expected, region_names, plan.brief, player => "p{player}")
  boards + report.ending(outcome, plan.brief)
}

fn play_scenario(scenario: Scenario) -> Text {
  input = io.reader_or_stdin(scenario.file.path()).read_all()
  text = input.into_text() else fail NotText {}
  script.play(text, scenario.seed, relays: scenario.relay, brief: scenario.brief)
}

fn main() -> u8 {
  command = cli.read<Command>("leaderboards") catch e { return cli.report(e) }
  output = match command {
    :simulate(plan) => simulate_season(plan)
    :play(scenario) => play_scenario(scenario) catch e {
      return match e {
        ScriptError(error) => report_error(1, "line {error.line_number}: {error.message}")
        NotText(_) => report_error(2, "the scenario isn't UTF-8 text")
        io.Error(error) => report_error(2, "{error}")
      }
    }
  }

  io.write_stdout(output) catch e { return report_error(3, "output was lost: {e}") }
  0
}

fn report_error(exit_code: u8, message: Str) -> u8 {
  io.report(exit_code, "leaderboards: {system.unquoted_line(message)}")
}
