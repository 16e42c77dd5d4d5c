// The command line: runs a simulation, and prints its leaderboards and its traffic.
import cli
import io
import ./report
import ./season

// Simulates game regions that agree on a leaderboard without sending each other every score.
type Command =
  | simulate(season.Plan)  // run a random season, with lost messages and restarts

Command is cli.Cli

fn simulate_season(plan: season.Plan) -> Text {
  outcome = season.run(plan)
  region_names = List.filled_by(plan.regions, region => "region {region + 1}")
  boards = report.leaderboards(outcome, region_names, player => "p{player}")
  "{boards}\n{report.traffic_saved(outcome)}"
}

fn main() -> u8 {
  command = cli.read<Command>("leaderboards") catch e { return cli.report(e) }
  output = match command {
    :simulate(plan) => simulate_season(plan)
  }

  io.write_stdout(output) catch e { return io.report(3, "leaderboards: output was lost: {e}") }
  0
}
