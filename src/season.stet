// Makes up a season of play, with its removals and outages, and runs it until exchanges settle.
import cli
import random
import ./ranking { list_passes }
import ./scores { Player, Score, TopSize }
import ./simulation { Faults, Percent, RegionCount, Simulation }

const longest_outage_rounds = 5

type Count = Int where it >= 0
type Positive = Int where it >= 1

pub data Plan {
  regions: RegionCount = 3,    // how many regions there are
  top: TopSize = 10,           // how many places a list has
  players: Positive = 10_000,  // how many players there are
  scores: Count = 100_000,     // how many scores they record
  disqualify: Count = 20,      // how many disqualifications there are
  remove: Count = 10,          // how many removals of a player there are
  restarts: Count = 6,         // how often a region goes down and restarts
  rounds: Positive = 100,      // how many rounds of exchanges all that is spread over
  loss: Percent = 20,          // the percentage of messages that are lost
  delay: Percent = 20,         // the percentage that wait for a later round
  repeat: Percent = 5,         // the percentage that arrive again
  seed: Int = 1,               // the same seed gives the same run
  relay: Bool = false,         // let regions pass on each other's news
  brief: Bool = false,         // leave out the number of rounds and the traffic
}
  where scores > 0 or (disqualify == 0 and remove == 0),
    "with no scores, --disqualify and --remove have to be 0"

pub Plan is cli.Cli

type Season {
  plan: Plan,
  simulation: Simulation,
  rng: random.Rng,
  running: List<Size>,              // Never empty, so that players always have somewhere to play.
  back_at: Map<Size, Int> = Map(),  // The round in which each of the other regions restarts.
  latest: Score? = none,
}
  // Every outage is due to end.
  claim every region: Size {
    if @simulation.outages.is_stopped(region) { @back_at.has(region) }
  }
  claim every a: Size {
    every b: Size { not @simulation.outages.is_cut(a, b) }
  }

pub fn run(plan: Plan) -> Simulation {
  claim result.cluster.owes_no_offer_on_any_link()
    and result.cluster.owes_no_message_on_working_links(result.outages)

  var season = Season {
    plan,
    simulation: Simulation(plan.regions, plan.top, plan.seed, plan.relay),
    rng: random.stream(plan.seed, 1),
    running: List.filled_by(plan.regions, region => region),
  }

  season.simulation.faults = Faults { loss: plan.loss, delay: plan.delay, repeat: plan.repeat }
  for round in 0..plan.rounds { season.play_round(round) }
  season.end_outages(Int.max_value())
  season.simulation.settle()
  season.simulation
}

fn Season.play_round(edit self, round: Int) {
  // A list can be long, so only the exchange goes through it, however much else happens.
  claim list_passes() <= @simulation.cluster.passes_per_round()

  @end_outages(round)
  for _ in 0..@share(@plan.restarts, round) { @start_outage(round) }
  for _ in 0..@share(@plan.scores, round) { @play_game(round) }
  for _ in 0..@share(@plan.disqualify, round) {
    region = @any_running_region()
    @simulation.remove(region, :disqualify(@suspect_score(region)))
  }

  for _ in 0..@share(@plan.remove, round) {
    region = @any_running_region()
    @simulation.remove(region, :remove_player(@suspect_score(region).player))
  }

  @simulation.run_round()
}

// Spreads a total evenly over the rounds. It rounds up, so there's a score before the first
// removal.
fn Season.share(self, total: Count, round: Int) -> Int {
  due_by(round + 1, total, @plan.rounds) - due_by(round, total, @plan.rounds)
}

fn due_by(round: Int, total: Count, rounds: Positive) -> Int {
  Int((i128(total) * round + rounds - 1) / rounds)
}

// A good player scores well again and again, so a list has to choose among that player's scores.
fn Season.play_game(edit self, round: Int) {
  player = @rng.below(@plan.players)
  skill = 1 + player % 1000
  points = @rng.below(100 * skill)
  region = @any_running_region()
  @latest = @simulation.record(region, Player(player), points, time: round)
}

// Moderators mostly look at their region's list. Otherwise they pick the latest score from
// anywhere, which their region has probably never seen.
fn Season.suspect_score(edit self, region: Size) -> Score {
  home = @simulation.cluster.regions[region]
  listed = home.listed_count()
  if @rng.chance(0.75) and listed > 0 { return home.listed_at(@rng.below(listed)) }
  @latest else panic("a plan with removals has a score in its first round")
}

fn Season.any_running_region(edit self) -> Size { @running[@rng.below(@running.size)] }

fn Season.start_outage(edit self, round: Int) {
  if @running.size == 1 { return @simulation.restart(@running[0]) }

  region = @running.swap_remove(@rng.below(@running.size))
  @simulation.stop(region)
  @back_at[region] = round + 1 + @rng.below(longest_outage_rounds)
}

fn Season.end_outages(edit self, round: Int) {
  claim every _, back_at in @back_at { back_at > round }

  due = @back_at.filter((_, back_at) => back_at <= round).keys()
  for at, region in due {
    invariant every other, back_at in @back_at { back_at > round or due[at..].has(other) }

    @back_at.swap_remove(region)
    @simulation.restart(region)
    @running.push(region)
  }
}
