import ./samples { Few, ann, bob, cy }
import ./steps { Exchange, Step, take_step }

fn Simulation.tops(self) -> List<List<Score>> { @cluster.regions.map(region => region.top()) }

test "a held-back score gets through whatever the network does" (faults: Faults, seed: Int) {
  var simulation = Simulation(3, top_size: 1, seed: seed)
  simulation.faults = faults
  cheat = simulation.record(0, ann, 99, time: 0)
  hidden = simulation.record(0, bob, 10, time: 1)
  simulation.run_round()
  simulation.remove(2, :disqualify(cheat))
  simulation.settle()
  expect not simulation.cluster.has_offer_for_any_link()
  expect simulation.tops() == [[hidden], [hidden], [hidden]]
}

test "news is relayed down a chain whatever the network does, after its source has stopped" (
  faults: Faults,
  seed: Int,
) {
  var simulation = Simulation(4, top_size: 1, seed: seed, relays: true)
  for (a, b) in [(0, 2), (0, 3), (1, 3)] { simulation.cut(a, b) }
  _ = simulation.record(3, ann, 99, time: 0)
  fair = simulation.record(0, bob, 10, time: 1)
  simulation.remove(0, :remove_player(ann))
  simulation.run_round()
  simulation.stop(0)
  simulation.restart(1)
  simulation.faults = faults
  simulation.settle()
  expect simulation.tops().all(top => top == [fair])
}

test "a stopped region sends and hears nothing, and catches up when it restarts" {
  var simulation = Simulation(2, top_size: 2, seed: 1)
  first = simulation.record(0, ann, 20, time: 0)
  second = simulation.record(1, bob, 10, time: 1)
  simulation.stop(0)
  simulation.run_round()
  simulation.settle()
  expect simulation.cluster.has_offer_for_any_link()
  expect simulation.tops() == [[first], [second]]

  simulation.restart(0)
  simulation.settle()
  expect simulation.tops() == [[first, second], [first, second]]
}

test "a cut link carries nothing either way until it's mended" {
  var simulation = Simulation(3, top_size: 2, seed: 1)
  first = simulation.record(0, ann, 20, time: 0)
  second = simulation.record(1, cy, 10, time: 1)
  simulation.cut(1, 0)
  simulation.settle()
  expect simulation.tops() == [[first], [second], [first, second]]

  simulation.mend(0, 1)
  simulation.settle()
  expect simulation.tops().all(top => top == [first, second])
}

test "a message outlives its sender, but is lost at a stopped region or a cut link" {
  (outage, arrives) = each(("sender", true), ("receiver", false), ("link", false))
  var simulation = Simulation(2, top_size: 1, seed: 1)
  simulation.faults = Faults { delay: 99 }
  score = simulation.record(0, ann, 20, time: 0)
  simulation.run_round()
  expect simulation.cluster.in_flight.size == 1

  match outage {
    "sender" => simulation.stop(0)
    "receiver" => simulation.stop(1)
    else => simulation.cut(1, 0)
  }

  simulation.faults = Faults {}
  simulation.run_round()
  expect simulation.tops()[1].has(score) == arrives
  expect simulation.cluster.in_flight.is_empty() and simulation.cluster.has_offer_for_any_link()
}

test "each fault does what it's named for" {
  (faults, arrives, stays) = each(
    (Faults {}, true, false),
    (Faults { loss: 99 }, false, false),
    (Faults { delay: 99 }, false, true),
    (Faults { repeat: 99 }, true, true),
  )

  var simulation = Simulation(2, top_size: 1, seed: 1)
  simulation.faults = faults
  score = simulation.record(0, ann, 20, time: 0)
  simulation.run_round()
  expect simulation.tops()[1].has(score) == arrives
  expect simulation.cluster.in_flight.any(packet => packet.message.from == 0) == stays
}

fn is_near(percent: Int, part: Int, whole: Int) -> Bool {
  (100 * part - percent * whole).abs() <= 3 * whole
}

test "each fault happens about as often as it's asked to, whatever the others are" {
  faults = Faults { loss: each(10, 50), delay: each(0, 30), repeat: each(0, 70) }
  var simulation = Simulation(60, top_size: 1, seed: 1)
  simulation.faults = faults
  for region in 0..60 { _ = simulation.record(region, Player(region), 1, time: 0) }
  simulation.run_round()

  sent = simulation.traffic.messages
  lost = simulation.traffic.lost
  delayed = simulation.cluster.in_flight.count(packet => not packet.has_arrived)
  repeated = simulation.cluster.in_flight.size - delayed
  expect is_near(faults.delay, delayed, sent)
  expect is_near(faults.loss, lost, sent - delayed)
  expect is_near(faults.repeat, repeated, sent - delayed - lost)

  while not simulation.cluster.in_flight.is_empty() { simulation.carry_messages() }
  expect is_near(faults.loss, simulation.traffic.lost, simulation.traffic.messages)
}

// In these random runs, each round has faults of its own.
data Round { faults: Faults = Faults {} }

Round is Exchange {
  fn run(self, edit simulation: Simulation) {
    simulation.faults = @faults
    simulation.run_round()
  }
}

test "without faults, two rounds do all that can be done, whatever is down" (
  steps: List<Step<Round>>,
  size: Few,
  seed: Int,
) {
  var simulation = Simulation(3, top_size: size + 1, seed: seed)
  for step in steps {
    take_step(edit simulation, step)
    var calm = copy simulation
    Round {}.run(edit calm)
    Round {}.run(edit calm)
    expect not calm.has_message_for_working_link() and calm.cluster.in_flight.is_empty()
  }
}

// What's held back is judged here from the traffic, and not from what the regions remember.
fn Simulation.held_back_scores(self) -> List<Score> {
  @cluster.regions.flat_map(region => region.disk.scores.filter(score => {
    not @traffic.shared.has(score)
      and not region.top().has(score)
      and not @cluster.history.has(:removal(:disqualify(score)))
  }))
}

// Region 0 starts with a held-back score, and every region ends up restarted.
fn after_steps(steps: [Step<Round>], size: Few, seed: Int) -> Simulation {
  var simulation = Simulation(3, top_size: size + 1, seed: seed, relays: each(false, true))
  for points in 0..2 { _ = simulation.record(0, ann, points, time: 0) }
  for step in steps { take_step(edit simulation, step) }
  simulation.restart_all()
  simulation.faults = Faults { loss: 30, delay: 30, repeat: 30 }
  simulation
}

fn Simulation.restart_all(edit self) {
  for region in 0..@cluster.regions.size { @restart(region) }
}

test "disqualifying every held-back score adds nothing to the traffic" (
  steps: List<Step<Round>>,
  size: Few,
  seed: Int,
) {
  var plain = after_steps(steps, size, seed)
  plain.settle()
  var disqualified = copy plain
  for score in plain.held_back_scores() { disqualified.remove(score.region, :disqualify(score)) }
  expect not disqualified.has_message_for_working_link()

  plain.restart_all()
  plain.settle()
  disqualified.restart_all()
  disqualified.settle()
  expect disqualified.traffic.sent == plain.traffic.sent
  expect (disqualified.traffic.messages, disqualified.rounds)
    == (plain.traffic.messages, plain.rounds)
}

// From the lowest up, so that each score is as far off its list as it can be.
test "once each region has disqualified all its own scores, no region shows any" (
  steps: List<Step<Round>>,
  size: Few,
  seed: Int,
) {
  var simulation = after_steps(steps, size, seed)
  scores = simulation.cluster.regions.flat_map(region => region.disk.scores)
  for score in reverse scores.sorted_by(score => score.rank()) {
    simulation.remove(score.region, :disqualify(score))
  }

  simulation.restart_all()
  for region in 0..3 { simulation.mend(region, (region + 1) % 3) }
  simulation.settle()
  expect simulation.tops().all(top => top.is_empty())
}

// These make it common for a score to leave a list and come back between two rounds.
type Turn = step(Step<Round>) | game(player: Few, points: u8) | disqualify_listed(place: Few)

fn Simulation.take_turn(edit self, turn: Turn) {
  match turn {
    :step(step) => take_step(edit self, step)
    :game(player, points) => if @is_running(0) { _ = @record(0, Player(player), points, time: 0) }
    :disqualify_listed(place) => if @is_running(0) and @tops()[0].get(place) is some(score) {
      @remove(0, :disqualify(score))
    }
  }
}

test "a shared score counts as released exactly if it was ever seen to be held back" (
  turns: List<Turn>,
  size: Few,
  seed: Int,
) {
  var simulation = Simulation(3, top_size: size + 1, seed: seed, relays: each(false, true))
  var held_back = Set<Score>()
  for turn in turns + [:step(:play(:exchange(Round {})))] {
    simulation.take_turn(turn)
    for region in simulation.cluster.regions {
      unsent = region.disk.scores.filter(score => not simulation.traffic.shared.has(score))
      held_back.extend(unsent.filter(score => not region.top().has(score)))
    }

    expect simulation.traffic.releases.count
      == simulation.traffic.shared.intersection(held_back).size
  }
}
