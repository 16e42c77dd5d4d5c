// Random runs of five relaying regions, which start out linked in a chain.
import ./reference
import ./samples { Few }
import ./scores { Fact, Player }
import ./simulation { Faults, Simulation }
import ./steps { Exchange, Outage, Play, Step, take_outage, take_play, take_step }

const region_count = 5

// The faults stay as they were set for the whole run.
type Rounds = one | until_settled

Rounds is Exchange {
  fn run(self, edit simulation: Simulation) {
    match self {
      :one => simulation.run_round()
      :until_settled => simulation.settle()
    }
  }
}

// Three steps in four are outages, so that the groups keep changing.
type ChainStep = any_step(Step<Rounds>) | outage(Outage)

const settle: Play<Rounds> = :exchange(:until_settled)

fn Simulation.take_chain_step(edit self, step: ChainStep) {
  match step {
    :any_step(any_step) => take_step(edit self, any_step)
    :outage(outage) => take_outage(edit self, outage)
  }
}

// Only neighbors are linked at first, so that most news has to be relayed.
fn new_chain(size: Few, faults: (Few, Few, Few), seed: Int) -> Simulation {
  var simulation = Simulation(region_count, top_size: size + 1, seed: seed, relays: true)
  simulation.faults = Faults { loss: 30 * faults.0, delay: 30 * faults.1, repeat: 30 * faults.2 }
  for a in 0..region_count {
    _ = simulation.record(a, Player(a), 1, time: 0)
    for b in a + 2..region_count { simulation.cut(a, b) }
  }

  simulation
}

// All that's on these regions' disks.
fn Simulation.held_by(self, group: [Size]) -> List<Fact> {
  group.flat_map(id => {
    disk = @cluster.regions[id].disk
    disk.received
      + disk.scores.map(score => Fact.score(score))
      + (disk.removals + disk.kept).map(removal => Fact.removal(removal))
  })
}

test "whenever exchanges have settled, each group shows the list for all that its members hold" (
  steps: List<ChainStep>,
  size: Few,
  faults: (Few, Few, Few),
  seed: Int,
) {
  var simulation = new_chain(size, faults, seed)
  for step in steps + [:any_step(:play(settle))] {
    simulation.take_chain_step(step)
    if simulation.has_message_for_working_link() { continue }

    for group in simulation.outages.groups(region_count) {
      facts = if group.size == region_count {
        simulation.cluster.history
      } else {
        simulation.held_by(group)
      }

      expected = reference.top_list(facts, size + 1)
      expect group.all(id => simulation.cluster.regions[id].top() == expected)
    }
  }
}

test "once exchanges have settled and the last message is gone, no message arrives" (
  steps: List<ChainStep>,
  size: Few,
  faults: (Few, Few, Few),
  seed: Int,
) {
  var simulation = new_chain(size, faults, seed)
  for step in steps { simulation.take_chain_step(step) }
  simulation.faults = Faults {}
  simulation.run_round()
  simulation.settle()

  // With no faults, a message is lost only if its link isn't working.
  arrived = simulation.traffic.messages - simulation.traffic.lost
  for _ in 0..3 { simulation.run_round() }
  expect simulation.traffic.messages - simulation.traffic.lost == arrived
}

test "with nothing going wrong, relaying sends no more scores or removals" (
  plays: List<Play<Rounds>>,
  size: Few,
) {
  var direct = Simulation(region_count, top_size: size + 1, seed: 1)
  var relayed = Simulation(region_count, top_size: size + 1, seed: 1, relays: true)
  for play in plays + [settle] {
    take_play(edit direct, play)
    take_play(edit relayed, play)
    expect relayed.traffic.sent.scores == direct.traffic.sent.scores
    expect relayed.traffic.sent.removals == direct.traffic.sent.removals
  }
}

// A removal takes two rounds over each link, and so does the score that it releases. One more round
// answers the last questions.
test "without faults, relaying ends in four rounds a link, or in three if nothing is down" (
  steps: List<ChainStep>,
  size: Few,
  faults: (Few, Few, Few),
  seed: Int,
) {
  var simulation = new_chain(size, faults, seed)
  for step in steps { simulation.take_chain_step(step) }
  simulation.faults = Faults {}
  var mended = copy simulation
  for _ in 0..4 * (region_count - 1) + 1 { simulation.run_round() }
  expect not simulation.has_message_for_working_link()

  for a in 0..region_count {
    if not mended.is_running(a) { mended.restart(a) }
    for b in 0..region_count { mended.mend(a, b) }
  }

  for _ in 0..3 { mended.run_round() }
  expect not mended.has_message_for_working_link()
}
