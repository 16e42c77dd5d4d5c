import ./samples { Few, ann, bob, cy, score_of }
import ./scores { Player }
import ./simulation { Simulation }

test "only a score that was held back counts as released" {
  var simulation = Simulation(3, top_size: 1, seed: 1)
  cheat = simulation.record(0, ann, 99, time: 0)
  hidden = simulation.record(0, bob, 20, time: 1)
  _ = simulation.record(0, cy, 10, time: 2)
  simulation.settle()
  expect simulation.traffic.shared == Set.of([cheat]) and simulation.traffic.releases.count == 0

  simulation.remove(1, :disqualify(cheat))
  simulation.settle()
  traffic = simulation.traffic
  expect traffic.shared == Set.of([cheat, hidden]) and traffic.releases.count == 1
  expect (traffic.sent.scores, traffic.sent.removals) == (4, 2)
  expect (traffic.messages, traffic.lost) == (12, 0)
}

test "a lost message and its resend both count" {
  var simulation = Simulation(2, top_size: 1, seed: 1)
  _ = simulation.record(0, ann, 99, time: 0)
  simulation.cut(0, 1)
  simulation.run_round()
  one_offer = simulation.traffic.sent.bytes
  simulation.mend(0, 1)
  simulation.settle()
  traffic = simulation.traffic
  expect (traffic.sent.scores, traffic.messages, traffic.lost, traffic.releases.count)
    == (2, 3, 1, 0)
  expect traffic.sent.bytes > 2 * one_offer > 0
}

type Step = record(region: Few, player: Few, points: u8) | disqualify_leader(region: Few) | round

test "on a perfect network, nothing is sent to a peer twice" (steps: List<Step>, size: Few) {
  var simulation = Simulation(3, top_size: size + 1, seed: 1), removals = 0
  for step in steps {
    match step {
      :record(region, player, points) =>
        _ = simulation.record(region, Player(player), points, time: 0)
      :disqualify_leader(region) => if simulation.cluster.regions[region].top().first()
          is some(leader) {
        simulation.remove(region, :disqualify(leader))
        removals += 1
      }
      :round => simulation.run_round()
    }
  }

  simulation.settle()
  traffic = simulation.traffic
  expect (traffic.sent.scores, traffic.sent.removals) == (2 * traffic.shared.size, 2 * removals)

  simulation.run_round()
  expect simulation.traffic.sent == traffic.sent
}

test "full replication sends each fact to each other region" {
  score = score_of(ann, 5)
  history: List<Fact> = [:score(score), :removal(:remove_player(bob)), :score(score)]
  batch = Offer { scores: [score, score], removals: [:remove_player(bob)], first_removal: 0 }
  expect full_replication(history, 4)
    == Volume { scores: 6, removals: 3, bytes: 3 * bytes.encode(batch).size }
  expect full_replication(history, 1) == Volume {}
  expect full_replication([], 4) == Volume {}
}

test "relayed news counts as any other does, and a question only as a message and its bytes" {
  var simulation = Simulation(3, top_size: 1, seed: 1, relays: true)
  score = simulation.record(0, ann, 99, time: 0)
  simulation.remove(0, :remove_player(bob))
  simulation.cut(0, 2)
  simulation.run_round()
  simulation.stop(0)
  offered = simulation.traffic
  expect (offered.sent.scores, offered.sent.removals, offered.messages) == (2, 2, 3)

  simulation.run_round()
  asked = simulation.traffic
  expect (asked.sent.scores, asked.sent.removals, asked.messages) == (2, 2, 5)
  expect asked.sent.bytes > offered.sent.bytes

  simulation.settle()
  relayed = simulation.traffic
  expect (relayed.sent.scores, relayed.sent.removals, relayed.messages) == (3, 3, 7)
  expect relayed.shared == Set.of([score]) and relayed.releases.count == 0
}
