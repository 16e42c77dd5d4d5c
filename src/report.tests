import ./samples { ann, bob }

test saving {
  0, 10        => "100.0%"
  1, 1_000_000 => "99.9%"
  10, 10       => "0.0%"
  25, 10       => "-150.0%"
  0, 0         => "-"
}

fn boards(simulation: Simulation) -> Text {
  expected = reference.top_list(simulation.cluster.history, simulation.cluster.top_size)
  names = ["ann", "bob"]
  leaderboards(simulation, expected, ["east", "west"], brief: false, player => names[Int(player)])
}

test "the lists are shown before and after they settle" {
  var simulation = Simulation(2, top_size: 2, seed: 1)
  _ = simulation.record(0, ann, 1500, time: 0)
  _ = simulation.record(1, bob, 20, time: 1)
  simulation.stop(1)
  expect boards(simulation) == """
    #  east       west (stopped)  all valid scores
    1  ann 1,500  bob 20          ann 1,500
    2  -          -               bob 20
    Not settled after 0 rounds. Lists that differ from all valid scores: 2.

    """

  simulation.restart(1)
  simulation.settle()
  expect boards(simulation) == """
    #  east       west       all valid scores
    1  ann 1,500  ann 1,500  ann 1,500
    2  bob 20     bob 20     bob 20
    Settled after 1 round. Every list equals the one from all valid scores.

    """
}

test "the traffic is compared with copying everything" {
  var simulation = Simulation(2, top_size: 1, seed: 1)
  for points in 0..100 { _ = simulation.record(0, ann, points, time: points) }
  simulation.settle()
  expect traffic_saved(simulation) == """
    traffic   sent  copying everything  saved
    scores       1                 100  99.0%
    removals     0                   0      -
    bytes       61                 750  91.8%
    Scores: 100 recorded, 1 shared, 0 of those released after being held back.
    Messages: 2 sent, 0 lost. Restarts: 0.

    """
}

test "groups are named, after the number of rounds" {
  var simulation = Simulation(2, top_size: 1, seed: 1, relays: true)
  _ = simulation.record(0, ann, 5, time: 0)
  simulation.cut(0, 1)
  simulation.run_round()
  expect boards(simulation).lines().last()
    == "Settled in groups after 1 round: east | west. Lists that differ from all valid scores: 1."
}
