import ./reference
import ./samples { Few, RandomFact, ann, bob, fact_of, recorded, score_of }

test "a player's scores come out of reserve one by one, as those above are disqualified" {
  var tracker = Tracker.new(), history = recorded([20, 30, 10].map(points => score_of(ann, points)))
  history.push(:score(score_of(bob, 1)))
  for points in [30, 20, 10] {
    expect tracker.top_list(history, 2) == [score_of(ann, points), score_of(bob, 1)]
    history.push(:removal(:disqualify(score_of(ann, points))))
  }

  expect tracker.top_list(history, 2) == [score_of(bob, 1)]
}

// The tracker is asked after one fact in three, and once more at the end.
data Step { fact: RandomFact, chance: Few, size: Few }

test "a tracker agrees with the reference, whenever it's asked" (steps: List<Step>) {
  var tracker = Tracker.new(), history = List<Fact>()
  for step in steps {
    history.push(fact_of(step.fact))
    if step.chance == 0 {
      expect tracker.top_list(history, step.size + 1) == reference.top_list(history, step.size + 1)
    }
  }

  expect tracker.top_list(history, 3) == reference.top_list(history, 3)
}
