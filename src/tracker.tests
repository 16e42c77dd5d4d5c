import ./reference
import ./samples { ann, bob, recorded, score_of }

test "a player's scores come out of reserve one by one, as those above are disqualified" {
  var tracker = Tracker.new(), history = recorded([20, 30, 10].map(points => score_of(ann, points)))
  history.push(:score(score_of(bob, 1)))
  for points in [30, 20, 10] {
    expect tracker.top_list(history, 2) == [score_of(ann, points), score_of(bob, 1)]
    history.push(:removal(:disqualify(score_of(ann, points))))
  }

  expect tracker.top_list(history, 2) == [score_of(bob, 1)]
}

// There are few values, so that ties, repeats and removals that hit are all common.
type Few = Int where 0 <= it <= 2
type Step = score(Few, Few) | disqualify(Few, Few) | remove_player(Few) | look(size: Few)

test "a tracker agrees with the reference, whenever it's asked" (steps: List<Step>) {
  var tracker = Tracker.new(), history = List<Fact>()
  for step in steps + [:look(2)] {
    match step {
      :score(player, points) => history.push(:score(score_of(Player(player), points)))
      :disqualify(player, points) =>
        history.push(:removal(:disqualify(score_of(Player(player), points))))
      :remove_player(player) => history.push(:removal(:remove_player(Player(player))))
      :look(size) =>
        expect tracker.top_list(history, size + 1) == reference.top_list(history, size + 1)
    }
  }
}
