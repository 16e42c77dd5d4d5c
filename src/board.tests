import ./reference
import ./samples { Few, RandomFact, ann, bob, cy, fact_of, recorded, score_of }

fn board_of(facts: [Fact]) -> Board {
  var board = Board.new()
  board.learn_all(facts)
  board
}

test "a player's scores come up one by one as those above are disqualified" {
  var board = board_of(recorded([20, 30, 10].map(points => score_of(ann, points))))
  for points in [30, 20, 10] {
    expect board.top(5) == [score_of(ann, points)]
    board.learn(:removal(:disqualify(score_of(ann, points))))
  }

  expect board.top(5).is_empty()
}

test "a removed score doesn't come back, whether it's late or repeated" {
  cheat = score_of(ann, 99)
  fair = score_of(bob, 1)
  removal = Fact.removal(each(Removal.disqualify(cheat), Removal.remove_player(ann)))
  expect board_of([:score(fair), removal, :score(cheat)]).top(5) == [fair]
  expect board_of([:score(fair), :score(cheat), removal, :score(cheat)]).top(5) == [fair]
}

test "a score is listed only if it's its player's best, and there's a place for it" {
  scores = [score_of(ann, 30), score_of(ann, 20), score_of(bob, 10), score_of(cy, 10, time: 1)]
  board = board_of(recorded(scores))
  size = each(1..=4)
  expect scores.filter(score => board.lists(score, size)) == board.top(size)
  expect not board.lists(score_of(bob, 99), size)
}

test "a board agrees with the reference after every fact" (drawn: List<RandomFact>, size: Few) {
  var board = Board.new(), facts = List<Fact>()
  for next in drawn {
    fact = fact_of(next, has_times: true)
    board.learn(fact)
    facts.push(fact)
    expected = reference.top_list(facts, size + 1)
    expect board.top(size + 1) == expected
    expect List.filled_by(board.listed_count(size + 1), place => board.listed_at(place, size + 1))
      == expected
  }
}
