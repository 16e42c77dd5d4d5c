// Why a removal can only lift a score that's next in line.
//
// It leaves every other player's best as it was, so each of those moves up by one place at most.
// Its own player gets a new best only if it struck out just the old one.
part of board

pub proof fn Board.lifts_only_next_in_line(self, earlier: Board, removal: Removal, size: TopSize) {
  require @learned == earlier.learned + [Fact.removal(removal)]
  claim every score in @top_list(size) {
    earlier.top_list(size).has(score) or earlier.is_next_in_line(score, removal.player(), size)
  }

  prove every place, score in @top_list(size) {
    earlier.top_list(size).has(score) or earlier.is_next_in_line(score, removal.player(), size)
  } by {
    if earlier.bests.has(score) {
      @rose_one_place_at_most(earlier, removal, place)
    } else {
      @was_second_best(earlier, removal, score)
    }
  }
}

proof fn Board.rose_one_place_at_most(self, earlier: Board, removal: Removal, place: Int) {
  require @learned == earlier.learned + [Fact.removal(removal)]
  require 0 <= place < @bests.in_order().size, earlier.bests.has(@bests.in_order()[place])
  claim earlier.bests.in_order()[..min(place + 2, earlier.bests.in_order().size)]
    .has(@bests.in_order()[place])

  @bests.lists_its_scores_in_order()
  earlier.bests.lists_its_scores_in_order()
  (then, now) = (earlier.bests.in_order(), @bests.in_order())
  prove is_in_order(then) and is_in_order(now)
  prove every score in then { score.player == removal.player() or now.has(score) }
  was = then.find(now[place]) else return
  keeps_its_betters(then, now, removal.player(), was, place)
}

proof fn Board.was_second_best(self, earlier: Board, removal: Removal, score: Score) {
  require @learned == earlier.learned + [Fact.removal(removal)]
  require @bests.has(score), not earlier.bests.has(score)
  claim earlier.by_player.get(removal.player()) is some(scores)
    and scores.in_order().get(1) == score

  prove is_valid(score, @learned) and is_valid(score, earlier.learned)

  scores = earlier.by_player[score.player]
  scores.lists_its_scores_in_order()
  prove every other: Score {
    if scores.has(other) and beats(other, score) { removal == :disqualify(other) }
  }

  was = scores.in_order().find(score) else return
  prove was > 0
  prove removal == :disqualify(scores.in_order()[0])
}
