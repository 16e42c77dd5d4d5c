import random
import ./samples { ann, score_of }

// There are enough scores to fill and split many blocks, and the last pass empties them all.
test "a ranking agrees with a sorted list, as it grows and shrinks" {
  var rng = random.new(each(1..=3)), ranking = Ranking.new(), held = Set<Score>()
  scores = List.filled_by(8 * largest_block, i => score_of(ann, i / 3, time: i % 3))
  for percent_added in [30, 100, 50, 2, 90, 0] {
    var shuffled = copy scores
    rng.shuffle(edit shuffled)
    for score in shuffled {
      if rng.below(100) < percent_added {
        ranking.add(score)
        held.add(score)
      } else {
        ranking.remove(score)
        held.swap_remove(score)
      }
    }

    expected = held.keys().sorted_by(score => (-score.points, score.time))
    expect ranking.size == expected.size and ranking.best() == expected.first()
    for place in 0..=expected.size { expect ranking.at(place) == expected.get(place) }
    for size in [1, largest_block, scores.size] {
      top = expected.first_items(size)
      expect ranking.top(size) == top
      expect Set.of(scores.filter(score => ranking.has_in_top(score, size))) == Set.of(top)
    }
  }
}
