// A set of scores that's kept in the order of a leaderboard.
import sorted { SortedMap }
import ./rules { beats }
import ./scores { Rank, Score, TopSize }

pub type Ranking { by_rank: SortedMap<Rank, Score> }
  claim @by_rank.is_valid()
  claim every entry in @by_rank.entries() { entry.key == entry.value.rank() }

pub spec fn Ranking.has(self, score: Score) -> Bool { @by_rank.has(score.rank()) }

pub spec fn Ranking.in_order(self) -> [Score] { @by_rank.entries().map(entry => entry.value) }

pub proof fn Ranking.lists_its_scores_in_order(self) {
  claim every score: Score { @in_order().has(score) == @has(score) }
  claim every j in 0..@in_order().size {
    every i in 0..j { beats(@in_order()[i], @in_order()[j]) }
  }

  @by_rank.is_ascending_when_valid()
}

pub fn Ranking.new() -> Ranking {
  claim every score: Score { not result.has(score) }

  Ranking { by_rank: SortedMap.new() }
}

pub fn Ranking.add(edit self, score: Score) {
  claim every other: Score { @has(other) == (other == score or (old self).has(other)) }

  _ = @by_rank.put(score.rank(), score)
}

pub fn Ranking.remove(edit self, score: Score) {
  claim every other: Score { @has(other) == (other != score and (old self).has(other)) }

  _ = @by_rank.remove(score.rank())
}

pub spec fn Ranking.is_best(self, score: Score) -> Bool {
  @has(score) and every other: Score { not (@has(other) and beats(other, score)) }
}

pub fn Ranking.best(self) -> Score? {
  claim every score: Score { @is_best(score) == (result == score) }
  claim every score: Score {
    if @has(score) { result is not none }
  }

  @by_rank.first()?.value
}

// The best scores, in order.
pub fn Ranking.top(self, size: TopSize) -> List<Score> {
  claim result == @in_order().first_items(size)

  var top = List<Score>()
  for entry in @by_rank.iter() {
    if top.size == size { break }
    top.push(entry.value)
  }

  top
}

// A list can be long, so this counts the better scores by the block, and doesn't go through them.
pub fn Ranking.has_in_top(self, score: Score, size: TopSize) -> Bool {
  claim result == @in_order().first_items(size).has(score)

  @by_rank.has(score.rank()) and @by_rank.iter().less_than(score.rank()).count() < size
}
