// A set of scores that's kept in the order of a leaderboard.
import sorted { SortedMap }
import ./scores { Rank, Score, TopSize }

pub type Ranking { by_rank: SortedMap<Rank, Score> }

pub fn Ranking.new() -> Ranking { Ranking { by_rank: SortedMap.new() } }

pub fn Ranking.add(edit self, score: Score) { _ = @by_rank.put(score.rank(), score) }

pub fn Ranking.remove(edit self, score: Score) { _ = @by_rank.remove(score.rank()) }

pub fn Ranking.best(self) -> Score? { @by_rank.first()?.value }

// The best scores, in order.
pub fn Ranking.top(self, size: TopSize) -> List<Score> {
  var top = List<Score>()
  for entry in @by_rank.iter() {
    if top.size == size { break }
    top.push(entry.value)
  }

  top
}
