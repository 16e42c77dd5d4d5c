// The leaderboard that one machine with every fact would show. The command and the tests judge the
// regions by it, so it's kept plain, and shares none of their code.
import ./scores { Fact, Player, Removal, Score, TopSize }

pub fn top_list(facts: [Fact], size: TopSize) -> List<Score> {
  var recorded = List<Score>(), removals = Set<Removal>()
  for fact in facts {
    match fact {
      :score(score) => recorded.push(score)
      :removal(removal) => removals.add(removal)
    }
  }

  recorded.sort_by(score => (-i128(score.points), score.time, score.region, score.serial))

  var top = List<Score>(), listed = Set<Player>()
  for score in recorded {
    if removals.has(:disqualify(score)) or removals.has(:remove_player(score.player)) { continue }
    if top.size < size and listed.add(score.player) { top.push(score) }
  }

  top
}
