// The leaderboard that follows from the facts that one region has learned.
import ./ranking { Ranking }
import ./scores { Fact, Player, Removal, Score, TopSize }

pub type Board {
  // Every valid score is kept, since each of those above it could be disqualified.
  by_player: Map<Player, Ranking>,
  bests: Ranking,          // Each player's best valid score.
  removals: Set<Removal>,  // Kept for good, to turn away a score that arrives late or again.
}

pub fn Board.new() -> Board {
  Board { by_player: Map(), bests: Ranking.new(), removals: Set() }
}

// Facts may come in any order, and more than once.
pub fn Board.learn(edit self, fact: Fact) {
  match fact {
    :score(score) => @add(score)
    :removal(:disqualify(score)) => @disqualify(score)
    :removal(:remove_player(player)) => @remove_player(player)
  }
}

// The best score of each of the best players, in order.
pub fn Board.top(self, size: TopSize) -> List<Score> { @bests.top(size) }

fn Board.add(edit self, score: Score) {
  if @removals.has(:disqualify(score)) or @removals.has(:remove_player(score.player)) { return }

  edit scores = @by_player.get_or_insert(score.player, Ranking.new())
  former = scores.best()
  scores.add(score)
  replace_best(edit @bests, former, scores.best())
}

fn Board.disqualify(edit self, score: Score) {
  @removals.add(:disqualify(score))
  edit scores = @by_player.get(score.player) else return
  former = scores.best()
  scores.remove(score)
  replace_best(edit @bests, former, scores.best())
}

fn Board.remove_player(edit self, player: Player) {
  @removals.add(:remove_player(player))
  scores = @by_player.swap_remove(player) else return
  replace_best(edit @bests, scores.best(), none)
}

fn replace_best(edit bests: Ranking, former: Score?, current: Score?) {
  if former == current { return }
  if former is some(score) { bests.remove(score) }
  if current is some(score) { bests.add(score) }
}
