// The leaderboard that follows from the facts that one region has learned.
import ./proofs/lists { keeps_its_betters }
import ./ranking { Ranking }
import ./rules { accounts_for, beats, is_in_order, is_top_list, is_valid }
import ./scores { Fact, Player, Removal, Score, TopSize }

part proofs/lifting

pub type Board {
  // Every valid score is kept, since each of those above it could be disqualified.
  by_player: Map<Player, Ranking>,
  bests: Ranking,          // Each player's best valid score.
  removals: Set<Removal>,  // Kept for good, to turn away a score that arrives late or again.
  pub readonly learned: ProofOnly<List<Fact>> = proof_only([]),
}
  // It holds every valid score that it has learned, and no other.
  claim every score: Score {
    is_valid(score, @learned)
      == (@by_player.get(score.player) is some(scores) and scores.has(score))
  }
  claim every player, scores in @by_player {
    every score: Score {
      if scores.has(score) { score.player == player }
    }
  }
  claim every score: Score {
    @bests.has(score) == (@by_player.get(score.player) is some(scores) and scores.is_best(score))
  }
  claim every removal: Removal { @removals.has(removal) == @learned.has(:removal(removal)) }

pub fn Board.new() -> Board {
  claim result.learned.is_empty()

  Board { by_player: Map(), bests: Ranking.new(), removals: Set() }
}

// Facts may come in any order, and more than once.
pub fn Board.learn(edit self, fact: Fact) {
  claim @learned == old @learned + [fact]

  match fact {
    :score(score) => @add(score)
    :removal(:disqualify(score)) => @disqualify(score)
    :removal(:remove_player(player)) => @remove_player(player)
  }
}

pub fn Board.learn_all(edit self, facts: [Fact]) {
  claim @learned == old @learned + facts

  for fact in facts { @learn(fact) }
}

// The best score of each of the best players, in order.
pub fn Board.top(self, size: TopSize) -> List<Score> {
  claim result == @top_list(size)

  @bests.top(size)
}

pub fn Board.listed_count(self, size: TopSize) -> Size {
  claim result == @top_list(size).size

  proof @bests.lists_its_scores_in_order()
  min(@bests.size, size)
}

// The first place is 0.
pub fn Board.listed_at(self, place: Size, size: TopSize) -> Score {
  require place < @listed_count(size)
  claim result == @top_list(size)[place]

  @bests.at(place) else panic("every place on the list has a score")
}

pub fn Board.lists(self, score: Score, size: TopSize) -> Bool {
  claim result == @top_list(size).has(score)

  @bests.has_in_top(score, size)
}

// The only scores that one removal against this player could lift onto the list: the first that
// there's no room for, and the player's second best.
pub fn Board.next_in_line(self, player: Player, size: TopSize) -> List<Score> {
  claim every score: Score { result.has(score) == @is_next_in_line(score, player, size) }

  var next = List<Score>()
  if @bests.at(size) is some(score) { next.push(score) }
  if @by_player.get(player) is some(scores) and scores.at(1) is some(score) { next.push(score) }
  next
}

pub spec fn Board.is_next_in_line(self, score: Score, player: Player, size: TopSize) -> Bool {
  @bests.in_order().get(size) == score
    or (@by_player.get(player) is some(scores) and scores.in_order().get(1) == score)
}

pub spec fn Board.top_list(self, size: TopSize) -> [Score] { @bests.in_order().first_items(size) }

// A board's list is the right one for the facts that it has learned.
pub proof fn Board.is_right(self, size: TopSize) {
  claim is_top_list(@top_list(size), size, @learned)

  @bests.lists_its_scores_in_order()
  prove every score: Score {
    if is_valid(score, @learned) { accounts_for(@top_list(size), size, score) }
  } by {
    @accounts_for_score(size, score)
  }
}

// The best score of this one's player is either on the list or below all of it.
proof fn Board.accounts_for_score(self, size: TopSize, score: Score) {
  require is_valid(score, @learned)
  claim accounts_for(@top_list(size), size, score)

  scores = @by_player[score.player]
  scores.lists_its_scores_in_order()
  @bests.lists_its_scores_in_order()
  best = scores.in_order()[0]
  prove scores.is_best(best)
}

fn Board.add(edit self, score: Score) {
  claim @learned == old @learned + [Fact.score(score)]

  @learned = proof_only(@learned + [Fact.score(score)])
  if @removals.has(:disqualify(score)) or @removals.has(:remove_player(score.player)) { return }

  edit scores = @by_player.get_or_insert(score.player, Ranking.new())
  former = scores.best()
  scores.add(score)
  replace_best(edit @bests, former, scores.best())
}

fn Board.disqualify(edit self, score: Score) {
  claim @learned == old @learned + [Fact.removal(:disqualify(score))]

  @learned = proof_only(@learned + [Fact.removal(:disqualify(score))])
  @removals.add(:disqualify(score))
  edit scores = @by_player.get(score.player) else return
  former = scores.best()
  scores.remove(score)
  replace_best(edit @bests, former, scores.best())
}

fn Board.remove_player(edit self, player: Player) {
  claim @learned == old @learned + [Fact.removal(:remove_player(player))]

  @learned = proof_only(@learned + [Fact.removal(:remove_player(player))])
  @removals.add(:remove_player(player))
  scores = @by_player.swap_remove(player) else return
  replace_best(edit @bests, scores.best(), none)
}

fn replace_best(edit bests: Ranking, former: Score?, current: Score?) {
  claim every score: Score {
    bests.has(score)
      == if former == current {
        (old bests).has(score)
      } else {
        current == score or (former != score and (old bests).has(score))
      }
  }

  if former == current { return }
  if former is some(score) { bests.remove(score) }
  if current is some(score) { bests.add(score) }
}
