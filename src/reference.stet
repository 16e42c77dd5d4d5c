// The *expected list*: the one that a single machine with every fact would show. A report heads it
// "all valid scores", and judges the regions' lists by it.
//
// Two modules work it out, and each is proved to meet the definition in rules.stet.
// - This one sorts the whole history each time, and is kept plain so that it's easy to believe. It
//   serves the theorems, the tests, and a season, which only shows its lists once.
// - tracker.stet carries on from its last answer. It serves a scenario, where sorting everything
//   again at each `show` would take minutes.
//
// Neither shares code with the other or with the regions, so that one slip can't change both a list
// and the check on it.
import ./rules { accounts_for, beats, is_in_order, is_top_list, is_valid }
import ./scores { Fact, Player, Removal, Score, TopSize }

pub fn top_list(facts: [Fact], size: TopSize) -> List<Score> {
  claim is_top_list(result, size, facts)

  var top = List<Score>(), listed = Set<Player>()
  ranked = valid_scores(facts)
    .sorted_by(score => (-i128(score.points), score.time, score.region, score.serial, score.player))
  prove every j in 0..ranked.size {
    every i in 0..j { not beats(ranked[j], ranked[i]) }
  }

  for at, score in ranked {
    invariant top.size <= size and is_in_order(top)
    invariant every entry in top { ranked[..at].has(entry) }
    invariant every player: Player {
      listed.has(player) == top.any(entry => entry.player == player)
    }

    invariant every i in 0..at { accounts_for(top, size, ranked[i]) }

    if top.size < size and listed.add(score.player) { top.push(score) }
  }

  top
}

fn valid_scores(facts: [Fact]) -> List<Score> {
  claim every score: Score { result.has(score) == is_valid(score, facts) }

  var scores = List<Score>(), removals = Set<Removal>()
  for at, fact in facts {
    invariant every score: Score { scores.has(score) == facts[..at].has(:score(score)) }
    invariant every removal: Removal { removals.has(removal) == facts[..at].has(:removal(removal)) }

    match fact {
      :score(score) => scores.push(score)
      :removal(removal) => removals.add(removal)
    }
  }

  scores.filter(
    score => not removals.has(:disqualify(score)) and not removals.has(:remove_player(score.player))
  )
}
