// What a right leaderboard is, in the spec's own terms. The claims of the other modules use these
// definitions, and no code does.
import ./scores { Fact, Score }

// More points win. A tie goes to the earlier score, and then by where it was recorded.
pub spec fn beats(a: Score, b: Score) -> Bool {
  if a.points != b.points { return a.points > b.points }
  if a.time != b.time { return a.time < b.time }
  if a.region != b.region { return a.region < b.region }
  if a.serial != b.serial { return a.serial < b.serial }
  a.player < b.player
}

pub spec fn is_struck_out(score: Score, facts: [Fact]) -> Bool {
  facts.has(:removal(:disqualify(score))) or facts.has(:removal(:remove_player(score.player)))
}

pub spec fn is_valid(score: Score, facts: [Fact]) -> Bool {
  facts.has(:score(score)) and not is_struck_out(score, facts)
}

// A list does right by a score if it has that score or a better one by the same player, or else is
// full of better ones.
pub spec fn accounts_for(top: [Score], size: Int, score: Score) -> Bool {
  top.any(entry => entry.player == score.player and not beats(score, entry))
    or (top.size == size and top.all(entry => beats(entry, score)))
}

// Best first, and no player twice.
pub spec fn is_in_order(top: [Score]) -> Bool {
  every j in 0..top.size {
    every i in 0..j { beats(top[i], top[j]) and top[i].player != top[j].player }
  }
}

pub spec fn is_top_list(top: [Score], size: Int, facts: [Fact]) -> Bool {
  top.size <= size
    and is_in_order(top)
    and (every entry in top { is_valid(entry, facts) })
    and every score: Score {
      if is_valid(score, facts) { accounts_for(top, size, score) }
    }
}
