// Lemmas about any lists that are in a leaderboard's order, whoever holds them.
import ../rules { accounts_for, beats, is_in_order }
import ../scores { Player, Score }

pub spec fn start_alike(a: [Score], b: [Score], count: Int) -> Bool {
  count <= a.size and count <= b.size and every i in 0..count { a[i] == b[i] }
}

// If two lists start alike, and one accounts for the other's next score, then its own next score is
// at least as good.
pub proof fn next_is_no_worse(a: [Score], b: [Score], size: Int, at: Int) {
  require is_in_order(a), is_in_order(b), 0 <= at < a.size <= size
  require start_alike(a, b, at), accounts_for(b, size, a[at])
  claim at < b.size and not beats(a[at], b[at])
}

// Two lists that each do right by the other's scores are the same list.
pub proof fn lists_are_equal(a: [Score], b: [Score], size: Int, done: Int) {
  require is_in_order(a), is_in_order(b), a.size <= size, b.size <= size
  require every score in a { accounts_for(b, size, score) }
  require every score in b { accounts_for(a, size, score) }
  require done >= 0, start_alike(a, b, done)
  claim a == b
  decreases a.size - done

  // Each list's next score is at least as good as the other's, so they're the same score.
  if done < a.size { next_is_no_worse(a, b, size, done) }
  if done < b.size { next_is_no_worse(b, a, size, done) }  // This is the other way round.
  if done < b.size { lists_are_equal(a, b, size, done + 1) }
}

// If a later list accounts for all of an earlier one, then a score on it can't have been left off
// the earlier one for being too low.
pub proof fn was_listed(earlier: [Score], later: [Score], size: Int, at: Int) {
  require is_in_order(earlier), is_in_order(later), 0 <= at < later.size <= size
  require accounts_for(earlier, size, later[at])
  require every entry in earlier { accounts_for(later, size, entry) }
  claim earlier.has(later[at])

  // Otherwise more players would have beaten it than there are places above it.
  if earlier.size == size and earlier.all(entry => beats(entry, later[at])) {
    above = later[..at].map(entry => entry.player)
    prove every entry in earlier { above.has(entry.player) }
    pigeonhole(earlier, entry => entry.player, above)
  }
}

// All the scores that were above this one still are, apart from the player's.
pub proof fn keeps_its_betters(then: [Score], now: [Score], player: Player, was: Int, place: Int) {
  require is_in_order(then), is_in_order(now)
  require every score in then { score.player == player or now.has(score) }
  require 0 <= was < then.size, 0 <= place < now.size, then[was] == now[place]
  claim was <= place or (was == place + 1 and then[..was].any(score => score.player == player))
  decreases was

  if was == 0 { return }
  above = if then[was - 1].player == player { was - 2 } else { was - 1 }
  if above >= 0 and now.find(then[above]) is some(higher) {
    keeps_its_betters(then, now, player, above, higher)
  }
}
