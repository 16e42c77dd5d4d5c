// Tracks the expected list as a scenario's history grows, without starting again each time.
// reference.stet gives the same list, and says why the two are kept apart.
import ./rules { accounts_for, beats, is_in_order, is_top_list, is_valid }
import ./scores { Fact, Player, Removal, Score, TopSize }

// A score isn't looked at until it's the best contender left. Then it's listed, dropped for good if
// it has been struck out, or put in reserve if its player is listed already.
pub type Tracker {
  contenders: Pile = Pile {},
  reserves: Map<Player, Pile> = Map(),
  removals: Set<Removal> = Set(),
  facts_read: Size = 0,
  pub readonly facts: ProofOnly<List<Fact>> = proof_only([]),
}
  claim @facts_read == @facts.size
  claim every removal: Removal { @removals.has(removal) == @facts.has(:removal(removal)) }
  claim keeps_track(@contenders, @reserves, [], @facts)

// True if each valid score is somewhere, none is made up, and each one in reserve is behind one of
// its player's that's in view.
spec fn keeps_track(
  contenders: Pile,
  reserves: Map<Player, Pile>,
  top: [Score],
  facts: [Fact],
) -> Bool {
  (every score: Score {
    if is_valid(score, facts) { is_waiting(score, contenders, reserves) or top.has(score) }
  })
    and (every score: Score {
      if is_waiting(score, contenders, reserves) { facts.has(:score(score)) }
    })
    and every player, pile in reserves {
      every score: Score {
        if pile.has(score) {
          score.player == player and any ahead: Score {
            (contenders.has(ahead) or top.has(ahead))
              and ahead.player == player
              and not beats(score, ahead)
          }
        }
      }
    }
}

spec fn is_waiting(score: Score, contenders: Pile, reserves: Map<Player, Pile>) -> Bool {
  contenders.has(score) or (reserves.get(score.player) is some(pile) and pile.has(score))
}

pub fn Tracker.new() -> Tracker {
  claim result.facts.is_empty()

  Tracker {}
}

// Each history has to carry on from the one before.
pub fn Tracker.top_list(edit self, history: [Fact], size: TopSize) -> List<Score> {
  proved require @facts.is_prefix_of(history)
  claim is_top_list(result, size, history) and @facts == history

  for at in @facts_read..history.size {
    invariant @facts == history[..at]

    @read(history[at])
  }

  @pick(size)
}

fn Tracker.read(edit self, fact: Fact) {
  claim @facts == old @facts + [fact]

  @facts = proof_only(@facts + [fact])
  @facts_read += 1
  match fact {
    :score(score) => @contenders.push(score)
    :removal(removal) => @removals.add(removal)
  }
}

fn Tracker.pick(edit self, size: TopSize) -> List<Score> {
  claim is_top_list(result, size, @facts) and @facts == old @facts

  var top = List<Score>(), listed = Set<Player>()
  while top.size < size {
    invariant top.size <= size and is_in_order(top)
    invariant every entry in top { is_valid(entry, @facts) }
    invariant every player: Player {
      listed.has(player) == top.any(entry => entry.player == player)
    }

    invariant keeps_track(@contenders, @reserves, top, @facts)
    invariant every score: Score {
      if is_waiting(score, @contenders, @reserves) { accounts_for(top, top.size, score) }
    }

    score = @contenders.pop() else break
    if @removals.has(:disqualify(score)) or @removals.has(:remove_player(score.player)) {
      if edit @reserves.get(score.player) is some(pile) and pile.pop() is some(next) {
        @contenders.push(next)
      }
    } else if listed.add(score.player) {
      top.push(score)
    } else {
      @reserves.get_or_insert(score.player, Pile {}).push(score)
    }
  }

  for done, score in top {
    invariant keeps_track(@contenders, @reserves, top[done..], @facts)

    @contenders.push(score)
  }

  top
}

// Scores that come out best first.
type Pile { heap: Heap<Score> = Heap() }
  claim is_heap(@heap.items(), is_better)

spec fn Pile.has(self, score: Score) -> Bool { @heap.items().has(score) }

fn Pile.push(edit self, score: Score) {
  claim every other: Score { @has(other) == (other == score or (old self).has(other)) }

  @heap.push(score, is_better)
}

fn Pile.pop(edit self) -> Score? {
  claim every score: Score { (old self).has(score) == (@has(score) or result == score) }
  claim every score: Score {
    if (old self).has(score) { result is some(best) and not beats(score, best) }
  }

  @heap.pop(is_better)
}

fn is_better(a: Score, b: Score) -> Bool {
  claim result == beats(a, b)

  if a.points != b.points { return a.points > b.points }
  (a.time, a.region, a.serial, a.player) < (b.time, b.region, b.serial, b.player)
}
