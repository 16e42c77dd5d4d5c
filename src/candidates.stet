// Chooses the score that a scenario's `disqualify` line takes. The line only gives a player and
// points, which several scores may have.
import ./ranking { Ranking }
import ./scores { Fact, Player, Score }

// The scores that no line has disqualified yet.
pub type Candidates {
  pub readonly region_count: Size,
  // By region, player and points. Those tie, so the best of them is the oldest.
  by_key: Map<(Size, Player, Int), Ranking> = Map(),
}
  claim every key, scores in @by_key {
    every score: Score {
      if scores.has(score) { key_of(score) == key and score.region < @region_count }
    }
  }

fn key_of(score: Score) -> (Size, Player, Int) { (score.region, score.player, score.points) }

pub spec fn Candidates.has(self, score: Score) -> Bool {
  @by_key.get(key_of(score)) is some(scores) and scores.has(score)
}

pub spec fn is_candidate(score: Score, facts: [Fact]) -> Bool {
  facts.has(:score(score)) and not facts.has(:removal(:disqualify(score)))
}

// Of a player's equal scores, a region disqualifies its own before any other's, and otherwise the
// older one.
pub spec fn goes_no_later(score: Score, other: Score, region: Size) -> Bool {
  if (score.region == region) == (other.region == region) {
    score.time <= other.time
  } else {
    score.region == region
  }
}

pub spec fn is_first_to_go(score: Score, region: Size, facts: [Fact]) -> Bool {
  is_candidate(score, facts) and every other: Score {
    if is_candidate(other, facts) and (other.player, other.points) == (score.player, score.points) {
      goes_no_later(score, other, region)
    }
  }
}

pub fn Candidates.new(region_count: Size) -> Candidates {
  claim result.region_count == region_count and every score: Score { not result.has(score) }

  Candidates { region_count }
}

pub fn Candidates.add(edit self, score: Score) {
  proved require score.region < @region_count
  claim every other: Score { @has(other) == (other == score or (old self).has(other)) }

  @by_key.get_or_insert(key_of(score), Ranking.new()).add(score)
}

pub fn Candidates.remove(edit self, score: Score) {
  claim every other: Score { @has(other) == (other != score and (old self).has(other)) }

  @by_key[key_of(score)].remove(score)
}

// The score that this region disqualifies, or none if no such score is left.
pub fn Candidates.choose(self, region: Size, player: Player, points: Int) -> Score? {
  claim if result is some(chosen) { @has_match(chosen, player, points) }
  claim every score: Score {
    if @has_match(score, player, points) {
      result is some(chosen) and goes_no_later(chosen, score, region)
    }
  }

  @oldest_in(region, player, points) else @oldest_anywhere(player, points)
}

pub spec fn Candidates.has_match(self, score: Score, player: Player, points: Int) -> Bool {
  @has(score) and (score.player, score.points) == (player, points)
}

fn Candidates.oldest_in(self, region: Size, player: Player, points: Int) -> Score? {
  claim if result is some(oldest) {
    @has_match(oldest, player, points) and oldest.region == region
  }

  claim every score: Score {
    if @has_match(score, player, points) and score.region == region {
      result is some(oldest) and oldest.time <= score.time
    }
  }

  scores = try @by_key.get((region, player, points))
  scores.best()
}

fn Candidates.oldest_anywhere(self, player: Player, points: Int) -> Score? {
  claim if result is some(oldest) { @has_match(oldest, player, points) }
  claim every score: Score {
    if @has_match(score, player, points) { result is some(oldest) and oldest.time <= score.time }
  }

  var oldest: Score? = none
  for region in 0..@region_count {
    invariant every score: Score {
      if @has_match(score, player, points) and score.region < region {
        oldest is some(found) and found.time <= score.time
      }
    }

    score = @oldest_in(region, player, points) else continue
    if oldest is some(other) and other.time <= score.time { continue }
    oldest = score
  }

  oldest
}
