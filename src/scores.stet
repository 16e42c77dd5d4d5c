// Scores, the removals that strike them out, and the order of a leaderboard.

pub type Player = distinct Int
pub type TopSize = Int where it >= 1  // How many places a list has.

// One result of one game. No two scores have the same region and serial.
pub data Score {
  player: Player,
  points: Int,
  time: Int,     // By its region's clock. It only breaks ties, so the clocks needn't agree.
  region: Size,  // The region that recorded it.
  serial: Size,  // How many scores that region had recorded before it.
}

// Both kinds are permanent, and also cover a score that arrives after them.
pub type Removal = disqualify(Score) | remove_player(Player)

pub fn Removal.player(self) -> Player {
  match self {
    :disqualify(score) => score.player
    :remove_player(player) => player
  }
}

// Something that happened in one region. A leaderboard depends on which facts there are, and not on
// their order or on how often each one is repeated.
pub type Fact = score(Score) | removal(Removal)

// A score's place in the order of a leaderboard. The better score has the lower rank, and different
// scores never have the same one.
pub data Rank { reversed_points: Int, time: Int, region: Size, serial: Size, player: Player }

Rank is Ordered

pub fn Score.rank(self) -> Rank {
  // Plain negation would overflow on the lowest Int.
  reversed_points = -1 - @points
  Rank { reversed_points, time: @time, region: @region, serial: @serial, player: @player }
}
