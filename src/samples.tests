// Short ways to write scores and facts in tests.
import ./scores { Fact, Player, Score }

pub const ann = Player(0)
pub const bob = Player(1)
pub const cy = Player(2)

pub fn score_of(player: Player, points: Int, time: Int = 0) -> Score {
  Score { player, points, time, region: 0, serial: 0 }
}

pub fn recorded(scores: [Score]) -> List<Fact> { scores.map(score => Fact.score(score)) }
