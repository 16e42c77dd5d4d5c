// Short ways to write scores and facts in tests.
import ./scores { Fact, Player, Score }

pub const ann = Player(0)
pub const bob = Player(1)
pub const cy = Player(2)

pub fn score_of(player: Player, points: Int, time: Int = 0) -> Score {
  Score { player, points, time, region: 0, serial: 0 }
}

pub fn recorded(scores: [Score]) -> List<Fact> { scores.map(score => Fact.score(score)) }

// Random tests draw from few values, so that ties, repeats and removals that hit are all common.
pub type Few = Int where 0 <= it <= 2

pub type RandomFact =
  | score(player: Few, points: Few)
  | disqualify(player: Few, points: Few)
  | remove_player(player: Few)

// Every score has the same time, unless each player is to have a time of their own.
pub fn fact_of(drawn: RandomFact, has_times: Bool = false) -> Fact {
  match drawn {
    :score(player, points) => :score(drawn_score(player, points, has_times))
    :disqualify(player, points) => :removal(:disqualify(drawn_score(player, points, has_times)))
    :remove_player(player) => :removal(:remove_player(Player(player)))
  }
}

fn drawn_score(player: Few, points: Few, has_times: Bool) -> Score {
  score_of(Player(player), points, time: if has_times { player } else { 0 })
}
