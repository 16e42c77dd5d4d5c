// The steps of a random run of a simulation, and how to take them.
//
// Each case of a variant is drawn about as often as any other, so the nesting of these types sets
// the mix. A Step is one of eight kinds, all equally common.
import ./samples { Few }
import ./scores { Fact, Player, Score }
import ./simulation { Simulation }

// A region or a player, taken modulo the number of regions. That's fair for three, and for five.
type Place = Int where 0 <= it < 15

pub type Step<E> = play(Play<E>) | outage(Outage)

pub type Play<E> =
  | record(Place, player: Place, points: Few)
  | disqualify(Place, pick: u8)
  | remove_player(Place, player: Few)
  | exchange(E)

pub type Outage = stop(Place) | restart(Place) | cut(Place, Place) | mend(Place, Place)

// Each test has its own way to run the network.
pub trait Exchange { run(self, edit simulation: Simulation) }

pub fn take_step<E: Exchange>(edit simulation: Simulation, step: Step<E>) {
  match step {
    :play(play) => take_play(edit simulation, play)
    :outage(outage) => take_outage(edit simulation, outage)
  }
}

// A play in a stopped region is skipped.
pub fn take_play<E: Exchange>(edit simulation: Simulation, play: Play<E>) {
  count = simulation.cluster.regions.size
  if play is :record(place, _, _) | :disqualify(place, _) | :remove_player(place, _)
      and not simulation.is_running(place % count) {
    return
  }

  match play {
    :record(place, player, points) =>
      _ = simulation.record(place % count, Player(player % count), points, time: 0)
    :disqualify(place, pick) => if picked_score(simulation.cluster.history, pick) is some(score) {
      simulation.remove(place % count, :disqualify(score))
    }
    :remove_player(place, player) =>
      simulation.remove(place % count, :remove_player(Player(player)))
    :exchange(exchange) => exchange.run(edit simulation)
  }
}

pub fn take_outage(edit simulation: Simulation, outage: Outage) {
  count = simulation.cluster.regions.size
  match outage {
    :stop(place) => simulation.stop(place % count)
    :restart(place) => simulation.restart(place % count)
    :cut(a, b) => simulation.cut(a % count, b % count)
    :mend(a, b) => simulation.mend(a % count, b % count)
  }
}

// Returns none if the pick falls on a removal, or nothing has happened yet.
pub fn picked_score(history: [Fact], pick: u8) -> Score? {
  if history.get(pick % max(history.size, 1)) is some(:score(score)) { score } else { none }
}
