// Runs a cluster in rounds, on a network that loses, delays and repeats messages, and whose regions
// and links can go down. The same seed gives the same run.
import random
import ./cluster { Cluster, Message }
import ./outages { Outages }
import ./scores { Player, Removal, Score, TopSize }
import ./traffic { Traffic }

// Every round has a message for each pair of regions, so their number needs a bound.
pub type RegionCount = Int where 1 <= it <= 1000

// A fault is never certain, so that exchanges always settle in the end.
pub type Percent = Int where 0 <= it <= 99

// The chance that each of these happens to a message in a round.
pub data Faults { loss: Percent = 0, delay: Percent = 0, repeat: Percent = 0 }

pub type Simulation {
  pub faults: Faults = Faults {},
  pub readonly cluster: Cluster,
  pub readonly traffic: Traffic = Traffic.new(),
  pub readonly rounds: Int = 0,
  pub readonly restarts: Int = 0,
  pub readonly outages: Outages = Outages.new(),
  rng: random.Rng,
}

pub fn Simulation.new(region_count: RegionCount, top_size: TopSize, seed: Int) -> Simulation {
  Simulation { cluster: Cluster(region_count, top_size), rng: random.new(seed) }
}

pub fn Simulation.is_running(self, region: Size) -> Bool { @outages.is_running(region) }

pub fn Simulation.record(edit self, region: Size, player: Player, points: Int, time: Int) -> Score {
  require @is_running(region)

  @cluster.record(region, player, points, time)
}

pub fn Simulation.remove(edit self, region: Size, removal: Removal) {
  require @is_running(region)

  @cluster.remove(region, removal)
}

pub fn Simulation.stop(edit self, region: Size) { @outages.stop(region) }

// Starts a region from its disk, whether it was stopped or running.
pub fn Simulation.restart(edit self, region: Size) {
  @outages.start(region)
  @cluster.restart(region)
  @restarts += 1
}

pub fn Simulation.cut(edit self, a: Size, b: Size) { @outages.cut(a, b) }

pub fn Simulation.mend(edit self, a: Size, b: Size) { @outages.mend(a, b) }

// Each running region makes its offers, and the network does what it will with every message.
pub fn Simulation.run_round(edit self) {
  @rounds += 1
  for from in 0..@cluster.regions.size {
    if @is_running(from) { @send_offers(from) }
  }

  // The messages before `at` stay in flight for the next round. Receipts join those after it.
  var at = 0
  while at < @cluster.in_flight.size {
    if @happens(@faults.delay) or @transmit(at) { at += 1 } else { @cluster.drop(at) }
  }
}

// Runs rounds until the regions that can reach each other have nothing left to offer.
pub fn Simulation.settle(edit self) {
  while @can_make_progress() { @run_round() }
}

fn Simulation.send_offers(edit self, from: Size) {
  for to in 0..@cluster.regions.size {
    if to != from and @cluster.send_offer(from, to) is some(message) { @traffic.note_sent(message) }
  }

  @traffic.note_offers_done(from, recorded: @cluster.regions[from].disk.scores.size)
}

// Delivers or loses a message, and returns true if it's going to arrive again.
fn Simulation.transmit(edit self, index: Size) -> Bool {
  Message { from, to, .. } = @cluster.in_flight[index]
  if not @outages.can_reach(from, to) or @happens(@faults.loss) {
    @traffic.note_lost()
    return false
  }

  if @cluster.deliver(index) is some(reply) { @traffic.note_sent(reply) }
  @happens(@faults.repeat)
}

fn Simulation.happens(edit self, chance: Percent) -> Bool { @rng.below(100) < chance }

fn Simulation.can_make_progress(self) -> Bool {
  any from, sender in @cluster.regions {
    @is_running(from) and any to in 0..@cluster.regions.size {
      to != from and @outages.can_reach(from, to) and sender.offer_for(to) is not none
    }
  }
}
