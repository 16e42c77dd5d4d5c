// Runs a cluster in rounds, on a network that loses, delays and repeats messages, and whose regions
// and links can go down. The same seed gives the same run.
import random
import ./cluster { Cluster, Message, Packet }
import ./outages { Outages }
import ./ranking { list_passes }
import ./releases { lifts_no_others }
import ./scores { Fact, Player, Removal, Score, TopSize }
import ./traffic { Traffic }

part proofs/delivery

// Every round has a message for each pair of regions, so their number needs a bound.
pub type RegionCount = Int where 1 <= it <= 1000

// A fault is never certain, so that exchanges always settle in the end.
pub type Percent = Int where 0 <= it <= 99

// The chance that each of these happens to a message in a round.
pub data Faults { loss: Percent = 0, delay: Percent = 0, repeat: Percent = 0 }

pub type Simulation {
  pub faults: Faults = Faults {},
  pub readonly cluster: Cluster,
  pub readonly traffic: Traffic = Traffic.new(),
  pub readonly rounds: Int = 0,
  pub readonly restarts: Int = 0,
  pub readonly outages: Outages = Outages.new(),
  rng: random.Rng,
}
  // The messages that count as lost are those that were sent, never arrived and never will.
  claim @traffic.lost == @traffic.messages - @cluster.arrived.count - @cluster.on_their_way()
  // The history holds the scores and removals that it was given, and nothing else changes it.
  claim every method except [record, remove] { @cluster.history == old @cluster.history }
  // An outage begins and ends only when it's told to.
  claim every method except [stop, restart] { @outages.has_same_stops(old @outages) }
  claim every method except [cut, mend] { @outages.has_same_cuts(old @outages) }
  claim every method except [restart] {
    every id, region in @cluster.regions { region.keeps_receipts_of((old @cluster).regions[id]) }
  }
  claim every method { leaves_stopped_regions(@outages, old @cluster, @cluster) }
  claim every method except [record, remove, restart] { respects(@outages, old @cluster, @cluster) }
  // News doesn't circle for ever. Once it's quiet, nothing more arrives until something changes.
  claim every method except [record, remove, restart] {
    stays_quiet(@outages, old @cluster, @cluster)
  }

// Nothing happens to a region while it's stopped.
spec fn leaves_stopped_regions(outages: Outages, earlier: Cluster, now: Cluster) -> Bool {
  now.regions.size == earlier.regions.size and every id, region in now.regions {
    if outages.is_stopped(id) { identical(region, earlier.regions[id]) }
  }
}

// Only messages have passed, and none that an outage rules out.
spec fn respects(outages: Outages, earlier: Cluster, now: Cluster) -> Bool {
  now.continues(earlier)
    and leaves_stopped_regions(outages, earlier, now)
    and stopped_regions_are_silent(outages, earlier, now)
    and (now.relays or no_fact_crosses_a_cut(outages, earlier, now))
    and no_receipt_crosses_a_cut(outages, earlier, now)
}

spec fn is_blocked(message: Message, outages: Outages) -> Bool {
  outages.is_stopped(message.to) or outages.is_cut(message.from, message.to)
}

spec fn can_deliver(cluster: Cluster, index: Int, outages: Outages) -> Bool {
  cluster.in_flight.get(index) is some(packet) and not is_blocked(packet.message, outages)
}

// True if no message can arrive, whether it has been sent yet or not.
spec fn is_quiet(outages: Outages, cluster: Cluster) -> Bool {
  cluster.owes_no_message_on_working_links(outages)
    and every packet in cluster.in_flight { is_blocked(packet.message, outages) }
}

spec fn stays_quiet(outages: Outages, earlier: Cluster, now: Cluster) -> Bool {
  if is_quiet(outages, earlier) {
    is_quiet(outages, now)
      and now.arrived.count == earlier.arrived.count
      and now.has_only_sent_since(earlier)
  }
}

spec fn stopped_regions_are_silent(outages: Outages, earlier: Cluster, now: Cluster) -> Bool {
  every packet in now.in_flight {
    earlier.carries(packet.message) or not outages.is_stopped(packet.message.from)
  }
}

spec fn no_fact_crosses_a_cut(outages: Outages, earlier: Cluster, now: Cluster) -> Bool {
  now.regions.size == earlier.regions.size and every id, region in now.regions {
    every fact: Fact {
      if region.knows(fact) and not earlier.regions[id].knows(fact) {
        any peer, source in earlier.regions {
          source.is_source_of(fact) and not outages.is_cut(peer, id)
        }
      }
    }
  }
}

spec fn no_receipt_crosses_a_cut(outages: Outages, earlier: Cluster, now: Cluster) -> Bool {
  now.regions.size == earlier.regions.size and every id, region in now.regions {
    every peer, confirmed in region.confirmed {
      if outages.is_cut(peer, id) { identical(confirmed, earlier.regions[id].confirmed[peer]) }
    }
  }
}

pub spec fn Simulation.all_are_running(self) -> Bool {
  every region in 0..@cluster.regions.size { not @outages.is_stopped(region) }
}

pub spec fn Simulation.is_all_up(self) -> Bool {
  @all_are_running() and every a in 0..@cluster.regions.size {
    every b in 0..@cluster.regions.size { not @outages.is_cut(a, b) }
  }
}

spec fn Simulation.is_perfect(self) -> Bool { @is_all_up() and @faults == Faults {} }

// True if no message has been lost since then, and none is still in flight.
spec fn Simulation.is_clean_since(self, earlier: Simulation) -> Bool {
  @traffic.lost == earlier.traffic.lost and @cluster.in_flight.is_empty()
}

spec fn Simulation.is_silent_since(self, earlier: Simulation) -> Bool {
  @traffic.sent == earlier.traffic.sent and @cluster.in_flight == earlier.cluster.in_flight
}

pub fn Simulation.new(
  region_count: RegionCount,
  top_size: TopSize,
  seed: Int,
  relays: Bool = false,
) -> Simulation {
  claim result.cluster.regions.size == region_count and result.cluster.top_size == top_size
  claim result.cluster.history.is_empty() and result.cluster.relays == relays

  Simulation { cluster: Cluster(region_count, top_size, relays), rng: random.new(seed) }
}

pub fn Simulation.is_running(self, region: Size) -> Bool { @outages.is_running(region) }

pub fn Simulation.record(edit self, region: Size, player: Player, points: Int, time: Int) -> Score {
  require @is_running(region)
  claim (result.region, result.player, result.points, result.time) == (region, player, points, time)
  claim @cluster.history == old @cluster.history + [Fact.score(result)]
  claim not (old @cluster.history).has(:score(result))

  @cluster.record(region, player, points, time)
}

pub fn Simulation.remove(edit self, region: Size, removal: Removal) {
  require @is_running(region)
  claim @cluster.history == old @cluster.history + [Fact.removal(removal)]
  claim @cluster.regions[region].knows(:removal(removal))

  // Each held-back score that this lifts is noted, and no score is unless it was held back.
  spec was = (old @cluster).regions[region]
  claim every score in @cluster.regions[region].top_list() {
    if was.holds_back(score) { @traffic.releases.noted_next_in_line.has(score) }
  }

  claim every score in @traffic.releases.noted_next_in_line {
    was.holds_back(score) or (old @traffic).releases.noted_next_in_line.has(score)
  }

  @traffic.releases.note_before_removal(@cluster.regions[region], removal)
  @cluster.remove(region, removal)
  proof lifts_no_others(was, removal, @cluster.regions[region])
}

pub fn Simulation.stop(edit self, region: Size) {
  claim @outages.is_stopped(region)

  @outages.stop(region)
}

// Starts a region from its disk, whether it was stopped or running.
pub fn Simulation.restart(edit self, region: Size) {
  claim not @outages.is_stopped(region) and @cluster.regions[region].has_no_receipts()
  claim @cluster.differs_only_in(region, old @cluster)

  @outages.start(region)
  @cluster.restart(region)
  @restarts += 1
}

pub fn Simulation.cut(edit self, a: Size, b: Size) {
  claim @outages.is_cut(a, b)

  @outages.cut(a, b)
}

pub fn Simulation.mend(edit self, a: Size, b: Size) {
  claim not @outages.is_cut(a, b)

  @outages.mend(a, b)
}

// Each running region sends its offers and bulletins, and the network does what it will with every
// message.
pub fn Simulation.run_round(edit self) {
  spec left = (old @cluster).exchanges_left()

  // No fault undoes any progress, and a round that happens to escape them all makes some.
  claim @cluster.exchanges_left() <= left
  claim if @all_are_running() and @is_clean_since(old self) {
    @cluster.exchanges_left() <= max(left - 1, 0)
  }

  // The network has no faults but those that it was given.
  claim if @is_perfect() { @is_clean_since(old self) }

  // Once no message is owed or in flight, it sends nothing more.
  claim if (old @cluster).owes_no_message_on_any_link() and (old @cluster.in_flight).is_empty() {
    @is_silent_since(old self)
  }

  // A list can be long, so a region doesn't go through its own again for each of its peers.
  claim list_passes() <= @cluster.passes_per_round()

  // Relayed news may go round a cut link, but no message of any kind crosses one.
  claim before Cluster.deliver(cluster, at) { can_deliver(cluster, at, old @outages) }

  claim @rounds == old @rounds + 1
  claim terminates

  spec start = @cluster
  @rounds += 1
  @send_all_offers()
  if @cluster.relays { @send_all_bulletins() }
  spec posted = @cluster
  @carry_messages()
  proof @cluster.runs_out_of_offers(start)
  prove if @all_are_running() and @is_clean_since(old self) {
    @cluster.has_exchanged_since(start)
  } by {
    completes_exchange(start, posted, @cluster)
  }
}

// Runs rounds until the regions that can reach each other have nothing left to send.
pub fn Simulation.settle(edit self) {
  claim @cluster.owes_no_message_on_working_links(@outages)
  claim if @is_all_up() { @cluster.owes_no_offer_on_any_link() }

  // On a perfect network it never starts a third round, whatever went wrong before, unless it
  // has bulletins to send.
  claim before Simulation.run_round(now) {
    if (old self).is_perfect() and not now.cluster.relays { now.rounds < old @rounds + 2 }
  }

  while @has_message_for_working_link() {
    invariant identical(@outages, old @outages) and respects(@outages, old @cluster, @cluster)
    invariant if (old self).is_perfect() and not @cluster.relays {
      @rounds + @cluster.exchanges_left() <= old @rounds + 2
    }

    @run_round()
  }
}

fn Simulation.send_all_offers(edit self) {
  claim list_passes() <= @cluster.regions.size
  claim only_adds_messages(old @cluster, @cluster) and @traffic.lost == old @traffic.lost
  claim if (old @cluster).owes_no_offer_on_any_link() { @is_silent_since(old self) }
  claim every from in 0..@cluster.regions.size {
    @outages.is_stopped(from) or has_offered_to_all(@cluster, from)
  }

  for from in 0..@cluster.regions.size {
    invariant every id in 0..from { @outages.is_stopped(id) or has_offered_to_all(@cluster, id) }

    if @is_running(from) { @send_offers(from) }
  }
}

fn Simulation.send_offers(edit self, from: Size) {
  proved require not @outages.is_stopped(from)
  claim list_passes() <= 1
  claim only_adds_messages(old @cluster, @cluster) and @traffic.lost == old @traffic.lost
  claim if (old @cluster).owes_no_offer_on_any_link() { @is_silent_since(old self) }
  claim has_offered_to_all(@cluster, from)

  for message in @cluster.send_offers(from) { @traffic.note_sent(message) }
  @traffic.releases.note_before_deliveries(@cluster.regions[from])
}

fn Simulation.send_all_bulletins(edit self) {
  proved require @cluster.relays
  claim list_passes() <= @cluster.regions.size
  claim only_adds_messages(old @cluster, @cluster) and @traffic.lost == old @traffic.lost
  claim if (old @cluster).owes_no_message_on_any_link() { @is_silent_since(old self) }

  for from in 0..@cluster.regions.size {
    invariant identical(@outages, old @outages) and respects(@outages, old @cluster, @cluster)
    invariant stays_quiet(@outages, old @cluster, @cluster)

    if @is_running(from) { @send_bulletins(from) }
  }
}

fn Simulation.send_bulletins(edit self, from: Size) {
  proved require @cluster.relays and not @outages.is_stopped(from)
  claim list_passes() <= 1
  claim only_adds_messages(old @cluster, @cluster) and @traffic.lost == old @traffic.lost
  claim if (old @cluster).owes_no_message_on_any_link() { @is_silent_since(old self) }

  for message in @cluster.send_bulletins(from) { @traffic.note_sent(message) }
}

fn Simulation.carry_messages(edit self) {
  claim before Cluster.deliver(cluster, index) { can_deliver(cluster, index, old @outages) }
  claim if @traffic.lost == old @traffic.lost { loses_no_offer(old @cluster, @cluster) }
  claim if @is_perfect() { @is_clean_since(old self) }
  claim if (old @cluster.in_flight).is_empty() { @is_silent_since(old self) }

  // The messages before `at` stay in flight for the next round. Receipts join those after it.
  var at = 0
  while at < @cluster.in_flight.size {
    invariant identical(@outages, old @outages) and respects(@outages, old @cluster, @cluster)
    invariant stays_quiet(@outages, old @cluster, @cluster)
    invariant 0 <= at <= @cluster.in_flight.size  // The proof is slow to find without this.
    invariant @traffic.lost >= old @traffic.lost
    invariant if @is_perfect() { at == 0 and @traffic.lost == old @traffic.lost }

    // Only a message that's lost can take an offer out of the exchange.
    invariant if @traffic.lost == old @traffic.lost { loses_no_offer(old @cluster, @cluster) }
    decreases work_left(@cluster.in_flight[at..])

    spec waiting = @cluster
    stays = @happens(@faults.delay) or @transmit(at)
    proof nears_the_end(waiting.in_flight, @cluster.in_flight, at)

    // A delivery only moves an offer on, to its receipt or to being confirmed.
    prove if @traffic.lost == old @traffic.lost { loses_no_offer(old @cluster, @cluster) } by {
      delivering_loses_nothing(old @cluster, waiting, @cluster, at)
    }

    spec carried = @cluster
    if stays {
      at += 1
    } else {
      @drop(at)

      // If that lost nothing, the message had arrived, and so its offer had moved on.
      prove if @traffic.lost == old @traffic.lost { loses_no_offer(old @cluster, @cluster) } by {
        dropping_loses_nothing(old @cluster, carried, @cluster)
      }
    }
  }
}

// Tries to deliver a message, and returns true if it's going to arrive again.
fn Simulation.transmit(edit self, index: Size) -> Bool {
  require index < @cluster.in_flight.size
  claim adds_at_most_a_reply(old @cluster.in_flight, @cluster.in_flight, index)
  claim @cluster.in_flight == old @cluster.in_flight
    or has_acted_on(@cluster, @cluster.in_flight[index].message)
  claim @traffic.lost == old @traffic.lost
  claim if @is_perfect() { @cluster.in_flight[index].has_arrived and not result }

  Message { from, to, .. } = @cluster.in_flight[index].message
  if not @outages.can_reach(from, to) or @happens(@faults.loss) { return false }

  if @cluster.deliver(index) is some(reply) { @traffic.note_sent(reply) }
  @happens(@faults.repeat)
}

// Dropping a repeat loses nothing, since its message has arrived.
fn Simulation.drop(edit self, index: Size) {
  require index < @cluster.in_flight.size
  claim work_left(@cluster.in_flight[index..]) == work_left((old @cluster).in_flight[index + 1..])
  claim @traffic.lost > old @traffic.lost
    or (@traffic.lost == old @traffic.lost and drops_only_what_arrived(old @cluster, @cluster))

  if not @cluster.in_flight[index].has_arrived { @traffic.note_lost() }
  @cluster.drop(index)
  proof dropping_leaves_the_rest((old @cluster).in_flight, @cluster.in_flight, index)
}

fn Simulation.happens(edit self, chance: Percent) -> Bool { @rng.below(100) < chance }

// True if a running region has an offer or a bulletin for a running peer, over an uncut link.
pub fn Simulation.has_message_for_working_link(self) -> Bool {
  claim result == not @cluster.owes_no_message_on_working_links(@outages)
  claim if @is_all_up() { result == not @cluster.owes_no_message_on_any_link() }
  claim list_passes() <= @cluster.passes_per_round()

  @has_offer_for_working_link() or (@cluster.relays and @has_bulletin_for_working_link())
}

fn Simulation.has_offer_for_working_link(self) -> Bool {
  claim result == any from, sender in @cluster.regions {
    any to in 0..@cluster.regions.size {
      @outages.links(from, to) and from != to and not sender.owes_no_offer_to(to)
    }
  }

  any from, sender in @cluster.regions {
    @is_running(from)
      and any to, offer in sender.offers() { offer is not none and @outages.can_reach(from, to) }
  }
}

fn Simulation.has_bulletin_for_working_link(self) -> Bool {
  claim result == any from, sender in @cluster.regions {
    any to in 0..@cluster.regions.size {
      @outages.links(from, to) and not sender.owes_no_bulletin_to(to)
    }
  }

  any from, sender in @cluster.regions {
    @is_running(from) and any to, parcels in sender.bulletins() {
      not parcels.is_empty() and @outages.can_reach(from, to)
    }
  }
}
