// All the regions, and the messages between them. The caller plays the network, and may deliver any
// message at any time, as often as it likes, or never.
//
// The main theorem is `agrees_once_settled`, at the top of cluster/guarantees.stet. This file has
// what happens within one region, and cluster/messages.stet has what passes between them.
import bytes { Bytes }
import ./outages { Outages }
import ./proofs/lists { lists_are_equal, next_is_no_worse, start_alike, was_listed }
import ./ranking { list_passes }
import ./reference
import ./region { Offer, Receipt, Region }
import ./relay { Archive, Holding, Parcel, Topic, topic_of }
import ./rules { accounts_for, beats, is_in_order, is_top_list, is_valid }
import ./scores { Fact, Player, Removal, Score, TopSize }

part cluster/guarantees, cluster/invariants, cluster/messages, cluster/owed
part proofs/agreement, proofs/filing, proofs/groups, proofs/keeping
part proofs/messaging, proofs/settling

pub type Cluster {
  pub readonly top_size: TopSize,
  pub readonly relays: Bool,
  pub readonly regions: List<Region>,
  pub readonly in_flight: List<Packet> = [],
  // How many messages have arrived, once or more.
  pub readonly arrived: ProofOnly<Tally> = proof_only(Tally { count: 0 }),
  // All that has happened anywhere. It's for judging the regions, and none of them sees it.
  pub readonly history: List<Fact> = [],
}
  claim every id, region in @regions {
    (region.id, region.top_size, region.confirmed.size) == (id, @top_size, @regions.size)
      and region.relays == @relays
  }
  // No region makes anything up.
  claim every region in @regions {
    every fact: Fact {
      if region.knows(fact) { @history.has(fact) }
    }
  }
  // Nothing is ever lost: each score and removal is still on the disk of the region that it began
  // in.
  claim every fact in @history { is_at_home(fact, @regions) }
  // No other region knows of a held-back score, or hears of a kept disqualification.
  claim every region in @regions { knows_no_secret(region, @regions) }
  // A region only believes that a peer has something if it does.
  claim every sender in @regions {
    every peer, confirmed in sender.confirmed {
      peer < @regions.size
        and has_scores(@regions[peer], sender, confirmed.serials.keys())
        and has_removals(@regions[peer], sender, confirmed.removal_count)
    }
  }
  claim every carrier in @regions {
    every peer, region in @regions {
      every topic: Topic {
        carrier.ledger.held(topic, peer) <= region.disk.archive.count(topic)
      }
    }
  }
  // However far news has come, it's what its source has.
  claim every region in @regions { is_faithful(region.disk.archive, @regions) }
  // A region that relays can pass on all that it has received.
  claim if @relays {
    every region in @regions { has_filed_all(region) }
  }
  claim every packet in @in_flight { is_truthful(packet.message, @regions) }
  // Whatever happens next, no region forgets anything.
  claim every method {
    (old @history).is_prefix_of(@history)
      and @regions.size == old @regions.size
      and every id, region in @regions { region.follows((old @regions)[id]) }
  }
  // No offer goes out with a score that's off its sender's list, or that the peer has confirmed.
  claim every method {
    every packet in @in_flight {
      if packet.message.body is :offer(offer) and not (old self).carries(packet.message) {
        @regions[packet.message.from].should_offer(packet.message.to, offer)
      }
    }
  }
  // Nor does a bulletin.
  claim every method {
    every packet in @in_flight {
      if packet.message.body is :bulletin(parcels) and not (old self).carries(packet.message) {
        every parcel in parcels {
          @regions[packet.message.from].should_relay(packet.message.to, parcel)
        }
      }
    }
  }
  claim every method except [restart] {
    every id, region in @regions { region.keeps_receipts_of((old @regions)[id]) }
  }
  claim every method except [restart] {
    every id, region in @regions { region.ledger.extends((old @regions)[id].ledger) }
  }

// A count that only proofs keep, so it has no limit.
pub spec data Tally { count: Int }

pub fn Cluster.new(region_count: Size, top_size: TopSize, relays: Bool = false) -> Cluster {
  claim result.regions.size == region_count and result.top_size == top_size
  claim result.history.is_empty() and result.in_flight.is_empty()
  claim result.relays == relays

  regions = List.filled_by(region_count, id => Region(id, region_count, top_size, relays))
  Cluster { top_size, relays, regions }
}

pub fn Cluster.record(edit self, region: Size, player: Player, points: Int, time: Int) -> Score {
  require region < @regions.size
  claim result.player == player and result.points == points and result.time == time
  claim result.region == region and @regions[region].knows(:score(result))
  claim @history == old @history + [Fact.score(result)] and not (old @history).has(:score(result))
  claim @differs_only_in(region, old self) and @in_flight == old @in_flight

  score = @regions[region].record(player, points, time)
  @history.push(:score(score))
  score
}

pub fn Cluster.remove(edit self, region: Size, removal: Removal) {
  require region < @regions.size
  claim @history == old @history + [Fact.removal(removal)]
  claim @regions[region].facts() == (old @regions)[region].facts() + [Fact.removal(removal)]
  claim @differs_only_in(region, old self) and @in_flight == old @in_flight

  // A kept disqualification adds nothing to send. Any other removal is due to every peer.
  spec was = (old @regions)[region]
  claim if was.should_keep(removal) {
    @regions[region].sends_the_same_as(was)
  } else {
    every peer in 0..@regions.size { not @regions[region].owes_no_offer_to(peer) }
  }

  @regions[region].remove(removal)
  @history.push(:removal(removal))
  prove if was.should_keep(removal) { @regions[region].top_list() == was.top_list() } by {
    list_stays(was, @regions[region])
  }
}

pub fn Cluster.restart(edit self, region: Size) {
  require region < @regions.size
  claim @history == old @history and @regions[region].has_no_receipts()
  claim @differs_only_in(region, old self) and @in_flight == old @in_flight
  claim every score: Score {
    @regions[region].holds_back(score) == (old @regions)[region].holds_back(score)
  }

  @regions[region].restart()
  proof list_stays((old @regions)[region], @regions[region])
}

// True if no region but this one is any different.
pub spec fn Cluster.differs_only_in(self, id: Size, earlier: Cluster) -> Bool {
  @regions.size == earlier.regions.size
    and every other, region in @regions { other == id or identical(region, earlier.regions[other]) }
}

// True if no region is any different, except in what it has disclosed.
pub spec fn Cluster.has_only_sent_since(self, earlier: Cluster) -> Bool {
  @regions.size == earlier.regions.size
    and every id, region in @regions { region.has_only_sent_since(earlier.regions[id]) }
}

// True if nothing has happened since then but messages: no score, no removal and no restart.
pub spec fn Cluster.continues(self, earlier: Cluster) -> Bool {
  (@top_size, @relays, @regions.size) == (earlier.top_size, earlier.relays, earlier.regions.size)
    and @history == earlier.history
    and every id, region in @regions {
      region.follows(earlier.regions[id])
        and region.keeps_receipts_of(earlier.regions[id])
        and region.disk.scores == earlier.regions[id].disk.scores
        and region.disk.removals == earlier.regions[id].disk.removals
        and region.disk.kept == earlier.regions[id].disk.kept
    }
}

// The limit on `list_passes`. Each region goes through its list once for its offers, and once more
// for any bulletins.
pub spec fn Cluster.passes_per_round(self) -> Int {
  if @relays { 2 * @regions.size } else { @regions.size }
}
