// All the regions, and the messages between them. The caller plays the network, and may deliver any
// message at any time, as often as it likes, or never.
import bytes { Bytes }
import ./outages { Outages }
import ./proofs/lists { lists_are_equal, next_is_no_worse, start_alike, was_listed }
import ./ranking { Ranking }
import ./reference
import ./region { Offer, Receipt, Region }
import ./relay { Archive, Holding, Parcel, Topic, topic_of }
import ./rules { accounts_for, beats, is_in_order, is_top_list, is_valid }
import ./scores { Fact, Player, Removal, Score, TopSize }

part proofs/agreement, proofs/filing, proofs/groups, proofs/keeping, proofs/settling

pub type Body = offer(Offer) | receipt(Receipt) | bulletin(List<Parcel>) | answer(List<Holding>)
pub data Message { from: Size, to: Size, body: Body }

Message is Bytes

pub spec fn Message.is_reply_to(self, sent: Message) -> Bool {
  (@from, @to) == (sent.to, sent.from)
    and sent.body is :offer(offer)
    and @body is :receipt(receipt)
    and receipt.answers(offer)
}

pub spec fn Message.has(self, fact: Fact) -> Bool {
  match @body {
    :offer(offer) => offer.has(fact)
    :bulletin(parcels) => parcels.any(parcel => parcel.facts.has(fact))
    :receipt(_) | :answer(_) => false
  }
}

// A message that's in flight. If it has arrived already, what's left in flight is a repeat.
pub data Packet { message: Message, has_arrived: Bool = false }

// A count that only proofs keep, so it has no limit.
pub spec data Tally { count: Int }

pub type Cluster {
  pub readonly top_size: TopSize,
  pub readonly relays: Bool,
  pub readonly regions: List<Region>,
  pub readonly in_flight: List<Packet> = [],
  // How many messages have arrived, once or more.
  pub readonly arrived: ProofOnly<Tally> = proof_only(Tally { count: 0 }),
  // All that has happened anywhere. It's for judging the regions, and none of them sees it.
  pub readonly history: List<Fact> = [],
}
  claim every id, region in @regions {
    (region.id, region.top_size, region.confirmed.size) == (id, @top_size, @regions.size)
      and region.relays == @relays
  }
  // No region makes anything up.
  claim every region in @regions {
    every fact: Fact {
      if region.knows(fact) { @history.has(fact) }
    }
  }
  // Nothing is ever lost: each score and removal is still on the disk of the region that it began
  // in.
  claim every fact in @history { is_at_home(fact, @regions) }
  // No other region knows of a held-back score, or hears of a kept disqualification.
  claim every region in @regions { knows_no_secret(region, @regions) }
  // A region only believes that a peer has something if it does.
  claim every sender in @regions {
    every peer, confirmed in sender.confirmed {
      peer < @regions.size
        and has_scores(@regions[peer], sender, confirmed.serials.keys())
        and has_removals(@regions[peer], sender, confirmed.removal_count)
    }
  }
  claim every carrier in @regions {
    every peer, region in @regions {
      every topic: Topic {
        carrier.ledger.held(topic, peer) <= region.disk.archive.count(topic)
      }
    }
  }
  // However far news has come, it's what its source has.
  claim every region in @regions { is_faithful(region.disk.archive, @regions) }
  // A region that relays can pass on all that it has received.
  claim if @relays {
    every region in @regions { has_filed_all(region) }
  }
  claim every packet in @in_flight { is_truthful(packet.message, @regions) }
  // Whatever happens next, no region forgets anything.
  claim every method {
    (old @history).is_prefix_of(@history)
      and @regions.size == old @regions.size
      and every id, region in @regions { region.follows((old @regions)[id]) }
  }
  // No offer goes out with a score that's off its sender's list, or that the peer has confirmed.
  claim every method {
    every packet in @in_flight {
      if packet.message.body is :offer(offer) and not (old self).carries(packet.message) {
        @regions[packet.message.from].should_offer(packet.message.to, offer)
      }
    }
  }
  // Nor does a bulletin.
  claim every method {
    every packet in @in_flight {
      if packet.message.body is :bulletin(parcels) and not (old self).carries(packet.message) {
        every parcel in parcels {
          @regions[packet.message.from].should_relay(packet.message.to, parcel)
        }
      }
    }
  }
  claim every method except [restart] {
    every id, region in @regions { region.keeps_receipts_of((old @regions)[id]) }
  }
  claim every method except [restart] {
    every id, region in @regions { region.ledger.extends((old @regions)[id].ledger) }
  }

pub spec fn Cluster.carries(self, message: Message) -> Bool {
  @in_flight.any(packet => packet.message == message)
}

// How many messages are in flight and have yet to arrive.
pub spec fn Cluster.on_their_way(self) -> Int { @in_flight.count(packet => not packet.has_arrived) }

// True if no region but this one is any different.
pub spec fn Cluster.differs_only_in(self, id: Size, earlier: Cluster) -> Bool {
  @regions.size == earlier.regions.size
    and every other, region in @regions { other == id or identical(region, earlier.regions[other]) }
}

// True if no region is any different, except in what it has disclosed.
pub spec fn Cluster.has_only_sent_since(self, earlier: Cluster) -> Bool {
  @regions.size == earlier.regions.size
    and every id, region in @regions { region.has_only_sent_since(earlier.regions[id]) }
}

// True if nothing has happened since then but messages: no score, no removal and no restart.
pub spec fn Cluster.continues(self, earlier: Cluster) -> Bool {
  (@top_size, @relays, @regions.size) == (earlier.top_size, earlier.relays, earlier.regions.size)
    and @history == earlier.history
    and every id, region in @regions {
      region.follows(earlier.regions[id])
        and region.keeps_receipts_of(earlier.regions[id])
        and region.disk.scores == earlier.regions[id].disk.scores
        and region.disk.removals == earlier.regions[id].disk.removals
        and region.disk.kept == earlier.regions[id].disk.kept
    }
}

spec fn is_at_home(fact: Fact, regions: [Region]) -> Bool {
  match fact {
    :score(score) => regions.get(score.region) is some(home) and home.has_recorded(score)
    :removal(removal) =>
      regions.any(home => home.disk.removals.has(removal) or home.disk.kept.has(removal))
  }
}

spec fn is_public(fact: Fact, regions: [Region]) -> Bool {
  match fact {
    :score(score) => regions.get(score.region) is some(home) and home.has_disclosed(score)
    :removal(removal) => regions.any(home => home.disk.removals.has(removal))
  }
}

spec fn knows_no_secret(region: Region, regions: [Region]) -> Bool {
  every fact: Fact {
    if region.knows(fact) {
      region.is_source_of(fact) or region.has_kept(fact) or is_public(fact, regions)
    }
  }
}

spec fn has_scores(peer: Region, home: Region, serials: [Size]) -> Bool {
  every serial in serials {
    home.disk.scores.get(serial) is some(score) and peer.knows(:score(score))
  }
}

spec fn has_removals(peer: Region, home: Region, count: Int) -> Bool {
  count <= home.disk.removals.size
    and every i in 0..count { peer.knows(:removal(home.disk.removals[i])) }
    and if peer.relays { count <= peer.disk.archive.count(:removals(home.id)) }
}

// True if the topic's source has this fact at this place.
spec fn is_original(fact: Fact, topic: Topic, at: Int, regions: [Region]) -> Bool {
  home = regions.get(topic.source()) else return false
  match fact {
    :score(score) => topic == topic_of(score)
      and at == 0
      and home.has_recorded(score)
      and home.has_disclosed(score)
    :removal(removal) => topic is :removals(_) and home.disk.removals.get(at) == removal
  }
}

spec fn is_faithful(archive: Archive, regions: [Region]) -> Bool {
  every topic: Topic {
    every at, fact in archive.facts(topic) { is_original(fact, topic, at, regions) }
  }
}

spec fn has_filed_all(region: Region) -> Bool {
  every fact: Fact {
    if region.knows(fact) {
      region.is_source_of(fact) or region.has_kept(fact) or region.disk.archive.has(fact)
    }
  }
}

// The sender has the parcel's facts, and the receiver has those that come before them.
spec fn can_pass(parcel: Parcel, from: Region, to: Region) -> Bool {
  from.disk.archive.holds(parcel)
    and (parcel.facts.is_empty() or parcel.first <= to.disk.archive.count(parcel.topic))
}

spec fn is_truthful(message: Message, regions: [Region]) -> Bool {
  from = regions.get(message.from) else return false
  to = regions.get(message.to) else return false
  match message.body {
    :offer(offer) => has_removals(to, from, offer.first_removal)
      and (every score in offer.scores { from.has_recorded(score) and from.has_disclosed(score) })
      and every i, removal in offer.removals {
        from.disk.removals.get(offer.first_removal + i) == removal
      }
    :receipt(receipt) =>
      has_scores(from, to, receipt.serials) and has_removals(from, to, receipt.removal_count)
    :bulletin(parcels) => from.relays and every parcel in parcels { can_pass(parcel, from, to) }
    :answer(holdings) => from.relays
      and every holding in holdings { holding.held <= from.disk.archive.count(holding.topic) }
  }
}

pub fn Cluster.new(region_count: Size, top_size: TopSize, relays: Bool = false) -> Cluster {
  claim result.regions.size == region_count and result.top_size == top_size
  claim result.history.is_empty() and result.in_flight.is_empty()
  claim result.relays == relays

  regions = List.filled_by(region_count, id => Region(id, region_count, top_size, relays))
  Cluster { top_size, relays, regions }
}

pub fn Cluster.record(edit self, region: Size, player: Player, points: Int, time: Int) -> Score {
  require region < @regions.size
  claim result.player == player and result.points == points and result.time == time
  claim result.region == region and @regions[region].knows(:score(result))
  claim @history == old @history + [Fact.score(result)] and not (old @history).has(:score(result))
  claim @differs_only_in(region, old self) and @in_flight == old @in_flight

  score = @regions[region].record(player, points, time)
  @history.push(:score(score))
  score
}

pub fn Cluster.remove(edit self, region: Size, removal: Removal) {
  require region < @regions.size
  claim @history == old @history + [Fact.removal(removal)]
  claim @regions[region].facts() == (old @regions)[region].facts() + [Fact.removal(removal)]
  claim @differs_only_in(region, old self) and @in_flight == old @in_flight

  // A kept disqualification adds nothing to send. Any other removal is due to every peer.
  spec was = (old @regions)[region]
  claim if was.should_keep(removal) {
    @regions[region].sends_the_same_as(was)
  } else {
    every peer in 0..@regions.size { not @regions[region].owes_no_offer_to(peer) }
  }

  @regions[region].remove(removal)
  @history.push(:removal(removal))
  prove if was.should_keep(removal) { @regions[region].top_list() == was.top_list() } by {
    list_stays(was, @regions[region])
  }
}

pub fn Cluster.restart(edit self, region: Size) {
  require region < @regions.size
  claim @history == old @history and @regions[region].has_no_receipts()
  claim @differs_only_in(region, old self) and @in_flight == old @in_flight
  claim every score: Score {
    @regions[region].holds_back(score) == (old @regions)[region].holds_back(score)
  }

  @regions[region].restart()
  proof list_stays((old @regions)[region], @regions[region])
}

// Sends an offer to each peer that needs one, and returns those messages.
pub fn Cluster.send_offers(edit self, from: Size) -> List<Message> {
  require from < @regions.size
  claim every to in 0..@regions.size {
    result.any(message => message.to == to)
      == not (to == from or @regions[from].owes_no_offer_to(to))
  }

  claim every j in 0..result.size {
    every i in 0..j { result[i].to != result[j].to }
  }

  claim every message in result {
    message.from == from
      and message.body is :offer(offer)
      and @regions[from].should_offer(message.to, offer)
  }

  // A score only comes to count as disclosed by being in a message, if there's any peer to tell.
  claim every score: Score {
    if @regions[from].has_disclosed(score) and not (old @regions)[from].has_disclosed(score) {
      every to in 0..@regions.size {
        to == from or result.any(message => message.to == to and message.has(:score(score)))
      }
    }
  }

  claim identical(self, Cluster { ..old self, regions: @regions, in_flight: @in_flight })
  claim @differs_only_in(from, old self) and @has_only_sent_since(old self)
  claim @in_flight == old @in_flight + result.map(message => Packet { message })

  offers = @regions[from].send_offers()
  prove every packet in @in_flight { is_truthful(packet.message, @regions) } by {
    stays_truthful(old @regions, @regions)
  }

  prove every score in @regions[from].top_list() {
    if score.region == from {
      @regions[from].has_recorded(score) and @regions[from].has_disclosed(score)
    }
  } by {
    @regions[from].is_right()
  }

  prove every to in 0..@regions.size {
    has_removals(@regions[to], @regions[from], @regions[from].confirmed[to].removal_count)
  }

  spec due = offers
  prove every score: Score {
    if @regions[from].has_disclosed(score) and not (old @regions)[from].has_disclosed(score) {
      every to, made in due {
        to == from or (made is some(offer) and offer.scores.has(score))
      }
    }
  } by {
    (old self).confirms_only_disclosed(from)
  }

  var sent = List<Message>()
  for to, made in take offers {
    invariant every peer in 0..to {
      if due[peer] is some(offer) { sent.has(Message { from, to: peer, body: :offer(offer) }) }
    }

    invariant every message in sent { message.to < to }
    invariant every message in sent { is_truthful(message, @regions) }

    if made is some(offer) { sent.push(Message { from, to, body: :offer(offer) }) }
  }

  @in_flight.append(sent.map(message => Packet { message }))
  sent
}

// Sends a bulletin to each peer that needs one, and returns those messages.
pub fn Cluster.send_bulletins(edit self, from: Size) -> List<Message> {
  require from < @regions.size
  proved require @relays
  claim every to in 0..@regions.size {
    result.any(message => message.to == to) == not @regions[from].owes_no_bulletin_to(to)
  }

  claim every message in result {
    message.from == from
      and message.body is :bulletin(parcels)
      and not parcels.is_empty()
      and every parcel in parcels { @regions[from].should_relay(message.to, parcel) }
  }

  // Relaying never lets out a score that's off its carrier's list.
  claim every message in result {
    every score: Score {
      if message.has(:score(score)) { @regions[from].top_list().has(score) }
    }
  }

  claim identical(self, Cluster { ..old self, in_flight: @in_flight })
  claim @in_flight == old @in_flight + result.map(message => Packet { message })

  var sent = List<Message>()
  for to, parcels in take @regions[from].bulletins() {
    invariant every message in sent { message.to < to }

    if not parcels.is_empty() { sent.push(Message { from, to, body: :bulletin(parcels) }) }
  }

  proof @relays_only_listed_scores(from)
  @in_flight.append(sent.map(message => Packet { message }))
  sent
}

// Returns the reply that was sent, if any. The message stays in flight until it's dropped.
pub fn Cluster.deliver(edit self, index: Size) -> Message? {
  require index < @in_flight.size
  spec sent = (old @in_flight)[index].message
  spec receiver = (old @regions)[sent.to]

  // An offer teaches its receiver all that it holds, and is answered.
  claim if sent.body is :offer(offer) {
    (every fact: Fact {
      @regions[sent.to].knows(fact) == (receiver.knows(fact) or offer.has(fact))
    })
      and identical(@regions[sent.to].confirmed, receiver.confirmed)
      and result is some(reply)
      and reply.is_reply_to(sent)
  }

  // A receipt is taken note of, and isn't answered.
  claim if sent.body is :receipt(receipt) {
    @regions[sent.to].confirmed[sent.from].covers(receipt)
      and @regions[sent.to].facts() == receiver.facts()
      and result is none
  }

  // The same goes for a bulletin and its answer.
  claim if sent.body is :bulletin(parcels) {
    (every fact: Fact {
      @regions[sent.to].knows(fact)
        == (receiver.knows(fact) or parcels.any(parcel => parcel.facts.has(fact)))
    })
      and result is some(reply)
      and (reply.from, reply.to) == (sent.to, sent.from)
      and reply.body is :answer(_)
  }

  claim if sent.body is :answer(holdings) {
    @regions[sent.to].ledger.has_noted(sent.from, holdings, receiver.ledger)
      and @regions[sent.to].facts() == receiver.facts()
      and result is none
  }

  claim @in_flight.size == old @in_flight.size + if result is none { 0 } else { 1 }
  claim if result is some(reply) { @in_flight.last() == Packet { message: reply } }
  claim every at, packet in old @in_flight {
    @in_flight[at] == Packet { ..packet, has_arrived: packet.has_arrived or at == index }
  }

  claim @arrived.count + @on_their_way()
    == old @arrived.count + (old self).on_their_way() + if result is none { 0 } else { 1 }
  claim @continues(old self) and @differs_only_in(sent.to, old self)

  // It only brings its sender's own news or, with relaying, news that its sender has heard.
  claim every fact: Fact {
    if @regions[sent.to].knows(fact) {
      receiver.knows(fact)
        or @regions[sent.from].is_source_of(fact)
        or (@relays and (old @regions)[sent.from].knows(fact))
    }
  }

  claim every peer, confirmed in @regions[sent.to].confirmed {
    peer == sent.from or identical(confirmed, receiver.confirmed[peer])
  }

  Packet { message, has_arrived } = @in_flight[index]
  if not has_arrived { @arrived = proof_only(Tally { count: @arrived.count + 1 }) }
  @in_flight[index].has_arrived = true
  body: Body = match message.body {
    :offer(offer) => :receipt(@regions[message.to].accept(message.from, offer))
    :bulletin(parcels) => :answer(@regions[message.to].read_bulletin(message.from, parcels))
    :receipt(receipt) => {
      @regions[message.to].confirm(message.from, receipt)
      return none
    }
    :answer(holdings) => {
      @regions[message.to].note_answer(message.from, holdings)
      return none
    }
  }

  prove every fact: Fact {
    if @regions[message.to].knows(fact) { receiver.knows(fact) or message.has(fact) }
  }

  prove every fact: Fact {
    if message.has(fact) and not @relays { @regions[message.from].is_source_of(fact) }
  }

  proof files_message(message, old @regions, @regions[message.to])
  prove if @relays { has_filed_all(@regions[message.to]) }
  prove every region in @regions { knows_no_secret(region, @regions) } by {
    brings_only_public_facts(message, old @regions)
    stays_public(old @regions, @regions)
  }

  reply = Message { from: message.to, to: message.from, body }
  @in_flight.push(Packet { message: reply })
  reply
}

// The last message takes the place of this one.
pub fn Cluster.drop(edit self, index: Size) {
  require index < @in_flight.size
  claim identical(self, Cluster { ..old self, in_flight: @in_flight })
  claim @in_flight.size == old @in_flight.size - 1
  claim every at, packet in @in_flight {
    packet == (old @in_flight)[if at == index { @in_flight.size } else { at }]
  }

  claim every at, packet in old @in_flight { at == index or @in_flight.has(packet) }

  _ = @in_flight.swap_remove(index)
}

pub fn Cluster.has_offer_for_any_link(self) -> Bool {
  claim result == not @owes_no_offer_on_any_link()
  claim Ranking.top.calls.size <= @regions.size

  @regions.any(region => region.offers().any(offer => offer is not none))
}

// Without relaying, this is what a report calls "Settled". With relaying it isn't, since it leaves
// out bulletins, and counts offers that an outage is holding up.
pub spec fn Cluster.owes_no_offer_on_any_link(self) -> Bool {
  every from, sender in @regions {
    every to in 0..@regions.size { from == to or sender.owes_no_offer_to(to) }
  }
}

// True if one region has neither an offer nor a bulletin for the other.
pub spec fn Cluster.owes_no_message_on_link(self, from: Size, to: Size) -> Bool {
  sender = @regions.get(from) else return false
  (from == to or sender.owes_no_offer_to(to)) and if @relays { sender.owes_no_bulletin_to(to) }
}

// The network is silent, even where it's down. Without relaying, the only messages owed are offers.
pub spec fn Cluster.owes_no_message_on_any_link(self) -> Bool {
  @owes_no_offer_on_any_link()
    and if @relays {
      every sender in @regions {
        every to in 0..@regions.size { sender.owes_no_bulletin_to(to) }
      }
    }
}

// Each region goes through its list once for its offers, and once more for any bulletins.
pub spec fn Cluster.passes_per_round(self) -> Int {
  if @relays { 2 * @regions.size } else { @regions.size }
}

// Once exchanges settle, every region shows exactly the top list of all the valid scores. With
// relaying this holds even sooner, while there may still be bulletins to send.
pub proof fn Cluster.agrees_once_settled(self) {
  require @owes_no_offer_on_any_link()
  claim every region in @regions { region.top() == reference.top_list(@history, @top_size) }

  prove every id in 0..@regions.size {
    @regions[id].top_list() == reference.top_list(@history, @top_size)
  } by {
    @shows_true_list(reference.top_list(@history, @top_size), id)
  }
}

// No message carries a kept disqualification, unless another region has given the same one.
pub proof fn Cluster.never_carries_kept(self, id: Size, removal: Removal) {
  require id < @regions.size, @regions[id].has_kept(:removal(removal))
  require every other, region in @regions {
    other == id or not region.is_source_of(:removal(removal))
  }

  claim every packet in @in_flight { not packet.message.has(:removal(removal)) }

  prove every packet in @in_flight { not packet.message.has(:removal(removal)) } by {
    brings_only_public_facts(packet.message, @regions)
  }
}

// This is what `settle` waits for. With relaying, a report then says "Settled" if one group holds
// every region, and otherwise "Settled in groups", unless every region is stopped.
pub spec fn Cluster.owes_no_message_on_working_links(self, outages: Outages) -> Bool {
  every from in 0..@regions.size {
    every to in 0..@regions.size {
      if outages.links(from, to) { @owes_no_message_on_link(from, to) }
    }
  }
}

// True if these are the facts that the group's members hold between them.
pub spec fn Cluster.holds_just(self, group: [Size], facts: [Fact]) -> Bool {
  every fact: Fact {
    facts.has(fact) == any id, region in @regions { group.has(id) and region.knows(fact) }
  }
}

// With relaying, once exchanges settle, each group shows the one list that's right for all that its
// members hold.
pub proof fn Cluster.group_agrees_once_settled(
  self,
  outages: Outages,
  group: [Size],
  held: [Fact],
) {
  require @relays,
    @owes_no_message_on_working_links(outages),
    outages.is_group(group, @regions.size)
  require @holds_just(group, held)
  claim every id in group { @regions[id].top() == reference.top_list(held, @top_size) }

  prove every id in group {
    @regions[id].top_list() == reference.top_list(held, @top_size)
  } by {
    @group_shows(reference.top_list(held, @top_size), held, group, outages)
  }
}

// If the group holds every region, that's the list from all the valid scores.
pub proof fn Cluster.agrees_once_joined(self, outages: Outages, group: [Size]) {
  require @relays,
    @owes_no_message_on_working_links(outages),
    outages.is_group(group, @regions.size)
  require every id in 0..@regions.size { group.has(id) }
  claim every region in @regions { region.top() == reference.top_list(@history, @top_size) }

  prove every id in 0..@regions.size {
    @regions[id].top_list() == reference.top_list(@history, @top_size)
  } by {
    @group_shows(reference.top_list(@history, @top_size), @history, group, outages)
  }
}

pub spec fn Cluster.has_spread_removals(self) -> Bool {
  every from, sender in @regions {
    every to, confirmed in sender.confirmed {
      from == to or confirmed.removal_count == sender.disk.removals.size
    }
  }
}

// The most complete exchanges that it can still take until no offer is owed.
pub spec fn Cluster.exchanges_left(self) -> Int {
  if @owes_no_offer_on_any_link() { 0 } else if @has_spread_removals() { 1 } else { 2 }
}

// True after a complete exchange: all that any region had to offer then has been confirmed.
pub spec fn Cluster.has_exchanged_since(self, earlier: Cluster) -> Bool {
  @regions.size == earlier.regions.size and every from, sender in earlier.regions {
    every to, confirmed in @regions[from].confirmed {
      from == to or sender.is_satisfied_by(confirmed)
    }
  }
}

// No message, however late or often it arrives, undoes any progress, and each complete exchange
// makes some.
pub proof fn Cluster.runs_out_of_offers(self, earlier: Cluster) {
  require @continues(earlier)
  claim @exchanges_left() <= earlier.exchanges_left()
  claim if @has_exchanged_since(earlier) {
    @exchanges_left() <= max(earlier.exchanges_left() - 1, 0)
  }

  if earlier.has_spread_removals() {
    prove @has_spread_removals()
    prove every id in 0..@regions.size {
      every score in @regions[id].top_list() {
        if score.region == id { earlier.regions[id].top_list().has(score) }
      }
    } by {
      @lists_nothing_new(earlier, id, score)
    }
  }
}
