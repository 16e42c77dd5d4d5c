// Why a round that loses nothing and leaves nothing in flight is a complete exchange.
//
// Follow each offer. At every step it's on its way, or its receipt is, or its sender has noted that
// receipt. Once the network is empty, only the last of those is left.
part of simulation

spec fn has_offered(cluster: Cluster, from: Size, to: Size) -> Bool {
  sender = cluster.regions.get(from) else return false
  from == to or sender.owes_no_offer_to(to) or any packet in cluster.in_flight {
    not packet.has_arrived
      and packet.message.from == from
      and packet.message.to == to
      and packet.message.body is :offer(offer)
      and sender.should_offer(to, offer)
  }
}

spec fn has_offered_to_all(cluster: Cluster, from: Size) -> Bool {
  every to in 0..cluster.regions.size { has_offered(cluster, from, to) }
}

spec fn only_adds_messages(earlier: Cluster, now: Cluster) -> Bool {
  now.has_only_sent_since(earlier) and earlier.in_flight.is_prefix_of(now.in_flight)
}

spec fn has_reply_on_its_way(cluster: Cluster, sent: Message) -> Bool {
  cluster.in_flight.any(packet => not packet.has_arrived and packet.message.is_reply_to(sent))
}

// True if the message has done its work, so that nothing is lost by dropping it.
spec fn has_acted_on(cluster: Cluster, message: Message) -> Bool {
  match message.body {
    :offer(_) => has_reply_on_its_way(cluster, message)
    :receipt(receipt) => cluster.regions.get(message.to) is some(region)
      and region.confirmed.get(message.from) is some(confirmed)
      and confirmed.covers(receipt)
    :bulletin(_) | :answer(_) => true  // They're no part of an exchange of offers.
  }
}

spec fn is_confirmed(cluster: Cluster, sent: Message) -> Bool {
  :offer(offer) = sent.body else return true
  sender = cluster.regions.get(sent.from) else return false
  confirmed = sender.confirmed.get(sent.to) else return false
  confirmed.removal_count >= offer.first_removal + offer.removals.size
    and every score in offer.scores { confirmed.serials.has(score.serial) }
}

spec fn is_accounted_for(cluster: Cluster, sent: Message) -> Bool {
  cluster.in_flight.has(Packet { message: sent })
    or has_reply_on_its_way(cluster, sent)
    or is_confirmed(cluster, sent)
}

spec fn loses_no_offer(earlier: Cluster, now: Cluster) -> Bool {
  every packet in earlier.in_flight { packet.has_arrived or is_accounted_for(now, packet.message) }
}

spec fn drops_only_what_arrived(earlier: Cluster, now: Cluster) -> Bool {
  identical(now.regions, earlier.regions)
    and every packet in earlier.in_flight { packet.has_arrived or now.in_flight.has(packet) }
}

spec fn adds_at_most_a_reply(earlier: [Packet], now: [Packet], index: Int) -> Bool {
  packet = earlier.get(index) else return false
  (now.size == earlier.size
      or (now.size == earlier.size + 1
        and packet.message.body is :offer(_) | :bulletin(_)
        and now[earlier.size].message.body is :receipt(_) | :answer(_)))
    and now[index].message == packet.message
    and every at, other in earlier { at == index or now[at] == other }
}

// A round ends, since an offer or a bulletin leads to one reply, and a reply leads to nothing.
spec fn work_left(packets: [Packet]) -> Int {
  claim result >= 0

  packets.sum(packet => if packet.message.body is :offer(_) | :bulletin(_) { 2 } else { 1 })
}

proof fn nears_the_end(earlier: [Packet], now: [Packet], at: Int) {
  require 0 <= at < earlier.size, adds_at_most_a_reply(earlier, now, at)
  claim work_left(now[at + 1..]) < work_left(earlier[at..])

  prove now[at + 1..] == earlier[at + 1..] + now[earlier.size..]
}

proof fn dropping_leaves_the_rest(earlier: [Packet], now: [Packet], at: Int) {
  require 0 <= at < earlier.size, now.size == earlier.size - 1
  require every i, packet in now {
    packet == earlier[if i == at { now.size } else { i }]
  }

  claim work_left(now[at..]) == work_left(earlier[at + 1..])

  if at < now.size {
    between = earlier[at + 1..now.size]
    prove now[at..] == [earlier[now.size]] + between
  }
}

proof fn delivering_loses_nothing(start: Cluster, earlier: Cluster, now: Cluster, at: Int) {
  require loses_no_offer(start, earlier)
  require now.continues(earlier), adds_at_most_a_reply(earlier.in_flight, now.in_flight, at)
  require now.in_flight == earlier.in_flight or has_acted_on(now, now.in_flight[at].message)
  claim loses_no_offer(start, now)
}

proof fn dropping_loses_nothing(start: Cluster, earlier: Cluster, now: Cluster) {
  require loses_no_offer(start, earlier), drops_only_what_arrived(earlier, now)
  claim loses_no_offer(start, now)
}

proof fn completes_exchange(start: Cluster, posted: Cluster, now: Cluster) {
  require posted.has_only_sent_since(start), now.continues(posted)
  require every from in 0..posted.regions.size { has_offered_to_all(posted, from) }
  require loses_no_offer(posted, now), now.in_flight.is_empty()
  claim now.has_exchanged_since(start)

  prove every packet in posted.in_flight { packet.has_arrived or is_confirmed(now, packet.message) }
  prove every from in 0..start.regions.size {
    every to in 0..start.regions.size {
      from == to or start.regions[from].is_satisfied_by(now.regions[from].confirmed[to])
    }
  } by {
    prove has_offered(posted, from, to)
  }
}
