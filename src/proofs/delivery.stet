// Why a round that loses nothing and leaves nothing in flight is a complete exchange.
//
// Follow each offer. At every step it's in flight, or its receipt is, or its sender has noted that
// receipt. Once the network is empty, only the last of those is left.
part of simulation

spec fn has_offered(cluster: Cluster, from: Size, to: Size) -> Bool {
  sender = cluster.regions.get(from) else return false
  from == to or sender.is_done_with(to) or any sent in cluster.in_flight {
    sent.from == from
      and sent.to == to
      and sent.body is :offer(offer)
      and sender.should_offer(to, offer)
  }
}

spec fn has_offered_to_all(cluster: Cluster, from: Size) -> Bool {
  every to in 0..cluster.regions.size { has_offered(cluster, from, to) }
}

spec fn only_adds_messages(earlier: Cluster, now: Cluster) -> Bool {
  identical(now.regions, earlier.regions) and earlier.in_flight.is_prefix_of(now.in_flight)
}

// True if the message has done its work, so that nothing is lost by dropping it.
spec fn has_acted_on(cluster: Cluster, message: Message) -> Bool {
  match message.body {
    :offer(_) => cluster.in_flight.any(reply => reply.is_reply_to(message))
    :receipt(receipt) => cluster.regions.get(message.to) is some(region)
      and region.confirmed.get(message.from) is some(confirmed)
      and confirmed.covers(receipt)
  }
}

spec fn is_confirmed(cluster: Cluster, sent: Message) -> Bool {
  :offer(offer) = sent.body else return true
  sender = cluster.regions.get(sent.from) else return false
  confirmed = sender.confirmed.get(sent.to) else return false
  confirmed.removal_count >= offer.first_removal + offer.removals.size
    and every score in offer.scores { confirmed.serials.has(score.serial) }
}

spec fn is_accounted_for(cluster: Cluster, sent: Message) -> Bool {
  cluster.in_flight.has(sent)
    or cluster.in_flight.any(reply => reply.is_reply_to(sent))
    or is_confirmed(cluster, sent)
}

spec fn loses_no_offer(earlier: Cluster, now: Cluster) -> Bool {
  every sent in earlier.in_flight { is_accounted_for(now, sent) }
}

spec fn adds_at_most_a_receipt(earlier: [Message], now: [Message], index: Int) -> Bool {
  now == earlier
    or (earlier.get(index)?.body is some(:offer(_))
      and now.last() is some(reply)
      and reply.body is :receipt(_)
      and now == earlier + [reply])
}

// A round ends, since an offer leads to one receipt, and a receipt leads to nothing.
spec fn work_left(messages: [Message]) -> Int {
  claim result >= 0

  messages.sum(message => if message.body is :offer(_) { 2 } else { 1 })
}

proof fn nears_the_end(earlier: [Message], now: [Message], at: Int) {
  require 0 <= at < earlier.size, adds_at_most_a_receipt(earlier, now, at)
  claim work_left(now[at + 1..]) < work_left(earlier[at..])
}

proof fn dropping_leaves_the_rest(earlier: [Message], now: [Message], at: Int) {
  require 0 <= at < earlier.size, now.size == earlier.size - 1
  require every i, message in now {
    message == earlier[if i == at { now.size } else { i }]
  }

  claim work_left(now[at..]) == work_left(earlier[at + 1..])

  if at < now.size {
    between = earlier[at + 1..now.size]
    prove now[at..] == [earlier[now.size]] + between
  }
}

proof fn delivering_loses_nothing(start: Cluster, earlier: Cluster, now: Cluster) {
  require loses_no_offer(start, earlier)
  require now.continues(earlier), earlier.in_flight.is_prefix_of(now.in_flight)
  claim loses_no_offer(start, now)
}

proof fn dropping_loses_nothing(start: Cluster, earlier: Cluster, now: Cluster, dropped: Message) {
  require loses_no_offer(start, earlier), has_acted_on(earlier, dropped)
  require identical(now.regions, earlier.regions)
  require every message in earlier.in_flight { message == dropped or now.in_flight.has(message) }
  claim loses_no_offer(start, now)
}

proof fn completes_exchange(start: Cluster, posted: Cluster, now: Cluster) {
  require identical(posted.regions, start.regions), now.continues(posted)
  require every from in 0..posted.regions.size { has_offered_to_all(posted, from) }
  require loses_no_offer(posted, now), now.in_flight.is_empty()
  claim now.has_exchanged_since(start)

  prove every sent in posted.in_flight { is_confirmed(now, sent) }
  prove every from in 0..start.regions.size {
    every to in 0..start.regions.size {
      from == to or start.regions[from].is_satisfied_by(now.regions[from].confirmed[to])
    }
  } by {
    prove has_offered(posted, from, to)
  }
}
