// How messages are sent, delivered and dropped.
part of cluster

pub type Body = offer(Offer) | receipt(Receipt) | bulletin(List<Parcel>) | answer(List<Holding>)
pub data Message { from: Size, to: Size, body: Body }

Message is Bytes

// A message that's in flight. If it has arrived already, what's left in flight is a repeat.
pub data Packet { message: Message, has_arrived: Bool = false }

// Sends an offer to each peer that needs one, and returns those messages.
pub fn Cluster.send_offers(edit self, from: Size) -> List<Message> {
  require from < @regions.size
  claim every to in 0..@regions.size {
    result.any(message => message.to == to)
      == not (to == from or @regions[from].owes_no_offer_to(to))
  }

  claim every j in 0..result.size {
    every i in 0..j { result[i].to != result[j].to }
  }

  claim every message in result {
    message.from == from
      and message.body is :offer(offer)
      and @regions[from].should_offer(message.to, offer)
  }

  // A score only comes to count as disclosed by being in a message, if there's any peer to tell.
  claim every score: Score {
    if @regions[from].has_disclosed(score) and not (old @regions)[from].has_disclosed(score) {
      every to in 0..@regions.size {
        to == from or result.any(message => message.to == to and message.has(:score(score)))
      }
    }
  }

  claim identical(self, Cluster { ..old self, regions: @regions, in_flight: @in_flight })
  claim @differs_only_in(from, old self) and @has_only_sent_since(old self)
  claim @in_flight == old @in_flight + result.map(message => Packet { message })

  offers = @regions[from].send_offers()
  proof offers_truthfully(old self, @regions, from, offers)
  sent = offer_messages(from, offers)
  @in_flight.append(sent.map(message => Packet { message }))
  sent
}

// The offers are by peer.
fn offer_messages(from: Size, take offers: List<Offer?>) -> List<Message> {
  claim every to, made in old offers {
    if made is some(offer) { result.has(Message { from, to, body: :offer(offer) }) }
  }

  claim every message in result {
    message.from == from
      and message.body is :offer(offer)
      and (old offers).get(message.to) is some(some(made))
      and made == offer
  }

  claim every j in 0..result.size {
    every i in 0..j { result[i].to != result[j].to }
  }

  var sent = List<Message>()
  for to, made in take offers {
    invariant every message in sent { message.to < to }

    if made is some(offer) { sent.push(Message { from, to, body: :offer(offer) }) }
  }

  sent
}

// Sends a bulletin to each peer that needs one, and returns those messages.
pub fn Cluster.send_bulletins(edit self, from: Size) -> List<Message> {
  require from < @regions.size
  proved require @relays
  claim every to in 0..@regions.size {
    result.any(message => message.to == to) == not @regions[from].owes_no_bulletin_to(to)
  }

  claim every message in result {
    message.from == from
      and message.body is :bulletin(parcels)
      and not parcels.is_empty()
      and every parcel in parcels { @regions[from].should_relay(message.to, parcel) }
  }

  // Relaying never lets out a score that's off its carrier's list.
  claim every message in result {
    every score: Score {
      if message.has(:score(score)) { @regions[from].top_list().has(score) }
    }
  }

  claim identical(self, Cluster { ..old self, in_flight: @in_flight })
  claim @in_flight == old @in_flight + result.map(message => Packet { message })

  var sent = List<Message>()
  for to, parcels in take @regions[from].bulletins() {
    invariant every message in sent { message.to < to }

    if not parcels.is_empty() { sent.push(Message { from, to, body: :bulletin(parcels) }) }
  }

  proof @relays_only_listed_scores(from)
  @in_flight.append(sent.map(message => Packet { message }))
  sent
}

// Returns the reply that was sent, if any. The message stays in flight until it's dropped.
pub fn Cluster.deliver(edit self, index: Size) -> Message? {
  require index < @in_flight.size
  spec sent = (old @in_flight)[index].message
  spec receiver = (old @regions)[sent.to]

  // An offer teaches its receiver all that it holds, and is answered.
  claim if sent.body is :offer(offer) {
    (every fact: Fact {
      @regions[sent.to].knows(fact) == (receiver.knows(fact) or offer.has(fact))
    })
      and identical(@regions[sent.to].confirmed, receiver.confirmed)
      and result is some(reply)
      and reply.is_reply_to(sent)
  }

  // A receipt is taken note of, and isn't answered.
  claim if sent.body is :receipt(receipt) {
    @regions[sent.to].confirmed[sent.from].covers(receipt)
      and @regions[sent.to].facts() == receiver.facts()
      and result is none
  }

  // The same goes for a bulletin and its answer.
  claim if sent.body is :bulletin(parcels) {
    (every fact: Fact {
      @regions[sent.to].knows(fact)
        == (receiver.knows(fact) or parcels.any(parcel => parcel.facts.has(fact)))
    })
      and result is some(reply)
      and (reply.from, reply.to) == (sent.to, sent.from)
      and reply.body is :answer(_)
  }

  claim if sent.body is :answer(holdings) {
    @regions[sent.to].ledger.has_noted(sent.from, holdings, receiver.ledger)
      and @regions[sent.to].facts() == receiver.facts()
      and result is none
  }

  claim @in_flight.size == old @in_flight.size + if result is none { 0 } else { 1 }
  claim if result is some(reply) { @in_flight.last() == Packet { message: reply } }
  claim every at, packet in old @in_flight {
    @in_flight[at] == Packet { ..packet, has_arrived: packet.has_arrived or at == index }
  }

  claim @arrived.count + @on_their_way()
    == old @arrived.count + (old self).on_their_way() + if result is none { 0 } else { 1 }
  claim @continues(old self) and @differs_only_in(sent.to, old self)

  // It only brings its sender's own news or, with relaying, news that its sender has heard.
  claim every fact: Fact {
    if @regions[sent.to].knows(fact) {
      receiver.knows(fact)
        or @regions[sent.from].is_source_of(fact)
        or (@relays and (old @regions)[sent.from].knows(fact))
    }
  }

  claim every peer, confirmed in @regions[sent.to].confirmed {
    peer == sent.from or identical(confirmed, receiver.confirmed[peer])
  }

  Packet { message, has_arrived } = @in_flight[index]
  if not has_arrived { @arrived = proof_only(Tally { count: @arrived.count + 1 }) }
  @in_flight[index].has_arrived = true
  body: Body = match message.body {
    :offer(offer) => :receipt(@regions[message.to].accept(message.from, offer))
    :bulletin(parcels) => :answer(@regions[message.to].read_bulletin(message.from, parcels))
    :receipt(receipt) => {
      @regions[message.to].confirm(message.from, receipt)
      return none
    }
    :answer(holdings) => {
      @regions[message.to].note_answer(message.from, holdings)
      return none
    }
  }

  proof delivers_faithfully(old self, @regions, message)
  reply = Message { from: message.to, to: message.from, body }
  @in_flight.push(Packet { message: reply })
  reply
}

// The last message takes the place of this one.
pub fn Cluster.drop(edit self, index: Size) {
  require index < @in_flight.size
  claim identical(self, Cluster { ..old self, in_flight: @in_flight })
  claim @in_flight.size == old @in_flight.size - 1
  claim every at, packet in @in_flight {
    packet == (old @in_flight)[if at == index { @in_flight.size } else { at }]
  }

  claim every at, packet in old @in_flight { at == index or @in_flight.has(packet) }

  _ = @in_flight.swap_remove(index)
}

pub spec fn Message.has(self, fact: Fact) -> Bool {
  match @body {
    :offer(offer) => offer.has(fact)
    :bulletin(parcels) => parcels.any(parcel => parcel.facts.has(fact))
    :receipt(_) | :answer(_) => false
  }
}

pub spec fn Message.is_reply_to(self, sent: Message) -> Bool {
  (@from, @to) == (sent.to, sent.from)
    and sent.body is :offer(offer)
    and @body is :receipt(receipt)
    and receipt.answers(offer)
}

pub spec fn Cluster.carries(self, message: Message) -> Bool {
  @in_flight.any(packet => packet.message == message)
}

// How many messages are in flight and have yet to arrive.
pub spec fn Cluster.on_their_way(self) -> Int { @in_flight.count(packet => not packet.has_arrived) }
