// All the regions, and the messages between them. The caller plays the network, and may deliver any
// message at any time, as often as it likes, or never.
import bytes { Bytes }
import ./region { Offer, Receipt, Region }
import ./scores { Fact, Player, Removal, Score, TopSize }

pub type Body = offer(Offer) | receipt(Receipt)
pub data Message { from: Size, to: Size, body: Body }

Message is Bytes

pub type Cluster {
  pub readonly top_size: TopSize,
  pub readonly regions: List<Region>,
  pub readonly in_flight: List<Message> = [],
  // All that has happened anywhere. It's for judging the regions, and none of them sees it.
  pub readonly history: List<Fact> = [],
}

pub fn Cluster.new(region_count: Size, top_size: TopSize) -> Cluster {
  regions = List.filled_by(region_count, id => Region(id, region_count, top_size))
  Cluster { top_size, regions }
}

pub fn Cluster.record(edit self, region: Size, player: Player, points: Int, time: Int) -> Score {
  require region < @regions.size

  score = @regions[region].record(player, points, time)
  @history.push(:score(score))
  score
}

pub fn Cluster.remove(edit self, region: Size, removal: Removal) {
  require region < @regions.size

  @regions[region].remove(removal)
  @history.push(:removal(removal))
}

pub fn Cluster.restart(edit self, region: Size) {
  require region < @regions.size

  @regions[region].restart()
}

// Returns the message that it sent, if there was anything to offer.
pub fn Cluster.send_offer(edit self, from: Size, to: Size) -> Message? {
  require from < @regions.size, to < @regions.size, from != to

  message = Message { from, to, body: :offer(try @regions[from].offer_for(to)) }
  @in_flight.push(message)
  message
}

// Returns the reply that was sent, if any. The message stays in flight until it's dropped.
pub fn Cluster.deliver(edit self, index: Size) -> Message? {
  require index < @in_flight.size

  message = @in_flight[index]
  match message.body {
    :offer(offer) => {
      receipt = @regions[message.to].accept(offer)
      reply = Message { from: message.to, to: message.from, body: :receipt(receipt) }
      @in_flight.push(reply)
      reply
    }
    :receipt(receipt) => {
      @regions[message.to].confirm(message.from, receipt)
      none
    }
  }
}

// The last message takes the place of this one.
pub fn Cluster.drop(edit self, index: Size) {
  require index < @in_flight.size

  _ = @in_flight.swap_remove(index)
}

// Exchanges have settled when no region has anything to offer another.
pub fn Cluster.is_settled(self) -> Bool {
  every from in 0..@regions.size {
    every to in 0..@regions.size { from == to or @regions[from].offer_for(to) is none }
  }
}
