// What the regions have left to send, which decides whether exchanges have settled.
//
// Each name says which messages it counts, and on which links. A message is an offer or a bulletin,
// since a reply is sent at once. A link is working if both its ends are running and it isn't cut.
part of cluster

pub fn Cluster.has_offer_for_any_link(self) -> Bool {
  claim result == not @owes_no_offer_on_any_link()
  claim list_passes() <= @regions.size

  @regions.any(region => region.offers().any(offer => offer is not none))
}

// Without relaying, this is what a report calls "Settled". With relaying it isn't, since it leaves
// out bulletins, and counts offers that an outage is holding up.
pub spec fn Cluster.owes_no_offer_on_any_link(self) -> Bool {
  every from, sender in @regions {
    every to in 0..@regions.size { from == to or sender.owes_no_offer_to(to) }
  }
}

// True if one region has neither an offer nor a bulletin for the other.
pub spec fn Cluster.owes_no_message_on_link(self, from: Size, to: Size) -> Bool {
  sender = @regions.get(from) else return false
  (from == to or sender.owes_no_offer_to(to)) and if @relays { sender.owes_no_bulletin_to(to) }
}

// This is what `settle` waits for. With relaying, a report then says "Settled" if one group holds
// every region, and otherwise "Settled in groups", unless every region is stopped.
pub spec fn Cluster.owes_no_message_on_working_links(self, outages: Outages) -> Bool {
  every from in 0..@regions.size {
    every to in 0..@regions.size {
      if outages.links(from, to) { @owes_no_message_on_link(from, to) }
    }
  }
}

// The network is silent, even where it's down. Without relaying, the only messages owed are offers.
pub spec fn Cluster.owes_no_message_on_any_link(self) -> Bool {
  @owes_no_offer_on_any_link()
    and if @relays {
      every sender in @regions {
        every to in 0..@regions.size { sender.owes_no_bulletin_to(to) }
      }
    }
}
