// The theorems about a cluster. The first is what the program is for. The longer arguments for them
// are in proofs/.
part of cluster

// Once exchanges settle, every region shows exactly the top list of all the valid scores. With
// relaying this holds even sooner, while there may still be bulletins to send.
pub proof fn Cluster.agrees_once_settled(self) {
  require @owes_no_offer_on_any_link()
  claim every region in @regions { region.top() == reference.top_list(@history, @top_size) }

  prove every id in 0..@regions.size {
    @regions[id].top_list() == reference.top_list(@history, @top_size)
  } by {
    @shows_expected_list(reference.top_list(@history, @top_size), id)
  }
}

// With relaying, once exchanges settle, each group shows the one list that's right for all that its
// members hold.
pub proof fn Cluster.group_agrees_once_settled(
  self,
  outages: Outages,
  group: [Size],
  held: [Fact],
) {
  require @relays,
    @owes_no_message_on_working_links(outages),
    outages.is_group(group, @regions.size)
  require @holds_just(group, held)
  claim every id in group { @regions[id].top() == reference.top_list(held, @top_size) }

  prove every id in group {
    @regions[id].top_list() == reference.top_list(held, @top_size)
  } by {
    @group_shows(reference.top_list(held, @top_size), held, group, outages)
  }
}

// If the group holds every region, that's the list from all the valid scores.
pub proof fn Cluster.agrees_once_joined(self, outages: Outages, group: [Size]) {
  require @relays,
    @owes_no_message_on_working_links(outages),
    outages.is_group(group, @regions.size)
  require every id in 0..@regions.size { group.has(id) }
  claim every region in @regions { region.top() == reference.top_list(@history, @top_size) }

  prove every id in 0..@regions.size {
    @regions[id].top_list() == reference.top_list(@history, @top_size)
  } by {
    @group_shows(reference.top_list(@history, @top_size), @history, group, outages)
  }
}

// True if these are the facts that the group's members hold between them.
pub spec fn Cluster.holds_just(self, group: [Size], facts: [Fact]) -> Bool {
  every fact: Fact {
    facts.has(fact) == any id, region in @regions { group.has(id) and region.knows(fact) }
  }
}

// No message carries a kept disqualification, unless another region has given the same one.
pub proof fn Cluster.never_carries_kept(self, id: Size, removal: Removal) {
  require id < @regions.size, @regions[id].has_kept(:removal(removal))
  require every other, region in @regions {
    other == id or not region.is_source_of(:removal(removal))
  }

  claim every packet in @in_flight { not packet.message.has(:removal(removal)) }

  prove every packet in @in_flight { not packet.message.has(:removal(removal)) } by {
    brings_only_public_facts(packet.message, @regions)
  }
}

// No message, however late or often it arrives, undoes any progress, and each complete exchange
// makes some.
pub proof fn Cluster.runs_out_of_offers(self, earlier: Cluster) {
  require @continues(earlier)
  claim @exchanges_left() <= earlier.exchanges_left()
  claim if @has_exchanged_since(earlier) {
    @exchanges_left() <= max(earlier.exchanges_left() - 1, 0)
  }

  if earlier.has_spread_removals() {
    prove @has_spread_removals()
    prove every id in 0..@regions.size {
      every score in @regions[id].top_list() {
        if score.region == id { earlier.regions[id].top_list().has(score) }
      }
    } by {
      @lists_nothing_new(earlier, id, score)
    }
  }
}

// The most complete exchanges that it can still take until no offer is owed.
pub spec fn Cluster.exchanges_left(self) -> Int {
  if @owes_no_offer_on_any_link() { 0 } else if @has_spread_removals() { 1 } else { 2 }
}

pub spec fn Cluster.has_spread_removals(self) -> Bool {
  every from, sender in @regions {
    every to, confirmed in sender.confirmed {
      from == to or confirmed.removal_count == sender.disk.removals.size
    }
  }
}

// True after a complete exchange: all that any region had to offer then has been confirmed.
pub spec fn Cluster.has_exchanged_since(self, earlier: Cluster) -> Bool {
  @regions.size == earlier.regions.size and every from, sender in earlier.regions {
    every to, confirmed in @regions[from].confirmed {
      from == to or sender.is_satisfied_by(confirmed)
    }
  }
}
