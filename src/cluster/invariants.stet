// The terms that the claims on the Cluster type use, to say what's true between any two steps.
part of cluster

spec fn is_at_home(fact: Fact, regions: [Region]) -> Bool {
  match fact {
    :score(score) => regions.get(score.region) is some(home) and home.has_recorded(score)
    :removal(removal) =>
      regions.any(home => home.disk.removals.has(removal) or home.disk.kept.has(removal))
  }
}

spec fn is_public(fact: Fact, regions: [Region]) -> Bool {
  match fact {
    :score(score) => regions.get(score.region) is some(home) and home.has_disclosed(score)
    :removal(removal) => regions.any(home => home.disk.removals.has(removal))
  }
}

spec fn knows_no_secret(region: Region, regions: [Region]) -> Bool {
  every fact: Fact {
    if region.knows(fact) {
      region.is_source_of(fact) or region.has_kept(fact) or is_public(fact, regions)
    }
  }
}

spec fn has_scores(peer: Region, home: Region, serials: [Size]) -> Bool {
  every serial in serials {
    home.disk.scores.get(serial) is some(score) and peer.knows(:score(score))
  }
}

spec fn has_removals(peer: Region, home: Region, count: Int) -> Bool {
  count <= home.disk.removals.size
    and every i in 0..count { peer.knows(:removal(home.disk.removals[i])) }
    and if peer.relays { count <= peer.disk.archive.count(:removals(home.id)) }
}

// True if the topic's source has this fact at this place.
spec fn is_original(fact: Fact, topic: Topic, at: Int, regions: [Region]) -> Bool {
  home = regions.get(topic.source()) else return false
  match fact {
    :score(score) => topic == topic_of(score)
      and at == 0
      and home.has_recorded(score)
      and home.has_disclosed(score)
    :removal(removal) => topic is :removals(_) and home.disk.removals.get(at) == removal
  }
}

spec fn is_faithful(archive: Archive, regions: [Region]) -> Bool {
  every topic: Topic {
    every at, fact in archive.facts(topic) { is_original(fact, topic, at, regions) }
  }
}

spec fn has_filed_all(region: Region) -> Bool {
  every fact: Fact {
    if region.knows(fact) {
      region.is_source_of(fact) or region.has_kept(fact) or region.disk.archive.has(fact)
    }
  }
}

// The sender has the parcel's facts, and the receiver has those that come before them.
spec fn can_pass(parcel: Parcel, from: Region, to: Region) -> Bool {
  from.disk.archive.holds(parcel)
    and (parcel.facts.is_empty() or parcel.first <= to.disk.archive.count(parcel.topic))
}

spec fn is_truthful(message: Message, regions: [Region]) -> Bool {
  from = regions.get(message.from) else return false
  to = regions.get(message.to) else return false
  match message.body {
    :offer(offer) => has_removals(to, from, offer.first_removal)
      and (every score in offer.scores { from.has_recorded(score) and from.has_disclosed(score) })
      and every i, removal in offer.removals {
        from.disk.removals.get(offer.first_removal + i) == removal
      }
    :receipt(receipt) =>
      has_scores(from, to, receipt.serials) and has_removals(from, to, receipt.removal_count)
    :bulletin(parcels) => from.relays and every parcel in parcels { can_pass(parcel, from, to) }
    :answer(holdings) => from.relays
      and every holding in holdings { holding.held <= from.disk.archive.count(holding.topic) }
  }
}
