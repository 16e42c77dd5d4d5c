// Why sending an offer, or delivering any news, keeps the claims on the Cluster type true.
//
// `earlier` is the cluster before the step, and `now` is its regions after.
part of cluster

// An offer only has what its sender has recorded and disclosed, and each score that it has just
// disclosed is in the offer for every peer.
proof fn offers_truthfully(earlier: Cluster, now: [Region], from: Size, offers: [Offer?]) {
  require from < earlier.regions.size, now.size == earlier.regions.size
  require every id, region in now {
    region.follows(earlier.regions[id]) and region.has_only_sent_since(earlier.regions[id])
  }

  require now[from].should_send(offers)
  require every score: Score {
    now[from].has_disclosed(score)
      == (earlier.regions[from].has_disclosed(score)
        or (score.region == from and now[from].top_list().has(score)))
  }

  claim every packet in earlier.in_flight { is_truthful(packet.message, now) }
  claim every to, made in offers {
    if made is some(offer) { is_truthful(Message { from, to, body: :offer(offer) }, now) }
  }

  claim every score: Score {
    if now[from].has_disclosed(score) and not earlier.regions[from].has_disclosed(score) {
      every to, made in offers {
        to == from or (made is some(offer) and offer.scores.has(score))
      }
    }
  }

  earlier.confirms_only_disclosed(from)
  now[from].is_right()
  prove every score in now[from].top_list() {
    if score.region == from {
      now[from].has_recorded(score) and now[from].has_disclosed(score)
    }
  }

  prove every to in 0..now.size {
    has_removals(now[to], now[from], now[from].confirmed[to].removal_count)
  }
}

proof fn Cluster.confirms_only_disclosed(self, id: Size) {
  require id < @regions.size

  spec home = @regions[id]
  claim every peer, confirmed in home.confirmed {
    every score: Score {
      if peer != id and home.has_recorded(score) and confirmed.serials.has(score.serial) {
        home.has_disclosed(score)
      }
    }
  }
}

// The receiver of an offer or a bulletin learns only what's in it. None of that is a secret, and
// with relaying it's all filed.
proof fn delivers_faithfully(earlier: Cluster, now: [Region], message: Message) {
  require is_truthful(message, earlier.regions),
    message.from < earlier.regions.size,
    message.to < earlier.regions.size
  require now.size == earlier.regions.size,
    every id, region in now { region.follows(earlier.regions[id]) }
  require every id, region in now { id == message.to or identical(region, earlier.regions[id]) }
  require has_received(now[message.to], message, earlier.regions[message.to])

  spec receiver = now[message.to]
  claim every fact: Fact {
    if receiver.knows(fact) { earlier.regions[message.to].knows(fact) or message.has(fact) }
  }

  claim every fact: Fact {
    if message.has(fact) and not earlier.relays { now[message.from].is_source_of(fact) }
  }

  claim every fact: Fact {
    if message.has(fact) and earlier.relays {
      receiver.knows(fact) and earlier.regions[message.from].knows(fact)
    }
  }

  claim if earlier.relays {
    is_faithful(receiver.disk.archive, earlier.regions) and has_filed_all(receiver)
  }

  claim every region in now { knows_no_secret(region, now) }

  prove every fact: Fact {
    if receiver.knows(fact) { earlier.regions[message.to].knows(fact) or message.has(fact) }
  }

  files_message(message, earlier.regions, receiver)
  brings_only_public_facts(message, earlier.regions)
  stays_public(earlier.regions, now)
}

spec fn has_received(now: Region, message: Message, earlier: Region) -> Bool {
  now.disk.archive.extends(earlier.disk.archive) and match message.body {
    :offer(offer) => (every fact: Fact {
      now.knows(fact) == (earlier.knows(fact) or offer.has(fact))
    })
      and if now.relays {
        offer.is_filed(message.from, earlier.disk.archive, now.disk.archive)
      }
    :bulletin(parcels) => now.has_read(message.from, parcels, earlier)
    :receipt(_) | :answer(_) => false
  }
}
